import ./helpers {
  Extreme, Fragile, Sketch, extreme_parts, fragile_parts, is_close, number, part_at, played_from,
  profile_from, profile_of,
}
import ./pasted
import ./presets
import ./segment { Point, nearest_hertz, power_ratio }
import ./shaker { Shaker }

test "the dips are judged and exported only while they're in use" {
  var setup = presets.first_visit()
  setup.shaker.force = 290.0
  plain = Plan(setup)
  expect plain.tested == setup.profile and plain.sheet().rows.size == 4
  expect plain.broken() == [:force] and plain.verdict == :failed
  dipped = Plan(Setup { ..setup, uses_dips: true })
  expect dipped.tested == dipped.proposal.dipped and dipped.sheet().rows.size == 8
  expect dipped.broken().is_empty() and dipped.verdict == :passed
}

fn in_whole_hertz(profile: Profile) -> Setup {
  Setup { ..presets.first_visit(), profile, uses_whole_hertz: true }
}

test "a profile that rounding takes past a limit doesn't pass" {
  var setup = in_whole_hertz(profile_of([(20.49, 0.01), (1999.5, 0.01)]))
  setup.shaker = Shaker { acceleration: 4.449, lowest: 20.25, highest: 1999.75 }
  expect Plan(Setup { ..setup, uses_whole_hertz: false }).verdict == :passed
  expect Plan(setup).broken() == [:acceleration, :lowest, :highest]
}

test "the advice is for the rounded profile" {
  var setup = in_whole_hertz(profile_of([(1.49, 0.01), (100, 0.01)]))

  // It travels 47 mm from 1.49 Hz, and 86 mm from 1 Hz.
  setup.shaker = Shaker { travel: 60.0 }
  expect Plan(Setup { ..setup, uses_whole_hertz: false }).advice is :spare(_, _)
  :lower(cut) = Plan(setup).advice else panic("it's past the limit")
  setup.profile = setup.profile.scaled(power_ratio(-F64(cut))) else panic("it's in range")
  expect Plan(setup).verdict == :passed
}

test "a dip that rounding would spoil is made deep enough again" {
  var setup = Setup { ..presets.first_visit(), parts: [part_at(40, 10.0, 2.0)], uses_dips: true }
  exact = Plan(setup).proposal
  spoiled = exact.dips[0].dip.in_whole_hertz().cut(setup.profile, setup.profile, [])
  expect setup.parts[0].response(spoiled) > 2.0
  setup.uses_whole_hertz = true
  plan = Plan(setup)
  expect plan.is_dipped and setup.parts[0].response(played_from(plan.sheet().text(','))) <= 2.0
}

test "a profile that can't be rounded has no table, and is judged as it was entered" {
  setup = in_whole_hertz(profile_of([(20, 0.01), (100, 0.01), (100.01, 0.04), (2000, 0.04)]))
  expect Plan(setup).sheet() fails Obstacle.tie(100, 100.01)
  expect Plan(setup).checks == Plan(Setup { ..setup, uses_whole_hertz: false }).checks
}

test "a meter shows the share of its limit, and the lowest frequency's is the other way up" {
  shaker = Shaker { payload: 8.4, lowest: 25.0, highest: 1600.0 }
  plan = Plan(Setup { ..presets.first_visit(), shaker })
  expect plan.checks.filter_map(check => check.usage()) == [0.5, 1.25, 1.25]
  expect plan.broken() == [:lowest, :highest]
}

test "the file asks no more of the shaker or of a part than the profile that was judged" (
  sketch: Sketch,
  gain: u8,
) {
  // Scaling gives the levels more digits than the file has.
  var setup = Setup { ..sketch.setup(), uses_whole_hertz: each(false, true) }
  setup.profile = setup.profile.scaled(power_ratio(F64(gain) / 256.0)) else panic("it's in range")
  plan = Plan(setup)
  file = played_from(plan.sheet().text(','))

  var just_enough = copy setup.shaker
  for check in plan.checks { just_enough.set(check.limit, max(check.needed, 0.001)) }
  expect just_enough.judge(just_enough.demand(file, setup.load, setup.sigma)) == :passed
  for part in setup.parts {
    expect part.response(file) <= part.response(plan.tested) * (1.0 + 1e-11)
  }

  for i, point in plan.tested.points {
    expect is_close(file.points[i].level, point.level, within: 1e-5)
  }
}

test "whatever is exported, importing it gives the undipped levels to six digits" (
  sketch: Sketch,
  extreme: ([Point; 4], [Extreme; 3])?,
  names: [Text; 3],
) {
  var setup = Setup { ..sketch.setup(), uses_dips: true }
  if extreme is some((points, drawn)) {
    setup.profile = profile_from(points)
    setup.parts = extreme_parts(setup.profile, drawn)
  }

  for index, name in names { setup.parts[index].name = name }
  plan = Plan(setup)
  again = pasted.read(plan.sheet().text(each(',', '\t')))
  expect again.columns.leaves_out_dips == plan.is_dipped
  expect again.profile.points.map(it => it.hertz) == plan.tested.points.map(it => it.hertz)
  for point in again.profile.points {
    expect is_close(point.level, setup.profile.level_of(point.hertz), within: 1e-5)
  }
}

test "a table reads back even if a part's name has a quotation mark and a line break" {
  var setup = Setup { ..presets.first_visit(), uses_dips: true }
  setup.parts[1].name = "\"12\"\r\nhead"
  expect pasted.read(Plan(setup).sheet().text(each(',', '\t'))).profile.points.size == 8
}

// Corners that are 0.01 to 41 Hz apart, from the lowest frequency up, so that they often meet.
fn with_close_corners(corners: [(u16, u8)], drawn: [Fragile]) -> Setup {
  var points = List<Point>(), hundredths = 9
  for (step, height) in corners {
    hundredths += 1 + Int(step) % 4100
    hertz = nearest_hertz(F64(hundredths) / 100.0)
    points.push(Point { hertz, level: 1e-3 * power_ratio(F64(height) / 13.0) })
  }

  profile = profile_from(points)
  Setup {
    ..in_whole_hertz(profile),
    parts: fragile_parts(profile, drawn),
    uses_dips: each(false, true),
  }
}

test "a table in whole hertz keeps its levels, slopes and protection, unless corners meet" (
  corners: [(u16, u8); 4],
  drawn: [Fragile; 2],
) {
  setup = with_close_corners(corners, drawn)
  plan = Plan(setup)
  wanted = setup.profile.points.map(it => "{(it.hertz.units + 50) / 100}")
  table = plan.sheet() catch _ {
    expect wanted.has("0") or Set.of(wanted).size < wanted.size
    return
  }

  expect table.rows.all(row => row[0].parse_digits(10) is not none)
  if not plan.is_dipped { expect table.rows.map(row => row[0]) == wanted }
  for index, point in setup.profile.points {
    row = table.rows.first_where(it => it[0] == wanted[index]) else panic("a breakpoint is lost")
    expect is_close(number(row[if plan.is_dipped { 3 } else { 1 }]), point.level, within: 1e-5)
    expect row[1] == row[if plan.is_dipped { 3 } else { 1 }] or row[5] != ""
  }

  for index in 1..table.rows.size {
    (from, to) = (table.rows[index - 1], table.rows[index])
    rise = 10.0 * (number(to[1]) / number(from[1])).log10()
    expect number(to[2]).is_near(rise / (number(to[0]) / number(from[0])).log2(), 0.005001)
  }

  if not plan.is_dipped { return }
  file = played_from(table.text(','))
  expect table.rows.all(row => number(row[1]) <= number(row[3]))
  expect plan.proposal.dips.all(it => it.part.can_take(it.part.response(file)))
  expect pasted.read(table.text(',')).profile.points.map(it => it.level)
    == table.rows.map(row => number(row[3]))
}
