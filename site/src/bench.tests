import test_tabs { css, open_tab }
import unicode
import ./helpers { demands, exported_file, show, verdict }
import ./rules/helpers as rule_helpers { Sketch, is_close, played_from }
import ./rules/motion
import ./rules/profile { Profile }
import ./rules/shaker { Limit }

with test_tabs

// What a lab would work out from the file, in the order of the limits.
fn needs(profile: Profile, entered: Setup) -> List<F64> {
  totals = motion.of(profile)
  payload = entered.load.device + entered.load.fixture
  [
    (payload + entered.load.slip_table + entered.shaker.armature) * 9.80665 * totals.acceleration,
    totals.acceleration,
    totals.velocity * entered.sigma,
    totals.displacement * entered.sigma * 2.0,
    payload,
    F64(profile.start()),
    F64(profile.end()),
  ]
}

fn leading_number(text: Str) -> F64 {
  text.replace(",", "").replace("%", "").replace(">", "").cut(' ').0.to_float()
    else panic("{text} doesn't start with a number")
}

test "the demands, the meters and the verdict are all those of the file that's exported" (
  sketch: Sketch,
  uses_whole_hertz: Bool,
) {
  entered = Setup { ..sketch.setup(), uses_whole_hertz }
  tab = open_tab("/")
  show(tab, entered)
  (shown, meters) = (demands(tab), tab.texts(css(".shaker .percent")))
  in_red = tab.texts(css(".needed:has(.over) span"))
  expect tab.texts(css(".limit:has(.meter.over) .needed span")) == in_red
  [headline, explanation] = verdict(tab) else panic("it has two parts")

  needed = needs(played_from(exported_file(tab)), entered)
  var past = List<Text>(), metered = 0
  for index, limit in Limit.all {
    expect is_close(leading_number(shown[index]), needed[index], within: 0.0051)
    allowed = entered.shaker.allowed(limit) else continue
    share = if limit == :lowest { allowed / needed[index] } else { needed[index] / allowed }
    meter = meters[metered]
    metered += 1
    expect leading_number(meter).is_near(min(share * 100.0, 999.0), 0.51)

    // The file's levels are rounded down, so it may just meet a limit that the profile is past.
    is_past = meter.starts_with(">") or leading_number(meter) > 100.0
    expect is_past == (share > 1.0) or (limit.follows_level() and 1.0 - 5e-6 < share <= 1.0)
    if is_past { past.push(limit.label) }
  }

  expect meters.size == metered and in_red == past
  if past.is_empty() {
    expect headline.starts_with(if metered == 0 { "Not checked" } else { "The shaker can run it" })
  } else {
    expect headline.starts_with("The shaker can't run it")
    expect explanation.starts_with("Past the limit: {unicode.lower(past.join(", "))}.")
  }
}
