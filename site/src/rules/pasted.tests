import ./helpers { is_close, navmat, profile_from, profile_of }
import ./sheet

test "commas, tabs, semicolons and spaces all separate columns" {
  text = each(
    "20,0.01\n80.5,0.04",
    "\u{feff}Hz,Level,Note\r\n20,0.01,\r\n\r\n80.5,4e-2,\"a, b\"\r\n,,\r\n",
    "Test 4\nHz\tg²/Hz\n20\t0.01\n80.5\t0.04\n",
    "20;0,01\n80,5;0,04",
    "20\t0,01\n80,5\t0,04",
    "  20   0.01\n80.5 0.04",
    "20, 0.01\n80.5, 0.04",
  )
  expect read(text).profile == profile_of([(20, 0.01), (80.5, 0.04)])
}

test "lines may end as they do on any computer" {
  text = ["Hz,Level", "20,0.01", "80.5,0.04", ""].join(each("\n", "\r\n", "\r"))
  expect read(text.replace(",", each(",", "\t", ";"))).profile
    == profile_of([(20, 0.01), (80.5, 0.04)])
}

test "each kind of line ending counts as one line" {
  text = ["Hz,Level", "20,0.01", "80"].join(each("\n", "\r\n", "\r", "\r\r\n"))
  expect read(text) fails Problem.unreadable(3)
}

test "a mistake is refused, with its line" {
  expect read("Hz,Level\n20,0.01\n\n80") fails Problem.unreadable(4)
  expect read("2O,0.01\n80,0.04\n90,0.04") fails Problem.unreadable(1)
  expect read("20,0.01\nabout 80,0.04") fails Problem.unreadable(2)
  expect read("20\t0.01\n2,000\t0.04") fails Problem.unreadable(2)
  expect read("0,0.01\n80,0.04") fails Problem.bad_frequency(1)
  expect read("20,0.01\n80,0") fails Problem.bad_level(2)
  expect read("80,0.01\n20,0.04") fails Problem.out_of_order(2)
  expect read("20.001,0.01\n20.002,0.04") fails Problem.out_of_order(2)
  expect read("20,0.01") fails Problem.too_short
  expect read("") fails Problem.too_short
}

test "a first row with a stray character isn't skipped as a heading" {
  expect read("\u{a0}5\t0.1\n20\t0.1\n80\t0.04").profile.start() == 5
  expect read("l0,0.1\n20,0.1\n80,0.04") fails Problem.unreadable(1)
}

test "whatever character slips into a frequency, every row is read or the table is refused" (
  stray: Char,
  replaces: Bool,
) {
  (separator, heading) = (each(",", "\t", ";", " "), each("", "Hz Level\n"))
  var frequencies: List<Text> = ["10", "20", "80", "350"]
  edit slipped = frequencies[each(0, 2)]
  slipped = "{stray}{if replaces { "0" } else { slipped }}"
  rows = frequencies.map(hertz => "{hertz}{separator}0.04")
  found = read(heading.replace(" ", separator) + rows.join("\n")) catch _ { return }
  expect found.profile.points.size == 4
}

test "a title may have numbers in it" {
  title = each("Test 4", "Grms,6.06", "MIL-STD-810H 514.8", "NAVMAT P-9492 6.06 g rms", "Z1,Level")
  expect read("{title}\n20,0.01\n80,0.04").profile == profile_of([(20, 0.01), (80, 0.04)])
}

test "any text is read or refused" (text: Text) {
  _ = read(text) catch problem { expect not problem.sentence().is_empty() }
}

test "an exported table reads back" (points: List<Point>) {
  profile = profile_from(points)
  again = read(sheet.of_profile(profile).text(each(',', '\t'))).profile
  expect again.points.map(point => point.hertz) == profile.points.map(point => point.hertz)
  for i, point in again.points {
    expect is_close(point.level, profile.points[i].level, within: 1e-5)
  }
}

data Column { heading: Text, cells: List<Text> }

fn pick(choices: [Str], drawn: u8) -> Text { choices[Int(drawn) % choices.size] }

// How a table's author laid it out, none of which changes what it means.
data Layout { places: [u8; 6], title: u8, separator: u8, has_gap: Bool, is_in_capitals: Bool }

fn Layout.write(self, columns: [Column]) -> Text {
  order = List.filled_by(columns.size, i => i).sorted_by(i => @places[i])
  separator = pick([",", "\t", ";"], @separator)
  headings = order.map(i => columns[i].heading).join(separator)
  var lines = [pick(["", "Truck, vertical", "Level 2 in m/s², to 500 Hz"], @title)].map(it => it)
  lines.push(if @is_in_capitals { headings.upper_ascii() } else { headings })
  if @has_gap { lines.extend(["", separator]) }
  for row in 0..columns[0].cells.size {
    lines.push(order.map(i => columns[i].cells[row]).join(separator))
  }

  lines.join("\n")
}

// A column that holds neither a frequency nor a level.
fn other_column(kind: u8, rows: Size) -> Column {
  match kind % 5 {
    0 => Column { heading: "No.", cells: List.filled_by(rows, row => "{row + 1}") }
    1 => Column { heading: "", cells: List.filled_by(rows, row => "{row}") }
    2 => Column { heading: "Note", cells: List.filled(rows, "Corner") }
    3 => Column { heading: "Velocity (m/s)", cells: List.filled(rows, "0.5") }
    else => Column { heading: "Slope", cells: List.filled(rows, "") }
  }
}

fn is_same(actual: Profile, expected: Profile, within: F64) -> Bool {
  actual.points.map(it => it.hertz) == expected.points.map(it => it.hertz)
    and actual.points.all(it => is_close(it.level, expected.level_of(it.hertz), within: within))
}

test "a table with headings gives the profile that it was written from, in any layout and unit" (
  points: [Point; 4],
  layout: Layout,
  names: [u8; 2],
  others: [u8?; 3],
  is_metric: Bool,
) {
  profile = profile_from(points)
  frequencies = Column {
    heading: pick(["Frequency (Hz)", "freq", "f [Hz]"], names[0]),
    cells: profile.points.map(it => "{it.hertz}"),
  }

  in_g = ["g²/Hz", "Level", "psd", "ASD (g^2)"]
  in_meters = ["(m/s²)²/Hz", "ASD (m²/s³)", "Level m2/s3", "PSD at freq [m^2/s^3]"]
  g_squared = if is_metric { 96.1703842225 } else { 1.0 }
  levels = Column {
    heading: pick(if is_metric { in_meters } else { in_g }, names[1]),
    cells: profile.points.map(it => "{it.level * g_squared}"),
  }

  ignored = others.filter_map(it => it).map(kind => other_column(kind, profile.points.size))
  found = read(layout.write(ignored + [frequencies, levels]))
  expect is_same(found.profile, profile, within: 1e-14) and found.columns.is_metric == is_metric
}

test "unless the headings fit the first row and name both columns, the first two are read" {
  above = each(
    "Level,Freq",
    "Level,Freq,Note,More",
    "Level,Time,Note",
    "Note,Freq,Amplitude",
    "PSD against frequency",
    "Level,Freq,Note\nZ axis",
  )
  expect read("{above}\n10,0.1,7\n100,0.1,8").profile == profile_of([(10, 0.1), (100, 0.1)])
  metric = read("{above} in M/S²\n10,9.61704,7\n100,9.61704,8").profile
  expect is_same(metric, profile_of([(10, 0.1), (100, 0.1)]), within: 1e-6)
}

test "a bad row is refused with its line, whichever columns are read" {
  expect read("Name,Level,Hz\nStart,0.1,l0\nMid,0.1,20\nEnd,0.1,80") fails Problem.unreadable(2)
  expect read("Name,Level,Hz\nStart,0.1,\nMid,0.1,20\nEnd,0.1,80") fails Problem.unreadable(2)
  expect read("Level,Hz\nlow,10\n0.1,20\n0.1,80") fails Problem.unreadable(2)
  expect read("Hz,Level\n,0.1\n20,0.1\n80,0.1") fails Problem.unreadable(2)
  expect read("No.,Hz,Level\n1,20,0.1\n2,10,0.1") fails Problem.out_of_order(3)
}

test "a level's range is checked once it's converted" {
  ends = read("Hz,(m/s²)²/Hz\n10,96170.3842225\n20,9.61703842225e-9").profile
  expect is_same(ends, profile_of([(10, 1000.0), (20, 1e-10)]), within: 1e-14)
  expect read("Hz,(m/s²)²/Hz\n10,1\n20,96171") fails Problem.bad_level(3)
  expect read("Hz,(m/s²)²/Hz\n10,1\n20,9.6e-9") fails Problem.bad_level(3)
}

test "a table with dips that has been through other hands still gives its original levels" {
  text = each(
    "No.,DEPARTURE,original,Level,Hz,Original too\n1,-10,0.1,0.01,10,7\n2,0,0.1,0.1,100,7",
    "Hz\tLevel\tOriginal\tDeparture\tReason\n10\t0.01\t0.1\t-10\n100\t0.1\t0.1\t0",
    "Hz,Level,Original (g² per Hz),Departure\n10,0.01,0.1,-10\n100,0.1,0.1,0",
    "f,Run,Original,Departure\n10,0.01,0.1,-10\n100,0.1,0.1,0",
    "Original freq,Level,Original level,Departure\n10,0.01,0.1,-10\n100,0.1,0.1,0",
    "Hz,g²/Hz,Original (m/s²)²/Hz,Departure\n10,0.01,9.61704,-10\n100,0.1,9.61704,0",
  )
  found = read(text)
  expect is_same(found.profile, profile_of([(10, 0.1), (100, 0.1)]), within: 1e-6)
  expect found.columns.leaves_out_dips
}

test "a table with dips is refused if its original levels can't be found" {
  above = "Frequency (Hz),Level (g^2/Hz),Slope (dB/oct),Original (g^2/Hz),Departure (dB),Reason"
  expect read("{above}\n10,0.01\n100,0.1") fails Problem.unreadable(2)
  whole = "{above}\n10,0.01,,0.1,-10,\n100,0.1,3.01,0.1,0,"
  expect read(whole.replace(",", " ")) fails Problem.unreadable(2)
  expect read("{whole}\n200,0.1,0,,0,") fails Problem.unreadable(4)
}

test "neither a title nor one of the two headings alone makes it a table with dips" {
  above = each("Hz,Level,Original", "Hz,Level,Departure", "Original spec, with no departure")
  found = read("{above}\n10,0.1,7\n100,0.1,8")
  expect found.profile == profile_of([(10, 0.1), (100, 0.1)]) and not found.columns.leaves_out_dips
}

// Each has three rows, from 20 to 350 Hz.
const plain_tables: List<Str> = [
  "20,0.01,a\n80,0.04,b\n350,0.04,c",
  "Truck\nHz,Level,Note\n20,0.01,\n80,0.04,\n350,0.04,",
  "Note,Level,Hz,More\na,0.01,20,\nb,0.04,80,\nc,0.04,350,",
  "No.,Hz,Level,Slope,Note\n1,20,0.01,3,\n2,80,0.04,3,\n3,350,0.04,3,",
]

test "wherever quotation marks are put, every row is read or the table is refused" (
  places: [u8?; 5],
) {
  var text = plain_tables[each(0..plain_tables.size)].replace(",", each(",", "\t", ";", " "))
  for place in places.filter_map(it => it) {
    // Half of them go at the start of a cell, where they matter most.
    var at = Int(place / 2) % (text.size + 1)
    while place % 2 == 0 and at > 0 and text[at - 1] is not ',' | '\t' | ';' | '\n' { at -= 1 }
    text = "{text[..at]}\"{text[at..]}"
  }

  found = read(text) catch _ { return }
  expect found.profile.points.size == 3
}

table Note   | text: Str                 | is_open: Bool {
  blank      | ""                        | false
  word       | "spec"                    | false
  inches     | `12" head`                | false
  two_sizes  | `12" or 24"`              | false
  spaced     | ` "`                      | false
  quoted     | `"12"" head, bolted; ok"` | false
  part       | `"Z" axis`                | false
  ditto      | `"`                       | true
  unfinished | `"as above`               | true
  doubled    | `"12""`                   | true
}

test "notes are ignored, unless one opens a quotation that its line doesn't close" (
  notes: [Note; 4],
  has_decimal_commas: Bool,
) {
  separator = each(",", "\t", ";")
  top = each("", "Z axis, 24\" table\nHz|Level|Note\n", "\"Freq\n(Hz)\"|\"PSD\n1 sigma\"|Note\n")
  var text = top.replace("|", separator)
  for index, row in ["20|0.01", "80|0.04", "350|0.04", "2000|0.007"] {
    numbers = if has_decimal_commas and separator != "," { row.replace(".", ",") } else { row }
    text.add("{numbers}|{notes[index].text}\n".replace("|", separator))
  }

  first_open = notes.find_where(note => note.is_open).map(at => top.lines().size + at + 1)
  found = read(text) catch problem {
    expect problem.sentence().starts_with("The quotation mark on line {first_open else 0} ")
    return
  }

  expect first_open is none and found.profile == navmat()
}

test "a quotation that starts above the rows can't take any of them in" {
  expect read(
    "Hz,Level,\"Note\n20,0.01,a\n80,0.04,\"\n90,0.04,b\n99,0.04,c"
  ) fails Problem.open_mark(1)
  expect read("\"Z axis\n20 0.01\n80 0.04 12\"\n90 0.04\n99 0.04") fails Problem.open_mark(1)
  expect read("\"Freq\n(Hz)\",\"PSD\n20,0.01\n80,0.04") fails Problem.open_mark(2)
  expect read("Name,Hz,Level,\"Note\na,20,0.01,\nb,80,0.04,\"") fails Problem.open_mark(1)
  expect read("Z axis\n\"Note") fails Problem.open_mark(2)
}

test "a quoted title may run over lines that only mention numbers" {
  title =
    each("\"Truck\n20 to 80 Hz\"", "\"Freq\r\n20-80 Hz\",PSD (g^2/Hz)", "\"Z\" axis", "\"\n\"")
  expect read("{title}\n20,0.01\n80,0.04").profile == profile_of([(20, 0.01), (80, 0.04)])
}

test "marks around a number neither change it nor make its row a heading" {
  first = each(`"2"0,0.01`, `"20" Hz,0.01`, ` "20", "0.01"`, `20",0.01`)
  expect read("{first}\n80,0.04\n90,0.04") fails Problem.unreadable(1)
}

test "a mark that follows a space doesn't begin its cell" {
  text = "20, 0.01, a\n80, 0.04, \"\n350, 0.04, \"\n2000, 0.007, b"
  expect read(text.replace(",", each(",", ""))).profile == navmat()
}

// This is one of the limits in README.md.
test "a quoted heading that follows a space is split at its comma, so the headings don't fit" {
  text = [`"No.", "Frequency, Hz", "PSD"`, "1, 20, 0.01", "2, 80, 0.04"].join("\n")
  expect read(text).profile == profile_of([(1, 20.0), (2, 80.0)])
}
