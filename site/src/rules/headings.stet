// Works out from a table's headings where its frequencies and levels are, and the levels' unit.

// Columns count from 0. `is_metric` means that the levels are in (m/s²)²/Hz, and not g²/Hz.
// `leaves_out_dips` means that the table has dips, and the levels are from its "Original" column.
pub data Columns { frequency: Size, level: Size, is_metric: Bool, leaves_out_dips: Bool = false }

// The frequency's cell and then the level's, as far as the row has them.
pub fn Columns.pick(self, cells: [Text]) -> List<Text> {
  [@frequency, @level].filter(at => at < cells.size).map(at => cells[at])
}

// `width` is the number of cells in the first row.
pub fn columns(headings: [Text], width: Size) -> Columns {
  named = headings.find_where(names_frequency)

  // This holds whatever the width, since a table that has lost its empty cells still has dips.
  if original_column(headings, named else 0) is some(level) {
    is_metric = names_meters(headings[level])
    return Columns { frequency: named else 0, level, is_metric, leaves_out_dips: true }
  }

  if headings.size == width
      and (named, headings.find_where(names_level)) is (some(frequency), some(level)) {
    return Columns { frequency, level, is_metric: names_meters(headings[level]) }
  }

  Columns { frequency: 0, level: 1, is_metric: headings.any(names_meters) }
}

fn original_column(headings: [Text], frequency: Size) -> Size? {
  if not headings.any(heading => mentions(heading, ["departure"])) { return none }
  for at, heading in headings {
    if at != frequency and mentions(heading, ["original"]) { return at }
  }

  none
}

fn names_level(heading: Str) -> Bool { mentions(heading, ["/hz", "level", "psd", "asd"]) }

fn names_frequency(heading: Str) -> Bool {
  mentions(heading, ["freq", "hz"]) and not names_level(heading)
}

fn names_meters(heading: Str) -> Bool { mentions(heading, ["m/s", "m²/s", "m2/s", "m^2/s"]) }

fn mentions(heading: Str, words: [Str]) -> Bool {
  lowered = heading.lower_ascii()
  words.any(word => lowered.contains(word))
}
