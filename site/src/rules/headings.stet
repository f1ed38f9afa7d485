// Works out from a table's headings where its frequencies and levels are, and the levels' unit.

// Columns count from 0. `is_metric` means that the levels are in (m/s²)²/Hz, and not g²/Hz.
pub data Columns { frequency: Size, level: Size, is_metric: Bool }

// `width` is the number of cells in the first row.
pub fn columns(headings: [Text], width: Size) -> Columns {
  if headings.size == width
      and headings.find_where(names_frequency) is some(frequency)
      and headings.find_where(names_level) is some(level) {
    return Columns { frequency, level, is_metric: names_meters(headings[level]) }
  }

  Columns { frequency: 0, level: 1, is_metric: headings.any(names_meters) }
}

fn names_level(heading: Str) -> Bool { mentions(heading, ["/hz", "level", "psd", "asd"]) }

fn names_frequency(heading: Str) -> Bool {
  mentions(heading, ["freq", "hz"]) and not names_level(heading)
}

fn names_meters(heading: Str) -> Bool { mentions(heading, ["m/s", "m²/s", "m2/s", "m^2/s"]) }

fn mentions(heading: Str, words: [Str]) -> Bool {
  lowered = heading.lower_ascii()
  words.any(word => lowered.contains(word))
}
