// Whether a line of a pasted table is a row. An import asks that at three points, and wants a
// different degree of evidence at each, since the harm of a wrong answer differs.
import unicode
import ./digits
import ./headings { Columns }

// For choosing the separator. The columns aren't known yet, and a row that's split wrongly still
// starts as a number does, so this takes two real numbers, in any cells.
pub fn is_sure(cells: [Text]) -> Bool { cells.count(cell => digits.read(cell) is not none) >= 2 }

// For finding a row that quotation marks have hidden in a heading. A quoted heading may well have a
// line that starts as a row does, such as "20 to 80 Hz", so this takes something like a level too.
pub fn is_likely(cells: [Text], columns: Columns) -> Bool {
  picked = columns.pick(cells)
  picked is [_, level] and is_near_number(level) and starts_like_row(picked)
}

// For finding the first row. One with a slip would be lost without a word if it were taken for a
// heading, while a title that's taken for a row is only refused, so any sign is enough. A row may
// start with a label, and the heading over that may be blank.
pub fn is_possible(cells: [Text], columns: Columns) -> Bool {
  starts_like_row(cells.filter(cell => not cell.is_blank()))
    or starts_like_row(columns.pick(cells).filter(cell => not cell.is_blank()))
}

// The first cell is empty or starts as a number does, or it's like l0 or ~10 and a number follows.
fn starts_like_row(cells: [Text]) -> Bool {
  first = unicode.trim(cells.first() else return false)
  if first.bytes.first() is none | some('0'..='9' | '.' | '-' | '+') { return true }
  is_near_number(first) and digits.read(cells.get(1) else "") is not none
}

fn is_near_number(cell: Str) -> Bool {
  letters = cell.bytes.count(byte => byte is 'a'..='z' | 'A'..='Z')
  letters < 2 and cell.bytes.any(byte => byte.is_digit())
}
