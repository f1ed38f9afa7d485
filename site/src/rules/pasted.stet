// Reads a breakpoint table that was pasted or opened: a frequency and a level on each line.
import csv
import unicode
import ./digits
import ./profile { Profile }
import ./segment { Level, Point, highest_hertz, lowest_hertz, nearest_hertz }

pub type Problem =
  | unreadable(line: Int)
  | bad_frequency(line: Int)
  | bad_level(line: Int)
  | out_of_order(line: Int)
  | too_short

pub fn Problem.sentence(self) -> Text {
  match self {
    :unreadable(line) => "Line {line} needs two numbers: a frequency, and then a level."
    :bad_frequency(line) => "The frequency on line {line} has to be from 0.1 to 20000 Hz."
    :bad_level(line) => "The level on line {line} has to be from 1e-10 to 1000 g²/Hz."
    :out_of_order(line) =>
      "The frequency on line {line} has to be at least 0.01 Hz above the one before."
    :too_short => "A profile needs at least two breakpoints."
  }
}

// Headings above the first number are skipped, and so are any further columns. A row that's out of
// order is refused and not sorted, since it's more likely to be a typing mistake.
pub fn read(text: Str) -> Profile fails Problem {
  separator = csv.guess_separator(text)
  repaired = csv.repair(text, separator)
  var points = List<Point>(), reader = csv.reader(repaired, separator)
  while (reader.next() catch e { fail Problem.unreadable(e.line) }) {
    cells = cells_of(reader.row)
    if (points.is_empty() and is_heading(cells)) or cells.all(cell => cell.is_blank()) { continue }

    point = point_of(cells, reader.line)
    if points.last() is some(last) and point.hertz <= last.hertz {
      fail Problem.out_of_order(reader.line)
    }

    points.push(point)
  }

  Profile.of(points) else fail Problem.too_short
}

// A table that's copied from a document may have only spaces between its columns.
fn cells_of(row: [Text]) -> List<Text> {
  if row is [only] { only.words().list().map(word => Text(word)) } else { row }
}

// A first row with a slip mustn't be lost. So a row isn't a heading if it starts as a number does,
// or if it has something like l0 or ~10 and then a number.
fn is_heading(cells: [Text]) -> Bool {
  first = unicode.trim(cells.first() else "").bytes
  if first.first() is none | some('0'..='9' | '.' | '-' | '+') { return false }
  letters = first.count(byte => byte is 'a'..='z' | 'A'..='Z')
  is_near_number = letters < 2 and first.any(byte => byte.is_digit())
  not is_near_number or digits.read(cells.get(1) else "") is none
}

fn point_of(cells: [Text], line: Int) -> Point fails Problem {
  [first, second, ..] = cells else fail Problem.unreadable(line)
  frequency = digits.read(first) else fail Problem.unreadable(line)
  level = digits.read(second) else fail Problem.unreadable(line)
  if not (lowest_hertz <= frequency <= highest_hertz) { fail Problem.bad_frequency(line) }
  Point {
    hertz: nearest_hertz(frequency),
    level: Level.of(level) else fail Problem.bad_level(line),
  }
}
