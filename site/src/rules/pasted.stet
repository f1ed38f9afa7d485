// Reads a breakpoint table that was pasted or opened: a frequency and a level on each line.
import csv
import unicode
import ./digits
import ./headings { Columns }
import ./motion { gravity }
import ./profile { Profile }
import ./segment { Level, Point, highest_hertz, lowest_hertz, nearest_hertz }

pub type Problem =
  | unreadable(line: Int)
  | bad_frequency(line: Int)
  | bad_level(line: Int)
  | out_of_order(line: Int)
  | too_short

pub fn Problem.sentence(self) -> Text {
  match self {
    :unreadable(line) => "Line {line} needs two numbers: a frequency, and then a level."
    :bad_frequency(line) => "The frequency on line {line} has to be from 0.1 to 20000 Hz."
    :bad_level(line) => "The level on line {line} has to be from 1e-10 to 1000 g²/Hz."
    :out_of_order(line) =>
      "The frequency on line {line} has to be at least 0.01 Hz above the one before."
    :too_short => "A profile needs at least two breakpoints."
  }
}

// `columns` says how the profile was read.
pub data Table { profile: Profile, columns: Columns }

// The last line above the first row that isn't blank has the headings, and any others are skipped.
// A row that's out of order is refused and not sorted, since it's more likely to be a typing
// mistake.
pub fn read(text: Str) -> Table fails Problem {
  separator = csv.guess_separator(text)
  repaired = csv.repair(text, separator)
  var points = List<Point>(), reader = csv.reader(repaired, separator)
  var above = List<Text>(), columns = headings.columns([], 0)
  while (reader.next() catch e { fail Problem.unreadable(e.line) }) {
    cells = cells_of(reader.row)
    if cells.all(cell => cell.is_blank()) { continue }
    if points.is_empty() {
      // Spaces part the headings only where they part the rows, so a title stays in one cell.
      columns =
        headings.columns(if reader.row is [_] { cells_of(above) } else { above }, cells.size)
      if is_heading(cells, columns) {
        above = reader.row
        continue
      }
    }

    point = point_of(cells, columns, reader.line)
    if points.last() is some(last) and point.hertz <= last.hertz {
      fail Problem.out_of_order(reader.line)
    }

    points.push(point)
  }

  Table { profile: Profile.of(points) else fail Problem.too_short, columns }
}

// A table that's copied from a document may have only spaces between its columns.
fn cells_of(row: [Text]) -> List<Text> {
  if row is [only] { only.words().list().map(word => Text(word)) } else { row }
}

// A row may start with a label, and the heading over that may be blank.
fn is_heading(cells: [Text], columns: Columns) -> Bool {
  not could_be_row(cells.filter(cell => not cell.is_blank()))
    and not could_be_row(chosen(cells, columns).filter(cell => not cell.is_blank()))
}

// A first row with a slip mustn't be lost. So a line could be one if it starts as a number does, or
// if it has something like l0 or ~10 and then a number.
fn could_be_row(cells: [Text]) -> Bool {
  first = unicode.trim(cells.first() else return false).bytes
  if first.first() is none | some('0'..='9' | '.' | '-' | '+') { return true }
  letters = first.count(byte => byte is 'a'..='z' | 'A'..='Z')
  is_near_number = letters < 2 and first.any(byte => byte.is_digit())
  is_near_number and digits.read(cells.get(1) else "") is not none
}

// The frequency's cell and then the level's, as far as the row has them.
fn chosen(cells: [Text], columns: Columns) -> List<Text> {
  [columns.frequency, columns.level].filter(at => at < cells.size).map(at => cells[at])
}

fn point_of(cells: [Text], columns: Columns, line: Int) -> Point fails Problem {
  [first, second] = chosen(cells, columns) else fail Problem.unreadable(line)
  frequency = digits.read(first) else fail Problem.unreadable(line)
  written = digits.read(second) else fail Problem.unreadable(line)
  level = if columns.is_metric { from_metric(written) } else { written }
  if not (lowest_hertz <= frequency <= highest_hertz) { fail Problem.bad_frequency(line) }
  Point {
    hertz: nearest_hertz(frequency),
    level: Level.of(level) else fail Problem.bad_level(line),
  }
}

// The division's last bit would put a level that's at the end of the range past it.
fn from_metric(level: F64) -> F64 { digits.round(level / gravity.powi(2), 15) }
