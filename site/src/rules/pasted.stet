// Reads a breakpoint table that was pasted or opened: a frequency and a level on each line.
import csv { Separator }
import ./digits
import ./headings { Columns }
import ./motion { gravity }
import ./profile { Profile }
import ./records { Record }
import ./rows
import ./segment { Level, Point, highest_hertz, lowest_hertz, nearest_hertz }

pub type Problem =
  | unreadable(line: Int)
  | open_mark(line: Int)
  | bad_frequency(line: Int)
  | bad_level(line: Int)
  | out_of_order(line: Int)
  | too_short

pub fn Problem.sentence(self) -> Text {
  match self {
    :unreadable(line) => "Line {line} needs two numbers: a frequency, and then a level."
    :open_mark(line) =>
      "The quotation mark on line {line} opens a cell that isn't closed on that line."
    :bad_frequency(line) => "The frequency on line {line} has to be from 0.1 to 20000 Hz."
    :bad_level(line) => "The level on line {line} has to be from 1e-10 to 1000 g²/Hz."
    :out_of_order(line) =>
      "The frequency on line {line} has to be at least 0.01 Hz above the one before."
    :too_short => "A profile needs at least two breakpoints."
  }
}

// `columns` says how the profile was read.
pub data Table { profile: Profile, columns: Columns }

// A row that's out of order is refused and not sorted, since it's more likely to be a typing
// mistake.
pub fn read(text: Str) -> Table fails Problem {
  lines = records.lines_of(text)
  separator = separator_of(lines)
  all = records.of(lines, separator)
  (start, columns) = find_rows(all)
  for record in all[..start] { check_hides_no_row(record, separator, columns) }

  var points = List<Point>()
  for record in all[start..] {
    if not record.open_marks.is_empty() { fail Problem.open_mark(record.line) }
    cells = split_at_spaces(record.cells)
    if cells.all(cell => cell.is_blank()) { continue }
    point = point_of(cells, columns, record.line)
    if points.last() is some(last) and point.hertz <= last.hertz {
      fail Problem.out_of_order(record.line)
    }

    points.push(point)
  }

  Table { profile: Profile.of(points) else fail Problem.too_short, columns }
}

// Quotation marks can mislead the library's guess, so it then has to give two rows of numbers.
fn separator_of(lines: [Text]) -> Separator {
  guess = csv.guess_separator(lines.join("\n"))
  if not records.has_mark(lines) { return guess }
  choices: List<Separator> = [guess, ',', ';', '\t', '|']
  choices.first_where(separator => has_two_rows(lines, separator)) else guess
}

// Splitting is slow on a long table, so this splits as few lines as it can.
fn has_two_rows(lines: [Text], separator: Separator) -> Bool {
  var found = 0
  for line in lines {
    if not line.has(separator) { continue }
    if rows.is_sure(records.cells_without_marks(line, separator)) { found += 1 }
    if found == 2 { return true }
  }

  false
}

// Returns the first row's index, which is past the end if there's none, and the columns to read.
// The last record above it that isn't blank has the headings, and any others are skipped.
fn find_rows(all: [Record]) -> (Size, Columns) {
  var above = List<Text>()
  for index, record in all {
    cells = split_at_spaces(record.cells)
    if cells.all(cell => cell.is_blank()) { continue }

    // Spaces part the headings only where they part the rows, so a title stays in one cell.
    columns =
      headings.columns(if record.cells is [_] { split_at_spaces(above) } else { above }, cells.size)
    if rows.is_possible(cells, columns) { return (index, columns) }
    above = record.cells
  }

  (all.size, headings.columns(above, above.size))
}

// A quoted heading may run over several lines, but not over a row. Nor may marks disguise one.
fn check_hides_no_row(heading: Record, separator: Separator, columns: Columns) fails Problem {
  if not records.has_mark(heading.written) { return }
  for offset, line in heading.written {
    cells = split_at_spaces(records.cells_without_marks(line, separator))
    if not rows.is_likely(cells, columns) { continue }
    number = heading.line + offset
    opened_on =
      heading.open_marks.last_where(it => it <= number) else fail Problem.unreadable(number)
    fail Problem.open_mark(opened_on)
  }

  if not heading.is_closed {
    fail Problem.open_mark(heading.open_marks[heading.open_marks.size - 1])
  }
}

// A table that's copied from a document may have only spaces between its columns, and so has
// come through as one cell on each line.
fn split_at_spaces(row: [Text]) -> List<Text> {
  if row is [only] { only.words().list().map(word => Text(word)) } else { row }
}

fn point_of(cells: [Text], columns: Columns, line: Int) -> Point fails Problem {
  [first, second] = columns.pick(cells) else fail Problem.unreadable(line)
  frequency = digits.read(first) else fail Problem.unreadable(line)
  written = digits.read(second) else fail Problem.unreadable(line)
  level = if columns.is_metric { from_metric(written) } else { written }
  if not (lowest_hertz <= frequency <= highest_hertz) { fail Problem.bad_frequency(line) }
  Point {
    hertz: nearest_hertz(frequency),
    level: Level.of(level) else fail Problem.bad_level(line),
  }
}

// The division's last bit would put a level that's at the end of the range past it.
fn from_metric(level: F64) -> F64 { digits.round(level / gravity.powi(2), 15) }
