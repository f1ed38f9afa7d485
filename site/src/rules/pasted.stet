// Reads a breakpoint table that was pasted or opened: a frequency and a level on each line.
import csv { Separator }
import unicode
import ./digits
import ./headings { Columns }
import ./motion { gravity }
import ./profile { Profile }
import ./records { Record }
import ./segment { Level, Point, highest_hertz, lowest_hertz, nearest_hertz }

pub type Problem =
  | unreadable(line: Int)
  | open_mark(line: Int)
  | bad_frequency(line: Int)
  | bad_level(line: Int)
  | out_of_order(line: Int)
  | too_short

pub fn Problem.sentence(self) -> Text {
  match self {
    :unreadable(line) => "Line {line} needs two numbers: a frequency, and then a level."
    :open_mark(line) =>
      "The quotation mark on line {line} opens a cell that isn't closed on that line."
    :bad_frequency(line) => "The frequency on line {line} has to be from 0.1 to 20000 Hz."
    :bad_level(line) => "The level on line {line} has to be from 1e-10 to 1000 g²/Hz."
    :out_of_order(line) =>
      "The frequency on line {line} has to be at least 0.01 Hz above the one before."
    :too_short => "A profile needs at least two breakpoints."
  }
}

// `columns` says how the profile was read.
pub data Table { profile: Profile, columns: Columns }

// A row that's out of order is refused and not sorted, since it's more likely to be a typing
// mistake.
pub fn read(text: Str) -> Table fails Problem {
  lines = records.lines_of(text)
  separator = separator_of(lines)
  all = records.of(lines, separator)
  (start, columns) = find_rows(all)
  for record in all[..start] { check_hides_no_row(record, separator, columns) }

  var points = List<Point>()
  for record in all[start..] {
    if not record.open_marks.is_empty() { fail Problem.open_mark(record.line) }
    cells = cells_of(record.cells)
    if cells.all(cell => cell.is_blank()) { continue }
    point = point_of(cells, columns, record.line)
    if points.last() is some(last) and point.hertz <= last.hertz {
      fail Problem.out_of_order(record.line)
    }

    points.push(point)
  }

  Table { profile: Profile.of(points) else fail Problem.too_short, columns }
}

// Quotation marks can mislead the library's guess, so it then has to give two rows of numbers.
fn separator_of(lines: [Text]) -> Separator {
  guess = csv.guess_separator(lines.join("\n"))
  if not has_mark(lines) { return guess }
  choices: List<Separator> = [guess, ',', ';', '\t', '|']
  choices.first_where(separator => count_rows(lines, separator) >= 2) else guess
}

fn has_mark(lines: [Text]) -> Bool { lines.any(line => line.has('"')) }

fn count_rows(lines: [Text], separator: Separator) -> Size {
  lines.count(line => unmarked_cells(line, separator).count(it => digits.read(it) is not none) >= 2)
}

fn unmarked_cells(line: Str, separator: Separator) -> List<Text> {
  line.replace("\"", "").split(separator).list().map(cell => Text(cell))
}

// Returns the first row's index, which is past the end if there's none, and the columns to read.
// The last record above it that isn't blank has the headings, and any others are skipped.
fn find_rows(all: [Record]) -> (Size, Columns) {
  var above = List<Text>()
  for index, record in all {
    cells = cells_of(record.cells)
    if cells.all(cell => cell.is_blank()) { continue }

    // Spaces part the headings only where they part the rows, so a title stays in one cell.
    columns =
      headings.columns(if record.cells is [_] { cells_of(above) } else { above }, cells.size)
    if not is_heading(cells, columns) { return (index, columns) }
    above = record.cells
  }

  (all.size, headings.columns(above, above.size))
}

// A quoted heading may run over several lines, but not over a row. Nor may marks disguise one.
fn check_hides_no_row(heading: Record, separator: Separator, columns: Columns) fails Problem {
  if not has_mark(heading.written) { return }
  for offset, line in heading.written {
    cells = chosen(cells_of(unmarked_cells(line, separator)), columns)
    if not (cells is [_, level] and is_near_number(level) and could_be_row(cells)) { continue }
    number = heading.line + offset
    opened_on =
      heading.open_marks.last_where(it => it <= number) else fail Problem.unreadable(number)
    fail Problem.open_mark(opened_on)
  }

  if not heading.is_closed {
    fail Problem.open_mark(heading.open_marks[heading.open_marks.size - 1])
  }
}

// A table that's copied from a document may have only spaces between its columns.
fn cells_of(row: [Text]) -> List<Text> {
  if row is [only] { only.words().list().map(word => Text(word)) } else { row }
}

// A row may start with a label, and the heading over that may be blank.
fn is_heading(cells: [Text], columns: Columns) -> Bool {
  not could_be_row(cells.filter(cell => not cell.is_blank()))
    and not could_be_row(chosen(cells, columns).filter(cell => not cell.is_blank()))
}

// A first row with a slip mustn't be lost. So a line could be one if it starts as a number does, or
// if it has something like l0 or ~10 and then a number.
fn could_be_row(cells: [Text]) -> Bool {
  first = unicode.trim(cells.first() else return false)
  if first.bytes.first() is none | some('0'..='9' | '.' | '-' | '+') { return true }
  is_near_number(first) and digits.read(cells.get(1) else "") is not none
}

fn is_near_number(cell: Str) -> Bool {
  letters = cell.bytes.count(byte => byte is 'a'..='z' | 'A'..='Z')
  letters < 2 and cell.bytes.any(byte => byte.is_digit())
}

// The frequency's cell and then the level's, as far as the row has them.
fn chosen(cells: [Text], columns: Columns) -> List<Text> {
  [columns.frequency, columns.level].filter(at => at < cells.size).map(at => cells[at])
}

fn point_of(cells: [Text], columns: Columns, line: Int) -> Point fails Problem {
  [first, second] = chosen(cells, columns) else fail Problem.unreadable(line)
  frequency = digits.read(first) else fail Problem.unreadable(line)
  written = digits.read(second) else fail Problem.unreadable(line)
  level = if columns.is_metric { from_metric(written) } else { written }
  if not (lowest_hertz <= frequency <= highest_hertz) { fail Problem.bad_frequency(line) }
  Point {
    hertz: nearest_hertz(frequency),
    level: Level.of(level) else fail Problem.bad_level(line),
  }
}

// The division's last bit would put a level that's at the end of the range past it.
fn from_metric(level: F64) -> F64 { digits.round(level / gravity.powi(2), 15) }
