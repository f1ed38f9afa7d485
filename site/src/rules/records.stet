// Splits pasted text into cells. A quotation mark counts only if it begins its cell, whatever else
// is around it, and none of the csv library's modes reads marks in just that way.
import csv { Separator }

// A line of a table, or several if a quoted cell runs over them. `line` is the first one's number.
// `open_marks` has the number of each line on which such a cell starts, and `is_closed` is false if
// the last of them runs to the end of the text.
pub data Record {
  line: Int,
  written: List<Text> = [],
  cells: List<Text> = [],
  open_marks: List<Int> = [],
  is_closed: Bool = true,
}

type Place = start | unquoted | quoted | after_mark

// Lines may end as they do on any computer. A file whose CR LF was converted for Windows a second
// time has CR CR LF. That's one ending too, or else a refusal would count each line twice.
pub fn lines_of(text: Str) -> List<Text> {
  text.replace("\r\r\n", "\n").replace("\r\n", "\n").replace("\r", "\n").lines().map(it => Text(it))
}

pub fn of(lines: [Text], separator: Separator) -> List<Record> {
  var records = List<Record>(), record = Record { line: 1 }
  var cell = "", place = Place.start, opened_on = 0
  for index, line in lines {
    number = index + 1
    for letter in line.chars {
      match place {
        :start if letter == '"' => (place, opened_on) = (:quoted, number)
        :quoted if letter == '"' => place = :after_mark
        :quoted => cell.push_char(letter)
        _ if letter == Char(separator) => {
          record.cells.push(replace(edit cell, ""))
          place = :start
        }
        :after_mark => {
          // A doubled mark stands for one. Before other text it stays, so that "2"0 isn't 20.
          cell.push('"')
          if letter != '"' { cell.push_char(letter) }
          place = if letter == '"' { :quoted } else { :unquoted }
        }
        else => {
          cell.push_char(letter)
          place = :unquoted
        }
      }
    }

    record.written.push(line)
    record.is_closed = place != :quoted
    if not record.is_closed and opened_on == number { record.open_marks.push(number) }
    if record.is_closed or number == lines.size {
      record.cells.push(replace(edit cell, ""))
      records.push(replace(edit record, Record { line: number + 1 }))
      place = :start
    } else {
      cell.push('\n')
    }
  }

  records
}

pub fn has_mark(lines: [Text]) -> Bool { lines.any(line => line.has('"')) }

// How a line would be split if it had no quotation marks, which shows what they may be hiding.
pub fn cells_without_marks(line: Str, separator: Separator) -> List<Text> {
  of([line.replace("\"", "")], separator)[0].cells
}
