// The breakpoint table that's exported, as text in cells.
import csv
import ./digits
import ./profile { Profile }
import ./proposal { Proposal }
import ./segment { Point, Segment, decibels, hertz_text, nearest_level }

// Six digits are far finer than a controller can hold a level. They're rounded down, so that the
// table of a profile that's exactly at a limit isn't past it.
pub fn listed_level(level: F64) -> F64 { digits.round_down(level, 6) }

pub data Sheet { headings: List<Text>, rows: List<List<Text>> }

// There's a row for each breakpoint, in order, which starts with its frequency and its level.
pub spec fn Sheet.tabulates(self, profile: Profile) -> Bool {
  @rows.size == profile.points.size
    and (every i, point in profile.points {
      @rows[i].size >= 2
        and @rows[i][0] == digits.plain(F64(point.hertz))
        and @rows[i][1] == digits.plain(digits.round_down(point.level, 6))
    })
}

// The headings are ASCII, since not every controller reads anything else.
pub fn of_profile(profile: Profile, is_whole_hertz: Bool = false) -> Sheet {
  claim result.tabulates(profile)

  rows: List<List<Text>> = List.filled_by(profile.points.size, index => {
    point = profile.points[index]
    slope = if index == 0 { "" } else { slope_text(profile.segment(index - 1), is_whole_hertz) }
    [hertz_text(point.hertz), digits.plain(listed_level(point.level)), slope]
  })

  Sheet { headings: ["Frequency (Hz)", "Level (g^2/Hz)", "Slope (dB/oct)"], rows }
}

// In whole hertz it's the slope between the rows as they're written. On a narrow segment, even the
// digits that a level loses can show in it.
fn slope_text(line: Segment, is_whole_hertz: Bool) -> Text {
  written = if is_whole_hertz {
    Segment { from: listed(line.from), to: listed(line.to) }
  } else {
    line
  }

  decibel_text(written.slope())
}

fn listed(point: Point) -> Point {
  Point { ..point, level: nearest_level(listed_level(point.level)) }
}

// The dips go in the table itself, so that it can't be passed on without them.
pub fn with_dips(proposal: Proposal) -> Sheet {
  claim result.tabulates(proposal.dipped)
  claim result.headings.has("Departure (dB)")

  var sheet = of_profile(proposal.dipped, is_whole_hertz: proposal.is_whole_hertz)
  sheet.headings.extend(["Original (g^2/Hz)", "Departure (dB)", "Reason"])
  for index, point in proposal.dipped.points {
    sheet.rows[index].append(dip_cells(point, proposal))
  }

  sheet
}

fn dip_cells(point: Point, proposal: Proposal) -> List<Text> {
  undipped = proposal.undipped.level_at(F64(point.hertz))
  reasons =
    proposal.dips.filter(it => it.dip.spans(point.hertz)).map(it => "Protects {it.part.name}")
  [
    digits.plain(listed_level(undipped)),
    decibel_text(decibels(point.level / undipped)),
    // A row has to stay on one line to be imported again.
    reasons.join(". ").replace("\r", " ").replace("\n", " "),
  ]
}

fn decibel_text(value: F64) -> Text { digits.signed(value, places: 2).replace("+", "") }

// A writer for people would quote the negative numbers, which a controller may not read. No cell
// can run as a formula anyway, since a part's name never comes first in one.
pub fn Sheet.text(self, separator: csv.Separator) -> Text {
  var writer = csv.Writer.for_programs(separator)
  writer.write_row(@headings)
  for row in @rows { writer.write_row(row) }
  writer.take_text()
}
