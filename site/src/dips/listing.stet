// The figures that are given for each proposed dip, on the page and in the report.
import fields
import ../rules/digits { figure }
import ../rules/dip { Depth }
import ../rules/motion
import ../rules/profile { Profile }
import ../rules/proposal { ProposedDip, Proposal }
import ../rules/segment { Hertz, decibels, hertz_text }

pub data Row {
  index: Size,
  part: Text,
  color: Int,
  from: Hertz,
  to: Hertz,
  width: Text,
  depth: Depth,
  removed: F64,
  before: F64,
  after: F64,
}

pub Row is fields.Fields

spec fn Row.lists(self, proposed: ProposedDip, proposal: Proposal) -> Bool {
  @part == proposed.part.name
    and (@from, @to) == proposal.band(proposed)
    and @width == proposed.width.label
    and @depth == proposed.dip.depth
}

// A row for each dip, in order of frequency.
pub fn rows(proposal: Proposal) -> List<Row> {
  claim result.size == proposal.dips.size
  claim every index, proposed in proposal.dips {
    any row in result { row.index == index and row.lists(proposed, proposal) }
  }

  found = List.filled_by(proposal.dips.size, index => row_for(index, proposal))
  found.sorted_by(row => row.from)
}

fn row_for(index: Size, proposal: Proposal) -> Row {
  proposed = proposal.dips[index]
  part = proposed.part
  (from, to) = proposal.band(proposed)
  Row {
    index,
    part: part.name,
    color: part.color(),
    from,
    to,
    width: proposed.width.label,
    depth: proposed.dip.depth,
    removed: proposed.removed,
    before: part.response(proposal.undipped),
    after: part.response(proposal.dipped),
  }
}

pub table Column | heading: Str {
  part           | "Protects"
  band           | "Band"
  width          | "Width"
  depth          | "Below original"
  removed        | "Power lost"
  response       | "Part feels"
}

pub fn Row.text(self, column: Column) -> Text {
  match column {
    :part => @part
    :band => "{hertz_text(@from)} to {hertz_text(@to)} Hz"
    :width => @width
    :depth => "{@depth} dB"
    :removed => "{figure(@removed * 100.0, 2)}%"
    :response => "{figure(@before)} → {figure(@after)} g rms"
  }
}

// How the dips together change the total.
pub fn cost(proposal: Proposal) -> Text { change_in_total(proposal.undipped, proposal.dipped) }

pub fn change_in_total(from: Profile, to: Profile) -> Text {
  (before, after) = (motion.of(from).acceleration, motion.of(to).acceleration)
  change = digits.signed(decibels((after / before).powi(2)), places: 2)
  "from {figure(before)} to {figure(after)} g rms ({change} dB)"
}
