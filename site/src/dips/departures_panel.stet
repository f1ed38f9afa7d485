// Lists every proposed dip as a departure from the original, whether or not it's in use.
import fields
import extra/data_table
import ../bench
import ../number_field { NumberField }
import ../rules/digits { figure }
import ../rules/dip { Depth }
import ../rules/motion
import ../rules/proposal { Proposal }
import ../rules/segment { Hertz, decibels }

data Row {
  index: Size,
  part: Text,
  color: Int,
  from: Hertz,
  to: Hertz,
  width: Text,
  depth: Depth,
  removed: F64,
  before: F64,
  after: F64,
}

pub Row is fields.Fields

const columns = [
  data_table.column("part", "Protects", sortable: false, cell_class: "wrap"),
  data_table.column("from", "Band", sortable: false, cell_class: "wrap"),
  data_table.column("width", "Width", sortable: false, numeric: true),
  data_table.column("depth", "Below original", sortable: false),
  data_table.column("removed", "Power lost", sortable: false),
  data_table.column("after", "Part feels", sortable: false, cell_class: "wrap"),
]

fn row_for(index: Size, proposal: Proposal) -> Row {
  departure = proposal.departures[index]
  part = departure.part
  (from, to) = proposal.band(departure)
  Row {
    index,
    part: part.name,
    color: part.color(),
    from,
    to,
    width: departure.width.label,
    depth: departure.dip.depth,
    removed: departure.removed,
    before: part.response(proposal.original),
    after: part.response(proposal.dipped),
  }
}

pub view DeparturesPanel() {
  live count = bench.proposal.departures.size
  live rows =
    List.filled_by(@count, index => row_for(index, bench.proposal)).sorted_by(row => row.from)
  live table = data_table.table(@rows, row => "{row.index}", columns)

  <section class="panel departures" aria-label="Departures">
    <header>
      <h2>
        "Departures from the original "
        if not @rows.is_empty() {
          <span class="badge" class.warning={bench.is_dipped}>
            if bench.is_dipped { "In use" } else { "Proposed" }
          </span>
        }
      </h2>
      <label class="inline-field">
        "Deepest dip allowed"
        <NumberField
          name="Deepest dip allowed"
          number={F64(bench.setup.deepest_dip)}
          least={0.1}
          most={40.0}
          unit="dB"
          on.enter={bench.change(setup => setup.deepest_dip = dip.deepest_within(value))}
        />
      </label>
    </header>
    if @rows.is_empty() {
      <p class="muted">
        "There are none. A dip is proposed when it would bring a part within what it tolerates."
      </p>
    } else {
      <data_table.Table table={@table} label="Departures" cell={Cell}/>
      if @table.page_count > 1 { <data_table.Footer table={@table}/> }
      <p class="cost">{cost(bench.proposal, bench.subject)}</p>
    }
  </section>
}

view Cell(row: Row, field: Text) {
  match field {
    "part" => <span class="color-{row.color}"><span class="swatch"></span>" {row.part}"</span>
    "from" => "{digits.plain(F64(row.from))} to {digits.plain(F64(row.to))} Hz"
    "width" => "{row.width}"
    "depth" => "{row.depth} dB"
    "removed" => "{figure(row.removed * 100.0, 2)}%"
    else => "{figure(row.before)} → {figure(row.after)} g rms"
  }
}

fn cost(proposal: Proposal, subject: Str) -> Text {
  (before, after) =
    (motion.of(proposal.original).acceleration, motion.of(proposal.dipped).acceleration)
  change = digits.signed(decibels((after / before).powi(2)), places: 2)
  "The whole {subject} goes from {figure(before)} to {figure(after)} g rms ({change} dB). "
    + "Each departure needs the customer's approval."
}
