// Lists every proposed dip, whether or not it's in use. The page heads them "Departures".
import extra/data_table
import ../bench
import ../number_field { NumberField }
import ../rules/dip
import ./listing { Column, Row }

const columns = Column.all.map(
  column => data_table.column(
    column.name,
    column.heading,
    sortable: false,
    numeric: column != :part,
    cell_class: if column is :part | :band | :response { "wrap" } else { none },
    has_data: false,
  )
)

pub view DipsPanel() {
  live rows = listing.rows(bench.proposal)
  live table = data_table.table(@rows, row => "{row.index}", columns)

  <section class="panel departures" aria-label="Departures">
    <header>
      <h2>
        "Departures from the original "
        if not @rows.is_empty() {
          <span class="badge" class.warning={bench.is_dipped}>
            if bench.is_dipped { "In use" } else { "Proposed" }
          </span>
        }
      </h2>
      <label class="inline-field">
        "Deepest dip allowed"
        <NumberField
          name="Deepest dip allowed"
          number={F64(bench.setup.deepest_dip)}
          least={0.1}
          most={40.0}
          unit="dB"
          on.enter={bench.change(setup => setup.deepest_dip = dip.deepest_within(value))}
        />
      </label>
    </header>
    if @rows.is_empty() {
      <p class="muted">
        "There are none. A dip is proposed when it would bring a part within what it tolerates."
      </p>
    } else {
      <data_table.Table table={@table} label="Departures" cell={Cell}/>
      if @table.page_count > 1 { <data_table.Footer table={@table}/> }
      <p class="cost">
        "The whole {bench.subject} goes {listing.cost(bench.proposal)}. "
        "Each departure needs the customer's approval."
      </p>
    }
  </section>
}

view Cell(row: Row, field: Text) {
  column = Column.from_name(field) else panic("each field is a column's name")

  match column {
    :part => <span class="color-{row.color}"><span class="swatch"></span>" {row.part}"</span>
    else => "{row.text(column)}"
  }
}
