// Every axis at a glance. It's below the chart, which would move in a drag if this grew above it.
import extra/data_table
import ../bench
import ./summary

const columns = [
  data_table.column("name", "Axis", sortable: false, cell_class: "wrap"),
  data_table.column("duration", "Duration", sortable: false, numeric: true),
  data_table.column("level", "As tested", sortable: false, numeric: true),
  data_table.column("verdict", "Verdict", sortable: false, cell_class: "wrap"),
  data_table.column("at_risk", "Shaken too hard", sortable: false, cell_class: "wrap"),
  data_table.column("dips", "Dips in use", sortable: false),
]

pub view Overview() {
  live verdict = bench.assessment.verdict()
  live rows = summary.rows(bench.assessment)
  live table = data_table.table(@rows, row => "{row.id}", columns)

  <section class="panel overview" aria-label="Overview">
    <header role="status">
      <h2 class.passed={@verdict == :passed} class.failed={@verdict == :failed}>
        {summary.headline(bench.assessment)}
      </h2>
      if summary.total(bench.assessment) is some(total) { <span class="total">{total}</span> }
    </header>
    <data_table.Table table={@table} label="Overview of the axes">
      view cell(row, field) {
        match field {
          "name" => <strong>{row.name}</strong>
          "verdict" => <span class.failed={row.has_failed}>{row.verdict}</span>
          else => "{@table.cell_text(row, field)}"
        }
      }
    </data_table.Table>
  </section>
}
