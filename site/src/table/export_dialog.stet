// Shows the table that will be run, to download or to copy.
import fields
import icons { Icon }
import extra/data_table
import widgets/dialog
import widgets/toasts
import ../bench
import ../dips/protection { Protection }
import ../rules/rounding
import ../rules/sheet { Sheet }
import ../verdict { Verdict }

data Row { index: Size }
pub Row is fields.Fields

pub view ExportDialog(on.close) {
  live exported: Sheet? = bench.plan.sheet() catch _ { none }
  live axis: Text? = if bench.has_several_axes {
    bench.campaign.axes[bench.shown_index].name
  } else {
    none
  }

  live heading = "Export the breakpoint table{@axis.map(name => " for {name}") else ""}"
  live file_name = name_for(@axis, bench.is_dipped)

  action copy_table() {
    skip if running

    table = @exported else return

    // Spreadsheets take cells that have tabs between them.
    if await Clipboard.write(table.text('\t')) {
      toasts.show("The table was copied.", kind: :success)
    } else {
      toasts.show("This browser wouldn't copy it, so download it instead.", kind: :error)
    }
  }

  fn download_table() {
    table = @exported else return
    Files.download(Files.from_bytes(@file_name, "text/csv", table.text(',')))
  }

  <dialog.Dialog class="export" aria-label={@heading} on.close={on.close()}>
    <div class="stack">
      <h2 class="heading">{@heading}</h2>
      <div class="columns"><Verdict/><Protection/></div>
      <WholeHertz/>
      if @exported is some(exported) {
        <p class="contents">{contents(bench.proposal.dips.size, bench.is_dipped)}</p>
        <Preview exported={exported}/>
      }
      if bench.plan.obstacle is some(obstacle) {
        <p class="obstacle" role="alert">
          "{obstacle.sentence()} Move or remove a breakpoint, or switch off whole hertz."
        </p>
      }
      <footer class="dialog-buttons">
        <button class="ghost" on.click={on.close()}>"Close"</button>
        <button disabled={@exported is none} on.click={copy_table()}>
          <Icon name={icons.clipboard_copy}/>"Copy"
        </button>
        <button class="primary" disabled={@exported is none} on.click={download_table()}>
          <Icon name={icons.download}/>"Download CSV"
        </button>
      </footer>
    </div>
  </dialog.Dialog>
}

view WholeHertz() {
  <div class="whole-hertz">
    <label>
      <input
        type="checkbox"
        role="switch"
        checked={bench.setup.uses_whole_hertz}
        on.change={bench.change(setup => setup.uses_whole_hertz = checked)}
      />
      "Whole hertz"
    </label>
    if bench.setup.uses_whole_hertz { <p>{rounding.notice}</p> }
  </div>
}

// What some systems don't allow in a file's name.
const reserved = `\/:*?"<>|`

// The axis comes first, so that no name can make a file seem to have dips.
fn name_for(axis: Text?, is_dipped: Bool) -> Text {
  usual = if is_dipped { "profile-with-dips.csv" } else { "profile.csv" }
  name = axis else return usual
  var safe = ""
  for letter in name.chars {
    safe.push_char(if reserved.contains("{letter}") { '_' } else { letter })
  }

  "{safe}-{usual}"
}

fn contents(dips: Size, is_dipped: Bool) -> Text {
  counted = dips.with_noun("proposed dip", "proposed dips")
  if is_dipped {
    return "This departs from the original by {counted}, as its last columns show."
  }

  if dips == 0 {
    "This is the original profile."
  } else {
    "This is the original profile, without the {counted}."
  }
}

// A column's field is its heading.
view Preview(exported: Sheet) {
  live rows = List.filled_by(exported.rows.size, index => Row { index })
  live columns = exported.headings.map(
    it => data_table.column(it, it, numeric: it.ends_with(")"), has_data: false)
  )
  live table = data_table.table(@rows, row => "{row.index}", @columns)

  <data_table.Table table={@table} label="Exported table" cards={false}>
    view cell(row, heading) {
      column = exported.headings.find(heading) else return
      "{exported.rows.get(row.index)?.get(column) else ""}"
    }
  </data_table.Table>
  if @table.page_count > 1 { <data_table.Footer table={@table}/> }
}
