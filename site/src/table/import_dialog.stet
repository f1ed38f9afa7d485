// Takes a breakpoint table from a spreadsheet, a document or a file.
import icons { Icon }
import uploads
import widgets/dialog
import ../bench
import ../rules/digits
import ../rules/motion
import ../rules/pasted { Table }
import ../rules/segment { hertz_text }

type Reading = blank | found(Table) | refused(Text)

fn reading_of(text: Str) -> Reading {
  if text.is_blank() { return :blank }
  :found(pasted.read(text) catch problem { return :refused(problem.sentence()) })
}

pub view ImportDialog(on.close) {
  var text = ""
  var is_file_unreadable = false
  live reading: Reading = if @is_file_unreadable {
    :refused("That file isn't UTF-8 text. Save it as CSV, or paste its cells.")
  } else {
    reading_of(@text)
  }

  action open(file: File) {
    restart if running

    contents = await Files.read_text(file)
    (@text, @is_file_unreadable) = (contents else "", contents is none)
  }

  fn replace_profile() {
    :found(table) = @reading else return
    bench.change(setup => setup.profile = table.profile)
    on.close()
  }

  <dialog.Dialog aria-label="Import a breakpoint table" on.close={on.close()}>
    <form class="stack" on.submit={replace_profile()}>
      <h2>"Import a breakpoint table"</h2>
      <label>
        "Frequency in Hz, then level in g²/Hz"
        <textarea
          autofocus
          spellcheck="false"
          placeholder="20, 0.01\n80, 0.04\n350, 0.04\n2000, 0.007"
          value={edit @text}
          on.input={@is_file_unreadable = false}
        ></textarea>
      </label>
      <p class="reading" role="status" class.danger={@reading is :refused(_)}>
        match @reading {
          :blank => "Paste two columns, or open a CSV file."
          :found(table) => "{summary(table)}"
          :refused(why) => "{why}"
        }
      </p>
      <footer class="dialog-buttons">
        <button type="button" class="ghost" on.click={on.close()}>"Cancel"</button>
        <uploads.FileButton
          accept=".csv,.tsv,.txt"
          multiple={false}
          on.files={for file in value { open(file) }}
        >
          <Icon name={icons.folder_open}/>"Open a file"
        </uploads.FileButton>
        <button class="primary" disabled={@reading is not :found(_)}>"Replace the profile"</button>
      </footer>
    </form>
  </dialog.Dialog>
}

fn summary(table: Table) -> Text {
  Table { profile, columns } = table
  range = "{hertz_text(profile.start())} to {hertz_text(profile.end())} Hz"
  total = digits.figure(motion.of(profile).acceleration)
  var said = "{profile.points.size} breakpoints from {range}, making {total} g rms."
  if columns.leaves_out_dips {
    said.add(" These are the original levels, without the table's dips.")
  }

  if columns.is_metric { said.add(" Converted from (m/s²)²/Hz.") }
  said
}
