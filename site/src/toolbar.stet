// The buttons at the top of the page, and the keys that do the same.
import icons { Icon }
import widgets/menus
import widgets/shortcuts { Command }
import ./bench
import ./entry
import ./report/report
import ./rules/presets { Standard }
import ./table/export_dialog { ExportDialog }
import ./table/import_dialog { ImportDialog }

type Action = undo | redo

const commands: List<Command<Action>> = [
  Command { id: :undo, label: "Undo", keys: "mod+z" },
  Command { id: :redo, label: "Redo", keys: "mod+shift+z" },
  Command { id: :redo, label: "Redo", keys: "mod+y" },
]

var listener = shortcuts.Listener()

pub fn press(event: KeyEvent) {
  if event.key == "Escape" { bench.drop_draft() }
  match @listener.press(event, commands) {
    some(:undo) => bench.step_back()
    some(:redo) => bench.step_forward()
    none => {}
  }
}

fn download_report() {
  await entry.finish()
  file = report.document(bench.assessment)
  Files.download(Files.from_bytes("test-report.html", "text/html", file.text()))
}

pub view Toolbar() {
  var is_importing = false
  var is_exporting = false

  <div class="toolbar">
    <button
      class="ghost icon"
      aria-label="Undo"
      data-tip="Undo"
      disabled={not bench.can_undo}
      on.click={
        await entry.finish()
        bench.step_back()
      }
    >
      <Icon name={icons.undo_2}/>
    </button>
    <button
      class="ghost icon"
      aria-label="Redo"
      data-tip="Redo"
      disabled={not bench.can_redo}
      on.click={
        await entry.finish()
        bench.step_forward()
      }
    >
      <Icon name={icons.redo_2}/>
    </button>
    <menus.Menu class="ghost">
      view label() { "Start from" <Icon name={icons.chevron_down}/> }
      for standard in Standard.all {
        <menus.MenuItem on.click={bench.change(setup => setup.profile = standard.profile())}>
          {standard.label}
        </menus.MenuItem>
      }
      <hr/>
      <menus.MenuItem on.click={bench.change_campaign(campaign => campaign = presets.example())}>
        "The example, with its shaker and parts"
      </menus.MenuItem>
    </menus.Menu>
    <button class="ghost" on.click={@is_importing = true}>"Import"</button>
    <button class="ghost" on.click={await download_report()}>"Report"</button>
    <button class="primary" on.click={@is_exporting = true}>
      <Icon name={icons.download}/>"Export"
    </button>
  </div>
  if @is_importing { <ImportDialog on.close={@is_importing = false}/> }
  if @is_exporting { <ExportDialog on.close={@is_exporting = false}/> }
}
