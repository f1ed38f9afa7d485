// The entered profile as a table, for entering a specification's exact numbers.
import fields
import icons { Icon }
import extra/data_table
import widgets/toasts
import ../bench
import ../number_field { NumberField }
import ../rules/digits
import ../rules/motion
import ../rules/rounding
import ../rules/segment {
  Hertz, Point, decibels, highest_level, lowest_level, nearest_hertz, nearest_level, power_ratio,
}
import ../rules/sheet

data Row { index: Size, point: Point }
pub Row is fields.Fields

const columns = [
  data_table.column("index", "Point", sortable: false, width: 56),
  data_table.column("point.hertz", "Frequency (Hz)", sortable: false),
  data_table.column("point.level", "Level (g²/Hz)", sortable: false),
  data_table.column("slope", "Slope to it (dB/oct)", numeric: true, has_data: false),
  data_table.actions_column("Actions", width: 88),
]

live profile = bench.setup.profile
live is_rounded = bench.proposal.is_whole_hertz

pub view BreakpointsPanel() {
  live rows =
    List.filled_by(@profile.points.size, index => Row { index, point: @profile.points[index] })
  live table = data_table.table(@rows, row => "{row.index}", columns, is_paged: false)

  <section class="panel breakpoints" aria-label="Breakpoints" tabindex="-1">
    <header>
      <h2>"Breakpoints of the original"</h2>
      <label class="inline-field">
        "Scale it all to"
        <NumberField
          name="Total of the original"
          number={digits.round(motion.of(@profile).acceleration, 4)}
          least={0.001}
          most={1000.0}
          unit="g rms"
          on.enter={scale_to(value)}
        />
      </label>
    </header>
    <data_table.Table table={@table} label="Breakpoints" style.max-height="32rem" cell={Cell}/>
  </section>
}

view Cell(row: Row, field: Text) {
  // The table can draw a row once more after its breakpoint has gone.
  if row.index >= @profile.points.size { return }
  match field {
    "index" => "{row.index + 1}"
    "point.hertz" => <FrequencyField index={row.index} point={row.point}/>
    "point.level" => <LevelField index={row.index} point={row.point}/>
    "slope" => if row.index > 0 { <SlopeField index={row.index}/> }
    else => <Buttons index={row.index}/>
  }
}

view FrequencyField(index: Size, point: Point) {
  (low, high) = @profile.room(index)

  <NumberField
    name="Frequency {index + 1}"
    number={F64(point.hertz)}
    least={F64(low)}
    most={F64(high)}
    on.enter={move(index, Point { ..point, hertz: nearest_hertz(value) })}
  />
}

view LevelField(index: Size, point: Point) {
  <NumberField
    name="Level {index + 1}"
    number={sheet.listed_level(point.level)}
    least={lowest_level}
    most={highest_level}
    on.enter={move(index, Point { ..point, level: value })}
  />
}

// A specification often gives a slope in place of a level. Entering one sets the level at its end.
view SlopeField(index: Size) {
  live line = @profile.segment(index - 1)

  fn set_slope(slope: F64) {
    level = nearest_level(@line.from.level * power_ratio(slope * @line.octaves()))
    move(index, Point { ..@line.to, level })
  }

  <NumberField
    name="Slope {index + 1}"
    number={@line.slope().round_to(2)}
    least={(decibels(lowest_level / @line.from.level) / @line.octaves()).ceil()}
    most={(decibels(highest_level / @line.from.level) / @line.octaves()).floor()}
    on.enter={set_slope(value)}
  />
}

fn middle_after(index: Size) -> Hertz? {
  if index >= @profile.points.size - 1 { return none }
  line = @profile.segment(index)
  if @is_rounded { rounding.place_on(line, try line.middle()) } else { line.middle() }
}

view Buttons(index: Size) {
  middle = middle_after(index)

  <span class="buttons">
    if middle is some(hertz) {
      <button
        class="ghost icon small"
        aria-label="Add a breakpoint after {index + 1}"
        data-tip="Add one on the next segment"
        on.click={add(hertz)}
      >
        <Icon name={icons.list_plus}/>
      </button>
    }
    <button
      class="ghost icon small"
      aria-label="Remove breakpoint {index + 1}"
      data-tip="Remove"
      disabled={@profile.points.size == 2}
      on.click={bench.change(setup => _ = setup.profile.remove(index))}
    >
      <Icon name={icons.trash_2}/>
    </button>
  </span>
}

fn add(hertz: Hertz) {
  if bench.draft_breakpoint(hertz) is not none { bench.keep_draft() }
}

fn move(index: Size, target: Point) { bench.change(setup => setup.profile.move(index, target)) }

fn scale_to(total: F64) {
  if @profile.scaled((total / motion.of(@profile).acceleration).powi(2)) is some(scaled) {
    bench.change(setup => setup.profile = scaled)
  } else {
    toasts.show("That would take a level out of range, so nothing was changed.", kind: :warning)
  }
}
