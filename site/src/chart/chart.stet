// The spectrum, on logarithmic axes.
import browser
import page
import ../bench
import ../rules/adding
import ../rules/proposal { Proposal }
import ../rules/segment { Hertz, Point, nearest_level }
import ../rules/setup { Setup }
import ./aim { Spot, Target }
import ./corners { Corners, NewCorner }
import ./dips { ProfileLines }
import ./drag
import ./grid { Grid }
import ./legend { Legend }
import ./resonances { Resonances, ResponseCurves }
import ./scale { Frame }
import ./sources { Sources }

// The room for the frequencies under the plot.
const label_height = 26.0

// The drawing is as many units wide as it is pixels, so that its text is one size on any screen.
var width = 800.0

// Where the mouse is, while it's over the chart.
var mouse: Spot? = none

var shows_responses = true

live frame =
  drag.current?.frame else fitted_frame(bench.proposal, bench.setup, @shows_responses, @width)

live aimed_at: Target? = if drag.current is some(held) {
  match held.grip {
    :corner(index, _) => :corner(index)
    :resonance(index, _) => :resonance(index)
  }
} else if @mouse is some(spot) {
  target_at(spot, is_finger: false)
} else {
  none
}

live new_corner: Hertz? = if @aimed_at is some(:line(near)) {
  adding.place(bench.plan, near) catch _ { none }
} else {
  none
}

// The axes make room for the floor of each dip, and for each peak that stands above the profile.
fn fitted_frame(proposal: Proposal, setup: Setup, has_peaks: Bool, chart_width: F64) -> Frame {
  (profile, parts) = (proposal.undipped, setup.parts)
  var levels = proposal.dipped.points.map(point => F64(point.level))
  if has_peaks {
    levels.extend(parts.map(part => max(part.peak_level(profile), levels[0])))
  }

  // The corners that were entered can be past the ends of a rounded profile.
  handles = parts.map(part => part.hertz) + [setup.profile.start(), setup.profile.end()]
  Frame.fitting(profile, handles.map(it => F64(it)), levels, chart_width)
}

fn target_at(spot: Spot, is_finger: Bool = false) -> Target? {
  aim.target_at(spot, bench.plan, @frame, if is_finger { 24.0 } else { 14.0 })
}

fn spot_of(event: PointerEvent) -> Spot {
  Spot { x: event.x * @width / event.width, y: event.y * @width / event.width }
}

fn press(event: PointerEvent) {
  if event.button != 0 { return }

  // A finger leaves the focus in a field. Its entry has to be stored before a drag moves the rows.
  if document.active_element is some(focused) { focused.blur() }
  await next_draw()
  target = target_at(spot_of(event), is_finger: event.touch) else return
  drag.begin(target, event.id, spot_of(event), @frame)
}

fn move(event: PointerEvent) {
  @mouse = if event.touch { none } else { spot_of(event) }
  drag.follow(event.id, spot_of(event))
}

pub view Chart() {
  task follow_width {
    await page.watch_rect("#plot", box => @width = max(280.0, (box?.width else @width).round()))
  }

  <section class="chart dark" aria-label="Spectrum">
    <header>
      <Legend/>
      <label>
        <input type="checkbox" role="switch" checked={edit @shows_responses}/>"Parts' curves"
      </label>
    </header>
    <svg
      id="plot"
      viewBox="0 0 {@width} {@frame.y.start + label_height + sources.height}"
      role="group"
      aria-label="Spectrum chart"
      class.can-add={@new_corner is not none}
      class.can-grab={@aimed_at is some(:corner(_) | :resonance(_))}
      class.grabbing={bench.has_draft}
      on.pointerdown={await press(event)}
      on.pointermove={move(event)}
      on.pointerup={drag.finish(event.id)}
      on.pointercancel={drag.cancel(event.id)}
      on.pointerleave={@mouse = none}
    >
      <Grid frame={@frame}/>
      <Sources frame={@frame} top={@frame.y.start + label_height}/>
      <polygon class="area" points={@frame.area(bench.tested)}/>
      <clipPath id="plot-area">
        <rect x="0" y={@frame.y.end} width={@width} height={@frame.y.start - @frame.y.end}/>
      </clipPath>
      if @shows_responses {
        <g clip-path="url(#plot-area)"><ResponseCurves frame={@frame}/></g>
      }
      <Resonances
        frame={@frame}
        active={if @aimed_at is some(:resonance(index)) { index } else { none }}
      />
      <ProfileLines proposal={bench.proposal} is_dipped={bench.is_dipped} frame={@frame}/>
      <Corners
        frame={@frame}
        active={if @aimed_at is some(:corner(index)) { index } else { none }}
      />
      if @new_corner is some(hertz) {
        level = nearest_level(bench.setup.profile.level_at(F64(hertz)))
        <NewCorner point={Point { hertz, level }} frame={@frame}/>
      }
    </svg>
    <p class="hint">
      "Drag a corner or a part's diamond, or press on the line to add a corner."
      <span class="wide-only">" Arrows nudge, Delete removes."</span>
    </p>
    if bench.plan.obstacle is some(obstacle) {
      <p class="rounding danger">
        "{obstacle.sentence()} The profile is judged as you entered it."
      </p>
    } else if bench.setup.uses_whole_hertz {
      <p class="rounding">
        "Whole hertz is on in Export, so the rounded profile is drawn and judged."
      </p>
    }
  </section>
}
