// The spectrum, on logarithmic axes.
import page
import ../bench
import ./grid { Grid }
import ./scale { Frame }

// The drawing is as many units wide as it is pixels, so that its text is one size on any screen.
var width = 800.0

live frame = Frame.fitting(bench.setup.profile, [], [], @width)

pub view Chart() {
  task follow_width {
    await page.watch_rect("#plot", box => @width = max(280.0, (box?.width else @width).round()))
  }

  <section class="chart dark" aria-label="Spectrum">
    <svg
      id="plot"
      viewBox="0 0 {@width} {@frame.y.start + 30.0}"
      role="group"
      aria-label="Spectrum chart"
    >
      <Grid frame={@frame}/>
      <polygon class="area" points={@frame.area(bench.setup.profile)}/>
      <polyline class="profile" points={@frame.line(bench.setup.profile)}/>
    </svg>
  </section>
}
