// A bench for planning a random vibration test.
import icons { Icon }
import widgets/toasts
import widgets/tooltips
import ./chart/chart { Chart }
import ./dips/departures_panel { DeparturesPanel }
import ./dips/protection { Protection }
import ./method { Method }
import ./parts/parts_panel { PartsPanel }
import ./shaker_panel { ShakerPanel }
import ./table/breakpoints_panel { BreakpointsPanel }
import ./toolbar { Toolbar }
import ./verdict { Verdict }

view Page() {
  <div class="page" on.keydown={toolbar.press(event)}>
    <header class="masthead">
      <hgroup>
        <h1><Icon name={icons.activity}/>"Shaker Test Profile"</h1>
        <p>"Can the shaker run it, and what will your parts feel?"</p>
      </hgroup>
      <Toolbar/>
    </header>
    <main class="bench">
      <Chart/>
      <aside>
        <Verdict/>
        <ShakerPanel/>
        <Protection/>
      </aside>
      <PartsPanel/>
      <DeparturesPanel/>
      <BreakpointsPanel/>
      <Method/>
    </main>
    <toasts.ToastList/>
    <tooltips.Tooltips/>
  </div>
}
