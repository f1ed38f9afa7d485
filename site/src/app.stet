// A bench for planning a random vibration test.
import icons { Icon }
import widgets/tabs
import widgets/toasts
import widgets/tooltips
import ./axes/axis_fields { AxisFields }
import ./axes/axis_tabs { AxisTabs }
import ./axes/overview { Overview }
import ./bench
import ./chart/chart { Chart }
import ./dips/dips_panel { DipsPanel }
import ./dips/protection { Protection }
import ./method { Method }
import ./parts/parts_panel { PartsPanel }
import ./shaker_panel { ShakerPanel }
import ./table/breakpoints_panel { BreakpointsPanel }
import ./title_field { TitleField }
import ./toolbar { Toolbar }
import ./verdict { Verdict }

view Page() {
  <div class="page" on.keydown={toolbar.press(event)}>
    <header class="masthead">
      <hgroup>
        <h1><Icon name={icons.activity}/>"Shaker Test Profile"</h1>
        <p>"Can the shaker run it, and what will your parts feel?"</p>
      </hgroup>
      <TitleField/>
      <Toolbar/>
    </header>
    <main>
      <AxisTabs/>
      // Each axis has fields of its own, so that nothing typed for one is left in another's.
      <tabs.Panel id="axes" key={bench.shown_id}>
        <AxisFields/>
        <div class="bench">
          <Chart/>
          <aside>
            <Verdict/>
            <ShakerPanel/>
            <Protection/>
          </aside>
          if bench.has_several_axes { <Overview/> }
          <PartsPanel/>
          <DipsPanel/>
          <BreakpointsPanel/>
          <Method/>
        </div>
      </tabs.Panel>
    </main>
    <toasts.ToastList/>
    <tooltips.Tooltips/>
  </div>
}
