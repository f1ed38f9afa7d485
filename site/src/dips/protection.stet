// Says whether the parts are safe, which is a separate question from whether the shaker can run the
// test, and has the switch that puts the dips to use.
import icons { Icon }
import ../bench
import ../rules/part { Part }

fn names(parts: [Part]) -> Text { parts.map(part => part.name).join(", ") }

pub view Protection() {
  live at_risk = bench.plan.at_risk
  live beyond_help = bench.plan.past_help()
  live dips = bench.proposal.dips.size

  if bench.setup.parts.any(part => part.tolerates is not none) {
    <div
      class="protection banner"
      class.good={@at_risk.is_empty()}
      class.bad={not @at_risk.is_empty()}
    >
      <Icon name={if @at_risk.is_empty() { icons.shield_check } else { icons.shield_alert }}/>
      <div>
        <div role="status">
          if @at_risk.is_empty() {
            <h2>"No part is over its tolerance"</h2>
          } else {
            <h2>"Shaken too hard: {names(@at_risk)}"</h2>
          }
          if not @beyond_help.is_empty() {
            <p>
              "No dip of up to an octave and {bench.setup.deepest_dip} dB is enough for {names(@beyond_help)}."
            </p>
          }
        </div>
        if @dips > 0 {
          <label>
            <input
              type="checkbox"
              role="switch"
              checked={bench.setup.uses_dips}
              on.change={bench.change(setup => setup.uses_dips = checked)}
            />
            if @dips == 1 { "Use the proposed dip" } else { "Use the {@dips} proposed dips" }
          </label>
        }
      </div>
    </div>
  }
}
