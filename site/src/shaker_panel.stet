// What the test demands beside each of the shaker's limits, and the masses that it has to move.
import ./bench
import ./meter { Meter }
import ./number_field { NumberField }
import ./rules/shaker { Check, least_limit, most_kilograms, most_limit }
import ./wording { needed_text }

pub view ShakerPanel() {
  <section class="panel shaker" aria-label="Shaker">
    <div class="limit heading"><h2>"The {bench.subject} needs"</h2><h2>"Shaker's limit"</h2></div>
    <ul>
      for check in bench.checks { <LimitRow check={check}/> }
    </ul>
    <Masses/>
  </section>
}

view LimitRow(check: Check) {
  <li class="limit" data-limit={check.limit}>
    <div>
      <div class="needed">
        <span>{check.limit.label}</span>
        <strong class.over={not check.is_met()}>{needed_text(check)}</strong>
      </div>
      if check.usage() is some(usage) { <Meter usage={usage} is_met={check.is_met()}/> }
    </div>
    <NumberField
      name="{check.limit.label} limit"
      number={check.allowed}
      least={least_limit}
      most={most_limit}
      unit={check.limit.unit}
      blank="none"
      on.enter={bench.change(setup => setup.shaker.set(check.limit, value))}
      on.clear={bench.change(setup => setup.shaker.set(check.limit, none))}
    />
  </li>
}

view Masses() {
  <div class="masses">
    <Mass
      of="Device"
      kilograms={bench.setup.load.device}
      on.enter={bench.change(setup => setup.load.device = value)}
    />
    <Mass
      of="Fixture"
      kilograms={bench.setup.load.fixture}
      on.enter={bench.change(setup => setup.load.fixture = value)}
    />
    <Mass
      of="Slip table"
      kilograms={bench.setup.load.slip_table}
      on.enter={bench.change(setup => setup.load.slip_table = value)}
    />
    <Mass
      of="Armature"
      kilograms={bench.setup.shaker.armature}
      on.enter={bench.change(setup => setup.shaker.armature = value)}
    />
    <label>
      "Peaks"
      <NumberField
        name="Peak factor"
        number={bench.setup.sigma}
        least={1.0}
        most={10.0}
        unit="σ"
        on.enter={bench.change(setup => setup.sigma = value)}
      />
    </label>
  </div>
}

view Mass(of: Str, kilograms: F64, on.enter: F64) {
  <label>
    {of}
    <NumberField
      name="{of} mass"
      number={kilograms}
      least={0.0}
      most={most_kilograms}
      unit="kg"
      on.enter={on.enter(value)}
    />
  </label>
}
