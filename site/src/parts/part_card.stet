// One part: its resonance, and what it feels under the profile that's being tested.
import icons { Icon }
import ../bench
import ../meter { Meter }
import ../number_field { NumberField }
import ../rules/digits { figure }
import ../rules/part { Part, least_quality, most_quality }
import ../rules/segment { highest_hertz, lowest_hertz, nearest_hertz }
import ../rules/shaker { least_limit, most_limit }
import ./trace { Trace }

pub view PartCard(part: Part, elapsed: Int) {
  live response = part.response(bench.tested)
  live peak = @response * bench.setup.sigma

  <li class="part color-{part.color()}" data-part={part.id}>
    <div class="title">
      <span class="swatch"></span>
      <input
        id="part-name-{part.id}"
        aria-label="Name of {part.name}"
        autocomplete="off"
        value={part.name}
        on.change={if not value.is_blank() { change(part.id, it => it.name = value.trim()) }}
      />
      <button
        class="ghost icon small"
        aria-label="Remove {part.name}"
        on.click={bench.change(setup => setup.parts.retain(it => it.id != part.id))}
      >
        <Icon name={icons.x}/>
      </button>
    </div>
    <div class="feels">
      <strong class.over={not part.can_take(@response)}>
        {figure(@response)}<small>" g rms"</small>
      </strong>
      if part.tolerates is some(most) {
        <Meter usage={@response / most} is_met={part.can_take(@response)}/>
      }
    </div>
    <Trace part={part} elapsed={elapsed}/>
    <dl>
      <div><dt>"Peaks at"</dt><dd>"{figure(@peak)} g"</dd></div>
      <div>
        <dt>"Flexes about"</dt>
        <dd>"±{figure(part.flex(bench.tested) * bench.setup.sigma, 2)} mm"</dd>
      </div>
      <div><dt>"Miles's estimate"</dt><dd>{miles_text(part)}</dd></div>
    </dl>
    <Fields part={part}/>
  </li>
}

// The shortcut takes the profile to be flat round the resonance, so in a dip it's far too low.
fn miles_text(part: Part) -> Text {
  is_in_dip = bench.is_dipped and bench.proposal.dips.any(it => it.dip.spans(part.hertz))
  estimate = part.miles(bench.tested)
  if is_in_dip {
    "not for a dip"
  } else if estimate == 0.0 {
    "out of band"
  } else {
    "{figure(estimate)} g rms"
  }
}

view Fields(part: Part) {
  <div class="fields">
    <label>
      "Resonance"
      <NumberField
        name="Resonance of {part.name}"
        number={F64(part.hertz)}
        least={lowest_hertz}
        most={highest_hertz}
        unit="Hz"
        on.enter={change(part.id, it => it.hertz = nearest_hertz(value))}
      />
    </label>
    <label>
      "Sharpness"
      <NumberField
        name="Q of {part.name}"
        number={part.quality}
        least={least_quality}
        most={most_quality}
        unit="Q"
        on.enter={change(part.id, it => it.quality = value)}
      />
    </label>
    <label>
      "Tolerates"
      <NumberField
        name="Tolerance of {part.name}"
        number={part.tolerates}
        least={least_limit}
        most={most_limit}
        unit="g rms"
        blank="any"
        on.enter={change(part.id, it => it.tolerates = value)}
        on.clear={change(part.id, it => it.tolerates = none)}
      />
    </label>
  </div>
}

fn change(id: Int, make_change: fn(edit Part)) {
  bench.change(setup => {
    for edit part in setup.parts {
      if part.id == id { make_change(edit part) }
    }
  })
}
