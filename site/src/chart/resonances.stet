// The spectrum that each part feels, and a handle at the top of the chart that tunes it.
import ../bench
import ../rules/part { Part }
import ../rules/profile { Profile }
import ../rules/segment { hertz_text }
import ./aim
import ./scale { Frame }
import ./tag { Tag }

pub view ResponseCurves(frame: Frame) {
  for part in bench.setup.parts {
    <polyline class="response color-{part.color()}" points={curve(part, bench.tested, frame)}/>
  }
}

fn curve(part: Part, profile: Profile, frame: Frame) -> Text {
  frequencies = profile.sample(frequency => part.fine_step(frequency) / 3.0)
  frequencies.map(it => frame.spot(it, profile.level_at(it) * part.power_gain(it))).join(" ")
}

pub view Resonances(frame: Frame, active: Size?) {
  for index, part in bench.setup.parts {
    spot = aim.handle_of(part, frame)
    label = "{part.name}: {hertz_text(part.hertz)} Hz"
    <g class="resonance color-{part.color()}" class.active={active == index}>
      <line x1={spot.x} x2={spot.x} y1={spot.y} y2={frame.y.start}/>
      <rect
        id="resonance-{index}"
        x="-5"
        y="-5"
        width="10"
        height="10"
        rx="2"
        transform="translate({spot.x} {spot.y}) rotate(45)"
        tabindex="0"
        role="button"
        aria-label={label}
        on.keydown={press(index, event)}
      />
      <Tag spot={spot} frame={frame} text={label}/>
    </g>
  }
}

fn press(index: Size, event: KeyEvent) {
  if bench.has_draft or event.ctrl or event.alt or event.meta { return }
  hertz = aim.stepped(bench.setup.parts[index].hertz, event.key) else return
  bench.change(setup => setup.parts[index].hertz = hertz)
  event.prevent_default()
}
