// A bar that shows how much of a limit is used. The limit is the notch at four fifths of its width.

pub view Meter(usage: F64, is_met: Bool) {
  <div class="meter" class.near={usage > 0.8} class.over={not is_met}>
    <div class="track" aria-hidden="true">
      <div class="fill" style.width="{min(usage * 80.0, 100.0)}%"></div>
    </div>
    <span class="percent">{percent(usage, is_met)}</span>
  </div>
}

// A limit that's broken by a hair would round to 100%, which reads as if it were met.
fn percent(usage: F64, is_met: Bool) -> Text {
  whole = (usage * 100.0).round().to_int_clamped(0, 1000)
  if whole == 1000 { return ">999%" }
  if whole == 100 and not is_met { ">100%" } else { "{whole}%" }
}

expect [percent(0.494, true), percent(1.0, true), percent(1.001, false)] == ["49%", "100%", ">100%"]
expect [percent(1.26, false), percent(1e30, false)] == ["126%", ">999%"]
