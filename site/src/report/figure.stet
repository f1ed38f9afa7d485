// An axis's chart for paper: the profile that's tested, with the other version of it dashed.
import markup
import ../chart/depth_labels
import ../chart/scale { Frame, labels_column, level_label }
import ../rules/digits
import ../rules/plan { Plan }

const width = 700.0

// Where the plot ends, and where the frequencies under it do.
const bottom = 266.0
const height = 292.0

pub fn of(plan: Plan) -> Html {
  proposal = plan.proposal
  var frame =
    Frame.fitting(proposal.undipped, [], proposal.dipped.points.map(it => F64(it.level)), width)
  frame.y.start = bottom
  other: Html = if proposal.dips.is_empty() {
    ""
  } else {
    "<polyline class='other' points='{frame.line(if plan.is_dipped { proposal.undipped } else { proposal.dipped })}'/>"
  }

  label = "The {if plan.is_moved() { "rounded" } else { "original" }} and the tested profile"
  """
    <figure>
    <svg viewBox="0 0 {width} {height}" role="img" aria-label="{label}">
    {grid_lines(frame)}
    {other}
    <polyline class="profile" points="{frame.line(plan.tested)}"/>
    {depths(plan, frame)}
    </svg>
    <figcaption>{legend(plan)}</figcaption>
    </figure>
    """
}

fn legend(plan: Plan) -> Html {
  if plan.is_dipped {
    dashed = if plan.is_moved() { "Rounded to whole hertz, without dips" } else { "Original" }
    return "<p class='solid'>As tested</p><p class='dashed'>{dashed}</p>"
  }

  name = if plan.is_moved() { "Rounded to whole hertz" } else { "Original" }
  tested: Html = "<p class='solid'>{name}, and as tested</p>"
  if plan.proposal.dips.is_empty() { return tested }
  "{tested}<p class='dashed'>Proposed, but not in use</p>"
}

fn grid_lines(frame: Frame) -> List<Html> {
  var marks = List<Html>()
  for tick in frame.x.ticks() {
    x = frame.x.place(tick.value())
    marks.push(line(if tick.digit == 1 { "major" } else { "minor" }, x, frame.y.end, x, bottom))
    if labels_column(tick, frame) {
      marks.push(text("x-label", x, bottom + 17.0, digits.plain(tick.value())))
    }
  }

  for tick in frame.y.ticks().filter(it => it.digit == 1) {
    y = frame.y.place(tick.value())
    marks.push(line("major", frame.x.start, y, frame.x.end, y))
    marks.push(text("y-label", frame.x.start - 8.0, y + 4.0, level_label(tick)))
  }

  marks.push(text("unit", frame.x.start - 8.0, frame.y.end - 16.0, "g²/Hz"))
  marks.push(text("unit", frame.x.start - 20.0, bottom + 19.0, "Hz"))
  marks
}

fn depths(plan: Plan, frame: Frame) -> List<Html> {
  labels = depth_labels.lay_out(plan.proposal, frame)
  moved = labels.filter(it => it.is_moved)
  moved.map(it => line("leader", it.floor.x, it.floor.y, it.spot.x, it.spot.y - 4.0))
    + labels.map(it => text("depth", it.spot.x, it.spot.y, it.text))
}

fn line(class: Literal, x1: F64, y1: F64, x2: F64, y2: F64) -> Html {
  "<line class='{class}' x1='{tidy(x1)}' y1='{tidy(y1)}' x2='{tidy(x2)}' y2='{tidy(y2)}'/>"
}

fn text(class: Literal, x: F64, y: F64, words: Str) -> Html {
  "<text class='{class}' x='{tidy(x)}' y='{tidy(y)}'>{words}</text>"
}

fn tidy(pixels: F64) -> F64 { pixels.round_to(1) }
