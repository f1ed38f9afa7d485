// The drag that's under way on the chart. It changes a draft, so that it's one step to undo and can
// be called off.
import ../bench
import ../rules/segment { Point }
import ./aim { Spot, Target }
import ./scale { Frame }

// A press that moves less than this many pixels is a click, and moves nothing.
const slack = 3.0

// `frame` is the one from when the drag began, since axes that rescaled would run from the pointer.
pub data Drag {
  pointer: Int,
  index: Size,
  start: Point,
  pressed_at: Spot,
  frame: Frame,
  has_moved: Bool = false,
}

var latest: Drag? = none

// Any other change drops the draft, and so ends the drag.
pub live current = if bench.has_draft { @latest } else { none }

// A press on the line adds a breakpoint there, which is then the one that's held.
pub fn begin(target: Target, pointer: Int, spot: Spot, frame: Frame) {
  if @current is not none { return }
  var setup = copy bench.setup
  index = match target {
    :corner(corner) => corner
    :line(hertz) => setup.profile.split(hertz) else return
  }

  @latest = Drag { pointer, index, start: setup.profile.points[index], pressed_at: spot, frame }
  bench.show_draft(setup)
}

pub fn follow(pointer: Int, spot: Spot) {
  drag = @current else return
  if drag.pointer != pointer { return }
  if not drag.has_moved and spot.distance(drag.pressed_at) < slack { return }

  // The corner moves as far as the pointer has, and doesn't jump to be under it.
  from = aim.spot_of(drag.start, drag.frame)
  to = Spot { x: from.x + spot.x - drag.pressed_at.x, y: from.y + spot.y - drag.pressed_at.y }
  var setup = copy bench.setup
  points = setup.profile.points
  neighbors = points[max(drag.index - 1, 0)..drag.index]
    + points[drag.index + 1..min(drag.index + 2, points.size)]
  setup.profile.move(drag.index, aim.dragged(drag.start, to, neighbors, drag.frame))
  bench.show_draft(setup)
  @latest = Drag { ..drag, has_moved: true }
}

pub fn finish(pointer: Int) {
  drag = @current else return
  if drag.pointer != pointer { return }
  bench.keep_draft()
  Window.focus("corner-{drag.index}")
}

pub fn cancel(pointer: Int) {
  if @current?.pointer == pointer { bench.drop_draft() }
}
