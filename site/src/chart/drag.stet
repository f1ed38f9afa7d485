// The drag that's under way on the chart. It changes a draft, so that it's one step to undo and can
// be called off.
import ../bench
import ../rules/segment { Hertz, Point }
import ./aim { Spot, Target }
import ./scale { Frame }

// What's held, by its index and where it was at first.
pub type Grip = corner(Size, Point) | resonance(Size, Hertz)

// `frame` is the one from when the drag began, since axes that rescaled would run from the pointer.
// `handle` is where the thing that's held was drawn then.
pub data Drag { pointer: Int, grip: Grip, handle: Spot, pressed_at: Spot, frame: Frame }

var latest: Drag? = none

// Any other change leaves no draft, and so ends the drag.
pub live current = if bench.has_draft { @latest } else { none }

// A press on the line adds a breakpoint there, which is then the one that's held.
pub fn begin(target: Target, pointer: Int, spot: Spot, frame: Frame) {
  if @current is not none { return }
  (grip, handle) = match target {
    :corner(index) => hold_corner(index, frame)
    :line(near) => hold_corner(bench.draft_breakpoint(near) else return, frame)
    :resonance(index) => {
      part = bench.setup.parts[index]
      (Grip.resonance(index, part.hertz), aim.handle_of(part, frame))
    }
  }

  @latest = Drag { pointer, grip, handle, pressed_at: spot, frame }
  bench.show_draft(bench.setup)
}

fn hold_corner(index: Size, frame: Frame) -> (Grip, Spot) {
  point = bench.setup.profile.points[index]
  (:corner(index, point), aim.spot_of(point, frame))
}

pub fn follow(pointer: Int, spot: Spot) {
  drag = @current else return
  if drag.pointer != pointer { return }

  // The handle moves as far as the pointer has, and doesn't jump to be under it.
  to = Spot {
    x: drag.handle.x + spot.x - drag.pressed_at.x,
    y: drag.handle.y + spot.y - drag.pressed_at.y,
  }

  var setup = copy bench.setup
  match drag.grip {
    :corner(index, start) => {
      setup.profile.move(index, aim.dragged(start, to, setup.profile.neighbors(index), drag.frame))
    }
    :resonance(index, start) => setup.parts[index].hertz = aim.dragged_hertz(start, to, drag.frame)
  }

  bench.show_draft(setup)
}

pub fn finish(pointer: Int) {
  drag = @current else return
  if drag.pointer != pointer { return }
  bench.keep_draft()
  match drag.grip {
    :corner(index, _) => Window.focus("corner-{index}")
    :resonance(index, _) => Window.focus("resonance-{index}")
  }
}

pub fn cancel(pointer: Int) {
  if @current?.pointer == pointer { bench.drop_draft() }
}
