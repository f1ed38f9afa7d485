// The profile's corners, which the keyboard can move too, and the slopes between them.
import ../bench
import ../rules/digits
import ../rules/segment { Point, Segment, hertz_text }
import ./aim
import ./scale { Frame }
import ./tag { Tag }

pub view Corners(frame: Frame, active: Size?) {
  // A measured spectrum has so many corners that full handles would hide its line.
  live is_dense = bench.setup.profile.points.size > 40

  for index, line in bench.setup.profile.segments() key index { <Slope line={line} frame={frame}/> }
  for index, point in bench.setup.profile.points key index {
    spot = aim.spot_of(point, frame)
    <g class="corner" class.active={active == index} class.dense={@is_dense}>
      <circle
        id="corner-{index}"
        cx={spot.x}
        cy={spot.y}
        r="6"
        tabindex="0"
        role="button"
        aria-label="Breakpoint {index + 1}: {describe(point)}"
        on.keydown={press(index, event)}
      />
      <Tag spot={spot} frame={frame} text={describe(point)}/>
    </g>
  }
}

fn describe(point: Point) -> Text {
  "{hertz_text(point.hertz)} Hz, {digits.plain(point.level, 4)} g²/Hz"
}

fn press(index: Size, event: KeyEvent) {
  if bench.has_draft or event.ctrl or event.alt or event.meta { return }
  if event.key is "Delete" | "Backspace" {
    bench.change(setup => _ = setup.profile.remove(index))
    Window.focus("corner-{min(index, bench.setup.profile.points.size - 1)}")
  } else {
    target = aim.nudged(bench.setup.profile.points[index], event.key) else return
    bench.change(setup => setup.profile.move(index, target))
  }

  event.prevent_default()
}

// Marks where a press would add a breakpoint.
pub view NewCorner(point: Point, frame: Frame) {
  spot = aim.spot_of(point, frame)

  <g class="corner new active" aria-hidden="true">
    <circle cx={spot.x} cy={spot.y} r="6"/>
    <Tag spot={spot} frame={frame} text="Add at {hertz_text(point.hertz)} Hz"/>
  </g>
}

// A slope is written along its segment, if there's room.
view Slope(line: Segment, frame: Frame) {
  (from, to) = (aim.spot_of(line.from, frame), aim.spot_of(line.to, frame))

  if from.distance(to) > 110.0 and line.slope().abs() >= 0.05 {
    degrees = (to.y - from.y).atan2(to.x - from.x).to_degrees()
    (x, y) = (from.x * 0.35 + to.x * 0.65, from.y * 0.35 + to.y * 0.65)
    <text class="slope" y="16" transform="translate({x} {y}) rotate({degrees})">
      "{digits.signed(line.slope())} dB/oct"
    </text>
  }
}
