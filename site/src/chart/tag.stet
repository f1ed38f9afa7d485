import ./aim { Spot }
import ./scale { Frame }

// A label above a spot, which stays inside the chart. It shows while the handle before it has the
// focus, or is in a group that's `active`.
pub view Tag(spot: Spot, frame: Frame, text: Str) {
  half = F64(text.char_count()) * 3.4 + 8.0
  x = max(half, min(spot.x, frame.x.end + 16.0 - half))

  <g class="tag" aria-hidden="true">
    <rect x={x - half} y={spot.y - 35.0} width={half * 2.0} height="22" rx="6"/>
    <text x={x} y={spot.y - 20.0}>{text}</text>
  </g>
}
