// The chart's grid lines and their labels.
import ../rules/digits
import ./scale { Frame, labels_column, level_label }

pub view Grid(frame: Frame) {
  live has_minor_rows = frame.y.pixels_per_decade() > 50.0

  <g class="grid" aria-hidden="true">
    for tick in frame.x.ticks() key tick.value().bits() {
      x = frame.x.place(tick.value())
      <line class.major={tick.digit == 1} x1={x} x2={x} y1={frame.y.end} y2={frame.y.start}/>
      if labels_column(tick, frame) {
        <text class="x-label" x={x} y={frame.y.start + 17.0}>{digits.plain(tick.value())}</text>
      }
    }
    for tick in frame.y.ticks() key tick.value().bits() {
      y = frame.y.place(tick.value())
      if tick.digit == 1 or @has_minor_rows {
        <line class.major={tick.digit == 1} x1={frame.x.start} x2={frame.x.end} y1={y} y2={y}/>
      }
      if tick.digit == 1 {
        <text class="y-label" x={frame.x.start - 8.0} y={y} dy="4">{level_label(tick)}</text>
      }
    }
    <text class="unit" x={frame.x.start - 8.0} y={frame.y.end - 16.0}>"g²/Hz"</text>
    <text class="unit" x={frame.x.start - 20.0} y={frame.y.start + 19.0}>"Hz"</text>
  </g>
}
