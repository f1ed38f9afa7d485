// A moment of the table's shaking and the part's, drawn as if by a pen on the part's spring.
import ../bench
import ../rules/digits
import ../rules/motion
import ../rules/part { Part }
import ./signal { Tone }

const samples = 320
const samples_per_cycle = 12.0

// Where the paper ends, and how far the pen can go each way from the middle.
const pen_x = 290.0
const reach = 34.0

// `elapsed` is how many samples have been played.
pub view Trace(part: Part, elapsed: Int) {
  live table = signal.table_tones(bench.tested, part)
  live felt = @table.map(tone => tone.felt_by(part))
  live interval = 1.0 / (F64(part.hertz) * samples_per_cycle)

  // The scale goes by the entered profile, so that using a dip visibly calms the trace.
  live full_scale =
    2.6 * max(part.response(bench.setup.profile), motion.of(bench.setup.profile).acceleration)
  live part_heights = heights(@felt, elapsed, @interval, @full_scale)
  live pen_y = @part_heights[samples]

  <figure>
    <svg viewBox="0 -46 330 102" role="img" aria-label="A sample of how {part.name} shakes">
      <polyline
        class="table-trace"
        points={line(heights(@table, elapsed, @interval, @full_scale))}
      />
      <polyline class="part-trace" points={line(@part_heights)}/>
      <polyline class="spring" points={spring(@pen_y + 7.0, 50.0)}/>
      <rect class="base" x="292" y="50" width="36" height="4" rx="1.5"/>
      <path class="pen" d="M{pen_x} {@pen_y} l9 -3 v-4 h22 v14 h-22 v-4 z"/>
    </svg>
    <figcaption>
      "A made-up {digits.figure(F64(samples) * @interval * 1000.0, 2)} ms of the part and the table"
    </figcaption>
  </figure>
}

fn heights(tones: [Tone], first: Int, interval: F64, full_scale: F64) -> List<F64> {
  List.filled_by(samples + 1, i => {
    share = signal.acceleration_at(tones, F64(first + i) * interval) / full_scale
    -reach * share.clamp(-1.1, 1.1)
  })
}

fn line(ys: [F64]) -> Text {
  List
    .filled_by(ys.size, i => "{(F64(i) * pen_x / F64(samples)).to_fixed(1)},{ys[i].to_fixed(1)}")
    .join(" ")
}

fn spring(top: F64, bottom: F64) -> Text {
  xs = [310, 303, 317, 303, 317, 303, 317, 303, 317, 310]
  List
    .filled_by(xs.size, i => "{xs[i]},{top + (bottom - top) * F64(i) / F64(xs.size - 1)}")
    .join(" ")
}
