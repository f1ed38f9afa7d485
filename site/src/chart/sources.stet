// Strips under the plot that show which frequencies each demand comes from, and so which corner to
// move when a limit is broken.
import ../bench
import ../rules/profile { Profile }
import ../rules/shaker { Limit }
import ./scale { Frame, Scale, extent }

// How much room the strips take, and each one of them.
pub const height = 86.0
const strip_height = 20.0

// The power of the frequency that the level is divided by, as in motion.stet.
const strips: List<(Limit, Int)> = [(:force, 0), (:velocity, 2), (:travel, 4)]

pub view Sources(frame: Frame, top: F64) {
  <g role="img" aria-label="Which frequencies the force, the velocity and the travel come from">
    <text class="caption" x={frame.x.start} y={top + 14.0}>"Where each demand comes from"</text>
    for row, (limit, power) in strips key row {
      base = top + 22.0 + strip_height * F64(row + 1)
      is_broken = bench.checks.any(check => check.limit == limit and not check.is_met())
      <g class="source" class.broken={is_broken} data-source={limit}>
        <text x={frame.x.start - 8.0} y={base - 2.0}>{limit.label}</text>
        <line x1={frame.x.start} x2={frame.x.end} y1={base} y2={base}/>
        <polygon points={outline(bench.tested, power, frame.x, base)}/>
      </g>
    }
  </g>
}

// The height is the share for each octave, so equal areas add equal amounts to the mean square.
fn outline(profile: Profile, power: Int, scale: Scale, base: F64) -> Text {
  frequencies = profile.sample(_ => 0.04)
  shares = frequencies.map(it => profile.level_at(it) * it.powi(1 - power))
  (_, largest) = extent(shares)
  ridge = List.filled_by(shares.size, i => {
    y = base - (strip_height - 3.0) * shares[i] / largest
    "{scale.place(frequencies[i]).to_fixed(1)},{y.to_fixed(1)}"
  })

  "{scale.place(F64(profile.start()))},{base} {ridge.join(" ")} {scale.place(F64(profile.end()))},{base}"
}
