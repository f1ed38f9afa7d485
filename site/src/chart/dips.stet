// The profile that's tested, with the other version of it dashed and the dips between them shaded.
import ../bench
import ../rules/digits
import ./scale { Frame }

pub view ProfileLines(frame: Frame) {
  live original = bench.proposal.original
  live dipped = bench.proposal.dipped

  if not bench.proposal.departures.is_empty() {
    <polygon
      class="gap"
      points="{frame.line(@original)} {frame.spots(@dipped).reversed().join(" ")}"
    />
    <polyline class="other" points={frame.line(if bench.is_dipped { @original } else { @dipped })}/>
  }
  <polyline class="profile" points={frame.line(bench.tested)}/>
  for index, departure in bench.proposal.departures key index {
    (from, to) = bench.proposal.band(departure)
    middle = (F64(from) * F64(to)).sqrt()
    y = min(frame.y.place(@dipped.level_at(middle)) + 17.0, frame.y.start - 4.0)
    <text class="depth" x={frame.x.place(middle)} y={y}>
      "{digits.signed(-F64(departure.dip.depth))} dB"
    </text>
  }
}
