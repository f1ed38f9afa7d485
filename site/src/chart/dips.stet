// The profile that's tested, with the other version of it dashed and the dips between them shaded.
import ../rules/proposal { Proposal }
import ./depth_labels
import ./scale { Frame }

pub view ProfileLines(proposal: Proposal, is_dipped: Bool, frame: Frame) {
  (undipped, dipped) = (frame.spots(proposal.undipped), frame.spots(proposal.dipped))
  labels = depth_labels.lay_out(proposal, frame)

  if not proposal.dips.is_empty() {
    <polygon class="gap" points="{undipped.join(" ")} {dipped.reversed().join(" ")}"/>
    <polyline class="other" points={(if is_dipped { undipped } else { dipped }).join(" ")}/>
  }
  <polyline class="profile" points={(if is_dipped { dipped } else { undipped }).join(" ")}/>
  for index, label in labels key index {
    if label.is_moved {
      <line
        class="leader"
        x1={label.floor.x}
        y1={label.floor.y}
        x2={label.spot.x}
        y2={label.spot.y - 4.0}
      />
    }
  }
  for index, label in labels key index {
    <text class="depth" x={label.spot.x} y={label.spot.y}>{label.text}</text>
  }
}
