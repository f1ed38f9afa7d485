// Says which line is which.
import ../bench

pub view Legend() {
  <ul class="legend">
    <li><span class="stroke"></span>"Shaker table"</li>
    for part in bench.setup.parts {
      <li class="color-{part.color()}">
        <span class="swatch"></span><span class="name">{part.name}</span>
      </li>
    }
    <li class="version" class.absent={bench.proposal.dips.is_empty()}>
      <span class="stroke dashed"></span>
      if bench.is_dipped { "Original" } else { "Proposed dip" }
    </li>
  </ul>
}
