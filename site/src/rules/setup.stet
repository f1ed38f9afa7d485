// Everything that the person enters. The rest of the page is worked out from this.
import json { Json }
import ./dip { Depth }
import ./part { Part }
import ./profile { Profile }
import ./shaker { Load, Shaker, Sigma }

// `profile` is always the original. Dips are proposed afresh from it, and are never saved in it.
pub data Setup {
  profile: Profile,
  shaker: Shaker,
  load: Load,
  parts: List<Part>,
  sigma: Sigma = 3.0,
  deepest_dip: Depth = 12,
  uses_dips: Bool = false,
}

pub Setup is Json
