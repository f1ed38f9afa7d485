// The entries that one axis is planned from: its own, and those that all the axes share.
import json { Json }
import ./digits
import ./dip { Depth }
import ./part { Part }
import ./profile { Profile }
import ./rounding
import ./segment { nearest_hertz }
import ./shaker { Load, Shaker, Sigma }

// `profile` is always as it was entered. Neither rounding nor a dip is ever saved in it.
pub data Setup {
  profile: Profile,
  shaker: Shaker,
  load: Load,
  parts: List<Part>,
  sigma: Sigma = 3.0,
  deepest_dip: Depth = 12,
  uses_dips: Bool = false,
  uses_whole_hertz: Bool = false,
}

// This is also what was saved before there were axes, and a Campaign is upgraded from it.
pub Setup is Json

// Whether `tested` is the profile that was entered, with no change but a rounding that's asked for.
pub spec fn Setup.is_run_as(self, tested: Profile) -> Bool {
  identical(tested, @profile) or (@uses_whole_hertz and rounding.is_rounded_from(tested, @profile))
}

pub fn Setup.free_part_id(self) -> Int {
  claim every part in @parts { part.id != result }

  var id = 1
  while @parts.any(part => part.id == id) { id += 1 }
  id
}

// A new part starts in the middle of the profile, with the Q that's usually assumed.
pub fn Setup.add_part(edit self) {
  id = @free_part_id()
  middle = (F64(@profile.start()) * F64(@profile.end())).sqrt()
  hertz = nearest_hertz(digits.round(middle, 2))
  @parts.push(Part { id, name: "Part {id}", hertz, quality: 10.0, tolerates: none })
}
