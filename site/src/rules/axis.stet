// What's entered for one of the directions that the device is shaken in.
import json { Json }
import unicode
import ./part { Part }
import ./profile { Profile }
import ./shaker { Kilograms }

pub const longest_name = 20
pub const least_minutes = 0.1
pub const most_minutes = 100_000.0

pub type Name = Text where 1 <= it.char_count() <= longest_name and unicode.trim(it) == it
pub type Minutes = F64 where least_minutes <= it <= most_minutes

// A new axis takes the first of these that's free.
pub const usual_names: [Name; 6] = ["Z", "X", "Y", "Axis 4", "Axis 5", "Axis 6"]

// `profile` is always the entered one, as it is in a Setup.
pub data Axis {
  key id: Int,
  name: Name,
  minutes: Minutes?,
  profile: Profile,
  fixture: Kilograms,
  slip_table: Kilograms,
  parts: List<Part>,
  uses_dips: Bool,
}

pub Axis is Json
