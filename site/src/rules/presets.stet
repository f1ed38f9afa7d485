// Places to start from. They're no substitute for the standard or the shaker's data sheet.
import ./campaign { Campaign }
import ./part { Part }
import ./profile { Profile }
import ./segment { Hertz, Level, Point }
import ./setup { Setup }
import ./shaker { Load, Shaker }

pub table Standard | label: Str {
  navmat           | "NAVMAT P-9492 stress screen"
  integrity        | "MIL-STD-810 minimum integrity"
  truck            | "MIL-STD-810F highway truck, vertical"
  workmanship      | "NASA GEVS workmanship"
  qualification    | "NASA GEVS qualification"
}

pub fn Standard.profile(self) -> Profile {
  rows: List<(Hertz, Level)> = match self {
    :navmat => [(20, 0.01), (80, 0.04), (350, 0.04), (2000, 0.007)]
    :integrity => [(20, 0.04), (1000, 0.04), (2000, 0.01)]
    :truck => [(10, 0.015), (40, 0.015), (500, 0.00015)]
    :workmanship => [(20, 0.01), (80, 0.04), (500, 0.04), (2000, 0.01)]
    :qualification => [(20, 0.026), (50, 0.16), (800, 0.16), (2000, 0.026)]
  }

  Profile.of(rows.map(((hertz, level)) => Point { hertz, level })) else panic("out of order")
}

const benchtop = Shaker {
  force: 450.0,
  acceleration: 30.0,
  velocity: 1.0,
  travel: 19.0,
  payload: 12.0,
  lowest: 5.0,
  highest: 5000.0,
  armature: 0.8,
}

// The first visit has a part that needs a dip, to show what the page is for.
pub fn first_visit() -> Setup {
  Setup {
    profile: Standard.navmat.profile(),
    shaker: benchtop,
    load: Load { device: 2.4, fixture: 1.8 },
    parts: [
      Part { id: 1, name: "Circuit board", hertz: 140, quality: 10.0, tolerates: 12.0 },
      Part { id: 2, name: "Crystal", hertz: 620, quality: 25.0, tolerates: 13.0 },
    ],
  }
}

pub fn example() -> Campaign { Campaign.of(first_visit()) }
