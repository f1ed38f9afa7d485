// How hard, how fast and how far a profile moves the shaker's table.
import math { tau }
import ./profile { Profile }

// In m/s².
pub const gravity = 9.80665

// Root mean squares, in g, m/s and mm.
pub data Motion { acceleration: F64, velocity: F64, displacement: F64 }

// Velocity is acceleration divided by 2πf, and displacement is that divided by 2πf again. The level
// is a square, so it's divided by f² for the one and f⁴ for the other.
pub fn of(profile: Profile) -> Motion {
  Motion {
    acceleration: integral(profile, 0).sqrt(),
    velocity: integral(profile, 2).sqrt() * gravity / tau,
    displacement: integral(profile, 4).sqrt() * gravity / (tau * tau) * 1000.0,
  }
}

pub fn integral(profile: Profile, power: Int) -> F64 {
  profile.segments().sum(segment => segment.integral(power))
}

// Whether the two differ by no more than the rounding of floats can explain.
pub fn Motion.is_same_as(self, other: Motion) -> Bool {
  are_same(@acceleration, other.acceleration)
    and are_same(@velocity, other.velocity)
    and are_same(@displacement, other.displacement)
}

fn are_same(a: F64, b: F64) -> Bool { (a - b).abs() <= a * 1e-12 }
