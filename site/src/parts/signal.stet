// A made-up stretch of shaking that has a profile's spectrum. It's a sum of tones whose phases are
// random but always the same, so the picture changes smoothly as the profile does.
import math { tau }
import random
import ../rules/part { Part }
import ../rules/profile { Profile }

// `amplitude` is in g.
pub data Tone { frequency: F64, amplitude: F64, phase: F64 }

// The tones that shake the table. They go out each way from the part's resonance, and are closest
// together there.
pub fn table_tones(profile: Profile, part: Part) -> List<Tone> {
  (start, end) = (F64(profile.start()), F64(profile.end()))
  var tones = List<Tone>()
  for seed, direction in [-1.0, 1.0] {
    var phases = random.new(u64(seed + 1)), edge = F64(part.hertz)
    while (if direction < 0.0 { edge > start } else { edge < end }) {
      next = edge * (direction * part.fine_step(edge) / 2.0).exp()
      (low, high) = (max(min(edge, next), start), min(max(edge, next), end))
      phase = phases.float() * tau
      if low < high {
        frequency = (low * high).sqrt()
        tones.push(Tone {
          frequency,
          amplitude: (2.0 * profile.level_at(frequency) * (high - low)).sqrt(),
          phase,
        })
      }

      edge = next
    }
  }

  tones
}

pub fn Tone.felt_by(self, part: Part) -> Tone {
  Tone {
    frequency: @frequency,
    amplitude: @amplitude * part.power_gain(@frequency).sqrt(),
    phase: @phase - part.lag(@frequency),
  }
}

// In g.
pub fn acceleration_at(tones: [Tone], seconds: F64) -> F64 {
  tones.sum(
    tone => tone.amplitude * (tau * (tone.frequency * seconds).floor_mod(1.0) + tone.phase).sin()
  )
}
