// The rhythm: slow waves of squeezing that cross the web, and flakes that take turns to fill.
import math { tau }
import ./geometry { Point, distance, polar }

pub const ticks_per_second = 20
pub const tick_seconds = 1.0 / F64(ticks_per_second)

pub const beat_seconds = 5.0
const wavelength = 560.0

// The waves spread from a spot that wanders round the dish in this many seconds.
const wandering_seconds = 170.0

// How far behind the beat a place is, in radians.
pub fn lag_at(place: Point, seconds: F64) -> F64 {
  source = polar(380.0, tau * seconds / wandering_seconds)
  tau * distance(place, source) / wavelength
}

// This goes from -1 at the tightest of a squeeze to 1 at the slackest.
pub fn slackness(lag: F64, seconds: F64) -> F64 { (tau * seconds / beat_seconds - lag).sin() }

// The veins at an oat flake swell into a sac, which squeezes like any vein but holds far more.
pub data Flake { junction: Size, lag: F64 }

// Two sacs that squeezed together would have nowhere to send their fluid, so those in one piece
// drift out of step with each other. Each has a tempo of its own too, so partners keep changing.
pub fn take_turns(edit flakes: [Flake], head_of: [Size]) {
  for i in 0..flakes.size {
    var push = 0.0
    for other in flakes {
      if head_of[other.junction] == head_of[flakes[i].junction] {
        push += (flakes[i].lag - other.lag).sin()
      }
    }

    own_tempo = 0.006 * F64(flakes[i].junction).sin()
    flakes[i].lag += own_tempo + 0.04 * push / F64(flakes.size)
  }
}
