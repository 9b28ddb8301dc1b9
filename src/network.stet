// Decides what becomes of each message on an unreliable network.
import random { Rng }

pub type Percent = Int where 0 <= it <= 100
pub type Delay = Duration where 1ms <= it <= 1h, "must be from 1ms to 1h"

pub data Network {
  loss: Percent,
  repeat: Percent,
  straggle: Percent,
  delay: Delay,  // the longest that an ordinary message takes
}

// Returns how long each copy of a message takes to arrive. A lost message has no copies.
pub fn Network.delays(self, edit rng: Rng, straggler_delay: Duration) -> List<Duration> {
  claim every delay in result { delay >= 0s }

  if happens(edit rng, @loss) { return [] }
  copies = if happens(edit rng, @repeat) { 2 } else { 1 }

  var delays = List<Duration>()
  for _ in 0..copies {
    var delay = up_to(edit rng, @delay)
    if happens(edit rng, @straggle) { delay += up_to(edit rng, straggler_delay) }
    delays.push(delay)
  }

  delays
}

pub fn happens(edit rng: Rng, chance: Percent) -> Bool { rng.below(100) < chance }

// A whole number of milliseconds, from 1ms to `longest`.
pub fn up_to(edit rng: Rng, longest: Duration) -> Duration {
  require longest >= 1ms

  (1 + rng.below(longest.ms())) * 1ms
}
