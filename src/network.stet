// The simulated network, which decides what becomes of each packet.
import random
import ./events { Millis }
import ./mail { Timing }

// With every packet lost, messages would never settle.
pub type LossPercent = Int where 0 <= it < 100, "must be from 0 to 99"
pub type Percent = Int where 0 <= it <= 100, "must be from 0 to 100"

// Each copy of a packet takes from 1 ms to `max_delay`, so packets overtake each other.
pub data Faults { loss: LossPercent, repeats: Percent, max_delay: Millis } where max_delay >= 1

pub fn Faults.timing(self) -> Timing {
  round_trip = 2 * @max_delay + 1

  // This is five times the tries that a letter needs on average. Fewer than 1% need more.
  tries = 500.ceil_div(100 - @loss)
  Timing { round_trip, patience: tries * round_trip }
}

pub type Network {
  faults: Faults,
  rng: random.Rng,
  pub readonly sent: Int = 0,
  pub readonly lost: Int = 0,
  pub readonly repeated: Int = 0,
}

pub fn Network.new(faults: Faults, seed: Int) -> Network {
  Network { faults, rng: random.new(seed) }
}

// Takes one packet, and returns the delay of each copy of it that will arrive.
pub fn Network.carry(edit self) -> List<Millis> {
  @sent += 1
  if @rng.below(100) < @faults.loss {
    @lost += 1
    return []
  }

  if @rng.below(100) >= @faults.repeats { return [@delay()] }
  @repeated += 1
  [@delay(), @delay()]
}

fn Network.delay(edit self) -> Millis { @rng.between(1, @faults.max_delay) }
