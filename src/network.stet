// Decides what becomes of each message.
import random

pub type Percent = Int where 0 <= it <= 100

// The chance of each fault, for each message.
pub data Faults { loss: Percent = 0, repeat: Percent = 0, late: Percent = 0 }

pub data Traffic { sent: Size = 0, lost: Size = 0, repeated: Size = 0, late: Size = 0 }

const usual_delay_ms = 10
const late_delay_ms = 2000  // This is long enough for a copy to outlive its move, and several more.

pub type Network { faults: Faults, rng: random.Rng, pub readonly traffic: Traffic = Traffic {} }

pub fn Network.new(faults: Faults, take rng: random.Rng) -> Network { Network { faults, rng } }

// Sends one message, and calls `arrive` with the delay of each copy that gets through.
pub fn Network.send(edit self, arrive: fn(Duration)) {
  @traffic.sent += 1
  if happens(edit @rng, @faults.loss) {
    @traffic.lost += 1
    return
  }

  arrive(@delay())
  if happens(edit @rng, @faults.repeat) {
    @traffic.repeated += 1
    arrive(@delay())
  }
}

// Even the usual delays vary, so messages overtake each other on a network with no faults.
fn Network.delay(edit self) -> Duration {
  if not happens(edit @rng, @faults.late) {
    return Duration.from_ms(1 + @rng.below(usual_delay_ms))
  }

  @traffic.late += 1
  Duration.from_ms(usual_delay_ms + 1 + @rng.below(late_delay_ms - usual_delay_ms))
}

pub fn happens(edit rng: random.Rng, chance: Percent) -> Bool { rng.below(100) < chance }
