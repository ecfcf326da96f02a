// A simulated network that loses, repeats, delays and reorders messages.
import random { Rng }
import ./device { Message }
import ./disk { Percent }

pub type Delay = Int where 1 <= it <= 1000

pub data Faults {
  loss: Percent,    // of messages
  repeat: Percent,  // of messages
  delay: Delay,     // The most ticks that a message takes.
  crash: Percent,   // of each device's ticks, and of its saves
}

// Devices are known here by their positions in the simulation's list.
pub data Packet { from: Int, to: Int, message: Message }

pub type Network {
  faults: Faults,
  rng: Rng,
  by_arrival: Map<Int, List<Packet>> = Map(),
  pub readonly now: Int = 0,
  pub readonly sent: Int = 0,
  pub readonly lost: Int = 0,
  pub readonly repeated: Int = 0,
}

pub fn Network.new(faults: Faults, take rng: Rng) -> Network { Network { faults, rng } }

pub fn happens(edit rng: Rng, chance: Percent) -> Bool { rng.below(100) < chance }

pub fn Network.send(edit self, take packet: Packet) {
  @sent += 1
  if happens(edit @rng, @faults.loss) {
    @lost += 1
    return
  }

  if happens(edit @rng, @faults.repeat) {
    @repeated += 1
    @schedule(packet)
  }

  @schedule(packet)
}

fn Network.schedule(edit self, take packet: Packet) {
  arrival = @now + 1 + @rng.below(@faults.delay)
  @by_arrival.get_or_insert(arrival, []).push(packet)
}

// Moves on by one tick, and returns the packets that arrive.
pub fn Network.advance(edit self) -> List<Packet> {
  @now += 1
  @by_arrival.swap_remove(@now) else []
}
