// The simulated network, which decides when a message arrives, how often, and whether it gets
// through.
import random
import ./cluster { Node }

// A fault that always happened would stop a campaign from ever finishing.
pub type Percent = Int where 0 <= it <= 90

pub data Faults {
  loss: Percent = 0,
  duplicates: Percent = 0,
  delays: Percent = 0,
  outages: Percent = 0,
  slowdowns: Percent = 0,
  crashes: Percent = 0,
}

const longest_delay = 1m
const outage_seconds = 10

pub type Network { faults: Faults, seed: u64, rng: random.Rng }

pub fn Network.new(faults: Faults, seed: u64) -> Network {
  Network { faults, seed, rng: random.new(seed) }
}

pub fn roll(edit rng: random.Rng, chance: Percent) -> Bool { rng.below(100) < chance }

pub fn time_between(edit rng: random.Rng, low: Duration, high: Duration) -> Duration {
  Duration.from_ms(rng.between(low.ms(), high.ms()))
}

fn Network.travel_time(edit self) -> Duration {
  time_between(edit @rng, 2ms, if roll(edit @rng, @faults.delays) { longest_delay } else { 40ms })
}

// How long a message takes, and how long a second copy takes, if there is one. That's never first.
pub fn Network.plan_trip(edit self) -> (Duration, Duration?) {
  claim result.0 > 0s and (if result.1 is some(later) { later > result.0 })

  first = @travel_time()
  if roll(edit @rng, @faults.duplicates) { (first, first + @travel_time()) } else { (first, none) }
}

// Each stretch of time has its own draw for each node, so quiet stretches cost nothing to simulate.
// Workers have crashes instead.
fn Network.is_cut_off(self, node: Node, now: Moment) -> Bool {
  number = match node {
    :coordinator => 1
    :inbox(index) => 2 + index
    :worker(_) => return false
  }

  var rng = random.stream(@seed +% u64(number), now.seconds() / outage_seconds)
  roll(edit rng, @faults.outages)
}

// Whether a copy that's due now is lost.
pub fn Network.drops(edit self, from: Node, to: Node, now: Moment) -> Bool {
  roll(edit @rng, @faults.loss) or @is_cut_off(from, now) or @is_cut_off(to, now)
}
