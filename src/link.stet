// The simulated satellite link. A frame arrives whole or not at all, and may be late or repeated.
import random
import ./budget { Percent }
import ./change { Side }
import ./clock { Minute, minutes_per_day }

pub type Delay = Int where 1 <= it <= minutes_per_day

pub data Conditions {
  loss: Percent = 0,
  repeats: Percent = 0,
  delay: Delay = 1,  // the most minutes that a frame takes, unless it's a repeat
}

pub data Packet { to: Side, bytes: List<u8> }

// A repeat may turn up hours later, as if from a store-and-forward gateway.
const longest_repeat_delay = 6 * 60

pub type Link {
  conditions: Conditions,
  rng: random.Rng,
  down_until: Minute = 0,
  by_arrival: Map<Minute, List<Packet>> = Map(),
}

pub fn Link.new(conditions: Conditions, take rng: random.Rng) -> Link { Link { conditions, rng } }

pub fn Link.go_down_until(edit self, time: Minute) { @down_until = max(@down_until, time) }

pub fn Link.transmit(edit self, take packet: Packet, now: Minute) {
  if now < @down_until or @rng.below(100) < @conditions.loss { return }

  arrival = now + 1 + @rng.below(@conditions.delay)
  @by_arrival.get_or_insert(arrival, []).push(packet)
  if @rng.below(100) < @conditions.repeats {
    // Half of the repeats are close enough behind to be taken for the next answer.
    lag = @rng.below(if @rng.chance(0.5) { 4 * @conditions.delay } else { longest_repeat_delay })
    @by_arrival.get_or_insert(arrival + lag, []).push(packet)
  }
}

// Returns what arrives in this minute. Call it for every minute.
pub fn Link.arrivals(edit self, now: Minute) -> List<Packet> {
  packets = @by_arrival.swap_remove(now) else []
  if now < @down_until { [] } else { packets }
}
