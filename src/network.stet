// The wires between sites. A wire loses nothing, and delivers packets in the order they were sent.
// Forwarding notes depend on that order: a site's release can't overtake its own reads.
import ./ids { SiteId, Ticks, Time, WireId }

pub type Packet<T> {
  pub from: SiteId,
  pub to: SiteId,
  pub contents: T,
  arrival: Time,
  serial: Int,  // The number of packets that were sent before it.
}

// One direction of the link between two sites.
type Wire { delay: Ticks, last_arrival: Time = 0 }

// Returns when a packet that's sent now will arrive.
fn Wire.carry(edit self, now: Time) -> Time {
  // No packet beats the delay, or overtakes an earlier one after the delay is shortened.
  claim result >= now + @delay and result >= old @last_arrival
  claim @last_arrival == result

  @last_arrival = max(now + @delay, @last_arrival)
  @last_arrival
}

pub type Network<T> {
  default_delay: Ticks,
  wires: Map<SiteId, Map<SiteId, Wire>> = Map(),  // By sender, and then by receiver.
  packets: Heap<Packet<T>> = Heap(),
  sent_count: Int = 0,
}
  claim is_heap(@packets.items(), arrives_before)
  claim every packet in @packets.items() {
    packet.serial < @sent_count and packet.arrival <= last_arrival(@wires, packet.from, packet.to)
  }
  // No packet is due before one that was sent earlier on its wire.
  claim every first in @packets.items() {
    every second in @packets.items() {
      if was_sent_before(first, second) { first.arrival <= second.arrival }
    }
  }
  // Only `set_delay` changes a link's delay. `wire` just lends a wire to the other methods.
  claim every method except [set_delay, wire] {
    every from: SiteId {
      every to: SiteId { @delay(from, to) == (old self).delay(from, to) }
    }
  }

// Returns whether both packets are on the same wire, and the first was put there earlier.
spec fn was_sent_before<T>(first: Packet<T>, second: Packet<T>) -> Bool {
  first.from == second.from and first.to == second.to and first.serial < second.serial
}

spec fn last_arrival(wires: Map<SiteId, Map<SiteId, Wire>>, from: SiteId, to: SiteId) -> Int {
  if wires.get(from) is some(row) and row.get(to) is some(wire) {
    Int(wire.last_arrival)
  } else {
    0
  }
}

pub spec fn Network.in_flight(self) -> [Packet<T>] { @packets.items() }

spec fn Network.delay(self, from: SiteId, to: SiteId) -> Ticks {
  @wires.get(from)?.get(to)?.delay else @default_delay
}

pub fn Network.new(default_delay: Ticks) -> Network<T> {
  claim every from: SiteId {
    every to: SiteId { result.delay(from, to) == default_delay }
  }

  Network { default_delay }
}

// Sets the delay in both directions, for the packets that are sent from now on.
pub fn Network.set_delay(edit self, one: SiteId, other: SiteId, delay: Ticks) {
  claim every from: SiteId {
    every to: SiteId {
      @delay(from, to)
        == if (from == one and to == other) or (from == other and to == one) {
          delay
        } else {
          (old self).delay(from, to)
        }
    }
  }

  @wire(one, other).delay = delay
  @wire(other, one).delay = delay
}

pub fn Network.send(edit self, now: Time, from: SiteId, to: SiteId, take contents: T) {
  // The packet is added behind all the others, and none is lost. It's due after its delay, or
  // with the last packet on its wire if that's later.
  claim any packet in @packets.items() {
    packet.from == from
      and packet.to == to
      and identical(packet.contents, contents)
      and packet.serial == old @sent_count
      and packet.arrival
        == max(now + (old self).delay(from, to), last_arrival(old @wires, from, to))
      and is_permutation(@packets.items(), (old @packets).items() + [packet])
  }

  arrival = @wire(from, to).carry(now)
  @packets.push(Packet { from, to, contents, arrival, serial: @sent_count }, arrives_before)
  @sent_count += 1
}

pub fn Network.delay_of(self, wire: WireId) -> Ticks {
  claim result == @delay(wire.from, wire.to)

  wires = @wires.get(wire.from) else return @default_delay
  wires.get(wire.to)?.delay else @default_delay
}

pub fn Network.next_arrival(self) -> Time? { @packets.peek()?.arrival }

pub fn Network.take_next(edit self) -> Packet<T>? {
  // A packet is delivered once, and only after all that were sent before it on its wire.
  claim (result is none) == (old @packets).is_empty()
  claim if result is some(packet) {
    is_permutation(@packets.items() + [packet], (old @packets).items())
      and every other in @packets.items() { not was_sent_before(other, packet) }
  }

  // It's the one that `next_arrival` spoke of, and none is due sooner.
  claim result?.arrival == (old self).next_arrival()
  claim if result is some(packet) {
    every other in @packets.items() { packet.arrival <= other.arrival }
  }

  @packets.pop(arrives_before)
}

fn Network.wire(edit self, from: SiteId, to: SiteId) -> edit Wire {
  @wires.get_or_insert(from, Map()).get_or_insert(to, Wire { delay: @default_delay })
}

fn arrives_before<T>(a: Packet<T>, b: Packet<T>) -> Bool {
  (a.arrival, a.serial) < (b.arrival, b.serial)
}
