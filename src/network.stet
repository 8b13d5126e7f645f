// The wires between sites. A wire loses nothing, and delivers packets in the order they were sent.
// Forwarding notes depend on that order: a site's release can't overtake its own reads.
import ./ids { SiteId, Ticks, Time }

pub type Packet<T> {
  pub from: SiteId,
  pub to: SiteId,
  pub contents: T,
  arrival: Time,
  serial: Int,  // Packets that arrive at the same time are delivered in the order they were sent.
}

// One direction of the link between two sites.
type Wire { delay: Ticks, last_arrival: Time = 0 }

// Returns when a packet that's sent now will arrive.
fn Wire.carry(edit self, now: Time) -> Time {
  // No packet beats the delay, or overtakes an earlier one after the delay is shortened.
  claim result >= now + @delay and result >= old @last_arrival
  claim @last_arrival == result

  @last_arrival = max(now + @delay, @last_arrival)
  @last_arrival
}

pub type Network<T> {
  default_delay: Ticks,
  wires: Map<SiteId, Map<SiteId, Wire>> = Map(),  // By sender, and then by receiver.
  packets: Heap<Packet<T>> = Heap(),
  sent_count: Int = 0,
}

pub fn Network.new(default_delay: Ticks) -> Network<T> { Network { default_delay } }

// Sets the delay in both directions, for the packets that are sent from now on.
pub fn Network.set_delay(edit self, one: SiteId, other: SiteId, delay: Ticks) {
  @wire(one, other).delay = delay
  @wire(other, one).delay = delay
}

pub fn Network.send(edit self, now: Time, from: SiteId, to: SiteId, take contents: T) {
  arrival = @wire(from, to).carry(now)
  @packets.push(Packet { from, to, contents, arrival, serial: @sent_count }, arrives_before)
  @sent_count += 1
}

// Returns the longest delay among the links that the site has used, or been given a delay for.
pub fn Network.slowest_delay(self, site: SiteId) -> Ticks {
  wires = @wires.get(site) else return 0
  var slowest: Ticks = 0
  for _, wire in wires { slowest = max(slowest, wire.delay) }
  slowest
}

pub fn Network.next_arrival(self) -> Time? { @packets.peek()?.arrival }
pub fn Network.take_next(edit self) -> Packet<T>? { @packets.pop(arrives_before) }

fn Network.wire(edit self, from: SiteId, to: SiteId) -> edit Wire {
  @wires.get_or_insert(from, Map()).get_or_insert(to, Wire { delay: @default_delay })
}

fn arrives_before<T>(a: Packet<T>, b: Packet<T>) -> Bool {
  (a.arrival, a.serial) < (b.arrival, b.serial)
}
