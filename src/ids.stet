// The names and units that every part of the simulator shares.

// A site's number is also its rank, so a greater SiteId outranks a lesser one.
pub type SiteId = distinct u32

// A record keeps its id wherever it moves.
pub type RecordId = distinct u32

// One direction of the link between two sites.
pub data WireId { from: SiteId, to: SiteId }

// What a link starts from.
pub type Source = users(SiteId) | record(RecordId)

// A time or a delay, as the input gives it.
pub type Ticks = Int where it >= 0

// The simulated clock is wider than Ticks, so that adding up delays can't overflow it.
pub type Time = i128

pub fn earlier(a: Time?, b: Time?) -> Time? {
  if a is some(one) and b is some(other) { min(one, other) } else { a else b }
}
