// The names and units that every part of the simulator shares.

// A site's number is also its rank, so a greater SiteId outranks a lesser one.
pub type SiteId = distinct u32

// A record keeps its id wherever it moves. It counts the records that were declared before it, so
// only the order of two ids may affect a run.
pub type RecordId = distinct u32

// A record's place in a draw of them all, which breaks ties between one site's probes. The first
// wins.
pub type Lot = distinct u32

// One direction of the link between two sites.
pub data WireId { from: SiteId, to: SiteId }

// What a link starts from.
pub type Source = users(SiteId) | record(RecordId)

// A time or a delay, as the input gives it.
pub type Ticks = Int where it >= 0

// The simulated clock is wider than Ticks, so that adding up delays can't overflow it.
pub type Time = i128

pub fn earlier(a: Time?, b: Time?) -> Time? {
  if a is some(one) and b is some(other) { min(one, other) } else { a else b }
}
