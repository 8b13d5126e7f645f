// Which wire's delay a site goes by, when it has to wait for news to get round a loop.
//
// A change of label is news, and names the slowest wire behind it: one that it crossed on its way,
// or that leads into a slot which it changed. News only travels along links, and is forgotten once
// it's passed on. So a loop never hears of a wire that doesn't lead to it. It names a wire and not
// a delay, so that a site always goes by the delay that holds now.
part of site

// What the collection that's under way has done to a slot's label.
type Tiding =
  | unchanged
  | changed          // No wire is behind the change, as far as we've seen.
  | led(u32)         // The slowest of the slot's own wires is at this position in `leads`.
  | settled(WireId)  // This is the slowest wire behind the change.

data Lead { delay: Ticks, wire: WireId, slot: SlotId }

type News {
  arrivals: List<(SlotId, WireId)> = [],  // Labels that have come, and may change their slot's.
  tidings: List<Tiding> = [],             // By slot. One that's past the end is unchanged.
  // These two are only kept to save allocating them for each collection.
  leads: List<Lead> = [],
  pending: List<SlotId> = [],
}

// Returns about how long news takes along the wire, from one site's collection to the other's.
fn Beat.pace(self, wire: WireId) -> Time { i128(@period) + @network.delay_of(wire) }

fn Beat.slower(self, one: WireId, other: WireId) -> WireId {
  if @is_uniform or @pace(one) >= @pace(other) { one } else { other }
}

// Where a loop's wires differ, one that it hasn't heard of may be slower still. So this adds the
// amount by which the slowest is slower than the wire that the loop's probe left by.
fn Beat.cautious_pace(self, slowest: WireId, first: WireId) -> Time {
  pace = @pace(slowest)
  pace + max(0, pace - @pace(first))
}

// Finds the slowest wire behind each label that a collection has changed. A slot that was traced
// but kept its label passes nothing on, since whether it's traced can depend on other records.
fn News.spread(edit self, site: SiteId, heap: LocalHeap<Place>, traced: [SlotId], beat: Beat) {
  // Any wire would give the same pace, so the search can be saved.
  if beat.is_uniform {
    @arrivals.clear()
    return
  }

  for id in traced {
    if heap.slot(id).last_trace != :changed { continue }
    @tidings.grow_to(Int(id) + 1, :unchanged)
    @tidings[Int(id)] = :changed
    for holder in heap.slot(id).holders {
      @add_lead(id, WireId { from: holder.site, to: site }, beat)
    }
  }

  while @arrivals.pop() is some((id, wire)) { @add_lead(id, wire, beat) }

  // The slowest go first, so that each slot is settled once.
  @leads.sort_with((a, b) => b.is_slower(a))
  while @leads.pop() is some(lead) {
    @settle(lead.slot, lead.wire)
    while @pending.pop() is some(id) {
      for link in heap.slot(id).links { @settle(link.slot, lead.wire) }
    }
  }
}

fn News.add_lead(edit self, slot: SlotId, wire: WireId, beat: Beat) {
  lead = Lead { delay: beat.network.delay_of(wire), wire, slot }
  match @tidings.get(Int(slot)) {
    some(:changed) => {
      @tidings[Int(slot)] = :led(u32(@leads.size))
      @leads.push(lead)
    }
    some(:led(at)) => if lead.is_slower(@leads[at]) { @leads[at] = lead }
    else => {}
  }
}

// Ties go by the sites, and not by the order of the trace, which can depend on other records.
fn Lead.is_slower(self, other: Lead) -> Bool {
  (@delay, @wire.from, @wire.to) > (other.delay, other.wire.from, other.wire.to)
}

fn News.settle(edit self, id: SlotId, wire: WireId) {
  if @tidings.get(Int(id)) is some(:changed | :led(_)) {
    @tidings[Int(id)] = :settled(wire)
    @pending.push(id)
  }
}

fn News.forget(edit self, traced: [SlotId]) {
  for id in traced {
    if Int(id) < @tidings.size { @tidings[Int(id)] = :unchanged }
  }
}

// Returns the slowest wire behind a reference's label. News that starts here has only its own.
fn Site.slowest_wire(self, id: SlotId, exit: Exit) -> WireId {
  if @news.tidings.get(Int(id)) is some(:settled(wire)) { wire } else { @wire_to(exit.site) }
}

fn Site.wire_to(self, to: SiteId) -> WireId { WireId { from: @id, to } }
