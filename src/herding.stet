// Which records move, where to, and when.
//
// When a site's own probe comes back to it, there's a loop of suspects, and no site on it is
// higher. The site sends a summons back along the way that the probe came. Only the records on the
// loop both carry the probe and lead back to its start, so what merely hangs off the loop is never
// shipped.
part of site

type Herd {
  calls: Map<RecordId, Call> = Map(),  // A call lasts as long as its slot carries its probe.
  // Those that have come since the last collection.
  summonses: List<(RecordId, Call, WireId)> = [],
  departures: Timers<RecordId> = Timers(),
}

fn Herd.forget(edit self, record: RecordId) { @calls.swap_remove(record) }

// Drops the calls whose slots no longer carry their probes.
fn Herd.follow_labels(edit self, heap: LocalHeap<Place>, traced: [SlotId]) {
  if @calls.is_empty() { return }
  for id in traced {
    Slot { record, label, .. } = heap.slot(id)
    if @calls.get(record) is some(call) and label.probe() != call.probe {
      @calls.swap_remove(record)
    }
  }
}

// Brings the calls up to date with the labels, after a collection.
fn Site.update_calls(edit self, traced: [SlotId], beat: Beat) {
  @herd.follow_labels(@heap, traced)
  @inquiries.follow_labels(@heap, traced)
  for id in traced {
    if @find_call(id, beat) is some(call) { @spread_call(id, call) }
  }

  for (record, call, wire) in @herd.summonses.take() {
    id = @heap.find(record) else continue
    @spread_call(id, Call { ..call, slowest: beat.slower(call.slowest, wire) })
  }
}

// Returns a call if the slot's own probe has come back, or if it has none yet and links to a slot
// that's been called.
fn Site.find_call(self, id: SlotId, beat: Beat) -> Call? {
  slot = @heap.slot(id)
  :far(probe, hops) = slot.label else return none
  if slot.place is :away(exit) {
    if probe.site != @id
        or probe.lot != beat.lots[Int(slot.record)]
        or exit.label.probe() != probe {
      return none
    }

    // The summons has time to get round the loop, so that its records all leave together.
    slowest = @slowest_wire(id, exit)
    pace = beat.cautious_pace(slowest, @wire_to(exit.site))
    return Call { probe, departure: beat.now + (i128(hops) + @patience) * pace, slowest }
  }

  if @herd.calls.is_empty() or @herd.calls.has(slot.record) { return none }
  for link in slot.links {
    call = @herd.calls.get(@heap.slot(link.slot).record) else continue
    if call.probe == probe { return call }
  }

  none
}

// Calls the slot, and all that leads to it with the same probe, here and at other sites.
fn Site.spread_call(edit self, start: SlotId, call: Call) {
  var pending: List<SlotId> = [start]
  while pending.pop() is some(id) {
    Slot { record, label, .. } = @heap.slot(id)
    if label.probe() != call.probe or @herd.calls.has(record) { continue }
    if @stops_call(id, call) { continue }
    @herd.calls[record] = call
    if destination(@heap.slot(id), @id) is not none { @herd.departures.set(call.departure, record) }

    for referrer in @heap.slot(id).referrers { pending.push(referrer.slot) }
    for at in 0..@heap.slot(id).holders.size {
      holder = @heap.slot(id).holders[at]
      @summon(holder.site, record, holder.label)
    }
  }
}

// A new link may put the slot on a loop that's been called. A later call will find it by itself.
fn Site.review_call(edit self, id: SlotId, target: RecordId) {
  if @herd.calls.has(target) and not @herd.calls.has(@heap.slot(id).record) { @heap.touch(id) }
}

// Withdraws the calls of the slot, and of all that leads to it here. The next collection calls back
// those that still lead on round the loop.
fn Site.withdraw_call(edit self, start: SlotId) {
  if @herd.calls.is_empty() { return }
  var pending: List<SlotId> = [start]
  while pending.pop() is some(id) {
    if @herd.calls.swap_remove(@heap.slot(id).record) is none { continue }
    @heap.touch(id)
    for referrer in @heap.slot(id).referrers { pending.push(referrer.slot) }
  }
}

// Tells a holder that its reference is on a loop, if its label has the probe of the slot's call.
fn Site.summon(edit self, holder: SiteId, record: RecordId, label: Label) {
  if label is :far(probe, _) and @herd.calls.get(record) is some(call) and call.probe == probe {
    @send(holder, :summons(record, call))
  }
}

// Returns where a slot that's been called is to send its record, if it should leave this site,
// `here`.
fn destination(slot: Slot<Place>, here: SiteId) -> SiteId? {
  probe = try slot.label.probe()
  if slot.place is :here(_) and probe.site > here { probe.site } else { none }
}

// Returns the first record in line to leave whose call still stands.
fn Site.next_to_leave(edit self) -> (Time, SlotId, SiteId)? {
  claim if result is some((_, id, to)) { to > @id and @heap.slot(id).label != local }
  claim if result is some((_, id, _)) { @heap.is_in_use(id) and @heap.slot(id).place is :here(_) }

  (time, leaver) = try @herd.departures.next(record => {
    call = try @herd.calls.get(record)
    if destination(@heap.slot(try @heap.find(record)), @id) is none { none } else { call.departure }
  })

  id = @slot_id(leaver)
  (time, id, destination(@heap.slot(id), @id) else panic("a departure has a destination"))
}

// All the records go before any of their links, so that a link between two of them needs no loan.
fn Site.ship_due(edit self, beat: Beat) {
  proved require not @heap.has_changed()

  var leavers = List<(SlotId, SiteId)>()
  while @next_to_leave() is some((time, id, to)) and time <= beat.now {
    @depart(id, to)
    @update_label(id, beat)
    leavers.push((id, to))
  }

  for (id, to) in leavers { @send_links(id, to) }
}
