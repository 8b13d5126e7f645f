// How a record moves while every link to it keeps working.
//
// Its slot at the old site becomes a forwarding note, which holds a reference to the new home. The
// new home grants each holder a direct reference, and the holder then releases the note. A release
// follows all that its sender sent down the same wire, so the note outlasts whatever needs it.
part of site

// Sends the record, and leaves a note. `send_links` has to follow in the same packet.
fn Site.depart(edit self, id: SlotId, to: SiteId) {
  // Migration only goes upward, and leaves alone what this site's users reach.
  proved require to > @id
  proved require @heap.slot(id).label != local
  proved require @heap.is_in_use(id) and not @heap.has_changed()  // So that label is up to date.
  proved require @heap.slot(id).place is :here(_)
  claim not @heap.has_changed()

  Slot { record, place, .. } = @heap.slot(id)
  :here(moves) = place else panic("the record is here")
  @heap.set_place(id, :away(Exit { site: to, kind: :note }))
  proof marks_are_complete(@heap, id)
  load = @depot.depart(record, @id)
  @send(to, :move(record, load, moves + 1))
  for holder in copy @heap.slot(id).holders {
    if holder.site != to { @send(to, :refer(record, holder.site)) }
  }
}

// A link can't just name its target's site, since that site might drop the target before it heard
// of the new holder. So we lend our own reference, and keep it until the receiver has a direct one.
fn Site.send_links(edit self, id: SlotId, to: SiteId) {
  Slot { record, label, .. } = @heap.slot(id)
  for target in @heap.take_links(id) {
    is_known = @heap.slot(target).place is :away(exit) and exit.site == to
    if not is_known { @heap.hold(target, to, label) }
    @send(to, :link(record, @heap.slot(target).record, if is_known { :known } else { :lent }))
  }

  @review_note(id)
}

// Returns whether the slot is a note that no other site holds, and that so has nothing to forward.
fn Site.is_spent_note(self, id: SlotId) -> Bool {
  slot = @heap.slot(id)
  slot.place is :away(exit) and exit.kind is :note and slot.holders.is_empty()
}

// Has the next collection look at a spent note, even if the site's own links would keep its slot.
fn Site.review_note(edit self, id: SlotId) {
  if @is_spent_note(id) { @heap.touch(id) }
}

// Returns whether the slot was a spent note. What's left is an ordinary reference, for our links.
fn Site.retire_note(edit self, id: SlotId) -> Bool {
  if not @is_spent_note(id) { return false }
  if @heap.slot(id).place is :away(exit) {
    @heap.set_place(id, :away(Exit { ..exit, kind: :direct }))
  }

  true
}

fn Site.admit(edit self, record: RecordId, load: Load, moves: Moves, from: SiteId) {
  claim @has_booked(old self, from, :move(record, load, moves))

  if load is :bare(keeper) { @depot.admit(record, keeper) }
  id = @heap.find(record) else @heap.add(record, :here(moves))
  if @heap.slot(id).place is :away(exit) { @send(exit.site, :release(record, exit.count)) }
  @heap.set_place(id, :here(moves))
  @heap.hold(id, from, :unheard)

  // If the slot was a reference, its call didn't put the record in line to leave, and its question
  // didn't go on along the record's links.
  @forget(record)
  @heap.touch(id)
}

fn Site.admit_link(edit self, record: RecordId, to: RecordId, target: Target, from: SiteId) {
  claim @has_booked(old self, from, :link(record, to, target))

  if target is :lent { @accept_loan(to, from) }
  @link(:record(record), to)
}

// A loan never replaces a reference that we have, or two sites could end up relaying to each other.
fn Site.accept_loan(edit self, record: RecordId, from: SiteId) {
  claim @has_added(old self, record, from, credit: 0, debt: 1)

  id = @heap.find(record) else {
    _ = @heap.add(record, :away(Exit { site: from, kind: :relay }))
    @send(from, :refer(record, @id))
    return
  }

  if @heap.slot(id).place is :away(exit) and exit.site == from {
    @heap.set_place(id, :away(Exit { ..exit, count: exit.count + 1 }))
  } else {
    @send(from, :release(record, 1))
  }
}

fn Site.refer(edit self, record: RecordId, holder: SiteId) {
  id = @slot_id(record)
  if @heap.slot(id).place is :away(exit) {
    @send(exit.site, :refer(record, holder))
  } else if holder != @id {
    @heap.hold(id, holder, :unheard)
    @send(holder, :grant(record))
  }
}

fn Site.accept_grant(edit self, record: RecordId, from: SiteId) {
  claim @has_booked(old self, from, :grant(record))

  if @heap.find(record) is some(id)
      and @heap.slot(id).place is :away(before)
      and before.after_grant(from) is some(exit) {
    @heap.set_place(id, :away(exit))
    if before.site == from { return }
    @send(before.site, :release(record, before.count))
    if exit.label != :unheard { @send(from, :label(record, exit.label, @wire_to(from))) }
  } else {
    @send(from, :release(record, 1))
  }
}

// Returns none if the grant is out of date. Records only move upward, so of two homes, the higher
// is the newer, whichever grant arrives first.
fn Exit.after_grant(self, home: SiteId) -> Exit? {
  // A grant is refused exactly if we know of a newer home, so a note never comes to point downward.
  claim (result is none) == (@kind != :relay and @site > home)
  claim if result is some(exit) { exit.site == home and exit.kind != :relay }

  if @kind != :relay and home < @site { return none }
  Exit {
    site: home,
    kind: if @kind == :note { :note } else { :direct },
    count: if home == @site { @count + 1 } else { 1 },
    label: @label,
  }
}
