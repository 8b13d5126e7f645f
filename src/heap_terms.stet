// The words for claims about a heap. None of this runs. Those that a site's claims use come first.
part of heap

// Returns whether this site's users reach the slot by the links in this heap. It ignores labels.
pub spec fn LocalHeap.users_reach(self, id: SlotId) -> Bool {
  any path: List<SlotId> { @graph.is_path_from_users(path) and path.last() == id }
}

spec fn Graph.is_path_from_users(self, path: [SlotId]) -> Bool {
  path.first() is some(start)
    and @slots.get(Int(start)) is some(slot)
    and slot.user_links > 0
    and every i in 1..path.size { @has_link(path[i - 1], path[i]) }
}

// Until the next change, a collection's marks cover everything that the users reach.
pub proof fn marks_are_complete<Place: Copy>(heap: LocalHeap<Place>, id: SlotId) {
  require not heap.has_changed()
  claim if heap.users_reach(id) { heap.is_in_use(id) and heap.slot(id).label == local }

  prove every path: List<SlotId> {
    if heap.graph.is_path_from_users(path) { heap.graph.standing(path[path.size - 1]) == 2 }
  }
}

// Returns whether the slot exists, and hasn't been freed.
pub spec fn LocalHeap.is_in_use(self, id: SlotId) -> Bool { @graph.is_listed(@ids, id) }

pub spec fn LocalHeap.place_of(self, record: RecordId) -> Place? {
  @graph.slots.get(Int(try @ids.get(record)))?.place
}

// Returns how many references to the record's slot `site` has been given, and hasn't released.
pub spec fn LocalHeap.given(self, record: RecordId, site: SiteId) -> Int {
  if @ids.get(record) is some(id) and @graph.slots.get(Int(id)) is some(slot) {
    count_for(slot.holders, site)
  } else {
    0
  }
}

spec fn count_for(holders: [Holder], site: SiteId) -> Int {
  holders.sum(holder => if holder.site == site { holder.count } else { 0 })
}

// Both heaps have the same slots for the same records, with the same places and counts.
pub spec fn LocalHeap.has_same_accounts(self, before: LocalHeap<Place>) -> Bool {
  @has_same_slots(before) and every record: RecordId {
    identical(@place_of(record), before.place_of(record))
      and every site: SiteId { @given(record, site) == before.given(record, site) }
  }
}

pub spec fn LocalHeap.has_same_slots(self, before: LocalHeap<Place>) -> Bool {
  identical(@ids, before.ids)
    and @graph.slots.size == before.graph.slots.size
    and every at, slot in @graph.slots { slot.record == before.graph.slots[at].record }
}

// The count of the references that `holder` has to the slot has changed by this much, and no other.
pub spec fn LocalHeap.has_counted(
  self,
  before: LocalHeap<Place>,
  id: SlotId,
  holder: SiteId,
  change: Int,
) -> Bool {
  @has_same_slots(before) and every record: RecordId {
    identical(@place_of(record), before.place_of(record)) and every site: SiteId {
      @given(record, site) - before.given(record, site)
        == if @ids.get(record) == id and site == holder { change } else { 0 }
    }
  }
}

spec fn has_no_repeats<T: Exact>(items: [T]) -> Bool {
  every j in 0..items.size {
    every i in 0..j { not identical(items[i], items[j]) }
  }
}

spec fn Graph.is_listed(self, ids: Map<RecordId, SlotId>, id: SlotId) -> Bool {
  @slots.get(Int(id)) is some(slot) and ids.get(slot.record) == id
}

spec fn is_end(ends: [End], at: Int, slot: Int, twin: Int) -> Bool {
  0 <= at < ends.size and Int(ends[at].slot) == slot and ends[at].twin == twin
}

spec fn Graph.has_link(self, from: SlotId, to: SlotId) -> Bool {
  @slots.get(Int(from)) is some(slot) and any link in slot.links { link.slot == to }
}

// Nothing but links differs.
spec fn Graph.is_relinked(self, before: Graph<Place>) -> Bool {
  @slots.size == before.slots.size and every at, slot in @slots {
    identical(slot, Slot { ..before.slots[at], links: slot.links, referrers: slot.referrers })
  }
}

// Nothing but labels, their depths and whether they're stale, differs.
spec fn Graph.is_relabeled(self, before: Graph<Place>) -> Bool {
  @slots.size == before.slots.size and every at, slot in @slots {
    identical(slot, Slot {
      ..before.slots[at],
      label: slot.label,
      last_trace: slot.last_trace,
      is_stale: slot.is_stale,
      has_gained: slot.has_gained,
      depth: slot.depth,
    })
  }
}

// All that the proofs need to know of a label: a slot is stale (0), kept (1), or kept as one that
// this site's users reach (2). A trace only raises it.
spec fn Graph.standing(self, id: SlotId) -> Int {
  if @slots.get(Int(id)) is some(slot) and not slot.is_stale { standing_of(slot.label) } else { 0 }
}

spec fn standing_of(label: Label) -> Int {
  if label == local { 2 } else { 1 }
}

// Whatever the users reach in one step is marked, or the next trace will see that it should be.
spec fn Graph.is_marking_sound(self) -> Bool {
  every id: SlotId {
    if @slots.get(Int(id)) is some(slot) and slot.user_links > 0 {
      slot.label == local or slot.is_stale
    }
  }
    and every from: SlotId {
      every to: SlotId {
        if @has_link(from, to) and @standing(from) == 2 {
          @slots.get(Int(to)) is some(slot)
            and (slot.label == local or (slot.is_stale and slot.has_gained))
        }
      }
    }
}

// The slot has at least the standing that its own users and holders give it.
spec fn Slot.is_due(self, standing: Int) -> Bool {
  (@user_links <= 0 or standing == 2) and (@holders.is_empty() or standing > 0)
}

// Any slot whose standing has changed has risen to the label's, and is `start` or a link's target.
spec fn Graph.has_spread(self, before: Graph<Place>, start: SlotId, label: Label) -> Bool {
  every id: SlotId {
    if @standing(id) != before.standing(id) {
      before.standing(id) < @standing(id)
        and @standing(id) == standing_of(label)
        and (id == start or any from: SlotId { before.has_link(from, id) })
    }
  }
}

// If the slot's standing has risen, what it links to has as much.
spec fn Graph.is_passed_on(self, before: Graph<Place>, from: SlotId) -> Bool {
  @standing(from) == before.standing(from) or every to: SlotId {
    if before.has_link(from, to) { @standing(to) >= @standing(from) }
  }
}
