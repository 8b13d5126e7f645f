// One site's heap, and its ordinary local collection. That keeps whatever the site's users or other
// sites reach, gives each survivor the strongest label that reaches it, and frees the rest.
//
// A collection has the result of a full trace, but only visits the slots whose labels change, and
// those that it can't quickly tell are still supported. It makes stale each slot that may have lost
// its label (support.stet), traces the stale slots (tracing.stet), and frees those left over.
// That's all that a right answer needs. The shortcuts in ordering.stet and popular.stet only save
// time.
part heap_terms, ordering, popular, support, tracing

import ./ids { RecordId, SiteId }
import ./label { Label, local }

pub type SlotId = index of Graph.slots

// Another site that refers to a slot. `count` is the references that it was given and hasn't
// released, including those on the wire in either direction.
pub data Holder { site: SiteId, count: Int, label: Label }

// One end of a link. `twin` is the position of the other end in its own list, so that a link into
// a popular record can be removed without a search.
pub data End { slot: SlotId, twin: u32 }

// What a trace did to a slot's label. The first one always counts as changing it.
pub type TraceOutcome = untraced | changed | confirmed

// A site has at most one slot for a record, whether the record is here or elsewhere. So the links
// to a record don't change when it arrives or leaves, and only its slot's `place` does.
pub type Slot<Place: Copy> {
  pub readonly record: RecordId,
  pub readonly place: Place,  // Where the record is. The collector ignores it.
  pub readonly links: List<End> = [],
  pub readonly referrers: List<End> = [],
  pub readonly holders: List<Holder> = [],
  pub readonly user_links: Int = 0,
  pub readonly label: Label = :unheard,
  pub readonly last_trace: TraceOutcome = :untraced,
  is_stale: Bool = false,    // The next collection has to work out the label again.
  has_gained: Bool = false,  // Something stronger than `label` may reach it now.
  depth: Depth = :new,
}

pub type LocalHeap<Place: Copy> {
  graph: Graph<Place> = Graph {},
  pub readonly ids: Map<RecordId, SlotId> = Map(),
  vacant: List<SlotId> = [],
  stale: List<SlotId> = [],
  doubted: List<SlotId> = [],  // These have lost one source of their label, and may have no other.
  // These two are only for the shortcuts.
  waste: Waste = Waste {},
  supporters: Supporters = Supporters {},
}
  // What the users reach is marked, or will be by the next collection.
  claim @graph.is_marking_sound()
  // `ids` lists the slots in use, each under its own record.
  claim every record, id in @ids { @graph.slots.get(Int(id))?.record == record }
  // No link dangles, and a slot that's been freed has no links.
  claim every from: SlotId {
    every to: SlotId {
      if @graph.has_link(from, to) { @graph.is_listed(@ids, from) and @graph.is_listed(@ids, to) }
    }
  }
  // `stale` lists the stale slots in use. One that's been freed stays stale, so it's never listed.
  claim every id: SlotId {
    if @graph.slots.get(Int(id)) is some(slot) {
      if @graph.is_listed(@ids, id) {
        slot.is_stale == @stale.has(id)
      } else {
        slot.is_stale and slot.user_links <= 0
      }
    }
  }
  claim has_no_repeats(@stale) and every id in @stale { @graph.is_listed(@ids, id) }
  // A slot is only used again once it's free.
  claim has_no_repeats(@vacant) and every id in @vacant {
    Int(id) < @graph.slots.size and not @graph.is_listed(@ids, id)
  }
  // These five say for themselves which places and counts they change.
  claim every method except [add, set_place, hold, release, collect] {
    @has_same_accounts(old self)
  }

// `traced` has every slot whose label may have changed.
pub data Collection<Place> { traced: List<SlotId>, freed: List<(RecordId, Place)> }

pub fn LocalHeap.new() -> LocalHeap<Place> { LocalHeap {} }
pub fn LocalHeap.find(self, record: RecordId) -> SlotId? { @ids.get(record) }
pub fn LocalHeap.slot(self, id: SlotId) -> read Slot<Place> { @graph.slots[id] }
pub fn LocalHeap.has_changed(self) -> Bool { not @stale.is_empty() or not @doubted.is_empty() }

pub fn LocalHeap.set_place(edit self, id: SlotId, take place: Place) {
  claim @has_same_slots(old self)
  claim every record: RecordId {
    identical(
      @place_of(record),
      if @find(record) == id { some(place) } else { (old self).place_of(record) },
    ) and every site: SiteId { @given(record, site) == (old self).given(record, site) }
  }

  id.place = place
}

// The next collection frees the new slot, unless something refers to it by then.
pub fn LocalHeap.add(edit self, record: RecordId, take place: Place) -> SlotId {
  claim @is_in_use(result) and @find(record) == result and (old self).find(record) is none
  claim every each: RecordId {
    identical(@place_of(each), if each == record { some(place) } else { (old self).place_of(each) })
      and every site: SiteId { @given(each, site) == (old self).given(each, site) }
  }

  slot = Slot { record, place }
  id = @vacant.pop() else SlotId(@graph.slots.size)
  if Int(id) == @graph.slots.size { @graph.slots.push(slot) } else { @graph.slots[id] = slot }
  if @ids.put(record, id) is not none { panic("a site has one slot for a record") }
  @touch(id)
  id
}

// Has the next collection trace the slot.
pub fn LocalHeap.touch(edit self, id: SlotId) {
  if id.is_stale { return }
  id.is_stale = true
  @stale.push(id)
}

// A label has started to reach the slot.
fn LocalHeap.gain(edit self, id: SlotId, label: Label) {
  if not label.beats(id.label) { return }
  id.has_gained = true
  @touch(id)
}

// The slot's users, or one of its holders, have stopped giving it a label.
fn LocalHeap.lose(edit self, id: SlotId, label: Label) {
  if label == id.label { @doubted.push(id) }
}

// A link has stopped passing on its label.
fn LocalHeap.lose_link(edit self, from: SlotId, to: SlotId) {
  if @graph.supports(from, to) { @doubted.push(to) }
}

pub fn LocalHeap.link_from_users(edit self, to: SlotId) {
  proved require @is_in_use(to)

  @gain(to, local)
  to.user_links += 1
}

pub fn LocalHeap.unlink_from_users(edit self, to: SlotId) {
  require to.user_links > 0

  to.user_links -= 1
  @lose(to, local)
}

pub fn LocalHeap.link(edit self, from: SlotId, to: SlotId) {
  proved require @is_in_use(from) and @is_in_use(to)

  @gain(to, from.label)
  @graph.attach(from, to)
  @supporters.note_link(@graph, from, to)
}

pub fn LocalHeap.unlink(edit self, from: SlotId, to: SlotId) {
  at = @graph.find_link(from, to) else panic("the link exists")
  @graph.detach(from, at)
  @lose_link(from, to)
}

// Removes all of a slot's links, and returns their targets.
pub fn LocalHeap.take_links(edit self, from: SlotId) -> List<SlotId> {
  claim every target in result { @is_in_use(target) }

  targets = from.links.map(link => link.slot)
  @graph.detach_all(from)
  for target in targets { @lose_link(from, target) }
  targets
}

// Counts one more reference that `site` holds. The label is only used if it held none before.
pub fn LocalHeap.hold(edit self, id: SlotId, site: SiteId, label: Label) {
  claim @has_counted(old self, id, site, 1)

  if edit id.holders.first_where(holder => holder.site == site) is some(holder) {
    holder.count += 1
    return
  }

  id.holders.push(Holder { site, count: 1, label })
  @gain(id, label)
}

pub fn LocalHeap.release(edit self, id: SlotId, site: SiteId, count: Int) {
  claim @has_counted(old self, id, site, -count)

  at = @graph.slots[id].holder_position(site)
  if count > id.holders[at].count { panic("a site only releases what it was given") }
  id.holders[at].count -= count
  if id.holders[at].count == 0 { @lose(id, id.holders.swap_remove(at).label) }
}

// Returns whether this may change the slot's own label, in which case a collection has work to do.
pub fn LocalHeap.set_holder_label(
  edit self,
  id: SlotId,
  site: SiteId,
  label: Label,
) -> ignorable Bool {
  at = @graph.slots[id].holder_position(site)
  before = replace(edit id.holders[at].label, label)
  @lose(id, before)
  @gain(id, label)
  before == id.label or label.beats(id.label)
}

fn Slot.holder_position(self, site: SiteId) -> Size {
  @holders.find_where(holder => holder.site == site) else panic("only a holder speaks for a slot")
}

pub fn LocalHeap.collect(edit self) -> Collection<Place> {
  claim not @has_changed()

  // It changes no count, and reports each slot that it frees, once.
  claim every record: RecordId {
    every site: SiteId { @given(record, site) == (old self).given(record, site) }
  }

  claim has_no_repeats(result.freed.map(each => each.0))
  claim every (record, place) in result.freed {
    identical((old self).place_of(record), some(place)) and @place_of(record) is none
  }

  claim every record: RecordId {
    identical(@place_of(record), (old self).place_of(record))
      or any each in result.freed { each.0 == record }
  }

  // It keeps a slot that a user links to, that another site holds, or that a kept slot links to.
  claim every id: SlotId {
    if (old self).is_in_use(id) {
      @is_in_use(id)
        or ((old self).slot(id).user_links <= 0 and (old self).slot(id).holders.is_empty())
    }
  }

  claim every from: SlotId {
    every to: SlotId {
      @graph.has_link(from, to) == ((old self).graph.has_link(from, to) and @is_in_use(from))
    }
  }

  early = @settle_changes()
  spec unmarked = @graph
  region = @stale.take()
  var confirmed = List<SlotId>()
  var traced = @graph.trace(region, labeling => {
    if labeling.outcome is :confirmed { confirmed.push(labeling.slot) }
  })

  // The shortcuts learn from the slots that were traced for nothing.
  @waste.doubts_first += confirmed.size
  @supporters.learn(@graph, traced, confirmed)
  @graph.merge_early(early, edit traced)
  spec marked = @graph

  // The trace has revived no freed slot, and has left stale only what no user or holder keeps.
  prove every id: SlotId {
    if (old self).is_in_use(id) and unmarked.standing(id) == 0 { region.has(id) }
  }

  prove every id: SlotId {
    if marked.standing(id) > 0 { (old self).is_in_use(id) }
  }

  prove every id: SlotId {
    if (old self).is_in_use(id) { marked.slots[id].is_due(marked.standing(id)) }
  }

  var freed = List<(RecordId, Place)>()
  for done, id in region {
    // The stale slots before `done` are freed and reported, and nothing else has changed.
    invariant @graph.is_relinked(marked) and @stale.is_empty()
    invariant every record, each in @ids { (old self).ids.get(record) == each }
    invariant every each: SlotId {
      @graph.is_listed(@ids, each)
        == ((old self).is_in_use(each)
          and (marked.standing(each) > 0 or any i in done..region.size { region[i] == each }))
    }

    invariant every from: SlotId {
      every to: SlotId {
        @graph.has_link(from, to)
          == ((old self).graph.has_link(from, to) and @graph.is_listed(@ids, from))
      }
    }

    invariant has_no_repeats(@vacant) and every each in @vacant {
      Int(each) < @graph.slots.size and not @graph.is_listed(@ids, each)
    }

    invariant has_no_repeats(freed.map(each => each.0))
    invariant every (record, place) in freed {
      identical((old self).place_of(record), some(place)) and not @ids.has(record)
    }

    invariant every record, _ in old @ids {
      @ids.has(record) or any each in freed { each.0 == record }
    }

    if not id.is_stale { continue }
    @graph.detach_all(id)
    @ids.swap_remove(id.record)
    @vacant.push(id)
    freed.push((id.record, id.place))
  }

  Collection { traced, freed }
}
