// A shortcut: remembers which referrers support a popular slot. No label depends on it.
//
// A search for support can run out of budget among such a slot's referrers, and then all that the
// slot leads to is traced for nothing. Once that has happened, its supporters are listed. A list is
// only a hint, and each entry is checked before it's relied on.
part of heap

type Supporters { lists: Map<SlotId, List<SlotId>> = Map() }

// Returns whether the slot has more referrers than a search can be sure to look at.
fn Slot.is_popular(self) -> Bool { @referrers.size > looks_per_change }

// Returns whether a referrer that's listed for the slot still supports it, and forgets those that
// don't.
fn Supporters.recall<Place: Copy>(edit self, graph: Graph<Place>, id: SlotId) -> Bool {
  if @lists.is_empty() { return false }
  while @lists.get(id)?.last() is some(from) {
    if graph.supports(from, id) and graph.find_link(from, id) is not none { return true }
    @lists[id].pop()
  }

  @lists.swap_remove(id)
  false
}

// Follows a collection's last trace, and starts a list for each popular slot that kept its label.
fn Supporters.learn<Place: Copy>(
  edit self,
  graph: Graph<Place>,
  traced: [SlotId],
  confirmed: [SlotId],
) {
  @note_trace(graph, traced)
  for id in confirmed {
    if id.is_popular() { @start_list(graph, id) }
  }
}

fn Supporters.start_list<Place: Copy>(edit self, graph: Graph<Place>, id: SlotId) {
  @lists[id] =
    id.referrers.filter_map(end => if graph.supports(end.slot, id) { end.slot } else { none })
}

// Adds the link to its target's list, if that has one, and starts afresh if the list is too long.
fn Supporters.note_link<Place: Copy>(edit self, graph: Graph<Place>, from: SlotId, to: SlotId) {
  if not to.is_popular() or not graph.supports(from, to) { return }
  edit listed = @lists.get(to) else return
  listed.push(from)
  if listed.size > 2 * to.referrers.size { @start_list(graph, to) }
}

// Notes the support that a trace has given by these slots' links.
fn Supporters.note_trace<Place: Copy>(edit self, graph: Graph<Place>, traced: [SlotId]) {
  if @lists.is_empty() { return }
  for id in traced {
    for link in id.links { @note_link(graph, id, link.slot) }
  }
}
