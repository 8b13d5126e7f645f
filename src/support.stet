// Tells whether a slot that has lost one source of its label still has another, so that a change
// doesn't cost a trace of all that lies beyond it.
//
// After a collection, each slot has its label from its own users or holders, or else from a
// shallower referrer with the same label. Depths can't fall all the way round a loop, so a dead
// loop can't support itself.
part of heap

type Depth =
  | new  // The slot hasn't been labeled yet.
  | at(Int)
  | lost  // No support was found, so the trace has to label it again.

// A trace leaves this much room between two depths, for the records that are put between them.
const depth_step = 1 << 16

// How many referrers the searches may look at. Giving up costs time, but never changes a label.
const looks_per_change = 32
const looks_per_doubt = 3

// A slot on a way back from the one that's in doubt, and the depth that it would need to have.
data Waypoint { slot: SlotId, depth: Int, toward: Size }

// A collection's searches share a budget, so that they cost no more than a multiple of its other
// work. They also share a list, to save allocating one each.
data Search { budget: Int, waypoints: List<Waypoint> = [] }

// Only such slots add to a budget. It affects the order in which garbage is found, and that mustn't
// depend on a record that has nothing to do with any other.
fn Slot.is_linked(self) -> Bool { not @links.is_empty() or not @referrers.is_empty() }

fn Graph.count_linked(self, ids: [SlotId]) -> Size { ids.count(id => @slots[id].is_linked()) }

fn Slot.is_source_of(self, label: Label) -> Bool {
  if label == local { @user_links > 0 } else { @holders.any(holder => holder.label == label) }
}

// Returns whether `to` may owe its label to a link from `from`.
fn Graph.supports(self, from: SlotId, to: SlotId) -> Bool {
  from.label == to.label and from.depth is :at(above) and to.depth is :at(below) and above < below
}

// Returns the depth for a slot that the trace is about to give this label.
inline fn Graph.depth_for(self, id: SlotId, label: Label) -> Depth {
  if label == id.label and id.depth is :at(_) { return id.depth }
  if id.is_source_of(label) { return :at(0) }
  for End { slot: from, .. } in id.referrers {
    if not from.is_stale and from.label == label and from.depth is :at(above) {
      return :at(above + depth_step)
    }
  }

  panic("a label comes from somewhere")
}

// Makes stale each doubted slot that has no other support, and doubts those that it supported.
// `traced` is the slots that this collection has labeled so far, which add to the searches' budget.
fn LocalHeap.settle_doubts(edit self, traced: [SlotId]) {
  claim @graph.is_relabeled(old @graph) and identical(@ids, old @ids) and @doubted.is_empty()

  if @doubted.is_empty() { return }
  changes = @graph.count_linked(traced) + @graph.count_linked(@stale)
  var search = Search { budget: changes + looks_per_change * @graph.count_linked(@doubted) }
  while @doubted.pop() is some(id) {
    :at(depth) = id.depth else continue
    if id.is_linked() { search.budget += looks_per_doubt }
    if @graph.find_support(id, depth, edit search) or @supporters.recall(@graph, id) { continue }
    for at in 0..id.links.size { @lose_link(id, id.links[at].slot) }
    id.depth = :lost
    @touch(id)
  }
}

// Searches back from the slot for a source of its label, or a slot that's shallow enough to rely
// on. If it finds one, it makes the slots on the way shallow enough too.
fn Graph.find_support(edit self, id: SlotId, depth: Int, edit search: Search) -> Bool {
  label = id.label
  edit waypoints = search.waypoints
  waypoints.clear()
  waypoints.push(Waypoint { slot: id, depth, toward: 0 })
  var next = 0
  while waypoints.get(next) is some(Waypoint { slot, depth: needed, .. }) {
    is_shallow = slot != id and slot.depth is :at(had) and had <= needed
    if is_shallow or slot.is_source_of(label) {
      while next > 0 {
        @lift(waypoints[next], label)
        next = waypoints[next].toward
      }

      return true
    }

    for End { slot: from, .. } in slot.referrers {
      if search.budget <= 0 { break }
      search.budget -= 1
      if from.depth is :new or (from.depth is :at(_) and from.label == label) {
        waypoints.push(Waypoint { slot: from, depth: needed - 1, toward: next })
      }
    }

    next += 1
  }

  false
}

// Makes the slot as shallow as the waypoint asks. A new slot also takes the label, which the trace
// then confirms or betters.
fn Graph.lift(edit self, waypoint: Waypoint, label: Label) {
  id = waypoint.slot
  id.depth = :at(if id.depth is :at(had) { min(had, waypoint.depth) } else { waypoint.depth })
  if id.is_stale {
    id.label = label
    id.has_gained = true
  }
}
