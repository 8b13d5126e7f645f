// A shortcut: chooses whether a collection first settles its doubts, or first spreads its gains.
// The labels end the same either way, though slots may be traced and freed in another order.
//
// Settling the doubts first is the plain way. But if the users swap one way into a structure for
// another, it may give up the whole structure, only for the trace to label it as before. An early
// trace of the gains prevents that, since the new way in can then support the rest. That's wasted
// in its turn on a link from a slot that's about to lose its label. So a heap takes the order that
// has wasted less so far.
part of heap

// How many slots have been traced for nothing.
data Waste {
  doubts_first: Int = 0,  // These were given up, and then got the same label again.
  gains_first: Int = 0,   // These were labeled by an early trace, and then given up.
}

// All that an early trace did, and the slots that still had its labels once the doubts were
// settled.
data EarlyTrace { labelings: List<Labeling> = [], kept: List<SlotId> = [] }

// Settles the doubts, perhaps after an early trace. It leaves stale all that still has to be
// traced.
fn LocalHeap.settle_changes(edit self) -> EarlyTrace {
  claim @graph.is_relabeled(old @graph) and identical(@ids, old @ids) and @doubted.is_empty()

  if @waste.doubts_first <= @waste.gains_first or @graph.count_linked(@doubted) == 0 {
    @settle_doubts([])
    return EarlyTrace {}
  }

  var early = @spread_gains()
  @settle_doubts(early.kept)
  early.kept.retain(id => not id.is_stale)
  @waste.gains_first += early.labelings.size - early.kept.size
  early
}

// Traces the stale slots as if no doubted one had lost its label.
fn LocalHeap.spread_gains(edit self) -> EarlyTrace {
  claim @graph.is_relabeled(old @graph) and identical(@ids, old @ids)

  region = @stale.take()
  var labelings = List<Labeling>()
  traced = @graph.trace(region, labeling => labelings.push(labeling))
  @supporters.note_trace(@graph, traced)
  @stale = region.filter(id => id.is_stale)

  // A slot that has fallen no longer supports what it links to.
  for Labeling { slot, had, .. } in labelings {
    if had is some(before) and before.beats(slot.label) {
      for link in slot.links { @doubted.push(link.slot) }
    }
  }

  EarlyTrace { labelings, kept: traced }
}

// Makes a collection's two traces look like one. A slot that was labeled twice has only changed if
// it doesn't end with the label that it began with.
fn Graph.merge_early(edit self, early: EarlyTrace, edit traced: List<SlotId>) {
  claim @is_relabeled(old self) and every id: SlotId { @standing(id) == (old self).standing(id) }

  for Labeling { slot, had, .. } in early.labelings {
    slot.last_trace = if had == slot.label { :confirmed } else { :changed }
  }

  traced.extend(early.kept)
}
