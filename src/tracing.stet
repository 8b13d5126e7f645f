// The slots as a graph: the links between them, and the trace that spreads labels along those.
part of heap

type Graph<Place: Copy> { slots: List<Slot<Place>> = [] }
  // Each link is in its target's referrers, and each referrer has its link.
  claim every from, slot in @slots {
    every at, link in slot.links {
      @slots.get(Int(link.slot)) is some(target) and is_end(target.referrers, link.twin, from, at)
    }
  }
  claim every to, slot in @slots {
    every at, referrer in slot.referrers {
      @slots.get(Int(referrer.slot)) is some(source) and is_end(source.links, referrer.twin, to, at)
    }
  }

fn Graph.attach(edit self, from: SlotId, to: SlotId) {
  claim @is_relinked(old self)
  claim every a: SlotId {
    every b: SlotId {
      @has_link(a, b) == ((old self).has_link(a, b) or (a == from and b == to))
    }
  }

  link = End { slot: to, twin: u32(to.referrers.size) }
  to.referrers.push(End { slot: from, twin: u32(from.links.size) })
  from.links.push(link)
}

// Returns the link's position among those of `from`. It searches whichever end has fewer.
fn Graph.find_link(self, from: SlotId, to: SlotId) -> Size? {
  claim (result is not none) == @has_link(from, to)
  claim if result is some(at) { @slots[from].links.get(at)?.slot == to }

  if from.links.size <= to.referrers.size { return from.links.find_where(link => link.slot == to) }
  Size(try to.referrers.first_where(referrer => referrer.slot == from)?.twin)
}

fn Graph.detach(edit self, from: SlotId, at: Size) {
  claim @is_relinked(old self)
  claim @slots[from].links.size == (old self).slots[from].links.size - 1
  claim every a: SlotId {
    every b: SlotId {
      @has_link(a, b) == (old self).has_link(a, b)
        or (a == from and b == (old self).slots[from].links[at].slot and not @has_link(a, b))
    }
  }

  End { slot: to, twin } = from.links[at]
  to.referrers.swap_remove(twin)
  if to.referrers.get(twin) is some(moved) { @slots[moved.slot].links[moved.twin].twin = twin }
  from.links.swap_remove(at)
  if from.links.get(at) is some(moved) { @slots[moved.slot].referrers[moved.twin].twin = u32(at) }
}

fn Graph.detach_all(edit self, from: SlotId) {
  claim @is_relinked(old self)
  claim every a: SlotId {
    every b: SlotId { @has_link(a, b) == ((old self).has_link(a, b) and a != from) }
  }

  for at in reverse 0..from.links.size {
    invariant @is_relinked(old self) and Int(from) < @slots.size and @slots[from].links.size == at
    invariant every a: SlotId {
      every b: SlotId { a == from or @has_link(a, b) == (old self).has_link(a, b) }
    }

    @detach(from, at)
  }
}

// A trace has given the slot a label. `had` is none if that's its first.
data Labeling { slot: SlotId, had: Label?, outcome: TraceOutcome }

// Labels what's still reached among the stale slots, which `region` lists, and leaves the rest
// stale. Returns every slot whose label may have changed, and shows `watch` what it did to each.
fn Graph.trace(edit self, region: [SlotId], watch: fn(Labeling)) -> List<SlotId> {
  proved require @is_marking_sound()
  proved require every from: SlotId {
    every to: SlotId {
      if @has_link(from, to) and @standing(to) == 0 { region.has(to) }
    }
  }

  claim @is_relabeled(old self)
  claim every id: SlotId { @standing(id) >= (old self).standing(id) }
  claim every id: SlotId {
    if @standing(id) > 0 { (old self).standing(id) > 0 or region.has(id) }
  }

  // Each slot ends with the standing that its users, its holders and its referrers give it.
  claim every id in region {
    @slots.get(Int(id)) is some(slot) and slot.is_due(@standing(id))
  }

  claim every from: SlotId {
    every to: SlotId {
      if (old self).has_link(from, to) { @standing(to) >= @standing(from) }
    }
  }

  // The strongest labels go first, so that no slot is labeled twice.
  var seeds = region.filter_map(id => (id, try @label_from_outside(id)))
  seeds.sort_with((a, b) => a.1.beats(b.1))
  var traced = List<SlotId>()
  traced.reserve(region.size)
  prove every seed in seeds { region.has(seed.0) }
  prove every id in region {
    Int(id) < @slots.size
      and if @label_from_outside(id) is some(label) { seeds.has((id, label)) } else { true }
  }

  for done, (id, label) in seeds {
    invariant @is_relabeled(old self)
    invariant every each: SlotId {
      if @standing(each) > 0 { (old self).standing(each) > 0 or region.has(each) }
    }

    invariant every i in 0..done { @standing(seeds[i].0) >= standing_of(seeds[i].1) }
    invariant every from: SlotId {
      every to: SlotId {
        if (old self).has_link(from, to) and @standing(from) > (old self).standing(from) {
          @standing(to) >= @standing(from)
        }
      }
    }

    @flood(id, label, edit traced, watch)
  }

  traced
}

// Returns the strongest label that reaches the slot without passing through a stale one. This and
// `depth_for` are inline because `trace` is built once for each watcher, and a call costs up to a
// fifth.
inline fn Graph.label_from_outside(self, id: SlotId) -> Label? {
  proved require @is_marking_sound()
  spec standing = if result is some(label) { standing_of(label) } else { 0 }
  claim @slots.get(Int(id)) is some(slot) and slot.is_due(standing)
  claim every from: SlotId {
    if @has_link(from, id) { standing >= @standing(from) }
  }

  if id.user_links > 0 { return local }

  var best: Label? = none
  for holder in id.holders { best = stronger(holder.label, best) }

  for done, referrer in id.referrers {
    spec so_far = if best is some(label) { standing_of(label) } else { 0 }

    invariant every i in 0..done { so_far >= @standing(@slots[id].referrers[i].slot) }

    if not referrer.slot.is_stale { best = stronger(referrer.slot.label, best) }

    // A popular record has many referrers, so stop as soon as none of the rest could do better.
    if best == id.label and not id.has_gained { break }
  }

  best
}

fn stronger(label: Label, best: Label?) -> Label {
  if best is some(other) and other.beats(label) { other } else { label }
}

// Labels all that `start` reaches, apart from what already has as strong a label.
fn Graph.flood(
  edit self,
  start: SlotId,
  label: Label,
  edit traced: List<SlotId>,
  watch: fn(Labeling),
) {
  claim @is_relabeled(old self) and @standing(start) >= standing_of(label)
  claim @has_spread(old self, start, label)
  claim every from: SlotId { @is_passed_on(old self, from) }

  var next = traced.size
  @offer(start, label, edit traced, watch)
  while next < traced.size {
    invariant @is_relabeled(old self) and @standing(start) >= standing_of(label)

    // Each slot that has risen has passed the label on, or is still in line to.
    invariant every from: SlotId {
      @is_passed_on(old self, from) or any i in next..traced.size { traced[i] == from }
    }

    id = traced[next]
    for at in 0..id.links.size {
      invariant @has_spread(old self, start, label)
      invariant every from: SlotId {
        @is_passed_on(old self, from) or any i in next..traced.size { traced[i] == from }
      }

      invariant every i in 0..at {
        @standing((old self).slots[id].links[i].slot) >= standing_of(label)
      }

      @offer(id.links[at].slot, label, edit traced, watch)
    }

    next += 1
  }
}

fn Graph.offer(
  edit self,
  id: SlotId,
  label: Label,
  edit traced: List<SlotId>,
  watch: fn(Labeling),
) {
  if id.is_stale or label.beats(id.label) {
    id.depth = @depth_for(id, label)
    is_first = id.last_trace is :untraced
    id.last_trace = if label == id.label and not is_first { :confirmed } else { :changed }
    watch(Labeling {
      slot: id,
      had: if is_first { none } else { id.label },
      outcome: id.last_trace,
    })

    id.label = label
    id.is_stale = false
    id.has_gained = false
    traced.push(id)
  }
}
