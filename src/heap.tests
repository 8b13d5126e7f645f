import random
import ./label { Probe }
import ./scenes { Shape }

// The plain version: lists of facts, and a full trace that repeats until nothing changes.
type Plain {
  records: List<RecordId> = [],
  roots: List<RecordId> = [],
  links: List<(RecordId, RecordId)> = [],
  holds: Map<(RecordId, SiteId), Label> = Map(),
  labels: Map<RecordId, Label> = Map(),
}

fn Plain.raise(edit self, record: RecordId, label: Label) -> Bool {
  if @labels.get(record) is some(had) and not label.beats(had) { return false }
  @labels[record] = label
  true
}

fn Plain.collect(edit self) {
  @labels.clear()
  for root in copy @roots { _ = @raise(root, :near(0)) }
  for (record, _), label in copy @holds { _ = @raise(record, label) }
  var is_changing = true
  while is_changing {
    is_changing = false
    for (from, to) in copy @links {
      if @labels.get(from) is some(label) and @raise(to, label) { is_changing = true }
    }
  }

  @records.retain(record => @labels.has(record))
  @links.retain(((from, _)) => @labels.has(from))
}

const some_labels: List<Label> = [
  :near(1),
  :near(2),
  :far(Probe { epoch: 0, site: 1, lot: 0 }, 0),
  :far(Probe { epoch: 0, site: 1, lot: 0 }, 3),
  :far(Probe { epoch: 1, site: 0, lot: 0 }, 0),
  :unheard,
]

// Makes the same random change to both.
fn change_both(edit heap: LocalHeap<Bool>, edit plain: Plain, has_hub: Bool, edit rng: random.Rng) {
  (a, b) =
    (RecordId(rng.below(12)), RecordId(if has_hub and rng.chance(0.3) { 0 } else { rng.below(12) }))
  for record in [a, b] {
    if heap.find(record) is none { _ = heap.add(record, true) }
    plain.records.push_unique(record)
  }

  (site, label) = (SiteId(rng.below(2)), some_labels[rng.below(some_labels.size)])
  match rng.below(9) {
    0 => {
      heap.link_from_users(heap.ids[a])
      plain.roots.push(a)
    }
    1 | 2 => if plain.roots.size > 0 {
      heap.unlink_from_users(heap.ids[plain.roots.swap_remove(rng.below(plain.roots.size))])
    }
    3..=5 => for _ in 0..if has_hub and b == 0 { rng.between(1, 40) } else { 1 } {
      heap.link(heap.ids[a], heap.ids[b])
      plain.links.push((a, b))
    }
    6 => if plain.links.size > 0 {
      (from, to) = plain.links.swap_remove(rng.below(plain.links.size))
      heap.unlink(heap.ids[from], heap.ids[to])
    }
    7 => {
      if plain.holds.put((a, site), label) is none {
        heap.hold(heap.ids[a], site, label)
      } else {
        heap.set_holder_label(heap.ids[a], site, label)
      }
    }
    else => if plain.holds.swap_remove((a, site)) is not none { heap.release(heap.ids[a], site, 1) }
  }
}

test "a collection has the result of a full trace" (seed: u32) {
  var rng = random.new(seed), heap = LocalHeap<Bool>.new(), plain = Plain {}
  has_hub = each(false, true)
  for _ in 0..30 {
    for _ in 0..rng.below(15) { change_both(edit heap, edit plain, has_hub, edit rng) }
    heap.waste = Waste { doubts_first: rng.below(2) }  // So it may take either order.
    (had, old_labels) = (plain.records, plain.labels)
    collection = heap.collect()
    plain.collect()

    expect Map.of_pairs(heap.ids.map((record, id) => (record, heap.slot(id).label))) == plain.labels
    expect collection.freed.map(each => each.0).sorted()
      == had.filter(record => not plain.labels.has(record)).sorted()
    for record, label in plain.labels {
      id = heap.ids[record]
      expect (old_labels.get(record) != label)
        == (collection.traced.has(id) and heap.slot(id).last_trace == :changed)
    }

    expect Set.of(collection.traced).size == collection.traced.size
    expect collection.traced.all(id => heap.find(heap.slot(id).record) == id)
    for _, id in heap.ids {
      slot = heap.slot(id)
      expect slot.is_source_of(slot.label)
        or slot.referrers.any(referrer => heap.graph.supports(referrer.slot, id))
    }
  }
}

test "a slot stays until its holder has released every reference" {
  var heap = LocalHeap<Bool>.new()
  id = heap.add(7, true)
  for _ in 0..3 { heap.hold(id, 1, :unheard) }
  heap.release(id, 1, 2)
  expect heap.collect().freed.is_empty()
  heap.release(id, 1, 1)
  expect heap.collect().freed == [(7, true)]
}

test "a collection leaves alone what a change can't affect" {
  var heap = LocalHeap<Bool>.new()
  ids = List.filled_by(100, record => heap.add(RecordId(record), true))
  heap.link_from_users(ids[0])
  for i in 1..100 { heap.link(ids[i - 1], ids[i]) }
  expect heap.collect().traced.size == 100

  heap.hold(ids[1], 1, :near(1))
  heap.unlink(ids[97], ids[98])
  collection = heap.collect()
  expect collection.traced.is_empty() and collection.freed.size == 2
}

fn add_slot(edit heap: LocalHeap<Bool>) -> SlotId { heap.add(RecordId(heap.ids.size), true) }

// Everyday changes to a live structure. None of them alters the label of a slot that was there.
type Edit = new_root | insertion | passing_referrer

test "a change to a large live structure traces only the slots around it" {
  (shape, is_held_by_users) = (each(Shape.all), each(true, false))
  var rng = random.new(each(0..3)), heap = LocalHeap<Bool>.new()
  var ids = List.filled_by(1000, _ => add_slot(edit heap))
  var links = shape.links(ids.size, edit rng).map(((from, to)) => (ids[from], ids[to]))
  for (from, to) in links { heap.link(from, to) }
  var root = ids[0]
  if is_held_by_users { heap.link_from_users(root) } else { heap.hold(root, 1, :near(1)) }
  _ = heap.collect()

  for _ in 0..200 {
    new = add_slot(edit heap)
    other = ids[rng.below(ids.size)]
    match Edit.all[rng.below(Edit.all.size)] {
      :new_root => {
        heap.link(new, root)
        if is_held_by_users { heap.link_from_users(new) } else { heap.hold(new, 1, :near(1)) }
        if is_held_by_users { heap.unlink_from_users(root) } else { heap.release(root, 1, 1) }
        root = new
        ids.push(new)
      }
      :insertion => {
        (from, to) = links.swap_remove(rng.below(links.size))
        heap.link(from, new)
        heap.link(new, to)
        heap.unlink(from, to)
        links.extend([(from, new), (new, to)])
        ids.push(new)
      }
      :passing_referrer => {
        parent = if rng.chance(0.5) { root } else { other }
        heap.link(parent, new)
        heap.link(new, other)
        expect heap.collect().traced == [new]
        heap.unlink(parent, new)
      }
    }

    expect heap.collect().traced.size <= 1 and heap.ids.size == ids.size
  }
}

// What holds one of a structure's ways in: the users, another site, or a record that users hold.
type Opener = users | site | record(SlotId)

fn Opener.open(self, edit heap: LocalHeap<Bool>, id: SlotId) {
  match self {
    :users => heap.link_from_users(id)
    :site => heap.hold(id, 1, :near(1))
    :record(from) => heap.link(from, id)
  }
}

fn Opener.close(self, edit heap: LocalHeap<Bool>, id: SlotId) {
  match self {
    :users => heap.unlink_from_users(id)
    :site => heap.release(id, 1, 1)
    :record(from) => heap.unlink(from, id)
  }
}

// Adds a chain of slots that leads to the target, and returns its first.
fn add_way(edit heap: LocalHeap<Bool>, length: Int, target: SlotId, edit count: Int) -> SlotId {
  var first = target
  for _ in 0..length {
    id = heap.add(RecordId(count), true)
    count += 1
    heap.link(id, first)
    first = id
  }

  first
}

test "swapping one way into a structure for another traces only the slots whose labels change" (
  seed: u32,
) {
  var rng = random.new(seed), heap = LocalHeap<Bool>.new()
  ids = List.filled_by(200, _ => add_slot(edit heap))
  for (from, to) in Shape.all[rng.below(Shape.all.size)].links(ids.size, edit rng) {
    heap.link(ids[from], ids[to])
  }

  if rng.chance(0.5) {
    for id in ids[1..] { heap.link(id, ids[0]) }
  }

  session = add_slot(edit heap)
  heap.link_from_users(session)
  opener = [Opener.users, :site, :record(session)][rng.below(3)]

  // The ways are new each time, or else are kept by a site that's further from the users.
  var count = heap.ids.size
  length = rng.between(1, 3)
  kept =
    List.filled_by([0, 2, 100][rng.below(3)], _ => add_way(edit heap, length, ids[0], edit count))
  for way in kept { heap.hold(way, 2, :near(2)) }

  var open: SlotId? = none, wasted_traces = 0
  for _ in 0..50 {
    way = rng.choice(kept) else add_way(edit heap, length, ids[0], edit count)
    opener.open(edit heap, way)
    if open is some(last) { opener.close(edit heap, last) }
    traced = heap.collect().traced
    if open is not none and (traced.has(ids[0]) or traced.size > 2 * length) { wasted_traces += 1 }
    open = way
  }

  expect wasted_traces <= 1  // The heap learns from the first.
}

test "a heap stops spreading gains first once that has wasted more than it saved" {
  var heap = LocalHeap<Bool>.new()
  ids = List.filled_by(1000, _ => add_slot(edit heap))
  for i in 1..ids.size { heap.link(ids[i - 1], ids[i]) }
  heap.hold(ids[0], 1, :near(1))
  heap.waste = Waste { doubts_first: 10 }

  // Each slot gets a link to the chain just as the users let go of it.
  traced = List.filled_by(20, _ => {
    id = add_slot(edit heap)
    heap.link_from_users(id)
    _ = heap.collect()
    heap.link(id, ids[0])
    heap.unlink_from_users(id)
    heap.collect().traced.size
  })

  expect traced[1..].all(count => count == 1)
}

// Returns the records that a collection traces and frees, in order, apart from those above 11.
fn work_done(edit heap: LocalHeap<Bool>) -> List<RecordId> {
  collection = heap.collect()
  records = collection.traced.map(id => heap.slot(id).record) + collection.freed.map(each => each.0)
  records.filter(record => record < 12)
}

test "slots without links don't alter what a collection traces, or the order in which it frees" (
  seed: u32,
) {
  var rng = random.new(seed), idle = LocalHeap<Bool>.new(), busy = LocalHeap<Bool>.new()
  var idle_plain = Plain {}, busy_plain = Plain {}
  for _ in 0..30 {
    for _ in 0..rng.below(15) {
      change = rng.next()
      var first = random.new(change), second = random.new(change)
      change_both(edit idle, edit idle_plain, true, edit first)
      change_both(edit busy, edit busy_plain, true, edit second)
    }

    for record in 12..20 {
      id = busy.find(RecordId(record)) else busy.add(RecordId(record), true)
      if busy.slot(id).user_links > 0 {
        busy.unlink_from_users(id)
      } else if rng.chance(0.5) {
        busy.link_from_users(id)
      }
    }

    expect work_done(edit busy) == work_done(edit idle)
    idle_plain.collect()
    busy_plain.collect()
  }
}
