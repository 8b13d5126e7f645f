// The true state of the whole archive, which no site can see. It checks the script and the
// collectors, and recognizes the loops among what they reclaim. Nothing in it guides a site.
import graph { Graph }
import ./ids { RecordId, SiteId, Source }

pub type Whereabouts = unborn | resting(SiteId) | moving | reclaimed

type Entry {
  whereabouts: Whereabouts = :unborn,
  contents: Whereabouts = :unborn,
  links: Map<RecordId, Int> = Map(),  // How many times it links to each target.
  referrer_count: Int = 0,  // The links to it from users, and from records that still exist.
  node: Size = 0,  // Its position among the records that were reclaimed with it.
}

// Contents that were away from their record when it was rewritten, and haven't been dropped yet.
data OldContents { rewritten_at: SiteId, whereabouts: Whereabouts }

pub type Census {
  entries: List<Entry>,
  user_links: Map<(SiteId, RecordId), Int> = Map(),
  old_contents: Map<RecordId, List<OldContents>> = Map(),  // Oldest first.
}

pub fn Census.new(record_count: Size) -> Census {
  Census { entries: List.filled(record_count, Entry {}) }
}

fn Census.entry(self, record: RecordId) -> edit Entry { @entries[Int(record)] }
pub fn Census.whereabouts(self, record: RecordId) -> Whereabouts { @entry(record).whereabouts }

pub fn Census.settle(edit self, record: RecordId, site: SiteId) {
  @entry(record).whereabouts = :resting(site)
}

pub fn Census.depart(edit self, record: RecordId, from: SiteId) {
  if replace(edit @entry(record).whereabouts, :moving) != :resting(from) {
    panic("a site only ships its own records")
  }
}

pub fn Census.contents(self, record: RecordId) -> Whereabouts { @entry(record).contents }

// Returns whether the site has the record's contents, or old ones.
pub fn Census.has_contents(self, record: RecordId, site: SiteId) -> Bool {
  @contents(record) == :resting(site) or @cargo(record, site) == :resting(site)
}

// Returns which contents a shipment to this site carries. Records only move upward, so it's old
// ones if the record was rewritten there or higher.
fn Census.cargo(self, record: RecordId, to: SiteId) -> edit Whereabouts {
  if @old_contents.get(record)?.find_where(each => each.rewritten_at >= to) is some(at) {
    @old_contents[record][at].whereabouts
  } else {
    @entry(record).contents
  }
}

pub fn Census.rewrite(edit self, record: RecordId, site: SiteId) {
  whereabouts = replace(edit @entry(record).contents, :resting(site))
  if whereabouts == :resting(site) { return }
  @old_contents.get_or_insert(record, []).push(OldContents { rewritten_at: site, whereabouts })
}

pub fn Census.settle_contents(edit self, record: RecordId, site: SiteId) {
  if replace(edit @cargo(record, site), :resting(site)) is not :unborn | :moving {
    panic("contents are in one place")
  }
}

pub fn Census.ship_contents(edit self, record: RecordId, from: SiteId, to: SiteId) {
  if replace(edit @cargo(record, to), :moving) != :resting(from) {
    panic("a site only ships contents that it has")
  }
}

pub fn Census.drop_contents(edit self, record: RecordId, site: SiteId) {
  if @old_contents.get(record)?.find_where(each => each.whereabouts == :resting(site)) is some(at) {
    _ = @old_contents[record].remove(at)
    if @old_contents[record].is_empty() { @old_contents.swap_remove(record) }
    return
  }

  edit entry = @entry(record)
  if entry.whereabouts != :reclaimed or entry.contents != :resting(site) {
    panic("a site only drops contents that it has, and that are old or whose record is gone")
  }

  entry.contents = :reclaimed
}

pub fn Census.has_link(self, from: Source, to: RecordId) -> Bool {
  match from {
    :users(site) => @user_links.has((site, to))
    :record(record) => @entry(record).links.has(to)
  }
}

pub fn Census.link(edit self, from: Source, to: RecordId) {
  match from {
    :users(site) => @user_links.increment((site, to))
    :record(record) => @entry(record).links.increment(to)
  }

  @entry(to).referrer_count += 1
}

pub fn Census.unlink(edit self, from: Source, to: RecordId) {
  match from {
    :users(site) => decrement(edit @user_links, (site, to))
    :record(record) => decrement(edit @entry(record).links, to)
  }

  @entry(to).referrer_count -= 1
}

fn decrement<K: Key + Copy>(edit counts: Map<K, Int>, key: K) {
  counts[key] -= 1
  if counts[key] == 0 { counts.swap_remove(key) }
}

// Notes what one collection reclaimed, and returns the loops in it, with their records in order.
// Loops that share a record count as one. Panics if a link that's left would dangle, which is also
// why a loop can't be spread over two collections.
pub fn Census.reclaim(edit self, site: SiteId, records: [RecordId]) -> List<List<RecordId>> {
  for node, record in records {
    edit entry = @entry(record)
    if entry.whereabouts != :resting(site) { panic("a site only reclaims its own records") }
    entry.whereabouts = :reclaimed
    if entry.contents == :resting(site) { entry.contents = :reclaimed }
    entry.node = node
  }

  var links = Graph()
  for record in records {
    for target, count in replace(edit @entry(record).links, Map()) {
      edit entry = @entry(target)
      entry.referrer_count -= count
      if entry.whereabouts is :reclaimed { links.add(entry.node) }
    }

    links.end_node()
  }

  if records.any(record => @entry(record).referrer_count > 0) {
    panic("nothing links to a reclaimed record")
  }

  components = links.strongly_connected_components()
  var loops = List<List<RecordId>>()
  for component in 0..components.count {
    nodes = components.members(component)
    if links.is_on_cycle(components, nodes[0]) {
      loops.push(nodes.map(node => records[node]).sorted())
    }
  }

  loops.sorted_by(members => members[0])
}

// Counts the records that no user reaches, and that haven't been reclaimed.
pub fn Census.count_garbage(self) -> Int {
  links = Graph.of(@entries, (edit node, entry) => for to, _ in entry.links { node.add(Int(to)) })

  // allow(slow-guard): this runs once, and the search is longer than the guard.
  live = links.reachable(@user_links.map(((_, record), _) => Int(record)))
  @entries.count(entry => entry.whereabouts is not :unborn | :reclaimed) - live.size
}

// Returns whether any contents have outlasted their record, or a rewrite of it.
pub fn Census.has_stray_contents(self) -> Bool {
  not @old_contents.is_empty()
    or @entries.any(entry => entry.whereabouts is :reclaimed and entry.contents is not :reclaimed)
}

// Returns the records that rest at a site, and whose contents aren't there.
pub fn Census.records_apart(self) -> List<RecordId> {
  var apart = List<RecordId>()
  for index, entry in @entries {
    if entry.whereabouts is :resting(_) and entry.contents != entry.whereabouts {
      apart.push(RecordId(index))
    }
  }

  apart
}
