// A plain model of the contents that records leave behind, which the referee holds a run to.
import ./ids { RecordId, SiteId, Time }
import ./message { Message, Read }
import ./simulation { Event, View }
import ./site { holds_contents }

type Location = at(SiteId) | bound_for(SiteId) | gone

// A request or a word to drop, which hasn't been acted on yet.
data Errand { from: SiteId, to: SiteId, message: Message }
data Waiter { request: Read, site: SiteId, since: Time }

data Large {
  size: Int,
  record_site: SiteId?,  // None once it's reclaimed, or has newer contents.
  location: Location,
  last_asker: SiteId,  // At first, the site where they were written.
  errands: List<Errand> = [],
  waiters: List<Waiter> = [],
  readers: List<SiteId> = [],  // The sender of each read that's on the wire.
}

pub data Contents {
  large: Map<RecordId, Large> = Map(),
  old_ones: List<(RecordId, Large)> = [],  // Those that rewrites have replaced, oldest first.
  released: List<Waiter> = [],             // The reads that a rewrite is about to serve.
  left_bytes: Int = 0,                     // The sizes of all the moves without contents.
  fetched_bytes: Int = 0,
  waits: List<Time> = [],
  // The orders that came before the contents did. Runs that have none would miss the hardest races.
  early_requests: Int = 0,
  early_drops: Int = 0,
  // The same goes for these, which are what a rewrite can find under way.
  released_reads: Int = 0,
  old_reads: Int = 0,
  old_shipments: Int = 0,
}

// The record has been created or rewritten at this site.
pub fn Contents.see_write(
  edit self,
  record: RecordId,
  site: SiteId,
  size: Int,
  carry: Int?,
  view: View,
) {
  if @large.swap_remove(record) is some(replaced) { @retire(record, replaced, site, view) }
  if carry is some(limit) and size > limit {
    readers = readers_of(record, view)
    @large[record] = Large {
      size,
      record_site: site,
      location: :at(site),
      last_asker: site,
      readers,
    }
  }
}

// With no message, the last site to have asked for the old contents knows that it's to drop them.
fn Contents.retire(edit self, record: RecordId, take large: Large, site: SiteId, view: View) {
  large.record_site = none
  @released.extend(large.waiters.filter(waiter => waiter.site == site))
  large.waiters.retain(waiter => waiter.site != site)
  if large.location == :at(site) {
    large.location = :gone
  } else {
    large.tell(large.last_asker, :drop(record), view)
  }

  @old_ones.push((record, large))
}

// Returns the position of the oldest of the record's old contents that are at this site.
pub fn Contents.find_old(self, record: RecordId, site: SiteId) -> Size? {
  @old_ones.find_where(((each, large)) => each == record and large.location == :at(site))
}

// Returns the contents that a site acts on, which are the old ones if it has any.
fn Contents.held_at(self, record: RecordId, site: SiteId) -> edit Large {
  if @find_old(record, site) is some(at) { @old_ones[at].1 } else { @large[record] }
}

fn Contents.old_and_new(self) -> List<(RecordId, Large)> {
  @old_ones + @large.map((record, large) => (record, large))
}

pub fn Contents.waiter_count(self) -> Int { @old_and_new().sum(((_, large)) => large.waiters.size) }

pub fn Contents.see_event(edit self, now: Time, event: Event, view: View) {
  match event {
    :shipped(record, _, to, load) => {
      expect (load is :bare(_)) == @large.has(record)
      edit large = @large.get(record) else return
      large.record_site = to
      @left_bytes += large.size
    }
    :contents_awaited(request, site) => {
      edit large = @large[request.record]
      expect large.record_site == site and large.location != :at(site)
      large.waiters.push(Waiter { request, site, since: now })
      if large.last_asker == site { return }
      large.tell(site, :request(request.record), view)
      large.last_asker = site
    }
    :served(request, site) => {
      waiter = @take_waiter(request.record, site) else return
      expect waiter.request == request and waiter.site == site
      @waits.push(now - waiter.since)
    }
    :contents_shipped(record, from, to) => {
      if @find_old(record, from) is not none { @old_shipments += 1 }
      edit large = @held_at(record, from)
      large.obey(Errand { from: to, to: from, message: :request(record) }, view)
      large.location = :bound_for(to)
      size = large.size
      @fetched_bytes += size
    }
    :reclaimed(record, site) => {
      edit large = @large.get(record) else return
      large.record_site = none
      if large.location != :at(site) { return large.tell(site, :drop(record), view) }
      expect large.waiters.is_empty() and large.errands.is_empty()
      large.location = :gone
    }
    :contents_dropped(record, site) => {
      edit large = @held_at(record, site)
      [errand] = large.errands else panic("only the word to drop them is left")
      large.obey(Errand { ..errand, to: site, message: :drop(record) }, view)
      expect large.waiters.is_empty()
      large.location = :gone
    }
    :note_dropped(_, _) | :script_waits(_) | :read_waits(_, _) | :loop_gone(_, _) => {}
    :rewritten(_, _, _) => {}
  }
}

// The site is serving a read. Returns the one that's first in line there, if any has waited.
fn Contents.take_waiter(edit self, record: RecordId, site: SiteId) -> Waiter? {
  if not @released.is_empty() {
    @released_reads += 1
    return @released.remove(0)
  }

  if @find_old(record, site) is some(at) {
    @old_reads += 1
    return @old_ones[at].1.take_waiter(site) else panic("old contents serve no new read")
  }

  edit large = try @large.get(record)
  large.take_waiter(site)
}

fn Large.take_waiter(edit self, site: SiteId) -> Waiter? {
  expect @location == :at(site)
  @waiters.remove(try @waiters.find_where(waiter => waiter.site == site))
}

fn Large.tell(edit self, from: SiteId, message: Message, view: View) {
  errand = Errand { from, to: @last_asker, message }
  expect errand.is_on_wire(view) == (errand.to != from)
  @errands.push(errand)
}

// A site only acts on an order that has reached it, with the contents there and its reads served.
fn Large.obey(edit self, errand: Errand, view: View) {
  expect @location == :at(errand.to) and not errand.is_on_wire(view)
  expect @waiters.all(waiter => waiter.site != errand.to)
  @errands.remove(@errands.find(errand) else panic("nobody asked for that"))
}

fn Errand.is_on_wire(self, view: View) -> Bool {
  view.packets.any(
    packet => packet.from == @from and packet.to == @to and packet.contents.has(@message)
  )
}

// Call this before a step's events.
pub fn Contents.see_arrivals(edit self, view: View) {
  for edit each in @old_ones { _ = each.1.arrive(each.0, view) }
  for record, edit large in @large {
    to = large.arrive(record, view) else continue
    for errand in large.errands {
      if errand.to != to or errand.is_on_wire(view) { continue }
      if errand.message is :drop(_) { @early_drops += 1 } else { @early_requests += 1 }
    }
  }
}

// Returns the site that the contents have just reached, if they have.
fn Large.arrive(edit self, record: RecordId, view: View) -> SiteId? {
  :bound_for(to) = @location else return none
  if shipments(view).has((to, record)) { return none }
  @location = :at(to)
  to
}

// Returns the sender of each read of the record that's on the wire.
fn readers_of(record: RecordId, view: View) -> List<SiteId> {
  view.packets
    .filter(packet => packet.contents.any(each => each is :read(it) and it.record == record))
    .map(packet => packet.from)
}

// Returns the contents that are on the wire by themselves, and where they're going.
fn shipments(view: View) -> List<(SiteId, RecordId)> {
  view.packets.flat_map(packet => packet.contents.filter_map(message => {
    if message is :contents(record) { (packet.to, record) } else { none }
  }))
}

// Call this after a step's events.
pub fn Contents.check(edit self, view: View) {
  expect @released.is_empty()
  var places = Map<RecordId, List<Location>>()
  for (record, large) in @old_and_new() {
    edit expected = places.get_or_insert(record, [])
    if large.location is not :gone { expected.push(large.location) }

    // A site that has them keeps no read or order waiting.
    :at(site) = large.location else continue
    expect large.waiters.all(waiter => waiter.site != site)
    expect large.errands.all(errand => errand.to != site or errand.is_on_wire(view))
  }

  // Each set of contents is in just the one place.
  on_wire = shipments(view)
  for record, expected in places {
    var actual = List<Location>()
    for rank, site in view.sites {
      if holds_contents(site, record) { actual.push(:at(SiteId(rank))) }
    }

    for (to, shipped) in on_wire {
      if shipped == record { actual.push(:bound_for(to)) }
    }

    expect actual.size == expected.size and Set.of(actual) == Set.of(expected)
  }

  // A site that has the newest sends no read on.
  for record, edit large in @large {
    readers = readers_of(record, view)
    if large.location is :at(site) {
      expect readers.count(from => from == site) <= large.readers.count(from => from == site)
    }

    large.readers = readers
  }
}

// In the end only live records have contents, and the summary has the model's totals.
pub fn Contents.see_end(self, summary: Str) {
  for (_, large) in @old_and_new() {
    expect large.errands.is_empty() and large.waiters.is_empty()
    expect if large.record_site is none {
      large.location is :gone
    } else {
      large.location is :at(_)
    }
  }

  apart = @large.values().filter(each => each.record_site is some(at) and each.location != :at(at))
  (reads, longest) = (counted(@waits.size, "read"), counted(Int(@waits.max() else 0), "tick"))
  expect @fetched_bytes <= @left_bytes
  expect summary.contains("""
    saved      {counted(@left_bytes - @fetched_bytes, "byte")}
    fetched    {counted(@fetched_bytes, "byte")} for {reads}, after up to {longest}
    apart      {counted(apart.sum(each => each.size), "byte")} in {counted(apart.size, "record")}

    """)
}

fn counted(amount: Int, noun: Str) -> Text { amount.with_noun(noun, "{noun}s") }
