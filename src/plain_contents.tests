// A plain model of the contents that records leave behind, which the referee holds a run to.
import ./ids { RecordId, SiteId, Time }
import ./message { Message, Read }
import ./scenario { Scenario }
import ./simulation { Event, View }
import ./site { holds_contents }

type Location = at(SiteId) | bound_for(SiteId) | gone

// A request or a word to drop, which hasn't been acted on yet.
data Errand { from: SiteId, to: SiteId, message: Message }
data Waiter { request: Read, site: SiteId, since: Time }

data Large {
  size: Int,
  record_site: SiteId?,  // None once it's reclaimed.
  location: Location,
  last_asker: SiteId,  // At first, the site where it was created.
  errands: List<Errand> = [],
  waiters: List<Waiter> = [],
  readers: List<SiteId> = [],  // The sender of each read that's on the wire.
}

pub data Contents {
  large: Map<RecordId, Large> = Map(),
  left_bytes: Int = 0,  // The sizes of all the moves without contents.
  fetched_bytes: Int = 0,
  waits: List<Time> = [],
  // The orders that came before the contents did. Runs that have none would miss the hardest races.
  early_requests: Int = 0,
  early_drops: Int = 0,
}

pub fn Contents.see_creation(edit self, input: Scenario, record: RecordId, carry: Int?) {
  (size, home) = (input.record(record).size, input.record(record).home)
  if carry is some(limit) and size > limit {
    @large[record] = Large { size, record_site: home, location: :at(home), last_asker: home }
  }
}

pub fn Contents.waiter_count(self) -> Int { @large.map((_, large) => large.waiters.size).sum() }

pub fn Contents.see_event(edit self, now: Time, event: Event, view: View) {
  match event {
    :shipped(record, _, to, load) => {
      expect (load is :bare) == @large.has(record)
      edit large = @large.get(record) else return
      large.record_site = to
      @left_bytes += large.size
    }
    :contents_awaited(request, site) => {
      edit large = @large[request.record]
      expect large.record_site == site and large.location != :at(site)
      large.waiters.push(Waiter { request, site, since: now })
      if large.last_asker == site { return }
      large.tell(site, :request(request.record), view)
      large.last_asker = site
    }
    :served(request, site) => {
      edit large = @large.get(request.record) else return
      expect large.location == :at(site)
      at = large.waiters.find_where(waiter => waiter.site == site) else return
      waiter = large.waiters.remove(at)
      expect waiter.request == request
      @waits.push(now - waiter.since)
    }
    :contents_shipped(record, from, to) => {
      edit large = @large[record]
      large.obey(Errand { from: to, to: from, message: :request(record) }, view)
      large.location = :bound_for(to)
      @fetched_bytes += large.size
    }
    :reclaimed(record, site) => {
      edit large = @large.get(record) else return
      large.record_site = none
      if large.location != :at(site) { return large.tell(site, :drop(record), view) }
      expect large.waiters.is_empty() and large.errands.is_empty()
      large.location = :gone
    }
    :contents_dropped(record, site) => {
      edit large = @large[record]
      [errand] = large.errands else panic("only the word to drop them is left")
      large.obey(Errand { ..errand, to: site, message: :drop(record) }, view)
      expect large.waiters.is_empty()
      large.location = :gone
    }
    :note_dropped(_, _) | :script_waits(_) | :read_waits(_, _) | :loop_gone(_, _) => {}
    :rewritten(_, _, _) => {}
  }
}

fn Large.tell(edit self, from: SiteId, message: Message, view: View) {
  errand = Errand { from, to: @last_asker, message }
  expect errand.is_on_wire(view) == (errand.to != from)
  @errands.push(errand)
}

// A site only acts on an order that has reached it, with the contents there and its reads served.
fn Large.obey(edit self, errand: Errand, view: View) {
  expect @location == :at(errand.to) and not errand.is_on_wire(view)
  expect @waiters.all(waiter => waiter.site != errand.to)
  @errands.remove(@errands.find(errand) else panic("nobody asked for that"))
}

fn Errand.is_on_wire(self, view: View) -> Bool {
  view.packets.any(
    packet => packet.from == @from and packet.to == @to and packet.contents.has(@message)
  )
}

// Call this before a step's events.
pub fn Contents.see_arrivals(edit self, view: View) {
  for record, edit large in @large {
    :bound_for(to) = large.location else continue
    if shipments(view).has((to, record)) { continue }
    large.location = :at(to)
    for errand in large.errands {
      if errand.to != to or errand.is_on_wire(view) { continue }
      if errand.message is :drop(_) { @early_drops += 1 } else { @early_requests += 1 }
    }
  }
}

// Returns the contents that are on the wire by themselves, and where they're going.
fn shipments(view: View) -> List<(SiteId, RecordId)> {
  view.packets.flat_map(packet => packet.contents.filter_map(message => {
    if message is :contents(record) { (packet.to, record) } else { none }
  }))
}

// Call this after a step's events.
pub fn Contents.check(edit self, view: View) {
  on_wire = shipments(view)
  for record, edit large in @large {
    // The contents are in just the one place.
    var places = List<Location>()
    for rank, site in view.sites {
      if holds_contents(site, record) { places.push(:at(SiteId(rank))) }
    }

    for (to, shipped) in on_wire {
      if shipped == record { places.push(:bound_for(to)) }
    }

    expect places == if large.location is :gone { [] } else { [large.location] }

    // A site that has them keeps no read or order waiting, and sends no read on.
    readers = view.packets
      .filter(packet => packet.contents.any(each => each is :read(it) and it.record == record))
      .map(packet => packet.from)
    if large.location is :at(site) {
      expect large.waiters.all(waiter => waiter.site != site)
      expect large.errands.all(errand => errand.to != site or errand.is_on_wire(view))
      expect readers.count(from => from == site) <= large.readers.count(from => from == site)
    }

    large.readers = readers
  }
}

// In the end only live records have contents, and the summary has the model's totals.
pub fn Contents.see_end(self, summary: Str) {
  for _, large in @large {
    expect large.errands.is_empty() and large.waiters.is_empty()
    expect if large.record_site is none {
      large.location is :gone
    } else {
      large.location is :at(_)
    }
  }

  apart = @large.values().filter(each => each.record_site is some(at) and each.location != :at(at))
  (reads, longest) = (counted(@waits.size, "read"), counted(Int(@waits.max() else 0), "tick"))
  expect @fetched_bytes <= @left_bytes
  expect summary.contains("""
    saved      {counted(@left_bytes - @fetched_bytes, "byte")}
    fetched    {counted(@fetched_bytes, "byte")} for {reads}, after up to {longest}
    apart      {counted(apart.sum(each => each.size), "byte")} in {counted(apart.size, "record")}

    """)
}

fn counted(amount: Int, noun: Str) -> Text { amount.with_noun(noun, "{noun}s") }
