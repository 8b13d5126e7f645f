import ./depot { Fetch }

const low: SiteId = 0
const mid: SiteId = 1
const high: SiteId = 2
const lots = List.filled_by(10, record => Lot(record))

// One end's count of the references that `holder` has to a record's slot at `host`.
pub data Tally { record: RecordId, holder: SiteId, host: SiteId, count: Int }

// Returns the references that the site believes it holds.
pub fn references_held(site: Site) -> List<Tally> {
  site.heap.ids.filter_map((record, id) => {
    :away(exit) = site.heap.slot(id).place else return none
    Tally { record, holder: site.id, host: exit.site, count: exit.count }
  })
}

// Returns the references that the site believes it has given out.
pub fn references_given(site: Site) -> List<Tally> {
  var tallies = List<Tally>()
  for record, id in site.heap.ids {
    for holder in site.heap.slot(id).holders {
      tallies.push(Tally { record, holder: holder.site, host: site.id, count: holder.count })
    }
  }

  tallies
}

// Returns the site that this one would pass a read on to, or none if the record is here.
pub fn next_hop(site: Site, record: RecordId) -> SiteId? {
  if site.heap.slot(site.slot_id(record)).place is :away(exit) { exit.site } else { none }
}

pub fn holds_contents(site: Site, record: RecordId) -> Bool { site.depot.holds(record) }
pub fn has_calls(site: Site) -> Bool { not site.herd.calls.is_empty() }

// Returns what the site has sent since the last call.
fn Site.mail(edit self) -> List<(SiteId, Message)> {
  var mail = List<(SiteId, Message)>()
  for to, messages in @take_outbox() { mail.append(messages.map(message => (to, message))) }
  mail
}

// Unless the network says otherwise, news takes 10 ticks to get from any site to the next.
fn Site.collect_at(edit self, now: Time, network: Network<List<Message>> = Network(5)) -> Sweep {
  @collect(Beat { now, period: 5, network, lots })
}

fn wire(from: SiteId, to: SiteId) -> WireId { WireId { from, to } }

fn call(probe: Probe, departure: Time) -> Call {
  Call { probe, departure, slowest: wire(high, mid) }
}

// The low site, with record 1, which links to record 2 at the high site.
fn low_site() -> Site {
  var site = Site(low, 4, 0)
  site.create(1)
  site.import_record(2, high)
  site.link(:record(1), 2)
  site
}

test "a reference is labeled once, and released when its referrer is reclaimed" {
  var site = low_site()
  site.link(:users(low), 1)
  expect site.collect_at(0) == Sweep {}
    and site.mail() == [(high, :label(2, :near(1), wire(low, high)))]
  expect site.next_work(0) is none and site.collect_at(0) == Sweep {} and site.mail().is_empty()

  site.unlink(:users(low), 1)
  expect site.collect_at(0).reclaimed == [1] and site.mail() == [(high, :release(2, 1))]
}

test "another site's reference keeps a record, and its label is passed on" {
  var site = low_site()
  site.export_record(1, high)
  site.receive(high, :label(1, :near(3), wire(high, low)))
  expect site.collect_at(0) == Sweep {}
    and site.mail() == [(high, :label(2, :near(4), wire(high, low)))]

  site.receive(high, :release(1, 1))
  expect site.collect_at(0).reclaimed == [1]
}

// The low site, just after it has sent record 1, which mid holds, to the high site.
fn site_with_note() -> Site {
  var site = low_site()
  site.import_record(3, mid)
  site.link(:record(1), 3)
  site.export_record(1, mid)
  _ = site.collect_at(0)
  _ = site.mail()
  id = site.slot_id(1)
  site.depart(id, high)
  network = Network<List<Message>>.new(5)
  site.update_label(id, Beat { now: 0, period: 5, network, lots })
  site.send_links(id, high)
  site
}

test "a record leaves with its links, and its new home is asked to update the holders" {
  var site = site_with_note()
  expect site.mail() == [
    (high, :move(1, :whole, 1)),
    (high, :refer(1, mid)),
    (high, :label(1, :near(2), wire(low, high))),
    (high, :link(1, 2, :known)),
    (high, :link(1, 3, :lent)),
  ]
}

test "a note forwards until its last holder releases it, and so does a lent reference" {
  var site = site_with_note()
  expect site.collect_at(0) == Sweep {} and site.knows(1) and not site.knows(2) and site.knows(3)
  _ = site.mail()

  site.receive(mid, :refer(1, 7))
  site.receive(high, :refer(3, high))
  expect site.mail() == [(high, :refer(1, 7)), (mid, :refer(3, high))]

  site.receive(mid, :release(1, 1))
  site.receive(high, :release(3, 1))
  expect site.collect_at(0) == Sweep { dropped_notes: [1] }
  expect site.mail() == [(high, :release(1, 1)), (mid, :release(3, 1))]
}

test "a note that no other site ever held goes at once, and leaves a reference for our own links" {
  var site = low_site()
  site.create(3)
  site.link(:record(3), 1)
  site.export_record(3, mid)
  _ = site.collect_at(0)
  id = site.slot_id(1)
  site.depart(id, high)
  site.send_links(id, high)
  expect site.collect_at(10) == Sweep { dropped_notes: [1] } and next_hop(site, 1) == high
}

test "the new home grants its address, and trades a lent reference for a direct one" {
  var site = Site(high, 4, 0)
  site.import_record(1, low)
  arrivals: List<Message> = [:move(1, :whole, 1), :refer(1, mid), :link(1, 3, :lent)]
  for message in arrivals { site.receive(low, message) }
  expect site.mail() == [(low, :release(1, 1)), (low, :refer(3, high)), (mid, :grant(1))]

  site.receive(mid, :grant(3))
  expect site.mail() == [(low, :release(3, 1))]
}

test "a grant that's out of date, or isn't needed, is given back" {
  var site = low_site()
  for record in [1, 2, 9] {
    site.receive(mid, :grant(RecordId(record)))
    expect site.mail() == [(mid, :release(RecordId(record), 1))]
  }
}

test "a site whose probe comes back summons the holder that brought it" {
  var site = Site(high, 0, 3)
  site.create(2)
  site.import_record(1, low)
  site.link(:record(2), 1)
  site.export_record(2, low)
  site.export_record(2, mid)
  probe = Probe { epoch: 0, site: high, lot: 1 }
  site.receive(low, :label(2, :far(probe, 1), wire(low, high)))
  site.receive(mid, :label(2, :far(Probe { epoch: 0, site: mid, lot: 2 }, 0), wire(mid, high)))
  _ = site.collect_at(100)
  expect site.mail() == [
    (low, :label(1, :far(probe, 0), wire(mid, high))),
    (low, :summons(2, Call { probe, departure: 140, slowest: wire(mid, high) })),
  ]
  expect site.next_work(100) is none
}

test "a summoned record leaves on time, unless a user or a higher site has claimed it" {
  var site = low_site()
  site.export_record(1, mid)
  probe = Probe { epoch: 0, site: mid, lot: 1 }
  site.receive(mid, :label(1, :far(probe, 0), wire(mid, low)))
  site.receive(high, :summons(2, call(probe, 140)))
  _ = site.collect_at(100)
  expect site.mail().has((mid, :summons(1, call(probe, 140)))) and site.next_work(100) == 140

  rival = each("nobody", "user", "site")
  if rival == "user" { site.link(:users(low), 1) }
  if rival == "site" {
    site.receive(mid, :label(1, :far(Probe { ..probe, site: high }, 1), wire(mid, low)))
  }

  _ = site.collect_at(140)
  expect site.mail().has((mid, :move(1, :whole, 1))) == (rival == "nobody")
}

// The low site, whose reference to record 2 has been called for this probe.
fn called_site(probe: Probe) -> Site {
  var site = low_site()
  site.export_record(1, mid)
  site.receive(mid, :label(1, :far(probe, 0), wire(mid, low)))
  site.receive(high, :summons(2, call(probe, 140)))
  _ = site.collect_at(100)
  _ = site.mail()
  site
}

const high_probe = Probe { epoch: 0, site: high, lot: 9 }

test "a holder that brings the probe late is summoned too" {
  var site = called_site(high_probe)
  site.export_record(1, high)
  site.receive(high, :label(1, :far(high_probe, 5), wire(high, low)))
  expect site.mail() == [(high, :summons(1, call(high_probe, 140)))]
}

test "a suspect that's linked into a called loop joins it" {
  var site = called_site(high_probe)
  site.create(3)
  site.link(:record(1), 3)
  _ = site.collect_at(110)
  site.link(:record(3), 2)
  _ = site.collect_at(140)
  expect site.mail().has((high, :move(3, :whole, 1)))
}

test "a suspect that links into two called loops joins the one whose probe it carries" {
  var site = called_site(high_probe)
  weaker = Probe { epoch: 0, site: mid, lot: 8 }
  site.import_record(4, mid)
  for record in [3, 5] {
    site.create(RecordId(record))
    site.export_record(RecordId(record), mid)
    site.receive(mid, :label(RecordId(record), :far(weaker, 0), wire(mid, low)))
  }

  site.link(:record(3), 4)
  site.receive(mid, :summons(4, call(weaker, 130)))
  _ = site.collect_at(110)
  site.link(:record(5), 2)
  site.link(:record(5), 4)
  _ = site.collect_at(130)
  expect site.mail().has((mid, :move(5, :whole, 1)))
}

test "a record that arrives where its reference was called goes on with the loop" {
  var site = Site(mid, 4, 0)
  site.create(1)
  site.import_record(2, low)
  site.link(:record(1), 2)
  site.export_record(1, high)
  site.receive(high, :label(1, :far(high_probe, 0), wire(high, mid)))
  site.receive(low, :summons(2, call(high_probe, 140)))
  _ = site.collect_at(100)

  arrivals: List<Message> = [:move(2, :whole, 1), :link(2, 1, :known)]
  for message in arrivals { site.receive(low, message) }
  _ = site.collect_at(140)
  expect site.mail().has((high, :move(2, :whole, 2)))
}

// The middle site, with record 1, which has moved twice and is due to leave again at 140. The low
// site holds it, and it links to record 2 at the high site.
fn wary_site() -> Site {
  var site = Site(mid, 4, 0)
  site.import_record(2, high)
  arrivals: List<Message> = [
    :move(1, :whole, 2),
    :link(1, 2, :known),
    :label(1, :far(high_probe, 1), wire(low, mid)),
  ]
  for message in arrivals { site.receive(low, message) }
  site.receive(high, :summons(2, call(high_probe, 140)))
  _ = site.collect_at(100)
  expect not site.mail().any(((_, message)) => message is :summons(_, _))
  site
}

test "a record that has moved twice asks first, and the call only goes on if nobody answers" {
  var site = wary_site()
  expect site.next_work(100) == 140
  _ = site.collect_at(140)
  _ = site.collect_at(145)
  question = Question { deadline: 780, epoch: 0 }
  expect site.mail() == [(low, :ask(1, question)), (high, :ask(2, question))]

  expect site.next_work(145) == 780
  _ = site.collect_at(780)
  expect site.mail() == [(low, :summons(1, Call { ..call(high_probe, 1420), is_unanswered: true }))]

  expect site.next_work(780) == 1420
  _ = site.collect_at(1420)
  expect site.mail().has((high, :move(1, :whole, 3)))
}

test "an answer calls off the move, and the wait" {
  var site = wary_site()
  _ = site.collect_at(140)
  _ = site.collect_at(145)
  _ = site.mail()
  site.receive(low, :label(1, :vouched(0, 7), wire(low, mid)))
  _ = site.collect_at(200)
  expect site.mail().map(((to, _)) => to) == [high] and site.next_work(200) is none
}

test "a record needn't ask if another of its loop has had no answer" {
  var site = wary_site()
  site.withdraw_call(site.slot_id(2))
  site.receive(high, :summons(2, Call { ..call(high_probe, 130), is_unanswered: true }))
  _ = site.collect_at(130)
  expect site.mail().has((high, :move(1, :whole, 3)))
}

test "a question is passed on unless it has lapsed, or adds nothing to an earlier one" {
  var site = low_site()
  site.export_record(1, mid)
  site.receive(mid, :label(1, :far(high_probe, 0), wire(mid, low)))
  _ = site.collect_at(0)
  _ = site.mail()

  questions: List<(Time, Epoch)> = [(100, 0), (900, 1), (800, 1), (800, 2)]
  var asked = List<(SiteId, Message)>()
  for (deadline, epoch) in questions {
    site.receive(mid, :ask(1, Question { deadline, epoch }))
    _ = site.collect_at(100)
    asked.append(site.mail().filter(((to, _)) => to == high))
  }

  expect asked == [
    (high, :ask(2, Question { deadline: 900, epoch: 1 })),
    (high, :ask(2, Question { deadline: 900, epoch: 2 })),
  ]
}

test "a note forwards a question, although the same collection drops it" {
  var site = site_with_note()
  _ = site.mail()
  question = Question { deadline: 900, epoch: 0 }
  site.receive(mid, :ask(1, question))
  site.receive(mid, :release(1, 1))
  expect site.collect_at(100).dropped_notes == [1] and site.mail().has((high, :ask(1, question)))
}

test "after a well-traveled probe, the next one waits, and only the latest is sent" {
  var site = low_site()
  site.export_record(1, mid)
  for epoch in 0..3 {
    site.receive(mid, :label(1, :far(Probe { ..high_probe, epoch: u32(epoch) }, 9), wire(mid, low)))
    _ = site.collect_at(10 * epoch)
  }

  expect site.mail() == [(high, :label(2, :far(high_probe, 10), wire(mid, low)))]
    and site.next_work(20) == 100
  _ = site.collect_at(100)
  expect site.mail()
    == [(high, :label(2, :far(Probe { ..high_probe, epoch: 2 }, 10), wire(mid, low)))]
}

const outpost: SiteId = 3

fn slow_outpost() -> Network<List<Message>> {
  var network = Network<List<Message>>.new(5)
  network.set_delay(mid, outpost, 1000)
  network
}

test "news passes on its slowest wire to what it changes, and to nothing else" {
  var site = low_site()
  site.create(3)
  site.import_record(4, high)
  site.link(:record(3), 4)
  for record in [1, 3] { site.export_record(RecordId(record), mid) }
  _ = site.collect_at(0)
  _ = site.mail()

  site.receive(mid, :label(1, :near(2), wire(outpost, mid)))
  site.receive(mid, :label(3, :near(2), wire(mid, low)))
  _ = site.collect_at(10, slow_outpost())
  mail = site.mail()
  expect mail.has((high, :label(2, :near(3), wire(outpost, mid))))
  expect mail.has((high, :label(4, :near(3), wire(mid, low))))

  site.receive(mid, :label(1, :near(3), wire(mid, low)))
  _ = site.collect_at(20, slow_outpost())
  expect site.mail() == [(high, :label(2, :near(4), wire(mid, low)))]
}

test "a label that calls for no collection isn't kept for a later one" {
  var site = low_site()
  site.link(:users(low), 1)
  site.export_record(1, mid)
  _ = site.collect_at(0)
  _ = site.mail()

  site.receive(mid, :label(1, :near(2), wire(outpost, mid)))
  expect site.next_work(0) is none
  site.unlink(:users(low), 1)
  _ = site.collect_at(500, slow_outpost())
  expect site.mail() == [(high, :label(2, :near(3), wire(mid, low)))]
}

const reading = Read { from: :users(low), record: 1 }

// Sends record 1 to the high site, and returns what went with it.
fn Site.see_off(edit self) -> Load {
  _ = @collect_at(0)
  _ = @mail()
  @depart(@slot_id(1), high)
  [(_, :move(_, load, _)), ..] = @mail() else panic("the record leaves")
  load
}

// The middle site, with record 1, which has left its contents at the low site.
fn site_apart() -> Site {
  var site = Site(mid, 4, 0)
  site.receive(low, :move(1, :bare(low), 1))
  site
}

test "a rewrite decides whether the record's next move is whole" {
  var site = Site(low, 4, 0)
  site.create(1, each(Bulk.all))
  site.export_record(1, high)
  bulk = each(Bulk.all)
  expect site.rewrite(1, bulk) is none and site.mail().is_empty()
  expect site.see_off() == if bulk is :large { :bare(low) } else { :whole }
}

test "a record that's rewritten away from its contents needs them no longer" {
  var site = site_apart()
  expect site.rewrite(1, each(Bulk.all)) == :left_at(low)
  site.read(reading)
  expect site.take_notices() == [:served(reading)] and site.mail().is_empty()
}

test "a rewrite serves the reads that wait for it, and the old contents are dropped on arrival" {
  var site = site_apart()
  reads: List<Read> = [reading, Read { ..reading, crossings: 1 }]
  for request in reads { site.read(request) }
  _ = site.take_notices()
  bulk = each(Bulk.all)
  expect site.rewrite(1, bulk) == :requested(Fetch { source: low, reads })
  expect site.take_notices() == reads.map(request => Notice.served(request))
  site.receive(low, :contents(1))
  expect site.take_notices() == [:contents_dropped(1)]
    and holds_contents(site, 1) == (bulk is :large)
}

test "old contents serve the reads that waited for them and meet a request, but serve no new read" {
  var site = site_apart()
  site.read(reading)
  expect site.see_off() == :bare(mid) and site.outdate(1) == low
  site.receive(low, :contents(1))
  site.read(reading)
  site.receive(high, :request(1))
  expect site.take_notices() == [:contents_awaited(reading), :served(reading)]
  expect site.mail() == [(high, :read(Read { ..reading, crossings: 1 })), (high, :contents(1))]
  expect site.outdate(1) is none and not site.depot.is_outdated(1)
}
