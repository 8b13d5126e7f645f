const low: SiteId = 0
const mid: SiteId = 1
const high: SiteId = 2

// Returns what the site has sent since the last call.
fn Site.mail(edit self) -> List<(SiteId, Message)> {
  var mail = List<(SiteId, Message)>()
  for to, messages in @take_outbox() { mail.append(messages.map(message => (to, message))) }
  mail
}

// The low site, with record 1, which links to record 2 at the high site.
fn low_site() -> Site {
  var site = Site(low, 4)
  site.create(1)
  site.import_record(2, high)
  site.link(:record(1), 2)
  site
}

test "a reference is labeled once, and released when its referrer is reclaimed" {
  var site = low_site()
  site.link(:users(low), 1)
  expect site.collect() == Sweep {} and site.mail() == [(high, :label(2, :near(1)))]
  expect not site.has_work() and site.collect() == Sweep {} and site.mail().is_empty()

  site.unlink(:users(low), 1)
  expect site.collect().reclaimed == [1] and site.mail() == [(high, :release(2, 1))]
}

test "another site's reference keeps a record, and its label is passed on" {
  var site = low_site()
  site.export_record(1, high)
  site.receive(high, :label(1, :near(3)))
  expect site.collect() == Sweep {} and site.mail() == [(high, :label(2, :near(4)))]

  site.receive(high, :release(1, 1))
  expect site.collect().reclaimed == [1]
}

// The low site, just after it has sent record 1, which mid holds, to the high site.
fn site_with_note() -> Site {
  var site = low_site()
  site.import_record(3, mid)
  site.link(:record(1), 3)
  site.export_record(1, mid)
  _ = site.collect()
  _ = site.mail()
  id = site.slot_id(1)
  site.depart(id, high)
  site.send_links(id, high)
  site
}

test "a record leaves with its links, and its new home is asked to update the holders" {
  var site = site_with_note()
  expect site.mail() == [
    (high, :move(1)),
    (high, :label(1, :near(2))),
    (high, :refer(1, mid)),
    (high, :link(1, 2, :known)),
    (high, :link(1, 3, :lent)),
  ]
}

test "a note forwards until its last holder releases it, and so does a lent reference" {
  var site = site_with_note()
  expect site.collect() == Sweep {} and site.knows(1) and not site.knows(2) and site.knows(3)
  _ = site.mail()

  site.receive(mid, :refer(1, 7))
  site.receive(high, :refer(3, high))
  expect site.mail() == [(high, :refer(1, 7)), (mid, :refer(3, high))]

  site.receive(mid, :release(1, 1))
  site.receive(high, :release(3, 1))
  expect site.collect() == Sweep { dropped_notes: [1] }
  expect site.mail() == [(high, :release(1, 1)), (mid, :release(3, 1))]
}

test "the new home grants its address, and trades a lent reference for a direct one" {
  var site = Site(high, 4)
  site.import_record(1, low)
  arrivals: List<Message> = [:move(1), :refer(1, mid), :link(1, 3, :lent)]
  for message in arrivals { site.receive(low, message) }
  expect site.mail() == [(low, :release(1, 1)), (low, :refer(3, high)), (mid, :grant(1))]

  site.receive(mid, :grant(3))
  expect site.mail() == [(low, :release(3, 1))]
}

test "a grant that's out of date, or isn't needed, is given back" {
  var site = low_site()
  for record in [1, 2, 9] {
    site.receive(mid, :grant(RecordId(record)))
    expect site.mail() == [(mid, :release(RecordId(record), 1))]
  }
}
