const low: SiteId = 0
const high: SiteId = 1

// Returns what the site has sent since the last call.
fn Site.mail(edit self) -> List<(SiteId, Message)> {
  var mail = List<(SiteId, Message)>()
  for to, messages in @take_outbox() { mail.append(messages.map(message => (to, message))) }
  mail
}

// The low site, with record 1, which links to record 2 at the high site.
fn low_site() -> Site {
  var site = Site(low, 4)
  site.create(1)
  site.import_record(2, high)
  site.link(:record(1), 2)
  site
}

test "a reference is labeled once, and released when its referrer is reclaimed" {
  var site = low_site()
  site.link(:users(low), 1)
  expect site.collect().is_empty() and site.mail() == [(high, :label(2, :near(1)))]
  expect not site.has_work() and site.collect().is_empty() and site.mail().is_empty()

  site.unlink(:users(low), 1)
  expect site.collect() == [1] and site.mail() == [(high, :release(2, 1))]
}

test "another site's reference keeps a record, and its label is passed on" {
  var site = low_site()
  site.export_record(1, high)
  site.receive(high, :label(1, :near(3)))
  expect site.collect().is_empty() and site.mail() == [(high, :label(2, :near(4)))]

  site.receive(high, :release(1, 1))
  expect site.collect() == [1]
}
