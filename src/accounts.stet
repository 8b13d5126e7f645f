// The words for claims about reference counts. None of this runs.
//
// For each record, a site has a credit and a debt with each other site. A message that it receives
// or hands to the network changes one by just what that message carries. A link in the script adds
// one to a credit and its debt together. Nothing else changes them.
part of site

// The references to our slot that we've counted for `holder`, less those still in our outbox.
pub spec fn Site.credit(self, record: RecordId, holder: SiteId) -> Int {
  @heap.given(record, holder) - given_by(@mail_to(holder), record)
}

// The references that we hold to the slot at `host`, plus those whose release is in our outbox.
pub spec fn Site.debt(self, record: RecordId, host: SiteId) -> Int {
  count_at(@heap.place_of(record), host) + released_by(@mail_to(host), record)
}

spec fn count_at(place: Place?, host: SiteId) -> Int {
  if place is some(:away(exit)) and exit.site == host { exit.count } else { 0 }
}

pub spec fn Site.refers_to(self, record: RecordId, host: SiteId) -> Bool {
  @heap.place_of(record) is some(:away(exit)) and exit.site == host
}

pub spec fn Site.mail_to(self, site: SiteId) -> [Message] { @outbox.get(site) else [] }

pub spec fn Site.has_same_balances(self, before: Site) -> Bool {
  every record: RecordId {
    every site: SiteId {
      @credit(record, site) == before.credit(record, site)
        and @debt(record, site) == before.debt(record, site)
    }
  }
}

// The balances have changed by just what this message from `sender` carries.
pub spec fn Site.has_booked(self, before: Site, sender: SiteId, message: Message) -> Bool {
  every record: RecordId {
    every site: SiteId {
      @credit(record, site)
          == before.credit(record, site)
            - (if site == sender { message.releases(record) } else { 0 })
        and @debt(record, site)
          == before.debt(record, site) + (if site == sender { message.gives(record) } else { 0 })
    }
  }
}

// The balances with `other` for this record have risen by these amounts, and no others have
// changed.
pub spec fn Site.has_added(
  self,
  before: Site,
  record: RecordId,
  other: SiteId,
  credit: Int,
  debt: Int,
) -> Bool {
  every each: RecordId {
    every site: SiteId {
      spec is_it = each == record and site == other
      @credit(each, site) == before.credit(each, site) + (if is_it { credit } else { 0 })
        and @debt(each, site) == before.debt(each, site) + (if is_it { debt } else { 0 })
    }
  }
}
