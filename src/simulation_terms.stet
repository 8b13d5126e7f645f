// The words for the claim that the two ends of a reference agree on its count. None of this runs.
part of simulation

// What `holder` has of the slot that `host` keeps for a record.
data Reference { record: RecordId, holder: SiteId, host: SiteId }

// Returns how many the host counts, beyond those that are held or are on their way there or back.
spec fn discrepancy(sites: [Site], network: Network<List<Message>>, reference: Reference) -> Int {
  Reference { record, holder, host } = reference
  if Int(holder) >= sites.size or Int(host) >= sites.size { return 0 }
  sites[Int(host)].credit(record, holder)
    - sites[Int(holder)].debt(record, host)
    - network.in_flight().sum(packet => reference.count_in(packet.from, packet.to, packet.contents))
}

spec fn Reference.count_in(self, from: SiteId, to: SiteId, messages: [Message]) -> Int {
  (if from == @host and to == @holder { given_by(messages, @record) } else { 0 })
    + (if from == @holder and to == @host { released_by(messages, @record) } else { 0 })
}

spec fn Reference.is_among(self, sites: [Site]) -> Bool {
  Int(@holder) < sites.size and Int(@host) < sites.size
}

// A record, or the note that it left, stays as long as another site's reference leads there. The
// only reference that has nothing at its far end is a note whose record hasn't arrived yet.
pub proof fn no_reference_dangles(run: Simulation, record: RecordId, holder: SiteId, host: SiteId) {
  require Int(holder) < run.sites.size, Int(host) < run.sites.size
  require run.sites[Int(holder)].refers_to(record, host)

  claim run.sites[Int(host)].knows(record)
    or has_move(run.sites[Int(holder)].mail_to(host), record)
    or any packet in run.network.in_flight() {
      packet.from == holder and packet.to == host and has_move(packet.contents, record)
    }

  prove discrepancy(run.sites, run.network, Reference { record, holder, host }) == 0
}
