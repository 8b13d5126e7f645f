// How a site serves reads and rewrites, and fetches or drops the contents that were left behind.
part of site

// Serves the read, keeps it until the contents come, or sends it on along our reference or note.
pub fn Site.read(edit self, request: Read) {
  // Where a record has left old contents, a read is neither served nor kept.
  claim if (old @depot).is_outdated(request.record)
      and (old @heap).place_of(request.record) is some(:away(_)) {
    @notices == old @notices
  }

  place = @heap.slot(@slot_id(request.record)).place
  is_current = @depot.holds(request.record) and not @depot.is_outdated(request.record)
  if place is :away(exit) and not is_current {
    @send(exit.site, :read(Read { ..request, crossings: request.crossings + 1 }))
  } else if @depot.lacks(request.record) {
    @notices.push(:contents_awaited(request))
    if @depot.wait(request) is some(keeper) { @send(keeper, :request(request.record)) }
  } else {
    @serve(request)
  }
}

fn Site.serve(edit self, request: Read) {
  // The contents are here, by themselves or as part of a record that moves whole.
  proved require @depot.holds(request.record)
    or (@heap.place_of(request.record) is some(:here(_)) and not @depot.lacks(request.record))

  @notices.push(:served(request))
}

fn Site.accept_contents(edit self, record: RecordId) {
  // The reads that waited are served once each, in order, before anything else is done.
  spec served = (old @depot).waiting(record).map(request => Notice.served(request))
  claim @notices == old @notices + served
    or @notices == old @notices + served + [:contents_dropped(record)]

  fetch = @depot.accept(record) else {
    @notices.push(:contents_dropped(record))  // A rewrite here has served the reads that waited.
    return
  }

  for request in fetch.reads { @serve(request) }
  if fetch.order is some(order) { @obey(record, order) }
}

// Carries out the order now, or else once the contents have arrived.
fn Site.obey(edit self, record: RecordId, order: Order) {
  // A site only ships or drops contents that it has, and then has them no longer.
  claim not @depot.holds(record)
  spec had = (old @depot).holds(record)
  claim @notices
    == old @notices + (if had and order is :drop { [:contents_dropped(record)] } else { [] })
  claim every site: SiteId {
    @mail_to(site)
      == (old self).mail_to(site)
        + (if had and order == :ship(site) { [:contents(record)] } else { [] })
  }

  if not @depot.give_up(record, order) { return }
  match order {
    :ship(to) => @send(to, :contents(record))
    :drop => @notices.push(:contents_dropped(record))
  }
}

fn Site.reclaim_contents(edit self, record: RecordId) {
  keeper = @depot.reclaim(record, @id) else return
  if keeper == @id { @obey(record, :drop) } else { @send(keeper, :drop(record)) }
}

// Gives a record that's here new contents, and serves the reads that were waiting for the old ones.
// If the old contents are elsewhere, it returns where, so that the caller can tell that site.
pub fn Site.rewrite(edit self, record: RecordId, bulk: Bulk) -> Remains? {
  // It sends nothing and leaves the heap alone, and serves each waiting read once, in order.
  claim identical(self, Site { ..old self, depot: @depot, notices: @notices })
  claim @notices
    == old @notices + (old @depot).waiting(record).map(request => Notice.served(request))

  if @heap.slot(@slot_id(record)).place is not :here(_) {
    panic("a site only rewrites its own records")
  }

  remains = @depot.rewrite(record, bulk)
  if remains is some(:requested(fetch)) {
    for request in fetch.reads { @serve(request) }
  }

  remains
}

// Keeps new reads from the old contents that are here, or will be. Returns the next site to tell.
pub fn Site.outdate(edit self, record: RecordId) -> SiteId? { @depot.outdate(record) }

// Drops old contents that no other site has requested from us, now or once they've arrived.
pub fn Site.discard(edit self, record: RecordId) { @obey(record, :drop) }
