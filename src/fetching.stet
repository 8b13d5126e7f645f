// How a site serves reads, and fetches or drops the contents that a record has left behind.
part of site

// Serves the read, keeps it until the contents come, or sends it on along our reference or note.
pub fn Site.read(edit self, request: Read) {
  place = @heap.slot(@slot_id(request.record)).place
  if place is :away(exit) and not @depot.holds(request.record) {
    @send(exit.site, :read(Read { ..request, crossings: request.crossings + 1 }))
  } else if @depot.lacks(request.record) {
    @notices.push(:read_waits(request))
    if @depot.wait(request) is some(keeper) { @send(keeper, :request(request.record)) }
  } else {
    @notices.push(:served(request))
  }
}

fn Site.accept_contents(edit self, record: RecordId) {
  fetch = @depot.accept(record)
  for request in fetch.reads { @notices.push(:served(request)) }
  if fetch.order is some(order) { @obey(record, order) }
}

// Carries out the order now, or else once the contents have arrived.
fn Site.obey(edit self, record: RecordId, order: Order) {
  if not @depot.give_up(record, order) { return }
  match order {
    :ship(to) => @send(to, :contents(record))
    :drop => @notices.push(:dropped(record))
  }
}

fn Site.reclaim_contents(edit self, record: RecordId) {
  keeper = @depot.reclaim(record, @id) else return
  if keeper == @id { @obey(record, :drop) } else { @send(keeper, :drop(record)) }
}
