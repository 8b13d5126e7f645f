// What one site knows of the contents of large records, which move without them.
//
// Such a record carries the name of its keeper: the last site to have requested the contents, or
// else the one where it was created. So each keeper gets just one order, from the next site to
// read the record or the one that reclaims it, and no order has to be forwarded. None of this
// touches a heap, so it keeps no record or note, and calls for no collection.
//
// A rewrite makes the record's own site the keeper of new contents. The old ones still go to each
// site that has requested them, for the reads that wait there, and the last of those drops them.
import ./ids { RecordId, SiteId }
import ./message { Load, Read }

// Whether a record's size is over the limit for moving whole.
pub type Bulk = small | large

// What a keeper is to do with the contents.
pub type Order = ship(SiteId) | drop

// What waits for the contents to come from `source`: reads, oldest first, and perhaps an order.
pub data Fetch { source: SiteId, reads: List<Read>, order: Order? = none }

// The old contents of a record that was rewritten while it was away from them.
pub type Remains = left_at(SiteId) | requested(Fetch)

// Contents are outdated once a rewrite at a higher site has replaced them.
type Age = current | outdated

type Custody =
  | held(Age)          // The contents are here, whether or not the record is.
  | elsewhere(SiteId)  // The record is here, and that site is the keeper.

// Contents that we've requested. They'll come here, whether or not the record stays.
type Delivery =
  | awaited(Fetch, Age)
  | unwanted  // We've since rewritten the record ourselves, so nothing waits for them.

// A record that has always moved whole is in neither map.
pub type Depot {
  custody: Map<RecordId, Custody> = Map(),
  deliveries: Map<RecordId, Delivery> = Map(),
}
  // Only unwanted contents can be on their way to a site that has others.
  claim every record: RecordId { not (@awaits(record) and @custody.has(record)) }
  claim every record: RecordId {
    every request in @waiting(record) { request.record == record }
  }
  // No read that waits is lost, repeated or put out of order.
  claim every method except [wait, accept, rewrite] {
    every record: RecordId { @waiting(record) == (old self).waiting(record) }
  }
  // Contents don't appear or vanish. These say for themselves which ones they add or remove.
  claim every method except [store, reclaim, accept, give_up, rewrite] {
    every record: RecordId { @holds(record) == (old self).holds(record) }
  }
  // Old contents never pass for new ones again.
  claim every method {
    every record: RecordId {
      if (old self).is_outdated(record) { @is_outdated(record) or not @knows(record) }
    }
  }

pub spec fn Depot.waiting(self, record: RecordId) -> [Read] {
  if @deliveries.get(record) is some(:awaited(fetch, _)) { fetch.reads } else { [] }
}

spec fn Depot.order(self, record: RecordId) -> Order? {
  if @deliveries.get(record) is some(:awaited(fetch, _)) { fetch.order } else { none }
}

spec fn Depot.only_differs_in(self, before: Depot, record: RecordId) -> Bool {
  every other: RecordId {
    other == record
      or (@custody.get(other) == before.custody.get(other)
        and @deliveries.get(other) == before.deliveries.get(other))
  }
}

pub fn Depot.new() -> Depot { Depot {} }
pub fn Depot.holds(self, record: RecordId) -> Bool { @custody.get(record) is some(:held(_)) }

fn Depot.awaits(self, record: RecordId) -> Bool { @deliveries.get(record) is some(:awaited(_, _)) }

fn Depot.knows(self, record: RecordId) -> Bool { @custody.has(record) or @awaits(record) }

// Returns whether the contents that are here, or are awaited, are old ones.
pub fn Depot.is_outdated(self, record: RecordId) -> Bool {
  @custody.get(record) is some(:held(:outdated))
    or @deliveries.get(record) is some(:awaited(_, :outdated))
}

// Returns whether a read that has reached the record here would have to wait.
pub fn Depot.lacks(self, record: RecordId) -> Bool {
  @awaits(record) or @custody.get(record) is some(:elsewhere(_))
}

// A large record has been created here.
pub fn Depot.store(edit self, record: RecordId) {
  require not @knows(record)
  claim @holds(record) and @only_differs_in(old self, record)

  @custody[record] = :held(:current)
}

// A record has arrived without its contents.
pub fn Depot.admit(edit self, record: RecordId, keeper: SiteId) {
  require not @knows(record)  // A record never comes back to a site.

  @custody[record] = :elsewhere(keeper)
}

// A record is leaving this site, `here`. Returns what goes with it.
pub fn Depot.depart(edit self, record: RecordId, here: SiteId) -> Load {
  match @custody.get(record) {
    some(:elsewhere(keeper)) => {
      @custody.swap_remove(record)
      :bare(keeper)
    }
    some(:held(_)) => :bare(here)
    none => if @awaits(record) { :bare(here) } else { :whole }
  }
}

// A record has been reclaimed at this site, `here`. Contents that are with it go too. Otherwise
// this returns the keeper, who has to be told.
pub fn Depot.reclaim(edit self, record: RecordId, here: SiteId) -> SiteId? {
  claim not @holds(record) and @only_differs_in(old self, record)

  if not @holds(record) {
    return if @depart(record, here) is :bare(keeper) { keeper } else { none }
  }

  @custody.swap_remove(record)
  none
}

// Keeps a read until the contents come. Returns the site to ask for them, unless it's been asked.
pub fn Depot.wait(edit self, request: Read) -> SiteId? {
  claim @waiting(request.record) == (old self).waiting(request.record) + [request]
  claim @only_differs_in(old self, request.record)

  // It asks once, however many reads wait.
  claim (result is none) == (old self).awaits(request.record)
  claim @awaits(request.record)

  if edit @deliveries.get(request.record) is some(:awaited(fetch, _)) {
    fetch.reads.push(request)
    return none
  }

  some(:elsewhere(keeper)) = @custody.swap_remove(request.record) else {
    panic("a read only waits for contents that aren't here")
  }

  @deliveries[request.record] = :awaited(Fetch { source: keeper, reads: [request] }, :current)
  keeper
}

// Takes in contents that have arrived, and returns what was waiting for them. If they're unwanted,
// it doesn't keep them, and returns none.
pub fn Depot.accept(edit self, record: RecordId) -> Fetch? {
  claim (result is not none) == (old self).awaits(record) and @only_differs_in(old self, record)
  claim if result is some(fetch) {
    fetch.reads == (old self).waiting(record)
      and fetch.order == (old self).order(record)
      and @holds(record)
      and not (old self).holds(record)
  } else {
    @holds(record) == (old self).holds(record) and @waiting(record).is_empty()
  }

  delivery = @deliveries.swap_remove(record) else panic("contents only come on request")
  match take delivery {
    :awaited(fetch, age) => {
      @custody[record] = :held(age)
      fetch
    }
    :unwanted => none
  }
}

// Gives up the contents and returns true, or keeps the order if they haven't arrived yet.
pub fn Depot.give_up(edit self, record: RecordId, order: Order) -> Bool {
  claim result == (old self).holds(record) and (result or @order(record) == order)
  claim not @holds(record) and @only_differs_in(old self, record)

  if edit @deliveries.get(record) is some(:awaited(fetch, _)) {
    if replace(edit fetch.order, order) is not none { panic("a keeper gets one order") }
    return false
  }

  if @custody.swap_remove(record) is not some(:held(_)) { panic("an order goes to the keeper") }
  true
}

// The record is here, and has new contents. Returns the old ones, unless they were here too.
pub fn Depot.rewrite(edit self, record: RecordId, bulk: Bulk) -> Remains? {
  claim @holds(record) == (bulk is :large) and not @lacks(record)
  claim @only_differs_in(old self, record)
  claim (result is not none) == (old self).lacks(record)
  claim (old self).waiting(record)
    == if result is some(:requested(fetch)) { fetch.reads } else { [] }

  before = if bulk is :large {
    @custody.put(record, :held(:current))
  } else {
    @custody.swap_remove(record)
  }

  match before {
    some(:held(:current)) => none
    some(:held(:outdated)) => panic("contents are only outdated where their record has left")
    some(:elsewhere(keeper)) => :left_at(keeper)
    none => match replace(edit try @deliveries.get(record), :unwanted) {
      :awaited(fetch, :current) => :requested(fetch)
      :awaited(_, :outdated) => panic("contents are only outdated where their record has left")
      :unwanted => none
    }
  }
}

// The record has been rewritten since it left. If its old contents have yet to come here, this
// returns the site that they'll come from, which has to be told too.
pub fn Depot.outdate(edit self, record: RecordId) -> SiteId? {
  claim @is_outdated(record) or not @knows(record)

  if edit @deliveries.get(record) is some(:awaited(fetch, age)) {
    age = :outdated
    return fetch.source
  }

  edit custody = @custody.get(record) else return none  // They've been shipped on.
  if custody is :elsewhere(_) { panic("the record has left") }
  custody = :held(:outdated)
  none
}
