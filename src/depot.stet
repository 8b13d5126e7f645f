// What one site knows of the contents of large records, which move without them.
//
// Such a record carries the name of its keeper: the last site to have requested the contents, or
// else the one where it was created. So each keeper gets just one order, from the next site to
// read the record or the one that reclaims it, and no order has to be forwarded. None of this
// touches a heap, so it keeps no record or note, and calls for no collection.
//
// A rewrite makes the record's own site the keeper of new contents. The old ones still go to each
// site that has requested them, for the reads that wait there, and the last of those drops them.
import ./ids { RecordId, SiteId }
import ./message { Load, Read }

// Whether a record's size is over the limit for moving whole.
pub type Bulk = small | large

// What a keeper is to do with the contents.
pub type Order = ship(SiteId) | drop

// What waits for the contents to come from `source`: reads, oldest first, and perhaps an order.
pub data Fetch { source: SiteId, reads: List<Read>, order: Order? = none }

// The old contents of a record that was rewritten while it was away from them.
pub type Remains = left_at(SiteId) | requested(Fetch)

type Custody =
  | held               // The contents are here, whether or not the record is.
  | requested(Fetch)   // They'll come here, whether or not the record stays.
  | elsewhere(SiteId)  // The record is here, and that site is the keeper.

// A record that moves whole has no entry.
pub type Depot {
  custody: Map<RecordId, Custody> = Map(),
  outdated: Set<RecordId> = Set(),  // The custody is of old contents, and the record has left.
  unwanted: Set<RecordId> = Set(),  // Old contents will come, but the custody isn't of those.
}
  claim every record: RecordId {
    every request in @waiting(record) { request.record == record }
  }
  // No read that waits is lost, repeated or put out of order.
  claim every method except [wait, accept, rewrite] {
    every record: RecordId { @waiting(record) == (old self).waiting(record) }
  }
  // Contents don't appear or vanish. These say for themselves which ones they add or remove.
  claim every method except [store, reclaim, accept, give_up, rewrite] {
    every record: RecordId { @holds(record) == (old self).holds(record) }
  }
  // Old contents never pass for new ones again.
  claim every method {
    every record in old @outdated { @is_outdated(record) or not @custody.has(record) }
  }

pub spec fn Depot.waiting(self, record: RecordId) -> [Read] {
  if @custody.get(record) is some(:requested(fetch)) { fetch.reads } else { [] }
}

spec fn Depot.order(self, record: RecordId) -> Order? {
  if @custody.get(record) is some(:requested(fetch)) { fetch.order } else { none }
}

spec fn Depot.only_differs_in(self, before: Depot, record: RecordId) -> Bool {
  every other: RecordId {
    other == record or @custody.get(other) == before.custody.get(other)
  }
}

pub fn Depot.new() -> Depot { Depot {} }
pub fn Depot.holds(self, record: RecordId) -> Bool { @custody.get(record) is some(:held) }
pub fn Depot.is_outdated(self, record: RecordId) -> Bool { @outdated.has(record) }

// Returns whether a read that has reached the record here would have to wait.
pub fn Depot.lacks(self, record: RecordId) -> Bool {
  @custody.get(record) is some(:requested(_) | :elsewhere(_))
}

// A large record has been created here.
pub fn Depot.store(edit self, record: RecordId) {
  require not @custody.has(record)
  claim @holds(record) and @only_differs_in(old self, record)

  @custody[record] = :held
}

// A record has arrived without its contents.
pub fn Depot.admit(edit self, record: RecordId, keeper: SiteId) {
  require not @custody.has(record)  // A record never comes back to a site.

  @custody[record] = :elsewhere(keeper)
}

// A record is leaving this site, `here`. Returns what goes with it.
pub fn Depot.depart(edit self, record: RecordId, here: SiteId) -> Load {
  custody = @custody.get(record) else return :whole
  :elsewhere(keeper) = custody else return :bare(here)
  @custody.swap_remove(record)
  :bare(keeper)
}

// A record has been reclaimed at this site, `here`. Contents that are with it go too. Otherwise
// this returns the keeper, who has to be told.
pub fn Depot.reclaim(edit self, record: RecordId, here: SiteId) -> SiteId? {
  claim not @holds(record) and @only_differs_in(old self, record)

  if not @holds(record) {
    return if @depart(record, here) is :bare(keeper) { keeper } else { none }
  }

  @custody.swap_remove(record)
  none
}

// Keeps a read until the contents come. Returns the site to ask for them, unless it's been asked.
pub fn Depot.wait(edit self, request: Read) -> SiteId? {
  claim @waiting(request.record) == (old self).waiting(request.record) + [request]
  claim @only_differs_in(old self, request.record)

  // It asks once, however many reads wait.
  claim (result is none) == ((old @custody).get(request.record) is some(:requested(_)))
  claim @custody.get(request.record) is some(:requested(_))

  edit custody = @custody[request.record]
  if edit custody is :requested(fetch) {
    fetch.reads.push(request)
    return none
  }

  :elsewhere(keeper) = custody else panic("a read only waits for contents that aren't here")
  custody = :requested(Fetch { source: keeper, reads: [request] })
  keeper
}

// Takes in contents that have arrived, and returns what was waiting for them.
pub fn Depot.accept(edit self, record: RecordId) -> Fetch {
  claim result.reads == (old self).waiting(record) and result.order == (old self).order(record)
  claim @holds(record) and not (old self).holds(record) and @only_differs_in(old self, record)

  match replace(edit @custody[record], :held) {
    :requested(fetch) => fetch
    :held | :elsewhere(_) => panic("contents only come on request")
  }
}

// Gives up the contents and returns true, or keeps the order if they haven't arrived yet.
pub fn Depot.give_up(edit self, record: RecordId, order: Order) -> Bool {
  claim result == (old self).holds(record) and (result or @order(record) == order)
  claim not @holds(record) and @only_differs_in(old self, record)

  if edit @custody[record] is :requested(fetch) {
    if replace(edit fetch.order, order) is not none { panic("a keeper gets one order") }
    return false
  }

  if @custody.swap_remove(record) is not some(:held) { panic("an order goes to the keeper") }
  @outdated.swap_remove(record)
  true
}

// The record is here, and has new contents. Returns the old ones, unless they were here too.
pub fn Depot.rewrite(edit self, record: RecordId, bulk: Bulk) -> Remains? {
  claim @holds(record) == (bulk is :large) and not @lacks(record)
  claim @only_differs_in(old self, record)
  claim (result is not none) == (old self).lacks(record)
  claim (old self).waiting(record)
    == if result is some(:requested(fetch)) { fetch.reads } else { [] }

  before = @custody.swap_remove(record)
  if bulk is :large { @custody[record] = :held }
  match take try before {
    :held => none
    :elsewhere(keeper) => :left_at(keeper)
    :requested(fetch) => {
      @unwanted.add(record)
      :requested(fetch)
    }
  }
}

// The record has been rewritten since it left. If its old contents have yet to come here, this
// returns the site that they'll come from, which has to be told too.
pub fn Depot.outdate(edit self, record: RecordId) -> SiteId? {
  claim @is_outdated(record) or not @custody.has(record)

  if not @custody.has(record) { return none }  // They've been shipped on.
  @outdated.add(record)
  if @custody[record] is :requested(fetch) { fetch.source } else { none }
}

// Contents have arrived. Returns whether they're old ones that nothing waits for any more.
pub fn Depot.refuse(edit self, record: RecordId) -> Bool { @unwanted.swap_remove(record) }
