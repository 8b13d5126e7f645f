// What one site knows of the contents of large records, which move without them.
//
// Such a record carries the name of its keeper: the last site to have requested the contents, or
// else the one where it was created. So each keeper gets just one order, from the next site to
// read the record or the one that reclaims it, and no order has to be forwarded. None of this
// touches a heap, so it keeps no record or note, and calls for no collection.
import ./ids { RecordId, SiteId }
import ./message { Read }

// What a keeper is to do with the contents.
pub type Order = ship(SiteId) | drop

// The reads that wait for contents, in the order they came, and an order that came before those.
pub data Fetch { reads: List<Read>, order: Order? = none }

type Custody =
  | held               // The contents are here, whether or not the record is.
  | requested(Fetch)   // They'll come here, whether or not the record stays.
  | elsewhere(SiteId)  // The record is here, and that site is the keeper.

// A record that moves whole has no entry.
pub type Depot { custody: Map<RecordId, Custody> = Map() }

pub fn Depot.new() -> Depot { Depot {} }
pub fn Depot.holds(self, record: RecordId) -> Bool { @custody.get(record) is some(:held) }

// Returns whether a read that has reached the record here would have to wait.
pub fn Depot.lacks(self, record: RecordId) -> Bool {
  @custody.get(record) is some(:requested(_) | :elsewhere(_))
}

// A large record has been created here.
pub fn Depot.store(edit self, record: RecordId) { @add(record, :held) }

// A record has arrived without its contents.
pub fn Depot.admit(edit self, record: RecordId, keeper: SiteId) { @add(record, :elsewhere(keeper)) }

fn Depot.add(edit self, record: RecordId, take custody: Custody) {
  if @custody.put(record, custody) is not none { panic("a record never comes back to a site") }
}

// A record is leaving this site, `here`. Returns its keeper, or none if it moves whole.
pub fn Depot.depart(edit self, record: RecordId, here: SiteId) -> SiteId? {
  :elsewhere(keeper) = try @custody.get(record) else return here
  @custody.swap_remove(record)
  keeper
}

// A record has been reclaimed at this site, `here`. Contents that are with it go too. Otherwise
// this returns the keeper, who has to be told.
pub fn Depot.reclaim(edit self, record: RecordId, here: SiteId) -> SiteId? {
  if not @holds(record) { return @depart(record, here) }
  @custody.swap_remove(record)
  none
}

// Keeps a read until the contents come. Returns the site to ask for them, unless it's been asked.
pub fn Depot.wait(edit self, request: Read) -> SiteId? {
  edit custody = @custody[request.record]
  if edit custody is :requested(fetch) {
    fetch.reads.push(request)
    return none
  }

  :elsewhere(keeper) = custody else panic("a read only waits for contents that aren't here")
  custody = :requested(Fetch { reads: [request] })
  keeper
}

// Takes in contents that have arrived, and returns what was waiting for them.
pub fn Depot.accept(edit self, record: RecordId) -> Fetch {
  match replace(edit @custody[record], :held) {
    :requested(fetch) => fetch
    :held | :elsewhere(_) => panic("contents only come on request")
  }
}

// Gives up the contents and returns true, or keeps the order if they haven't arrived yet.
pub fn Depot.give_up(edit self, record: RecordId, order: Order) -> Bool {
  if edit @custody[record] is :requested(fetch) {
    if replace(edit fetch.order, order) is not none { panic("a keeper gets one order") }
    return false
  }

  if @custody.swap_remove(record) is not some(:held) { panic("an order goes to the keeper") }
  true
}
