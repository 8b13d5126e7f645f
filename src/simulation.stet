// Runs the sites, the network and the script on one clock, until nothing is left to do.
import ./census { Census }
import ./depot { Bulk }
import ./ids { Lot, RecordId, SiteId, Source, Ticks, Time, earlier }
import ./label { Hops }
import ./message { Load, Message, Read, given_by, has_move, released_by }
import ./network { Network }
import ./scenario { Bytes, Change, Mistake, Scenario, Step }
import ./site { Beat, Restraint, Site, Sweep }
import ./timers { Timers }

pub type Period = Int where it >= 1

pub data Settings {
  period: Period = 10,   // Sites collect at multiples of this time, if anything has changed.
  delay: Ticks = 5,      // The delay of a link that the scenario doesn't mention.
  horizon: Hops = 16,    // A record is suspect if it's more crossings than this from every user.
  patience: Hops = 8,    // The crossings that a loop waits, in case a higher site is on it too.
  carry: Bytes? = none,  // A record that's larger than this moves without its contents.

  // No option sets this.
  restraint: Restraint = Restraint {},
}

fn Settings.bulk_of(self, size: Bytes) -> Bulk {
  if @carry is some(limit) and size > limit { :large } else { :small }
}

pub type Event =
  | shipped(RecordId, SiteId, SiteId, Load)
  | contents_shipped(RecordId, SiteId, SiteId)
  | note_dropped(RecordId, SiteId)
  | served(Read, SiteId)
  | script_waits(RecordId)
  | read_waits(RecordId, RecordId)  // A read from the first record, which is on the wire.
  | contents_awaited(Read, SiteId)
  | contents_dropped(RecordId, SiteId)  // These didn't go with their record.
  | rewritten(RecordId, SiteId, Bytes)
  | reclaimed(RecordId, SiteId)
  | loop_gone(List<RecordId>, SiteId)

pub data Traffic { messages: Int = 0, overhead_bytes: Int = 0 }

// The lines of the script that were made after their own time, and the longest that one waited.
pub data Lateness { lines: Int = 0, longest: Time = 0 }

pub type Simulation {
  scenario: read Scenario,
  settings: Settings,
  sites: List<Site>,
  network: Network<List<Message>>,
  is_uniform: Bool,  // The script has no delay lines.
  lots: List<Lot>,
  census: Census,
  next_step: Size = 0,
  awaited: RecordId? = none,  // The script is waiting for this record to arrive.
  // Reads that the script has passed, by their positions in it. Each waits for its FROM to arrive.
  waiting_reads: Map<RecordId, List<Size>> = Map(),
  due_reads: List<Size> = [],     // Those whose FROM has just arrived.
  next_collections: List<Time?>,  // By site. An entry in the agenda that differs is out of date.
  agenda: Timers<SiteId> = Timers(),
  pub readonly now: Time = 0,
  pub readonly events: List<Event> = [],  // What happened in the last call of `advance`.
  pub readonly traffic: Traffic = Traffic {},
  pub readonly lateness: Lateness = Lateness {},
}
  // The two ends of every reference agree on its count, once what's on the wire is added in.
  claim every reference: Reference { discrepancy(@sites, @network, reference) == 0 }

// What `holder` has of the slot that `host` keeps for a record.
data Reference { record: RecordId, holder: SiteId, host: SiteId }

// Returns how many the host counts, beyond those that are held or are on their way there or back.
spec fn discrepancy(sites: [Site], network: Network<List<Message>>, reference: Reference) -> Int {
  Reference { record, holder, host } = reference
  if Int(holder) >= sites.size or Int(host) >= sites.size { return 0 }
  sites[Int(host)].credit(record, holder)
    - sites[Int(holder)].debt(record, host)
    - network.in_flight().sum(packet => reference.count_in(packet.from, packet.to, packet.contents))
}

spec fn Reference.count_in(self, from: SiteId, to: SiteId, messages: [Message]) -> Int {
  (if from == @host and to == @holder { given_by(messages, @record) } else { 0 })
    + (if from == @holder and to == @host { released_by(messages, @record) } else { 0 })
}

spec fn Reference.is_among(self, sites: [Site]) -> Bool {
  Int(@holder) < sites.size and Int(@host) < sites.size
}

// A record, or the note that it left, stays as long as another site's reference leads there. The
// only reference that has nothing at its far end is a note whose record hasn't arrived yet.
pub proof fn no_reference_dangles(run: Simulation, record: RecordId, holder: SiteId, host: SiteId) {
  require Int(holder) < run.sites.size, Int(host) < run.sites.size
  require run.sites[Int(holder)].refers_to(record, host)

  claim run.sites[Int(host)].knows(record)
    or has_move(run.sites[Int(holder)].mail_to(host), record)
    or any packet in run.network.in_flight() {
      packet.from == holder and packet.to == host and has_move(packet.contents, record)
    }

  prove discrepancy(run.sites, run.network, Reference { record, holder, host }) == 0
}

pub fn Simulation.new(scenario: Scenario, settings: Settings) -> Simulation {
  Simulation {
    scenario,
    settings,
    sites: List.filled_by(scenario.sites.size, rank => {
      is_highest = rank == scenario.sites.size - 1
      Site(
        SiteId(rank),
        settings.horizon,
        if is_highest { 0 } else { settings.patience },
        settings.restraint,
      )
    }),
    network: Network(settings.delay),
    is_uniform: not scenario.script.any(step => step.change is :delay(_, _, _)),
    lots: scenario.draw_lots(),
    census: Census(scenario.records.size),
    next_collections: List.filled(scenario.sites.size, none),
  }
}

// Does the next thing, or returns false if there's none. At any one time, sites collect first,
// then packets arrive, then the reads that waited for them are made, and then the script makes its
// changes. So nothing that happens now can join a collection that some other change has booked for
// now.
pub fn Simulation.advance(edit self) -> Bool {
  @events.clear()
  arrival = @network.next_arrival()
  change = if @due_reads.is_empty() { @next_change() } else { @now }
  collection = @next_collection()
  @now = earlier(arrival, earlier(change, collection?.0)) else {
    if @census.count_garbage() > 0 { panic("all garbage is reclaimed in the end") }
    if @census.has_stray_contents() { panic("contents that aren't needed go in the end") }
    return false
  }

  if collection is some((time, id)) and time == @now {
    @collect(id)
  } else if arrival == @now {
    @deliver()
  } else if not @due_reads.is_empty() {
    for at in @due_reads.take().sorted() { @apply(@scenario.script[at]) }
  } else {
    @run_script()
  }

  true
}

// Returns the records that are away from their contents, or none if all records move whole.
pub fn Simulation.records_apart(self) -> List<RecordId>? {
  if @settings.carry is none { none } else { @census.records_apart() }
}

fn Simulation.site(self, id: SiteId) -> edit Site { @sites[Int(id)] }

fn Simulation.deliver(edit self) {
  packet = @network.take_next() else panic("a packet is due")
  for done, message in packet.contents {
    // The counts are only out by the messages that are left in the packet.
    invariant every reference: Reference {
      if reference.is_among(@sites) {
        discrepancy(@sites, @network, reference)
          == reference.count_in(packet.from, packet.to, packet.contents[done..])
      }
    }

    if message is :move(record, :whole, _) | :contents(record) {
      @census.settle_contents(record, packet.to)
    }

    if message is :move(record, _, _) {
      @census.settle(record, packet.to)
      if @awaited == record { @awaited = none }
      if @waiting_reads.swap_remove(record) is some(reads) { @due_reads.extend(reads) }
    }

    @sites[Int(packet.to)].receive(packet.from, message)
  }

  @follow_up(packet.to)
}

fn Simulation.next_collection(edit self) -> (Time, SiteId)? {
  @agenda.next(id => @next_collections[Int(id)])
}

fn Simulation.collect(edit self, id: SiteId) {
  @next_collections[Int(id)] = none

  beat = Beat {
    now: @now,
    period: @settings.period,
    network: @network,
    lots: @lots,
    is_uniform: @is_uniform,
  }

  Sweep { reclaimed: records, dropped_notes } = @sites[Int(id)].collect(beat)
  for record in dropped_notes { @events.push(:note_dropped(record, id)) }
  if not records.is_empty() {
    for record in records { @events.push(:reclaimed(record, id)) }
    for members in take @census.reclaim(id, records) { @events.push(:loop_gone(members, id)) }
  }

  @follow_up(id)
}

// Sends what the site has to say, and schedules its next collection if it needs one.
fn Simulation.follow_up(edit self, id: SiteId) {
  for notice in @site(id).take_notices() {
    match notice {
      :served(request) => {
        if not @census.has_contents(request.record, id) { panic("a read finds its contents") }
        @events.push(:served(request, id))
      }
      :contents_awaited(request) => @events.push(:contents_awaited(request, id))
      :contents_dropped(record) => {
        @census.drop_contents(record, id)
        @events.push(:contents_dropped(record, id))
      }
    }
  }

  spec sender = @sites[Int(id)]
  mail = @site(id).take_outbox().into_list()
  spec all_mail = mail
  for done, (to, messages) in take mail {
    // The counts are only out by the mail that's left the outbox, and isn't on the wire yet.
    invariant every reference: Reference {
      if reference.is_among(@sites) {
        spec other = if id == reference.host { reference.holder } else { reference.host }
        discrepancy(@sites, @network, reference)
          == if any i in done..all_mail.size { all_mail[i].0 == other } {
            reference.count_in(id, other, sender.mail_to(other))
          } else {
            0
          }
      }
    }

    @traffic.messages += messages.size
    for message in messages {
      @traffic.overhead_bytes += message.overhead()
      if message is :move(record, :whole, _) | :contents(record) {
        @census.ship_contents(record, id, to)
      }

      if message is :contents(record) { @events.push(:contents_shipped(record, id, to)) }
      if message is :move(record, load, _) {
        @census.depart(record, id)
        @events.push(:shipped(record, id, to, load))
      }
    }

    @network.send(@now, id, to, messages)
  }

  ready = @site(id).next_work(@now) else return
  due = collection_time(@now, ready, @settings.period)
  if @next_collections[Int(id)] is some(planned) and planned <= due { return }
  @next_collections[Int(id)] = due
  @agenda.set(due, id)
}

// Returns the first collection that's still to come, and isn't before the work is ready.
fn collection_time(now: Time, ready: Time, period: Period) -> Time {
  (max(now, ready - 1) / period + 1) * period
}

fn Simulation.next_change(self) -> Time? {
  if @awaited is not none { return none }
  max(@now, i128((try @scenario.script.get(@next_step)).time))
}

// The changes that have the same time are made together, with no collection between them.
fn Simulation.run_script(edit self) {
  rest = @scenario.script[@next_step..]
  batch = rest[..rest.partition_point(step => step.time == rest[0].time)]
  for step in batch {
    if @obstacle(step.change) is some(record) {
      @awaited = record
      @events.push(:script_waits(record))
      return
    }
  }

  for step in batch {
    if step.change is :read(from, to) and @in_transit(from) is some(record) {
      @waiting_reads.get_or_insert(record, []).push(@next_step)
      @events.push(:read_waits(record, to))
    } else {
      @apply(step)
    }

    @next_step += 1
  }
}

// Returns a record on the wire that the whole script has to wait for, to keep its changes in order.
fn Simulation.obstacle(self, change: Change) -> RecordId? {
  match change {
    :link(from, to) => @in_transit(from) else @in_transit(:record(to))
    :unlink(from, _) => @in_transit(from)
    :rewrite(record, _) => @in_transit(:record(record))
    :read(_, _) | :create(_) | :delay(_, _, _) => none
  }
}

fn Simulation.in_transit(self, source: Source) -> RecordId? {
  if source is :record(record) and @census.whereabouts(record) is :moving { record } else { none }
}

fn Simulation.apply(edit self, step: Step) {
  if @now > step.time {
    @lateness.lines += 1
    @lateness.longest = max(@lateness.longest, @now - step.time)
  }

  match step.change {
    :create(record) => {
      (home, size) = (@scenario.record(record).home, @scenario.record(record).size)
      @site(home).create(record, @settings.bulk_of(size))
      @census.settle(record, home)
      @census.settle_contents(record, home)
      @follow_up(home)
    }
    :link(from, to) => {
      (holder, home) = (@locate(from, step), @locate(:record(to), step))
      if not @site(holder).knows(to) {
        @site(home).export_record(to, holder)

        // The counts disagree until this is done, so it can't go through a method of ours.
        @sites[Int(holder)].import_record(to, home)
        @follow_up(home)
      }

      @site(holder).link(from, to)
      @census.link(from, to)
      @follow_up(holder)
    }
    :unlink(from, to) => {
      holder = @locate_link(from, to, step)
      @site(holder).unlink(from, to)
      @census.unlink(from, to)
      @follow_up(holder)
    }
    :read(from, to) => {
      holder = @locate_link(from, to, step)
      @site(holder).read(Read { from, record: to })
      @follow_up(holder)
    }
    :rewrite(record, size) => @rewrite(record, @locate(:record(record), step), size)
    :delay(one, other, delay) => @network.set_delay(one, other, delay)
  }
}

// Like a link, a rewrite takes effect at once at every site that it concerns, and costs no message.
fn Simulation.rewrite(edit self, record: RecordId, home: SiteId, size: Bytes) {
  @events.push(:rewritten(record, home, size))
  @census.rewrite(record, home)
  remains = @site(home).rewrite(record, @settings.bulk_of(size))
  @follow_up(home)
  match remains {
    none => {}
    some(:requested(fetch)) => @outdate(record, fetch.source)
    some(:left_at(keeper)) => {
      @outdate(record, keeper)
      @site(keeper).discard(record)
      @follow_up(keeper)
    }
  }
}

// Tells this site that the record's contents are old, and each site that they'll reach it from.
fn Simulation.outdate(edit self, record: RecordId, last: SiteId) {
  var site = last
  while @site(site).outdate(record) is some(source) { site = source }
}

// Returns the site that the source is at, or fails if it's a record that doesn't exist now.
fn Simulation.locate(self, source: Source, step: Step) -> SiteId {
  name = @scenario.source_name(source)
  match source {
    :users(site) => site
    :record(record) => match @census.whereabouts(record) {
      :resting(site) => site
      :moving => panic("the script waits for a record that's on the wire")
      :unborn => fail mistake(step, "{name} doesn't exist yet at time {step.time}")
      :reclaimed => fail mistake(step, "{name} was garbage, and is gone by time {@now}")
    }
  }
}

fn Simulation.locate_link(self, from: Source, to: RecordId, step: Step) -> SiteId {
  site = @locate(from, step)
  if @census.has_link(from, to) { return site }
  fail mistake(step, "{@scenario.source_name(from)} has no link to {@scenario.record(to).name}")
}

fn mistake(step: Step, take message: Text) -> Mistake {
  Mistake { position: step.position, message }
}
