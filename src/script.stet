// Makes the script's changes at their times. A line may have to wait for a record that's on the
// wire, and one that names something which isn't there is a mistake.
part of simulation

// The lines of the script that were made after their own time, and the longest that one waited.
pub data Lateness { lines: Int = 0, longest: Time = 0 }

// How far the script has got, and what it's waiting for.
type Progress {
  next_step: Size = 0,
  awaited: RecordId? = none,  // The whole script is waiting for this record to arrive.
  // Reads that the script has passed, by their positions in it. Each waits for its FROM to arrive.
  waiting_reads: Map<RecordId, List<Size>> = Map(),
  due_reads: List<Size> = [],  // Those whose FROM has just arrived.
}

// A record has come off the wire.
fn Progress.see_arrival(edit self, record: RecordId) {
  if @awaited == record { @awaited = none }
  if @waiting_reads.swap_remove(record) is some(reads) { @due_reads.extend(reads) }
}

// Returns when the script next has something to do, or none if it's held up or has ended.
fn Simulation.next_change(self) -> Time? {
  if not @progress.due_reads.is_empty() { return @now }
  if @progress.awaited is not none { return none }
  max(@now, i128((try @scenario.script.get(@progress.next_step)).time))
}

// The reads whose wait has just ended come before any later line.
fn Simulation.run_script(edit self) {
  if @progress.due_reads.is_empty() { return @run_batch() }
  for at in @progress.due_reads.take().sorted() { @apply(@scenario.script[at]) }
}

// The changes that have the same time are made together, with no collection between them.
fn Simulation.run_batch(edit self) {
  rest = @scenario.script[@progress.next_step..]
  batch = rest[..rest.partition_point(step => step.time == rest[0].time)]
  for step in batch {
    if @obstacle(step.change) is some(record) {
      @progress.awaited = record
      @events.push(:script_waits(record))
      return
    }
  }

  for step in batch {
    if step.change is :read(from, to) and @in_transit(from) is some(record) {
      @progress.waiting_reads.get_or_insert(record, []).push(@progress.next_step)
      @events.push(:read_waits(record, to))
    } else {
      @apply(step)
    }

    @progress.next_step += 1
  }
}

// Returns a record on the wire that the whole script has to wait for, to keep its changes in order.
fn Simulation.obstacle(self, change: Change) -> RecordId? {
  match change {
    :link(from, to) => @in_transit(from) else @in_transit(:record(to))
    :unlink(from, _) => @in_transit(from)
    :rewrite(record, _) => @in_transit(:record(record))
    :read(_, _) | :create(_) | :delay(_, _, _) => none
  }
}

fn Simulation.in_transit(self, source: Source) -> RecordId? {
  if source is :record(record) and @census.whereabouts(record) is :moving { record } else { none }
}

fn Simulation.apply(edit self, step: Step) {
  if @now > step.time {
    @lateness.lines += 1
    @lateness.longest = max(@lateness.longest, @now - step.time)
  }

  match step.change {
    :create(record) => {
      (home, size) = (@scenario.record(record).home, @scenario.record(record).size)
      @site(home).create(record, @settings.bulk_of(size))
      @census.settle(record, home)
      @census.settle_contents(record, home)
      @follow_up(home)
    }
    :link(from, to) => {
      (holder, home) = (@locate(from, step), @locate(:record(to), step))
      if not @site(holder).knows(to) {
        @site(home).export_record(to, holder)

        // The counts disagree until this is done, so it can't go through a method of ours.
        @sites[Int(holder)].import_record(to, home)
        @follow_up(home)
      }

      @site(holder).link(from, to)
      @census.link(from, to)
      @follow_up(holder)
    }
    :unlink(from, to) => {
      holder = @locate_link(from, to, step)
      @site(holder).unlink(from, to)
      @census.unlink(from, to)
      @follow_up(holder)
    }
    :read(from, to) => {
      holder = @locate_link(from, to, step)
      @site(holder).read(Read { from, record: to })
      @follow_up(holder)
    }
    :rewrite(record, size) => @rewrite(record, @locate(:record(record), step), size)
    :delay(one, other, delay) => @network.set_delay(one, other, delay)
  }
}

// Like a link, a rewrite takes effect at once at every site that it concerns, and costs no message.
fn Simulation.rewrite(edit self, record: RecordId, home: SiteId, size: Bytes) {
  @events.push(:rewritten(record, home, size))
  @census.rewrite(record, home)
  remains = @site(home).rewrite(record, @settings.bulk_of(size))
  @follow_up(home)
  match remains {
    none => {}
    some(:requested(fetch)) => @outdate(record, fetch.source)
    some(:left_at(keeper)) => {
      @outdate(record, keeper)
      @site(keeper).discard(record)
      @follow_up(keeper)
    }
  }
}

// Tells this site that the record's contents are old, and each site that they'll reach it from.
fn Simulation.outdate(edit self, record: RecordId, last: SiteId) {
  var site = last
  while @site(site).outdate(record) is some(source) { site = source }
}

// Returns the site that the source is at, or fails if it's a record that doesn't exist now.
fn Simulation.locate(self, source: Source, step: Step) -> SiteId {
  name = @scenario.source_name(source)
  match source {
    :users(site) => site
    :record(record) => match @census.whereabouts(record) {
      :resting(site) => site
      :moving => panic("the script waits for a record that's on the wire")
      :unborn => fail mistake(step, "{name} doesn't exist yet at time {step.time}")
      :reclaimed => fail mistake(step, "{name} was garbage, and is gone by time {@now}")
    }
  }
}

fn Simulation.locate_link(self, from: Source, to: RecordId, step: Step) -> SiteId {
  site = @locate(from, step)
  if @census.has_link(from, to) { return site }
  fail mistake(step, "{@scenario.source_name(from)} has no link to {@scenario.record(to).name}")
}

fn mistake(step: Step, take message: Text) -> Mistake {
  Mistake { position: step.position, message }
}
