// Holds whole runs, most of them random, to the rules in NOTES.md.
import random
import ./ids { RecordId, SiteId, Source, Time }
import ./plain { Archive }
import ./plain_contents { Contents }
import ./report { Report }
import ./runs { play, playable, scenario_of }
import ./scenario { Change, Record, Scenario, Step }
import ./scenes {
  carry_scene, hasty_settings, random_lines, rewrite_scene, well_read, well_rewritten, wide_lines,
}
import ./simulation { Event, Period, Settings, View, view_of }
import ./site { Site, has_calls, next_hop, references_given, references_held }

// Follows a run in the plain model, and checks the rules in NOTES.md at each event.
type Referee {
  archive: Archive = Archive {},
  recent: Archive = Archive {},  // This also has the links removed since the last rest.
  sites: Map<RecordId, SiteId> = Map(),  // Where each record is, or is going.
  last_sites: Map<RecordId, SiteId> = Map(),  // The same, and it keeps those that are reclaimed.
  sizes: Map<RecordId, Int> = Map(),
  open_reads: List<(Source, RecordId)> = [],
  open_rewrites: List<(RecordId, Int)> = [],  // The script has made these in this step.
  unreported: List<List<RecordId>> = [],  // Loops that have lost a record.
  shipped_sizes: List<Int> = [],  // Of each move, which is 0 if it leaves the contents behind.
  contents: Contents = Contents {},
  reclaimed_sizes: List<Int> = [],
  // The forwarding notes that stand, and since when nothing has needed each.
  notes: Map<(RecordId, SiteId), Time?> = Map(),
}

fn Referee.see_change(edit self, input: Scenario, settings: Settings, change: Change, view: View) {
  @archive.apply(change)
  if change is :link(_, _) { @recent.apply(change) }
  if change is :create(record) {
    Record { home, size, .. } = input.record(record)
    @sites[record] = home
    @last_sites[record] = home
    @sizes[record] = size
    @contents.see_write(record, home, size, settings.carry, view)
  }

  if change is :read(from, to) { @open_reads.push((from, to)) }
  if change is :rewrite(record, size) { @open_rewrites.push((record, size)) }
}

fn Referee.see_event(edit self, settings: Settings, event: Event, view: View) {
  match event {
    :shipped(record, from, to, load) => {
      expect @sites[record] == from and to > from

      // A record that's still on its way to the site isn't a path inside it.
      used_here = @archive.reached(
        start => start == :users(from),
        each => {
          @sites.get(each) == from and (each == record or view.census.whereabouts(each) != :moving)
        },
      )

      expect not used_here.has(record)

      // It's on a loop, and goes no higher than some record of that loop has gone.
      expect @recent.loop_of(record).any(member => @last_sites[member] >= to)
      @last_sites[record] = to
      @sites[record] = to
      @shipped_sizes.push(if load is :whole { @sizes[record] } else { 0 })
      @notes[(record, from)] = none
    }
    :served(request, site) => {
      // The model of contents says where the others may be served.
      is_old = @contents.find_old(request.record, site) is not none
      if not is_old and not @contents.large.has(request.record) {
        expect @sites[request.record] == site and view.census.whereabouts(request.record) != :moving
      }

      @open_reads.remove(@open_reads.find((request.from, request.record)) else panic("not asked"))
    }
    :rewritten(record, site, size) => {
      expect @open_rewrites.remove(0) == (record, size)
      expect @sites[record] == site and view.census.whereabouts(record) != :moving
      @sizes[record] = size
      @contents.see_write(record, site, size, settings.carry, view)
    }
    :reclaimed(record, site) => {
      expect @sites.swap_remove(record) == site
      expect not @archive.live().has(record)
      @reclaimed_sizes.push(@sizes[record])
      members = @archive.loop_of(record)
      if not members.is_empty() { @unreported.push_unique(members) }
    }
    :loop_gone(members, _) => {
      expect members.all(record => not @sites.has(record))
      @unreported.remove(@unreported.find(members) else panic("not a loop, or reported twice"))
    }
    :note_dropped(record, site) => expect @notes.swap_remove((record, site)) is some(some(_))
    :read_waits(from, _) => expect view.census.whereabouts(from) is :moving
    :script_waits(_) | :contents_shipped(_, _, _) | :contents_awaited(_, _) => {}
    :contents_dropped(_, _) => {}
  }
}

// At rest, no site still takes a record to be on a loop, so the links removed so far stop counting.
fn Referee.see_rest(edit self, view: View) {
  expect not view.sites.any(site => has_calls(site))
  @recent = @archive
}

// The two ends of a reference agree on its count, once what's on the wire is added in.
fn check_counts(view: View) {
  var unexplained = Map<(RecordId, SiteId, SiteId), Int>()  // By record, holder and host.
  for site in view.sites {
    for given in references_given(site) {
      expect given.count > 0
      unexplained.get_or_insert((given.record, given.holder, given.host), 0) += given.count
    }

    for held in references_held(site) {
      expect held.count > 0
      unexplained.get_or_insert((held.record, held.holder, held.host), 0) -= held.count
    }
  }

  for packet in view.packets {
    (from, to) = (packet.from, packet.to)
    expect from != to
    for message in packet.contents {
      match message {
        :grant(record) | :link(_, record, :lent) =>
          unexplained.get_or_insert((record, to, from), 0) -= 1
        :release(record, count) => unexplained.get_or_insert((record, from, to), 0) -= count
        :move(record, _, _) => unexplained.get_or_insert((record, from, to), 0) += 1
        :link(_, _, :known) | :read(_) | :label(_, _, _) | :summons(_, _) | :refer(_, _) => {}
        :ask(_, _) | :request(_) | :contents(_) | :drop(_) => {}
      }
    }
  }

  expect unexplained.filter((_, count) => count != 0).is_empty()
}

// Every reference leads to its record, or to the wire that it's on, whether or not anyone reads it.
fn Referee.check_routes(self, view: View) {
  for site in view.sites {
    for held in references_held(site) {
      var at = held.holder, crossings = 0
      while at != @sites[held.record] {
        expect view.sites[Int(at)].knows(held.record) and crossings < view.sites.size
        at = next_hop(view.sites[Int(at)], held.record) else panic("a record has one home")
        crossings += 1
      }
    }
  }
}

// A note stays while it's needed, and goes at its site's next collection after that.
fn Referee.check_notes(edit self, view: View, now: Time, period: Period) {
  for (record, site), edit idle_since in @notes {
    if is_needed(record, site, view) {
      expect idle_since is none and view.sites[Int(site)].knows(record)
    } else {
      since = idle_since else now
      expect now <= since + period
      idle_since = since
    }
  }
}

// Returns whether another site, or a message on the wire, counts on the host's slot for a record.
fn is_needed(record: RecordId, host: SiteId, view: View) -> Bool {
  is_held = view.sites.any(
    site => references_held(site).any(held => held.record == record and held.host == host)
  )

  is_held or view.packets.any(packet => packet.contents.any(message => match message {
    :read(request) => packet.to == host and request.record == record
    :label(about, _, _) | :release(about, _) | :refer(about, _) =>
      packet.to == host and about == record
    :grant(about) | :link(_, about, :lent) => packet.from == host and about == record
    :link(_, about, :known) => packet.to == host and about == record
    :summons(_, _) | :ask(_, _) | :move(_, _, _) | :request(_) | :contents(_) | :drop(_) => false
  }))
}

// In the end no garbage is left, and no note. A site only knows its own records and what they link
// to, and has the true address of each.
fn Referee.see_end(self, input: Scenario, sites: [Site]) {
  expect Set.of(@sites.keys()) == @archive.live()
  expect @open_reads.is_empty() and @unreported.is_empty() and @notes.is_empty()
  for rank, site in sites {
    expect references_held(site).all(held => held.host == @sites[held.record])
    for index in 0..input.records.size {
      (id, record) = (SiteId(rank), RecordId(index))
      is_linked = @archive.links.any(
        ((from, to)) => to == record and match from {
          :users(owner) => owner == id
          :record(referrer) => @sites.get(referrer) == id
        }
      )

      expect site.knows(record) == (is_linked or @sites.get(record) == id)
    }
  }
}

// The report's totals count the size that a record has, each time that it's shipped or reclaimed.
fn Referee.see_summary(self, summary: Str) {
  for (title, sizes, fetched) in [
    ("shipped  ", @shipped_sizes, @contents.fetched_bytes),
    ("reclaimed", @reclaimed_sizes, 0),
  ] {
    total = (sizes.sum() + fetched).with_noun("byte", "bytes")
    expect summary.contains("{title}  {total} in {sizes.size.with_commas()} ")
  }
}

// Works out when each line of the script is made, and holds the summary to that.
type Timekeeper {
  now: Time = 0,
  waiting: List<Step> = [],  // The reads whose FROM is on the wire.
  owes_reads: Bool = false,  // A record has just arrived, and its reads haven't been made yet.
  waits: List<Time> = [],    // How late each line was.
}

// `steps` are the lines that the script has just got past, and `open_reads` haven't been served,
// and aren't waiting for contents.
fn Timekeeper.see(edit self, now: Time, steps: [Step], open_reads: Size, view: View) {
  // A read is made as soon as its record arrives, and before any later line.
  if @owes_reads { expect now == @now and steps.is_empty() }
  @now = now
  for step in replace(edit @waiting, []) + steps {
    if step.change is :read(:record(from), _) and view.census.whereabouts(from) is :moving {
      @waiting.push(step)
    } else {
      expect now >= step.time
      if now > step.time { @waits.push(now - step.time) }
    }
  }

  on_wire = view.packets.sum(packet => packet.contents.count(message => message is :read(_)))
  expect on_wire + @waiting.size <= open_reads
  @owes_reads = on_wire + @waiting.size < open_reads
}

fn Timekeeper.see_summary(self, summary: Str) {
  longest = @waits.max() else {
    expect not summary.contains("late")
    return
  }

  (lines, ticks) = (@waits.size.with_noun("line", "lines"), Int(longest).with_noun("tick", "ticks"))
  expect summary.ends_with("\nlate       {lines}, by up to {ticks}\n")
}

fn referee_run(input: Scenario, settings: Settings) -> ignorable Referee {
  var referee = Referee {}, timekeeper = Timekeeper {}, steps_seen = 0
  var report = Report(input, false), printed = ""
  end = play(input, settings, run => {
    view = view_of(run)
    steps = input.script[steps_seen..view.steps_done]
    for step in steps { referee.see_change(input, settings, step.change, view) }
    steps_seen = view.steps_done
    referee.contents.see_arrivals(view)
    for event in run.events {
      referee.see_event(settings, event, view)
      referee.contents.see_event(run.now, event, view)
      report.add(run.now, event, edit printed)
    }

    expect referee.open_rewrites.is_empty()
    open_reads = referee.open_reads.size - referee.contents.waiter_count()
    timekeeper.see(run.now, steps, open_reads, view)
    referee.contents.check(view)
    if view.is_at_rest { referee.see_rest(view) }
    check_counts(view)
    referee.check_routes(view)
    referee.check_notes(view, run.now, settings.period)
  })

  expect steps_seen == input.script.size
  referee.see_end(input, view_of(end).sites)
  summary = report.summary(end.now, end.traffic, end.lateness, end.records_apart())
  referee.see_summary(summary)
  timekeeper.see_summary(summary)
  if settings.carry is not none { referee.contents.see_end(summary) }
  referee
}

fn referee_random_run(seed: Int) {
  var rng = random.new(seed)
  lines = random_lines(edit rng)
  settings = hasty_settings(edit rng)
  referee_run(playable(scenario_of(lines), settings), settings)
}

fn referee_wide_run(seed: Int) -> ignorable Size {
  var rng = random.new(seed)
  lines = wide_lines(edit rng)
  settings = if rng.chance(0.6) { Settings {} } else { hasty_settings(edit rng) }
  referee_run(playable(scenario_of(lines), settings), settings).shipped_sizes.size
}

test "every rule holds while users and all the sites act at once" (seed: Int) {
  referee_random_run(seed)
}

test "every rule holds in a fixed set of runs, which is large enough to meet the rarer races" {
  set_time_limit(120s)
  for seed in 0..3000 { referee_random_run(seed) }
}

test "every rule holds in a larger archive that grows, mostly with the defaults" (seed: Int) {
  referee_wide_run(seed)
}

test "every rule holds in a fixed set of larger runs" {
  set_time_limit(120s)
  moves = List.filled_by(300, seed => referee_wide_run(seed))
  expect moves.count(count => count > 0) > 200  // Runs in which nothing moves would test little.
}

fn referee_carry_run(seed: Int) -> ignorable Contents {
  var rng = random.new(seed)
  (lines, settings) = carry_scene(edit rng)
  referee_run(well_read(lines, settings, edit rng), settings).contents
}

test "every rule holds when records leave their contents behind" (seed: Int) {
  referee_carry_run(seed)
}

test "every rule holds in fixed runs with --carry, where some orders come before the contents" {
  set_time_limit(120s)
  runs = List.filled_by(1000, seed => referee_carry_run(seed))
  expect runs.count(run => not run.waits.is_empty()) > 400
  expect runs.count(run => run.early_requests > 0) > 15
  expect runs.count(run => run.early_drops > 0) > 150
}

fn referee_rewrite_run(seed: Int) -> ignorable Contents {
  var rng = random.new(seed)
  (lines, settings) = rewrite_scene(edit rng)
  referee_run(well_rewritten(lines, settings, edit rng), settings).contents
}

test "every rule holds when records are rewritten" (seed: Int) { referee_rewrite_run(seed) }

test "every rule holds in fixed runs with rewrites, some of which find a fetch under way" {
  set_time_limit(120s)
  runs = List.filled_by(1000, seed => referee_rewrite_run(seed))
  expect runs.count(run => run.released_reads > 0) > 150
  expect runs.count(run => run.old_shipments > 0) > 150
  expect runs.count(run => run.old_reads > 0) > 40
}
