// Holds whole runs, most of them random, to the rules in NOTES.md.
import random
import ./ids { RecordId, SiteId, Source, Time }
import ./plain { Archive }
import ./plain_contents { Contents }
import ./report { Report }
import ./runs { change_times, play, playable, printout, scenario_of, timeline }
import ./scenario { Change, Record, Scenario, Step }
import ./scenes {
  bystander_lines, carry_scene, hasty_settings, random_lines, rewrite_scene, well_read,
  well_rewritten, wide_lines, with_growing_delays,
}
import ./simulation { Event, Lateness, Period, Settings, Traffic, View, view_of }
import ./site { Site, has_calls, next_hop, references_given, references_held }

// Follows a run in the plain model, and checks the rules in NOTES.md at each event.
type Referee {
  archive: Archive = Archive {},
  recent: Archive = Archive {},  // This also has the links removed since the last rest.
  sites: Map<RecordId, SiteId> = Map(),  // Where each record is, or is going.
  last_sites: Map<RecordId, SiteId> = Map(),  // The same, and it keeps those that are reclaimed.
  sizes: Map<RecordId, Int> = Map(),
  open_reads: List<(Source, RecordId)> = [],
  open_rewrites: List<(RecordId, Int)> = [],  // The script has made these in this step.
  unreported: List<List<RecordId>> = [],  // Loops that have lost a record.
  shipped_sizes: List<Int> = [],  // Of each move, which is 0 if it leaves the contents behind.
  contents: Contents = Contents {},
  reclaimed_sizes: List<Int> = [],
  // The forwarding notes that stand, and since when nothing has needed each.
  notes: Map<(RecordId, SiteId), Time?> = Map(),
}

fn Referee.see_change(edit self, input: Scenario, settings: Settings, change: Change, view: View) {
  @archive.apply(change)
  if change is :link(_, _) { @recent.apply(change) }
  if change is :create(record) {
    Record { home, size, .. } = input.record(record)
    @sites[record] = home
    @last_sites[record] = home
    @sizes[record] = size
    @contents.see_write(record, home, size, settings.carry, view)
  }

  if change is :read(from, to) { @open_reads.push((from, to)) }
  if change is :rewrite(record, size) { @open_rewrites.push((record, size)) }
}

fn Referee.see_event(edit self, settings: Settings, event: Event, view: View) {
  match event {
    :shipped(record, from, to, load) => {
      expect @sites[record] == from and to > from

      // A record that's still on its way to the site isn't a path inside it.
      used_here = @archive.reached(
        start => start == :users(from),
        each => {
          @sites.get(each) == from and (each == record or view.census.whereabouts(each) != :moving)
        },
      )

      expect not used_here.has(record)

      // It's on a loop, and goes no higher than some record of that loop has gone.
      expect @recent.loop_of(record).any(member => @last_sites[member] >= to)
      @last_sites[record] = to
      @sites[record] = to
      @shipped_sizes.push(if load is :whole { @sizes[record] } else { 0 })
      @notes[(record, from)] = none
    }
    :served(request, site) => {
      // The model of contents says where the others may be served.
      is_old = @contents.find_old(request.record, site) is not none
      if not is_old and not @contents.large.has(request.record) {
        expect @sites[request.record] == site and view.census.whereabouts(request.record) != :moving
      }

      @open_reads.remove(@open_reads.find((request.from, request.record)) else panic("not asked"))
    }
    :rewritten(record, site, size) => {
      expect @open_rewrites.remove(0) == (record, size)
      expect @sites[record] == site and view.census.whereabouts(record) != :moving
      @sizes[record] = size
      @contents.see_write(record, site, size, settings.carry, view)
    }
    :reclaimed(record, site) => {
      expect @sites.swap_remove(record) == site
      expect not @archive.live().has(record)
      @reclaimed_sizes.push(@sizes[record])
      members = @archive.loop_of(record)
      if not members.is_empty() { @unreported.push_unique(members) }
    }
    :loop_gone(members, _) => {
      expect members.all(record => not @sites.has(record))
      @unreported.remove(@unreported.find(members) else panic("not a loop, or reported twice"))
    }
    :note_dropped(record, site) => expect @notes.swap_remove((record, site)) is some(some(_))
    :read_waits(from, _) => expect view.census.whereabouts(from) is :moving
    :script_waits(_) | :contents_shipped(_, _, _) | :contents_awaited(_, _) => {}
    :contents_dropped(_, _) => {}
  }
}

// At rest, no site still takes a record to be on a loop, so the links removed so far stop counting.
fn Referee.see_rest(edit self, view: View) {
  expect not view.sites.any(site => has_calls(site))
  @recent = @archive
}

// The two ends of a reference agree on its count, once what's on the wire is added in.
fn check_counts(view: View) {
  var unexplained = Map<(RecordId, SiteId, SiteId), Int>()  // By record, holder and host.
  for site in view.sites {
    for given in references_given(site) {
      expect given.count > 0
      unexplained.get_or_insert((given.record, given.holder, given.host), 0) += given.count
    }

    for held in references_held(site) {
      expect held.count > 0
      unexplained.get_or_insert((held.record, held.holder, held.host), 0) -= held.count
    }
  }

  for packet in view.packets {
    (from, to) = (packet.from, packet.to)
    expect from != to
    for message in packet.contents {
      match message {
        :grant(record) | :link(_, record, :lent) =>
          unexplained.get_or_insert((record, to, from), 0) -= 1
        :release(record, count) => unexplained.get_or_insert((record, from, to), 0) -= count
        :move(record, _, _) => unexplained.get_or_insert((record, from, to), 0) += 1
        :link(_, _, :known) | :read(_) | :label(_, _, _) | :summons(_, _) | :refer(_, _) => {}
        :ask(_, _) | :request(_) | :contents(_) | :drop(_) => {}
      }
    }
  }

  expect unexplained.filter((_, count) => count != 0).is_empty()
}

// Every reference leads to its record, or to the wire that it's on, whether or not anyone reads it.
fn Referee.check_routes(self, view: View) {
  for site in view.sites {
    for held in references_held(site) {
      var at = held.holder, crossings = 0
      while at != @sites[held.record] {
        expect view.sites[Int(at)].knows(held.record) and crossings < view.sites.size
        at = next_hop(view.sites[Int(at)], held.record) else panic("a record has one home")
        crossings += 1
      }
    }
  }
}

// A note stays while it's needed, and goes at its site's next collection after that.
fn Referee.check_notes(edit self, view: View, now: Time, period: Period) {
  for (record, site), edit idle_since in @notes {
    if is_needed(record, site, view) {
      expect idle_since is none and view.sites[Int(site)].knows(record)
    } else {
      since = idle_since else now
      expect now <= since + period
      idle_since = since
    }
  }
}

// Returns whether another site, or a message on the wire, counts on the host's slot for a record.
fn is_needed(record: RecordId, host: SiteId, view: View) -> Bool {
  is_held = view.sites.any(
    site => references_held(site).any(held => held.record == record and held.host == host)
  )

  is_held or view.packets.any(packet => packet.contents.any(message => match message {
    :read(request) => packet.to == host and request.record == record
    :label(about, _, _) | :release(about, _) | :refer(about, _) =>
      packet.to == host and about == record
    :grant(about) | :link(_, about, :lent) => packet.from == host and about == record
    :link(_, about, :known) => packet.to == host and about == record
    :summons(_, _) | :ask(_, _) | :move(_, _, _) | :request(_) | :contents(_) | :drop(_) => false
  }))
}

// In the end no garbage is left, and no note. A site only knows its own records and what they link
// to, and has the true address of each.
fn Referee.see_end(self, input: Scenario, sites: [Site]) {
  expect Set.of(@sites.keys()) == @archive.live()
  expect @open_reads.is_empty() and @unreported.is_empty() and @notes.is_empty()
  for rank, site in sites {
    expect references_held(site).all(held => held.host == @sites[held.record])
    for index in 0..input.records.size {
      (id, record) = (SiteId(rank), RecordId(index))
      is_linked = @archive.links.any(
        ((from, to)) => to == record and match from {
          :users(owner) => owner == id
          :record(referrer) => @sites.get(referrer) == id
        }
      )

      expect site.knows(record) == (is_linked or @sites.get(record) == id)
    }
  }
}

// The report's totals count the size that a record has, each time that it's shipped or reclaimed.
fn Referee.see_summary(self, summary: Str) {
  for (title, sizes, fetched) in [
    ("shipped  ", @shipped_sizes, @contents.fetched_bytes),
    ("reclaimed", @reclaimed_sizes, 0),
  ] {
    total = (sizes.sum() + fetched).with_noun("byte", "bytes")
    expect summary.contains("{title}  {total} in {sizes.size.with_commas()} ")
  }
}

// Works out when each line of the script is made, and holds the summary to that.
type Timekeeper {
  now: Time = 0,
  waiting: List<Step> = [],  // The reads whose FROM is on the wire.
  owes_reads: Bool = false,  // A record has just arrived, and its reads haven't been made yet.
  waits: List<Time> = [],    // How late each line was.
}

// `steps` are the lines that the script has just got past, and `open_reads` haven't been served,
// and aren't waiting for contents.
fn Timekeeper.see(edit self, now: Time, steps: [Step], open_reads: Size, view: View) {
  // A read is made as soon as its record arrives, and before any later line.
  if @owes_reads { expect now == @now and steps.is_empty() }
  @now = now
  for step in replace(edit @waiting, []) + steps {
    if step.change is :read(:record(from), _) and view.census.whereabouts(from) is :moving {
      @waiting.push(step)
    } else {
      expect now >= step.time
      if now > step.time { @waits.push(now - step.time) }
    }
  }

  on_wire = view.packets.sum(packet => packet.contents.count(message => message is :read(_)))
  expect on_wire + @waiting.size <= open_reads
  @owes_reads = on_wire + @waiting.size < open_reads
}

fn Timekeeper.see_summary(self, summary: Str) {
  longest = @waits.max() else {
    expect not summary.contains("late")
    return
  }

  (lines, ticks) = (@waits.size.with_noun("line", "lines"), Int(longest).with_noun("tick", "ticks"))
  expect summary.ends_with("\nlate       {lines}, by up to {ticks}\n")
}

fn referee_run(input: Scenario, settings: Settings) -> ignorable Referee {
  var referee = Referee {}, timekeeper = Timekeeper {}, steps_seen = 0
  var report = Report(input, false), printed = ""
  end = play(input, settings, run => {
    view = view_of(run)
    steps = input.script[steps_seen..view.steps_done]
    for step in steps { referee.see_change(input, settings, step.change, view) }
    steps_seen = view.steps_done
    referee.contents.see_arrivals(view)
    for event in run.events {
      referee.see_event(settings, event, view)
      referee.contents.see_event(run.now, event, view)
      report.add(run.now, event, edit printed)
    }

    expect referee.open_rewrites.is_empty()
    open_reads = referee.open_reads.size - referee.contents.waiter_count()
    timekeeper.see(run.now, steps, open_reads, view)
    referee.contents.check(view)
    if view.is_at_rest { referee.see_rest(view) }
    check_counts(view)
    referee.check_routes(view)
    referee.check_notes(view, run.now, settings.period)
  })

  expect steps_seen == input.script.size
  referee.see_end(input, view_of(end).sites)
  summary = report.summary(end.now, end.traffic, end.lateness, end.records_apart())
  referee.see_summary(summary)
  timekeeper.see_summary(summary)
  if settings.carry is not none { referee.contents.see_end(summary) }
  referee
}

fn referee_random_run(seed: Int) {
  var rng = random.new(seed)
  lines = random_lines(edit rng)
  settings = hasty_settings(edit rng)
  referee_run(playable(scenario_of(lines), settings), settings)
}

fn referee_wide_run(seed: Int) -> ignorable Size {
  var rng = random.new(seed)
  lines = wide_lines(edit rng)
  settings = if rng.chance(0.6) { Settings {} } else { hasty_settings(edit rng) }
  referee_run(playable(scenario_of(lines), settings), settings).shipped_sizes.size
}

test "every rule holds while users and all the sites act at once" (seed: Int) {
  referee_random_run(seed)
}

test "every rule holds in a fixed set of runs, which is large enough to meet the rarer races" {
  set_time_limit(120s)
  for seed in 0..3000 { referee_random_run(seed) }
}

test "every rule holds in a larger archive that grows, mostly with the defaults" (seed: Int) {
  referee_wide_run(seed)
}

test "every rule holds in a fixed set of larger runs" {
  set_time_limit(120s)
  moves = List.filled_by(300, seed => referee_wide_run(seed))
  expect moves.count(count => count > 0) > 200  // Runs in which nothing moves would test little.
}

// Each extra record makes its site collect when it might have been idle.
test "records that nothing links to make no difference to the others" (seed: Int) {
  var rng = random.new(seed)
  lines = random_lines(edit rng)
  settings = hasty_settings(edit rng)
  idle = playable(scenario_of(lines), settings)

  var busy = copy idle
  for _ in 0..300 {
    change = Change.create(RecordId(busy.records.size))
    busy.script.push(Step { ..idle.script[0], time: rng.below(600), change })
    busy.records.push(Record { name: "extra", home: SiteId(rng.below(idle.sites.size)), size: 1 })
  }

  busy.script.sort_by_int(step => step.time)
  var events = timeline(busy, settings)
  events.retain(
    ((_, event)) => not (event is :reclaimed(id, _) and busy.record(id).name == "extra")
  )
  expect events == timeline(idle, settings)
}

// Returns the lines that --trace prints, apart from the totals and those about the extra records.
fn story(lines: [Text], settings: Settings) -> List<Text> {
  printout(playable(scenario_of(lines), settings), settings).text
    .lines()
    .filter(
      line => line.starts_with(" ") and not line.contains("extra") and not line.contains("quiet")
    )
    .map(line => Text(line))
}

fn check_unlinked(seed: Int) {
  var rng = random.new(seed)
  (lines, settings) = if rng.chance(0.5) {
    (random_lines(edit rng), hasty_settings(edit rng))
  } else {
    (wide_lines(edit rng), if rng.chance(0.5) { Settings {} } else { hasty_settings(edit rng) })
  }

  var busy = copy lines
  input = scenario_of(lines)
  for i in 0..rng.between(1, 30) {
    site = input.sites[rng.below(input.sites.size)]
    times = List.filled_by(2, _ => input.script[rng.below(input.script.size)].time).sorted()
    var extra: List<Text> = ["at {times[0]} record extra{i} {site} 1"]
    if rng.chance(0.5) {
      extra.push("at {times[0]} link {site} extra{i}")
      if rng.chance(0.5) { extra.push("at {times[1]} unlink {site} extra{i}") }
    }

    at = rng.between(1, busy.size)
    for line in reverse extra { busy.insert(at, line) }
  }

  expect story(busy, settings) == story(lines, settings)
}

test "nor do they wherever they're declared, or if their own site's users hold them" (seed: Int) {
  check_unlinked(seed)
}

test "nor do they in a fixed set of runs" {
  set_time_limit(120s)
  for seed in 0..200 { check_unlinked(seed) }
}

test "a delay line that repeats the default makes no difference" (seed: Int) {
  var rng = random.new(seed)
  lines = random_lines(edit rng)
  settings = hasty_settings(edit rng)
  implicit = playable(scenario_of(lines), settings)

  var explicit = copy implicit
  for one in 0..implicit.sites.size {
    for other in 0..one {
      change = Change.delay(SiteId(one), SiteId(other), settings.delay)
      explicit.script.insert(0, Step { ..implicit.script[0], change })
    }
  }

  expect timeline(explicit, settings) == timeline(implicit, settings)
}

test "the delay of a link that nothing crosses changes nothing that's printed" (seed: Int) {
  var rng = random.new(seed)
  lines = wide_lines(edit rng)
  settings = if rng.chance(0.5) { Settings {} } else { hasty_settings(edit rng) }
  input = playable(scenario_of(lines), settings)
  before = printout(input, settings)

  var retimed = copy input
  for edit step in retimed.script {
    if step.change is :delay(one, other, _) and not before.crossed.has((one, other)) {
      step.change = :delay(one, other, rng.below(100_000))
    }
  }

  // The links that are crossed keep the old default, and the rest get a new one.
  for (one, other) in before.crossed {
    retimed.script.insert(0, Step { ..input.script[0], change: :delay(one, other, settings.delay) })
  }

  expect printout(retimed, Settings { ..settings, delay: rng.below(100_000) }).text == before.text
}

// Returns the moves and the loops of the records whose names begin with r, with their times.
fn herding_of(lines: [Text], settings: Settings) -> List<Text> {
  printout(playable(scenario_of(lines), settings), settings).text
    .lines()
    .filter(line => line.contains(" ships r") or line.contains(" loop [r"))
    .map(line => Text(line))
    .sorted()
}

fn check_bystanders(seed: Int) {
  var rng = random.new(seed)
  settings = hasty_settings(edit rng)

  var lines = random_lines(edit rng)
  own_sites = lines[0].words().map(word => Text(word)).split_off(1)
  for at, one in own_sites {
    for other in own_sites[..at] { lines.insert(1, "delay {one} {other} {rng.below(40)}") }
  }

  lines = with_growing_delays(lines, settings.delay)
  outposts = List.filled_by(rng.between(1, 3), i => "outpost{i}")
  var ranked = own_sites + outposts
  rng.shuffle(edit ranked)
  lines[0] = "sites {ranked.join(" ")}"

  record_count = lines.count(line => line.starts_with("record"))
  busy = lines + bystander_lines(ranked, outposts, record_count, edit rng)
  expect herding_of(busy, Settings { ..settings, delay: rng.below(5000) })
    == herding_of(lines, settings)
}

test "no loop depends on a link to a site where nothing leads to it" (seed: Int) {
  check_bystanders(seed)
}

test "nor does one in a fixed set of runs" {
  set_time_limit(120s)
  for seed in 0..1000 { check_bystanders(seed) }
}

// Returns whether any read had to wait.
fn check_readers(seed: Int) -> ignorable Bool {
  var rng = random.new(seed)
  settings = Settings { ..hasty_settings(edit rng), delay: rng.below(60) }
  var lines = with_growing_delays(random_lines(edit rng), settings.delay)

  // Someone follows each link of a record soon after it leaves.
  plain = playable(scenario_of(lines), settings)
  for (time, event) in timeline(plain, settings) {
    :shipped(record, _, _, _) = event else continue
    for step in plain.script {
      if step.change is :link(from, to) and from == :record(record) {
        link = "{plain.record(record).name} {plain.record(to).name}"
        lines.push("at {time + rng.below(20)} read {link}")
      }
    }
  }

  input = playable(scenario_of(lines), settings)
  var unread = copy input
  unread.script.retain(step => step.change is not :read(_, _))
  expect change_times(input, settings) == change_times(unread, settings)
  printout(input, settings).text.contains("  the read ")
}

test "a read never makes another line late" (seed: Int) { check_readers(seed) }

test "nor does one in a fixed set of runs, of which many have a read that waits" {
  set_time_limit(120s)
  expect List.filled_by(1000, seed => check_readers(seed)).count(has_waited => has_waited) > 150
}

fn referee_carry_run(seed: Int) -> ignorable Contents {
  var rng = random.new(seed)
  (lines, settings) = carry_scene(edit rng)
  referee_run(well_read(lines, settings, edit rng), settings).contents
}

test "every rule holds when records leave their contents behind" (seed: Int) {
  referee_carry_run(seed)
}

test "so it does in a fixed set of runs, in some of which an order comes before the contents" {
  set_time_limit(120s)
  runs = List.filled_by(1000, seed => referee_carry_run(seed))
  expect runs.count(run => not run.waits.is_empty()) > 400
  expect runs.count(run => run.early_requests > 0) > 15
  expect runs.count(run => run.early_drops > 0) > 150
}

// What --carry must leave alone, and the totals that it may change.
data Outcome {
  events: List<(Time, Event)> = [],
  line_times: List<(Size, Time)> = [],
  lateness: Lateness = Lateness {},
  other_traffic: Traffic = Traffic {},  // All but reads, and what's charged for contents.
}

// Also returns the bytes shipped.
fn outcome(input: Scenario, settings: Settings) -> (Outcome, Int) {
  var result = Outcome {}, shipped = 0
  var crossings = 0, bare_moves = 0, errands = 0, keepers = Map<RecordId, SiteId>()
  var sizes = input.records.map(record => record.size), left_sizes = Map<(RecordId, SiteId), Int>()
  end = play(
    input,
    settings,
    run => for event in run.events {
      match event {
        :shipped(record, from, to, load) => {
          result.events.push((run.now, :shipped(record, from, to, :whole)))
          if load is :whole {
            shipped += sizes[Int(record)]
          } else {
            bare_moves += 1
            left_sizes[(record, from)] = sizes[Int(record)]
            _ = keepers.get_or_insert(record, from)
          }
        }
        :contents_shipped(record, from, _) => {
          shipped += left_sizes[(record, from)]
          errands += 2  // The request and the shipment.
        }
        :rewritten(record, _, size) => {
          sizes[Int(record)] = size
          keepers.swap_remove(record)
        }
        :contents_dropped(_, _) => {}
        :served(request, _) => crossings += request.crossings
        :contents_awaited(request, site) => keepers[request.record] = site
        else => result.events.push((run.now, event))
      }

      if event is :reclaimed(record, site) and (keepers.get(record) else site) != site {
        errands += 1  // The word to drop the contents.
      }
    },
  )

  Traffic { messages, overhead_bytes } = end.traffic
  result.other_traffic = Traffic {
    messages: messages - crossings - errands,
    overhead_bytes: overhead_bytes - 13 * crossings - 4 * bare_moves - 5 * errands,
  }

  result.line_times = change_times(input, settings)
  result.lateness = end.lateness
  (result, shipped)
}

// Returns whether --carry saved anything.
fn check_carry(seed: Int) -> ignorable Bool {
  var rng = random.new(seed)
  (lines, settings) = carry_scene(edit rng)
  whole = Settings { ..settings, carry: none }
  compare_carry(well_read(with_growing_delays(lines, settings.delay), whole, edit rng), settings)
}

fn compare_carry(input: Scenario, settings: Settings) -> ignorable Bool {
  (expected, most_bytes) = outcome(input, Settings { ..settings, carry: none })
  (actual, bytes) = outcome(input, settings)
  expect actual == expected and bytes <= most_bytes
  bytes < most_bytes
}

test "--carry changes the time of nothing but reads, and ships no more" (seed: Int) {
  check_carry(seed)
}

test "the same holds in a fixed set of runs, in many of which it ships less" {
  set_time_limit(120s)
  expect List.filled_by(1000, seed => check_carry(seed)).count(has_saved => has_saved) > 400
}

fn referee_rewrite_run(seed: Int) -> ignorable Contents {
  var rng = random.new(seed)
  (lines, settings) = rewrite_scene(edit rng)
  referee_run(well_rewritten(lines, settings, edit rng), settings).contents
}

test "every rule holds when records are rewritten" (seed: Int) { referee_rewrite_run(seed) }

test "so it does in a fixed set of runs, in some of which a rewrite finds a fetch under way" {
  set_time_limit(120s)
  runs = List.filled_by(1000, seed => referee_rewrite_run(seed))
  expect runs.count(run => run.released_reads > 0) > 150
  expect runs.count(run => run.old_shipments > 0) > 150
  expect runs.count(run => run.old_reads > 0) > 40
}

// Returns the first rewrite that the script waits for, by its position in the script.
fn first_holdup(input: Scenario, settings: Settings) -> Size? {
  var holdups = List<Size>()
  play(input, settings, run => {
    [:script_waits(record)] = run.events else return
    first = view_of(run).steps_done
    for at in first..input.script.size {
      if input.script[at].time != input.script[first].time { break }
      if input.script[at].change is :rewrite(each, _) and each == record { holdups.push(at) }
    }
  })

  holdups.first()
}

// Returns how many rewrites were made without holding up the script.
fn check_rewrites(seed: Int) -> ignorable Size {
  var rng = random.new(seed)
  (scene, settings) = rewrite_scene(edit rng)
  lines = if settings.carry is none { scene } else { with_growing_delays(scene, settings.delay) }
  var input = well_rewritten(lines, settings, edit rng)
  compare_carry(input, settings)  // Rule 12 holds with rewrites too.

  // Taking a line out changes the times of those that it held up, which may make them mistakes.
  while first_holdup(input, settings) is some(at) {
    _ = input.script.remove(at)
    input = playable(input, settings)
  }

  var unwritten = copy input
  unwritten.script.retain(step => step.change is not :rewrite(_, _))
  ((actual, _), (expected, _)) = (outcome(input, settings), outcome(unwritten, settings))
  expect actual.events == expected.events and actual.other_traffic == expected.other_traffic
  input.script.size - unwritten.script.size
}

test "a rewrite sends nothing, and moves no time unless it waits, with or without --carry" (
  seed: Int,
) {
  check_rewrites(seed)
}

test "nor does one in a fixed set of runs, most of which have some" {
  set_time_limit(120s)
  expect List.filled_by(1000, seed => check_rewrites(seed)).count(count => count > 0) > 500
}
