// Plays random scenarios twice, with a difference that the rules in NOTES.md say mustn't matter.
import random
import ./ids { RecordId, SiteId, Time }
import ./runs { change_times, play, playable, printout, scenario_of, timeline }
import ./scenario { Change, Record, Scenario, Step }
import ./scenes {
  bystander_lines, carry_scene, hasty_settings, random_lines, rewrite_scene, well_read,
  well_rewritten, wide_lines, with_growing_delays,
}
import ./simulation { Event, Lateness, Settings, Traffic, view_of }

// ---- Unlinked records (rule 15)

// Each extra record makes its site collect when it might have been idle.
test "records that nothing links to make no difference to the others' events" (seed: Int) {
  var rng = random.new(seed)
  lines = random_lines(edit rng)
  settings = hasty_settings(edit rng)
  idle = playable(scenario_of(lines), settings)

  var busy = copy idle
  for _ in 0..300 {
    change = Change.create(RecordId(busy.records.size))
    busy.script.push(Step { ..idle.script[0], time: rng.below(600), change })
    busy.records.push(Record { name: "extra", home: SiteId(rng.below(idle.sites.size)), size: 1 })
  }

  busy.script.sort_by_int(step => step.time)
  var events = timeline(busy, settings)
  events.retain(
    ((_, event)) => not (event is :reclaimed(id, _) and busy.record(id).name == "extra")
  )
  expect events == timeline(idle, settings)
}

// Returns the lines that --trace prints, apart from the totals and those about the extra records.
fn story(lines: [Text], settings: Settings) -> List<Text> {
  printout(playable(scenario_of(lines), settings), settings).text
    .lines()
    .filter(
      line => line.starts_with(" ") and not line.contains("extra") and not line.contains("quiet")
    )
    .map(line => Text(line))
}

fn check_unlinked(seed: Int) {
  var rng = random.new(seed)
  (lines, settings) = if rng.chance(0.5) {
    (random_lines(edit rng), hasty_settings(edit rng))
  } else {
    (wide_lines(edit rng), if rng.chance(0.5) { Settings {} } else { hasty_settings(edit rng) })
  }

  var busy = copy lines
  input = scenario_of(lines)
  for i in 0..rng.between(1, 30) {
    site = input.sites[rng.below(input.sites.size)]
    times = List.filled_by(2, _ => input.script[rng.below(input.script.size)].time).sorted()
    var extra: List<Text> = ["at {times[0]} record extra{i} {site} 1"]
    if rng.chance(0.5) {
      extra.push("at {times[0]} link {site} extra{i}")
      if rng.chance(0.5) { extra.push("at {times[1]} unlink {site} extra{i}") }
    }

    at = rng.between(1, busy.size)
    for line in reverse extra { busy.insert(at, line) }
  }

  expect story(busy, settings) == story(lines, settings)
}

test "unlinked records change no trace, wherever they're declared or if local users hold them" (
  seed: Int,
) {
  check_unlinked(seed)
}

test "unlinked records change no trace in a fixed set of runs" {
  set_time_limit(120s)
  for seed in 0..200 { check_unlinked(seed) }
}

// ---- Delays that don't count (rule 8)

test "a delay line that repeats the default makes no difference" (seed: Int) {
  var rng = random.new(seed)
  lines = random_lines(edit rng)
  settings = hasty_settings(edit rng)
  implicit = playable(scenario_of(lines), settings)

  var explicit = copy implicit
  for one in 0..implicit.sites.size {
    for other in 0..one {
      change = Change.delay(SiteId(one), SiteId(other), settings.delay)
      explicit.script.insert(0, Step { ..implicit.script[0], change })
    }
  }

  expect timeline(explicit, settings) == timeline(implicit, settings)
}

test "the delay of a link that nothing crosses changes nothing that's printed" (seed: Int) {
  var rng = random.new(seed)
  lines = wide_lines(edit rng)
  settings = if rng.chance(0.5) { Settings {} } else { hasty_settings(edit rng) }
  input = playable(scenario_of(lines), settings)
  before = printout(input, settings)

  var retimed = copy input
  for edit step in retimed.script {
    if step.change is :delay(one, other, _) and not before.crossed.has((one, other)) {
      step.change = :delay(one, other, rng.below(100_000))
    }
  }

  // The links that are crossed keep the old default, and the rest get a new one.
  for (one, other) in before.crossed {
    retimed.script.insert(0, Step { ..input.script[0], change: :delay(one, other, settings.delay) })
  }

  expect printout(retimed, Settings { ..settings, delay: rng.below(100_000) }).text == before.text
}

// Returns the moves and the loops of the records whose names begin with r, with their times.
fn herding_of(lines: [Text], settings: Settings) -> List<Text> {
  printout(playable(scenario_of(lines), settings), settings).text
    .lines()
    .filter(line => line.contains(" ships r") or line.contains(" loop [r"))
    .map(line => Text(line))
    .sorted()
}

fn check_bystanders(seed: Int) {
  var rng = random.new(seed)
  settings = hasty_settings(edit rng)

  var lines = random_lines(edit rng)
  own_sites = lines[0].words().map(word => Text(word)).split_off(1)
  for at, one in own_sites {
    for other in own_sites[..at] { lines.insert(1, "delay {one} {other} {rng.below(40)}") }
  }

  lines = with_growing_delays(lines, settings.delay)
  outposts = List.filled_by(rng.between(1, 3), i => "outpost{i}")
  var ranked = own_sites + outposts
  rng.shuffle(edit ranked)
  lines[0] = "sites {ranked.join(" ")}"

  record_count = lines.count(line => line.starts_with("record"))
  busy = lines + bystander_lines(ranked, outposts, record_count, edit rng)
  expect herding_of(busy, Settings { ..settings, delay: rng.below(5000) })
    == herding_of(lines, settings)
}

test "no loop depends on a link to a site where nothing leads to it" (seed: Int) {
  check_bystanders(seed)
}

test "no loop depends on a link to an outpost in a fixed set of runs" {
  set_time_limit(120s)
  for seed in 0..1000 { check_bystanders(seed) }
}

// ---- Reads (rule 10)

// Returns whether any read had to wait.
fn check_readers(seed: Int) -> ignorable Bool {
  var rng = random.new(seed)
  settings = Settings { ..hasty_settings(edit rng), delay: rng.below(60) }
  var lines = with_growing_delays(random_lines(edit rng), settings.delay)

  // Someone follows each link of a record soon after it leaves.
  plain = playable(scenario_of(lines), settings)
  for (time, event) in timeline(plain, settings) {
    :shipped(record, _, _, _) = event else continue
    for step in plain.script {
      if step.change is :link(from, to) and from == :record(record) {
        link = "{plain.record(record).name} {plain.record(to).name}"
        lines.push("at {time + rng.below(20)} read {link}")
      }
    }
  }

  input = playable(scenario_of(lines), settings)
  var unread = copy input
  unread.script.retain(step => step.change is not :read(_, _))
  expect change_times(input, settings) == change_times(unread, settings)
  printout(input, settings).text.contains("  the read ")
}

test "a read never makes another line late" (seed: Int) { check_readers(seed) }

test "a read makes no line late in a fixed set of runs, of which many have a read that waits" {
  set_time_limit(120s)
  expect List.filled_by(1000, seed => check_readers(seed)).count(has_waited => has_waited) > 150
}

// ---- Leaving contents behind (rule 12)

// What --carry must leave alone, and the totals that it may change.
data Outcome {
  events: List<(Time, Event)> = [],
  line_times: List<(Size, Time)> = [],
  lateness: Lateness = Lateness {},
  other_traffic: Traffic = Traffic {},  // All but reads, and what's charged for contents.
}

// Also returns the bytes shipped.
fn outcome(input: Scenario, settings: Settings) -> (Outcome, Int) {
  var result = Outcome {}, shipped = 0
  var crossings = 0, bare_moves = 0, errands = 0, keepers = Map<RecordId, SiteId>()
  var sizes = input.records.map(record => record.size), left_sizes = Map<(RecordId, SiteId), Int>()
  end = play(
    input,
    settings,
    run => for event in run.events {
      match event {
        :shipped(record, from, to, load) => {
          result.events.push((run.now, :shipped(record, from, to, :whole)))
          if load is :whole {
            shipped += sizes[Int(record)]
          } else {
            bare_moves += 1
            left_sizes[(record, from)] = sizes[Int(record)]
            _ = keepers.get_or_insert(record, from)
          }
        }
        :contents_shipped(record, from, _) => {
          shipped += left_sizes[(record, from)]
          errands += 2  // The request and the shipment.
        }
        :rewritten(record, _, size) => {
          sizes[Int(record)] = size
          keepers.swap_remove(record)
        }
        :contents_dropped(_, _) => {}
        :served(request, _) => crossings += request.crossings
        :contents_awaited(request, site) => keepers[request.record] = site
        else => result.events.push((run.now, event))
      }

      if event is :reclaimed(record, site) and (keepers.get(record) else site) != site {
        errands += 1  // The word to drop the contents.
      }
    },
  )

  Traffic { messages, overhead_bytes } = end.traffic
  result.other_traffic = Traffic {
    messages: messages - crossings - errands,
    overhead_bytes: overhead_bytes - 13 * crossings - 4 * bare_moves - 5 * errands,
  }

  result.line_times = change_times(input, settings)
  result.lateness = end.lateness
  (result, shipped)
}

// Returns whether --carry saved anything.
fn check_carry(seed: Int) -> ignorable Bool {
  var rng = random.new(seed)
  (lines, settings) = carry_scene(edit rng)
  whole = Settings { ..settings, carry: none }
  compare_carry(well_read(with_growing_delays(lines, settings.delay), whole, edit rng), settings)
}

fn compare_carry(input: Scenario, settings: Settings) -> ignorable Bool {
  (expected, most_bytes) = outcome(input, Settings { ..settings, carry: none })
  (actual, bytes) = outcome(input, settings)
  expect actual == expected and bytes <= most_bytes
  bytes < most_bytes
}

test "--carry changes the time of nothing but reads, and ships no more" (seed: Int) {
  check_carry(seed)
}

test "--carry changes only the times of reads in a fixed set of runs, and in many it ships less" {
  set_time_limit(120s)
  expect List.filled_by(1000, seed => check_carry(seed)).count(has_saved => has_saved) > 400
}

// ---- Rewrites (rule 14)

// Returns the first rewrite that the script waits for, by its position in the script.
fn first_holdup(input: Scenario, settings: Settings) -> Size? {
  var holdups = List<Size>()
  play(input, settings, run => {
    [:script_waits(record)] = run.events else return
    first = view_of(run).steps_done
    for at in first..input.script.size {
      if input.script[at].time != input.script[first].time { break }
      if input.script[at].change is :rewrite(each, _) and each == record { holdups.push(at) }
    }
  })

  holdups.first()
}

// Returns how many rewrites were made without holding up the script.
fn check_rewrites(seed: Int) -> ignorable Size {
  var rng = random.new(seed)
  (scene, settings) = rewrite_scene(edit rng)
  lines = if settings.carry is none { scene } else { with_growing_delays(scene, settings.delay) }
  var input = well_rewritten(lines, settings, edit rng)
  compare_carry(input, settings)  // Rule 12 holds with rewrites too.

  // Taking a line out changes the times of those that it held up, which may make them mistakes.
  while first_holdup(input, settings) is some(at) {
    _ = input.script.remove(at)
    input = playable(input, settings)
  }

  var unwritten = copy input
  unwritten.script.retain(step => step.change is not :rewrite(_, _))
  ((actual, _), (expected, _)) = (outcome(input, settings), outcome(unwritten, settings))
  expect actual.events == expected.events and actual.other_traffic == expected.other_traffic
  input.script.size - unwritten.script.size
}

test "a rewrite sends nothing, and moves no time unless it waits, with or without --carry" (
  seed: Int,
) {
  check_rewrites(seed)
}

test "rewrites send nothing and move no time in a fixed set of runs, most of which have some" {
  set_time_limit(120s)
  expect List.filled_by(1000, seed => check_rewrites(seed)).count(count => count > 0) > 500
}
