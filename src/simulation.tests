import random
import ./network { Packet, packets_on }
import ./runs { play, timeline }
import ./scenario { parse }
import ./scenes { Shape, growing_archive }

// What the referee sees of a run, between two of its steps.
pub data View {
  steps_done: Size,
  is_at_rest: Bool,  // No packet is on the wire, and no site has a collection to come.
  sites: [Site],
  packets: [Packet<List<Message>>],
  census: read Census,
}

pub fn view_of(run: Simulation) -> View {
  View {
    steps_done: run.progress.next_step,
    is_at_rest: run.network.next_arrival() is none and run.agenda.booked.all(at => at is none),
    sites: run.sites,
    packets: packets_on(run.network),
    census: run.census,
  }
}

// Runs a scenario, and returns a line for each event.
fn history(text: Str, settings: Settings = Settings {}) -> List<Text> {
  input = parse("sites low mid high\n" + text.replace("; ", "\n"))
  timeline(input, settings).map(((time, event)) => "{time} {describe(input, event)}")
}

fn describe(input: Scenario, event: Event) -> Text {
  match event {
    :shipped(record, _, to, :whole) => "ship {input.record(record).name} {input.site_name(to)}"
    :shipped(record, _, to, :bare(_)) => "bare {input.record(record).name} {input.site_name(to)}"
    :contents_shipped(record, _, to) => "fetch {input.record(record).name} {input.site_name(to)}"
    :contents_awaited(request, site) =>
      "await {input.record(request.record).name} {input.site_name(site)}"
    :contents_dropped(record, site) => "discard {input.record(record).name} {input.site_name(site)}"
    :note_dropped(record, site) => "drop {input.record(record).name} {input.site_name(site)}"
    :served(request, site) =>
      "read {input.record(request.record).name} {input.site_name(site)} {request.crossings}"
    :script_waits(record) => "wait {input.record(record).name}"
    :read_waits(from, _) => "defer {input.record(from).name}"
    :rewritten(record, site, _) => "write {input.record(record).name} {input.site_name(site)}"
    :reclaimed(record, site) => "free {input.record(record).name} {input.site_name(site)}"
    :loop_gone(members, _) => "loop {members.map(each => input.record(each).name).join(" ")}"
  }
}

fn complaint(text: Str) -> Text {
  _ = history(text) catch e { return "{e.position.line}: {e.message}" }
  "accepted"
}

test "a dead chain unravels from site to site, after each link's delay" {
  expect history("""
    record a high 1; record b low 1; record c mid 1
    link high a; link a b; link b c; delay low high 42
    at 100 unlink high a
    """)
    == ["110 free a high", "160 free b low", "170 free c mid"]
}

test "a loop inside one site goes in one collection" {
  expect history("record a low 1; record b low 1; link a b; link b a")
    == ["10 free a low", "10 free b low", "10 loop a b"]
}

test "users at another site keep a record" {
  expect history("record a low 1; link high a; at 500 unlink high a") == ["520 free a low"]
}

test "a reference that's made again while its release is on the wire keeps the record" {
  expect history("""
    record a low 1; link high a; delay low high 100
    at 10 unlink high a; at 50 link high a
    """)
    .is_empty()
}

test "the script can only change what exists" {
  expect complaint("record a low 1; at 50 link low a") == "3: a was garbage, and is gone by time 50"
  expect complaint("at 9 record a low 1; at 5 link low a") == "3: a doesn't exist yet at time 5"
  expect complaint("at 9 record a low 1; at 5 rewrite a 2") == "3: a doesn't exist yet at time 5"
  expect complaint("record a low 1; link low a; unlink mid a") == "4: mid has no link to a"
  expect complaint("record a low 1; read a a") == "3: a has no link to a"
}

test "the largest times don't overflow the clock" {
  top = Int.max_value()
  expect history("record a low 1; link high a; at {top} unlink high a", Settings {
    period: top,
    delay: top,
  }) == ["{i128(top) * 4} free a low"]
}

const ring = "record a low 1; record b mid 1; record c high 1; link a b; link b c; link c a"

// The events of the given kinds, without their times.
fn only(kinds: [Str], lines: [Text]) -> List<Text> {
  lines.map(line => Text(line.cut(' ').1 else "")).filter(line => kinds.has(line.cut(' ').0))
}

test "a dead loop goes straight to its highest site, and disappears once the notes are gone" {
  expect only(["ship", "drop", "loop"], history(ring))
    == ["ship a high", "ship b high", "drop a low", "drop b mid", "loop a b c"]
}

test "what hangs off a loop, or leads into it, isn't shipped" {
  lines = history("{ring}; record head low 1; link head c; record tail low 1; link c tail")
  expect only(["ship"], lines) == ["ship a high", "ship b high"]
  expect only(["free"], lines).size == 5
}

test "a live loop within the horizon stays put" { expect history("{ring}; link low a").is_empty() }

test "beyond the horizon, a live loop moves once, and a live chain not at all" {
  near_sighted = Settings { horizon: 0 }
  chain = "record x high 1; record y low 1; record z high 1; link low x; link x y; link y z"
  expect history(chain, near_sighted).is_empty()
  expect only(["ship", "free"], history("{chain}; link z y", near_sighted)) == ["ship y high"]
}

test "a loop isn't sent to a higher site that only used to refer to it" {
  expect only(
    ["ship", "loop"],
    history(
      """
        record a low 1; record b mid 1; link a b; link b a
        record x low 1; record y high 1; link x y; link y x; link y a
        """,
      Settings { horizon: 1 },
    ),
  ) == ["ship x high", "loop x y", "ship a mid", "loop a b"]
}

// Left alone, x leaves for mid at time 320.
const pair = "record x low 1000; record y mid 1; link x y; link y x"

test "a loop disappears at the same time, however busy its sites are with other records" {
  var busy = Text(pair)
  for time in 5..600 by 10 {
    busy.add("; at {time} record l{time} low 1; at {time} record m{time} mid 1")
  }

  settings = Settings { delay: each(5, 10) }
  expect history(busy, settings).filter(line => line.contains(" x"))
    == history(pair, settings).filter(line => line.contains(" x"))
}

test "a loop disappears at the same time, wherever an unlinked record is declared" {
  var lines: List<Text> = ["record x high 100", "record y low 100", "record z mid 100"]
  links = "link x y; link y z; link z x; link x z"
  alone = history("{lines.join("; ")}; {links}")
  lines.insert(each(0..=3), each("record other low 1", "record other low 1; link low other"))
  expect history("{lines.join("; ")}; {links}").filter(line => not line.contains("other")) == alone
}

test "a link with the default delay makes no difference, whether or not it's been used" {
  scene = "{pair}; delay low mid 1"
  extra = each("delay mid high 500", "record z high 1; link mid z")
  settings = Settings { delay: 500 }
  expect history("{scene}; {extra}", settings) == history(scene, settings)
}

test "a loop goes by the delay that its link has now, and not the one that its probe met" {
  expect history("{pair}; delay low mid 200").has("5470 ship x mid")
  expect history("{pair}; delay low mid 200; at 3500 delay low mid 5").has("3720 ship x mid")
}

test "a loop doesn't wait for a link that only led to its referrer before the loop was there" {
  scene = """
    record door low 1; record hub mid 1; link door hub; link mid door
    record far high 1; link low far; link far door; at 10000 unlink mid door
    at 20000 link mid door; at 20000 unlink far door
    at 30000 record x low 1; at 30000 record y mid 1; at 30000 link x y; at 30000 link y x
    at 30000 link hub x; at 31000 unlink mid door
    """
  slow = history("{scene}; delay low high 1000")
  expect only(["loop"], slow) == ["loop x y"] and slow.last() == history(scene).last()
}

test "a record that's created at the time of a collection lasts until the next" {
  earlier_line = each("", "at 95 record other low 1")
  expect complaint("{earlier_line}; at 100 record a low 1; at 105 link low a") == "accepted"
}

test "a record stays if its own site removes the link that put it on a loop" {
  expect history(pair).has("320 ship x mid")
  expect history("{pair}; at 310 link high y; at 310 unlink x y").is_empty()
}

test "records that led round a loop by a removed link stay, even on a loop of their own" {
  scene = """
    record w low 1; record x low 1; record y mid 1; link y w; link w x; link x w; link x y
    at 310 link high y; at 310 unlink x y
    """
  expect history(scene).is_empty()
}

test "a record that still has a way round its loop leaves on time" {
  expect history("{pair}; link x y; at 310 unlink x y") == history(pair)
}

test "a link that another site removes counts toward a loop only while the news is on its way" {
  cut_at = each(100, 200, 300, 319)
  lines = history("{pair}; at {cut_at} unlink y x; at {cut_at} link high y")
  expect only(["ship"], lines) == if cut_at == 319 { ["ship x mid"] } else { [] }
}

// With a horizon of 0, this loop is suspect although mid's users hold it. So a leaves low at time
// 50, and reaches high at 55.
const live_loop = "record a low 1; record b high 1; link a b; link b a; link mid a"

test "a read finds its record before, during and after a move" {
  lines = history(
    "{live_loop}; at 40 read mid a; at 47 read mid a; at 58 read mid a; at 80 read mid a",
    Settings { horizon: 0 },
  )

  expect lines == [
    "45 read a low 1", "50 ship a high", "57 read a high 2", "68 read a high 2", "70 drop a low",
    "85 read a high 1",
  ]
}

test "a note waits for a read on a slow link" {
  lines = history(
    "{live_loop}; at 45 delay low mid 1000; at 45 read mid a; at 46 delay low mid 1",
    Settings { horizon: 0 },
  )

  expect lines == ["50 ship a high", "1050 drop a low", "1050 read a high 2"]
}

test "a note goes although its own site still links to the record" {
  scene = """
    record door mid 1; record x mid 1; record y high 1
    link low door; link door x; link x y; link y x; at 200 read door x
    """
  expect history(scene, Settings { horizon: 0 })
    == ["50 ship x high", "70 drop x mid", "205 read x high 1"]
}

test "a change to a record on the wire waits for it, and so does the rest of the script" {
  lines = history("{live_loop}; at 51 unlink a b; at 52 read mid a", Settings { horizon: 0 })
  expect lines
    == ["50 ship a high", "51 wait a", "65 read a high 2", "70 drop a low", "70 free b high"]
}

// With a horizon of 0, a leaves low and m leaves mid at time 50, and both reach high at 55.
const live_loops = "{live_loop}; record m mid 1; record n high 1; link m n; link n m; link low m"

test "waiting reads are made in the script's order, whichever record's packet comes first" {
  (first, second) = each(("a b", "m n"), ("m n", "a b"))
  script = "at 51 read {first}; at 52 read {second}; at 53 read {first}; at 55 read n m"
  lines = history("{live_loops}; {script}", Settings { horizon: 0 })
  expect lines.filter(line => line.contains("read"))
    == [first, second, first, "n m"].map(link => "55 read {link[2..]} high 0")
}

test "a waiting read doesn't hold up a line with the same time" {
  script = "at 51 read a b; at 51 link high n; at 51 read high n"
  expect history("{live_loops}; {script}", Settings { horizon: 0 })[2..5]
    == ["51 defer a", "51 read n high 0", "55 read b high 0"]
}

test "a waiting read is made on arrival, although the script has since been held up" {
  script = "at 45 delay mid high 100; at 51 read a b; at 52 unlink m n; at 52 read a b"
  lines = history("{live_loops}; {script}", Settings { horizon: 0 })
  expect lines[2..6] == ["51 defer a", "52 wait m", "55 read b high 0", "150 read b high 0"]
}

test "a waiting read of a link that doesn't exist is still a mistake" {
  expect complaint("{pair}; at 321 read x x") == "6: x has no link to x"
}

test "a long chain of loops doesn't cost a quadratic number of messages" {
  var text = "sites s0 s1 s2 s3 s4 s5 s6 s7\n", rng = random.new(1)
  for i in 0..1000 {
    text.add("record a{i} s{rng.below(8)} 1\nrecord b{i} s{rng.below(8)} 1\n")
    text.add("link a{i} b{i}\nlink b{i} a{i}\n")
    if i > 0 { text.add("link a{i - 1} a{i}\n") }
  }

  input = parse(text)
  end = play(input, Settings { horizon: 4 }, _ => {})
  expect end.traffic.messages < 150_000  // It takes 580,000 with no pacing.
}

test "a summons that comes while a passing probe is held back isn't lost" {
  // The loop of x and y reaches b through z, and its probe comes late, down the slow link.
  scene = """
    record a mid 1; record x low 1; record z mid 1; record y high 1; record b high 1
    link a b; link b a; link x y; link y x; link x z; link y z; link z b; delay low mid 147
    """
  settings = Settings { period: 4, delay: 11, horizon: 0, patience: 1 }
  expect only(["loop"], history(scene, settings)) == ["loop x y", "loop a b"]
}

test "a plain ring ships the least that it could, whatever the ranks and delays" (seed: Int) {
  var rng = random.new(seed)
  names = ["low", "mid", "high"]
  homes = List.filled_by(rng.between(1, 40), _ => rng.below(3))
  var lines = List.filled_by(homes.size, i => "record r{i} {names[homes[i]]} 1")
  for i in 0..homes.size { lines.push("link r{i} r{(i + 1) % homes.size}") }
  for i in 0..3 {
    lines.push("delay {names[i]} {names[(i + 1) % 3]} {rng.below(200)}")
  }

  top = homes.max() else panic("the ring has a record")
  var expected = List<Text>()
  for i, home in homes {
    if home != top { expected.push("ship r{i} {names[top]}") }
  }

  // With no free moves, its records all count as having moved before.
  for restraint in [Restraint {}, Restraint { free_moves: 0 }] {
    settings = Settings { horizon: u32(rng.below(20)), patience: u32(rng.below(3)), restraint }
    expect only(["ship"], history(lines.join("\n"), settings)).sorted() == expected.sorted()
  }
}

// What it took to gather one dead structure, against the least that it could have taken.
data Cost { bytes: Int, least_bytes: Int, most_moves: Int }

// The records have random sites and sizes, the links random delays, and the settings are the
// default.
fn cost_of(shape: Shape, size: Int, site_count: Int, edit rng: random.Rng) -> Cost {
  var lines = List.filled_by(site_count, i => "sites s{i}")
  for i in 0..size {
    lines.push("record r{i} s{rng.below(site_count)} {rng.between(500, 1500)}")
  }

  for (from, to) in shape.links(size, edit rng) { lines.push("link r{from} r{to}") }
  for one in 0..site_count {
    for other in 0..one { lines.push("delay s{one} s{other} {rng.below(100)}") }
  }

  input = parse(lines.join("\n"))
  var moves = Map<RecordId, Int>()
  for (_, event) in timeline(input, Settings {}) {
    if event is :shipped(record, _, _, _) { moves.increment(record) }
  }

  top = input.records.map(record => record.home).max()
  Cost {
    bytes: moves.map((record, count) => input.record(record).size * count).sum(),
    least_bytes: input.records.filter(record => record.home != top).sum(record => record.size),
    most_moves: moves.values().max() else 0,
  }
}

test "small loops that share records ship the least that they could" {
  var rng = random.new(1)
  shape = each(Shape.double_list, :parent_tree, :tangle)
  for _ in 0..300 {
    cost = cost_of(shape, rng.between(1, 10), rng.between(2, 16), edit rng)
    expect cost.bytes == cost.least_bytes
  }
}

test "a bushy tree with parent links or a tangle, of 300 records on 16 sites, ships the least" {
  var rng = random.new(each(0..10))
  cost = cost_of(each(Shape.parent_tree, :tangle), 300, 16, edit rng)
  expect cost.bytes == cost.least_bytes
}

// Parts of a long list are gathered before the highest site's probe gets to them, and move again.
// These limits are just above what's measured, so that a change for the worse is noticed.
test "a long doubly linked list ships a little more than the least that it could" {
  set_time_limit(120s)
  (size, site_count, most_percent) = each((30, 16, 110), (300, 16, 115), (500, 50, 150))
  var rng = random.new(1)
  costs = List.filled_by(3000 / size, _ => cost_of(:double_list, size, site_count, edit rng))
  expect 100 * costs.sum(cost => cost.bytes) <= most_percent * costs.sum(cost => cost.least_bytes)
  expect costs.all(cost => cost.most_moves <= 3 and 10 * cost.bytes <= 16 * cost.least_bytes)
}

test "with patience, loops that share a record go straight to the highest site of them all" {
  figure_eight = """
    record a low 1; record b mid 1; record c high 1
    link a b; link b a; link b c; link c b; delay mid high 100
    """
  expect only(["ship"], history(figure_eight, Settings { horizon: 0 })).sorted()
    == ["ship a high", "ship b high"]
}

test "a list goes straight to its highest site, although its slow link is far from the first loop" {
  list = """
    record a low 1; record b mid 1; record c low 1; record d high 1
    link a b; link b a; link b c; link c b; link c d; link d c; delay low high {each(100, 100_000)}
    """
  expect only(["ship"], history(list)).sorted() == ["ship a high", "ship b high", "ship c high"]
}

test "a live loop stays put if any of it is within the horizon" {
  // The loop's nearest record is two crossings from the users.
  live = "{ring}; record door mid 1; link low door; link door a"
  expect history(live, Settings { horizon: 2 }).is_empty()
  expect only(["ship", "free"], history(live, Settings { horizon: 1 }))
    == ["ship a high", "ship b high"]
}

test "a loop disappears at the same time, although one that hangs off it has asked for a user" {
  settings = Settings { horizon: 2, restraint: Restraint { free_moves: 0 } }
  held = "record a low 1; record b mid 1; link a b; link b a; link mid b; at 5000 unlink mid b"
  hanger = "record c mid 1; record x low 1; record y high 1; link a c; link c x; link x y; link y x"
  expect history("{held}; {hanger}", settings).filter(line => line.ends_with("loop a b"))
    == history(held, settings).filter(line => line.ends_with("loop a b"))
}

test "no record of a growing archive moves more than twice while it's live, or three times in all" (
  seed: Int,
) {
  var rng = random.new(seed)
  (input, end) = growing_archive(edit rng)
  var moves = Map<RecordId, Int>(), loops = List<Size>()
  for (time, event) in timeline(input, Settings { horizon: u32(rng.below(5)) }) {
    if event is :shipped(record, _, _, _) {
      moves.increment(record)
      expect moves[record] <= if time < end { 2 } else { 3 }
    }

    if event is :loop_gone(members, _) { loops.push(members.size) }
  }

  expect loops == [input.records.size]
}

test "a loop whose records have moved 40 times disappears once, and each moves once more" {
  // Users only reach it by a one-way path, so no question is answered, and it climbs every site.
  var lines = List.filled_by(42, i => "sites s{i}")
  lines.extend(["record way s1 1", "record r0 s0 1", "link s0 way", "link way r0"])
  for i in 1..=41 {
    at = "at {100_000 * i}"
    lines.extend(["{at} record r{i} s{i} 1", "{at} link r{i} r0", "{at} link r0 r{i}"])
  }

  lines.push("at 4100000 unlink s0 way")
  events = history(lines.join("\n"), Settings { horizon: 0 })
  expect events.count(line => line.contains("ship r0 ")) == 41
  expect only(["ship"], events).count(line => line.ends_with(" s41")) == 41
  expect only(["loop"], events).map(line => line.words().list().size) == [1 + 42]
}

const bare = Settings { horizon: 0, carry: 0 }

test "only a record that's larger than the limit moves without its contents" {
  (limit, move) = each((999, "bare x mid"), (1000, "ship x mid"))
  expect only(["ship", "bare"], history(pair, Settings { carry: limit })) == [move]
}

test "a read is served where the contents were left, as long as its way leads there" {
  script = "at 47 read mid a; at 500 link low a; at 600 read low a"
  expect history("{live_loop}; {script}", bare)
    == ["50 bare a high", "52 read a low 1", "70 drop a low", "600 read a low 0"]
}

test "reads that reach the record wait for one shipment, and are served in the order they came" {
  script = "at 100 read mid a; at 101 read b a; at 107 read b a; at 112 read b a"
  expect history("{live_loop}; {script}", bare)[2..] == [
    "101 await a high", "105 await a high", "106 fetch a high", "107 await a high",
    "111 read a high 0", "111 read a high 1", "111 read a high 0", "112 read a high 0",
  ]
}

test "a site that has shipped the contents sends its own reads after them" {
  script = "at 100 link low a; at 100 read b a; at 106 read low a"
  expect history("{live_loop}; {script}", bare)[2..]
    == ["100 await a high", "105 fetch a high", "110 read a high 0", "111 read a high 1"]
}

// x soon leaves mid for high. At time 1000 it joins a loop with z, and so goes on to top.
const two_moves = """
  sites top; record x mid 1; record y high 0; link x y; link y x; link low y
  at 1000 record z top 0; at 1000 link x z; at 1000 link z x
  """

test "contents that were fetched stay behind when the record moves again" {
  lines = history("{two_moves}; at 500 read y x; at 2000 read y x", bare)
  expect only(["bare", "fetch"], lines)
    == ["bare x high", "fetch x high", "bare x top", "fetch x top"]
}

test "contents that nobody read on the way go straight to the record's last site" {
  lines = history("{two_moves}; at 2000 read y x", bare)
  expect only(["bare", "fetch"], lines) == ["bare x high", "bare x top", "fetch x top"]
}

test "a request that comes before the contents waits for them, and for the reads there" {
  script = "at 900 delay mid high 500; at 900 read y x; at 1500 read y x"
  expect history("{two_moves}; {script}", bare).last_items(5) == [
    "1400 fetch x high", "1500 await x top", "1900 read x high 0", "1900 fetch x top",
    "1905 read x top 0",
  ]
}

test "contents that were left behind are dropped when their site hears that the record is gone" {
  expect history(pair, Settings { carry: 0 }).last_items(2) == ["350 loop x y", "355 discard x low"]
}

test "contents that were fetched go with their record" {
  lines = history("{live_loop}; at 100 read b a; at 200 unlink mid a", bare)
  expect only(["fetch", "loop", "discard"], lines) == ["fetch a high", "loop a b"]
}

test "a site that reclaims a record serves the reads that wait there before it drops the contents" {
  script = "at 100 delay low high 100; at 100 read b a; at 101 unlink mid a"
  expect history("{live_loop}; {script}", bare).last_items(4)
    == ["120 loop a b", "200 fetch a high", "300 read a high 0", "300 discard a high"]
}

test "a word to drop contents goes to the last site that requested them, and waits for them" {
  script = "at 900 delay mid high 500; at 900 read y x; at 1200 unlink low y"
  lines = history("{two_moves}; {script}", bare)
  expect only(["loop", "fetch", "read", "discard"], lines)
    == ["loop x y z", "fetch x high", "read x high 0", "discard x high"]
  expect lines.last() == "1900 discard x high"
}

test "contents keep their link's order, so they can put off a loop after a delay is shortened" {
  script = """
    at 100 read b a; at 101 delay low high 1000; at 106 delay low high 5
    at 200 record p low 0; at 200 record q high 0; at 200 link p q; at 200 link q p
    """
  (carry, last) = each((1, "280 loop p q"), (0, "1160 loop p q"))
  expect history("{live_loop}; {script}", Settings { horizon: 0, carry }).last() == last
}

test "after a delay is shortened, a request can hold back the news that would call off a move" {
  script = """
    at 1000 record p low 1; at 1000 record q high 0; at 1000 link p q; at 1000 link q p
    at 1031 delay low high 5000; at 1031 read b a; at 1032 delay low high 5; at 1032 unlink q p
    """
  carry = each(1, 0)
  moves = only(["ship", "bare"], history("{live_loop}; {script}", Settings { horizon: 0, carry }))
  expect moves == if carry == 1 { ["ship a high"] } else { ["bare a high", "bare p high"] }
}

test "a rewrite doesn't make garbage live" {
  expect history("record a low 1; at 5 rewrite a 2") == ["5 write a low", "10 free a low"]
}

test "a rewrite that waits for its record holds up the rest of the script" {
  lines = history("{live_loop}; at 51 rewrite a 2; at 52 read b a", Settings { horizon: 0 })
  expect lines[..4] == ["50 ship a high", "51 wait a", "55 write a high", "55 read a high 0"]
}

test "contents that were left behind go as soon as their record is rewritten" {
  script = "at 100 rewrite a {each(0, 5)}; at 100 link low a; at 100 read low a; at 100 read b a"
  expect history("{live_loop}; {script}", bare)[2..]
    == ["100 write a high", "100 discard a low", "100 read a high 0", "105 read a high 1"]
}

test "a read that was on its way to the old contents goes on to the new" {
  script = "at 45 delay low mid 100; at 45 read mid a; at 60 rewrite a 5"
  expect only(["read"], history("{live_loop}; {script}", bare)) == ["read a high 2"]
}

test "a rewrite serves the reads that wait at its site, and doesn't call back their request" {
  script = "at 100 read b a; at 102 rewrite a {each(0, 5)}; at 103 link low a; at 103 read low a"
  expect history("{live_loop}; {script}", bare)[2..] == [
    "100 await a high", "102 write a high", "102 read a high 0", "105 fetch a high",
    "108 read a high 1", "110 discard a high",
  ]
}

test "a read that waits at a site that its record has left gets the old contents, which then go" {
  script = "at 900 delay mid high 500; at 900 read y x; at 1200 rewrite x 5"
  expect history("{two_moves}; {script}", bare).last_items(4)
    == ["1200 write x top", "1400 fetch x high", "1900 read x high 0", "1900 discard x high"]
}

test "new contents can be left behind and fetched while the old ones are still on their way" {
  script = "at 900 delay mid high 500; at 900 read y x; at 901 rewrite x 5; at 1500 read y x"
  expect history("{two_moves}; {script}", bare).last_items(5) == [
    "1400 fetch x high",
    "1500 await x top",
    "1505 fetch x top",
    "1510 read x top 0",
    "1900 discard x high",
  ]
}

test "a record that's rewritten small moves whole again" {
  lines = history("{two_moves}; at 500 rewrite x 0; at 2000 read y x", bare)
  expect only(["ship", "bare", "fetch", "discard"], lines).filter(line => line.contains(" x "))
    == ["bare x high", "discard x mid", "ship x top"]
}

test "after a delay is shortened, a rewrite that spares a request can bring a loop forward" {
  script = """
    at 100 delay low high 1000; at 100 read b a; at 101 delay low high 5
    at 200 record p low 0; at 200 record q high 0; at 200 link p q; at 200 link q p
    """
  (line, loop_line) = each(("", "1170 loop p q"), ("at 90 rewrite a 5", "280 loop p q"))
  expect history("{live_loop}; {line}; {script}", bare).last() == loop_line
}
