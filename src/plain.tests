// A plain model of the archive, which knows nothing of labels, references or notes, and makers of
// random scenarios. The simulation's tests hold the real thing against them.
import random
import ./ids { RecordId, SiteId, Source }
import ./scenario { Change }

pub data Archive { links: List<(Source, RecordId)> = [] }

pub fn Archive.apply(edit self, change: Change) {
  match change {
    :link(from, to) => @links.push((from, to))
    :unlink(from, to) => @links.remove(@links.find((from, to)) else panic("the link exists"))
    else => {}
  }
}

// Returns the records at the end of a path that begins at a start, and has only allowed records.
pub fn Archive.reached(
  self,
  is_start: fn(Source) -> Bool,
  is_allowed: fn(RecordId) -> Bool,
) -> Set<RecordId> {
  var reached = Set<RecordId>(), count = -1
  while reached.size > count {
    count = reached.size
    for (from, to) in @links {
      is_followed = is_start(from) or (from is :record(record) and reached.has(record))
      if is_followed and is_allowed(to) { reached.add(to) }
    }
  }

  reached
}

pub fn Archive.live(self) -> Set<RecordId> { @reached(from => from is :users(_), _ => true) }

// Returns the records that share a loop with this one, in order, or none if it isn't on a loop.
pub fn Archive.loop_of(self, record: RecordId) -> List<RecordId> {
  @downstream(record).keys().filter(other => @downstream(other).has(record)).sorted()
}

fn Archive.downstream(self, record: RecordId) -> Set<RecordId> {
  @reached(from => from == :record(record), _ => true)
}

// Returns the lines of a small, tangled scenario. Its script may name records that are garbage, and
// at its end, long after the other changes, the users of some sites let go of everything.
pub fn random_lines(edit rng: random.Rng) -> List<Text> {
  (site_count, record_count) = (rng.between(2, 5), rng.between(2, 14))
  sites = List.filled_by(site_count, i => "s{i}")
  var lines: List<Text> = ["sites {sites.join(" ")}"], links = List<(Text, Text)>(), time = 0
  for i in 0..record_count { lines.push("record r{i} s{rng.below(site_count)} 1") }

  first_links = rng.between(record_count, 2 * record_count)
  for step in 0..first_links + rng.below(60) {
    if step >= first_links { time += rng.below(30) }
    match if step < first_links { rng.below(4) } else { rng.below(10) } {
      0 => {
        (one, offset) = (rng.below(site_count), rng.between(1, site_count - 1))
        delay = rng.below(if rng.chance(0.3) { 150 } else { 10 })
        lines.push("at {time} delay s{one} s{(one + offset) % site_count} {delay}")
      }
      1..=4 => {
        from = if rng.chance(0.15) {
          "s{rng.below(site_count)}"
        } else {
          "r{rng.below(record_count)}"
        }

        to = "r{rng.below(record_count)}"
        lines.push("at {time} link {from} {to}")
        links.push((from, to))
      }
      5 => if links.size > 0 {
        (from, to) = links.swap_remove(rng.below(links.size))
        lines.push("at {time} unlink {from} {to}")
      }
      else => if rng.choice(links) is some((from, to)) { lines.push("at {time} read {from} {to}") }
    }
  }

  leavers = sites.filter(_ => rng.chance(0.6))
  for (from, to) in links {
    if leavers.has(from) { lines.push("at {time + 500} unlink {from} {to}") }
  }

  lines
}

pub type Shape = chain | ring | double_list | parent_tree | tangle

// Returns the links between the records 0 to size - 1. Record 0 reaches all the others.
pub fn Shape.links(self, size: Int, edit rng: random.Rng) -> List<(Int, Int)> {
  var links = List<(Int, Int)>()
  for i in 1..size {
    parent = if self is :parent_tree { rng.below(i) } else { i - 1 }
    links.push((parent, i))
    if self is :double_list | :parent_tree { links.push((i, parent)) }
    if self is :tangle and rng.chance(0.5) { links.push((i, rng.below(size))) }
  }

  if self is :ring | :tangle { links.push((size - 1, 0)) }
  links
}

// Returns lines to add to a scenario whose records are r0 and so on, and that leaves the outposts
// alone. They give the outposts' links delays, and make a structure on any of the sites that users
// read and let go. The scenario's records link into it, but it never leads back to them.
pub fn bystander_lines(
  sites: [Text],
  outposts: [Text],
  record_count: Int,
  edit rng: random.Rng,
) -> List<Text> {
  size = rng.between(1, 20)
  var lines = List.filled_by(size, i => "record e{i} {sites[rng.below(sites.size)]} 1")
  for (from, to) in Shape.all[rng.below(Shape.all.size)].links(size, edit rng) {
    lines.push("link e{from} e{to}")
  }

  for _ in 0..rng.below(8) {
    lines.push("link r{rng.below(record_count)} e{rng.below(size)}")
  }

  for _ in 0..rng.below(4) {
    (link, end) = ("{sites[rng.below(sites.size)]} e{rng.below(size)}", rng.between(1, 500))
    lines.extend(["link {link}", "at {rng.below(end)} read {link}", "at {end} unlink {link}"])
  }

  for outpost in outposts {
    for site in sites {
      if site == outpost or rng.chance(0.3) { continue }
      time = if rng.chance(0.7) { 0 } else { rng.below(500) }
      delay = rng.below(if rng.chance(0.3) { 5000 } else { 50 })
      lines.push("at {time} delay {outpost} {site} {delay}")
    }
  }

  lines
}

// Writes a script in which whole structures come and go.
type Author {
  rng: random.Rng,
  site_count: Int,
  record_count: Int = 0,
  time: Int = 0,
  lines: List<Text> = [],
  links: List<(Text, Text)> = [],
  anchors: List<(Text, Text)> = [],  // The links that the structures were first hung from.
}

fn Author.write(edit self, change: Str) { @lines.push("at {@time} {change}") }
fn Author.some_site(edit self) -> Text { "s{@rng.below(@site_count)}" }

// Favors the newest records, which are the likeliest to exist still.
fn Author.some_record(edit self) -> Text {
  "r{@record_count - 1 - @rng.below(@rng.between(1, @record_count))}"
}

fn Author.link(edit self, from: Str, to: Str) {
  @write("link {from} {to}")
  @links.push((from, to))
}

fn Author.add_structure(edit self) {
  (first, size) = (@record_count, @rng.between(1, 25))
  from = if first > 0 and @rng.chance(0.5) { @some_record() } else { @some_site() }
  for i in first..first + size {
    bytes = @rng.below(Int(10).pow(@rng.below(13)))
    @write("record r{i} {@some_site()} {bytes}")
  }

  @record_count += size
  for (one, other) in Shape.all[@rng.below(Shape.all.size)].links(size, edit @rng) {
    @link("r{first + one}", "r{first + other}")
  }

  @write("link {from} r{first}")
  @anchors.push((from, "r{first}"))
}

fn Author.add_change(edit self) {
  match @rng.below(10) {
    0 => {
      (one, offset) = (@rng.below(@site_count), @rng.between(1, @site_count - 1))
      delay = @rng.below(if @rng.chance(0.3) { 300 } else { 10 })
      @write("delay s{one} s{(one + offset) % @site_count} {delay}")
    }
    1 | 2 => @link(if @rng.chance(0.15) { @some_site() } else { @some_record() }, @some_record())
    3 | 4 => if @links.size > 0 {
      (from, to) = @links.swap_remove(@rng.below(@links.size))
      @write("unlink {from} {to}")
    }
    5 => if @anchors.size > 0 {
      (from, to) = @anchors.swap_remove(@rng.below(@anchors.size))
      @write("unlink {from} {to}")
    }
    else => if @rng.choice(@links) is some((from, to)) { @write("read {from} {to}") }
  }
}

// Returns the lines of a larger scenario, on up to 12 sites. Its records have any size and are made
// as it goes, in structures that can reach past the default horizon. Some of its pauses are long
// enough for the archive to come to rest. Its script may name records that are garbage.
pub fn wide_lines(edit rng: random.Rng) -> List<Text> {
  var author = Author { rng: random.new(rng.next()), site_count: rng.between(2, 12) }
  author.lines.push("sites {List.filled_by(author.site_count, i => "s{i}").join(" ")}")
  for _ in 0..rng.between(1, 4) {
    author.add_structure()
    for _ in 0..rng.below(20) {
      author.time += rng.below(
        if rng.chance(0.1) { 5000 } else if rng.chance(0.4) { 300 } else { 20 }
      )
      author.add_change()
    }
  }

  for (from, to) in copy author.anchors {
    if rng.chance(0.7) { author.write("unlink {from} {to}") }
  }

  author.lines
}

// Returns the lines of a scenario in which a live loop takes in a record at a higher site, again
// and again, and is then let go. So with a horizon of 0, its first records move many times. Its
// links are fast or very slow, so that what's sent for one home can still be on its way at the
// next.
pub fn climbing_lines(edit rng: random.Rng) -> List<Text> {
  site_count = rng.between(4, 7)
  var lines: List<Text> = ["sites {List.filled_by(site_count, i => "s{i}").join(" ")}"], time = 0
  for one in 1..site_count {
    for other in 1..one {
      lines.push("at 0 delay s{one} s{other} {rng.below(if rng.chance(0.4) { 600 } else { 10 })}")
    }
  }

  lines.extend(["record r1 s1 {rng.below(3)}", "link s0 r1"])
  for i in 2..site_count {
    older = "r{rng.between(1, i - 1)}"
    lines.push("at {time} record r{i} s{i} {rng.below(3)}")
    lines.extend(["at {time} link r{i} {older}", "at {time} link {older} r{i}"])
    time += rng.below(6000)
  }

  lines.push("at {time} unlink s0 r1")
  lines
}

// Returns the lines of a scenario in which, with a horizon of 0, r1 climbs a site at a time, and is
// read and rewritten on the way. Each link may turn slow once it has crossed, so that its contents
// trail several sites behind. The users of the sites that it has left read it too.
pub fn trailing_lines(edit rng: random.Rng) -> List<Text> {
  site_count = rng.between(4, 7)
  var lines: List<Text> = ["sites {List.filled_by(site_count, i => "s{i}").join(" ")}"]
  lines.extend(["record r1 s1 {rng.below(9)}", "link s0 r1"])
  for i in 2..site_count {
    (start, settled) = (600 * (i - 2), 600 * (i - 2) + 400)
    lines.extend(["at {start} record r{i} s{i} 0", "at {start} link r{i} r1"])
    lines.push("at {start} link r1 r{i}")
    if rng.chance(0.7) {
      lines.push("at {settled} delay s{i - 1} s{i} {rng.below(1500)}")
    }

    if rng.chance(0.8) { lines.push("at {settled + rng.below(200)} read r{i} r1") }
    if rng.chance(0.3) {
      lines.push("at {settled + rng.below(200)} rewrite r1 {rng.below(9)}")
    }
  }

  end = 600 * (site_count - 2)
  for i in 1..site_count - 1 {
    lines.push("at {end} link s{i} r1")
    for _ in 0..3 { lines.push("at {end + rng.below(3000)} read s{i} r1") }
  }

  lines
}
