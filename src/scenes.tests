// Makes the random scenarios and settings that the tests play.
import random
import ./ids { SiteId }
import ./runs { playable, scenario_of, timeline }
import ./scenario { Scenario, Step }
import ./simulation { Settings }
import ./site { Restraint }

// ---- Scenarios

// Returns the lines of a small, tangled scenario. Its script may name records that are garbage, and
// at its end, long after the other changes, the users of some sites let go of everything.
pub fn random_lines(edit rng: random.Rng) -> List<Text> {
  (site_count, record_count) = (rng.between(2, 5), rng.between(2, 14))
  sites = List.filled_by(site_count, i => "s{i}")
  var lines: List<Text> = ["sites {sites.join(" ")}"], links = List<(Text, Text)>(), time = 0
  for i in 0..record_count { lines.push("record r{i} s{rng.below(site_count)} 1") }

  first_links = rng.between(record_count, 2 * record_count)
  for step in 0..first_links + rng.below(60) {
    if step >= first_links { time += rng.below(30) }
    match if step < first_links { rng.below(4) } else { rng.below(10) } {
      0 => {
        (one, offset) = (rng.below(site_count), rng.between(1, site_count - 1))
        delay = rng.below(if rng.chance(0.3) { 150 } else { 10 })
        lines.push("at {time} delay s{one} s{(one + offset) % site_count} {delay}")
      }
      1..=4 => {
        from = if rng.chance(0.15) {
          "s{rng.below(site_count)}"
        } else {
          "r{rng.below(record_count)}"
        }

        to = "r{rng.below(record_count)}"
        lines.push("at {time} link {from} {to}")
        links.push((from, to))
      }
      5 => if links.size > 0 {
        (from, to) = links.swap_remove(rng.below(links.size))
        lines.push("at {time} unlink {from} {to}")
      }
      else => if rng.choice(links) is some((from, to)) { lines.push("at {time} read {from} {to}") }
    }
  }

  leavers = sites.filter(_ => rng.chance(0.6))
  for (from, to) in links {
    if leavers.has(from) { lines.push("at {time + 500} unlink {from} {to}") }
  }

  lines
}

pub type Shape = chain | ring | double_list | parent_tree | tangle

// Returns the links between the records 0 to size - 1. Record 0 reaches all the others.
pub fn Shape.links(self, size: Int, edit rng: random.Rng) -> List<(Int, Int)> {
  var links = List<(Int, Int)>()
  for i in 1..size {
    parent = if self is :parent_tree { rng.below(i) } else { i - 1 }
    links.push((parent, i))
    if self is :double_list | :parent_tree { links.push((i, parent)) }
    if self is :tangle and rng.chance(0.5) { links.push((i, rng.below(size))) }
  }

  if self is :ring | :tangle { links.push((size - 1, 0)) }
  links
}

// Returns lines to add to a scenario whose records are r0 and so on, and that leaves the outposts
// alone. They give the outposts' links delays, and make a structure on any of the sites that users
// read and let go. The scenario's records link into it, but it never leads back to them.
pub fn bystander_lines(
  sites: [Text],
  outposts: [Text],
  record_count: Int,
  edit rng: random.Rng,
) -> List<Text> {
  size = rng.between(1, 20)
  var lines = List.filled_by(size, i => "record e{i} {sites[rng.below(sites.size)]} 1")
  for (from, to) in Shape.all[rng.below(Shape.all.size)].links(size, edit rng) {
    lines.push("link e{from} e{to}")
  }

  for _ in 0..rng.below(8) {
    lines.push("link r{rng.below(record_count)} e{rng.below(size)}")
  }

  for _ in 0..rng.below(4) {
    (link, end) = ("{sites[rng.below(sites.size)]} e{rng.below(size)}", rng.between(1, 500))
    lines.extend(["link {link}", "at {rng.below(end)} read {link}", "at {end} unlink {link}"])
  }

  for outpost in outposts {
    for site in sites {
      if site == outpost or rng.chance(0.3) { continue }
      time = if rng.chance(0.7) { 0 } else { rng.below(500) }
      delay = rng.below(if rng.chance(0.3) { 5000 } else { 50 })
      lines.push("at {time} delay {outpost} {site} {delay}")
    }
  }

  lines
}

// Writes a script in which whole structures come and go.
type Author {
  rng: random.Rng,
  site_count: Int,
  record_count: Int = 0,
  time: Int = 0,
  lines: List<Text> = [],
  links: List<(Text, Text)> = [],
  anchors: List<(Text, Text)> = [],  // The links that the structures were first hung from.
}

fn Author.write(edit self, change: Str) { @lines.push("at {@time} {change}") }
fn Author.some_site(edit self) -> Text { "s{@rng.below(@site_count)}" }

// Favors the newest records, which are the likeliest to exist still.
fn Author.some_record(edit self) -> Text {
  "r{@record_count - 1 - @rng.below(@rng.between(1, @record_count))}"
}

fn Author.link(edit self, from: Str, to: Str) {
  @write("link {from} {to}")
  @links.push((from, to))
}

fn Author.add_structure(edit self) {
  (first, size) = (@record_count, @rng.between(1, 25))
  from = if first > 0 and @rng.chance(0.5) { @some_record() } else { @some_site() }
  for i in first..first + size {
    bytes = @rng.below(Int(10).pow(@rng.below(13)))
    @write("record r{i} {@some_site()} {bytes}")
  }

  @record_count += size
  for (one, other) in Shape.all[@rng.below(Shape.all.size)].links(size, edit @rng) {
    @link("r{first + one}", "r{first + other}")
  }

  @write("link {from} r{first}")
  @anchors.push((from, "r{first}"))
}

fn Author.add_change(edit self) {
  match @rng.below(10) {
    0 => {
      (one, offset) = (@rng.below(@site_count), @rng.between(1, @site_count - 1))
      delay = @rng.below(if @rng.chance(0.3) { 300 } else { 10 })
      @write("delay s{one} s{(one + offset) % @site_count} {delay}")
    }
    1 | 2 => @link(if @rng.chance(0.15) { @some_site() } else { @some_record() }, @some_record())
    3 | 4 => if @links.size > 0 {
      (from, to) = @links.swap_remove(@rng.below(@links.size))
      @write("unlink {from} {to}")
    }
    5 => if @anchors.size > 0 {
      (from, to) = @anchors.swap_remove(@rng.below(@anchors.size))
      @write("unlink {from} {to}")
    }
    else => if @rng.choice(@links) is some((from, to)) { @write("read {from} {to}") }
  }
}

// Returns the lines of a larger scenario, on up to 12 sites. Its records have any size and are made
// as it goes, in structures that can reach past the default horizon. Some of its pauses are long
// enough for the archive to come to rest. Its script may name records that are garbage.
pub fn wide_lines(edit rng: random.Rng) -> List<Text> {
  var author = Author { rng: random.new(rng.next()), site_count: rng.between(2, 12) }
  author.lines.push("sites {List.filled_by(author.site_count, i => "s{i}").join(" ")}")
  for _ in 0..rng.between(1, 4) {
    author.add_structure()
    for _ in 0..rng.below(20) {
      author.time += rng.below(
        if rng.chance(0.1) { 5000 } else if rng.chance(0.4) { 300 } else { 20 }
      )
      author.add_change()
    }
  }

  for (from, to) in copy author.anchors {
    if rng.chance(0.7) { author.write("unlink {from} {to}") }
  }

  author.lines
}

// Returns the lines of a scenario in which a live loop takes in a record at a higher site, again
// and again, and is then let go. So with a horizon of 0, its first records move many times. Its
// links are fast or very slow, so that what's sent for one home can still be on its way at the
// next.
fn climbing_lines(edit rng: random.Rng) -> List<Text> {
  site_count = rng.between(4, 7)
  var lines: List<Text> = ["sites {List.filled_by(site_count, i => "s{i}").join(" ")}"], time = 0
  for one in 1..site_count {
    for other in 1..one {
      lines.push("at 0 delay s{one} s{other} {rng.below(if rng.chance(0.4) { 600 } else { 10 })}")
    }
  }

  lines.extend(["record r1 s1 {rng.below(3)}", "link s0 r1"])
  for i in 2..site_count {
    older = "r{rng.between(1, i - 1)}"
    lines.push("at {time} record r{i} s{i} {rng.below(3)}")
    lines.extend(["at {time} link r{i} {older}", "at {time} link {older} r{i}"])
    time += rng.below(6000)
  }

  lines.push("at {time} unlink s0 r1")
  lines
}

// Returns the lines of a scenario in which, with a horizon of 0, r1 climbs a site at a time, and is
// read and rewritten on the way. Each link may turn slow once it has crossed, so that its contents
// trail several sites behind. The users of the sites that it has left read it too.
fn trailing_lines(edit rng: random.Rng) -> List<Text> {
  site_count = rng.between(4, 7)
  var lines: List<Text> = ["sites {List.filled_by(site_count, i => "s{i}").join(" ")}"]
  lines.extend(["record r1 s1 {rng.below(9)}", "link s0 r1"])
  for i in 2..site_count {
    (start, settled) = (600 * (i - 2), 600 * (i - 2) + 400)
    lines.extend(["at {start} record r{i} s{i} 0", "at {start} link r{i} r1"])
    lines.push("at {start} link r1 r{i}")
    if rng.chance(0.7) {
      lines.push("at {settled} delay s{i - 1} s{i} {rng.below(1500)}")
    }

    if rng.chance(0.8) { lines.push("at {settled + rng.below(200)} read r{i} r1") }
    if rng.chance(0.3) {
      lines.push("at {settled + rng.below(200)} rewrite r1 {rng.below(9)}")
    }
  }

  end = 600 * (site_count - 2)
  for i in 1..site_count - 1 {
    lines.push("at {end} link s{i} r1")
    for _ in 0..3 { lines.push("at {end + rng.below(3000)} read s{i} r1") }
  }

  lines
}

// Returns a live archive that grows onto ever higher sites, and is let go at the time returned.
// Each record is linked both ways with a recent one, and the users hold the newest or the oldest.
pub fn growing_archive(edit rng: random.Rng) -> (Scenario, Int) {
  (site_count, per_site, reach) = (rng.between(5, 20), rng.between(1, 8), rng.between(1, 3))
  gap = 1000 * Int(10).pow(rng.below(9))
  holds_newest = rng.chance(0.7)
  var lines = List.filled_by(site_count, i => "sites s{i}"), held = 0
  for one in 0..site_count {
    for other in 0..one { lines.push("delay s{one} s{other} {rng.between(5, 30)}") }
  }

  lines.extend(["record r0 s0 1", "link s0 r0"])
  size = (site_count - 1) * per_site
  for i in 1..size {
    (at, older) = ("at {gap * i}", "r{max(i - rng.between(1, reach), 0)}")
    lines.push("{at} record r{i} s{i / per_site + rng.below(2)} 1")
    lines.extend(["{at} link r{i} {older}", "{at} link {older} r{i}"])
    if holds_newest {
      lines.extend(["{at} link s0 r{i}", "{at} unlink s0 r{held}"])
      held = i
    }
  }

  end = gap * (size + 100)
  lines.push("at {end} unlink s0 r{held}")
  (scenario_of(lines), end)
}

// ---- Settings, and scenarios that need certain ones

pub fn hasty_settings(edit rng: random.Rng) -> Settings {
  Settings {
    period: rng.between(1, 12),
    delay: rng.below(20),
    horizon: u32(rng.below(4)),
    patience: u32(rng.below(3)),
    restraint: if rng.chance(0.6) { Restraint {} } else { wary_restraint(edit rng) },
  }
}

// Few records of a small scene move twice. With this, most have to ask, and many give up too soon.
fn wary_restraint(edit rng: random.Rng) -> Restraint {
  Restraint { free_moves: u32(rng.below(2)), wait: u32(rng.between(1, 12)) }
}

// Lets a live record climb as far as its scene leads it, so that its contents trail far behind.
fn climbing(settings: Settings) -> Settings {
  Settings { ..settings, horizon: 0, restraint: Restraint { free_moves: 10 } }
}

// Returns a scenario's lines, and settings by which some or all of its records move without
// contents.
pub fn carry_scene(edit rng: random.Rng) -> (List<Text>, Settings) {
  hasty = hasty_settings(edit rng)
  match rng.below(10) {
    0..=4 => (random_lines(edit rng), Settings { ..hasty, carry: 0 })
    5..=8 => (climbing_lines(edit rng), Settings { ..climbing(hasty), carry: rng.below(2) })
    else => {
      settings = if rng.chance(0.3) { Settings {} } else { hasty }
      (wide_lines(edit rng), Settings { ..settings, carry: rng.below(Int(10).pow(rng.below(8))) })
    }
  }
}

// Most of these scenes have --carry.
pub fn rewrite_scene(edit rng: random.Rng) -> (List<Text>, Settings) {
  (lines, settings) = if rng.chance(0.6) {
    carry_scene(edit rng)
  } else {
    (trailing_lines(edit rng), Settings { ..climbing(hasty_settings(edit rng)), carry: 1 })
  }

  (lines, if rng.chance(0.2) { Settings { ..settings, carry: none } } else { settings })
}

// ---- Changes to a scenario

// Leaves out the lines that would shorten a delay after time 0, since packets would then queue
// behind whatever else is on that wire (rule 13).
pub fn with_growing_delays(lines: [Text], default_delay: Int) -> List<Text> {
  var delays = Map<(SiteId, SiteId), Int>(), shortening = Set<Size>()
  for step in scenario_of(lines).script {
    :delay(one, other, ticks) = step.change else continue
    edit delay = delays.get_or_insert((min(one, other), max(one, other)), default_delay)
    if step.time > 0 and ticks < delay {
      shortening.add(step.position.line - 1)
    } else {
      delay = ticks
    }
  }

  var kept = List<Text>()
  for at, line in lines {
    if not shortening.has(at) { kept.push(line) }
  }

  kept
}

// Returns a random scenario in which records are often read as they move, and just before they go.
pub fn well_read(take lines: List<Text>, settings: Settings, edit rng: random.Rng) -> Scenario {
  plain = playable(scenario_of(lines), settings)
  for (time, event) in timeline(plain, settings) {
    (record, start) = match event {
      :shipped(record, _, _, _) => (record, time - 10)
      :reclaimed(record, _) => (record, time - 60)
      else => continue
    }

    for step in plain.script {
      if step.change is :link(from, to) and to == record and rng.chance(0.4) {
        link = "{plain.source_name(from)} {plain.record(to).name}"
        lines.push("at {max(start + rng.below(60), step.time)} read {link}")
      }
    }
  }

  playable(scenario_of(lines), settings)
}

// Returns a random scenario in which records are rewritten at any time, but most often around their
// moves and while reads wait for their contents. The new sizes are on both sides of --carry.
pub fn well_rewritten(
  take lines: List<Text>,
  settings: Settings,
  edit rng: random.Rng,
) -> Scenario {
  var input = well_read(lines, settings, edit rng), rewrites = List<Step>()
  for (time, event) in timeline(input, settings) {
    record = match event {
      :shipped(record, _, _, _) | :reclaimed(record, _) if rng.chance(0.3) => record
      :contents_awaited(request, _) if rng.chance(0.5) => request.record
      else => continue
    }

    birth = input.script.first_where(step => step.change == :create(record)) else panic("it exists")
    when = max(Int(time) - 10 + rng.below(if rng.chance(0.5) { 30 } else { 1000 }), birth.time)
    size = (settings.carry else 0) + if rng.chance(0.3) { 0 } else { rng.below(1000) }
    rewrites.push(Step { ..birth, time: when, change: :rewrite(record, size) })
  }

  input.script.append(rewrites)
  for at, edit step in input.script { step.position.line = at + 1 }
  input.script.sort_by_int(step => step.time)
  playable(input, settings)
}
