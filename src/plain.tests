// A plain model of the archive, which knows nothing of labels, references or notes, and a maker of
// random scenarios. The simulation's tests hold the real thing against them.
import random
import ./ids { RecordId, SiteId, Source }
import ./scenario { Change }

pub data Archive { links: List<(Source, RecordId)> = [] }

pub fn Archive.apply(edit self, change: Change) {
  match change {
    :link(from, to) => @links.push((from, to))
    :unlink(from, to) => @links.remove(@links.find((from, to)) else panic("the link exists"))
    else => {}
  }
}

// Returns the records at the end of a path that begins at a start, and has only allowed records.
pub fn Archive.reached(
  self,
  is_start: fn(Source) -> Bool,
  is_allowed: fn(RecordId) -> Bool,
) -> Set<RecordId> {
  var reached = Set<RecordId>(), count = -1
  while reached.size > count {
    count = reached.size
    for (from, to) in @links {
      is_followed = is_start(from) or (from is :record(record) and reached.has(record))
      if is_followed and is_allowed(to) { reached.add(to) }
    }
  }

  reached
}

pub fn Archive.live(self) -> Set<RecordId> { @reached(from => from is :users(_), _ => true) }

// Returns the records that share a loop with this one, in order, or none if it isn't on a loop.
pub fn Archive.loop_of(self, record: RecordId) -> List<RecordId> {
  @downstream(record).keys().filter(other => @downstream(other).has(record)).sorted()
}

fn Archive.downstream(self, record: RecordId) -> Set<RecordId> {
  @reached(from => from == :record(record), _ => true)
}

// Returns the lines of a small, tangled scenario. Its script may name records that are garbage, and
// at its end, long after the other changes, the users of some sites let go of everything.
pub fn random_lines(edit rng: random.Rng) -> List<Text> {
  (site_count, record_count) = (rng.between(2, 5), rng.between(2, 14))
  sites = List.filled_by(site_count, i => "s{i}")
  var lines: List<Text> = ["sites {sites.join(" ")}"], links = List<(Text, Text)>(), time = 0
  for i in 0..record_count { lines.push("record r{i} s{rng.below(site_count)} 1") }

  first_links = rng.between(record_count, 2 * record_count)
  for step in 0..first_links + rng.below(60) {
    if step >= first_links { time += rng.below(30) }
    match if step < first_links { rng.below(4) } else { rng.below(10) } {
      0 => {
        (one, offset) = (rng.below(site_count), rng.between(1, site_count - 1))
        delay = rng.below(if rng.chance(0.3) { 150 } else { 10 })
        lines.push("at {time} delay s{one} s{(one + offset) % site_count} {delay}")
      }
      1..=4 => {
        from = if rng.chance(0.15) {
          "s{rng.below(site_count)}"
        } else {
          "r{rng.below(record_count)}"
        }

        to = "r{rng.below(record_count)}"
        lines.push("at {time} link {from} {to}")
        links.push((from, to))
      }
      5 => if links.size > 0 {
        (from, to) = links.swap_remove(rng.below(links.size))
        lines.push("at {time} unlink {from} {to}")
      }
      else => if rng.choice(links) is some((from, to)) { lines.push("at {time} read {from} {to}") }
    }
  }

  leavers = sites.filter(_ => rng.chance(0.6))
  for (from, to) in links {
    if leavers.has(from) { lines.push("at {time + 500} unlink {from} {to}") }
  }

  lines
}
