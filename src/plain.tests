// A plain model of the archive, which knows nothing of labels, references or notes. The referee
// holds the real thing against it.
import ./ids { RecordId, Source }
import ./scenario { Change }

pub data Archive { links: List<(Source, RecordId)> = [] }

pub fn Archive.apply(edit self, change: Change) {
  match change {
    :link(from, to) => @links.push((from, to))
    :unlink(from, to) => @links.remove(@links.find((from, to)) else panic("the link exists"))
    else => {}
  }
}

// Returns the records at the end of a path that begins at a start, and has only allowed records.
pub fn Archive.reached(
  self,
  is_start: fn(Source) -> Bool,
  is_allowed: fn(RecordId) -> Bool,
) -> Set<RecordId> {
  var reached = Set<RecordId>(), count = -1
  while reached.size > count {
    count = reached.size
    for (from, to) in @links {
      is_followed = is_start(from) or (from is :record(record) and reached.has(record))
      if is_followed and is_allowed(to) { reached.add(to) }
    }
  }

  reached
}

pub fn Archive.live(self) -> Set<RecordId> { @reached(from => from is :users(_), _ => true) }

// Returns the records that share a loop with this one, in order, or none if it isn't on a loop.
pub fn Archive.loop_of(self, record: RecordId) -> List<RecordId> {
  @downstream(record).keys().filter(other => @downstream(other).has(record)).sorted()
}

fn Archive.downstream(self, record: RecordId) -> Set<RecordId> {
  @reached(from => from == :record(record), _ => true)
}
