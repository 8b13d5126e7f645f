// Keeps probes from flooding a long chain of loops.
//
// Each time the loop at the head of such a chain disappears, a new probe starts down all the rest.
// So a reference that has passed on a well-traveled probe waits about as long as that probe took
// before it passes on another. The probes behind it merge meanwhile, and the chain costs about
// n log n messages, and not n squared.
part of site

type Pacing {
  quiet_until: Map<RecordId, Time> = Map(),
  retries: Heap<(Time, RecordId)> = Heap(),  // When to look again at a label that was held back.
}

// Returns whether the reference may send this label now, and if so, notes that it has.
fn Pacing.admit(edit self, record: RecordId, label: Label, horizon: Hops, beat: Beat) -> Bool {
  // News that a user is near is never held back.
  claim if label is :near(_) { result }

  // A young probe isn't either, since it may be about to find the loop at the chain's head.
  if label is :far(_, hops) and hops > horizon {
    if @quiet_until.get(record) is some(time) and beat.now < time {
      @retries.push((time, record), is_sooner)
      return false
    }

    @quiet_until[record] = beat.now + beat.pace * hops
  } else {
    @quiet_until.swap_remove(record)
  }

  true
}

// Returns the next retry that's still wanted.
fn Pacing.next_retry(edit self) -> (Time, RecordId)? {
  loop {
    (time, record) = try @retries.peek()
    if @quiet_until.get(record) == time { return (time, record) }
    @retries.pop(is_sooner)
  }
}

// Has this collection trace the references whose wait is over.
fn Site.retry_labels(edit self, now: Time) {
  while @pacing.next_retry() is some((time, record)) and time <= now {
    @pacing.quiet_until.swap_remove(record)
    @heap.touch(@slot_id(record))
  }
}
