// Keeps probes from flooding a long chain of loops.
//
// Each time the loop at the head of such a chain disappears, a new probe starts down all the rest.
// So a reference that has passed on a well-traveled probe waits about as long as that probe took
// before it passes on another. The probes behind it merge meanwhile, and the chain costs about
// n log n messages, and not n squared.
part of site

// A reference's wait, and the slowest wire behind the last label that it sent or held back.
data Quiet { until: Time, slowest: WireId }

type Pacing {
  quiet: Map<RecordId, Quiet> = Map(),
  retries: Timers<RecordId> = Timers(),  // When to send a label that was held back.
}

fn Pacing.forget(edit self, record: RecordId) { @quiet.swap_remove(record) }

// Returns whether the reference may send this label now, and if so, notes that it has.
fn Pacing.admit(
  edit self,
  record: RecordId,
  label: Label,
  slowest: WireId,
  horizon: Hops,
  beat: Beat,
) -> Bool {
  // News that a user is near is never held back.
  claim if label is :near(_) { result }

  // A young probe isn't either, since it may be about to find the loop at the chain's head.
  if label is :far(_, hops) and hops > horizon {
    if edit @quiet.get(record) is some(quiet) and beat.now < quiet.until {
      quiet.slowest = slowest
      @retries.set(quiet.until, record)
      return false
    }

    @quiet[record] = Quiet { until: beat.now + beat.pace(slowest) * hops, slowest }
  } else {
    @quiet.swap_remove(record)
  }

  true
}

fn Pacing.next_retry(edit self) -> (Time, RecordId)? {
  @retries.next(record => @quiet.get(record)?.until)
}

// Sends the labels whose wait is over. One that's back to what was last sent still goes, since a
// summons for it may have been ignored meanwhile, and only a label makes the other site repeat it.
fn Site.retry_labels(edit self, beat: Beat) {
  while @pacing.next_retry() is some((time, record)) and time <= beat.now {
    :away(exit) = @heap.slot(@slot_id(record)).place else panic("only a reference is paced")
    quiet = @pacing.quiet.swap_remove(record) else panic("a retry has a wait")
    @send_label(record, exit, quiet.slowest, beat)
  }
}

fn Site.send_label(edit self, record: RecordId, exit: Exit, slowest: WireId, beat: Beat) {
  if @pacing.admit(record, exit.label, slowest, @horizon, beat) {
    @send(exit.site, :label(record, exit.label, slowest))
  }
}
