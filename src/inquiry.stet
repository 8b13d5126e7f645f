// Keeps a live loop from being shipped again each time that it grows onto a higher site.
//
// A record that has used its free moves doesn't follow a call at once. When it's due to leave, it
// sends a question round its loop. A reference that's at the horizon answers by vouching for its
// target. That label overrides the loop's probe, which ends the call, and it lasts until the way
// from that reference is cut. If no answer comes in time, the call goes on, and nothing else that
// it reaches has to ask. It's given as long again to get round the loop.
//
// A question only follows links forward, so it can't affect a loop that merely leads to the record.
part of site

// How often a record moves before it has to ask, and the crossings that it then waits for an
// answer.
pub data Restraint { free_moves: Moves = 2, wait: Hops = 64 }

// How many crossings inside the horizon a question goes on. As the users move away, those
// references come to be at the horizon, and have the answer ready.
const answers_ahead = 6

// A call for this probe has stopped at a record, until it's time to ask, and then to give up.
data Stay { probe: Probe, until: Time, has_asked: Bool = false }

// The latest question that has reached a slot, and how far it was from the users then. If they move
// further off, the nearer references take over the answer, and the labels beyond them needn't
// change.
data Asked { question: Question, distance: Hops }

type Inquiries {
  stays: Map<RecordId, Stay> = Map(),  // A stay lasts as long as its slot carries its probe.
  timers: Timers<RecordId> = Timers(),
  asked: Map<RecordId, Asked> = Map(),
  questions: List<(RecordId, Question)> = [],  // Those that have come since the last collection.
}

fn Inquiries.forget(edit self, record: RecordId) {
  @stays.swap_remove(record)
  @asked.swap_remove(record)
}

// Drops the stays whose slots no longer carry their probes.
fn Inquiries.follow_labels(edit self, heap: LocalHeap<Place>, traced: [SlotId]) {
  if @stays.is_empty() { return }
  for id in traced {
    Slot { record, label, .. } = heap.slot(id)
    if @stays.get(record) is some(stay) and label.probe() != stay.probe {
      @stays.swap_remove(record)
    }
  }
}

// Returns whether the call has to stop at the slot for now.
fn Site.stops_call(edit self, id: SlotId, call: Call) -> Bool {
  Slot { record, place, .. } = @heap.slot(id)
  :here(moves) = place else return false
  if moves < @restraint.free_moves or call.probe.site <= @id { return false }
  if call.is_unanswered {
    @inquiries.stays.swap_remove(record)
    return false
  }

  if not @inquiries.stays.has(record) {
    @inquiries.stay(record, Stay { probe: call.probe, until: call.departure })
  }

  true
}

fn Inquiries.stay(edit self, record: RecordId, stay: Stay) {
  @stays[record] = stay
  @timers.set(stay.until, record)
}

fn Inquiries.next_timer(edit self) -> (Time, RecordId)? {
  @timers.next(record => @stays.get(record)?.until)
}

// Asks for each record that's due to leave, and lets the call go on if the answer is overdue.
fn Site.review_stays(edit self, beat: Beat) {
  while @inquiries.next_timer() is some((time, record)) and time <= beat.now {
    stay = @inquiries.stays.swap_remove(record) else panic("a timer has a stay")
    id = @slot_id(record)
    call = @find_call(id, beat) else continue  // It may no longer lead round the loop.
    deadline = beat.now + i128(@restraint.wait) * beat.pace(call.slowest)
    if stay.has_asked {
      @spread_call(id, Call { ..call, departure: deadline, is_unanswered: true })
    } else {
      @inquiries.stay(record, Stay { ..stay, until: deadline, has_asked: true })
      @inquiries.questions.push((record, Question { deadline, epoch: stay.probe.epoch }))
    }
  }
}

// This comes before a collection, which may drop a note that has a question to forward.
fn Site.pass_questions_on(edit self, now: Time) {
  for (record, question) in @inquiries.questions.take() {
    if question.deadline <= now { continue }
    if @heap.find(record) is some(id) { @spread_question(id, question) }
  }
}

// Passes the question to all that the slot leads to, here and at other sites, unless it's well
// inside the horizon.
fn Site.spread_question(edit self, start: SlotId, latest: Question) {
  var pending: List<SlotId> = [start]
  while pending.pop() is some(id) {
    Slot { record, place, label, .. } = @heap.slot(id)
    last = @inquiries.asked.get(record)?.question
    question = latest.merged(last else latest)
    if question == last { continue }

    distance: Hops? = if label is :near(hops) { hops } else { none }
    @inquiries.asked[record] = Asked { question, distance: distance else @horizon }
    if place is :away(_) and distance is not none { @heap.touch(id) }  // It may have to answer.
    if label == local or (distance is some(hops) and hops + answers_ahead <= @horizon) { continue }

    for link in @heap.slot(id).links { pending.push(link.slot) }
    if place is :away(exit) { @send(exit.site, :ask(record, question)) }

    // A reference that leads in from outside the loop may be at the horizon too.
    for at in 0..@heap.slot(id).holders.size {
      holder = @heap.slot(id).holders[at]
      if holder.label is not :near(_) { @send(holder.site, :ask(record, question)) }
    }
  }
}

// Returns what a reference vouches with while it's at the horizon, if it's been asked.
fn Inquiries.answer(self, record: RecordId) -> Answer? {
  asked = try @asked.get(record)
  Answer { epoch: asked.question.epoch, distance: asked.distance }
}
