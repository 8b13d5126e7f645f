// One site of the archive. It sees only its own heap and the messages that reach it.
//
// A reference to another site is counted at both ends. The holder releases its count once a
// collection finds that nothing here needs the reference, and the slot at the other end stays
// until every count is released.
part accounts, fetching, herding, inquiry, migration, news, pacing

import ./depot { Bulk, Depot, Order, Remains }
import ./heap { LocalHeap, Slot, SlotId, marks_are_complete }
import ./ids { Lot, RecordId, SiteId, Source, Ticks, Time, WireId, earlier }
import ./label { Answer, Crossing, Epoch, Hops, Label, Probe, local }
import ./message {
  Call, Count, Load, Message, Moves, Question, Read, Target, given_by, released_by,
}
import ./network { Network }
import ./timers { Timers }

// Where a record that isn't here can be found.
data Exit {
  site: SiteId,
  kind: ExitKind,
  count: Count = 1,         // The references that we have from that site.
  label: Label = :unheard,  // The label that we've sent it, or are waiting to send.
}

type ExitKind =
  | direct  // The record is, or once was, at that site.
  | note    // The same, and it was here before that, so we forward for its old holders.
  | relay   // That site only lent us its own reference, until the record's home grants us one.

type Place = here(Moves) | away(Exit)

// The time of a collection, and what sets the pace of news. A site only asks `network` for delays.
pub data Beat {
  now: Time,
  period: Ticks,
  network: read Network<List<Message>>,
  lots: [Lot],               // By record.
  is_uniform: Bool = false,  // Every wire has the same delay, for the whole run.
}

pub data Sweep { reclaimed: List<RecordId> = [], dropped_notes: List<RecordId> = [] }

// What a site has done with a read, or with contents that are no longer needed.
pub type Notice = served(Read) | contents_awaited(Read) | contents_dropped(RecordId)

pub type Site {
  id: SiteId,
  horizon: Hops,
  patience: Hops,  // How long a loop that we find waits for a higher site to claim it.
  restraint: Restraint,
  heap: LocalHeap<Place> = LocalHeap(),
  herd: Herd = Herd {},
  inquiries: Inquiries = Inquiries {},
  news: News = News {},
  pacing: Pacing = Pacing {},
  depot: Depot = Depot(),
  notices: List<Notice> = [],
  outbox: Map<SiteId, List<Message>> = Map(),
}
  // Whatever a site does by itself, it sends word of each reference that it gives or gives up.
  claim every method except [
    send,
    take_outbox,
    export_record,
    import_record,
    receive,
    admit,
    admit_link,
    accept_loan,
    accept_grant,
  ] { @has_same_balances(old self) }

pub fn Site.new(
  id: SiteId,
  horizon: Hops,
  patience: Hops,
  restraint: Restraint = Restraint {},
) -> Site {
  claim every record: RecordId {
    every site: SiteId {
      result.credit(record, site) == 0 and result.debt(record, site) == 0
    }
  }

  Site { id, horizon, patience, restraint }
}

pub fn Site.knows(self, record: RecordId) -> Bool { @heap.find(record) is not none }

// Returns the time from which a collection would have something to do.
pub fn Site.next_work(edit self, now: Time) -> Time? {
  if @heap.has_changed() or not @herd.summonses.is_empty() or not @inquiries.questions.is_empty() {
    return now
  }

  timer = earlier(@pacing.next_retry()?.0, @inquiries.next_timer()?.0)
  max(now, try earlier(@herd.departures.earliest(), timer))
}

pub fn Site.has_mail(self) -> Bool { not @outbox.is_empty() }

// Returns the messages to send, by their destination.
pub fn Site.take_outbox(edit self) -> Map<SiteId, List<Message>> {
  claim identical(@heap, old @heap) and @outbox.is_empty() and identical(result, old @outbox)

  replace(edit @outbox, Map())
}

pub fn Site.take_notices(edit self) -> List<Notice> { @notices.take() }

pub fn Site.create(edit self, record: RecordId, bulk: Bulk = :small) {
  _ = @heap.add(record, :here(0))
  if bulk is :large { @depot.store(record) }
}

// With `import_record` at the holder, this sets up a reference for a link in the script. A user has
// just handled the record, so it starts out as near.
pub fn Site.export_record(edit self, record: RecordId, holder: SiteId) {
  claim @has_added(old self, record, holder, credit: 1, debt: 0)

  @heap.hold(@slot_id(record), holder, :near(1))
}

pub fn Site.import_record(edit self, record: RecordId, home: SiteId) {
  claim @has_added(old self, record, home, credit: 0, debt: 1)

  _ = @heap.add(record, :away(Exit { site: home, kind: :direct }))
}

pub fn Site.link(edit self, from: Source, to: RecordId) {
  match from {
    :users(_) => @heap.link_from_users(@slot_id(to))
    :record(record) => {
      id = @slot_id(record)
      @heap.link(id, @slot_id(to))
      @review_call(id, to)
    }
  }
}

pub fn Site.unlink(edit self, from: Source, to: RecordId) {
  match from {
    :users(_) => @heap.unlink_from_users(@slot_id(to))
    :record(record) => {
      id = @slot_id(record)
      @heap.unlink(id, @slot_id(to))
      @withdraw_call(id)  // The link may have been its way round a loop.
    }
  }
}

pub fn Site.receive(edit self, from: SiteId, message: Message) {
  claim @has_booked(old self, from, message)

  match message {
    :read(request) => @read(request)
    :label(record, label, slowest) => {
      id = @slot_id(record)
      if @heap.set_holder_label(id, from, label) { @news.arrivals.push((id, slowest)) }
      @summon(from, record, label)
    }
    :release(record, count) => {
      id = @slot_id(record)
      @heap.release(id, from, count)
      @review_note(id)
    }
    :summons(record, call) => @herd.summonses.push((record, call, WireId { from, to: @id }))
    :ask(record, question) => @inquiries.questions.push((record, question))
    :move(record, load, moves) => @admit(record, load, moves, from)
    :link(record, to, target) => @admit_link(record, to, target, from)
    :refer(record, holder) => @refer(record, holder)
    :grant(record) => @accept_grant(record, from)
    :request(record) => @obey(record, :ship(from))
    :contents(record) => @accept_contents(record)
    :drop(record) => @obey(record, :drop)
  }
}

// Runs a local collection, and ships the records that are due to leave.
pub fn Site.collect(edit self, beat: Beat) -> Sweep {
  @pass_questions_on(beat.now)
  collection = @heap.collect()
  var sweep = Sweep {}
  for done, (record, place) in collection.freed {
    // The debts are only short by the references that have been freed but not yet released.
    invariant every each: RecordId {
      every site: SiteId {
        @credit(each, site) == (old self).credit(each, site)
          and @debt(each, site)
            == (old self).debt(each, site)
              - (if any i in done..collection.freed.size { collection.freed[i].0 == each } {
                count_at((old self).heap.place_of(each), site)
              } else {
                0
              })
      }
    }

    @forget(record)
    match place {
      :here(_) => sweep.reclaimed.push(record)
      :away(exit) => {
        @send(exit.site, :release(record, exit.count))
        if exit.kind is :note { sweep.dropped_notes.push(record) }
      }
    }
  }

  @news.spread(@id, @heap, collection.traced, beat)
  for id in collection.traced {
    if @retire_note(id) { sweep.dropped_notes.push(@heap.slot(id).record) }
    @update_label(id, beat)
  }

  @retry_labels(beat)
  @update_calls(collection.traced, beat)
  @review_stays(beat)
  @ship_due(beat)
  @news.forget(collection.traced)

  // This comes last, so that the other packets leave in the same order as they would without it.
  for record in sweep.reclaimed { @reclaim_contents(record) }
  sweep
}

// Has each part forget what it keeps about a record's slot, which has been freed or starts afresh.
// The depot isn't among them, since contents can outlast a slot.
fn Site.forget(edit self, record: RecordId) {
  @herd.forget(record)
  @inquiries.forget(record)
  @pacing.forget(record)
}

// Only a change is sent, so an archive that's at rest is silent.
fn Site.update_label(edit self, id: SlotId, beat: Beat) {
  Slot { record, place, label: reaching, .. } = @heap.slot(id)
  :away(before) = place else return
  crossing = Crossing {
    site: @id,
    lot: beat.lots[Int(record)],
    previous: before.label,
    answer: @inquiries.answer(record),
  }

  label = crossing.next_label(reaching, @horizon)
  if label == before.label { return }
  exit = Exit { ..before, label }
  @heap.set_place(id, :away(exit))
  @send_label(record, exit, @slowest_wire(id, exit), beat)
}

fn Site.send(edit self, to: SiteId, take message: Message) {
  // A record only goes upward, and never while links inside this site lead to it from its users.
  proved require if message is :move(record, _, _) {
    to > @id and @heap.find(record) is some(id) and not @heap.users_reach(id)
  }

  claim every site: SiteId {
    @mail_to(site) == (old self).mail_to(site) + (if site == to { [message] } else { [] })
  }

  claim every record: RecordId {
    every site: SiteId {
      @credit(record, site)
          == (old self).credit(record, site) - (if site == to { message.gives(record) } else { 0 })
        and @debt(record, site)
          == (old self).debt(record, site) + (if site == to { message.releases(record) } else { 0 })
    }
  }

  @outbox.get_or_insert(to, []).push(message)
}

fn Site.slot_id(self, record: RecordId) -> SlotId {
  @heap.find(record) else panic("a record or its forwarding note stays while anything needs it")
}
