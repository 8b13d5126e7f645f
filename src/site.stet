// One site of the archive. It sees only its own heap and the messages that reach it.
//
// A reference to another site is counted at both ends. The holder releases its count once a
// collection finds that nothing here needs the reference, and the slot at the other end stays
// until every count is released.
import ./heap { LocalHeap, SlotId }
import ./ids { RecordId, SiteId, Source }
import ./label { Crossing, Hops, Label }
import ./message { Message }

// Where a record that isn't here can be found.
data Exit {
  site: SiteId,
  count: Int = 1,          // The references that we have from that site.
  sent: Label = :unheard,  // The last label that we sent it.
}

type Place = here | away(Exit)
data State { place: Place }

pub type Site {
  id: SiteId,
  horizon: Hops,
  heap: LocalHeap<State> = LocalHeap(),
  outbox: Map<SiteId, List<Message>> = Map(),
}

pub fn Site.new(id: SiteId, horizon: Hops) -> Site { Site { id, horizon } }
pub fn Site.has_work(self) -> Bool { @heap.has_changed() }
pub fn Site.knows(self, record: RecordId) -> Bool { @heap.find(record) is not none }

// Returns the messages to send, by their destination.
pub fn Site.take_outbox(edit self) -> Map<SiteId, List<Message>> { replace(edit @outbox, Map()) }

pub fn Site.create(edit self, record: RecordId) { _ = @heap.add(record, State { place: :here }) }

// With `import_record` at the holder, this sets up a reference for a link in the script. A user has
// just handled the record, so it starts out as near.
pub fn Site.export_record(edit self, record: RecordId, holder: SiteId) {
  @heap.hold(@slot_id(record), holder, :near(1))
}

pub fn Site.import_record(edit self, record: RecordId, home: SiteId) {
  _ = @heap.add(record, State { place: :away(Exit { site: home }) })
}

pub fn Site.link(edit self, from: Source, to: RecordId) {
  match from {
    :users(_) => @heap.link_from_users(@slot_id(to))
    :record(record) => @heap.link(@slot_id(record), @slot_id(to))
  }
}

pub fn Site.unlink(edit self, from: Source, to: RecordId) {
  match from {
    :users(_) => @heap.unlink_from_users(@slot_id(to))
    :record(record) => @heap.unlink(@slot_id(record), @slot_id(to))
  }
}

pub fn Site.receive(edit self, from: SiteId, message: Message) {
  match message {
    :label(record, label) => @heap.set_holder_label(@slot_id(record), from, label)
    :release(record, count) => @heap.release(@slot_id(record), from, count)
  }
}

// Runs a local collection, and returns the records that it reclaimed.
pub fn Site.collect(edit self) -> List<RecordId> {
  collection = @heap.collect()
  var reclaimed = List<RecordId>()
  for (record, state) in collection.freed {
    match state.place {
      :here => reclaimed.push(record)
      :away(exit) => @send(exit.site, :release(record, exit.count))
    }
  }

  for id in collection.traced { @send_label(id) }
  reclaimed
}

// Only a change is sent, so an archive that's at rest is silent.
fn Site.send_label(edit self, id: SlotId) {
  edit slot = @heap.slot(id)
  (record, reaching) = (slot.record, slot.label)
  if edit slot.state.place is :away(exit) {
    label = Crossing { site: @id, record, previous: exit.sent }.next_label(reaching, @horizon)
    if label == exit.sent { return }
    exit.sent = label
    @send(exit.site, :label(record, label))
  }
}

fn Site.send(edit self, to: SiteId, take message: Message) {
  @outbox.get_or_insert(to, []).push(message)
}

fn Site.slot_id(self, record: RecordId) -> SlotId {
  @heap.find(record) else panic("a record or its forwarding note stays while anything needs it")
}
