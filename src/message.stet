// What sites say to each other, and what that costs.
import ./ids { RecordId, SiteId, Source, Time, WireId }
import ./label { Epoch, Label, Probe }

// A user's request to follow a link. `crossings` counts the wires that it has been down.
pub data Read { from: Source, record: RecordId, crossings: u32 = 0 }

// What goes with a record that moves.
pub type Load =
  | whole         // Its contents do.
  | bare(SiteId)  // They stay behind, and that site is their keeper (depot.stet).

// A number of references.
pub type Count = Int where it >= 1

// How often a record has moved.
pub type Moves = u32

// The probe whose loop a slot is on, and the time for that loop's records to leave.
pub data Call {
  probe: Probe,
  departure: Time,
  slowest: WireId,              // The slowest wire behind the probe, or that the call has come by.
  is_unanswered: Bool = false,  // A record has asked about the loop, and no user was found.
}

// Asks whether a user is near a loop whose probe has this epoch. It lapses at the deadline.
pub data Question { deadline: Time, epoch: Epoch }

// Returns one question that stands for both.
pub fn Question.merged(self, other: Question) -> Question {
  Question { deadline: max(@deadline, other.deadline), epoch: max(@epoch, other.epoch) }
}

pub type Message =
  | read(Read)
  // My reference to your record now has this label, and this is the slowest wire behind that news.
  | label(RecordId, Label, WireId)
  | release(RecordId, Count)  // I give up this many references to your record.
  | summons(RecordId, Call)  // Your reference is on this call's loop.
  | ask(RecordId, Question)  // If your slot, or one that it leads to, is at the horizon, say so.
  | move(RecordId, Load, Moves)  // This record is now yours, and I hold one reference to it.
  | link(RecordId, RecordId, Target)  // A link of a record that moves in this same packet.
  | refer(RecordId, SiteId)  // Pass this on to the record's home: that site needs its address.
  | grant(RecordId)  // The record is here, and you hold one more reference to it.
  | request(RecordId)  // Ship me this record's contents, once you have them.
  | contents(RecordId)  // Here are the contents that you requested.
  | drop(RecordId)  // This record is gone, so drop its contents, once you have them.

// How the receiver of a moved link finds its target.
pub type Target =
  | known  // My own reference leads to you.
  | lent   // You hold one more reference to my slot, which leads to it.

// The bytes that a message would take on the wire, with a byte for each tag, eight for a time and
// four for any other number. A record's own bytes are counted apart. The wire that a label or a
// call names only sets the simulated timers, and isn't counted. A tag has room to say whether a
// call is unanswered, and whether a record has moved once or more often.
pub fn Message.overhead(self) -> Int {
  match self {
    :read(_) => 13
    :label(_, :near(_), _) => 10
    :label(_, :vouched(_, _), _) => 14
    :label(_, _, _) => 22
    :release(_, _) | :link(_, _, _) | :refer(_, _) | :move(_, :bare(_), _) => 9
    :summons(_, _) => 25
    :ask(_, _) => 17
    :move(_, :whole, _) | :grant(_) | :request(_) | :contents(_) | :drop(_) => 5
  }
}

// The references to the sender's slot for this record that the message hands to its receiver.
pub spec fn Message.gives(self, record: RecordId) -> Int {
  match self {
    :grant(about) | :link(_, about, :lent) => Int(about == record)
    else => 0
  }
}

// The references to the receiver's slot that it hands back. A move is a release in reverse: the
// sender's note counts its reference before the new home does.
pub spec fn Message.releases(self, record: RecordId) -> Int {
  match self {
    :release(about, count) if about == record => count
    :move(about, _, _) if about == record => -1
    else => 0
  }
}

pub spec fn has_move(messages: [Message], record: RecordId) -> Bool {
  any message in messages { message is :move(about, _, _) and about == record }
}

pub spec fn given_by(messages: [Message], record: RecordId) -> Int {
  claim result >= 0

  messages.sum(message => message.gives(record))
}

pub spec fn released_by(messages: [Message], record: RecordId) -> Int {
  claim result >= 0 or has_move(messages, record)

  messages.sum(message => message.releases(record))
}
