// What sites say to each other, and what that costs.
import ./ids { RecordId }
import ./label { Label }

pub type Message =
  | label(RecordId, Label)  // My reference to your record now has this label.
  | release(RecordId, Int)  // I give up this many references to your record.

// The bytes that a message would take on the wire, with a byte for each tag and four for each id or
// number.
pub fn Message.overhead(self) -> Int {
  match self {
    :label(_, :near(_)) => 10
    :label(_, _) => 22
    :release(_, _) => 9
  }
}
