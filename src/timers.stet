// A queue of timers, for an owner that keeps the time which each key is due at in a table of its
// own.
//
// A timer is never removed or moved. The owner just changes its table, and a timer that no longer
// agrees with that is dropped when it gets to the front.
import ./ids { Time }

pub type Timers<K: Ordered + Plain> { queue: Heap<(Time, K)> = Heap() }

pub fn Timers.new() -> Timers<K> { Timers {} }

pub fn Timers.set(edit self, time: Time, key: K) { @queue.push((time, key), (a, b) => a < b) }

// Returns the first timer that's still wanted, and leaves it in the queue. A tie goes to the lesser
// key. `due_time` looks a key up in the owner's table.
pub fn Timers.next(edit self, due_time: fn(K) -> Time?) -> (Time, K)? {
  loop {
    (time, key) = try @queue.peek()
    if due_time(key) == time { return (time, key) }
    @queue.pop((a, b) => a < b)
  }
}

// Returns the time of the first timer, whether or not it's still wanted.
pub fn Timers.earliest(self) -> Time? { @queue.peek()?.0 }
