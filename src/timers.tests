type Owner = ann | bo | cy

test "the next timer is the first in the owner's table, however often that has changed" (
  changes: List<(Owner, u8?)>,
) {
  var timers = Timers<Int>.new(), due = Map<Int, Time>()
  for (owner, change) in changes {
    if change is some(time) {
      due[Int(owner)] = time
      timers.set(time, Int(owner))
    } else {
      due.swap_remove(Int(owner))
    }

    expected = due.map((key, time) => (time, key)).min()
    expect timers.next(key => due.get(key)) == expected and timers.earliest() == expected?.0
  }
}
