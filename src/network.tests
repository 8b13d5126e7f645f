pub fn packets_on<T>(network: Network<T>) -> [Packet<T>] { network.packets.unordered() }

// Returns each packet's time of arrival and its contents.
fn deliver_all(edit network: Network<Int>) -> List<(Time, Int)> {
  var delivered = List<(Time, Int)>()
  while network.next_arrival() is some(time) {
    packet = network.take_next() else panic("a packet is due")
    delivered.push((time, packet.contents))
  }

  delivered
}

test "a link has its own delay in both directions, or else the default" {
  var network = Network<Int>.new(5)
  network.set_delay(0, 1, 30)
  network.send(100, 0, 1, 1)
  network.send(101, 1, 0, 2)
  network.send(102, 0, 2, 3)
  expect deliver_all(edit network) == [(107, 3), (130, 1), (131, 2)]
  expect network.delay_of(WireId { from: 1, to: 0 }) == 30
  expect network.delay_of(WireId { from: each(0, 1, 3), to: 2 }) == 5
}

test "a wire keeps its order however its delay changes" (delays: List<Ticks>) {
  var network = Network<Int>.new(1)
  for index, delay in delays {
    network.set_delay(0, 1, delay)
    network.send(index, 0, 1, index)
  }

  expect deliver_all(edit network).map(each => each.1) == List.filled_by(delays.size, i => i)
}
