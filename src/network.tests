// Sends 100 numbered packets at once, and returns their numbers as they arrive.
fn arrivals(faults: Faults) -> List<Int> {
  var network = Network(faults, random.new(1)), numbers = List<Int>()
  for from in 0..100 {
    network.send(Packet { from, to: 0, message: :summary(Map()) })
  }

  for _ in 0..faults.delay { numbers.extend(network.advance().map(packet => packet.from)) }
  numbers
}

test "each fault happens when it's asked for, and only then" {
  perfect = Faults { loss: 0, repeat: 0, delay: 1, crash: 0 }
  in_order = List.filled_by(100, i => i)
  expect arrivals(perfect) == in_order
  expect arrivals(Faults { ..perfect, loss: 100 }) == []
  expect arrivals(Faults { ..perfect, repeat: 100 }) == in_order.flat_map(i => [i, i])

  delayed = arrivals(Faults { ..perfect, delay: 5 })
  expect delayed != in_order and delayed.sorted() == in_order
}
