test "a packet stays in transit until its own node receives it" {
  var world = World.new(2, 1)
  _ = world.apply(Event { node: 0, call: :send(1, [], []) })
  _ = world.apply(Event { node: 0, call: :receive(0) })
  expect world.in_transit.size == 1

  _ = world.apply(Event { node: 1, call: :receive(0) })
  expect world.in_transit.is_empty() and world.nodes[1].next_mail()?.from == 0
}
