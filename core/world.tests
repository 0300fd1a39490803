test "a packet stays in transit until its node accepts it" {
  var world = World.new(2, 1)
  _ = world.apply(:call(0, :send(1, [], [])))
  world.in_transit.push(Packet { to: 1, bytes: [9] })
  _ = world.apply(:deliver(1))
  expect world.in_transit.size == 2

  _ = world.apply(:deliver(0))
  expect world.in_transit.size == 1 and world.nodes[1].next_mail()?.from == 0
}
