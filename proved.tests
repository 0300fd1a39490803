// Adds events until two nodes have nothing left to do, and returns the last state. The newest
// packet is delivered first, so mail is as late as it can be.
fn settle(edit events: List<Event>) -> World {
  for _ in 0..20 {
    for id in 0..2 { events.push(:call(id, :work(10))) }
    packets = replay(2, 1, events)[events.size].in_transit
    if not packets.is_empty() { events.push(:deliver(packets.size - 1)) }
  }

  replay(2, 1, events)[events.size]
}

// The claims would hold of a replay in which nothing ever happened.
test "a replay can wait for mail, free garbage and end a round" {
  // Any new node 1 gives out the same handles.
  var twin = node.Node<Int>.new(1, 2)
  (mailed, dropped) = (twin.create(0), twin.create(0))
  var events: List<Event> = [
    :call(1, :create(0, 0)),
    :call(1, :create(0, 0)),
    :call(1, :send(0, [mailed], [])),
    :call(1, :release(mailed)),
    :call(1, :release(dropped)),
    :call(0, :begin_round),
  ]

  report = settle(edit events).nodes[0].report() else panic("the round didn't end")
  expect report.freed == 1 and report.kept == 1 and report.mail_awaited == 1
}

test "a replay can move an object during a round, send it mail, and free it and its address" {
  var twins = List.filled_by(2, id => node.Node<Int>.new(id, 2))
  (object, moved, mailed) = (twins[0].create(0), twins[1].create(0), twins[1].create(0))
  var events: List<Event> = [
    :call(0, :create(7, 0)),
    :call(0, :begin_round),
    :call(0, :move(1, [object], [])),
    :call(0, :send_to_object(object, [], [])),
    :call(0, :release(object)),
  ]

  expect settle(edit events).nodes.map(each => each.object_count()) == [0, 1]
  events.append([:call(1, :release(moved)), :call(1, :release(mailed)), :call(0, :begin_round)])
  expect settle(edit events).nodes[0].report()?.freed == 1

  events.push(:call(0, :begin_round))
  var home = copy settle(edit events).nodes[0]
  fresh = home.create(8)
  expect home.address(fresh) == Address { node: 0, slot: 0 }
}

test "a replay can discard an object during a round, and leaves one that's in the mail" {
  var twin = node.Node<Int>.new(0, 2)
  (mailed, scratch) = (twin.create(0), twin.create(0))
  var events: List<Event> = [
    :call(0, :create(0, 0)),
    :call(0, :create(0, 0)),
    :call(0, :send(1, [mailed], [])),
    :call(0, :begin_round),
    :call(0, :discard(mailed)),
    :call(0, :discard(scratch)),
  ]

  report = settle(edit events).nodes[0].report() else panic("the round didn't end")
  expect report.freed == 0 and report.kept == 1
}
