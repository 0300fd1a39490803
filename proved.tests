// The claims would hold of a replay in which nothing ever happened.
test "a replay can wait for mail, free garbage and end a round" {
  // Any new node 1 gives out the same handles.
  var twin = node.Node<Int>.new(1, 2)
  (mailed, dropped) = (twin.create(0), twin.create(0))
  var events: List<Event> = [
    Event { node: 1, call: :create(0, 0) },
    Event { node: 1, call: :create(0, 0) },
    Event { node: 1, call: :send(0, [mailed], []) },
    Event { node: 1, call: :release(mailed) },
    Event { node: 1, call: :release(dropped) },
    Event { node: 0, call: :begin_round },
  ]

  // The newest packet is delivered first, so the mail is as late as it can be.
  for _ in 0..20 {
    for id in 0..2 { events.push(Event { node: id, call: :work(10) }) }
    packets = replay(2, 1, events)[events.size].in_transit
    newest = packets.last() else break
    events.push(Event { node: newest.to, call: :receive(packets.size - 1) })
  }

  states = replay(2, 1, events)
  report = states[events.size].nodes[0].report() else panic("the round didn't end")
  expect report.freed == 1 and report.kept == 1 and report.mail_awaited == 1
}
