// The claims would hold of a replay in which nothing ever happened.
test "a replay can wait for mail, free garbage and end a round" {
  // Any new node 1 gives out the same handles.
  var twin = node.Node<Int>.new(1, 2)
  (mailed, dropped) = (twin.create(0), twin.create(0))
  var events: List<Event> = [
    :call(1, :create(0, 0)),
    :call(1, :create(0, 0)),
    :call(1, :send(0, [mailed], [])),
    :call(1, :release(mailed)),
    :call(1, :release(dropped)),
    :call(0, :begin_round),
  ]

  // The newest packet is delivered first, so the mail is as late as it can be.
  for _ in 0..20 {
    for id in 0..2 { events.push(:call(id, :work(10))) }
    packets = replay(2, 1, events)[events.size].in_transit
    if packets.is_empty() { break }
    events.push(:deliver(packets.size - 1))
  }

  states = replay(2, 1, events)
  report = states[events.size].nodes[0].report() else panic("the round didn't end")
  expect report.freed == 1 and report.kept == 1 and report.mail_awaited == 1
}
