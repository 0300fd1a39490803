fn three_ledgers() -> List<Ledger> { List.filled(3, Ledger.new(3)) }

test "with no messages, the token goes round once" {
  var token = Token.new(3), ledgers = three_ledgers()
  for node in 0..3 {
    expect not token.awaits_message(node, ledgers[node])
    token.visit(node, edit ledgers[node])
    expect not ledgers[node].is_open()
    expect token.next_stop(node) == if node < 2 { some(node + 1) } else { none }
  }
}

test "the token goes straight to where a slow message is due, and waits there" {
  var token = Token.new(3), ledgers = three_ledgers()
  ledgers[2].count_sent(1)
  for node in 0..3 { token.visit(node, edit ledgers[node]) }
  expect token.next_stop(2) == 1 and token.awaits_message(1, ledgers[1])

  ledgers[1].count_received()
  expect not token.awaits_message(1, ledgers[1])
  token.visit(1, edit ledgers[1])
  expect token.next_stop(1) is none
}

test "the token waits for a message that a node sent to itself" {
  var ledger = Ledger.new(1)
  ledger.count_sent(0)
  expect Token.new(1).awaits_message(0, ledger)
}

// This is the case that fools a single total of sends and receipts.
test "a receipt that's counted before its send doesn't hide a message in flight" {
  var token = Token.new(3), ledgers = three_ledgers()
  token.visit(0, edit ledgers[0])

  // Node 1 wakes node 0 behind the token's back, and node 0 sends to both of the others.
  ledgers[1].count_sent(0)
  ledgers[0].count_received()
  ledgers[0].count_sent(1)
  ledgers[0].count_sent(2)
  ledgers[2].count_received()
  token.visit(1, edit ledgers[1])
  token.visit(2, edit ledgers[2])
  expect token.due.sum() == 0
  expect token.next_stop(2) == 0
}
