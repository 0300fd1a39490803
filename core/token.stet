// Decides when marking has ended, by Mattern's vector counters ("Algorithms for distributed
// termination detection", 1987).
//
// Each node counts messages in a ledger, and the token empties the ledgers as it goes round. It has
// a count for each node and not just one total, so it can wait where a slow message is due, and
// pass over the nodes that have nothing new to tell it. A single total would send it round and
// round for as long as any message was delayed.

// The messages that one node has sent and received since the token last came by.
pub type Ledger { pub readonly sent: List<Size>, pub readonly received: Size }

// The start of a round counts as one message to every node, which is received as the node joins.
pub fn Ledger.new(node_count: Size) -> Ledger {
  Ledger { sent: List.filled(node_count, 0), received: 1 }
}

// A node may only send while its ledger is open, since only then is the token sure to come back.
pub fn Ledger.is_open(self) -> Bool { @received > 0 }

pub fn Ledger.count_sent(edit self, to: Size) {
  require @is_open()

  @sent[to] += 1
}

pub fn Ledger.count_received(edit self) { @received += 1 }

// For each node, the messages that are known to have been sent to it, less those that it's known to
// have received. That's negative if the token has heard of a receipt before the send.
pub data Token { due: List<Int> }

pub fn Token.new(node_count: Size) -> Token { Token { due: List.filled(node_count, 1) } }

// Whether the token knows of more messages to a node than have arrived there.
pub fn Token.awaits_message(self, node: Size, ledger: Ledger) -> Bool {
  @due[node] + ledger.sent[node] > ledger.received
}

// Moves a node's counts to the token, which closes its ledger until it next receives a message.
pub fn Token.visit(edit self, node: Size, edit ledger: Ledger) {
  require ledger.sent.size == @due.size
  claim @due.size == old @due.size and ledger.sent.size == old ledger.sent.size
  claim ledger.received == 0 and every count in ledger.sent { count == 0 }
  claim every to in 0..@due.size {
    @due[to]
      == (old @due)[to] + (old ledger.sent)[to] - if to == node { old ledger.received } else { 0 }
  }

  for to, count in ledger.sent { @due[to] += count }
  @due[node] -= ledger.received
  ledger.sent.fill(0)
  ledger.received = 0
}

// Returns the next node round the ring that has a message due, or none if marking has ended.
pub fn Token.next_stop(self, node: Size) -> Size? {
  require node < @due.size
  claim if result is some(next) {
    next < @due.size and @due[next] > 0
  } else {
    every count in @due { count <= 0 }
  }

  for next in node + 1..@due.size {
    if @due[next] > 0 { return next }
  }

  @due.find_where(count => count > 0)
}
