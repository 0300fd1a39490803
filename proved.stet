// Proves that the token is right about when marking has ended, for any number of nodes and any
// order of sends, receipts and visits. This file is only here for its proofs.
//
// It runs the real Token and Ledger, beside a true count of the messages in flight.

import ./core/token { Ledger, Token }

// Events before the token's first visit also stand for the mail that was sent before the round.
pub type Event = send(Size, Size) | receive(Size) | visit(Size)

// `opened_at` orders the ledgers by when they last opened. Only the proof uses it.
pub data Member { ledger: Ledger, opened_at: Int }

pub data Round { token: Token, members: List<Member>, in_flight: List<Size>, clock: Int }

// No message is in flight, and no node may send one.
pub spec fn is_quiet(round: Round) -> Bool {
  every node in 0..round.members.size { not is_busy(round, node) }
}

// A message is on its way to the node, or it has received one since the token's last visit.
pub spec fn is_busy(round: Round, node: Int) -> Bool {
  round.in_flight[node] > 0 or round.members[node].ledger.received > 0
}

// Returns the state after some events, and where the token would then go from the node `holder`.
// An event that can't happen is skipped.
pub fn replay(node_count: Size, events: [Event], holder: Size) -> (Round, Size?) {
  require holder < node_count

  // The token ends the marking exactly when it has ended everywhere.
  claim (result.1 is none) == is_quiet(result.0)

  // It never goes to a node for nothing.
  claim if result.1 is some(next) { is_busy(result.0, next) }

  var round = start(node_count)
  for event in events {
    // The proof is an induction on the events, each of which keeps the round sound.
    invariant is_sound(round) and round.members.size == node_count

    match event {
      :send(from, to) => if from < node_count
          and to < node_count
          and round.members[from].ledger.is_open() {
        send(edit round, from, to)
      }
      :receive(node) => if node < node_count and round.in_flight[node] > 0 {
        receive(edit round, node)
      }
      :visit(node) => if node < node_count { visit(edit round, node) }
    }
  }

  next = round.token.next_stop(holder)
  proof due_iff_busy(round)
  (round, next)
}

// The messages to `to` that the token hasn't heard of, from ledgers that opened before `time`.
spec fn unreported(members: [Member], to: Int, time: Int) -> Int {
  members.sum(member => share(member, to, time))
}

spec fn share(member: Member, to: Int, time: Int) -> Int {
  if member.opened_at < time and 0 <= to < member.ledger.sent.size {
    member.ledger.sent[to]
  } else {
    0
  }
}

spec fn is_well_formed(round: Round) -> Bool {
  round.clock > 0
    and round.token.due.size == round.members.size
    and round.in_flight.size == round.members.size
    and every member in round.members {
      member.ledger.sent.size == round.members.size
        and 0 <= member.opened_at < round.clock
        and (member.ledger.received > 0 or every count in member.ledger.sent { count == 0 })
    }
}

// The token and the ledgers together account for every message to the node.
spec fn is_balanced(round: Round, node: Int) -> Bool {
  round.token.due[node] + unreported(round.members, node, round.clock)
    == round.in_flight[node] + round.members[node].ledger.received
}

// If a ledger is open, the token has a message due there, or will have once it has visited the
// ledgers that opened earlier.
spec fn is_expected(round: Round, node: Int) -> Bool {
  round.members[node].ledger.received == 0
    or round.token.due[node] + unreported(round.members, node, round.members[node].opened_at) > 0
}

spec fn is_sound(round: Round) -> Bool {
  is_well_formed(round) and every node in 0..round.members.size {
    is_balanced(round, node) and is_expected(round, node)
  }
}

fn start(node_count: Size) -> Round {
  claim is_sound(result) and result.members.size == node_count

  members = List.filled(node_count, Member { ledger: Ledger.new(node_count), opened_at: 0 })
  Round { token: Token.new(node_count), members, in_flight: List.filled(node_count, 0), clock: 1 }
}

fn send(edit round: Round, from: Size, to: Size) {
  proved require is_sound(round)
  proved require from < round.members.size and to < round.members.size
  proved require round.members[from].ledger.received > 0
  claim is_sound(round) and round.members.size == old round.members.size

  round.members[from].ledger.count_sent(to)
  round.in_flight[to] += 1
}

fn receive(edit round: Round, node: Size) {
  proved require is_sound(round)
  proved require node < round.members.size and round.in_flight[node] > 0
  claim is_sound(round) and round.members.size == old round.members.size

  if not round.members[node].ledger.is_open() { round.members[node].opened_at = round.clock }
  round.members[node].ledger.count_received()
  round.in_flight[node] -= 1
  round.clock += 1
  proof none_opened_later(old round.members, old round.clock)
}

fn visit(edit round: Round, node: Size) {
  proved require is_sound(round)
  proved require node < round.members.size
  claim is_sound(round) and round.members.size == old round.members.size

  round.token.visit(node, edit round.members[node].ledger)
}

proof fn none_opened_later(members: [Member], time: Int) {
  require every member in members { member.opened_at < time }
  claim every to: Int {
    unreported(members, to, time + 1) == unreported(members, to, time)
  }
}

// If the token has nothing due, no ledger opened before `time`. Of those that did, the earliest
// would have a message due.
proof fn none_open_before(round: Round, time: Int) {
  require is_sound(round), time >= 0
  require every count in round.token.due { count <= 0 }
  claim every member in round.members { member.ledger.received == 0 or member.opened_at >= time }
  decreases time

  if time > 0 { none_open_before(round, time - 1) }
}

proof fn due_iff_busy(round: Round) {
  require is_sound(round)
  claim every node in 0..round.members.size {
    if round.token.due[node] > 0 { is_busy(round, node) }
  }

  claim if (every count in round.token.due { count <= 0 }) { is_quiet(round) }

  if (every count in round.token.due { count <= 0 }) { none_open_before(round, round.clock) }
}
