// Why the token is right about when marking has ended, in terms of the counts alone. This module is
// only here for its proofs.

import ./token { Ledger }

// `opened_at` orders the ledgers by when they last opened.
pub spec data Member { ledger: Ledger, opened_at: Int }

// A round's token and ledgers, beside a true count of the messages in flight to each node.
pub spec data Counts { due: List<Int>, members: List<Member>, in_flight: List<Int>, clock: Int }

// A message is on its way to the node, or it has received one since the token's last visit.
pub spec fn Counts.is_busy(self, node: Int) -> Bool {
  @in_flight[node] > 0 or @members[node].ledger.received > 0
}

// The messages to `to` that the token hasn't heard of, from ledgers that opened before `time`.
pub spec fn unreported(members: [Member], to: Int, time: Int) -> Int {
  members.sum(member => share(member, to, time))
}

spec fn share(member: Member, to: Int, time: Int) -> Int {
  if member.opened_at < time and 0 <= to < member.ledger.sent.size {
    member.ledger.sent[to]
  } else {
    0
  }
}

pub spec fn Counts.is_well_formed(self) -> Bool {
  @clock > 0
    and @due.size == @members.size
    and @in_flight.size == @members.size
    and (every count in @in_flight { count >= 0 })
    and every member in @members {
      member.ledger.sent.size == @members.size
        and 0 <= member.opened_at < @clock
        and (member.ledger.received > 0 or every count in member.ledger.sent { count == 0 })
    }
}

// The token and the ledgers together account for every message to the node.
spec fn Counts.is_balanced(self, node: Int) -> Bool {
  @due[node] + unreported(@members, node, @clock)
    == @in_flight[node] + @members[node].ledger.received
}

// If a ledger is open, the token has a message due there, or will have once it has visited the
// ledgers that opened earlier.
spec fn Counts.is_expected(self, node: Int) -> Bool {
  @members[node].ledger.received == 0
    or @due[node] + unreported(@members, node, @members[node].opened_at) > 0
}

pub spec fn Counts.is_sound(self) -> Bool {
  @is_well_formed() and every node in 0..@members.size { @is_balanced(node) and @is_expected(node) }
}

// One node has received a message, or has sent some while its ledger was open and then perhaps
// given its counts to the token.
pub spec fn Counts.follows(self, before: Counts, node: Int) -> Bool {
  (was, now) = (before.members[node], @members[node])
  @members == before.members.with_item_at(node, now)
    and @clock == before.clock + 1
    and now.opened_at == (if was.ledger.received == 0 { before.clock } else { was.opened_at })
    and (if was.ledger.received == 0 {
      (now.ledger.received == 0 or before.in_flight[node] > 0)
        and now.ledger.sent == was.ledger.sent
    })
    and every to in 0..@members.size {
      @balance_at(node, to) == before.balance_at(node, to)
        and if to != node or now.ledger.received > 0 {
          @due[to] >= before.due[to]
            and @due[to] + now.ledger.sent[to] >= before.due[to] + was.ledger.sent[to]
        }
    }
}

// The terms of `is_balanced(to)` that one node can change.
spec fn Counts.balance_at(self, node: Int, to: Int) -> Int {
  ledger = @members[node].ledger
  @due[to] + ledger.sent[to] - @in_flight[to] - if to == node { ledger.received } else { 0 }
}

pub proof fn stays_sound(before: Counts, after: Counts, node: Int) {
  require before.is_sound(), after.is_well_formed()
  require 0 <= node < before.members.size, after.members.size == before.members.size
  require after.follows(before, node)
  claim after.is_sound()
}

// If the token has nothing due, no ledger opened before `time`. Of those that did, the earliest
// would have a message due.
proof fn none_open_before(counts: Counts, time: Int) {
  require counts.is_sound(), time >= 0
  require every count in counts.due { count <= 0 }
  claim every member in counts.members { member.ledger.received == 0 or member.opened_at >= time }
  decreases time

  if time > 0 { none_open_before(counts, time - 1) }
}

pub proof fn due_iff_busy(counts: Counts) {
  require counts.is_sound()
  claim every node in 0..counts.members.size {
    if counts.due[node] > 0 { counts.is_busy(node) }
  }

  claim if (every count in counts.due { count <= 0 }) {
    every node in 0..counts.members.size { not counts.is_busy(node) }
  }

  if (every count in counts.due { count <= 0 }) { none_open_before(counts, counts.clock) }
}
