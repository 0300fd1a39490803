// The rules of a round that each call on a node keeps. They're all that the proof about a whole
// cluster knows of a node's phases, token and counts.

part of node

// One call on a node, with the packet that it accepted and those that it made.
internal spec data Step<T: Owned> {
  before: Node<T>,
  after: Node<T>,
  input: Packet?,
  sent: List<Packet>,
}

internal spec fn Node.step_from(self, before: Node<T>, input: Packet?) -> Step<T> {
  Step { before, after: self, input, sent: @outgoing[min(before.outgoing.size, @outgoing.size)..] }
}

internal spec fn Node.is_new(self, id: Int, node_count: Int) -> Bool {
  @id == id
    and @node_count == node_count
    and @round == 0
    and @phase == :idle
    and @token is none
    and @reports_due == 0
    and @outgoing.is_empty()
    and @is_settled()
    and (every object: Address { not @has_object(object) and not @has_handle_to(object) })
    and @next_ledger.received == 1
    and every count in @next_ledger.sent { count == 0 }
}

internal spec fn Node.unsent(self) -> List<Packet> { @outgoing }

internal spec fn Node.held_token(self) -> Token? { @token }

internal spec fn Node.shares_due(self) -> Int { @reports_due }

// This is for the node's own round or the next.
internal spec fn Node.ledger_of(self, round: Int) -> Ledger {
  if round == @round { @ledger } else { @next_ledger }
}

// A round after the next has a new ledger's counts, so joining a round changes no round's counts.
internal spec fn Node.sent_in(self, round: Int, to: Int) -> Int {
  if round > @round + 1 { 0 } else { @ledger_of(round).sent.get(to) else 0 }
}

internal spec fn Node.received_in(self, round: Int) -> Int {
  if round > @round + 1 { 1 } else { @ledger_of(round).received }
}

internal spec fn Step.joins(self) -> Bool { @after.round != @before.round }

internal spec fn Step.begins(self) -> Bool { @joins() and @input is none }

internal spec fn Step.starts_sweeping(self) -> Bool {
  @before.phase == :marking and @after.phase == :sweeping
}

internal spec fn Step.ends_marking(self) -> Bool { @starts_sweeping() and @input is none }

internal spec fn Step.finishes(self) -> Bool {
  @before.phase == :sweeping and @after.phase == :idle
}

internal spec fn Step.gives_up_token(self) -> Bool {
  @before.token is not none and @after.token is none
}

internal spec fn Step.receives_for(self, round: Int) -> Bool {
  @input is some(packet) and packet.is_awaited_by(round)
}

internal spec fn Step.keeps_protocol(self) -> Bool {
  @changes_phase_in_order() and @counts_shares() and @carries_token() and @counts_messages()
}

// A node goes from idle to marking, to sweeping and back, and each change has its cause.
internal spec fn Step.changes_phase_in_order(self) -> Bool {
  @after.id == @before.id
    and @after.node_count == @before.node_count
    and (if @joins() {
      @after.round == @before.round + 1
        and @before.phase == :idle
        and @after.phase == :marking
        and @begins() == (@before.id == coordinator)
    } else {
      @after.phase == @before.phase or @starts_sweeping() or @finishes()
    })
    and (if @input?.message() is some(message) {
      @after.round == max(@before.round, message.round)
        and if @starts_sweeping() { message.content is :sweep and message.round == @after.round }
    })
    and every packet in @sent {
      packet.to < @after.node_count
        and packet.message().round == @after.round
        and (if packet.is_batch() { @before.phase == :marking })
        and (if packet.message().content is :sweep { @ends_marking() })
        and if packet.is_share() { packet.to == coordinator }
    }
}

// Each other node tells the coordinator as it finishes, and the next round waits for them all.
internal spec fn Step.counts_shares(self) -> Bool {
  @sent.count(packet => packet.is_share()) == Int(@finishes() and @before.id != coordinator)
    and if @begins() {
      @before.reports_due == 0 and @after.reports_due == @after.node_count - 1
    } else {
      @after.reports_due == @before.reports_due - Int(@input is some(packet) and packet.is_share())
    }
}

// The token is made as a round begins and dropped as marking ends, and is never copied or lost.
internal spec fn Step.carries_token(self) -> Bool {
  @sent.count(packet => packet.is_token()) + Int(@ends_marking()) == Int(@gives_up_token())
    and if @begins() {
      @after.token is some(token)
        and token.due.size == @after.node_count
        and every count in token.due { count == 1 }
    } else if @input is some(packet) and packet.message().content is :token(token) {
      @before.token is none and @after.token == token
    } else if @before.token is some(token) and @after.token is none {
      @input is none
        and @before.phase == :marking
        and @before.ledger.received > 0
        and @reports_to(token)
    } else {
      @after.token == @before.token
    }
}

// The token leaves with the node's counts added to it, and marking only ends if nothing is then
// due.
spec fn Step.reports_to(self, token: Token) -> Bool {
  (every packet in @sent {
    if packet.message().content is :token(passed) {
      passed.due.size == @after.node_count
        and (passed.due.get(packet.to) else 0) > 0
        and every to in 0..passed.due.size { passed.due[to] == @due_after(token, to) }
    }
  })
    and if @ends_marking() {
      every to in 0..@after.node_count { @due_after(token, to) <= 0 }
    }
}

internal spec fn Step.due_after(self, token: Token, to: Int) -> Int {
  (token.due.get(to) else 0)
    + @before.sent_in(@before.round, to)
    + awaited_count(@sent, @before.round, to)
    - if to == @before.id { @before.ledger.received } else { 0 }
}

// A round's ledger counts just the packets that the round waits for, until the token empties it.
internal spec fn Step.counts_messages(self) -> Bool {
  @counts_for(@after.round + 1)
    and if @gives_up_token() {
      @after.ledger.received == 0 and every count in @after.ledger.sent { count == 0 }
    } else {
      @counts_for(@after.round)
    }
}

internal spec fn Step.counts_for(self, round: Int) -> Bool {
  @after.received_in(round) == @before.received_in(round) + Int(@receives_for(round))
    and (every to: Int {
      @after.sent_in(round, to) == @before.sent_in(round, to) + awaited_count(@sent, round, to)
    })
    and every packet in @sent {
      if packet.is_awaited_by(round) { @before.received_in(round) > 0 }
    }
}

// Whether the node has sent batches since it was `before`, and counted them, and sent nothing else.
spec fn Node.has_sent_batches(self, before: Node<T>) -> Bool {
  step = @step_from(before, none)
  before.outgoing.is_prefix_of(@outgoing)
    and step.counts_for(@round)
    and every packet in step.sent {
      packet.is_batch()
        and packet.is_from(@id)
        and packet.message().round == @round
        and packet.to < @node_count
    }
}

spec fn Node.has_sent_only(self, before: Node<T>, content: Content) -> Bool {
  before.outgoing.is_prefix_of(@outgoing) and every packet in @step_from(before, none).sent {
    packet.message() == Message { round: @round, content } and packet.to < @node_count
  }
}

proof fn flushing_then_passing<T: Owned>(flush: Step<T>, pass: Step<T>, both: Step<T>) {
  require identical(flush.after, pass.before), flush.input is none, pass.input is none
  require identical(both, Step { ..flush, after: pass.after, sent: flush.sent + pass.sent })
  require flush.keeps_protocol(), not flush.joins(), not flush.gives_up_token()
  require pass.keeps_protocol(), pass.gives_up_token()
  require every packet in pass.sent { not packet.is_batch() }
  claim both.keeps_protocol()
  claim every target: Address {
    times_batched(both.sent, target) == times_batched(flush.sent, target)
  }

  claim every note: Note {
    times_noted(both.sent, both.before.id, note) == times_noted(flush.sent, both.before.id, note)
  }

  prove every to: Int {
    awaited_count(both.sent, both.after.round, to)
      == awaited_count(flush.sent, both.after.round, to)
        + awaited_count(pass.sent, both.after.round, to)
  }

  prove every to: Int {
    awaited_count(both.sent, both.after.round + 1, to)
      == awaited_count(flush.sent, both.after.round + 1, to)
        + awaited_count(pass.sent, both.after.round + 1, to)
  }

  prove every packet in flush.sent { not packet.is_token() }
  prove if both.before.token is some(token) {
    every to: Int { both.due_after(token, to) == pass.due_after(token, to) }
  }
}

// Joining a round changes no round's counts, so it may as well be part of accepting the packet.
proof fn joining_first<T: Owned>(before: Node<T>, accept: Step<T>) {
  joined = accept.before

  require accept.keeps_protocol(), not accept.joins(), accept.input is not none
  require every packet in accept.sent { packet.is_mail() }
  require identical(joined, before)
    or (joined.has_next_counts_of(before)
      and before.id != coordinator
      and accept.after.phase == :marking
      and accept.input?.message().round == joined.round)

  claim Step { ..accept, before }.keeps_protocol()
}

spec fn Node.has_next_counts_of(self, before: Node<T>) -> Bool {
  @id == before.id
    and @node_count == before.node_count
    and @round == before.round + 1
    and before.phase == :idle
    and @phase == :marking
    and @token == before.token
    and @reports_due == before.reports_due
    and @ledger == before.next_ledger
    and @next_ledger.received == 1
    and every count in @next_ledger.sent { count == 0 }
}
