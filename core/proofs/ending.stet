// The real token and ledgers match the packets in transit, so marking ends exactly when the cluster
// is quiet.

part of world

spec fn World.is_counted(self, counts: Counts) -> Bool {
  @counts_new_mail()
    and if @is_marking() {
      counts.is_sound() and @matches(counts) and @has_token_of(counts)
    } else {
      @is_quiet()
    }
}

// The next round's ledgers have counted the mail that it will wait for.
spec fn World.counts_new_mail(self) -> Bool {
  every to, node in @nodes {
    1 + @total_sent(@round() + 1, to)
      == awaited_count(@in_transit, @round() + 1, to) + node.received_in(@round() + 1)
  }
}

spec fn World.total_sent(self, round: Int, to: Int) -> Int {
  @nodes.sum(node => node.sent_in(round, to))
}

spec fn World.matches(self, counts: Counts) -> Bool {
  counts.members.size == @nodes.size
    and counts.in_flight == @awaited_counts()
    and every id, node in @nodes { counts.members[id].ledger == node.ledger_of(@round()) }
}

spec fn World.awaited_counts(self) -> List<Int> {
  range_list(0, @nodes.size).map(to => awaited_count(@in_transit, @round(), to))
}

spec fn World.has_token_of(self, counts: Counts) -> Bool {
  (every node in @nodes {
    if node.held_token() is some(token) { token.due == counts.due }
  })
    and every packet in @in_transit {
      if packet.message().content is :token(token) {
        token.due == counts.due and (token.due.get(packet.to) else 0) > 0
      }
    }
}

// Whether the token is only on its way to a node that has news for it, or has a packet coming.
pub spec fn World.token_has_cause(self) -> Bool {
  every packet in @in_transit {
    if packet.is_token() {
      @nodes.get(packet.to) is some(node)
        and node.received_in(@round()) + awaited_count(@in_transit, @round(), packet.to) > 0
    }
  }
}

spec fn World.first_counts(self) -> Counts {
  members = @nodes.map(node => Member { ledger: node.ledger_of(@round()), opened_at: 0 })
  Counts { due: @nodes.map(_ => 1), members, in_flight: @awaited_counts(), clock: 1 }
}

spec fn Move.next_counts(self, counts: Counts) -> Counts {
  if @step.begins() { return @after.first_counts() }
  was = counts.members.get(@id()) else return counts
  opened_at = if was.ledger.received == 0 { counts.clock } else { was.opened_at }
  now = Member { ledger: @step.after.ledger_of(@after.round()), opened_at }
  Counts {
    due: @next_due(counts.due),
    members: counts.members.with_item_at(@id(), now),
    in_flight: @after.awaited_counts(),
    clock: counts.clock + 1,
  }
}

spec fn Move.next_due(self, due: List<Int>) -> List<Int> {
  if @step.gives_up_token() and @step.before.held_token() is some(token) {
    range_list(0, due.size).map(to => @step.due_after(token, to))
  } else {
    due
  }
}

spec fn Move.is_orderly(self) -> Bool {
  @is_in_order() and @before.is_orderly() and @after.is_orderly()
}

proof fn counted_at_first(world: World) {
  require world.is_new()
  claim world.is_counted(world.first_counts())

  order_at_first(world)
}

proof fn counts_are_kept(move: Move, counts: Counts) {
  require move.is_in_order(), move.before.is_orderly(), move.before.is_counted(counts)
  claim move.after.is_orderly() and move.after.is_counted(move.next_counts(counts))

  order_is_kept(move)
  token_is_kept(move)
  if move.step.begins() {
    counts_begin(move)
  } else {
    new_mail_is_counted(move)
    if move.before.is_marking() {
      counts_follow(move, counts)
      token_follows(move, counts)
      if move.step.ends_marking() {
        quiet_if_nothing_is_due(move.after, move.next_counts(counts))
      }
    } else {
      stays_quiet(move)
    }
  }
}

proof fn awaited_after(move: Move, round: Int) {
  require move.is_in_order()
  claim every to: Int {
    awaited_count(move.after.in_transit, round, to)
      == awaited_count(move.before.in_transit, round, to)
        + awaited_count(move.step.sent, round, to)
        - Int(to == move.id() and move.step.receives_for(round))
  }
}

// A node that hasn't joined the round counts for it in its next ledger.
proof fn node_counts(move: Move) {
  require move.is_orderly()
  claim move.step.counts_for(move.after.round() + 1)
  claim move.step.gives_up_token() or move.step.counts_for(move.after.round())
}

proof fn new_mail_is_counted(move: Move) {
  require move.is_orderly(),
    move.before.counts_new_mail(),
    move.after.round() == move.before.round()
  claim move.after.counts_new_mail()

  awaited_after(move, move.after.round() + 1)
  node_counts(move)
}

proof fn stays_quiet(move: Move) {
  require move.is_orderly(), move.before.is_quiet(), move.after.round() == move.before.round()
  claim move.after.is_quiet()

  node_counts(move)
}

proof fn counts_begin(move: Move) {
  require move.is_orderly(), move.step.begins(), move.before.counts_new_mail()

  (world, counts) = (move.after, move.after.first_counts())
  claim world.counts_new_mail() and world.matches(counts) and world.has_token_of(counts)
  claim counts.is_sound()

  token_is_kept(move)
  node_counts(move)
  awaited_after(move, world.round())
  awaited_after(move, world.round() + 1)
  prove every to: Int { move.before.total_sent(world.round() + 1, to) == 0 }
  prove every to: Int {
    awaited_count(move.before.in_transit, world.round() + 1, to) == 0
  }

  prove every to: Int {
    termination.unreported(counts.members, to, 1) == world.total_sent(world.round(), to)
  }
}

proof fn counts_follow(move: Move, counts: Counts) {
  require move.is_orderly(), not move.step.begins(), move.after.round() == move.before.round()
  require counts.is_sound(), move.before.matches(counts), move.before.has_token_of(counts)

  next = move.next_counts(counts)
  claim next.is_sound() and move.after.matches(next)

  awaited_after(move, move.after.round())
  node_counts(move)
  prove next.is_well_formed() by { cases move.step.gives_up_token() }
  if move.step.gives_up_token() {
    visit_is_counted(move, counts)
  } else {
    packets_are_counted(move, counts)
  }

  termination.stays_sound(counts, next, move.id())
}

proof fn visit_is_counted(move: Move, counts: Counts) {
  require move.is_orderly(), move.step.gives_up_token(), move.after.round() == move.before.round()
  require counts.is_well_formed(), move.before.matches(counts), move.before.has_token_of(counts)
  claim move.next_counts(counts).follows(counts, move.id())

  awaited_after(move, move.after.round())
  prove move.before.fits_node(move.step.before)
  prove move.step.before.round == move.after.round() and move.step.after.round == move.after.round()
  prove move.step.before.held_token() is some(token) and token.due == counts.due
  prove counts.members[move.id()].ledger == move.step.before.ledger_of(move.after.round())
}

proof fn packets_are_counted(move: Move, counts: Counts) {
  require move.is_orderly(), move.after.round() == move.before.round()
  require not move.step.begins(), not move.step.gives_up_token()
  require counts.is_well_formed(), move.before.matches(counts)
  claim move.next_counts(counts).follows(counts, move.id())

  round = move.after.round()
  awaited_after(move, round)
  node_counts(move)
  prove move.before.fits_node(move.step.before) and move.after.fits_node(move.step.after)
  (was, now) = (move.step.before.ledger_of(round), move.step.after.ledger_of(round))
  prove counts.members[move.id()].ledger == was
  prove now.received == was.received + Int(move.step.receives_for(round))
  prove every to in 0..counts.members.size {
    now.sent[to] == was.sent[to] + awaited_count(move.step.sent, round, to)
  }

  prove if move.step.receives_for(round) { counts.in_flight[move.id()] > 0 }
  prove if was.received == 0 { now.sent == was.sent }
}

proof fn token_follows(move: Move, counts: Counts) {
  require move.is_orderly(), not move.step.begins()
  require counts.is_well_formed(), move.before.matches(counts), move.before.has_token_of(counts)

  next = move.next_counts(counts)
  claim move.after.has_token_of(next)
  claim if move.step.ends_marking() {
    every count in next.due { count <= 0 }
  }

  if move.step.gives_up_token() {
    prove move.before.in_transit.count(packet => packet.is_token()) == 0
    prove move.after.nodes.count(node => node.held_token() is not none) == 0
  }
}

proof fn quiet_if_nothing_is_due(world: World, counts: Counts) {
  require world.is_orderly(), counts.is_sound(), world.matches(counts)
  require every count in counts.due { count <= 0 }
  claim world.is_quiet()

  termination.due_iff_busy(counts)
  prove every packet in world.in_transit {
    awaited_count(world.in_transit, world.round(), packet.to) == 0
  } by {
    prove not counts.is_busy(packet.to)
  }
}

proof fn token_has_cause(world: World, counts: Counts) {
  require world.is_orderly(), world.is_counted(counts)
  claim world.token_has_cause()

  if world.is_marking() { termination.due_iff_busy(counts) }
}
