// The real token and ledgers match the packets in transit, so marking ends exactly when the cluster
// is quiet.

part of world

spec fn World.is_counted(self, counts: Counts) -> Bool {
  @counts_new_mail()
    and if @is_marking() {
      counts.is_sound() and @matches(counts) and @has_token_of(counts)
    } else {
      @is_quiet()
    }
}

// The next round's ledgers have counted the mail that it will wait for.
spec fn World.counts_new_mail(self) -> Bool {
  every to, node in @nodes {
    1 + @total_sent(@round() + 1, to)
      == awaited_count(@in_transit, @round() + 1, to) + node.received_in(@round() + 1)
  }
}

spec fn World.total_sent(self, round: Int, to: Int) -> Int {
  @nodes.sum(node => node.sent_in(round, to))
}

spec fn World.matches(self, counts: Counts) -> Bool {
  counts.members.size == @nodes.size
    and counts.in_flight == @awaited_counts()
    and every id, node in @nodes { counts.members[id].ledger == node.ledger_of(@round()) }
}

spec fn World.awaited_counts(self) -> List<Int> {
  range_list(0, @nodes.size).map(to => awaited_count(@in_transit, @round(), to))
}

spec fn World.has_token_of(self, counts: Counts) -> Bool {
  (every node in @nodes {
    if node.held_token() is some(token) { token.due == counts.due }
  })
    and every packet in @in_transit {
      if packet.message().content is :token(token) {
        token.due == counts.due and (token.due.get(packet.to) else 0) > 0
      }
    }
}

// Whether the token is only on its way to a node that has news for it, or has a packet coming.
pub spec fn World.token_has_cause(self) -> Bool {
  every packet in @in_transit {
    if packet.is_token() {
      @nodes.get(packet.to) is some(node)
        and node.received_in(@round()) + awaited_count(@in_transit, @round(), packet.to) > 0
    }
  }
}

spec fn World.first_counts(self) -> Counts {
  members = @nodes.map(node => Member { ledger: node.ledger_of(@round()), opened_at: 0 })
  Counts { due: @nodes.map(_ => 1), members, in_flight: @awaited_counts(), clock: 1 }
}

spec fn Transition.next_counts(self, counts: Counts) -> Counts {
  if @step.begins() { return @after.first_counts() }
  was = counts.members.get(@id()) else return counts
  opened_at = if was.ledger.received == 0 { counts.clock } else { was.opened_at }
  now = Member { ledger: @step.after.ledger_of(@after.round()), opened_at }
  Counts {
    due: @next_due(counts.due),
    members: counts.members.with_item_at(@id(), now),
    in_flight: @after.awaited_counts(),
    clock: counts.clock + 1,
  }
}

spec fn Transition.next_due(self, due: List<Int>) -> List<Int> {
  if @step.gives_up_token() and @step.before.held_token() is some(token) {
    range_list(0, due.size).map(to => @step.due_after(token, to))
  } else {
    due
  }
}

spec fn Transition.is_orderly(self) -> Bool {
  @is_in_order() and @before.is_orderly() and @after.is_orderly()
}

proof fn counted_at_first(world: World) {
  require world.is_new()
  claim world.is_counted(world.first_counts())

  order_at_first(world)
}

proof fn counts_are_kept(transition: Transition, counts: Counts) {
  require transition.is_in_order(),
    transition.before.is_orderly(),
    transition.before.is_counted(counts)
  claim transition.after.is_orderly()
    and transition.after.is_counted(transition.next_counts(counts))

  order_is_kept(transition)
  token_is_kept(transition)
  if transition.step.begins() {
    counts_begin(transition)
  } else {
    new_mail_is_counted(transition)
    if transition.before.is_marking() {
      counts_follow(transition, counts)
      token_follows(transition, counts)
      if transition.step.ends_marking() {
        quiet_if_nothing_is_due(transition.after, transition.next_counts(counts))
      }
    } else {
      stays_quiet(transition)
    }
  }
}

proof fn awaited_after(transition: Transition, round: Int) {
  require transition.is_in_order()
  claim every to: Int {
    awaited_count(transition.after.in_transit, round, to)
      == awaited_count(transition.before.in_transit, round, to)
        + awaited_count(transition.step.sent, round, to)
        - Int(to == transition.id() and transition.step.receives_for(round))
  }
}

// A node that hasn't joined the round counts for it in its next ledger.
proof fn node_counts(transition: Transition) {
  require transition.is_orderly()
  claim transition.step.counts_for(transition.after.round() + 1)
  claim transition.step.gives_up_token() or transition.step.counts_for(transition.after.round())
}

proof fn new_mail_is_counted(transition: Transition) {
  require transition.is_orderly(),
    transition.before.counts_new_mail(),
    transition.after.round() == transition.before.round()
  claim transition.after.counts_new_mail()

  awaited_after(transition, transition.after.round() + 1)
  node_counts(transition)
}

proof fn stays_quiet(transition: Transition) {
  require transition.is_orderly(),
    transition.before.is_quiet(),
    transition.after.round() == transition.before.round()
  claim transition.after.is_quiet()

  node_counts(transition)
}

proof fn counts_begin(transition: Transition) {
  require transition.is_orderly(), transition.step.begins(), transition.before.counts_new_mail()

  (world, counts) = (transition.after, transition.after.first_counts())
  claim world.counts_new_mail() and world.matches(counts) and world.has_token_of(counts)
  claim counts.is_sound()

  token_is_kept(transition)
  node_counts(transition)
  awaited_after(transition, world.round())
  awaited_after(transition, world.round() + 1)
  prove every to: Int { transition.before.total_sent(world.round() + 1, to) == 0 }
  prove every to: Int {
    awaited_count(transition.before.in_transit, world.round() + 1, to) == 0
  }

  prove every to: Int {
    termination.unreported(counts.members, to, 1) == world.total_sent(world.round(), to)
  }
}

proof fn counts_follow(transition: Transition, counts: Counts) {
  require transition.is_orderly(),
    not transition.step.begins(),
    transition.after.round() == transition.before.round()
  require counts.is_sound(),
    transition.before.matches(counts),
    transition.before.has_token_of(counts)

  next = transition.next_counts(counts)
  claim next.is_sound() and transition.after.matches(next)

  awaited_after(transition, transition.after.round())
  node_counts(transition)
  prove next.is_well_formed() by { cases transition.step.gives_up_token() }
  if transition.step.gives_up_token() {
    visit_is_counted(transition, counts)
  } else {
    packets_are_counted(transition, counts)
  }

  termination.stays_sound(counts, next, transition.id())
}

proof fn visit_is_counted(transition: Transition, counts: Counts) {
  require transition.is_orderly(),
    transition.step.gives_up_token(),
    transition.after.round() == transition.before.round()
  require counts.is_well_formed(),
    transition.before.matches(counts),
    transition.before.has_token_of(counts)
  claim transition.next_counts(counts).follows(counts, transition.id())

  awaited_after(transition, transition.after.round())
  prove transition.before.fits_node(transition.step.before)
  prove transition.step.before.round == transition.after.round()
    and transition.step.after.round == transition.after.round()
  prove transition.step.before.held_token() is some(token) and token.due == counts.due
  prove counts.members[transition.id()].ledger
    == transition.step.before.ledger_of(transition.after.round())
}

proof fn packets_are_counted(transition: Transition, counts: Counts) {
  require transition.is_orderly(), transition.after.round() == transition.before.round()
  require not transition.step.begins(), not transition.step.gives_up_token()
  require counts.is_well_formed(), transition.before.matches(counts)
  claim transition.next_counts(counts).follows(counts, transition.id())

  round = transition.after.round()
  awaited_after(transition, round)
  node_counts(transition)
  prove transition.before.fits_node(transition.step.before)
    and transition.after.fits_node(transition.step.after)
  (was, now) = (transition.step.before.ledger_of(round), transition.step.after.ledger_of(round))
  prove counts.members[transition.id()].ledger == was
  prove now.received == was.received + Int(transition.step.receives_for(round))
  prove every to in 0..counts.members.size {
    now.sent[to] == was.sent[to] + awaited_count(transition.step.sent, round, to)
  }

  prove if transition.step.receives_for(round) { counts.in_flight[transition.id()] > 0 }
  prove if was.received == 0 { now.sent == was.sent }
}

proof fn token_follows(transition: Transition, counts: Counts) {
  require transition.is_orderly(), not transition.step.begins()
  require counts.is_well_formed(),
    transition.before.matches(counts),
    transition.before.has_token_of(counts)

  next = transition.next_counts(counts)
  claim transition.after.has_token_of(next)
  claim if transition.step.ends_marking() {
    every count in next.due { count <= 0 }
  }

  if transition.step.gives_up_token() {
    prove transition.before.in_transit.count(packet => packet.is_token()) == 0
    prove transition.after.nodes.count(node => node.held_token() is not none) == 0
  }
}

proof fn quiet_if_nothing_is_due(world: World, counts: Counts) {
  require world.is_orderly(), counts.is_sound(), world.matches(counts)
  require every count in counts.due { count <= 0 }
  claim world.is_quiet()

  termination.due_iff_busy(counts)
  prove every packet in world.in_transit {
    awaited_count(world.in_transit, world.round(), packet.to) == 0
  } by {
    prove not counts.is_busy(packet.to)
  }
}

proof fn token_has_cause(world: World, counts: Counts) {
  require world.is_orderly(), world.is_counted(counts)
  claim world.token_has_cause()

  if world.is_marking() { termination.due_iff_busy(counts) }
}
