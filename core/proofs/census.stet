// While no object is made or discarded, a round counts each one once, as freed or as kept.

part of world

// This includes the objects that are on their way.
pub spec fn World.object_count(self) -> Int {
  @nodes.sum(node => Int(node.object_count())) + @in_transit.sum(packet => packet.object_count())
}

// Whether the latest report keeps the objects that there are, and frees the rest of those that
// there were.
pub spec fn World.reports_change_from(self, earlier: World) -> Bool {
  @nodes.get(coordinator) is some(first)
    and first.id == coordinator
    and first.report() is some(report)
    and report.kept == @object_count()
    and report.freed + report.kept == earlier.object_count()
}

spec fn World.freed_in(self, round: Int) -> Int {
  @nodes.sum(node => node.freed_in(round)) + @in_transit.sum(packet => packet.freed())
}

spec fn World.kept_in(self, round: Int) -> Int {
  @nodes.sum(node => node.kept_in(round)) + @in_transit.sum(packet => packet.kept_in(round))
}

spec fn World.adds_up(self, round: Int, total: Int) -> Bool {
  @kept_in(round) == @object_count() and @freed_in(round) + @kept_in(round) == total
}

proof fn adds_up_at_first(world: World) {
  require world.is_orderly(), not world.is_collecting()
  claim world.adds_up(world.round() + 1, world.object_count())

  prove every packet in world.in_transit { not packet.is_share() }
}

proof fn totals_after(transition: Transition, round: Int) {
  require transition.changes_one_node(),
    transition.carries_packets(),
    transition.step.tallies_for(round)
  claim transition.after.object_count() == transition.before.object_count() - transition.step.loss()
  claim transition.after.freed_in(round)
    == transition.before.freed_in(round) + transition.step.loss()
  claim transition.after.kept_in(round) == transition.before.kept_in(round) - transition.step.loss()
}

proof fn still_adds_up(transition: Transition, total: Int) {
  require transition.is_in_order(), transition.before.is_orderly(), transition.after.is_orderly()
  require transition.tallies_objects(), transition.before.adds_up(transition.after.round(), total)
  claim transition.after.adds_up(transition.after.round(), total)

  prove transition.after.fits_node(transition.step.after)
  prove transition.step.tallies_for(transition.after.round())

  totals_after(transition, transition.after.round())
}

proof fn report_has_all(world: World) {
  require world.is_orderly(), world.is_quiet(), not world.is_collecting(), world.round() > 0
  claim world.nodes[coordinator].report() is some(report)
    and report.freed == world.freed_in(world.round())
    and report.kept == world.kept_in(world.round())

  round_has_ended(world)
  prove every packet in world.in_transit { not packet.is_share() }
  prove world.nodes[1..].sum(node => node.freed_in(world.round())) == 0
  prove world.nodes[1..].sum(node => node.kept_in(world.round())) == 0
}

// Whether a round begins after `states[start]`, and is still the latest at `states[end]`, and no
// object is made or discarded in between.
pub spec fn is_steady(states: [World], events: [Event], start: Int, end: Int) -> Bool {
  0 <= start < end < min(states.size, events.size + 1)
    and states[start].round() < states[start + 1].round()
    and states[start + 1].round() == states[end].round()
    and every at in start..end { not events[at].makes_or_discards() }
}

pub spec fn Run.tallies_objects(self, events: [Event]) -> Bool {
  @transitions.size <= events.size and every at, transition in @transitions {
    events[at].makes_or_discards() or transition.tallies_objects()
  }
}

proof fn rounds_only_rise(run: Run, start: Int, end: Int) {
  require run.is_lawful(), 0 <= start <= end < run.states.size
  claim run.states[start].round() <= run.states[end].round()
  decreases end

  if start < end { rounds_only_rise(run, start, end - 1) }
}

proof fn adds_up_at(run: Run, events: [Event], start: Int, end: Int) {
  require run.is_lawful(), run.tallies_objects(events), is_steady(run.states, events, start, end)
  claim run.states[end].adds_up(run.states[end].round(), run.states[start].object_count())
  decreases end

  sound_at(run, end - 1)
  sound_at(run, end)
  token_is_kept(run.transitions[end - 1])
  if end == start + 1 {
    adds_up_at_first(run.states[start])
  } else {
    rounds_only_rise(run, start + 1, end - 1)
    adds_up_at(run, events, start, end - 1)
  }

  still_adds_up(run.transitions[end - 1], run.states[start].object_count())
}

pub proof fn reports_add_up(run: Run, events: [Event]) {
  require run.is_lawful(), run.tallies_objects(events)
  claim every start, state in run.states {
    every end in 0..run.states.size {
      if is_steady(run.states, events, start, end) and not run.states[end].is_collecting() {
        run.states[end].reports_change_from(state)
      }
    }
  } by {
    adds_up_at(run, events, start, end)
    sound_at(run, end)
    report_has_all(run.states[end])
  }
}
