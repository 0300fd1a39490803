// What can't be reached as a round begins is cut off, so it stays white until its node frees it.

part of world

spec fn World.garbage(self) -> Group {
  opaque

  claim every object: Address { result.has(object) == @is_garbage(object) }

  Group { members: all_addresses().filter(object => @is_garbage(object)) }
}

// Whether the group is cut off, and each node that has a member has yet to free it in the round.
spec fn World.will_free(self, group: Group, round: Int) -> Bool {
  @is_cut_off(group) and every node in @nodes {
    every object: Address {
      if group.has(object) and node.has_object(object) {
        node.round < round or (node.round == round and node.is_white(object))
      }
    }
  }
}

// What's left at `at` of the garbage that there was at `start`.
spec fn Run.garbage_left(self, start: Int, at: Int) -> Group {
  require 0 <= start <= at < @states.size
  decreases at

  if at == start {
    @states[at].garbage()
  } else {
    @states[at].remnant_of(@garbage_left(start, at - 1))
  }
}

proof fn garbage_is_cut_off(world: World) {
  require world.is_orderly(), world.is_quiet(), every node in world.nodes { node.phase == :idle }
  require world.has_no_duplicates()
  claim world.is_cut_off(world.garbage())

  prove every node in world.nodes {
    every object: Address {
      if node.has_object(object) { world.has_object(object) }
    }
  } by {
    counted_where_it_lives(world, object)
  }

  prove every object: Address {
    if world.is_root(object) { world.can_reach(object) }
  }

  prove every source: Address {
    every target: Address {
      if world.can_reach(source) and world.has_link(source, target) { world.can_reach(target) }
    }
  } by {
    path_goes_on(world, source, target)
  }
}

proof fn has_path(world: World, length: Length, object: Address) {
  require world.is_within(length.links, object)
  claim world.can_reach(object)
}

proof fn path_goes_on(world: World, source: Address, target: Address) {
  require world.can_reach(source), world.has_link(source, target)
  claim world.can_reach(target)

  prove every length: Length {
    if world.is_within(length.links, source) { world.can_reach(target) }
  } by {
    has_path(world, Length { links: max(length.links, 0) + 1 }, target)
  }
}

proof fn stays_condemned(transition: Transition, group: Group, round: Int) {
  require transition.is_orderly(),
    transition.step.marks_soundly(),
    transition.before.will_free(group, round)
  require transition.after.has_no_duplicates()
  claim transition.after.will_free(transition.after.remnant_of(group), round)

  stays_cut_off(transition, group)
}

proof fn condemned_at(run: Run, start: Int, at: Int) {
  require run.is_lawful(), 0 <= start <= at < run.states.size, not run.states[start].is_collecting()
  claim run.states[at].will_free(run.garbage_left(start, at), run.states[start].round() + 1)
  claim if at > start { run.states[at].round() >= run.states[start + 1].round() }
  decreases at

  sound_at(run, at)
  if at == start {
    round_has_ended(run.states[at])
    garbage_is_cut_off(run.states[at])
  } else {
    sound_at(run, at - 1)
    condemned_at(run, start, at - 1)
    token_is_kept(run.transitions[at - 1])
    stays_condemned(
      run.transitions[at - 1],
      run.garbage_left(start, at - 1),
      run.states[start].round() + 1,
    )
  }
}

proof fn left_or_freed(run: Run, start: Int, end: Int, object: Address) {
  require 0 <= start <= end < run.states.size, run.states[start].is_garbage(object)
  require run.is_lawful()
  claim (run.garbage_left(start, end).has(object) and run.states[end].has_object(object))
    or any at in start..end { frees(run.states, at, object) }
  decreases end

  sound_at(run, end)
  if end > start { left_or_freed(run, start, end - 1, object) }
}

proof fn none_is_left(world: World, group: Group, round: Int, object: Address) {
  require world.will_free(group, round), group.has(object)
  require every node in world.nodes { node.round >= round and node.phase == :idle }
  claim not world.has_object(object)

  prove world.is_nowhere(object)
}

proof fn garbage_is_freed(run: Run, start: Int, end: Int, object: Address) {
  require run.is_lawful(), spans_round(run.states, start, end), run.states[start].is_garbage(object)
  claim any at in start..end { frees(run.states, at, object) }

  sound_at(run, start)
  sound_at(run, end)
  token_is_kept(run.transitions[start])
  condemned_at(run, start, end)
  round_has_ended(run.states[end])
  left_or_freed(run, start, end, object)
  prove if run.garbage_left(start, end).has(object) { not run.states[end].has_object(object) } by {
    none_is_left(
      run.states[end],
      run.garbage_left(start, end),
      run.states[start].round() + 1,
      object,
    )
  }
}
