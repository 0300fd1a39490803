// No other node can reach a native that isn't in its home's mail log. So what a discard frees can't
// be reached once its handle has gone.
//
// Garbage that another node has yet to sweep may refer to an address that has since been reused. So
// the argument is about the object together with the doomed group, which is called `dead` here.

part of world

spec fn World.dead(self, marks: Marks) -> Group {
  if @is_marking() { Group { members: [] } } else { marks.doomed }
}

spec fn with_member(group: Group, member: Address) -> Group {
  opaque

  claim every object: Address {
    result.has(object) == (group.has(object) or object == member)
  }

  Group { members: group.members + [member] }
}

spec fn World.is_unexported(self, object: Address) -> Bool {
  @nodes.get(object.node) is some(home) and not home.has_exported(object.slot)
}

spec fn World.matches_mail_logs(self, dead: Group) -> Bool {
  @has_all_white(dead) and every object: Address {
    if @is_unexported(object) { @mails_home(object) and @others_avoid(object, dead) }
  }
}

spec fn World.has_all_white(self, dead: Group) -> Bool {
  every node in @nodes {
    every object: Address {
      if dead.has(object) and node.has_object(object) { node.is_white(object) }
    }
  }
}

// Whether the packets that refer to the object are for its home, which has counted those of mail.
spec fn World.mails_home(self, object: Address) -> Bool {
  @nodes.get(object.node) is some(home)
    and times_mailed(@in_transit, object) <= home.returning_count(object.slot)
    and every packet in @in_transit { packet.keeps_home(object) }
}

spec fn World.others_avoid(self, object: Address, dead: Group) -> Bool {
  every id, node in @nodes {
    if id != object.node {
      node.avoids(with_member(dead, object)) and not node.has_object(object)
    }
  }
}

proof fn private_at_first(world: World) {
  require world.is_new()
  claim world.matches_mail_logs(world.dead(first_marks()))
}

proof fn privacy_is_kept(transition: Transition, marks: Marks) {
  next = transition.next_marks(marks)
  (dead, next_dead) = (transition.before.dead(marks), transition.after.dead(next))

  require transition.is_orderly(), transition.step.marks_soundly()
  require transition.before.is_safe(marks),
    transition.after.is_safe(next),
    transition.before.matches_mail_logs(dead)
  require transition.after.has_no_duplicates(),
    transition.after.is_marking() or transition.after.is_quiet()

  claim transition.after.matches_mail_logs(next_dead)

  dead_stay_dead(transition, marks)
  prove transition.before.is_cut_off(dead) and transition.after.is_cut_off(next_dead)
  prove every object: Address {
    if transition.after.is_unexported(object) {
      transition.after.mails_home(object) and transition.after.others_avoid(object, next_dead)
    }
  } by {
    was_private(transition, marks, object)
    stays_private(transition, dead, object)
    avoided_with_next(transition.after, dead, next_dead, object)
  }
}

// Whether each member that's still on a node is in the next group too.
spec fn World.carries_over(self, dead: Group, next_dead: Group) -> Bool {
  every node in @nodes {
    every object: Address {
      if dead.has(object) and node.has_object(object) { next_dead.has(object) }
    }
  }
}

proof fn dead_stay_dead(transition: Transition, marks: Marks) {
  next = transition.next_marks(marks)
  (dead, next_dead) = (transition.before.dead(marks), transition.after.dead(next))

  require transition.is_orderly(),
    transition.step.marks_soundly(),
    transition.after.has_no_duplicates()
  require transition.before.is_safe(marks),
    transition.after.is_safe(next),
    transition.before.has_all_white(dead)
  require transition.after.is_marking() or transition.after.is_quiet()

  claim transition.after.has_all_white(next_dead) and transition.after.carries_over(dead, next_dead)

  token_is_kept(transition)
  stays_cut_off(transition, dead)
  prove transition.after.has_all_white(dead)
  if transition.step.begins() {
    round_has_ended(transition.before)
  } else if transition.step.ends_marking() {
    // Every node is in the round, so one that avoids the doomed group has its members white.
    prove every node in transition.after.nodes { node.phase != :idle }
  } else if not transition.before.is_marking() {
    prove every node in transition.after.nodes {
      every object: Address {
        if node.has_object(object) { transition.after.is_taken(object) }
      }
    } by {
      counted_where_it_lives(transition.after, object)
    }
  }
}

// An export is only dropped if its address is cut off.
proof fn was_private(transition: Transition, marks: Marks, object: Address) {
  dead = transition.before.dead(marks)

  require transition.is_orderly(),
    transition.step.logs_mail(),
    transition.after.is_unexported(object)
  require transition.before.is_safe(marks), transition.before.matches_mail_logs(dead)

  claim transition.before.mails_home(object) and transition.before.others_avoid(object, dead)

  if not transition.before.is_unexported(object) {
    prove object.node == transition.id() and transition.step.may_sweep(object)
    prove transition.before.fits_node(transition.step.before) and not transition.before.is_marking()
    prove dead.has(object) and transition.before.is_only_condemned_at_home(object)
    prove every packet in transition.before.in_transit { not packet.refers_to(object) }
    prove times_mailed(transition.before.in_transit, object) == 0
  }
}

proof fn stays_private(transition: Transition, dead: Group, object: Address) {
  require transition.is_orderly(),
    transition.step.marks_soundly(),
    transition.before.is_cut_off(dead)
  require transition.before.mails_home(object), transition.before.others_avoid(object, dead)
  require transition.after.is_unexported(object)
  claim transition.after.mails_home(object) and transition.after.others_avoid(object, dead)

  (step, group) = (transition.step, with_member(dead, object))
  prove times_mailed(transition.after.in_transit, object)
    == times_mailed(transition.before.in_transit, object)
      + times_mailed(step.sent, object)
      - (step.input?.times_in_mail(object) else 0)

  if transition.id() != object.node {
    prove step.before.knows(group) and step.before.avoids(group)
    prove if step.input is some(packet) { packet.avoids(group) }
    prove every packet in step.sent { not packet.refers_to(object) }
    prove times_mailed(step.sent, object) == 0
  }
}

proof fn avoided_with_next(world: World, dead: Group, next_dead: Group, object: Address) {
  require world.others_avoid(object, dead), world.is_cut_off(next_dead)
  require world.carries_over(dead, next_dead)
  claim world.others_avoid(object, next_dead)
}

proof fn freed_is_unreachable(transition: Transition, marks: Marks, object: Address) {
  dead = transition.before.dead(marks)

  require transition.is_orderly(), transition.step.marks_soundly()
  require transition.before.is_safe(marks), transition.before.matches_mail_logs(dead)
  require transition.step.may_sweep(object) or transition.step.discards(object)

  claim not transition.after.can_reach(object)

  group = with_member(dead, object)
  prove transition.before.is_cut_off(dead)
  prove every node in transition.after.nodes { node.avoids(dead) }
  prove every packet in transition.after.in_transit { packet.avoids(dead) }
  if transition.step.may_sweep(object) {
    prove transition.before.fits_node(transition.step.before) and dead.has(object)
  } else {
    prove transition.before.is_unexported(object)
    prove transition.before.mails_home(object) and transition.before.others_avoid(object, dead)
    prove every packet in transition.before.in_transit { packet.times_in_mail(object) == 0 }
    prove not transition.after.is_root(object)
  }

  sealed_is_unreachable(transition.after, group)
}
