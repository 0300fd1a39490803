// An object is in at most one place, and has its address to itself.

part of world

pub spec fn World.has_no_duplicates(self) -> Bool {
  every object: Address { @copies_of(object) <= Int(@is_taken(object)) }
}

spec fn World.is_nowhere(self, object: Address) -> Bool {
  (every node in @nodes { not node.has_object(object) })
    and every packet in @in_transit { packet.copies_of(object) == 0 }
}

proof fn counted_where_it_lives(world: World, object: Address) {
  claim world.copies_of(object) >= 0
  claim (world.copies_of(object) == 0) == world.is_nowhere(object)
}

proof fn copies_after(transition: Transition, object: Address) {
  require transition.is_in_order()
  claim transition.after.copies_of(object)
    == transition.before.copies_of(object) + transition.step.gain_of(object)
}

// An address is only given up if no other node has its object, and nothing refers to it.
proof fn nothing_is_duplicated(transition: Transition, marks: Marks) {
  require transition.is_orderly(), transition.step.marks_soundly()
  require transition.before.is_safe(marks), transition.before.has_no_duplicates()
  claim transition.after.has_no_duplicates()

  prove every object: Address {
    transition.after.copies_of(object) <= Int(transition.after.is_taken(object))
  } by {
    copies_after(transition, object)
    if transition.before.is_taken(object)
        and not transition.after.is_taken(object)
        and not transition.step.discards(object) {
      prove transition.before.fits_node(transition.step.before)
        and not transition.before.is_marking()
      prove marks.doomed.has(object) and transition.before.is_only_condemned_at_home(object)
      prove every packet in transition.after.in_transit { packet.avoids(marks.doomed) }
      prove transition.after.is_nowhere(object)
      counted_where_it_lives(transition.after, object)
    }
  }
}
