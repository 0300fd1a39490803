// An object is in at most one place, and has its address to itself.

part of world

pub spec fn World.has_no_duplicates(self) -> Bool {
  every object: Address { @copies_of(object) <= Int(@is_taken(object)) }
}

spec fn World.is_nowhere(self, object: Address) -> Bool {
  (every node in @nodes { not node.has_object(object) })
    and every packet in @in_transit { packet.copies_of(object) == 0 }
}

proof fn counted_where_it_lives(world: World, object: Address) {
  claim world.copies_of(object) >= 0
  claim (world.copies_of(object) == 0) == world.is_nowhere(object)
}

proof fn copies_after(move: Move, object: Address) {
  require move.is_in_order()
  claim move.after.copies_of(object) == move.before.copies_of(object) + move.step.gain_of(object)
}

// An address is only given up if no other node has its object, and nothing refers to it.
proof fn nothing_is_duplicated(move: Move, marks: Marks) {
  require move.is_orderly(), move.step.marks_soundly()
  require move.before.is_safe(marks), move.before.has_no_duplicates()
  claim move.after.has_no_duplicates()

  prove every object: Address {
    move.after.copies_of(object) <= Int(move.after.is_taken(object))
  } by {
    copies_after(move, object)
    if move.before.is_taken(object)
        and not move.after.is_taken(object)
        and not move.step.discards(object) {
      prove move.before.fits_node(move.step.before) and not move.before.is_marking()
      prove marks.doomed.has(object) and move.before.is_only_condemned_at_home(object)
      prove every packet in move.after.in_transit { packet.avoids(marks.doomed) }
      prove move.after.is_nowhere(object)
      counted_where_it_lives(move.after, object)
    }
  }
}
