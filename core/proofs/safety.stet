// What's white when marking ends can't be reached.
//
// Take any group that every node's marking is set to miss. Then no node referred to it as it joined
// the round, and no awaited packet did, so the application can't have come by a reference to it
// since. When the cluster is quiet, the white objects are such a group.
//
// The application can shade objects on a node that the token has left. So the argument goes by each
// node as it was when its ledger was last open, which is called `reported` here.

part of world

spec fn World.has_joined(self, id: Int) -> Bool { @nodes.get(id)?.round == @round() }

spec fn World.is_white(self, object: Address) -> Bool {
  @nodes.get(object.node) is some(home) and home.is_white(object.slot)
}

spec data Marks { reported: List<Node<Int>>, doomed: Group }

spec fn World.is_safe(self, marks: Marks) -> Bool {
  if @is_marking() { @marks_safely(marks.reported) } else { @sweeps_safely(marks.doomed) }
}

spec fn World.marks_safely(self, reported: [Node<Int>]) -> Bool {
  @follows_reports(reported) and @delivers_batches(reported) and every group: Group {
    if @will_miss(reported, group) { @keeps_out_of(reported, group) }
  }
}

spec fn World.sweeps_safely(self, doomed: Group) -> Bool {
  @is_cut_off(doomed)
    and (every object: Address {
      if @is_white(object) { doomed.has(object) }
    })
    and every node in @nodes { node.is_settled() }
}

spec fn World.follows_reports(self, reported: [Node<Int>]) -> Bool {
  reported.size == @nodes.size and every id, node in @nodes {
    if @has_joined(id) { follows_report(node, reported[id]) }
  }
}

spec fn is_open(node: Node<Int>) -> Bool { node.received_in(node.round) > 0 }

spec fn follows_report(node: Node<Int>, reported: Node<Int>) -> Bool {
  if is_open(node) { return identical(node, reported) }
  reported.is_settled()
    and reported.id == node.id
    and reported.node_count == node.node_count
    and (every group: Group {
      if node.will_miss(group) { reported.will_miss(group) }
    })
    and (every slot: u32 {
      if node.is_white(slot) { reported.is_white(slot) }
    })
    and every target: Address { node.has_batched(target) == reported.has_batched(target) }
}

// A reference that has been sent is still in transit, or has been marked.
spec fn World.delivers_batches(self, reported: [Node<Int>]) -> Bool {
  every id, node in @nodes {
    every target: Address {
      if @has_joined(id) and node.has_batched(target) { @is_accounted_for(reported, target) }
    }
  }
}

spec fn World.is_accounted_for(self, reported: [Node<Int>], target: Address) -> Bool {
  times_batched(@in_transit, target) > 0
    or (@has_joined(target.node) and not was_white(reported, target))
}

spec fn was_white(reported: [Node<Int>], object: Address) -> Bool {
  reported.get(object.node) is some(home) and home.is_white(object.slot)
}

spec fn World.will_miss(self, reported: [Node<Int>], group: Group) -> Bool {
  every id, node in reported {
    if @has_joined(id) { node.will_miss(group) }
  }
}

// Whether the nodes that have joined, and the mail that they've sent since, avoid the group.
spec fn World.keeps_out_of(self, reported: [Node<Int>], group: Group) -> Bool {
  (every id, node in reported {
    if @has_joined(id) { node_keeps_out_of(@nodes[id], node, group) }
  })
    and every packet in @in_transit {
      if packet.is_awaited_by(@round() + 1) { packet.avoids(group) }
    }
}

spec fn node_keeps_out_of(node: Node<Int>, reported: Node<Int>, group: Group) -> Bool {
  has_all_white = every slot: u32 {
    if reported.is_white(slot) { group.has(Address { node: node.id, slot }) }
  }

  node.knows(group)
    and node.avoids(group)
    and if has_all_white and not is_open(node) { node.is_settled() }
}

spec fn left_white(reported: [Node<Int>]) -> Group {
  opaque

  claim every object: Address { result.has(object) == was_white(reported, object) }

  Group { members: all_addresses().filter(object => was_white(reported, object)) }
}

spec fn Move.next_reported(self, reported: List<Node<Int>>) -> List<Node<Int>> {
  if @step.begins() or @id() >= reported.size { return @after.nodes }
  if is_open(@step.after) or @step.gives_up_token() {
    reported.with_item_at(@id(), @step.after)
  } else {
    reported
  }
}

spec fn first_marks() -> Marks { Marks { reported: [], doomed: Group { members: [] } } }

spec fn Move.next_marks(self, marks: Marks) -> Marks {
  reported = @next_reported(marks.reported)
  doomed = if @step.ends_marking() { left_white(reported) } else { @after.remnant_of(marks.doomed) }
  Marks { reported, doomed }
}

proof fn safety_is_kept(move: Move, marks: Marks) {
  require move.is_lawful(),
    move.before.is_orderly(),
    move.after.is_orderly(),
    move.before.is_safe(marks)
  require move.before.is_marking() or move.before.is_quiet()
  require move.after.is_marking() or move.after.is_quiet()
  claim move.after.is_safe(move.next_marks(marks))

  token_is_kept(move)
  reported = move.next_reported(marks.reported)
  if move.step.begins() {
    marking_begins(move)
  } else if move.before.is_marking() {
    reports_are_followed(move, marks.reported)
    batches_are_delivered(move, marks.reported, reported)
    prove every group: Group {
      if move.after.will_miss(reported, group) { move.after.keeps_out_of(reported, group) }
    } by {
      keeps_out(move, marks.reported, group)
    }

    if move.step.ends_marking() { marking_ends(move.after, reported) }
  } else {
    sweeping_goes_on(move, marks.doomed)
  }
}

proof fn marking_begins(move: Move) {
  require move.is_orderly(), move.step.marks_soundly(), move.step.begins()
  claim move.after.marks_safely(move.after.nodes)

  token_is_kept(move)
  prove every id in 0..move.after.nodes.size { move.after.has_joined(id) == (id == move.id()) }
  prove move.after.delivers_batches(move.after.nodes)
}

// A move in a round that's still marking.
spec fn Move.marks_on(self) -> Bool {
  @is_orderly()
    and @step.marks_soundly()
    and @before.is_marking()
    and @after.round() == @before.round()
}

proof fn reports_are_followed(move: Move, reported: List<Node<Int>>) {
  require move.marks_on(), move.before.follows_reports(reported)

  next = move.next_reported(reported)
  claim move.after.follows_reports(next)
  claim every group: Group {
    if move.after.will_miss(next, group) { move.before.will_miss(reported, group) }
  }

  claim every object: Address {
    if move.before.has_joined(object.node) and was_white(next, object) {
      was_white(reported, object)
    }
  }

  prove move.before.fits_node(move.step.before) and move.after.fits_node(move.step.after)
  prove if move.after.has_joined(move.id()) { follows_report(move.step.after, next[move.id()]) }
}

proof fn batches_are_delivered(move: Move, reported: [Node<Int>], next: [Node<Int>]) {
  require move.marks_on(), move.before.delivers_batches(reported), move.after.follows_reports(next)
  require every object: Address {
    if move.before.has_joined(object.node) and was_white(next, object) {
      was_white(reported, object)
    }
  }

  claim move.after.delivers_batches(next)

  prove move.before.fits_node(move.step.before) and move.after.fits_node(move.step.after)
  prove every target: Address {
    if move.before.is_accounted_for(reported, target) or times_batched(move.step.sent, target) > 0 {
      move.after.is_accounted_for(next, target)
    }
  }
}

proof fn keeps_out(move: Move, reported: List<Node<Int>>, group: Group) {
  next = move.next_reported(reported)

  require move.marks_on(), move.before.follows_reports(reported)
  require move.before.keeps_out_of(reported, group), move.after.will_miss(next, group)

  claim move.after.keeps_out_of(next, group)

  step = move.step
  prove move.before.fits_node(step.before) and move.after.fits_node(step.after)
  if move.after.has_joined(move.id()) {
    prove next[move.id()].will_miss(group)
    prove step.before.knows(group) and step.before.avoids(group)
    prove if step.input is some(packet) { move.before.fits_packet(packet) and packet.avoids(group) }
    prove node_keeps_out_of(step.after, next[move.id()], group)
  }
}

proof fn marking_ends(world: World, reported: [Node<Int>]) {
  require world.is_orderly(), world.is_quiet(), world.round() > 0, world.marks_safely(reported)

  white = left_white(reported)
  claim world.sweeps_safely(white)

  prove every target: Address { times_batched(world.in_transit, target) == 0 }
  prove every id, node in reported { node.will_miss(white) } by {
    prove follows_report(world.nodes[id], node)
    settled_node_misses(node, white)
  }

  prove world.keeps_out_of(reported, white)
}

proof fn sweeping_goes_on(move: Move, doomed: Group) {
  require move.is_orderly(), move.step.marks_soundly(), move.after.round() == move.before.round()
  require move.before.is_quiet(), move.after.is_quiet(), move.before.sweeps_safely(doomed)
  claim move.after.sweeps_safely(move.after.remnant_of(doomed))

  stays_cut_off(move, doomed)
  prove move.step.after.is_settled()
}

proof fn only_garbage_is_freed(move: Move, marks: Marks) {
  require move.is_lawful(), move.before.is_orderly(), move.before.is_safe(marks)
  claim every object: Address {
    if move.before.has_object(object) and not move.after.has_object(object) {
      not move.before.can_reach(object) and move.before.nodes[object.node].phase == :sweeping
    }
  }

  if not move.before.is_marking() { cut_off_is_unreachable(move.before, marks.doomed) }
}
