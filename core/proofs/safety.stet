// What's white when marking ends can't be reached.
//
// Take any group that every node's marking is set to miss. Then no node referred to it as it joined
// the round, and no awaited packet did, so the application can't have come by a reference to it
// since. When the cluster is quiet, the white objects are such a group.
//
// An object that has moved is white on the node where it lived as the round began. The notes
// between that node and its home are what make them agree.
//
// The application can shade objects on a node that the token has left. So the argument goes by each
// node as it was when its ledger was last open, which is called `reported` here.

part of world

spec fn World.has_joined(self, id: Int) -> Bool { @nodes.get(id)?.round == @round() }

spec data Marks { reported: List<Node<Int>>, doomed: Group }

spec fn World.is_safe(self, marks: Marks) -> Bool {
  if @is_marking() { @marks_safely(marks.reported) } else { @sweeps_safely(marks.doomed) }
}

spec fn World.marks_safely(self, reported: [Node<Int>]) -> Bool {
  @follows_reports(reported)
    and @delivers_batches(reported)
    and @delivers_notes(reported)
    and every group: Group {
      if @will_miss(reported, group) { @keeps_out_of(reported, group) }
    }
}

spec fn World.sweeps_safely(self, doomed: Group) -> Bool {
  @is_cut_off(doomed)
    and (every node in @nodes {
      node.is_settled() and every object: Address {
        if node.condemns(object) { doomed.has(object) }
      }
    })
    and every object: Address { @is_only_condemned_at_home(object) }
}

// If its home is going to give up the address, no other node has anything to do with the object.
spec fn World.is_only_condemned_at_home(self, object: Address) -> Bool {
  if @nodes.get(object.node) is some(home) and home.condemns(object) {
    every id, node in @nodes {
      id == object.node or not (node.has_object(object) or node.is_white(object))
    }
  }
}

spec fn World.follows_reports(self, reported: [Node<Int>]) -> Bool {
  reported.size == @nodes.size and every id, node in @nodes {
    if @has_joined(id) { follows_report(node, reported[id]) }
  }
}

spec fn is_open(node: Node<Int>) -> Bool { node.received_in(node.round) > 0 }

spec fn follows_report(node: Node<Int>, reported: Node<Int>) -> Bool {
  if is_open(node) { return identical(node, reported) }
  reported.is_settled()
    and reported.id == node.id
    and reported.node_count == node.node_count
    and (every group: Group {
      if node.will_miss(group) { reported.will_miss(group) }
    })
    and node.spares_as_much(reported)
    and node.remembers(reported)
    and (every target: Address { node.has_batched(target) == reported.has_batched(target) })
    and every note: Note { node.has_noted(note) == reported.has_noted(note) }
}

// A reference that has been sent is still in transit, or has been marked.
spec fn World.delivers_batches(self, reported: [Node<Int>]) -> Bool {
  every id, node in @nodes {
    every target: Address {
      if @has_joined(id) and node.has_batched(target) { @is_accounted_for(reported, target) }
    }
  }
}

spec fn World.is_accounted_for(self, reported: [Node<Int>], target: Address) -> Bool {
  times_batched(@in_transit, target) > 0
    or (@has_joined(target.node) and reported.get(target.node)?.has_reached(target) == true)
}

// The same goes for a note.
spec fn World.delivers_notes(self, reported: [Node<Int>]) -> Bool {
  every id, node in @nodes {
    every note: Note {
      if @has_joined(id) and node.has_noted(note) {
        @is_note_accounted_for(reported, node.id, note)
      }
    }
  }
}

spec fn World.is_note_accounted_for(self, reported: [Node<Int>], from: u32, note: Note) -> Bool {
  times_noted(@in_transit, from, note) > 0
    or (@has_joined(note.to) and reported.get(note.to)?.has_heard(from, note) == true)
}

spec fn World.remembers(self, reported: [Node<Int>], next: [Node<Int>]) -> Bool {
  next.size == reported.size and every id, node in reported {
    if @has_joined(id) { next[id].remembers(node) }
  }
}

spec fn World.will_miss(self, reported: [Node<Int>], group: Group) -> Bool {
  every id, node in reported {
    if @has_joined(id) { node.will_miss(group) }
  }
}

// Whether the nodes that have joined, and the mail that they've sent since, avoid the group.
spec fn World.keeps_out_of(self, reported: [Node<Int>], group: Group) -> Bool {
  (every id, node in reported {
    if @has_joined(id) { node_keeps_out_of(@nodes[id], node, group) }
  })
    and every packet in @in_transit {
      if packet.is_awaited_by(@round() + 1) { packet.avoids(group) }
    }
}

spec fn node_keeps_out_of(node: Node<Int>, reported: Node<Int>, group: Group) -> Bool {
  has_all_white = every object: Address {
    if reported.is_white(object) { group.has(object) }
  }

  node.knows(group)
    and node.avoids(group)
    and if has_all_white and not is_open(node) { node.is_settled() }
}

spec fn is_unreached(reported: [Node<Int>], object: Address) -> Bool {
  every node in reported { not node.has_reached(object) }
}

spec fn left_white(reported: [Node<Int>]) -> Group {
  opaque

  claim every object: Address { result.has(object) == is_unreached(reported, object) }

  Group { members: all_addresses().filter(object => is_unreached(reported, object)) }
}

spec fn Transition.next_reported(self, reported: List<Node<Int>>) -> List<Node<Int>> {
  if @step.begins() or @id() >= reported.size { return @after.nodes }
  if is_open(@step.after) or @step.gives_up_token() {
    reported.with_item_at(@id(), @step.after)
  } else {
    reported
  }
}

spec fn first_marks() -> Marks { Marks { reported: [], doomed: Group { members: [] } } }

spec fn Transition.next_marks(self, marks: Marks) -> Marks {
  reported = @next_reported(marks.reported)
  doomed = if @step.ends_marking() { left_white(reported) } else { @after.remnant_of(marks.doomed) }
  Marks { reported, doomed }
}

proof fn safety_is_kept(transition: Transition, marks: Marks) {
  require transition.is_lawful(),
    transition.before.is_orderly(),
    transition.after.is_orderly(),
    transition.before.is_safe(marks)
  require transition.before.is_marking() or transition.before.is_quiet()
  require transition.after.is_marking() or transition.after.is_quiet()
  require transition.after.has_no_duplicates()
  claim transition.after.is_safe(transition.next_marks(marks))

  token_is_kept(transition)
  reported = transition.next_reported(marks.reported)
  if transition.step.begins() {
    marking_begins(transition)
  } else if transition.before.is_marking() {
    reports_are_followed(transition, marks.reported)
    batches_are_delivered(transition, marks.reported, reported)
    notes_are_delivered(transition, marks.reported, reported)
    prove every group: Group {
      if transition.after.will_miss(reported, group) {
        transition.after.keeps_out_of(reported, group)
      }
    } by {
      keeps_out(transition, marks.reported, group)
    }

    if transition.step.ends_marking() { marking_ends(transition.after, reported) }
  } else {
    sweeping_goes_on(transition, marks.doomed)
  }
}

proof fn marking_begins(transition: Transition) {
  require transition.is_orderly(), transition.step.marks_soundly(), transition.step.begins()
  claim transition.after.marks_safely(transition.after.nodes)

  token_is_kept(transition)
  prove every id in 0..transition.after.nodes.size {
    transition.after.has_joined(id) == (id == transition.id())
  }

  prove transition.after.delivers_batches(transition.after.nodes)
  prove transition.after.delivers_notes(transition.after.nodes)
}

// A transition in a round that's still marking.
spec fn Transition.marks_on(self) -> Bool {
  @is_orderly()
    and @step.marks_soundly()
    and @before.is_marking()
    and @after.round() == @before.round()
}

proof fn reports_are_followed(transition: Transition, reported: List<Node<Int>>) {
  require transition.marks_on(), transition.before.follows_reports(reported)

  next = transition.next_reported(reported)
  claim transition.after.follows_reports(next)
  claim every group: Group {
    if transition.after.will_miss(next, group) { transition.before.will_miss(reported, group) }
  }

  claim transition.before.remembers(reported, next)

  prove transition.before.fits_node(transition.step.before)
    and transition.after.fits_node(transition.step.after)
  step = transition.step
  if transition.before.has_joined(transition.id()) {
    was = reported[transition.id()]
    prove follows_report(step.before, was) and step.before.phase == :marking and not step.joins()
    prove step.after.remembers(was) and step.after.spares_as_much(was)
    prove every group: Group {
      if step.after.will_miss(group) { was.will_miss(group) }
    }

    if not is_open(step.before) {
      prove every packet in step.sent { not packet.is_batch() }
      prove every target: Address { times_batched(step.sent, target) == 0 }
      prove every note: Note { times_noted(step.sent, step.before.id, note) == 0 }
    }
  }

  prove if transition.after.has_joined(transition.id()) {
    follows_report(step.after, next[transition.id()])
  }
}

// A node that takes in a batch has joined its round, and its ledger is open.
proof fn batch_is_heard(transition: Transition, next: [Node<Int>]) {
  require transition.marks_on(), transition.after.follows_reports(next)
  claim if transition.step.input is some(packet) and packet.is_batch() {
    packet.to == transition.id()
      and transition.after.has_joined(transition.id())
      and identical(next[transition.id()], transition.step.after)
      and transition.step.hears_input()
  }

  prove transition.before.fits_node(transition.step.before)
    and transition.after.fits_node(transition.step.after)
  prove if transition.step.input is some(packet) { transition.before.fits_packet(packet) }
}

proof fn batches_are_delivered(transition: Transition, reported: [Node<Int>], next: [Node<Int>]) {
  require transition.marks_on(),
    transition.before.delivers_batches(reported),
    transition.after.follows_reports(next)
  require transition.before.remembers(reported, next)
  claim transition.after.delivers_batches(next)

  prove transition.before.fits_node(transition.step.before)
    and transition.after.fits_node(transition.step.after)

  batch_is_heard(transition, next)
  prove every target: Address {
    times_batched(transition.after.in_transit, target)
      == times_batched(transition.before.in_transit, target)
        + times_batched(transition.step.sent, target)
        - (transition.step.input?.times_in_batch(target) else 0)
  }

  prove every target: Address {
    if transition.before.is_accounted_for(reported, target)
        or times_batched(transition.step.sent, target) > 0 {
      transition.after.is_accounted_for(next, target)
    }
  }
}

proof fn notes_are_delivered(transition: Transition, reported: [Node<Int>], next: [Node<Int>]) {
  require transition.marks_on(),
    transition.before.delivers_notes(reported),
    transition.after.follows_reports(next)
  require transition.before.remembers(reported, next)
  claim transition.after.delivers_notes(next)

  prove transition.before.fits_node(transition.step.before)
    and transition.after.fits_node(transition.step.after)

  batch_is_heard(transition, next)
  prove every from: u32 {
    every note: Note {
      times_noted(transition.after.in_transit, from, note)
        == times_noted(transition.before.in_transit, from, note)
          + times_noted(transition.step.sent, from, note)
          - (transition.step.input?.times_in_notes(from, note) else 0)
    }
  }

  prove every from: u32 {
    every note: Note {
      if transition.before.is_note_accounted_for(reported, from, note)
          or times_noted(transition.step.sent, from, note) > 0 {
        transition.after.is_note_accounted_for(next, from, note)
      }
    }
  }
}

proof fn keeps_out(transition: Transition, reported: List<Node<Int>>, group: Group) {
  next = transition.next_reported(reported)

  require transition.marks_on(), transition.before.follows_reports(reported)
  require transition.before.keeps_out_of(reported, group), transition.after.will_miss(next, group)

  claim transition.after.keeps_out_of(next, group)

  step = transition.step
  prove transition.before.fits_node(step.before) and transition.after.fits_node(step.after)
  if transition.after.has_joined(transition.id()) {
    prove next[transition.id()].will_miss(group)
    prove step.before.knows(group) and step.before.avoids(group)
    prove if step.input is some(packet) {
      transition.before.fits_packet(packet) and packet.avoids(group)
    }

    prove node_keeps_out_of(step.after, next[transition.id()], group)
  }
}

// Nothing is left to send or to deliver.
spec fn World.has_heard_all(self, reported: [Node<Int>]) -> Bool {
  reported.size == @nodes.size and every id, node in reported {
    node.id == id
      and node.node_count == reported.size
      and node.is_settled()
      and (every target: Address {
        if node.has_batched(target) { reported.get(target.node)?.has_reached(target) == true }
      })
      and every note: Note {
        if node.has_noted(note) { reported.get(note.to)?.has_heard(node.id, note) == true }
      }
  }
}

proof fn all_is_heard(world: World, reported: [Node<Int>]) {
  require world.is_orderly(), world.is_quiet(), world.round() > 0
  require world.follows_reports(reported)
  require world.delivers_batches(reported), world.delivers_notes(reported)
  claim world.has_heard_all(reported)

  prove every packet in world.in_transit { not packet.is_batch() }
  prove every target: Address { times_batched(world.in_transit, target) == 0 }
  prove every from: u32 {
    every note: Note { times_noted(world.in_transit, from, note) == 0 }
  }

  prove every id, node in reported { follows_report(world.nodes[id], node) }
}

// If any node has reached an object, its home has heard, and so has the node where it lived.
proof fn nodes_agree(world: World, reported: [Node<Int>], id: Int, other: Int, object: Address) {
  require world.has_heard_all(reported), 0 <= id < reported.size, 0 <= other < reported.size
  require reported[id].condemns(object)
  claim not reported[other].has_reached(object)
  claim if id == object.node and other != id { not reported[other].is_white(object) }

  settled_node_has_told(reported[id], object)
  settled_node_has_told(reported[other], object)
  settled_node_has_told(reported[object.node], object)
}

proof fn marking_ends(world: World, reported: [Node<Int>]) {
  require world.is_orderly(), world.is_quiet(), world.round() > 0, world.marks_safely(reported)
  require every node in world.nodes { node.phase != :idle }

  white = left_white(reported)
  claim world.sweeps_safely(white)

  all_is_heard(world, reported)
  prove every id, node in reported { follows_report(world.nodes[id], node) }
  prove every id, node in reported {
    every object: Address {
      every other in 0..reported.size {
        if node.condemns(object) {
          not reported[other].has_reached(object)
            and if id == object.node and other != id { not reported[other].is_white(object) }
        }
      }
    }
  } by {
    nodes_agree(world, reported, id, other, object)
  }

  prove every node in reported {
    every object: Address {
      if node.condemns(object) { white.has(object) }
    }
  }

  // No node has anything left to scan, so none will reach what's white.
  prove every node in reported { node.will_miss(white) } by { settled_node_misses(node, white) }
  prove world.keeps_out_of(reported, white)
  prove world.is_cut_off(white)
  prove every object: Address { world.is_only_condemned_at_home(object) }
}

proof fn sweeping_goes_on(transition: Transition, doomed: Group) {
  require transition.is_orderly(),
    transition.step.marks_soundly(),
    transition.after.round() == transition.before.round()
  require transition.before.is_quiet(),
    transition.after.is_quiet(),
    transition.before.sweeps_safely(doomed)
  require transition.after.has_no_duplicates()
  claim transition.after.sweeps_safely(transition.after.remnant_of(doomed))

  stays_cut_off(transition, doomed)
  prove not transition.step.joins() and transition.step.after.spares_as_much(transition.step.before)
  prove transition.step.after.is_settled()
  prove every object: Address { transition.after.is_only_condemned_at_home(object) } by {
    prove transition.before.is_only_condemned_at_home(object)
  }

  prove every node in transition.after.nodes {
    every object: Address {
      if node.condemns(object) { doomed.has(object) and transition.after.is_taken(object) }
    }
  } by {
    prove transition.before.is_only_condemned_at_home(object)
  }
}

proof fn only_garbage_is_freed(transition: Transition, marks: Marks, object: Address) {
  require transition.is_lawful(), transition.before.is_orderly(), transition.before.is_safe(marks)
  claim if (transition.before.has_object(object) and not transition.after.has_object(object))
      or (transition.before.is_taken(object) and not transition.after.is_taken(object)) {
    transition.step.discards(object)
      or (not transition.before.can_reach(object) and transition.step.may_sweep(object))
  }

  copies_after(transition, object)
  if not transition.before.is_marking() { sealed_is_unreachable(transition.before, marks.doomed) }
}
