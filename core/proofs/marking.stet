// The rules about references that each call on a node keeps. They're all that the proof about a
// whole cluster knows of a node's handles, fields and marks.

part of node

internal spec fn Node.has_object(self, slot: u32) -> Bool { @arena.is_occupied(slot) }

spec fn Node.target_of(self, handle: Handle) -> Address? { @handles.lookup(handle) }

spec fn Node.keeps_handles_of(self, before: Node<T>) -> Bool {
  every handle: Handle {
    if before.holds(handle) { @target_of(handle) == before.target_of(handle) }
  }
}

spec fn Node.field_holds(self, object: Handle, field: Int, target: Handle?) -> Bool {
  slot = @target_of(object)?.slot else return false
  span = @arena.spans.get(slot) else return false
  @arena.fields.get(span.start + field)
    == if target is some(handle) { @target_of(handle) } else { some(nowhere) }
}

spec fn Node.stands_for(self, mail: Mail, letter: Letter) -> Bool {
  mail.from == letter.from
    and mail.body == letter.body
    and @handles.are_for(mail.handles, letter.references)
}

// This includes the handles in mail that hasn't been read.
internal spec fn Node.has_handle_to(self, target: Address) -> Bool { @handles.refers_to(target) }

internal spec fn Node.has_link(self, slot: u32, target: Address) -> Bool {
  @arena.refers_to(slot, target)
}

internal spec fn Node.is_white(self, slot: u32) -> Bool {
  @marker.is_unmarked(Address { node: @id, slot })
}

internal spec fn Node.has_batched(self, target: Address) -> Bool { @marker.has_sent(target) }

// Whether there's no handle left to shade, no object to scan and no reference to send.
internal spec fn Node.is_settled(self) -> Bool { @roots_left == 0 and @marker.is_finished() }

// Whether marking would never reach the group, if nothing more happened on this node.
internal spec fn Node.will_miss(self, group: Group) -> Bool {
  @marker.will_miss(@arena, group) and every target: Address {
    if group.has(target) { not @handles.has_between(0, @roots_left, target) }
  }
}

// Whether the group's members exist, as far as this node can tell.
internal spec fn Node.knows(self, group: Group) -> Bool {
  every target: Address {
    if group.has(target) {
      target.node < @node_count and if target.node == @id { @has_object(target.slot) }
    }
  }
}

// Whether nothing on this node leads into the group from outside it.
internal spec fn Node.avoids(self, group: Group) -> Bool {
  (if @phase == :marking { @will_miss(group) }) and every target: Address {
    if group.has(target) {
      not @has_handle_to(target) and every slot: u32 {
        if @has_link(slot, target) { group.has(Address { node: @id, slot }) }
      }
    }
  }
}

internal spec fn Packet.avoids(self, group: Group) -> Bool {
  every target: Address {
    if group.has(target) { not @refers_to(target) }
  }
}

internal spec fn Step.marks_soundly(self) -> Bool {
  @frees_only_white() and @invents_nothing() and @loses_nothing() and @batches_once() and @settles()
}

internal spec fn Step.frees_only_white(self) -> Bool {
  every slot: u32 {
    (if @before.has_object(slot) and not @after.has_object(slot) {
      @before.phase == :sweeping and @before.is_white(slot)
    }) and if @after.is_white(slot) { @joins() or @before.is_white(slot) }
  }
}

// A node can't come by a reference that it didn't have and wasn't sent. So garbage stays white.
internal spec fn Step.invents_nothing(self) -> Bool {
  every group: Group {
    if @before.knows(group)
        and @before.avoids(group)
        and (if @input is some(packet) { packet.avoids(group) }) {
      @after.avoids(group)
        and (every packet in @sent { packet.avoids(group) })
        and @leaves_white(group)
    }
  }
}

internal spec fn Step.leaves_white(self, group: Group) -> Bool {
  every slot: u32 {
    if group.has(Address { node: @before.id, slot }) and @before.is_white(slot) {
      @after.is_white(slot) or not @after.has_object(slot)
    }
  }
}

// Marking will reach all that the node referred to as it joined, and all that's in the packets that
// the round waits for, whatever the application does afterward.
internal spec fn Step.loses_nothing(self) -> Bool {
  every group: Group {
    if (@joins() or @before.phase == :marking) and @after.will_miss(group) {
      (if @joins() {
        @before.knows(group) and @before.avoids(group)
      } else {
        @before.will_miss(group)
      })
        and if @input is some(packet) and packet.is_awaited_by(@after.round) {
          packet.avoids(group)
        }
    }
  }
}

// A reference counts as sent exactly when it goes in a batch, and its receiver marks it.
internal spec fn Step.batches_once(self) -> Bool {
  every target: Address {
    Int(@after.has_batched(target))
        == Int(not @joins() and @before.has_batched(target)) + times_batched(@sent, target)
      and if @input is some(packet) and packet.is_batch() and packet.refers_to(target) {
        not @after.is_white(target.slot)
      }
  }
}

// The token only leaves a node that has nothing left to do. Until a packet reopens its ledger, it
// could only get more by holding one of its own objects that's still white.
internal spec fn Step.settles(self) -> Bool {
  stays_closed =
    (@before.ledger.received == 0 and @after.ledger.received == 0) or @after.phase == :idle
  holds_no_white = every slot: u32 {
    if @before.is_white(slot) {
      not @before.has_handle_to(Address { node: @before.id, slot })
    }
  }

  if @gives_up_token() or (@before.is_settled() and stays_closed and holds_no_white) {
    @after.is_settled()
  }
}

spec fn Node.has_just_joined(self, before: Node<T>) -> Bool {
  @id == before.id
    and @node_count == before.node_count
    and @round == before.round + 1
    and before.phase == :idle
    and @phase == :marking
    and @token == before.token
    and identical(@arena, before.arena)
    and identical(@handles, before.handles)
    and (every target: Address { not @has_batched(target) })
    and every group: Group {
      @will_miss(group) == (before.knows(group) and before.avoids(group))
    }
}

// Whether marking has gone on since `before` without changing where it will end up.
spec fn Node.has_marked_on(self, before: Node<T>) -> Bool {
  @marker.follows(before.marker)
    and every group: Group { @will_miss(group) == before.will_miss(group) }
}

spec fn Node.has_only_sent(self, before: Node<T>) -> Bool {
  step = @step_from(before, none)
  identical(@arena, before.arena)
    and identical(@handles, before.handles)
    and @roots_left == before.roots_left
    and @has_emptied_outboxes(before)
    and (every packet in step.sent { not packet.is_mail() })
    and if step.gives_up_token() { @is_settled() }
}

spec fn Node.has_emptied_outboxes(self, before: Node<T>) -> Bool {
  @marker.is_marked_like(before.marker) and @step_from(before, none).batches_once()
}

proof fn scanning_then_sending<T: Owned>(before: Node<T>, scanned: Node<T>, after: Node<T>) {
  require before.phase == :marking, before.ledger.received > 0, scanned.has_marked_on(before)
  require identical(scanned, Node {
    ..before,
    marker: scanned.marker,
    roots_left: scanned.roots_left,
  })

  require after.has_only_sent(scanned), after.step_from(scanned, none).keeps_protocol()

  step = after.step_from(before, none)
  claim step.keeps_protocol()
  claim step.marks_soundly()

  prove every group: Group { after.will_miss(group) == scanned.will_miss(group) }
  prove every packet in step.sent {
    every target: Address {
      if packet.refers_to(target) { after.has_batched(target) }
    }
  } by {
    prove times_batched(step.sent, target) >= packet.times_in_batch(target)
  }
}

// No rule depends on which packets a node has handed over.
internal proof fn taking_packets<T: Owned>(
  before: Node<T>,
  input: Packet?,
  called: Node<T>,
  after: Node<T>,
) {
  step = called.step_from(before, input)

  require step.keeps_protocol(), step.marks_soundly()
  require identical(after, Node { ..called, outgoing: [] })

  claim Step { ..step, after }.keeps_protocol()
  claim Step { ..step, after }.marks_soundly()
}

internal proof fn settled_node_misses<T: Owned>(node: Node<T>, group: Group) {
  require node.is_settled()
  require every slot: u32 {
    node.is_white(slot) == group.has(Address { node: node.id, slot })
  }

  require every target: Address {
    if group.has(target) {
      target.node < node.node_count and not node.has_batched(target)
    }
  }

  claim node.will_miss(group)
}

proof fn joining_then_accepting<T: Owned>(before: Node<T>, accept: Step<T>) {
  joined = accept.before

  require identical(joined, before) or joined.has_just_joined(before)
  require accept.marks_soundly(), not accept.joins(), not accept.gives_up_token()
  require joined.round == before.round
    or (accept.after.phase == :marking and accept.after.ledger.received > 0)

  claim Step { ..accept, before }.marks_soundly()
}
