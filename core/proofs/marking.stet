// The rules about references that each call on a node keeps. They're all that the proof about a
// whole cluster knows of a node's handles, fields and marks.

part of node

// Whether the object lives here.
internal spec fn Node.has_object(self, object: Address) -> Bool { @arena.is_local(object) }

// Whether this is the object's home, and keeps its address from being reused.
internal spec fn Node.owns(self, object: Address) -> Bool {
  object.node == @id and @arena.owns(object.slot)
}

internal spec fn Node.has_exported(self, slot: u32) -> Bool { @mail_log.is_exported(slot) }

internal spec fn Node.returning_count(self, slot: u32) -> Int { @mail_log.returning_count(slot) }

// Whether the object was made here and lives here, and isn't in the mail log.
internal spec fn Node.has_to_itself(self, object: Address) -> Bool {
  object.node == @id
    and @has_object(object)
    and not @has_exported(object.slot)
    and @returning_count(object.slot) == 0
}

internal spec fn Node.target_of(self, handle: Handle) -> Address? { @handles.lookup(handle) }

spec fn Node.keeps_handles_of(self, before: Node<T>) -> Bool {
  every handle: Handle {
    if before.holds(handle) { @target_of(handle) == before.target_of(handle) }
  }
}

spec fn Node.field_holds(self, object: Handle, field: Int, target: Handle?) -> Bool {
  address = @target_of(object) else return false
  slot = @arena.find(address) else return false
  span = @arena.spans.get(slot) else return false
  @arena.fields.get(span.start + field)
    == if target is some(handle) { @target_of(handle) } else { some(nowhere) }
}

spec fn Node.stands_for(self, mail: Mail, letter: Letter) -> Bool {
  mail.from == letter.from
    and mail.body == letter.body
    and @handles.are_for(mail.handles, letter.references)
}

// This includes the handles in mail that hasn't been read.
internal spec fn Node.has_handle_to(self, target: Address) -> Bool { @handles.refers_to(target) }

internal spec fn Node.has_link(self, source: Address, target: Address) -> Bool {
  @arena.slot_of(source) is some(slot) and @arena.refers_to(slot, target)
}

// Whether the object lived here as the round began, and marking hasn't reached it.
internal spec fn Node.is_white(self, object: Address) -> Bool { @marker.is_white(object) }

// Whether the object is white, or has left this home and nothing has been heard of it.
internal spec fn Node.condemns(self, object: Address) -> Bool { @marker.condemns(object) }

internal spec fn Node.has_reached(self, target: Address) -> Bool { @marker.has_reached(target) }

internal spec fn Node.host_of(self, slot: u32) -> u32? { @marker.host_of(slot) }

internal spec fn Node.has_batched(self, target: Address) -> Bool { @marker.has_sent(target) }

internal spec fn Node.has_noted(self, note: Note) -> Bool { @marker.has_noted(note) }

internal spec fn Node.has_heard(self, from: u32, note: Note) -> Bool {
  match note.topic {
    :hosted => @host_of(note.slot) == from
    :in_use => @has_reached(Address { node: from, slot: note.slot })
  }
}

// Whether the node has forgotten nothing that it had found out in this round.
internal spec fn Node.remembers(self, earlier: Node<T>) -> Bool {
  (every target: Address {
    if earlier.has_reached(target) { @has_reached(target) }
  })
    and every slot: u32 {
      if earlier.host_of(slot) is some(host) { @host_of(slot) == host }
    }
}

// Whether nothing has become white, or been condemned.
internal spec fn Node.spares_as_much(self, earlier: Node<T>) -> Bool {
  every object: Address {
    (if @is_white(object) { earlier.is_white(object) })
      and if @condemns(object) { earlier.condemns(object) }
  }
}

// Whether there's no handle left to shade, no object to scan and no reference to send.
internal spec fn Node.is_settled(self) -> Bool { @roots_left == 0 and @marker.is_finished() }

// Whether marking would never reach the group, if nothing more happened on this node.
internal spec fn Node.will_miss(self, group: Group) -> Bool {
  @marker.will_miss(@arena, group) and every target: Address {
    if group.has(target) { not @handles.has_between(0, @roots_left, target) }
  }
}

// Whether the group's addresses are in use, as far as this node can tell.
internal spec fn Node.knows(self, group: Group) -> Bool {
  every target: Address {
    if group.has(target) {
      target.node < @node_count and if target.node == @id { @owns(target) }
    }
  }
}

// Whether nothing on this node leads into the group from outside it.
internal spec fn Node.avoids(self, group: Group) -> Bool {
  (if @phase == :marking { @will_miss(group) }) and every target: Address {
    if group.has(target) {
      not @has_handle_to(target)
        and (if @phase != :idle and @has_object(target) { @is_white(target) })
        and every source: Address {
          if @has_link(source, target) { group.has(source) }
        }
    }
  }
}

spec fn Node.is_clear_of(self, group: Group) -> Bool { @knows(group) and @avoids(group) }

internal spec fn Packet.avoids(self, group: Group) -> Bool {
  every target: Address {
    if group.has(target) { not @refers_to(target) }
  }
}

internal spec fn Step.marks_soundly(self) -> Bool {
  @frees_only_white()
    and @invents_nothing()
    and @loses_nothing()
    and @batches_once()
    and @settles()
    and @logs_mail()
}

// An object is only made along with its address, and only ends when a sweep or a discard frees it.
// Otherwise it stays, or goes between the node and a packet.
internal spec fn Step.frees_only_white(self) -> Bool {
  (@joins() or @after.spares_as_much(@before)) and every object: Address {
    is_made = not @before.owns(object) and @after.owns(object)
    may_free = @may_sweep(object) or @discards(object)
    (if @before.owns(object) and not @after.owns(object) { may_free })
      and (@gain_of(object) == Int(is_made) or (may_free and @gain_of(object) == -1))
  }
}

internal spec fn Step.may_sweep(self, object: Address) -> Bool {
  @before.phase == :sweeping and @before.condemns(object)
}

// Whether the node frees a native that it held, that isn't in its mail log, and that nothing on the
// node refers to afterward.
internal spec fn Step.discards(self, object: Address) -> Bool {
  @input is none
    and @sent.is_empty()
    and @before.has_handle_to(object)
    and @before.has_to_itself(object)
    and not @after.owns(object)
    and not @after.has_handle_to(object)
    and every source: Address { not @after.has_link(source, object) }
}

// A native stays exported until it's swept. Until it's exported, the node only sends it to itself,
// and counts it while it's in the mail.
internal spec fn Step.logs_mail(self) -> Bool {
  every slot: u32 {
    object = Address { node: @before.id, slot }
    if not @after.has_exported(slot) {
      (if @before.has_exported(slot) { @may_sweep(object) })
        and (every packet in @sent { packet.keeps_home(object) })
        and @after.returning_count(slot)
          >= @before.returning_count(slot)
            + times_mailed(@sent, object)
            - (@input?.times_in_mail(object) else 0)
    }
  }
}

// How many more copies of the object there are, on this node and in transit.
internal spec fn Step.gain_of(self, object: Address) -> Int {
  Int(@after.has_object(object))
    - Int(@before.has_object(object))
    + copies_in(@sent, object)
    - (@input?.copies_of(object) else 0)
}

// A node can't come by a reference that it didn't have and wasn't sent. So garbage stays white.
internal spec fn Step.invents_nothing(self) -> Bool {
  every group: Group {
    if @before.knows(group)
        and @before.avoids(group)
        and (if @input is some(packet) { packet.avoids(group) }) {
      @after.avoids(group)
        and (every packet in @sent { packet.avoids(group) })
        and @leaves_white(group)
    }
  }
}

internal spec fn Step.leaves_white(self, group: Group) -> Bool {
  every object: Address {
    if group.has(object) and @after.has_object(object) {
      @before.has_object(object) and if @before.is_white(object) { @after.is_white(object) }
    }
  }
}

// Marking will reach all that the node referred to as it joined, and all that's in the packets that
// the round waits for, whatever the application does afterward.
internal spec fn Step.loses_nothing(self) -> Bool {
  every group: Group {
    if (@joins() or @before.phase == :marking) and @after.will_miss(group) {
      (if @joins() {
        @before.knows(group) and @before.avoids(group)
      } else {
        @before.will_miss(group)
      })
        and if @input is some(packet) and packet.is_awaited_by(@after.round) {
          packet.avoids(group)
        }
    }
  }
}

// While a node marks, a reference or a note counts as sent exactly when it goes in a batch, and its
// receiver acts on it.
internal spec fn Step.batches_once(self) -> Bool {
  if @joins() or @before.phase == :marking {
    @counts_what_is_sent() and @hears_input() and (@joins() or @after.remembers(@before))
  }
}

spec fn Step.counts_what_is_sent(self) -> Bool {
  (every target: Address {
    Int(@after.has_batched(target))
      == Int(not @joins() and @before.has_batched(target)) + times_batched(@sent, target)
  })
    and every note: Note {
      Int(@after.has_noted(note))
        == Int(not @joins() and @before.has_noted(note)) + times_noted(@sent, @before.id, note)
    }
}

internal spec fn Step.hears_input(self) -> Bool {
  packet = @input else return true
  (every target: Address {
    if packet.times_in_batch(target) > 0 { @after.has_reached(target) }
  })
    and every from: u32 {
      every note: Note {
        if packet.times_in_notes(from, note) > 0 { @after.has_heard(from, note) }
      }
    }
}

// The token only leaves a node that has nothing left to do. Until a packet reopens its ledger, it
// could only get more by holding one of its own objects that's still white.
internal spec fn Step.settles(self) -> Bool {
  stays_closed =
    (@before.ledger.received == 0 and @after.ledger.received == 0) or @after.phase == :idle
  if @gives_up_token() or (@before.is_settled() and stays_closed and @before.holds_no_white()) {
    @after.is_settled()
  }
}

spec fn Node.holds_no_white(self) -> Bool {
  every object: Address {
    if @is_white(object) { not @has_handle_to(object) }
  }
}

// Whether an object's fields are of no more use, since the sweep has yet to free it.
spec fn Node.awaits_sweep(self, object: Address) -> Bool {
  @phase == :sweeping and @is_white(object)
}

// Whether an object is where it was, with its value, and refers to what it did. If it's waiting for
// the sweep, it may refer to less.
spec fn Node.leaves_alone(self, before: Node<T>, object: Address) -> Bool {
  @has_object(object) == before.has_object(object)
    and @arena.slot_of(object) == before.arena.slot_of(object)
    and (if @arena.find(object) is some(slot) {
      identical(@arena.value_in(slot), before.arena.value_in(slot))
    })
    and every target: Address {
      if @has_link(object, target) {
        before.has_link(object, target)
      } else {
        not before.has_link(object, target) or before.awaits_sweep(object)
      }
    }
}

// Whether the application has hidden nothing from marking since `before`, and come by no garbage.
spec fn Node.marks_as_before(self, before: Node<T>) -> Bool {
  @marker.follows(before.marker)
    and (if before.is_settled() and before.holds_no_white() { @is_settled() })
    and every group: Group {
      (if @phase == :marking and @will_miss(group) { before.will_miss(group) })
        and if before.is_clear_of(group) { @is_clear_of(group) }
    }
}

spec fn Node.has_just_joined(self, before: Node<T>) -> Bool {
  @has_next_counts_of(before)
    and @freed_in(@round) == 0
    and @kept_in(@round) == @object_count()
    and identical(@inbox, before.inbox)
    and identical(@arena, before.arena)
    and identical(@handles, before.handles)
    and identical(@mail_log, before.mail_log)
    and (every target: Address { not @has_batched(target) })
    and (every note: Note { not @has_noted(note) })
    and (every slot: u32 {
      @marker.can_be_hosted(slot) == not @has_object(Address { node: @id, slot })
    })
    and (every object: Address { @is_white(object) == @has_object(object) })
    and every group: Group {
      @will_miss(group) == (before.knows(group) and before.avoids(group))
    }
}

// Whether marking has gone on since `before` without changing where it will end up.
spec fn Node.has_marked_on(self, before: Node<T>) -> Bool {
  @marker.follows(before.marker)
    and @handles.has_entries_of(before.handles)
    and every group: Group { @will_miss(group) == before.will_miss(group) }
}

spec fn Node.has_only_sent(self, before: Node<T>) -> Bool {
  step = @step_from(before, none)
  identical(@arena, before.arena)
    and identical(@handles, before.handles)
    and identical(@mail_log, before.mail_log)
    and @roots_left == before.roots_left
    and @has_emptied_outboxes(before)
    and (every packet in step.sent { not packet.is_mail() and packet.is_from(@id) })
    and if step.gives_up_token() { @is_settled() }
}

spec fn Node.has_emptied_outboxes(self, before: Node<T>) -> Bool {
  @marker.is_marked_like(before.marker) and @step_from(before, none).counts_what_is_sent()
}

// That's enough for a call that sends nothing, and takes in no object but a new one.
proof fn working_locally<T: Owned>(before: Node<T>, after: Node<T>) {
  require after.marks_as_before(before)
  require identical(after, Node {
    ..before,
    arena: after.arena,
    handles: after.handles,
    marker: after.marker,
    unlinked_round: after.unlinked_round,
  })

  require every object: Address {
    if after.has_object(object) {
      before.has_object(object) or (object.node == before.id and not before.owns(object))
    }
  }

  step = after.step_from(before, none)
  claim step.invents_nothing() and step.loses_nothing() and step.settles()
}

proof fn batching_twice<T: Owned>(first: Node<T>, middle: Node<T>, last: Node<T>) {
  require first.id == middle.id == last.id, first.round == middle.round == last.round
  require middle.node_count == last.node_count
  require middle.has_sent_batches(first), middle.has_emptied_outboxes(first)
  require last.has_sent_batches(middle), last.has_emptied_outboxes(middle)
  claim last.has_sent_batches(first) and last.has_emptied_outboxes(first)

  (early, late) = (middle.step_from(first, none).sent, last.step_from(middle, none).sent)
  both = last.step_from(first, none).sent
  prove both == early + late
  prove every to: Int {
    awaited_count(both, last.round, to)
      == awaited_count(early, last.round, to) + awaited_count(late, last.round, to)
  }

  prove every target: Address {
    times_batched(both, target) == times_batched(early, target) + times_batched(late, target)
  }

  prove every note: Note {
    times_noted(both, last.id, note)
      == times_noted(early, last.id, note) + times_noted(late, last.id, note)
  }
}

proof fn scanning_then_sending<T: Owned>(before: Node<T>, scanned: Node<T>, after: Node<T>) {
  require before.phase == :marking, before.ledger.received > 0, scanned.has_marked_on(before)
  require identical(scanned, Node {
    ..before,
    handles: scanned.handles,
    marker: scanned.marker,
    roots_left: scanned.roots_left,
  })

  require after.has_only_sent(scanned), after.step_from(scanned, none).keeps_protocol()

  step = after.step_from(before, none)
  claim step.keeps_protocol()
  claim step.marks_soundly()

  prove every group: Group { after.will_miss(group) == scanned.will_miss(group) }
  prove every packet in step.sent {
    every target: Address {
      if packet.refers_to(target) { after.has_reached(target) }
    }
  } by {
    prove times_batched(step.sent, target) >= packet.times_in_batch(target)
    if packet.to <= 0xffff_ffff {
      note = Note { topic: :in_use, to: u32(packet.to), slot: target.slot }
      prove times_noted(step.sent, before.id, note) >= packet.times_in_notes(before.id, note)
    }
  }

  prove every packet in step.sent {
    every slot: u32 {
      if packet.refers_to(Address { node: before.id, slot }) and packet.to != before.id {
        before.has_exported(slot)
      }
    }
  } by {
    note = Note { topic: :in_use, to: u32(packet.to), slot }
    prove times_noted(step.sent, before.id, note) >= packet.times_in_notes(before.id, note) > 0
    prove after.has_noted(note) and before.host_of(slot) is not none
  }

  prove every object: Address { times_mailed(step.sent, object) == 0 }
  prove step.logs_mail()
}

// No rule depends on which packets a node has handed over.
internal proof fn taking_packets<T: Owned>(
  before: Node<T>,
  input: Packet?,
  called: Node<T>,
  after: Node<T>,
) {
  step = called.step_from(before, input)

  require step.keeps_protocol(), step.marks_soundly()
  require identical(after, Node { ..called, outgoing: [] })

  claim Step { ..step, after }.keeps_protocol()
  claim Step { ..step, after }.marks_soundly()
}

internal proof fn settled_node_misses<T: Owned>(node: Node<T>, group: Group) {
  require node.is_settled()
  require every object: Address {
    (if node.is_white(object) { group.has(object) })
      and if group.has(object) { not node.has_reached(object) }
  }

  claim node.will_miss(group)
}

// A node that has settled has told the others all that they need to know about an object.
internal proof fn settled_node_has_told<T: Owned>(node: Node<T>, object: Address) {
  require node.is_settled(), object.node < node.node_count

  hosted = Note { topic: :hosted, to: object.node, slot: object.slot }
  claim if object.node != node.id {
    (if node.is_white(object) { node.has_noted(hosted) })
      and if node.has_reached(object) { node.has_batched(object) or node.has_noted(hosted) }
  }

  claim if object.node == node.id and node.host_of(object.slot) is some(host) {
    not node.condemns(object)
      and if node.has_reached(object) {
        node.has_noted(Note { topic: :in_use, to: host, slot: object.slot })
      }
  }
}

proof fn joining_then_accepting<T: Owned>(before: Node<T>, accept: Step<T>) {
  joined = accept.before

  require identical(joined, before) or joined.has_just_joined(before)
  require accept.marks_soundly(), not accept.joins(), not accept.gives_up_token()
  require joined.round == before.round
    or (accept.after.phase == :marking and accept.after.ledger.received > 0)

  claim Step { ..accept, before }.marks_soundly()
}
