// Freeing a scratch object without waiting for a round.
//
// Its address is reused at once, so any other reference to it would come to mean a new object. So
// it's only freed if this node can see that there is none.

part of node

// Releases a handle, and returns whether it also freed the object. It does if the object was made
// here and lives here, no other handle, object or mail refers to it, and no other node has been
// sent a reference to it. What its fields refer to is left to the rounds.
pub fn Node.discard(edit self, handle: Handle) -> ignorable Bool {
  spec target = (old self).target_of(handle) else nowhere

  claim every other: Handle {
    @target_of(other) == if other == handle { none } else { (old self).target_of(other) }
  }

  // These two only differ if a field of garbage that the node is sweeping refers to the object.
  claim if result {
    (old self).has_to_itself(target)
      and not @has_handle_to(target)
      and not @arena.has_link_to(target.slot)
  }

  claim if (old self).has_to_itself(target)
      and not @has_handle_to(target)
      and not (old @arena).has_link_to(target.slot) {
    result
  }

  // No sweep will free it again, and nothing else is freed, sent or reported.
  claim if result { not @owns(target) and not @condemns(target) }
  claim @object_count() == (old self).object_count() - Int(result)
  claim every other: Address {
    (result and other == target) or @leaves_alone(old self, other)
  }

  claim @outgoing == old @outgoing and @tally == old @tally

  object = @address(handle)
  @release(handle)
  prove (old self).has_handle_to(object) or object == nowhere
  prove @marks_as_before(old self)
  is_unused = @is_unused(object)
  prove @marks_as_before(old self)
  if is_unused {
    prove every group: Group {
      if (old self).is_clear_of(group) { not group.has(object) }
    }

    prove if (old self).holds_no_white() { not @is_white(object) }
    @free_now(object)
  }

  proof working_locally(old self, self)
  is_unused
}

fn Node.free_now(edit self, object: Address) {
  proved require object.node == @id and @has_object(object)
  claim @arena.has_freed(old @arena, object) and @marker.follows(old @marker)
  claim every source: Address {
    every target: Address {
      @has_link(source, target) == (source != object and (old self).has_link(source, target))
    }
  }

  claim @arena.has_link_to(object.slot) == (old @arena).has_link_to(object.slot)
  claim not @condemns(object)
  claim if (old self).is_settled() and not (old self).is_white(object) { @is_settled() }
  claim @still_marks(old self)
  claim every group: Group {
    if (old self).is_clear_of(group) and not group.has(object) { @is_clear_of(group) }
  }

  @marker.free_now(edit @arena, object.slot)
}

// Whether this is a native that lives here, and that nothing else can refer to.
fn Node.is_unused(edit self, object: Address) -> Bool {
  claim result
    == (@has_to_itself(object)
      and not @has_handle_to(object)
      and not @arena.has_link_to(object.slot))
  claim if @arena.has_link_to(object.slot) { (old @arena).has_link_to(object.slot) }
  claim every other: Address { @leaves_alone(old self, other) }
  claim @marks_as_before(old self)

  if object.node != @id or @arena.find(object) is none { return false }
  if @mail_log.has(object.slot) or @handles.has_any_to(object.slot) { return false }
  if @phase == :sweeping and @arena.is_linked(object.slot) { @unlink_garbage() }
  not @arena.is_linked(object.slot)
}

// Garbage that's yet to be swept can refer to a slot that has been swept and reused, which would
// make the new object there seem linked.
fn Node.unlink_garbage(edit self) {
  proved require @phase == :sweeping
  claim every object: Address { @leaves_alone(old self, object) }
  claim every slot: u32 {
    if @arena.has_link_to(slot) { (old @arena).has_link_to(slot) }
  }

  if @unlinked_round == @round { return }
  slots = @marker.white_slots()
  for at, slot in slots {
    invariant every each: u32 {
      every target: Address {
        @arena.refers_to(each, target)
          == ((old @arena).refers_to(each, target) and not slots[..at].has(each))
      }
    }

    @arena.clear_fields(slot)
  }

  @unlinked_round = @round
}
