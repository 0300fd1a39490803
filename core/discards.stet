// Freeing a scratch object without waiting for a round.
//
// Its address is reused at once, so any other reference to it would come to mean a new object. So
// it's only freed if this node can see that there is none.

part of node

// Releases a handle, and returns whether it also freed the object. It does if the object was made
// here and lives here, no other handle, object or mail refers to it, and no other node has been
// sent a reference to it. What its fields refer to is left to the rounds.
pub fn Node.discard(edit self, handle: Handle) -> ignorable Bool {
  object = @address(handle)
  @release(handle)
  if object.node != @id or @arena.find(object) is none { return false }
  if @mail_log.has(object.slot) or @handles.has_any_to(object.slot) { return false }
  if @phase == :sweeping and @arena.is_linked(object.slot) { @unlink_garbage() }
  if @arena.is_linked(object.slot) { return false }

  @marker.free_now(edit @arena, object.slot)
  true
}

// Garbage that's yet to be swept can refer to a slot that has been swept and reused, which would
// make the new object there seem linked.
fn Node.unlink_garbage(edit self) {
  if @unlinked_round == @round { return }
  @unlinked_round = @round
  for slot in @marker.white_slots() { @arena.clear_fields(slot) }
}
