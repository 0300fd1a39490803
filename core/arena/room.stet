// Handing out slots and runs of fields, and taking them back to be reused.

part of arena

// An object with up to this many fields gets exactly the room that it needs. A larger one's room is
// rounded up to a power of two, so that it can be reused by objects of about the same size.
const largest_exact_room = 16

fn room_for(field_count: u32) -> Int {
  claim result == class_room(size_class(field_count))

  if field_count <= largest_exact_room { field_count } else { 1 << (field_count - 1).bit_width() }
}

// Two counts are in the same class exactly when they get the same room.
fn size_class(field_count: u32) -> Int {
  claim field_count <= class_room(result) <= 2 * field_count

  if field_count <= largest_exact_room { return field_count }
  largest_exact_room + Int((field_count - 1).bit_width())
}

// Returns a slot that has empty fields, and no value or address yet.
fn Arena.take_slot(edit self, field_count: Size) -> u32 fails Full {
  claim if fails { identical(self, old self) }
  claim if succeeds {
    not (old self).is_occupied(result) and @spans[result].count == field_count and every slot: u32 {
      @is_occupied(slot) == (slot == result or (old self).is_occupied(slot))
    }
  }

  claim @keeps_links_of(old self) and @keeps_fields_of(old self)
  claim every slot: u32 { identical(@value_in(slot), (old self).value_in(slot)) }
  claim every slot: u32 {
    if (old self).is_occupied(slot) { @spans[slot] == (old @spans)[slot] }
  }

  claim @keeps_addresses_of(old self)
  claim if succeeds { @has_reused_room(old self, u32(field_count)) }

  count = u32.of(field_count) else fail Full {}
  if @free_slots.is_empty() and @spans.size == capacity { fail Full {} }
  span = Span { start: @take_run(count), count }
  spec taken = self
  prove every other: u32 {
    if (old self).is_occupied(other) {
      @room_of(:object(other)) is some(room)
        and every at in room.start..room.end { @fields[at] == (old @fields)[at] }
    }
  }

  slot = @free_slots.pop() else { @add_slot() }
  @spans[slot] = span
  slot_bits.add(edit @occupied, slot)
  prove every owner: Owner {
    owner == :object(slot) or @room_of(owner) == taken.room_of(owner)
  }

  slot
}

fn Arena.take_run(edit self, count: u32) -> u32 fails Full {
  claim if fails { identical(self, old self) }
  claim if succeeds {
    result + class_room(size_class(count)) <= @fields.size
      and every at in Int(result)..result + count { @fields[at] == nowhere }
  }

  claim every owner: Owner {
    if succeeds and @room_of(owner) is some(room) {
      are_apart(room, room_at(result, size_class(count)))
    }
  }

  claim @fields.size >= old @fields.size
  claim every at in 0..old @fields.size {
    if succeeds and not (result <= at < result + count) { @fields[at] == (old @fields)[at] }
  }

  claim if (old self).has_unused_run(count) { @fields.size == old @fields.size }

  if @free_runs[size_class(count)].pop() is some(start) {
    spec popped = Owner.unused(size_class(count), @free_runs[size_class(count)].size)
    prove (old self).room_of(popped) == room_at(start, size_class(count))
    prove every slot: u32 {
      if @spans.get(slot) is some(span) and span.count > 0 {
        (old self).room_of(:object(slot)) is some(room)
          and are_apart(room, room_at(start, size_class(count)))
          and (span.start + span.count <= start or start + count <= span.start)
      }
    }

    return start
  }

  if room_for(count) > capacity - @fields.size { fail Full {} }
  start = u32(@fields.size)
  @fields.grow_by(room_for(count), nowhere)
  start
}

fn Arena.add_slot(edit self) -> u32 {
  claim result == old @spans.size and @spans == old @spans + [no_fields]
  claim every other: u32 { @is_occupied(other) == (old self).is_occupied(other) }
  claim every owner: Owner { @room_of(owner) == (old self).room_of(owner) }
  claim @keeps_addresses_of(old self) and @values.size == old @values.size + 1
  claim every other: u32 { identical(@value_in(other), (old self).value_in(other)) }

  slot = u32(@spans.size)
  @spans.push(no_fields)
  @values.push(none)
  if slot % 64 == 0 {
    @occupied.push(0)
    @natives.push(0)
  }

  slot
}

inline fn Arena.recycle(edit self, slot: u32) {
  proved require @is_occupied(slot) and every address: Address { @slot_of(address) != slot }
  claim every other: u32 {
    @is_occupied(other) == (other != slot and (old self).is_occupied(other))
  }

  claim every other: u32 {
    other == slot or identical(@value_in(other), (old self).value_in(other))
  }

  claim @has_recycled(old self, slot) and @keeps_addresses_of(old self)
  claim @object_count == old @object_count - Int((old self).has_value(slot))

  @clear_fields(slot)
  span = replace(edit @spans[slot], no_fields)
  if span.count > 0 { @free_runs[size_class(span.count)].push(span.start) }
  if @values[slot].take() is not none { @object_count -= 1 }
  slot_bits.remove(edit @occupied, slot)
  @free_slots.push(slot)
  spec pushed = Owner.unused(size_class(span.count), @free_runs[size_class(span.count)].size - 1)
  prove every owner: Owner {
    @room_of(owner)
      == if owner == :object(slot) {
        none
      } else if span.count > 0 and owner == pushed {
        (old self).room_of(:object(slot))
      } else {
        (old self).room_of(owner)
      }
  }
}
