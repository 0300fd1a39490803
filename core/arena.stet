// One node's objects. An object is a value of the application's, and a fixed number of fields that
// refer to other objects.
//
// The parts are kept in separate lists, so that marking never loads a value, and sweeping only
// touches the objects that it frees.

part proofs/arena

import ./address { Address, nowhere }
import ./slot_bits { is_set }

// Slots and fields are both numbered by a u32.
const capacity = 0xffff_ffff

// An object with up to this many fields gets exactly the room that it needs. A larger one's room is
// rounded up to a power of two, so that it can be reused by objects of about the same size.
const largest_exact_room = 16

// A node has run out of slots or of fields.
pub data Full {}

Full is Shown {
  fn text(self) -> Text { "a node can't hold more than {capacity} objects or fields" }
}

// A run of `Arena.fields`.
pub data Span { start: u32, count: u32 }

pub type Arena<T: Owned> {
  // These two have an item for each slot.
  pub readonly spans: List<Span> = [],
  values: List<T?> = [],
  pub readonly fields: List<Address> = [],
  // A bit for each slot, which is set while it holds an object.
  pub readonly occupied: List<u64> = [],
  free_slots: List<u32> = [],
  // For each size class, where its unused runs of fields start.
  free_runs: List<List<u32>> = List.filled(size_class(capacity) + 1, List<u32>()),
}
  claim @values.size == @spans.size and @occupied.size == (@spans.size + 63) / 64
  claim every slot: u32 {
    @is_occupied(slot) == (slot < @values.size and @values[slot] is not none)
  }
  claim @free_runs.size == size_class(capacity) + 1
  claim every slot in @free_slots { slot < @spans.size and not @is_occupied(slot) }
  claim every second in 0..@free_slots.size {
    every first in 0..second { @free_slots[first] != @free_slots[second] }
  }
  // Each object and each unused run has its room to itself.
  claim every owner: Owner {
    if @room_of(owner) is some(room) { room.end <= @fields.size }
  }
  claim every first: Owner {
    every second: Owner {
      if first != second and @room_of(first) is some(a) and @room_of(second) is some(b) {
        are_apart(a, b)
      }
    }
  }

fn room_for(field_count: u32) -> Int {
  claim result == class_room(size_class(field_count))

  if field_count <= largest_exact_room { field_count } else { 1 << (field_count - 1).bit_width() }
}

// Two counts are in the same class exactly when they get the same room.
fn size_class(field_count: u32) -> Int {
  claim field_count <= class_room(result) <= 2 * field_count

  if field_count <= largest_exact_room { return field_count }
  largest_exact_room + Int((field_count - 1).bit_width())
}

pub fn Arena.new() -> Arena<T> {
  claim every slot: u32 { not result.is_occupied(slot) }

  Arena {}
}

pub fn Arena.object_count(self) -> Size { @spans.size - @free_slots.size }

pub fn Arena.has(self, slot: u32) -> Bool {
  claim result == @is_occupied(slot)

  slot_bits.has(@occupied, slot)
}

// Adds an object whose fields are all empty, and returns its slot.
pub fn Arena.allocate(edit self, take value: T, field_count: Size) -> u32 fails Full {
  claim if fails { identical(self, old self) }
  claim if succeeds {
    not (old self).is_occupied(result) and @spans[result].count == field_count and every slot: u32 {
      @is_occupied(slot) == (slot == result or (old self).is_occupied(slot))
    }
  }

  claim every slot: u32 {
    every target: Address {
      @refers_to(slot, target) == (old self).refers_to(slot, target)
    }
  }

  claim @keeps_fields_of(old self) and @keeps_objects_of(old self)

  // It takes no more memory while there's some to reuse, and forgets none of the rest.
  claim @free_slots.size >= old @free_slots.size - 1
  claim every class: Int {
    if succeeds {
      @unused_runs(class)
        >= (old self).unused_runs(class) - Int(class == size_class(u32(field_count)))
    }
  }

  claim if not (old @free_slots).is_empty() { @spans.size == old @spans.size }
  claim if succeeds and (old self).has_unused_run(u32(field_count)) {
    @fields.size == old @fields.size
  }

  count = u32.of(field_count) else fail Full {}
  if @object_count() == capacity { fail Full {} }
  span = Span { start: @take_run(count), count }
  spec taken = self
  prove every other: u32 {
    if (old self).is_occupied(other) {
      @room_of(:object(other)) is some(room)
        and every at in room.start..room.end { @fields[at] == (old @fields)[at] }
    }
  }

  slot = @free_slots.pop() else { @add_slot() }
  @spans[slot] = span
  @values[slot] = value
  slot_bits.add(edit @occupied, slot)
  prove every owner: Owner {
    owner == :object(slot) or @room_of(owner) == taken.room_of(owner)
  }

  slot
}

fn Arena.take_run(edit self, count: u32) -> u32 fails Full {
  claim if fails { identical(self, old self) }
  claim if succeeds {
    result + class_room(size_class(count)) <= @fields.size
      and every at in Int(result)..result + count { @fields[at] == nowhere }
  }

  claim every owner: Owner {
    if succeeds and @room_of(owner) is some(room) {
      are_apart(room, room_at(result, size_class(count)))
    }
  }

  claim @fields.size >= old @fields.size
  claim every at in 0..old @fields.size {
    if succeeds and not (result <= at < result + count) { @fields[at] == (old @fields)[at] }
  }

  claim if (old self).has_unused_run(count) { @fields.size == old @fields.size }

  if @free_runs[size_class(count)].pop() is some(start) {
    @fields[start..Int(start) + count].fill(nowhere)
    spec popped = Owner.unused(size_class(count), @free_runs[size_class(count)].size)
    prove (old self).room_of(popped) == room_at(start, size_class(count))
    prove every owner: Owner {
      @room_of(owner) == if owner == popped { none } else { (old self).room_of(owner) }
    }

    return start
  }

  if room_for(count) > capacity - @fields.size { fail Full {} }
  start = u32(@fields.size)
  @fields.grow_by(room_for(count), nowhere)
  prove every owner: Owner { @room_of(owner) == (old self).room_of(owner) }
  start
}

fn Arena.add_slot(edit self) -> u32 {
  claim result == old @spans.size and @spans == old @spans + [Span { start: 0, count: 0 }]
  claim every other: u32 { @is_occupied(other) == (old self).is_occupied(other) }
  claim every owner: Owner { @room_of(owner) == (old self).room_of(owner) }

  slot = u32(@spans.size)
  @spans.push(Span { start: 0, count: 0 })
  @values.push(none)
  if slot % 64 == 0 { @occupied.push(0) }
  slot
}

// Drops an object's value, and lets its slot and its fields be reused.
pub fn Arena.free(edit self, slot: u32) {
  require @has(slot)
  claim every other: u32 {
    @is_occupied(other) == (other != slot and (old self).is_occupied(other))
  }

  claim @spans == old @spans and @fields == old @fields and @keeps_objects_of(old self)
  claim @free_slots == old @free_slots + [slot]
  claim every class: Int {
    @unused_runs(class)
      == (old self).unused_runs(class) + Int(class > 0 and class == size_class(@spans[slot].count))
  }

  span = @spans[slot]
  if span.count > 0 { @free_runs[size_class(span.count)].push(span.start) }
  @values[slot] = none
  slot_bits.remove(edit @occupied, slot)
  @free_slots.push(slot)
  spec pushed = Owner.unused(size_class(span.count), @free_runs[size_class(span.count)].size - 1)
  prove every owner: Owner {
    @room_of(owner)
      == if owner == :object(slot) {
        none
      } else if span.count > 0 and owner == pushed {
        (old self).room_of(:object(slot))
      } else {
        (old self).room_of(owner)
      }
  }
}

pub fn Arena.value(self, slot: u32) -> edit T {
  @values[slot] else panic("an object was used after it was freed")
}

pub fn Arena.field(self, slot: u32, index: Int) -> Address {
  require @has(slot), 0 <= index < @spans[slot].count
  claim result == nowhere or @refers_to(slot, result)

  @fields[@spans[slot].start + index]
}

// Returns what the field held before.
pub fn Arena.set_field(edit self, slot: u32, index: Int, target: Address) -> ignorable Address {
  require @has(slot), 0 <= index < @spans[slot].count
  claim @fields == (old @fields).with_item_at(@spans[slot].start + index, target)
  claim result == (old @fields)[@spans[slot].start + index]
  claim result == nowhere or (old self).refers_to(slot, result)

  // No other object's fields change.
  claim every other: u32 {
    every each: Address {
      other == slot or @refers_to(other, each) == (old self).refers_to(other, each)
    }
  }

  // Only `target` is gained, and only the result is lost.
  claim every each: Address {
    if @refers_to(slot, each) { each == target or (old self).refers_to(slot, each) }
  }

  claim every span: Span {
    every each: Address {
      (if @span_has(span, each) { each == target or (old self).span_has(span, each) })
        and (if (old self).span_has(span, each) { each == result or @span_has(span, each) })
    }
  }

  prove every other: u32 {
    if other != slot
        and @room_of(:object(other)) is some(a)
        and @room_of(:object(slot)) is some(b) {
      are_apart(a, b)
    }
  }

  overwritten = replace(edit @fields[@spans[slot].start + index], target)
  overwritten
}

pub fn Arena.each_value(self, visit: fn(T)) {
  for slot in @values {
    if slot is some(value) { visit(value) }
  }
}
