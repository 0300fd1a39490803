// One node's objects. An object is a value of the application's, and a fixed number of fields that
// refer to other objects.
//
// The parts are kept in separate lists, so that marking never loads a value, and sweeping only
// touches the objects that it frees.

import ./address { Address, nowhere }

// Slots and fields are both numbered by a u32.
const capacity = 0xffff_ffff

// An object with up to this many fields gets exactly the room that it needs. A larger one's room is
// rounded up to a power of two, so that it can be reused by objects of about the same size.
const largest_exact_room = 16

// A node has run out of slots or of fields.
pub data Full {}

Full is Shown {
  fn text(self) -> Text { "a node can't hold more than {capacity} objects or fields" }
}

// A run of `Arena.fields`.
pub data Span { start: u32, count: u32 }

pub type Arena<T: Owned> {
  // These two have an item for each slot.
  pub readonly spans: List<Span> = [],
  values: List<T?> = [],
  pub readonly fields: List<Address> = [],
  // A bit for each slot, which is set while it holds an object.
  pub readonly occupied: List<u64> = [],
  free_slots: List<u32> = [],
  // For each size class, where its unused runs of fields start.
  free_runs: List<List<u32>> = List.filled(size_class(capacity) + 1, List<u32>()),
}

fn room_for(field_count: u32) -> Int {
  if field_count <= largest_exact_room { field_count } else { 1 << (field_count - 1).bit_width() }
}

// Two counts are in the same class exactly when they get the same room.
fn size_class(field_count: u32) -> Int {
  if field_count <= largest_exact_room { return field_count }
  largest_exact_room + Int((field_count - 1).bit_width())
}

pub fn Arena.new() -> Arena<T> { Arena {} }

pub fn Arena.object_count(self) -> Size { @spans.size - @free_slots.size }

pub fn Arena.has(self, slot: u32) -> Bool {
  slot < @spans.size and (@occupied[slot >> 6] >> (slot & 63)) & 1 == 1
}

// Adds an object whose fields are all empty, and returns its slot.
pub fn Arena.allocate(edit self, take value: T, field_count: Size) -> u32 fails Full {
  count = u32.of(field_count) else fail Full {}
  if @object_count() == capacity { fail Full {} }
  span = Span { start: @take_run(count), count }
  slot = @free_slots.pop() else { @add_slot() }
  @spans[slot] = span
  @values[slot] = value
  @occupied[slot >> 6] |= u64(1) << (slot & 63)
  slot
}

fn Arena.take_run(edit self, count: u32) -> u32 fails Full {
  if @free_runs[size_class(count)].pop() is some(start) {
    @fields[start..Int(start) + count].fill(nowhere)
    return start
  }

  if room_for(count) > capacity - @fields.size { fail Full {} }
  start = u32(@fields.size)
  @fields.grow_by(room_for(count), nowhere)
  start
}

fn Arena.add_slot(edit self) -> u32 {
  slot = u32(@spans.size)
  @spans.push(Span { start: 0, count: 0 })
  @values.push(none)
  if slot % 64 == 0 { @occupied.push(0) }
  slot
}

// Drops an object's value, and lets its slot and its fields be reused.
pub fn Arena.free(edit self, slot: u32) {
  require @has(slot)

  span = @spans[slot]
  if span.count > 0 { @free_runs[size_class(span.count)].push(span.start) }
  @values[slot] = none
  @occupied[slot >> 6] &= ~(u64(1) << (slot & 63))
  @free_slots.push(slot)
}

pub fn Arena.value(self, slot: u32) -> edit T {
  @values[slot] else panic("an object was used after it was freed")
}

pub fn Arena.field(self, slot: u32, index: Int) -> edit Address {
  require @has(slot), 0 <= index < @spans[slot].count

  @fields[@spans[slot].start + index]
}

pub fn Arena.each_value(self, visit: fn(T)) {
  for slot in @values {
    if slot is some(value) { visit(value) }
  }
}
