// One node's objects. An object is a value of the application's, and a fixed number of fields that
// refer to other objects.
//
// The parts are kept in separate lists, so that marking never loads a value, and sweeping only
// touches the objects that it frees.
//
// An object that was made here is a native, and its address has its slot. One that has moved here
// from another home is a guest, whose slot has to be looked up.

part arena/room, arena/guests, arena/links
part proofs/arena

import ./address { Address, nowhere }
import ./link_counts { LinkCounts }
import ./slot_bits { is_set }

// Slots and fields are both numbered by a u32.
const capacity = 0xffff_ffff

// A node has run out of slots or of fields.
pub data Full {}

Full is Shown {
  fn text(self) -> Text { "a node can't hold more than {capacity} objects or fields" }
}

// A run of `Arena.fields`.
pub data Span { start: u32, count: u32 }

pub const no_fields = Span { start: 0, count: 0 }

pub fn Span.covers(self, at: Int) -> Bool { @start <= at < Int(@start) + @count }

pub type Arena<T: Owned> {
  pub readonly node: u32,
  // These two have an item for each slot.
  pub readonly spans: List<Span> = [],
  values: List<T?> = [],
  // Those that no object is using are empty.
  pub readonly fields: List<Address> = [],
  pub readonly object_count: Size = 0,
  // A bit for each slot, which is set unless the slot is free.
  occupied: List<u64> = [],
  free_slots: List<u32> = [],
  // For each size class, where its unused runs of fields start.
  free_runs: List<List<u32>> = List.filled(size_class(capacity) + 1, List<u32>()),
  // The slots of the natives that live here, and of those that have left. An absent one's slot and
  // room are kept, so that no other object gets its address, and it can always come back.
  pub readonly natives: List<u64> = [],
  pub readonly absent: List<u64> = [],
  // The slots of the guests that live here, and those that are still kept for guests that have
  // left.
  pub readonly guests: Map<Address, u32> = Map(),
  former_guests: Map<Address, u32> = Map(),
  // These are off until a discard first asks for one.
  links: LinkCounts = LinkCounts.off(),
}
  claim @values.size == @spans.size and @occupied.size == (@spans.size + 63) / 64
  claim @natives.size == @occupied.size
  claim every slot: u32 {
    if @is_occupied(slot) { slot < @values.size }
  }
  claim every slot: u32 {
    if @has_value(slot) { @is_occupied(slot) } else { @has_no_links(slot) }
  }
  claim every slot: u32 { not (is_set(@natives, slot) and is_set(@absent, slot)) }
  claim every address: Address {
    Int(address.node == @node) + Int(@guests.has(address)) + Int(@former_guests.has(address)) <= 1
  }
  // Each address has its slot to itself, which has a value while the object lives here.
  claim every address: Address {
    if @slot_of(address) is some(slot) {
      @is_occupied(slot) and @has_value(slot) == @is_local(address)
    }
  }
  claim every first: Address {
    every second: Address {
      if @slot_of(first) is some(slot) and @slot_of(second) == slot { first == second }
    }
  }
  claim if @links.is_on() { @is_counted_by(@links) }
  claim every at, field in @fields {
    field == nowhere or any slot: u32 { @spans.get(slot) is some(span) and span.covers(at) }
  }
  claim every slot: u32 {
    if @spans.get(slot) is some(span) and not @is_occupied(slot) { span == no_fields }
  }
  claim @free_runs.size == size_class(capacity) + 1
  claim every slot in @free_slots { slot < @spans.size and not @is_occupied(slot) }
  claim every second in 0..@free_slots.size {
    every first in 0..second { @free_slots[first] != @free_slots[second] }
  }
  // Each object and each unused run has its room to itself.
  claim every owner: Owner {
    if @room_of(owner) is some(room) { room.end <= @fields.size }
  }
  claim every first: Owner {
    every second: Owner {
      if first != second and @room_of(first) is some(a) and @room_of(second) is some(b) {
        are_apart(a, b)
      }
    }
  }

pub fn Arena.new(node: u32) -> Arena<T> {
  claim result.node == node and every address: Address { result.slot_of(address) is none }

  Arena { node }
}

// Whether this is the slot of a native, which may be absent.
pub fn Arena.has(self, slot: u32) -> Bool {
  claim result == @owns(slot)

  slot_bits.has(@natives, slot) or @is_absent(slot)
}

pub fn Arena.is_absent(self, slot: u32) -> Bool { slot_bits.has(@absent, slot) }

// Returns an object's slot, if it lives here.
pub inline fn Arena.find(self, address: Address) -> u32? {
  claim result == if @is_local(address) { @slot_of(address) } else { none }

  if address.node != @node { return @guests.get(address) }
  if slot_bits.has(@natives, address.slot) { address.slot } else { none }
}

// Adds a native whose fields are all empty, and returns its slot.
pub fn Arena.allocate(edit self, take value: T, field_count: Size) -> u32 fails Full {
  claim if fails { identical(self, old self) }
  claim if succeeds {
    made = Address { node: @node, slot: result }
    not (old self).owns(result)
      and @spans[result].count == field_count
      and @is_local(made)
      and @has_no_links(result)
      and @keeps_all_but(old self, made)
  }

  claim @keeps_links_of(old self) and @keeps_fields_of(old self) and @keeps_objects_of(old self)
  claim if succeeds { @has_reused_room(old self, u32(field_count)) }

  slot = @take_slot(field_count)
  @values[slot] = value
  @object_count += 1
  slot_bits.add(edit @natives, slot)
  slot
}

// Frees a native, or the address of an absent one, so that its slot and its fields can be reused.
pub fn Arena.free(edit self, slot: u32) {
  require @has(slot)
  claim @has_freed(old self, Address { node: @node, slot })
  claim @has_recycled(old self, slot)
  claim every span: Span {
    if (old self).is_in_use(span)
        and (span.count == 0 or not (old @spans)[slot].covers(span.start)) {
      @is_in_use(span)
        and every target: Address { @span_has(span, target) == (old self).span_has(span, target) }
    }
  }

  proof has_own_fields(self, slot)
  if slot_bits.has(@natives, slot) {
    slot_bits.remove(edit @natives, slot)
  } else {
    slot_bits.remove(edit @absent, slot)
  }

  @recycle(slot)
}

pub fn Arena.value(self, slot: u32) -> edit T {
  @values[slot] else panic("an object was used after it was freed")
}

pub fn Arena.each_value(self, visit: fn(T)) {
  for slot in @values {
    if slot is some(value) { visit(value) }
  }
}
