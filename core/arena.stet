// One node's objects. An object is a value of the application's, and a fixed number of fields that
// refer to other objects.
//
// The parts are kept in separate lists, so that marking never loads a value, and sweeping only
// touches the objects that it frees.
//
// An object that was made here is a native, and its address has its slot. One that has moved here
// from another home is a guest, whose slot has to be looked up.

part proofs/arena

import ./address { Address, nowhere }
import ./link_counts { LinkCounts }
import ./slot_bits { is_set }

// Slots and fields are both numbered by a u32.
const capacity = 0xffff_ffff

// An object with up to this many fields gets exactly the room that it needs. A larger one's room is
// rounded up to a power of two, so that it can be reused by objects of about the same size.
const largest_exact_room = 16

// A node has run out of slots or of fields.
pub data Full {}

Full is Shown {
  fn text(self) -> Text { "a node can't hold more than {capacity} objects or fields" }
}

// A run of `Arena.fields`.
pub data Span { start: u32, count: u32 }

pub const no_fields = Span { start: 0, count: 0 }

pub fn Span.covers(self, at: Int) -> Bool { @start <= at < Int(@start) + @count }

pub type Arena<T: Owned> {
  pub readonly node: u32,
  // These two have an item for each slot.
  pub readonly spans: List<Span> = [],
  values: List<T?> = [],
  // Those that no object is using are empty.
  pub readonly fields: List<Address> = [],
  links: LinkCounts = LinkCounts.off(),
  pub readonly object_count: Size = 0,
  // A bit for each slot, which is set unless the slot is free.
  occupied: List<u64> = [],
  // The slots of the natives that live here, and of those that have left. An absent one's slot and
  // room are kept, so that no other object gets its address, and it can always come back.
  pub readonly natives: List<u64> = [],
  pub readonly absent: List<u64> = [],
  // The slots of the guests that live here, and those that are still kept for guests that have
  // left.
  pub readonly guests: Map<Address, u32> = Map(),
  former_guests: Map<Address, u32> = Map(),
  free_slots: List<u32> = [],
  // For each size class, where its unused runs of fields start.
  free_runs: List<List<u32>> = List.filled(size_class(capacity) + 1, List<u32>()),
}
  claim @values.size == @spans.size and @occupied.size == (@spans.size + 63) / 64
  claim @natives.size == @occupied.size
  claim every slot: u32 {
    if @is_occupied(slot) { slot < @values.size }
  }
  claim every slot: u32 {
    if @has_value(slot) { @is_occupied(slot) } else { @has_no_links(slot) }
  }
  claim every slot: u32 { not (is_set(@natives, slot) and is_set(@absent, slot)) }
  claim every address: Address {
    Int(address.node == @node) + Int(@guests.has(address)) + Int(@former_guests.has(address)) <= 1
  }
  // Each address has its slot to itself, which has a value while the object lives here.
  claim every address: Address {
    if @slot_of(address) is some(slot) {
      @is_occupied(slot) and @has_value(slot) == @is_local(address)
    }
  }
  claim every first: Address {
    every second: Address {
      if @slot_of(first) is some(slot) and @slot_of(second) == slot { first == second }
    }
  }
  claim if @links.is_on() { @is_counted_by(@links) }
  claim every at, field in @fields {
    field == nowhere or any slot: u32 { @spans.get(slot) is some(span) and span.covers(at) }
  }
  claim every slot: u32 {
    if @spans.get(slot) is some(span) and not @is_occupied(slot) { span == no_fields }
  }
  claim @free_runs.size == size_class(capacity) + 1
  claim every slot in @free_slots { slot < @spans.size and not @is_occupied(slot) }
  claim every second in 0..@free_slots.size {
    every first in 0..second { @free_slots[first] != @free_slots[second] }
  }
  // Each object and each unused run has its room to itself.
  claim every owner: Owner {
    if @room_of(owner) is some(room) { room.end <= @fields.size }
  }
  claim every first: Owner {
    every second: Owner {
      if first != second and @room_of(first) is some(a) and @room_of(second) is some(b) {
        are_apart(a, b)
      }
    }
  }

fn room_for(field_count: u32) -> Int {
  claim result == class_room(size_class(field_count))

  if field_count <= largest_exact_room { field_count } else { 1 << (field_count - 1).bit_width() }
}

// Two counts are in the same class exactly when they get the same room.
fn size_class(field_count: u32) -> Int {
  claim field_count <= class_room(result) <= 2 * field_count

  if field_count <= largest_exact_room { return field_count }
  largest_exact_room + Int((field_count - 1).bit_width())
}

pub fn Arena.new(node: u32) -> Arena<T> {
  claim result.node == node and every address: Address { result.slot_of(address) is none }

  Arena { node }
}

// Whether this is the slot of a native, which may be absent.
pub fn Arena.has(self, slot: u32) -> Bool {
  claim result == @owns(slot)

  slot_bits.has(@natives, slot) or @is_absent(slot)
}

pub fn Arena.is_absent(self, slot: u32) -> Bool { slot_bits.has(@absent, slot) }

// Returns an object's slot, if it lives here.
pub inline fn Arena.find(self, address: Address) -> u32? {
  claim result == if @is_local(address) { @slot_of(address) } else { none }

  if address.node != @node { return @guests.get(address) }
  if slot_bits.has(@natives, address.slot) { address.slot } else { none }
}

// Returns the slot that an object had, if it has left and that's still kept for it.
fn Arena.find_vacant(self, address: Address) -> u32? {
  claim result == if @is_local(address) { none } else { @slot_of(address) }

  if address.node != @node { return @former_guests.get(address) }
  if @is_absent(address.slot) { address.slot } else { none }
}

pub fn Arena.has_slot_for(self, address: Address) -> Bool {
  @find(address) is not none or @find_vacant(address) is not none
}

// Adds a native whose fields are all empty, and returns its slot.
pub fn Arena.allocate(edit self, take value: T, field_count: Size) -> u32 fails Full {
  claim if fails { identical(self, old self) }
  claim if succeeds {
    made = Address { node: @node, slot: result }
    not (old self).owns(result)
      and @spans[result].count == field_count
      and @is_local(made)
      and @has_no_links(result)
      and @keeps_all_but(old self, made)
  }

  claim @keeps_links_of(old self) and @keeps_fields_of(old self) and @keeps_objects_of(old self)
  claim if succeeds { @has_reused_room(old self, u32(field_count)) }

  slot = @take_slot(field_count)
  @values[slot] = value
  @object_count += 1
  slot_bits.add(edit @natives, slot)
  slot
}

// Returns a slot that has empty fields, and no value or address yet.
fn Arena.take_slot(edit self, field_count: Size) -> u32 fails Full {
  claim if fails { identical(self, old self) }
  claim if succeeds {
    not (old self).is_occupied(result) and @spans[result].count == field_count and every slot: u32 {
      @is_occupied(slot) == (slot == result or (old self).is_occupied(slot))
    }
  }

  claim @keeps_links_of(old self) and @keeps_fields_of(old self)
  claim every slot: u32 { identical(@value_in(slot), (old self).value_in(slot)) }
  claim every slot: u32 {
    if (old self).is_occupied(slot) { @spans[slot] == (old @spans)[slot] }
  }

  claim @keeps_addresses_of(old self)
  claim if succeeds { @has_reused_room(old self, u32(field_count)) }

  count = u32.of(field_count) else fail Full {}
  if @free_slots.is_empty() and @spans.size == capacity { fail Full {} }
  span = Span { start: @take_run(count), count }
  spec taken = self
  prove every other: u32 {
    if (old self).is_occupied(other) {
      @room_of(:object(other)) is some(room)
        and every at in room.start..room.end { @fields[at] == (old @fields)[at] }
    }
  }

  slot = @free_slots.pop() else { @add_slot() }
  @spans[slot] = span
  slot_bits.add(edit @occupied, slot)
  prove every owner: Owner {
    owner == :object(slot) or @room_of(owner) == taken.room_of(owner)
  }

  slot
}

fn Arena.take_run(edit self, count: u32) -> u32 fails Full {
  claim if fails { identical(self, old self) }
  claim if succeeds {
    result + class_room(size_class(count)) <= @fields.size
      and every at in Int(result)..result + count { @fields[at] == nowhere }
  }

  claim every owner: Owner {
    if succeeds and @room_of(owner) is some(room) {
      are_apart(room, room_at(result, size_class(count)))
    }
  }

  claim @fields.size >= old @fields.size
  claim every at in 0..old @fields.size {
    if succeeds and not (result <= at < result + count) { @fields[at] == (old @fields)[at] }
  }

  claim if (old self).has_unused_run(count) { @fields.size == old @fields.size }

  if @free_runs[size_class(count)].pop() is some(start) {
    spec popped = Owner.unused(size_class(count), @free_runs[size_class(count)].size)
    prove (old self).room_of(popped) == room_at(start, size_class(count))
    prove every slot: u32 {
      if @spans.get(slot) is some(span) and span.count > 0 {
        (old self).room_of(:object(slot)) is some(room)
          and are_apart(room, room_at(start, size_class(count)))
          and (span.start + span.count <= start or start + count <= span.start)
      }
    }

    return start
  }

  if room_for(count) > capacity - @fields.size { fail Full {} }
  start = u32(@fields.size)
  @fields.grow_by(room_for(count), nowhere)
  start
}

fn Arena.add_slot(edit self) -> u32 {
  claim result == old @spans.size and @spans == old @spans + [no_fields]
  claim every other: u32 { @is_occupied(other) == (old self).is_occupied(other) }
  claim every owner: Owner { @room_of(owner) == (old self).room_of(owner) }
  claim @keeps_addresses_of(old self) and @values.size == old @values.size + 1
  claim every other: u32 { identical(@value_in(other), (old self).value_in(other)) }

  slot = u32(@spans.size)
  @spans.push(no_fields)
  @values.push(none)
  if slot % 64 == 0 {
    @occupied.push(0)
    @natives.push(0)
  }

  slot
}

// Frees a native, or the address of an absent one, so that its slot and its fields can be reused.
pub fn Arena.free(edit self, slot: u32) {
  require @has(slot)
  claim @has_freed(old self, Address { node: @node, slot })
  claim @has_recycled(old self, slot)
  claim every span: Span {
    if (old self).is_in_use(span)
        and (span.count == 0 or not (old @spans)[slot].covers(span.start)) {
      @is_in_use(span)
        and every target: Address { @span_has(span, target) == (old self).span_has(span, target) }
    }
  }

  proof has_own_fields(self, slot)
  if slot_bits.has(@natives, slot) {
    slot_bits.remove(edit @natives, slot)
  } else {
    slot_bits.remove(edit @absent, slot)
  }

  @recycle(slot)
}

// Frees a guest, or the slot that it has left.
pub fn Arena.free_guest(edit self, address: Address) {
  claim @has_freed(old self, address)
  claim (old self).slot_of(address) is some(slot) and @has_recycled(old self, slot)

  slot = @guests.swap_remove(address) else @former_guests.swap_remove(address)
  @recycle(slot else panic("a guest was freed twice"))
}

pub fn Arena.free_former_guest_slots(edit self) {
  claim @has_same_objects_as(old self)

  while not @former_guests.is_empty() {
    @free_guest(@former_guests.key_at(@former_guests.size - 1))
  }
}

// Each round copies the map of guests, which would cost as much as when it was at its largest.
pub fn Arena.shrink_guests(edit self) {
  claim @has_same_objects_as(old self)

  @guests.shrink_to_fit()
}

inline fn Arena.recycle(edit self, slot: u32) {
  proved require @is_occupied(slot) and every address: Address { @slot_of(address) != slot }
  claim every other: u32 {
    @is_occupied(other) == (other != slot and (old self).is_occupied(other))
  }

  claim every other: u32 {
    other == slot or identical(@value_in(other), (old self).value_in(other))
  }

  claim @has_recycled(old self, slot) and @keeps_addresses_of(old self)
  claim @object_count == old @object_count - Int((old self).has_value(slot))

  @clear_fields(slot)
  span = replace(edit @spans[slot], no_fields)
  if span.count > 0 { @free_runs[size_class(span.count)].push(span.start) }
  if @values[slot].take() is not none { @object_count -= 1 }
  slot_bits.remove(edit @occupied, slot)
  @free_slots.push(slot)
  spec pushed = Owner.unused(size_class(span.count), @free_runs[size_class(span.count)].size - 1)
  prove every owner: Owner {
    @room_of(owner)
      == if owner == :object(slot) {
        none
      } else if span.count > 0 and owner == pushed {
        (old self).room_of(:object(slot))
      } else {
        (old self).room_of(owner)
      }
  }
}

// Drops the value of an object that's moving away, empties its fields and returns what they held.
// Its slot stays as it is otherwise, since marking may be about to scan it.
pub fn Arena.vacate(edit self, address: Address) -> List<Address> {
  claim (old self).is_local(address) and not @is_local(address)
  claim (old self).slot_of(address) is some(slot) and result == (old self).fields_in(slot)
  claim @has_moved(old self, address, lost: result, gained: [])

  slot = @find(address) else panic("only a local object can leave")
  held = copy @fields_of(slot)
  @clear_fields(slot)
  proof rewriting(old self, @fields, slot)
  @values[slot] = none
  @object_count -= 1
  if address.node == @node {
    slot_bits.remove(edit @natives, slot)
    @absent.grow_to(@natives.size, 0)
    slot_bits.add(edit @absent, slot)
  } else {
    @guests.swap_remove(address)
    @former_guests[address] = slot
  }

  held
}

// Whether an object with this address and this many fields could be on its way here.
pub fn Arena.can_admit(self, address: Address, field_count: Size) -> Bool {
  if @find_vacant(address) is some(slot) { return @spans[slot].count == field_count }
  address.node != @node and not @guests.has(address)
}

// Takes in an object that has moved here, and returns its slot.
pub fn Arena.admit(edit self, address: Address, take value: T, fields: [Address]) -> u32
    fails Full {
  require @can_admit(address, fields.size)
  claim if succeeds {
    not (old self).is_local(address)
      and @find(address) == result
      and identical(@value_in(result), some(value))
      and @fields_in(result) == fields
      and @has_moved(old self, address, lost: [], gained: fields)
  }

  if @find_vacant(address) is none { @reserve_for_guest(address, fields.size) }
  @refill(address, value, fields)
}

fn Arena.reserve_for_guest(edit self, address: Address, field_count: Size) fails Full {
  proved require address.node != @node and @slot_of(address) is none
  claim if succeeds {
    not @is_local(address) and @has_moved(old self, address, [], [])
  }

  slot = @take_slot(field_count)
  @former_guests[address] = slot
}

fn Arena.refill(edit self, address: Address, take value: T, fields: [Address]) -> u32 {
  claim not (old self).is_local(address) and @find(address) == result
  claim identical(@value_in(result), some(value)) and @fields_in(result) == fields
  claim @has_moved(old self, address, lost: [], gained: fields)

  slot = @find_vacant(address) else panic("a slot is kept for it")
  @values[slot] = value
  @object_count += 1
  if address.node == @node {
    slot_bits.remove(edit @absent, slot)
    slot_bits.add(edit @natives, slot)
  } else {
    @former_guests.swap_remove(address)
    @guests[address] = slot
  }

  @fill_fields(slot, fields)
  proof rewriting(old self, @fields, slot)
  slot
}

pub fn Arena.value(self, slot: u32) -> edit T {
  @values[slot] else panic("an object was used after it was freed")
}

pub fn Arena.field(self, slot: u32, index: Int) -> Address {
  require slot_bits.has(@occupied, slot), 0 <= index < @spans[slot].count
  claim result == nowhere or @refers_to(slot, result)

  @fields[@spans[slot].start + index]
}

// Returns what the field held before.
pub fn Arena.set_field(edit self, slot: u32, index: Int, target: Address) -> ignorable Address {
  require slot_bits.has(@occupied, slot), 0 <= index < @spans[slot].count
  proved require @has_value(slot)
  claim @fields == (old @fields).with_item_at(@spans[slot].start + index, target)
  claim result == (old @fields)[@spans[slot].start + index]
  claim result == nowhere or (old self).refers_to(slot, result)

  // No other object's fields change.
  claim every other: u32 {
    every each: Address {
      other == slot or @refers_to(other, each) == (old self).refers_to(other, each)
    }
  }

  // Only `target` is gained, and only the result is lost.
  claim every each: Address {
    if @refers_to(slot, each) { each == target or (old self).refers_to(slot, each) }
  }

  claim every span: Span {
    every each: Address {
      (if @span_has(span, each) { each == target or (old self).span_has(span, each) })
        and (if (old self).span_has(span, each) { each == result or @span_has(span, each) })
    }
  }

  prove every other: u32 {
    if other != slot
        and @room_of(:object(other)) is some(a)
        and @room_of(:object(slot)) is some(b) {
      are_apart(a, b)
    }
  }

  overwritten = replace(edit @fields[@spans[slot].start + index], target)
  @links.add(slot, [target])
  @links.remove(slot, [overwritten])
  overwritten
}

pub fn Arena.fields_of(self, slot: u32) -> [Address] {
  claim result == @fields_in(slot)
  claim every target: Address {
    @refers_to(slot, target) == (target != nowhere and result.has(target))
  }

  span = @spans[slot]
  @fields[span.start..span.start + span.count]
}

fn Arena.fill_fields(edit self, slot: u32, fields: [Address]) {
  proved require @has_value(slot) and @has_no_links(slot)
  claim @fields_in(slot) == fields and @fields.size == old @fields.size
  claim every at, field in @fields { @spans[slot].covers(at) or field == (old @fields)[at] }

  span = @spans[slot]
  @fields[span.start..span.start + span.count].copy_from(fields)
  @links.add(slot, fields)
  proof recounting(old @fields, @fields, span)
  proof has_own_fields(old self, slot)
  prove every other: u32 {
    other == slot or @fields_in(other) == (old self).fields_in(other)
  }
}

pub inline fn Arena.clear_fields(edit self, slot: u32) {
  claim @has_cleared(old self, slot)

  span = @spans[slot]
  @links.remove(slot, @fields[span.start..span.start + span.count])
  @fields[span.start..span.start + span.count].fill(nowhere)
  proof has_own_fields(old self, slot)
}

// Whether a field of some other object here refers to the native in this slot. The first call
// counts all the fields.
pub fn Arena.is_linked(edit self, slot: u32) -> Bool {
  claim if @node != nowhere.node { result == @has_link_to(slot) }

  if not @links.is_on() { @links = @count_links() }
  proof counting_links(self, slot)
  @links.get(slot) > 0
}

fn Arena.count_links(self) -> LinkCounts {
  claim @is_counted_by(result)

  var links = LinkCounts.empty(@node)
  for slot in 0..u32(@spans.size) {
    invariant @is_counted_below(slot, links)

    links.add(slot, @fields_of(slot))
    proof counting_next(self, slot)
  }

  prove @fields_below(@spans.size) == @fields
  links
}

pub fn Arena.each_value(self, visit: fn(T)) {
  for slot in @values {
    if slot is some(value) { visit(value) }
  }
}
