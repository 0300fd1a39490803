// Objects that arrive and leave: guests, and natives that are away from home.

part of arena

// Drops the value of an object that's moving away, empties its fields and returns what they held.
// Its slot stays as it is otherwise, since marking may be about to scan it.
pub fn Arena.vacate(edit self, address: Address) -> List<Address> {
  claim (old self).is_local(address) and not @is_local(address)
  claim (old self).slot_of(address) is some(slot) and result == (old self).fields_in(slot)
  claim @has_moved(old self, address, lost: result, gained: [])

  slot = @find(address) else panic("only a local object can leave")
  held = copy @fields_of(slot)
  @clear_fields(slot)
  proof rewriting(old self, @fields, slot)
  @values[slot] = none
  @object_count -= 1
  if address.node == @node {
    slot_bits.remove(edit @natives, slot)
    @absent.grow_to(@natives.size, 0)
    slot_bits.add(edit @absent, slot)
  } else {
    @guests.swap_remove(address)
    @former_guests[address] = slot
  }

  held
}

// Returns the slot that an object had, if it has left and that's still kept for it.
fn Arena.find_vacant(self, address: Address) -> u32? {
  claim result == if @is_local(address) { none } else { @slot_of(address) }

  if address.node != @node { return @former_guests.get(address) }
  if @is_absent(address.slot) { address.slot } else { none }
}

pub fn Arena.has_slot_for(self, address: Address) -> Bool {
  @find(address) is not none or @find_vacant(address) is not none
}

// Whether an object with this address and this many fields could be on its way here.
pub fn Arena.can_admit(self, address: Address, field_count: Size) -> Bool {
  if @find_vacant(address) is some(slot) { return @spans[slot].count == field_count }
  address.node != @node and not @guests.has(address)
}

// Takes in an object that has moved here, and returns its slot.
pub fn Arena.admit(edit self, address: Address, take value: T, fields: [Address]) -> u32
    fails Full {
  require @can_admit(address, fields.size)
  claim if succeeds {
    not (old self).is_local(address)
      and @find(address) == result
      and identical(@value_in(result), some(value))
      and @fields_in(result) == fields
      and @has_moved(old self, address, lost: [], gained: fields)
  }

  if @find_vacant(address) is none { @reserve_for_guest(address, fields.size) }
  @refill(address, value, fields)
}

fn Arena.reserve_for_guest(edit self, address: Address, field_count: Size) fails Full {
  proved require address.node != @node and @slot_of(address) is none
  claim if succeeds {
    not @is_local(address) and @has_moved(old self, address, [], [])
  }

  slot = @take_slot(field_count)
  @former_guests[address] = slot
}

fn Arena.refill(edit self, address: Address, take value: T, fields: [Address]) -> u32 {
  claim not (old self).is_local(address) and @find(address) == result
  claim identical(@value_in(result), some(value)) and @fields_in(result) == fields
  claim @has_moved(old self, address, lost: [], gained: fields)

  slot = @find_vacant(address) else panic("a slot is kept for it")
  @values[slot] = value
  @object_count += 1
  if address.node == @node {
    slot_bits.remove(edit @absent, slot)
    slot_bits.add(edit @natives, slot)
  } else {
    @former_guests.swap_remove(address)
    @guests[address] = slot
  }

  @fill_fields(slot, fields)
  proof rewriting(old self, @fields, slot)
  slot
}

// Frees a guest, or the slot that it has left.
pub fn Arena.free_guest(edit self, address: Address) {
  claim @has_freed(old self, address)
  claim (old self).slot_of(address) is some(slot) and @has_recycled(old self, slot)

  slot = @guests.swap_remove(address) else @former_guests.swap_remove(address)
  @recycle(slot else panic("a guest was freed twice"))
}

pub fn Arena.free_former_guest_slots(edit self) {
  claim @has_same_objects_as(old self)

  while not @former_guests.is_empty() {
    @free_guest(@former_guests.key_at(@former_guests.size - 1))
  }
}

// Each round copies the map of guests, which would cost as much as when it was at its largest.
pub fn Arena.shrink_guests(edit self) {
  claim @has_same_objects_as(old self)

  @guests.shrink_to_fit()
}
