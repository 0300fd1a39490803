// The words that claims use about an arena.

part of arena

pub spec fn Arena.is_occupied(self, slot: u32) -> Bool { is_set(@occupied, slot) }

pub spec fn Arena.owns(self, slot: u32) -> Bool { is_set(@natives, slot) or is_set(@absent, slot) }

pub spec fn Arena.is_local(self, address: Address) -> Bool {
  if address.node == @node { is_set(@natives, address.slot) } else { @guests.has(address) }
}

// The slot that an object has here, or that's kept for it.
pub spec fn Arena.slot_of(self, address: Address) -> u32? {
  if address.node != @node { return @guests.get(address) else @former_guests.get(address) }
  if @owns(address.slot) { address.slot } else { none }
}

pub spec fn Arena.value_in(self, slot: u32) -> T? {
  if slot < @values.size { @values[slot] } else { none }
}

pub spec fn Arena.has_value(self, slot: u32) -> Bool { @value_in(slot) is not none }

pub spec fn Arena.fields_in(self, slot: u32) -> List<Address> {
  span = @spans.get(slot) else return []
  @fields[min(span.start, @fields.size)..min(span.start + span.count, @fields.size)]
}

spec fn Arena.has_no_links(self, slot: u32) -> Bool {
  every target: Address { not @refers_to(slot, target) }
}

// Whether there's an object in the slot, with a field that holds the address.
pub spec fn Arena.refers_to(self, slot: u32, target: Address) -> Bool {
  @is_occupied(slot) and @spans.get(slot) is some(span) and @span_has(span, target)
}

// Whether another object here refers to the native in the slot.
pub spec fn Arena.has_link_to(self, slot: u32) -> Bool {
  any other: u32 {
    other != slot and @refers_to(other, Address { node: @node, slot })
  }
}

// How many fields of other objects refer to the native in the slot.
spec fn Arena.link_count(self, slot: u32) -> Int {
  target = Address { node: @node, slot }
  @fields.count_of(target) - @fields_in(slot).count_of(target)
}

spec fn Arena.is_counted_by(self, links: LinkCounts) -> Bool {
  links.node() == @node and every slot: u32 {
    @node == nowhere.node or links.get(slot) == @link_count(slot)
  }
}

// The same, of just the objects in the slots below `end`.
spec fn Arena.is_counted_below(self, end: Int, links: LinkCounts) -> Bool {
  links.node() == @node and every slot: u32 {
    target = Address { node: @node, slot }
    own = if slot < end { @fields_in(slot).count_of(target) } else { 0 }
    @node == nowhere.node or links.get(slot) == @fields_below(end).count_of(target) - own
  }
}

// The fields as they would be if only the slots below `end` had objects.
spec fn Arena.fields_below(self, end: Int) -> List<Address> {
  range_list(0, @fields.size)
    .map(at => if @has_field_below(end, at) { @fields[at] } else { nowhere })
}

spec fn Arena.has_field_below(self, end: Int, at: Int) -> Bool {
  any slot: u32 {
    slot < end and @spans.get(slot) is some(span) and span.covers(at)
  }
}

pub spec fn Arena.span_has(self, span: Span, target: Address) -> Bool {
  run_has(@fields, span, target)
}

spec fn run_has(fields: [Address], span: Span, target: Address) -> Bool {
  target != nowhere and any at in Int(span.start)..min(span.start + span.count, fields.size) {
    fields[at] == target
  }
}

// Whether the span is empty, or is some of an object's fields.
pub spec fn Arena.is_in_use(self, span: Span) -> Bool {
  span.count == 0 or any slot: u32 {
    @is_occupied(slot)
      and @spans.get(slot) is some(whole)
      and whole.start <= span.start
      and span.start + span.count <= whole.start + whole.count
  }
}

// Whether each object that lives in both has the same value and refers to the same objects.
pub spec fn Arena.keeps_objects_of(self, earlier: Arena<T>) -> Bool {
  every address: Address {
    if @is_local(address) and earlier.is_local(address) {
      @slot_of(address) is some(slot)
        and earlier.slot_of(address) == slot
        and identical(@value_in(slot), earlier.value_in(slot))
        and every target: Address { @refers_to(slot, target) == earlier.refers_to(slot, target) }
    }
  }
}

// Whether each slot refers to the same objects.
spec fn Arena.keeps_links_of(self, earlier: Arena<T>) -> Bool {
  every slot: u32 {
    every target: Address { @refers_to(slot, target) == earlier.refers_to(slot, target) }
  }
}

// Whether the fields that were in use still are, and refer to the same objects.
pub spec fn Arena.keeps_fields_of(self, earlier: Arena<T>) -> Bool {
  every span: Span {
    if earlier.is_in_use(span) {
      @is_in_use(span)
        and every target: Address { @span_has(span, target) == earlier.span_has(span, target) }
    }
  }
}

spec fn Arena.keeps_addresses_of(self, earlier: Arena<T>) -> Bool {
  @node == earlier.node
    and (every slot: u32 { is_set(@natives, slot) == is_set(earlier.natives, slot) })
    and @absent == earlier.absent
    and identical(@guests, earlier.guests)
    and identical(@former_guests, earlier.former_guests)
}

// Whether every other object is where it was.
pub spec fn Arena.keeps_all_but(self, earlier: Arena<T>, address: Address) -> Bool {
  @node == earlier.node and every other: Address {
    if other != address {
      @slot_of(other) == earlier.slot_of(other) and @is_local(other) == earlier.is_local(other)
    }
  }
}

pub spec fn Arena.has_freed(self, earlier: Arena<T>, address: Address) -> Bool {
  @slot_of(address) is none
    and @keeps_all_but(earlier, address)
    and @keeps_objects_of(earlier)
    and @object_count == earlier.object_count - Int(earlier.is_local(address))
}

// Whether a slot's fields have been emptied, and no others have changed.
pub spec fn Arena.has_cleared(self, earlier: Arena<T>, slot: u32) -> Bool {
  own = earlier.spans.get(slot) else return false
  @fields.size == earlier.fields.size
    and (every at, field in @fields {
      field == if own.covers(at) { nowhere } else { earlier.fields[at] }
    })
    and every other: u32 {
      every target: Address {
        @refers_to(other, target) == (other != slot and earlier.refers_to(other, target))
      }
    }
}

// Whether a slot and its fields are ready to be reused, and no others have changed.
spec fn Arena.has_recycled(self, earlier: Arena<T>, slot: u32) -> Bool {
  earlier.spans.get(slot) is some(span)
    and @spans == earlier.spans.with_item_at(slot, no_fields)
    and @has_cleared(earlier, slot)
    and @free_slots == earlier.free_slots + [slot]
    and every class: Int {
      @unused_runs(class)
        == earlier.unused_runs(class) + Int(class > 0 and class == size_class(span.count))
    }
}

pub spec fn Arena.has_same_objects_as(self, earlier: Arena<T>) -> Bool {
  @node == earlier.node
    and @object_count == earlier.object_count
    and @keeps_objects_of(earlier)
    and every address: Address {
      @is_local(address) == earlier.is_local(address)
        and if address.node == @node or @is_local(address) {
          @slot_of(address) == earlier.slot_of(address)
        }
    }
}

// Whether one object has left with the references `lost`, or arrived with those `gained`, and
// nothing else has changed.
pub spec fn Arena.has_moved(
  self,
  earlier: Arena<T>,
  address: Address,
  lost: [Address],
  gained: [Address],
) -> Bool {
  @keeps_all_but(earlier, address)
    and @keeps_objects_of(earlier)
    and @object_count
      == earlier.object_count + Int(@is_local(address)) - Int(earlier.is_local(address))
    and @spans.size >= earlier.spans.size
    and @slot_of(address) is some(own)
    and (earlier.slot_of(address) == own
      or (address.node != @node and earlier.slot_of(address) is none))
    and (every slot: u32 {
      if earlier.is_occupied(slot) { @is_occupied(slot) }
    })
    and (every slot: u32 {
      every target: Address {
        if slot == own {
          @refers_to(slot, target) == (target != nowhere and gained.has(target))
            and earlier.refers_to(slot, target) == (target != nowhere and lost.has(target))
        } else {
          @refers_to(slot, target) == earlier.refers_to(slot, target)
        }
      }
    })
    and every span: Span {
      if earlier.is_in_use(span) {
        @is_in_use(span) and every target: Address {
          (if @span_has(span, target) { gained.has(target) or earlier.span_has(span, target) })
            and (if earlier.span_has(span, target) { lost.has(target) or @span_has(span, target) })
        }
      }
    }
}

// An object by its slot, or an unused run by its class and its position there.
spec type Owner = object(u32) | unused(Int, Int)
spec data Room { start: Int, end: Int }

spec fn Arena.room_of(self, owner: Owner) -> Room? {
  match owner {
    :object(slot) => if @is_occupied(slot) and slot < @spans.size {
      room_at(@spans[slot].start, size_class(@spans[slot].count))
    } else {
      none
    }
    :unused(class, at) => if 0 <= class < @free_runs.size and 0 <= at < @free_runs[class].size {
      room_at(@free_runs[class][at], class)
    } else {
      none
    }
  }
}

spec fn room_at(start: Int, class: Int) -> Room { Room { start, end: start + class_room(class) } }

spec fn class_room(class: Int) -> Int {
  opaque

  if class <= largest_exact_room { class } else { 1 << (class - largest_exact_room) }
}

spec fn are_apart(a: Room, b: Room) -> Bool { a.end <= b.start or b.end <= a.start }

spec fn Arena.unused_runs(self, class: Int) -> Int { @free_runs.get(class)?.size else 0 }

// Whether an object with this many fields would fit in a freed one's room.
spec fn Arena.has_unused_run(self, field_count: u32) -> Bool {
  field_count == 0 or @unused_runs(size_class(field_count)) > 0
}

// Whether one more object has taken no new memory while there was some to reuse, and none of the
// rest has been forgotten.
spec fn Arena.has_reused_room(self, earlier: Arena<T>, field_count: u32) -> Bool {
  @free_slots.size >= earlier.free_slots.size - 1
    and (every class: Int {
      @unused_runs(class) >= earlier.unused_runs(class) - Int(class == size_class(field_count))
    })
    and (if not earlier.free_slots.is_empty() { @spans.size == earlier.spans.size })
    and if earlier.has_unused_run(field_count) { @fields.size == earlier.fields.size }
}

// Writing to one object's fields changes no other's.
proof fn rewriting<T: Owned>(before: Arena<T>, fields: [Address], slot: u32) {
  require before.is_occupied(slot), fields.size == before.fields.size

  own = before.spans[slot]

  require every at in 0..fields.size {
    own.start <= at < own.start + own.count or fields[at] == before.fields[at]
  }

  claim every other: u32 {
    every target: Address {
      if other != slot and before.is_occupied(other) {
        run_has(fields, before.spans[other], target) == before.span_has(before.spans[other], target)
      }
    }
  }

  claim every span: Span {
    every target: Address {
      (if run_has(fields, span, target) {
        run_has(fields, own, target) or before.span_has(span, target)
      })
        and if before.span_has(span, target) {
          before.span_has(own, target) or run_has(fields, span, target)
        }
    }
  }

  prove every other: u32 {
    if other != slot
        and before.room_of(:object(other)) is some(a)
        and before.room_of(:object(slot)) is some(b) {
      are_apart(a, b)
    }
  }
}

proof fn recounting(before: [Address], after: [Address], span: Span) {
  (start, end) = (Int(span.start), Int(span.start) + span.count)

  require end <= before.size == after.size
  require every at in 0..after.size { span.covers(at) or after[at] == before[at] }

  claim every target: Address {
    after.count_of(target) - after[start..end].count_of(target)
      == before.count_of(target) - before[start..end].count_of(target)
  }
}

// A span that's in use is either inside a slot's fields, or clear of them.
pub proof fn has_own_fields<T: Owned>(arena: Arena<T>, slot: u32) {
  require slot < arena.spans.size

  own = arena.spans[slot]
  claim every other: u32 {
    if other != slot and arena.spans.get(other) is some(span) { is_clear_of(span, own) }
  }

  claim every span: Span {
    if arena.is_in_use(span) {
      is_clear_of(span, own)
        or (own.start <= span.start and span.start + span.count <= own.start + own.count)
    }
  }

  prove every other: u32 {
    if other != slot
        and arena.room_of(:object(other)) is some(a)
        and arena.room_of(:object(slot)) is some(b) {
      are_apart(a, b)
    }
  }
}

spec fn is_clear_of(a: Span, b: Span) -> Bool {
  a.count == 0 or b.count == 0 or a.start + a.count <= b.start or b.start + b.count <= a.start
}

proof fn counting_next<T: Owned>(arena: Arena<T>, slot: u32) {
  require slot < arena.spans.size

  (before, after) = (arena.fields_below(slot), arena.fields_below(slot + 1))
  claim every target: Address {
    target == nowhere
      or after.count_of(target) == before.count_of(target) + arena.fields_in(slot).count_of(target)
  }

  span = arena.spans[slot]
  has_own_fields(arena, slot)
  prove if arena.room_of(:object(slot)) is some(room) { room.end <= arena.fields.size }
  recounting(before, after, span)
  prove every field in before[span.start..span.start + span.count] { field == nowhere }
  prove after[span.start..span.start + span.count] == arena.fields_in(slot)
}

proof fn counting_links<T: Owned>(arena: Arena<T>, slot: u32) {
  target = Address { node: arena.node, slot }
  claim if target != nowhere and slot < arena.spans.size {
    arena.has_link_to(slot)
      == (arena.fields.count_of(target) > arena.fields_in(slot).count_of(target))
  }

  if target == nowhere or slot >= arena.spans.size { return }
  own = arena.spans[slot]
  has_own_fields(arena, slot)
  prove if arena.room_of(:object(slot)) is some(room) { room.end <= arena.fields.size }
  (below, above) = (arena.fields[..own.start], arena.fields[own.start + own.count..])
  prove arena.fields == below + arena.fields_in(slot) + above
  prove if arena.has_link_to(slot) { below.has(target) or above.has(target) }
  prove every at, field in arena.fields {
    if field == target and not own.covers(at) { arena.has_link_to(slot) }
  }
}
