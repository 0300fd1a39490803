// The words that claims use about an arena.

part of arena

pub spec fn Arena.is_occupied(self, slot: u32) -> Bool { is_set(@occupied, slot) }

// Whether there's an object in the slot, with a field that holds the address.
pub spec fn Arena.refers_to(self, slot: u32, target: Address) -> Bool {
  @is_occupied(slot) and @spans.get(slot) is some(span) and @span_has(span, target)
}

pub spec fn Arena.span_has(self, span: Span, target: Address) -> Bool {
  target != nowhere and any at in Int(span.start)..min(span.start + span.count, @fields.size) {
    @fields[at] == target
  }
}

// Whether the span is empty, or is some of an object's fields.
pub spec fn Arena.is_in_use(self, span: Span) -> Bool {
  span.count == 0 or any slot: u32 {
    @is_occupied(slot)
      and @spans.get(slot) is some(whole)
      and whole.start <= span.start
      and span.start + span.count <= whole.start + whole.count
  }
}

// Whether each object that's in both has the same value and refers to the same objects.
pub spec fn Arena.keeps_objects_of(self, earlier: Arena<T>) -> Bool {
  every slot: u32 {
    if @is_occupied(slot) and earlier.is_occupied(slot) {
      identical(@values.get(slot), earlier.values.get(slot))
        and every target: Address { @refers_to(slot, target) == earlier.refers_to(slot, target) }
    }
  }
}

// Whether the fields that were in use still are, and refer to the same objects.
pub spec fn Arena.keeps_fields_of(self, earlier: Arena<T>) -> Bool {
  every span: Span {
    if earlier.is_in_use(span) {
      @is_in_use(span)
        and every target: Address { @span_has(span, target) == earlier.span_has(span, target) }
    }
  }
}

// An object by its slot, or an unused run by its class and its position there.
spec type Owner = object(u32) | unused(Int, Int)
spec data Room { start: Int, end: Int }

spec fn Arena.room_of(self, owner: Owner) -> Room? {
  match owner {
    :object(slot) => if @is_occupied(slot) and slot < @spans.size {
      room_at(@spans[slot].start, size_class(@spans[slot].count))
    } else {
      none
    }
    :unused(class, at) => if 0 <= class < @free_runs.size and 0 <= at < @free_runs[class].size {
      room_at(@free_runs[class][at], class)
    } else {
      none
    }
  }
}

spec fn room_at(start: Int, class: Int) -> Room { Room { start, end: start + class_room(class) } }

spec fn class_room(class: Int) -> Int {
  opaque

  if class <= largest_exact_room { class } else { 1 << (class - largest_exact_room) }
}

spec fn are_apart(a: Room, b: Room) -> Bool { a.end <= b.start or b.end <= a.start }

spec fn Arena.unused_runs(self, class: Int) -> Int { @free_runs.get(class)?.size else 0 }

// Whether an object with this many fields would fit in a freed one's room.
spec fn Arena.has_unused_run(self, field_count: u32) -> Bool {
  field_count == 0 or @unused_runs(size_class(field_count)) > 0
}
