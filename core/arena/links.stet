// Reading and writing fields, and counting the links that they make.
//
// Each write tells `links` what it put in and what it took out. Arena claims that the counts match
// the fields, so a write that forgets to can't be proved.

part of arena

pub fn Arena.field(self, slot: u32, index: Int) -> Address {
  require slot_bits.has(@occupied, slot), 0 <= index < @spans[slot].count
  claim result == nowhere or @refers_to(slot, result)

  @fields[@spans[slot].start + index]
}

pub fn Arena.fields_of(self, slot: u32) -> [Address] {
  claim result == @fields_in(slot)
  claim every target: Address {
    @refers_to(slot, target) == (target != nowhere and result.has(target))
  }

  span = @spans[slot]
  @fields[span.start..span.start + span.count]
}

// Returns what the field held before.
pub fn Arena.set_field(edit self, slot: u32, index: Int, target: Address) -> ignorable Address {
  require slot_bits.has(@occupied, slot), 0 <= index < @spans[slot].count
  proved require @has_value(slot)
  claim @fields == (old @fields).with_item_at(@spans[slot].start + index, target)
  claim result == (old @fields)[@spans[slot].start + index]
  claim result == nowhere or (old self).refers_to(slot, result)

  // No other object's fields change.
  claim every other: u32 {
    every each: Address {
      other == slot or @refers_to(other, each) == (old self).refers_to(other, each)
    }
  }

  // Only `target` is gained, and only the result is lost.
  claim every each: Address {
    if @refers_to(slot, each) { each == target or (old self).refers_to(slot, each) }
  }

  claim every span: Span {
    every each: Address {
      (if @span_has(span, each) { each == target or (old self).span_has(span, each) })
        and (if (old self).span_has(span, each) { each == result or @span_has(span, each) })
    }
  }

  prove every other: u32 {
    if other != slot
        and @room_of(:object(other)) is some(a)
        and @room_of(:object(slot)) is some(b) {
      are_apart(a, b)
    }
  }

  overwritten = replace(edit @fields[@spans[slot].start + index], target)
  @links.add(slot, [target])
  @links.remove(slot, [overwritten])
  overwritten
}

fn Arena.fill_fields(edit self, slot: u32, fields: [Address]) {
  proved require @has_value(slot) and @has_no_links(slot)
  claim @fields_in(slot) == fields and @fields.size == old @fields.size
  claim every at, field in @fields { @spans[slot].covers(at) or field == (old @fields)[at] }

  span = @spans[slot]
  @fields[span.start..span.start + span.count].copy_from(fields)
  @links.add(slot, fields)
  proof recounting(old @fields, @fields, span)
  proof has_own_fields(old self, slot)
  prove every other: u32 {
    other == slot or @fields_in(other) == (old self).fields_in(other)
  }
}

pub inline fn Arena.clear_fields(edit self, slot: u32) {
  claim @has_cleared(old self, slot)

  span = @spans[slot]
  @links.remove(slot, @fields[span.start..span.start + span.count])
  @fields[span.start..span.start + span.count].fill(nowhere)
  proof has_own_fields(old self, slot)
}

// Whether a field of some other object here refers to the native in this slot. The first call
// counts all the fields.
pub inline fn Arena.is_linked(edit self, slot: u32) -> Bool {
  claim if @node != nowhere.node { result == @has_link_to(slot) }

  if not @links.is_on() { @links = @count_links() }
  proof counting_links(self, slot)
  @links.get(slot) > 0
}

fn Arena.count_links(self) -> LinkCounts {
  claim @is_counted_by(result)

  var links = LinkCounts.empty(@node)
  for slot in 0..u32(@spans.size) {
    invariant @is_counted_below(slot, links)

    links.add(slot, @fields_of(slot))
    proof counting_next(self, slot)
  }

  prove @fields_below(@spans.size) == @fields
  links
}
