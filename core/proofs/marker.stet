// The words that claims use about a marker, and the lemmas about its scanning.

part of marker

pub spec fn Marker.node_count(self) -> Int { @peers.size }

pub spec fn Marker.is_unmarked(self, slot: u32) -> Bool { is_set(@white, slot) }

pub spec fn Marker.is_queued(self, slot: u32) -> Bool {
  any at in @scanned..@grey.size { @grey[at] == slot }
}

// Whether this round has found a reference to this object of another node's.
pub spec fn Marker.has_found(self, target: Address) -> Bool {
  target.node != @node and target.node < @peers.size and @peers[target.node].found.has(target.slot)
}

pub spec fn Marker.has_sent(self, target: Address) -> Bool {
  @has_found(target) and not @peers[target.node].outbox.has(target.slot)
}

// Whether fewer than `limit` slots are waiting for each of the first `node_count` nodes.
pub spec fn Marker.has_outboxes_below(self, limit: Int, node_count: Int) -> Bool {
  every node, peer in @peers { node >= node_count or peer.outbox.size < limit }
}

// Whether shading the address would do nothing.
pub spec fn Marker.has_reached(self, target: Address) -> Bool {
  if target.node == @node { return not @is_unmarked(target.slot) }
  target.node >= @peers.size or @has_found(target)
}

// Whether marking hasn't reached the group, and scanning all that's queued wouldn't lead to it.
pub spec fn Marker.will_miss<T: Owned>(self, arena: Arena<T>, group: Group) -> Bool {
  @will_miss_from(@unfinished, arena, group)
}

spec fn Marker.will_miss_from<T: Owned>(self, span: Span, arena: Arena<T>, group: Group) -> Bool {
  every target: Address {
    if group.has(target) {
      not @has_reached(target) and not arena.span_has(span, target) and every slot: u32 {
        if @may_follow(slot, group) { not arena.refers_to(slot, target) }
      }
    }
  }
}

// Whether an object's fields may yet be scanned, if the group stays white.
spec fn Marker.may_follow(self, slot: u32, group: Group) -> Bool {
  @is_queued(slot) or (@is_unmarked(slot) and not group.has(Address { node: @node, slot }))
}

// Whether all that's left to scan or to sweep exists.
pub spec fn Marker.fits<T: Owned>(self, arena: Arena<T>) -> Bool {
  @has_only_objects_of(arena) and arena.is_in_use(@unfinished)
}

spec fn Marker.has_only_objects_of<T: Owned>(self, arena: Arena<T>) -> Bool {
  every slot: u32 {
    if @is_unmarked(slot) or @is_queued(slot) { arena.is_occupied(slot) }
  }
}

// Whether this is a later state of the same marker, which has unmarked nothing and sent nothing.
pub spec fn Marker.follows(self, earlier: Marker) -> Bool {
  @node == earlier.node
    and @peers.size == earlier.peers.size
    and @white.size == earlier.white.size
    and (every slot: u32 {
      if @is_unmarked(slot) { earlier.is_unmarked(slot) }
    })
    and every target: Address { @has_sent(target) == earlier.has_sent(target) }
}

pub spec fn Marker.is_shaded_from(self, earlier: Marker, targets: [Address]) -> Bool {
  @follows(earlier)
    and @unfinished == earlier.unfinished
    and (every target: Address {
      @has_reached(target) == (earlier.has_reached(target) or targets.has(target))
    })
    and every slot: u32 {
      @is_queued(slot)
        == (earlier.is_queued(slot) or (earlier.is_unmarked(slot) and not @is_unmarked(slot)))
    }
}

// Whether only the outboxes differ.
pub spec fn Marker.is_marked_like(self, other: Marker) -> Bool {
  @node == other.node
    and @peers.size == other.peers.size
    and @white == other.white
    and @unfinished == other.unfinished
    and (every slot: u32 { @is_queued(slot) == other.is_queued(slot) })
    and every target: Address { @has_found(target) == other.has_found(target) }
}

// Whether the objects that have been freed are exactly those that have stopped being white.
pub spec fn Marker.is_swept_from<T: Owned>(
  self,
  earlier: Marker,
  arena: Arena<T>,
  earlier_arena: Arena<T>,
) -> Bool {
  arena.spans == earlier_arena.spans and arena.fields == earlier_arena.fields and every slot: u32 {
    if earlier.is_unmarked(slot) and not @is_unmarked(slot) {
      not arena.is_occupied(slot)
    } else {
      @is_unmarked(slot) == earlier.is_unmarked(slot)
        and arena.is_occupied(slot) == earlier_arena.is_occupied(slot)
    }
  }
}

pub proof fn shading<T: Owned>(before: Marker, after: Marker, arena: Arena<T>, targets: [Address]) {
  require after.is_shaded_from(before, targets)
  claim every group: Group {
    every span: Span {
      after.will_miss_from(span, arena, group)
        == (before.will_miss_from(span, arena, group) and group.has_none_of(targets))
    }
  }
}

proof fn shading_fields<T: Owned>(
  before: Marker,
  after: Marker,
  arena: Arena<T>,
  span: Span,
  count: u32,
) {
  require count <= span.count, span.start + count <= min(arena.fields.size, 0xffff_ffff)
  require after.is_shaded_from(before, arena.fields[span.start..span.start + count])

  rest = Span { start: u32(span.start + count), count: u32(span.count - count) }
  claim every group: Group {
    after.will_miss_from(rest, arena, group) == before.will_miss_from(span, arena, group)
  }
}

proof fn taking_next<T: Owned>(before: Marker, after: Marker, arena: Arena<T>) {
  require before.scanned < before.grey.size, before.grey[before.scanned] < arena.spans.size
  require identical(after, Marker { ..before, scanned: before.scanned + 1 })

  next = before.grey[before.scanned]
  claim every slot: u32 {
    before.is_queued(slot) == (slot == next or after.is_queued(slot))
  }

  claim every group: Group {
    if arena.is_occupied(next) {
      after.will_miss_from(arena.spans[next], arena, group)
        == before.will_miss_from(Span { start: 0, count: 0 }, arena, group)
    }
  }
}
