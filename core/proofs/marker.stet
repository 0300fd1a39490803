// The words that claims use about a marker, and the lemmas about its scanning.

part of marker

pub spec fn Marker.node_count(self) -> Int { @peers.size }

pub spec fn Marker.has_guest(self, object: Address) -> Bool { @guests.has(object) }

pub spec fn Marker.host_of(self, slot: u32) -> u32? { @hosts.get(slot) }

// The slot of an object that lived here as the round began, if marking hasn't reached it.
pub spec fn Marker.white_slot(self, object: Address) -> u32? {
  if object.node == @node {
    return if is_set(@white, object.slot) { object.slot } else { none }
  }

  if @has_found(object) { none } else { @guests.get(object) }
}

pub spec fn Marker.is_white(self, object: Address) -> Bool { @white_slot(object) is not none }

// Whether this is an absent native that marking hasn't reached, and that no node says it has.
pub spec fn Marker.is_forsaken(self, object: Address) -> Bool {
  object.node == @node and is_set(@unfound, object.slot) and not @hosts.has(object.slot)
}

pub spec fn Marker.is_queued(self, slot: u32) -> Bool {
  any at in @scanned..@grey.size { @grey[at] == slot }
}

// Whether this round has found a reference to this object of another node's.
pub spec fn Marker.has_found(self, target: Address) -> Bool {
  target.node != @node and target.node < @peers.size and @peers[target.node].found.has(target.slot)
}

pub spec fn Marker.has_sent(self, target: Address) -> Bool {
  @has_found(target) and not @has_guest(target) and not @peers[target.node].outbox.has(target.slot)
}

// Whether the node has to send the note in this round, or has sent it.
pub spec fn Marker.owes(self, note: Note) -> Bool {
  match note.topic {
    :hosted => @guests.has(Address { node: note.to, slot: note.slot })
    :in_use => @hosts.get(note.slot) == note.to and not is_set(@unfound, note.slot)
  }
}

pub spec fn Marker.has_noted(self, note: Note) -> Bool { @owes(note) and not @notes.has(note) }

pub spec fn Marker.has_sent_like(self, other: Marker) -> Bool {
  (every target: Address { @has_sent(target) == other.has_sent(target) })
    and every note: Note { @has_noted(note) == other.has_noted(note) }
}

// Whether fewer than `limit` slots are waiting for each of the first `node_count` nodes.
pub spec fn Marker.has_outboxes_below(self, limit: Int, node_count: Int) -> Bool {
  every node, peer in @peers { node >= node_count or peer.outbox.size < limit }
}

// Whether shading the address would do nothing.
pub spec fn Marker.has_reached(self, target: Address) -> Bool {
  if target.node == @node {
    return not is_set(@white, target.slot) and not is_set(@unfound, target.slot)
  }

  target.node >= @peers.size or @has_found(target)
}

// Whether marking hasn't reached the group, and scanning all that's queued wouldn't lead to it.
pub spec fn Marker.will_miss<T: Owned>(self, arena: Arena<T>, group: Group) -> Bool {
  @will_miss_from(@unfinished, arena, group)
}

spec fn Marker.will_miss_from<T: Owned>(self, span: Span, arena: Arena<T>, group: Group) -> Bool {
  every target: Address {
    if group.has(target) {
      not @has_reached(target)
        and not arena.span_has(span, target)
        and (every slot: u32 {
          if @is_queued(slot) { not arena.refers_to(slot, target) }
        })
        and every source: Address {
          // Its fields may yet be scanned, even if the group stays white.
          if @white_slot(source) is some(slot) and not group.has(source) {
            not arena.refers_to(slot, target)
          }
        }
    }
  }
}

// Whether the arena is this node's, and its guests have homes in the cluster.
pub spec fn Marker.suits<T: Owned>(self, arena: Arena<T>) -> Bool {
  arena.node == @node and every object: Address {
    if arena.is_local(object) { object.node < @peers.size }
  }
}

// Whether all that's left to scan or to sweep exists.
pub spec fn Marker.fits<T: Owned>(self, arena: Arena<T>) -> Bool {
  @has_only_objects_of(arena) and arena.is_in_use(@unfinished)
}

spec fn Marker.has_only_objects_of<T: Owned>(self, arena: Arena<T>) -> Bool {
  arena.node == @node
    and (every slot: u32 {
      if @is_queued(slot) { slot < arena.spans.size }
    })
    and every object: Address {
      if object.node == @node {
        @has_reached(object) or arena.owns(object.slot)
      } else {
        not @is_white(object) or arena.slot_of(object) == @white_slot(object)
      }
    }
}

pub spec fn Marker.has_begun<T: Owned>(self, arena: Arena<T>) -> Bool {
  not @has_grey()
    and (every slot: u32 { @host_of(slot) is none })
    and (every note: Note { not @has_noted(note) })
    and every object: Address {
      not @has_found(object)
        and @white_slot(object) == arena.find(object)
        and if object.node == @node { @has_reached(object) == not arena.owns(object.slot) }
    }
}

// Whether this is a later state of the same marker, which has unmarked nothing and sent nothing.
pub spec fn Marker.follows(self, earlier: Marker) -> Bool {
  @node == earlier.node
    and @peers.size == earlier.peers.size
    and @white.size == earlier.white.size
    and @unfound.size == earlier.unfound.size
    and identical(@guests, earlier.guests)
    and identical(@hosts, earlier.hosts)
    and (every slot: u32 {
      (if is_set(@white, slot) { is_set(earlier.white, slot) })
        and if is_set(@unfound, slot) { is_set(earlier.unfound, slot) }
    })
    and (every target: Address {
      if earlier.has_found(target) { @has_found(target) }
    })
    and @has_sent_like(earlier)
}

pub spec fn Marker.is_shaded_from(self, earlier: Marker, targets: [Address]) -> Bool {
  @follows(earlier)
    and @unfinished == earlier.unfinished
    and (every target: Address {
      @has_reached(target) == (earlier.has_reached(target) or targets.has(target))
    })
    and every slot: u32 {
      @is_queued(slot)
        == (earlier.is_queued(slot)
          or any source: Address { earlier.white_slot(source) == slot and @has_reached(source) })
    }
}

// Whether the slots have hosts, and those that had none have this one, and nothing else is new.
pub spec fn Marker.is_hosted_from(self, earlier: Marker, slots: [u32], host: u32) -> Bool {
  identical(self, Marker { ..earlier, hosts: @hosts, notes: @notes })
    and @has_sent_like(earlier)
    and every slot: u32 {
      @host_of(slot) == (earlier.host_of(slot) else if slots.has(slot) { some(host) } else { none })
    }
}

// Whether only what's waiting to be sent differs.
pub spec fn Marker.is_marked_like(self, other: Marker) -> Bool {
  @node == other.node
    and @peers.size == other.peers.size
    and @white == other.white
    and @unfound == other.unfound
    and identical(@guests, other.guests)
    and identical(@hosts, other.hosts)
    and @unfinished == other.unfinished
    and (every slot: u32 { @is_queued(slot) == other.is_queued(slot) })
    and every target: Address { @has_found(target) == other.has_found(target) }
}

// Whether a sweep would free the object, or its address.
pub spec fn Marker.condemns(self, object: Address) -> Bool {
  @is_white(object) or @is_forsaken(object)
}

// Whether what has been freed is exactly what has stopped being condemned, apart from a forsaken
// address whose object has come home.
pub spec fn Marker.is_swept_from<T: Owned>(
  self,
  earlier: Marker,
  arena: Arena<T>,
  earlier_arena: Arena<T>,
) -> Bool {
  @is_finished()
    and @fits(arena)
    and @node == earlier.node
    and @peers.size == earlier.peers.size
    and arena.keeps_objects_of(earlier_arena)
    and every object: Address {
      if earlier.condemns(object) and not @condemns(object) {
        if earlier.is_forsaken(object) and earlier_arena.is_local(object) {
          arena.is_local(object)
        } else {
          arena.slot_of(object) is none
        }
      } else {
        @is_white(object) == earlier.is_white(object)
          and @is_forsaken(object) == earlier.is_forsaken(object)
          and arena.slot_of(object) == earlier_arena.slot_of(object)
          and arena.is_local(object) == earlier_arena.is_local(object)
      }
    }
}

// Whether the log has only changed by dropping the exports of addresses that a sweep would free.
pub spec fn Marker.explains(self, log: MailLog, earlier: MailLog) -> Bool {
  log.node == earlier.node and every slot: u32 {
    log.returning_count(slot) == earlier.returning_count(slot)
      and (log.is_exported(slot) == earlier.is_exported(slot)
        or @condemns(Address { node: @node, slot }))
  }
}

// Whether marking has reached a native and all that it refers to, and isn't partway through it.
spec fn Marker.is_done_with<T: Owned>(self, arena: Arena<T>, slot: u32) -> Bool {
  @has_reached(Address { node: @node, slot })
    and (every target: Address {
      if arena.refers_to(slot, target) { @has_reached(target) }
    })
    and arena.spans.get(slot) is some(span)
    and (@unfinished.count == 0 or not span.covers(@unfinished.start))
}

// Whether all that's newly reached is a native, or something that it refers to.
pub spec fn Marker.has_only_shaded<T: Owned>(
  self,
  earlier: Marker,
  arena: Arena<T>,
  slot: u32,
) -> Bool {
  every target: Address {
    if @has_reached(target) and not earlier.has_reached(target) {
      target == Address { node: @node, slot } or arena.refers_to(slot, target)
    }
  }
}

// Whether a native is outside the group, and doesn't refer to it.
pub spec fn is_apart<T: Owned>(arena: Arena<T>, slot: u32, group: Group) -> Bool {
  not group.has(Address { node: arena.node, slot }) and every target: Address {
    if group.has(target) { not arena.refers_to(slot, target) }
  }
}

pub proof fn shading<T: Owned>(before: Marker, after: Marker, arena: Arena<T>, targets: [Address]) {
  require after.is_shaded_from(before, targets)
  claim every group: Group {
    every span: Span {
      after.will_miss_from(span, arena, group)
        == (before.will_miss_from(span, arena, group) and group.has_none_of(targets))
    }
  }
}

proof fn shading_fields<T: Owned>(
  before: Marker,
  after: Marker,
  arena: Arena<T>,
  span: Span,
  count: u32,
) {
  require count <= span.count, span.start + count <= min(arena.fields.size, 0xffff_ffff)
  require after.is_shaded_from(before, arena.fields[span.start..span.start + count])

  rest = Span { start: u32(span.start + count), count: u32(span.count - count) }
  claim every group: Group {
    after.will_miss_from(rest, arena, group) == before.will_miss_from(span, arena, group)
  }
}

proof fn taking_next<T: Owned>(before: Marker, after: Marker, arena: Arena<T>) {
  require before.scanned < before.grey.size, before.grey[before.scanned] < arena.spans.size
  require identical(after, Marker { ..before, scanned: before.scanned + 1 })

  next = before.grey[before.scanned]
  claim every slot: u32 {
    before.is_queued(slot) == (slot == next or after.is_queued(slot))
  }

  claim every group: Group {
    after.will_miss_from(arena.spans[next], arena, group)
      == before.will_miss_from(no_fields, arena, group)
  }
}

// Where marking will end up only depends on what it has reached and what's queued.
pub proof fn marked_alike<T: Owned>(one: Marker, other: Marker, arena: Arena<T>) {
  require one.node == other.node, one.peers.size == other.peers.size
  require one.white == other.white,
    one.unfound == other.unfound,
    identical(one.guests, other.guests)
  require every target: Address { one.has_found(target) == other.has_found(target) }
  require every slot: u32 { one.is_queued(slot) == other.is_queued(slot) }
  claim every group: Group {
    every span: Span {
      one.will_miss_from(span, arena, group) == other.will_miss_from(span, arena, group)
    }
  }
}

// Marking doesn't reach a group through an object that has left or arrived, unless that refers to
// it.
pub proof fn moving<T: Owned>(
  marker: Marker,
  before: Arena<T>,
  after: Arena<T>,
  object: Address,
  lost: [Address],
  gained: [Address],
) {
  require marker.fits(before), after.has_moved(before, object, lost, gained)
  claim marker.fits(after)
  claim every group: Group {
    if marker.will_miss(before, group) and group.has_none_of(gained) {
      marker.will_miss(after, group)
    }
  }

  claim every group: Group {
    if marker.will_miss(after, group) and (group.has_none_of(lost) or not marker.may_scan(object)) {
      marker.will_miss(before, group)
    }
  }
}
