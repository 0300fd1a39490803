// One node's marking and sweeping, a slice at a time.
//
// An object is white from the round's start until marking finds it, and then grey until its fields
// have been scanned. What's still white at the end is freed. An object that's made during a round
// is never white.

part proofs/marker

import bitset { BitSet }
import ./address { Address, Group, NodeCount, nowhere }
import ./arena { Arena, Span }
import ./slot_bits { is_set }

// How many places ahead in the grey queue an object's fields are prefetched. Its span says where
// they are, so that's prefetched twice as far ahead.
const lookahead = 8

pub type Marker {
  pub readonly node: u32,
  // A bit for each slot that there was at the round's start.
  white: List<u64> = [],
  // A queue, whose first `scanned` items have been taken. Unlike a stack, it says early what to
  // prefetch.
  grey: List<u32> = [],
  scanned: Size = 0,
  // The fields that are left of an object that didn't fit in the last slice.
  unfinished: Span = Span { start: 0, count: 0 },
  peers: List<Peer>,
}
  claim @node < @peers.size <= nowhere.node and @peers[@node].outbox.is_empty()
  claim @scanned <= @grey.size

// The slots on another node that this round has found, and those of them that are yet to be sent. A
// bit for every slot there makes marking twice as fast as a hash table does, if most links cross.
type Peer { found: BitSet = BitSet.new(), outbox: List<u32> = [] }
  claim every slot: u32 { @outbox.count_of(slot) <= Int(@found.has(slot)) }

pub fn Marker.new(node: u32, node_count: NodeCount) -> Marker {
  require node < node_count
  claim result.node == node and result.node_count() == node_count
  claim result.is_finished() and result.is_swept()

  Marker { node, peers: List.filled(node_count, Peer {}) }
}

// Makes every object white.
pub fn Marker.begin<T: Owned>(edit self, arena: Arena<T>) {
  require @is_finished(), @white.is_empty()
  claim @is_finished() and @node_count() == (old self).node_count()
  claim every slot: u32 { @is_unmarked(slot) == arena.is_occupied(slot) }
  claim every target: Address { not @has_found(target) }

  @white.extend(arena.natives)
  for edit peer in @peers { peer.found.clear() }
}

pub fn Marker.has_grey(self) -> Bool { @scanned < @grey.size or @unfinished.count > 0 }

// Whether there's nothing left to scan or to send.
pub fn Marker.is_finished(self) -> Bool {
  claim if result {
    @unfinished.count == 0
      and (every slot: u32 { not @is_queued(slot) })
      and every target: Address { @has_sent(target) == @has_found(target) }
  }

  not @has_grey() and @peers.all(peer => peer.outbox.is_empty())
}

// This is false only if the object's fields won't be scanned later in this round.
pub fn Marker.may_scan(self, slot: u32) -> Bool { @is_white(slot) or @has_grey() }

inline fn Marker.is_white(self, slot: u32) -> Bool { slot_bits.has(@white, slot) }

// Records that an object is in use. This only queues work, and never scans or sends.
pub inline fn Marker.shade(edit self, target: Address) {
  claim @is_shaded_from(old self, [target])

  if target.node == @node {
    @shade_local(target.slot)
  } else if target.node != nowhere.node {
    @shade_remote(target)
  }
}

pub inline fn Marker.shade_all(edit self, targets: [Address]) {
  claim @is_shaded_from(old self, targets)

  for target in targets { @shade(target) }
}

pub inline fn Marker.shade_local(edit self, slot: u32) {
  claim @is_shaded_from(old self, [Address { node: @node, slot }])

  if not @is_white(slot) { return }
  slot_bits.remove(edit @white, slot)
  @grey.push(slot)
}

inline fn Marker.shade_remote(edit self, target: Address) {
  proved require target.node != @node
  claim @is_shaded_from(old self, [target])

  edit peer = @peers[target.node]
  if peer.found.add(target.slot) { peer.outbox.push(target.slot) }
}

// Scans grey objects until there are none, or the budget is spent. Each object and each field
// costs 1.
pub fn Marker.scan<T: Owned>(edit self, arena: Arena<T>, budget: Size) {
  // Scanning doesn't change what marking will have reached in the end.
  claim if (old self).fits(arena) {
    @fits(arena) and every group: Group {
      @will_miss(arena, group) == (old self).will_miss(arena, group)
    }
  }

  claim @follows(old self)
  claim Marker.shade.calls.size <= budget

  var left: Int = budget, span = @unfinished
  loop {
    invariant every group: Group {
      if (old self).fits(arena) {
        @will_miss_from(span, arena, group) == (old self).will_miss(arena, group)
      }
    }

    invariant @follows(old self)
      and if (old self).fits(arena) { @has_only_objects_of(arena) and arena.is_in_use(span) }

    invariant left >= 0 and Marker.shade.calls.size + left <= budget

    count = u32(min(Int(span.count), left))
    spec before = self
    @shade_all(arena.fields[span.start..span.start + count])
    proof shading_fields(before, self, arena, span, count)
    span = Span { start: span.start + count, count: span.count - count }
    left -= count
    if left == 0 or @scanned == @grey.size { break }

    if @grey.get(@scanned + 2 * lookahead) is some(slot) { arena.spans.prefetch(slot) }
    if @grey.get(@scanned + lookahead) is some(slot) {
      arena.fields.prefetch(arena.spans[slot].start)
    }

    spec waiting = self
    span = arena.spans[@grey[@scanned]]
    @scanned += 1
    proof taking_next(waiting, self, arena)
    left -= 1
  }

  @unfinished = span
  spec untidy = self
  if @scanned == @grey.size {
    @grey.clear()
    @scanned = 0
  }

  prove every slot: u32 { @is_queued(slot) == untidy.is_queued(slot) }
}

pub fn Marker.waiting_for(self, node: Size) -> Size { @peers[node].outbox.size }

// Removes up to `limit` of the slots that are waiting to go to a node, and returns them in order.
pub fn Marker.take_batch(edit self, node: Size, limit: Size) -> List<u32> {
  claim result.size <= limit and @is_marked_like(old self)

  // No slot is sent twice in a round.
  claim every slot: u32 { result.count_of(slot) <= 1 }
  claim every target: Address {
    if target.node == node and result.has(target.slot) {
      @has_sent(target) and not (old self).has_sent(target)
    } else {
      @has_sent(target) == (old self).has_sent(target)
    }
  }

  edit outbox = @peers[node].outbox
  var batch = outbox.split_off(max(outbox.size - limit, 0))
  batch.sort()
  batch
}

pub fn Marker.is_swept(self) -> Bool { @white.is_empty() }

// Frees white objects until there are none, or the budget is spent, and returns how many it freed.
// Each object costs 1, and so does each 64 slots. It works down from the last slot, so that the
// freed slots are reused in rising order.
pub fn Marker.sweep<T: Owned>(edit self, edit arena: Arena<T>, budget: Size) -> Size {
  require @is_finished()
  claim @is_swept_from(old self, arena, old arena) and arena.keeps_objects_of(old arena)
  claim result == (old arena).object_count - arena.object_count and result <= budget

  var freed: Size = 0
  for spent in 0..budget {
    invariant @is_swept_from(old self, arena, old arena) and arena.keeps_objects_of(old arena)
    invariant freed == (old arena).object_count - arena.object_count and freed <= spent

    word = @white.last() else break
    if word == 0 {
      _ = @white.pop()
      continue
    }

    slot = u32(64 * (@white.size - 1) + word.bit_width() - 1)
    prove @is_unmarked(slot)
    slot_bits.remove(edit @white, slot)
    arena.free(slot)
    freed += 1
  }

  freed
}
