// One node's marking and sweeping, a slice at a time.
//
// An object is white from the round's start until marking finds it, and then grey until its fields
// have been scanned. What's still white at the end is freed. An object that's made during a round
// is never white.

import bitset { BitSet }
import ./address { Address, nowhere }
import ./arena { Arena, Span }

// How many places ahead in the grey queue an object's fields are prefetched. Its span says where
// they are, so that's prefetched twice as far ahead.
const lookahead = 8

pub type Marker {
  node: u32,
  // A bit for each slot that there was at the round's start.
  white: List<u64> = [],
  // A queue, whose first `scanned` items have been taken. Unlike a stack, it says early what to
  // prefetch.
  grey: List<u32> = [],
  scanned: Size = 0,
  // The fields that are left of an object that didn't fit in the last slice.
  unfinished: Span = Span { start: 0, count: 0 },
  peers: List<Peer>,
}

// The slots on another node that this round has found, and those of them that are yet to be sent. A
// bit for every slot there makes marking twice as fast as a hash table does, if most links cross.
type Peer { found: BitSet = BitSet.new(), outbox: List<u32> = [] }

pub fn Marker.new(node: u32, node_count: Size) -> Marker {
  Marker { node, peers: List.filled(node_count, Peer {}) }
}

// Makes every object white.
pub fn Marker.begin<T: Owned>(edit self, arena: Arena<T>) {
  require @is_finished(), @white.is_empty()

  @white.extend(arena.occupied)
  for edit peer in @peers { peer.found.clear() }
}

pub fn Marker.has_grey(self) -> Bool { @scanned < @grey.size or @unfinished.count > 0 }

// Whether there's nothing left to scan or to send.
pub fn Marker.is_finished(self) -> Bool {
  not @has_grey() and @peers.all(peer => peer.outbox.is_empty())
}

// This is false only if the object's fields won't be scanned later in this round.
pub fn Marker.may_scan(self, slot: u32) -> Bool { @is_white(slot) or @has_grey() }

inline fn Marker.is_white(self, slot: u32) -> Bool {
  slot >> 6 < @white.size and (@white[slot >> 6] >> (slot & 63)) & 1 == 1
}

// Records that an object is in use. This only queues work, and never scans or sends.
pub inline fn Marker.shade(edit self, target: Address) {
  if target.node == @node {
    @shade_local(target.slot)
  } else if target.node != nowhere.node {
    @shade_remote(target)
  }
}

pub inline fn Marker.shade_local(edit self, slot: u32) {
  if not @is_white(slot) { return }
  @white[slot >> 6] &= ~(u64(1) << (slot & 63))
  @grey.push(slot)
}

inline fn Marker.shade_remote(edit self, target: Address) {
  edit peer = @peers[target.node]
  if peer.found.add(target.slot) { peer.outbox.push(target.slot) }
}

// Scans grey objects until there are none, or the budget is spent. Each object and each field
// costs 1.
pub fn Marker.scan<T: Owned>(edit self, arena: Arena<T>, budget: Size) {
  var left: Int = budget, span = @unfinished
  loop {
    count = u32(min(Int(span.count), left))
    for target in arena.fields[span.start..span.start + count] { @shade(target) }
    span = Span { start: span.start + count, count: span.count - count }
    left -= count
    if left == 0 or @scanned == @grey.size { break }

    if @grey.get(@scanned + 2 * lookahead) is some(slot) { arena.spans.prefetch(slot) }
    if @grey.get(@scanned + lookahead) is some(slot) {
      arena.fields.prefetch(arena.spans[slot].start)
    }

    span = arena.spans[@grey[@scanned]]
    @scanned += 1
    left -= 1
  }

  @unfinished = span
  if @scanned == @grey.size {
    @grey.clear()
    @scanned = 0
  }
}

pub fn Marker.waiting_for(self, node: Size) -> Size { @peers[node].outbox.size }

// Removes up to `limit` of the slots that are waiting to go to a node, and returns them in order.
pub fn Marker.take_batch(edit self, node: Size, limit: Size) -> List<u32> {
  edit outbox = @peers[node].outbox
  var batch = outbox.split_off(max(outbox.size - limit, 0))
  batch.sort()
  batch
}

pub fn Marker.is_swept(self) -> Bool { @white.is_empty() }

// Frees white objects until there are none, or the budget is spent, and returns how many it freed.
// Each object costs 1, and so does each 64 slots. It works down from the last slot, so that the
// freed slots are reused in rising order.
pub fn Marker.sweep<T: Owned>(edit self, edit arena: Arena<T>, budget: Size) -> Size {
  require @is_finished()

  var freed: Size = 0
  for _ in 0..budget {
    word = @white.last() else break
    if word == 0 {
      _ = @white.pop()
      continue
    }

    bit = word.bit_width() - 1
    @white[@white.size - 1] = word & ~(u64(1) << bit)
    arena.free(u32(64 * (@white.size - 1) + bit))
    freed += 1
  }

  freed
}
