// One node's marking and sweeping, a slice at a time.
//
// An object is white from the round's start until marking finds it, and then grey until its fields
// have been scanned. What's still white at the end is freed. An object that's made during a round
// is never white.
//
// An object that moves is marked where it lived as the round began, even if it has left since.
// Every other node sends references to its home. So in each round its host tells its home that it
// has it, and the home answers if it's in use. Links between a node's own guests need no messages.

part proofs/marker

import bitset { BitSet }
import ./address { Address, Group, NodeCount, nowhere }
import ./arena { Arena, Span, has_own_fields, no_fields }
import ./mail_log { MailLog }
import ./note { Note, Notes }
import ./slot_bits { is_set }

// How many places ahead in the grey queue an object's fields are prefetched. Its span says where
// they are, so that's prefetched twice as far ahead.
const lookahead = 8

pub type Marker {
  pub readonly node: u32,
  // A bit for each slot that there was at the round's start.
  white: List<u64> = [],
  // The guests at the round's start, and their slots. One is white until its address is found.
  guests: Map<Address, u32> = Map(),
  // The natives that were absent at the round's start, and that marking hasn't found yet.
  unfound: List<u64> = [],
  // Where the absent natives live, as far as their hosts have said in this round.
  hosts: Map<u32, u32> = Map(),
  // The notes that are yet to be sent.
  notes: List<Note> = [],
  // A queue, whose first `scanned` items have been taken. Unlike a stack, it says early what to
  // prefetch.
  grey: List<u32> = [],
  scanned: Size = 0,
  // The fields that are left of an object that didn't fit in the last slice.
  unfinished: Span = no_fields,
  peers: List<Peer>,
}
  claim @node < @peers.size <= nowhere.node and @peers[@node].outbox.is_empty()
  claim @scanned <= @grey.size
  claim every slot: u32 {
    if is_set(@white, slot) { not is_set(@unfound, slot) and not @hosts.has(slot) }
  }
  claim every guest: Address {
    if @guests.has(guest) {
      guest.node != @node
        and @peers.get(guest.node) is some(home)
        and not home.outbox.has(guest.slot)
    }
  }
  claim every note: Note { @notes.count_of(note) <= Int(@owes(note)) }

// The slots on another node that this round has found, and those of them that are yet to be sent. A
// bit for every slot there makes marking twice as fast as a hash table does, if most links cross.
type Peer { found: BitSet = BitSet.new(), outbox: List<u32> = [] }
  claim every slot: u32 { @outbox.count_of(slot) <= Int(@found.has(slot)) }

pub fn Marker.new(node: u32, node_count: NodeCount) -> Marker {
  require node < node_count
  claim result.node == node and result.node_count() == node_count
  claim result.is_finished() and result.is_swept()

  Marker { node, peers: List.filled(node_count, Peer {}) }
}

// Makes every object white, and queues a note to each guest's home.
pub fn Marker.begin<T: Owned>(edit self, arena: Arena<T>) {
  require @is_finished(), @is_swept()
  proved require @suits(arena)
  claim @has_begun(arena) and @node_count() == (old self).node_count()

  @hosts.clear()
  for edit peer in @peers { peer.found.clear() }
  @white.extend(arena.natives)
  @unfound.extend(arena.absent)
  @guests = copy arena.guests
  @notes = @guests.map((guest, _) => Note { topic: :hosted, to: guest.node, slot: guest.slot })
}

pub fn Marker.has_grey(self) -> Bool { @scanned < @grey.size or @unfinished.count > 0 }

// Whether there's nothing left to scan or to send.
pub fn Marker.is_finished(self) -> Bool {
  claim if result {
    @unfinished.count == 0
      and (every slot: u32 { not @is_queued(slot) })
      and (every target: Address {
        @has_sent(target) == (@has_found(target) and not @has_guest(target))
      })
      and every note: Note { @has_noted(note) == @owes(note) }
  }

  not @has_grey() and not @has_notes() and @peers.all(peer => peer.outbox.is_empty())
}

// This is false only if the object's fields won't be scanned later in this round.
pub fn Marker.may_scan(self, object: Address) -> Bool {
  claim result == (@white_slot(object) is not none or @has_grey())

  if object.node == @node { return @is_white_native(object.slot) or @has_grey() }
  @has_grey() or (@guests.has(object) and not @peers[object.node].found.has(object.slot))
}

inline fn Marker.is_white_native(self, slot: u32) -> Bool { slot_bits.has(@white, slot) }

// Records that an object is in use. This only queues work, and never scans or sends.
pub inline fn Marker.shade(edit self, target: Address) {
  claim @is_shaded_from(old self, [target])

  if target.node == @node {
    @shade_local(target.slot)
  } else if target.node != nowhere.node {
    @shade_remote(target)
  }
}

pub inline fn Marker.shade_all(edit self, targets: [Address]) {
  claim @is_shaded_from(old self, targets)

  for target in targets { @shade(target) }
}

pub inline fn Marker.shade_local(edit self, slot: u32) {
  claim @is_shaded_from(old self, [Address { node: @node, slot }])

  if @is_white_native(slot) {
    slot_bits.remove(edit @white, slot)
    @grey.push(slot)
  } else if slot_bits.has(@unfound, slot) {
    @shade_absent(slot)
  }
}

fn Marker.shade_absent(edit self, slot: u32) {
  proved require is_set(@unfound, slot)
  claim @is_shaded_from(old self, [Address { node: @node, slot }])

  slot_bits.remove(edit @unfound, slot)
  if @hosts.get(slot) is some(host) { @notes.push(Note { topic: :in_use, to: host, slot }) }
}

inline fn Marker.shade_remote(edit self, target: Address) {
  proved require target.node != @node
  claim @is_shaded_from(old self, [target])

  edit peer = @peers[target.node]
  if not peer.found.add(target.slot) { return }
  if @guests.get(target) is some(slot) { @grey.push(slot) } else { peer.outbox.push(target.slot) }
}

// An object was in just one place as the round began, so at most one node can say that it has it.
pub fn Marker.can_be_hosted(self, slot: u32) -> Bool {
  not @is_white_native(slot) and not @hosts.has(slot)
}

// Records where some absent natives live, and tells their host of those that marking has found.
pub fn Marker.add_host(edit self, slots: [u32], host: u32) {
  proved require every slot in slots { not is_set(@white, slot) }
  claim @is_hosted_from(old self, slots, host)

  for at, slot in slots {
    invariant @is_hosted_from(old self, slots[..at], host)

    if @hosts.has(slot) { continue }
    @hosts[slot] = host
    if not slot_bits.has(@unfound, slot) { @notes.push(Note { topic: :in_use, to: host, slot }) }
  }
}

// Scans grey objects until there are none, or the budget is spent. Each object and each field
// costs 1.
pub fn Marker.scan<T: Owned>(edit self, arena: Arena<T>, budget: Size) {
  // Scanning doesn't change what marking will have reached in the end.
  claim if (old self).fits(arena) {
    @fits(arena) and every group: Group {
      @will_miss(arena, group) == (old self).will_miss(arena, group)
    }
  }

  claim @follows(old self)
  claim Marker.shade.calls.size <= budget

  var left: Int = budget, span = @unfinished
  loop {
    invariant every group: Group {
      if (old self).fits(arena) {
        @will_miss_from(span, arena, group) == (old self).will_miss(arena, group)
      }
    }

    invariant @follows(old self)
      and if (old self).fits(arena) { @has_only_objects_of(arena) and arena.is_in_use(span) }

    invariant left >= 0 and Marker.shade.calls.size + left <= budget

    count = u32(min(Int(span.count), left))
    spec before = self
    @shade_all(arena.fields[span.start..span.start + count])
    proof shading_fields(before, self, arena, span, count)
    span = Span { start: span.start + count, count: span.count - count }
    left -= count
    if left == 0 or @scanned == @grey.size { break }

    if @grey.get(@scanned + 2 * lookahead) is some(slot) { arena.spans.prefetch(slot) }
    if @grey.get(@scanned + lookahead) is some(slot) {
      arena.fields.prefetch(arena.spans[slot].start)
    }

    spec waiting = self
    span = arena.spans[@grey[@scanned]]
    @scanned += 1
    proof taking_next(waiting, self, arena)
    left -= 1
  }

  prove every group: Group {
    if (old self).fits(arena) {
      @will_miss_from(span, arena, group) == (old self).will_miss(arena, group)
    }
  }

  spec untidy = self
  @unfinished = span
  if @scanned == @grey.size {
    @grey.clear()
    @scanned = 0
  }

  proof marked_alike(self, untidy, arena)
  prove every group: Group {
    @will_miss(arena, group) == untidy.will_miss_from(span, arena, group)
  }
}

// Frees a native that has never left, whatever stage the round is at. Its slot may stay in the
// queue, where it will have no fields, or those of an object that's in use.
pub fn Marker.free_now<T: Owned>(edit self, edit arena: Arena<T>, slot: u32) {
  require not slot_bits.has(@unfound, slot)
  proved require @fits(arena)

  spec object = Address { node: old @node, slot }
  claim arena.has_freed(old arena, object) and arena.has_cleared(old arena, slot)
  claim @fits(arena) and @follows(old self)
  claim (old self).may_scan(object) or identical(self, old self)
  claim @has_only_shaded(old self, old arena, slot)
  claim every group: Group {
    if @will_miss(arena, group) { (old self).will_miss(old arena, group) }
  }

  claim every group: Group {
    if (old self).will_miss(old arena, group) and is_apart(old arena, slot, group) {
      @will_miss(arena, group)
    }
  }

  // Marking has to follow the fields as they were when the node joined the round.
  if @may_scan(Address { node: @node, slot }) { @scan_now(arena, slot) }
  arena.free(slot)
}

fn Marker.scan_now<T: Owned>(edit self, arena: Arena<T>, slot: u32) {
  proved require @fits(arena)
  claim @fits(arena) and @follows(old self) and @is_done_with(arena, slot)
  claim @has_only_shaded(old self, arena, slot)
  claim every group: Group {
    @will_miss(arena, group)
      == ((old self).will_miss(arena, group) and is_apart(arena, slot, group))
  }

  @shade_local(slot)
  spec queued = self
  proof shading(old self, queued, arena, [Address { node: @node, slot }])
  fields = arena.fields_of(slot)
  @shade_all(fields)
  proof shading(queued, self, arena, fields)
  if not arena.spans[slot].covers(@unfinished.start) { return }
  proof has_own_fields(arena, slot)
  prove every target: Address {
    if arena.span_has(@unfinished, target) { arena.refers_to(slot, target) }
  }

  spec shaded = self
  @unfinished = no_fields
  proof marked_alike(self, shaded, arena)
}

pub fn Marker.waiting_for(self, node: Size) -> Size { @peers[node].outbox.size }

// Removes up to `limit` of the slots that are waiting to go to a node, and returns them in order.
pub fn Marker.take_batch(edit self, node: Size, limit: Size) -> List<u32> {
  claim result.size <= limit and @is_marked_like(old self)

  // No slot is sent twice in a round.
  claim every slot: u32 { result.count_of(slot) <= 1 }
  claim every target: Address {
    if target.node == node and result.has(target.slot) {
      @has_sent(target) and not (old self).has_sent(target)
    } else {
      @has_sent(target) == (old self).has_sent(target)
    }
  }

  edit outbox = @peers[node].outbox
  var batch = outbox.split_off(max(outbox.size - limit, 0))
  batch.sort()
  batch
}

pub fn Marker.has_notes(self) -> Bool { not @notes.is_empty() }

// Puts together the notes that can share a batch.
pub fn Marker.sort_notes(edit self) {
  claim @is_marked_like(old self) and @has_sent_like(old self)

  @notes.sort_by_int(note => 2 * Int(note.to) + Int(note.topic))
}

// Removes the last note and those before it that can share its batch, up to `limit` in all. Returns
// the node that they're for, and their slots in order.
pub fn Marker.take_notes(edit self, limit: Size) -> (u32, Notes) {
  require @has_notes(), limit >= 1
  claim result.1.from == @node and result.1.slots.size <= limit and @is_marked_like(old self)
  claim every target: Address { @has_sent(target) == (old self).has_sent(target) }

  // No note is sent twice in a round.
  claim every note: Note {
    Int(@has_noted(note)) == Int((old self).has_noted(note)) + result.1.count_of(result.0, note)
  }

  Note { topic, to, .. } = @notes[@notes.size - 1]
  var slots = List<u32>()
  while slots.size < limit
      and @notes.last() is some(next)
      and next.topic == topic
      and next.to == to {
    invariant slots.size <= limit and every note: Note {
      (old @notes).count_of(note)
        == @notes.count_of(note) + Notes { topic, from: @node, slots }.count_of(to, note)
    }

    slots.push(next.slot)
    _ = @notes.pop()
  }

  slots.sort()
  (to, Notes { topic, from: @node, slots })
}

// The slots of the objects that are still white, including guests.
pub fn Marker.white_slots(self) -> List<u32> {
  claim every slot: u32 {
    if result.has(slot) {
      any object: Address { @white_slot(object) == slot }
    }
  }

  var slots = List<u32>(), left = copy @white
  while not left.is_empty() {
    invariant every slot: u32 {
      if slots.has(slot) or is_set(left, slot) {
        @white_slot(Address { node: @node, slot }) == slot
      }
    }

    if slot_bits.take_last(edit left) is some(slot) { slots.push(slot) }
  }

  for guest, slot in @guests {
    if not @peers[guest.node].found.has(guest.slot) { slots.push(slot) }
  }

  slots
}

pub fn Marker.is_swept(self) -> Bool {
  @white.is_empty() and @guests.is_empty() and @unfound.is_empty()
}

// Frees white objects until there are none, or the budget is spent, and returns how many it freed.
// Each object costs 1, and so does each 64 slots and each guest that's kept. It works down from the
// last slot, so that the freed slots are reused in rising order.
pub fn Marker.sweep<T: Owned>(
  edit self,
  edit arena: Arena<T>,
  edit log: MailLog,
  budget: Size,
) -> Size {
  require @is_finished()
  proved require @fits(arena)
  claim @is_swept_from(old self, arena, old arena)
  claim (old self).explains(log, old log)
  claim result == (old arena).object_count - arena.object_count and result <= budget

  count = arena.object_count
  for spent in 0..budget {
    invariant @is_swept_from(old self, arena, old arena)
    invariant (old self).explains(log, old log)
    invariant 0 <= count - arena.object_count <= spent

    if not @white.is_empty() {
      if slot_bits.take_last(edit @white) is some(slot) { free_native(edit arena, edit log, slot) }
    } else if not @guests.is_empty() {
      @sweep_guest(edit arena)
    } else if not @unfound.is_empty() {
      @sweep_absent(edit arena, edit log)
    } else {
      break
    }
  }

  count - arena.object_count
}

fn Marker.sweep_guest<T: Owned>(edit self, edit arena: Arena<T>) {
  proved require @is_finished() and @fits(arena)
  claim @is_swept_from(old self, arena, old arena)
  claim 0 <= (old arena).object_count - arena.object_count <= 1

  guest = @guests.key_at(@guests.size - 1)
  @guests.swap_remove(guest)
  if not @peers[guest.node].found.has(guest.slot) { arena.free_guest(guest) }
}

// An address is kept for as long as some node hosts its object, even in the round that frees it.
// If it were reused any sooner, a host that hadn't swept yet would take a new object for the old.
fn Marker.sweep_absent<T: Owned>(edit self, edit arena: Arena<T>, edit log: MailLog) {
  proved require @is_finished() and @fits(arena)
  claim @is_swept_from(old self, arena, old arena)
  claim arena.object_count == (old arena).object_count
  claim (old self).explains(log, old log)

  slot = slot_bits.take_last(edit @unfound) else return

  // Only a false packet can have brought the object home. No node counts it, so none frees it.
  if not @hosts.has(slot) and arena.is_absent(slot) { free_native(edit arena, edit log, slot) }
}

inline fn free_native<T: Owned>(edit arena: Arena<T>, edit log: MailLog, slot: u32) {
  arena.free(slot)
  log.record_swept(slot)
}
