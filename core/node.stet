// One compute node, as its application and its network see it.
//
// A node does no input or output. Whoever drives it calls `work` now and then, and carries the
// packets from `take_packets` to their receivers' `receive`. They may take any time and arrive in
// any order, but each has to arrive exactly once.

part rounds, receiving, moves, routing, discards
part proofs/packet, proofs/protocol, proofs/marking, proofs/mail, proofs/tally

import ./address { Address, Group, NodeCount, nowhere }
import ./arena { Arena, Full }
import ./directory { Directory, Stop, Waiting }
import ./handles { Handle, Handles, Pin }
import ./index_set { IndexRun }
import ./mail_log { MailLog }
import ./marker { Marker }
import ./note { Note, Notes }
import ./report { Report }
import ./token { Ledger, Token }
import ./wire { Arrival, Content, Letter, Message, Traveler }

// The most references that go in one message.
pub type BatchSize = Size where it >= 1

pub const default_batch_size = 4096

// Bytes for the node `to`.
pub data Packet { to: Size, bytes: List<u8> }

// An application's message that has arrived. Its handles are the receiver's to release.
pub data Mail { from: Size, handles: List<Handle>, body: List<u8> }

// Why a packet was refused.
pub type BadPacket = malformed | unknown_address | unexpected

BadPacket is Shown {
  fn text(self) -> Text {
    match self {
      :malformed => "the packet isn't a message"
      :unknown_address => "the packet names a node or an object that doesn't exist"
      :unexpected => "the packet doesn't fit this stage of the round, and may be a repeat"
    }
  }
}

pub type Node<T: Owned> {
  pub readonly id: u32,
  pub readonly node_count: NodeCount,
  arena: Arena<T>,
  handles: Handles,
  directory: Directory,
  mail_log: MailLog,
  inbox: Deque<Mail> = Deque(),
  outgoing: List<Packet> = [],
  batch_size: BatchSize,
  codec: Codec<T>?,
  // The last round that this node joined. They're numbered from 1.
  pub readonly round: Size = 0,
  pub readonly phase: Phase = :idle,
  marker: Marker,
  // The handles below this index haven't been shaded yet.
  roots_left: Size = 0,
  // The last round in which a discard emptied the fields of the garbage, ahead of the sweep.
  unlinked_round: Size = 0,
  // This counts the batches of this round, and the mail that was sent before it.
  ledger: Ledger,
  // This counts the mail that's sent in this round or after it, which the next round waits for.
  next_ledger: Ledger,
  token: Token? = none,
  // This node's share of the report. The coordinator adds the others' shares to its own.
  tally: Report = Report {},
  // The objects that have left since this node joined the round, less those that have arrived from
  // nodes that had joined it. It's only for `kept_count`.
  net_departures: Int = 0,
  // On the coordinator, how many other nodes haven't said that they've swept.
  reports_due: Size = 0,
}
  claim @id < @node_count and @marker.node == @id and @marker.node_count() == @node_count
  claim @ledger.sent.size == @node_count and @next_ledger.sent.size == @node_count
  claim @next_ledger.received > 0 and @handles.node == @id and @mail_log.node == @id
  claim every slot: u32 {
    if @phase == :marking and @host_of(slot) is not none { @has_exported(slot) }
  }
  claim @marker.suits(@arena) and @marker.fits(@arena) and @roots_left <= @handles.entry_count()
  claim if @phase == :idle { @marker.is_swept() and not @marker.has_grey() }
  // The guarantees in proved.stet follow from these three, which also cover any method that's added
  // later. `receive` claims the same, given its packet.
  claim every pub method except [receive, take_packets, value] {
    (old @outgoing).is_prefix_of(@outgoing) and @step_from(old self, none).keeps_protocol()
  }
  claim every pub method except [receive, take_packets, value] {
    @step_from(old self, none).marks_soundly()
  }
  claim every pub method except [receive, take_packets, value, create, discard] {
    @step_from(old self, none).tallies_objects()
  }
  // Only the application lets go of a handle, or changes an object.
  claim every pub method except [release, discard, value] { @keeps_handles_of(old self) }
  claim every pub method except [store, discard, value] { @arena.keeps_objects_of(old @arena) }

// A node needs a codec to move objects, or to receive them.
pub fn Node.new(
  id: Size,
  node_count: NodeCount,
  batch_size: BatchSize = default_batch_size,
  take codec: Codec<T>? = none,
) -> Node<T> {
  require id < node_count
  claim result.is_new(id, node_count)

  Node {
    id: u32(id),
    node_count,
    batch_size,
    codec,
    arena: Arena.new(u32(id)),
    handles: Handles.new(u32(id)),
    directory: Directory.new(u32(id)),
    mail_log: MailLog.new(u32(id)),
    marker: Marker.new(u32(id), node_count),
    ledger: Ledger.new(node_count),
    next_ledger: Ledger.new(node_count),
  }
}

// Makes an object on this node, with all its fields empty.
pub fn Node.create(edit self, take value: T, field_count: Size = 0) -> Handle fails Full {
  claim if fails { identical(self, old self) }
  claim if succeeds {
    @target_of(result) is some(made)
      and made.node == @id
      and @has_object(made)
      and not (old self).owns(made)
  }

  slot = @arena.allocate(value, field_count)
  prove every group: Group {
    @marker.will_miss(@arena, group) == @marker.will_miss(old @arena, group)
  }

  prove every source: Address {
    every target: Address {
      if @has_link(source, target) { (old self).has_link(source, target) }
    }
  }

  prove @marks_as_before(old self)
  handle = @handles.add(Address { node: @id, slot })
  proof working_locally(old self, self)
  handle
}

// Returns a second handle to the same object, which is released separately.
pub fn Node.duplicate(edit self, handle: Handle) -> Handle {
  claim @target_of(result) == (old self).target_of(handle) and not (old self).holds(result)

  @handles.add(@address(handle))
}

pub fn Node.release(edit self, handle: Handle) {
  claim every other: Handle {
    @target_of(other) == if other == handle { none } else { (old self).target_of(other) }
  }

  @drop_root(@handles.remove(handle))
}

// This was perhaps a root when the node joined the round, and marking hasn't got to it.
inline fn Node.drop_root(edit self, target: Address) {
  if @roots_left > 0 {
    @marker.shade(target)
    proof marker.shading(old @marker, @marker, @arena, [target])
  }
}

// Whether a handle from this cluster was given out by this node, and hasn't been released.
pub fn Node.holds(self, handle: Handle) -> Bool { @handles.has(handle) }

// Two handles refer to the same object if their addresses are equal. It never changes, so it says
// where an object was made, and not where it lives.
pub fn Node.address(self, handle: Handle) -> Address { @handles.target(handle) }

// Only the node where an object lives can use its value and its fields.
pub fn Node.is_local(self, handle: Handle) -> Bool { @arena.find(@address(handle)) is not none }

fn Node.local_slot(self, handle: Handle) -> u32 {
  @arena.find(@address(handle)) else panic("this object lives on another node, or is on its way")
}

// Returns the value itself and not a copy, so it can be changed in place.
pub fn Node.value(self, object: Handle) -> edit T { @arena.value(@local_slot(object)) }

pub fn Node.field_count(self, object: Handle) -> Size { @arena.spans[@local_slot(object)].count }

// Returns a new handle to what a field refers to, or none if it's empty.
pub fn Node.load(edit self, object: Handle, field: Size) -> Handle? {
  claim @field_holds(object, field, result)

  target = @arena.field(@local_slot(object), field)
  if target == nowhere { none } else { @handles.add(target) }
}

// Makes a field refer to an object on any node, or empties it.
pub fn Node.store(edit self, object: Handle, field: Size, target: Handle?) {
  claim @field_holds(object, field, target)

  slot = @local_slot(object)
  address = if target is some(handle) { @address(handle) } else { nowhere }
  overwritten = @arena.set_field(slot, field, address)
  prove every group: Group {
    if (old self).knows(group) and (old self).avoids(group) {
      not group.has(@address(object))
        and not group.has(address)
        and not group.has(overwritten)
        and @avoids(group)
    }
  }

  // Marking has to follow the fields as they were when the node joined the round.
  if @marker.may_scan(@address(object)) {
    @marker.shade(overwritten)
    proof marker.shading(old @marker, @marker, @arena, [overwritten])
    prove every group: Group {
      if @marker.will_miss(@arena, group) { (old @marker).will_miss(old @arena, group) }
    }
  } else {
    prove every source: Address { @marker.white_slot(source) != slot }
    prove every group: Group {
      if @marker.will_miss(@arena, group) { @marker.will_miss(old @arena, group) }
    }
  }

  proof working_locally(old self, self)
}

// These two cover the objects that live here, including the garbage that hasn't been freed yet.
pub fn Node.object_count(self) -> Size { @arena.object_count }

pub fn Node.each_value(self, visit: fn(T)) { @arena.each_value(visit) }

// Sends mail, which keeps its objects alive on the way. The sender still has its own handles.
pub fn Node.send(edit self, to: Size, handles: [Handle], body: [u8] = []) {
  require to < @node_count
  claim @step_from(old self, none).sent is [packet]
    and packet.to == to
    and packet.message().content is :mail(letter)
    and @stands_for(Mail { from: @id, handles, body }, letter)

  @post_letter(to, Letter { from: @id, references: @addresses_of(handles), body })
}

fn Node.addresses_of(self, handles: [Handle]) -> List<Address> {
  handles.map(handle => @address(handle))
}

fn Node.post_letter(edit self, to: Size, take letter: Letter) {
  proved require to != @id or letter.errand is not :move(_)
  claim @outgoing.last() is some(packet)
    and @outgoing == old @outgoing + [packet]
    and packet.to == to
    and packet.message() == Message { round: @round, content: :mail(letter) }
  claim to < @node_count and @step_from(old self, none).counts_for(@round + 1)
  claim every other: Int { @letters_taken(other) == (old self).letters_taken(other) }
  claim @has_logged_letters(old self)

  @next_ledger.count_sent(to)
  @mail_log.record_sent(to, all_references(letter))
  spec references = letter.references
  _ = @post(to, :mail(letter))
  spec packet = @outgoing[@outgoing.size - 1]
  prove every object: Address {
    times_mailed(@outgoing, object)
      == times_mailed(old @outgoing, object) + references.count_of(object)
  }

  prove every slot: u32 {
    @has_exported(slot) or packet.keeps_home(Address { node: @id, slot })
  }
}

// Returns the mail that has waited longest since it arrived.
pub fn Node.next_mail(edit self) -> Mail? { @inbox.pop_front() }

// Removes the mail that arrived last, and leaves the rest in order.
internal fn Node.take_newest_mail(edit self) -> Mail? { @inbox.pop_back() }

// Returns the packet's size.
fn Node.post(edit self, to: Size, take content: Content) -> Size {
  claim @outgoing.last() is some(packet)
    and @outgoing == old @outgoing + [packet]
    and packet.to == to
    and packet.message() == Message { round: @round, content }

  message = Message { round: @round, content }
  bytes = wire.encode(message)
  prove message_in(bytes) == message by { unfold message_in(bytes) }
  size = bytes.size
  @outgoing.push(Packet { to, bytes })
  size
}

// Hands over the packets that this node has made since the last call.
pub fn Node.take_packets(edit self) -> List<Packet> { replace(edit @outgoing, []) }
