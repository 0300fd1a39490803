// One compute node, as its application and its network see it.
//
// A node does no input or output. Whoever drives it carries the packets from `take_packets` to
// their receivers' `receive`. They may take any time and arrive in any order, but each has to
// arrive exactly once.

import ./address { Address, NodeCount, nowhere }
import ./arena { Arena, Full }
import ./handles { Handle, Handles }
import ./wire { Content, Letter, Message }

// Bytes for the node `to`.
pub data Packet { to: Size, bytes: List<u8> }

// An application's message that has arrived. Its handles are the receiver's to release.
pub data Mail { from: Size, handles: List<Handle>, body: List<u8> }

// Why a packet was refused.
pub type BadPacket = malformed | unknown_address

BadPacket is Shown {
  fn text(self) -> Text {
    match self {
      :malformed => "the packet isn't a message"
      :unknown_address => "the packet names a node or an object that doesn't exist"
    }
  }
}

pub type Node<T: Owned> {
  pub readonly id: u32,
  pub readonly node_count: NodeCount,
  arena: Arena<T>,
  handles: Handles,
  inbox: Deque<Mail> = Deque(),
  outgoing: List<Packet> = [],
}

pub fn Node.new(id: Size, node_count: NodeCount) -> Node<T> {
  require id < node_count

  Node { id: u32(id), node_count, arena: Arena.new(), handles: Handles.new(u32(id)) }
}

// Makes an object on this node, with all its fields empty.
pub fn Node.create(edit self, take value: T, field_count: Size = 0) -> Handle fails Full {
  slot = @arena.allocate(value, field_count)
  @handles.add(Address { node: @id, slot })
}

// Returns a second handle to the same object, which is released separately.
pub fn Node.duplicate(edit self, handle: Handle) -> Handle { @handles.add(@address(handle)) }

pub fn Node.release(edit self, handle: Handle) { _ = @handles.remove(handle) }

// Whether this node gave out the handle, and it hasn't been released.
pub fn Node.holds(self, handle: Handle) -> Bool { @handles.has(handle) }

// Says where an object lives. Two handles refer to the same object if their addresses are equal.
pub fn Node.address(self, handle: Handle) -> Address { @handles.target(handle) }

// Only the node where an object lives can use its value and its fields.
pub fn Node.is_local(self, handle: Handle) -> Bool { @address(handle).node == @id }

fn Node.local_slot(self, handle: Handle) -> u32 {
  address = @address(handle)
  if address.node != @id { panic("this object lives on another node") }
  address.slot
}

// Returns the value itself and not a copy, so it can be changed in place.
pub fn Node.value(self, object: Handle) -> edit T { @arena.value(@local_slot(object)) }

pub fn Node.field_count(self, object: Handle) -> Size { @arena.spans[@local_slot(object)].count }

// Returns a new handle to what a field refers to, or none if it's empty.
pub fn Node.load(edit self, object: Handle, field: Size) -> Handle? {
  target = @arena.field(@local_slot(object), field)
  if target == nowhere { none } else { @handles.add(target) }
}

// Makes a field refer to an object on any node, or empties it.
pub fn Node.store(edit self, object: Handle, field: Size, target: Handle?) {
  slot = @local_slot(object)
  address = if target is some(handle) { @address(handle) } else { nowhere }
  @arena.field(slot, field) = address
}

// These two include the garbage that hasn't been freed yet.
pub fn Node.object_count(self) -> Size { @arena.object_count() }

pub fn Node.each_value(self, visit: fn(T)) { @arena.each_value(visit) }

// Sends mail, which keeps its objects alive on the way. The sender still has its own handles.
pub fn Node.send(edit self, to: Size, handles: [Handle], body: [u8] = []) {
  require to < @node_count

  letter = Letter { from: @id, references: handles.map(handle => @address(handle)), body }
  @post(to, :mail(letter))
}

// Returns the mail that has waited longest since it arrived.
pub fn Node.next_mail(edit self) -> Mail? { @inbox.pop_front() }

fn Node.post(edit self, to: Size, take content: Content) {
  @outgoing.push(Packet { to, bytes: wire.encode(Message { round: 0, content }) })
}

// Hands over the packets that this node has made since the last call.
pub fn Node.take_packets(edit self) -> List<Packet> { replace(edit @outgoing, []) }

// Takes in a packet's bytes. One that's refused changes nothing.
pub fn Node.receive(edit self, bytes: [u8]) fails BadPacket {
  message = wire.decode(bytes) catch _ { fail BadPacket.malformed }
  :mail(letter) = take message.content else fail BadPacket.malformed
  if not @knows_addresses(letter) { fail BadPacket.unknown_address }
  @accept_mail(letter)
}

fn Node.knows_addresses(self, letter: Letter) -> Bool {
  letter.from < @node_count and letter.references.all(address => @may_exist(address))
}

fn Node.may_exist(self, address: Address) -> Bool {
  if address.node == @id { @arena.has(address.slot) } else { address.node < @node_count }
}

fn Node.accept_mail(edit self, take letter: Letter) {
  handles = letter.references.map(address => @handles.add(address))
  @inbox.push_back(Mail { from: letter.from, handles, body: letter.body })
}
