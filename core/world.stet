// Real nodes, and the packets between them, for the claims in proved.stet. Unlike a Cluster, it
// leaves every choice to its events, so a claim covers every application and order of delivery.

part proofs/order
part proofs/ending
part proofs/reach
part proofs/copies
part proofs/safety
part proofs/privacy
part proofs/garbage
part proofs/run
part proofs/census

import ./address { Address, Group, NodeCount }
import ./handles { Handle }
import ./node {
  BatchSize, Codec, Node, Packet, Step, awaited_count, coordinator, copies_in,
  settled_node_has_told, settled_node_misses, taking_packets, times_batched, times_mailed,
  times_noted,
}
import ./note { Note }
import ./termination { Counts, Member }

pub data World { nodes: List<Node<Int>>, in_transit: List<Packet> }

// A call on one node, or the delivery of the packet at some position among those in transit.
pub type Event = call(Size, Call) | deliver(Size)

pub type Call =
  | create(Int, Size)
  | duplicate(Handle)
  | release(Handle)
  | discard(Handle)
  | set_value(Handle, Int)
  | load(Handle, Size)
  | store(Handle, Size, Handle?)
  | send(Size, List<Handle>, List<u8>)
  | move(Size, List<Handle>, List<u8>)
  | send_to_object(Handle, List<Handle>, List<u8>)
  | next_mail
  | begin_round
  | work(Size)

pub fn World.new(node_count: NodeCount, batch_size: BatchSize) -> World {
  claim result.is_new()

  codec = Codec<Int> { encode, decode }
  nodes = List.filled_by(node_count, id => Node<Int>.new(id, node_count, batch_size, codec))
  World { nodes, in_transit: [] }
}

fn encode(value: Int) -> List<u8> { copy "{value}".bytes }

fn decode(bytes: [u8]) -> Int? { bytes.to_int() }

// A packet that's refused stays in transit.
pub fn World.apply(edit self, event: Event) -> ProofOnly<Transition> {
  proved require @has_taken_packets()
  claim @has_taken_packets()
  claim result.leads(old self, self) and result.only_discards_for(event)
  claim event.makes_or_discards() or result.tallies_objects()

  match event {
    :call(id, call) => {
      var node = copy @nodes[id]
      perform(edit node, call)
      @update(node, none)
    }
    :deliver(position) => {
      packet = @in_transit[position]
      var node = copy @nodes[packet.to]
      node.receive(packet.bytes) catch _ { return @update(node, none) }
      @update(node, position)
    }
  }
}

fn perform(edit node: Node<Int>, call: Call) {
  claim node.step_from(old node, none).keeps_protocol()
  claim node.step_from(old node, none).marks_soundly()
  claim call is :create(_, _) | :discard(_) or node.step_from(old node, none).tallies_objects()
  claim every object: Address {
    if node.step_from(old node, none).discards(object) {
      call is :discard(handle) and (old node).target_of(handle) == object
    }
  }

  match call {
    :create(value, field_count) => _ = node.create(value, field_count) catch _ {}
    :duplicate(handle) => _ = node.duplicate(handle)
    :release(handle) => node.release(handle)
    :discard(handle) => _ = node.discard(handle)
    :set_value(handle, value) => node.value(handle) = value
    :load(object, field) => _ = node.load(object, field)
    :store(object, field, target) => node.store(object, field, target)
    :send(to, handles, body) => node.send(to, handles, body)
    :move(to, objects, body) => node.move(to, objects, body)
    :send_to_object(object, handles, body) => node.send_to_object(object, handles, body)
    :next_mail => _ = node.next_mail()
    :begin_round => node.begin_round()
    :work(budget) => node.work(budget)
  }
}

// Puts a node back after a call, in which it may have received a packet, and launches what it sent.
fn World.update(edit self, take node: Node<Int>, received: Size?) -> ProofOnly<Transition> {
  spec input = (old @in_transit).get(received else -1)

  proved require @has_taken_packets() and node.id < @nodes.size
  proved require node.step_from(@nodes[node.id], input).keeps_protocol()
  proved require node.step_from(@nodes[node.id], input).marks_soundly()
  proved require if input is some(packet) { packet.to == node.id }
  claim @has_taken_packets() and result.leads(old self, self)
  claim every object: Address {
    if result.step.discards(object) {
      (old node).step_from((old @nodes)[(old node).id], input).discards(object)
    }
  }

  claim if (old node).step_from((old @nodes)[(old node).id], input).tallies_objects() {
    result.tallies_objects()
  }

  spec called = node
  sent = node.take_packets()
  spec step = Step { before: @nodes[node.id], after: node, input, sent }
  proof taking_packets(step.before, input, called, node)
  if received is some(position) { _ = @in_transit.remove(position) }
  @in_transit.extend(sent)
  id = node.id
  @nodes[id] = node
  proof_only(Transition { before: old self, after: self, step, position: received else 0 })
}

// The latest round that has begun, or 0.
pub spec fn World.round(self) -> Int { @nodes.get(coordinator)?.round else 0 }

pub spec fn World.is_collecting(self) -> Bool {
  @nodes.get(coordinator) is some(first) and first.id == coordinator and first.is_collecting()
}

// How many times the object is on a node, or in a packet that's moving it.
pub spec fn World.copies_of(self, object: Address) -> Int {
  @nodes.count(node => node.has_object(object)) + copies_in(@in_transit, object)
}

pub spec fn World.has_object(self, object: Address) -> Bool { @copies_of(object) > 0 }

// Whether the address's home won't give it to a new object.
pub spec fn World.is_taken(self, object: Address) -> Bool {
  @nodes.get(object.node) is some(home) and home.owns(object)
}

// Whether the event that follows `states[at]` lets the address be reused.
pub spec fn gives_up(states: [World], at: Int, object: Address) -> Bool {
  0 <= at < states.size - 1 and states[at].is_taken(object) and not states[at + 1].is_taken(object)
}

// Whether the event that follows `states[at]` frees the object.
pub spec fn frees(states: [World], at: Int, object: Address) -> Bool {
  0 <= at < states.size - 1
    and states[at].has_object(object)
    and not states[at + 1].has_object(object)
}

pub spec fn Event.makes_or_discards(self) -> Bool { self is :call(_, :create(_, _) | :discard(_)) }

// Whether the event would discard a handle to the object.
pub spec fn World.is_discard_of(self, event: Event, object: Address) -> Bool {
  event is :call(id, :discard(handle))
    and @nodes.get(id) is some(node)
    and node.target_of(handle) == object
}

// Whether the event that follows `states[start]` begins a round, which has ended by `states[end]`.
pub spec fn spans_round(states: [World], start: Int, end: Int) -> Bool {
  0 <= start < end < states.size
    and states[start + 1].round() > states[start].round()
    and not states[end].is_collecting()
}

pub spec fn World.is_garbage(self, object: Address) -> Bool {
  @has_object(object) and not @can_reach(object)
}

// Whether a chain of fields leads to the object from a handle, or from mail in transit. Mail that
// moves objects refers to them, and to all that their fields hold.
pub spec fn World.can_reach(self, object: Address) -> Bool {
  any length: Length { @is_within(length.links, object) }
}

spec data Length { links: Int }

spec fn World.is_within(self, links: Int, object: Address) -> Bool {
  decreases links

  if links <= 0 { return @is_root(object) }
  any source: Address { @has_link(source, object) and @is_within(links - 1, source) }
}

spec fn World.is_root(self, object: Address) -> Bool {
  (any node in @nodes { node.has_handle_to(object) })
    or any packet in @in_transit { packet.is_mail() and packet.refers_to(object) }
}

spec fn World.has_link(self, source: Address, target: Address) -> Bool {
  any node in @nodes { node.has_link(source, target) }
}

// Every node has joined the round and has nothing left to scan or to send, and no batch or mail
// from before the round is in transit.
pub spec fn World.has_marking_ended(self) -> Bool {
  (every node in @nodes { node.round == @round() and node.is_settled() })
    and every packet in @in_transit {
      not packet.is_batch() and if packet.is_mail() { packet.message().round == @round() }
    }
}

pub spec fn World.has_taken_packets(self) -> Bool {
  every id, node in @nodes { node.id == id and node.unsent().is_empty() }
}

pub spec fn World.is_new(self) -> Bool {
  @nodes.size > 0
    and @in_transit.is_empty()
    and every id, node in @nodes { node.is_new(id, @nodes.size) }
}

// One event of any kind, with the world before and after it. `position` is where its packet was in
// transit, if it received one.
pub spec data Transition { before: World, after: World, step: Step<Int>, position: Int }

pub spec fn Transition.leads(self, from: World, to: World) -> Bool {
  identical(@before, from) and identical(@after, to) and @is_lawful()
}

pub spec fn Transition.only_discards_for(self, event: Event) -> Bool {
  every object: Address {
    if @step.discards(object) { @before.is_discard_of(event, object) }
  }
}

pub spec fn Transition.tallies_objects(self) -> Bool { @step.tallies_objects() }

spec fn Transition.is_lawful(self) -> Bool { @is_in_order() and @step.marks_soundly() }

spec fn Transition.is_in_order(self) -> Bool {
  @changes_one_node() and @carries_packets() and @step.keeps_protocol()
}

spec fn Transition.id(self) -> Int { @step.before.id }

spec fn Transition.changes_one_node(self) -> Bool {
  @id() < @before.nodes.size
    and identical(@before.nodes[@id()], @step.before)
    and identical(@after.nodes, @before.nodes.with_item_at(@id(), @step.after))
}

spec fn Transition.carries_packets(self) -> Bool {
  packet = @step.input else return @after.in_transit == @before.in_transit + @step.sent
  @before.in_transit.get(@position) == packet
    and packet.to == @id()
    and @after.in_transit == @before.in_transit.without(@position) + @step.sent
}
