// Nodes on a network of our own, which a test can hold packets back from.

import bytes
import ../clustergc { Codec, Handle, Mail, Node, Packet, Report }

fn encode(value: Int) -> List<u8> { bytes.encode(value) }

fn decode(encoded: [u8]) -> Int? { bytes.try_decode<Int>(encoded) }

pub fn int_codec() -> Codec<Int> { Codec { encode, decode } }

pub data Network { nodes: List<Node<Int>> }

pub fn Network.new(count: Size) -> Network {
  Network { nodes: List.filled_by(count, id => Node<Int>.new(id, count, codec: int_codec())) }
}

pub fn Network.counts(self) -> List<Int> { @nodes.map(node => Int(node.object_count())) }

pub fn Network.deliver(edit self, packets: [Packet]) {
  for packet in packets { @nodes[packet.to].receive(packet.bytes) }
}

// Delivers packets and works in slices of `budget`, and stops as soon as `is_there` holds, which
// may be partway through a round.
pub fn Network.run_until(edit self, budget: Size, is_there: fn(Network) -> Bool) {
  while not is_there(self) {
    packets = @take_packets()
    @deliver(packets)
    if not packets.is_empty() { continue }
    expect @nodes.any(node => node.has_work())
    for edit node in @nodes { node.work(budget) }
  }
}

fn Network.take_packets(edit self) -> List<Packet> {
  var packets = List<Packet>()
  for edit node in @nodes { packets.append(node.take_packets()) }
  packets
}

// Works and delivers packets until nothing more can happen, and returns how many it delivered.
pub fn Network.settle(edit self) -> ignorable Int {
  var delivered = 0
  loop {
    var packets = List<Packet>()
    for edit node in @nodes {
      while node.has_work() { node.work(1000) }
      packets.append(node.take_packets())
    }

    if packets.is_empty() { return delivered }
    @deliver(packets)
    delivered += packets.size
    expect delivered < 100_000
  }
}

pub fn Network.collect(edit self) -> Report {
  @nodes[0].begin_round()
  @settle()
  @nodes[0].report() else panic("the round didn't end")
}

// Returns a node's only mail.
pub fn Network.only_mail(edit self, id: Size) -> Mail {
  mail = @nodes[id].next_mail() else panic("no mail has arrived")
  expect @nodes[id].next_mail() is none
  mail
}

// Gives node `to` its own handle to an object.
pub fn Network.share(edit self, handle: Handle, from: Size, to: Size) -> Handle {
  @nodes[from].send(to, [handle])
  @settle()
  @only_mail(to).handles[0]
}

// Moves an object and releases the sender's handle, and returns the receiver's.
pub fn Network.hand_over(edit self, handle: Handle, from: Size, to: Size) -> Handle {
  @nodes[from].move(to, [handle])
  @nodes[from].release(handle)
  @settle()
  @only_mail(to).handles[0]
}
