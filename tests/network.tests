// Nodes on a network of our own, which a test can hold packets back from.

import bytes { Anywhere, Bytes }
import ../core/handles { Handle }
import ../core/node { BatchSize, Codec, Mail, Node, Packet, default_batch_size }
import ../core/report { Report }

fn encode<T: Owned + Bytes<Anywhere>>(value: T) -> List<u8> { bytes.encode(value) }

fn decode<T: Owned + Bytes<Anywhere>>(encoded: [u8]) -> T? { bytes.try_decode<T>(encoded) }

pub fn codec_for<T: Owned + Bytes<Anywhere>>() -> Codec<T> { Codec { encode, decode } }

pub type Order =
  // All the packets in flight arrive in the order that they were sent, before the nodes work again.
  | oldest_first
  // Only the latest packet arrives before they work again, so answers overtake the older ones.
  | newest_first

pub data Network<T: Owned> { nodes: List<Node<T>>, order: Order, in_flight: List<Packet> = [] }

pub fn Network.new<T: Owned + Bytes<Anywhere>>(
  count: Size,
  order: Order = :oldest_first,
  batch_size: BatchSize = default_batch_size,
  has_codec: Bool = true,
) -> Network<T> {
  codec = if has_codec { some(codec_for<T>()) } else { none }
  Network { nodes: List.filled_by(count, id => Node<T>.new(id, count, batch_size, codec)), order }
}

pub fn Network.counts(self) -> List<Int> { @nodes.map(each => Int(each.object_count())) }

pub fn Network.deliver(edit self, packets: [Packet]) {
  for packet in packets { @nodes[packet.to].receive(packet.bytes) }
}

// Delivers the packets whose turn it is, and returns how many there were.
fn Network.deliver_next(edit self) -> Int {
  for edit sender in @nodes { @in_flight.append(sender.take_packets()) }
  packets = @in_flight.split_off(match @order {
    :oldest_first => 0
    :newest_first => max(@in_flight.size - 1, 0)
  })

  @deliver(packets)
  packets.size
}

// Works and delivers packets until nothing more can happen, and returns how many it delivered.
pub fn Network.settle(edit self) -> ignorable Int {
  var delivered = 0
  loop {
    for edit worker in @nodes {
      while worker.has_work() { worker.work(10) }
    }

    count = @deliver_next()
    if count == 0 { return delivered }
    delivered += count
    expect delivered < 100_000
  }
}

// Delivers packets and works in slices of `budget`, and stops as soon as `is_there` holds, which
// may be partway through a round.
pub fn Network.run_until(edit self, budget: Size, is_there: fn(Network<T>) -> Bool) {
  while not is_there(self) {
    if @deliver_next() > 0 { continue }
    expect @nodes.any(each => each.has_work())
    for edit worker in @nodes { worker.work(budget) }
  }
}

// Runs a round as far as it can go. It has no report if it's waiting for a packet that's held back.
pub fn Network.try_collect(edit self) -> Report? {
  @nodes[0].begin_round()
  @settle()
  @nodes[0].report()
}

pub fn Network.collect(edit self) -> Report { @try_collect() else panic("the round didn't end") }

// Sends mail, and returns its packet, which the network won't deliver by itself.
pub fn Network.delayed_mail(edit self, from: Size, to: Size, handle: Handle) -> Packet {
  @nodes[from].send(to, [handle])
  @in_flight.append(@nodes[from].take_packets())
  @in_flight.pop() else panic("it was just sent")
}

pub fn Network.deliver_mail(edit self, packet: Packet) -> Handle {
  @deliver([packet])
  @only_mail(packet.to).handles[0]
}

// Returns a node's only mail.
pub fn Network.only_mail(edit self, id: Size) -> Mail {
  mail = @nodes[id].next_mail() else panic("no mail has arrived")
  expect @nodes[id].next_mail() is none
  mail
}

// Gives node `to` its own handle to an object.
pub fn Network.share(edit self, handle: Handle, from: Size, to: Size) -> Handle {
  @nodes[from].send(to, [handle])
  @settle()
  @only_mail(to).handles[0]
}

// Moves an object and releases the sender's handle, and returns the receiver's.
pub fn Network.hand_over(edit self, handle: Handle, from: Size, to: Size) -> Handle {
  @nodes[from].move(to, [handle])
  @nodes[from].release(handle)
  @settle()
  @only_mail(to).handles[0]
}

// Points a field of an object on one node to an object on another.
pub fn Network.link(edit self, id: Size, object: Handle, field: Size, other: Size, target: Handle) {
  received = @deliver_mail(@delayed_mail(other, id, target))
  @nodes[id].store(object, field, received)
  @nodes[id].release(received)
}

// Returns two nodes, with an object from node 0 that has moved to node 1, and node 0's handle.
pub fn network_with_guest() -> (Network<Text>, Handle) {
  var net = Network<Text>.new(2, :newest_first)
  object = net.nodes[0].create("guest")
  net.nodes[0].move(1, [object])
  net.settle()
  net.nodes[1].release(net.only_mail(1).handles[0])
  (net, object)
}
