// A round across several nodes, with mail that's held back.

import ../tests/network { Network }

test "a ring of objects across the nodes lasts as long as something holds it" {
  count = each(1, 2, 5)
  var net = Network<Text>.new(count, :newest_first), ring = List<Handle>()
  for edit node in net.nodes { ring.push(node.create("patch", field_count: 1)) }
  for id in 0..count {
    net.link(id, ring[id], 0, (id + 1) % count, ring[(id + 1) % count])
  }

  for id in 1..count { net.nodes[id].release(ring[id]) }
  expect net.nodes[0].report() is none
  expect net.try_collect() is some(first) and first.freed == 0 and first.kept == count

  net.nodes[0].release(ring[0])
  expect net.try_collect() is some(second) and second.freed == count and second.kept == 0
}

test "an object that only a message in transit refers to survives, and nobody sweeps meanwhile" {
  var net = Network<Text>.new(3, :newest_first)
  object = net.nodes[1].create("in transit")
  net.nodes[2].release(net.nodes[2].create("garbage"))
  packet = net.delayed_mail(1, each(0..3), object)
  net.nodes[1].release(object)
  expect net.try_collect() is none
  expect net.nodes.all(node => node.phase == :marking)

  _ = net.deliver_mail(packet)
  net.settle()
  expect net.nodes[0].report() is some(done) and done.freed == 1 and done.mail_awaited == 1
  expect net.nodes[1].object_count() == 1
}

test "mail that arrives after the token has left brings it back once" {
  is_slow = each(false, true)
  var net = Network<Text>.new(2, :newest_first)
  net.nodes[1].send(0, [])
  [packet] = net.nodes[1].take_packets() else panic("one packet was sent")
  net.nodes[0].begin_round()
  if is_slow { net.settle() }
  net.nodes[0].receive(packet.bytes)
  net.settle()
  expect net.nodes[0].report()?.token_hops == 1 + Int(is_slow)
}

test "mail that's sent during a round doesn't hold it up, and is waited for by the next" {
  var net = Network<Text>.new(2, :newest_first)
  object = net.nodes[0].create("in transit")
  net.nodes[0].begin_round()
  packet = net.delayed_mail(0, 1, object)
  net.nodes[0].release(object)
  net.settle()
  expect net.nodes[0].report()?.kept == 1 and net.try_collect() is none

  _ = net.deliver_mail(packet)
  net.settle()
  expect net.nodes[0].report()?.kept == 1
}

test "a field that's emptied behind the token's back is still followed" {
  var net = Network<Text>.new(3, :newest_first, batch_size: 1)
  holder = net.nodes[1].create("holder", field_count: 1)
  hidden = net.nodes[0].create("hidden")
  has_middle = each(false, true)
  if has_middle {
    middle = net.nodes[1].create("middle", field_count: 1)
    net.nodes[1].store(holder, 0, middle)
    net.link(1, middle, 0, 0, hidden)
    net.nodes[1].release(middle)
  } else {
    net.link(1, holder, 0, 0, hidden)
  }

  root = net.deliver_mail(net.delayed_mail(1, 2, holder))
  slow = net.delayed_mail(2, 2, root)
  net.nodes[0].release(hidden)
  net.nodes[1].release(holder)

  // Node 2 joins the round, and its batch for the holder waits until the token is about to leave.
  net.nodes[2].batch_size = 10
  expect net.try_collect() is none and net.nodes[2].token is not none

  // So node 1 can be sent the holder while that's still white, and empty its field.
  white = net.deliver_mail(net.delayed_mail(2, 1, root))
  _ = net.nodes[1].load(white, 0)
  net.nodes[1].store(white, 0, none)

  // That leaves work on node 1, which mustn't send anything while the token is unaware of it.
  net.nodes[1].work(10)
  expect not net.nodes[1].marker.is_finished() and net.nodes[1].take_packets().is_empty()

  _ = net.deliver_mail(slow)
  net.settle()
  expect net.nodes[0].report() is some(done)
    and done.freed == 0
    and done.kept == 2 + Int(has_middle)
}

test "a full batch leaves without waiting for the token, and the rest goes with it" {
  var net = Network<Text>.new(2, :newest_first, batch_size: 4)
  table = net.nodes[1].create("table", field_count: 10)
  for field in 0..10 { net.link(1, table, field, 0, net.nodes[0].create("cell")) }
  net.nodes[0].begin_round()
  for packet in net.nodes[0].take_packets() { net.nodes[1].receive(packet.bytes) }
  net.nodes[1].work(100)
  expect net.nodes[1].outgoing.size == 2 and net.nodes[1].marker.waiting_for(0) == 2

  net.settle()
  expect net.nodes[0].report() is some(done) and done.batches == 3 and done.references == 10
}
