// Moving objects, as another program would.

import ../clustergc { Cluster, Codec, Node, Options }
import ./network { Network, codec_for }
import ./panics { panics }

test "a moved object keeps its value, fields and address, and any handle works where it lives" {
  var net = Network<Int>.new(3)
  a = net.nodes[0].create(7, field_count: 1)
  b = net.nodes[0].create(8)
  net.nodes[0].store(a, 0, b)
  address = net.nodes[0].address(a)
  net.nodes[0].send(2, [a])
  net.nodes[0].move(1, [a], "yours")
  expect not net.nodes[0].is_local(a) and net.counts() == [1, 0, 0]

  net.settle()
  expect net.counts() == [1, 1, 0]
  mail = net.only_mail(1)
  [a_on_1] = mail.handles else panic("one object moved")
  expect mail.from == 0 and mail.body == "yours".bytes and net.nodes[1].value(a_on_1) == 7
  field = net.nodes[1].load(a_on_1, 0) else panic("it refers to b")
  expect net.nodes[1].address(field) == net.nodes[0].address(b)
  a_on_2 = net.only_mail(2).handles[0]
  for id, handle in [a, a_on_1, a_on_2] { expect net.nodes[id].address(handle) == address }

  second = net.share(a_on_2, from: 2, to: 1)
  expect net.nodes[1].is_local(second) and net.nodes[1].value(second) == 7
  net.nodes[1].value(second) = 9
  net.nodes[1].move(0, [second])
  net.settle()
  expect net.nodes[0].value(a) == 9 and net.counts() == [2, 0, 0]
}

test "an object that's on its way survives with all it refers to, and nobody sweeps meanwhile" {
  var net = Network<Int>.new(3)
  a = net.nodes[0].create(1, field_count: 1)
  b = net.nodes[2].create(2)
  b_on_0 = net.share(b, from: 2, to: 0)
  net.nodes[0].store(a, 0, b_on_0)
  net.nodes[0].move(1, [a])
  for handle in [a, b_on_0] { net.nodes[0].release(handle) }
  net.nodes[2].release(b)
  held_back = net.nodes[0].take_packets()
  net.nodes[0].begin_round()
  net.settle()
  expect net.nodes.all(node => node.phase == :marking)

  net.deliver(held_back)
  net.settle()
  expect net.nodes[0].report()?.freed == 0
  net.nodes[1].release(net.only_mail(1).handles[0])
  report = net.collect()
  expect report.freed == 2 and report.kept == 0
}

test "an object that's still on its way when the round ends is kept, and no node counts it" {
  var net = Network<Int>.new(2)
  (a, _, c) = (net.nodes[0].create(1), net.nodes[0].create(2), net.nodes[0].create(3))
  net.nodes[0].release(c)
  net.nodes[0].begin_round()
  net.deliver(net.nodes[0].take_packets())
  net.nodes[0].move(1, [a])
  held_back = net.nodes[0].take_packets()
  net.settle()
  expect net.nodes[0].report() is some(done) and done.freed == 1 and done.kept == 2
  expect net.counts() == [1, 0]

  net.deliver(held_back)
  next = net.collect()
  expect next.freed == 0 and next.kept == 2
}

test "guests that leave during a round are kept, and those that are freed aren't" {
  var net = Network<Int>.new(3)
  made = List.filled_by(1000, name => net.nodes[1].create(name))
  net.nodes[1].move(2, made)
  net.settle()
  guests = net.only_mail(2).handles
  for handle in made { net.nodes[1].release(handle) }
  for handle in guests[400..] { net.nodes[2].release(handle) }
  net.nodes[0].begin_round()
  net.deliver(net.nodes[0].take_packets())
  net.nodes[2].move(0, guests[..400])
  held_back = net.nodes[2].take_packets()
  net.settle()
  expect net.nodes[0].report() is some(done) and done.freed == 600 and done.kept == 400

  net.deliver(held_back)
  for _ in 0..2 {
    next = net.collect()
    expect next.freed == 0 and next.kept == 400
  }
}

test "objects are kept once, at whatever tick of the round they move" {
  set_time_limit(120s)
  for seed in 0..1000 {
    var cluster = Cluster<Int>.new(3, Options { seed }, codec_for<Int>())
    made = List.filled_by(1000, name => cluster.node(1).create(name))
    cluster.begin_round()
    for _ in 0..seed % 40 { cluster.tick() }
    cluster.node(1).move(2, made)
    while cluster.is_collecting() { cluster.tick() }
    expect cluster.report() is some(done) and done.freed == 0 and done.kept == 1000
  }
}

test "an object that never stops moving is kept once by each round" (seed: Int) {
  var cluster = Cluster<Int>.new(4, Options { seed: each(0, seed) }, codec_for<Int>())
  object = cluster.node(0).create(0)
  cluster.node(0).move(1, [object])
  for _ in 0..20 {
    cluster.begin_round()
    while cluster.is_collecting() {
      cluster.tick()
      for id in 0..4 {
        edit node = cluster.node(id)
        mail = node.next_mail() else continue
        node.move((id + 1) % 4, mail.handles)
        node.release(mail.handles[0])
      }
    }

    expect cluster.report() is some(done) and done.freed == 0 and done.kept == 1
  }
}

test "a chain that moved together takes a few batches to keep, and is freed once" {
  var net = Network<Int>.new(3)
  chain = List.filled_by(10_000, name => net.nodes[0].create(name, field_count: 1))
  for at in 1..chain.size { net.nodes[0].store(chain[at - 1], 0, chain[at]) }
  net.nodes[0].move(1, chain)
  net.settle()
  moved = net.only_mail(1).handles
  for handle in chain { net.nodes[0].release(handle) }
  for handle in moved[1..] { net.nodes[1].release(handle) }
  first = net.collect()
  expect first.freed == 0 and first.kept == 10_000 and first.messages() <= 50
  expect first.references == 10_000 and first.batches == 3

  net.nodes[1].release(moved[0])
  second = net.collect()
  expect second.freed == 10_000 and second.kept == 0
  expect net.collect().freed == 0
}

test "an object that's listed twice moves once, and a move to the same node is mail" {
  var net = Network<Int>.new(2)
  (a, b) = (net.nodes[0].create(1), net.nodes[0].create(2))
  net.nodes[0].move(1, [a, a, b])
  net.settle()
  [first, second, b_on_1] = net.only_mail(1).handles else panic("there's a handle for each entry")
  expect net.nodes[1].address(first) == net.nodes[1].address(second) and net.counts() == [0, 2]
  expect net.nodes[1].value(first) == 1 and net.nodes[1].value(b_on_1) == 2

  net.nodes[1].move(1, [b_on_1])
  expect net.nodes[1].is_local(b_on_1)
  net.settle()
  mail = net.only_mail(1)
  expect mail.from == 1 and mail.handles.size == 1 and net.nodes[1].value(mail.handles[0]) == 2
}

test "moving an empty list is mail, and needs no codec" {
  var cluster = Cluster<Int>.new(2, Options { max_delay: 1 })
  cluster.node(0).move(1, [], "nothing")
  cluster.tick()
  expect cluster.node(1).next_mail() is some(mail)
    and mail.body == "nothing".bytes
    and mail.handles.is_empty()
}

test "a dead guest's address isn't reused while its host has yet to sweep" {
  var net = Network<Int>.new(2)
  dead = net.nodes[0].create(1)
  address = net.nodes[0].address(dead)
  net.nodes[1].release(net.hand_over(dead, from: 0, to: 1))

  // Node 0 finishes the round, while node 1's order to sweep is held back.
  net.nodes[0].begin_round()
  net.run_until(1000, now => now.nodes[0].phase == :sweeping)

  net.nodes[0].work(1000)
  held_back = net.nodes[0].take_packets()
  expect net.nodes[0].phase == :idle and net.counts() == [0, 1]
  fresh = net.nodes[0].create(2)
  expect net.nodes[0].address(fresh) != address
  fresh_on_1 = net.share(fresh, from: 0, to: 1)
  expect not net.nodes[1].is_local(fresh_on_1)

  net.deliver(held_back)
  net.settle()
  expect net.nodes[0].report()?.freed == 1
  _ = net.collect()
  later = net.nodes[0].create(3)
  expect net.nodes[0].address(later) == address
}

test "the room that a guest leaves during a round is only reused after it" {
  var cluster = Cluster<Int>.new(2, codec: codec_for<Int>())
  a = cluster.node(0).create(1)
  cluster.node(0).move(1, [a])
  while cluster.node(1).object_count() == 0 { cluster.tick() }
  mail = cluster.node(1).next_mail() else panic("it has arrived")
  cluster.begin_round()
  while cluster.node(1).round == 0 { cluster.tick() }

  cluster.node(1).move(0, mail.handles)
  b = cluster.node(1).create(2)
  expect cluster.node(1).address(b).slot == 1
  while cluster.is_collecting() { cluster.tick() }
  expect cluster.report() is some(done) and done.freed == 0 and done.kept == 2

  c = cluster.node(1).create(3)
  expect cluster.node(1).address(c).slot == 0
}

fn decode_nothing(_encoded: [u8]) -> Int? { none }

test "a cluster panics when an object arrives whose value can't be read" {
  var cluster = Cluster<Int>.new(2, codec: Codec { ..codec_for<Int>(), decode: decode_nothing })
  object = cluster.node(0).create(1)
  cluster.node(0).move(1, [object])
  expect cluster.object_count() == 0
  expect panics(() => {
    var later = copy cluster
    for _ in 0..10 { later.tick() }
  })
}

test "a move that's repeated, or whose values can't be read, is refused" {
  var net = Network<Int>.new(2), without_codec = Node<Int>.new(1, 2)
  net.nodes[0].move(1, [net.nodes[0].create(1)])
  [packet] = net.nodes[0].take_packets() else panic("a move is one packet")
  expect without_codec.receive(packet.bytes) fails :malformed
  expect without_codec == Node<Int>.new(1, 2)

  net.deliver([packet])
  expect net.nodes[1].receive(packet.bytes) fails :unexpected
  expect net.counts() == [0, 1]
}

type Misuse = nothing_wrong | moved_again | moved_again_to_self | read_on_the_way | no_codec

fn commit(misuse: Misuse) {
  var cluster =
    Cluster<Int>.new(2, codec: if misuse == :no_codec { none } else { codec_for<Int>() })
  edit node = cluster.node(0)
  (gone, stayed) = (node.create(1), node.create(2))
  node.move(1, [gone])
  match misuse {
    :nothing_wrong | :no_codec => node.move(1, [stayed])
    :moved_again => node.move(1, [stayed, gone])
    :moved_again_to_self => node.move(0, [gone])
    :read_on_the_way => _ = node.field_count(gone)
  }
}

test "moving or reading an object that isn't local panics, and so does moving without a codec" {
  misuse = each(Misuse.all)
  expect panics(() => commit(misuse)) == (misuse != :nothing_wrong)
}
