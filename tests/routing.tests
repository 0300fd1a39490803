// Mail to objects, as another program would send it.

import ../clustergc { Cluster, Options }
import ./network { Network, codec_for }

test "mail waits for an object that's moving, and arrives once where it lives" {
  var net = Network<Int>.new(4)
  original = net.nodes[0].create(1)
  a_on_3 = net.share(original, from: 0, to: 3)
  a_on_1 = net.hand_over(original, from: 0, to: 1)
  net.nodes[3].send_to_object(a_on_3, body: "hello")
  hello = net.nodes[3].take_packets()
  net.nodes[1].move(2, [a_on_1], "moved")
  held_back = net.nodes[1].take_packets()
  net.deliver(hello)
  expect net.settle() == 2
  for edit node in net.nodes { expect node.next_mail() is none }

  net.deliver(held_back)
  net.settle()
  expect net.nodes[2].next_mail()?.body == "moved".bytes
  mail = net.only_mail(2)
  expect mail.from == 3 and mail.body == "hello".bytes and mail.handles.size == 1
  expect net.nodes[2].is_local(mail.handles[0])
  for edit node in net.nodes { expect node.next_mail() is none }
}

test "mail to an object that has never moved has its handle first, and needs no codec" {
  var cluster = Cluster<Int>.new(2, Options { max_delay: 1 })
  sender = each(0, 1)
  object = cluster.share(cluster.node(0).create(1), from: 0, to: sender)
  enclosed = cluster.node(sender).create(2)
  cluster.node(sender).send_to_object(object, [enclosed, object])
  cluster.tick()
  mail = cluster.node(0).next_mail() else panic("it takes one hop")
  expect mail.from == sender
    and mail.handles.map(handle => cluster.node(0).address(handle))
      == [object, enclosed, object].map(handle => cluster.node(sender).address(handle))
}

test "mail that waits at the home keeps what it refers to, and holds up no round" {
  var net = Network<Int>.new(2)
  (object, enclosed) = (net.nodes[0].create(1), net.nodes[0].create(2))
  net.nodes[0].begin_round()
  net.nodes[0].move(1, [object])
  net.nodes[0].send_to_object(object, [enclosed])
  for handle in [object, enclosed] { net.nodes[0].release(handle) }

  // The object arrives, and the news of that is held back.
  net.deliver(net.nodes[0].take_packets())
  news = net.nodes[1].take_packets()
  net.nodes[1].release(net.only_mail(1).handles[0])
  net.settle()
  expect net.nodes[0].report()?.freed == 0

  net.nodes[0].begin_round()
  net.settle()
  net.deliver(news)
  net.settle()
  expect net.nodes[0].report()?.freed == 0
  for handle in net.only_mail(1).handles { net.nodes[1].release(handle) }
  expect net.collect().freed == 2
}

test "mail that has arrived stays where it is" {
  var net = Network<Int>.new(2)
  object = net.nodes[0].create(1)
  net.nodes[0].send_to_object(object)
  net.settle()
  _ = net.hand_over(object, from: 0, to: 1)
  mail = net.only_mail(0)
  expect not net.nodes[0].is_local(mail.handles[0])
}

test "news that's overtaken doesn't mislead the home, and doesn't keep garbage" {
  var net = Network<Int>.new(3)
  object = net.nodes[0].create(1)
  net.nodes[0].move(1, [object])
  net.deliver(net.nodes[0].take_packets())
  stale = net.nodes[1].take_packets()
  on_2 = net.hand_over(net.only_mail(1).handles[0], from: 1, to: 2)
  if each(false, true) {
    net.deliver(stale)
    net.nodes[0].send_to_object(object)
    expect net.settle() == 2 and net.only_mail(2).from == 0
  } else {
    net.nodes[0].release(object)
    net.nodes[2].release(on_2)
    net.nodes[0].begin_round()
    net.settle()
    net.deliver(stale)
    net.settle()
    expect net.nodes[0].report()?.freed == 1
  }
}

test "rounds end while an object never stops moving, and its mail catches up" (seed: Int) {
  var cluster = Cluster<Int>.new(4, Options { seed: each(0, seed) }, codec_for<Int>())
  kept = cluster.node(0).create(0)
  cluster.node(0).move(1, [kept], "moved")
  var rounds = 0, quiet_ticks = 0, numbers = List<Int>()
  while quiet_ticks < 100 {
    expect cluster.now < 10_000
    if cluster.now < 100 {
      cluster.node(0).send_to_object(kept, body: [u8(cluster.now)])
    }

    if rounds < 20 and not cluster.is_collecting() { cluster.begin_round() }
    cluster.tick()
    if rounds == 20 {
      quiet_ticks += 1
    } else if cluster.report() is some(report) {
      expect report.freed == 0
      rounds += 1
    }

    for id in 0..4 {
      edit node = cluster.node(id)
      while node.next_mail() is some(mail) {
        if mail.body != "moved".bytes {
          numbers.push(mail.body[0])
        } else if rounds < 20 {
          node.move((id + 1) % 4, mail.handles, "moved")
        }

        node.release(mail.handles[0])
      }
    }
  }

  expect numbers.sorted() == List.filled_by(100, number => number)
}
