// A node's objects, handles and mail, and the memory that they take.

import ../tests/network { Network }

// The slots, fields and handles that a node has room for.
fn footprint(node: Node<Text>) -> (Int, Int, Int) {
  (node.arena.spans.size, node.arena.fields.size, node.handles.entry_count())
}

// Passes an object round four nodes, and returns them as they are afterward.
fn pass_around(moves: Size, has_rounds: Bool) -> List<Node<Text>> {
  var net = Network<Text>.new(4, :newest_first)
  var object = net.nodes[0].create("token", field_count: 2)
  for move in 1..=moves {
    edit sender = net.nodes[(move - 1) % 4]
    sender.move(move % 4, [object])
    sender.release(object)
    net.settle()
    object = (net.nodes[move % 4].next_mail() else panic("it has arrived")).handles[0]
    if has_rounds and move % 10 == 0 {
      expect net.try_collect() is some(done)
        and done.freed == 0
        and done.kept == 1
        and done.messages() <= 40
    }
  }

  net.nodes
}

test "a field gives back what was stored in it" {
  var node = Node<Text>.new(0, 1)
  cell = node.create("cell", field_count: 2)
  vertex = node.create("vertex")
  node.store(cell, 1, vertex)
  expect node.field_count(cell) == 2 and node.load(cell, 0) is none

  loaded = node.load(cell, 1) else panic("it was just stored")
  node.value(loaded).add(" 7")
  expect loaded != vertex and node.value(vertex) == "vertex 7"

  node.store(cell, 1, none)
  expect node.load(cell, 1) is none
}

test "a handle is no good once it's released, or on another node" {
  var node = Node<Int>.new(0, 2), other = Node<Int>.new(1, 2)
  first = node.create(1)
  _ = other.create(2)
  expect node.holds(first) and not other.holds(first)

  second = node.duplicate(first)
  node.release(first)
  third = node.create(3)  // This reuses the first handle's entry.
  expect not node.holds(first) and node.value(second) == 1 and node.value(third) == 3
}

test "mail carries references to another node" {
  var sender = Node<Int>.new(1, 2), receiver = Node<Int>.new(0, 2)
  object = sender.create(1)
  sender.send(0, [object], "hello")
  [packet] = sender.take_packets() else panic("one packet was sent")
  expect packet.to == 0 and sender.take_packets().is_empty()

  receiver.receive(packet.bytes)
  mail = receiver.next_mail() else panic("it has arrived")
  expect mail.from == 1 and mail.body == "hello".bytes and receiver.next_mail() is none
  expect receiver.address(mail.handles[0]) == sender.address(object)
  expect sender.is_local(object) and not receiver.is_local(mail.handles[0])
}

test "a mesh that's refined again and again needs no more memory" {
  var net = Network<Text>.new(2, :newest_first), footprints = Set<List<(Int, Int, Int)>>()
  for _ in 0..5 {
    for field_count in 1..=20 {
      cells = List.filled_by(2, id => net.nodes[id].create("cell", field_count))
      for id in 0..2 { net.link(id, cells[id], 0, 1 - id, cells[1 - id]) }
      for id in 0..2 { net.nodes[id].release(cells[id]) }
    }

    expect net.collect().freed == 40
    footprints.add(net.nodes.map(footprint))
  }

  expect footprints.size == 1
}

test "an object that moves 10,000 times needs no more memory than for 1,000" {
  set_time_limit(120s)
  has_rounds = each(true, false)
  (fewer, more) = (pass_around(1000, has_rounds), pass_around(10_000, has_rounds))
  expect more.map(footprint) == fewer.map(footprint)
  expect more.all(node => node.directory.size() == 1 and node.arena.guests.size <= 1)
}

test "a million scratch objects need no more memory than a thousand, in any phase of a round" {
  set_time_limit(120s)
  var node = Node<Text>.new(0, 1)
  _ = node.create("kept", field_count: 4)
  slices = each(0, 1, 2, 3, 7)
  if slices > 0 { node.begin_round() }
  for _ in 1..slices { node.work(1) }
  expect node.phase
    == if slices == 0 { Phase.idle } else if slices < 7 { :marking } else { :sweeping }

  marker = copy node.marker
  for made in 1..=1_000_000 {
    scratch = node.create("scratch", field_count: 4)
    expect node.object_count() == 2 and node.discard(scratch)
    if made % 1000 == 0 {
      expect footprint(node) == (2, 8, 2) and node.marker == marker
    }
  }
}
