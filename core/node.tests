test "a field gives back what was stored in it" {
  var node = Node<Text>.new(0, 1)
  cell = node.create("cell", field_count: 2)
  vertex = node.create("vertex")
  node.store(cell, 1, vertex)
  expect node.field_count(cell) == 2 and node.load(cell, 0) is none

  loaded = node.load(cell, 1) else panic("it was just stored")
  node.value(loaded).add(" 7")
  expect loaded != vertex and node.value(vertex) == "vertex 7"

  node.store(cell, 1, none)
  expect node.load(cell, 1) is none
}

test "a handle is no good once it's released, or on another node" {
  var node = Node<Int>.new(0, 2), other = Node<Int>.new(1, 2)
  first = node.create(1)
  _ = other.create(2)
  expect node.holds(first) and not other.holds(first)

  second = node.duplicate(first)
  node.release(first)
  third = node.create(3)  // This reuses the first handle's entry.
  expect not node.holds(first) and node.value(second) == 1 and node.value(third) == 3
}

test "mail carries references to another node" {
  var sender = Node<Int>.new(1, 2), receiver = Node<Int>.new(0, 2)
  object = sender.create(1)
  sender.send(0, [object], "hello")
  [packet] = sender.take_packets() else panic("one packet was sent")
  expect packet.to == 0 and sender.take_packets().is_empty()

  receiver.receive(packet.bytes)
  mail = receiver.next_mail() else panic("it has arrived")
  expect mail.from == 1 and mail.body == "hello".bytes and receiver.next_mail() is none
  expect receiver.address(mail.handles[0]) == sender.address(object)
  expect sender.is_local(object) and not receiver.is_local(mail.handles[0])
}

fn mail_of(from: u32, references: List<Address>) -> Content {
  :mail(Letter { from, references, body: [] })
}

test "mail that names something unknown is refused" {
  var node = Node<Int>.new(0, 2)
  content = each(
    mail_of(2, []),
    mail_of(1, [Address { node: 2, slot: 0 }]),
    mail_of(1, [Address { node: 0, slot: 0 }]),
  )

  expect node.receive(wire.encode(Message { round: 0, content })) fails :unknown_address
  expect node.receive([9]) fails :malformed
  expect node.next_mail() is none
}
