// Packets that a node has to refuse, or at least survive.

import ../tests/network { Network, codec_for, network_with_guest }

fn mail_of(from: u32, references: List<Address>) -> Content {
  :mail(Letter { from, references, body: [] })
}

fn first_round_packet(content: Content) -> List<u8> { wire.encode(Message { round: 1, content }) }

fn errand_of(errand: wire.Errand) -> List<u8> {
  first_round_packet(:mail(Letter { from: 0, references: [], body: [], errand }))
}

fn notes_of(topic: note.Topic, from: u32, slot: u32) -> List<u8> {
  first_round_packet(:notes(Notes { topic, from, slots: [slot] }))
}

test "mail that names something unknown is refused" {
  var node = Node<Int>.new(0, 2)
  content = each(
    mail_of(2, []),
    mail_of(1, [Address { node: 2, slot: 0 }]),
    mail_of(1, [Address { node: 0, slot: 0 }]),
  )

  expect node.receive(wire.encode(Message { round: 0, content })) fails :unknown_address
  expect node.receive([9]) fails :malformed
  expect node.next_mail() is none
}

test "a batch or a token that names something unknown is refused, and changes nothing" {
  // Slot 0 holds an object, slot 1 did until it was freed, and there has never been a slot 2.
  var net = Network<Text>.new(2, :newest_first)
  _ = net.nodes[1].create("kept")
  net.nodes[1].release(net.nodes[1].create("freed"))
  expect net.collect().freed == 1
  if each(false, true) {
    net.nodes[1].receive(wire.encode(Message { round: 2, content: :begin }))
  }

  before = net.nodes[1]
  content = each(
    Content.batch([1]),
    Content.batch([2]),
    Content.batch([0, 0xffff_ffff]),
    Content.token(Token.new(1)),
    Content.token(Token.new(3)),
    mail_of(0, [Address { node: 1, slot: 0 }, Address { node: 1, slot: 1 }]),
  )

  var node = copy before
  expect node.receive(wire.encode(Message { round: 2, content })) fails :unknown_address
  expect node == before
  expect node.receive(wire.encode(Message { round: 2, content: :batch([0]) })) succeeds
}

test "a packet that doesn't fit the round is refused, and changes nothing" {
  var net = Network<Text>.new(2, :newest_first)
  net.nodes[0].begin_round()
  before = net.nodes[0]
  message = each(
    Message { round: 2, content: :begin },
    Message { round: 2, content: mail_of(1, []) },
    Message { round: 0, content: :batch([]) },
    Message { round: 1, content: :token(Token.new(2)) },
    Message { round: 1, content: :sweep },
    Message { round: 0, content: :swept(Report {}) },
  )

  var node = copy before
  expect node.receive(wire.encode(message)) fails :unexpected
  expect node == before
}

test "a packet that names something unknown is refused for that, even if it doesn't fit the round" {
  var node = Node<Int>.new(0, 2)
  content = each(
    mail_of(2, []),
    Content.batch([0]),
    Content.notes(Notes { topic: :hosted, from: 1, slots: [0] }),
    Content.token(Token.new(3)),
  )

  expect node.receive(wire.encode(Message { round: 9, content })) fails :unknown_address
}

test "a round's packets are refused once it has ended" {
  var net = Network<Text>.new(2, :newest_first)
  expect net.try_collect() is not none
  before = net.nodes[each(0, 1)]
  message = each(
    Message { round: 0, content: mail_of(1, []) },
    Message { round: 1, content: :batch([]) },
    Message { round: 1, content: :token(Token.new(2)) },
    Message { round: 1, content: :sweep },
    Message { round: 1, content: :swept(Report {}) },
    Message { round: 2, content: :sweep },
    Message { round: 3, content: :begin },
  )

  var node = copy before
  expect node.receive(wire.encode(message)) fails :unexpected
  expect node == before
}

test "counts that could overflow are refused" {
  var net = Network<Text>.new(3, :newest_first)
  net.nodes[0].begin_round()
  token = Token { due: [each(Int.min_value(), Int.max_value()), 1, 1] }
  expect net.nodes[1].receive(first_round_packet(:token(token))) fails :unexpected

  share = Report { kept: 1 << 56 }
  expect net.nodes[0].receive(first_round_packet(:swept(share))) fails :unexpected
}

test "a move, mail to an object or news of one that makes no sense is refused" {
  var (net, _) = network_with_guest()
  var node = copy net.nodes[1]
  value = codec_for<Text>().encode("")
  good = Traveler { address: Address { node: 0, slot: 1 }, moves: 1, value, fields: [nowhere] }
  stray = each(Address { node: 2, slot: 0 }, Address { node: 1, slot: 0 })
  expect node.receive(errand_of(:move([
    Traveler { ..good, address: stray },
  ]))) fails :unknown_address
  expect node.receive(errand_of(:move([
    Traveler { ..good, fields: [stray] },
  ]))) fails :unknown_address
  expect node.receive(errand_of(:move([Traveler { ..good, value: [0xff] }]))) fails :malformed
  expect node.receive(errand_of(:move([Traveler { ..good, moves: 1 << 56 }]))) fails :unexpected
  expect node.receive(errand_of(:move([good, good]))) fails :unexpected
  expect node.receive(errand_of(:to_object(0))) fails :unknown_address
  expect node.receive(errand_of(:announce([Arrival { slot: 0, moves: 1 }]))) fails :unknown_address
  expect node == net.nodes[1]
  expect node.receive(errand_of(:move([good]))) succeeds
}

test "notes that are repeated, or name the wrong object, are refused and change nothing" {
  var (net, _) = network_with_guest()
  _ = net.nodes[0].create("at home")
  _ = net.nodes[1].create("at home")
  net.nodes[0].begin_round()
  net.nodes[0].receive(notes_of(:hosted, 1, 0))
  before = copy net.nodes
  expect net.nodes[0].receive(notes_of(:hosted, 1, each(0, 1))) fails :unexpected
  expect net.nodes[1].receive(notes_of(:hosted, 0, 1)) fails :unexpected
  expect net.nodes[0].receive(notes_of(:hosted, 1, 2)) fails :unknown_address
  expect net.nodes[1].receive(notes_of(:in_use, 0, 1)) fails :unknown_address
  expect net.nodes[1].receive(notes_of(:in_use, each(1, 2), 1)) fails :unknown_address
  expect net.nodes == before
}

test "no node can be the host of an object that was never sent anywhere" {
  var net = Network<Text>.new(2, :newest_first)
  net.nodes[0].begin_round()
  _ = net.nodes[0].create("new")
  expect net.nodes[0].receive(notes_of(:hosted, 1, 0)) fails :unexpected
}

test "no message makes a node panic, as it arrives or in the work that follows" (
  id: Bool,
  round: u8,
  contents: List<Content>,
) {
  var net = Network<Text>.new(2, :newest_first, has_codec: false)
  _ = net.nodes[Int(id)].create("target")
  net.nodes[0].begin_round()
  for content in contents {
    net.nodes[Int(id)].receive(wire.encode(Message { round: round % 3, content })) catch _ {}
    net.nodes[Int(id)].work(10)
  }
}

test "no message makes a node panic once objects have moved" (id: Bool, contents: List<Content>) {
  round: Size = each(0, 1)
  var (net, object) = network_with_guest()
  net.nodes[0].send_to_object(object)
  net.nodes[0].begin_round()
  for content in contents {
    net.nodes[Int(id)].receive(wire.encode(Message { round, content })) catch _ {}
    net.nodes[Int(id)].work(10)
  }
}

test "a packet that brings a freed object home during a round can't make a count negative" {
  var (net, object) = network_with_guest()
  value = codec_for<Text>().encode("")
  ghost = Traveler { address: net.nodes[0].address(object), moves: 2, value, fields: [] }
  net.nodes[0].release(object)
  expect net.collect().freed == 1

  // This is the round that would give up its address.
  net.nodes[0].begin_round()
  letter = Letter { from: 1, references: [], body: [], errand: :move([ghost]) }
  net.nodes[0].receive(wire.encode(Message { round: 2, content: :mail(letter) }))
  net.settle()
  expect net.nodes[0].report() is some(done) and done.freed == 0 and done.kept == 0
}
