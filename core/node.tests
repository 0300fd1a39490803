import random
import ../tests/network { Network, codec_for }

test "a field gives back what was stored in it" {
  var node = Node<Text>.new(0, 1)
  cell = node.create("cell", field_count: 2)
  vertex = node.create("vertex")
  node.store(cell, 1, vertex)
  expect node.field_count(cell) == 2 and node.load(cell, 0) is none

  loaded = node.load(cell, 1) else panic("it was just stored")
  node.value(loaded).add(" 7")
  expect loaded != vertex and node.value(vertex) == "vertex 7"

  node.store(cell, 1, none)
  expect node.load(cell, 1) is none
}

test "a handle is no good once it's released, or on another node" {
  var node = Node<Int>.new(0, 2), other = Node<Int>.new(1, 2)
  first = node.create(1)
  _ = other.create(2)
  expect node.holds(first) and not other.holds(first)

  second = node.duplicate(first)
  node.release(first)
  third = node.create(3)  // This reuses the first handle's entry.
  expect not node.holds(first) and node.value(second) == 1 and node.value(third) == 3
}

test "mail carries references to another node" {
  var sender = Node<Int>.new(1, 2), receiver = Node<Int>.new(0, 2)
  object = sender.create(1)
  sender.send(0, [object], "hello")
  [packet] = sender.take_packets() else panic("one packet was sent")
  expect packet.to == 0 and sender.take_packets().is_empty()

  receiver.receive(packet.bytes)
  mail = receiver.next_mail() else panic("it has arrived")
  expect mail.from == 1 and mail.body == "hello".bytes and receiver.next_mail() is none
  expect receiver.address(mail.handles[0]) == sender.address(object)
  expect sender.is_local(object) and not receiver.is_local(mail.handles[0])
}

fn mail_of(from: u32, references: List<Address>) -> Content {
  :mail(Letter { from, references, body: [] })
}

test "mail that names something unknown is refused" {
  var node = Node<Int>.new(0, 2)
  content = each(
    mail_of(2, []),
    mail_of(1, [Address { node: 2, slot: 0 }]),
    mail_of(1, [Address { node: 0, slot: 0 }]),
  )

  expect node.receive(wire.encode(Message { round: 0, content })) fails :unknown_address
  expect node.receive([9]) fails :malformed
  expect node.next_mail() is none
}

test "a batch or a token that names something unknown is refused, and changes nothing" {
  // Slot 0 holds an object, slot 1 did until it was freed, and there has never been a slot 2.
  var net = Network<Text>.new(2, :newest_first)
  _ = net.nodes[1].create("kept")
  net.nodes[1].release(net.nodes[1].create("freed"))
  expect net.collect().freed == 1
  if each(false, true) {
    net.nodes[1].receive(wire.encode(Message { round: 2, content: :begin }))
  }

  before = net.nodes[1]
  content = each(
    Content.batch([1]),
    Content.batch([2]),
    Content.batch([0, 0xffff_ffff]),
    Content.token(Token.new(1)),
    Content.token(Token.new(3)),
    mail_of(0, [Address { node: 1, slot: 0 }, Address { node: 1, slot: 1 }]),
  )

  var node = copy before
  expect node.receive(wire.encode(Message { round: 2, content })) fails :unknown_address
  expect node == before
  expect node.receive(wire.encode(Message { round: 2, content: :batch([0]) })) succeeds
}

test "a ring of objects across the nodes lasts as long as something holds it" {
  count = each(1, 2, 5)
  var net = Network<Text>.new(count, :newest_first), ring = List<Handle>()
  for edit node in net.nodes { ring.push(node.create("patch", field_count: 1)) }
  for id in 0..count {
    net.link(id, ring[id], 0, (id + 1) % count, ring[(id + 1) % count])
  }

  for id in 1..count { net.nodes[id].release(ring[id]) }
  expect net.nodes[0].report() is none
  expect net.try_collect() is some(first) and first.freed == 0 and first.kept == count

  net.nodes[0].release(ring[0])
  expect net.try_collect() is some(second) and second.freed == count and second.kept == 0
}

test "an object that only a message in transit refers to survives, and nobody sweeps meanwhile" {
  var net = Network<Text>.new(3, :newest_first)
  object = net.nodes[1].create("in transit")
  net.nodes[2].release(net.nodes[2].create("garbage"))
  packet = net.delayed_mail(1, each(0..3), object)
  net.nodes[1].release(object)
  expect net.try_collect() is none
  expect net.nodes.all(node => node.phase == :marking)

  _ = net.deliver_mail(packet)
  net.settle()
  expect net.nodes[0].report() is some(done) and done.freed == 1 and done.mail_awaited == 1
  expect net.nodes[1].object_count() == 1
}

test "mail that arrives after the token has left brings it back once" {
  is_slow = each(false, true)
  var net = Network<Text>.new(2, :newest_first)
  net.nodes[1].send(0, [])
  [packet] = net.nodes[1].take_packets() else panic("one packet was sent")
  net.nodes[0].begin_round()
  if is_slow { net.settle() }
  net.nodes[0].receive(packet.bytes)
  net.settle()
  expect net.nodes[0].report()?.token_hops == 1 + Int(is_slow)
}

test "mail that's sent during a round doesn't hold it up, and is waited for by the next" {
  var net = Network<Text>.new(2, :newest_first)
  object = net.nodes[0].create("in transit")
  net.nodes[0].begin_round()
  packet = net.delayed_mail(0, 1, object)
  net.nodes[0].release(object)
  net.settle()
  expect net.nodes[0].report()?.kept == 1 and net.try_collect() is none

  _ = net.deliver_mail(packet)
  net.settle()
  expect net.nodes[0].report()?.kept == 1
}

test "a field that's emptied behind the token's back is still followed" {
  var net = Network<Text>.new(3, :newest_first, batch_size: 1)
  holder = net.nodes[1].create("holder", field_count: 1)
  hidden = net.nodes[0].create("hidden")
  has_middle = each(false, true)
  if has_middle {
    middle = net.nodes[1].create("middle", field_count: 1)
    net.nodes[1].store(holder, 0, middle)
    net.link(1, middle, 0, 0, hidden)
    net.nodes[1].release(middle)
  } else {
    net.link(1, holder, 0, 0, hidden)
  }

  root = net.deliver_mail(net.delayed_mail(1, 2, holder))
  slow = net.delayed_mail(2, 2, root)
  net.nodes[0].release(hidden)
  net.nodes[1].release(holder)

  // Node 2 joins the round, and its batch for the holder waits until the token is about to leave.
  net.nodes[2].batch_size = 10
  expect net.try_collect() is none and net.nodes[2].token is not none

  // So node 1 can be sent the holder while that's still white, and empty its field.
  white = net.deliver_mail(net.delayed_mail(2, 1, root))
  _ = net.nodes[1].load(white, 0)
  net.nodes[1].store(white, 0, none)

  // That leaves work on node 1, which mustn't send anything while the token is unaware of it.
  net.nodes[1].work(10)
  expect not net.nodes[1].marker.is_finished() and net.nodes[1].take_packets().is_empty()

  _ = net.deliver_mail(slow)
  net.settle()
  expect net.nodes[0].report() is some(done)
    and done.freed == 0
    and done.kept == 2 + Int(has_middle)
}

test "a packet that doesn't fit the round is refused, and changes nothing" {
  var net = Network<Text>.new(2, :newest_first)
  net.nodes[0].begin_round()
  before = net.nodes[0]
  message = each(
    Message { round: 2, content: :begin },
    Message { round: 2, content: mail_of(1, []) },
    Message { round: 0, content: :batch([]) },
    Message { round: 1, content: :token(Token.new(2)) },
    Message { round: 1, content: :sweep },
    Message { round: 0, content: :swept(Report {}) },
  )

  var node = copy before
  expect node.receive(wire.encode(message)) fails :unexpected
  expect node == before
}

test "a round's packets are refused once it has ended" {
  var net = Network<Text>.new(2, :newest_first)
  expect net.try_collect() is not none
  before = net.nodes[each(0, 1)]
  message = each(
    Message { round: 0, content: mail_of(1, []) },
    Message { round: 1, content: :batch([]) },
    Message { round: 1, content: :token(Token.new(2)) },
    Message { round: 1, content: :sweep },
    Message { round: 1, content: :swept(Report {}) },
    Message { round: 2, content: :sweep },
    Message { round: 3, content: :begin },
  )

  var node = copy before
  expect node.receive(wire.encode(message)) fails :unexpected
  expect node == before
}

test "no message makes a node panic, as it arrives or in the work that follows" (
  id: Bool,
  round: u8,
  contents: List<Content>,
) {
  var net = Network<Text>.new(2, :newest_first, has_codec: false)
  _ = net.nodes[Int(id)].create("target")
  net.nodes[0].begin_round()
  for content in contents {
    net.nodes[Int(id)].receive(wire.encode(Message { round: round % 3, content })) catch _ {}
    net.nodes[Int(id)].work(10)
  }
}

fn first_round_packet(content: Content) -> List<u8> { wire.encode(Message { round: 1, content }) }

test "counts that could overflow are refused" {
  var net = Network<Text>.new(3, :newest_first)
  net.nodes[0].begin_round()
  token = Token { due: [each(Int.min_value(), Int.max_value()), 1, 1] }
  expect net.nodes[1].receive(first_round_packet(:token(token))) fails :unexpected

  share = Report { kept: 1 << 56 }
  expect net.nodes[0].receive(first_round_packet(:swept(share))) fails :unexpected
}

// Works on a lone node until it leaves a phase, and returns how many calls that took.
fn slices_in(edit node: Node<Int>, phase: Phase, budget: Size) -> Int {
  var slices = 0
  while node.phase == phase {
    expect slices < 10_000
    node.work(budget)
    slices += 1
  }

  slices
}

type Shape = many_handles | long_list | wide_object

// Adds objects that stay in use, and returns how many handles, objects and fields they have.
fn add_shape(edit node: Node<Int>, shape: Shape) -> Int {
  match shape {
    :many_handles => {
      object = node.create(0)
      for _ in 1..300 { _ = node.duplicate(object) }
      300 + 1
    }
    :long_list => {
      var head = node.create(0, field_count: 1)
      for name in 1..300 {
        next = replace(edit head, node.create(name, field_count: 1))
        node.store(head, 0, next)
        node.release(next)
      }

      // A released handle leaves an entry, which is looked at too.
      2 + 300 + 300
    }
    :wide_object => {
      _ = node.create(0, field_count: 300)
      1 + 1 + 300
    }
  }
}

test "a slice of marking looks at as many handles, objects and fields as its budget" {
  budget = each(1, 7, 100)
  var node = Node<Int>.new(0, 1)
  cost = add_shape(edit node, each(Shape.all))
  node.begin_round()
  expect slices_in(edit node, :marking, budget) == cost.ceil_div(budget)
}

// The node makes some objects, works for a while, and then releases a share of its handles.
data Wave { made: Int, slices: u8, released: u8, is_scattered: Bool } where 0 <= made <= 5000
type Waves = List<Wave> where it.size <= 5

test "however handles come and go, a later round only pays for those that are left" (
  seed: u32,
  waves: Waves,
) {
  set_time_limit(120s)
  var node = Node<Int>.new(0, 1), rng = random.new(seed)
  var held = List<(Handle, Int)>(), released = List<Handle>()
  for wave in waves {
    for _ in 0..wave.made {
      name = held.size + released.size
      held.push((node.create(name), name))
    }

    if not node.is_collecting() { node.begin_round() }
    for _ in 0..wave.slices { node.work(rng.between(1, 100)) }
    if wave.is_scattered { rng.shuffle(edit held) } else if rng.chance(0.5) { held.reverse() }
    for (handle, _) in held.split_off(held.size - held.size * wave.released / 255) {
      node.release(handle)
      released.push(handle)
    }
  }

  while node.is_collecting() { node.work(100) }
  node.begin_round()
  while node.is_collecting() { node.work(100) }

  // Each handle costs 1, and so does its object.
  budget = each(7, 100)
  node.begin_round()
  expect slices_in(edit node, :marking, budget) == max((2 * held.size).ceil_div(budget), 1)
  expect node.object_count() == held.size
  for (handle, name) in held { expect node.value(handle) == name }
  expect not released.any(handle => node.holds(handle))
}

test "a slice of sweeping spends its budget on the objects that it frees, and on each 64 slots" {
  budget = each(1, 7, 100)
  garbage = each(0, 640)
  var node = Node<Int>.new(0, 1)
  for name in 0..640 {
    object = node.create(name)
    if name < garbage { node.release(object) }
  }

  node.begin_round()
  _ = slices_in(edit node, :marking, budget)
  expect node.object_count() == 640
  expect slices_in(edit node, :sweeping, budget) == (garbage + 10).ceil_div(budget)
  expect node.report()?.freed == garbage
}

test "a full batch leaves without waiting for the token, and the rest goes with it" {
  var net = Network<Text>.new(2, :newest_first, batch_size: 4)
  table = net.nodes[1].create("table", field_count: 10)
  for field in 0..10 { net.link(1, table, field, 0, net.nodes[0].create("cell")) }
  net.nodes[0].begin_round()
  for packet in net.nodes[0].take_packets() { net.nodes[1].receive(packet.bytes) }
  net.nodes[1].work(100)
  expect net.nodes[1].outgoing.size == 2 and net.nodes[1].marker.waiting_for(0) == 2

  net.settle()
  expect net.nodes[0].report() is some(done) and done.batches == 3 and done.references == 10
}

// The slots, fields and handles that a node has room for.
fn footprint(node: Node<Text>) -> (Int, Int, Int) {
  (node.arena.spans.size, node.arena.fields.size, node.handles.entry_count())
}

test "a mesh that's refined again and again needs no more memory" {
  var net = Network<Text>.new(2, :newest_first), footprints = Set<List<(Int, Int, Int)>>()
  for _ in 0..5 {
    for field_count in 1..=20 {
      cells = List.filled_by(2, id => net.nodes[id].create("cell", field_count))
      for id in 0..2 { net.link(id, cells[id], 0, 1 - id, cells[1 - id]) }
      for id in 0..2 { net.nodes[id].release(cells[id]) }
    }

    expect net.collect().freed == 40
    footprints.add(net.nodes.map(footprint))
  }

  expect footprints.size == 1
}

// Passes an object round four nodes, and returns them as they are afterward.
fn pass_around(moves: Size, has_rounds: Bool) -> List<Node<Text>> {
  var net = Network<Text>.new(4, :newest_first)
  var object = net.nodes[0].create("token", field_count: 2)
  for move in 1..=moves {
    edit sender = net.nodes[(move - 1) % 4]
    sender.move(move % 4, [object])
    sender.release(object)
    net.settle()
    object = (net.nodes[move % 4].next_mail() else panic("it has arrived")).handles[0]
    if has_rounds and move % 10 == 0 {
      expect net.try_collect() is some(done)
        and done.freed == 0
        and done.kept == 1
        and done.messages() <= 40
    }
  }

  net.nodes
}

test "an object that moves 10,000 times needs no more memory than for 1,000" {
  set_time_limit(120s)
  has_rounds = each(true, false)
  (fewer, more) = (pass_around(1000, has_rounds), pass_around(10_000, has_rounds))
  expect more.map(footprint) == fewer.map(footprint)
  expect more.all(node => node.directory.size() == 1 and node.arena.guests.size <= 1)
}

// Returns two nodes, with an object from node 0 that has moved to node 1, and node 0's handle.
fn network_with_guest() -> (Network<Text>, Handle) {
  var net = Network<Text>.new(2, :newest_first)
  object = net.nodes[0].create("guest")
  net.nodes[0].move(1, [object])
  net.settle()
  net.nodes[1].release((net.nodes[1].next_mail() else panic("it has arrived")).handles[0])
  (net, object)
}

test "a round keeps a guest that only its home refers to, and then frees it once" {
  var (net, object) = network_with_guest()
  expect net.try_collect() is some(first)
    and first.freed == 0
    and first.kept == 1
    and first.batches == 2

  net.nodes[0].release(object)
  expect net.try_collect() is some(second) and second.freed == 1 and second.kept == 0
  expect net.nodes[0].arena.has(0)
  expect net.collect().freed == 0 and not net.nodes[0].arena.has(0)
}

test "no message makes a node panic once objects have moved" (id: Bool, contents: List<Content>) {
  round: Size = each(0, 1)
  var (net, object) = network_with_guest()
  net.nodes[0].send_to_object(object)
  net.nodes[0].begin_round()
  for content in contents {
    net.nodes[Int(id)].receive(wire.encode(Message { round, content })) catch _ {}
    net.nodes[Int(id)].work(10)
  }
}

fn errand_of(errand: wire.Errand) -> List<u8> {
  first_round_packet(:mail(Letter { from: 0, references: [], body: [], errand }))
}

test "a move, mail to an object or news of one that makes no sense is refused" {
  var (net, _) = network_with_guest()
  var node = copy net.nodes[1]
  value = codec_for<Text>().encode("")
  good = Traveler { address: Address { node: 0, slot: 1 }, moves: 1, value, fields: [nowhere] }
  stray = each(Address { node: 2, slot: 0 }, Address { node: 1, slot: 0 })
  expect node.receive(errand_of(:move([
    Traveler { ..good, address: stray },
  ]))) fails :unknown_address
  expect node.receive(errand_of(:move([
    Traveler { ..good, fields: [stray] },
  ]))) fails :unknown_address
  expect node.receive(errand_of(:move([Traveler { ..good, value: [0xff] }]))) fails :malformed
  expect node.receive(errand_of(:move([Traveler { ..good, moves: 1 << 56 }]))) fails :unexpected
  expect node.receive(errand_of(:move([good, good]))) fails :unexpected
  expect node.receive(errand_of(:to_object(0))) fails :unknown_address
  expect node.receive(errand_of(:announce([Arrival { slot: 0, moves: 1 }]))) fails :unknown_address
  expect node == net.nodes[1]
  expect node.receive(errand_of(:move([good]))) succeeds
}

test "a packet that brings a freed object home during a round can't make a count negative" {
  var (net, object) = network_with_guest()
  value = codec_for<Text>().encode("")
  ghost = Traveler { address: net.nodes[0].address(object), moves: 2, value, fields: [] }
  net.nodes[0].release(object)
  expect net.collect().freed == 1

  // This is the round that would give up its address.
  net.nodes[0].begin_round()
  letter = Letter { from: 1, references: [], body: [], errand: :move([ghost]) }
  net.nodes[0].receive(wire.encode(Message { round: 2, content: :mail(letter) }))
  net.settle()
  expect net.nodes[0].report() is some(done) and done.freed == 0 and done.kept == 0
}

fn notes_of(topic: note.Topic, from: u32, slot: u32) -> List<u8> {
  first_round_packet(:notes(Notes { topic, from, slots: [slot] }))
}

test "notes that are repeated, or name the wrong object, are refused and change nothing" {
  var (net, _) = network_with_guest()
  _ = net.nodes[0].create("at home")
  _ = net.nodes[1].create("at home")
  net.nodes[0].begin_round()
  net.nodes[0].receive(notes_of(:hosted, 1, 0))
  before = copy net.nodes
  expect net.nodes[0].receive(notes_of(:hosted, 1, each(0, 1))) fails :unexpected
  expect net.nodes[1].receive(notes_of(:hosted, 0, 1)) fails :unexpected
  expect net.nodes[0].receive(notes_of(:hosted, 1, 2)) fails :unknown_address
  expect net.nodes[1].receive(notes_of(:in_use, 0, 1)) fails :unknown_address
  expect net.nodes[1].receive(notes_of(:in_use, each(1, 2), 1)) fails :unknown_address
  expect net.nodes == before
}

type Errand = mail | mail_to_object | move | field_of_move

test "a native is logged for good once mail takes it to another node, or else until that arrives" {
  var (net, guest) = network_with_guest()
  (object, holder) = (net.nodes[0].create("object"), net.nodes[0].create("holder", field_count: 1))
  net.nodes[0].store(holder, 0, object)
  slot = net.nodes[0].address(object).slot
  expect not net.nodes[0].mail_log.has(slot)

  to = each(0, 1)
  errand = each(Errand.all)
  match errand {
    :mail => net.nodes[0].send(to, [object, object])
    :mail_to_object => net.nodes[0].send_to_object(if to == 0 { holder } else { guest }, [object])
    :move => net.nodes[0].move(to, [object])
    :field_of_move => net.nodes[0].move(to, [holder])
  }

  expect net.nodes[0].mail_log.has(slot) == (to == 1 or errand != :field_of_move)
  net.settle()
  expect net.nodes[0].mail_log.has(slot) == (to == 1)
}

test "a new object isn't logged, though the last one in its slot was" {
  var (net, guest) = network_with_guest()
  net.nodes[0].release(guest)
  for _ in 0..2 { _ = net.collect() }
  fresh = net.nodes[0].create("fresh")
  expect net.nodes[0].address(fresh).slot == 0 and not net.nodes[0].mail_log.has(0)
}

test "no node can be the host of an object that was never sent anywhere" {
  var net = Network<Text>.new(2, :newest_first)
  net.nodes[0].begin_round()
  _ = net.nodes[0].create("new")
  expect net.nodes[0].receive(notes_of(:hosted, 1, 0)) fails :unexpected
}

test "a million scratch objects need no more memory than a thousand, in any phase of a round" {
  set_time_limit(120s)
  var node = Node<Text>.new(0, 1)
  _ = node.create("kept", field_count: 4)
  slices = each(0, 1, 2, 3, 7)
  if slices > 0 { node.begin_round() }
  for _ in 1..slices { node.work(1) }
  expect node.phase
    == if slices == 0 { Phase.idle } else if slices < 7 { :marking } else { :sweeping }

  marker = copy node.marker
  for made in 1..=1_000_000 {
    scratch = node.create("scratch", field_count: 4)
    expect node.object_count() == 2 and node.discard(scratch)
    if made % 1000 == 0 {
      expect footprint(node) == (2, 8, 2) and node.marker == marker
    }
  }
}
