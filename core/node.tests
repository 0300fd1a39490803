import random

test "a field gives back what was stored in it" {
  var node = Node<Text>.new(0, 1)
  cell = node.create("cell", field_count: 2)
  vertex = node.create("vertex")
  node.store(cell, 1, vertex)
  expect node.field_count(cell) == 2 and node.load(cell, 0) is none

  loaded = node.load(cell, 1) else panic("it was just stored")
  node.value(loaded).add(" 7")
  expect loaded != vertex and node.value(vertex) == "vertex 7"

  node.store(cell, 1, none)
  expect node.load(cell, 1) is none
}

test "a handle is no good once it's released, or on another node" {
  var node = Node<Int>.new(0, 2), other = Node<Int>.new(1, 2)
  first = node.create(1)
  _ = other.create(2)
  expect node.holds(first) and not other.holds(first)

  second = node.duplicate(first)
  node.release(first)
  third = node.create(3)  // This reuses the first handle's entry.
  expect not node.holds(first) and node.value(second) == 1 and node.value(third) == 3
}

test "mail carries references to another node" {
  var sender = Node<Int>.new(1, 2), receiver = Node<Int>.new(0, 2)
  object = sender.create(1)
  sender.send(0, [object], "hello")
  [packet] = sender.take_packets() else panic("one packet was sent")
  expect packet.to == 0 and sender.take_packets().is_empty()

  receiver.receive(packet.bytes)
  mail = receiver.next_mail() else panic("it has arrived")
  expect mail.from == 1 and mail.body == "hello".bytes and receiver.next_mail() is none
  expect receiver.address(mail.handles[0]) == sender.address(object)
  expect sender.is_local(object) and not receiver.is_local(mail.handles[0])
}

fn mail_of(from: u32, references: List<Address>) -> Content {
  :mail(Letter { from, references, body: [] })
}

test "mail that names something unknown is refused" {
  var node = Node<Int>.new(0, 2)
  content = each(
    mail_of(2, []),
    mail_of(1, [Address { node: 2, slot: 0 }]),
    mail_of(1, [Address { node: 0, slot: 0 }]),
  )

  expect node.receive(wire.encode(Message { round: 0, content })) fails :unknown_address
  expect node.receive([9]) fails :malformed
  expect node.next_mail() is none
}

test "a batch or a token that names something unknown is refused, and changes nothing" {
  // Slot 0 holds an object, slot 1 did until it was freed, and there has never been a slot 2.
  var rig = Rig.new(2)
  _ = rig.nodes[1].create("kept")
  rig.nodes[1].release(rig.nodes[1].create("freed"))
  expect rig.collect()?.freed == 1
  if each(false, true) {
    rig.nodes[1].receive(wire.encode(Message { round: 2, content: :begin }))
  }

  before = rig.nodes[1]
  content = each(
    Content.batch([1]),
    Content.batch([2]),
    Content.batch([0, 0xffff_ffff]),
    Content.token(Token.new(1)),
    Content.token(Token.new(3)),
    mail_of(0, [Address { node: 1, slot: 0 }, Address { node: 1, slot: 1 }]),
  )

  var node = copy before
  expect node.receive(wire.encode(Message { round: 2, content })) fails :unknown_address
  expect node == before
  expect node.receive(wire.encode(Message { round: 2, content: :batch([0]) })) succeeds
}

// Nodes, and the packets between them, which a test delivers as it likes.
type Rig { nodes: List<Node<Text>>, in_flight: List<Packet> = [] }

fn Rig.new(node_count: NodeCount, batch_size: BatchSize = default_batch_size) -> Rig {
  Rig { nodes: List.filled_by(node_count, id => Node<Text>.new(id, node_count, batch_size)) }
}

// Sends mail, and returns its packet, which the rig won't deliver by itself.
fn Rig.delayed_mail(edit self, from: Size, to: Size, handle: Handle) -> Packet {
  @nodes[from].send(to, [handle])
  @nodes[from].outgoing.pop() else panic("it was just sent")
}

fn Rig.deliver_mail(edit self, packet: Packet) -> Handle {
  @nodes[packet.to].receive(packet.bytes)
  (@nodes[packet.to].next_mail() else panic("the packet was mail")).handles[0]
}

// Points a field of an object on one node to an object on another.
fn Rig.link(edit self, node: Size, object: Handle, field: Size, other: Size, target: Handle) {
  received = @deliver_mail(@delayed_mail(other, node, target))
  @nodes[node].store(object, field, received)
  @nodes[node].release(received)
}

// Works and delivers packets, newest first, until nothing more can happen.
fn Rig.settle(edit self) {
  loop {
    for edit node in @nodes {
      while node.has_work() { node.work(10) }
      @in_flight.append(node.take_packets())
    }

    packet = @in_flight.pop() else return
    @nodes[packet.to].receive(packet.bytes)
  }
}

fn Rig.collect(edit self) -> Report? {
  @nodes[0].begin_round()
  @settle()
  @nodes[0].report()
}

test "a ring of objects across the nodes lasts as long as something holds it" {
  count = each(1, 2, 5)
  var rig = Rig.new(count), ring = List<Handle>()
  for edit node in rig.nodes { ring.push(node.create("patch", field_count: 1)) }
  for id in 0..count {
    rig.link(id, ring[id], 0, (id + 1) % count, ring[(id + 1) % count])
  }

  for id in 1..count { rig.nodes[id].release(ring[id]) }
  expect rig.nodes[0].report() is none
  expect rig.collect() is some(first) and first.freed == 0 and first.kept == count

  rig.nodes[0].release(ring[0])
  expect rig.collect() is some(second) and second.freed == count and second.kept == 0
}

test "an object that only a message in transit refers to survives, and nobody sweeps meanwhile" {
  var rig = Rig.new(3)
  object = rig.nodes[1].create("in transit")
  rig.nodes[2].release(rig.nodes[2].create("garbage"))
  packet = rig.delayed_mail(1, each(0..3), object)
  rig.nodes[1].release(object)
  expect rig.collect() is none
  expect rig.nodes.all(node => node.phase == :marking)

  _ = rig.deliver_mail(packet)
  rig.settle()
  expect rig.nodes[0].report() is some(done) and done.freed == 1 and done.mail_awaited == 1
  expect rig.nodes[1].object_count() == 1
}

test "mail that arrives after the token has left brings it back once" {
  is_slow = each(false, true)
  var rig = Rig.new(2)
  rig.nodes[1].send(0, [])
  [packet] = rig.nodes[1].take_packets() else panic("one packet was sent")
  rig.nodes[0].begin_round()
  if is_slow { rig.settle() }
  rig.nodes[0].receive(packet.bytes)
  rig.settle()
  expect rig.nodes[0].report()?.token_hops == 1 + Int(is_slow)
}

test "mail that's sent during a round doesn't hold it up, and is waited for by the next" {
  var rig = Rig.new(2)
  object = rig.nodes[0].create("in transit")
  rig.nodes[0].begin_round()
  packet = rig.delayed_mail(0, 1, object)
  rig.nodes[0].release(object)
  rig.settle()
  expect rig.nodes[0].report()?.kept == 1 and rig.collect() is none

  _ = rig.deliver_mail(packet)
  rig.settle()
  expect rig.nodes[0].report()?.kept == 1
}

test "a field that's emptied behind the token's back is still followed" {
  var rig = Rig.new(3, batch_size: 1)
  holder = rig.nodes[1].create("holder", field_count: 1)
  hidden = rig.nodes[0].create("hidden")
  has_middle = each(false, true)
  if has_middle {
    middle = rig.nodes[1].create("middle", field_count: 1)
    rig.nodes[1].store(holder, 0, middle)
    rig.link(1, middle, 0, 0, hidden)
    rig.nodes[1].release(middle)
  } else {
    rig.link(1, holder, 0, 0, hidden)
  }

  root = rig.deliver_mail(rig.delayed_mail(1, 2, holder))
  slow = rig.delayed_mail(2, 2, root)
  rig.nodes[0].release(hidden)
  rig.nodes[1].release(holder)

  // Node 2 joins the round, and its batch for the holder waits until the token is about to leave.
  rig.nodes[2].batch_size = 10
  expect rig.collect() is none and rig.nodes[2].token is not none

  // So node 1 can be sent the holder while that's still white, and empty its field.
  white = rig.deliver_mail(rig.delayed_mail(2, 1, root))
  _ = rig.nodes[1].load(white, 0)
  rig.nodes[1].store(white, 0, none)

  // That leaves work on node 1, which mustn't send anything while the token is unaware of it.
  rig.nodes[1].work(10)
  expect not rig.nodes[1].marker.is_finished() and rig.nodes[1].take_packets().is_empty()

  _ = rig.deliver_mail(slow)
  rig.settle()
  expect rig.nodes[0].report() is some(done)
    and done.freed == 0
    and done.kept == 2 + Int(has_middle)
}

test "a packet that doesn't fit the round is refused, and changes nothing" {
  var rig = Rig.new(2)
  rig.nodes[0].begin_round()
  before = rig.nodes[0]
  message = each(
    Message { round: 2, content: :begin },
    Message { round: 2, content: mail_of(1, []) },
    Message { round: 0, content: :batch([]) },
    Message { round: 1, content: :token(Token.new(2)) },
    Message { round: 1, content: :sweep },
    Message { round: 0, content: :swept(Report {}) },
  )

  var node = copy before
  expect node.receive(wire.encode(message)) fails :unexpected
  expect node == before
}

test "a round's packets are refused once it has ended" {
  var rig = Rig.new(2)
  expect rig.collect() is not none
  before = rig.nodes[each(0, 1)]
  message = each(
    Message { round: 0, content: mail_of(1, []) },
    Message { round: 1, content: :batch([]) },
    Message { round: 1, content: :token(Token.new(2)) },
    Message { round: 1, content: :sweep },
    Message { round: 1, content: :swept(Report {}) },
    Message { round: 2, content: :sweep },
    Message { round: 3, content: :begin },
  )

  var node = copy before
  expect node.receive(wire.encode(message)) fails :unexpected
  expect node == before
}

test "no message makes a node panic, as it arrives or in the work that follows" (
  id: Bool,
  round: u8,
  contents: List<Content>,
) {
  var rig = Rig.new(2)
  _ = rig.nodes[Int(id)].create("target")
  rig.nodes[0].begin_round()
  for content in contents {
    rig.nodes[Int(id)].receive(wire.encode(Message { round: round % 3, content })) catch _ {}
    rig.nodes[Int(id)].work(10)
  }
}

fn first_round_packet(content: Content) -> List<u8> { wire.encode(Message { round: 1, content }) }

test "counts that could overflow are refused" {
  var rig = Rig.new(3)
  rig.nodes[0].begin_round()
  token = Token { due: [each(Int.min_value(), Int.max_value()), 1, 1] }
  expect rig.nodes[1].receive(first_round_packet(:token(token))) fails :unexpected

  share = Report { kept: 1 << 56 }
  expect rig.nodes[0].receive(first_round_packet(:swept(share))) fails :unexpected
}

// Works on a lone node until it leaves a phase, and returns how many calls that took.
fn slices_in(edit node: Node<Int>, phase: Phase, budget: Size) -> Int {
  var slices = 0
  while node.phase == phase {
    expect slices < 10_000
    node.work(budget)
    slices += 1
  }

  slices
}

type Shape = many_handles | long_list | wide_object

// Adds objects that stay in use, and returns how many handles, objects and fields they have.
fn add_shape(edit node: Node<Int>, shape: Shape) -> Int {
  match shape {
    :many_handles => {
      object = node.create(0)
      for _ in 1..300 { _ = node.duplicate(object) }
      300 + 1
    }
    :long_list => {
      var head = node.create(0, field_count: 1)
      for name in 1..300 {
        next = replace(edit head, node.create(name, field_count: 1))
        node.store(head, 0, next)
        node.release(next)
      }

      // A released handle leaves an entry, which is looked at too.
      2 + 300 + 300
    }
    :wide_object => {
      _ = node.create(0, field_count: 300)
      1 + 1 + 300
    }
  }
}

test "a slice of marking looks at as many handles, objects and fields as its budget" {
  budget = each(1, 7, 100)
  var node = Node<Int>.new(0, 1)
  cost = add_shape(edit node, each(Shape.all))
  node.begin_round()
  expect slices_in(edit node, :marking, budget) == cost.ceil_div(budget)
}

// The node makes some objects, works for a while, and then releases a share of its handles.
data Wave { made: Int, slices: u8, released: u8, is_scattered: Bool } where 0 <= made <= 5000
type Waves = List<Wave> where it.size <= 5

test "however handles come and go, a later round only pays for those that are left" (
  seed: u32,
  waves: Waves,
) {
  set_time_limit(120s)
  var node = Node<Int>.new(0, 1), rng = random.new(seed)
  var held = List<(Handle, Int)>(), released = List<Handle>()
  for wave in waves {
    for _ in 0..wave.made {
      name = held.size + released.size
      held.push((node.create(name), name))
    }

    if not node.is_collecting() { node.begin_round() }
    for _ in 0..wave.slices { node.work(rng.between(1, 100)) }
    if wave.is_scattered { rng.shuffle(edit held) } else if rng.chance(0.5) { held.reverse() }
    for (handle, _) in held.split_off(held.size - held.size * wave.released / 255) {
      node.release(handle)
      released.push(handle)
    }
  }

  while node.is_collecting() { node.work(100) }
  node.begin_round()
  while node.is_collecting() { node.work(100) }

  // Each handle costs 1, and so does its object.
  budget = each(7, 100)
  node.begin_round()
  expect slices_in(edit node, :marking, budget) == max((2 * held.size).ceil_div(budget), 1)
  expect node.object_count() == held.size
  for (handle, name) in held { expect node.value(handle) == name }
  expect not released.any(handle => node.holds(handle))
}

test "a slice of sweeping spends its budget on the objects that it frees, and on each 64 slots" {
  budget = each(1, 7, 100)
  garbage = each(0, 640)
  var node = Node<Int>.new(0, 1)
  for name in 0..640 {
    object = node.create(name)
    if name < garbage { node.release(object) }
  }

  node.begin_round()
  _ = slices_in(edit node, :marking, budget)
  expect node.object_count() == 640
  expect slices_in(edit node, :sweeping, budget) == (garbage + 10).ceil_div(budget)
  expect node.report()?.freed == garbage
}

test "a full batch leaves without waiting for the token, and the rest goes with it" {
  var rig = Rig.new(2, batch_size: 4)
  table = rig.nodes[1].create("table", field_count: 10)
  for field in 0..10 { rig.link(1, table, field, 0, rig.nodes[0].create("cell")) }
  rig.nodes[0].begin_round()
  for packet in rig.nodes[0].take_packets() { rig.nodes[1].receive(packet.bytes) }
  rig.nodes[1].work(100)
  expect rig.nodes[1].outgoing.size == 2 and rig.nodes[1].marker.waiting_for(0) == 2

  rig.settle()
  expect rig.nodes[0].report() is some(done) and done.batches == 3 and done.references == 10
}

// The slots, fields and handles that a node has room for.
fn footprint(node: Node<Text>) -> (Int, Int, Int) {
  (node.arena.spans.size, node.arena.fields.size, node.handles.entry_count())
}

test "a mesh that's refined again and again needs no more memory" {
  var rig = Rig.new(2), footprints = Set<List<(Int, Int, Int)>>()
  for _ in 0..5 {
    for field_count in 1..=20 {
      cells = List.filled_by(2, id => rig.nodes[id].create("cell", field_count))
      for id in 0..2 { rig.link(id, cells[id], 0, 1 - id, cells[1 - id]) }
      for id in 0..2 { rig.nodes[id].release(cells[id]) }
    }

    expect rig.collect()?.freed == 40
    footprints.add(rig.nodes.map(footprint))
  }

  expect footprints.size == 1
}

fn encode_text(text: Text) -> List<u8> { copy text.bytes }

fn decode_text(bytes: [u8]) -> Text? { Text(try bytes.utf8()) }

fn Rig.with_codec(node_count: NodeCount) -> Rig {
  codec = Codec<Text> { encode: encode_text, decode: decode_text }
  Rig { nodes: List.filled_by(node_count, id => Node<Text>.new(id, node_count, codec: codec)) }
}

// Passes an object round four nodes, and returns them as they are afterward.
fn pass_around(moves: Size, has_rounds: Bool) -> List<Node<Text>> {
  var rig = Rig.with_codec(4), object = rig.nodes[0].create("token", field_count: 2)
  for move in 1..=moves {
    edit sender = rig.nodes[(move - 1) % 4]
    sender.move(move % 4, [object])
    sender.release(object)
    rig.settle()
    object = (rig.nodes[move % 4].next_mail() else panic("it has arrived")).handles[0]
    if has_rounds and move % 10 == 0 {
      expect rig.collect() is some(done)
        and done.freed == 0
        and done.kept == 1
        and done.messages() <= 40
    }
  }

  rig.nodes
}

test "an object that moves 10,000 times needs no more memory than for 1,000" {
  set_time_limit(120s)
  has_rounds = each(true, false)
  (fewer, more) = (pass_around(1000, has_rounds), pass_around(10_000, has_rounds))
  expect more.map(footprint) == fewer.map(footprint)
  expect more.all(node => node.directory.size() == 1 and node.arena.guests.size <= 1)
}

// Returns two nodes, with an object from node 0 that has moved to node 1, and node 0's handle.
fn rig_with_guest() -> (Rig, Handle) {
  var rig = Rig.with_codec(2)
  object = rig.nodes[0].create("guest")
  rig.nodes[0].move(1, [object])
  rig.settle()
  rig.nodes[1].release((rig.nodes[1].next_mail() else panic("it has arrived")).handles[0])
  (rig, object)
}

test "a round keeps a guest that only its home refers to, and then frees it once" {
  var (rig, object) = rig_with_guest()
  expect rig.collect() is some(first)
    and first.freed == 0
    and first.kept == 1
    and first.batches == 2

  rig.nodes[0].release(object)
  expect rig.collect() is some(second) and second.freed == 1 and second.kept == 0
  expect rig.nodes[0].arena.has(0)
  expect rig.collect()?.freed == 0 and not rig.nodes[0].arena.has(0)
}

test "no message makes a node panic once objects have moved" (id: Bool, contents: List<Content>) {
  round: Size = each(0, 1)
  var (rig, object) = rig_with_guest()
  rig.nodes[0].send_to_object(object)
  rig.nodes[0].begin_round()
  for content in contents {
    rig.nodes[Int(id)].receive(wire.encode(Message { round, content })) catch _ {}
    rig.nodes[Int(id)].work(10)
  }
}

fn errand_of(errand: wire.Errand) -> List<u8> {
  first_round_packet(:mail(Letter { from: 0, references: [], body: [], errand }))
}

test "a move, mail to an object or news of one that makes no sense is refused" {
  var (rig, _) = rig_with_guest()
  var node = copy rig.nodes[1]
  good = Traveler { address: Address { node: 0, slot: 1 }, moves: 1, value: [], fields: [nowhere] }
  stray = each(Address { node: 2, slot: 0 }, Address { node: 1, slot: 0 })
  expect node.receive(errand_of(:move([
    Traveler { ..good, address: stray },
  ]))) fails :unknown_address
  expect node.receive(errand_of(:move([
    Traveler { ..good, fields: [stray] },
  ]))) fails :unknown_address
  expect node.receive(errand_of(:move([Traveler { ..good, value: [0xff] }]))) fails :malformed
  expect node.receive(errand_of(:move([Traveler { ..good, moves: 1 << 56 }]))) fails :unexpected
  expect node.receive(errand_of(:move([good, good]))) fails :unexpected
  expect node.receive(errand_of(:to_object(0))) fails :unknown_address
  expect node.receive(errand_of(:announce([Arrival { slot: 0, moves: 1 }]))) fails :unknown_address
  expect node == rig.nodes[1]
  expect node.receive(errand_of(:move([good]))) succeeds
}

test "a packet that brings a freed object home during a round can't make a count negative" {
  var (rig, object) = rig_with_guest()
  ghost = Traveler { address: rig.nodes[0].address(object), moves: 2, value: [], fields: [] }
  rig.nodes[0].release(object)
  expect rig.collect()?.freed == 1

  // This is the round that would give up its address.
  rig.nodes[0].begin_round()
  letter = Letter { from: 1, references: [], body: [], errand: :move([ghost]) }
  rig.nodes[0].receive(wire.encode(Message { round: 2, content: :mail(letter) }))
  rig.settle()
  expect rig.nodes[0].report() is some(done) and done.freed == 0 and done.kept == 0
}

fn notes_of(topic: note.Topic, from: u32, slot: u32) -> List<u8> {
  first_round_packet(:notes(Notes { topic, from, slots: [slot] }))
}

test "notes that are repeated, or name the wrong object, are refused and change nothing" {
  var (rig, _) = rig_with_guest()
  _ = rig.nodes[0].create("at home")
  _ = rig.nodes[1].create("at home")
  rig.nodes[0].begin_round()
  rig.nodes[0].receive(notes_of(:hosted, 1, 0))
  before = copy rig.nodes
  expect rig.nodes[0].receive(notes_of(:hosted, 1, each(0, 1))) fails :unexpected
  expect rig.nodes[1].receive(notes_of(:hosted, 0, 1)) fails :unexpected
  expect rig.nodes[0].receive(notes_of(:hosted, 1, 2)) fails :unknown_address
  expect rig.nodes[1].receive(notes_of(:in_use, 0, 1)) fails :unknown_address
  expect rig.nodes[1].receive(notes_of(:in_use, each(1, 2), 1)) fails :unknown_address
  expect rig.nodes == before
}

type Errand = mail | mail_to_object | move | field_of_move

test "a native is logged for good once mail takes it to another node, or else until that arrives" {
  var (rig, guest) = rig_with_guest()
  (object, holder) = (rig.nodes[0].create("object"), rig.nodes[0].create("holder", field_count: 1))
  rig.nodes[0].store(holder, 0, object)
  slot = rig.nodes[0].address(object).slot
  expect not rig.nodes[0].mail_log.has(slot)

  to = each(0, 1)
  errand = each(Errand.all)
  match errand {
    :mail => rig.nodes[0].send(to, [object, object])
    :mail_to_object => rig.nodes[0].send_to_object(if to == 0 { holder } else { guest }, [object])
    :move => rig.nodes[0].move(to, [object])
    :field_of_move => rig.nodes[0].move(to, [holder])
  }

  expect rig.nodes[0].mail_log.has(slot) == (to == 1 or errand != :field_of_move)
  rig.settle()
  expect rig.nodes[0].mail_log.has(slot) == (to == 1)
}

test "a new object isn't logged, though the last one in its slot was" {
  var (rig, guest) = rig_with_guest()
  rig.nodes[0].release(guest)
  for _ in 0..2 { _ = rig.collect() }
  fresh = rig.nodes[0].create("fresh")
  expect rig.nodes[0].address(fresh).slot == 0 and not rig.nodes[0].mail_log.has(0)
}

test "no node can be the host of an object that was never sent anywhere" {
  var rig = Rig.new(2)
  rig.nodes[0].begin_round()
  _ = rig.nodes[0].create("new")
  expect rig.nodes[0].receive(notes_of(:hosted, 1, 0)) fails :unexpected
}

test "a million scratch objects need no more memory than a thousand, in any phase of a round" {
  set_time_limit(120s)
  var node = Node<Text>.new(0, 1)
  _ = node.create("kept", field_count: 4)
  slices = each(0, 1, 2, 3, 7)
  if slices > 0 { node.begin_round() }
  for _ in 1..slices { node.work(1) }
  expect node.phase
    == if slices == 0 { Phase.idle } else if slices < 7 { :marking } else { :sweeping }

  marker = copy node.marker
  for made in 1..=1_000_000 {
    scratch = node.create("scratch", field_count: 4)
    expect node.object_count() == 2 and node.discard(scratch)
    if made % 1000 == 0 {
      expect footprint(node) == (2, 8, 2) and node.marker == marker
    }
  }
}
