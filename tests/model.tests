// Runs nodes beside a plain graph, under a network that delivers in any order, and checks the rules
// of NOTES.md after every step. The graph knows nothing of colors, snapshots or tokens.

import random { Rng }
import ../core/address { Address }
import ../core/handles { Handle }
import ../core/node { Node, Packet, Phase }
import ../core/report { Report }
import ../core/wire
import ./network { codec_for }

// An object's name is its position in `World.objects`, and is also its value in the real node.
// `place` is the node where it lives, or none while it's on its way.
data Object { address: Address, place: Size?, fields: List<Int?> }
data Held { handle: Handle, name: Int }

// Mail that has been sent, and the objects that it refers to. Its body is its number.
data Post { from: Size, to: Destination, names: List<Int>, is_move: Bool = false }
type Destination = node(Size) | first_object

type Action =
  | create
  | duplicate
  | release
  | load
  | store
  | detach
  | send
  | deliver
  | read_mail
  | work
  | begin
  | move
  | send_to_object
  | discard

// The most that a world has of each thing. Races turn up soonest in a small one. A crowded one
// fills several words of a node's bit sets, and has objects whose room is rounded up.
table Scale | nodes: Size | fields: Size | batch_size: Size | budget: Size | growth: Size {
  small     | 5           | 2            | 3                | 6            | 15
  wide      | 48          | 4            | 8                | 20           | 100
  crowded   | 3           | 40           | 20               | 100          | 120
}

type World {
  rng: Rng,
  scale: Scale,
  actions: List<Action>,
  nodes: List<Node<Int>>,
  batch_size: Size,
  objects: List<Object> = [],
  held: List<List<Held>>,
  flights: List<Packet> = [],
  post_count: Int = 0,
  undelivered: Map<Int, Post> = Map(),
  // For each node, the mail that has arrived and hasn't been read.
  unread: List<List<Post>>,
  // The chance that mail is read as soon as it arrives.
  eagerness: F64,
  // The names of the objects that were on a node or on their way after the last step.
  existing: Set<Int> = Set(),
  // The addresses that have been in a packet between two nodes, since their objects were made.
  crossed: Set<Address> = Set(),
  // The phase that its node was in, for each object that a discard has freed.
  discarded_in: List<Phase> = [],
  // The rest describes the latest round.
  round: Size = 0,
  is_open: Bool = false,
  has_sweep_begun: Bool = false,
  existing_at_start: Set<Int> = Set(),
  garbage: Set<Int> = Set(),
  made_count: Size = 0,
  has_any_traveled: Bool = false,
  sent_references: Set<(Size, Address)> = Set(),
  observed: Report = Report {},
}

fn World.new(seed: Int, scale: Scale, has_moves: Bool, has_discards: Bool) -> World {
  var rng = random.new(seed)
  count = rng.between(1, scale.nodes)
  batch_size = rng.between(1, scale.batch_size)
  nodes = List.filled_by(count, id => Node<Int>.new(id, count, batch_size, codec_for<Int>()))
  eagerness = if rng.chance(0.5) { 1.0 } else { rng.float() }
  held = List.filled(count, List<Held>())
  unread = List.filled(count, List<Post>())
  actions = Action.all.filter(action => {
    (has_moves or action is not :move | :send_to_object) and (has_discards or action != :discard)
  })

  World { rng, scale, actions, nodes, batch_size, held, unread, eagerness }
}

fn World.reachable(self) -> Set<Int> {
  var found = Set<Int>(), pending = @undelivered.values().flat_map(post => post.names)
  for list in @held { pending.append(list.map(held => held.name)) }
  for inbox in @unread {
    for post in inbox { pending.extend(post.names) }
  }

  while pending.pop() is some(name) {
    if found.add(name) {
      pending.append(@objects[name].fields.filter_map(field => field))
    }
  }

  found
}

fn World.step(edit self, action: Action) {
  id = @rng.below(@nodes.size)
  match action {
    :create => @create(id)
    :duplicate => @duplicate(id)
    :release => @release(id)
    :load => @load(id)
    :store => @store(id)
    :detach => @detach(id)
    :send => @send(id)
    :deliver => @deliver()
    :read_mail => @read_mail(id)
    :work => @work(@pick_worker())
    :begin => @begin()
    :move => @move(id)
    :send_to_object => @send_to_object(id)
    :discard => @discard(id)
  }

  @check_objects()
  @check_sweep()
  if @is_open and @nodes[0].report() is some(report) { @check_end(report) }
}

// The new object takes over some of the node's handles. That builds long paths with one way in,
// which are the easiest to lose.
fn World.create(edit self, id: Size) {
  name = @objects.size
  field_count = if @rng.chance(0.05) { 0 } else { @rng.between(1, @scale.fields) }
  object = Held { handle: @nodes[id].create(name, field_count), name }
  address = @nodes[id].address(object.handle)
  expect address.node == id
  expect not @existing.any(other => @objects[other].address == address)
  @crossed.swap_remove(address)
  @made_count += 1
  @objects.push(Object { address, place: id, fields: List.filled(field_count, none) })
  for field in 0..field_count {
    target = @give_up(id) else break
    @set_field(id, object, field, target)
    @nodes[id].release(target.handle)
  }

  @held[id].push(object)
}

// Takes a new handle, which has to refer to the object that the graph says it does.
fn World.hold(edit self, id: Size, handle: Handle, name: Int) {
  expect @nodes[id].address(handle) == @objects[name].address
  @held[id].push(Held { handle, name })
}

// Half of the time the original is released, so that the root moves, perhaps behind the marking.
fn World.duplicate(edit self, id: Size) {
  original = @give_up(id) else return
  second = @nodes[id].duplicate(original.handle)
  @hold(id, second, original.name)
  if @rng.chance(0.5) { @nodes[id].release(original.handle) } else { @held[id].push(original) }
}

// Picks one of a node's handles, which the caller has to release.
fn World.give_up(edit self, id: Size) -> Held? {
  if @held[id].is_empty() { none } else { @held[id].swap_remove(@rng.below(@held[id].size)) }
}

fn World.release(edit self, id: Size) {
  if @give_up(id) is some(held) { @nodes[id].release(held.handle) }
}

// It often takes what's in the fields first, so that marking loses its way to those.
fn World.discard(edit self, id: Size) {
  held = @give_up(id) else return
  object = copy @objects[held.name]
  for field in 0..object.fields.size {
    if object.place == id and @rng.chance(0.5) { @hold_field(id, held, field) }
  }

  was_freed = @nodes[id].discard(held.handle)
  expect not @nodes[id].holds(held.handle) and @nodes[id].take_packets().is_empty()

  may_free = object.address.node == id and object.place == id and not @reachable().has(held.name)
  is_linked = @existing.any(other => {
    @objects[other].fields.has(held.name)
      and other != held.name
      and not (@nodes[id].phase == :sweeping and @garbage.has(other))
  })

  if may_free and not is_linked and not @crossed.has(object.address) { expect was_freed }
  if not was_freed { return }
  expect may_free and @existing.swap_remove(held.name)
  @nodes[id].each_value(name => { expect name != held.name })
  @discarded_in.push(@nodes[id].phase)
}

// Picks a field of an object that the node holds, and that lives there.
fn World.pick_field(edit self, id: Size) -> (Held, Size)? {
  local = @held[id].filter(held => {
    @objects[held.name].place == id and not @objects[held.name].fields.is_empty()
  })

  object = try @rng.choice(local)
  expect @nodes[id].value(object.handle) == object.name
  expect @nodes[id].field_count(object.handle) == @objects[object.name].fields.size
  (object, @rng.below(@objects[object.name].fields.size))
}

fn World.hold_field(edit self, id: Size, object: Held, field: Size) {
  loaded = @nodes[id].load(object.handle, field)
  expected = @objects[object.name].fields[field]
  expect (loaded is none) == (expected is none)
  if loaded is some(handle) and expected is some(name) { @hold(id, handle, name) }
}

fn World.set_field(edit self, id: Size, object: Held, field: Size, target: Held?) {
  @nodes[id].store(object.handle, field, target?.handle)
  @objects[object.name].fields[field] = target?.name
}

fn World.load(edit self, id: Size) {
  (object, field) = @pick_field(id) else return
  @hold_field(id, object, field)
}

fn World.store(edit self, id: Size) {
  (object, field) = @pick_field(id) else return
  @set_field(id, object, field, @rng.choice(@held[id]))
}

// Moves a reference out of a field and into a handle, perhaps just ahead of the marking.
fn World.detach(edit self, id: Size) {
  (object, field) = @pick_field(id) else return
  @hold_field(id, object, field)
  @set_field(id, object, field, none)
}

fn World.send(edit self, id: Size) {
  chosen = @rng.sample(@held[id], @rng.between(1, 2))
  to = @rng.below(@nodes.size)
  @nodes[id].send(to, chosen.map(held => held.handle), "{@post_count}")
  @post(Post { from: id, to: :node(to), names: chosen.map(held => held.name) }, chosen)
}

fn World.send_to_object(edit self, id: Size) {
  chosen = @rng.sample(@held[id], @rng.between(1, 2))
  if chosen.is_empty() { return }
  handles = chosen.map(held => held.handle)
  @nodes[id].send_to_object(handles[0], handles[1..], "{@post_count}")
  @post(Post { from: id, to: :first_object, names: chosen.map(held => held.name) }, chosen)
}

// Two handles may be to the same object, and the receiver may be the sender.
fn World.move(edit self, id: Size) {
  local = @held[id].filter(held => @objects[held.name].place == id)
  chosen = @rng.sample(local, @rng.between(1, 4))
  to = @rng.below(@nodes.size)
  @nodes[id].move(to, chosen.map(held => held.handle), "{@post_count}")
  names = chosen.map(held => held.name)
  if to != id {
    for name in names { @objects[name].place = none }
  }

  @post(Post { from: id, to: :node(to), names, is_move: to != id }, chosen)
}

// The sender usually lets go of what it sends.
fn World.post(edit self, take post: Post, chosen: [Held]) {
  id = post.from
  [packet] = @nodes[id].take_packets() else panic("sending makes one packet")
  @launch_mail(id, packet)
  @undelivered[@post_count] = post
  @post_count += 1
  if @rng.chance(0.2) { return }
  for held in chosen { @nodes[id].release(held.handle) }
  @held[id].retain(held => not chosen.has(held))
}

fn World.launch_mail(edit self, from: Size, packet: Packet) {
  :mail(letter) = wire.decode(packet.bytes).content else panic("it isn't mail")
  @flights.push(packet)
  if packet.to == from { return }
  @crossed.extend(letter.references)
  if letter.errand is :move(travelers) {
    for traveler in travelers { @crossed.extend(traveler.fields) }
  }
}

fn World.deliver(edit self) {
  if @flights.is_empty() { return }
  Packet { to, bytes } = @flights.swap_remove(@rng.below(@flights.size))
  @nodes[to].receive(bytes)
  replies = @nodes[to].take_packets()
  message = wire.decode(bytes)
  :mail(letter) = message.content else {
    expect replies.is_empty()
    return
  }

  for reply in replies { @launch_mail(to, reply) }
  if message.round < @nodes[to].round { @observed.mail_awaited += 1 }
  for body in if letter.errand is :plain { List.filled(1, letter.body) } else { @new_mail(to) } {
    @arrive(to, body.to_int() else panic("a body has changed"))
  }

  if @rng.chance(@eagerness) { @read_mail(to) }
}

// The bodies of the mail that has just arrived. It reads them from a copy, so that they stay
// unread.
fn World.new_mail(self, id: Size) -> List<List<u8>> {
  var twin = copy @nodes[id], bodies = List<List<u8>>()
  while twin.next_mail() is some(mail) { bodies.push(mail.body) }
  bodies.split_off(@unread[id].size)
}

fn World.arrive(edit self, id: Size, number: Int) {
  post = @undelivered.swap_remove(number) else panic("mail has arrived twice")
  match post.to {
    :node(to) => expect to == id
    :first_object => expect @objects[post.names[0]].place == id
  }

  if post.is_move {
    for name in post.names { @objects[name].place = id }
  }

  @unread[id].push(post)
}

fn World.read_mail(edit self, id: Size) {
  next = @nodes[id].next_mail()
  expect (next is none) == @unread[id].is_empty()
  mail = next else return
  Post { from, names, .. } = @unread[id].remove(0)
  expect mail.from == from and mail.handles.size == names.size
  for at, handle in mail.handles { @hold(id, handle, names[at]) }
}

// Among many nodes, one that's picked blindly would seldom have anything to do.
fn World.pick_worker(edit self) -> Size {
  busy = @nodes.filter_map(each => if each.has_work() { some(each.id) } else { none })
  if @scale == :wide and @rng.choice(busy) is some(id) { id } else { @rng.below(@nodes.size) }
}

fn World.work(edit self, id: Size) {
  was_sweeping = @nodes[id].phase == :sweeping
  budget = @rng.between(1, @scale.budget)
  object_count = @nodes[id].object_count()
  @nodes[id].work(budget)
  expect object_count - @nodes[id].object_count() <= budget
  if was_sweeping and @nodes[id].phase == :idle { @observed.kept += @nodes[id].object_count() }
  @observe_packets(id)
}

fn World.begin(edit self) {
  if @is_open { return }
  @round += 1
  @is_open = true
  @has_sweep_begun = false
  @existing_at_start = @existing
  @garbage = @existing.difference(@reachable())
  @made_count = 0
  @has_any_traveled = false
  @sent_references = Set()
  @observed = Report {}
  @nodes[0].begin_round()
  @observe_packets(0)
}

fn World.observe_packets(edit self, id: Size) {
  for packet in @nodes[id].take_packets() {
    @observed.bytes += packet.bytes.size
    match wire.decode(packet.bytes).content {
      :batch(slots) => @observe_batch(id, packet.to, slots)
      :notes(notes) =>
        @observe_batch(id, if notes.topic == :hosted { packet.to } else { id }, notes.slots)
      :token(_) => @observed.token_hops += 1
      :begin | :sweep | :swept(_) => @observed.control_messages += 1
      :mail(_) => panic("the collector sent mail")
    }

    @flights.push(packet)
  }
}

fn World.observe_batch(edit self, id: Size, home: Size, slots: [u32]) {
  expect not @has_sweep_begun and 1 <= slots.size <= @batch_size
  for slot in slots {
    expect @sent_references.add((id, Address { node: u32(home), slot }))
  }

  @observed.batches += 1
  @observed.references += slots.size
}

// Each object is in one place, where it should be, and nothing that can be reached has been freed.
fn World.check_objects(edit self) {
  var existing = Set<Int>()
  for id, each_node in @nodes {
    earlier = existing.size
    each_node.each_value(name => { expect existing.add(name) and @objects[name].place == id })
    expect each_node.object_count() == existing.size - earlier
    for held in @held[id] {
      expect each_node.is_local(held.handle) == (@objects[held.name].place == id)
    }
  }

  for _, post in @undelivered {
    if not post.is_move { continue }
    existing.extend(post.names)
    @has_any_traveled = true
  }

  expect existing.has_all(@reachable())

  freed = @existing.difference(existing).size
  expect freed == 0 or @has_sweep_begun
  @observed.freed += freed
  @existing = existing
}

// From the moment that any node starts to sweep, there's no marking left anywhere.
fn World.check_sweep(edit self) {
  if @nodes.any(each => each.round == @round and each.phase != :marking) { @has_sweep_begun = true }
  if not @has_sweep_begun { return }
  expect @nodes.all(each => each.round == @round)
  expect not @nodes.any(each => each.phase == :marking and each.has_work())
  for packet in @flights {
    message = wire.decode(packet.bytes)
    expect message.content is not :batch(_) | :notes(_)
    expect message.content is not :mail(_) or message.round == @round
  }
}

// The garbage has gone, the report is true, and the token hasn't wandered.
fn World.check_end(edit self, report: Report) {
  expect @nodes.all(each => each.phase == :idle)
  expect not @existing.has_any(@garbage)
  expect report == Report { ..@observed, kept: report.kept }
  @check_kept(report.kept)
  expect report.token_hops <= @nodes.size - 1 + report.batches + report.mail_awaited
  expect report.control_messages == 3 * (@nodes.size - 1)
  @is_open = false
}

// An object that existed throughout counts once, one that the round freed doesn't, and any other
// counts at most once. If nothing moved, each node counts what it had as its sweep ended.
fn World.check_kept(self, kept: Size) {
  expect kept >= @existing_at_start.intersection(@existing).size
  expect kept <= @existing_at_start.size + @made_count - @observed.freed
  if not @has_any_traveled { expect kept == @observed.kept }
}

// Builds paths that cross between the nodes many times.
fn World.grow(edit self) {
  for _ in 0..@rng.between(0, @scale.growth) {
    for action in [Action.create, :create, :send, :deliver] { @step(action) }
    if @actions.has(:move) and @rng.chance(0.5) {
      for action in [Action.load, :move, :deliver, :deliver] { @step(action) }
    }
  }
}

// The odds of each action change from one stretch to the next, so that there are times when the
// network stalls, or marking does, or the application drops nearly all that it holds.
fn World.run(edit self, stretches: Size, except: [Action] = []) {
  for _ in 0..stretches {
    var odds = @actions.map(action => if except.has(action) { 0.0 } else { @rng.float().powi(2) })
    odds[Int(Action.deliver)] *= 3.0
    odds[Int(Action.work)] *= 3.0
    for _ in 0..30 {
      @step(@actions[@rng.weighted(odds) else panic("the odds are all 0")])
    }
  }
}

fn World.finish_round(edit self) {
  for _ in 0..10_000 {
    if not @is_open { return }
    @step(:work)
    @step(:deliver)
  }

  panic("the round never ended")
}

fn check_world(
  seed: Int,
  scale: Scale,
  has_moves: Bool = false,
  has_discards: Bool = false,
) -> ignorable World {
  var world = World.new(seed, scale, has_moves, has_discards)

  // It takes two rounds for a moved object's address to be reused.
  for _ in 0..if has_moves { 4 } else { 2 } {
    world.grow()
    world.step(:begin)
    world.run(stretches: if scale == :small { 4 } else { 12 })
    world.finish_round()
  }

  // Once the application stops, one round leaves exactly what it can reach.
  world.step(:begin)
  world.finish_round()
  expect world.existing == world.reachable()

  // Once the network is quiet, all the mail has arrived.
  for _ in 0..10_000 {
    if not world.flights.is_empty() { world.step(:deliver) }
  }

  expect world.flights.is_empty() and world.undelivered.is_empty()
  world
}

test "the rules hold whatever the application and the network do" (seed: u32) {
  set_time_limit(120s)
  for variant in 0..20 { check_world(20 * Int(seed) + variant, :small) }
}

// Some races take hundreds of worlds to turn up, which is more than a quick run generates.
test "the rules hold in two thousand worlds" {
  set_time_limit(120s)
  for seed in 0..2000 { check_world(-seed, :small) }
}

test "the rules hold on dozens of nodes" {
  set_time_limit(120s)
  worlds = List.filled_by(30, seed => check_world(seed, :wide))
  expect worlds.count(world => world.nodes.size >= 24) >= 10
}

test "the rules hold on nodes with many objects, of up to 40 fields" {
  set_time_limit(120s)
  worlds = List.filled_by(30, seed => check_world(seed, :crowded))
  expect worlds.count(world => world.objects.any(object => object.address.slot >= 64)) >= 10
}

test "the rules hold whatever the application moves" (seed: u32) {
  set_time_limit(120s)
  for variant in 0..5 {
    check_world(5 * Int(seed) + variant, :small, has_moves: true)
  }
}

test "the rules hold in a thousand worlds whose objects move" {
  set_time_limit(120s)
  for seed in 0..1000 { check_world(-seed, :small, has_moves: true) }
}

test "the rules hold when objects move among dozens of nodes, or have up to 40 fields" {
  set_time_limit(120s)
  scale = each(Scale.wide, Scale.crowded)
  worlds = List.filled_by(8, seed => check_world(seed, scale, has_moves: true))
  guests = worlds.sum(world => world.objects.count(object => object.place != object.address.node))
  expect guests >= 200
}

// The rules then leave just one right answer for `kept`.
test "the rules hold in rounds that move objects, and make and discard none" (seed: u32) {
  set_time_limit(120s)
  var world = World.new(seed, :small, has_moves: true, has_discards: false)
  for _ in 0..4 {
    world.grow()
    world.step(:begin)
    world.run(stretches: 12, except: [:create])
    world.finish_round()
  }
}

test "the rules hold whatever the application discards" (seed: u32, has_moves: Bool) {
  set_time_limit(120s)
  for variant in 0..5 {
    check_world(5 * Int(seed) + variant, :small, has_moves, has_discards: true)
  }
}

test "the rules hold at each scale when objects are discarded, in every phase of a round" {
  set_time_limit(120s)
  scale = each(Scale.all)
  var phases = List<Phase>()
  for seed in 0..if scale == :small { 1500 } else { 12 } {
    world = check_world(-seed, scale, has_moves: seed % 2 == 0, has_discards: true)
    phases.extend(world.discarded_in)
  }

  expect phases.size >= 50
  if scale == :small {
    for phase in Phase.all { expect phases.count(each => each == phase) >= 50 }
  }
}
