// Runs nodes beside a plain graph, under a network that delivers in any order, and checks the rules
// of NOTES.md after every step. The graph knows nothing of colors, snapshots or tokens.

import random { Rng }
import ../core/address { Address }
import ../core/handles { Handle }
import ../core/node { Node, Packet }
import ../core/report { Report }
import ../core/wire

// An object's name is its position in `World.objects`, and is also its value in the real node.
data Object { address: Address, fields: List<Int?> }
data Held { handle: Handle, name: Int }

// `names` is the objects that the packet's mail refers to.
data Flight { packet: Packet, names: List<Int> }

type Action =
  | create
  | duplicate
  | release
  | load
  | store
  | detach
  | send
  | deliver
  | read_mail
  | work
  | begin

// The most that a world has of each thing. Races turn up soonest in a small one. A crowded one
// fills several words of a node's bit sets, and has objects whose room is rounded up.
table Scale | nodes: Size | fields: Size | batch_size: Size | budget: Size | growth: Size {
  small     | 5           | 2            | 3                | 6            | 15
  wide      | 48          | 4            | 8                | 20           | 100
  crowded   | 3           | 40           | 20               | 100          | 120
}

type World {
  rng: Rng,
  scale: Scale,
  nodes: List<Node<Int>>,
  batch_size: Size,
  objects: List<Object> = [],
  held: List<List<Held>>,
  flights: List<Flight> = [],
  // For each node, the names in each piece of mail that has arrived and hasn't been read.
  unread: List<List<List<Int>>>,
  // The chance that mail is read as soon as it arrives.
  eagerness: F64,
  // The names of the objects that the nodes had after the last step.
  existing: Set<Int> = Set(),
  // The rest describes the latest round.
  round: Size = 0,
  is_open: Bool = false,
  has_sweep_begun: Bool = false,
  garbage: Set<Int> = Set(),
  sent_references: Set<(Size, Size, u32)> = Set(),
  observed: Report = Report {},
}

fn World.new(seed: Int, scale: Scale) -> World {
  var rng = random.new(seed)
  count = rng.between(1, scale.nodes)
  batch_size = rng.between(1, scale.batch_size)
  nodes = List.filled_by(count, id => Node<Int>.new(id, count, batch_size))
  eagerness = if rng.chance(0.5) { 1.0 } else { rng.float() }
  held = List.filled(count, List<Held>())
  unread = List.filled(count, List<List<Int>>())
  World { rng, scale, nodes, batch_size, held, unread, eagerness }
}

fn World.reachable(self) -> Set<Int> {
  var found = Set<Int>(), pending = @flights.flat_map(flight => flight.names)
  for list in @held { pending.append(list.map(held => held.name)) }
  for inbox in @unread {
    for names in inbox { pending.extend(names) }
  }

  while pending.pop() is some(name) {
    if found.add(name) {
      pending.append(@objects[name].fields.filter_map(field => field))
    }
  }

  found
}

fn World.step(edit self, action: Action) {
  id = @rng.below(@nodes.size)
  match action {
    :create => @create(id)
    :duplicate => @duplicate(id)
    :release => @release(id)
    :load => @load(id)
    :store => @store(id)
    :detach => @detach(id)
    :send => @send(id)
    :deliver => @deliver()
    :read_mail => @read_mail(id)
    :work => @work(@pick_worker())
    :begin => @begin()
  }

  @check_objects()
  @check_sweep()
  if @is_open and @nodes[0].report() is some(report) { @check_end(report) }
}

// The new object takes over some of the node's handles. That builds long paths with one way in,
// which are the easiest to lose.
fn World.create(edit self, id: Size) {
  name = @objects.size
  field_count = if @rng.chance(0.05) { 0 } else { @rng.between(1, @scale.fields) }
  object = Held { handle: @nodes[id].create(name, field_count), name }
  address = @nodes[id].address(object.handle)
  expect address.node == id
  @objects.push(Object { address, fields: List.filled(field_count, none) })
  for field in 0..field_count {
    target = @give_up(id) else break
    @set_field(id, object, field, target)
    @nodes[id].release(target.handle)
  }

  @held[id].push(object)
}

// Takes a new handle, which has to refer to the object that the graph says it does.
fn World.hold(edit self, id: Size, handle: Handle, name: Int) {
  expect @nodes[id].address(handle) == @objects[name].address
  @held[id].push(Held { handle, name })
}

// Half of the time the original is released, so that the root moves, perhaps behind the marking.
fn World.duplicate(edit self, id: Size) {
  original = @give_up(id) else return
  second = @nodes[id].duplicate(original.handle)
  @hold(id, second, original.name)
  if @rng.chance(0.5) { @nodes[id].release(original.handle) } else { @held[id].push(original) }
}

// Picks one of a node's handles, which the caller has to release.
fn World.give_up(edit self, id: Size) -> Held? {
  if @held[id].is_empty() { none } else { @held[id].swap_remove(@rng.below(@held[id].size)) }
}

fn World.release(edit self, id: Size) {
  if @give_up(id) is some(held) { @nodes[id].release(held.handle) }
}

// Picks a field of an object that the node holds, and that lives there.
fn World.pick_field(edit self, id: Size) -> (Held, Size)? {
  local = @held[id].filter(held => {
    @objects[held.name].address.node == id and not @objects[held.name].fields.is_empty()
  })

  object = try @rng.choice(local)
  expect @nodes[id].value(object.handle) == object.name
  (object, @rng.below(@objects[object.name].fields.size))
}

fn World.hold_field(edit self, id: Size, object: Held, field: Size) {
  loaded = @nodes[id].load(object.handle, field)
  expected = @objects[object.name].fields[field]
  expect (loaded is none) == (expected is none)
  if loaded is some(handle) and expected is some(name) { @hold(id, handle, name) }
}

fn World.set_field(edit self, id: Size, object: Held, field: Size, target: Held?) {
  @nodes[id].store(object.handle, field, target?.handle)
  @objects[object.name].fields[field] = target?.name
}

fn World.load(edit self, id: Size) {
  (object, field) = @pick_field(id) else return
  @hold_field(id, object, field)
}

fn World.store(edit self, id: Size) {
  (object, field) = @pick_field(id) else return
  @set_field(id, object, field, @rng.choice(@held[id]))
}

// Moves a reference out of a field and into a handle, perhaps just ahead of the marking.
fn World.detach(edit self, id: Size) {
  (object, field) = @pick_field(id) else return
  @hold_field(id, object, field)
  @set_field(id, object, field, none)
}

// The sender usually lets go of what it sends.
fn World.send(edit self, id: Size) {
  chosen = @rng.sample(@held[id], @rng.between(1, 2))
  @nodes[id].send(@rng.below(@nodes.size), chosen.map(held => held.handle))
  [packet] = @nodes[id].take_packets() else panic("sending makes one packet")
  @flights.push(Flight { packet, names: chosen.map(held => held.name) })
  if @rng.chance(0.2) { return }
  for held in chosen { @nodes[id].release(held.handle) }
  @held[id].retain(held => not chosen.has(held))
}

fn World.deliver(edit self) {
  if @flights.is_empty() { return }
  Flight { packet, names } = @flights.swap_remove(@rng.below(@flights.size))
  @nodes[packet.to].receive(packet.bytes)
  message = wire.decode(packet.bytes)
  if message.content is not :mail(_) { return }
  if message.round < @nodes[packet.to].round { @observed.mail_awaited += 1 }
  @unread[packet.to].push(names)
  if @rng.chance(@eagerness) { @read_mail(packet.to) }
}

fn World.read_mail(edit self, id: Size) {
  next = @nodes[id].next_mail()
  expect (next is none) == @unread[id].is_empty()
  mail = next else return
  names = @unread[id].remove(0)
  expect mail.handles.size == names.size
  for at, handle in mail.handles { @hold(id, handle, names[at]) }
}

// Among many nodes, one that's picked blindly would seldom have anything to do.
fn World.pick_worker(edit self) -> Size {
  busy = @nodes.filter_map(each => if each.has_work() { some(each.id) } else { none })
  if @scale == :wide and @rng.choice(busy) is some(id) { id } else { @rng.below(@nodes.size) }
}

fn World.work(edit self, id: Size) {
  was_sweeping = @nodes[id].phase == :sweeping
  budget = @rng.between(1, @scale.budget)
  object_count = @nodes[id].object_count()
  @nodes[id].work(budget)
  expect object_count - @nodes[id].object_count() <= budget
  if was_sweeping and @nodes[id].phase == :idle { @observed.kept += @nodes[id].object_count() }
  @observe_packets(id)
}

fn World.begin(edit self) {
  if @is_open { return }
  @round += 1
  @is_open = true
  @has_sweep_begun = false
  @garbage = @existing.difference(@reachable())
  @sent_references = Set()
  @observed = Report {}
  @nodes[0].begin_round()
  @observe_packets(0)
}

fn World.observe_packets(edit self, id: Size) {
  for packet in @nodes[id].take_packets() {
    @observed.bytes += packet.bytes.size
    match wire.decode(packet.bytes).content {
      :batch(slots) => {
        expect not @has_sweep_begun and 1 <= slots.size <= @batch_size
        for slot in slots { expect @sent_references.add((id, packet.to, slot)) }
        @observed.batches += 1
        @observed.references += slots.size
      }
      :notes(_) => panic("nothing has moved")
      :token(_) => @observed.token_hops += 1
      :begin | :sweep | :swept(_) => @observed.control_messages += 1
      :mail(_) => panic("the collector sent mail")
    }

    @flights.push(Flight { packet, names: [] })
  }
}

// Nothing that can be reached has been freed.
fn World.check_objects(edit self) {
  var existing = Set<Int>()
  for each_node in @nodes {
    each_node.each_value(name => { existing.add(name) })
  }

  expect existing.has_all(@reachable())

  freed = @existing.difference(existing).size
  expect freed == 0 or @has_sweep_begun
  @observed.freed += freed
  @existing = existing
}

// From the moment that any node starts to sweep, there's no marking left anywhere.
fn World.check_sweep(edit self) {
  if @nodes.any(each => each.round == @round and each.phase != :marking) { @has_sweep_begun = true }
  if not @has_sweep_begun { return }
  expect @nodes.all(each => each.round == @round)
  expect not @nodes.any(each => each.phase == :marking and each.has_work())
  for flight in @flights {
    message = wire.decode(flight.packet.bytes)
    expect message.content is not :batch(_)
    expect message.content is not :mail(_) or message.round == @round
  }
}

// The garbage has gone, the report is true, and the token hasn't wandered.
fn World.check_end(edit self, report: Report) {
  expect @nodes.all(each => each.phase == :idle)
  expect not @existing.has_any(@garbage)
  expect report == @observed
  expect report.token_hops <= @nodes.size - 1 + report.batches + report.mail_awaited
  expect report.control_messages == 3 * (@nodes.size - 1)
  @is_open = false
}

// Builds paths that cross between the nodes many times.
fn World.grow(edit self) {
  for _ in 0..@rng.between(0, @scale.growth) {
    for action in [Action.create, :create, :send, :deliver] { @step(action) }
  }
}

// The odds of each action change from one stretch to the next, so that there are times when the
// network stalls, or marking does, or the application drops nearly all that it holds.
fn World.run(edit self, stretches: Size) {
  for _ in 0..stretches {
    var odds = List.filled_by(Action.all.size, _ => @rng.float().powi(2))
    odds[Int(Action.deliver)] *= 3.0
    odds[Int(Action.work)] *= 3.0
    for _ in 0..30 {
      @step(Action.all[@rng.weighted(odds) else panic("the odds are all 0")])
    }
  }
}

fn World.finish_round(edit self) {
  for _ in 0..10_000 {
    if not @is_open { return }
    @step(:work)
    @step(:deliver)
  }

  panic("the round never ended")
}

fn check_world(seed: Int, scale: Scale) -> ignorable World {
  var world = World.new(seed, scale)
  for _ in 0..2 {
    world.grow()
    world.step(:begin)
    world.run(stretches: if scale == :small { 4 } else { 12 })
    world.finish_round()
  }

  // Once the application stops, one round leaves exactly what it can reach.
  world.step(:begin)
  world.finish_round()
  expect world.existing == world.reachable()
  world
}

test "the rules hold whatever the application and the network do" (seed: u32) {
  set_time_limit(120s)
  for variant in 0..20 { check_world(20 * Int(seed) + variant, :small) }
}

// Some races take hundreds of worlds to turn up, which is more than a quick run generates.
test "the rules hold in two thousand worlds" {
  set_time_limit(120s)
  for seed in 0..2000 { check_world(-seed, :small) }
}

test "the rules hold on dozens of nodes" {
  set_time_limit(120s)
  worlds = List.filled_by(30, seed => check_world(seed, :wide))
  expect worlds.count(world => world.nodes.size >= 24) >= 10
}

test "the rules hold on nodes with many objects, of up to 40 fields" {
  set_time_limit(120s)
  worlds = List.filled_by(30, seed => check_world(seed, :crowded))
  expect worlds.count(world => world.objects.any(object => object.address.slot >= 64)) >= 10
}
