// Runs nodes beside a plain graph, under a network that delivers in any order, and checks the rules
// of NOTES.md after every step. The graph knows nothing of colors, snapshots or tokens.

import random { Rng }
import ../core/handles { Handle }
import ../core/node { Node, Packet }
import ../core/report { Report }
import ../core/wire

// An object's name is its position in `World.objects`, and is also its value in the real node.
data Object { home: Size, fields: List<Int?> }
data Held { handle: Handle, name: Int }

// `names` is the objects that the packet's mail refers to.
data Flight { packet: Packet, names: List<Int> }

type Action = create | release | load | store | detach | send | deliver | work | begin

type World {
  rng: Rng,
  nodes: List<Node<Int>>,
  batch_size: Size,
  objects: List<Object> = [],
  held: List<List<Held>>,
  flights: List<Flight> = [],
  // The names of the objects that the nodes had after the last step.
  existing: Set<Int> = Set(),
  // The rest describes the latest round.
  round: Size = 0,
  is_open: Bool = false,
  has_sweep_begun: Bool = false,
  garbage: Set<Int> = Set(),
  sent_references: Set<(Size, Size, u32)> = Set(),
  observed: Report = Report {},
}

fn World.new(seed: Int) -> World {
  var rng = random.new(seed)
  count = rng.between(1, 5)
  batch_size = rng.between(1, 3)
  nodes = List.filled_by(count, id => Node<Int>.new(id, count, batch_size))
  World { rng, nodes, batch_size, held: List.filled(count, List<Held>()) }
}

fn World.reachable(self) -> Set<Int> {
  var found = Set<Int>(), pending = @flights.flat_map(flight => flight.names)
  for list in @held { pending.append(list.map(held => held.name)) }
  while pending.pop() is some(name) {
    if found.add(name) {
      pending.append(@objects[name].fields.filter_map(field => field))
    }
  }

  found
}

fn World.step(edit self, action: Action) {
  id = @rng.below(@nodes.size)
  match action {
    :create => @create(id)
    :release => @release(id)
    :load => @load(id)
    :store => @store(id)
    :detach => @detach(id)
    :send => @send(id)
    :deliver => @deliver()
    :work => @work(id)
    :begin => @begin()
  }

  @check_objects()
  @check_sweep()
  if @is_open and @nodes[0].report() is some(report) { @check_end(report) }
}

// The new object takes over some of the node's handles. That builds long paths with one way in,
// which are the easiest to lose.
fn World.create(edit self, id: Size) {
  name = @objects.size
  field_count = @rng.between(1, 2)
  @objects.push(Object { home: id, fields: List.filled(field_count, none) })
  object = Held { handle: @nodes[id].create(name, field_count), name }
  for field in 0..field_count {
    target = @give_up(id) else break
    @set_field(id, object, field, target)
    @nodes[id].release(target.handle)
  }

  @held[id].push(object)
}

// Picks one of a node's handles, which the caller has to release.
fn World.give_up(edit self, id: Size) -> Held? {
  if @held[id].is_empty() { none } else { @held[id].swap_remove(@rng.below(@held[id].size)) }
}

fn World.release(edit self, id: Size) {
  if @give_up(id) is some(held) { @nodes[id].release(held.handle) }
}

// Picks a field of an object that the node holds, and that lives there.
fn World.pick_field(edit self, id: Size) -> (Held, Size)? {
  local = @held[id].filter(held => @objects[held.name].home == id)
  object = try @rng.choice(local)
  expect @nodes[id].value(object.handle) == object.name
  (object, @rng.below(@objects[object.name].fields.size))
}

fn World.hold_field(edit self, id: Size, object: Held, field: Size) {
  loaded = @nodes[id].load(object.handle, field)
  expected = @objects[object.name].fields[field]
  expect (loaded is none) == (expected is none)
  if loaded is some(handle) and expected is some(name) { @held[id].push(Held { handle, name }) }
}

fn World.set_field(edit self, id: Size, object: Held, field: Size, target: Held?) {
  @nodes[id].store(object.handle, field, target?.handle)
  @objects[object.name].fields[field] = target?.name
}

fn World.load(edit self, id: Size) {
  (object, field) = @pick_field(id) else return
  @hold_field(id, object, field)
}

fn World.store(edit self, id: Size) {
  (object, field) = @pick_field(id) else return
  @set_field(id, object, field, @rng.choice(@held[id]))
}

// Moves a reference out of a field and into a handle, perhaps just ahead of the marking.
fn World.detach(edit self, id: Size) {
  (object, field) = @pick_field(id) else return
  @hold_field(id, object, field)
  @set_field(id, object, field, none)
}

// The sender usually lets go of what it sends.
fn World.send(edit self, id: Size) {
  chosen = @rng.sample(@held[id], @rng.between(1, 2))
  @nodes[id].send(@rng.below(@nodes.size), chosen.map(held => held.handle))
  [packet] = @nodes[id].take_packets() else panic("sending makes one packet")
  @flights.push(Flight { packet, names: chosen.map(held => held.name) })
  if @rng.chance(0.2) { return }
  for held in chosen { @nodes[id].release(held.handle) }
  @held[id].retain(held => not chosen.has(held))
}

fn World.deliver(edit self) {
  if @flights.is_empty() { return }
  Flight { packet, names } = @flights.swap_remove(@rng.below(@flights.size))
  @nodes[packet.to].receive(packet.bytes)
  message = wire.decode(packet.bytes)
  if message.content is :mail(_) and message.round < @nodes[packet.to].round {
    @observed.mail_awaited += 1
  }

  mail = @nodes[packet.to].next_mail() else return
  expect mail.handles.size == names.size
  for at, handle in mail.handles { @held[packet.to].push(Held { handle, name: names[at] }) }
}

fn World.work(edit self, id: Size) {
  was_sweeping = @nodes[id].phase == :sweeping
  @nodes[id].work(@rng.between(1, 6))
  if was_sweeping and @nodes[id].phase == :idle { @observed.kept += @nodes[id].object_count() }
  @observe_packets(id)
}

fn World.begin(edit self) {
  if @is_open { return }
  @round += 1
  @is_open = true
  @has_sweep_begun = false
  @garbage = @existing.difference(@reachable())
  @sent_references = Set()
  @observed = Report {}
  @nodes[0].begin_round()
  @observe_packets(0)
}

fn World.observe_packets(edit self, id: Size) {
  for packet in @nodes[id].take_packets() {
    @observed.bytes += packet.bytes.size
    match wire.decode(packet.bytes).content {
      :batch(slots) => {
        expect not @has_sweep_begun and 1 <= slots.size <= @batch_size
        for slot in slots { expect @sent_references.add((id, packet.to, slot)) }
        @observed.batches += 1
        @observed.references += slots.size
      }
      :token(_) => @observed.token_hops += 1
      :begin | :sweep | :swept(_) => @observed.control_messages += 1
      :mail(_) => panic("the collector sent mail")
    }

    @flights.push(Flight { packet, names: [] })
  }
}

// Nothing that can be reached has been freed.
fn World.check_objects(edit self) {
  var existing = Set<Int>()
  for each_node in @nodes {
    each_node.each_value(name => { existing.add(name) })
  }

  expect existing.has_all(@reachable())

  freed = @existing.difference(existing).size
  expect freed == 0 or @has_sweep_begun
  @observed.freed += freed
  @existing = existing
}

// From the moment that any node starts to sweep, there's no marking left anywhere.
fn World.check_sweep(edit self) {
  if @nodes.any(each => each.round == @round and each.phase != :marking) { @has_sweep_begun = true }
  if not @has_sweep_begun { return }
  expect @nodes.all(each => each.round == @round)
  expect not @nodes.any(each => each.phase == :marking and each.has_work())
  for flight in @flights {
    message = wire.decode(flight.packet.bytes)
    expect message.content is not :batch(_)
    expect message.content is not :mail(_) or message.round == @round
  }
}

// The garbage has gone, the report is true, and the token hasn't wandered.
fn World.check_end(edit self, report: Report) {
  expect @nodes.all(each => each.phase == :idle)
  expect not @existing.has_any(@garbage)
  expect report == @observed
  expect report.token_hops <= @nodes.size - 1 + report.batches + report.mail_awaited
  expect report.control_messages == 3 * (@nodes.size - 1)
  @is_open = false
}

// Builds paths that cross between the nodes many times.
fn World.grow(edit self) {
  for _ in 0..@rng.between(0, 15) {
    for action in [Action.create, :create, :send, :deliver] { @step(action) }
  }
}

// The odds of each action change from one stretch to the next, so that there are times when the
// network stalls, or marking does, or the application drops nearly all that it holds.
fn World.run(edit self, stretches: Size) {
  for _ in 0..stretches {
    var odds = List.filled_by(Action.all.size, _ => @rng.float().powi(2))
    odds[Int(Action.deliver)] *= 3.0
    odds[Int(Action.work)] *= 3.0
    for _ in 0..30 {
      @step(Action.all[@rng.weighted(odds) else panic("the odds are all 0")])
    }
  }
}

fn World.finish_round(edit self) {
  for _ in 0..10_000 {
    if not @is_open { return }
    @step(:work)
    @step(:deliver)
  }

  panic("the round never ended")
}

fn check_world(seed: Int) {
  var world = World.new(seed)
  for _ in 0..2 {
    world.grow()
    world.step(:begin)
    world.run(stretches: 4)
    world.finish_round()
  }

  // Once the application stops, one round leaves exactly what it can reach.
  world.step(:begin)
  world.finish_round()
  expect world.existing == world.reachable()
}

test "the rules hold whatever the application and the network do" (seed: u32) {
  set_time_limit(120s)
  for variant in 0..20 { check_world(20 * Int(seed) + variant) }
}

// Some races take hundreds of worlds to turn up, which is more than a quick run generates.
test "the rules hold in two thousand worlds" {
  set_time_limit(120s)
  for seed in 0..2000 { check_world(-seed) }
}
