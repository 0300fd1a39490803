// Nodes on a simulated network. Time passes in ticks, and each packet takes a random number of
// them, so packets overtake each other. The same seed and the same calls give the same run.

import random { Rng }
import ./address { NodeCount }
import ./handles { Handle }
import ./node { BatchSize, Codec, Node, Packet, coordinator, default_batch_size }
import ./report { Report }

pub data Options {
  seed: Int = 0,
  // The fewest and the most ticks that a packet takes.
  min_delay: u32 = 1,
  max_delay: u32 = 10,
  // About how many handles, objects and fields each node looks at in a tick.
  work_per_tick: Size = 10_000,
  batch_size: BatchSize = default_batch_size,
} where 1 <= min_delay <= max_delay and work_per_tick >= 1

type Delivery { due: Int, packet: Packet }

pub type Cluster<T: Owned> {
  nodes: List<Node<T>>,
  options: Options,
  rng: Rng,
  in_flight: Heap<Delivery> = Heap(),
  // How many ticks have passed.
  pub readonly now: Int = 0,
}

// It needs a codec if objects are to move.
pub fn Cluster.new(
  node_count: NodeCount,
  options: Options = Options {},
  codec: Codec<T>? = none,
) -> Cluster<T> {
  nodes = List.filled_by(node_count, id => Node<T>.new(id, node_count, options.batch_size, codec))
  Cluster { nodes, options, rng: random.new(options.seed) }
}

pub fn Cluster.node_count(self) -> Size { @nodes.size }

// Returns a node, for the application to work on. The cluster carries its packets.
pub fn Cluster.node(self, id: Size) -> edit Node<T> { @nodes[id] }

// This includes the garbage that hasn't been freed yet, and leaves out objects that are on their
// way.
pub fn Cluster.object_count(self) -> Int { @nodes.sum(each => each.object_count()) }

// Gives node `to` its own handle to an object, by mail that takes no time. It's for setting up.
pub fn Cluster.share(edit self, handle: Handle, from: Size, to: Size) -> Handle {
  @launch_packets(from)
  @nodes[from].send(to, [handle])
  for packet in @nodes[from].take_packets() { @deliver(packet) }
  (@nodes[to].take_newest_mail() else panic("it was just delivered")).handles[0]
}

// Lets one tick pass: packets that are due arrive, and each node does a slice of the round.
pub fn Cluster.tick(edit self) {
  for id in 0..@nodes.size { @launch_packets(id) }
  @now += 1
  while @in_flight.peek() is some(next) and next.due <= @now {
    @deliver((@in_flight.pop(is_sooner) else panic("it was just there")).packet)
  }

  for id in 0..@nodes.size {
    @nodes[id].work(@options.work_per_tick)
    @launch_packets(id)
  }
}

// Begins a round, which goes on as ticks pass. The last round has to have ended.
pub fn Cluster.begin_round(edit self) {
  @nodes[coordinator].begin_round()
  @launch_packets(coordinator)
}

pub fn Cluster.is_collecting(self) -> Bool { @nodes[coordinator].is_collecting() }

// The latest round's report, or none until that round has ended.
pub fn Cluster.report(self) -> Report? { @nodes[coordinator].report() }

// Runs a whole round while the application waits. The last round has to have ended.
pub fn Cluster.collect(edit self) -> Report {
  @begin_round()
  loop {
    @tick()
    if @report() is some(done) { return done }
    if not @nodes.any(each => each.has_work()) { @skip_to_next_delivery() }
  }
}

fn Cluster.skip_to_next_delivery(edit self) {
  next = @in_flight.peek() else panic("the round is waiting for a packet that was taken away")
  @now = next.due - 1
}

fn Cluster.launch_packets(edit self, id: Size) {
  for packet in take @nodes[id].take_packets() {
    due = @now + @rng.between(@options.min_delay, @options.max_delay)
    @in_flight.push(Delivery { due, packet }, is_sooner)
  }
}

fn Cluster.deliver(edit self, packet: Packet) {
  @nodes[packet.to].receive(packet.bytes) catch e { panic("a node refused a packet: {e}") }
}

fn is_sooner(a: Delivery, b: Delivery) -> Bool { a.due < b.due }
