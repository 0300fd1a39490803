// Times rounds on large clusters of four shapes, and checks what they free.

import clustergc { Cluster, Handle }
import random
import ../demo/balance
import ../demo/mesh { Cell, Region }

const node_count = 64

fn time_round(edit cluster: Cluster<Cell>, title: Str, garbage: Int) {
  objects = cluster.object_count()
  start = Clock.monotonic()
  first_tick = cluster.now
  report = cluster.collect()
  elapsed = Clock.monotonic() - start
  if report.freed != garbage { panic("{title} freed {report.freed}") }

  Console.print("{title}: {objects.with_commas()} objects, {report.freed.with_commas()} freed")
  Console.print("  {elapsed.ms()} ms, {(cluster.now - first_tick).with_commas()} ticks")
  Console.print(
    "  {report.references.with_commas()} references in {report.batches.with_commas()} batches, "
      + "{report.token_hops.with_commas()} token hops, {report.bytes.with_commas()} bytes"
  )
}

fn time_mesh() {
  var cluster = Cluster<Cell>.new(node_count)
  _ = mesh.lay_patch(edit cluster, Region { left: 0.0, top: 0.0, width: 1.0 }, 4000)
  dead = mesh.lay_patch(edit cluster, Region { left: 0.2, top: 0.2, width: 0.5 }, 2000)
  mesh.release(edit cluster, dead)
  time_round(edit cluster, "mesh", garbage: 2000 * 2000)
  time_round(edit cluster, "mesh again", garbage: 0)
}

// Each object's first field leads to the next on its node, so that none is garbage. Its other three
// lead anywhere, so there's no locality, and nearly all of them cross to another node.
fn time_random_graph() {
  per_node = 50_000
  var cluster = Cluster<Cell>.new(node_count), rng = random.new(1)
  var handles = List.filled(node_count, List<Handle>())
  for id in 0..node_count {
    for _ in 0..per_node {
      handles[id].push(cluster.node(id).create(Cell { x: 0.0, y: 0.0 }, 4))
    }

    rng.shuffle(edit handles[id])
  }

  for id in 0..node_count {
    for at, object in handles[id] {
      cluster.node(id).store(object, 0, handles[id][(at + 1) % per_node])
      for field in 1..4 {
        other = rng.below(node_count)
        shared = cluster.share(handles[other][rng.below(per_node)], from: other, to: id)
        cluster.node(id).store(object, field, shared)
        cluster.node(id).release(shared)
      }
    }
  }

  for id in 0..node_count {
    for handle in handles[id][Int(id == 0)..] { cluster.node(id).release(handle) }
  }

  time_round(edit cluster, "random graph", garbage: 0)
}

// Every link crosses to another node, and has to be followed before the next is known.
fn time_crossing_list() {
  var cluster = Cluster<Cell>.new(node_count)
  var head = cluster.node(0).create(Cell { x: 0.0, y: 0.0 })
  for position in 1..100_000 {
    (last_id, id) = ((position - 1) % node_count, position % node_count)
    next = cluster.share(head, from: last_id, to: id)
    cluster.node(last_id).release(head)
    head = cluster.node(id).create(Cell { x: 0.0, y: 0.0 }, field_count: 1)
    cluster.node(id).store(head, 0, next)
    cluster.node(id).release(next)
  }

  time_round(edit cluster, "crossing list", garbage: 0)
}

// A patch is made on one node, and then nearly all of it moves to the others.
fn time_moved_mesh() {
  var cluster = Cluster<Cell>.new(node_count, codec: mesh.codec())
  patch = mesh.lay_patch(edit cluster, Region { left: 0.0, top: 0.0, width: 0.1 }, 2000)
  start = Clock.monotonic()
  var on_their_way: Int = balance.spread(edit cluster, patch)
  while on_their_way > 0 {
    cluster.tick()
    on_their_way -= balance.read_mail(edit cluster)
  }

  Console.print("finding and moving the cells: {(Clock.monotonic() - start).ms()} ms")
  time_round(edit cluster, "moved mesh", garbage: 0)
  mesh.release(edit cluster, patch)
  time_round(edit cluster, "moved mesh, dead", garbage: 2000 * 2000)
}

fn main() {
  time_mesh()
  time_random_graph()
  time_crossing_list()
  time_moved_mesh()
}
