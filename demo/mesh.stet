// Square patches of mesh, laid over a square grid of nodes.

import clustergc { Cluster, Codec, Handle }

pub data Cell { x: F32, y: F32 }

pub fn codec() -> Codec<Cell> { Codec { encode, decode } }

fn encode(cell: Cell) -> List<u8> { concat([cell.x.bits().le_bytes(), cell.y.bits().le_bytes()]) }

fn decode(bytes: [u8]) -> Cell? {
  Cell { x: F32.from_bits(try bytes.le32(0)), y: F32.from_bits(try bytes.le32(4)) }
}

// A handle, and the node that holds it.
pub data Held { node: Size, handle: Handle }

// A square within the domain, which runs from 0 to 1 each way.
pub data Region { left: F64, top: F64, width: F64 }

// A cell has a field for each neighbor.
type Side = west | east | north | south

// Makes a patch whose cells link to their neighbors, and returns the only handle to it.
pub fn lay_patch(edit cluster: Cluster<Cell>, region: Region, cells_across: Size) -> Held {
  // The cell that was made last in each column.
  var row = List<Held>()
  for y in 0..cells_across {
    for x in 0..cells_across {
      cell = make_cell(edit cluster, region, x, y, cells_across)
      if x > 0 { join(edit cluster, cell, :west, row[x - 1], :east) }
      if y == 0 {
        row.push(cell)
      } else {
        join(edit cluster, cell, :north, row[x], :south)
        release(edit cluster, replace(edit row[x], cell))
      }
    }
  }

  for cell in row[1..] { release(edit cluster, cell) }
  row[0]
}

pub fn release(edit cluster: Cluster<Cell>, held: Held) {
  cluster.node(held.node).release(held.handle)
}

// A cell lives on the node whose part of the domain has its center.
fn make_cell(edit cluster: Cluster<Cell>, region: Region, x: Int, y: Int, across: Int) -> Held {
  center_x = region.left + region.width * (F64(x) + 0.5) / F64(across)
  center_y = region.top + region.width * (F64(y) + 0.5) / F64(across)
  nodes_across = cluster.node_count().isqrt()
  node = nodes_across * strip_of(center_y, nodes_across) + strip_of(center_x, nodes_across)
  cell = Cell { x: F32(center_x), y: F32(center_y) }
  Held { node, handle: cluster.node(node).create(cell, field_count: Side.all.size) }
}

fn strip_of(position: F64, strips: Int) -> Int {
  (position * F64(strips)).floor().to_int(0, strips - 1) else panic("a cell is outside the domain")
}

fn join(edit cluster: Cluster<Cell>, a: Held, side_of_a: Side, b: Held, side_of_b: Side) {
  link(edit cluster, a, Int(side_of_a), b)
  link(edit cluster, b, Int(side_of_b), a)
}

// A node can only store a handle of its own, so a target on another node is shared with it first.
fn link(edit cluster: Cluster<Cell>, cell: Held, field: Size, target: Held) {
  if cell.node == target.node {
    cluster.node(cell.node).store(cell.handle, field, target.handle)
    return
  }

  shared = cluster.share(target.handle, from: target.node, to: cell.node)
  cluster.node(cell.node).store(cell.handle, field, shared)
  cluster.node(cell.node).release(shared)
}
