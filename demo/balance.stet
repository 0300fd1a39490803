// Evens out the load, by moving cells from a crowded node to the others.

import clustergc { Address, Cluster, Handle, Node }
import ./mesh { Cell, Held }

// How many cells the fullest node has.
pub fn busiest(cluster: Cluster<Cell>) -> Int {
  var most = 0
  for id in 0..cluster.node_count() { most = max(most, cluster.node(id).object_count()) }
  most
}

// Moves a patch's cells away from the node that holds it, until that has no more than its share.
// Each other node gets a band of neighboring cells. Returns how many moves are on their way.
pub fn spread(edit cluster: Cluster<Cell>, patch: Held) -> Size {
  share = cluster.object_count().ceil_div(cluster.node_count())
  room = List.filled_by(cluster.node_count(), id => share - cluster.node(id).object_count())
  edit node = cluster.node(patch.node)
  cells = local_cells(edit node, patch.handle)
  surplus = min(cells.size, node.object_count() - share)

  var sent = 0, moves: Size = 0
  for to, spare in room {
    count = min(spare, surplus - sent)
    if count <= 0 { continue }
    node.move(to, cells[sent..sent + count], "your band")
    sent += count
    moves += 1
  }

  for cell in cells { node.release(cell) }
  moves
}

// Returns new handles to the cells that can be reached without leaving the node, nearest first.
fn local_cells(edit node: Node<Cell>, start: Handle) -> List<Handle> {
  var cells = List<Handle>(), seen = Set<Address>(), pending = Deque<Handle>()
  pending.push_back(node.duplicate(start))
  while pending.pop_front() is some(cell) {
    if not node.is_local(cell) or not seen.add(node.address(cell)) {
      node.release(cell)
      continue
    }

    cells.push(cell)
    for side in 0..node.field_count(cell) {
      if node.load(cell, side) is some(neighbor) { pending.push_back(neighbor) }
    }
  }

  cells
}

// Reads every node's mail, and returns how much there was. The cells are linked to their patch, so
// their new nodes needn't keep the handles.
pub fn read_mail(edit cluster: Cluster<Cell>) -> Size {
  var count: Size = 0
  for id in 0..cluster.node_count() {
    while cluster.node(id).next_mail() is some(mail) {
      for handle in mail.handles { cluster.node(id).release(handle) }
      count += 1
    }
  }

  count
}
