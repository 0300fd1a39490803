# Reviews

## 2027-01-08, of 20b39e5
One bug, which is slowness. No wrong answer, lost object or panic turned up in correct use.

### Bug: a discard that frees nothing takes time in proportion to the object's fields
**Input.** A root refers to a table of cells. The caller loads the table for each cell, and lets go of that handle with `discard`:

```stet
import lab/clustergc { Node }

fn main() {
  size = 1_000_000
  var node = Node<Int>.new(0, 1)
  (root, made) = (node.create(0, 1), node.create(0, size))
  node.store(root, 0, made)
  node.release(made)
  for at in 0..size {
    cells = node.load(root, 0) else panic("it was stored")
    cell = node.create(at)
    node.store(cells, at, cell)
    node.release(cell)
    node.discard(cells)  // false, since the root refers to it
  }
}
```

**The right answer.** Every discard returns false, and the loop takes well under a second, as it does with `release` in that line (0.07 s). README.md says that such a discard "only releases the handle". It lists a discard's costs, and has none that recurs on each call and grows with the object.

**What it did.** Every discard returned false, but the loop took **311 s**. It took 3 s for 100,000 fields, and 10 s for 200,000.

### Known gaps, for the owner to decide
README.md or NOTES.md names each of these. This is what they did when tried.
1. **A repeated packet gets a live object freed, with no error.** On two `Node`s, node 0 sends node 1 an empty mail, then mails it A and releases A. The empty mail is delivered twice, and A's is delayed. Both copies were accepted, the round ended and freed A, and A's mail was then refused. A `Cluster` never repeats a packet, but a network that retries could.
2. **A handle from another cluster can free the wrong object.** Two clusters each make one object on node 0. Given the first's handle, the second read its own object's value, and `discard` freed that object and returned true, with no panic.
3. **A value that the codec can't decode is lost, and collection stops.** `move` takes the object off its node, and the receiver refuses the packet with "the packet isn't a message". No node then counts the object, and the next round didn't end. A `Cluster` panics instead.
4. **`discard` frees less than the ticket asks** (the open question in NOTES.md). An object was shared once, the other node released it, and three rounds ran. Discarding its last handle still returned false. So scratch objects that are ever mailed to another node pile up until a round, as before.

### What else was tried, and was right
- README.md's four examples, from a project that adds the package, and demo/ and bench/. The traffic matches README.md's table.
- 3,000 random runs of a `Cluster` against a plain graph, on 1 to 5 or 36 nodes, with moves, mail to objects, `share` and discards during rounds. In 528,746 rounds, no garbage outlasted its round, mail arrived exactly once, and the objects made, freed, discarded and kept added up.
- The edges: one node and 2,000, delays of up to 2^32 − 1 ticks, budgets and batches of 1 and of 2^56, more fields than are allowed, and a value that's `none`.
- Size: a chain of 10,000,000 discarded from its head, 6,000,000 references to one object, 500,000 single moves, 1,000,000 mails to an object that's on its way, and the ticket's 36 nodes discarding through 20 rounds.
- A program that never discards, against the commit before the ticket: bench/ gives the same reports, and it and loops of `load` and `store` take about as long.
