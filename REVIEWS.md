# Reviews

## 2027-01-08, of 20b39e5
One bug, which is slowness. No wrong answer, lost object or panic turned up in correct use.

### Bug: a discard that frees nothing takes time in proportion to the object's fields
**Input.** A root refers to a table of cells. The caller loads the table for each cell, and lets go of that handle with `discard`:

```stet
import lab/clustergc { Node }

fn main() {
  size = 1_000_000
  var node = Node<Int>.new(0, 1)
  (root, made) = (node.create(0, 1), node.create(0, size))
  node.store(root, 0, made)
  node.release(made)
  for at in 0..size {
    cells = node.load(root, 0) else panic("it was stored")
    cell = node.create(at)
    node.store(cells, at, cell)
    node.release(cell)
    node.discard(cells)  // false, since the root refers to it
  }
}
```

**The right answer.** Every discard returns false, and the loop takes well under a second, as it does with `release` in that line (0.07 s). README.md says that such a discard "only releases the handle". It lists a discard's costs, and has none that recurs on each call and grows with the object.

**What it did.** Every discard returned false, but the loop took **311 s**. It took 3 s for 100,000 fields, and 10 s for 200,000.

### Known gaps, for the owner to decide
README.md or NOTES.md names each of these. This is what they did when tried.
1. **A repeated packet gets a live object freed, with no error.** On two `Node`s, node 0 sends node 1 an empty mail, then mails it A and releases A. The empty mail is delivered twice, and A's is delayed. Both copies were accepted, the round ended and freed A, and A's mail was then refused. A `Cluster` never repeats a packet, but a network that retries could.
2. **A handle from another cluster can free the wrong object.** Two clusters each make one object on node 0. Given the first's handle, the second read its own object's value, and `discard` freed that object and returned true, with no panic.
3. **A value that the codec can't decode is lost, and collection stops.** `move` takes the object off its node, and the receiver refuses the packet with "the packet isn't a message". No node then counts the object, and the next round didn't end. A `Cluster` panics instead.
4. **`discard` frees less than the ticket asks** (the open question in NOTES.md). An object was shared once, the other node released it, and three rounds ran. Discarding its last handle still returned false. So scratch objects that are ever mailed to another node pile up until a round, as before.

### What else was tried, and was right
- README.md's four examples, from a project that adds the package, and demo/ and bench/. The traffic matches README.md's table.
- 3,000 random runs of a `Cluster` against a plain graph, on 1 to 5 or 36 nodes, with moves, mail to objects, `share` and discards during rounds. In 528,746 rounds, no garbage outlasted its round, mail arrived exactly once, and the objects made, freed, discarded and kept added up.
- The edges: one node and 2,000, delays of up to 2^32 − 1 ticks, budgets and batches of 1 and of 2^56, more fields than are allowed, and a value that's `none`.
- Size: a chain of 10,000,000 discarded from its head, 6,000,000 references to one object, 500,000 single moves, 1,000,000 mails to an object that's on its way, and the ticket's 36 nodes discarding through 20 rounds.
- A program that never discards, against the commit before the ticket: bench/ gives the same reports, and it and loops of `load` and `store` take about as long.

## 2027-01-08, a second review, of f6510f3
The code is the same, so this looked where the first review didn't. One more bug, which is milder slowness. No wrong answer, lost object or panic turned up in correct use.

### Bug: every round pays for the most handles that a node has ever held
**Input.** A node holds a handle to each cell of a large mesh, as it must to `move` them in one call. It releases them all, and the program goes on collecting:

```stet
import lab/clustergc { Cluster, Handle }

fn main() {
  var cluster = Cluster<Int>.new(4), cells = List<Handle>()
  for at in 0..10_000_000 { cells.push(cluster.node(0).create(at)) }
  for cell in cells { cluster.node(0).release(cell) }
  _ = cluster.collect()  // This frees them all.

  start = cluster.now
  for _ in 0..5000 { _ = cluster.collect() }
  Console.print("{cluster.object_count()} objects, {(cluster.now - start) / 5000} ticks a round")
}
```

**The right answer.** The cluster has no object and no handle, so its rounds are short. If each handle is released as its cell is made, this takes 1.8 s, at 38 ticks a round. README.md says that freed memory isn't given back, but not that released handles go on costing time.

**What it did.** It took **157 s**, at 1,037 ticks a round. It only matters once the load has fallen far below its peak, but the demo's own helpers get there. After `balance.spread` had moved a patch of 4,000,000 cells over 36 nodes, and the patch was freed, a round of the empty cluster took 38 ms. Before, it took 0.08 ms.

### More known gaps, for the owner to decide
README.md or NOTES.md names each of these too.
1. **One damaged bit gets a live object freed, with no error.** Node 1 has A and one other object, and only node 0 holds A. The last bit of node 0's batch was flipped. The batch was accepted, and the round freed A. Node 0's handle then led to the next object that node 1 made. This needs a network of your own, as does the next.
2. **One lost or misdirected mail stops collection for good,** even if it has no references. Node 2 also accepted mail that was meant for node 1, and handed it to its application. No call failed.
3. **Mail to an object that never rests keeps the network busy.** With every delay the same, one mail took 10,000 packets to follow 10,000 moves, and hadn't arrived. With delays of 10 ticks and a new mail each tick, nine in ten arrived only once the object rested. That took 0.7 s for 10,000 ticks, and 116 s for 100,000. With the default delays, 99% caught up. The ticket allows this, and README.md gives the cost of a miss, but its "None of this grows with the number of times that an object has moved" doesn't hold while the mail is chasing it.
4. **`kept` can be far out while objects move.** 1,000 live objects were moved once, just after a round began or up to 39 ticks later. In 1,000 runs, the report said that it kept 0 in 123 of them, and 2,000 in 10. Nothing in a report says that it's inexact.
5. **A handle that's kept in a value leaks when its holder is freed.** A's value was the only handle to B. A round freed A, but three rounds left B, with no handle left to release it by.
6. **An object may have left by the time that its mail is read.** It was moved while mail to it lay unread, and `value(mail.handles[0])` panicked. README.md's example makes that call without `is_local`, which is safe there but wouldn't be in a program that moves objects on.
7. **Room for fields isn't shared between sizes.** Sixteen waves of 1,000,000 objects, with 1 to 16 fields and a round after each, took 1,124 MB. With 16 fields in every wave, they took 154 MB.

### What else was tried, and was right
- Unfair networks: 3,000 worlds of tests/model.tests, with moves and discards, each run for over 20 rounds. Packets arrived oldest first, newest first, or with some kinds of packet or one node's held back.
- Other types of value, each moved round three nodes during rounds, and discarded: a unique type, an optional, an empty record, NaN and a 64 KB array. Also a codec that holds a large table, and editing a large value in place, neither of which was slow.
- 1,000,000 ticks of moves, mail to objects and discards on 8 nodes. Memory stayed under 14 MB through 3,550 rounds, and the last round left no object.
- Size: a move with a body of 2.2 GB, an object of 300,000,000 fields, one of 2,000,000 moved during marking, 2,000,000 batches in a round, and 1,000,000 mails in transit as a round began, which took 70 token hops.
- A chain of 100,000 guests moved on at seven moments before and during a round. The round never took over 41 messages.
- A program that never moves or discards, against the commits before each ticket. Loops of `create`, `value` and `send` take about as long, and 20,000,000 objects take the same memory.

Neither review filled a node to its limit of 2^32 − 1 objects or fields.
