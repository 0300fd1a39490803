# clustergc
A tracing collector for objects that are spread over simulated compute nodes. Each node marks its own objects and batches the references that cross to others. A token that counts sent and received messages decides when marking has ended, and then each node sweeps on its own. The application keeps running throughout, and its messages can carry references.

Add it to a project with `stet add DIR lab/clustergc`, where DIR is this folder.

```stet
import lab/clustergc { Cluster }

fn main() {
  // Two cells on different nodes, which refer to each other.
  var cluster = Cluster<Text>.new(3)
  left = cluster.node(0).create("left", field_count: 1)
  right = cluster.node(1).create("right", field_count: 1)
  right_on_0 = cluster.share(right, from: 1, to: 0)
  left_on_1 = cluster.share(left, from: 0, to: 1)
  cluster.node(0).store(left, 0, right_on_0)
  cluster.node(1).store(right, 0, left_on_1)

  // Mail one of them to node 2, and let go of everything else.
  cluster.node(0).send(2, [left], "yours now")
  for handle in [left, right_on_0] { cluster.node(0).release(handle) }
  for handle in [right, left_on_1] { cluster.node(1).release(handle) }
  Console.print("freed {cluster.collect().freed}")  // freed 0

  while cluster.node(2).next_mail() is some(mail) {
    for handle in mail.handles { cluster.node(2).release(handle) }
  }

  report = cluster.collect()
  Console.print("freed {report.freed} with {report.messages()} messages")  // freed 2 with 8 messages
}
```

demo/ refines a mesh on 36 nodes, and moves patches between nodes while rounds run:

    stet build demo/main.stet -o tmp/demo && tmp/demo

## Using it
An object has a value of your own type, and a fixed number of fields that refer to objects on any node. **It lives for as long as it can be reached from a handle, or from mail.** A handle belongs to the node that gave it out, and has to be released there. Link objects by their fields, since a handle that's kept in a value is still a root.

| On a `Node` | What it does |
|-|-|
| `create(value, field_count)` | Makes an object, and returns a handle. |
| `value(handle)`, `field_count(handle)` | Read an object of this node's. The value can be changed in place. |
| `load(handle, field)`, `store(handle, field, target)` | Read a field as a new handle, or set it. `none` is an empty field. |
| `duplicate(handle)`, `release(handle)`, `holds(handle)` | Manage handles. |
| `address(handle)`, `is_local(handle)` | Say where an object lives. |
| `send(to, handles, body)`, `next_mail()` | Send and read mail. The receiver gets its own handles. |
| `object_count()`, `each_value(visit)` | Look at every object, including garbage that isn't freed yet. |

| On a `Cluster` | What it does |
|-|-|
| `new(node_count, options)` | `Options` has the seed, the range of delays, the work for each tick and the batch size. |
| `node(id)` | Returns a node to work on. |
| `share(handle, from, to)` | Gives another node a handle at once, for setting up. |
| `begin_round()`, `tick()`, `is_collecting()`, `report()` | Run a round a tick at a time, with the application's work in between. |
| `collect()` | Runs a whole round, and returns its report. |

A `Report` counts the objects `freed` and `kept`, and the collector's traffic: `references`, `batches`, `token_hops`, `control_messages`, `messages()` and `bytes`. `mail_awaited` is the application's messages that the round had to wait for.

It's a panic to use a handle that was released or is from another node of the cluster, to read a remote object or a field that isn't there, or to begin a round while one is running.

**Don't use one cluster's handles in another.** That isn't always noticed, and can read, change or release a different object.

### On a network of your own
A Node does no input or output. Call `work` when there's time, and carry its packets. They can be delayed and reordered, but **each has to arrive once, intact and at its own node.** A node can't always tell if one doesn't: a repeat can get a live object freed, and a loss can keep the round from ever ending. Node 0 begins each round and has its report.

```stet
import lab/clustergc { Node, Packet }

fn main() {
  var nodes = List.filled_by(4, id => Node<Text>.new(id, 4)), network = List<Packet>()
  nodes[3].release(nodes[3].create("garbage"))

  nodes[0].begin_round()
  while nodes[0].is_collecting() {
    for edit node in nodes {
      node.work(1000)
      network.append(node.take_packets())
    }

    if network.pop() is some(packet) { nodes[packet.to].receive(packet.bytes) }
  }

  Console.print("freed {nodes[0].report()?.freed else panic("it has ended")}")  // freed 1
}
```

## How it works
- **A round marks a snapshot** (core/rounds.stet). Every message carries its sender's round, which tells a node when to join, and whether mail was sent before the round. That mail is marked from as it arrives. A write barrier keeps the fields that are overwritten, and new objects aren't swept.
- **The token has a count for each node** (core/token.stet). So it waits where a slow message is due, and skips the nodes that have nothing new.
- **A batch leaves when it's full, or with the token.** It's sorted and written as gaps, which usually takes a byte or two for each reference.

A round on n nodes sends 3(n − 1) control messages. The token makes at most n − 1 hops, and one more for each batch and each awaited mail.

These are single rounds from bench/, with 64 nodes simulated on one core:

| Shape | Objects | Time | References sent | Batches | Token hops | Bytes |
|-|-:|-:|-:|-:|-:|-:|
| A mesh, a fifth of it dead | 20,000,000 | 0.5 s | 112,000 | 224 | 186 | 184 KB |
| A random graph | 3,200,000 | 0.8 s | 9,232,863 | 4,032 | 126 | 9.3 MB |
| A list whose every link crosses | 100,000 | 0.2 s | 99,999 | 99,999 | 100,062 | 7.2 MB |

The list is the worst case, since no link is known until the one before it has been followed.

An object takes about 8 bytes, 8 more for each field, and its value as an optional. Room for more than 16 fields is rounded up to a power of two. For each other node that it refers to, a node also keeps up to a bit for every object there. Freed memory isn't given back, and freed fields are only reused by an object that needs the same room.

## What's proved, and what's tested
### Proved of a whole cluster
proved.stet makes these claims of real `Node`s and the bytes that they send, for any number of nodes and rounds, any calls by the application, and any delay and order of packets:
- **Nothing that can be reached is freed,** even if only mail in transit, or unread mail, refers to it.
- **No node sweeps before marking has ended everywhere.** While any node is sweeping, every node has joined the round and has nothing left to scan or send, and no batch or mail from before the round is in transit.
- **Everything that's unreachable when a round begins has been freed once node 0's `is_collecting()` is false.**
- The token is only sent to a node that it hasn't visited yet, that has received a batch or awaited mail since its last visit, or that has one on the way.

### Proved of each call that returns
- `work` follows no more references than its budget, and frees no more objects. That scanning an object counts against the budget too is only tested. Sending batches doesn't count against it.
- A node never puts a reference in a batch if it has already sent it in that round.
- Only `release` ends a handle. Only `store` and `value` change what a surviving object refers to, or its value.
- `load` gives what's in the field, `store` puts its target there, and `duplicate` gives a new handle to the same object. Mail arrives with the sender, the body and the objects that it was sent with. That `next_mail` hands it over, in order, is only tested.
- Objects never share a slot or a field. A freed object's slot and fields are reused before more are taken for an object of that size.
- A refused packet changes nothing. Mail or a batch is refused if it names an object of the receiver's that doesn't exist.
- Every message reads back as it was written. Decoding ends and never panics, whatever the bytes.

### Where the proofs stop
- They don't say that a round ever ends, that a node accepts the packets that it's sent, that `create` succeeds, or that no call panics. Those are only tested.
- It's only tested that `create` uses the value and the number of fields that it's given, that `value` gives the right object's value, and that `report` gives none until the round has ended.
- The guarantees of a whole cluster assume that no packet is repeated, damaged or given to the wrong node, and that no handle comes from another cluster.
- They're checked for sample types of value, such as Int. The collector never looks at a value.
- They drive the nodes themselves (core/world.stet, which also defines their words). `Cluster` is only tested.

### Checked at run time, on every call
A handle has the node's number and hasn't been released, an object that's read is local and has the field, and a round only begins on node 0, once the last has ended. A node also checks that the token is sure to come back before it sends a batch, and that it has nothing left to scan or send before it passes the token, sweeps or joins a round.

### Only tested
tests/model.tests runs nodes against a plain graph, with random delivery and a random application that leaves some mail unread. It has thousands of small worlds, 30 of up to 48 nodes, and 30 whose objects have up to 40 fields. Besides the three guarantees, it checks that:
- Every round ends, with no panic and no packet refused.
- The report matches the packets that were really sent and the objects that were really freed.
- The token's hops and the control messages are within the bounds above.

Other tests cover that rounds end while the application never stops, that `work` spends its budget exactly, that a mesh that's refined again and again needs no more slots, fields or handles, and that a `Cluster` follows each of its options.

### Finding your way in the proof
Each call on a `Node` claims to keep the rules in core/proofs/protocol.stet and marking.stet. The rest follows from those alone, and is best read in this order: order.stet, ending.stet (with core/termination.stet), reach.stet, safety.stet, garbage.stet and run.stet. So a change to a node that keeps those rules leaves these files alone.
