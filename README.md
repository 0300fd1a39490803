# clustergc
A tracing collector for objects that are spread over simulated compute nodes. Each node marks its own objects and batches the references that cross to others. A token that counts sent and received messages decides when marking has ended, and then each node sweeps on its own. The application keeps running throughout, and its messages can carry references.

Add it to a project with `stet add DIR lab/clustergc`, where DIR is this folder.

```stet
import lab/clustergc { Cluster }

fn main() {
  // Two cells on different nodes, which refer to each other.
  var cluster = Cluster<Text>.new(3)
  left = cluster.node(0).create("left", field_count: 1)
  right = cluster.node(1).create("right", field_count: 1)
  right_on_0 = cluster.share(right, from: 1, to: 0)
  left_on_1 = cluster.share(left, from: 0, to: 1)
  cluster.node(0).store(left, 0, right_on_0)
  cluster.node(1).store(right, 0, left_on_1)

  // Mail one of them to node 2, and let go of everything else.
  cluster.node(0).send(2, [left], "yours now")
  for handle in [left, right_on_0] { cluster.node(0).release(handle) }
  for handle in [right, left_on_1] { cluster.node(1).release(handle) }
  Console.print("freed {cluster.collect().freed}")  // freed 0

  while cluster.node(2).next_mail() is some(mail) {
    for handle in mail.handles { cluster.node(2).release(handle) }
  }

  report = cluster.collect()
  Console.print("freed {report.freed} with {report.messages()} messages")  // freed 2 with 8 messages
}
```

demo/ refines a mesh on 36 nodes, and moves patches between nodes while rounds run:

    stet build demo/main.stet -o tmp/demo && tmp/demo

## Using it
An object has a value of your own type, and a fixed number of fields that refer to objects on any node. **It lives for as long as it can be reached from a handle, or from mail.** A handle belongs to the node that gave it out, and has to be released there. Link objects by their fields, since a handle that's kept in a value is still a root.

| On a `Node` | What it does |
|-|-|
| `create(value, field_count)` | Makes an object, and returns a handle. |
| `value(handle)`, `field_count(handle)` | Read an object of this node's. The value can be changed in place. |
| `load(handle, field)`, `store(handle, field, target)` | Read a field as a new handle, or set it. `none` is an empty field. |
| `duplicate(handle)`, `release(handle)`, `holds(handle)` | Manage handles. |
| `address(handle)`, `is_local(handle)` | Say where an object lives. |
| `send(to, handles, body)`, `next_mail()` | Send and read mail. The receiver gets its own handles. |
| `object_count()`, `each_value(visit)` | Look at every object, including garbage that isn't freed yet. |

| On a `Cluster` | What it does |
|-|-|
| `new(node_count, options)` | `Options` has the seed, the range of delays, the work for each tick and the batch size. |
| `node(id)` | Returns a node to work on. |
| `share(handle, from, to)` | Gives another node a handle at once, for setting up. |
| `begin_round()`, `tick()`, `is_collecting()`, `report()` | Run a round a tick at a time, with the application's work in between. |
| `collect()` | Runs a whole round, and returns its report. |

A `Report` counts the objects `freed` and `kept`, and the collector's traffic: `references`, `batches`, `token_hops`, `control_messages`, `messages()` and `bytes`. `mail_awaited` is the application's messages that the round had to wait for.

It's a panic to use a handle that was released or is another node's, to read a remote object or a field that isn't there, or to begin a round while one is running.

### On a network of your own
A Node does no input or output. Call `work` when there's time, and carry its packets. They can be delayed and reordered, but each has to arrive once and intact. Node 0 begins each round and has its report.

```stet
import lab/clustergc { Node, Packet }

fn main() {
  var nodes = List.filled_by(4, id => Node<Text>.new(id, 4)), network = List<Packet>()
  nodes[3].release(nodes[3].create("garbage"))

  nodes[0].begin_round()
  while nodes[0].is_collecting() {
    for edit node in nodes {
      node.work(1000)
      network.append(node.take_packets())
    }

    if network.pop() is some(packet) { nodes[packet.to].receive(packet.bytes) }
  }

  Console.print("freed {nodes[0].report()?.freed else panic("it has ended")}")  // freed 1
}
```

## How it works
- **A round marks a snapshot** (core/rounds.stet). Every message carries its sender's round, which tells a node when to join, and whether mail was sent before the round. That mail is marked from as it arrives. A write barrier keeps the fields that are overwritten, and new objects aren't swept.
- **The token has a count for each node** (core/token.stet). So it waits where a slow message is due, and skips the nodes that have nothing new.
- **A batch leaves when it's full, or with the token.** It's sorted and written as gaps, which usually takes a byte or two for each reference.

A round on n nodes sends 3(n − 1) control messages. The token makes at most n − 1 hops, and one more for each batch and each awaited mail.

These are single rounds from bench/, with 64 nodes simulated on one core:

| Shape | Objects | Time | References sent | Batches | Token hops | Bytes |
|-|-:|-:|-:|-:|-:|-:|
| A mesh, a fifth of it dead | 20,000,000 | 0.5 s | 112,000 | 224 | 186 | 184 KB |
| A random graph | 3,200,000 | 0.8 s | 9,232,863 | 4,032 | 126 | 9.3 MB |
| A list whose every link crosses | 100,000 | 0.2 s | 99,999 | 99,999 | 100,062 | 7.2 MB |

The list is the worst case, since no link is known until the one before it has been followed.

An object takes about 8 bytes, 8 more for each field, and its value as an optional. For each other node that it refers to, a node also keeps up to a bit for every object there. Freed memory is reused but isn't given back.

## What's proved, and what's tested
Proved:
- **The token says that marking has ended exactly when no counted message is in flight and no node may send another,** for any number of nodes and any order of sends, receipts and visits. It's also only sent to a node that has received a message since its last visit, or has one on the way. The proof (proved.stet) runs the real token and counters, and assumes that they don't overflow. That a node counts the right messages is only tested.
- Decoding a packet ends and never panics, whatever its bytes.

Checked at run time, on every call: a node only sends a batch while the token is sure to come back, and doesn't pass the token or sweep while it has anything left to scan or send.

Only tested, against a plain graph, in thousands of runs with random delivery and a random application (tests/model.tests):
- Nothing that can be reached is freed, even if only mail in transit refers to it.
- No node sweeps before marking has ended everywhere.
- Everything that's unreachable when a round begins is freed by its end.
- The report matches the packets that were really sent, the traffic is within the bounds above, and no node sends a reference twice in a round.

Other tests cover that rounds end while the application never stops, that messages read back as written, and that a refused packet changes nothing.
