# clustergc
A tracing collector for objects that are spread over simulated compute nodes. Each node marks its own objects and batches the references that cross to others. A token that counts sent and received messages decides when marking has ended, and then each node sweeps on its own. The application keeps running throughout, its messages can carry references, and it can move objects between nodes, or discard a scratch object without waiting for a round.

Add it to a project with `stet add DIR lab/clustergc`, where DIR is this folder.

```stet
import lab/clustergc { Cluster }

fn main() {
  // Two cells on different nodes, which refer to each other.
  var cluster = Cluster<Text>.new(3)
  left = cluster.node(0).create("left", field_count: 1)
  right = cluster.node(1).create("right", field_count: 1)
  right_on_0 = cluster.share(right, from: 1, to: 0)
  left_on_1 = cluster.share(left, from: 0, to: 1)
  cluster.node(0).store(left, 0, right_on_0)
  cluster.node(1).store(right, 0, left_on_1)

  // Mail one of them to node 2, and let go of everything else.
  cluster.node(0).send(2, [left], "yours now")
  for handle in [left, right_on_0] { cluster.node(0).release(handle) }
  for handle in [right, left_on_1] { cluster.node(1).release(handle) }
  Console.print("freed {cluster.collect().freed}")  // freed 0

  while cluster.node(2).next_mail() is some(mail) {
    for handle in mail.handles { cluster.node(2).release(handle) }
  }

  report = cluster.collect()
  Console.print("freed {report.freed} with {report.messages()} messages")  // freed 2 with 8 messages
}
```

demo/ refines a mesh on 36 nodes while rounds run, and then evens out the load by moving cells:

    stet build demo/main.stet -o tmp/demo && tmp/demo

## Using it
An object has a value of your own type, and a fixed number of fields that refer to objects on any node. **It lives for as long as it can be reached from a handle, or from mail.** A handle belongs to the node that gave it out, and has to be released there. Link objects by their fields, since a handle that's kept in a value is still a root.

| On a `Node` | What it does |
|-|-|
| `create(value, field_count)` | Makes an object, and returns a handle. |
| `value(handle)`, `field_count(handle)` | Read an object that lives on this node. The value can be changed in place. |
| `load(handle, field)`, `store(handle, field, target)` | Read a field as a new handle, or set it. `none` is an empty field. |
| `duplicate(handle)`, `release(handle)`, `holds(handle)` | Manage handles. |
| `discard(handle)` | Releases a handle, frees its object at once if nothing else can refer to that, and says whether it did. |
| `address(handle)`, `is_local(handle)` | Say which object it is, and whether it lives here now. |
| `send(to, handles, body)`, `next_mail()` | Send and read mail. The receiver gets its own handles. |
| `move(to, handles, body)` | Moves local objects to another node, which gets one mail with a handle for each entry. |
| `send_to_object(object, handles, body)` | Sends mail to wherever an object lives. Its first handle is to that object. |
| `object_count()`, `each_value(visit)` | Look at every object that lives here, including garbage that isn't freed yet. |

| On a `Cluster` | What it does |
|-|-|
| `new(node_count, options, codec)` | `Options` has the seed, the range of delays, the work for each tick and the batch size. The codec is only for moves. |
| `node(id)` | Returns a node to work on. |
| `share(handle, from, to)` | Gives another node a handle at once, for setting up. |
| `begin_round()`, `tick()`, `is_collecting()`, `report()` | Run a round a tick at a time, with the application's work in between. |
| `collect()` | Runs a whole round, and returns its report. |

A `Report` counts the objects that its round `freed` and `kept`, and the collector's traffic: `references`, `batches`, `token_hops`, `control_messages`, `messages()` and `bytes`. `mail_awaited` is the application's messages that the round had to wait for.

An object that exists throughout a round counts as kept exactly once, however often it moves, and even if it's still on its way when the round ends. One that's made or discarded during the round counts at most once. So if there's none of those, `freed` and `kept` add up to the objects that there were as the round began.

It's a panic to use a handle that was released or is from another node of the cluster, to read or move an object that isn't local, to read a field that isn't there, to move objects without a codec, or to begin a round while one is running.

**Don't use one cluster's handles in another.** That isn't always noticed, and can read, change or release a different object.

### Discarding scratch objects
`discard` releases a handle and frees its object there and then, even during a round. The object's room can be reused at once. No packet is sent, no report counts it as freed, and whatever its fields referred to is left to the rounds.

```stet
import lab/clustergc { Node }

fn main() {
  var node = Node<Text>.new(0, 1)
  (step, residual) = (node.create("step", field_count: 1), node.create("residual"))
  node.store(step, 0, residual)

  // An object goes before those that it refers to.
  for scratch in [step, residual] { Console.print("{node.discard(scratch)}") }  // true, and true
  Console.print("{node.object_count()} left")  // 0 left
}
```

**It never frees an object that may still be in use.** It only releases the handle, returns false and leaves the object to the rounds, if any of these holds:
- The object was made on another node, or doesn't live here.
- Another handle refers to it, or mail that this node has sent to itself does.
- A field of another object refers to it. That includes garbage, until the node begins the sweep that will free it. So empty a field to break a cycle of several objects before you discard them.
- Mail or a move has ever taken a reference to it to another node, as `share` does. Nodes don't say when they let go.

Making and discarding an object takes about 30 ns, and a discard that frees nothing costs about what a release does, however large its object is. A node's first discard of one of its own objects counts all its handles and fields, which took 0.3 s for 20,000,000 objects on one node. From then on it keeps the counts, which take two bytes for each object, and can make `load`, `store` and the sweep a few times slower where links have no locality. A node that never discards pays for none of that. At most once a round, a discard during the sweep also empties the fields of all the node's garbage, at about 25 ns an object.

### Moving objects
A node can move its objects at any time, even during a round. They travel in a packet, so give the cluster a `Codec` that turns a value into bytes and back. Every handle, field and mail still refers to the same object afterward. An address never changes, so its `node` is only the object's *home*, where it was made.

```stet
import lab/clustergc { Cluster, Codec }

fn encode(name: Text) -> List<u8> { copy name.bytes }

fn decode(bytes: [u8]) -> Text? { Text(try bytes.utf8()) }

fn main() {
  var cluster = Cluster<Text>.new(3, codec: Codec { encode, decode })
  cell = cluster.node(0).create("cell")
  cell_on_2 = cluster.share(cell, from: 0, to: 2)

  // Node 2 doesn't have to know where the cell has gone.
  cluster.node(0).move(1, [cell], "yours")
  cluster.node(2).send_to_object(cell_on_2, body: "hello")
  for _ in 0..100 { cluster.tick() }

  edit node = cluster.node(1)
  while node.next_mail() is some(mail) {
    // The object may have moved on since its mail arrived.
    object = mail.handles[0]
    if node.is_local(object) {
      // "yours" and then "hello"
      Console.print("{mail.body.utf8_lossy()} for {node.value(object)} from {mail.from}")
    }

    node.release(object)
  }
}
```

Only the listed objects move, and one that's listed twice moves once. They stop being local at once, and no node can read them on the way. Moving to the same node, or moving an empty list, is ordinary mail. An object that's on its way is in no node's `object_count()`.

Mail to an object arrives once, on a node where the object is local at that moment, and stays there if the object moves on. **So an object may have left by the time that its mail is read.** Check `is_local` before you use it. Mail may not catch up with an object that never rests, but it holds up no round meanwhile.

**What a move costs.** Mail that's chasing an object costs more packets with each move that it misses. Nothing else here grows with the number of times that an object has moved.

| For | Messages | Counted in a report's traffic |
|-|-|-|
| A move | One packet. Then the receiver sends one letter to each other node that's home to some of the objects. | No |
| Mail to an object | One packet to its home, and one from there to the node where it lives. If it has left, the mail goes back and waits for news, so each miss costs two more. | No |
| Each round | A node sends each *guest* (an object that has another home) to its home as one reference, in batches. That's a byte or two each, until the round that frees it. The home sends one back if it has found the object in use by some other way. Links between guests of the same node cost nothing more. | Yes |

An object that lives away from its home takes about 250 bytes more, in hash tables on those two nodes, and is slower to read and to mark. Its home keeps its slot and the room for its fields, until the round after the one that frees it. A node that it only passes through can reuse its room at once, or when the node has swept if a round is running.

### On a network of your own
A Node does no input or output. Call `work` when there's time, and carry its packets. If objects move, give every `Node.new` the codec, and note that `receive` can make packets too. They can be delayed and reordered, but **each has to arrive once, intact and at its own node.** A node can't always tell if one doesn't: a repeat can get a live object freed, and a loss can keep the round from ever ending. Node 0 begins each round and has its report.

```stet
import lab/clustergc { Node, Packet }

fn main() {
  var nodes = List.filled_by(4, id => Node<Text>.new(id, 4)), network = List<Packet>()
  nodes[3].release(nodes[3].create("garbage"))

  nodes[0].begin_round()
  while nodes[0].is_collecting() {
    for edit node in nodes {
      node.work(1000)
      network.append(node.take_packets())
    }

    if network.pop() is some(packet) { nodes[packet.to].receive(packet.bytes) }
  }

  Console.print("freed {nodes[0].report()?.freed else panic("it has ended")}")  // freed 1
}
```

## How it works
- **A round marks a snapshot** (core/rounds.stet). Every message carries its sender's round, which tells a node when to join, and whether mail was sent before the round. That mail is marked from as it arrives. A write barrier keeps the fields that are overwritten, and new objects aren't swept.
- **The token has a count for each node** (core/token.stet). So it waits where a slow message is due, and skips the nodes that have nothing new.
- **A move is mail, and an object is marked where it lived as the round began** (core/moves.stet, core/marker.stet). So marking never chases an object. References go to its home, which its host tells in each round that it has it. These notes leave with the token.
- **Mail to an object goes by way of its home** (core/routing.stet), which each host tells as the object arrives. An object leaves no trail.
- **A discard goes by what one node can see** (core/discards.stet): counts of its own handles and fields, and a log of the objects that have gone out in mail. Marking still follows the object's fields, as if they had been overwritten.
- **A batch leaves when it's full, or with the token.** It's sorted and written as gaps, which usually takes a byte or two for each reference.

A round on n nodes sends 3(n − 1) control messages. The token makes at most n − 1 hops, and one more for each batch and each awaited mail.

These are single rounds from bench/, with 64 nodes simulated on one core:

| Shape | Objects | Time | References sent | Batches | Token hops | Bytes |
|-|-:|-:|-:|-:|-:|-:|
| A mesh, a fifth of it dead | 20,000,000 | 0.5 s | 112,000 | 224 | 186 | 184 KB |
| A random graph | 3,200,000 | 0.8 s | 9,232,863 | 4,032 | 126 | 9.3 MB |
| A list whose every link crosses | 100,000 | 0.2 s | 99,999 | 99,999 | 100,062 | 7.2 MB |
| A mesh that has moved from one node to all the others | 4,000,000 | 1.1 s | 4,277,692 | 1,197 | 253 | 5.9 MB |

The list is the worst case, since no link is known until the one before it has been followed.

A round pays for the handles that are held, and for those released since the last round looked at them, however many a node once had. A sweep still takes a step for each 64 objects that its node has ever had room for.

An object takes about 8 bytes, 8 more for each field, and its value as an optional. Room for more than 16 fields is rounded up to a power of two. For each other node that it refers to, a node also keeps up to a bit for every object there. Its log of mail takes up to a bit for each of its own objects, and a byte more if it sends them to itself. Freed memory isn't given back, and freed fields are only reused by an object that needs the same room.

## What's proved, and what's tested
### Proved of a whole cluster
proved.stet makes these claims of real `Node`s and the bytes that they send, for any number of nodes and rounds, any calls by the application (including moves, mail to objects and discards), and any delay and order of packets:
- **Nothing that can be reached is freed,** even if only mail in transit, unread mail or an object that's on its way refers to it. An object that's on its way isn't freed either. A discard only frees the object of its handle, and only if nothing in the cluster can reach it once that handle has gone.
- **An object is never in two places,** counting nodes and packets. Its home gives its address to no other object while it exists, or while anything can reach it.
- **No node sweeps before marking has ended everywhere.** While any node is sweeping, every node has joined the round and has nothing left to scan or send, and no batch or mail from before the round is in transit.
- **Everything that's unreachable when a round begins has been freed once node 0's `is_collecting()` is false.** Here an object also counts as reachable while a node holds it for itself, as it does for mail that's waiting for a moving object. That the node lets go afterward is only tested.
- **If no node calls `create` or `discard` during a round, its report adds up.** `kept` is the number of objects that are left, and `freed` is the rest of those that there were as it began. Each number is the nodes' `object_count()`s, plus the objects on their way. That `object_count()` is right is only tested, and so is `kept` for any other round.
- The token is only sent to a node that it hasn't visited yet, that has received a batch or awaited mail since its last visit, or that has one on the way.

### Proved of each call that returns
- `work` follows no more references than its budget, and frees no more objects. That scanning an object counts against the budget too is only tested. Sending batches doesn't count against it.
- A node's batches never repeat a reference, or a note about a moved object, within a round.
- Only `release` and `discard` end a handle. Only `store` and `value` change the value of an object that stays on its node, or what it refers to, except that `discard` may empty the fields of garbage that's being swept.
- `discard` ends just its own handle, says truly whether it freed the object, frees no other, sends nothing and adds nothing to a report. It doesn't leave a freed object for a sweep to free again.
- `discard` does free an object that was made on the node and lives there, if no other handle or object there refers to it, and the node has no record of mailing it. It's only tested that a node records no object needlessly, and that a field of garbage that's being swept doesn't block a discard.
- `load` gives what's in the field, `store` puts its target there, and `duplicate` gives a new handle to the same object. That `store` changes no other field, and no value, is only tested.
- Mail arrives with the sender, the body and the objects that it was sent with. That `next_mail` hands it over, in order, is only tested.
- `move` takes just the listed objects off the node, and puts each in the packet once. When that's accepted they're local, and refer to the same objects as before. That the value comes through the codec is only tested. If the receiver can't decode a value, it refuses the packet: the objects in it are on no node, and the next round can't end. A `Cluster` panics.
- Mail to an object is sent with its sender, its body, and the object first. A node that receives it delivers it there and then exactly if the object is local. That it's passed on or held unchanged, and so arrives exactly once, is only tested.
- Objects never share a slot or a field. Once they're freed, an object's slot and fields are reused before more are taken for an object of that size.
- A refused packet changes nothing. Mail or a batch is refused if it names an address of the receiver's that isn't in use.
- Every message reads back as it was written. Decoding ends and never panics, whatever the bytes.

### Where the proofs stop
- They don't say that a round ever ends, that a node accepts the packets that it's sent, that `create` succeeds, that a moved object's address is ever reused, or that no call panics. Those are only tested.
- Where a call is proved to leave an object referring to the same objects, it's only tested that each stays in the same field.
- It's only tested that `create` uses the value and the number of fields that it's given, that `value` gives the right object's value, and that `report` gives none until the round has ended.
- The guarantees of a whole cluster assume that no packet is repeated, damaged or given to the wrong node, and that no handle comes from another cluster.
- They're checked for sample types of value, such as Int. The collector never looks at a value, except through the codec.
- They drive the nodes themselves (core/world.stet, which also defines their words). `Cluster` is only tested.

### Checked at run time, on every call
A handle has the node's number and hasn't been released, an object that's read or moved is local, a field that's read exists, and a round only begins on node 0, once the last has ended. A node also checks that the token is sure to come back before it sends a batch, and that it has nothing left to scan or send before it passes the token, sweeps or joins a round.

### Only tested
tests/model.tests runs nodes against a plain graph, with random delivery and a random application that leaves some mail unread. It has thousands of small worlds, 30 of up to 48 nodes, and 30 whose objects have up to 40 fields. Over a thousand more also move objects and send them mail, and over 1,500 discard them. Besides the three guarantees, it checks that:
- Every round ends, with no panic and no packet refused.
- The report matches the packets that were really sent and the objects that were really freed and kept.
- The token's hops and the control messages are within the bounds above.
- Each object is counted, visited and local just where it should be, with its value and fields.
- A discard frees its object unless it has one of the reasons above, in every phase of a round.
- All mail arrives exactly once, and mail to an object arrives where that lives.

Other tests cover that rounds end while the application never stops working or moving an object, that 10,000 moves need no more memory than 1,000, that a million discarded objects need no more than a thousand, that a chain that moved together takes a few batches, that a discard that frees nothing is quick however large its object is, that `work` spends its budget exactly, that later rounds don't pay for released handles or for guests that have gone, that a mesh that's refined again and again needs no more slots, fields or handles, and that a `Cluster` follows each of its options.

### Finding your way in the proof
Each call on a `Node` claims to keep the rules in core/proofs/protocol.stet, marking.stet and tally.stet. The rest follows from those alone, and is best read in this order: order.stet, ending.stet (with core/termination.stet), reach.stet, safety.stet, copies.stet, privacy.stet, garbage.stet, run.stet and census.stet. So a change to a node that keeps those rules leaves these files alone.
