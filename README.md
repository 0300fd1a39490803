# clustergc
clustergc is a garbage collector for objects that are spread over simulated compute nodes and refer to each other across them. Refining a mesh leaves dead patches that span several nodes, and no node can tell by itself that its share is dead. This package finds and frees them with little traffic, while the application keeps working.

## The main ideas
- A **node** holds objects. A **cluster** is a set of nodes on a simulated network, which delays and reorders their packets. Its time passes in **ticks**.
- An **object** has a value of your own type, and a fixed number of **fields** that refer to objects on any node. It's **local** to the node where it lives, and only that node can read or change it.
- A **handle** is how the application holds an object. It belongs to the node that gave it out, and has to be released there.
- **Mail** is the application's own messages between nodes, which can refer to objects.
- An object lives for as long as it can be reached from a handle or from mail. After that it's **garbage**.
- A **round** is one collection. The nodes first *mark* what can be reached, and send each other *batches* of the references that cross between them. A *token* goes from node to node and counts messages, to tell when marking has ended. Each node then *sweeps*, which frees its garbage. The round ends when node 0 has heard that they all have.

## Freeing a dead patch
Make a project and add the package to it, where DIR is this folder:

    stet new patches tool empty
    cd patches
    stet add DIR lab/clustergc

Put this in src/main.stet, and run it with `stet run`:

```stet
import lab/clustergc { Cluster }

fn main() {
  // The patch is a ring of three cells, one on each node.
  var cluster = Cluster<Int>.new(3)
  patch = List.filled_by(3, id => cluster.node(id).create(0, field_count: 1))
  for id, cell in patch {
    next_id = (id + 1) % 3
    next = cluster.share(patch[next_id], from: next_id, to: id)
    cluster.node(id).store(cell, 0, next)
    cluster.node(id).release(next)
  }

  // The cells still refer to each other, but now nothing else can reach them.
  for id, cell in patch { cluster.node(id).release(cell) }

  // The application goes on working between the round's ticks.
  steps = cluster.node(1).create(0)
  cluster.begin_round()
  while cluster.is_collecting() {
    cluster.node(1).value(steps) += 1
    cluster.tick()
  }

  report = cluster.report() else panic("the round has ended")
  Console.print("The round freed {report.freed} objects and kept {report.kept}.")
  Console.print("The application took {cluster.node(1).value(steps)} steps meanwhile.")
}
```

It prints:

    The round freed 3 objects and kept 1.
    The application took 24 steps meanwhile.

For a larger example, run `stet run demo/main.stet` in this folder. It refines a mesh on 36 nodes.

## The calls
| On a `Cluster` | What it does |
|-|-|
| `new(node_count, options, codec)` | Makes the nodes. `Options` has the seed, the range of delays, the work for each tick and the batch size. Only moves need the codec. |
| `node(id)` | Returns a node to work on. |
| `share(handle, from, to)` | Gives another node a handle at once, for setting up. |
| `begin_round()`, `tick()`, `is_collecting()`, `report()` | Run a round a tick at a time. |
| `collect()` | Runs a whole round, and returns its report. |

| On a `Node` | What it does |
|-|-|
| `create(value, field_count)` | Makes an object, and returns a handle. |
| `value(handle)`, `field_count(handle)` | Read an object that lives on this node. The value can be changed in place. |
| `load(handle, field)`, `store(handle, field, target)` | Read a field as a new handle, or set it. `none` is an empty field. |
| `duplicate(handle)`, `release(handle)`, `holds(handle)` | Manage handles. |
| `discard(handle)` | Releases a handle, frees its object at once if nothing else can refer to that, and says whether it did. |
| `address(handle)`, `is_local(handle)` | Say which object it is, and whether it lives here now. |
| `send(to, handles, body)`, `next_mail()` | Send and read mail. The receiver gets its own handles. |
| `move(to, handles, body)` | Moves local objects to another node, which gets one mail with a handle for each entry. |
| `send_to_object(object, handles, body)` | Sends mail to wherever an object lives. Its first handle is to that object. |
| `object_count()`, `each_value(visit)` | Look at every object that lives here, including garbage that isn't freed yet. |

A `Report` counts the objects that its round `freed` and `kept`. An object that exists throughout the round is kept exactly once, wherever it moves, and one that's made or discarded during it counts at most once. The report also has the collector's own traffic, as `references`, `batches`, `token_hops`, `control_messages`, `messages()` and `bytes`. `mail_awaited` is the mail that the round had to wait for.

### Discarding a scratch object
`discard` releases a handle and frees its object at once, even during a round. It sends no packet, no report counts the object as freed, and whatever its fields referred to is left to the rounds. It only releases the handle, and returns false, if the object may still be in use for one of these reasons:
- The object was made on another node, or doesn't live here.
- Another handle refers to it, or mail that this node has sent to itself does.
- A field of another object refers to it. That includes garbage, until the node begins the sweep that will free it. So discard an object before those that it refers to, and empty a field to break a cycle.
- Mail, `share` or a move has ever taken a reference to it to another node, even if that node has let go.

### Moving objects
A node can move its objects at any time, if the cluster has a `Codec` that turns a value into bytes and back. Every handle, field and mail still refers to the same object afterward. An address never changes, so its `node` is only the object's *home*, where it was made.

```stet
import lab/clustergc { Cluster, Codec }

fn encode(name: Text) -> List<u8> { copy name.bytes }

fn decode(bytes: [u8]) -> Text? { Text(try bytes.utf8()) }

fn main() {
  var cluster = Cluster<Text>.new(3, codec: Codec { encode, decode })
  cell = cluster.node(0).create("cell")
  cell_on_2 = cluster.share(cell, from: 0, to: 2)

  // Node 2 doesn't have to know where the cell has gone.
  cluster.node(0).move(1, [cell], "yours")
  cluster.node(2).send_to_object(cell_on_2, body: "hello")
  for _ in 0..100 { cluster.tick() }

  edit node = cluster.node(1)
  while node.next_mail() is some(mail) {
    // The object may have moved on since its mail arrived.
    object = mail.handles[0]
    if node.is_local(object) {
      // "yours" and then "hello"
      Console.print("{mail.body.utf8_lossy()} for {node.value(object)} from {mail.from}")
    }

    node.release(object)
  }
}
```

Only the listed objects move, once each. They stop being local at once, and no node can read or count them on the way. Moving to the same node, or moving an empty list, is ordinary mail and needs no codec.

Mail to an object arrives once, on a node where the object is local at that moment. **The object may have left by the time that its mail is read,** so check `is_local`. Mail may not catch up with an object that never rests. It then costs two more packets for each miss, but it holds up no round.

### Using a network of your own
A `Node` does no input or output. Call `work(budget)` when there's time, where the budget is about how many handles, objects and fields to look at, and carry its packets. Node 0 begins each round and has its report. If objects move, give every `Node.new` the codec, and note that `receive` can make packets too.

```stet
import lab/clustergc { Node, Packet }

fn main() {
  var nodes = List.filled_by(4, id => Node<Text>.new(id, 4)), network = List<Packet>()
  nodes[3].release(nodes[3].create("garbage"))

  nodes[0].begin_round()
  while nodes[0].is_collecting() {
    for edit node in nodes {
      node.work(1000)
      network.append(node.take_packets())
    }

    if network.pop() is some(packet) { nodes[packet.to].receive(packet.bytes) }
  }

  Console.print("freed {nodes[0].report()?.freed else panic("it has ended")}")  // freed 1
}
```

Packets can be delayed and reordered, but **each has to arrive once, intact and at its own node.** `receive` refuses some bad packets with `BadPacket`, but it can't always tell. A repeated or damaged packet can get a live object freed, and a lost one can keep the round from ever ending.

## Limits and warnings
- **Don't use one cluster's handles in another.** That isn't always noticed, and can read, change or free a different object.
- **Link objects by their fields.** A handle that's kept in a value keeps its object alive until it's released, even after the holder has been freed.
- **A codec has to decode all that it encodes.** Otherwise the receiver refuses the move, its objects are lost, and the next round can't end.
- An object that becomes garbage during a round may last until the next.
- A node holds at most 2^32 − 1 objects, and as many fields. Past that, `create` fails with `Full`.
- Freed memory is reused, but isn't given back. Freed fields only go to an object that needs the same room, and a sweep still takes a step for each 64 objects that its node has ever had room for.

[bench/README.md](bench/README.md) says what everything costs in time, memory and traffic.

These mistakes are checked on every call, and are panics:
- You use a handle that has been released or discarded, or that belongs to another node.
- You read, change or move an object that isn't local, or use a field that isn't there.
- You ask for a node that doesn't exist, or send mail or move an object to one.
- You move objects without a codec.
- You begin a round while one is running.
- You call `begin_round`, `report` or `is_collecting` on any node but node 0.

A node also panics if it has no room for the objects that arrive. A `Cluster` panics if a node refuses a packet, as it does when a value can't be decoded.

## What's proved
These hold of a whole cluster, for any number of nodes and rounds, any calls by the application, and any delay and order of packets. proved.stet claims them of real `Node`s and the bytes that they send.
- **Nothing that can be reached is freed,** even if only mail in transit, unread mail or an object that's on its way refers to it. An object that's on its way isn't freed either. A discard only frees the object of its handle, and only if nothing can reach it once that handle has gone.
- **No node sweeps before marking has ended everywhere.** By then no node has anything left to scan or send, and no batch or mail from before the round is in transit.
- **Everything that's unreachable when a round begins has been freed once the round has ended.** An object counts as reachable while a node holds it for mail that's waiting for a moving object.
- **An object is never in two places.** No other object gets its address while it exists, or while anything can reach it.
- **If nobody calls `create` or `discard` during a round, its report adds up.** `kept` is the number of objects that are left, and `freed` is the rest of those that there were as it began. Both go by the nodes' `object_count()`s, plus the objects on their way.
- The token is only sent to a node that it hasn't visited yet, that has received a batch or awaited mail since its last visit, or that has one on the way.

These hold of each call that returns:
- `work` follows no more references than its budget, and frees no more objects. Sending batches is extra.
- A node's batches never repeat a reference, or a note about a moved object, within a round.
- Only `release` and `discard` end a handle. Only `store` and `value` change the value of an object that stays on its node, or what it refers to, except that `discard` may empty the fields of garbage that's being swept.
- `load` gives what's in the field, `store` puts its target there, and `duplicate` gives a new handle to the same object.
- `discard` ends just its own handle, says truly whether it freed the object, sends nothing and adds nothing to a report. No sweep frees that object again.
- `discard` does free an object that was made on the node and lives there, if no other handle or object there refers to it, and the node has no record of mailing it.
- Mail arrives with the sender, the body and the objects that it was sent with.
- `move` takes just the listed objects off the node, once each. When their packet is accepted they're local, and refer to the same objects as before.
- Mail to an object is sent with its sender, its body, and the object first. A node that receives it delivers it at once exactly if the object is local.
- Objects never share room, and freed room is reused before more is taken for an object of that size.
- A refused packet changes nothing. Mail or a batch is refused if it names an address of the receiver's that isn't in use.
- Every message reads back as it was written. Decoding ends and never panics, whatever the bytes.

The proofs assume that no packet is repeated, damaged or given to the wrong node, and that no handle comes from another cluster. They're checked for sample types of value, such as Int.

## What's only tested
Most of these are checked by tests/model.tests, which runs thousands of random applications on up to 48 nodes, beside a plain graph.
- Every round ends, even if the application never stops. In correct use nothing panics, no packet is refused and `create` succeeds.
- A `Cluster` drives its nodes properly, and follows each of its options.
- A report's traffic is what was really sent, and is within the bounds in bench/README.md. There's no report until the round has ended.
- `object_count()` and `each_value` are right, and so is `kept` in a round that makes or discards objects.
- `create` uses the value and the number of fields that it's given, and `value` gives the right object's value. `store` changes no other field, and no value.
- When an object is left alone or moved, each reference stays in the same field. A moved value comes through the codec, and a moved object's address is reused in the end.
- All mail arrives exactly once, and `next_mail` hands it over in order. Mail to an object is passed on or held unchanged, and a node that held it lets go afterward.
- A discard frees its object unless it has one of the reasons above, and is quick if it frees nothing.
- `work` spends its budget exactly, and later rounds don't pay for released handles or for objects that have gone.
- Memory doesn't grow with repeated moves, discards or refinements of a mesh.

[core/README.md](core/README.md) explains how the collector works, for anyone who wants to change it.
