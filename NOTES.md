# Notes

## Open questions about the spec
- **Should a handle from another cluster be refused?** A handle only records its node's number, so
  the node with that number in another cluster can take it for one of its own. Releasing it there
  lets an object that's in use be freed, with no warning. To tell clusters apart, either every
  importer has to grant the package `Random`, or callers have to name each cluster.
- **How small is "small" traffic?** The spec gives no number. Rule 5 is the reading used here.
  It depends on neighbors sharing a node. A mesh of a million cells on 48 nodes takes 94 batches if
  it's cut into strips, and about 900,000 if its cells are dealt out at random.
- **Can the network lose or repeat a message, and can a node crash?** The spec only speaks of delay
  and reordering, so every packet is taken to arrive exactly once, and no node fails. If a letter
  arrives twice, it's counted in place of one that's still in transit, and that one's objects can be
  freed with no warning. If one is lost, the round never ends, and no other can begin.

## Rules that must always hold
1. Nothing that the application can still reach is freed, even if its only reference is in a message
   in transit, and whatever the application does during a round.
2. No node sweeps before marking has ended everywhere, however messages are delayed or reordered.
3. Everything that's unreachable when a round begins is freed by that round's end, including patches
   that span several nodes.
4. The nodes keep working during a round, and the round ends even if they never stop.
5. Traffic stays small. A node sends each remote reference at most once a round, in a batch, and a
   slow message causes at most one extra token hop, however long it takes.
6. The report's counts are what really crossed the network and what was really freed.

## Other rules
- An object that becomes garbage during a round, or is made during one, may last until the next.
- Mail that has arrived keeps its objects alive until it's read and its handles are released.
- `next_mail` gives mail in the order that it arrived, which needn't be the order that it was sent.
- A round waits for all the mail that was sent before it, even mail with no references.
- The budget of `work` covers scanning and sweeping. Sending the batches that are ready is extra.
- A round ends when node 0 has heard that every node has swept.
- `receive` fails with `BadPacket` if the bytes aren't a message, name a node or a local object that
  doesn't exist, or don't fit the stage of the round. It can't notice every repeat or all damage.
- A node holds at most 2^32 − 1 objects, and as many fields. Past that, `create` fails with `Full`.
  Room that's rounded up or waiting to be reused counts too, so no object has over 2^31 fields.
