# Notes

## Rules that must always hold
These take it that every packet arrives exactly once, and that no node crashes.
1. Nothing that the application can still reach is freed, by a round or by a discard. That holds
   even if its only reference is in a message in transit, and whatever the application does during
   a round. A discard frees no object but its own, and leaves that if only a round could tell.
2. No node sweeps before marking has ended everywhere, however messages are delayed or reordered.
3. Everything that's unreachable when a round begins is freed by that round's end, including patches
   that span several nodes, and objects that have moved. No object is ever freed twice.
4. The nodes keep working during a round, since each slice of it keeps to its budget. The round ends
   even if they never stop working, or never stop moving objects.
5. Traffic stays small. A node sends each remote reference at most once a round, in a batch, and a
   slow message causes at most one extra token hop, however long it takes. Links within a patch that
   moved together don't cost a message each, and a discard sends no packet.
6. The report's counts are what really crossed the network and what its round really swept. An
   object that exists throughout a round counts as kept exactly once, wherever it lives or travels,
   and that takes no extra message.
7. A move never loses, duplicates or changes an object. It lives on exactly one node or is on its
   way to one, and every reference to it stays good. Its address never changes, and no other living
   object has it.
8. Mail to an object arrives exactly once, on a node where the object is local at that moment. It
   needn't catch up with an object that never rests, so long as it arrives when the object does.
9. Memory and a round's traffic don't grow with the number of times that an object has moved, or
   with the number of scratch objects that are made and discarded in turn, even during a round.
10. A handle stays good until it's released or discarded, and a released one is still refused,
    however many others come and go.

## Other rules
- Mail that has arrived keeps its objects alive until it's read and its handles are released.
- `next_mail` gives mail in the order that it arrived, which needn't be the order that it was sent.
- A round waits for all the mail that was sent before it, even mail with no references. For mail to
  an object, it only waits for the hop that was under way.
- The budget of `work` doesn't cover listing a node's guests as it joins a round, or freeing the
  room that guests have left.
- `receive` fails with `BadPacket` if the bytes aren't a message, name a node or a local object that
  doesn't exist, bring an object that's already there, or don't fit the stage of the round. A move
  is refused as `malformed` by a node that has no codec, or can't decode a value.
- Room that's rounded up or waiting to be reused counts toward a node's limit on fields, so no
  object has over 2^31 fields.
- Mail to an object goes in a packet even if the object is local, as mail to the same node does.
