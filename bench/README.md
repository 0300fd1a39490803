# What the collector costs
Here a *guest* is an object that lives away from its home, and its *host* is the node where it lives.

## Rounds
A round on n nodes sends 3(n − 1) control messages. The token makes at most n − 1 hops, and one more for each batch and each awaited mail.

These are single rounds, with 64 nodes simulated on one core. To repeat them, run `stet build bench/main.stet -o tmp/bench && tmp/bench` from the package's top.

| Shape | Objects | Time | References sent | Batches | Token hops | Bytes |
|-|-:|-:|-:|-:|-:|-:|
| A mesh, a fifth of it dead | 20,000,000 | 0.5 s | 112,000 | 224 | 186 | 184 KB |
| A random graph | 3,200,000 | 0.8 s | 9,232,863 | 4,032 | 126 | 9.3 MB |
| A list whose every link crosses | 100,000 | 0.2 s | 99,999 | 99,999 | 100,062 | 7.2 MB |
| A mesh that has moved from one node to all the others | 4,000,000 | 1.1 s | 4,277,692 | 1,197 | 253 | 5.9 MB |

The list is the worst case, since no link is known until the one before it has been followed.

A round pays for the handles that are held, and for those released since the last round looked at them, however many a node once had. A sweep still takes a step for each 64 objects that its node has ever had room for.

## Memory
An object takes about 8 bytes, 8 more for each field, and its value as an optional. Room for more than 16 fields is rounded up to a power of two. For each other node that it refers to, a node also keeps up to a bit for every object there. Its log of mail takes up to a bit for each of its own objects, and a byte more if it sends them to itself. Freed memory isn't given back, and freed fields are only reused by an object that needs the same room.

## Discards
Making and discarding an object takes about 30 ns, and a discard that frees nothing costs about what a release does, however large its object is. A node's first discard of one of its own objects counts all its handles and fields, which took 0.3 s for 20,000,000 objects on one node. From then on it keeps the counts, which take two bytes for each object, and can make `load`, `store` and the sweep a few times slower where links have no locality. A node that never discards pays for none of that. At most once a round, a discard during the sweep also empties the fields of all the node's garbage, at about 25 ns an object.

## Moves
Mail that's chasing an object costs more packets with each move that it misses. Nothing else here grows with the number of times that an object has moved.

| For | Messages | Counted in a report's traffic |
|-|-|-|
| A move | One packet. Then the receiver sends one letter to each other node that's home to some of the objects. | No |
| Mail to an object | One packet to its home, and one from there to the node where it lives. If it has left, the mail goes back and waits for news, so each miss costs two more. | No |
| Each round | A node sends each guest to its home as one reference, in batches. That's a byte or two each, until the round that frees it. The home sends one back if it has found the object in use by some other way. Links between guests of the same node cost nothing more. | Yes |

An object that lives away from its home takes about 250 bytes more, in hash tables on those two nodes, and is slower to read and to mark. Its home keeps its slot and the room for its fields, until the round after the one that frees it. A node that it only passes through can reuse its room at once, or when the node has swept if a round is running.
