# Notes

## Open questions about the spec
- **How small is "small" traffic?** The spec gives no number. Rule 5 is the reading used here.
- **Can the network lose or repeat a message, and can a node crash?** The spec only speaks of delay
  and reordering, so every packet is taken to arrive exactly once, and no node fails.

## Rules that must always hold
1. Nothing that the application can still reach is freed, even if its only reference is in a message
   in transit, and whatever the application does during a round.
2. No node sweeps before marking has ended everywhere, however messages are delayed or reordered.
3. Everything that's unreachable when a round begins is freed by that round's end, including patches
   that span several nodes.
4. The nodes keep working during a round, and the round ends even if they never stop.
5. Traffic stays small. A node sends each remote reference at most once a round, in a batch, and a
   slow message causes no extra token hops.
6. The report's counts are what really crossed the network and what was really freed.
