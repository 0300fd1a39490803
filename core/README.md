# How the collector works
- **A round marks a snapshot** (rounds.stet). Every message carries its sender's round, which tells a node when to join, and whether mail was sent before the round. That mail is marked from as it arrives. A write barrier keeps the fields that are overwritten, and new objects aren't swept.
- **The token has a count for each node** (token.stet). So it waits where a slow message is due, and skips the nodes that have nothing new.
- **A packet is checked before it changes anything** (receiving.stet). That file has every reason for a refusal, and wire.stet has the bytes.
- **A move is mail, and an object is marked where it lived as the round began** (moves.stet, marker.stet). So marking never chases an object. References go to its home, which its host tells in each round that it has it. These notes leave with the token.
- **Mail to an object goes by way of its home** (routing.stet), which each host tells as the object arrives. An object leaves no trail.
- **A discard goes by what one node can see** (discards.stet): counts of its own handles and fields, and a log of the objects that have gone out in mail. Marking still follows the object's fields, as if they had been overwritten.
- **A batch leaves when it's full, or with the token.** It's sorted and written as gaps, which usually takes a byte or two for each reference.

A node checks at run time that the token is sure to come back before it sends a batch, and that it has nothing left to scan or send before it passes the token, sweeps or joins a round.

## Finding your way in the proof
Each call on a `Node` claims to keep the rules in proofs/protocol.stet, marking.stet and tally.stet. The rest follows from those alone, and is best read in this order: order.stet, ending.stet (with termination.stet, in this folder), reach.stet, safety.stet, copies.stet, privacy.stet, garbage.stet, run.stet and census.stet. So a change to a node that keeps those rules leaves these files alone.

The claims in proved.stet drive the nodes through world.stet, which also defines their words.
