// The spec's guarantees, proved of real nodes: for any number of them, any calls by the
// application, and any delay and order of their packets. This file is only here for its claims.

import ./core/address { NodeCount }
import ./core/node { BatchSize }
import ./core/world { Event, World }

// Returns the cluster as it starts, and as it is after each event.
pub fn replay(node_count: NodeCount, batch_size: BatchSize, events: [Event]) -> List<World> {
  claim result.size == events.size + 1

  // No node sweeps before marking has ended everywhere.
  claim every state in result {
    if any node in state.nodes { node.phase == :sweeping } { state.is_quiet() }
  }

  // The token never goes to a node for nothing.
  claim every state in result { state.token_has_cause() }

  var state = World.new(node_count, batch_size)
  var history: List<World> = [state]
  spec var counts = state.first_counts()
  proof world.order_at_first(state)
  proof world.counted_at_first(state)
  for done, event in events {
    invariant history.size == done + 1
    invariant state.has_taken_packets() and state.is_orderly() and state.is_counted(counts)
    invariant every past in history {
      past.token_has_cause()
        and if any node in past.nodes { node.phase == :sweeping } { past.is_quiet() }
    }

    move = state.apply(event)
    proof world.counts_are_kept(move, counts)
    spec counts = move.next_counts(counts)
    proof world.token_has_cause(state, counts)
    history.push(state)
  }

  history
}
