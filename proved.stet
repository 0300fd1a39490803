// The spec's guarantees, proved of real nodes: for any number of them, any calls by the
// application, including moves and discards, and any delay and order of their packets. This file is
// only here for its claims.

import ./core/address { Address, NodeCount }
import ./core/node { BatchSize }
import ./core/world { Event, Run, Transition, World, frees, gives_up, is_steady, spans_round }

// Returns the cluster as it starts, and as it is after each event.
pub fn replay(node_count: NodeCount, batch_size: BatchSize, events: [Event]) -> List<World> {
  claim result.size == events.size + 1

  // Nothing that can be reached is freed, even if only mail in transit refers to it. For a discard,
  // that's once its own handle has gone.
  claim every at, state in result {
    every object: Address {
      if frees(result, at, object) {
        not result[at + 1].can_reach(object)
          and (not state.can_reach(object) or state.is_discard_of(events[at], object))
      }
    }
  }

  // No node sweeps, or frees anything that isn't discarded, before marking has ended everywhere.
  claim every state in result {
    if any node in state.nodes { node.phase == :sweeping } { state.has_marking_ended() }
  }

  claim every at, state in result {
    every object: Address {
      if frees(result, at, object) {
        state.has_marking_ended() or state.is_discard_of(events[at], object)
      }
    }
  }

  // Everything that's unreachable when a round begins is freed by that round's end.
  claim every start, state in result {
    every end in 0..result.size {
      every object: Address {
        if spans_round(result, start, end) and state.is_garbage(object) {
          any at in start..end { frees(result, at, object) }
        }
      }
    }
  }

  // An object is never in two places, and its address is taken for as long as it exists. So no new
  // object gets that. Nor is an address given up while anything can reach it.
  claim every state in result {
    every object: Address { state.copies_of(object) <= Int(state.is_taken(object)) }
  }

  claim every at, state in result {
    every object: Address {
      if gives_up(result, at, object) {
        not result[at + 1].can_reach(object)
          and (not state.can_reach(object) or state.is_discard_of(events[at], object))
      }
    }
  }

  // If no object is made or discarded, a round's report keeps as many objects as are left, and
  // frees the rest of those that there were as it began. Both include the objects that are on their
  // way.
  claim every start, state in result {
    every end in 0..result.size {
      if is_steady(result, events, start, end) and not result[end].is_collecting() {
        result[end].reports_change_from(state)
      }
    }
  }

  // The token never goes to a node for nothing.
  claim every state in result { state.token_has_cause() }

  var latest = World.new(node_count, batch_size)
  var states: List<World> = [latest]
  spec var transitions = List<Transition>()
  for done, event in events {
    invariant states.size == done + 1 and identical(states[done], latest)

    // Each event keeps the rules that Node claims, and the guarantees follow from those alone.
    invariant latest.has_taken_packets() and Run { states, transitions }.is_lawful()
    invariant every at, transition in transitions { transition.only_discards_for(events[at]) }

    transition = latest.apply(event)
    spec transitions = transitions + [transition]
    states.push(latest)
  }

  proof world.guarantees(Run { states, transitions })
  proof world.reports_add_up(Run { states, transitions }, events)
  states
}
