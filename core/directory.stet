// Where a node's natives were last known to live, and the mail that's waiting for news of them.
//
// Only mail to objects goes by this. A round finds out for itself where each object is.

import ./handles { Pin }

// Where an object arrived, and how many moves it had made by then. News can come in any order, and
// the count says which is the latest.
pub data Stop { node: u32, moves: Size }

// Mail to an object that's between nodes.
pub data Waiting { from: u32, references: List<Pin>, body: List<u8> }

// Both maps are by this node's slots. A guest has a stop too, for the sake of its count. A stop
// outlasts its object, which does no harm, since a count can start anywhere so long as it rises.
pub type Directory {
  node: u32,
  stops: Map<u32, Stop> = Map(),
  waiting: Map<u32, List<Waiting>> = Map(),
}

pub fn Directory.new(node: u32) -> Directory { Directory { node } }

// How many slots it has a stop for, and how many it has mail for.
pub fn Directory.size(self) -> Int { @stops.size + @waiting.size }

// Records that an object has arrived on this node.
pub fn Directory.arrive(edit self, slot: u32, moves: Size) { @set_stop_here(slot, moves) }

// Records that an object is leaving this node, and returns its count with that move.
pub fn Directory.depart(edit self, slot: u32) -> Size {
  moves = @stops.get(slot)?.moves else 0

  // On its first move, the stop may be that of an earlier object in the slot. Mail would go there
  // in vain, when it should wait here for news.
  @set_stop_here(slot, moves)
  moves + 1
}

fn Directory.set_stop_here(edit self, slot: u32, moves: Size) {
  @stops[slot] = Stop { node: @node, moves }
}

// Records that a native has arrived on another node. Returns false if later news has come already.
pub fn Directory.update(edit self, slot: u32, stop: Stop) -> Bool {
  is_news = stop.moves > (@stops.get(slot)?.moves else 0)
  if is_news { @stops[slot] = stop }
  is_news
}

// Where to look for an absent native, unless it's known to have left there.
pub fn Directory.stop_after(self, slot: u32, tried: Size) -> Stop? {
  stop = try @stops.get(slot)
  if stop.node != @node and stop.moves > tried { stop } else { none }
}

pub fn Directory.hold(edit self, slot: u32, take mail: Waiting) {
  @waiting.get_or_insert(slot, []).push(mail)
}

pub fn Directory.take_waiting(edit self, slot: u32) -> List<Waiting> {
  @waiting.swap_remove(slot) else []
}
