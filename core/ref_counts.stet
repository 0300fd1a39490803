// How many references of one kind there are to each of a node's natives. Only a discard goes by
// these, and a round never does.

import ./address { Address, nowhere }

const largest_small = 255

// A count takes a byte for each slot. The few that don't fit keep the rest in `excess`.
pub type RefCounts { pub readonly node: u32?, small: List<u8> = [], excess: Map<u32, Size> = Map() }
  claim every slot: u32 {
    if @excess.get(slot) is some(excess) { excess > 0 and @small.get(slot) == largest_small }
  }

// Whether these are off, or count just the references in a list.
pub spec fn RefCounts.matches(self, node: u32, targets: [Address]) -> Bool {
  if @is_on() {
    @node == node and every slot: u32 {
      node == nowhere.node or @get(slot) == targets.count_of(Address { node, slot })
    }
  }
}

// Whether each count has changed by `sign` for each reference to its slot.
pub spec fn RefCounts.has_counted(self, earlier: RefCounts, sign: Int, targets: [Address]) -> Bool {
  @node == earlier.node
    and if @node is some(node) {
      every slot: u32 {
        @get(slot) == earlier.get(slot) + sign * targets.count_of(Address { node, slot })
      }
    }
}

// These count nothing, so that a node that never discards doesn't pay for them.
pub fn RefCounts.off() -> RefCounts { RefCounts { node: none } }

pub fn RefCounts.empty(node: u32) -> RefCounts { RefCounts { node } }

pub fn RefCounts.of(node: u32, targets: [Address]) -> RefCounts {
  claim result.node == node and result.matches(node, targets)

  var counts = RefCounts.empty(node)
  counts.add_all(targets)
  counts
}

pub fn RefCounts.is_on(self) -> Bool { @node is not none }

pub fn RefCounts.get(self, slot: u32) -> Int {
  small = Int(@small.get(slot) else 0)
  if small < largest_small { small } else { small + (@excess.get(slot) else 0) }
}

// These three ignore the addresses of other nodes.
pub inline fn RefCounts.add(edit self, target: Address) {
  claim @has_counted(old self, 1, [target])

  if target.node == @node { @increment(target.slot) }
}

pub inline fn RefCounts.remove(edit self, target: Address) {
  claim @has_counted(old self, -1, [target])

  if target.node == @node { @decrement(target.slot) }
}

pub inline fn RefCounts.add_all(edit self, targets: [Address]) {
  claim @has_counted(old self, 1, targets)

  for target in targets { @add(target) }
}

fn RefCounts.increment(edit self, slot: u32) {
  @small.grow_to(Int(slot) + 1, 0)
  if @small[slot] < largest_small { @small[slot] += 1 } else { @excess.get_or_insert(slot, 0) += 1 }
}

fn RefCounts.decrement(edit self, slot: u32) {
  if @small[slot] == largest_small and @excess.swap_remove(slot) is some(excess) {
    if excess > 1 { @excess[slot] = excess - 1 }
  } else {
    @small[slot] -= 1
  }
}
