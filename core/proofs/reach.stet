// A group that nothing leads into can't be reached, and nothing will ever lead into it again.

part of world

spec fn World.is_cut_off(self, group: Group) -> Bool {
  (every node in @nodes { node.knows(group) and node.avoids(group) })
    and every packet in @in_transit { packet.avoids(group) }
}

// This much is enough to say that it can't be reached now.
spec fn World.is_sealed(self, group: Group) -> Bool {
  every target: Address {
    if group.has(target) {
      not @is_root(target) and every source: Address {
        if @has_link(source, target) { group.has(source) }
      }
    }
  }
}

// A group is made by filtering this.
spec fn all_addresses() -> List<Address> {
  opaque

  claim every address: Address { result.has(address) }

  addresses_below(1 << 32)
}

spec fn addresses_below(node_count: Int) -> List<Address> {
  require 0 <= node_count <= 1 << 32
  claim every address: Address {
    if address.node < node_count { result.has(address) }
  }

  decreases node_count

  if node_count == 0 { return [] }
  addresses_below(node_count - 1) + slots_below(u32(node_count - 1), 1 << 32)
}

spec fn slots_below(node: u32, slot_count: Int) -> List<Address> {
  require 0 <= slot_count <= 1 << 32
  claim every address: Address {
    if address.node == node and address.slot < slot_count { result.has(address) }
  }

  decreases slot_count

  if slot_count == 0 { return [] }
  slots_below(node, slot_count - 1) + [Address { node, slot: u32(slot_count - 1) }]
}

// The group's members whose addresses haven't been given up.
spec fn World.remnant_of(self, group: Group) -> Group {
  opaque

  claim every object: Address {
    result.has(object) == (group.has(object) and @is_taken(object))
  }

  Group { members: group.members.filter(object => @is_taken(object)) }
}

proof fn sealed_is_unreachable(world: World, group: Group) {
  require world.is_sealed(group)
  claim every object: Address {
    if group.has(object) { not world.can_reach(object) }
  }

  prove every length: Length {
    every object: Address {
      if group.has(object) { not world.is_within(length.links, object) }
    }
  } by {
    no_path_enters(world, group, length.links)
  }
}

proof fn no_path_enters(world: World, group: Group, links: Int) {
  require world.is_sealed(group)
  claim every object: Address {
    if group.has(object) { not world.is_within(links, object) }
  }

  decreases links

  if links > 0 { no_path_enters(world, group, links - 1) }
}

proof fn stays_cut_off(transition: Transition, group: Group) {
  require transition.is_orderly(),
    transition.step.marks_soundly(),
    transition.before.is_cut_off(group)
  require transition.after.has_no_duplicates()
  claim transition.after.is_cut_off(transition.after.remnant_of(group))
    and transition.step.leaves_white(group)

  prove every node in transition.after.nodes { node.avoids(group) }
  prove every packet in transition.after.in_transit { packet.avoids(group) }
  prove every node in transition.after.nodes {
    every source: Address {
      if node.has_object(source) { transition.after.is_taken(source) }
    }
  } by {
    counted_where_it_lives(transition.after, source)
  }
}
