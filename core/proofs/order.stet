// The nodes stay in step: there's one token while a round marks, and the coordinator knows when the
// round has ended everywhere.

part of world

spec fn World.token_count(self) -> Int {
  @nodes.count(node => node.held_token() is not none)
    + @in_transit.count(packet => packet.is_token())
}

spec fn World.is_marking(self) -> Bool { @token_count() > 0 }

spec fn owes_share(node: Node<Int>, round: Int) -> Bool {
  node.id != coordinator and (node.round != round or node.phase != :idle)
}

spec fn World.is_orderly(self) -> Bool {
  @nodes.size > 0
    and @token_count() <= 1
    and (every id, node in @nodes { node.id == id and @fits_node(node) })
    and (every packet in @in_transit { @fits_packet(packet) })
    and @nodes[coordinator].shares_due() == @shares_to_come()
}

spec fn World.shares_to_come(self) -> Int {
  @nodes.count(node => owes_share(node, @round())) + @in_transit.count(packet => packet.is_share())
}

spec fn World.fits_node(self, node: Node<Int>) -> Bool {
  node.node_count == @nodes.size
    and if node.round == @round() {
      (if @is_marking() { node.phase == :marking }) and if node.round == 0 { node.phase == :idle }
    } else {
      node.round == @round() - 1 and node.phase == :idle and node.held_token() is none
    }
}

spec fn World.fits_packet(self, packet: Packet) -> Bool {
  round = packet.message().round
  packet.to < @nodes.size and round <= @round() and match packet.message().content {
    :mail(_) => round >= @round() - 1
    :begin => true
    :batch(_) | :notes(_) | :token(_) => round == @round()
    :sweep => round < @round() or not @is_marking()
    :swept(_) => packet.to == coordinator
  }
}

// Every node has joined the round and may send no more batches, and nothing is awaited.
spec fn World.is_quiet(self) -> Bool {
  (every node in @nodes {
    node.round == @round() and (node.round == 0 or node.received_in(node.round) == 0)
  }) and every packet in @in_transit { not packet.is_awaited_by(@round()) }
}

proof fn order_at_first(world: World) {
  require world.is_new()
  claim world.is_orderly() and world.is_quiet() and not world.is_marking()
}

proof fn round_has_ended(world: World) {
  require world.is_orderly()
  claim if not world.is_collecting() {
    not world.is_marking()
      and every node in world.nodes { node.round == world.round() and node.phase == :idle }
  }
}

proof fn token_is_kept(transition: Transition) {
  require transition.is_in_order(), transition.before.is_orderly()
  claim if transition.step.begins() {
    not transition.before.is_collecting() and not transition.before.is_marking()
  }

  claim if transition.step.gives_up_token() { transition.before.is_marking() }
  claim transition.after.round() == transition.before.round() + Int(transition.step.begins())
  claim transition.after.token_count()
    == transition.before.token_count()
      + Int(transition.step.begins())
      - Int(transition.step.ends_marking())
}

proof fn order_is_kept(transition: Transition) {
  require transition.is_in_order(), transition.before.is_orderly()
  require transition.before.is_marking() or transition.before.is_quiet()
  claim transition.after.is_orderly()

  round_has_ended(transition.before)
  token_is_kept(transition)
  prove every node in transition.after.nodes { transition.after.fits_node(node) }
  prove every packet in transition.after.in_transit { transition.after.fits_packet(packet) }
  if transition.step.begins() {
    prove transition.after.nodes[1..].count(node => owes_share(node, transition.after.round()))
      == transition.after.nodes.size - 1
  }
}
