// The nodes stay in step: there's one token while a round marks, and the coordinator knows when the
// round has ended everywhere.

part of world

spec fn World.token_count(self) -> Int {
  @nodes.count(node => node.held_token() is not none)
    + @in_transit.count(packet => packet.is_token())
}

spec fn World.is_marking(self) -> Bool { @token_count() > 0 }

spec fn owes_share(node: Node<Int>, round: Int) -> Bool {
  node.id != coordinator and (node.round != round or node.phase != :idle)
}

spec fn World.is_orderly(self) -> Bool {
  @nodes.size > 0
    and @token_count() <= 1
    and (every id, node in @nodes { node.id == id and @fits_node(node) })
    and (every packet in @in_transit { @fits_packet(packet) })
    and @nodes[coordinator].shares_due() == @shares_to_come()
}

spec fn World.shares_to_come(self) -> Int {
  @nodes.count(node => owes_share(node, @round())) + @in_transit.count(packet => packet.is_share())
}

spec fn World.fits_node(self, node: Node<Int>) -> Bool {
  node.node_count == @nodes.size
    and if node.round == @round() {
      (if @is_marking() { node.phase == :marking }) and if node.round == 0 { node.phase == :idle }
    } else {
      node.round == @round() - 1 and node.phase == :idle and node.held_token() is none
    }
}

spec fn World.fits_packet(self, packet: Packet) -> Bool {
  round = packet.message().round
  packet.to < @nodes.size and round <= @round() and match packet.message().content {
    :mail(_) => round >= @round() - 1
    :begin => true
    :batch(_) | :notes(_) | :token(_) => round == @round()
    :sweep => round < @round() or not @is_marking()
    :swept(_) => packet.to == coordinator
  }
}

// Every node has joined the round and may send no more batches, and nothing is awaited.
spec fn World.is_quiet(self) -> Bool {
  (every node in @nodes {
    node.round == @round() and (node.round == 0 or node.received_in(node.round) == 0)
  }) and every packet in @in_transit { not packet.is_awaited_by(@round()) }
}

proof fn order_at_first(world: World) {
  require world.is_new()
  claim world.is_orderly() and world.is_quiet() and not world.is_marking()
}

proof fn round_has_ended(world: World) {
  require world.is_orderly()
  claim if not world.is_collecting() {
    not world.is_marking()
      and every node in world.nodes { node.round == world.round() and node.phase == :idle }
  }
}

proof fn token_is_kept(move: Move) {
  require move.is_in_order(), move.before.is_orderly()
  claim if move.step.begins() {
    not move.before.is_collecting() and not move.before.is_marking()
  }

  claim if move.step.gives_up_token() { move.before.is_marking() }
  claim move.after.round() == move.before.round() + Int(move.step.begins())
  claim move.after.token_count()
    == move.before.token_count() + Int(move.step.begins()) - Int(move.step.ends_marking())
}

proof fn order_is_kept(move: Move) {
  require move.is_in_order(), move.before.is_orderly()
  require move.before.is_marking() or move.before.is_quiet()
  claim move.after.is_orderly()

  round_has_ended(move.before)
  token_is_kept(move)
  prove every node in move.after.nodes { move.after.fits_node(node) }
  prove every packet in move.after.in_transit { move.after.fits_packet(packet) }
  if move.step.begins() {
    prove move.after.nodes[1..].count(node => owes_share(node, move.after.round()))
      == move.after.nodes.size - 1
  }
}
