// The rule about a report's objects that each call on a node keeps, unless it makes or discards
// one.

part of node

// Whether the node has counts for the round, and hasn't sent them to the coordinator.
spec fn Node.has_tally_of(self, round: Int) -> Bool {
  @round == round and (@phase != :idle or @id == coordinator)
}

internal spec fn Node.freed_in(self, round: Int) -> Int {
  if @has_tally_of(round) { @tally.freed } else { 0 }
}

// What the node would add to the round's count of objects kept, if nothing more arrived or was
// freed.
internal spec fn Node.kept_in(self, round: Int) -> Int {
  if @round != round { return @object_count() }
  uncounted = if @phase == :idle { 0 } else { @object_count() + @net_departures }
  if @has_tally_of(round) { @tally.kept + uncounted } else { 0 }
}

internal spec fn Packet.object_count(self) -> Int {
  if @message().content is :mail(letter) { travelers_in(letter).size } else { 0 }
}

internal spec fn Packet.freed(self) -> Int {
  if @message().content is :swept(share) { share.freed } else { 0 }
}

// Objects that left a node before it joined the round have yet to be counted.
internal spec fn Packet.kept_in(self, round: Int) -> Int {
  if @message().content is :swept(share) { return share.kept }
  if @message().round < round { @object_count() } else { 0 }
}

// How many fewer objects there are, on this node and in transit.
internal spec fn Step.loss(self) -> Int {
  @before.object_count()
    + (@input?.object_count() else 0)
    - @after.object_count()
    - @sent.sum(packet => packet.object_count())
}

// Only a sweep ends objects, and those go from kept to freed.
internal spec fn Step.tallies_objects(self) -> Bool {
  is_misdirected = @input is some(packet) and packet.is_share() and @before.id != coordinator
  (@before.phase == :sweeping or @loss() == 0) and (is_misdirected or @tallies_for(@after.round))
}

internal spec fn Step.tallies_for(self, round: Int) -> Bool {
  @after.freed_in(round) + @sent.sum(packet => packet.freed())
      == @before.freed_in(round) + (@input?.freed() else 0) + @loss()
    and @after.kept_in(round) + @sent.sum(packet => packet.kept_in(round))
      == @before.kept_in(round) + (@input?.kept_in(round) else 0) - @loss()
}
