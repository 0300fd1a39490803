// What a packet's bytes mean, in the words that claims use.

part of node

// Bytes that aren't a message are refused, so they count as a message that has no effect.
internal spec fn Packet.message(self) -> Message { message_in(@bytes) }

spec fn message_in(bytes: [u8]) -> Message {
  opaque

  wire.decode(bytes) catch _ { Message { round: 0, content: :begin } }
}

internal spec fn Packet.is_mail(self) -> Bool { @message().content is :mail(_) }

internal spec fn Packet.is_batch(self) -> Bool { @message().content is :batch(_) | :notes(_) }

internal spec fn Packet.is_token(self) -> Bool { @message().content is :token(_) }

internal spec fn Packet.is_share(self) -> Bool { @message().content is :swept(_) }

// A round waits for its own batches, and for the mail that was sent before it.
internal spec fn Packet.is_awaited_by(self, round: Int) -> Bool {
  (@is_batch() and @message().round == round) or (@is_mail() and @message().round + 1 == round)
}

internal spec fn awaited_count(packets: [Packet], round: Int, to: Int) -> Int {
  packets.count(packet => packet.to == to and packet.is_awaited_by(round))
}

internal spec fn Packet.refers_to(self, target: Address) -> Bool {
  match @message().content {
    :mail(letter) => letter.references.has(target)
    :batch(slots) => target.node == @to and slots.has(target.slot)
    :notes(notes) =>
      notes.topic == :in_use and target.node == notes.from and notes.slots.has(target.slot)
    :begin | :token(_) | :sweep | :swept(_) => false
  }
}

internal spec fn times_batched(packets: [Packet], target: Address) -> Int {
  packets.sum(packet => packet.times_in_batch(target))
}

spec fn Packet.times_in_batch(self, target: Address) -> Int {
  claim result >= 0 and (result > 0) == (@is_batch() and @refers_to(target))

  if @message().content is :batch(slots) and target.node == @to {
    slots.count_of(target.slot)
  } else {
    0
  }
}
