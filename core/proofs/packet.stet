// What a packet's bytes mean, in the words that claims use.

part of node

// Bytes that aren't a message are refused, so they count as a message that has no effect.
internal spec fn Packet.message(self) -> Message { message_in(@bytes) }

spec fn message_in(bytes: [u8]) -> Message {
  opaque

  wire.decode(bytes) catch _ { Message { round: 0, content: :begin } }
}

internal spec fn Packet.is_mail(self) -> Bool { @message().content is :mail(_) }

internal spec fn Packet.is_batch(self) -> Bool { @message().content is :batch(_) | :notes(_) }

internal spec fn Packet.is_token(self) -> Bool { @message().content is :token(_) }

internal spec fn Packet.is_share(self) -> Bool { @message().content is :swept(_) }

// A round waits for its own batches, and for the mail that was sent before it.
internal spec fn Packet.is_awaited_by(self, round: Int) -> Bool {
  (@is_batch() and @message().round == round) or (@is_mail() and @message().round + 1 == round)
}

internal spec fn awaited_count(packets: [Packet], round: Int, to: Int) -> Int {
  packets.count(packet => packet.to == to and packet.is_awaited_by(round))
}

internal spec fn Packet.refers_to(self, target: Address) -> Bool {
  match @message().content {
    :mail(letter) => letter_refers_to(letter, target)
    :batch(slots) => target.node == @to and slots.has(target.slot)
    :notes(notes) =>
      notes.topic == :in_use and target.node == notes.from and notes.slots.has(target.slot)
    :begin | :token(_) | :sweep | :swept(_) => false
  }
}

internal spec fn times_batched(packets: [Packet], target: Address) -> Int {
  packets.sum(packet => packet.times_in_batch(target))
}

internal spec fn Packet.times_in_batch(self, target: Address) -> Int {
  claim result >= 0 and (result > 0) == (@message().content is :batch(_) and @refers_to(target))

  if @message().content is :batch(slots) and target.node == @to {
    slots.count_of(target.slot)
  } else {
    0
  }
}

spec fn letter_refers_to(letter: Letter, target: Address) -> Bool {
  letter.references.has(target) or any_refers_to(travelers_in(letter), target)
}

spec fn travelers_in(letter: Letter) -> List<Traveler> {
  if letter.errand is :move(travelers) { travelers } else { [] }
}

spec fn any_refers_to(travelers: [Traveler], target: Address) -> Bool {
  any traveler in travelers { traveler.address == target or traveler.fields.has(target) }
}

spec fn all_avoid(travelers: [Traveler], group: Group) -> Bool {
  every traveler in travelers {
    not group.has(traveler.address) and group.has_none_of(traveler.fields)
  }
}

spec fn copies_among(travelers: [Traveler], object: Address) -> Int {
  travelers.count(traveler => traveler.address == object)
}

// How many times the object itself is in the packet.
internal spec fn Packet.copies_of(self, object: Address) -> Int {
  claim result >= 0 and if result > 0 { @is_mail() and @refers_to(object) }

  if @message().content is :mail(letter) { copies_among(travelers_in(letter), object) } else { 0 }
}

internal spec fn copies_in(packets: [Packet], object: Address) -> Int {
  packets.sum(packet => packet.copies_of(object))
}

internal spec fn times_noted(packets: [Packet], from: Int, note: Note) -> Int {
  packets.sum(packet => packet.times_in_notes(from, note))
}

internal spec fn Packet.times_in_notes(self, from: Int, note: Note) -> Int {
  claim result >= 0 and if result > 0 { @is_batch() and @to == note.to }

  if @message().content is :notes(notes) and notes.from == from {
    notes.count_of(@to, note)
  } else {
    0
  }
}

spec fn Packet.is_from(self, id: Int) -> Bool {
  if @message().content is :notes(notes) { notes.from == id }
}

internal spec fn times_mailed(packets: [Packet], target: Address) -> Int {
  packets.sum(packet => packet.times_in_mail(target))
}

// This leaves out the objects that a letter moves, and their fields.
internal spec fn Packet.times_in_mail(self, target: Address) -> Int {
  claim result >= 0 and if result > 0 { @is_mail() and @refers_to(target) }

  if @message().content is :mail(letter) { letter.references.count_of(target) } else { 0 }
}

// Whether it tells no other node of the object than its home, and has no reference that
// `times_in_mail` would miss.
internal spec fn Packet.keeps_home(self, object: Address) -> Bool {
  if @refers_to(object) {
    @to == object.node and if @is_mail() { @times_in_mail(object) > 0 }
  }
}
