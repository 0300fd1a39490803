// The bytes of each part of a message, for the proof that decoding undoes encoding.

part of wire

spec fn message_bytes(message: Message) -> List<u8> {
  [kind_of(message.content).byte] + leb128.encoding(message.round) + content_bytes(message.content)
}

spec fn content_bytes(content: Content) -> List<u8> {
  match content {
    :mail(letter) => letter_bytes(letter)
    :batch(slots) => slots_bytes(slots, slots.size)
    :token(token) => token_bytes(token, token.due.size)
    :swept(report) => report_bytes(report)
    :notes(notes) => notes_bytes(notes)
    :begin | :sweep => []
  }
}

spec fn letter_bytes(letter: Letter) -> List<u8> {
  leb128.encoding(letter.from)
    + addresses_bytes(letter.references, letter.references.size)
    + leb128.encoding(letter.body.size)
    + letter.body
    + errand_bytes(letter.errand)
}

spec fn errand_bytes(errand: Errand) -> List<u8> {
  match errand {
    :plain => []
    :move(travelers) => travelers_bytes(travelers, travelers.size)
    :to_object(tried) => leb128.encoding(tried)
    :announce(arrivals) => arrivals_bytes(arrivals, arrivals.size)
  }
}

// A list's bytes are given as far as its first `done` items, which is what a loop needs.
spec fn addresses_bytes(addresses: [Address], done: Int) -> List<u8> {
  require 0 <= done <= addresses.size

  leb128.encoding(addresses.size) + addresses[..done].flat_map(address_bytes)
}

spec fn address_bytes(address: Address) -> List<u8> {
  leb128.encoding(address.node) + leb128.encoding(address.slot)
}

spec fn travelers_bytes(travelers: [Traveler], done: Int) -> List<u8> {
  require 0 <= done <= travelers.size

  leb128.encoding(travelers.size) + travelers[..done].flat_map(traveler_bytes)
}

spec fn traveler_bytes(traveler: Traveler) -> List<u8> {
  address_bytes(traveler.address)
    + leb128.encoding(traveler.moves)
    + leb128.encoding(traveler.value.size)
    + traveler.value
    + addresses_bytes(traveler.fields, traveler.fields.size)
}

spec fn arrivals_bytes(arrivals: [Arrival], done: Int) -> List<u8> {
  require 0 <= done <= arrivals.size

  leb128.encoding(arrivals.size) + arrivals[..done].flat_map(arrival_bytes)
}

spec fn arrival_bytes(arrival: Arrival) -> List<u8> {
  leb128.encoding(arrival.slot) + leb128.encoding(arrival.moves)
}

spec fn slots_bytes(slots: [u32], done: Int) -> List<u8> {
  require 0 <= done <= slots.size
  decreases done

  if done == 0 { return leb128.encoding(slots.size) }
  slots_bytes(slots, done - 1) + leb128.encoding(gap(slots, done - 1))
}

spec fn gap(slots: [u32], at: Int) -> u32 {
  require 0 <= at < slots.size

  slots[at] -% slot_before(slots, at)
}

spec fn slot_before(slots: [u32], at: Int) -> u32 { slots.get(at - 1) else 0 }

proof fn gap_comes_next(slots: [u32], at: Int, rest: [u8]) {
  require 0 <= at < slots.size
  require (slots_bytes(slots, at) + rest).starts_with(slots_bytes(slots, slots.size))
  claim rest.starts_with(leb128.encoding(gap(slots, at)))

  slots_bytes_grow(slots, at + 1, slots.size)
}

proof fn slots_bytes_grow(slots: [u32], fewer: Int, more: Int) {
  require 0 <= fewer <= more <= slots.size
  claim slots_bytes(slots, more).starts_with(slots_bytes(slots, fewer))
  decreases more

  if fewer < more { slots_bytes_grow(slots, fewer, more - 1) }
}

spec fn notes_bytes(notes: Notes) -> List<u8> {
  leb128.encoding(notes.from) + slots_bytes(notes.slots, notes.slots.size)
}

spec fn token_bytes(token: Token, done: Int) -> List<u8> {
  require 0 <= done <= token.due.size

  leb128.encoding(token.due.size) + token.due[..done].flat_map(signed_bytes)
}

spec fn signed_bytes(number: Int) -> List<u8> {
  leb128.encoding(if number >= 0 { 2 * number } else { -2 * number - 1 })
}

spec fn report_bytes(report: Report) -> List<u8> {
  leb128.encoding(report.freed)
    + leb128.encoding(report.kept)
    + leb128.encoding(report.references)
    + leb128.encoding(report.batches)
    + leb128.encoding(report.token_hops)
    + leb128.encoding(report.control_messages)
    + leb128.encoding(report.bytes)
    + leb128.encoding(report.mail_awaited)
}
