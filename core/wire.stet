// The messages between nodes, and their bytes.
//
// A packet is a byte for its kind, its round, and then its contents. Every number is a varint, and
// every list begins with its size.
//
// Each part has a spec function that gives its bytes. Its writer claims to append those, and its
// reader claims that if they come next, it returns the same value and moves past them.

part proofs/wire

import cursor { Cursor }
import leb128
import ./address { Address }
import ./note { Notes, Topic }
import ./report { Report }
import ./token { Token }

// The round is the last one that the sender had joined, or 0 if it hasn't joined any.
pub data Message { round: Size, content: Content }

pub type Content =
  // The application's own message.
  | mail(Letter)
  | begin
  // Slots to mark on the receiver, in rising order. Each is written as the gap from the last.
  | batch(List<u32>)
  | token(Token)
  | sweep
  // The sender has finished the round, and this is its share of the report.
  | swept(Report)
  // A batch about objects that live away from their homes. Its slots are written the same way.
  | notes(Notes)

pub data Letter { from: u32, references: List<Address>, body: List<u8>, errand: Errand = :plain }

// What else a letter is for. It's given by the packet's kind, so plain mail pays nothing for it.
pub type Errand =
  | plain
  // It brings the objects that it refers to, once each.
  | move(List<Traveler>)
  // It's for the first object that it refers to. The number is how many moves that had made to the
  // last place where its home sent this letter, or 0.
  | to_object(Size)
  // It only tells the receiver that some of its natives now live on the sender.
  | announce(List<Arrival>)

// An object that's on its way to another node. An empty field is `nowhere`, and `moves` counts this
// move too.
pub data Traveler { address: Address, moves: Size, value: List<u8>, fields: List<Address> }

pub data Arrival { slot: u32, moves: Size }

// What a packet holds, and the byte that it begins with. Each errand and each topic of notes is a
// kind of its own.
table Kind     | byte: u8 {
  plain_mail   | 0
  begin        | 1
  batch        | 2
  token        | 3
  sweep        | 4
  swept        | 5
  hosted_notes | 6
  in_use_notes | 7
  move         | 8
  to_object    | 9
  announce     | 10
}

// The bytes aren't a message.
pub data Malformed {}

pub fn encode(message: Message) -> List<u8> {
  claim decode(result) == message

  var out: List<u8> = [kind_of(message.content).byte]
  put(edit out, message.round)
  match message.content {
    :mail(letter) => put_letter(edit out, letter)
    :batch(slots) => put_slots(edit out, slots)
    :token(token) => put_token(edit out, token)
    :swept(report) => put_report(edit out, report)
    :notes(notes) => put_notes(edit out, notes)
    :begin | :sweep => {}
  }

  out
}

pub fn decode(bytes: [u8]) -> Message fails Malformed {
  claim never panics
  claim terminates
  claim every sent: Message {
    if bytes == message_bytes(sent) { succeeds and result == sent }
  }

  var input = cursor.new(bytes)
  message = read_message(edit input) catch _ { fail Malformed {} }
  if not input.is_at_end() { fail Malformed {} }
  message
}

fn kind_of(content: Content) -> Kind {
  match content {
    :mail(letter) => errand_kind(letter.errand)
    :begin => :begin
    :batch(_) => :batch
    :token(_) => :token
    :sweep => :sweep
    :swept(_) => :swept
    :notes(notes) => if notes.topic == :hosted { :hosted_notes } else { :in_use_notes }
  }
}

table errand_kind(errand: Errand) -> Kind {
  :plain        => :plain_mail
  :move(_)      => :move
  :to_object(_) => :to_object
  :announce(_)  => :announce
}

fn kind_with(byte: u8) -> Kind {
  claim every kind: Kind {
    if kind.byte == byte { succeeds and result == kind }
  }

  Kind.all.first_where(kind => kind.byte == byte) else fail Malformed {}
}

fn read_message(edit input: Cursor) -> Message {
  claim every sent: Message {
    if (old input.rest).starts_with(message_bytes(sent)) {
      succeeds and result == sent and old input.rest == message_bytes(sent) + input.rest
    }
  }

  kind = kind_with(input.u8())
  round = read_size(edit input)
  content: Content = match kind {
    :plain_mail | :move | :to_object | :announce => :mail(read_letter(edit input, kind))
    :begin => :begin
    :batch => :batch(read_slots(edit input))
    :token => :token(read_token(edit input))
    :sweep => :sweep
    :swept => :swept(read_report(edit input))
    :hosted_notes => :notes(read_notes(edit input, :hosted))
    :in_use_notes => :notes(read_notes(edit input, :in_use))
  }

  Message { round, content }
}

inline fn put(edit out: List<u8>, number: Size) { leb128.put(edit out, u64(number)) }

inline fn read_u32(edit input: Cursor) -> u32 {
  claim every sent: u32 {
    if (old input.rest).starts_with(leb128.encoding(sent)) {
      succeeds and result == sent and old input.rest == leb128.encoding(sent) + input.rest
    }
  }

  u32.of(input.varint()) else fail Malformed {}
}

fn read_size(edit input: Cursor) -> Size {
  claim every sent: Size {
    if (old input.rest).starts_with(leb128.encoding(sent)) {
      succeeds and result == sent and old input.rest == leb128.encoding(sent) + input.rest
    }
  }

  input.varint_size()
}

fn put_letter(edit out: List<u8>, letter: Letter) {
  claim out == old out + letter_bytes(letter)

  put(edit out, letter.from)
  put_addresses(edit out, letter.references)
  cursor.put_length_prefixed(edit out, letter.body)
  match letter.errand {
    :plain => {}
    :move(travelers) => put_travelers(edit out, travelers)
    :to_object(tried) => put(edit out, tried)
    :announce(arrivals) => put_arrivals(edit out, arrivals)
  }
}

fn read_letter(edit input: Cursor, kind: Kind) -> Letter {
  claim every sent: Letter {
    if errand_kind(sent.errand) == kind and (old input.rest).starts_with(letter_bytes(sent)) {
      succeeds and result == sent and old input.rest == letter_bytes(sent) + input.rest
    }
  }

  from = read_u32(edit input)
  references = read_addresses(edit input)
  body = copy input.length_prefixed()
  errand: Errand = match kind {
    :move => :move(read_travelers(edit input))
    :to_object => :to_object(read_size(edit input))
    :announce => :announce(read_arrivals(edit input))
    else => :plain
  }

  Letter { from, references, body, errand }
}

fn put_travelers(edit out: List<u8>, travelers: [Traveler]) {
  claim out == old out + travelers_bytes(travelers, travelers.size)

  put(edit out, travelers.size)
  for at, traveler in travelers {
    invariant out == old out + travelers_bytes(travelers, at)

    put_traveler(edit out, traveler)
  }
}

fn read_travelers(edit input: Cursor) -> List<Traveler> {
  claim every sent: List<Traveler> {
    if (old input.rest).starts_with(travelers_bytes(sent, sent.size)) {
      succeeds
        and result == sent
        and old input.rest == travelers_bytes(sent, sent.size) + input.rest
    }
  }

  count = read_size(edit input)
  var travelers = List<Traveler>()
  for at in 0..count {
    invariant every sent: List<Traveler> {
      if (old input.rest).starts_with(travelers_bytes(sent, sent.size)) {
        count == sent.size
          and travelers == sent[..at]
          and old input.rest == travelers_bytes(sent, at) + input.rest
      }
    }

    travelers.push(read_traveler(edit input))
  }

  travelers
}

fn put_traveler(edit out: List<u8>, traveler: Traveler) {
  claim out == old out + traveler_bytes(traveler)

  put(edit out, traveler.address.node)
  put(edit out, traveler.address.slot)
  put(edit out, traveler.moves)
  cursor.put_length_prefixed(edit out, traveler.value)
  put_addresses(edit out, traveler.fields)
}

fn read_traveler(edit input: Cursor) -> Traveler {
  claim if succeeds { input.rest.size < old input.rest.size }
  claim every sent: Traveler {
    if (old input.rest).starts_with(traveler_bytes(sent)) {
      succeeds and result == sent and old input.rest == traveler_bytes(sent) + input.rest
    }
  }

  address = read_address(edit input)
  moves = read_size(edit input)
  value = copy input.length_prefixed()
  Traveler { address, moves, value, fields: read_addresses(edit input) }
}

fn put_arrivals(edit out: List<u8>, arrivals: [Arrival]) {
  claim out == old out + arrivals_bytes(arrivals, arrivals.size)

  put(edit out, arrivals.size)
  for at, arrival in arrivals {
    invariant out == old out + arrivals_bytes(arrivals, at)

    put_arrival(edit out, arrival)
  }
}

fn read_arrivals(edit input: Cursor) -> List<Arrival> {
  claim every sent: List<Arrival> {
    if (old input.rest).starts_with(arrivals_bytes(sent, sent.size)) {
      succeeds and result == sent and old input.rest == arrivals_bytes(sent, sent.size) + input.rest
    }
  }

  count = read_size(edit input)
  var arrivals = List<Arrival>()
  for at in 0..count {
    invariant arrivals.size + input.rest.size <= old input.rest.size
    invariant every sent: List<Arrival> {
      if (old input.rest).starts_with(arrivals_bytes(sent, sent.size)) {
        count == sent.size
          and arrivals == sent[..at]
          and old input.rest == arrivals_bytes(sent, at) + input.rest
      }
    }

    arrivals.push(read_arrival(edit input))
  }

  arrivals
}

fn put_arrival(edit out: List<u8>, arrival: Arrival) {
  claim out == old out + arrival_bytes(arrival)

  put(edit out, arrival.slot)
  put(edit out, arrival.moves)
}

fn read_arrival(edit input: Cursor) -> Arrival {
  claim every sent: Arrival {
    if (old input.rest).starts_with(arrival_bytes(sent)) {
      succeeds and result == sent and old input.rest == arrival_bytes(sent) + input.rest
    }
  }

  Arrival { slot: read_u32(edit input), moves: read_size(edit input) }
}

fn put_addresses(edit out: List<u8>, addresses: [Address]) {
  claim out == old out + addresses_bytes(addresses, addresses.size)

  put(edit out, addresses.size)
  for at, address in addresses {
    invariant out == old out + addresses_bytes(addresses, at)

    put(edit out, address.node)
    put(edit out, address.slot)
  }
}

fn read_addresses(edit input: Cursor) -> List<Address> {
  claim every sent: List<Address> {
    if (old input.rest).starts_with(addresses_bytes(sent, sent.size)) {
      succeeds
        and result == sent
        and old input.rest == addresses_bytes(sent, sent.size) + input.rest
    }
  }

  count = read_size(edit input)
  var addresses = List<Address>()
  for at in 0..count {
    // A list is never longer than its bytes, which is how claims know that `decode` returns.
    invariant addresses.size + input.rest.size <= old input.rest.size
    invariant every sent: List<Address> {
      if (old input.rest).starts_with(addresses_bytes(sent, sent.size)) {
        count == sent.size
          and addresses == sent[..at]
          and old input.rest == addresses_bytes(sent, at) + input.rest
      }
    }

    addresses.push(read_address(edit input))
  }

  addresses
}

fn read_address(edit input: Cursor) -> Address {
  claim every sent: Address {
    if (old input.rest).starts_with(address_bytes(sent)) {
      succeeds and result == sent and old input.rest == address_bytes(sent) + input.rest
    }
  }

  Address { node: read_u32(edit input), slot: read_u32(edit input) }
}

// Slots that are out of order still read back the same, since the gaps wrap. They only take more
// bytes.
fn put_slots(edit out: List<u8>, slots: [u32]) {
  claim out == old out + slots_bytes(slots, slots.size)

  put(edit out, slots.size)
  var last: u32 = 0
  for at, slot in slots {
    invariant out == old out + slots_bytes(slots, at) and last == slot_before(slots, at)

    put(edit out, slot -% last)
    last = slot
  }
}

fn read_slots(edit input: Cursor) -> List<u32> {
  claim every sent: List<u32> {
    if (old input.rest).starts_with(slots_bytes(sent, sent.size)) {
      succeeds and result == sent and old input.rest == slots_bytes(sent, sent.size) + input.rest
    }
  }

  count = read_size(edit input)
  var slots = List<u32>(), last: u32 = 0
  for at in 0..count {
    invariant slots.size + input.rest.size <= old input.rest.size
    invariant every sent: List<u32> {
      if (old input.rest).starts_with(slots_bytes(sent, sent.size)) {
        count == sent.size
          and slots == sent[..at]
          and last == slot_before(sent, at)
          and old input.rest == slots_bytes(sent, at) + input.rest
      }
    }

    prove every sent: List<u32> {
      if (old input.rest).starts_with(slots_bytes(sent, sent.size)) {
        input.rest.starts_with(leb128.encoding(gap(sent, at)))
      }
    } by {
      gap_comes_next(sent, at, input.rest)
    }

    last = last +% read_u32(edit input)
    slots.push(last)
  }

  slots
}

fn put_notes(edit out: List<u8>, notes: Notes) {
  claim out == old out + notes_bytes(notes)

  put(edit out, notes.from)
  put_slots(edit out, notes.slots)
}

fn read_notes(edit input: Cursor, topic: Topic) -> Notes {
  claim every sent: Notes {
    if sent.topic == topic and (old input.rest).starts_with(notes_bytes(sent)) {
      succeeds and result == sent and old input.rest == notes_bytes(sent) + input.rest
    }
  }

  Notes { topic, from: read_u32(edit input), slots: read_slots(edit input) }
}

fn put_token(edit out: List<u8>, token: Token) {
  claim out == old out + token_bytes(token, token.due.size)

  put(edit out, token.due.size)
  for at, count in token.due {
    invariant out == old out + token_bytes(token, at)

    put_signed(edit out, count)
  }
}

fn read_token(edit input: Cursor) -> Token {
  claim every sent: Token {
    if (old input.rest).starts_with(token_bytes(sent, sent.due.size)) {
      succeeds
        and result == sent
        and old input.rest == token_bytes(sent, sent.due.size) + input.rest
    }
  }

  count = read_size(edit input)
  var due = List<Int>()
  for at in 0..count {
    invariant due.size + input.rest.size <= old input.rest.size
    invariant every sent: Token {
      if (old input.rest).starts_with(token_bytes(sent, sent.due.size)) {
        count == sent.due.size
          and due == sent.due[..at]
          and old input.rest == token_bytes(sent, at) + input.rest
      }
    }

    due.push(read_signed(edit input))
  }

  Token { due }
}

fn put_signed(edit out: List<u8>, number: Int) {
  claim out == old out + signed_bytes(number)

  leb128.put_zigzag(edit out, number)
}

fn read_signed(edit input: Cursor) -> Int {
  claim every sent: Int {
    if (old input.rest).starts_with(signed_bytes(sent)) {
      succeeds and result == sent and old input.rest == signed_bytes(sent) + input.rest
    }
  }

  input.zigzag_varint()
}

fn put_report(edit out: List<u8>, report: Report) {
  claim out == old out + report_bytes(report)

  put(edit out, report.freed)
  put(edit out, report.kept)
  put(edit out, report.references)
  put(edit out, report.batches)
  put(edit out, report.token_hops)
  put(edit out, report.control_messages)
  put(edit out, report.bytes)
  put(edit out, report.mail_awaited)
}

fn read_report(edit input: Cursor) -> Report {
  claim every sent: Report {
    if (old input.rest).starts_with(report_bytes(sent)) {
      succeeds and result == sent and old input.rest == report_bytes(sent) + input.rest
    }
  }

  Report {
    freed: read_size(edit input),
    kept: read_size(edit input),
    references: read_size(edit input),
    batches: read_size(edit input),
    token_hops: read_size(edit input),
    control_messages: read_size(edit input),
    bytes: read_size(edit input),
    mail_awaited: read_size(edit input),
  }
}
