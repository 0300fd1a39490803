// The messages between nodes, and their bytes.
//
// A packet is a byte for its kind, its round, and then its contents. Every number is a varint, and
// every list begins with its size.

import cursor { Cursor }
import leb128
import ./address { Address }
import ./report { Report }
import ./token { Token }

// The round is the last one that the sender had joined, or 0 if it hasn't joined any.
pub data Message { round: Size, content: Content }

pub type Content =
  // The application's own message.
  | mail(Letter)
  | begin
  // Slots to mark on the receiver, in rising order. Each is written as the gap from the last.
  | batch(List<u32>)
  | token(Token)
  | sweep
  // The sender has finished the round, and this is its share of the report.
  | swept(Report)

pub data Letter { from: u32, references: List<Address>, body: List<u8> }

// The bytes aren't a message.
pub data Malformed {}

pub fn encode(message: Message) -> List<u8> {
  var out: List<u8> = [kind_of(message.content)]
  put(edit out, message.round)
  match message.content {
    :mail(letter) => put_letter(edit out, letter)
    :batch(slots) => put_slots(edit out, slots)
    :token(token) => put_token(edit out, token)
    :swept(report) => put_report(edit out, report)
    :begin | :sweep => {}
  }

  out
}

pub fn decode(bytes: [u8]) -> Message fails Malformed {
  claim never panics
  claim terminates

  var input = cursor.new(bytes)
  message = read_message(edit input) catch _ { fail Malformed {} }
  if not input.is_at_end() { fail Malformed {} }
  message
}

table kind_of(content: Content) -> u8 {
  :mail(_)  => 0
  :begin    => 1
  :batch(_) => 2
  :token(_) => 3
  :sweep    => 4
  :swept(_) => 5
}

fn read_message(edit input: Cursor) -> Message {
  kind = input.u8()
  round = input.varint_size()
  content: Content = match kind {
    0 => :mail(read_letter(edit input))
    1 => :begin
    2 => :batch(read_slots(edit input))
    3 => :token(read_token(edit input))
    4 => :sweep
    5 => :swept(read_report(edit input))
    else => fail Malformed {}
  }

  Message { round, content }
}

inline fn put(edit out: List<u8>, number: Size) { leb128.put(edit out, u64(number)) }

inline fn read_u32(edit input: Cursor) -> u32 { u32.of(input.varint()) else fail Malformed {} }

fn put_letter(edit out: List<u8>, letter: Letter) {
  put(edit out, letter.from)
  put(edit out, letter.references.size)
  for address in letter.references {
    put(edit out, address.node)
    put(edit out, address.slot)
  }

  cursor.put_length_prefixed(edit out, letter.body)
}

fn read_letter(edit input: Cursor) -> Letter {
  from = read_u32(edit input)
  var references = List<Address>()
  for _ in 0..input.varint_size() {
    references.push(Address { node: read_u32(edit input), slot: read_u32(edit input) })
  }

  Letter { from, references, body: copy input.length_prefixed() }
}

// Slots that are out of order still read back the same, since the gaps wrap. They only take more
// bytes.
fn put_slots(edit out: List<u8>, slots: [u32]) {
  put(edit out, slots.size)
  var last: u32 = 0
  for slot in slots {
    put(edit out, slot -% last)
    last = slot
  }
}

fn read_slots(edit input: Cursor) -> List<u32> {
  var slots = List<u32>(), last: u32 = 0
  for _ in 0..input.varint_size() {
    last = last +% read_u32(edit input)
    slots.push(last)
  }

  slots
}

fn put_token(edit out: List<u8>, token: Token) {
  put(edit out, token.due.size)
  for count in token.due { leb128.put_zigzag(edit out, count) }
}

fn read_token(edit input: Cursor) -> Token {
  var due = List<Int>()
  for _ in 0..input.varint_size() { due.push(input.zigzag_varint()) }
  Token { due }
}

fn put_report(edit out: List<u8>, report: Report) {
  put(edit out, report.freed)
  put(edit out, report.kept)
  put(edit out, report.references)
  put(edit out, report.batches)
  put(edit out, report.token_hops)
  put(edit out, report.control_messages)
  put(edit out, report.bytes)
  put(edit out, report.mail_awaited)
}

fn read_report(edit input: Cursor) -> Report {
  Report {
    freed: input.varint_size(),
    kept: input.varint_size(),
    references: input.varint_size(),
    batches: input.varint_size(),
    token_hops: input.varint_size(),
    control_messages: input.varint_size(),
    bytes: input.varint_size(),
    mail_awaited: input.varint_size(),
  }
}
