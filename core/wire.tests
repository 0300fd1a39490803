fn mail_with(errand: Errand) -> Content {
  :mail(Letter { from: 0, references: [], body: [], errand })
}

test "a message reads back the same" (message: Message) {
  expect decode(encode(message)) == message
}

test "a message that's cut short or has bytes left over is refused" (message: Message) {
  bytes = encode(message)
  for size in 0..bytes.size { expect decode(bytes[..size]) fails Malformed {} }
  expect decode(bytes + [0]) fails Malformed {}
}

test "each kind of packet keeps its first byte, and no other byte is a kind" {
  contents: List<Content> = [
    mail_with(:plain),
    :begin,
    :batch([]),
    :token(Token.new(1)),
    :sweep,
    :swept(Report {}),
    :notes(Notes { topic: :hosted, from: 0, slots: [] }),
    :notes(Notes { topic: :in_use, from: 0, slots: [] }),
    mail_with(:move([])),
    mail_with(:to_object(0)),
    mail_with(:announce([])),
  ]

  for first, content in contents {
    var bytes = encode(Message { round: 1, content })
    expect bytes[0] == first
    for other in contents.size..256 {
      bytes[0] = u8(other)
      expect decode(bytes) fails Malformed {}
    }
  }
}

test "slots that are close together take a byte each" {
  message = Message { round: 7, content: :batch([300, 301, 305, 400]) }
  expect encode(message) == [2, 7, 4, 0xac, 0x02, 1, 4, 95]
}

test "an unknown kind, a slot past 32 bits and a list that claims to be huge are refused" {
  expect decode([99, 0]) fails Malformed {}
  expect decode([2, 0, 1, 0x80, 0x80, 0x80, 0x80, 0x10]) fails Malformed {}
  expect decode([2, 0, 0xff, 0xff, 0xff, 0xff, 0xff, 0x7f, 1]) fails Malformed {}
}
