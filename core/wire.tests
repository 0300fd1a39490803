test "a message reads back the same" (message: Message) {
  expect decode(encode(message)) == message
}

test "a message that's cut short or has bytes left over is refused" (message: Message) {
  bytes = encode(message)
  for size in 0..bytes.size { expect decode(bytes[..size]) fails Malformed {} }
  expect decode(bytes + [0]) fails Malformed {}
}

test "slots that are close together take a byte each" {
  message = Message { round: 7, content: :batch([300, 301, 305, 400]) }
  expect encode(message) == [2, 7, 4, 0xac, 0x02, 1, 4, 95]
}

test "an unknown kind, a slot past 32 bits and a list that claims to be huge are refused" {
  expect decode([99, 0]) fails Malformed {}
  expect decode([2, 0, 1, 0x80, 0x80, 0x80, 0x80, 0x10]) fails Malformed {}
  expect decode([2, 0, 0xff, 0xff, 0xff, 0xff, 0xff, 0x7f, 1]) fails Malformed {}
}
