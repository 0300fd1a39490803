test "a native is held until its last handle or pin has gone" {
  var handles = Handles.new(0)
  target = Address { node: 0, slot: 2 }
  _ = handles.add(Address { node: 1, slot: 2 })
  pins = handles.pin_all([target])
  for handle in handles.add_all([target, target]) {
    _ = handles.remove(handle)
    expect handles.has_any_to(2)
  }

  _ = handles.unpin(pins[0])
  expect not handles.has_any_to(2)
}
