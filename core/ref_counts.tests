test "a count is exact however high it goes, and needs no more than its byte once it's back down" {
  var counts = RefCounts.empty(1)
  target = Address { node: 1, slot: 3 }
  for count in 1..=600 {
    counts.add(target)
    expect counts.get(3) == count
  }

  expect counts.get(2) == 0 and counts.get(4) == 0
  for count in reverse 0..600 {
    counts.remove(target)
    expect counts.get(3) == count
  }

  expect counts.excess.is_empty()
}

test "an empty field, or another node's address, isn't counted" {
  var counts = RefCounts.empty(1)
  target = each(Address { node: 0, slot: 3 }, nowhere)
  counts.add(target)
  expect counts == RefCounts.empty(1)
  counts.remove(target)
  expect counts == RefCounts.empty(1)
}

test "counts that are off take no memory" {
  var counts = RefCounts.off()
  counts.add(Address { node: 0, slot: 3 })
  expect counts == RefCounts.off()
}
