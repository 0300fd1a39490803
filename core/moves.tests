// What becomes of an object's address once it has moved. tests/moves.tests has what a user can see.

import ../tests/network { network_with_guest }

test "a round keeps a guest that only its home refers to, and then frees it once" {
  var (net, object) = network_with_guest()
  expect net.try_collect() is some(first)
    and first.freed == 0
    and first.kept == 1
    and first.batches == 2

  net.nodes[0].release(object)
  expect net.try_collect() is some(second) and second.freed == 1 and second.kept == 0
  expect net.nodes[0].arena.has(0)
  expect net.collect().freed == 0 and not net.nodes[0].arena.has(0)
}
