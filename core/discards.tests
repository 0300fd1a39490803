// The log of mail that a discard goes by. tests/discards.tests has what a user can see.

import ../tests/network { network_with_guest }

type Errand = mail | mail_to_object | move | field_of_move

test "a native is logged for good once mail takes it to another node, or else until that arrives" {
  var (net, guest) = network_with_guest()
  (object, holder) = (net.nodes[0].create("object"), net.nodes[0].create("holder", field_count: 1))
  net.nodes[0].store(holder, 0, object)
  slot = net.nodes[0].address(object).slot
  expect not net.nodes[0].mail_log.has(slot)

  to = each(0, 1)
  errand = each(Errand.all)
  match errand {
    :mail => net.nodes[0].send(to, [object, object])
    :mail_to_object => net.nodes[0].send_to_object(if to == 0 { holder } else { guest }, [object])
    :move => net.nodes[0].move(to, [object])
    :field_of_move => net.nodes[0].move(to, [holder])
  }

  expect net.nodes[0].mail_log.has(slot) == (to == 1 or errand != :field_of_move)
  net.settle()
  expect net.nodes[0].mail_log.has(slot) == (to == 1)
}

test "a new object isn't logged, though the last one in its slot was" {
  var (net, guest) = network_with_guest()
  net.nodes[0].release(guest)
  for _ in 0..2 { _ = net.collect() }
  fresh = net.nodes[0].create("fresh")
  expect net.nodes[0].address(fresh).slot == 0 and not net.nodes[0].mail_log.has(0)
}
