// Discarding objects, as another program would.

import ../clustergc { Cluster, Node, Phase }
import ./network { Network }
import ./panics { panics }

test "a discarded object is gone at once, with no packet, and no round counts it" {
  var cluster = Cluster<Int>.new(2)
  edit node = cluster.node(0)
  a = node.create(1)
  expect node.discard(a)
  expect node.object_count() == 0 and not node.holds(a) and node.take_packets().is_empty()
  node.each_value(_ => panic("there's nothing to visit"))
  report = cluster.collect()
  expect report.freed == 0 and report.kept == 0
}

test "what a discarded object referred to is left to the rounds" {
  var cluster = Cluster<Int>.new(2)
  edit node = cluster.node(0)
  (s, b, c) = (node.create(0, field_count: 2), node.create(8), node.create(9))
  node.store(s, 0, b)
  node.store(s, 1, c)
  node.release(c)
  expect node.discard(s) and node.object_count() == 2 and node.value(b) == 8
  report = cluster.collect()
  expect report.freed == 1 and report.kept == 1
}

test "discarding another node's object only releases the handle" {
  var cluster = Cluster<Int>.new(2)
  a = cluster.node(0).create(1)
  a_on_1 = cluster.share(a, from: 0, to: 1)
  cluster.node(0).release(a)
  expect not cluster.node(1).discard(a_on_1)
  expect not cluster.node(1).holds(a_on_1) and cluster.node(0).object_count() == 1
  report = cluster.collect()
  expect report.freed == 1 and report.kept == 0
}

test "discarding an object that has moved only releases the handle, at its host or its home" {
  var net = Network<Int>.new(2)
  a = net.nodes[0].create(1)
  net.nodes[0].move(1, [a])
  if each(false, true) { expect not net.nodes[0].discard(a) } else { net.nodes[0].release(a) }
  net.settle()
  a_on_1 = net.only_mail(1).handles[0]
  expect not net.nodes[1].discard(a_on_1) and net.counts() == [0, 1]
  report = net.collect()
  expect report.freed == 1 and report.kept == 0
}

test "a million objects can be made and discarded with no round" {
  var cluster = Cluster<Int>.new(1)
  edit node = cluster.node(0)
  for name in 0..1_000_000 {
    scratch = node.create(name, field_count: 4)
    expect node.object_count() == 1 and node.address(scratch).slot == 0 and node.discard(scratch)
  }
}

test "objects can be made and discarded all through a round" {
  var cluster = Cluster<Int>.new(3)
  for id in 0..3 { _ = cluster.node(id).create(id) }
  cluster.begin_round()
  while cluster.is_collecting() {
    for id in 0..3 {
      edit node = cluster.node(id)
      scratch = List.filled_by(100, name => node.create(name))
      for handle in scratch { expect node.discard(handle) }
      expect node.object_count() == 1
    }

    cluster.tick()
  }

  expect cluster.report() is some(report) and report.freed == 0 and report.kept == 3
}

type Misuse = nothing_wrong | discarded | released | other_nodes_handle

fn commit(misuse: Misuse) {
  var node = Node<Int>.new(0, 2), other = Node<Int>.new(1, 2)
  a = node.create(1)
  if misuse == :released { node.release(a) } else { node.discard(a) }
  b = node.create(2)
  other.release(other.create(3))
  node.discard(match misuse {
    :nothing_wrong => b
    :discarded | :released => a
    :other_nodes_handle => other.create(4)
  })
}

test "discarding a handle that has ended, or is another node's, panics" {
  misuse = each(Misuse.all)
  expect panics(() => commit(misuse)) == (misuse != :nothing_wrong)
}

test "an object isn't freed while a handle, a field or mail refers to it, and can be afterward" {
  var net = Network<Int>.new(1)
  (holder, first) = (net.nodes[0].create(0, field_count: 1), net.nodes[0].create(7))
  second = net.nodes[0].duplicate(first)
  expect not net.nodes[0].discard(first) and not net.nodes[0].holds(first)

  net.nodes[0].store(holder, 0, second)
  expect not net.nodes[0].discard(second)

  third = net.nodes[0].load(holder, 0) else panic("it was stored")
  if each(false, true) { net.nodes[0].store(holder, 0, none) } else { net.nodes[0].discard(holder) }
  net.nodes[0].send(0, [third])
  if each(false, true) { net.settle() }
  expect not net.nodes[0].discard(third)

  net.settle()
  last = net.only_mail(0).handles[0]
  expect net.nodes[0].value(last) == 7 and net.nodes[0].discard(last)
}

test "an object's own fields don't keep it" {
  var node = Node<Int>.new(0, 1)
  ring = node.create(0, field_count: 300)
  for field in 0..300 { node.store(ring, field, ring) }
  expect node.discard(ring) and node.discard(node.create(1))
}

test "an object that another node may refer to isn't freed, even once it has come back" {
  var net = Network<Int>.new(2)
  a = net.nodes[0].create(7)
  a_on_1 = net.hand_over(a, from: 0, to: 1)
  net.nodes[1].move(0, [a_on_1])
  net.settle()
  returned = net.only_mail(0).handles[0]
  expect not net.nodes[0].discard(returned) and net.collect().kept == 1

  again = net.share(a_on_1, from: 1, to: 0)
  expect net.nodes[0].value(again) == 7
}

test "a round follows a discarded object's fields, and spares the next object in its slot" {
  var net = Network<Int>.new(1)
  edit node = net.nodes[0]
  scratch = node.create(0, field_count: 3)
  hidden = node.create(7)
  node.store(scratch, 2, hidden)
  node.release(hidden)
  node.begin_round()

  // The scratch object is white, queued, half scanned or done with.
  for _ in 0..each(0..8) { node.work(1) }
  loaded = node.load(scratch, 2) else panic("it was stored")
  address = node.address(scratch)
  expect node.discard(scratch)
  is_reused = each(false, true)
  if is_reused {
    fresh = node.create(8, field_count: 3)
    expect node.address(fresh) == address
  }

  net.settle()
  expect net.nodes[0].report() is some(done) and done.freed == 0 and done.kept == 1 + Int(is_reused)
  expect net.nodes[0].value(loaded) == 7
}

test "a scratch object is freed though unswept garbage refers to the last object in its slot" {
  var net = Network<Int>.new(2)
  home = each(0, 1)
  holder = net.hand_over(net.nodes[home].create(1, field_count: 1), from: home, to: 0)
  target = net.nodes[0].create(2)
  address = net.nodes[0].address(target)
  net.nodes[0].store(holder, 0, target)
  for handle in [holder, target] { net.nodes[0].release(handle) }
  net.nodes[0].begin_round()
  net.run_until(1, now => now.counts() != [2, 0])

  scratch = net.nodes[0].create(3)
  expect net.nodes[0].address(scratch) == address
  expect net.nodes[0].discard(scratch) and net.counts() == [1, 0]
  net.settle()
  expect net.nodes[0].report() is some(done) and done.freed == 2 and done.kept == 0
}

test "a scratch object is freed though unswept garbage refers to its slot, in round after round" {
  var net = Network<Int>.new(1)
  for _ in 0..3 {
    edit node = net.nodes[0]
    garbage = List.filled_by(8, name => node.create(name, field_count: 1))
    highest = garbage.max_by(each => node.address(each).slot) else panic("there are eight")
    address = node.address(highest)
    for object in garbage { node.store(object, 0, highest) }
    for object in garbage { node.release(object) }
    node.begin_round()
    net.run_until(1, now => now.counts() == [7])

    scratch = net.nodes[0].create(8, field_count: 1)
    expect net.nodes[0].address(scratch) == address and net.nodes[0].discard(scratch)
    net.settle()
    expect net.nodes[0].report() is some(done) and done.freed == 8 and done.kept == 0
  }
}

test "a cycle is left to a round, unless it's broken first" {
  var cluster = Cluster<Int>.new(1)
  edit node = cluster.node(0)
  (a, b) = (node.create(1, field_count: 1), node.create(2, field_count: 1))
  node.store(a, 0, b)
  node.store(b, 0, a)
  is_broken = each(false, true)
  if is_broken { node.store(b, 0, none) }
  for object in [a, b] { expect node.discard(object) == is_broken }
  expect cluster.collect().freed == if is_broken { 0 } else { 2 }
}

test "an object that was once shared is left to a round, long after the other node let go" {
  var cluster = Cluster<Int>.new(2)
  a = cluster.node(0).create(1)
  a_on_1 = cluster.share(a, from: 0, to: 1)
  cluster.node(1).release(a_on_1)
  for _ in 0..3 { _ = cluster.collect() }
  expect not cluster.node(0).discard(a)
  report = cluster.collect()
  expect report.freed == 1 and report.kept == 0
}

// This runs out of time if each discard looks at the garbage.
test "discards that free nothing are quick while a million objects wait for the sweep" {
  set_time_limit(60s)
  var net = Network<Int>.new(1)
  (root, a) = (net.nodes[0].create(0, field_count: 1), net.nodes[0].create(1))
  net.nodes[0].store(root, 0, a)
  net.nodes[0].release(a)
  for name in 0..1_000_000 {
    net.nodes[0].release(net.nodes[0].create(name, field_count: 1))
  }

  net.nodes[0].begin_round()
  net.run_until(1, now => now.nodes[0].phase == :sweeping)

  for _ in 0..100_000 {
    loaded = net.nodes[0].load(root, 0) else panic("it was stored")
    expect not net.nodes[0].discard(loaded)
  }

  net.settle()
  expect net.nodes[0].report() is some(done) and done.freed == 1_000_000 and done.kept == 2
}

// This runs out of time if each discard looks at the table's fields.
test "a table of a million fields can be loaded and discarded once for each of them" {
  set_time_limit(60s)
  size = 1_000_000
  has_cells = each(true, false)
  var cluster = Cluster<Int>.new(1)
  edit node = cluster.node(0)
  (root, made) = (node.create(0, field_count: 1), node.create(0, field_count: size))
  node.store(root, 0, made)
  node.release(made)
  for field in 0..size {
    table = node.load(root, 0) else panic("it was stored")
    target = if has_cells { node.create(field) } else { node.duplicate(table) }
    node.store(table, field, target)
    node.release(target)
    expect not node.discard(table)
  }

  cell_count = if has_cells { size } else { 0 }
  expect node.object_count() == cell_count + 2
  last = node.load(root, 0) else panic("it was stored")
  node.store(root, 0, none)
  expect node.discard(last)
  report = cluster.collect()
  expect report.freed == cell_count and report.kept == 1
}

type Filling = nothing | itself | local_object | remote_object
type Keeper = handle | field | mail_to_self | mail_to_other

// This runs out of time too, if each discard looks at the table's fields.
test "a discard that frees nothing is quick, whatever its object holds or is kept by, in any phase" {
  set_time_limit(60s)
  size = 500_000
  var net = Network<Int>.new(2)
  made = net.nodes[1].create(0)
  remote = net.share(made, from: 1, to: 0)
  (root, table) = (net.nodes[0].create(1, field_count: 1), net.nodes[0].create(2, size))
  target = match each(Filling.all) {
    :nothing => none
    :itself => some(table)
    :local_object => some(root)
    :remote_object => some(remote)
  }

  for field in 0..size { net.nodes[0].store(table, field, target) }
  phase = each(Phase.all)
  if phase != :idle { net.nodes[0].begin_round() }
  net.run_until(size, now => now.nodes[0].phase == phase)

  edit node = net.nodes[0]
  node.store(root, 0, table)
  keeper = each(Keeper.all)
  if keeper is :mail_to_self | :mail_to_other { node.send(Int(keeper == :mail_to_other), [table]) }
  if keeper != :handle { node.release(table) }
  for _ in 0..size {
    loaded = node.load(root, 0) else panic("it was stored")
    expect not node.discard(loaded)
  }
}
