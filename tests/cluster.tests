// These use the package as another program would.

import ../clustergc { Cluster, Handle, Options }
import ./network { codec_for }
import ./panics { panics }

// Makes a list whose every link crosses to the next node, and returns its head, which is on node 0.
fn crossing_list(edit cluster: Cluster<Int>, length: Size) -> Handle {
  var head = cluster.node((length - 1) % cluster.node_count()).create(length - 1)
  for position in reverse 0..length - 1 {
    id = position % cluster.node_count()
    next_id = (id + 1) % cluster.node_count()
    next = cluster.share(head, from: next_id, to: id)
    cluster.node(next_id).release(head)
    head = cluster.node(id).create(position, field_count: 1)
    cluster.node(id).store(head, 0, next)
    cluster.node(id).release(next)
  }

  head
}

test "a list across the nodes is kept while it's held, and then freed in one round" (seed: Int) {
  var cluster = Cluster<Int>.new(5, Options { seed, max_delay: 50, work_per_tick: 2 })
  head = crossing_list(edit cluster, 23)
  kept = cluster.collect()
  expect kept.freed == 0 and kept.kept == 23 and kept.references == 22

  cluster.node(0).release(head)
  freed = cluster.collect()
  expect freed.freed == 23 and freed.batches == 0 and cluster.object_count() == 0
}

test "an object that only mail refers to survives, however slow the network is" (seed: Int) {
  var cluster = Cluster<Text>.new(3, Options { seed, max_delay: 0xffff_ffff })
  patch = cluster.node(1).create("patch")
  cluster.node(1).send(2, [patch])
  cluster.node(1).release(patch)
  report = cluster.collect()
  expect report.freed == 0 and report.token_hops <= 4

  // Mail that hasn't been read keeps it too.
  expect cluster.collect().freed == 0
  mail = cluster.node(2).next_mail() else panic("the first round waited for it")
  cluster.node(2).release(mail.handles[0])
  expect cluster.collect().freed == 1
}

test "a handle that's kept in a value is a root, even once its holder has been freed" {
  var cluster = Cluster<Handle?>.new(1)
  b = cluster.node(0).create(none)
  a = cluster.node(0).create(b)
  cluster.node(0).release(a)
  (first, second) = (cluster.collect(), cluster.collect())
  expect first.freed == 1 and first.kept == 1
  expect second.freed == 0 and second.kept == 1

  cluster.node(0).release(b)
  expect cluster.collect().freed == 1
}

test "a round with nothing to do costs four messages for each other node" {
  count = each(1, 2, 48)
  var cluster = Cluster<Int>.new(count)
  expect cluster.report() is none
  expect cluster.collect().messages() == 4 * (count - 1)
}

test "many references to the same few objects go in one small batch" {
  var cluster = Cluster<Int>.new(2)
  table = cluster.node(0).create(0, field_count: 10_000)
  for target in 0..100 {
    original = cluster.node(1).create(target)
    shared = cluster.share(original, from: 1, to: 0)
    for field in target..10_000 by 100 { cluster.node(0).store(table, field, shared) }
    cluster.node(0).release(shared)
    cluster.node(1).release(original)
  }

  report = cluster.collect()
  expect report.kept == 101 and report.references == 100 and report.batches == 1
  expect report.bytes < 150
}

test "sharing leaves the other mail alone" {
  var cluster = Cluster<Int>.new(2, Options { max_delay: 1 })
  object = cluster.node(0).create(7)
  cluster.node(0).send(1, [], "first")
  cluster.tick()
  cluster.node(0).send(1, [], "second")
  shared = cluster.share(object, from: 0, to: 1)
  expect cluster.node(1).address(shared) == cluster.node(0).address(object)
  expect cluster.node(1).next_mail()?.body == "first".bytes and cluster.node(1).next_mail() is none

  cluster.tick()
  expect cluster.node(1).next_mail()?.body == "second".bytes
}

test "each node does as much in a tick as `work_per_tick` says" {
  work_per_tick = each(1, 10, 50)
  var cluster = Cluster<Int>.new(2, Options { work_per_tick }), most_freed = [0, 0]
  for id in 0..2 {
    edit node = cluster.node(id)
    for name in 0..200 { node.release(node.create(name)) }
  }

  cluster.begin_round()
  while cluster.is_collecting() {
    before = List.filled_by(2, id => cluster.node(id).object_count())
    cluster.tick()
    for id in 0..2 {
      most_freed[id] = max(most_freed[id], before[id] - cluster.node(id).object_count())
    }
  }

  expect most_freed == [work_per_tick, work_per_tick]
}

test "references are split into batches of `batch_size`" {
  batch_size = each(1, 7, 100, 101)
  var cluster = Cluster<Int>.new(2, Options { batch_size })
  for name in 0..100 {
    _ = cluster.share(cluster.node(0).create(name), from: 0, to: 1)
  }

  report = cluster.collect()
  expect report.references == 100 and report.batches == 100.ceil_div(batch_size)
}

// Sends 200 letters at once, and returns how many ticks each took.
fn delays(options: Options) -> List<Int> {
  var cluster = Cluster<Int>.new(2, options), ticks = List.filled(200, 0)
  for letter in 0..200 { cluster.node(0).send(1, [], [u8(letter)]) }
  for _ in 0..options.max_delay {
    cluster.tick()
    while cluster.node(1).next_mail() is some(mail) { ticks[mail.body[0]] = cluster.now }
  }

  ticks
}

test "the same seed gives the same delays, and another gives others" (seed: u32) {
  expect delays(Options { seed }) == delays(Options { seed })
  expect delays(Options { seed }) != delays(Options { seed: Int(seed) + 1 })
}

test "packets take every delay from `min_delay` to `max_delay`, and overtake each other" {
  ticks = delays(Options { min_delay: 3, max_delay: 6 })
  expect Set.of(ticks) == Set.of([3, 4, 5, 6]) and not ticks.is_sorted()
}

test "`collect` takes as many ticks as the same round does a tick at a time" (seed: Int) {
  var stepped = Cluster<Int>.new(4, Options { seed, max_delay: 30, work_per_tick: 2 })
  _ = crossing_list(edit stepped, 9)
  var whole = copy stepped
  stepped.begin_round()
  while stepped.is_collecting() { stepped.tick() }
  expect whole.collect() == stepped.report()
  expect whole.now == stepped.now
}

// Every node sends a new object, which refers to the last that it received, and drops the rest.
fn chatter(edit cluster: Cluster<Int>) {
  count = cluster.node_count()
  for id in 0..count {
    edit node = cluster.node(id)
    object = node.create(id, field_count: 1)
    while node.next_mail() is some(mail) {
      node.store(object, 0, mail.handles[0])
      node.release(mail.handles[0])
    }

    node.send((id + 1) % count, [object])
    node.release(object)
  }
}

test "rounds end while every node goes on making objects and sending them" (seed: Int) {
  var cluster = Cluster<Int>.new(4, Options { seed, min_delay: 2, max_delay: 4, work_per_tick: 8 })
  var ended = 0, freed = 0, ticks = 0
  while ended < 3 {
    expect ticks < 2000
    chatter(edit cluster)
    if not cluster.is_collecting() { cluster.begin_round() }
    cluster.tick()
    ticks += 1
    if cluster.report() is some(report) {
      ended += 1
      freed += report.freed
    }
  }

  expect freed > 0 and cluster.object_count() == 4 * ticks - freed
}

type Misuse =
  | nothing_wrong
  | released
  | other_nodes_handle
  | remote_value
  | missing_field
  | two_rounds
  | round_on_other_node
  | report_on_other_node
  | progress_on_other_node
  | mail_to_missing_node
  | move_to_missing_node

fn commit(misuse: Misuse) {
  var cluster = Cluster<Int>.new(2, codec: codec_for<Int>())
  object = cluster.node(0).create(0, field_count: 1)
  _ = cluster.node(0).create(0, field_count: 1)
  other = cluster.node(1).create(1, field_count: 1)
  shared = cluster.share(object, from: 0, to: 1)
  second = cluster.node(0).duplicate(object)
  cluster.node(0).release(second)
  cluster.begin_round()
  match misuse {
    :nothing_wrong => cluster.node(0).store(object, 0, object)
    :released => cluster.node(0).store(object, 0, second)
    :other_nodes_handle => cluster.node(1).release(object)
    :remote_value => cluster.node(1).value(shared) += 1
    :missing_field => cluster.node(0).store(object, 1, object)
    :two_rounds => cluster.begin_round()
    :round_on_other_node => cluster.node(1).begin_round()
    :report_on_other_node => _ = cluster.node(1).report()
    :progress_on_other_node => _ = cluster.node(1).is_collecting()
    :mail_to_missing_node => cluster.node(1).send(2, [other])
    :move_to_missing_node => cluster.node(1).move(2, [other])
  }
}

test "a caller's mistake panics, and doesn't reach another object" {
  misuse = each(Misuse.all)
  expect panics(() => commit(misuse)) == (misuse != :nothing_wrong)
}
