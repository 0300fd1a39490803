// Holding and releasing many handles, as another program would.

import ../clustergc { Cluster }
import ./panics { panics }

test "rounds are short again once ten million handles have been released, or all but three" {
  set_time_limit(5m)
  count = 10_000_000
  spared: List<Int> = if each(false, true) { [0, count / 2, count - 1] } else { [] }
  var cluster = Cluster<Int>.new(4)
  handles = List.filled_by(count, name => cluster.node(0).create(name))
  for name, handle in handles {
    if not spared.has(name) { cluster.node(0).release(handle) }
  }

  first = cluster.collect()
  expect first.freed == count - spared.size and first.kept == spared.size
  start = cluster.now
  for rounds in 1..=1000 {
    expect cluster.collect().kept == spared.size
    expect cluster.now - start <= 75 * rounds
  }

  edit node = cluster.node(0)
  for name in spared { expect node.value(handles[name]) == name }
  for name in 0..10 { _ = node.create(name) }
  expect handles.count(handle => node.holds(handle)) == spared.size

  // One of the new handles has taken this one's place.
  expect panics(() => { _ = node.address(handles[count - 2]) })
}
