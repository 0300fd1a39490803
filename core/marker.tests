type Budget = Int where 1 <= it <= 20

// An object's links. The Bool says that the link is to node 1, and not to this node.
type Links = List<(Bool, u8)> where it.size <= 4

fn arena_of(objects: [Links]) -> Arena<Int> {
  var arena = Arena<Int>.new(0)
  for name, links in objects {
    slot = arena.allocate(name, links.size + 1)
    for index, (is_remote, pick) in links {
      arena.set_field(slot, index, Address {
        node: u32(Int(is_remote)),
        slot: if is_remote { pick } else { u32(Int(pick) % objects.size) },
      })
    }
  }

  arena
}

test "it keeps what a plain search finds, and queues each remote slot once" (
  objects: List<Links>,
  budget: Budget,
) {
  if objects.is_empty() { return }
  var local: List<Int> = [0], remote = List<u32>(), at = 0
  while at < local.size {
    for (is_remote, pick) in objects[local[at]] {
      if is_remote { remote.push_unique(pick) } else { local.push_unique(Int(pick) % objects.size) }
    }

    at += 1
  }

  var arena = arena_of(objects), marker = Marker.new(0, 2), freed = 0
  marker.begin(arena)
  marker.shade(Address { node: 0, slot: 0 })
  while marker.has_grey() { marker.scan(arena, budget) }
  expect marker.take_batch(1, 256) == remote.sorted()

  while not marker.is_swept() { freed += marker.sweep(edit arena, budget) }
  expect freed == objects.size - local.size
  for slot in 0..objects.size { expect arena.has(u32(slot)) == local.has(slot) }
}

test "a large object is scanned a slice at a time" {
  var arena = Arena<Int>.new(0), marker = Marker.new(0, 2)
  slot = arena.allocate(0, 100)
  for index in 0..100 {
    arena.set_field(slot, index, Address { node: 1, slot: u32(index) })
  }

  marker.begin(arena)
  marker.shade_local(slot)
  marker.scan(arena, 31)
  expect marker.waiting_for(1) == 30 and marker.may_scan(slot)

  marker.scan(arena, 70)
  expect marker.waiting_for(1) == 100 and not marker.may_scan(slot)
  expect marker.take_batch(1, 60).size == 60 and marker.take_batch(1, 60).size == 40
}

test "objects that are made during a round outlive it" {
  var arena = Arena<Int>.new(0), marker = Marker.new(0, 1), made = List<u32>()
  for name in 0..130 { _ = arena.allocate(name, 0) }
  marker.begin(arena)
  while not marker.is_swept() {
    made.push(arena.allocate(0, 0))
    expect marker.sweep(edit arena, 3) <= 3
  }

  expect arena.object_count == made.size and made.all(slot => arena.has(slot))
}
