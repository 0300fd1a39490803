type Budget = Int where 1 <= it <= 20

// An object's links. The Bool says that the link is to node 1, and not to this node.
type Links = List<(Bool, u8)> where it.size <= 4

fn arena_of(objects: [Links]) -> Arena<Int> {
  var arena = Arena<Int>.new(0)
  for name, links in objects {
    slot = arena.allocate(name, links.size + 1)
    for index, (is_remote, pick) in links {
      arena.set_field(slot, index, Address {
        node: u32(Int(is_remote)),
        slot: if is_remote { pick } else { u32(Int(pick) % objects.size) },
      })
    }
  }

  arena
}

test "it keeps what a plain search finds, and queues each remote slot once" (
  objects: List<Links>,
  budget: Budget,
) {
  if objects.is_empty() { return }
  var local: List<Int> = [0], remote = List<u32>(), at = 0
  while at < local.size {
    for (is_remote, pick) in objects[local[at]] {
      if is_remote { remote.push_unique(pick) } else { local.push_unique(Int(pick) % objects.size) }
    }

    at += 1
  }

  var arena = arena_of(objects), marker = Marker.new(0, 2), freed = 0, log = MailLog.new(0)
  marker.begin(arena)
  marker.shade(Address { node: 0, slot: 0 })
  while marker.has_grey() { marker.scan(arena, budget) }
  expect marker.take_batch(1, 256) == remote.sorted()

  while not marker.is_swept() { freed += marker.sweep(edit arena, edit log, budget) }
  expect freed == objects.size - local.size
  for slot in 0..objects.size { expect arena.has(u32(slot)) == local.has(slot) }
}

test "a large object is scanned a slice at a time" {
  var arena = Arena<Int>.new(0), marker = Marker.new(0, 2)
  slot = arena.allocate(0, 100)
  for index in 0..100 {
    arena.set_field(slot, index, Address { node: 1, slot: u32(index) })
  }

  marker.begin(arena)
  marker.shade_local(slot)
  marker.scan(arena, 31)
  expect marker.waiting_for(1) == 30 and marker.may_scan(Address { node: 0, slot })

  marker.scan(arena, 70)
  expect marker.waiting_for(1) == 100 and not marker.may_scan(Address { node: 0, slot })
  expect marker.take_batch(1, 60).size == 60 and marker.take_batch(1, 60).size == 40
}

test "objects that are made during a round outlive it" {
  var arena = Arena<Int>.new(0), marker = Marker.new(0, 1), made = List<u32>()
  var log = MailLog.new(0)
  for name in 0..130 { _ = arena.allocate(name, 0) }
  marker.begin(arena)
  while not marker.is_swept() {
    made.push(arena.allocate(0, 0))
    expect marker.sweep(edit arena, edit log, 3) <= 3
  }

  expect arena.object_count == made.size and made.all(slot => arena.has(slot))
}

fn finish_sweep(edit marker: Marker, edit arena: Arena<Int>) -> Int {
  var freed = 0, log = MailLog.new(0)
  while not marker.is_swept() { freed += marker.sweep(edit arena, edit log, 1) }
  freed
}

test "guests are marked without messages, and each one's home is told once" {
  // Four of node 1's objects live here. The first refers to the second, which refers to a fifth.
  var arena = Arena<Int>.new(0), marker = Marker.new(0, 2)
  objects = List.filled_by(5, slot => Address { node: 1, slot: u32(slot) })
  for at, target in [1, 4, 0, 3] { _ = arena.admit(objects[at], at, [objects[target]]) }
  marker.begin(arena)
  expect marker.may_scan(objects[0])
  marker.shade(objects[0])
  marker.scan(arena, 100)
  expect marker.take_batch(1, 10) == [4]
  expect not marker.may_scan(objects[1]) and marker.may_scan(objects[2])

  expect marker.take_notes(3) == (1, Notes { topic: :hosted, from: 0, slots: [1, 2, 3] })
  expect marker.take_notes(3).1.slots == [0] and marker.is_finished()
  expect finish_sweep(edit marker, edit arena) == 2
  expect objects.filter(object => arena.find(object) is not none) == objects[..2]
}

fn arena_with_absent(count: Size) -> Arena<Int> {
  var arena = Arena<Int>.new(0)
  for name in 0..count {
    _ = arena.vacate(Address { node: 0, slot: arena.allocate(name, 0) })
  }

  arena
}

test "a host is told once that its guest is in use, whichever the home hears first" {
  var marker = Marker.new(0, 3)
  marker.begin(arena_with_absent(3))
  marker.shade_local(0)
  expect not marker.has_notes()
  marker.add_host([0, 1, 2], 2)
  for _ in 0..2 { marker.shade_local(1) }
  expect marker.take_notes(10) == (2, Notes { topic: :in_use, from: 0, slots: [0, 1] })
  expect marker.is_finished() and not marker.can_be_hosted(2)
}

test "an absent native's address is kept while it's in use, or some node hosts it" {
  var arena = arena_with_absent(3), marker = Marker.new(0, 2)
  marker.begin(arena)
  marker.shade_local(0)
  marker.add_host([1], 1)
  expect finish_sweep(edit marker, edit arena) == 0
  expect arena.has(0) and arena.has(1) and not arena.has(2)
}
