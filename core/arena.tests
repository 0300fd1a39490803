type Step = allocate(u8) | free(u8) | fill(u8)
data ModelObject { slot: u32, name: Int, fields: List<Address> }

test "objects never share a slot or a field" (steps: List<Step>) {
  var arena = Arena<Int>.new(0), model = List<ModelObject>()
  for name, step in steps {
    match step {
      :allocate(count) => {
        slot = arena.allocate(name, count)
        model.push(ModelObject { slot, name, fields: List.filled(count, nowhere) })
      }
      :free(pick) => if not model.is_empty() {
        slot = model.swap_remove(Int(pick) % model.size).slot
        arena.free(slot)
        expect not arena.has(slot)
      }
      :fill(pick) => if not model.is_empty() {
        edit object = model[Int(pick) % model.size]
        for index in 0..object.fields.size {
          object.fields[index] = Address { node: u32(name), slot: u32(index) }
          arena.set_field(object.slot, index, object.fields[index])
        }
      }
    }

    expect arena.object_count == model.size
    for object in model {
      expect arena.has(object.slot) and arena.value(object.slot) == object.name
      expect List.filled_by(object.fields.size, i => arena.field(object.slot, i)) == object.fields
    }
  }

  var names = Set<Int>()
  arena.each_value(name => { names.add(name) })
  expect names == Set.of(model.map(object => object.name))
}

test "a size class has one size of room, and that's enough" {
  counts: List<u32> = [0, 1, 15, 16, 17, 31, 32, 33, 64, 65, 1 << 31, (1 << 31) + 1, capacity]
  for a in counts {
    expect a <= room_for(a) <= 2 * Int(a)
    for b in counts {
      expect (size_class(a) == size_class(b)) == (room_for(a) == room_for(b))
    }
  }
}

test "a steady turnover of objects needs no more memory" {
  var arena = Arena<Int>.new(0)
  for count in 33..=64 { arena.free(arena.allocate(0, count)) }
  expect arena.spans.size == 1 and arena.fields.size == 64
}

test "freed slots and fields are reused, whatever the objects' size" {
  count = each(0..=40)
  var arena = Arena<Int>.new(0)
  for _ in 0..3 {
    slots = List.filled_by(5, name => arena.allocate(name, count))
    expect arena.spans.size == 5
    expect arena.fields.size == 5 * if count <= 16 { count } else if count <= 32 { 32 } else { 64 }
    for slot in slots { arena.free(slot) }
  }
}

test "an object with too many fields is refused, and changes nothing" {
  var arena = Arena<Int>.new(0)
  expect arena.allocate(0, each(capacity, capacity + 1)) fails Full {}
  expect arena.object_count == 0 and arena.fields.is_empty()
}

const neighbor = Address { node: 2, slot: 5 }

test "a native that leaves keeps its address, and comes back to the same slot" {
  var arena = Arena<Int>.new(0)
  address = Address { node: 0, slot: arena.allocate(7, 2) }
  arena.set_field(address.slot, 1, neighbor)
  expect arena.vacate(address) == [nowhere, neighbor]
  arena.free_former_guest_slots()
  expect arena.find(address) is none and arena.has(address.slot) and arena.object_count == 0
  expect arena.allocate(8, 2) != address.slot
  expect not arena.can_admit(address, 3)

  expect arena.admit(address, 9, [neighbor, nowhere]) == address.slot
  expect arena.value(address.slot) == 9 and arena.field(address.slot, 0) == neighbor
  expect arena.object_count == 2 and not arena.can_admit(address, 2)
}

test "freeing an absent native's slot frees no object" {
  var arena = Arena<Int>.new(0)
  address = Address { node: 0, slot: arena.allocate(7, 2) }
  _ = arena.allocate(8, 0)
  _ = arena.vacate(address)
  arena.free(address.slot)
  expect arena.object_count == 1 and not arena.can_admit(address, 2)
  expect arena.allocate(9, 2) == address.slot and arena.fields.size == 2
}

test "a guest is found by its own address, and not by its slot here" {
  var arena = Arena<Int>.new(0)
  slot = arena.admit(neighbor, 7, [neighbor])
  expect arena.find(neighbor) == slot and arena.object_count == 1
  expect arena.find(Address { node: 0, slot }) is none and not arena.has(slot)
  expect not arena.can_admit(neighbor, 1)

  arena.free_guest(neighbor)
  expect arena.find(neighbor) is none and arena.object_count == 0
}

test "guests that come and go need no more memory" {
  var arena = Arena<Int>.new(0)
  for visit in 0..10 {
    _ = arena.admit(neighbor, visit, [neighbor])
    _ = arena.vacate(neighbor)
  }

  for slot in 0..10 {
    arena.free_former_guest_slots()
    _ = arena.admit(Address { node: 1, slot: u32(slot) }, slot, [neighbor])
    _ = arena.vacate(Address { node: 1, slot: u32(slot) })
  }

  expect arena.spans.size == 1 and arena.fields.size == 1 and arena.object_count == 0
}

test "a native's own fields never make it linked, or hide a link, though it leaves or is freed" {
  var arena = Arena<Int>.new(0)
  ring = Address { node: 0, slot: arena.allocate(1, 300) }
  holder = arena.allocate(2, 1)
  is_held = each(false, true)
  if is_held { arena.set_field(holder, 0, ring) }

  // Counting begins either before its fields are set, or after.
  if each(false, true) { expect arena.is_linked(ring.slot) == is_held }

  for field in 0..300 { arena.set_field(ring.slot, field, ring) }
  expect arena.is_linked(ring.slot) == is_held
  arena.set_field(ring.slot, 0, nowhere)
  expect arena.is_linked(ring.slot) == is_held
  fields = arena.vacate(ring)
  expect arena.is_linked(ring.slot) == is_held
  _ = arena.admit(ring, 1, fields)
  expect arena.is_linked(ring.slot) == is_held
  arena.free(ring.slot)
  expect arena.is_linked(ring.slot) == is_held
}

test "a native is linked for as long as another object here has it in a field" {
  var arena = Arena<Int>.new(0)
  target = Address { node: 0, slot: arena.allocate(1, 1) }
  arena.set_field(target.slot, 0, target)

  // Counting begins either before the holder is made, or after.
  if each(false, true) { expect not arena.is_linked(target.slot) }

  holder = arena.allocate(2, 2)
  for field in 0..2 { arena.set_field(holder, field, target) }
  arena.set_field(holder, 0, nowhere)
  expect arena.is_linked(target.slot)
  arena.free(holder)
  expect not arena.is_linked(target.slot)

  _ = arena.admit(neighbor, 3, [target])
  expect arena.is_linked(target.slot)
  if each(false, true) { _ = arena.vacate(neighbor) } else { arena.free_guest(neighbor) }
  expect not arena.is_linked(target.slot)
}
