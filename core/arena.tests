type Step = allocate(u8) | free(u8) | fill(u8)
data ModelObject { slot: u32, name: Int, fields: List<Address> }

test "objects never share a slot or a field" (steps: List<Step>) {
  var arena = Arena<Int>.new(), model = List<ModelObject>()
  for name, step in steps {
    match step {
      :allocate(count) => {
        slot = arena.allocate(name, count)
        model.push(ModelObject { slot, name, fields: List.filled(count, nowhere) })
      }
      :free(pick) => if not model.is_empty() {
        slot = model.swap_remove(Int(pick) % model.size).slot
        arena.free(slot)
        expect not arena.has(slot)
      }
      :fill(pick) => if not model.is_empty() {
        edit object = model[Int(pick) % model.size]
        for index in 0..object.fields.size {
          object.fields[index] = Address { node: u32(name), slot: u32(index) }
          arena.set_field(object.slot, index, object.fields[index])
        }
      }
    }

    expect arena.object_count() == model.size
    for object in model {
      expect arena.has(object.slot) and arena.value(object.slot) == object.name
      expect List.filled_by(object.fields.size, i => arena.field(object.slot, i)) == object.fields
    }
  }

  var names = Set<Int>()
  arena.each_value(name => { names.add(name) })
  expect names == Set.of(model.map(object => object.name))
}

test "a size class has one size of room, and that's enough" {
  counts: List<u32> = [0, 1, 15, 16, 17, 31, 32, 33, 64, 65, 1 << 31, (1 << 31) + 1, capacity]
  for a in counts {
    expect a <= room_for(a) <= 2 * Int(a)
    for b in counts {
      expect (size_class(a) == size_class(b)) == (room_for(a) == room_for(b))
    }
  }
}

test "a steady turnover of objects needs no more memory" {
  var arena = Arena<Int>.new()
  for count in 33..=64 { arena.free(arena.allocate(0, count)) }
  expect arena.spans.size == 1 and arena.fields.size == 64
}

test "freed slots and fields are reused, whatever the objects' size" {
  count = each(0..=40)
  var arena = Arena<Int>.new()
  for _ in 0..3 {
    slots = List.filled_by(5, name => arena.allocate(name, count))
    expect arena.spans.size == 5
    expect arena.fields.size == 5 * if count <= 16 { count } else if count <= 32 { 32 } else { 64 }
    for slot in slots { arena.free(slot) }
  }
}

test "an object with too many fields is refused, and changes nothing" {
  var arena = Arena<Int>.new()
  expect arena.allocate(0, each(capacity, capacity + 1)) fails Full {}
  expect arena.object_count() == 0 and arena.fields.is_empty()
}
