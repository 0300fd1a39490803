// What a slice of work spends its budget on.

import random
import ../clustergc { Handle, Node, Phase }

type Shape = many_handles | long_list | wide_object

// The node makes some objects, works for a while, and then releases a share of its handles.
data Wave { made: Int, slices: u8, released: u8, is_scattered: Bool } where 0 <= made <= 5000
type Waves = List<Wave> where it.size <= 5

// Works on a lone node until it leaves a phase, and returns how many calls that took.
fn slices_in(edit node: Node<Int>, phase: Phase, budget: Size) -> Int {
  var slices = 0
  while node.phase == phase {
    expect slices < 10_000
    node.work(budget)
    slices += 1
  }

  slices
}

// Adds objects that stay in use, and returns how many handles, objects and fields they have.
fn add_shape(edit node: Node<Int>, shape: Shape) -> Int {
  match shape {
    :many_handles => {
      object = node.create(0)
      for _ in 1..300 { _ = node.duplicate(object) }
      300 + 1
    }
    :long_list => {
      var head = node.create(0, field_count: 1)
      for name in 1..300 {
        next = replace(edit head, node.create(name, field_count: 1))
        node.store(head, 0, next)
        node.release(next)
      }

      // A released handle leaves an entry, which is looked at too.
      2 + 300 + 300
    }
    :wide_object => {
      _ = node.create(0, field_count: 300)
      1 + 1 + 300
    }
  }
}

test "a slice of marking looks at as many handles, objects and fields as its budget" {
  budget = each(1, 7, 100)
  var node = Node<Int>.new(0, 1)
  cost = add_shape(edit node, each(Shape.all))
  node.begin_round()
  expect slices_in(edit node, :marking, budget) == cost.ceil_div(budget)
}

test "however handles come and go, a later round only pays for those that are left" (
  seed: u32,
  waves: Waves,
) {
  set_time_limit(120s)
  var node = Node<Int>.new(0, 1), rng = random.new(seed)
  var held = List<(Handle, Int)>(), released = List<Handle>()
  for wave in waves {
    for _ in 0..wave.made {
      name = held.size + released.size
      held.push((node.create(name), name))
    }

    if not node.is_collecting() { node.begin_round() }
    for _ in 0..wave.slices { node.work(rng.between(1, 100)) }
    if wave.is_scattered { rng.shuffle(edit held) } else if rng.chance(0.5) { held.reverse() }
    for (handle, _) in held.split_off(held.size - held.size * wave.released / 255) {
      node.release(handle)
      released.push(handle)
    }
  }

  while node.is_collecting() { node.work(100) }
  node.begin_round()
  while node.is_collecting() { node.work(100) }

  // Each handle costs 1, and so does its object.
  budget = each(7, 100)
  node.begin_round()
  expect slices_in(edit node, :marking, budget) == max((2 * held.size).ceil_div(budget), 1)
  expect node.object_count() == held.size
  for (handle, name) in held { expect node.value(handle) == name }
  expect not released.any(handle => node.holds(handle))
}

test "a slice of sweeping spends its budget on the objects that it frees, and on each 64 slots" {
  budget = each(1, 7, 100)
  garbage = each(0, 640)
  var node = Node<Int>.new(0, 1)
  for name in 0..640 {
    object = node.create(name)
    if name < garbage { node.release(object) }
  }

  node.begin_round()
  _ = slices_in(edit node, :marking, budget)
  expect node.object_count() == 640
  expect slices_in(edit node, :sweeping, budget) == (garbage + 10).ceil_div(budget)
  expect node.report()?.freed == garbage
}
