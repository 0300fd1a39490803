// Each digit is a position in a word, so indexes often share one, at each of four levels.
table Digit | value: Size {
  first     | 0
  second    | 1
  last      | 63
}

type Step = add([Digit; 4]) | remove([Digit; 4])

fn index_of(digits: [Digit; 4]) -> Size {
  var index = 0
  for digit in digits { index = 64 * index + digit.value }
  index
}

test "a set agrees with a plain list" (steps: List<Step>, probe: [Digit; 4]) {
  var set = IndexSet.new(), model = List<Size>()
  for step in steps {
    match step {
      :add(digits) => {
        set.add(index_of(digits))
        model.push_unique(index_of(digits))
      }
      :remove(digits) => {
        set.remove(index_of(digits))
        model.retain(index => index != index_of(digits))
      }
    }

    for end in model + [index_of(probe), index_of(probe) + 1, 1 << 40] {
      expect set.has(end) == model.has(end)
      expect set.last_below(end) == model.filter(index => index < end).max()
    }
  }
}

test "a run ends at a gap, at 0 or at its limit" {
  start = each(0, 1, 64, 100)
  var set = IndexSet.new()
  for index in start..200 { set.add(index) }
  below = each(200, 201, 5000)
  expect set.last_run(below, limit: 1000) == IndexRun { start, end: 200 }
  expect set.last_run(below, limit: 70) == IndexRun { start: 130, end: 200 }
  expect set.last_run(below, limit: 0) == IndexRun { start: 200, end: 200 }
  expect set.last_run(start, limit: 1000) == IndexRun { start: 0, end: 0 }
}
