import sim
import tasks

// Three words: a header, a reference and a number.
const cell = Shape { references: 1, data_words: 1 }

fn ObjectHeap.young_cell(edit self, number: Int, next: Ref? = none) -> Ref {
  object = @allocate_young(cell) else panic("the test's nursery is too small")
  @data(object)[0] = number
  @set(object, 0, next)
  object
}

// Whether a call panics. It's made on a copy of the heap.
fn panics(heap: ObjectHeap, call: concurrent fn(edit ObjectHeap)) -> Bool {
  sim.allow_panics(1)
  tasks.isolated(() => {
    var scratch = copy heap
    call(edit scratch)
    false
  }) catch _ {
    true
  }
}

test "an object starts empty, and holds what's stored in it" {
  var heap = ObjectHeap.new(Sizes { young_bytes: 1024 })
  shape = Shape { references: 2, data_words: 3 }
  object = try heap.allocate_young(shape)
  expect heap.shape(object) == shape
  expect heap.get(object, 0) is none and heap.data(object) == [0, 0, 0]

  target = heap.young_cell(9)
  heap.set(object, 1, target)
  heap.data(object)[0] = -1
  expect heap.get(object, 0) is none and heap.get(object, 1) == target
  expect heap.data(object) == [-1, 0, 0] and heap.data(target) == [9]
}

test "the nursery can be filled to its last word" {
  var heap = ObjectHeap.new(Sizes { young_bytes: 39 })
  _ = heap.young_cell(1)
  expect heap.allocate_young(Shape { data_words: 1 }) is none
  expect heap.allocate_young(Shape {}) is not none
  expect heap.allocate_young(Shape {}) is none
}

test "a data word can't be used as a reference, and nor can the header" {
  var heap = ObjectHeap.new(Sizes { young_bytes: 1024 })
  object = heap.young_cell(1)
  index = each(-1, 1)
  expect panics(heap, (edit same) => { _ = same.get(object, index) })
  expect panics(heap, (edit same) => same.set(object, index, none))
}
