// Times removing the first item of a list: by one copy, field by field, and in a plain List.
import nursery { ObjectHeap, Ref, Shape, Sizes }

// Each way moves this many references in all, whatever the list's length.
const moved = 1_000_000_000

type Way = one_copy | each_field

fn ns_each(start: MonotonicTime, removals: Int) -> Text {
  (F64((Clock.monotonic() - start).micros()) * 1000.0 / F64(removals)).to_fixed(0)
}

fn time_array(length: Int, is_old: Bool, way: Way) -> Text {
  shape = Shape { references: length }
  var heap =
    ObjectHeap.new(Sizes { young_bytes: shape.bytes(), old_bytes: shape.bytes(), target_bytes: 0 })
  made = if is_old { heap.allocate_old(shape) } else { heap.allocate_young(shape) }
  array = made else panic("there's just room for it")
  for index in 0..length { heap.set(array, index, array) }

  start = Clock.monotonic()
  for _ in 0..moved / length { remove_first(edit heap, array, length, way) }
  ns_each(start, moved / length)
}

fn remove_first(edit heap: ObjectHeap, array: Ref, length: Int, way: Way) {
  match way {
    :one_copy => heap.copy_references(array, 1, array, 0, length - 1)
    :each_field => {
      for index in 1..length { heap.set(array, index - 1, heap.get(array, index)) }
    }
  }
}

fn time_plain_list(length: Int) -> Text {
  var items = List.filled_by(length, index => index)
  start = Clock.monotonic()
  for _ in 0..moved / length { items.push(items.remove(0)) }
  if items[0] != moved / length % length { panic("the list should have turned") }
  ns_each(start, moved / length)
}

fn main() {
  for length in [10, 1000, 100_000, 10_000_000] {
    Console.print("{length} references, in ns for each removal")
    Console.print("  a plain List: {time_plain_list(length)}")
    Console.print("  one copy, young: {time_array(length, false, :one_copy)}")
    Console.print("  one copy, old: {time_array(length, true, :one_copy)}")
    Console.print("  field by field, old: {time_array(length, true, :each_field)}")
  }
}
