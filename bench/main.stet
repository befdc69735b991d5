// Times the heap on three loads. Each prints a sum of what it read back, to compare between builds.
import nursery { ObjectHeap, Ref, Shape, Sizes }
import random

const node = Shape { references: 2, data_words: 1 }

fn new_heap(old_bytes: Size) -> ObjectHeap {
  ObjectHeap.new(Sizes { young_bytes: 4 << 20, old_bytes, target_bytes: 1 << 20 })
}

fn print_time(name: Str, start: MonotonicTime, objects: Int, heap: ObjectHeap, sum: Int) {
  each_ns = F64((Clock.monotonic() - start).micros()) * 1000.0 / F64(objects)
  totals = heap.totals
  Console.print(
    "{name}: {each_ns.to_fixed(1)} ns an object, {totals.collections} collections, sum {sum}"
  )
  Console.print(
    "  MiB promoted {totals.promoted_bytes >> 20}, scanned {totals.scanned_bytes >> 20}, skipped {totals.skipped_bytes >> 20}"
  )
}

// Builds a full tree in `roots[at]`, and uses the roots after that as a stack.
// allow(deep-input): the trees here are at most 20 deep.
fn build_tree(edit heap: ObjectHeap, edit roots: [Ref?], at: Size, depth: Int) {
  decreases depth

  if depth > 0 {
    build_tree(edit heap, edit roots, at, depth - 1)
    build_tree(edit heap, edit roots, at + 1, depth - 1)
  }

  parent = heap.allocate(node, edit roots)
  heap.data(parent)[0] = depth
  if depth > 0 {
    heap.set(parent, 0, roots[at])
    heap.set(parent, 1, roots[at + 1].take())
  }

  roots[at] = parent
}

// allow(may-not-terminate): the trees here have no cycles, and are at most 20 deep.
fn sum_tree(heap: ObjectHeap, tree: Ref?) -> Int {
  top = tree else return 0
  heap.data(top)[0] + sum_tree(heap, heap.get(top, 0)) + sum_tree(heap, heap.get(top, 1))
}

// Builds trees, reads them and drops them.
fn time_trees(name: Str, depth: Int, count: Int) {
  var heap = new_heap(2 << 30), roots: List<Ref?> = List.filled_by(depth + 1, _ => none), sum = 0
  start = Clock.monotonic()
  for _ in 0..count {
    build_tree(edit heap, edit roots, 0, depth)
    sum += sum_tree(heap, roots[0].take())
  }

  print_time(name, start, count * ((2 << depth) - 1), heap, sum)
}

// Stores one new object in 16 at a random place in an old array of 1 GiB.
fn time_huge_array(objects: Int) {
  length = 1 << 27
  var heap = new_heap(2 << 30), roots = List<Ref?>(), rng = random.new(1)
  array = heap.allocate(Shape { references: length }, edit roots)

  // The system only provides memory as it's first used, which shouldn't be part of the time.
  for index in 0..length by 512 { heap.set(array, index, none) }
  heap.collect(edit roots)

  start = Clock.monotonic()
  var index = 0
  for number in 0..objects {
    object = heap.allocate(node, edit roots)
    heap.data(object)[0] = number
    if number % 16 == 0 {
      index = rng.below(length)
      heap.set(array, index, object)
    }
  }

  print_time("huge array", start, objects, heap, sum_tree(heap, heap.get(array, index)))
}

fn main() {
  time_trees("small trees, which die young", 8, 200_000)
  time_trees("large trees, which are promoted", 20, 16)
  time_huge_array(32_000_000)
}
