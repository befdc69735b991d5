// Runs the heap at sizes that the other tests can't afford.
import nursery { ObjectHeap, Ref, Shape, Sizes, card_bytes }
import random
import ./checks { verify }

const cell = Shape { references: 1, data_words: 1 }

fn number_in(heap: ObjectHeap, object: Ref?) -> Int? { heap.data(try object)[0] }

// It's 8 GiB, but only the pages that are touched take memory.
fn try_largest_object() {
  most = (1 << 29) - 1
  largest = Shape { references: most, data_words: most }
  var roots = List<Ref?>()
  var heap = ObjectHeap.new(Sizes {
    young_bytes: 4096,
    old_bytes: largest.bytes() + cell.bytes(),
    target_bytes: 4096,
  })

  array = heap.allocate(largest, edit roots)
  neighbor = heap.allocate_old(cell) else panic("there's just room for it")

  fields = [(array, 0), (array, most / 2), (array, most - 1), (neighbor, 0)]
  for number, (holder, index) in fields {
    object = heap.allocate(cell, edit roots)
    heap.data(object)[0] = number
    heap.set(holder, index, object)
  }

  // The last of these find old memory full.
  for _ in 0..20 {
    report = heap.collect(edit roots)
    verify(report.scanned_bytes <= 5 * card_bytes, "only the flagged cards are scanned")
    verify(
      report.scanned_bytes + report.skipped_bytes == largest.bytes() + cell.bytes(),
      "the rest is skipped",
    )
    for number, (holder, index) in fields {
      verify(number_in(heap, heap.get(holder, index)) == number, "each field keeps its object")
    }
  }
}

// Makes one list of millions of cells, and grows old memory only when the heap refuses a cell.
fn try_long_list() {
  length = 4_000_000
  var heap =
    ObjectHeap.new(Sizes { young_bytes: 16 << 20, old_bytes: 1 << 20, target_bytes: 4 << 20 })
  var roots: List<Ref?> = [none], number = 0, refusals = 0
  while number < length {
    object = heap.allocate(cell, edit roots) catch _ {
      verify(heap.last_collection.stranded_bytes > 0, "old memory ran out midway")
      refusals += 1
      heap.grow_old(10 << 20)
      continue
    }

    heap.data(object)[0] = number
    heap.set(object, 0, roots[0])
    roots[0] = object
    number += 1
  }

  verify(refusals == 8, "a cell is refused only when the heap is full")
  var next = roots[0]
  while next is some(object) {
    number -= 1
    verify(heap.data(object)[0] == number, "the cells are in order")
    next = heap.get(object, 0)
  }

  verify(number == 0, "no cell is lost")
}

// Fills old memory with one list, which is as deep as a structure can be.
fn try_deep_full_collection() {
  length = 4_000_000
  var heap = ObjectHeap.new(Sizes { young_bytes: 1024, old_bytes: 96_000_000, target_bytes: 1024 })
  var roots: List<Ref?> = [none]
  for number in 0..length {
    object = heap.allocate_old(cell) else panic("there's just room for the list")
    heap.data(object)[0] = number
    heap.set(object, 0, roots[0])
    roots[0] = object
  }

  verify(heap.collect_full(edit roots).freed_old_bytes == 0, "the whole list is kept")
  var next = roots[0]
  for number in reverse 0..length {
    verify(number_in(heap, next) == number, "the cells are in order")
    if next is some(object) { next = heap.get(object, 0) }
  }

  verify(next is none, "the list ends")
  roots[0] = none
  verify(heap.collect_full(edit roots).freed_old_bytes == 96_000_000, "the whole list is freed")
}

// Fills both generations with rows of cells. Each row is wide, and its middle leads to the row
// before, so most of the heap is waiting to be marked at once.
fn try_deep_and_wide_full_collection() {
  (rows, width) = (1000, 2001)
  row_shape = Shape { references: width }
  bytes = rows / 2 * (row_shape.bytes() + (width - 1) * cell.bytes())
  var heap = ObjectHeap.new(Sizes { young_bytes: bytes, old_bytes: bytes, target_bytes: 0 })
  var roots: List<Ref?> = [none]
  for number in 0..rows {
    row = make_in_turn(edit heap, row_shape, number)
    heap.set(row, width / 2, roots[0])
    roots[0] = row
    for index in 0..width {
      if index == width / 2 { continue }
      object = make_in_turn(edit heap, cell, number)
      heap.data(object)[0] = number * width + index
      heap.set(row, index, object)
    }
  }

  usage = heap.usage()
  verify(usage.young_free_bytes == 0 and usage.old_free_bytes == 0, "both generations are full")
  for _ in 0..2 { heap.collect_full(edit roots) }
  verify(heap.usage() == usage, "everything is kept")

  var next = roots[0]
  for number in reverse 0..rows {
    row = next else panic("a row is lost")
    next = heap.get(row, width / 2)
    for index in 0..width {
      if index == width / 2 { continue }
      verify(number_in(heap, heap.get(row, index)) == number * width + index, "no cell is lost")
    }
  }
}

fn make_in_turn(edit heap: ObjectHeap, shape: Shape, turn: Int) -> Ref {
  made = if turn % 2 == 0 { heap.allocate_old(shape) } else { heap.allocate_young(shape) }
  made else panic("each generation has just room for half")
}

// A server that holds a steady 20 MB of sessions, and replaces one on each request.
fn try_sessions() {
  slots = 200_000
  sizes = Sizes { young_bytes: 4 << 20, old_bytes: 64 << 20, target_bytes: 1 << 20 }
  var heap = ObjectHeap.new(sizes, :automatic), roots: List<Ref?> = [none], rng = random.new(1)
  var latest: List<Int?> = List.filled_by(slots, _ => none)
  roots[0] = heap.allocate(Shape { references: slots }, edit roots)
  for request in 0..5_000_000 {
    session = heap.allocate(Shape { references: 1, data_words: 10 }, edit roots)
    heap.data(session)[0] = request
    slot = rng.below(slots)
    heap.set(roots[0] else panic("the table is a root"), slot, session)
    latest[slot] = request
  }

  table = roots[0] else panic("the table is a root")
  for slot, request in latest {
    verify(number_in(heap, heap.get(table, slot)) == request, "each slot has its last session")
  }
}

// Adds 200,000 cells to a linked queue, and from then on keeps just the last 10. Returns how many
// were accepted, up to 50 million.
fn run_queue(clears_removed: Bool) -> Int {
  var heap =
    ObjectHeap.new(Sizes { young_bytes: 4 << 20, old_bytes: 256 << 20, target_bytes: 1 << 20 })
  var ends: List<Ref?> = [none, none], length = 0
  for number in 0..50_000_000 {
    object = heap.allocate(cell, edit ends) catch _ { return number }
    if ends[1] is some(tail) { heap.set(tail, 0, object) } else { ends[0] = object }
    ends[1] = object
    length += 1
    while number >= 200_000 and length > 10 {
      head = ends[0] else panic("the queue isn't empty")
      ends[0] = heap.get(head, 0)
      if clears_removed { heap.set(head, 0, none) }
      length -= 1
    }
  }

  50_000_000
}

fn try_queue() {
  verify(run_queue(clears_removed: false) == 11_359_572, "each dead old cell keeps the next")
  verify(run_queue(clears_removed: true) == 50_000_000, "a cleared cell keeps nothing")
}

fn list_heap() -> ObjectHeap {
  ObjectHeap.new(Sizes { young_bytes: 1024, old_bytes: 64 << 20, target_bytes: 1024 })
}

// Makes an old array of old cells, each of which holds its own index.
fn numbered_array(edit heap: ObjectHeap, length: Int) -> Ref {
  array = heap.allocate_old(Shape { references: length }) else panic("the array has to fit")
  for number in 0..length {
    object = heap.allocate_old(cell) else panic("its cells have to fit")
    heap.data(object)[0] = number
    heap.set(array, number, object)
  }

  array
}

fn try_growing_a_list() {
  length = 1_000_000
  var heap = list_heap()
  array = numbered_array(edit heap, length)
  larger = heap.allocate_old(Shape { references: 2 * length }) else panic("there's room for it")
  heap.copy_references(array, 0, larger, 0, length)

  var roots: List<Ref?> = [larger]
  verify(heap.collect_full(edit roots).freed_old_bytes == 8_000_008, "only the first array dies")
  kept = roots[0] else panic("the larger array is a root")
  for index in 0..length {
    verify(number_in(heap, heap.get(kept, index)) == index, "the cells are in order")
    verify(heap.get(kept, length + index) is none, "the rest is empty")
  }
}

fn try_rotating_a_list() {
  (length, turns) = (100_000, 10_000)
  var heap = list_heap()
  array = numbered_array(edit heap, length)
  for _ in 0..turns {
    first = heap.get(array, 0)
    heap.copy_references(array, 1, array, 0, length - 1)
    heap.set(array, length - 1, first)
  }

  for index in 0..length {
    verify(number_in(heap, heap.get(array, index)) == (index + turns) % length, "it has turned")
  }
}

// Moves all the fields of the longest array up one, and back. That writes to 4 GiB.
fn try_longest_run() {
  most = (1 << 29) - 1
  longest = Shape { references: most, data_words: 1 }
  var roots = List<Ref?>()
  var heap =
    ObjectHeap.new(Sizes { young_bytes: 1024, old_bytes: longest.bytes(), target_bytes: 1024 })
  array = heap.allocate(longest, edit roots)
  heap.data(array)[0] = -1
  indexes = [0, most / 2, most - 2]
  for index in indexes {
    object = heap.allocate(cell, edit roots)
    heap.data(object)[0] = index
    heap.set(array, index, object)
  }

  for (from, to) in [(0, 1), (1, 0)] {
    heap.copy_references(array, from, array, to, most - 1)
    verify(heap.collect(edit roots).scanned_bytes == (4 << 30), "the run's cards are scanned")
    verify(heap.data(array)[0] == -1, "the data is as it was")
    for index in indexes {
      verify(number_in(heap, heap.get(array, index + to)) == index, "each field has moved")
    }
  }
}

fn main() {
  try_largest_object()
  try_long_list()
  try_deep_full_collection()
  try_deep_and_wide_full_collection()
  try_sessions()
  try_queue()
  try_growing_a_list()
  try_rotating_a_list()
  try_longest_run()
}
