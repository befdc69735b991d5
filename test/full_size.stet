// Runs the heap at sizes that the other tests can't afford.
import nursery { ObjectHeap, Ref, Shape, Sizes, card_bytes }

const cell = Shape { references: 1, data_words: 1 }

fn verify(holds: Bool, rule: Str) {
  if not holds { panic("this doesn't hold: {rule}") }
}

fn number_in(heap: ObjectHeap, object: Ref?) -> Int? { heap.data(try object)[0] }

// It's 8 GiB, but only the pages that are touched take memory.
fn try_largest_object() {
  most = (1 << 29) - 1
  largest = Shape { references: most, data_words: most }
  var roots = List<Ref?>()
  var heap = ObjectHeap.new(Sizes {
    young_bytes: 4096,
    old_bytes: largest.bytes() + cell.bytes(),
    target_bytes: 4096,
  })

  array = heap.allocate(largest, edit roots)
  neighbor = heap.allocate_old(cell) else panic("there's just room for it")

  fields = [(array, 0), (array, most / 2), (array, most - 1), (neighbor, 0)]
  for number, (holder, index) in fields {
    object = heap.allocate(cell, edit roots)
    heap.data(object)[0] = number
    heap.set(holder, index, object)
  }

  // The last of these find old memory full.
  for _ in 0..20 {
    report = heap.collect(edit roots)
    verify(report.scanned_bytes <= 5 * card_bytes, "only the flagged cards are scanned")
    verify(
      report.scanned_bytes + report.skipped_bytes == largest.bytes() + cell.bytes(),
      "the rest is skipped",
    )
    for number, (holder, index) in fields {
      verify(number_in(heap, heap.get(holder, index)) == number, "each field keeps its object")
    }
  }
}

// Makes one list of millions of cells, and grows old memory only when the heap refuses a cell.
fn try_long_list() {
  length = 4_000_000
  var heap =
    ObjectHeap.new(Sizes { young_bytes: 16 << 20, old_bytes: 1 << 20, target_bytes: 4 << 20 })
  var roots: List<Ref?> = [none], number = 0, refusals = 0
  while number < length {
    object = heap.allocate(cell, edit roots) catch _ {
      verify(heap.last_collection.stranded_bytes > 0, "old memory ran out midway")
      refusals += 1
      heap.grow_old(10 << 20)
      continue
    }

    heap.data(object)[0] = number
    heap.set(object, 0, roots[0])
    roots[0] = object
    number += 1
  }

  verify(refusals == 8, "a cell is refused only when the heap is full")
  var next = roots[0]
  while next is some(object) {
    number -= 1
    verify(heap.data(object)[0] == number, "the cells are in order")
    next = heap.get(object, 0)
  }

  verify(number == 0, "no cell is lost")
}

fn main() {
  try_largest_object()
  try_long_list()
}
