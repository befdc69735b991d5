// Times one full collection of about 96 MB of old objects, for several structures.
import nursery { ObjectHeap, Ref, Shape, Sizes }
import random

const old_bytes = 96_000_000
const cell = Shape { references: 1, data_words: 1 }
const session = Shape { references: 1, data_words: 10 }

fn new_heap() -> ObjectHeap {
  ObjectHeap.new(Sizes { young_bytes: 4 << 20, old_bytes, target_bytes: 1 << 20 })
}

fn print_pause(name: Str, edit heap: ObjectHeap, root: Ref?) {
  var roots: List<Ref?> = [root]
  start = Clock.monotonic()
  report = heap.collect_full(edit roots)
  pause = Clock.monotonic() - start
  Console.print("{name}: {pause.ms()} ms, and freed {report.freed_old_bytes / 1_000_000} MB")
}

// Links all the cells but the first into one list, so that each of them has to move.
fn time_list(name: Str, is_shuffled: Bool, is_alive: Bool) {
  var heap = new_heap(), cells = List<Ref>(), rng = random.new(1)
  while heap.allocate_old(cell) is some(object) { cells.push(object) }
  if is_shuffled { rng.shuffle(edit cells[1..]) }
  for index in 2..cells.size { heap.set(cells[index], 0, cells[index - 1]) }
  print_pause(name, edit heap, if is_alive { cells.last() } else { none })
}

fn time_sessions(slots: Int) {
  var heap = new_heap(), rng = random.new(1)
  table = heap.allocate_old(Shape { references: slots }) else panic("the table has to fit")
  while heap.allocate_old(session) is some(object) {
    heap.data(object).fill(rng.below(1000))
    heap.set(table, rng.below(slots), object)
  }

  print_pause("a table of sessions, a fifth alive", edit heap, table)
}

fn main() {
  time_list("a dead list", false, false)
  time_sessions(200_000)
  time_list("a live list, in order", false, true)
  time_list("a live list, in random order", true, true)
}
