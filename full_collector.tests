// Examples of the full collection. Most of the helpers are in nursery.tests.

// ## What it frees and moves

// Makes four old cells. The first points at the last, and the other two at each other.
fn ObjectHeap.four_old_cells(edit self) -> List<Ref> {
  cells = List.filled_by(4, index => @make_cell(:tenured, index + 1))
  for (from, to) in [(0, 3), (1, 2), (2, 1)] { @set(cells[from], 0, cells[to]) }
  cells
}

test "a full collection frees an old cycle, and leaves the free room in one empty piece" {
  var heap = small_heap(1024, 1024, 1024)
  var roots: List<Ref?> = [heap.four_old_cells()[0]]
  expect heap.collect_full(edit roots)
    == Report { is_full: true, freed_old_bytes: 48, scanned_cards: 1, scanned_bytes: 96 }
  expect heap.numbers(roots[0]) == [1, 4]

  rest = try heap.allocate_old(Shape { data_words: 121 })
  expect heap.data(rest).all(word => word == 0) and heap.usage().old_free_bytes == 0
}

test "a full collection frees a young object that only a dead old one holds" {
  var heap = small_heap(1024, 1024, 1024)
  _ = heap.make_cell(:tenured, 1, heap.make_cell(:young, 2))
  var roots: List<Ref?> = [heap.make_cell(:young, 3, heap.make_cell(:tenured, 7))]
  expect heap.collect(edit roots) is Report { is_full: false, kept_bytes: 48, freed_bytes: 0, .. }

  report = heap.collect_full(edit roots)
  expect report is Report { freed_bytes: 24, freed_old_bytes: 24, kept_bytes: 24, .. }
  expect report.kept_bytes_by_age[2] == 24
  expect heap.totals
    == Totals { collections: 2, full_collections: 1, freed_old_bytes: 24, scanned_bytes: 96 }

  expect heap.collect(edit roots) is Report { scanned_cards: 0, skipped_bytes: 24, .. }
  expect heap.numbers(roots[0]) == [3, 7]
}

test "a huge array that slides has just the card of its young field flagged" {
  var heap = small_heap(1024, 16 << 20, 1024)
  _ = heap.allocate_old(Shape { data_words: 124 })
  var roots: List<Ref?> = [heap.allocate_old(Shape { references: 1_000_000 })]
  heap.set(try roots[0], 777_777, heap.make_cell(:young, 42))

  report = heap.collect_full(edit roots)
  expect report.freed_old_bytes == 1000
  expect report is Report { scanned_cards: 15_627, scanned_bytes: 8_001_008, skipped_bytes: 0, .. }
  expect heap.collect(edit roots)
    is Report { scanned_cards: 1, scanned_bytes: 512, skipped_bytes: 7_999_496, .. }
  expect heap.numbers(heap.get(try roots[0], 777_777)) == [42]
}

test "an object slides whole, whichever of its pages are blank, and leaves blank room behind" {
  dead_words = each(0, 511, 700, 3000)
  index = each(0, 510, 511, 1023, 1999)
  var heap = small_heap(old_bytes: 8 * (dead_words + 2002))
  heap.data(try heap.allocate_old(Shape { data_words: dead_words })).fill(each(0, -1))
  var roots: List<Ref?> = [heap.allocate_old(Shape { data_words: 2000 })]
  heap.data(try roots[0])[index] = 7

  heap.collect_full(edit roots)
  expect heap.data(try roots[0]) == List.filled_by(2000, at => if at == index { 7 } else { 0 })
  expect heap.data(try heap.allocate_old(Shape { data_words: dead_words })).all(word => word == 0)
}

test "a full collection promotes into the room that it reclaims, and strands the rest" {
  var heap = small_heap(96, 48, 0)
  _ = heap.make_cell(:tenured, 8, heap.make_cell(:tenured, 9))
  var roots: List<Ref?> = [
    heap.make_cell(:young, 1),
    heap.make_cell(:young, 2),
    heap.make_cell(:young, 3),
  ]
  heap.collect(edit roots)
  expect heap.collect(edit roots).stranded_bytes == 72

  report = heap.collect_full(edit roots)
  expect report is Report { freed_old_bytes: 48, promoted_bytes: 48, stranded_bytes: 24, .. }
  expect report.kept_bytes_by_age[3] == 24 and heap.promotion_age == 3
  expect roots.flat_map(root => heap.numbers(root)) == [1, 2, 3]
}

test "a full collection of a heap with no memory does nothing, and says that it was full" {
  var heap = small_heap(0, 0, 0), roots: List<Ref?> = [none]
  expect heap.collect_full(edit roots) == Report { is_full: true } and roots == [none]
}

// ## Stale Refs and panics

test "a full collection makes every old Ref stale for good, even if its object didn't move" {
  use = each(Use.all)
  index = each(0..4)
  collections = each(0..3)
  did_panic = panics((edit heap, _) => {
    cells = heap.four_old_cells()
    var roots: List<Ref?> = [cells[0]]
    for _ in 0..collections { heap.collect_full(edit roots) }
    _ = heap.four_old_cells()
    heap.collect(edit roots)
    heap.put_to(use, cells[index], edit roots)
  })

  expect did_panic == (collections > 0)
}

test "a full collection makes a young Ref stale too" {
  use = each(Use.all)
  expect panics((edit heap, object) => {
    var roots: List<Ref?> = [object]
    heap.collect_full(edit roots)
    heap.put_to(use, object, edit roots)
  })
}

test "old memory that has used up its addresses panics, and doesn't use them again" {
  addresses_left = each(2, 3)
  did_panic = panics((edit heap, _) => {
    heap.tenured.reset(last_old_base - addresses_left)
    var roots: List<Ref?> = [heap.make_cell(:tenured, 1)]
    heap.collect_full(edit roots)
  })

  expect did_panic == (addresses_left < cell.words())
}

test "a full collection says that the young addresses are used up, before it meets any corruption" {
  message = panic_message((edit heap, _) => {
    heap.young.reset((1 << 62) - 2)
    object = heap.make_cell(:young, 1)
    heap.young.words[1] = 77
    var roots: List<Ref?> = [object]
    heap.collect_full(edit roots)
  })

  expect message == "the heap has used up its addresses"
}

test "a full collection refuses another heap's root that pointed inside an object that it freed" {
  message = panic_message((edit heap, _) => {
    var other = small_heap()
    _ = other.make(:tenured, Shape {})
    var roots: List<Ref?> = [other.make(:tenured, Shape {})]
    _ = heap.make(:tenured, Shape { data_words: 2 })
    heap.collect_full(edit roots)
  })

  expect message == "a root is stale, or belongs to another heap"
}

// ## When `allocate` starts one

const large = Shape { data_words: 99 }

test "an object that fits nowhere starts a full collection, unless it could never fit" {
  var heap = small_heap(96, 1024, 0, :automatic), roots: List<Ref?> = [none]
  for _ in 0..9 { _ = heap.allocate(large, edit roots) }
  roots[0] = heap.allocate(large, edit roots)
  heap.data(try roots[0]).fill(7)
  expect heap.totals is Totals { collections: 9, full_collections: 9, .. }
  expect heap.totals.freed_old_bytes == 7200

  expect heap.allocate(large, edit roots) fails OutOfMemory { bytes: 800 }
  expect heap.totals is Totals { collections: 10, full_collections: 10, .. }
  expect heap.data(try roots[0]) == List.filled(99, 7)

  expect heap.allocate(Shape { data_words: 128 }, edit roots) fails OutOfMemory { bytes: 1032 }
  expect heap.totals.collections == 10
}

test "an automatic full collection is added to the totals once, after the young one before it" {
  var heap = small_heap(96, 1024, 0, :automatic)
  _ = heap.make(:tenured, Shape { data_words: 124 })
  var roots: List<Ref?> = [heap.make_cell(:tenured, 1, heap.make_cell(:young, 2))]
  heap.collect(edit roots)

  expect heap.drop_cells(4, edit roots) == [false, false, false, false]
  expect heap.totals == Totals {
    collections: 3,
    full_collections: 1,
    freed_old_bytes: 1000,
    promoted_bytes: 24,
    scanned_bytes: 2048,
    skipped_bytes: 1024,
  }

  expect heap.last_collection is Report { is_full: true, scanned_cards: 2, scanned_bytes: 1024, .. }
  expect heap.usage().old_used_bytes == 48
}

test "a heap that isn't automatic refuses an object without a full collection" {
  var heap = small_heap(96, 1024, 0), roots = List<Ref?>()
  _ = heap.allocate(large, edit roots)
  expect heap.allocate(large, edit roots) fails OutOfMemory { bytes: 800 }
  expect heap.totals.collections == 0
}

// Makes and drops cells until there have been this many young collections in all, and returns the
// numbers of those that a full one followed.
fn ObjectHeap.churn(edit self, young_collections: Int, edit roots: [Ref?]) -> List<Int> {
  var followed = List<Int>()
  while @totals.collections - @totals.full_collections < young_collections {
    earlier = @totals
    _ = @allocate(cell, edit roots)
    if @totals.collections > max(earlier.collections, 1) {
      expect @last_collection.stranded_bytes == 24
    }

    if @totals.full_collections > earlier.full_collections {
      followed.push(@totals.collections - @totals.full_collections)
    }
  }

  followed
}

test "after a full collection strands, 16 young ones can do so without starting another" {
  var heap = small_heap(96, 0, 0, :automatic)
  var roots: List<Ref?> = [heap.make_cell(:young, 1)]
  expect heap.churn(40, edit roots) == [2, 19, 36] and heap.numbers(roots[0]) == [1]
}

test "the collections that a runtime asks for count toward the 16, and never start a full one" {
  var heap = small_heap(96, 0, 0, :automatic)
  var roots: List<Ref?> = [heap.make_cell(:young, 1)]
  for _ in 0..3 { heap.collect(edit roots) }
  expect heap.totals.full_collections == 0

  heap.collect_full(edit roots)
  for _ in 0..10 { heap.collect(edit roots) }
  expect heap.churn(30, edit roots) == [20]
}

test "an object that fits nowhere starts a full collection even during those 16" {
  var heap = small_heap(96, 0, 0, :automatic)
  var roots: List<Ref?> = [heap.make_cell(:young, 1)]
  expect heap.churn(5, edit roots) == [2]
  expect heap.allocate(Shape { data_words: 9 }, edit roots) fails OutOfMemory { bytes: 80 }
  expect heap.totals is Totals { collections: 8, full_collections: 2, .. }
}

// ## What an automatic heap accepts

test "an automatic heap accepts an object that fits in old memory beside all that's alive" {
  bytes = each(2024, 2032)
  var heap = small_heap(1024, 2048, 0, :automatic)
  _ = heap.allocate_old(large)
  var roots: List<Ref?> = [heap.make_cell(:young, 1)]
  heap.collect(edit roots)

  made = some(heap.allocate(Shape { data_words: bytes / 8 - 1 }, edit roots)) catch _ { none }
  expect (made is not none) == (bytes == 2024) and heap.totals.full_collections == 1
  expect heap.usage().old_free_bytes == if bytes == 2024 { 0 } else { 2024 }
}

test "beyond that, an object can be refused seven times and accepted on the eighth" {
  var heap = small_heap(1024, 1024, 1024, :automatic)
  var roots: List<Ref?> = [
    heap.allocate_young(Shape { data_words: 74 }),
    heap.allocate_old(Shape { data_words: 49 }),
  ]
  shape = Shape { data_words: 87 }
  for _ in 0..7 {
    expect heap.allocate(shape, edit roots) fails OutOfMemory { bytes: 704 }
  }

  expect not heap.allocate(shape, edit roots).is_old()
}
