// Examples of the young collection. The helpers are in nursery.tests.

// ## What survives

import sim

test "a collection keeps what the roots reach, and frees the rest" {
  var heap = small_heap()
  tail = heap.make_cell(:young, 2)
  _ = heap.make_cell(:young, 99, tail)
  var roots: List<Ref?> = [none, heap.make_cell(:young, 1, tail)]
  expect heap.collect(edit roots) is Report { freed_bytes: 24, kept_bytes: 48, .. }
  expect roots[0] is none and heap.numbers(roots[1]) == [1, 2]
}

test "an object that is shared, or in a cycle, is copied once" {
  var heap = small_heap()
  object = heap.make_cell(:young, 1)
  heap.set(object, 0, object)
  var roots: List<Ref?> = [object, object]
  expect heap.collect(edit roots).kept_bytes == 24
  expect roots[0] == roots[1] and heap.get(try roots[0], 0) == roots[0]
}

test "data that looks like an address is neither followed nor changed" {
  var heap = small_heap()
  garbage = heap.make_cell(:young, 1)
  var roots: List<Ref?> = [heap.make_cell(:young, garbage.address)]
  expect heap.collect(edit roots).freed_bytes == 24
  expect heap.numbers(roots[0]) == [garbage.address]
}

test "an old object keeps a young one alive, for as long as it points at it" {
  var heap = small_heap(), roots = List<Ref?>()
  holder = try heap.allocate_old(cell)
  heap.set(holder, 0, heap.make_cell(:young, 1, heap.make_cell(:young, 2)))
  for _ in 0..3 {
    expect heap.collect(edit roots) is Report { scanned_cards: 1, kept_bytes: 48, .. }
    expect heap.numbers(holder) == [0, 1, 2]
  }

  heap.set(holder, 0, holder)
  expect heap.collect(edit roots) is Report { scanned_cards: 1, freed_bytes: 48, .. }
  expect heap.collect(edit roots) is Report { scanned_cards: 0, skipped_bytes: 24, .. }
}

// ## Cards

test "a store into a huge array costs one card" {
  length = 100_000
  index = each(0, 59, 60, 61, 4091, 4092, 50_000, length - 1)
  var heap = small_heap(old_bytes: 1 << 20), roots = List<Ref?>()
  _ = heap.allocate_old(cell)
  array = try heap.allocate_old(Shape { references: length, data_words: 100 })
  heap.set(array, index, heap.make_cell(:young, 7))

  report = heap.collect(edit roots)
  expect report.scanned_cards == 1 and report.scanned_bytes == card_bytes
  expect report.skipped_bytes == 24 + heap.shape(array).bytes() - card_bytes
  expect heap.numbers(heap.get(array, index)) == [7]
}

test "a card that starts inside an object's data doesn't take that for references" {
  var heap = small_heap(), roots = List<Ref?>()
  garbage = heap.make_cell(:young, 1)
  buffer = try heap.allocate_old(Shape { data_words: 100 })
  heap.data(buffer).fill(garbage.address)
  holder = try heap.allocate_old(cell)
  heap.set(holder, 0, heap.make_cell(:young, 2))

  expect heap.collect(edit roots) is Report { scanned_cards: 1, freed_bytes: 24, .. }
  expect heap.numbers(holder) == [0, 2] and heap.data(buffer).all(word => word == garbage.address)
}

// This goes behind the barrier's back, to show that the report isn't all that skips the card.
test "a card that isn't flagged isn't read" {
  var heap = small_heap(), roots = List<Ref?>()
  array = try heap.allocate_old(Shape { references: 200 })
  heap.set(array, 100, heap.make_cell(:young, 1))
  hidden = heap.make_cell(:young, 2)
  heap.tenured.space.words[each(63, 128)] = hidden.address
  expect heap.collect(edit roots) is Report { kept_bytes: 24, freed_bytes: 24, .. }
}

// This goes behind the barrier's back too.
test "of a card that stays flagged with no new store, only the listed fields are read" {
  var heap = small_heap(), roots = List<Ref?>()
  array = try heap.allocate_old(Shape { references: 200 })
  heap.set(array, 100, heap.make_cell(:young, 1))
  heap.collect(edit roots)

  hidden = heap.make_cell(:young, 2)
  heap.tenured.space.words[each(64, 100, 102, 127)] = hidden.address
  expect heap.collect(edit roots) is Report { kept_bytes: 24, freed_bytes: 24, .. }
}

test "a store into a card whose fields are listed is found, and so are they" {
  var heap = small_heap(), roots = List<Ref?>()
  array = try heap.allocate_old(Shape { references: 200 })
  for index in [10, 100, 199] { heap.set(array, index, heap.make_cell(:young, index)) }
  heap.collect(edit roots)

  later = each(9, 11, 99, 101, 198)
  heap.set(array, later, heap.make_cell(:young, later))
  for _ in 0..2 {
    expect heap.collect(edit roots)
      is Report { scanned_cards: 3, scanned_bytes: 1096, kept_bytes: 96, .. }
    for index in [10, 100, 199, later] { expect heap.numbers(heap.get(array, index)) == [index] }
  }
}

test "more old fields can point at young objects than there's room to list" {
  length = each(15, 16, 17, 63, 64, 400)
  var heap = small_heap(), roots = List<Ref?>()
  array = try heap.allocate_old(Shape { references: length })
  object = heap.make_cell(:young, 7)
  for index in 0..length { heap.set(array, index, object) }

  for _ in 0..16 {
    expect heap.collect(edit roots).scanned_bytes == 8 + 8 * length
    for index in 0..length { expect heap.numbers(heap.get(array, index)) == [7] }
  }

  expect heap.collect(edit roots).scanned_bytes == 0
}

test "a promoted object that points at a young one gets a flagged card, until that's promoted too" {
  var heap = small_heap(target_bytes: 0)
  var roots: List<Ref?> = [heap.make_cell(:young, 1)]
  heap.collect(edit roots)
  heap.set(try roots[0], 0, heap.make_cell(:young, 2))
  expect heap.collect(edit roots) is Report { scanned_cards: 0, promoted_bytes: 24, .. }
  expect heap.collect(edit roots) is Report { scanned_cards: 1, promoted_bytes: 24, .. }
  expect heap.collect(edit roots).scanned_cards == 0
  expect heap.numbers(roots[0]) == [1, 2]
}

test "growing old memory keeps its flags, and gives the new part cards too" {
  var heap = small_heap(), roots = List<Ref?>()
  holder = try heap.allocate_old(cell)
  heap.set(holder, 0, heap.make_cell(:young, 1))
  heap.grow_old(80_000)
  array = try heap.allocate_old(Shape { references: 10_000 })
  heap.set(array, 9_999, heap.make_cell(:young, 2))
  expect heap.collect(edit roots).scanned_cards == 2
  expect heap.numbers(holder) == [0, 1] and heap.numbers(heap.get(array, 9_999)) == [2]
}

// ## Promotion

test "a survivor that fits the target stays young for 15 collections" {
  var heap = small_heap()
  var roots: List<Ref?> = [heap.make_cell(:young, 1)]
  for age in 1..=15 {
    expect heap.collect(edit roots).kept_bytes_by_age[age] == 24
    expect heap.age(try roots[0]) == age and heap.promotion_age == 15
  }

  expect heap.collect(edit roots) is Report { promoted_bytes: 24, kept_bytes: 0, .. }
  expect (try roots[0]).is_old() and heap.numbers(roots[0]) == [1]
}

test "the promotion age falls when survivors overflow the target, and rises again afterward" {
  var heap = small_heap(target_bytes: 48), roots = List<Ref?>()
  for number, promotion_age in [15, 15, 3] {
    roots.push(heap.make_cell(:young, number))
    expect heap.collect(edit roots).promoted_bytes == 0 and heap.promotion_age == promotion_age
  }

  expect heap.collect(edit roots).promoted_bytes == 24 and heap.promotion_age == 15
  expect roots.map(root => root?.is_old()) == [true, false, false]
}

test "survivors of three ages are promoted together once the promotion age has fallen" {
  var heap = small_heap(65_536, 1 << 20, 20_000), roots = List<Ref?>()
  for (bytes, promotion_age) in [(8000, 15), (8000, 15), (24_000, 1)] {
    roots.push(heap.make(:young, Shape { data_words: bytes / 8 - 1 }))
    heap.collect(edit roots)
    expect heap.promotion_age == promotion_age
  }

  expect heap.collect(edit roots) is Report { promoted_bytes: 40_000, stranded_bytes: 0, .. }
  expect heap.promotion_age == 15
}

// ## Old memory that runs out, or has yet to be cleared

test "old memory can run out at any point of a collection, and nothing is lost" {
  numbers = [1, 2, 3, 4, 5]
  old_bytes = 8 * each(0..15)
  var heap = small_heap(old_bytes: old_bytes, target_bytes: 0)
  var roots = List.filled(1, heap.young_list(numbers))
  heap.collect(edit roots)

  report = heap.collect(edit roots)
  expect report.promoted_bytes == old_bytes / 24 * 24
  expect report.stranded_bytes == 120 - report.promoted_bytes == report.kept_bytes
  for _ in 0..20 {
    expect heap.numbers(roots[0]) == numbers
    expect heap.collect(edit roots).freed_bytes == 0
  }
}

test "a survivor that is too large for old memory doesn't hold back a smaller one" {
  var heap = small_heap(old_bytes: 32, target_bytes: 0)
  var roots: List<Ref?> = [heap.allocate_young(Shape { data_words: 4 }), heap.make_cell(:young, 1)]
  heap.collect(edit roots)
  expect heap.collect(edit roots) is Report { stranded_bytes: 40, promoted_bytes: 24, .. }
}

test "a stranded survivor stays at age 15, and is promoted once there's room" {
  var heap = small_heap(1024, 0, 1024)
  var roots: List<Ref?> = [heap.make_cell(:young, 1)]
  for _ in 0..15 { expect heap.collect(edit roots).stranded_bytes == 0 }
  for _ in 0..5 {
    expect heap.collect(edit roots).stranded_bytes == 24 and heap.age(try roots[0]) == 15
  }

  heap.grow_old(24)
  expect heap.collect(edit roots).promoted_bytes == 24 and (try roots[0]).is_old()
}

test "a collection asks for no memory, however much it promotes and however old memory grew" {
  var heap = small_heap(64 << 10, each(0, 5000, 1 << 20, 32 << 20), 0), roots: List<Ref?> = [none]
  for round in 0..20 {
    if round == 3 { heap.grow_old(each(0, 8, 300_000)) }
    while heap.usage().young_free_bytes >= 24 { roots[0] = heap.make_cell(:young, round, roots[0]) }
    expect sim.bytes_allocated(() => { heap.collect(edit roots) }) == 0
  }
}

// ## Panics

test "a nursery that has used up its addresses panics, and doesn't use them again" {
  addresses_left = each(2, 3)
  did_panic = panics((edit heap, _) => {
    heap.young.reset((1 << 62) - addresses_left)
    var roots: List<Ref?> = [heap.make_cell(:young, 1)]
    heap.collect(edit roots)
  })

  expect did_panic == (addresses_left < cell.words())
}

test "a collection stops if a Ref from another heap makes it take data for an impossible header" {
  word = each(0, 1, 1 << 40, Int.min_value())
  did_panic = panics((edit heap, object) => {
    var other = small_heap()
    _ = other.allocate_young(Shape { data_words: 1 })
    var roots = List.filled(1, other.allocate_young(Shape {}))
    heap.data(object)[0] = word
    heap.collect(edit roots)
  })

  // Zero passes for the header of an empty object, which is why a mix-up isn't always noticed.
  expect did_panic == (word != 0)
}
