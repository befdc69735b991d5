// Examples of the heap's calls. Those of the two collections are in collector.tests and
// full_collector.tests, which use the helpers here too.

import runtime
import sim
import tasks

// ## Helpers

// Three words: a header, a reference and a number.
const cell = Shape { references: 1, data_words: 1 }

type Generation = young | tenured

fn small_heap(
  young_bytes: Size = 1024,
  old_bytes: Size = 4096,
  target_bytes: Size = 512,
  full_collections: FullCollections = :on_request,
) -> ObjectHeap {
  ObjectHeap.new(Sizes { young_bytes, old_bytes, target_bytes }, full_collections)
}

// Makes an object without collecting.
fn ObjectHeap.make(edit self, generation: Generation, shape: Shape) -> Ref {
  made = match generation {
    :young => @allocate_young(shape)
    :tenured => @allocate_old(shape)
  }

  made else panic("the test's heap is too small")
}

fn ObjectHeap.make_cell(edit self, generation: Generation, number: Int, next: Ref? = none) -> Ref {
  object = @make(generation, cell)
  @data(object)[0] = number
  @set(object, 0, next)
  object
}

// Makes a list of young cells.
fn ObjectHeap.young_list(edit self, numbers: [Int]) -> Ref? {
  var first: Ref? = none
  for number in reverse numbers { first = @make_cell(:young, number, first) }
  first
}

// Makes an array whose fields are empty, or point at new cells that hold these numbers. The cells
// are in the array's generation, unless `cells` names one.
fn ObjectHeap.make_array(
  edit self,
  generation: Generation,
  numbers: [Int?],
  cells: Generation? = none,
) -> Ref {
  array = @make(generation, Shape { references: numbers.size })
  for index, entry in numbers {
    number = entry else continue
    @set(array, index, @make_cell(cells else generation, number))
  }

  array
}

// Makes and drops some cells, and returns whether each was old.
fn ObjectHeap.drop_cells(edit self, count: Size, edit roots: [Ref?]) -> List<Bool> {
  List.filled_by(count, _ => @allocate(cell, edit roots).is_old())
}

// The numbers in a list of cells.
fn ObjectHeap.numbers(self, first: Ref?) -> List<Int> {
  var numbers = List<Int>(), next = first
  while next is some(object) {
    numbers.push(@data(object)[0])
    next = @get(object, 0)
  }

  numbers
}

fn ObjectHeap.fields_of(self, object: Ref) -> List<Ref?> {
  List.filled_by(@shape(object).references, index => @get(object, index))
}

// The number in the cell that each of an array's fields points at.
fn ObjectHeap.items(self, array: Ref) -> List<Int?> {
  @fields_of(array).map(field => field.map(object => @data(object)[0]))
}

// What a call panics with, if it does, when it's given a heap whose only object is a young cell.
fn panic_message(call: concurrent fn(edit ObjectHeap, Ref)) -> Text? {
  sim.allow_panics(1)
  tasks.isolated(() => {
    var heap = small_heap()
    object = heap.make_cell(:young, 1)
    call(edit heap, object)
  }) catch _ {
    stop = runtime.last_stop() else panic("the call has just been stopped")
    return stop.message
  }

  none
}

fn panics(call: concurrent fn(edit ObjectHeap, Ref)) -> Bool { panic_message(call) is not none }

type Use = get | set | store | data | shape | age | root | full_root

// Makes one more young cell, and then uses a Ref in the given way.
fn ObjectHeap.put_to(edit self, use: Use, object: Ref, edit roots: List<Ref?>) {
  fresh = @make_cell(:young, 2)
  match use {
    :get => _ = @get(object, 0)
    :set => @set(object, 0, fresh)
    :store => @set(fresh, 0, object)
    :data => @data(object)[0] = 3
    :shape => _ = @shape(object)
    :age => _ = @age(object)
    :root => {
      roots.push(object)
      @collect(edit roots)
    }
    :full_root => {
      roots.push(object)
      @collect_full(edit roots)
    }
  }
}

// ## What the tests in random_runs/ read from inside the heap

pub fn address_of(object: Ref?) -> Int { object?.address else 0 }

pub fn young_base(heap: ObjectHeap) -> Int { heap.young.base }

pub fn young_words(heap: ObjectHeap) -> [Int] { heap.young.words[..heap.young.top] }

pub fn old_words(heap: ObjectHeap) -> [Int] { heap.tenured.space.words[..heap.tenured.space.top] }

pub fn old_object_at(heap: ObjectHeap, offset_bytes: Int) -> Ref {
  Ref { address: heap.tenured.space.base + offset_bytes / 8 }
}

// Whether a call would use this Ref, and not panic at it.
pub fn accepts(heap: ObjectHeap, object: Ref) -> Bool {
  heap.young.find(object.address) is not none or heap.tenured.space.find(object.address) is not none
}

// The cards that have their bit set, or a listed field.
pub fn cards_with_flags(heap: ObjectHeap) -> Set<Int> {
  cards_in_all = List.filled_by(heap.tenured.room().ceil_div(64), card => card)
  var flagged = Set.of(cards_in_all.filter(card => heap.tenured.flags.is_flagged(card)))
  for field in heap.tenured.listed.fields() { flagged.add(field / 64) }
  flagged
}

// ## New objects

test "an object starts empty, and holds what's stored in it" {
  var heap = small_heap()
  shape = Shape { references: 2, data_words: 3 }
  object = try heap.allocate_young(shape)
  expect heap.shape(object) == shape
  expect heap.get(object, 0) is none and heap.data(object) == [0, 0, 0]

  target = heap.make_cell(:young, 9)
  heap.set(object, 1, target)
  heap.data(object)[0] = -1
  expect heap.get(object, 0) is none and heap.get(object, 1) == target
  expect heap.data(object) == [-1, 0, 0] and heap.data(target) == [9]
}

test "the nursery can be filled to its last word" {
  var heap = small_heap(young_bytes: 39)
  _ = heap.make_cell(:young, 1)
  expect heap.allocate_young(Shape { data_words: 1 }) is none
  expect heap.allocate_young(Shape {}) is not none
  expect heap.allocate_young(Shape {}) is none
}

test "memory that is used again starts empty" {
  var heap = small_heap(young_bytes: 48), roots = List<Ref?>()
  _ = heap.make_cell(:young, 7, heap.make_cell(:young, 8))
  for _ in 0..2 { heap.collect(edit roots) }
  object = try heap.allocate_young(Shape { references: 4, data_words: 1 })
  expect heap.data(object) == [0] and [0, 1, 2, 3].all(index => heap.get(object, index) is none)
}

test "a heap that replaces a full one starts its old objects empty" {
  set_time_limit(120s)
  var heap = small_heap(64 << 10, 16 << 20, 16 << 10)
  while heap.allocate_old(Shape { data_words: 1023 }) is some(object) { heap.data(object).fill(-1) }
  for _ in 0..each(1, 2) { heap = small_heap(64 << 10, 16 << 20, 16 << 10) }

  object = try heap.allocate_old(Shape { references: 1_000_000, data_words: 1_000_000 })
  expect heap.fields_of(object).all(field => field is none)
  expect heap.data(object).all(word => word == 0)
}

test "a nursery that is cleared a stretch at a time starts every object empty" {
  words = each(0, 6, 255, 256, 257, 511, 512, 513, 1500)
  var heap = small_heap(young_bytes: 32_000), roots: List<Ref?> = [heap.make_cell(:young, 1)]
  for _ in 0..4 {
    while heap.allocate_young(Shape { data_words: words }) is some(object) {
      expect heap.data(object).all(word => word == 0)
      heap.data(object).fill(-1)
    }

    expect heap.usage().young_free_bytes <= 8 * words and heap.numbers(roots[0]) == [1]
    heap.collect(edit roots)
  }
}

// What a heap asks for is what counts against a memory limit, whether or not it's used.
test "a new heap asks for no more memory than its sizes call for" {
  (young_bytes, old_bytes) = (64 << 10, each(0, 1, 16, 31, 32, 64) << 20)
  asked = sim.bytes_allocated(() => { _ = small_heap(young_bytes, old_bytes) })
  expect asked <= young_bytes * 9 / 4 + old_bytes + old_bytes / 240 + 10_000
}

test "an old object can take a whole room of 32 MiB or just under, which grows by whole words" {
  set_time_limit(120s)
  old_bytes = each((32 << 20) - 8, 32 << 20)
  var heap = small_heap(old_bytes: old_bytes)
  object = heap.make(:tenured, Shape { data_words: old_bytes / 8 - 1 })
  expect heap.data(object).all(word => word == 0)

  for _ in 0..2 { heap.grow_old(7) }
  expect heap.allocate_old(Shape {}) is none

  heap.grow_old(15)
  expect heap.allocate_old(Shape {}) is not none
  expect heap.allocate_old(Shape {}) is none
}

// ## Indexes

test "a data word can't be used as a reference, and nor can the header" {
  index = each(-1, 0, 1)
  expect panics((edit heap, object) => { _ = heap.get(object, index) }) == (index != 0)
  expect panics((edit heap, object) => heap.set(object, index, none)) == (index != 0)
}

test "an index reaches no header, data word or neighbor, however the object became old" {
  index = each(Int.min_value(), -3, -1, 0, 1, 2, 3, Int.max_value())
  born = each(Generation.all)
  is_store = each(false, true)
  did_panic = panics((edit heap, _) => {
    var roots = List<Ref?>()
    for _ in 0..3 { roots.push(heap.make(born, cell)) }
    for _ in 0..16 { heap.collect(edit roots) }
    if roots[1] is some(middle) and middle.is_old() {
      if is_store { heap.set(middle, index, none) } else { _ = heap.get(middle, index) }
    }
  })

  expect did_panic == (index != 0)
}

test "a panic says that the object has no such field, whether it's read or copied" {
  wanted = "the object has no such reference field"
  expect panic_message((edit heap, object) => { _ = heap.get(object, 1) }) == wanted
  expect panic_message((edit heap, object) => {
    destination = heap.make(:young, Shape { references: 2 })
    heap.copy_references(object, 0, destination, 0, 2)
  }) == wanted
}

// ## Stale Refs, and those of another heap

test "a stale Ref panics, even when another object has taken its place" {
  use = each(Use.all)
  collections = each(0..4)
  did_panic = panics((edit heap, object) => {
    var roots: List<Ref?> = [object]
    for _ in 0..collections { heap.collect(edit roots) }
    heap.put_to(use, object, edit roots)
  })

  expect did_panic == (collections > 0)
}

test "a Ref to a dead object panics, even one to the last word of a full nursery" {
  expect panics((edit heap, _) => {
    var last: Ref? = none, roots = List<Ref?>()
    while heap.allocate_young(Shape {}) is some(object) { last = object }
    heap.collect(edit roots)
    while heap.allocate_young(Shape {}) is not none {}
    if last is some(object) { _ = heap.shape(object) }
  })
}

test "a panic says that a Ref is stale" {
  message = panic_message((edit heap, object) => {
    var roots = List<Ref?>()
    heap.collect(edit roots)
    _ = heap.get(object, 0)
  })

  expect message == "this Ref is stale, or belongs to another heap"
}

test "a stale root is only refused by a call that collects" {
  (cells, is_full, is_refused) = each((4, false, false), (5, false, true), (4, true, true))
  message = panic_message((edit _, _) => {
    var heap = small_heap(96, 1024, 96), roots = List<Ref?>()
    stale = heap.make_cell(:young, 1)
    heap.collect(edit roots)
    roots.push(stale)

    for _ in 0..cells {
      _ = heap.allocate(cell, edit roots) catch _ { panic("a cell was refused") }
    }

    if is_full { heap.collect_full(edit roots) }
  })

  expect message
    == if is_refused { some("a root is stale, or belongs to another heap") } else { none }
}

test "another heap's Ref panics, if it lies beyond this heap's objects" {
  use = each(Use.all)
  is_old = each(false, true)
  expect panics((edit heap, _) => {
    var other = small_heap(), roots = List<Ref?>()
    foreign = if is_old { other.allocate_old(cell) } else { other.young_list([1, 2, 3]) }
    if foreign is some(object) { heap.put_to(use, object, edit roots) }
  })
}

test "a Ref is found as a key until it's stale, and a number in a data word is found for good" {
  (generation, is_full) = (each(Generation.all), each(false, true))
  var heap = small_heap()
  object = heap.make_cell(generation, 7)
  (by_ref, by_id) = (Map.of_pairs([(object, "name")]), Map.of_pairs([(7, "name")]))

  var roots: List<Ref?> = [object]
  _ = heap.allocate(cell, edit roots)
  expect by_ref.has(try roots[0])

  if is_full { heap.collect_full(edit roots) } else { heap.collect(edit roots) }
  expect by_ref.has(try roots[0]) == (generation is :tenured and not is_full)
  expect by_id.has(heap.data(try roots[0])[0])
}

// ## Where `allocate` puts an object, and when it refuses one

test "garbage can be made without end, and the totals add up the collections" {
  var heap = small_heap(young_bytes: 240)
  var roots: List<Ref?> = [heap.make_cell(:young, 1)]
  array = try heap.allocate_old(Shape { references: 127 })
  heap.set(array, 0, roots[0])

  // Nine fit beside the root for 16 collections. Then it's promoted, and ten fit.
  for _ in 0..9 * 16 + 10 + 1 { expect not heap.allocate(cell, edit roots).is_old() }
  expect heap.totals == Totals {
    collections: 17,
    promoted_bytes: 24,
    scanned_bytes: 16 * 512,
    skipped_bytes: 16 * 512 + 1024 + 24,
  }

  expect heap.numbers(roots[0]) == [1] and heap.get(array, 0) == roots[0]
}

test "an object that is larger than the nursery is old from the start" {
  var heap = small_heap(), roots = List<Ref?>()
  expect not heap.allocate(Shape { references: 127 }, edit roots).is_old()
  expect heap.allocate(Shape { references: 128 }, edit roots).is_old()
  expect heap.totals.collections == 0
  expect not heap.allocate(Shape { references: 127 }, edit roots).is_old()
}

test "a full heap refuses an object, keeps what it has, and carries on once it's grown" {
  var heap = small_heap(young_bytes: 72, old_bytes: 24, target_bytes: 0)
  var roots = List.filled(1, heap.young_list([1, 2, 3]))
  expect heap.allocate(cell, edit roots).is_old()
  expect heap.allocate(cell, edit roots) fails OutOfMemory { bytes: 24 }
  expect heap.last_collection.stranded_bytes == 72 and heap.numbers(roots[0]) == [1, 2, 3]

  heap.grow_old(80)
  expect not heap.allocate(cell, edit roots).is_old()
  expect heap.numbers(roots[0]) == [1, 2, 3]
  expect heap.usage()
    == Usage { young_used_bytes: 24, young_free_bytes: 48, old_used_bytes: 96, old_free_bytes: 8 }
}

test "a refused allocation can succeed when it's tried again, since none promotes early" {
  var heap = small_heap(96, 56, 0)
  var roots = List.filled(1, heap.young_list([1, 2]))
  expect heap.allocate(Shape { data_words: 7 }, edit roots) fails OutOfMemory { bytes: 64 }
  expect not heap.allocate(Shape { data_words: 7 }, edit roots).is_old()
}

test "the largest shape is refused, even by a heap with no memory" {
  var heap = small_heap(0, 0, 0), roots = List<Ref?>()
  largest = Shape { references: (1 << 29) - 1, data_words: (1 << 29) - 1 }
  expect heap.allocate(largest, edit roots) fails OutOfMemory { bytes: 8_589_934_584 }
  expect heap.collect(edit roots) == Report {}
}

expect "{OutOfMemory { bytes: 24 }}" == "the heap has no room for an object of 24 bytes"

// ## A crowded nursery

// Returns a heap whose second collection has just stranded an object of this size, and its roots.
fn crowded_heap(bytes: Size) -> (ObjectHeap, List<Ref?>) {
  var heap = small_heap(4096, 1024, 0)
  var roots: List<Ref?> = [heap.allocate_young(Shape { data_words: bytes / 8 - 1 })]
  for _ in 0..2 { heap.collect(edit roots) }
  expect heap.last_collection.stranded_bytes == bytes
  (heap, roots)
}

test "cells go past a nursery that's full of a stranded array, with no more collections" {
  (full_collections, collections, full, old_used_bytes) =
    each((FullCollections.on_request, 2, 0, 2_400_000), (:automatic, 3, 1, 2_399_976))
  var heap = small_heap(4 << 20, 3 << 20, 1 << 20, full_collections), roots: List<Ref?> = [none]
  roots[0] = heap.allocate(Shape { references: 524_287 }, edit roots)
  for _ in 0..100_000 {
    expect heap.allocate(cell, edit roots).is_old()
    expect heap.totals.collections <= collections
  }

  expect heap.totals.collections == collections and heap.totals.full_collections == full
  expect heap.usage().old_used_bytes == old_used_bytes
}

test "a collection is skipped only if the last left less than a 64th of the nursery free" {
  (bytes, is_third_old, collections) = each((4040, true, 2), (4032, false, 3))
  var (heap, roots) = crowded_heap(bytes)
  expect heap.drop_cells(3, edit roots) == [false, false, is_third_old]
  expect heap.totals.collections == collections
}

test "a full collection that the runtime asked for can leave the nursery crowded too" {
  var heap = small_heap(4096, 1024, 0)
  var roots: List<Ref?> = [heap.make(:young, Shape { data_words: 4040 / 8 - 1 })]
  for _ in 0..2 { heap.collect_full(edit roots) }
  expect heap.drop_cells(3, edit roots) == [false, false, true]
  expect heap.totals is Totals { collections: 2, full_collections: 2, .. }
}

test "a collection isn't skipped once old memory has room for what was stranded" {
  (more_bytes, is_skipped) = each((4096, false), (3016, false), (3008, true))
  var (heap, roots) = crowded_heap(4040)
  expect heap.drop_cells(2, edit roots) == [false, false]

  heap.grow_old(more_bytes)
  expect heap.allocate(cell, edit roots).is_old() == is_skipped
  expect heap.totals.collections == 3 - Int(is_skipped) and roots[0]?.is_old() == not is_skipped
}

test "collections are skipped until old memory is spent, even if the survivors have died" {
  var (heap, roots) = crowded_heap(4040)
  roots[0] = none
  expect heap.drop_cells(44, edit roots) == List.filled_by(44, index => index >= 2)
  expect heap.totals.collections == 2 and heap.usage().old_free_bytes == 16

  expect not heap.allocate(cell, edit roots).is_old()
  expect heap.totals.collections == 3 and heap.usage().young_used_bytes == 24
}

test "an allocation that skips its collection moves nothing, and leaves every Ref good" {
  var (heap, roots) = crowded_heap(4040)
  (young, tenured) =
    (heap.make_cell(:young, 1, heap.make_cell(:young, 2)), heap.make_cell(:tenured, 3))
  earlier_roots = copy roots
  expect heap.allocate(cell, edit roots).is_old() and roots == earlier_roots
  expect heap.numbers(young) == [1, 2] and heap.numbers(tenured) == [3]
}

// ## Copying a run of references

test "a copy shares the objects of one run with another, and changes nothing else" {
  var heap = small_heap(1024, 1024, 1024)
  source = heap.make_array(:young, [1, 2, 3, 4, 5])
  destination = heap.make(:young, Shape { references: 4, data_words: 1 })
  heap.data(destination)[0] = 9

  heap.copy_references(source, 1, destination, 2, 2)
  expect heap.items(destination) == [none, none, 2, 3] and heap.data(destination) == [9]
  expect heap.items(source) == [1, 2, 3, 4, 5]

  heap.data(try heap.get(destination, 2))[0] = 20
  expect heap.items(source) == [1, 20, 3, 4, 5]
}

test "an array can be copied onto itself, with the runs overlapping in either direction" {
  (from, to, count, wanted) =
    each((0, 1, 4, [1, 1, 2, 3, 4]), (1, 0, 4, [2, 3, 4, 5, 5]), (0, 0, 5, [1, 2, 3, 4, 5]))
  var heap = small_heap(1024, 1024, 1024)
  array = heap.make_array(each(Generation.all), [1, 2, 3, 4, 5])
  heap.copy_references(array, from, array, to, count)
  expect heap.items(array) == wanted.map(number => some(number))
}

test "a copy takes empty fields too, from either generation to either" {
  var heap = small_heap(1024, 1024, 1024)
  source = heap.make_array(each(Generation.all), [1, none, 3], cells: :tenured)
  destination = heap.make_array(each(Generation.all), [4, 5, 6], cells: :tenured)
  heap.copy_references(source, 0, destination, 0, 3)
  expect heap.items(destination) == [1, none, 3]
}

// Copies from five references to four. Each object has data after them.
fn ObjectHeap.copy_between_new_objects(edit self, from: Int, to: Int, count: Int) {
  source = @make(each(Generation.all), Shape { references: 5, data_words: 3 })
  destination = @make(each(Generation.all), Shape { references: 4, data_words: 3 })
  @copy_references(source, from, destination, to, count)
}

test "a run that isn't within its object's reference fields is refused" {
  (least, most) = (Int.min_value(), Int.max_value())
  (from, to, count) = each(
    (3, 0, 3),
    (0, 2, 3),
    (-1, 0, 1),
    (0, -1, 1),
    (0, 0, -1),
    (6, 0, 0),
    (0, 5, 0),
    (1, 1, most),
    (-1, 0, 0),
    (0, -1, 0),
    (most, most, most),
    (most, 0, 1),
    (0, most, 1),
    (least, least, least),
    (0, 0, least),
  )
  expect panics((edit heap, _) => heap.copy_between_new_objects(from, to, count))
}

test "a run can end at the last reference field, and an empty one can start after it" {
  (from, to, count) = each((5, 4, 0), (1, 0, 4), (0, 0, 0))
  var heap = small_heap(1024, 1024, 1024)
  heap.copy_between_new_objects(from, to, count)
  expect heap.totals.collections == 0
}

test "a stale source or destination is refused, even with a count of zero" {
  (generation, is_full, is_source) = (each(Generation.all), each(false, true), each(false, true))
  count = each(0, 1)
  did_panic = panics((edit heap, _) => {
    earlier = heap.make_array(generation, [1, 2])
    var roots: List<Ref?> = [earlier]
    if is_full { heap.collect_full(edit roots) } else { heap.collect(edit roots) }

    fresh = heap.make_array(generation, [3, 4])
    (source, destination) = if is_source { (earlier, fresh) } else { (fresh, earlier) }
    heap.copy_references(source, 0, destination, 0, count)
  })

  expect did_panic == (is_full or generation is :young)
}

test "a copy needs no room, and starts no collection even on a full automatic heap" {
  var heap = small_heap(0, 96, 0, :automatic), roots = List<Ref?>()
  source = heap.allocate(Shape { references: 3 }, edit roots)
  destination = heap.allocate(Shape { references: 3 }, edit roots)
  first = heap.allocate(Shape { data_words: 1 }, edit roots)
  second = heap.allocate(Shape { data_words: 1 }, edit roots)
  for index, target in [first, second, first] { heap.set(source, index, target) }

  heap.copy_references(source, 0, destination, 0, 3)
  expect heap.fields_of(destination) == [first, second, first]
  expect heap.totals.collections == 0 and heap.usage().old_used_bytes == 96
}

test "a young object lives on when only a copy in an old array points at it" {
  var heap = small_heap(old_bytes: 1 << 20), roots = List<Ref?>()
  source = heap.make(each(Generation.all), Shape { references: 100 })
  destination = heap.make(:tenured, Shape { references: 10_000 })
  (index, to) = (each(0, 50, 99), each(0, 63, 4050, 9900))
  heap.set(source, index, heap.make_cell(:young, 7))
  heap.copy_references(source, 0, destination, to, 100)
  heap.set(source, index, none)

  for _ in 0..17 {
    heap.collect(edit roots)
    expect heap.numbers(heap.get(destination, to + index)) == [7]
  }
}

test "a copy can move a listed field's object to another card, or overwrite it" {
  var heap = small_heap(), roots = List<Ref?>()
  array = heap.make(:tenured, Shape { references: 300 })
  for index in [10, 110] { heap.set(array, index, heap.make_cell(:young, index)) }
  heap.collect(edit roots)

  heap.copy_references(array, 100, array, 200, 20)
  heap.copy_references(array, 250, array, 0, 20)
  heap.set(array, 110, none)
  expect heap.collect(edit roots) is Report { kept_bytes: 24, freed_bytes: 24, .. }
  expect heap.items(array) == List.filled_by(300, index => if index == 210 { 110 } else { none })
  expect heap.collect(edit roots).scanned_cards == 1
}

test "a copy flags just the cards that the destination's run lies on, whatever it holds" {
  // The header is the first word of the first card, so field 63 begins the second.
  (to, count, cards_flagged) =
    each((10, 0, 0), (63, 0, 0), (0, 63, 1), (0, 64, 2), (62, 2, 2), (63, 64, 1), (100, 9000, 142))
  var heap = small_heap(old_bytes: 1 << 20), roots = List<Ref?>()
  array = heap.make(:tenured, Shape { references: 20_000 })
  heap.copy_references(array, each(to, 10_000), array, to, count)
  expect heap.collect(edit roots).scanned_cards == cards_flagged
  expect heap.collect(edit roots).scanned_cards == 0
}
