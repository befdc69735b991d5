import sim
import tasks

// Three words: a header, a reference and a number.
const cell = Shape { references: 1, data_words: 1 }

type Generation = young | tenured

fn small_heap(
  young_bytes: Size = 1024,
  old_bytes: Size = 4096,
  target_bytes: Size = 512,
  full_collections: FullCollections = :on_request,
) -> ObjectHeap {
  ObjectHeap.new(Sizes { young_bytes, old_bytes, target_bytes }, full_collections)
}

// Makes an object without collecting.
fn ObjectHeap.make(edit self, generation: Generation, shape: Shape) -> Ref {
  made = match generation {
    :young => @allocate_young(shape)
    :tenured => @allocate_old(shape)
  }

  made else panic("the test's heap is too small")
}

fn ObjectHeap.make_cell(edit self, generation: Generation, number: Int, next: Ref? = none) -> Ref {
  object = @make(generation, cell)
  @data(object)[0] = number
  @set(object, 0, next)
  object
}

// Makes a list of young cells.
fn ObjectHeap.young_list(edit self, numbers: [Int]) -> Ref? {
  var first: Ref? = none
  for number in reverse numbers { first = @make_cell(:young, number, first) }
  first
}

// Makes an array whose fields are empty, or point at new cells that hold these numbers. The cells
// are in the array's generation, unless `cells` names one.
fn ObjectHeap.make_array(
  edit self,
  generation: Generation,
  numbers: [Int?],
  cells: Generation? = none,
) -> Ref {
  array = @make(generation, Shape { references: numbers.size })
  for index, entry in numbers {
    number = entry else continue
    @set(array, index, @make_cell(cells else generation, number))
  }

  array
}

// The numbers in a list of cells.
fn ObjectHeap.numbers(self, first: Ref?) -> List<Int> {
  var numbers = List<Int>(), next = first
  while next is some(object) {
    numbers.push(@data(object)[0])
    next = @get(object, 0)
  }

  numbers
}

fn ObjectHeap.fields_of(self, object: Ref) -> List<Ref?> {
  List.filled_by(@shape(object).references, index => @get(object, index))
}

// The number in the cell that each of an array's fields points at.
fn ObjectHeap.items(self, array: Ref) -> List<Int?> {
  @fields_of(array).map(field => field.map(object => @data(object)[0]))
}

// Whether a call panics, when it's given a heap whose only object is a young cell.
fn panics(call: concurrent fn(edit ObjectHeap, Ref)) -> Bool {
  sim.allow_panics(1)
  tasks.isolated(() => {
    var heap = small_heap()
    object = heap.make_cell(:young, 1)
    call(edit heap, object)
    false
  }) catch _ {
    true
  }
}

type Use = get | set | store | data | shape | age | root | full_root

// Makes one more young cell, and then uses a Ref in the given way.
fn ObjectHeap.put_to(edit self, use: Use, object: Ref, edit roots: List<Ref?>) {
  fresh = @make_cell(:young, 2)
  match use {
    :get => _ = @get(object, 0)
    :set => @set(object, 0, fresh)
    :store => @set(fresh, 0, object)
    :data => @data(object)[0] = 3
    :shape => _ = @shape(object)
    :age => _ = @age(object)
    :root => {
      roots.push(object)
      @collect(edit roots)
    }
    :full_root => {
      roots.push(object)
      @collect_full(edit roots)
    }
  }
}

// ## What the tests in random_runs/ read from inside the heap

pub fn address_of(object: Ref?) -> Int { object?.address else 0 }

pub fn young_base(heap: ObjectHeap) -> Int { heap.young.base }

pub fn young_words(heap: ObjectHeap) -> [Int] { heap.young.words[..heap.young.top] }

pub fn old_words(heap: ObjectHeap) -> [Int] { heap.tenured.space.words[..heap.tenured.space.top] }

pub fn old_object_at(heap: ObjectHeap, offset_bytes: Int) -> Ref {
  Ref { address: heap.tenured.space.base + offset_bytes / 8 }
}

// Whether a call would use this Ref, and not panic at it.
pub fn accepts(heap: ObjectHeap, object: Ref) -> Bool {
  heap.young.find(object.address) is not none or heap.tenured.space.find(object.address) is not none
}

// The cards that have their bit set, or a listed field.
pub fn cards_with_flags(heap: ObjectHeap) -> Set<Int> {
  cards_in_all = List.filled_by(heap.tenured.room().ceil_div(64), card => card)
  var flagged = Set.of(cards_in_all.filter(card => heap.tenured.flags.is_flagged(card)))
  for field in heap.tenured.listed.fields() { flagged.add(field / 64) }
  flagged
}

test "an object starts empty, and holds what's stored in it" {
  var heap = small_heap()
  shape = Shape { references: 2, data_words: 3 }
  object = try heap.allocate_young(shape)
  expect heap.shape(object) == shape
  expect heap.get(object, 0) is none and heap.data(object) == [0, 0, 0]

  target = heap.make_cell(:young, 9)
  heap.set(object, 1, target)
  heap.data(object)[0] = -1
  expect heap.get(object, 0) is none and heap.get(object, 1) == target
  expect heap.data(object) == [-1, 0, 0] and heap.data(target) == [9]
}

test "the nursery can be filled to its last word" {
  var heap = small_heap(young_bytes: 39)
  _ = heap.make_cell(:young, 1)
  expect heap.allocate_young(Shape { data_words: 1 }) is none
  expect heap.allocate_young(Shape {}) is not none
  expect heap.allocate_young(Shape {}) is none
}

test "a data word can't be used as a reference, and nor can the header" {
  index = each(-1, 0, 1)
  expect panics((edit heap, object) => { _ = heap.get(object, index) }) == (index != 0)
  expect panics((edit heap, object) => heap.set(object, index, none)) == (index != 0)
}

test "an index reaches no header, data word or neighbor, however the object became old" {
  index = each(Int.min_value(), -3, -1, 0, 1, 2, 3, Int.max_value())
  born = each(Generation.all)
  is_store = each(false, true)
  did_panic = panics((edit heap, _) => {
    var roots = List<Ref?>()
    for _ in 0..3 { roots.push(heap.make(born, cell)) }
    for _ in 0..16 { heap.collect(edit roots) }
    if roots[1] is some(middle) and middle.is_old() {
      if is_store { heap.set(middle, index, none) } else { _ = heap.get(middle, index) }
    }
  })

  expect did_panic == (index != 0)
}

test "a collection keeps what the roots reach, and frees the rest" {
  var heap = small_heap()
  tail = heap.make_cell(:young, 2)
  _ = heap.make_cell(:young, 99, tail)
  var roots: List<Ref?> = [none, heap.make_cell(:young, 1, tail)]
  expect heap.collect(edit roots) is Report { freed_bytes: 24, kept_bytes: 48, .. }
  expect roots[0] is none and heap.numbers(roots[1]) == [1, 2]
}

test "an object that is shared, or in a cycle, is copied once" {
  var heap = small_heap()
  object = heap.make_cell(:young, 1)
  heap.set(object, 0, object)
  var roots: List<Ref?> = [object, object]
  expect heap.collect(edit roots).kept_bytes == 24
  expect roots[0] == roots[1] and heap.get(try roots[0], 0) == roots[0]
}

test "data that looks like an address is neither followed nor changed" {
  var heap = small_heap()
  garbage = heap.make_cell(:young, 1)
  var roots: List<Ref?> = [heap.make_cell(:young, garbage.address)]
  expect heap.collect(edit roots).freed_bytes == 24
  expect heap.numbers(roots[0]) == [garbage.address]
}

test "memory that is used again starts empty" {
  var heap = small_heap(young_bytes: 48), roots = List<Ref?>()
  _ = heap.make_cell(:young, 7, heap.make_cell(:young, 8))
  for _ in 0..2 { heap.collect(edit roots) }
  object = try heap.allocate_young(Shape { references: 4, data_words: 1 })
  expect heap.data(object) == [0] and [0, 1, 2, 3].all(index => heap.get(object, index) is none)
}

test "a heap that replaces a full one starts its old objects empty" {
  set_time_limit(120s)
  var heap = small_heap(64 << 10, 16 << 20, 16 << 10)
  while heap.allocate_old(Shape { data_words: 1023 }) is some(object) { heap.data(object).fill(-1) }
  for _ in 0..each(1, 2) { heap = small_heap(64 << 10, 16 << 20, 16 << 10) }

  object = try heap.allocate_old(Shape { references: 1_000_000, data_words: 1_000_000 })
  expect heap.fields_of(object).all(field => field is none)
  expect heap.data(object).all(word => word == 0)
}

// What a heap asks for is what counts against a memory limit, whether or not it's used.
test "a new heap asks for no more memory than its sizes call for" {
  (young_bytes, old_bytes) = (64 << 10, each(0, 1, 16, 31, 32, 64) << 20)
  asked = sim.bytes_allocated(() => { _ = small_heap(young_bytes, old_bytes) })
  expect asked <= young_bytes * 9 / 4 + old_bytes + old_bytes / 240 + 10_000
}

test "a collection asks for no memory, however much it promotes and however old memory grew" {
  var heap = small_heap(64 << 10, each(0, 5000, 1 << 20, 32 << 20), 0), roots: List<Ref?> = [none]
  for round in 0..20 {
    if round == 3 { heap.grow_old(each(0, 8, 300_000)) }
    while heap.usage().young_free_bytes >= 24 { roots[0] = heap.make_cell(:young, round, roots[0]) }
    expect sim.bytes_allocated(() => { heap.collect(edit roots) }) == 0
  }
}

test "a nursery that is cleared a stretch at a time starts every object empty" {
  words = each(0, 6, 255, 256, 257, 511, 512, 513, 1500)
  var heap = small_heap(young_bytes: 32_000), roots: List<Ref?> = [heap.make_cell(:young, 1)]
  for _ in 0..4 {
    while heap.allocate_young(Shape { data_words: words }) is some(object) {
      expect heap.data(object).all(word => word == 0)
      heap.data(object).fill(-1)
    }

    expect heap.usage().young_free_bytes <= 8 * words and heap.numbers(roots[0]) == [1]
    heap.collect(edit roots)
  }
}

test "a stale Ref panics, even when another object has taken its place" {
  use = each(Use.all)
  collections = each(0..4)
  did_panic = panics((edit heap, object) => {
    var roots: List<Ref?> = [object]
    for _ in 0..collections { heap.collect(edit roots) }
    heap.put_to(use, object, edit roots)
  })

  expect did_panic == (collections > 0)
}

test "another heap's Ref panics, if it lies beyond this heap's objects" {
  use = each(Use.all)
  is_old = each(false, true)
  expect panics((edit heap, _) => {
    var other = small_heap(), roots = List<Ref?>()
    foreign = if is_old { other.allocate_old(cell) } else { other.young_list([1, 2, 3]) }
    if foreign is some(object) { heap.put_to(use, object, edit roots) }
  })
}

test "a Ref to a dead object panics, even one to the last word of a full nursery" {
  expect panics((edit heap, _) => {
    var last: Ref? = none, roots = List<Ref?>()
    while heap.allocate_young(Shape {}) is some(object) { last = object }
    heap.collect(edit roots)
    while heap.allocate_young(Shape {}) is not none {}
    if last is some(object) { _ = heap.shape(object) }
  })
}

test "a nursery that has used up its addresses panics, and doesn't use them again" {
  addresses_left = each(2, 3)
  did_panic = panics((edit heap, _) => {
    heap.young.reset((1 << 62) - addresses_left)
    var roots: List<Ref?> = [heap.make_cell(:young, 1)]
    heap.collect(edit roots)
  })

  expect did_panic == (addresses_left < cell.words())
}

test "a collection stops if a Ref from another heap makes it take data for an impossible header" {
  word = each(0, 1, 1 << 40, Int.min_value())
  did_panic = panics((edit heap, object) => {
    var other = small_heap()
    _ = other.allocate_young(Shape { data_words: 1 })
    var roots = List.filled(1, other.allocate_young(Shape {}))
    heap.data(object)[0] = word
    heap.collect(edit roots)
  })

  // Zero passes for the header of an empty object, which is why a mix-up isn't always noticed.
  expect did_panic == (word != 0)
}

test "an old object keeps a young one alive, for as long as it points at it" {
  var heap = small_heap(), roots = List<Ref?>()
  holder = try heap.allocate_old(cell)
  heap.set(holder, 0, heap.make_cell(:young, 1, heap.make_cell(:young, 2)))
  for _ in 0..3 {
    expect heap.collect(edit roots) is Report { scanned_cards: 1, kept_bytes: 48, .. }
    expect heap.numbers(holder) == [0, 1, 2]
  }

  heap.set(holder, 0, holder)
  expect heap.collect(edit roots) is Report { scanned_cards: 1, freed_bytes: 48, .. }
  expect heap.collect(edit roots) is Report { scanned_cards: 0, skipped_bytes: 24, .. }
}

test "a store into a huge array costs one card" {
  length = 100_000
  index = each(0, 59, 60, 61, 4091, 4092, 50_000, length - 1)
  var heap = small_heap(old_bytes: 1 << 20), roots = List<Ref?>()
  _ = heap.allocate_old(cell)
  array = try heap.allocate_old(Shape { references: length, data_words: 100 })
  heap.set(array, index, heap.make_cell(:young, 7))

  report = heap.collect(edit roots)
  expect report.scanned_cards == 1 and report.scanned_bytes == card_bytes
  expect report.skipped_bytes == 24 + heap.shape(array).bytes() - card_bytes
  expect heap.numbers(heap.get(array, index)) == [7]
}

test "a card that starts inside an object's data doesn't take that for references" {
  var heap = small_heap(), roots = List<Ref?>()
  garbage = heap.make_cell(:young, 1)
  buffer = try heap.allocate_old(Shape { data_words: 100 })
  heap.data(buffer).fill(garbage.address)
  holder = try heap.allocate_old(cell)
  heap.set(holder, 0, heap.make_cell(:young, 2))

  expect heap.collect(edit roots) is Report { scanned_cards: 1, freed_bytes: 24, .. }
  expect heap.numbers(holder) == [0, 2] and heap.data(buffer).all(word => word == garbage.address)
}

// This goes behind the barrier's back, to show that the report isn't all that skips the card.
test "a card that isn't flagged isn't read" {
  var heap = small_heap(), roots = List<Ref?>()
  array = try heap.allocate_old(Shape { references: 200 })
  heap.set(array, 100, heap.make_cell(:young, 1))
  hidden = heap.make_cell(:young, 2)
  heap.tenured.space.words[each(63, 128)] = hidden.address
  expect heap.collect(edit roots) is Report { kept_bytes: 24, freed_bytes: 24, .. }
}

// This goes behind the barrier's back too.
test "of a card that stays flagged with no new store, only the listed fields are read" {
  var heap = small_heap(), roots = List<Ref?>()
  array = try heap.allocate_old(Shape { references: 200 })
  heap.set(array, 100, heap.make_cell(:young, 1))
  heap.collect(edit roots)

  hidden = heap.make_cell(:young, 2)
  heap.tenured.space.words[each(64, 100, 102, 127)] = hidden.address
  expect heap.collect(edit roots) is Report { kept_bytes: 24, freed_bytes: 24, .. }
}

test "a store into a card whose fields are listed is found, and so are they" {
  var heap = small_heap(), roots = List<Ref?>()
  array = try heap.allocate_old(Shape { references: 200 })
  for index in [10, 100, 199] { heap.set(array, index, heap.make_cell(:young, index)) }
  heap.collect(edit roots)

  later = each(9, 11, 99, 101, 198)
  heap.set(array, later, heap.make_cell(:young, later))
  for _ in 0..2 {
    expect heap.collect(edit roots)
      is Report { scanned_cards: 3, scanned_bytes: 1096, kept_bytes: 96, .. }
    for index in [10, 100, 199, later] { expect heap.numbers(heap.get(array, index)) == [index] }
  }
}

test "more old fields can point at young objects than there's room to list" {
  length = each(15, 16, 17, 63, 64, 400)
  var heap = small_heap(), roots = List<Ref?>()
  array = try heap.allocate_old(Shape { references: length })
  object = heap.make_cell(:young, 7)
  for index in 0..length { heap.set(array, index, object) }

  for _ in 0..16 {
    expect heap.collect(edit roots).scanned_bytes == 8 + 8 * length
    for index in 0..length { expect heap.numbers(heap.get(array, index)) == [7] }
  }

  expect heap.collect(edit roots).scanned_bytes == 0
}

test "a survivor that fits the target stays young for 15 collections" {
  var heap = small_heap()
  var roots: List<Ref?> = [heap.make_cell(:young, 1)]
  for age in 1..=15 {
    expect heap.collect(edit roots).kept_bytes_by_age[age] == 24
    expect heap.age(try roots[0]) == age and heap.promotion_age == 15
  }

  expect heap.collect(edit roots) is Report { promoted_bytes: 24, kept_bytes: 0, .. }
  expect (try roots[0]).is_old() and heap.numbers(roots[0]) == [1]
}

test "the promotion age falls when survivors overflow the target, and rises again afterward" {
  var heap = small_heap(target_bytes: 48), roots = List<Ref?>()
  for number, promotion_age in [15, 15, 3] {
    roots.push(heap.make_cell(:young, number))
    expect heap.collect(edit roots).promoted_bytes == 0 and heap.promotion_age == promotion_age
  }

  expect heap.collect(edit roots).promoted_bytes == 24 and heap.promotion_age == 15
  expect roots.map(root => root?.is_old()) == [true, false, false]
}

test "a promoted object that points at a young one gets a flagged card, until that's promoted too" {
  var heap = small_heap(target_bytes: 0)
  var roots: List<Ref?> = [heap.make_cell(:young, 1)]
  heap.collect(edit roots)
  heap.set(try roots[0], 0, heap.make_cell(:young, 2))
  expect heap.collect(edit roots) is Report { scanned_cards: 0, promoted_bytes: 24, .. }
  expect heap.collect(edit roots) is Report { scanned_cards: 1, promoted_bytes: 24, .. }
  expect heap.collect(edit roots).scanned_cards == 0
  expect heap.numbers(roots[0]) == [1, 2]
}

test "old memory can run out at any point of a collection, and nothing is lost" {
  numbers = [1, 2, 3, 4, 5]
  old_bytes = 8 * each(0..15)
  var heap = small_heap(old_bytes: old_bytes, target_bytes: 0)
  var roots = List.filled(1, heap.young_list(numbers))
  heap.collect(edit roots)

  report = heap.collect(edit roots)
  expect report.promoted_bytes == old_bytes / 24 * 24
  expect report.stranded_bytes == 120 - report.promoted_bytes == report.kept_bytes
  for _ in 0..20 {
    expect heap.numbers(roots[0]) == numbers
    expect heap.collect(edit roots).freed_bytes == 0
  }
}

test "a survivor that is too large for old memory doesn't hold back a smaller one" {
  var heap = small_heap(old_bytes: 32, target_bytes: 0)
  var roots: List<Ref?> = [heap.allocate_young(Shape { data_words: 4 }), heap.make_cell(:young, 1)]
  heap.collect(edit roots)
  expect heap.collect(edit roots) is Report { stranded_bytes: 40, promoted_bytes: 24, .. }
}

test "garbage can be made without end, and the totals add up the collections" {
  var heap = small_heap(young_bytes: 240)
  var roots: List<Ref?> = [heap.make_cell(:young, 1)]
  array = try heap.allocate_old(Shape { references: 127 })
  heap.set(array, 0, roots[0])

  // Nine fit beside the root for 16 collections. Then it's promoted, and ten fit.
  for _ in 0..9 * 16 + 10 + 1 { expect not heap.allocate(cell, edit roots).is_old() }
  expect heap.totals == Totals {
    collections: 17,
    promoted_bytes: 24,
    scanned_bytes: 16 * 512,
    skipped_bytes: 16 * 512 + 1024 + 24,
  }

  expect heap.numbers(roots[0]) == [1] and heap.get(array, 0) == roots[0]
}

test "an object that is larger than the nursery is old from the start" {
  var heap = small_heap(), roots = List<Ref?>()
  expect not heap.allocate(Shape { references: 127 }, edit roots).is_old()
  expect heap.allocate(Shape { references: 128 }, edit roots).is_old()
  expect heap.totals.collections == 0
  expect not heap.allocate(Shape { references: 127 }, edit roots).is_old()
}

test "a full heap refuses an object, keeps what it has, and carries on once it's grown" {
  var heap = small_heap(young_bytes: 72, old_bytes: 24, target_bytes: 0)
  var roots = List.filled(1, heap.young_list([1, 2, 3]))
  expect heap.allocate(cell, edit roots).is_old()
  expect heap.allocate(cell, edit roots) fails OutOfMemory { bytes: 24 }
  expect heap.last_collection.stranded_bytes == 72 and heap.numbers(roots[0]) == [1, 2, 3]

  heap.grow_old(80)
  expect not heap.allocate(cell, edit roots).is_old()
  expect heap.numbers(roots[0]) == [1, 2, 3]
  expect heap.usage()
    == Usage { young_used_bytes: 24, young_free_bytes: 48, old_used_bytes: 96, old_free_bytes: 8 }
}

test "growing old memory keeps its flags, and gives the new part cards too" {
  var heap = small_heap(), roots = List<Ref?>()
  holder = try heap.allocate_old(cell)
  heap.set(holder, 0, heap.make_cell(:young, 1))
  heap.grow_old(80_000)
  array = try heap.allocate_old(Shape { references: 10_000 })
  heap.set(array, 9_999, heap.make_cell(:young, 2))
  expect heap.collect(edit roots).scanned_cards == 2
  expect heap.numbers(holder) == [0, 1] and heap.numbers(heap.get(array, 9_999)) == [2]
}

test "the largest shape is refused, even by a heap with no memory" {
  var heap = small_heap(0, 0, 0), roots = List<Ref?>()
  largest = Shape { references: (1 << 29) - 1, data_words: (1 << 29) - 1 }
  expect heap.allocate(largest, edit roots) fails OutOfMemory { bytes: 8_589_934_584 }
  expect heap.collect(edit roots) == Report {}
}

expect "{OutOfMemory { bytes: 24 }}" == "the heap has no room for an object of 24 bytes"

// Makes four old cells. The first points at the last, and the other two at each other.
fn ObjectHeap.four_old_cells(edit self) -> List<Ref> {
  cells = List.filled_by(4, index => @make_cell(:tenured, index + 1))
  for (from, to) in [(0, 3), (1, 2), (2, 1)] { @set(cells[from], 0, cells[to]) }
  cells
}

test "a full collection frees an old cycle, and leaves the free room in one empty piece" {
  var heap = small_heap(1024, 1024, 1024)
  var roots: List<Ref?> = [heap.four_old_cells()[0]]
  expect heap.collect_full(edit roots)
    == Report { is_full: true, freed_old_bytes: 48, scanned_cards: 1, scanned_bytes: 96 }
  expect heap.numbers(roots[0]) == [1, 4]

  rest = try heap.allocate_old(Shape { data_words: 121 })
  expect heap.data(rest).all(word => word == 0) and heap.usage().old_free_bytes == 0
}

test "a full collection makes every old Ref stale for good, even if its object didn't move" {
  use = each(Use.all)
  index = each(0..4)
  collections = each(0..3)
  did_panic = panics((edit heap, _) => {
    cells = heap.four_old_cells()
    var roots: List<Ref?> = [cells[0]]
    for _ in 0..collections { heap.collect_full(edit roots) }
    _ = heap.four_old_cells()
    heap.collect(edit roots)
    heap.put_to(use, cells[index], edit roots)
  })

  expect did_panic == (collections > 0)
}

test "a full collection makes a young Ref stale too" {
  use = each(Use.all)
  expect panics((edit heap, object) => {
    var roots: List<Ref?> = [object]
    heap.collect_full(edit roots)
    heap.put_to(use, object, edit roots)
  })
}

test "old memory that has used up its addresses panics, and doesn't use them again" {
  addresses_left = each(2, 3)
  did_panic = panics((edit heap, _) => {
    heap.tenured.reset(last_old_base - addresses_left)
    var roots: List<Ref?> = [heap.make_cell(:tenured, 1)]
    heap.collect_full(edit roots)
  })

  expect did_panic == (addresses_left < cell.words())
}

test "a full collection frees a young object that only a dead old one holds" {
  var heap = small_heap(1024, 1024, 1024)
  _ = heap.make_cell(:tenured, 1, heap.make_cell(:young, 2))
  var roots: List<Ref?> = [heap.make_cell(:young, 3, heap.make_cell(:tenured, 7))]
  expect heap.collect(edit roots) is Report { is_full: false, kept_bytes: 48, freed_bytes: 0, .. }

  report = heap.collect_full(edit roots)
  expect report is Report { freed_bytes: 24, freed_old_bytes: 24, kept_bytes: 24, .. }
  expect report.kept_bytes_by_age[2] == 24
  expect heap.totals
    == Totals { collections: 2, full_collections: 1, freed_old_bytes: 24, scanned_bytes: 96 }

  expect heap.collect(edit roots) is Report { scanned_cards: 0, skipped_bytes: 24, .. }
  expect heap.numbers(roots[0]) == [3, 7]
}

test "a huge array that slides has just the card of its young field flagged" {
  var heap = small_heap(1024, 16 << 20, 1024)
  _ = heap.allocate_old(Shape { data_words: 124 })
  var roots: List<Ref?> = [heap.allocate_old(Shape { references: 1_000_000 })]
  heap.set(try roots[0], 777_777, heap.make_cell(:young, 42))

  report = heap.collect_full(edit roots)
  expect report.freed_old_bytes == 1000
  expect report is Report { scanned_cards: 15_627, scanned_bytes: 8_001_008, skipped_bytes: 0, .. }
  expect heap.collect(edit roots)
    is Report { scanned_cards: 1, scanned_bytes: 512, skipped_bytes: 7_999_496, .. }
  expect heap.numbers(heap.get(try roots[0], 777_777)) == [42]
}

test "a full collection promotes into the room that it reclaims, and strands the rest" {
  var heap = small_heap(96, 48, 0)
  _ = heap.make_cell(:tenured, 8, heap.make_cell(:tenured, 9))
  var roots: List<Ref?> = [
    heap.make_cell(:young, 1),
    heap.make_cell(:young, 2),
    heap.make_cell(:young, 3),
  ]
  heap.collect(edit roots)
  expect heap.collect(edit roots).stranded_bytes == 72

  report = heap.collect_full(edit roots)
  expect report is Report { freed_old_bytes: 48, promoted_bytes: 48, stranded_bytes: 24, .. }
  expect report.kept_bytes_by_age[3] == 24 and heap.promotion_age == 3
  expect roots.flat_map(root => heap.numbers(root)) == [1, 2, 3]
}

test "a full collection of a heap with no memory does nothing, and says that it was full" {
  var heap = small_heap(0, 0, 0), roots: List<Ref?> = [none]
  expect heap.collect_full(edit roots) == Report { is_full: true } and roots == [none]
}

const large = Shape { data_words: 99 }

test "an object that fits nowhere starts a full collection, unless it could never fit" {
  var heap = small_heap(96, 1024, 0, :automatic), roots: List<Ref?> = [none]
  for _ in 0..9 { _ = heap.allocate(large, edit roots) }
  roots[0] = heap.allocate(large, edit roots)
  heap.data(try roots[0]).fill(7)
  expect heap.totals is Totals { collections: 9, full_collections: 9, .. }
  expect heap.totals.freed_old_bytes == 7200

  expect heap.allocate(large, edit roots) fails OutOfMemory { bytes: 800 }
  expect heap.totals is Totals { collections: 10, full_collections: 10, .. }
  expect heap.data(try roots[0]) == List.filled(99, 7)

  expect heap.allocate(Shape { data_words: 128 }, edit roots) fails OutOfMemory { bytes: 1032 }
  expect heap.totals.collections == 10
}

test "a heap that isn't automatic refuses an object without a full collection" {
  var heap = small_heap(96, 1024, 0), roots = List<Ref?>()
  _ = heap.allocate(large, edit roots)
  expect heap.allocate(large, edit roots) fails OutOfMemory { bytes: 800 }
  expect heap.totals.collections == 0
}

// Makes and drops cells until there have been this many young collections in all, and returns the
// numbers of those that a full one followed.
fn ObjectHeap.churn(edit self, young_collections: Int, edit roots: [Ref?]) -> List<Int> {
  var followed = List<Int>()
  while @totals.collections - @totals.full_collections < young_collections {
    earlier = @totals
    _ = @allocate(cell, edit roots)
    if @totals.collections > max(earlier.collections, 1) {
      expect @last_collection.stranded_bytes == 24
    }

    if @totals.full_collections > earlier.full_collections {
      followed.push(@totals.collections - @totals.full_collections)
    }
  }

  followed
}

test "after a full collection strands, 16 young ones can do so without starting another" {
  var heap = small_heap(96, 0, 0, :automatic)
  var roots: List<Ref?> = [heap.make_cell(:young, 1)]
  expect heap.churn(40, edit roots) == [2, 19, 36] and heap.numbers(roots[0]) == [1]
}

test "the collections that a runtime asks for count toward the 16, and never start a full one" {
  var heap = small_heap(96, 0, 0, :automatic)
  var roots: List<Ref?> = [heap.make_cell(:young, 1)]
  for _ in 0..3 { heap.collect(edit roots) }
  expect heap.totals.full_collections == 0

  heap.collect_full(edit roots)
  for _ in 0..10 { heap.collect(edit roots) }
  expect heap.churn(30, edit roots) == [20]
}

test "an object that fits nowhere starts a full collection even during those 16" {
  var heap = small_heap(96, 0, 0, :automatic)
  var roots: List<Ref?> = [heap.make_cell(:young, 1)]
  expect heap.churn(5, edit roots) == [2]
  expect heap.allocate(Shape { data_words: 9 }, edit roots) fails OutOfMemory { bytes: 80 }
  expect heap.totals is Totals { collections: 8, full_collections: 2, .. }
}

test "a refused allocation can succeed when it's tried again, since none promotes early" {
  var heap = small_heap(96, 56, 0)
  var roots = List.filled(1, heap.young_list([1, 2]))
  expect heap.allocate(Shape { data_words: 7 }, edit roots) fails OutOfMemory { bytes: 64 }
  expect not heap.allocate(Shape { data_words: 7 }, edit roots).is_old()
}

test "an automatic heap accepts an object that fits in old memory beside all that's alive" {
  bytes = each(2024, 2032)
  var heap = small_heap(1024, 2048, 0, :automatic)
  _ = heap.allocate_old(large)
  var roots: List<Ref?> = [heap.make_cell(:young, 1)]
  heap.collect(edit roots)

  made = some(heap.allocate(Shape { data_words: bytes / 8 - 1 }, edit roots)) catch _ { none }
  expect (made is not none) == (bytes == 2024) and heap.totals.full_collections == 1
  expect heap.usage().old_free_bytes == if bytes == 2024 { 0 } else { 2024 }
}

test "beyond that, an object can be refused seven times and accepted on the eighth" {
  var heap = small_heap(1024, 1024, 1024, :automatic)
  var roots: List<Ref?> = [
    heap.allocate_young(Shape { data_words: 74 }),
    heap.allocate_old(Shape { data_words: 49 }),
  ]
  shape = Shape { data_words: 87 }
  for _ in 0..7 {
    expect heap.allocate(shape, edit roots) fails OutOfMemory { bytes: 704 }
  }

  expect not heap.allocate(shape, edit roots).is_old()
}

test "an object slides whole, whichever of its pages are blank, and leaves blank room behind" {
  dead_words = each(0, 511, 700, 3000)
  index = each(0, 510, 511, 1023, 1999)
  var heap = small_heap(old_bytes: 8 * (dead_words + 2002))
  heap.data(try heap.allocate_old(Shape { data_words: dead_words })).fill(each(0, -1))
  var roots: List<Ref?> = [heap.allocate_old(Shape { data_words: 2000 })]
  heap.data(try roots[0])[index] = 7

  heap.collect_full(edit roots)
  expect heap.data(try roots[0]) == List.filled_by(2000, at => if at == index { 7 } else { 0 })
  expect heap.data(try heap.allocate_old(Shape { data_words: dead_words })).all(word => word == 0)
}

test "a copy shares the objects of one run with another, and changes nothing else" {
  var heap = small_heap(1024, 1024, 1024)
  source = heap.make_array(:young, [1, 2, 3, 4, 5])
  destination = heap.make(:young, Shape { references: 4, data_words: 1 })
  heap.data(destination)[0] = 9

  heap.copy_references(source, 1, destination, 2, 2)
  expect heap.items(destination) == [none, none, 2, 3] and heap.data(destination) == [9]
  expect heap.items(source) == [1, 2, 3, 4, 5]

  heap.data(try heap.get(destination, 2))[0] = 20
  expect heap.items(source) == [1, 20, 3, 4, 5]
}

test "an array can be copied onto itself, with the runs overlapping in either direction" {
  (from, to, count, wanted) =
    each((0, 1, 4, [1, 1, 2, 3, 4]), (1, 0, 4, [2, 3, 4, 5, 5]), (0, 0, 5, [1, 2, 3, 4, 5]))
  var heap = small_heap(1024, 1024, 1024)
  array = heap.make_array(each(Generation.all), [1, 2, 3, 4, 5])
  heap.copy_references(array, from, array, to, count)
  expect heap.items(array) == wanted.map(number => some(number))
}

test "a copy takes empty fields too, from either generation to either" {
  var heap = small_heap(1024, 1024, 1024)
  source = heap.make_array(each(Generation.all), [1, none, 3], cells: :tenured)
  destination = heap.make_array(each(Generation.all), [4, 5, 6], cells: :tenured)
  heap.copy_references(source, 0, destination, 0, 3)
  expect heap.items(destination) == [1, none, 3]
}

// Copies from five references to four. Each object has data after them.
fn ObjectHeap.copy_between_new_objects(edit self, from: Int, to: Int, count: Int) {
  source = @make(each(Generation.all), Shape { references: 5, data_words: 3 })
  destination = @make(each(Generation.all), Shape { references: 4, data_words: 3 })
  @copy_references(source, from, destination, to, count)
}

test "a run that isn't within its object's reference fields is refused" {
  (least, most) = (Int.min_value(), Int.max_value())
  (from, to, count) = each(
    (3, 0, 3),
    (0, 2, 3),
    (-1, 0, 1),
    (0, -1, 1),
    (0, 0, -1),
    (6, 0, 0),
    (0, 5, 0),
    (1, 1, most),
    (-1, 0, 0),
    (0, -1, 0),
    (most, most, most),
    (most, 0, 1),
    (0, most, 1),
    (least, least, least),
    (0, 0, least),
  )
  expect panics((edit heap, _) => heap.copy_between_new_objects(from, to, count))
}

test "a run can end at the last reference field, and an empty one can start after it" {
  (from, to, count) = each((5, 4, 0), (1, 0, 4), (0, 0, 0))
  var heap = small_heap(1024, 1024, 1024)
  heap.copy_between_new_objects(from, to, count)
  expect heap.totals.collections == 0
}

test "a stale source or destination is refused, even with a count of zero" {
  (generation, is_full, is_source) = (each(Generation.all), each(false, true), each(false, true))
  count = each(0, 1)
  did_panic = panics((edit heap, _) => {
    earlier = heap.make_array(generation, [1, 2])
    var roots: List<Ref?> = [earlier]
    if is_full { heap.collect_full(edit roots) } else { heap.collect(edit roots) }

    fresh = heap.make_array(generation, [3, 4])
    (source, destination) = if is_source { (earlier, fresh) } else { (fresh, earlier) }
    heap.copy_references(source, 0, destination, 0, count)
  })

  expect did_panic == (is_full or generation is :young)
}

test "a copy needs no room, and starts no collection even on a full automatic heap" {
  var heap = small_heap(0, 96, 0, :automatic), roots = List<Ref?>()
  source = heap.allocate(Shape { references: 3 }, edit roots)
  destination = heap.allocate(Shape { references: 3 }, edit roots)
  first = heap.allocate(Shape { data_words: 1 }, edit roots)
  second = heap.allocate(Shape { data_words: 1 }, edit roots)
  for index, target in [first, second, first] { heap.set(source, index, target) }

  heap.copy_references(source, 0, destination, 0, 3)
  expect heap.fields_of(destination) == [first, second, first]
  expect heap.totals.collections == 0 and heap.usage().old_used_bytes == 96
}

test "a young object lives on when only a copy in an old array points at it" {
  var heap = small_heap(old_bytes: 1 << 20), roots = List<Ref?>()
  source = heap.make(each(Generation.all), Shape { references: 100 })
  destination = heap.make(:tenured, Shape { references: 10_000 })
  (index, to) = (each(0, 50, 99), each(0, 63, 4050, 9900))
  heap.set(source, index, heap.make_cell(:young, 7))
  heap.copy_references(source, 0, destination, to, 100)
  heap.set(source, index, none)

  for _ in 0..17 {
    heap.collect(edit roots)
    expect heap.numbers(heap.get(destination, to + index)) == [7]
  }
}

test "a copy can move a listed field's object to another card, or overwrite it" {
  var heap = small_heap(), roots = List<Ref?>()
  array = heap.make(:tenured, Shape { references: 300 })
  for index in [10, 110] { heap.set(array, index, heap.make_cell(:young, index)) }
  heap.collect(edit roots)

  heap.copy_references(array, 100, array, 200, 20)
  heap.copy_references(array, 250, array, 0, 20)
  heap.set(array, 110, none)
  expect heap.collect(edit roots) is Report { kept_bytes: 24, freed_bytes: 24, .. }
  expect heap.items(array) == List.filled_by(300, index => if index == 210 { 110 } else { none })
  expect heap.collect(edit roots).scanned_cards == 1
}

test "a copy flags just the cards that the destination's run lies on, whatever it holds" {
  // The header is the first word of the first card, so field 63 begins the second.
  (to, count, cards_flagged) =
    each((10, 0, 0), (63, 0, 0), (0, 63, 1), (0, 64, 2), (62, 2, 2), (63, 64, 1), (100, 9000, 142))
  var heap = small_heap(old_bytes: 1 << 20), roots = List<Ref?>()
  array = heap.make(:tenured, Shape { references: 20_000 })
  heap.copy_references(array, each(to, 10_000), array, to, count)
  expect heap.collect(edit roots).scanned_cards == cards_flagged
  expect heap.collect(edit roots).scanned_cards == 0
}

test "cells go past a nursery that's full of a stranded array, with no more collections" {
  (full_collections, collections, full, old_used_bytes) =
    each((FullCollections.on_request, 2, 0, 2_400_000), (:automatic, 3, 1, 2_399_976))
  var heap = small_heap(4 << 20, 3 << 20, 1 << 20, full_collections), roots: List<Ref?> = [none]
  roots[0] = heap.allocate(Shape { references: 524_287 }, edit roots)
  for _ in 0..100_000 {
    expect heap.allocate(cell, edit roots).is_old()
    expect heap.totals.collections <= collections
  }

  expect heap.totals.collections == collections and heap.totals.full_collections == full
  expect heap.usage().old_used_bytes == old_used_bytes
}

// Returns a heap whose second collection has just stranded an object of this size, and its roots.
fn crowded_heap(bytes: Size) -> (ObjectHeap, List<Ref?>) {
  var heap = small_heap(4096, 1024, 0)
  var roots: List<Ref?> = [heap.allocate_young(Shape { data_words: bytes / 8 - 1 })]
  for _ in 0..2 { heap.collect(edit roots) }
  expect heap.last_collection.stranded_bytes == bytes
  (heap, roots)
}

// Makes and drops some cells, and returns whether each was old.
fn ObjectHeap.drop_cells(edit self, count: Size, edit roots: [Ref?]) -> List<Bool> {
  List.filled_by(count, _ => @allocate(cell, edit roots).is_old())
}

test "a collection is skipped only if the last left less than a 64th of the nursery free" {
  (bytes, is_third_old, collections) = each((4040, true, 2), (4032, false, 3))
  var (heap, roots) = crowded_heap(bytes)
  expect heap.drop_cells(3, edit roots) == [false, false, is_third_old]
  expect heap.totals.collections == collections
}

test "a collection isn't skipped once old memory has room for what was stranded" {
  (more_bytes, is_skipped) = each((4096, false), (3016, false), (3008, true))
  var (heap, roots) = crowded_heap(4040)
  expect heap.drop_cells(2, edit roots) == [false, false]

  heap.grow_old(more_bytes)
  expect heap.allocate(cell, edit roots).is_old() == is_skipped
  expect heap.totals.collections == 3 - Int(is_skipped) and roots[0]?.is_old() == not is_skipped
}

test "collections are skipped until old memory is spent, even if the survivors have died" {
  var (heap, roots) = crowded_heap(4040)
  roots[0] = none
  expect heap.drop_cells(44, edit roots) == List.filled_by(44, index => index >= 2)
  expect heap.totals.collections == 2 and heap.usage().old_free_bytes == 16

  expect not heap.allocate(cell, edit roots).is_old()
  expect heap.totals.collections == 3 and heap.usage().young_used_bytes == 24
}

test "an allocation that skips its collection moves nothing, and leaves every Ref good" {
  var (heap, roots) = crowded_heap(4040)
  (young, tenured) =
    (heap.make_cell(:young, 1, heap.make_cell(:young, 2)), heap.make_cell(:tenured, 3))
  earlier_roots = copy roots
  expect heap.allocate(cell, edit roots).is_old() and roots == earlier_roots
  expect heap.numbers(young) == [1, 2] and heap.numbers(tenured) == [3]
}

test "a Ref is found as a key until it's stale, and a number in a data word is found for good" {
  (generation, is_full) = (each(Generation.all), each(false, true))
  var heap = small_heap()
  object = heap.make_cell(generation, 7)
  (by_ref, by_id) = (Map.of_pairs([(object, "name")]), Map.of_pairs([(7, "name")]))

  var roots: List<Ref?> = [object]
  _ = heap.allocate(cell, edit roots)
  expect by_ref.has(try roots[0])

  if is_full { heap.collect_full(edit roots) } else { heap.collect(edit roots) }
  expect by_ref.has(try roots[0]) == (generation is :tenured and not is_full)
  expect by_id.has(heap.data(try roots[0])[0])
}
