// Runs the heap and its model through the same steps, and compares all of both after each one. Then
// does the same with the plain heap, on loads that would be too large for the model.

import random
import ./tests/model { Id, Model, Object }
import ./tests/plain_heap { PlainHeap, PlainReport }

type Trial { heap: ObjectHeap, roots: List<Ref?>, model: Model, stale: List<Ref> = [] }

const root_count = 4

// These are small, so that both generations fill up, though an object can span several cards.
type Words = Int where 0 <= it <= 1500
type Count = Int where 0 <= it <= 200
type Slot = Int where 0 <= it < root_count

data Room { young: Words, tenured: Words, target: Words }

// A u16 picks one of the objects that can be reached, or one of its fields.
type Step =
  | allocate(Slot, Count, Count)
  | allocate_old(Slot, Count, Count)
  | link(u16, u16, u16?)
  | copy_run(Place, Place, Count)
  | hold(Slot, u16?)
  | collect
  | collect_full
  | grow(Count)

data Place { object: u16, field: u16 }

fn Trial.new(room: Room) -> Trial {
  (young_bytes, old_bytes, target_bytes) = (8 * room.young, 8 * room.tenured, 8 * room.target)
  Trial {
    heap: ObjectHeap.new(Sizes { young_bytes, old_bytes, target_bytes }),
    roots: List.filled_by(root_count, _ => none),
    model: Model {
      roots: List.filled_by(root_count, _ => none),
      young_bytes,
      old_bytes,
      target_bytes,
    },
  }
}

// Walks both graphs together, expects them to be the same, and returns each object's Ref.
fn Trial.match_objects(self, old_refs: Map<Id, Ref>) -> Map<Id, Ref> {
  var refs = Map<Id, Ref>(), waiting = List<(Id?, Ref?)>()
  for slot, root in @roots { waiting.push((@model.roots[slot], root)) }
  for id, object in old_refs { waiting.push((id, object)) }
  while waiting.pop() is some((wanted, found)) {
    expect (wanted is none) == (found is none)
    id = wanted else continue
    object = found else continue
    if refs.get(id) is some(earlier) {
      expect object == earlier
      continue
    }

    refs[id] = object
    plain = @model.objects[id]
    expect @heap.shape(object).references == plain.references.size
    expect @heap.data(object) == plain.words
    for index, target in plain.references { waiting.push((target, @heap.get(object, index))) }
  }

  expect Set.of(refs.values().map(object => object.address)).size == refs.size
  refs
}

fn Trial.refs(self) -> Map<Id, Ref> {
  var old_refs = Map<Id, Ref>()
  for id, object in @model.objects {
    if object.old_offset is some(offset) {
      old_refs[id] = Ref { address: @heap.tenured.space.base + offset / 8 }
    }
  }

  @match_objects(old_refs)
}

// Expects the heap's latest collection to be the one that the spec asks for.
fn Trial.follow_collection(edit self, is_full: Bool = false) {
  old_used = @model.old_used()
  if is_full { @model.free_dead_old() }
  freed_old_bytes = old_used - @model.old_used()
  scanned = if is_full {
    List.filled_by(old_used.ceil_div(512), card => card)
  } else {
    @model.flagged.keys()
  }

  scanned_bytes = scanned.sum(card => min(512, old_used - 512 * card))

  reachable = @model.reachable()
  survivors = @model.young.filter(id => reachable.has(id))
  due = survivors.filter(id => @model.objects[id].age >= @model.promotion_age)

  // The spec doesn't say in what order survivors are promoted, so the model takes that from the
  // heap. They have to be due, to be packed together, and to leave no room for any other that's
  // due.
  refs = @refs()
  promoted = survivors.filter(id => refs[id].is_old()).sorted_by(id => refs[id].address)
  for id in promoted {
    expect due.has(id)
    @model.objects[id].old_offset = @model.old_used()
  }

  stranded = due.filter(id => not promoted.has(id))
  expect stranded.all(id => @model.objects[id].bytes() > @model.old_room())

  kept = survivors.filter(id => not promoted.has(id))
  var kept_bytes_by_age: Tally = [0; 16]
  for id in kept {
    edit object = @model.objects[id]
    object.age = min(object.age + 1, 15)
    kept_bytes_by_age[object.age] += object.bytes()
  }

  expect @heap.last_collection == Report {
    is_full,
    freed_old_bytes,
    freed_bytes: @model.bytes_of(@model.young) - @model.bytes_of(survivors),
    kept_bytes: @model.bytes_of(kept),
    kept_bytes_by_age,
    promoted_bytes: @model.bytes_of(promoted),
    stranded_bytes: @model.bytes_of(stranded),
    scanned_cards: scanned.size,
    scanned_bytes,
    skipped_bytes: old_used - scanned_bytes,
  }

  @model.young = kept
  @model.left_free_bytes = @model.young_room()
  @model.stranded_bytes = @model.bytes_of(stranded)
  @model.promotion_age = @model.best_promotion_age()
  @model.flagged = @model.needed_cards()
}

fn Trial.allocate(edit self, slot: Slot, shape: Shape, is_born_old: Bool) {
  var plain = Object {
    references: List.filled_by(shape.references, _ => none),
    words: List.filled(shape.data_words, 0),
  }

  bytes = plain.bytes()
  collections = @heap.totals.collections
  made = if is_born_old {
    @heap.allocate_old(shape)
  } else {
    some(@heap.allocate(shape, edit @roots)) catch _ { none }
  }

  should_collect = not is_born_old and @model.collects_for(bytes)
  expect @heap.totals.collections == collections + Int(should_collect)
  if should_collect { @follow_collection() }

  is_young = not is_born_old and bytes <= @model.young_room()
  expect (made is not none) == (is_young or bytes <= @model.old_room())
  object = made else return
  id = @model.objects.size
  if is_young { @model.young.push(id) } else { plain.old_offset = @model.old_used() }

  // The data could be mistaken for young addresses, or for the headers of objects that have moved.
  expect @heap.data(object) == plain.words
  for index in 0..shape.data_words {
    plain.words[index] = if index % 2 == 0 { @heap.young.base + id + index } else { -id - index }
    @heap.data(object)[index] = plain.words[index]
  }

  @model.objects.push(plain)
  @model.roots[slot] = id
  @roots[slot] = object
}

fn Trial.take_step(edit self, step: Step, refs: Map<Id, Ref>) {
  // The newest come first, since small numbers are picked most.
  ids = refs.keys().sorted().reversed()
  match step {
    :allocate(slot, references, data_words) =>
      @allocate(slot, Shape { references, data_words }, false)
    :allocate_old(slot, references, data_words) =>
      @allocate(slot, Shape { references, data_words }, true)
    :link(from, field, to) => {
      id = picked(ids.filter(id => @model.objects[id].references.size > 0), from) else return
      index = Int(field) % @model.objects[id].references.size
      target = picked(ids, to)
      @model.store(id, index, target)
      @heap.set(refs[id], index, target.map(other => refs[other]))
    }
    :copy_run(read_at, write_at, most) => {
      source = picked(ids, read_at.object) else return
      destination = picked(ids, write_at.object) else return
      source_size = @model.objects[source].references.size
      destination_size = @model.objects[destination].references.size
      count = min(most, min(source_size, destination_size))
      from = Int(read_at.field) % (source_size - count + 1)
      to = Int(write_at.field) % (destination_size - count + 1)
      @model.copy_run(source, from, destination, to, count)
      @heap.copy_references(refs[source], from, refs[destination], to, count)
    }
    :hold(slot, pick) => {
      @model.roots[slot] = picked(ids, pick)
      @roots[slot] = @model.roots[slot].map(id => refs[id])
    }
    :collect => {
      expect @heap.collect(edit @roots) == @heap.last_collection
      @follow_collection()
    }
    :collect_full => {
      @stale.extend(refs.values())
      expect @heap.collect_full(edit @roots) == @heap.last_collection
      @follow_collection(is_full: true)
    }
    :grow(words) => {
      @heap.grow_old(8 * words)
      @model.old_bytes += 8 * words
    }
  }
}

fn picked(ids: [Id], pick: u16?) -> Id? {
  if ids.is_empty() { none } else { ids[Int(try pick) % ids.size] }
}

fn Trial.run(edit self, steps: [Step]) {
  var refs = @refs()
  for step in steps {
    @take_step(step, refs)
    refs = @refs()
    for id, object in refs {
      expect @heap.age(object)
        == if @model.is_old(id) { none } else { some(@model.objects[id].age) }
    }

    for object in @stale {
      expect @heap.young.find(object.address) is none
      expect @heap.tenured.space.find(object.address) is none
    }

    expect @heap.promotion_age == @model.promotion_age
    expect @heap.usage() == Usage {
      young_used_bytes: @model.bytes_of(@model.young),
      young_free_bytes: @model.young_room(),
      old_used_bytes: @model.old_used(),
      old_free_bytes: @model.old_room(),
    }

    cards_in_all = List.filled_by(@model.old_bytes.ceil_div(512), card => card)
    var flagged = Set.of(cards_in_all.filter(card => @heap.tenured.flags.is_flagged(card)))
    for field in @heap.tenured.listed.fields() { flagged.add(field / 64) }
    expect flagged.has_all(@model.needed_cards())
    expect flagged == @model.flagged
  }
}

test "the heap agrees with its model" (room: Room, steps: List<Step>) {
  var trial = Trial.new(room)
  trial.run(steps)
}

// Mostly small objects and links to new ones, as a real program has.
fn likely_step(edit rng: random.Rng) -> Step {
  slot = rng.below(root_count)
  match rng.below(100) {
    0..=29 => :allocate(slot, rng.below(4), rng.below(3))
    30..=31 => :allocate(slot, rng.below(150), rng.below(80))
    32 => :allocate_old(slot, rng.below(200), rng.below(80))
    33..=79 => :link(u16(rng.below(1000)), u16(rng.below(1000)), u16(rng.below(3)))
    80..=83 => :link(u16(rng.below(1000)), u16(rng.below(1000)), none)
    84..=87 => :hold(slot, u16(rng.below(1000)))
    88 => :grow(rng.below(100))
    else => :collect
  }
}

// Generated lists of steps are too short for objects to grow old, or for old memory to run out.
test "the heap agrees with its model over a long run" (seed: u64) {
  set_time_limit(120s)
  var rng = random.new(seed)
  room = Room { young: 30 + rng.below(400), tenured: rng.below(1000), target: rng.below(120) }
  var trial = Trial.new(room)
  trial.run(List.filled_by(300, _ => likely_step(edit rng)))
}

test "the heap agrees with its model over a long run with full collections" (seed: u64) {
  set_time_limit(120s)
  var rng = random.new(seed)
  room = Room { young: 30 + rng.below(400), tenured: rng.below(1000), target: rng.below(120) }
  var trial = Trial.new(room)
  trial.run(List.filled_by(300, _ => if rng.below(30) == 0 {
    :collect_full
  } else {
    likely_step(edit rng)
  }))
}

// Half of these copy an object onto itself.
fn likely_copy(edit rng: random.Rng) -> Step {
  source = Place { object: u16(rng.below(1000)), field: u16(rng.below(1000)) }
  object = if rng.below(2) == 0 { source.object } else { u16(rng.below(1000)) }
  most = rng.below(if rng.below(2) == 0 { 4 } else { 200 })
  :copy_run(source, Place { object, field: u16(rng.below(1000)) }, most)
}

test "the heap agrees with its model over a long run with copies" (seed: u64) {
  set_time_limit(120s)
  var rng = random.new(seed)
  room = Room { young: 30 + rng.below(400), tenured: rng.below(1000), target: rng.below(120) }
  var trial = Trial.new(room)
  trial.run(List.filled_by(300, _ => match rng.below(60) {
    0 => :collect_full
    1 => :allocate_old(rng.below(root_count), rng.below(200), rng.below(3))
    2..=16 => likely_copy(edit rng)
    else => likely_step(edit rng)
  }))
}

// Two objects fill the nursery to within a few words, on either side of a 64th. Old memory may have
// room for neither, for one or for both, and the steps may let them die.
test "the heap agrees with its model when survivors crowd the nursery" (seed: u64) {
  set_time_limit(120s)
  var rng = random.new(seed)
  (first, second) = (rng.between(20, 200), rng.between(20, 200))
  var trial =
    Trial.new(Room { young: 2 + first + second + rng.below(8), tenured: rng.below(300), target: 0 })

  trial.run([:allocate(0, 0, first), :allocate(1, second, 0)])
  trial.run(List.filled_by(100, _ => match rng.below(40) {
    0 => :collect_full
    1 => :collect
    2 => :grow(rng.below(200))
    3..=6 => likely_step(edit rng)
    else => :allocate(2 + rng.below(2), rng.below(3), rng.below(3))
  }))
}

// A runtime that starts its own collections, by the rules for automatic ones.
type ByHand { heap: ObjectHeap, roots: List<Ref?>, strandings_to_ignore: Int = 0 }

// Returns whether it stranded survivors that call for a full collection.
fn ByHand.collect(edit self) -> Bool {
  has_stranded = @heap.collect(edit @roots).stranded_bytes > 0
  @strandings_to_ignore -= 1
  has_stranded and @strandings_to_ignore < 0
}

fn ByHand.collect_full(edit self) {
  @strandings_to_ignore = if @heap.collect_full(edit @roots).stranded_bytes > 0 { 16 } else { 0 }
}

fn ByHand.allocate(edit self, shape: Shape, sizes: Sizes) -> Ref? {
  bytes = shape.bytes()
  if bytes > sizes.young_bytes and bytes > sizes.old_bytes { return none }

  (report, before) = (@heap.last_collection, @heap.usage())
  young_bytes = before.young_used_bytes + before.young_free_bytes
  is_skipped = bytes <= before.old_free_bytes < report.stranded_bytes
    and 64 * (young_bytes - report.kept_bytes) < young_bytes
  has_stranded = before.young_free_bytes < bytes <= young_bytes and not is_skipped and @collect()
  usage = @heap.usage()
  if has_stranded or bytes > max(usage.young_free_bytes, usage.old_free_bytes) { @collect_full() }
  @heap.allocate_young(shape) else @heap.allocate_old(shape)
}

test "automatic full collections are the ones that a runtime would start by hand" (seed: u64) {
  set_time_limit(120s)
  var rng = random.new(seed)
  sizes = Sizes {
    young_bytes: rng.below(3000),
    old_bytes: rng.below(3000),
    target_bytes: rng.below(300),
  }

  var roots: List<Ref?> = List.filled_by(1 + rng.below(20), _ => none)
  var heap = ObjectHeap.new(sizes, :automatic)
  var by_hand = ByHand { heap: ObjectHeap.new(sizes), roots: copy roots }
  for _ in 0..1000 {
    match rng.below(200) {
      0 => {
        heap.collect_full(edit roots)
        by_hand.collect_full()
      }
      1..=4 => {
        heap.collect(edit roots)
        _ = by_hand.collect()
      }
      else => {}
    }

    shape = mixed_shape(edit rng)
    made = some(heap.allocate(shape, edit roots)) catch _ { none }
    expect made == by_hand.allocate(shape, sizes) and roots == by_hand.roots
    expect heap.totals == by_hand.heap.totals
    expect heap.last_collection == by_hand.heap.last_collection

    (slot, target) = (rng.below(roots.size), roots[rng.below(roots.size)])
    if made is some(object) and shape.references > 0 {
      heap.set(object, 0, target)
      by_hand.heap.set(object, 0, target)
    }

    roots[slot] = made
    by_hand.roots[slot] = made
  }
}

// Adds up the objects that the roots lead to, by the heap's public calls alone.
fn walked_bytes(heap: ObjectHeap, roots: [Ref?]) -> Int {
  var seen = Set<Ref>(), waiting = roots.filter_map(root => root), bytes = 0
  while waiting.pop() is some(object) {
    if seen.has(object) { continue }
    seen.add(object)
    bytes += heap.shape(object).bytes()
    for index in 0..heap.shape(object).references {
      if heap.get(object, index) is some(target) { waiting.push(target) }
    }
  }

  bytes
}

test "an automatic heap refuses nothing that old memory could hold with what's alive" (seed: u64) {
  set_time_limit(120s)
  var rng = random.new(seed)
  (young_bytes, old_bytes) = (rng.below(2000), rng.below(4000))
  sizes = Sizes { young_bytes, old_bytes, target_bytes: rng.below(1000) }
  var heap = ObjectHeap.new(sizes, :automatic)
  var roots: List<Ref?> = List.filled_by(1 + rng.below(8), _ => none)
  for _ in 0..300 {
    // Some of the objects take the very last word that's promised.
    spare_words = (old_bytes - walked_bytes(heap, roots)) / 8
    is_tight = spare_words > 0 and rng.below(5) == 0
    shape = if is_tight { Shape { data_words: spare_words - 1 } } else { mixed_shape(edit rng) }
    made = some(heap.allocate(shape, edit roots)) catch _ { none }
    expect made is not none or shape.words() > spare_words

    if made is some(object) and shape.references > 0 {
      heap.set(object, 0, roots[rng.below(roots.size)])
    }

    if not is_tight { roots[rng.below(roots.size)] = made }
  }
}

type Twins { heap: ObjectHeap, plain: PlainHeap, roots: List<Ref?>, plain_roots: List<Int> }

fn address_of(object: Ref?) -> Int { object?.address else 0 }

fn Twins.new(sizes: Sizes, slots: Size) -> Twins {
  Twins {
    heap: ObjectHeap.new(sizes),
    plain: PlainHeap.new(sizes.young_bytes, sizes.old_bytes, sizes.target_bytes),
    roots: List.filled_by(slots, _ => none),
    plain_roots: List.filled(slots, 0),
  }
}

fn Twins.compare(self) {
  expect @roots.map(root => address_of(root)) == @plain_roots
  expect @heap.young.words[..@heap.young.top] == @plain.young.words
  expect @heap.tenured.space.words[..@heap.tenured.space.top] == @plain.tenured.words
  expect @heap.promotion_age == @plain.promotion_age

  report = @heap.last_collection
  expect @plain.report == PlainReport {
    kept_bytes_by_age: report.kept_bytes_by_age,
    stranded_bytes: report.stranded_bytes,
    scanned_cards: report.scanned_cards,
    scanned_bytes: report.scanned_bytes,
  }
}

fn Twins.allocate_old(edit self, shape: Shape) -> Ref? {
  object = @heap.allocate_old(shape)
  expect object?.address == @plain.allocate_old(shape.references, shape.data_words)
  object
}

fn Twins.allocate(edit self, shape: Shape) -> Ref? {
  collections = @heap.totals.collections
  made = some(@heap.allocate(shape, edit @roots)) catch _ { none }
  expect made?.address == @plain.allocate(shape.references, shape.data_words, edit @plain_roots)
  if @heap.totals.collections > collections { @compare() }

  // The data could be mistaken for a young address, or for the header of an object that has moved.
  object = try made
  for index, edit word in @heap.data(object) {
    word = if index % 2 == 0 { object.address } else { -index }
    @plain.write(object.address + 1 + shape.references + index, word)
  }

  object
}

fn Twins.store_at_random(edit self, object: Ref, target: Ref?, edit rng: random.Rng) {
  references = @heap.shape(object).references
  if references == 0 { return }

  index = rng.below(references)
  @heap.set(object, index, target)
  @plain.set(object.address, index, address_of(target))
}

// Mostly small, with some on either side of any size that the heap might treat specially.
fn mixed_shape(edit rng: random.Rng) -> Shape {
  match rng.below(200) {
    0 => Shape { references: rng.below(300), data_words: rng.below(300) }
    1..=19 => Shape { references: rng.below(20), data_words: rng.below(20) }
    else => Shape { references: rng.between(0, 6), data_words: rng.between(1, 8) }
  }
}

// Makes objects that point at each other, and stores `percent_kept` in 100 into old ones.
fn Twins.run(edit self, objects: Int, array_length: Int, percent_kept: Int, edit rng: random.Rng) {
  array = @allocate_old(Shape { references: array_length }) else panic("the array has to fit")
  var holders: List<Ref> = [array]
  for _ in 0..objects {
    object = @allocate(mixed_shape(edit rng)) else continue
    for _ in 0..rng.below(2) + Int(rng.below(8) == 0) {
      @store_at_random(object, @roots[rng.below(@roots.size)], edit rng)
    }

    slot = rng.below(@roots.size)
    if @roots[slot] is some(root) and root.is_old() { holders.push(root) }
    @roots[slot] = object
    @plain_roots[slot] = object.address

    if rng.below(100) >= percent_kept { continue }
    if @allocate_old(mixed_shape(edit rng)) is some(holder) { holders.push(holder) }
    for target in [some(object), if rng.below(2) == 0 { none } else { some(array) }] {
      holder = if rng.below(2) == 0 { array } else { holders[rng.below(holders.size)] }
      @store_at_random(holder, target, edit rng)
    }
  }

  @compare()
}

test "the heap agrees with the plain heap, word for word" (seed: u64) {
  set_time_limit(120s)
  var rng = random.new(seed)
  array_length = rng.below(3000)
  young_bytes = 100 + rng.below(20_000)
  sizes = Sizes {
    young_bytes,
    old_bytes: 8 + 8 * array_length + rng.below(100_000),
    target_bytes: rng.below(young_bytes),
  }

  var twins = Twins.new(sizes, 1 + rng.below(20))
  twins.run(2000, array_length, rng.below(10), edit rng)
}

test "the heap agrees with the plain heap, with a nursery of 4 MiB" {
  set_time_limit(120s)
  var rng = random.new(1)
  sizes = Sizes { young_bytes: 4 << 20, old_bytes: 64 << 20, target_bytes: 1 << 20 }
  var twins = Twins.new(sizes, 1000)
  twins.run(1_200_000, 500_000, 1, edit rng)
  expect twins.heap.totals.promoted_bytes > 0
}
