// Runs the heap and its model through the same steps, and compares all of both after each one.

import nursery { ObjectHeap, Ref, Report, Shape, Sizes, Tally, Usage }
import random
import ../models/model { Id, Model, Object }

type Trial { heap: ObjectHeap, roots: List<Ref?>, model: Model, stale: List<Ref> = [] }

const root_count = 4

// These are small, so that both generations fill up, though an object can span several cards.
type Words = Int where 0 <= it <= 1500
type Count = Int where 0 <= it <= 200
type Slot = Int where 0 <= it < root_count

data Room { young: Words, tenured: Words, target: Words }

// A u16 picks one of the objects that can be reached, or one of its fields.
type Step =
  | allocate(Slot, Count, Count)
  | allocate_old(Slot, Count, Count)
  | link(u16, u16, u16?)
  | copy_run(Place, Place, Count)
  | hold(Slot, u16?)
  | collect
  | collect_full
  | grow(Count)

data Place { object: u16, field: u16 }

fn Trial.new(room: Room) -> Trial {
  (young_bytes, old_bytes, target_bytes) = (8 * room.young, 8 * room.tenured, 8 * room.target)
  Trial {
    heap: ObjectHeap.new(Sizes { young_bytes, old_bytes, target_bytes }),
    roots: List.filled_by(root_count, _ => none),
    model: Model {
      roots: List.filled_by(root_count, _ => none),
      young_bytes,
      old_bytes,
      target_bytes,
    },
  }
}

// Walks both graphs together, expects them to be the same, and returns each object's Ref.
fn Trial.match_objects(self, old_refs: Map<Id, Ref>) -> Map<Id, Ref> {
  var refs = Map<Id, Ref>(), waiting = List<(Id?, Ref?)>()
  for slot, root in @roots { waiting.push((@model.roots[slot], root)) }
  for id, object in old_refs { waiting.push((id, object)) }
  while waiting.pop() is some((wanted, found)) {
    expect (wanted is none) == (found is none)
    id = wanted else continue
    object = found else continue
    if refs.get(id) is some(earlier) {
      expect object == earlier
      continue
    }

    refs[id] = object
    plain = @model.objects[id]
    expect @heap.shape(object).references == plain.references.size
    expect @heap.data(object) == plain.words
    for index, target in plain.references { waiting.push((target, @heap.get(object, index))) }
  }

  expect Set.of(refs.values().map(object => nursery.address_of(object))).size == refs.size
  refs
}

fn Trial.refs(self) -> Map<Id, Ref> {
  var old_refs = Map<Id, Ref>()
  for id, object in @model.objects {
    if object.old_offset is some(offset) { old_refs[id] = nursery.old_object_at(@heap, offset) }
  }

  @match_objects(old_refs)
}

// Expects the heap's latest collection to be the one that the spec asks for.
fn Trial.follow_collection(edit self, is_full: Bool = false) {
  old_used = @model.old_used()
  if is_full { @model.free_dead_old() }
  freed_old_bytes = old_used - @model.old_used()
  scanned = if is_full {
    List.filled_by(old_used.ceil_div(512), card => card)
  } else {
    @model.flagged.keys()
  }

  scanned_bytes = scanned.sum(card => min(512, old_used - 512 * card))

  reachable = @model.reachable()
  survivors = @model.young.filter(id => reachable.has(id))
  due = survivors.filter(id => @model.objects[id].age >= @model.promotion_age)

  // The spec doesn't say in what order survivors are promoted, so the model takes that from the
  // heap. They have to be due, to be packed together, and to leave no room for any other that's
  // due.
  refs = @refs()
  promoted = survivors.filter(id => refs[id].is_old()).sorted_by(id => nursery.address_of(refs[id]))
  for id in promoted {
    expect due.has(id)
    @model.objects[id].old_offset = @model.old_used()
  }

  stranded = due.filter(id => not promoted.has(id))
  expect stranded.all(id => @model.objects[id].bytes() > @model.old_room())

  kept = survivors.filter(id => not promoted.has(id))
  var kept_bytes_by_age: Tally = [0; 16]
  for id in kept {
    edit object = @model.objects[id]
    object.age = min(object.age + 1, 15)
    kept_bytes_by_age[object.age] += object.bytes()
  }

  expect @heap.last_collection == Report {
    is_full,
    freed_old_bytes,
    freed_bytes: @model.bytes_of(@model.young) - @model.bytes_of(survivors),
    kept_bytes: @model.bytes_of(kept),
    kept_bytes_by_age,
    promoted_bytes: @model.bytes_of(promoted),
    stranded_bytes: @model.bytes_of(stranded),
    scanned_cards: scanned.size,
    scanned_bytes,
    skipped_bytes: old_used - scanned_bytes,
  }

  @model.young = kept
  @model.left_free_bytes = @model.young_room()
  @model.stranded_bytes = @model.bytes_of(stranded)
  @model.promotion_age = @model.best_promotion_age()
  @model.flagged = @model.needed_cards()
}

fn Trial.allocate(edit self, slot: Slot, shape: Shape, is_born_old: Bool) {
  var plain = Object {
    references: List.filled_by(shape.references, _ => none),
    words: List.filled(shape.data_words, 0),
  }

  bytes = plain.bytes()
  collections = @heap.totals.collections
  made = if is_born_old {
    @heap.allocate_old(shape)
  } else {
    some(@heap.allocate(shape, edit @roots)) catch _ { none }
  }

  should_collect = not is_born_old and @model.collects_for(bytes)
  expect @heap.totals.collections == collections + Int(should_collect)
  if should_collect { @follow_collection() }

  is_young = not is_born_old and bytes <= @model.young_room()
  expect (made is not none) == (is_young or bytes <= @model.old_room())
  object = made else return
  id = @model.objects.size
  if is_young { @model.young.push(id) } else { plain.old_offset = @model.old_used() }

  // The data could be mistaken for young addresses, or for the headers of objects that have moved.
  expect @heap.data(object) == plain.words
  young_base = nursery.young_base(@heap)
  for index in 0..shape.data_words {
    plain.words[index] = if index % 2 == 0 { young_base + id + index } else { -id - index }
    @heap.data(object)[index] = plain.words[index]
  }

  @model.objects.push(plain)
  @model.roots[slot] = id
  @roots[slot] = object
}

fn Trial.take_step(edit self, step: Step, refs: Map<Id, Ref>) {
  // The newest come first, since small numbers are picked most.
  ids = refs.keys().sorted().reversed()
  match step {
    :allocate(slot, references, data_words) =>
      @allocate(slot, Shape { references, data_words }, false)
    :allocate_old(slot, references, data_words) =>
      @allocate(slot, Shape { references, data_words }, true)
    :link(from, field, to) => {
      id = picked(ids.filter(id => @model.objects[id].references.size > 0), from) else return
      index = Int(field) % @model.objects[id].references.size
      target = picked(ids, to)
      @model.store(id, index, target)
      @heap.set(refs[id], index, target.map(other => refs[other]))
    }
    :copy_run(read_at, write_at, most) => {
      source = picked(ids, read_at.object) else return
      destination = picked(ids, write_at.object) else return
      source_size = @model.objects[source].references.size
      destination_size = @model.objects[destination].references.size
      count = min(most, min(source_size, destination_size))
      from = Int(read_at.field) % (source_size - count + 1)
      to = Int(write_at.field) % (destination_size - count + 1)
      @model.copy_run(source, from, destination, to, count)
      @heap.copy_references(refs[source], from, refs[destination], to, count)
    }
    :hold(slot, pick) => {
      @model.roots[slot] = picked(ids, pick)
      @roots[slot] = @model.roots[slot].map(id => refs[id])
    }
    :collect => {
      expect @heap.collect(edit @roots) == @heap.last_collection
      @follow_collection()
    }
    :collect_full => {
      @stale.extend(refs.values())
      expect @heap.collect_full(edit @roots) == @heap.last_collection
      @follow_collection(is_full: true)
    }
    :grow(words) => {
      @heap.grow_old(8 * words)
      @model.old_bytes += 8 * words
    }
  }
}

fn picked(ids: [Id], pick: u16?) -> Id? {
  if ids.is_empty() { none } else { ids[Int(try pick) % ids.size] }
}

fn Trial.run(edit self, steps: [Step]) {
  var refs = @refs()
  for step in steps {
    @take_step(step, refs)
    refs = @refs()
    for id, object in refs {
      expect @heap.age(object)
        == if @model.is_old(id) { none } else { some(@model.objects[id].age) }
    }

    for object in @stale { expect not nursery.accepts(@heap, object) }
    expect @heap.promotion_age == @model.promotion_age
    expect @heap.usage() == Usage {
      young_used_bytes: @model.bytes_of(@model.young),
      young_free_bytes: @model.young_room(),
      old_used_bytes: @model.old_used(),
      old_free_bytes: @model.old_room(),
    }

    flagged = nursery.cards_with_flags(@heap)
    expect flagged.has_all(@model.needed_cards())
    expect flagged == @model.flagged
  }
}

test "the heap agrees with its model" (room: Room, steps: List<Step>) {
  var trial = Trial.new(room)
  trial.run(steps)
}

// Mostly small objects and links to new ones, as a real program has.
fn likely_step(edit rng: random.Rng) -> Step {
  slot = rng.below(root_count)
  match rng.below(100) {
    0..=29 => :allocate(slot, rng.below(4), rng.below(3))
    30..=31 => :allocate(slot, rng.below(150), rng.below(80))
    32 => :allocate_old(slot, rng.below(200), rng.below(80))
    33..=79 => :link(u16(rng.below(1000)), u16(rng.below(1000)), u16(rng.below(3)))
    80..=83 => :link(u16(rng.below(1000)), u16(rng.below(1000)), none)
    84..=87 => :hold(slot, u16(rng.below(1000)))
    88 => :grow(rng.below(100))
    else => :collect
  }
}

// Generated lists of steps are too short for objects to grow old, or for old memory to run out.
fn run_long(seed: u64, next_step: fn(edit random.Rng) -> Step) {
  var rng = random.new(seed)
  room = Room { young: 30 + rng.below(400), tenured: rng.below(1000), target: rng.below(120) }
  var trial = Trial.new(room)
  trial.run(List.filled_by(300, _ => next_step(edit rng)))
}

test "the heap agrees with its model over a long run" (seed: u64) {
  set_time_limit(120s)
  run_long(seed, likely_step)
}

test "the heap agrees with its model over a long run with full collections" (seed: u64) {
  set_time_limit(120s)
  run_long(seed, (edit rng) => if rng.below(30) == 0 {
    :collect_full
  } else {
    likely_step(edit rng)
  })
}

// Half of these copy an object onto itself.
fn likely_copy(edit rng: random.Rng) -> Step {
  source = Place { object: u16(rng.below(1000)), field: u16(rng.below(1000)) }
  object = if rng.below(2) == 0 { source.object } else { u16(rng.below(1000)) }
  most = rng.below(if rng.below(2) == 0 { 4 } else { 200 })
  :copy_run(source, Place { object, field: u16(rng.below(1000)) }, most)
}

test "the heap agrees with its model over a long run with copies" (seed: u64) {
  set_time_limit(120s)
  run_long(seed, (edit rng) => match rng.below(60) {
    0 => :collect_full
    1 => :allocate_old(rng.below(root_count), rng.below(200), rng.below(3))
    2..=16 => likely_copy(edit rng)
    else => likely_step(edit rng)
  })
}

// Two objects fill the nursery to within a few words, on either side of a 64th. Old memory may have
// room for neither, for one or for both, and the steps may let them die.
test "the heap agrees with its model when survivors crowd the nursery" (seed: u64) {
  set_time_limit(120s)
  var rng = random.new(seed)
  (first, second) = (rng.between(20, 200), rng.between(20, 200))
  var trial =
    Trial.new(Room { young: 2 + first + second + rng.below(8), tenured: rng.below(300), target: 0 })

  trial.run([:allocate(0, 0, first), :allocate(1, second, 0)])
  trial.run(List.filled_by(100, _ => match rng.below(40) {
    0 => :collect_full
    1 => :collect
    2 => :grow(rng.below(200))
    3..=6 => likely_step(edit rng)
    else => :allocate(2 + rng.below(2), rng.below(3), rng.below(3))
  }))
}
