// Why copying a run of references leaves the heap sound, and its objects whole.

part of nursery

// The two spaces have the same objects, and only these words can differ.
spec fn is_same_outside(now: Space, was: Space, start: Int, count: Int) -> Bool {
  now.extents == was.extents
    and now.top == was.top
    and now.base == was.base
    and now.room == was.room
    and every at in 0..was.words.size {
      start <= at < start + count or now.words[at] == was.words[at]
    }
}

// A space has had good references stored into a run of its fields, and nothing else.
spec fn ObjectHeap.has_refilled(self, now: Space, was: Space, start: Int, count: Int) -> Bool {
  is_same_outside(now, was, start, count) and every at in start..start + count {
    was.is_field(at) and is_reference(now.words[at], @young, @tenured.space)
  }
}

// Where one of an object's reference fields is, among the words of its own space.
spec fn ObjectHeap.place_of(self, object: Ref, index: Int) -> Int {
  object.address - @home(object).base + 1 + index
}

proof fn run_holds_references(heap: ObjectHeap, object: Ref, index: Int, count: Int) {
  require heap.is_sound(), heap.has(object), heap.has_run(object, index, count)
  claim every at in heap.place_of(object, index)..heap.place_of(object, index) + count {
    heap.home(object).is_field(at)
      and heap.home(object).extents[at].start == object.address - heap.home(object).base
      and is_reference(heap.home(object).words[at], heap.young, heap.tenured.space)
  }
}

proof fn refilling_a_space(
  was: ObjectHeap,
  now: ObjectHeap,
  before: Space,
  after: Space,
  start: Int,
  count: Int,
) {
  require was.has_refilled(after, before, start, count)
  require now.young.extents == was.young.extents, now.young.base == was.young.base
  require now.tenured.space.extents == was.tenured.space.extents,
    now.tenured.space.base == was.tenured.space.base
  require before.has_true_headers(), has_no_dangling_field(before, was.young, was.tenured.space)
  claim after.has_true_headers() and has_no_dangling_field(after, now.young, now.tenured.space)
  claim every extent in before.extents { after.words[extent.start] == before.words[extent.start] }
}

proof fn flagging_a_run(was: OldSpace, now: OldSpace, start: Int, count: Int) {
  require is_same_outside(now.space, was.space, start, count),
    count == 0 or start + count <= was.space.top
  require identical(now.listed, was.listed)
  require every card: Int {
    now.flags.has(card) == (was.flags.has(card) or cards.lies_on(card, start, count))
  }

  require flags_young_fields(was), has_true_list(was), flags_only_used_cards(was)
  claim flags_young_fields(now) and has_true_list(now) and flags_only_used_cards(now)
}

proof fn copying_a_run(
  was: ObjectHeap,
  now: ObjectHeap,
  source: Ref,
  from: Int,
  destination: Ref,
  to: Int,
  count: Int,
) {
  spec (read_at, write_at) = (was.place_of(source, from), was.place_of(destination, to))
  spec old_count = if destination.is_old() { count } else { 0 }
  spec young_count = count - old_count

  require was.is_sound(), was.has(source), was.has(destination)
  require was.has_run(source, from, count), was.has_run(destination, to, count)
  require is_same_outside(now.young, was.young, write_at, young_count)
  require is_same_outside(now.tenured.space, was.tenured.space, write_at, old_count)
  require every at in write_at..write_at + count {
    now.home(destination).words.get(at) == was.home(source).words.get(read_at + at - write_at)
  }

  claim was.has_refilled(now.young, was.young, write_at, young_count)
  claim was.has_refilled(now.tenured.space, was.tenured.space, write_at, old_count)

  run_holds_references(was, source, from, count)
  run_holds_references(was, destination, to, count)
}

proof fn copy_keeps_object(
  was: ObjectHeap,
  now: ObjectHeap,
  destination: Ref,
  to: Int,
  count: Int,
  object: Ref,
) {
  spec write_at = was.place_of(destination, to)
  spec old_count = if destination.is_old() { count } else { 0 }
  spec young_count = count - old_count

  require was.is_sound(), was.has(object), was.has(destination), was.has_run(destination, to, count)
  require is_same_outside(now.young, was.young, write_at, young_count)
  require is_same_outside(now.tenured.space, was.tenured.space, write_at, old_count)

  claim now.keeps_all_but_run(object, was, destination, to, count)

  run_holds_references(was, destination, to, count)
  prove every offset in 0..was.shape_of(object).words() {
    (object == destination and 0 <= offset - 1 - to < count)
      or now.word(object, offset) == was.word(object, offset)
  }
}
