// Why a full collection of a sound heap marks just the objects that the roots lead to.
//
// A position counts the old objects' words first, and then the young ones'.

part of nursery

spec fn ObjectHeap.word_count(self) -> Int { @tenured.space.top + @young.top }

spec fn ObjectHeap.position_of(self, address: Int) -> Int {
  if address >= first_young {
    @tenured.space.top + address - @young.base
  } else {
    address - @tenured.space.base
  }
}

spec fn ObjectHeap.address_at(self, position: Int) -> Int {
  old_top = @tenured.space.top
  if position < old_top { @tenured.space.base + position } else { @young.base + position - old_top }
}

spec fn ObjectHeap.word_at(self, position: Int) -> Int {
  opaque

  old_top = @tenured.space.top
  if position < old_top {
    @tenured.space.words.get(position) else 0
  } else {
    @young.words.get(position - old_top) else 0
  }
}

spec fn ObjectHeap.is_field_at(self, position: Int) -> Bool {
  opaque

  @tenured.space.is_field(position) or @young.is_field(position - @tenured.space.top)
}

// Where the object that a word is part of starts.
spec fn ObjectHeap.start_at(self, position: Int) -> Int {
  opaque

  old_top = @tenured.space.top
  if position < old_top {
    @tenured.space.extents.get(position)?.start else 0
  } else {
    old_top + (@young.extents.get(position - old_top)?.start else 0)
  }
}

spec fn ObjectHeap.is_start(self, position: Int) -> Bool {
  0 <= position < @word_count() and @start_at(position) == position
}

spec fn ObjectHeap.has_found(self, address: Int, marks: Marks, waiting: Worklist) -> Bool {
  address == null or marks.has(@position_of(address)) or waiting.has(@position_of(address))
}

spec fn ObjectHeap.has_found_roots(
  self,
  roots: [Ref?],
  count: Int,
  marks: Marks,
  waiting: Worklist,
) -> Bool {
  every index in 0..min(count, roots.size) {
    @has_found(roots[index]?.address else null, marks, waiting)
  }
}

// Each object is marked whole or not at all, and only if it's alive.
spec fn ObjectHeap.marks_live_objects(self, roots: [Ref?], marks: Marks) -> Bool {
  opaque

  every position in 0..@word_count() {
    marks.has(position) == marks.has(@start_at(position))
      and (not marks.has(position) or @is_alive(roots, @address_at(@start_at(position))))
  }
}

// Those that are waiting are alive too, and the marked objects point only at what has been found,
// apart from the fields in `next..end`.
spec fn ObjectHeap.is_marking(
  self,
  roots: [Ref?],
  marks: Marks,
  waiting: Worklist,
  next: Int,
  end: Int,
) -> Bool {
  @marks_live_objects(roots, marks)
    and (every position: Int {
      if waiting.has(position) {
        @is_start(position) and not marks.has(position) and @is_alive(roots, @address_at(position))
      }
    })
    and every position in 0..@word_count() {
      if marks.has(position) and @is_field_at(position) and not next <= position < end {
        @has_found(@word_at(position), marks, waiting)
      }
    }
}

spec fn ObjectHeap.is_marked_or_null(self, address: Int, marks: Marks) -> Bool {
  address == null or marks.has(@position_of(address))
}

// Marking is over: the roots and the marked objects point only at marked objects.
spec fn ObjectHeap.has_marked(self, roots: [Ref?], marks: Marks) -> Bool {
  @marks_live_objects(roots, marks)
    and (every root in roots { @is_marked_or_null(root?.address else null, marks) })
    and every position in 0..@word_count() {
      if marks.has(position) and @is_field_at(position) {
        @is_marked_or_null(@word_at(position), marks)
      }
    }
}

spec fn ObjectHeap.has_visited(
  self,
  address: Int,
  marks: Marks,
  was: Worklist,
  now: Worklist,
) -> Bool {
  position = @position_of(address)
  (address == null or (@is_start(position) and @address_at(position) == address))
    and every other: Int {
      now.has(other)
        == (was.has(other) or (address != null and other == position and not marks.has(other)))
    }
}

proof fn route_shows_life(heap: ObjectHeap, roots: [Ref?], route: Route, address: Int) {
  require heap.follow(roots, route)?.address == address
  claim heap.is_alive(roots, address)
}

proof fn root_is_alive(heap: ObjectHeap, roots: [Ref?], index: Int) {
  require 0 <= index < roots.size, roots[index] is not none
  claim heap.is_alive(roots, roots[index]?.address else null)

  route_shows_life(heap, roots, :root(index), roots[index]?.address else null)
}

proof fn target_is_alive(heap: ObjectHeap, roots: [Ref?], holder: Ref, index: Int, address: Int) {
  require heap.is_alive(roots, holder.address), heap.field(holder, index)?.address == address
  claim heap.is_alive(roots, address)

  prove every route: Route {
    if heap.follow(roots, route)?.address == holder.address { heap.is_alive(roots, address) }
  } by {
    route_shows_life(heap, roots, :field(route, index), address)
  }
}

spec fn ObjectHeap.has_object_at(self, position: Int, shape: Shape) -> Bool {
  @is_start(position) and shape == header.shape_of(@word_at(position))
}

proof fn object_is_at(heap: ObjectHeap, position: Int, shape: Shape) {
  spec old_top = heap.tenured.space.top
  spec end = position + shape.words()

  require heap.is_sound(), heap.has_object_at(position, shape)

  claim end <= if position < old_top { old_top } else { heap.word_count() }
  claim every other in 0..heap.word_count() {
    (heap.start_at(other) == position) == (position <= other < end)
  }

  claim every other in position..end {
    heap.is_field_at(other) == (position < other <= position + shape.references)
  }
}

proof fn field_is_alive(heap: ObjectHeap, roots: [Ref?], position: Int, shape: Shape, index: Int) {
  spec address = heap.word_at(position + 1 + index)

  require heap.is_sound(), heap.has_object_at(position, shape), 0 <= index < shape.references
  require heap.is_alive(roots, heap.address_at(position))

  claim is_reference(address, heap.young, heap.tenured.space)
  claim address == null or heap.is_alive(roots, address)

  object_is_at(heap, position, shape)
  prove heap.is_field_at(position + 1 + index)
  holder = Ref { address: heap.address_at(position) }
  if address != null { target_is_alive(heap, roots, holder, index, address) }
}

proof fn marking_an_object(
  heap: ObjectHeap,
  roots: [Ref?],
  was_marked: Marks,
  was_waiting: Worklist,
  marks: Marks,
  waiting: Worklist,
  position: Int,
  shape: Shape,
) {
  require heap.is_sound(), heap.has_object_at(position, shape), was_waiting.has(position)
  require heap.is_marking(roots, was_marked, was_waiting, 0, 0)
  require every other: Int {
    waiting.has(other) == (other != position and was_waiting.has(other))
  }

  require every other: Int {
    marks.has(other) == (position <= other < position + shape.words() or was_marked.has(other))
  }

  claim heap.is_marking(roots, marks, waiting, position + 1, position + 1 + shape.references)
  claim heap.is_alive(roots, heap.address_at(position))

  object_is_at(heap, position, shape)
  prove every other in 0..heap.word_count() { heap.is_start(heap.start_at(other)) }
  prove heap.marks_live_objects(roots, marks)
}

proof fn visiting_a_field(
  heap: ObjectHeap,
  roots: [Ref?],
  marks: Marks,
  was: Worklist,
  now: Worklist,
  field: Int,
  end: Int,
) {
  spec address = heap.word_at(field)

  require heap.is_marking(roots, marks, was, field, end), heap.has_visited(address, marks, was, now)
  require address == null or heap.is_alive(roots, address)

  claim heap.is_marking(roots, marks, now, field + 1, end)
}
