// Why compacting a sound heap leaves a sound one, with the same live objects.

part of nursery

// The heap and its roots before and after, and old memory once it had slid.
spec data Compaction {
  earlier: ObjectHeap,
  from: List<Ref?>,
  moves: Moves,
  slid: Space,
  later: ObjectHeap,
  to: List<Ref?>,
}

spec fn Compaction.marks(self) -> Marks { @moves.packing.marks }

spec fn Compaction.is_valid(self) -> Bool {
  was = @earlier.tenured.space
  @earlier.is_sound()
    and @earlier.has_all(@from)
    and @earlier.has_marked(@from, @marks())
    and @moves.base == was.base
    and @moves.top == was.top
    and @slid.base == was.base + was.top
    and has_slid(@slid, was, @marks(), was.top)
    and @moves.has_forwarded(@later.tenured.space, @slid, @slid.top)
    and @moves.has_forwarded(@later.young, @earlier.young, @earlier.young.top)
    and @moves.has_forwarded_roots(@to, @from)
}

// Both are none, or the first is a marked object and the second is where it went.
spec fn Compaction.has_moved(self, from: Ref?, to: Ref?) -> Bool {
  was = from else return to is none
  now = to else return false
  @earlier.has(was)
    and @marks().has(@earlier.position_of(was.address))
    and now.address == @moves.destination(was.address)
}

// Each live object is in the generation that it was in, and is as old.
spec fn ObjectHeap.keeps_ages(
  self,
  roots: [Ref?],
  earlier: ObjectHeap,
  earlier_roots: [Ref?],
) -> Bool {
  opaque

  every route: Route {
    if earlier.follow(earlier_roots, route) is some(was) and @follow(roots, route) is some(now) {
      now.is_old() == was.is_old() and @age_of(now) == earlier.age_of(was)
    }
  }
}

spec fn keeps_headers(now: Space, was: Space) -> Bool {
  now.extents == was.extents and every at in 0..was.top {
    if was.is_header(at) { now.words[at] == was.words[at] }
  }
}

spec fn ObjectHeap.has_no_dead_old_object(self, roots: [Ref?]) -> Bool {
  opaque

  every at in 0..@tenured.space.top {
    if @tenured.space.is_header(at) { @is_alive(roots, @tenured.space.base + at) }
  }
}

proof fn old_objects_are_whole(heap: ObjectHeap, roots: [Ref?], marks: Marks) {
  require heap.marks_live_objects(roots, marks)
  claim marks_whole_objects(marks, heap.tenured.space)
}

proof fn destination_is_reference(compaction: Compaction, address: Int) {
  spec (earlier, later) = (compaction.earlier, compaction.later)

  require compaction.is_valid(), is_reference(address, earlier.young, earlier.tenured.space)

  claim is_reference(compaction.moves.destination(address), later.young, later.tenured.space)
}

proof fn slid_field_is_reference(compaction: Compaction, field: Int) {
  spec (earlier, slid) = (compaction.earlier, compaction.slid)

  require compaction.is_valid(), slid.is_field(field)

  claim is_reference(slid.words[field], earlier.young, earlier.tenured.space)

  source = slid.extents[field].origin + field - slid.extents[field].start
  prove earlier.tenured.space.is_field(source)
}

proof fn compacted_fields_are_sound(compaction: Compaction) {
  spec (young, tenured) = (compaction.later.young, compaction.later.tenured.space)

  require compaction.is_valid()

  claim young.has_true_headers() and tenured.has_true_headers()
  claim has_no_dangling_field(young, young, tenured)
  claim has_no_dangling_field(tenured, young, tenured)

  sliding_keeps_headers(compaction.slid, compaction.earlier.tenured.space, compaction.marks())
  prove every field in 0..young.top {
    if young.is_field(field) { is_reference(young.words[field], young, tenured) }
  } by {
    destination_is_reference(compaction, compaction.earlier.young.words[field])
  }

  prove every field in 0..tenured.top {
    if tenured.is_field(field) { is_reference(tenured.words[field], young, tenured) }
  } by {
    slid_field_is_reference(compaction, field)
  }
}

// Each word of a marked object is as it was, but for its references' new addresses.
proof fn word_is_moved(compaction: Compaction, was: Ref, now: Ref, offset: Int) {
  spec earlier = compaction.earlier
  spec shape = earlier.shape_of(was)
  spec word = earlier.word(was, offset) else 0

  require compaction.is_valid(), compaction.has_moved(was, now), 0 <= offset < shape.words()

  claim compaction.later.has(now) and now.is_old() == was.is_old()
  claim earlier.word(was, offset) == word
  claim compaction.later.word(now, offset)
    == if 1 <= offset <= shape.references { compaction.moves.destination(word) } else { word }

  home = earlier.home(was)
  start = was.address - home.base
  space.shape_gives_extent(home, start, shape)
  prove describes(home.words[start], home.extents[start])
  if was.is_old() {
    slid = compaction.slid
    at = compaction.marks().count_before(start)
    prove slid.is_header(at) and slid.extents[at].origin == start
    prove slid.extents[at].end == at + shape.words()
    prove slid.extents[at].data_start == at + 1 + shape.references
    prove slid.extents[at + offset] == slid.extents[at]
    prove slid.words[at + offset] == word
  }
}

proof fn object_is_moved(compaction: Compaction, was: Ref, now: Ref) {
  spec (earlier, later) = (compaction.earlier, compaction.later)

  require compaction.is_valid(), compaction.has_moved(was, now)

  claim later.is_kept_as(now, earlier, was) and later.has(now)
  claim now.is_old() == was.is_old() and later.age_of(now) == earlier.age_of(was)

  word_is_moved(compaction, was, now, 0)
  shape = earlier.shape_of(was)
  prove every offset in 1 + shape.references..shape.words() {
    later.word(now, offset) == earlier.word(was, offset)
  } by {
    word_is_moved(compaction, was, now, offset)
  }
}

proof fn field_is_marked(heap: ObjectHeap, roots: [Ref?], marks: Marks, holder: Ref, index: Int) {
  spec address = heap.word(holder, 1 + index) else null
  spec position = heap.position_of(holder.address)

  require heap.is_sound(), heap.has_marked(roots, marks), heap.has(holder), marks.has(position)
  require 0 <= index < heap.shape_of(holder).references

  claim is_reference(address, heap.young, heap.tenured.space)
  claim heap.is_marked_or_null(address, marks)

  object_is_at(heap, position, heap.shape_of(holder))
  field = position + 1 + index
  prove heap.start_at(field) == position and heap.is_field_at(field)
  prove marks.has(field) and heap.word_at(field) == address
}

proof fn route_is_moved(compaction: Compaction, route: Route) {
  spec (earlier, later) = (compaction.earlier, compaction.later)

  require compaction.is_valid()

  claim compaction.has_moved(
    earlier.follow(compaction.from, route),
    later.follow(compaction.to, route),
  )

  if route is :field(holder, index) {
    route_is_moved(compaction, holder)
    if earlier.follow(compaction.from, holder) is some(was)
        and later.follow(compaction.to, holder) is some(now) {
      word_is_moved(compaction, was, now, 0)
      if 0 <= index < earlier.shape_of(was).references {
        word_is_moved(compaction, was, now, 1 + index)
        field_is_marked(earlier, compaction.from, compaction.marks(), was, index)
      }
    }
  }
}

proof fn routes_stay_apart(compaction: Compaction, one: Route, other: Route) {
  spec (earlier, later) = (compaction.earlier, compaction.later)

  require compaction.is_valid()

  claim (later.follow(compaction.to, one) == later.follow(compaction.to, other))
    == (earlier.follow(compaction.from, one) == earlier.follow(compaction.from, other))

  route_is_moved(compaction, one)
  route_is_moved(compaction, other)
}

proof fn compaction_keeps_routes(compaction: Compaction) {
  spec (earlier, later) = (compaction.earlier, compaction.later)
  spec (from, to) = (compaction.from, compaction.to)

  require compaction.is_valid()

  claim later.keeps_routes(to, earlier, from) and later.keeps_ages(to, earlier, from)
  claim later.has_all(to)

  prove every route: Route {
    later.is_kept_as(later.follow(to, route), earlier, earlier.follow(from, route))
      and if earlier.follow(from, route) is some(was) and later.follow(to, route) is some(now) {
        now.is_old() == was.is_old() and later.age_of(now) == earlier.age_of(was)
      }
  } by {
    route_is_moved(compaction, route)
    if earlier.follow(from, route) is some(was) and later.follow(to, route) is some(now) {
      object_is_moved(compaction, was, now)
    }
  }

  prove every one: Route {
    every other: Route {
      (later.follow(to, one) == later.follow(to, other))
        == (earlier.follow(from, one) == earlier.follow(from, other))
    }
  } by {
    routes_stay_apart(compaction, one, other)
  }
}

proof fn survivor_is_alive(compaction: Compaction, at: Int) {
  spec (earlier, later) = (compaction.earlier, compaction.later)
  spec address = later.tenured.space.base + at

  require compaction.is_valid(), later.tenured.space.is_header(at)

  claim later.is_alive(compaction.to, address)

  origin = compaction.slid.extents[at].origin
  prove earlier.is_start(origin) and compaction.marks().has(origin)

  // Its original was marked, so a root led to that.
  prove earlier.is_alive(compaction.from, earlier.address_at(origin))
  prove every route: Route {
    if earlier.follow(compaction.from, route)?.address == earlier.address_at(origin) {
      later.is_alive(compaction.to, address)
    }
  } by {
    route_is_moved(compaction, route)
  }
}

proof fn compaction_frees_garbage(compaction: Compaction) {
  spec tenured = compaction.later.tenured.space

  require compaction.is_valid()

  claim compaction.later.has_no_dead_old_object(compaction.to)

  prove every at in 0..tenured.top {
    if tenured.is_header(at) { compaction.later.is_alive(compaction.to, tenured.base + at) }
  } by {
    survivor_is_alive(compaction, at)
  }
}
