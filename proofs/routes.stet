// From what a collection or an allocation does to each object, to what's found along every route.

part of nursery

// What a young collection does to a sound heap and its roots.
spec fn has_collected(earlier: ObjectHeap, later: ObjectHeap, from: [Ref?], to: [Ref?]) -> Bool {
  earlier.is_sound()
    and earlier.has_all(from)
    and later.keeps_survivors(earlier)
    and later.keeps_survivors_apart(earlier)
    and from.size == to.size
    and every index, root in from { later.has_moved(root, to[index]) }
}

proof fn collection_moves_route(
  earlier: ObjectHeap,
  later: ObjectHeap,
  from: [Ref?],
  to: [Ref?],
  route: Route,
) {
  require has_collected(earlier, later, from, to)
  claim later.has_moved(earlier.follow(from, route), later.follow(to, route))
  claim if earlier.follow(from, route) is some(was) { earlier.has(was) }

  if route is :field(holder, index) {
    collection_moves_route(earlier, later, from, to, holder)
    if earlier.follow(from, holder) is some(was) and later.follow(to, holder) is some(now) {
      field_has_object(earlier, was, index)
    }
  }
}

proof fn field_has_object(heap: ObjectHeap, holder: Ref, index: Int) {
  require heap.is_sound(), heap.has(holder)
  claim if heap.field(holder, index) is some(target) { heap.has(target) }

  home = heap.home(holder)
  space.shape_gives_extent(home, holder.address - home.base, heap.shape_of(holder))
}

proof fn collection_keeps_routes(earlier: ObjectHeap, later: ObjectHeap, from: [Ref?], to: [Ref?]) {
  require has_collected(earlier, later, from, to)
  claim later.keeps_routes(to, earlier, from) and later.ages_live_objects(to, earlier, from)
  claim later.has_all(to)

  prove every route: Route {
    later.has_moved(earlier.follow(from, route), later.follow(to, route))
      and if earlier.follow(from, route) is some(was) { earlier.has(was) }
  } by {
    collection_moves_route(earlier, later, from, to, route)
  }

  prove every route: Route {
    later.is_kept_as(later.follow(to, route), earlier, earlier.follow(from, route))
  }
}

// An old object is like a root that doesn't move.
proof fn collection_keeps_reachable(
  earlier: ObjectHeap,
  later: ObjectHeap,
  from: [Ref?],
  to: [Ref?],
) {
  require has_collected(earlier, later, from, to)
  claim later.keeps_reachable(to, earlier, from)

  collection_keeps_routes(earlier, later, from + earlier.old_objects(), to + earlier.old_objects())
}

// What one of a live object's fields points at is alive too.
proof fn word_is_alive(heap: ObjectHeap, roots: [Ref?], position: Int) {
  spec start = heap.start_at(position)

  require heap.is_sound(), heap.is_field_at(position), heap.word_at(position) != null
  require heap.is_alive(roots, heap.address_at(start))

  claim heap.is_alive(roots, heap.word_at(position))

  shape = header.shape_of(heap.word_at(start))
  field_is_alive(heap, roots, start, shape, position - start - 1)
}

// With no dead old object, a root leads to all that a young collection keeps.
proof fn reached_is_alive(heap: ObjectHeap, roots: [Ref?], address: Int, steps: Int) {
  spec (young, tenured) = (heap.young, heap.tenured.space)

  require heap.is_sound(), heap.has_no_dead_old_object(roots), address != null
  require is_reached(address, young, tenured, roots, steps)
  decreases steps

  claim heap.is_alive(roots, address)

  prove every index in 0..roots.size {
    if roots[index]?.address == address { heap.is_alive(roots, address) }
  } by {
    root_is_alive(heap, roots, index)
  }

  prove every field in 0..tenured.top {
    if tenured.is_field(field) and tenured.words[field] == address { heap.is_alive(roots, address) }
  } by {
    word_is_alive(heap, roots, field)
  }

  prove every field in 0..young.top {
    if steps > 0
        and young.is_field(field)
        and young.words[field] == address
        and is_reached(young.base + young.extents[field].start, young, tenured, roots, steps - 1) {
      heap.is_alive(roots, address)
    }
  } by {
    reached_is_alive(heap, roots, young.base + young.extents[field].start, steps - 1)
    word_is_alive(heap, roots, tenured.top + field)
  }
}

proof fn survivor_stays_alive(
  earlier: ObjectHeap,
  later: ObjectHeap,
  from: [Ref?],
  to: [Ref?],
  was: Ref,
  now: Ref,
) {
  require has_collected(earlier, later, from, to), earlier.has_no_dead_old_object(from)
  require later.has_moved(was, now), later.has(now)
  require (was.is_old() and earlier.has(was))
    or is_reachable(was.address, earlier.young, earlier.tenured.space, from)
  claim later.is_alive(to, now.address)

  prove every distance: Distance {
    if is_reached(was.address, earlier.young, earlier.tenured.space, from, distance.steps) {
      earlier.is_alive(from, was.address)
    }
  } by {
    reached_is_alive(earlier, from, was.address, distance.steps)
  }

  prove every route: Route {
    if earlier.follow(from, route)?.address == was.address { later.is_alive(to, now.address) }
  } by {
    collection_moves_route(earlier, later, from, to, route)
  }
}

proof fn collection_keeps_only_live_objects(
  earlier: ObjectHeap,
  later: ObjectHeap,
  from: [Ref?],
  to: [Ref?],
) {
  require has_collected(earlier, later, from, to), earlier.has_no_dead_old_object(from)
  require later.keeps_no_garbage(earlier, from)
  claim later.has_only_live_objects(to)

  prove every now: Ref {
    if later.has(now) and now.is_old() and earlier.has(now) { later.is_alive(to, now.address) }
  } by {
    survivor_stays_alive(earlier, later, from, to, now, now)
  }

  prove every now: Ref {
    every was: Ref {
      if later.has(now)
          and later.has_moved(was, now)
          and is_reachable(was.address, earlier.young, earlier.tenured.space, from) {
        later.is_alive(to, now.address)
      }
    }
  } by {
    survivor_stays_alive(earlier, later, from, to, was, now)
  }
}

proof fn all_used_bytes_are_live(heap: ObjectHeap, roots: [Ref?]) {
  require heap.has_only_live_objects(roots)
  claim heap.live_bytes(roots) == 8 * (heap.young.top + heap.tenured.space.top)
}

proof fn keeping_routes_twice(
  first: ObjectHeap,
  from: [Ref?],
  second: ObjectHeap,
  between: [Ref?],
  third: ObjectHeap,
  to: [Ref?],
) {
  require second.keeps_routes(between, first, from), third.keeps_routes(to, second, between)
  claim third.keeps_routes(to, first, from)
}

proof fn ages_follow_compaction(
  earlier: ObjectHeap,
  from: [Ref?],
  compacted: ObjectHeap,
  between: [Ref?],
  later: ObjectHeap,
  to: [Ref?],
) {
  require compacted.keeps_routes(between, earlier, from),
    compacted.keeps_ages(between, earlier, from)
  require later.ages_live_objects(to, compacted, between)
  require compacted.promotion_age == earlier.promotion_age
  claim later.ages_live_objects(to, earlier, from)
}

proof fn due_bytes_follow_compaction(
  earlier: ObjectHeap,
  compacted: ObjectHeap,
  later: ObjectHeap,
) {
  require keeps_headers(compacted.young, earlier.young), has_copies_of(later.young, compacted.young)
  require compacted.promotion_age == earlier.promotion_age
  claim later.due_bytes(earlier) == later.due_bytes(compacted)
}

proof fn allocation_keeps_object(earlier: ObjectHeap, later: ObjectHeap, object: Ref) {
  require earlier.is_sound(), later.only_adds_to(earlier), earlier.has(object)
  claim later.is_kept_as(object, earlier, object)
  claim every offset in 0..earlier.shape_of(object).words() {
    later.word(object, offset) == earlier.word(object, offset)
  }

  claim later.word(object, 0) == earlier.word(object, 0)

  (home, shape) = (earlier.home(object), earlier.shape_of(object))
  space.shape_gives_extent(home, object.address - home.base, shape)
}

proof fn allocation_keeps_route(
  earlier: ObjectHeap,
  later: ObjectHeap,
  roots: [Ref?],
  route: Route,
) {
  require earlier.is_sound(), later.only_adds_to(earlier), earlier.has_all(roots)
  claim later.follow(roots, route) == earlier.follow(roots, route)
  claim if earlier.follow(roots, route) is some(object) { earlier.has(object) }

  if route is :field(holder, index) {
    allocation_keeps_route(earlier, later, roots, holder)
    if earlier.follow(roots, holder) is some(object) {
      allocation_keeps_object(earlier, later, object)
      field_has_object(earlier, object, index)
    }
  }
}

proof fn allocation_keeps_routes(
  earlier: ObjectHeap,
  from: [Ref?],
  collected: ObjectHeap,
  later: ObjectHeap,
  to: [Ref?],
) {
  require collected.is_sound(), later.only_adds_to(collected)
  require collected.keeps_routes(to, earlier, from)
  claim later.keeps_routes(to, earlier, from)

  prove every index in 0..to.size {
    collected.is_kept_as(
      collected.follow(to, :root(index)),
      earlier,
      earlier.follow(from, :root(index)),
    )
  }

  prove every route: Route {
    later.follow(to, route) == collected.follow(to, route)
      and later.is_kept_as(later.follow(to, route), collected, collected.follow(to, route))
  } by {
    allocation_keeps_route(collected, later, to, route)
    if collected.follow(to, route) is some(object) {
      allocation_keeps_object(collected, later, object)
    }
  }

  keeping_routes_twice(earlier, from, collected, to, later, to)
}

proof fn allocation_loses_nothing(
  earlier: ObjectHeap,
  from: [Ref?],
  collected: ObjectHeap,
  later: ObjectHeap,
  to: [Ref?],
) {
  require collected.is_sound(), later.only_adds_to(collected), later.totals == collected.totals
  require collected.has_collected_since(earlier), collected.loses_nothing(to, earlier, from)
  claim later.loses_nothing(to, earlier, from)

  if collected.ran_full_since(earlier) {
    allocation_keeps_routes(earlier, from, collected, later, to)
  } else {
    // After a young collection, the old objects count as roots too.
    olds = earlier.old_objects()
    allocation_keeps_routes(earlier, from + olds, collected, later, to + olds)
  }
}
