// From what a call does to each object, to what's found along every path.

part of nursery

proof fn collection_keeps_path(
  earlier: ObjectHeap,
  later: ObjectHeap,
  from: Ref?,
  to: Ref?,
  path: [Int],
) {
  require earlier.is_sound(), later.keeps_survivors(earlier), later.has_moved(from, to)
  require if from is some(object) { earlier.has(object) }
  decreases path.size
  claim later.matches_along(to, earlier, from, path)

  if from is some(was) and to is some(now) {
    if path.first() is some(index) {
      collection_keeps_path(
        earlier,
        later,
        earlier.field(was, index),
        later.field(now, index),
        path[1..],
      )
    }
  }
}

proof fn collection_keeps_reachable(
  earlier: ObjectHeap,
  later: ObjectHeap,
  from: [Ref?],
  to: [Ref?],
) {
  require earlier.is_sound(), later.keeps_survivors(earlier), from.size == to.size
  require every root in from {
    if root is some(object) { earlier.has(object) }
  }

  require every index, root in from { later.has_moved(root, to[index]) }
  claim later.keeps_reachable(to, earlier, from)

  prove every path: List<Int> {
    every index in 0..to.size { later.matches_along(to[index], earlier, from[index], path) }
  } by {
    collection_keeps_path(earlier, later, from[index], to[index], path)
  }

  // An old object is like a root that doesn't move.
  prove every path: List<Int> {
    every object: Ref {
      if object.is_old() and earlier.has(object) {
        later.matches_along(object, earlier, object, path)
      }
    }
  } by {
    // Its paths start from the same Ref in both heaps.
    collection_keeps_path(earlier, later, object, object, path)
  }
}

proof fn allocation_keeps_path(
  earlier: ObjectHeap,
  collected: ObjectHeap,
  later: ObjectHeap,
  from: Ref?,
  to: Ref?,
  path: [Int],
) {
  require collected.is_sound(),
    later.only_adds_to(collected),
    collected.matches_along(to, earlier, from, path)
  decreases path.size
  claim later.matches_along(to, earlier, from, path)

  if from is some(was) and to is some(now) {
    (home, shape) = (collected.home(now), collected.shape_of(now))
    space.shape_gives_extent(home, now.address - home.base, shape)
    prove every offset in 0..shape.words() {
      later.word(now, offset) == collected.word(now, offset)
    }

    prove later.word(now, 0) == collected.word(now, 0)
    if path.first() is some(index) {
      allocation_keeps_path(
        earlier,
        collected,
        later,
        earlier.field(was, index),
        later.field(now, index),
        path[1..],
      )
    }
  }
}

proof fn allocation_keeps_reachable(
  earlier: ObjectHeap,
  collected: ObjectHeap,
  later: ObjectHeap,
  from: [Ref?],
  to: [Ref?],
) {
  require collected.is_sound(),
    later.only_adds_to(collected),
    collected.keeps_reachable(to, earlier, from)
  claim later.keeps_reachable(to, earlier, from)

  prove every path: List<Int> {
    every index in 0..to.size { later.matches_along(to[index], earlier, from[index], path) }
  } by {
    allocation_keeps_path(earlier, collected, later, from[index], to[index], path)
  }

  prove every path: List<Int> {
    every object: Ref {
      if object.is_old() and earlier.has(object) {
        later.matches_along(object, earlier, object, path)
      }
    }
  } by {
    allocation_keeps_path(earlier, collected, later, object, object, path)
  }
}
