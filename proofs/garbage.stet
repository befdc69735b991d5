// Why a collection copies only the objects that can be reached.

part of nursery

spec fn Snapshot.reaches(self, address: Int) -> Bool {
  is_reachable(address, @young, @tenured.space, @roots)
}

// Each header that has been overwritten with a new address is that of a reachable object.
spec fn Snapshot.reaches_all_forwarded(self, young: Space) -> Bool {
  opaque

  every at in 0..min(young.top, @young.top) {
    young.words[at] == @young.words[at] or @reaches(@young.base + at)
  }
}

proof fn reached_is_reachable(began: Snapshot, address: Int, distance: Distance) {
  require distance.steps >= 0,
    is_reached(address, began.young, began.tenured.space, began.roots, distance.steps)
  claim began.reaches(address)
}

proof fn root_is_reachable(began: Snapshot, index: Int, address: Int) {
  require 0 <= index < began.roots.size, began.roots[index]?.address == address
  claim began.reaches(address)

  reached_is_reachable(began, address, Distance { steps: 0 })
}

proof fn old_field_is_reachable(began: Snapshot, field: Int) {
  require began.tenured.space.is_field(field)
  claim began.reaches(began.tenured.space.words[field])

  reached_is_reachable(began, began.tenured.space.words[field], Distance { steps: 0 })
}

proof fn one_more_step(began: Snapshot, field: Int) {
  spec young = began.young
  spec holder = young.base + young.extents[field].start

  require young.is_field(field), began.reaches(holder)

  claim began.reaches(young.words[field])

  prove every distance: Distance {
    if distance.steps >= 0
        and is_reached(holder, young, began.tenured.space, began.roots, distance.steps) {
      began.reaches(young.words[field])
    }
  } by {
    reached_is_reachable(began, young.words[field], Distance { steps: distance.steps + 1 })
  }
}

proof fn original_is_reachable(copying: Copying, side: Side, at: Int) {
  spec origin = copying.space(side).extents[at].origin

  require copying.is_valid(), copying.first_copy(side) <= at < copying.space(side).top

  claim copying.began.reaches(copying.young.base + origin)

  prove copying.began.young.is_header(origin)
  prove copying.began.young.words[origin] >= 0
  prove copying.young.words[origin] < 0
}

// A field that's yet to be updated is an old object's, or holds what a reachable object's did.
proof fn young_field_is_reachable(copying: Copying, side: Side, end: Int, field: Int) {
  require copying.is_valid(), copying.is_updated_to(side, end), field >= end
  require copying.space(side).is_field(field)
  claim copying.began.reaches(copying.space(side).words[field])

  prove copying.space(side).words[field] == copying.original(side, field)

  if field < copying.first_copy(side) {
    old_field_is_reachable(copying.began, field)
  } else {
    extent = copying.space(side).extents[field]
    source = extent.origin + field - extent.start
    original_is_reachable(copying, side, field)
    prove copying.began.young.is_header(extent.origin)
    prove copying.began.young.extents.get(source) == copying.began.young.extents[extent.origin]
    one_more_step(copying.began, source)
  }
}

proof fn survivor_was_reachable(
  earlier: ObjectHeap,
  scanned: ObjectHeap,
  later: ObjectHeap,
  now: Ref,
) {
  require is_collection(earlier, scanned, later),
    later.has(now),
    not (now.is_old() and earlier.has(now))
  claim any was: Ref {
    later.has_moved(was, now) and scanned.began.reaches(was.address)
  }

  copying = scanned.copying()
  side = if now.is_old() { Side.tenured } else { :spare }
  at = now.address - copying.space(side).base
  prove copying.space(side).is_header(at) and at >= copying.first_copy(side)
  original_is_reachable(copying, side, at)
  origin = copying.space(side).extents[at].origin
  prove copying.began.young.is_header(origin) and copying.young.words.get(origin) == -now.address
  prove later.has_moved(Ref { address: copying.young.base + origin }, now)
}

proof fn garbage_is_freed(earlier: ObjectHeap, scanned: ObjectHeap, later: ObjectHeap) {
  require is_collection(earlier, scanned, later)
  claim later.keeps_no_garbage(earlier, scanned.began.roots)

  prove every now: Ref {
    if later.has(now) and not (now.is_old() and earlier.has(now)) {
      any was: Ref {
        later.has_moved(was, now) and scanned.began.reaches(was.address)
      }
    }
  } by {
    survivor_was_reachable(earlier, scanned, later, now)
  }
}
