// Why a collection copies only the objects that can be reached.

part of nursery

spec fn Snapshot.reaches(self, address: Int) -> Bool {
  is_reachable(address, @young, @tenured.space, @roots)
}

// Each header that has been overwritten with a new address is that of a reachable object.
spec fn Snapshot.reaches_all_forwarded(self, young: Space) -> Bool {
  opaque

  every at in 0..min(young.top, @young.top) {
    young.words[at] == @young.words[at] or @reaches(@young.base + at)
  }
}

proof fn reached_is_reachable(began: Snapshot, address: Int, distance: Distance) {
  require distance.steps >= 0,
    is_reached(address, began.young, began.tenured.space, began.roots, distance.steps)
  claim began.reaches(address)
}

proof fn root_is_reachable(began: Snapshot, index: Int, address: Int) {
  require 0 <= index < began.roots.size, began.roots[index]?.address == address
  claim began.reaches(address)
}

proof fn one_more_step(began: Snapshot, field: Int) {
  spec young = began.young
  spec holder = young.base + young.extents[field].start

  require young.is_field(field), began.reaches(holder)

  claim began.reaches(young.words[field])

  prove every distance: Distance {
    if distance.steps >= 0
        and is_reached(holder, young, began.tenured.space, began.roots, distance.steps) {
      began.reaches(young.words[field])
    }
  } by {
    reached_is_reachable(began, young.words[field], Distance { steps: distance.steps + 1 })
  }
}

proof fn original_is_reachable(copying: Copying, side: Side, at: Int) {
  spec origin = copying.space(side).extents[at].origin

  require copying.is_valid(), copying.first_copy(side) <= at < copying.space(side).top

  claim copying.began.reaches(copying.young.base + origin)
}

// A field that's yet to be updated is an old object's, or holds what a reachable object's did.
proof fn young_field_is_reachable(copying: Copying, side: Side, end: Int, field: Int) {
  require copying.is_valid(), copying.is_updated_to(side, end), field >= end
  require copying.space(side).is_field(field)
  claim copying.began.reaches(copying.space(side).words[field])

  if field >= copying.first_copy(side) {
    extent = copying.space(side).extents[field]
    source = extent.origin + field - extent.start
    one_more_step(copying.began, source)
  }
}

proof fn survivor_was_reachable(
  earlier: ObjectHeap,
  scanned: ObjectHeap,
  later: ObjectHeap,
  now: Ref,
) {
  require is_collection(earlier, scanned, later),
    later.has(now),
    not (now.is_old() and earlier.has(now))
  claim any was: Ref {
    later.has_moved(was, now) and scanned.began.reaches(was.address)
  }

  copying = scanned.copying()
  side = if now.is_old() { Side.tenured } else { :spare }
  at = now.address - copying.space(side).base
  original_is_reachable(copying, side, at)
}

proof fn garbage_is_freed(earlier: ObjectHeap, scanned: ObjectHeap, later: ObjectHeap) {
  require is_collection(earlier, scanned, later)
  claim later.keeps_no_garbage(earlier, scanned.began.roots)

  prove every now: Ref {
    if later.has(now) and not (now.is_old() and earlier.has(now)) {
      any was: Ref {
        later.has_moved(was, now) and scanned.began.reaches(was.address)
      }
    }
  } by {
    survivor_was_reachable(earlier, scanned, later, now)
  }
}
