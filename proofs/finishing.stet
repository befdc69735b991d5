// Why a collection's claims follow, once it has updated every field.

part of nursery

// Every flagged card and every copy has been scanned, and the roots have been updated.
spec fn ObjectHeap.has_copied_all(self, roots: [Ref?]) -> Bool {
  @has_scanned_objects(@spare.top, @tenured.space.top)
    and @has_cleared_to(@began.tenured.space.top.ceil_div(64))
    and @copying().has_moved_roots(@began.roots, roots, roots.size)
}

// The parts of `is_sound` that the last step of a collection sees to.
spec fn ObjectHeap.is_at_rest(self) -> Bool {
  @young.is_clear_ahead()
    and @tenured.space.is_blank_from(@tenured.space.top)
    and @batch.fields().is_empty()
    and @promotion_age
      == ages.choose_promotion_age(@last_collection.kept_bytes_by_age, @target_bytes)
}

// These are the heap before a collection, once it has scanned every copy, and after it.
spec fn is_collection(earlier: ObjectHeap, scanned: ObjectHeap, later: ObjectHeap) -> Bool {
  identical(scanned.began.young, earlier.young)
    and identical(scanned.began.tenured, earlier.tenured)
    and scanned.began.promotion_age == earlier.promotion_age
    and scanned.has_scanned_objects(scanned.spare.top, scanned.tenured.space.top)
    and identical(later.young, scanned.spare)
    and identical(later.spare, scanned.young)
    and later.tenured.space.base == scanned.tenured.space.base
    and later.tenured.space.top == scanned.tenured.space.top
    and later.tenured.space.room == scanned.tenured.space.room
    and later.tenured.room() == earlier.tenured.room()
    and later.tenured.space.starts_with(scanned.tenured.space)
    and identical(later.tenured.flags, scanned.tenured.flags)
    and identical(later.tenured.listed, scanned.tenured.listed)
}

proof fn field_was_updated(scanned: ObjectHeap, side: Side, field: Int) {
  spec copying = scanned.copying()
  spec word = copying.space(side).words[field]

  require scanned.has_updated_to(side, copying.space(side).top), copying.space(side).is_field(field)

  claim copying.leads_to(copying.original(side, field), word)
  claim is_reference(word, copying.spare, copying.tenured)

  original_is_reference(copying, side, field)
  prove copying.is_updated_to(side, scanned.updated(side))
  prove copying.leads_to(copying.original(side, field), word)
}

proof fn fields_are_sound(earlier: ObjectHeap, scanned: ObjectHeap, later: ObjectHeap) {
  require is_collection(earlier, scanned, later)
  claim later.young.has_true_headers() and later.tenured.space.has_true_headers()
  claim has_no_dangling_field(later.young, later.young, later.tenured.space)
  claim has_no_dangling_field(later.tenured.space, later.young, later.tenured.space)
  claim flags_young_fields(later.tenured) and has_true_list(later.tenured)

  headers_stay_true(scanned.copying(), :spare)
  (kept, tenured) = (scanned.spare, scanned.tenured.space)
  prove every field in 0..kept.top {
    if kept.is_field(field) { is_reference(kept.words[field], kept, tenured) }
  } by {
    field_was_updated(scanned, :spare, field)
  }

  prove every field in 0..tenured.top {
    if tenured.is_field(field) { is_reference(tenured.words[field], kept, tenured) }
  } by {
    field_was_updated(scanned, :tenured, field)
  }
}

proof fn survivor_is_kept(
  earlier: ObjectHeap,
  scanned: ObjectHeap,
  later: ObjectHeap,
  was: Ref,
  now: Ref,
) {
  require is_collection(earlier, scanned, later), earlier.has(was), later.has_moved(was, now)
  claim later.has_kept(now, earlier, was) and later.has_aged(now, earlier, was)

  copying = scanned.copying()
  side = if now.is_old() { Side.tenured } else { :spare }
  to = copying.space(side)
  at = now.address - to.base
  shape = earlier.shape_of(was)
  prove was.is_old() or copying.is_copy_of(now.address, was.address - earlier.young.base)
  prove copying.has_true_copies(side) and to.is_header(at)
  prove to.words[at] == header_for(side, earlier.word(was, 0) else 0)
  prove later.word(now, 0) == to.words[at] and later.shape_of(now) == shape
  headers_stay_true(copying, side)
  space.shape_gives_extent(to, at, shape)
  prove every offset in 0..shape.words() { to.extents[at + offset] == to.extents[at] }
  prove every offset in 0..shape.words() {
    earlier.word(was, offset) == copying.original(side, at + offset)
      and later.word(now, offset) == to.words[at + offset]
  }

  prove every offset in 1 + shape.references..shape.words() {
    to.words[at + offset] == copying.original(side, at + offset)
  }

  prove every index in 0..shape.references {
    later.has_moved(earlier.field(was, index), later.field(now, index))
  } by {
    field_was_updated(scanned, side, at + 1 + index)
  }
}

proof fn survivors_are_kept(earlier: ObjectHeap, scanned: ObjectHeap, later: ObjectHeap) {
  require is_collection(earlier, scanned, later)
  claim later.keeps_survivors(earlier) and later.keeps_survivors_apart(earlier)

  prove every was: Ref {
    every now: Ref {
      if earlier.has(was) and later.has_moved(was, now) {
        later.has_kept(now, earlier, was) and later.has_aged(now, earlier, was)
      }
    }
  } by {
    survivor_is_kept(earlier, scanned, later, was, now)
  }
}

proof fn tally_is_true(scanned: ObjectHeap, age: Age) {
  require scanned.is_copying()
  claim scanned.last_collection.kept_bytes_by_age[age] == bytes_of_age(scanned.spare, age)

  (kept, began) = (scanned.spare, scanned.copying().began)
  prove every at in 0..kept.top {
    if kept.is_header(at) {
      header.age_of(kept.words[at]) == min(began.age_at(kept.extents[at].origin) + 1, 15)
    }
  }

  prove every extent in kept.extents {
    kept.is_header(extent.start) and kept.extents[extent.start] == extent
  }
}

proof fn stranded_bytes_are_true(earlier: ObjectHeap, scanned: ObjectHeap, later: ObjectHeap) {
  require is_collection(earlier, scanned, later)
  claim scanned.last_collection.stranded_bytes == later.due_bytes(earlier)
  claim has_copies_of(later.young, earlier.young)
}

proof fn flags_are_needed(earlier: ObjectHeap, scanned: ObjectHeap, later: ObjectHeap) {
  require is_collection(earlier, scanned, later)
  require scanned.has_cleared_to(earlier.tenured.space.top.ceil_div(64))
  claim flags_only_young_fields(later.tenured) and flags_only_used_cards(later.tenured)

  prove every card: Int {
    if scanned.tenured.flags.has(card) { has_young_field(later.tenured.space, card) }
  }

  prove every field in later.tenured.listed.fields() {
    has_young_field(later.tenured.space, field / 64)
  }
}

// All that the two collectors need to know of the young collection that they end with.
proof fn collection_is_right(
  earlier: ObjectHeap,
  scanned: ObjectHeap,
  later: ObjectHeap,
  from: [Ref?],
  to: [Ref?],
) {
  spec tally = scanned.last_collection.kept_bytes_by_age

  require earlier.is_sound(),
    earlier.has_all(from),
    from == scanned.began.roots,
    to.size == from.size
  require is_collection(earlier, scanned, later), scanned.has_copied_all(to)
  require later.is_at_rest(), later.last_collection.kept_bytes_by_age == tally

  claim has_collected(earlier, later, from, to) and later.keeps_no_garbage(earlier, from)
  claim later.is_sound() and later.knows_all_of(earlier) and later.has_all(to)
  claim flags_only_young_fields(later.tenured) and has_copies_of(later.young, earlier.young)
  claim scanned.last_collection.stranded_bytes == later.due_bytes(earlier)
  claim every age in 0..16 { tally[age] == bytes_of_age(later.young, age) }

  fields_are_sound(earlier, scanned, later)
  survivors_are_kept(earlier, scanned, later)
  garbage_is_freed(earlier, scanned, later)
  flags_are_needed(earlier, scanned, later)
  stranded_bytes_are_true(earlier, scanned, later)
  prove every age in 0..16 { tally[age] == bytes_of_age(later.young, age) } by {
    tally_is_true(scanned, age)
  }
}

// An object that `allocate` then adds to old memory takes away no card's reason for its flag.
proof fn allocation_keeps_flags_needed(was: OldSpace, now: OldSpace) {
  require flags_only_young_fields(was), now.space.starts_with(was.space)
  require identical(now.flags, was.flags), identical(now.listed, was.listed)
  claim flags_only_young_fields(now)
}
