// What holds of the objects and their copies, all through a collection of a sound heap.

part of nursery

// The heap as a collection began.
spec data Snapshot { young: Space, tenured: OldSpace, roots: List<Ref?>, promotion_age: Int }

// The three spaces, partway through a collection. `tenured` is just the provided part of old
// memory.
spec data Copying { began: Snapshot, young: Space, spare: Space, tenured: Space }

spec fn ObjectHeap.copying(self) -> Copying {
  Copying { began: @began, young: @young, spare: @spare, tenured: @tenured.space }
}

spec fn Snapshot.is_valid(self) -> Bool {
  opaque

  @young.has_true_headers()
    and @tenured.space.has_true_headers()
    and has_no_dangling_field(@young, @young, @tenured.space)
    and has_no_dangling_field(@tenured.space, @young, @tenured.space)
    and flags_young_fields(@tenured)
    and has_true_list(@tenured)
    and flags_only_used_cards(@tenured)
}

spec fn Copying.space(self, side: Side) -> Space {
  if side is :spare { @spare } else { @tenured }
}

spec fn Copying.first_copy(self, side: Side) -> Int {
  if side is :spare { 0 } else { @began.tenured.space.top }
}

// What a word held as the collection began, or what the word that it was copied from did.
spec fn Copying.original(self, side: Side, at: Int) -> Int {
  if at >= @first_copy(side) and @space(side).extents.get(at) is some(extent) {
    @began.young.words.get(extent.origin + at - extent.start) else 0
  } else {
    @began.tenured.space.words.get(at) else 0
  }
}

// Whether `address` is where the object that was at `original` now is. None stays none.
spec fn Copying.leads_to(self, original: Int, address: Int) -> Bool {
  if original < first_young {
    address == original
  } else {
    address > 0 and @young.words.get(original - @young.base) == -address
  }
}

spec fn Copying.is_valid(self) -> Bool {
  @began.is_valid()
    and @young.extents == @began.young.extents
    and @young.base == @began.young.base >= first_young
    and @spare.base == @young.base + @young.top
    and @spare.room == @young.room
    and @tenured.base == @began.tenured.space.base
    and first_old <= @tenured.base <= last_old_base
    and @tenured.top >= @began.tenured.space.top
    and @keeps_old_objects()
    and @forwards_to_copies()
    and @has_true_copies(:spare)
    and @has_true_copies(:tenured)
    and @promotes_by_age()
    and @provides_for_due()
    and @began.reaches_all_forwarded(@young)
    and forwarded_words(@young) == @spare.top + @tenured.top - @first_copy(:tenured)
}

// Only their reference fields change, and nothing is written but a block beyond the last copy.
spec fn Copying.keeps_old_objects(self) -> Bool {
  opaque

  was = @began.tenured.space
  (every at in 0..min(was.top, @tenured.top) {
    @tenured.extents[at] == was.extents[at]
      and (was.is_field(at) or @tenured.words[at] == was.words[at])
  }) and @tenured.is_blank_from(@tenured.top + if @tenured.top > was.top { copy_block } else { 0 })
}

// The nursery is unchanged, except that some headers now give the address of the object's copy.
spec fn Copying.forwards_to_copies(self) -> Bool {
  opaque

  every at in 0..min(@young.top, @began.young.top) {
    @young.words[at] == @began.young.words[at]
      or (@young.is_header(at) and @is_copy_of(-@young.words[at], at))
  }
}

spec fn Copying.is_copy_of(self, address: Int, origin: Int) -> Bool {
  if address >= first_young {
    @spare.has_object(address) and @spare.extents[address - @spare.base].origin == origin
  } else {
    address - @tenured.base >= @first_copy(:tenured)
      and @tenured.has_object(address)
      and @tenured.extents[address - @tenured.base].origin == origin
  }
}

// Each copy is the one that its original forwards to, and has the same shape and data.
spec fn Copying.has_true_copies(self, side: Side) -> Bool {
  opaque

  to = @space(side)
  every at in @first_copy(side)..to.top {
    extent = to.extents[at]
    @began.young.is_header(extent.origin)
      and @young.words.get(extent.origin) == -(to.base + extent.start)
      and @began.young.extents[extent.origin].data_start - extent.origin
        == extent.data_start - extent.start
      and @began.young.extents[extent.origin].end - extent.origin == extent.end - extent.start
      and (at != extent.start
        or to.words[at] == header_for(side, @began.young.words[extent.origin]))
      and (at < extent.data_start or to.words[at] == @original(side, at))
  }
}

spec fn header_for(side: Side, original: Int) -> Int {
  if side is :spare { header.aged(original) } else { original }
}

spec fn Snapshot.age_at(self, origin: Int) -> Int {
  opaque

  header.age_of(@young.words.get(origin) else 0)
}

// Only a survivor that's due is promoted, and one that stays young wouldn't fit in what's left.
spec fn Copying.promotes_by_age(self) -> Bool {
  opaque

  (every at in @first_copy(:tenured)..@tenured.top {
    @began.age_at(@tenured.extents[at].origin) >= @began.promotion_age
  })
    and every extent in @spare.extents {
      @began.age_at(extent.origin) < @began.promotion_age
        or (@has_whole_room() and extent.end - extent.start > @tenured.free_words())
    }
}

// None of old memory is still only reserved.
spec fn Copying.has_whole_room(self) -> Bool { @tenured.room == @began.tenured.room() }

// So no survivor is stranded for want of room that could have been provided.
spec fn Copying.provides_for_due(self) -> Bool {
  opaque

  @has_whole_room() or @young.extents.count(extent => @is_waiting(extent)) <= @tenured.free_words()
}

// The object is due, and hasn't been copied.
spec fn Copying.is_waiting(self, extent: Extent) -> Bool {
  @began.age_at(extent.start) >= @began.promotion_age and not is_forwarded(@young, extent)
}

// The size of the young objects that have been copied.
spec fn forwarded_words(young: Space) -> Int {
  opaque

  claim 0 <= result <= young.top

  young.extents.count(extent => is_forwarded(young, extent))
}

spec fn is_forwarded(young: Space, extent: Extent) -> Bool {
  (young.words.get(extent.start) else 0) < 0
}

proof fn count_one_more_object(
  extents: [Extent],
  object: Extent,
  was: fn(Extent) -> Bool,
  now: fn(Extent) -> Bool,
) {
  require 0 <= object.start <= object.end <= extents.size
  require every at, extent in extents {
    if object.start <= at < object.end {
      now(extent) and not was(extent)
    } else {
      now(extent) == was(extent)
    }
  }

  claim extents.count(now) == extents.count(was) + object.end - object.start

  prove every end in 0..extents.size + 1 {
    extents[..end].count(now)
      == extents[..end].count(was) + min(end, object.end) - min(end, object.start)
  }
}

proof fn forwarding_counts_the_object(was: Space, now: Space, at: Int) {
  require was.is_header(at), now.extents == was.extents, was.words[at] >= 0, now.words[at] < 0
  require every other in 0..was.top { other == at or now.words[other] == was.words[other] }
  claim forwarded_words(now) == forwarded_words(was) + was.extents[at].end - at

  count_one_more_object(
    was.extents,
    was.extents[at],
    extent => is_forwarded(was, extent),
    extent => is_forwarded(now, extent),
  )
}

// The spare space never runs out: it's as large as the nursery, and no object is copied twice.
proof fn spare_has_room(copying: Copying, at: Int) {
  spec young = copying.young
  spec size = header.shape_of(young.words[at]).words()

  require copying.is_valid(), young.is_header(at), young.words[at] >= 0

  claim at + size <= young.top and size <= copying.spare.free_words()

  count_one_more_object(
    young.extents,
    young.extents[at],
    extent => is_forwarded(young, extent),
    extent => is_forwarded(young, extent) or extent.start == at,
  )
}

// The report has counted the bytes of each copy that stays young, by its new age.
spec fn Snapshot.is_tallied(self, kept: [Extent], by_age: Tally, stranded_bytes: Int) -> Bool {
  opaque

  stranded_bytes == 8 * kept.count(extent => @age_at(extent.origin) >= @promotion_age)
    and every age in 0..16 {
      by_age[age] == 8 * kept.count(extent => min(@age_at(extent.origin) + 1, 15) == age)
    }
}

spec fn ObjectHeap.is_copying(self) -> Bool {
  @copying().is_valid()
    and @promotion_age == @began.promotion_age
    and @tenured.has_true_tables()
    and @began.is_tallied(
      @spare.extents, @last_collection.kept_bytes_by_age, @last_collection.stranded_bytes,
    )
}

// More objects may have been copied, but no word of the earlier copies or the old objects differs.
spec fn Copying.only_adds_to(self, earlier: Copying) -> Bool {
  @spare.starts_with(earlier.spare)
    and @tenured.starts_with(earlier.tenured)
    and @has_original_fields(:spare, earlier.spare.top)
    and @has_original_fields(:tenured, earlier.tenured.top)
    and keeps_forwarding(@young, earlier.young)
}

spec fn keeps_forwarding(young: Space, earlier: Space) -> Bool {
  every at, word in earlier.words { word >= 0 or young.words.get(at) == word }
}

spec fn Copying.has_moved_roots(self, was: [Ref?], now: [Ref?], count: Int) -> Bool {
  every index in 0..min(count, min(was.size, now.size)) {
    (was[index] is none) == (now[index] is none)
      and @leads_to(was[index]?.address else null, now[index]?.address else null)
  }
}

proof fn headers_stay_true(copying: Copying, side: Side) {
  require copying.is_valid()
  claim copying.space(side).has_true_headers()
}

spec fn Copying.has_original_fields(self, side: Side, start: Int) -> Bool {
  every field in start..@space(side).top {
    if @space(side).is_field(field) { @space(side).words[field] == @original(side, field) }
  }
}

// Between these two states, the object at `at` was copied to one side, and nothing else happened.
spec fn Copying.has_copied(self, was: Copying, at: Int, shape: Shape, side: Side) -> Bool {
  to = @space(side)
  start = was.space(side).top
  identical(@began, was.began)
    and was.young.is_header(at)
    and was.young.words[at] >= 0
    and shape == header.shape_of(was.young.words[at])
    and @young.has_stored(was.young, at, -(to.base + start))
    and to.base == was.space(side).base
    and to.room == was.space(side).room
    and to.has_gained(was.space(side), shape, at)
    and to.words[start] == header_for(side, was.young.words[at])
    and (every word in start + 1..to.top {
      was.young.words.get(at + word - start) == to.words[word]
    })
    and (side is :tenured)
      == (header.age_of(was.young.words[at]) >= @began.promotion_age
        and was.tenured.has_room(shape.words()))
    and if side is :spare {
      identical(@tenured, was.tenured)
    } else {
      identical(@spare, was.spare) and to.is_blank_from(to.top + copy_block)
    }
}

proof fn copying_uses_provided_room(was: Copying, now: Copying, at: Int, shape: Shape, side: Side) {
  spec is_due = was.began.age_at(at) >= was.began.promotion_age

  require was.provides_for_due(), now.has_copied(was, at, shape, side)
  require was.young.extents[at].end == at + shape.words(), now.young.words[at] < 0
  require is_due == (header.age_of(was.young.words[at]) >= was.began.promotion_age)

  claim now.provides_for_due()
  claim if is_due and side is :spare { now.has_whole_room() }

  if is_due {
    count_one_more_object(
      was.young.extents,
      was.young.extents[at],
      extent => now.is_waiting(extent),
      extent => was.is_waiting(extent),
    )
  }
}

proof fn copying_an_object(was: Copying, now: Copying, at: Int, shape: Shape, side: Side) {
  require was.is_valid(),
    now.has_copied(was, at, shape, side),
    was.began.reaches(was.young.base + at)
  claim now.is_valid()
  claim now.only_adds_to(was)
  claim now.began.age_at(at) == header.age_of(was.young.words[at])

  prove was.young.words[at] == was.began.young.words[at]
  prove describes(was.young.words[at], was.young.extents[at])
  prove now.began.age_at(at) == header.age_of(was.young.words[at])

  forwarding_counts_the_object(was.young, now.young, at)
  prove now.keeps_old_objects()
  prove now.forwards_to_copies()
  prove now.has_true_copies(:spare)
  prove now.has_true_copies(:tenured)
  copying_uses_provided_room(was, now, at, shape, side)
  prove now.promotes_by_age()
  prove now.began.reaches_all_forwarded(now.young)
}

proof fn tallying_a_copy(
  began: Snapshot,
  kept: [Extent],
  was: Report,
  now: Report,
  at: Int,
  shape: Shape,
) {
  require began.is_tallied(kept, was.kept_bytes_by_age, was.stranded_bytes)
  require now.stranded_bytes
    == was.stranded_bytes + if began.age_at(at) >= began.promotion_age { shape.bytes() } else { 0 }
  require every age in 0..16 {
    now.kept_bytes_by_age[age]
      == was.kept_bytes_by_age[age]
        + if age == min(began.age_at(at) + 1, 15) { shape.bytes() } else { 0 }
  }

  claim began.is_tallied(with_object(kept, shape, at), now.kept_bytes_by_age, now.stranded_bytes)
}
