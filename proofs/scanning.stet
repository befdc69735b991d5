// How far a collection of a sound heap has got with the reference fields.
//
// Each side's fields are updated in rising order. So one offset divides those that are done from
// those that are as they began, and the batch holds the next ones that point at young objects.

part of nursery

// For each side, the offset just after the last field that was updated.
spec data Progress { spare: Int, tenured: Int }

spec fn ObjectHeap.updated(self, side: Side) -> Int {
  if side is :spare { @progress.spare } else { @progress.tenured }
}

spec fn Progress.past(self, side: Side, field: Int) -> Progress {
  if side is :spare {
    Progress { ..self, spare: field + 1 }
  } else {
    Progress { ..self, tenured: field + 1 }
  }
}

spec fn is_young_field(holder: Space, at: Int) -> Bool {
  holder.is_field(at) and holder.words[at] >= first_young
}

spec fn has_no_young_field(holder: Space, start: Int, end: Int) -> Bool {
  start <= end <= holder.top and every at in start..end { not is_young_field(holder, at) }
}

spec fn Copying.is_updated_to(self, side: Side, end: Int) -> Bool {
  opaque

  every field in 0..@space(side).top {
    if @space(side).is_field(field) {
      word = @space(side).words[field]
      if field < end {
        @leads_to(@original(side, field), word)
      } else {
        word == @original(side, field)
      }
    }
  }
}

// The updated fields that still point at young objects are flagged, and no others are listed.
spec fn flags_updated_fields(tenured: OldSpace, end: Int) -> Bool {
  opaque

  tenured.listed.is_rising()
    and (every field in tenured.listed.fields() {
      field < end and is_young_field(tenured.space, field)
    })
    and every field in 0..end {
      if is_young_field(tenured.space, field) { tenured.is_flagged(field) }
    }
}

spec fn ObjectHeap.is_scanning(self) -> Bool {
  @is_copying()
    and 0 <= @progress.spare <= @spare.top
    and 0 <= @progress.tenured <= @tenured.space.top
    and @copying().is_updated_to(:spare, @progress.spare)
    and @copying().is_updated_to(:tenured, @progress.tenured)
    and flags_updated_fields(@tenured, @progress.tenured)
    and @began.explains_bits(@tenured, @cleared_cards, @progress.tenured)
}

// The heap is as its snapshot has it, except that old memory has provided for all that's due.
spec fn ObjectHeap.is_as_it_began(self) -> Bool {
  @began.is_valid()
    and identical(@began.young, @young)
    and identical(@began.tenured.flags, @tenured.flags)
    and @promotion_age == @began.promotion_age
    and @tenured.space.starts_with(@began.tenured.space)
    and @tenured.space.top == @began.tenured.space.top
    and @tenured.space.base == @began.tenured.space.base
    and @tenured.space.is_blank_from(@tenured.space.top)
    and (@copying().has_whole_room()
      or @began.words_from_age(@promotion_age) <= @tenured.space.free_words())
}

spec fn ObjectHeap.has_begun(self, roots: [Ref?]) -> Bool {
  @is_as_it_began()
    and identical(@began.tenured.listed, @tenured.listed)
    and @batch.fields().is_empty()
    and roots == @began.roots
    and @has_all(roots)
}

proof fn nothing_is_copied_yet(heap: ObjectHeap) {
  require heap.is_as_it_began()
  require heap.spare.top == 0, heap.spare.base == heap.young.base + heap.young.top
  require heap.last_collection == Report {}, heap.tenured.listed.fields().is_empty()
  require heap.progress.spare == 0, heap.progress.tenured == 0, heap.cleared_cards == 0

  claim heap.is_scanning()

  prove every extent in heap.young.extents { not is_forwarded(heap.young, extent) }
}

// Some of one side's fields have been updated since, and all that lies beyond them is as it was.
spec fn ObjectHeap.follows(self, earlier: ObjectHeap, side: Side) -> Bool {
  @updated(side) >= earlier.updated(side)
    and (if side is :spare {
      @progress.tenured == earlier.progress.tenured
    } else {
      @progress.spare == earlier.progress.spare
    })
    and keeps_forwarding(@young, earlier.young)
    and is_same_from(@spare, earlier.spare, @progress.spare)
    and is_same_from(@tenured.space, earlier.tenured.space, @progress.tenured)
    and every card: Size {
      card * 64 < @progress.tenured or @tenured.flags.has(card) == earlier.tenured.flags.has(card)
    }
}

spec fn is_same_from(now: Space, earlier: Space, start: Int) -> Bool {
  now.top >= earlier.top
    and (every at in 0..earlier.top { now.extents[at] == earlier.extents[at] })
    and every at in 0..earlier.top { at < start or now.words[at] == earlier.words[at] }
}

proof fn tops_stay_boundaries(was: Copying, now: Copying, progress: Progress) {
  require is_same_from(now.spare, was.spare, progress.spare)
  require is_same_from(now.tenured, was.tenured, progress.tenured)
  claim now.spare.is_boundary(was.spare.top) and now.tenured.is_boundary(was.tenured.top)
}

// A field that's yet to be updated points at an object that the nursery had as the collection
// began.
proof fn young_field_has_object(copying: Copying, side: Side, end: Int, field: Int) {
  require copying.is_valid(), copying.is_updated_to(side, end), field >= end
  require is_young_field(copying.space(side), field)
  claim copying.young.has_object(copying.space(side).words[field])
}

proof fn original_is_reference(copying: Copying, side: Side, field: Int) {
  require copying.is_valid(), copying.space(side).is_field(field)
  claim is_reference(
    copying.original(side, field),
    copying.began.young,
    copying.began.tenured.space,
  )
}

proof fn adding_copies(was: Copying, now: Copying, side: Side, end: Int) {
  require identical(now.began, was.began), now.young.base == was.young.base, now.only_adds_to(was)
  require was.is_updated_to(side, end), end <= was.space(side).top
  claim now.is_updated_to(side, end)
}

// Between these two states, one field was stored into, and nothing else happened.
spec fn Copying.has_stored(self, was: Copying, side: Side, field: Int, address: Int) -> Bool {
  identical(@began, was.began)
    and identical(@young, was.young)
    and was.space(side).is_field(field)
    and @space(side).has_stored(was.space(side), field, address)
    and if side is :spare { identical(@tenured, was.tenured) } else { identical(@spare, was.spare) }
}

proof fn storing_into_a_field(was: Copying, now: Copying, side: Side, field: Int, address: Int) {
  require was.is_valid(), now.has_stored(was, side, field, address)
  claim now.is_valid()

  prove now.keeps_old_objects()
}

proof fn updating_the_next_field(
  was: Copying,
  now: Copying,
  progress: Progress,
  side: Side,
  field: Int,
  address: Int,
) {
  require now.has_stored(was, side, field, address),
    was.leads_to(was.space(side).words[field], address)
  require was.is_updated_to(:spare, progress.spare), was.is_updated_to(:tenured, progress.tenured)
  require has_no_young_field(
    was.space(side),
    if side is :spare { progress.spare } else { progress.tenured },
    field,
  )
  claim now.is_updated_to(:spare, progress.past(side, field).spare)
  claim now.is_updated_to(:tenured, progress.past(side, field).tenured)
}

// The offset just after the last field that was updated or batched.
spec fn ObjectHeap.batched(self, side: Side) -> Int {
  if @batch.fields().last() is some(field) { field + 1 } else { @updated(side) }
}

// The batch has each field in `start..end` that points at a young object, in order, and no other
// word.
spec fn is_batch_of(batch: FieldList, holder: Space, start: Int, end: Int) -> Bool {
  opaque

  batch.is_rising()
    and (every field in batch.fields() { start <= field < end and is_young_field(holder, field) })
    and every field in start..end {
      if is_young_field(holder, field) { batch.has(field) }
    }
}

// Each of a side's fields before `end` is up to date or in the batch, and no later one has been
// touched.
spec fn ObjectHeap.has_scanned_to(self, side: Side, end: Int) -> Bool {
  @is_scanning()
    and @updated(side) <= @batched(side)
    and is_batch_of(@batch, @space(side), @updated(side), @batched(side))
    and has_no_young_field(@space(side), @batched(side), end)
}

spec fn ObjectHeap.has_updated_to(self, side: Side, end: Int) -> Bool {
  @is_scanning()
    and @batch.fields().is_empty()
    and has_no_young_field(@space(side), @updated(side), end)
}

// The fields of all the objects before these two offsets are up to date.
spec fn ObjectHeap.has_scanned_objects(self, kept: Int, promoted: Int) -> Bool {
  @has_updated_to(:spare, kept)
    and @spare.is_boundary(kept)
    and @has_updated_to(:tenured, promoted)
    and @tenured.space.is_boundary(promoted)
}

proof fn batch_skips_no_field(batch: FieldList, holder: Space, start: Int, end: Int, index: Int) {
  require is_batch_of(batch, holder, start, end), 0 <= index < batch.fields().size
  claim is_young_field(holder, batch.fields()[index])
  claim has_no_young_field(
    holder,
    if index > 0 { batch.fields()[index - 1] + 1 } else { start },
    batch.fields()[index],
  )
}

// The mask has a bit for each word in `start..end` that's a young address. Bit 0 stands for
// `block`.
spec fn is_mask_of(mask: u64, holder: Space, block: Int, start: Int, end: Int) -> Bool {
  opaque

  every k in 0..64 {
    has_bit(mask, k)
      == (start <= block + k < end and (holder.words.get(block + k) else 0) >= first_young)
  }
}

proof fn taking_the_first_bit(mask: u64, holder: Space, block: Int, start: Int, end: Int) {
  spec first = block + masks.first_set_bit(mask)

  require is_mask_of(mask, holder, block, start, end),
    0 <= block <= start <= end <= min(block + 64, holder.top)

  claim has_no_young_field(holder, start, if mask == 0 { end } else { first })
  claim if mask != 0 {
    first < end
      and holder.words[first] >= first_young
      and is_mask_of(masks.clear_first_set_bit(mask), holder, block, first + 1, end)
  }
}

// The flags of the fields before `end` don't depend on the words from there on.
proof fn later_words_keep_flags(
  began: Snapshot,
  was: OldSpace,
  now: OldSpace,
  cleared: Int,
  end: Int,
) {
  require flags_updated_fields(was, end), began.explains_bits(was, cleared, end)
  require identical(now.flags, was.flags), identical(now.listed, was.listed)
  require 0 <= end <= was.space.top <= now.space.top
  require every at in 0..end {
    now.space.words[at] == was.space.words[at] and now.space.extents[at] == was.space.extents[at]
  }

  claim flags_updated_fields(now, end) and began.explains_bits(now, cleared, end)
}
