// What holds of the objects and their copies, all through a collection of a sound heap.

part of nursery

// The heap as a collection began. `is_sound` says that it was sound, and that it had all the roots.
spec data Snapshot { is_sound: Bool, young: Space, tenured: OldSpace, promotion_age: Int }

// The three spaces, partway through a collection.
spec data Copying { began: Snapshot, young: Space, spare: Space, tenured: Space }

spec fn ObjectHeap.copying(self) -> Copying {
  Copying { began: @began, young: @young, spare: @spare, tenured: @tenured.space }
}

spec fn Snapshot.is_valid(self) -> Bool {
  opaque

  @young.has_true_headers()
    and @tenured.space.has_true_headers()
    and has_no_dangling_field(@young, @young, @tenured.space)
    and has_no_dangling_field(@tenured.space, @young, @tenured.space)
    and flags_young_fields(@tenured)
    and has_true_list(@tenured)
}

spec fn Copying.space(self, side: Side) -> Space {
  if side is :spare { @spare } else { @tenured }
}

spec fn Copying.first_copy(self, side: Side) -> Int {
  if side is :spare { 0 } else { @began.tenured.space.top }
}

// What a word held as the collection began, or what the word that it was copied from did.
spec fn Copying.original(self, side: Side, at: Int) -> Int {
  if at >= @first_copy(side) and @space(side).extents.get(at) is some(extent) {
    @began.young.words.get(extent.origin + at - extent.start) else 0
  } else {
    @began.tenured.space.words.get(at) else 0
  }
}

// Whether `address` is where the object that was at `original` now is. None stays none.
spec fn Copying.leads_to(self, original: Int, address: Int) -> Bool {
  if original < first_young {
    address == original
  } else {
    address > 0 and @young.words.get(original - @young.base) == -address
  }
}

spec fn Copying.is_valid(self) -> Bool {
  @began.is_valid()
    and @young.extents == @began.young.extents
    and @young.base == @began.young.base >= first_young
    and @spare.base == @young.base + @young.top
    and @spare.room == @young.room
    and @tenured.base == @began.tenured.space.base == first_old
    and @tenured.top >= @began.tenured.space.top
    and @keeps_old_objects()
    and @forwards_to_copies()
    and @has_true_copies(:spare)
    and @has_true_copies(:tenured)
}

// Only their reference fields change, and nothing is written but a block beyond the last copy.
spec fn Copying.keeps_old_objects(self) -> Bool {
  opaque

  was = @began.tenured.space
  (every at in 0..min(was.top, @tenured.top) {
    @tenured.extents[at] == was.extents[at]
      and (was.is_field(at) or @tenured.words[at] == was.words[at])
  }) and @tenured.is_blank_from(@tenured.top + if @tenured.top > was.top { copy_block } else { 0 })
}

// The nursery is unchanged, except that some headers now give the address of the object's copy.
spec fn Copying.forwards_to_copies(self) -> Bool {
  opaque

  every at in 0..min(@young.top, @began.young.top) {
    @young.words[at] == @began.young.words[at]
      or (@young.is_header(at) and @is_copy_of(-@young.words[at], at))
  }
}

spec fn Copying.is_copy_of(self, address: Int, origin: Int) -> Bool {
  if address >= first_young {
    @spare.has_object(address) and @spare.extents[address - @spare.base].origin == origin
  } else {
    address - @tenured.base >= @first_copy(:tenured)
      and @tenured.has_object(address)
      and @tenured.extents[address - @tenured.base].origin == origin
  }
}

// Each copy is the one that its original forwards to, and has the same shape and data.
spec fn Copying.has_true_copies(self, side: Side) -> Bool {
  opaque

  to = @space(side)
  every at in @first_copy(side)..to.top {
    extent = to.extents[at]
    @began.young.is_header(extent.origin)
      and @young.words.get(extent.origin) == -(to.base + extent.start)
      and @began.young.extents[extent.origin].data_start - extent.origin
        == extent.data_start - extent.start
      and @began.young.extents[extent.origin].end - extent.origin == extent.end - extent.start
      and (at != extent.start
        or to.words[at] == header_for(side, @began.young.words[extent.origin]))
      and (at < extent.data_start or to.words[at] == @original(side, at))
  }
}

spec fn header_for(side: Side, original: Int) -> Int {
  if side is :spare { header.aged(original) } else { original }
}

// More objects may have been copied, but no word of the earlier copies or the old objects differs.
spec fn Copying.only_adds_to(self, earlier: Copying) -> Bool {
  @spare.starts_with(earlier.spare)
    and @tenured.starts_with(earlier.tenured)
    and @has_original_fields(:spare, earlier.spare.top)
    and @has_original_fields(:tenured, earlier.tenured.top)
    and every at, word in earlier.young.words { word >= 0 or @young.words.get(at) == word }
}

spec fn Copying.has_original_fields(self, side: Side, start: Int) -> Bool {
  every field in start..@space(side).top {
    if @space(side).is_field(field) { @space(side).words[field] == @original(side, field) }
  }
}
