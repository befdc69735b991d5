// The young collection: Cheney's breadth-first copy, which needs no stack and asks for no memory.
//
// checks.stet explains `is_ready` and `was_sound`. To read the code without its proofs, run
// `stet doc collector.stet --code`.

part of nursery

// Cards, fields and survivors are all scattered, so each is fetched from memory this many ahead.
const cards_ahead = 4
const fields_ahead = 32
const objects_ahead = 16

// The copies are scanned in order, and fetched this many words ahead.
const words_ahead = 256

// Fields are found a batch at a time, and then updated, so that there are some ahead to fetch.
const most_batched = 2048
const least_batched_words = 64

// The two spaces whose fields a collection updates.
type Side = spare | tenured

// The flagged cards that a collection has scanned, and the old objects' bytes that lay on them.
data Scanning { cards: Size = 0, bytes: Size = 0 }

// Frees the young objects that no root or old object can reach, moves the rest, updates the roots,
// and chooses the next promotion age.
//
// It can't fail. The spare space is as large as the nursery, so a survivor that old memory has no
// room for just stays young.
pub fn ObjectHeap.collect(edit self, edit roots: [Ref?]) -> ignorable Report {
  spec is_ready = (old self).is_sound() and every root in old roots { (old self).knows(root) }

  claim if is_ready { @is_sound() and @knows_all_of(old self) and @has_all(roots) }

  // The harm: following fields from a root or an old object never finds anything lost or altered.
  claim if is_ready { @keeps_reachable(roots, old self, old roots) }

  // The roots and the old objects survive, as does all that a survivor points at, however little
  // room old memory has.
  claim if is_ready {
    every index, root in old roots { @has_moved(root, roots[index]) }
  }

  claim if is_ready {
    @keeps_survivors(old self) and @keeps_survivors_apart(old self)
  }

  // Nothing else survives, and no card stays flagged that the next collection could skip.
  claim if is_ready { @keeps_no_garbage(old self, old roots) }
  claim if is_ready { flags_only_young_fields(@tenured) }

  // Every Ref to a young object, whether it moved or died, is now stale. A root that was already
  // stale is refused.
  claim @young.base == old @young.base + old @young.top
  claim @tenured.space.base == old @tenured.space.base
  claim every root in old roots {
    if root is some(object) { (old self).spans(object) }
  }

  claim if is_ready {
    every age in 0..16 { result.kept_bytes_by_age[age] == bytes_of_age(@young, age) }
  }

  claim @promotion_age == ages.choose_promotion_age(result.kept_bytes_by_age, old @target_bytes)

  // The report says truly what became of the young bytes, and how much scanning was saved.
  claim result == @last_collection and result.kept_bytes == @usage().young_used_bytes
  claim not result.is_full and result.freed_old_bytes == 0
  claim result.promoted_bytes == @usage().old_used_bytes - (old self).usage().old_used_bytes
  claim result.freed_bytes + result.kept_bytes + result.promoted_bytes
    == (old self).usage().young_used_bytes
  claim result.scanned_bytes + result.skipped_bytes == (old self).usage().old_used_bytes
  claim if is_ready {
    card_count = (old @tenured.space.top).ceil_div(64)
    result.scanned_cards == flagged_cards(old @tenured, card_count)
      and result.scanned_bytes == flagged_bytes(old @tenured, card_count)
  }

  claim if is_ready { result.stranded_bytes == @due_bytes(old self) }
  claim if is_ready { has_copies_of(@young, old @young) }
  claim @totals.adds(result, old @totals)

  // It can't leave a sound heap half copied. The first two panics come before anything has changed,
  // the totals are added once all is done, and `found_corruption` needs `is_ready` to be false.
  claim never panics except [refuse_root, out_of_addresses, Totals.add, found_corruption]
  claim @was_sound == is_ready
  claim terminates

  @check_can_collect(roots)
  old_top = @tenured.space.top
  @begin_collection(roots, proof_only(is_ready))
  @copy_survivors(edit roots)
  spec scanned = self

  verify(@was_sound, @scanning.bytes <= old_top * word_bytes)
  @finish_collection(old_top, Report {
    scanned_cards: @scanning.cards,
    scanned_bytes: @scanning.bytes,
    skipped_bytes: old_top * word_bytes - @scanning.bytes,
  })

  proof if is_ready {
    collection_is_right(old self, scanned, self, old roots, roots)
    collection_keeps_reachable(old self, self, old roots, roots)
  }

  @last_collection
}

// Clears as much of old memory's reserved room as this collection could promote into.
//
// It's the one step of a young collection that can't claim `never allocates`, since the compiler
// counts any lengthening of a List, even within its capacity. A test shows that it asks for
// nothing.
fn ObjectHeap.begin_collection(edit self, roots: [Ref?], was_sound: ProofOnly<Bool>) {
  proved require if was_sound { @is_sound() and @has_all(roots) }
  claim if was_sound { @has_begun(roots) }

  @was_sound = was_sound
  @began = proof_only(
    Snapshot { young: @young, tenured: @tenured, roots: copy roots, promotion_age: @promotion_age }
  )

  // The last tally says how much is due for promotion, if all of it is still alive.
  @tenured.provide(@last_collection.kept_bytes_by_age[@promotion_age..].sum() / word_bytes)
  proof if was_sound {
    tally_counts_older_words(@last_collection.kept_bytes_by_age, @began, @promotion_age)
  }
}

// Copies each survivor to the spare space or to old memory, and updates all that points at it.
// It tallies those that stay young in `last_collection`, and counts the cards in `scanning`.
fn ObjectHeap.copy_survivors(edit self, edit roots: [Ref?]) {
  spec is_ready = (old self).has_begun(old roots)

  proved require if @was_sound { is_ready }
  proved require @young.base + @young.top <= 1 << 62
  claim roots.size == old roots.size
  claim @spare.base == @young.base + @young.top and @spare.is_clear_ahead()
  claim @last_collection.kept_bytes == 0
  claim if is_ready {
    @has_copied_all(roots) and @scanning.counts(@began, (old @tenured.space.top).ceil_div(64))
  }

  claim never panics except [found_corruption]
  claim never allocates

  // No young address is ever used twice, which is how a stale Ref is known.
  @spare.reset(@young.base + @young.top)
  @last_collection = Report {}
  @scanning = Scanning {}
  old_top = @tenured.space.top

  swap(edit @tenured.listed, edit @spare_list)
  @tenured.listed.clear()
  @progress = proof_only(Progress { spare: 0, tenured: 0 })
  @cleared_cards = proof_only(0)

  proof if is_ready { nothing_is_copied_yet(self) }
  @update_roots(edit roots)
  @scan_flagged_cards(old_top)
  @scan_copies(old_top)
}

// Makes the spare space the nursery, chooses the next promotion age, and records the collection.
// `old_part` is what the report should say of old memory, and the promoted objects start at
// `old_top`.
fn ObjectHeap.finish_collection(edit self, old_top: Size, old_part: Report) {
  proved require if @was_sound { 0 <= @tenured.space.top - old_top <= @young.top - @spare.top }
  proved require @spare.base >= first_young and @last_collection.kept_bytes == 0
  claim never panics except [Totals.add, found_corruption]
  claim never allocates

  promoted_words = @tenured.space.top - old_top
  verify(@was_sound, 0 <= promoted_words <= @young.top - @spare.top)
  if promoted_words > 0 { @tenured.space.clear_overrun() }

  @last_collection = Report {
    ..old_part,
    freed_bytes: (@young.top - @spare.top - promoted_words) * word_bytes,
    kept_bytes: @spare.top * word_bytes,
    kept_bytes_by_age: @last_collection.kept_bytes_by_age,
    promoted_bytes: promoted_words * word_bytes,
    stranded_bytes: @last_collection.stranded_bytes,
  }

  swap(edit @young, edit @spare)
  @promotion_age = ages.choose_promotion_age(@last_collection.kept_bytes_by_age, @target_bytes)
  @totals.add(@last_collection)
}

// Returns the new address of a young object, and copies it there on the first visit.
inline fn ObjectHeap.evacuate(edit self, address: Int) -> Int {
  spec is_ready =
    (old self).is_copying() and (old @young).has_object(address) and (old @began).reaches(address)

  proved require if @was_sound { is_ready }
  claim if is_ready {
    @is_copying()
      and @copying().only_adds_to((old self).copying())
      and @copying().leads_to(address, result)
  }

  at = @young.find(address) else found_corruption(@was_sound)
  first = @young.words[at]
  if first < 0 {
    verify(@was_sound, first > Int.min_value())
    return -first
  }

  shape = header.shape_of(first)
  size = shape.words()
  proof if is_ready { spare_has_room(@copying(), at) }
  verify(@was_sound, at + size <= @young.top)
  is_due = header.age_of(first) >= @promotion_age

  // Reserved room can be left out, since `begin_collection` provided for every survivor that's due,
  // or else provided all that there was.
  moved = if is_due and @tenured.has_provided(size) {
    @tenured.add_copy(@young, at, shape)
  } else {
    verify(@was_sound, @spare.has_room(size))
    if is_due { @last_collection.stranded_bytes += size * word_bytes }
    aged = header.aged(first)
    @last_collection.kept_bytes_by_age[header.age_of(aged)] += size * word_bytes
    @spare.add_copy(@young, at, shape, aged)
  }

  @young.words[at] = -moved
  proof if is_ready {
    copying_an_object(
      (old self).copying(),
      @copying(),
      at,
      shape,
      if moved < first_young { :tenured } else { :spare },
    )
    if moved >= first_young {
      tallying_a_copy(@began, old @spare.extents, old @last_collection, @last_collection, at, shape)
    }
  }

  moved
}

simd fn ObjectHeap.update_roots(edit self, edit roots: [Ref?]) {
  spec is_ready = (old self).is_scanning()
    and old roots == old @began.roots
    and every root in old roots {
      if root is some(object) { (old self).has(object) }
    }

  proved require if @was_sound { is_ready }
  claim never panics except [found_corruption]
  claim never allocates
  claim roots.size == old roots.size
  claim if is_ready {
    @is_scanning() and @copying().has_moved_roots(old roots, roots, roots.size)
  }

  for index in 0..roots.size {
    invariant every later in index..roots.size { roots[later] == (old roots)[later] }
    invariant if is_ready {
      @is_scanning() and @copying().has_moved_roots(old roots, roots, index)
    }

    if roots.get(index + objects_ahead) is some(some(later)) and not later.is_old() {
      @young.prefetch(later.address)
    }

    if edit roots[index] is some(object) and not object.is_old() {
      spec was = @copying()
      proof if is_ready { root_is_reachable(@began, index, object.address) }
      object.address = @evacuate(object.address)
      proof if is_ready {
        adding_copies(was, @copying(), :spare, @progress.spare)
        adding_copies(was, @copying(), :tenured, @progress.tenured)
      }
    }
  }
}

// Scans the flagged cards, in rising order. What's above `old_top` was promoted in this collection,
// and is left for `scan_copies`, since no field may be evacuated twice.
simd fn ObjectHeap.scan_flagged_cards(edit self, old_top: Size) {
  spec is_ready = (old self).has_scanned_cards(0)
    and (old @scanning).counts(old @began, 0)
    and old_top == old @began.tenured.space.top

  proved require if @was_sound { is_ready }
  proved require old_top <= @tenured.provided_words()
  claim never panics except [found_corruption]
  claim never allocates
  claim if is_ready {
    @has_scanned_objects(0, old_top) and keeps_forwarding(@young, old @young)
  }

  claim if is_ready {
    @scanning.counts(@began, old_top.ceil_div(64)) and @has_cleared_to(old_top.ceil_div(64))
  }

  card_count = old_top.ceil_div(card_words)
  var next = 0, prefetched = 0, position = 0
  for _ in 0..cards_ahead {
    prefetched = @tenured.prefetch_flagged(prefetched, card_count)
  }

  while @tenured.flags.next_flagged(next, card_count) is some(card) {
    invariant 0 <= next <= card_count
    invariant if is_ready {
      @has_scanned_cards(next) and keeps_forwarding(@young, old @young)
    }

    invariant if is_ready {
      splits_list(@spare_list, position, next) and @scanning.counts(@began, next)
    }

    prefetched = @tenured.prefetch_flagged(prefetched, card_count)
    position = @scan_listed_fields(position, proof_only(next), card, old_top)
    @scan_card(card, old_top)
    next = card + 1
  }

  _ = @scan_listed_fields(position, proof_only(next), card_count, old_top)
  @update_batch(:tenured)
  proof if is_ready { old_top_is_a_boundary(@copying()) }
}

// Scans the fields that the last collection listed, from `position` up to the start of `end_card`.
// Returns the position of the first that lies beyond that card, since `scan_card` finds its own.
fn ObjectHeap.scan_listed_fields(
  edit self,
  position: Size,
  start_card: ProofOnly<Int>,
  end_card: Size,
  old_top: Size,
) -> Size {
  spec began = old @began
  spec is_ready = (old self).has_scanned_cards(start_card)
    and (old @scanning).counts(began, start_card)
    and old_top == began.tenured.space.top
    and 0 <= start_card <= end_card
    and splits_list(old @spare_list, position, start_card)
    and every card in start_card..end_card { not began.tenured.flags.has(card) }

  proved require if @was_sound { is_ready }
  proved require old_top <= @tenured.provided_words() and end_card <= old_top.ceil_div(64)
  claim if is_ready {
    @has_scanned_cards(end_card) and keeps_forwarding(@young, old @young)
  }

  claim if is_ready {
    splits_list(@spare_list, result, end_card + 1) and @scanning.counts(began, end_card)
  }

  proof if is_ready { list_is_in_order(began) }
  spec var scanned = began.words_before(start_card)
  var next = position, counted_card = -1, cards = 0
  while @spare_list.fields().get(next) is some(field) and field / card_words <= end_card {
    invariant if is_ready {
      @has_scanned_to(:tenured, scanned) and @follows(old self, :tenured)
    }

    invariant if is_ready {
      began.words_before(start_card) <= scanned <= began.words_before(end_card)
    }

    invariant if is_ready { has_read_list(@spare_list, next, scanned, end_card) }
    invariant if is_ready {
      if counted_card == -1 {
        scanned == began.words_before(start_card)
      } else {
        start_card <= counted_card and counted_card * 64 < scanned <= counted_card * 64 + 64
      }
    }

    invariant if is_ready {
      is_card_count(
        began.tenured,
        start_card,
        max(counted_card + 1, start_card),
        cards,
        counted_card,
      )
    }

    next += 1
    card = field / card_words
    if card == end_card { continue }

    proof if is_ready and card != counted_card {
      clean_cards_add_nothing(began.tenured, max(counted_card + 1, start_card), card)
    }

    cards += Int(card != counted_card)
    counted_card = card
    proof if is_ready {
      skipping_clean_words(@copying(), @progress.tenured, scanned, field)
      listed_field_is_young(@copying(), @progress.tenured, next - 1)
    }

    @add_to_batch(:tenured, field)
    spec scanned = field + 1
  }

  proof if is_ready {
    skipping_clean_words(@copying(), @progress.tenured, scanned, began.words_before(end_card))
    clean_cards_add_nothing(began.tenured, max(counted_card + 1, start_card), end_card)
  }

  @scanning.add(cards, counted_card, old_top, @was_sound)
  next
}

inline fn ObjectHeap.scan_card(edit self, card: Size, old_top: Size) {
  spec holder = old @tenured.space
  spec is_ready = (old self).has_scanned_cards(card)
    and (old @scanning).counts(old @began, card)
    and (old @tenured.flags).has(card)
    and card * 64 < old_top == old @began.tenured.space.top

  proved require if @was_sound { is_ready }
  proved require card * 64 < old_top <= @tenured.provided_words()
  claim if is_ready {
    @has_scanned_cards(card + 1)
      and @scanning.counts(@began, card + 1)
      and keeps_forwarding(@young, old @young)
  }

  start = card * card_words
  end = min(start + card_words, old_top)
  @tenured.flags.clear(card)
  @cleared_cards = proof_only(card + 1)
  spec cleared = self
  proof if is_ready {
    headers_stay_true(@copying(), :tenured)
    old_top_is_a_boundary(@copying())
    card_start_is_true(@tenured, card, old_top)
    prove @has_scanned_to(:tenured, start)
  }

  // The first and last objects may reach beyond the card, and only their part of it is scanned.
  boundaries = @tenured.starts.of_card(card)
  @batch_young_fields(:tenured, start, start + boundaries.references)
  var at = start + boundaries.next_object
  while at < end {
    invariant if is_ready {
      @has_scanned_to(:tenured, min(at, end)) and @follows(cleared, :tenured)
    }

    invariant if is_ready { at >= end or holder.is_header(at) }

    shape = @tenured.space.shape_at(at)
    proof if is_ready { space.shape_gives_extent(holder, at, shape) }
    @batch_young_fields(:tenured, at + 1, min(at + 1 + shape.references, end))
    at += shape.words()
  }

  @scanning.add(1, card, old_top, @was_sound)
}

// A card counts in full, however little of it had to be read. Only the last can pass `old_top`.
fn Scanning.add(edit self, cards: Size, last_card: Int, old_top: Size, was_sound: ProofOnly<Bool>) {
  spec added_bytes = 8 * (cards * 64 - max((last_card + 1) * 64 - old_top, 0))

  proved require cards <= Size.max_items()
    and -1 <= last_card <= Size.max_items()
    and old_top <= Size.max_items()
  proved require if was_sound {
    @cards + cards <= old_top and 0 <= @bytes + added_bytes <= 8 * old_top
  }

  unused_words = max((last_card + 1) * card_words - old_top, 0)
  all_cards = @cards + cards
  all_bytes = @bytes + (cards * card_words - unused_words) * word_bytes
  verify(was_sound, all_cards <= old_top and 0 <= all_bytes <= old_top * word_bytes)
  @cards = all_cards
  @bytes = all_bytes
}

// Evacuates what the copies point at, until that makes no more copies. The promoted ones start at
// `old_top`.
simd fn ObjectHeap.scan_copies(edit self, old_top: Size) {
  spec is_ready = (old self).has_scanned_objects(0, old_top)

  proved require if @was_sound { is_ready }
  claim never panics except [found_corruption]
  claim never allocates
  claim if is_ready {
    @has_scanned_objects(@spare.top, @tenured.space.top) and keeps_forwarding(@young, old @young)
  }

  var kept: Size = 0, promoted: Size = old_top
  while kept < @spare.top or promoted < @tenured.space.top {
    decreases 2 * Size.largest() - kept - promoted
    invariant if is_ready {
      @has_scanned_objects(kept, promoted) and keeps_forwarding(@young, old @young)
    }

    spec (first_kept, first_promoted) = (kept, promoted)
    while kept < @spare.top {
      invariant kept > first_kept
        or (kept == first_kept and (kept < @spare.top or promoted < @tenured.space.top))
      invariant if is_ready {
        @has_scanned_objects(kept, promoted) and keeps_forwarding(@young, old @young)
      }

      spec was = @copying()
      kept = @scan_latest_copies(:spare, kept)
      proof if is_ready { tops_stay_boundaries(was, @copying(), @progress) }
    }

    while promoted < @tenured.space.top {
      invariant if is_ready {
        @has_scanned_objects(kept, promoted) and keeps_forwarding(@young, old @young)
      }

      spec was = @copying()
      promoted = @scan_latest_copies(:tenured, promoted)
      proof if is_ready { tops_stay_boundaries(was, @copying(), @progress) }
    }
  }
}

// Scans the objects from `start` to the top of a space, and returns where that was.
inline fn ObjectHeap.scan_latest_copies(edit self, side: Side, start: Size) -> Size {
  spec holder = (old self).space(side)
  spec is_ready = (old self).has_updated_to(side, start) and holder.is_boundary(start)

  proved require if @was_sound { is_ready }
  claim result == holder.top
  claim if is_ready { @has_updated_to(side, result) and @follows(old self, side) }

  proof if is_ready { headers_stay_true(@copying(), side) }
  end = @space(side).top
  var at = start

  // A linked list comes here with one object at a time, which a batch would only delay.
  if end - start < least_batched_words {
    while at < end {
      invariant if is_ready {
        @has_updated_to(side, at) and holder.is_boundary(at) and @follows(old self, side)
      }

      shape = @space(side).shape_at(at)
      proof if is_ready { space.shape_gives_extent(holder, at, shape) }
      verify(@was_sound, at + shape.words() <= end)
      for field in at + 1..at + 1 + shape.references {
        invariant if is_ready { @has_updated_to(side, field) and @follows(old self, side) }

        if @space(side).words[field] >= first_young { @update_field(side, field) }
      }

      at += shape.words()
    }

    return end
  }

  while at < end {
    invariant if is_ready {
      @has_scanned_to(side, at) and holder.is_boundary(at) and @follows(old self, side)
    }

    @space(side).words.prefetch(at + words_ahead)
    shape = @space(side).shape_at(at)
    proof if is_ready { space.shape_gives_extent(holder, at, shape) }
    @batch_young_fields(side, at + 1, at + 1 + shape.references)
    at += shape.words()
  }

  @update_batch(side)
  end
}

// Adds to the batch those of some reference fields that point at young objects.
inline fn ObjectHeap.batch_young_fields(edit self, side: Side, start: Size, end: Size) {
  spec holder = (old self).space(side)
  spec is_ready = (old self).has_scanned_to(side, start) and holder.has_only_fields(start, end)

  proved require if @was_sound { is_ready }
  proved require start <= end
  claim if is_ready { @has_scanned_to(side, end) and @follows(old self, side) }

  verify(@was_sound, end <= @space(side).room)
  var block = start
  loop {
    invariant start <= block <= end
    invariant if is_ready { @has_scanned_to(side, block) and @follows(old self, side) }

    var found = @space(side).words_at_least(first_young, block, end)
    spec var next: Int = block
    while found != 0 {
      invariant if is_ready { @has_scanned_to(side, next) and @follows(old self, side) }
      invariant if is_ready {
        is_mask_of(found, holder, block, next, min(block + search_block, end))
      }

      proof if is_ready {
        taking_the_first_bit(found, holder, block, next, min(block + search_block, end))
      }

      @add_to_batch(side, block + masks.first_set_bit(found))
      spec next = block + masks.first_set_bit(found) + 1
      found = masks.clear_first_set_bit(found)
    }

    proof if is_ready {
      taking_the_first_bit(found, holder, block, next, min(block + search_block, end))
    }

    block += search_block
    if block >= end { break }
  }
}

inline fn ObjectHeap.add_to_batch(edit self, side: Side, field: Size) {
  spec is_ready =
    (old self).has_scanned_to(side, field) and is_young_field((old self).space(side), field)

  proved require if @was_sound { is_ready }
  claim if is_ready {
    @has_scanned_to(side, field + 1) and @follows(old self, side)
  }

  if @batch.is_full() { @update_batch(side) }
  @batch.push(field)
}

// Each side gets a copy of the loop, so that it isn't chosen again for each field.
simd fn ObjectHeap.update_batch(edit self, side: Side) {
  spec end = (old self).batched(side)
  spec is_ready = (old self).has_scanned_to(side, end)

  proved require if @was_sound { is_ready }
  claim @batch.fields().is_empty()
  claim if is_ready {
    @has_scanned_to(side, end) and @updated(side) == end and @follows(old self, side)
  }

  match side {
    :spare => @update_batched_fields(:spare)
    :tenured => @update_batched_fields(:tenured)
  }

  @batch.clear()
}

inline fn ObjectHeap.update_batched_fields(edit self, side: Side) {
  spec end = (old self).batched(side)
  spec is_ready = (old self).has_scanned_to(side, end)

  proved require if @was_sound { is_ready }
  claim if is_ready {
    @is_scanning() and @updated(side) == end and @follows(old self, side)
  }

  for index in 0..@batch.fields().size {
    invariant if is_ready { @is_scanning() and @follows(old self, side) }
    invariant if is_ready {
      @updated(side)
        == if index > 0 { @batch.fields()[index - 1] + 1 } else { (old self).updated(side) }
    }

    proof if is_ready {
      batch_skips_no_field(@batch, (old self).space(side), (old self).updated(side), end, index)
    }

    if @batch.fields().get(index + fields_ahead) is some(later) {
      @space(side).words.prefetch(later)
    }

    if @batch.fields().get(index + objects_ahead) is some(later) {
      if @space(side).words.get(later) is some(address) { @young.prefetch(address) }
    }

    @update_field(side, @batch.fields()[index])
  }
}

// Evacuates the young object that a field points at. If the field is old and the object stays
// young, the field's card stays flagged.
inline fn ObjectHeap.update_field(edit self, side: Side, field: Size) {
  spec holder = (old self).space(side)
  spec is_ready = (old self).is_scanning()
    and has_no_young_field(holder, (old self).updated(side), field)
    and is_young_field(holder, field)

  proved require if @was_sound { is_ready }
  claim if is_ready {
    @is_scanning() and @follows(old self, side) and @updated(side) == field + 1
  }

  proof if is_ready {
    young_field_has_object(@copying(), side, @updated(side), field)
    young_field_is_reachable(@copying(), side, @updated(side), field)
  }

  verify(@was_sound, field < @space(side).room)
  moved = @evacuate(@space(side).words[field])
  spec copied = @copying()
  @space(side).words[field] = moved
  proof if is_ready {
    adding_copies((old self).copying(), copied, :spare, @progress.spare)
    adding_copies((old self).copying(), copied, :tenured, @progress.tenured)
    storing_into_a_field(copied, @copying(), side, field, moved)
    updating_the_next_field(copied, @copying(), @progress, side, field, moved)

    // The search is far longer without this.
    later_words_keep_flags(@began, old @tenured, @tenured, @cleared_cards, @progress.tenured)
  }

  if side is :tenured {
    flag_if_young(edit @tenured, field, moved, @was_sound, @began, @cleared_cards, @progress)
  }

  @progress = proof_only(@progress.past(side, field))

  // These shorten the search too.
  prove if is_ready { @is_copying() }
  prove if is_ready { @copying().is_updated_to(:spare, @progress.spare) }
  prove if is_ready { @copying().is_updated_to(:tenured, @progress.tenured) }
}

// Inside `update_field`, the proof of these claims can reach the limit of the prover's search.
inline fn flag_if_young(
  edit tenured: OldSpace,
  field: Size,
  moved: Int,
  was_sound: ProofOnly<Bool>,
  began: ProofOnly<Snapshot>,
  cleared_cards: ProofOnly<Int>,
  progress: ProofOnly<Progress>,
) {
  spec updated = progress.tenured
  spec is_ready = flags_updated_fields(old tenured, updated)
    and began.explains_bits(old tenured, cleared_cards, updated)
    and 0 <= updated
    and has_no_young_field(old tenured.space, updated, field)
    and (old tenured.space).is_field(field)
    and (old tenured.space.words)[field] == moved

  proved require field / 64 < tenured.flags.card_count()
  proved require if was_sound { is_ready }
  claim if is_ready {
    flags_updated_fields(tenured, field + 1)
      and began.explains_bits(tenured, cleared_cards, field + 1)
  }

  claim every card: Size {
    card * 64 <= field or tenured.flags.has(card) == (old tenured.flags).has(card)
  }

  if moved >= first_young { tenured.keep_flagged(field) }
}

inline fn ObjectHeap.space(self, side: Side) -> edit Space {
  if side is :spare { @spare } else { @tenured.space }
}
