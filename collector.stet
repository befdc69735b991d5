// The young collection: Cheney's breadth-first copy, which needs no stack and no other memory.

part of nursery

// Cards, fields and survivors are all scattered, so each is fetched from memory this many ahead.
const cards_ahead = 4
const fields_ahead = 32
const objects_ahead = 16

// Fields are found a batch at a time, and then updated, so that there are some ahead to fetch.
const most_batched = 2048

// What one collection did. Each young object's bytes were either freed, kept or promoted.
pub data Report {
  freed_bytes: Size = 0,
  // The survivors that are still young, in all and by their new age.
  kept_bytes: Size = 0,
  kept_bytes_by_age: Tally = [0; max_age + 1],
  promoted_bytes: Size = 0,
  // The part of `kept_bytes` that was old enough to promote, but found no room in old memory.
  stranded_bytes: Size = 0,
  // The flagged cards, and the old objects' bytes that lay on them.
  scanned_cards: Size = 0,
  scanned_bytes: Size = 0,
  // The scanning saved: the bytes of old objects that lay on the other cards.
  skipped_bytes: Size = 0,
}

// The sums of all the reports so far. Each collection can skip all of old memory, so a long run
// could overflow an Int.
pub data Totals {
  collections: Int = 0,
  promoted_bytes: i128 = 0,
  scanned_bytes: i128 = 0,
  skipped_bytes: i128 = 0,
}

fn Totals.add(edit self, report: Report) {
  @collections += 1
  @promoted_bytes += report.promoted_bytes
  @scanned_bytes += report.scanned_bytes
  @skipped_bytes += report.skipped_bytes
}

// Frees the young objects that no root or old object can reach, moves the rest, updates the roots,
// and chooses the next promotion age.
//
// It can't fail. The spare space is as large as the nursery, so a survivor that old memory has no
// room for just stays young.
pub fn ObjectHeap.collect(edit self, edit roots: [Ref?]) -> ignorable Report {
  tested claim @promotion_age
    == ages.choose_promotion_age(result.kept_bytes_by_age, old @target_bytes)
  claim never allocates

  for root in roots { _ = @checked_address(root) }

  // No young address is ever used twice, which is how a stale Ref is known.
  @spare.reset(@young.base + @young.top)
  @last_collection = Report {}
  old_top = @tenured.space.top

  @update_roots(edit roots)
  @scan_flagged_cards(old_top)
  @scan_copies(old_top)

  promoted_words = @tenured.space.top - old_top
  edit report = @last_collection
  report.freed_bytes = (@young.top - @spare.top - promoted_words) * word_bytes
  report.kept_bytes = @spare.top * word_bytes
  report.promoted_bytes = promoted_words * word_bytes
  report.skipped_bytes = old_top * word_bytes - report.scanned_bytes
  @totals.add(report)

  swap(edit @young, edit @spare)
  @promotion_age = ages.choose_promotion_age(@last_collection.kept_bytes_by_age, @target_bytes)
  @last_collection
}

// Returns the new address of a young object, and copies it there on the first visit.
fn ObjectHeap.evacuate(edit self, address: Address) -> Address {
  at = address - @young.base
  first = @young.words[at]
  if first < 0 { return -first }

  size = header.shape_of(first).words()
  fields = @young.words[at + 1..at + size]
  is_due = header.age_of(first) >= @promotion_age
  moved = if is_due and @tenured.space.has_room(size) {
    @tenured.add_copy(first, fields)
  } else {
    if is_due { @last_collection.stranded_bytes += size * word_bytes }
    aged = header.aged(first)
    @last_collection.kept_bytes_by_age[header.age_of(aged)] += size * word_bytes
    @spare.add_copy(aged, fields)
  }

  @young.words[at] = -moved
  moved
}

fn ObjectHeap.update_roots(edit self, edit roots: [Ref?]) {
  for index in 0..roots.size {
    if roots.get(index + objects_ahead) is some(some(later)) and not later.is_old() {
      @young.prefetch(later.address)
    }

    if edit roots[index] is some(object) and not object.is_old() {
      object.address = @evacuate(object.address)
    }
  }
}

// Scans the flagged cards, in rising order. What's above `old_top` was promoted in this collection,
// and is left for `scan_copies`, since no field may be evacuated twice.
fn ObjectHeap.scan_flagged_cards(edit self, old_top: Size) {
  swap(edit @tenured.listed, edit @spare_list)
  @tenured.listed.clear()

  card_count = old_top.ceil_div(card_words)
  var next = 0, prefetched = 0, position = 0
  for _ in 0..cards_ahead {
    prefetched = @tenured.prefetch_flagged(prefetched, card_count)
  }

  while @tenured.flags.next_flagged(next, card_count) is some(card) {
    prefetched = @tenured.prefetch_flagged(prefetched, card_count)
    position = @scan_listed_fields(position, card, old_top)
    @scan_card(card, old_top)
    next = card + 1
  }

  _ = @scan_listed_fields(position, card_count, old_top)
  @update_old_batch()
}

// Scans the fields that the last collection listed, from `position` up to the start of `end_card`.
// Returns the position of the first that lies beyond that card, since `scan_card` finds its own.
fn ObjectHeap.scan_listed_fields(edit self, position: Size, end_card: Size, old_top: Size) -> Size {
  var next = position, counted_card = -1, cards = 0
  while @spare_list.fields().get(next) is some(field) and field / card_words <= end_card {
    next += 1
    card = field / card_words
    if card == end_card { continue }

    cards += Int(card != counted_card)
    counted_card = card
    @batch_old_field(field)
  }

  @count_scanned(cards, counted_card, old_top)
  next
}

fn ObjectHeap.scan_card(edit self, card: Size, old_top: Size) {
  start = card * card_words
  end = min(start + card_words, old_top)
  @tenured.flags.clear(card)

  // The first and last objects may reach beyond the card, and only their part of it is scanned.
  var at = @tenured.starts.first_object(card)
  while at < end {
    shape = header.shape_of(@tenured.space.words[at])
    @scan_old_fields(max(at + 1, start), min(at + 1 + shape.references, end))
    at += shape.words()
  }

  @count_scanned(1, card, old_top)
}

// A card counts in full, however little of it had to be read. Only the last can pass `old_top`.
fn ObjectHeap.count_scanned(edit self, cards: Size, last_card: Int, old_top: Size) {
  unused_words = max((last_card + 1) * card_words - old_top, 0)
  @last_collection.scanned_cards += cards
  @last_collection.scanned_bytes += (cards * card_words - unused_words) * word_bytes
}

inline fn ObjectHeap.scan_old_fields(edit self, start: Size, end: Size) {
  for field in start..end {
    if @tenured.space.words[field] >= first_young { @batch_old_field(field) }
  }
}

inline fn ObjectHeap.batch_old_field(edit self, field: Size) {
  if @batch.is_full() { @update_old_batch() }
  @batch.push(field)
}

// Evacuates what a batch of old fields point at, and keeps the cards flagged of those that still
// point at a young object.
fn ObjectHeap.update_old_batch(edit self) {
  for index in 0..@batch.fields().size {
    if @batch.fields().get(index + fields_ahead) is some(later) {
      @tenured.space.words.prefetch(later)
    }

    if @batch.fields().get(index + objects_ahead) is some(later) {
      @young.prefetch(@tenured.space.words[later])
    }

    field = @batch.fields()[index]
    moved = @evacuate(@tenured.space.words[field])
    @tenured.space.words[field] = moved
    if moved >= first_young { @tenured.keep_flagged(field) }
  }

  @batch.clear()
}

// Evacuates what a batch of the fields of young copies point at.
fn ObjectHeap.update_young_batch(edit self) {
  for index in 0..@batch.fields().size {
    if @batch.fields().get(index + objects_ahead) is some(later) {
      @young.prefetch(@spare.words[later])
    }

    field = @batch.fields()[index]
    @spare.words[field] = @evacuate(@spare.words[field])
  }

  @batch.clear()
}

// Evacuates what the copies point at, until that makes no more copies. The promoted ones start at
// `old_top`.
fn ObjectHeap.scan_copies(edit self, old_top: Size) {
  var kept = 0, promoted: Size = old_top
  while kept < @spare.top or promoted < @tenured.space.top {
    while kept < @spare.top {
      shape = header.shape_of(@spare.words[kept])
      for field in kept + 1..kept + 1 + shape.references {
        if @spare.words[field] < first_young { continue }
        if @batch.is_full() { @update_young_batch() }
        @batch.push(field)
      }

      kept += shape.words()
      if kept == @spare.top { @update_young_batch() }
    }

    while promoted < @tenured.space.top {
      shape = header.shape_of(@tenured.space.words[promoted])
      @scan_old_fields(promoted + 1, promoted + 1 + shape.references)
      promoted += shape.words()
      if promoted == @tenured.space.top { @update_old_batch() }
    }
  }
}
