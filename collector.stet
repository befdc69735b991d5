// The young collection: Cheney's breadth-first copy, which needs no stack and no other memory.

part of nursery

// Flagged cards are scattered, so each is fetched from memory this many cards before it's scanned.
const prefetch_distance = 4

// What one collection did. Each young object's bytes were either freed, kept or promoted.
pub data Report {
  freed_bytes: Size = 0,
  // The survivors that are still young, in all and by their new age.
  kept_bytes: Size = 0,
  kept_bytes_by_age: Tally = [0; max_age + 1],
  promoted_bytes: Size = 0,
  // The part of `kept_bytes` that was old enough to promote, but found no room in old memory.
  stranded_bytes: Size = 0,
  // The flagged cards, and the old objects' bytes that lay on them.
  scanned_cards: Size = 0,
  scanned_bytes: Size = 0,
  // The scanning saved: the bytes of old objects that lay on the other cards.
  skipped_bytes: Size = 0,
}

// The sums of all the reports so far. Each collection can skip all of old memory, so a long run
// could overflow an Int.
pub data Totals {
  collections: Int = 0,
  promoted_bytes: i128 = 0,
  scanned_bytes: i128 = 0,
  skipped_bytes: i128 = 0,
}

fn Totals.add(edit self, report: Report) {
  @collections += 1
  @promoted_bytes += report.promoted_bytes
  @scanned_bytes += report.scanned_bytes
  @skipped_bytes += report.skipped_bytes
}

// Frees the young objects that no root or old object can reach, moves the rest, updates the roots,
// and chooses the next promotion age.
//
// It can't fail. The spare space is as large as the nursery, so a survivor that old memory has no
// room for just stays young.
pub fn ObjectHeap.collect(edit self, edit roots: [Ref?]) -> ignorable Report {
  claim @promotion_age == ages.choose_promotion_age(result.kept_bytes_by_age, old @target_bytes)
  claim never allocates

  for root in roots { _ = @checked_address(root) }

  // No young address is ever used twice, which is how a stale Ref is known.
  @spare.reset(@young.base + @young.top)
  @last_collection = Report {}
  old_top = @tenured.space.top

  for edit root in roots {
    if edit root is some(object) and not object.is_old() {
      object.address = @evacuate(object.address)
    }
  }

  @scan_flagged_cards(old_top)
  @scan_copies(old_top)

  promoted_words = @tenured.space.top - old_top
  edit report = @last_collection
  report.freed_bytes = (@young.top - @spare.top - promoted_words) * word_bytes
  report.kept_bytes = @spare.top * word_bytes
  report.promoted_bytes = promoted_words * word_bytes
  report.skipped_bytes = old_top * word_bytes - report.scanned_bytes
  @totals.add(report)

  swap(edit @young, edit @spare)
  @promotion_age = ages.choose_promotion_age(@last_collection.kept_bytes_by_age, @target_bytes)
  @last_collection
}

// Returns the new address of a young object, and copies it there on the first visit.
fn ObjectHeap.evacuate(edit self, address: Address) -> Address {
  at = address - @young.base
  first = @young.words[at]
  if first < 0 { return -first }

  size = header.shape_of(first).words()
  fields = @young.words[at + 1..at + size]
  is_due = header.age_of(first) >= @promotion_age
  moved = if is_due and @tenured.space.has_room(size) {
    @tenured.add_copy(first, fields)
  } else {
    if is_due { @last_collection.stranded_bytes += size * word_bytes }
    aged = header.aged(first)
    @last_collection.kept_bytes_by_age[header.age_of(aged)] += size * word_bytes
    @spare.add_copy(aged, fields)
  }

  @young.words[at] = -moved
  moved
}

// Scans the flagged cards. What's above `old_top` was promoted in this collection, and is left for
// `scan_copies`, since no field may be evacuated twice.
fn ObjectHeap.scan_flagged_cards(edit self, old_top: Size) {
  card_count = old_top.ceil_div(card_words)
  var next = 0, prefetched = 0
  for _ in 0..prefetch_distance {
    prefetched = @tenured.prefetch_flagged(prefetched, card_count)
  }

  while @tenured.flags.next_flagged(next, card_count) is some(card) {
    prefetched = @tenured.prefetch_flagged(prefetched, card_count)
    start = card * card_words
    end = min(start + card_words, old_top)
    @tenured.flags.clear(card)

    // The first and last objects may reach beyond the card, and only their part of it is scanned.
    var at = @tenured.starts.first_object(card)
    while at < end {
      shape = header.shape_of(@tenured.space.words[at])
      @scan_old_fields(max(at + 1, start), min(at + 1 + shape.references, end))
      at += shape.words()
    }

    @last_collection.scanned_cards += 1
    @last_collection.scanned_bytes += (end - start) * word_bytes
    next = card + 1
  }
}

// Evacuates what some old fields point at, and flags the cards of those that still point at a young
// object.
fn ObjectHeap.scan_old_fields(edit self, start: Size, end: Size) {
  for field in start..end {
    address = @tenured.space.words[field]
    if address < first_young { continue }

    moved = @evacuate(address)
    if moved >= first_young {
      @tenured.store(field, moved)
    } else {
      @tenured.space.words[field] = moved
    }
  }
}

// Evacuates what the copies point at, until that makes no more copies. The promoted ones start at
// `old_top`.
fn ObjectHeap.scan_copies(edit self, old_top: Size) {
  var kept = 0, promoted: Size = old_top
  while kept < @spare.top or promoted < @tenured.space.top {
    while kept < @spare.top {
      shape = header.shape_of(@spare.words[kept])
      for field in kept + 1..kept + 1 + shape.references {
        address = @spare.words[field]
        if address >= first_young { @spare.words[field] = @evacuate(address) }
      }

      kept += shape.words()
    }

    while promoted < @tenured.space.top {
      shape = header.shape_of(@tenured.space.words[promoted])
      @scan_old_fields(promoted + 1, promoted + 1 + shape.references)
      promoted += shape.words()
    }
  }
}
