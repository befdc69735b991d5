// The young collection: Cheney's breadth-first copy, which needs no stack and no other memory.

part of nursery

// What one collection did.
pub data Report {
  // The young objects that were unreachable.
  freed_bytes: Size = 0,
  // The survivors that are still young.
  kept_bytes: Size = 0,
  // The flagged cards, and the old objects' bytes that lay on them.
  scanned_cards: Size = 0,
  scanned_bytes: Size = 0,
  // The scanning saved, which is the rest of the bytes that old objects had as the collection
  // began.
  skipped_bytes: Size = 0,
}

// Frees the young objects that no root or old object can reach, moves the rest, and updates the
// roots.
pub fn ObjectHeap.collect(edit self, edit roots: [Ref?]) -> ignorable Report {
  claim never allocates

  for root in roots { _ = @checked_address(root) }

  // No young address is ever used twice, which is how a stale Ref is known.
  @spare.reset(@young.base + @young.top)
  for edit root in roots {
    if edit root is some(object) and not object.is_old() {
      object.address = @evacuate(object.address)
    }
  }

  old_top = @tenured.space.top
  (scanned_cards, scanned_words) = @scan_flagged_cards(old_top)
  @scan_copies()
  report = Report {
    freed_bytes: (@young.top - @spare.top) * word_bytes,
    kept_bytes: @spare.top * word_bytes,
    scanned_cards,
    scanned_bytes: scanned_words * word_bytes,
    skipped_bytes: (old_top - scanned_words) * word_bytes,
  }

  swap(edit @young, edit @spare)
  report
}

// Returns the new address of a young object, and copies it there on the first visit.
fn ObjectHeap.evacuate(edit self, address: Address) -> Address {
  at = address - @young.base
  first = @young.words[at]
  if first < 0 { return -first }

  moved = @spare.add_copy(first, @young.words[at + 1..at + header.shape_of(first).words()])
  @young.words[at] = -moved
  moved
}

// Scans the flagged cards below `old_top`, and returns how many cards and words that was.
fn ObjectHeap.scan_flagged_cards(edit self, old_top: Size) -> (Size, Size) {
  card_count = old_top.ceil_div(card_words)
  var scanned_cards = 0, scanned_words = 0, next = 0
  while @tenured.flags.next_flagged(next, card_count) is some(card) {
    start = card * card_words
    end = min(start + card_words, old_top)
    @tenured.flags.clear(card)

    // The first and last objects may reach beyond the card, and only their part of it is scanned.
    var at = @tenured.starts.first_object(card)
    while at < end {
      shape = header.shape_of(@tenured.space.words[at])
      @scan_old_fields(max(at + 1, start), min(at + 1 + shape.references, end))
      at += shape.words()
    }

    scanned_cards += 1
    scanned_words += end - start
    next = card + 1
  }

  (scanned_cards, scanned_words)
}

// Evacuates what some old fields point at, and flags the cards of those that still point at a young
// object.
fn ObjectHeap.scan_old_fields(edit self, start: Size, end: Size) {
  for field in start..end {
    address = @tenured.space.words[field]
    if address >= first_young { @tenured.store(field, @evacuate(address)) }
  }
}

// Evacuates what the copies point at, until that makes no more copies.
fn ObjectHeap.scan_copies(edit self) {
  var at = 0
  while at < @spare.top {
    shape = header.shape_of(@spare.words[at])
    for field in at + 1..at + 1 + shape.references {
      address = @spare.words[field]
      if address >= first_young { @spare.words[field] = @evacuate(address) }
    }

    at += shape.words()
  }
}
