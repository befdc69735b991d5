// The young collection: Cheney's breadth-first copy, which needs no stack and no other memory.

part of nursery

// What one collection did.
pub data Report {
  // The young objects that were unreachable.
  freed_bytes: Size = 0,
  // The survivors that are still young.
  kept_bytes: Size = 0,
}

// Frees the young objects that the roots can't reach, moves the rest, and updates the roots.
pub fn ObjectHeap.collect(edit self, edit roots: [Ref?]) -> ignorable Report {
  claim never allocates

  for root in roots { _ = @checked_address(root) }

  // No young address is ever used twice, which is how a stale Ref is known.
  @spare.reset(@young.base + @young.top)
  for edit root in roots {
    if edit root is some(object) { object.address = @evacuate(object.address) }
  }

  @scan_copies()
  report = Report {
    freed_bytes: (@young.top - @spare.top) * word_bytes,
    kept_bytes: @spare.top * word_bytes,
  }

  swap(edit @young, edit @spare)
  report
}

// Returns the new address of a young object, and copies it there on the first visit.
fn ObjectHeap.evacuate(edit self, address: Address) -> Address {
  at = address - @young.base
  first = @young.words[at]
  if first < 0 { return -first }

  moved = @spare.add_copy(first, @young.words[at + 1..at + header.shape_of(first).words()])
  @young.words[at] = -moved
  moved
}

// Evacuates what the copies point at, until that makes no more copies.
fn ObjectHeap.scan_copies(edit self) {
  var at = 0
  while at < @spare.top {
    shape = header.shape_of(@spare.words[at])
    for field in at + 1..at + 1 + shape.references {
      address = @spare.words[field]
      if address >= first_young { @spare.words[field] = @evacuate(address) }
    }

    at += shape.words()
  }
}
