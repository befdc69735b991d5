// What collections of either kind report.

part of nursery

// What one collection did. Each young object's bytes were either freed, kept or promoted.
pub data Report {
  is_full: Bool = false,
  // The young bytes that were freed, and the old ones, which only a full collection frees.
  freed_bytes: Size = 0,
  freed_old_bytes: Size = 0,
  // The survivors that are still young, in all and by their new age.
  kept_bytes: Size = 0,
  kept_bytes_by_age: Tally = [0; max_age + 1],
  promoted_bytes: Size = 0,
  // The part of `kept_bytes` that was old enough to promote, but found no room in old memory.
  stranded_bytes: Size = 0,
  // The flagged cards, and the old objects' bytes that lay on them. A full collection counts every
  // card that was in use.
  scanned_cards: Size = 0,
  scanned_bytes: Size = 0,
  // The scanning saved: the bytes of old objects that lay on the other cards.
  skipped_bytes: Size = 0,
}

// The sums of all the reports so far. Each collection can skip all of old memory, so a long run
// could overflow an Int.
pub data Totals {
  // The collections of either kind, and how many of them were full.
  collections: Int = 0,
  full_collections: Int = 0,
  freed_old_bytes: i128 = 0,
  promoted_bytes: i128 = 0,
  scanned_bytes: i128 = 0,
  skipped_bytes: i128 = 0,
}

fn Totals.add(edit self, report: Report) {
  @collections += 1
  @full_collections += Int(report.is_full)
  @freed_old_bytes += report.freed_old_bytes
  @promoted_bytes += report.promoted_bytes
  @scanned_bytes += report.scanned_bytes
  @skipped_bytes += report.skipped_bytes
}
