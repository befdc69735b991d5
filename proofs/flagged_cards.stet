// How far a collection of a sound heap has got with the flagged cards.

part of nursery

// How many of the old objects' words lie before a card.
spec fn Snapshot.words_before(self, card: Int) -> Int { min(card * 64, @tenured.space.top) }

// The cards before this one have been scanned, and the bits of the rest are as they began.
spec fn ObjectHeap.has_scanned_cards(self, card: Int) -> Bool {
  @has_scanned_to(:tenured, @began.words_before(card))
    and @progress.spare == 0
    and @has_cleared_to(card)
    and identical(@spare_list, @began.tenured.listed)
    and every later: Size {
      later < card or @tenured.flags.has(later) == @began.tenured.flags.has(later)
    }
}

// Each bit that was set before this card, as the collection began, has been cleared once.
spec fn ObjectHeap.has_cleared_to(self, end: Int) -> Bool {
  0 <= @cleared_cards <= end
    and every card in @cleared_cards..end { not @began.tenured.flags.has(card) }
}

// Each bit that's set has either yet to be cleared, or was set for a field that has been updated.
spec fn Snapshot.explains_bits(self, tenured: OldSpace, cleared_cards: Int, updated: Int) -> Bool {
  opaque

  every card: Int {
    if tenured.flags.has(card) {
      (card >= cleared_cards and @tenured.flags.has(card))
        or any field in 0..updated { field / 64 == card and is_young_field(tenured.space, field) }
    }
  }
}

// The listed fields before `position` are just those that lie before this card.
spec fn splits_list(listed: FieldList, position: Int, card: Int) -> Bool {
  0 <= position <= listed.fields().size
    and every index, field in listed.fields() { (index < position) == (field < card * 64) }
}

// The fields before `position` either lie before `scanned`, or were left for the scan of
// `end_card`.
spec fn has_read_list(listed: FieldList, position: Int, scanned: Int, end_card: Int) -> Bool {
  0 <= position <= listed.fields().size and every index, field in listed.fields() {
    if index < position { field < scanned or field / 64 == end_card } else { field >= scanned }
  }
}

proof fn list_is_in_order(began: Snapshot) {
  spec fields = began.tenured.listed.fields()

  require began.is_valid()

  claim every later, field in fields {
    field < began.tenured.space.top and every earlier in 0..later { fields[earlier] < field }
  }
}

proof fn listed_field_is_young(copying: Copying, updated: Int, index: Int) {
  spec began = copying.began.tenured
  spec field = began.listed.fields()[index]

  require copying.is_valid(), copying.is_updated_to(:tenured, updated)
  require 0 <= index < began.listed.fields().size, field >= updated, not began.flags.has(field / 64)

  claim is_young_field(copying.tenured, field)
}

// This is where the card rule pays: a stretch with no bit and no listed field needn't be read.
proof fn skipping_clean_words(copying: Copying, updated: Int, start: Int, end: Int) {
  spec began = copying.began.tenured

  require copying.is_valid(), copying.is_updated_to(:tenured, updated)
  require 0 <= updated <= start <= end <= began.space.top
  require every at in start..end { not began.flags.has(at / 64) }
  require every field in began.listed.fields() { field < start or field >= end }

  claim has_no_young_field(copying.tenured, start, end)

  // It had none as the collection began, and nothing there has been updated since.
  prove every at in start..end { not is_young_field(began.space, at) }
}

// The table of starts leads to all of the first object's fields on a card, and to none of its data.
proof fn card_start_is_true(tenured: OldSpace, card: Size, old_top: Int) {
  spec start = card * 64
  spec data_start = start + tenured.starts.of_card(card).references
  spec next = start + tenured.starts.of_card(card).next_object

  require tenured.has_true_tables(), start < old_top, tenured.space.is_boundary(old_top)

  claim data_start <= next <= min(start + 64, old_top)
  claim tenured.space.has_only_fields(start, data_start)
  claim every at in data_start..next { not tenured.space.is_field(at) }
  claim next == start + 64 or tenured.space.is_boundary(next)
}

proof fn old_top_is_a_boundary(copying: Copying) {
  require copying.is_valid()
  claim copying.tenured.is_boundary(copying.began.tenured.space.top)
}

// Each flagged card before this one has been counted, once.
spec fn Scanning.counts(self, began: Snapshot, card: Int) -> Bool {
  @cards == flagged_cards(began.tenured, card) and @bytes == flagged_bytes(began.tenured, card)
}

// This many of the cards in `start..end` are flagged, and the last of them is `last`, or else -1.
spec fn is_card_count(tenured: OldSpace, start: Int, end: Int, count: Int, last: Int) -> Bool {
  unused_words = max((last + 1) * 64 - tenured.space.top, 0)
  flagged_cards(tenured, end) == flagged_cards(tenured, start) + count
    and flagged_bytes(tenured, end)
      == flagged_bytes(tenured, start) + 8 * (count * 64 - unused_words)
}

proof fn clean_cards_add_nothing(tenured: OldSpace, start: Int, end: Int) {
  require 0 <= start <= end, every card in start..end { not tenured.flags.has(card) }
  require every field in tenured.listed.fields() { field < start * 64 or field >= end * 64 }
  decreases end - start
  claim is_card_count(tenured, start, end, 0, -1)

  if start < end { clean_cards_add_nothing(tenured, start, end - 1) }
}
