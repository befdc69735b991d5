// The two tables that have an entry for each card of old memory. Offsets and sizes count words.

import ./layout { Extent }

pub const card_words = 64

// One bit for each card, so that a search passes over 32 KiB of clean memory with each load.
pub type CardFlags { groups: List<u64> }

const group_cards = 64

pub fn CardFlags.new(words: Size) -> CardFlags {
  claim result.card_count() * card_words >= words
  claim every card in 0..result.card_count() { not result.has(card) }

  CardFlags { groups: List.filled(words.ceil_div(card_words * group_cards), u64(0)) }
}

pub fn CardFlags.grow_to(edit self, words: Size) {
  claim @card_count() * card_words >= words and @card_count() >= (old self).card_count()
  claim every card in 0..@card_count() { @has(card) == (old self).has(card) }

  @groups.grow_to(words.ceil_div(card_words * group_cards), 0)
}

pub spec fn CardFlags.card_count(self) -> Int { @groups.size * group_cards }

// Whether there's such a card, and its bit is set. It spares other proofs the arithmetic on bits.
pub spec fn CardFlags.has(self, card: Int) -> Bool {
  opaque

  0 <= card < @card_count() and @is_flagged(card)
}

pub fn CardFlags.is_flagged(self, card: Size) -> Bool {
  (@groups[card / group_cards] & bit_of(card)) != 0
}

pub fn CardFlags.flag(edit self, card: Size) {
  require card / group_cards < @groups.size
  claim @has(card) and @card_count() == (old self).card_count()
  claim every other in 0..@card_count() { other == card or @has(other) == (old self).has(other) }

  @groups[card / group_cards] |= bit_of(card)
}

// Whether any word of a run lies on a card.
pub spec fn lies_on(card: Int, start: Int, words: Int) -> Bool {
  max(start, card * 64) < min(start + words, card * 64 + 64)
}

// Flags each card that a run of words lies on. An empty run lies on none.
pub fn CardFlags.flag_run(edit self, start: Size, words: Size) {
  claim @card_count() == (old self).card_count()
  claim every card: Int {
    @has(card) == ((old self).has(card) or lies_on(card, start, words))
  }

  if words == 0 { return }

  // A group is flagged at once, since a card at a time would add a fifth to a long copy.
  (first, last) = (start / card_words, (start + words - 1) / card_words)
  var bits = bits_from(first)
  for group in first / group_cards..last / group_cards {
    invariant bits == if group == first / 64 { bits_from(first) } else { u64.max_value() }
    invariant every card in 0..@card_count() {
      @is_flagged(card) == ((old self).is_flagged(card) or first <= card < group * 64)
    }

    @groups[group] |= bits
    bits = u64.max_value()
  }

  @groups[last / group_cards] |= bits & bits_through(last)
}

pub fn CardFlags.clear(edit self, card: Size) {
  proved require card < @card_count()
  claim not @has(card) and @card_count() == (old self).card_count()
  claim every other in 0..@card_count() { other == card or @has(other) == (old self).has(other) }

  @groups[card / group_cards] &= ~bit_of(card)
}

// Flags or clears each card that the first `words` words lie on.
pub fn CardFlags.fill(edit self, words: Size, is_flagged: Bool) {
  proved require words <= @card_count() * card_words
  claim @card_count() == (old self).card_count()
  claim every card: Int {
    @has(card) == if 0 <= card * 64 < words { is_flagged } else { (old self).has(card) }
  }

  for card in 0..words.ceil_div(card_words) {
    if is_flagged { @flag(card) } else { @clear(card) }
  }
}

// Returns the first flagged card in `from..end`.
pub fn CardFlags.next_flagged(self, from: Size, end: Size) -> Size? {
  proved require end <= @card_count()
  claim if result is some(card) { from <= card < end and @has(card) }
  claim every passed in from..(result else end) { not @has(passed) }

  if from >= end { return none }

  var group = from / group_cards
  var bits = @groups[group] & (u64.max_value() <<% (from % group_cards))
  while bits == 0 {
    invariant every passed in from..group * group_cards { not @is_flagged(passed) }

    // `bits` is the group's flags, without those before `from`.
    invariant every card in group * group_cards..(group + 1) * group_cards {
      ((bits & bit_of(card)) != 0) == (card >= from and @is_flagged(card))
    }

    group += 1
    if group * group_cards >= end { return none }
    bits = @groups[group]
  }

  card = group * group_cards + bits.trailing_zeros()
  if card < end { card } else { none }
}

fn bit_of(card: Size) -> u64 { u64(1) << (card % group_cards) }

// The bits of a card and of the later ones in its group.
fn bits_from(card: Size) -> u64 { u64.max_value() <<% (card % group_cards) }

// The bits of a card and of the earlier ones in its group.
fn bits_through(card: Size) -> u64 { u64.max_value() >> (group_cards - 1 - card % group_cards) }

// How a card begins, counted from its first word. It may begin with the rest of an earlier object:
// that has this many of its reference fields on the card, and then its data, up to `next_object`.
pub data CardStart { references: u8 = 0, next_object: u8 = 0 }

// Where the objects' boundaries are on each card. An entry says enough that no header outside the
// card has to be read, so a card deep inside a huge array takes one lookup like any other.
pub type ObjectStarts { entries: List<CardStart> }

pub spec fn ObjectStarts.card_count(self) -> Int { @entries.size }

// Whether this is the right entry for the card that begins at `first`.
pub spec fn CardStart.fits(self, extents: [Extent], first: Int) -> Bool {
  if 0 <= first < extents.size and extents[first].start < first {
    @references == min(max(extents[first].data_start - first, 0), 64)
      and @next_object == min(extents[first].end - first, 64)
  } else {
    @references == 0 and @next_object == 0
  }
}

pub spec fn ObjectStarts.describes(self, extents: [Extent]) -> Bool {
  opaque

  every card in 0..@entries.size { @entries[card].fits(extents, card * 64) }
}

pub fn ObjectStarts.new(words: Size) -> ObjectStarts {
  claim result.card_count() * card_words >= words and result.describes([])

  ObjectStarts { entries: List.filled(words.ceil_div(card_words), CardStart {}) }
}

pub fn ObjectStarts.grow_to(edit self, words: Size) {
  claim @card_count() * card_words >= words

  @entries.grow_to(words.ceil_div(card_words), CardStart {})
}

// Forgets the objects, which all lie in the first `words` words.
pub fn ObjectStarts.clear(edit self, words: Size) {
  proved require words <= @card_count() * card_words
  claim @entries.size == old @entries.size
  claim every card in 0..@entries.size {
    @of_card(card) == if card * 64 < words { CardStart {} } else { (old self).of_card(card) }
  }

  @entries[..words.ceil_div(card_words)].fill(CardStart {})
}

// Notes that there's an object in `start..end`, whose data begins at `data_start`. A card that
// begins with its header needs no note.
pub fn ObjectStarts.record(edit self, start: Size, data_start: Size, end: Size) {
  proved require end <= @card_count() * card_words
  claim @entries.size == old @entries.size
  claim every card in 0..@entries.size {
    if start < card * 64 < end {
      every word in 0..64 {
        (word < @of_card(card).references) == (card * 64 + word < data_start)
          and (word < @of_card(card).next_object) == (card * 64 + word < end)
      }
    } else {
      @of_card(card) == (old self).of_card(card)
    }
  }

  for card in start / card_words + 1..end.ceil_div(card_words) {
    @entries[card] = CardStart {
      references: words_before(data_start, card),
      next_object: words_before(end, card),
    }
  }
}

// How many of a card's words come before an offset.
fn words_before(offset: Size, card: Size) -> u8 {
  u8((offset - card * card_words).clamp(0, card_words))
}

pub fn ObjectStarts.of_card(self, card: Size) -> CardStart { @entries[card] }

pub fn ObjectStarts.prefetch(self, card: Size) { @entries.prefetch(card) }
