// The two tables that have an entry for each card of old memory. Offsets and sizes count words.

pub const card_words = 64

// One bit for each card, so that a search passes over 32 KiB of clean memory with each load.
pub type CardFlags { groups: List<u64> }

const group_cards = 64

pub fn CardFlags.new(words: Size) -> CardFlags {
  CardFlags { groups: List.filled(words.ceil_div(card_words * group_cards), u64(0)) }
}

pub fn CardFlags.grow_to(edit self, words: Size) {
  @groups.grow_to(words.ceil_div(card_words * group_cards), 0)
}

pub spec fn CardFlags.card_count(self) -> Int { @groups.size * group_cards }

pub fn CardFlags.is_flagged(self, card: Size) -> Bool {
  (@groups[card / group_cards] & bit_of(card)) != 0
}

pub fn CardFlags.flag(edit self, card: Size) {
  claim @is_flagged(card) and @card_count() == (old self).card_count()
  claim every other in 0..@card_count() {
    other == card or @is_flagged(other) == (old self).is_flagged(other)
  }

  @groups[card / group_cards] |= bit_of(card)
}

pub fn CardFlags.clear(edit self, card: Size) {
  claim not @is_flagged(card) and @card_count() == (old self).card_count()
  claim every other in 0..@card_count() {
    other == card or @is_flagged(other) == (old self).is_flagged(other)
  }

  @groups[card / group_cards] &= ~bit_of(card)
}

// Returns the first flagged card in `from..end`.
pub fn CardFlags.next_flagged(self, from: Size, end: Size) -> Size? {
  claim if result is some(card) { from <= card < end and @is_flagged(card) }
  claim every passed in from..(result else end) { not @is_flagged(passed) }

  if from >= end { return none }

  var group = from / group_cards
  var bits = @groups[group] & (u64.max_value() <<% (from % group_cards))
  while bits == 0 {
    invariant from / group_cards <= group < @groups.size
    invariant every passed in from..group * group_cards { not @is_flagged(passed) }
    invariant every card in group * group_cards..(group + 1) * group_cards {
      ((bits & bit_of(card)) != 0) == (card >= from and @is_flagged(card))
    }

    group += 1
    if group * group_cards >= end { return none }
    bits = @groups[group]
  }

  card = group * group_cards + bits.trailing_zeros()
  if card < end { card } else { none }
}

fn bit_of(card: Size) -> u64 { u64(1) << (card % group_cards) }

// For each card, how far back the object that covers its first word starts. An entry is wide enough
// for the largest object, so a card deep inside a huge array takes one lookup like any other.
pub type ObjectStarts { distances: List<u32> }

pub fn ObjectStarts.new(words: Size) -> ObjectStarts {
  ObjectStarts { distances: List.filled(words.ceil_div(card_words), u32(0)) }
}

pub fn ObjectStarts.grow_to(edit self, words: Size) {
  @distances.grow_to(words.ceil_div(card_words), 0)
}

// Notes that there's an object in `start..end`.
pub fn ObjectStarts.record(edit self, start: Size, end: Size) {
  claim @distances.size == old @distances.size
  claim every card in 0..@distances.size {
    @first_object(card)
      == if start <= card * card_words < end { start } else { (old self).first_object(card) }
  }

  for card in start.ceil_div(card_words)..end.ceil_div(card_words) {
    @distances[card] = u32(card * card_words - start)
  }
}

// Returns where the object that covers a card's first word starts.
pub fn ObjectStarts.first_object(self, card: Size) -> Int {
  card * card_words - Int(@distances[card])
}

pub fn ObjectStarts.prefetch(self, card: Size) { @distances.prefetch(card) }
