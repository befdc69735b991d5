// Old memory, with its cards. Its objects only move in a full collection, which resets it and
// slides the survivors back in.
//
// Its *room* is all the words that objects may take. Those are either *provided*, which means that
// they're cleared and part of `space`, or still only *reserved*. `space` knows nothing of the
// reserved ones, so ask the OldSpace about room, and never its `space`.

import ./cards { CardFlags, ObjectStarts, card_words }
import ./field_list { FieldList }
import ./header { Shape, word_bytes }
import ./space { Address, Space, cache_line_words }

pub const first_old: Address = 1

// A List of zeros is written in full if Stet's allocator makes it from memory that was freed, as it
// soon does with every List under 32 MiB. So a smaller room is only reserved, and is cleared as
// it's needed. A larger one is mostly new memory, where a huge array's pages can stay unwritten.
const most_reserved_words = (32 << 20) / word_bytes - 1

// Reserved memory is cleared a page ahead of need, which costs less than clearing each object.
const provided_ahead = 512

type ReservedWords = Int where 0 <= it <= most_reserved_words

// A card is flagged in one of two ways. A store sets its bit in `flags`, and the next collection
// scans all of it. If that leaves fields on it pointing at young objects, they go in `listed`, and
// until there's another store into the card, collections only have to read those.
pub type OldSpace {
  pub space: Space,
  // The rest of the room, which is spare capacity of the space's words until it's provided.
  pub readonly reserved_words: ReservedWords,
  // The words' List still has the capacity that it was made with, which is just enough for the
  // room. A List doesn't tell its capacity, so this does.
  has_first_capacity: Bool = true,
  pub flags: CardFlags,
  pub listed: FieldList,
  pub readonly starts: ObjectStarts,
}

// Both tables cover all the room, and the table of starts describes the objects that are there.
pub spec fn OldSpace.has_true_tables(self) -> Bool {
  @flags.card_count() * 64 >= @room()
    and @starts.card_count() * 64 >= @room()
    and @starts.describes(@space.extents)
}

// The next collection will read this field. It's not enough that a neighbor is listed.
pub spec fn OldSpace.is_flagged(self, field: Int) -> Bool {
  @flags.has(field / 64) or @listed.has(field)
}

pub fn OldSpace.new(bytes: Size, list_room: Size) -> OldSpace {
  claim result.has_true_tables() and result.space.is_blank_from(0)

  words = bytes / word_bytes
  is_reserved = words <= most_reserved_words
  OldSpace {
    space: if is_reserved {
      Space.reserving(words, first_old)
    } else {
      Space.new(bytes, first_old)
    },
    reserved_words: if is_reserved { words } else { 0 },
    flags: CardFlags.new(words),
    listed: FieldList.new(list_room),
    starts: ObjectStarts.new(words),
  }
}

pub fn OldSpace.provided_words(self) -> Size { @space.room }

pub fn OldSpace.room(self) -> Size { @provided_words() + @reserved_words }

pub fn OldSpace.free_words(self) -> Int { @room() - @space.top }

pub fn OldSpace.has_room(self, size: Size) -> Bool { size <= @free_words() }

// Whether an object of this size can be added without providing more.
pub fn OldSpace.has_provided(self, size: Size) -> Bool { @space.has_room(size) }

// Provides at least this many free words, or all that there are. It asks for no memory.
pub fn OldSpace.provide(edit self, words: Size) {
  claim @has_provided(words) or @reserved_words == 0
  claim @room() == (old self).room() and @space.starts_with(old @space)
  claim if (old @space).is_blank_from(@space.top) { @space.is_blank_from(@space.top) }

  if @has_provided(words) { return }

  more_words = min(words - @space.free_words() + provided_ahead, @reserved_words)
  @space.grow(more_words)
  @reserved_words -= more_words
}

// Adds room, which is provided at once. As many words as before stay reserved.
pub fn OldSpace.grow(edit self, more_words: Size) {
  claim if (old self).has_true_tables() { @has_true_tables() }
  claim every card in 0..old @flags.card_count() { @flags.has(card) == (old @flags).has(card) }

  @add_capacity(more_words)
  @space.grow(more_words)
  @flags.grow_to(@room())
  @starts.grow_to(@room())
}

// Gives the words' List the capacity for a room that's `more_words` larger.
//
// When a List outgrows its capacity, the spare part may be copied too, and so take real memory.
// That only matters while most of the room is reserved, and only the first time: the capacity then
// doubles, so most of it has been provided before it runs out again.
fn OldSpace.add_capacity(edit self, more_words: Size) {
  edit words = @space.words
  capacity = words.size + @reserved_words
  needed = capacity + more_words
  if @has_first_capacity and @reserved_words > words.size {
    // Letting go of the spare part first keeps it from being copied.
    words.shrink_to_fit()
    words.reserve_exact(max(needed, 2 * capacity) - words.size)
  } else {
    words.reserve(needed - words.size)
  }

  @has_first_capacity = false
}

// The space's free words are always blank, so even a huge array needn't be cleared.
pub fn OldSpace.allocate(edit self, shape: Shape) -> Int? {
  proved require @has_true_tables()
  claim @has_true_tables()

  if not @has_room(shape.words()) { return none }

  @provide(shape.words())
  start = @space.top
  address = try @space.allocate(shape)

  // Most objects lie on one card, and testing for that is quicker than starting the table's loop.
  if start / card_words < @space.top / card_words {
    @starts.record(start, start + 1 + shape.references, @space.top)
  }

  address
}

// Adds a copy of an object, and returns its address. Its words have to have been provided. No card
// is flagged, so the caller has to `keep_flagged` each field that points at a young object.
pub inline fn OldSpace.add_copy(edit self, from: Space, start: Size, shape: Shape) -> Int {
  proved require @has_true_tables()
  claim @has_true_tables()

  at = @space.top
  address = @space.add_copy(from, start, shape, from.words[start])
  @starts.record(at, at + 1 + shape.references, @space.top)
  address
}

// Forgets every object and every flag, and gives the space new addresses. Its words stay as they
// are, for `add_slid`.
pub fn OldSpace.reset(edit self, base: Address) {
  proved require @has_true_tables()
  claim @has_true_tables()

  @flags.fill(@space.top, false)
  @listed.clear()
  @starts.clear(@space.top)
  @space.reset(base)
}

// Adds an object whose words lie at `start`, which is at or beyond the top. No card is flagged.
pub inline fn OldSpace.add_slid(edit self, start: Size, shape: Shape) {
  proved require @has_true_tables()
    and @space.top <= start
    and start + shape.words() <= @provided_words()
  claim @has_true_tables() and @space.has_slid_one(old @space, start, shape)

  at = @space.top
  @space.add_slid(start, shape)
  @starts.record(at, at + 1 + shape.references, @space.top)
}

pub fn OldSpace.flag_used_cards(edit self) {
  proved require @has_true_tables()

  @flags.fill(@space.top, true)
}

// The write barrier. It flags the field's card, and not the header's, so that a store into a huge
// array costs the next collection just one card.
pub fn OldSpace.store(edit self, field: Size, address: Int) {
  @space.words[field] = address
  @flags.flag(field / card_words)
}

// Flags the card of a field that a collection leaves pointing at a young object. A collection has
// to call this for its fields in rising order.
pub inline fn OldSpace.keep_flagged(edit self, field: Size) {
  proved require field / 64 < @flags.card_count()

  // A field that finds the list full gets its card's bit, and no other field loses its flag.
  claim @is_flagged(field)
  claim every other: Size {
    if (old self).is_flagged(other) { @is_flagged(other) }
  }

  if @listed.is_full() { @flags.flag(field / card_words) } else { @listed.push(field) }
}

// Starts loading the first flagged card in `from..end`, and returns where to look for the next.
pub fn OldSpace.prefetch_flagged(self, from: Size, end: Size) -> Size {
  proved require end <= @flags.card_count()

  card = @flags.next_flagged(from, end) else return end
  @starts.prefetch(card)
  for word in 0..=card_words by cache_line_words { @space.words.prefetch(card * card_words + word) }
  card + 1
}
