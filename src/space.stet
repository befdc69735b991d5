// A stretch of memory that is filled from its start, one object after another.

import ./header { Shape, word_bytes }

// What a reference field holds. Addresses count words, and no object has address 0.
// The nursery never reuses one, and would take a century of allocating to reach this limit.
pub type Address = Int where 0 <= it <= 1 << 62

pub const cache_line_words = 8

pub const null: Address = 0

// Used memory is cleared this many words ahead of allocation, which costs less than clearing each
// object. It's fetched further ahead still, so that clearing doesn't wait for it.
const clear_distance = 512
const prefetch_distance = 2 * clear_distance

// Memory is fetched this many words ahead of the copies that are added to it.
const copy_distance = 128

// `words[i]` has the address `base + i`, and the objects are in `words[..top]`. The words from
// there up to `cleared` are zero.
pub type Space {
  pub words: List<Int>,
  pub readonly base: Address,
  pub readonly top: Size = 0,
  cleared: Size,
} where top <= words.size, cleared <= words.size

pub fn Space.new(bytes: Size, base: Address) -> Space {
  size = bytes / word_bytes
  Space { words: List.filled(size, 0), base, cleared: size }
}

pub fn Space.grow(edit self, more_words: Size) {
  is_clear = @cleared == @words.size
  @words.grow_by(more_words, 0)
  if is_clear { @cleared = @words.size }
}

pub fn Space.free_words(self) -> Int { @words.size - @top }

pub fn Space.has_room(self, size: Size) -> Bool { size <= @free_words() }

// Adds an object whose references are null and whose data is zero, if there's room for it.
pub inline fn Space.allocate(edit self, shape: Shape) -> Int? {
  at = @top
  end = at + shape.words()
  if end > @cleared and not @clear_past(end) { return none }

  @top = end
  @words[at] = header.encode(shape, 0)
  @words.prefetch(at + prefetch_distance)
  @base + at
}

// Returns false if `end` is beyond the space.
fn Space.clear_past(edit self, end: Int) -> Bool {
  claim @top == old @top and result == (end <= @words.size)

  if end > @words.size { return false }

  limit = min(end + clear_distance, @words.size)
  @words[max(@top, @cleared)..limit].fill(0)
  @cleared = limit
  true
}

// Adds a copy of an object under a new header, and returns its address. The room has to be there.
pub fn Space.add_copy(edit self, new_header: Int, fields: [Int]) -> Address {
  at = @top
  @top += 1 + fields.size
  @words[at] = new_header
  @words[at + 1..@top].copy_from(fields)
  @words.prefetch(at + copy_distance)
  @base + at
}

// Forgets every object, and gives the space new addresses.
pub fn Space.reset(edit self, base: Address) {
  @base = base
  @top = 0
  @cleared = 0
}

// Returns where in `words` an object starts, or none if it isn't in this space.
pub inline fn Space.find(self, address: Int) -> Size? {
  // An address below the base wraps to a huge offset, so one comparison tests both ends.
  at = u64.wrap(address -% @base)
  if at < u64(@top) { Int(at) } else { none }
}

pub inline fn Space.offset_of(self, address: Int) -> Size {
  @find(address) else panic("this Ref is stale, or belongs to another heap")
}

pub inline fn Space.shape_at(self, at: Size) -> Shape { header.shape_of(@words[at]) }

// Returns where in `words` one of an object's reference fields is.
pub inline fn Space.field_at(self, at: Size, index: Int) -> Int {
  if not 0 <= index < @shape_at(at).references { panic("the object has no such reference field") }
  at + 1 + index
}

pub inline fn Space.data_at(self, at: Size) -> edit [Int] {
  shape = @shape_at(at)
  start = at + 1 + shape.references
  end = start + shape.data_words

  // This one test takes the place of the slice's three.
  if end > @words.size { panic("this Ref belongs to another heap") }
  @words[start..end]
}

// Starts loading the first two cache lines of an object.
pub inline fn Space.prefetch(self, address: Int) {
  at = address -% @base
  @words.prefetch(at)
  @words.prefetch(at +% cache_line_words)
}
