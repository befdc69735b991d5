// A stretch of memory that is filled from its start, one object after another.

import ./header { Shape, word_bytes }

// What a reference field holds. Addresses count words, and no object has address 0.
// The nursery never reuses one, and would take a century of allocating to reach this limit.
pub type Address = Int where 0 <= it <= 1 << 62

pub const null: Address = 0

// `words[i]` has the address `base + i`, and the objects are in `words[..top]`.
pub type Space { pub words: List<Int>, pub readonly base: Address, pub readonly top: Size = 0 }
  where top <= words.size

pub fn Space.new(bytes: Size, base: Address) -> Space {
  Space { words: List.filled(bytes / word_bytes, 0), base }
}

pub fn Space.free_words(self) -> Int { @words.size - @top }

pub fn Space.has_room(self, size: Size) -> Bool { size <= @free_words() }

// Adds an object whose references are null and whose data is zero, if there's room for it.
pub fn Space.allocate(edit self, shape: Shape) -> Address? {
  at = @top
  address = try @allocate_uncleared(shape)
  @words[at + 1..@top].fill(0)
  address
}

// The same, for memory that has never been used, and so is zero already.
pub fn Space.allocate_uncleared(edit self, shape: Shape) -> Address? {
  if not @has_room(shape.words()) { return none }

  at = @top
  @top += shape.words()
  @words[at] = header.encode(shape, 0)
  @base + at
}

// Adds a copy of an object under a new header, and returns its address. The room has to be there.
pub fn Space.add_copy(edit self, new_header: Int, fields: [Int]) -> Address {
  at = @top
  @top += 1 + fields.size
  @words[at] = new_header
  @words[at + 1..@top].copy_from(fields)
  @base + at
}

// Forgets every object, and gives the space new addresses.
pub fn Space.reset(edit self, base: Address) {
  @base = base
  @top = 0
}

// Returns where in `words` an object starts, or none if it isn't in this space.
pub inline fn Space.find(self, address: Int) -> Size? {
  // An address below the base wraps to a huge offset, so one comparison tests both ends.
  at = u64.wrap(address -% @base)
  if at < u64(@top) { Int(at) } else { none }
}

pub inline fn Space.offset_of(self, address: Int) -> Size {
  @find(address) else panic("this Ref is stale, or belongs to another heap")
}

pub inline fn Space.shape_at(self, at: Size) -> Shape { header.shape_of(@words[at]) }

// Returns where in `words` one of an object's reference fields is.
pub inline fn Space.field_at(self, at: Size, index: Int) -> Int {
  if not 0 <= index < @shape_at(at).references { panic("the object has no such reference field") }
  at + 1 + index
}

pub inline fn Space.data_at(self, at: Size) -> edit [Int] {
  shape = @shape_at(at)
  start = at + 1 + shape.references
  end = start + shape.data_words

  // This one test takes the place of the slice's three.
  if end > @words.size { panic("this Ref belongs to another heap") }
  @words[start..end]
}
