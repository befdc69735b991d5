// A stretch of memory that is filled from its start, one object after another.

import ./header { Shape, word_bytes }

// What a reference field holds. Addresses count words, and no object has address 0.
// The nursery never reuses one, and would take a century of allocating to reach this limit.
pub type Address = Int where 0 <= it <= 1 << 62

pub const null: Address = 0

// `words[i]` has the address `base + i`, and the objects are in `words[..top]`.
pub type Space { pub words: List<Int>, pub readonly base: Address, pub readonly top: Size = 0 }
  where top <= words.size

pub fn Space.new(bytes: Size, base: Address) -> Space {
  Space { words: List.filled(bytes / word_bytes, 0), base }
}

pub fn Space.free_words(self) -> Int { @words.size - @top }

pub fn Space.has_room(self, size: Size) -> Bool { size <= @free_words() }

// Adds an object whose references are null and whose data is zero, if there's room for it.
pub fn Space.allocate(edit self, shape: Shape) -> Address? {
  at = @top
  address = try @allocate_uncleared(shape)
  @words[at + 1..@top].fill(0)
  address
}

// The same, for memory that has never been used, and so is zero already.
pub fn Space.allocate_uncleared(edit self, shape: Shape) -> Address? {
  if not @has_room(shape.words()) { return none }

  at = @top
  @top += shape.words()
  @words[at] = header.encode(shape, 0)
  @base + at
}

// Adds a copy of an object under a new header, and returns its address. The room has to be there.
pub fn Space.add_copy(edit self, new_header: Int, fields: [Int]) -> Address {
  at = @top
  @top += 1 + fields.size
  @words[at] = new_header
  @words[at + 1..@top].copy_from(fields)
  @base + at
}

// Forgets every object, and gives the space new addresses.
pub fn Space.reset(edit self, base: Address) {
  @base = base
  @top = 0
}

// Returns where in `words` an object starts.
pub fn Space.offset_of(self, address: Address) -> Size {
  at = address - @base
  if not 0 <= at < @top { panic("this Ref is stale, or belongs to another heap") }
  at
}

// Returns where in `words` one of an object's reference fields is.
pub fn Space.field_offset(self, address: Address, index: Int) -> Size {
  at = @offset_of(address)
  if not 0 <= index < header.shape_of(@words[at]).references {
    panic("the object has no such reference field")
  }

  at + 1 + index
}

pub fn Space.field(self, address: Address, index: Int) -> Address {
  @words[@field_offset(address, index)]
}

pub fn Space.header_of(self, address: Address) -> Int { @words[@offset_of(address)] }

pub fn Space.data_of(self, address: Address) -> edit [Int] {
  at = @offset_of(address)
  shape = header.shape_of(@words[at])
  @words[at + 1 + shape.references..at + shape.words()]
}
