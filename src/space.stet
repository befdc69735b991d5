// A stretch of memory that is filled from its start, one object after another.

import ./header { Shape, word_bytes }

// What a reference field holds. Addresses count words, and no object has address 0.
// The nursery never reuses one, and would take a century of allocating to reach this limit.
pub type Address = Int where 0 <= it <= 1 << 62

pub const cache_line_words = 8

pub const null: Address = 0

// Used memory is cleared this many words ahead of allocation, which costs less than clearing each
// object. It's fetched further ahead still, so that clearing doesn't wait for it.
const clear_distance = 256
const prefetch_distance = 2 * clear_distance

// Memory is fetched this many words ahead of the copies that are added to it.
const copy_distance = 128

// Objects are copied and searched in whole blocks, so that their sizes don't have to be predicted.
// A block may reach beyond the room for objects, into padding.
const copy_block = 16
pub const search_block = 8
const padding = copy_block

// `words[i]` has the address `base + i`, and the objects are in `words[..top]`. The words from
// there up to `cleared` are zero.
pub type Space {
  pub words: List<Int>,
  pub readonly room: Size,
  pub readonly base: Address,
  pub readonly top: Size = 0,
  cleared: Size,
} where top <= room, cleared <= room, room <= words.size

pub fn Space.new(bytes: Size, base: Address) -> Space {
  room = bytes / word_bytes
  Space { words: List.filled(room + padding, 0), room, base, cleared: room }
}

pub fn Space.grow(edit self, more_words: Size) {
  is_clear = @cleared == @room
  @words.grow_by(more_words, 0)
  @room += more_words
  if is_clear { @cleared = @room }
}

pub fn Space.free_words(self) -> Int { @room - @top }

pub fn Space.has_room(self, size: Size) -> Bool { size <= @free_words() }

// Adds an object whose references are null and whose data is zero, if there's room for it.
pub inline fn Space.allocate(edit self, shape: Shape) -> Int? {
  at = @top
  end = at + shape.words()
  if end > @cleared and not @clear_past(end) { return none }

  @top = end
  @words[at] = header.encode(shape, 0)
  @words.prefetch(at + prefetch_distance)
  @base + at
}

// Returns false if `end` is beyond the space.
fn Space.clear_past(edit self, end: Int) -> Bool {
  claim @top == old @top and result == (end <= @room)

  if end > @room { return false }

  limit = min(end + clear_distance, @room)
  @words[max(@top, @cleared)..limit].fill(0)
  @cleared = limit
  true
}

// Adds a copy of the object at `from.words[start]` under a new header, and returns its address. The
// room has to be there. It overwrites up to a block after the copy, which `clear_overrun` undoes.
pub inline fn Space.add_copy(
  edit self,
  from: Space,
  start: Size,
  size: Size,
  new_header: Int,
) -> Int {
  at = @top
  @top += size
  var done = 0
  loop {
    source = from.words[start + done..start + done + copy_block]
    edit copied = @words[at + done..at + done + copy_block]
    for k in 0..copy_block { copied[k] = source[k] }
    done += copy_block
    if done >= size { break }
  }

  @words[at] = new_header
  @words.prefetch(at + copy_distance)
  @words.prefetch(at + copy_distance + cache_line_words)
  @base + at
}

pub fn Space.clear_overrun(edit self) { @words[@top..@top + copy_block].fill(0) }

// Returns a bit for each word of a block that's at least `least`, among those before `end`.
pub inline fn Space.words_at_least(self, least: Int, start: Size, end: Size) -> u64 {
  block = @words[start..start + search_block]
  var found: u64 = 0
  for k in 0..search_block {
    found |= if block[k] >= least { u64(1) << k } else { 0 }
  }

  found & ((u64(1) << min(end - start, search_block)) - 1)
}

// Forgets every object, and gives the space new addresses.
pub fn Space.reset(edit self, base: Address) {
  @base = base
  @top = 0
  @cleared = 0
}

// Returns where in `words` an object starts, or none if it isn't in this space.
pub inline fn Space.find(self, address: Int) -> Size? {
  // An address below the base wraps to a huge offset, so one comparison tests both ends.
  at = u64.wrap(address -% @base)
  if at < u64(@top) { Int(at) } else { none }
}

pub inline fn Space.offset_of(self, address: Int) -> Size {
  @find(address) else panic("this Ref is stale, or belongs to another heap")
}

pub inline fn Space.shape_at(self, at: Size) -> Shape { header.shape_of(@words[at]) }

// Returns where in `words` one of an object's reference fields is.
pub inline fn Space.field_at(self, at: Size, index: Int) -> Int {
  if not 0 <= index < @shape_at(at).references { panic("the object has no such reference field") }
  at + 1 + index
}

pub inline fn Space.data_at(self, at: Size) -> edit [Int] {
  shape = @shape_at(at)
  start = at + 1 + shape.references
  end = start + shape.data_words

  // This one test takes the place of the slice's three.
  if end > @words.size { panic("this Ref belongs to another heap") }
  @words[start..end]
}

// Starts loading an object's first block.
pub inline fn Space.prefetch(self, address: Int) {
  at = address -% @base
  for word in 0..=copy_block by cache_line_words { @words.prefetch(at +% word) }
}
