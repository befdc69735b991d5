// A stretch of memory that is filled from its start, one object after another.

import ./header { Shape, word_bytes }
import ./layout { Extent, describes, is_layout, with_object }

// What a reference field holds. Addresses count words, and no object has address 0.
// The nursery never reuses one, and would take a century of allocating to reach this limit.
pub type Address = Int where 0 <= it <= 1 << 62

pub const cache_line_words = 8

pub const null: Address = 0

// Used memory is cleared this many words ahead of allocation, which costs less than clearing each
// object. It's fetched further ahead still, so that clearing doesn't wait for it.
const clear_distance = 256
const prefetch_distance = 2 * clear_distance

// Memory is fetched this many words ahead of the copies that are added to it.
const copy_distance = 128

// The system only provides a page once it's written, and much of a huge array may never have been.
// So a full collection leaves alone a stretch of this many words that's blank and would stay so.
const page_words = 512

// Objects are copied and searched in whole blocks, so that their sizes don't have to be predicted.
// A block may reach beyond the room for objects, into padding.
pub const copy_block = 16
pub const search_block = 8
const padding = copy_block

// `words[i]` has the address `base + i`, and the objects are in `words[..top]`. The words from
// there up to `cleared` are zero.
pub type Space {
  pub words: List<Int>,
  pub readonly room: Size,
  pub readonly base: Address,
  pub readonly top: Size = 0,
  cleared: Size,
  pub readonly extents: ProofOnly<List<Extent>> = proof_only([]),
} where top <= room, cleared <= room, room + padding == words.size
  claim @extents.size == @top and is_layout(@extents)

pub spec fn Space.is_header(self, at: Int) -> Bool { 0 <= at < @top and @extents[at].start == at }

pub spec fn Space.is_boundary(self, at: Int) -> Bool { at == @top or @is_header(at) }

// Whether a word is a reference field.
pub spec fn Space.is_field(self, at: Int) -> Bool {
  0 <= at < @top and @extents[at].start < at < @extents[at].data_start
}

pub spec fn Space.has_only_fields(self, start: Int, end: Int) -> Bool {
  start <= end <= @top and every at in start..end { @is_field(at) }
}

pub spec fn Space.has_object(self, address: Int) -> Bool { @is_header(address - @base) }

// Each object's header gives its true shape.
pub spec fn Space.has_true_headers(self) -> Bool {
  every at in 0..@top {
    if @is_header(at) { describes(@words[at], @extents[at]) }
  }
}

pub proof fn shape_gives_extent(holder: Space, at: Size, shape: Shape) {
  require holder.has_true_headers(),
    holder.is_header(at),
    shape == header.shape_of(holder.words[at])
  claim holder.has_only_fields(at + 1, at + 1 + shape.references)
  claim every word in at + 1 + shape.references..at + shape.words() { not holder.is_field(word) }
  claim holder.is_boundary(at + shape.words())
}

// The words that allocation takes to be zero really are.
pub spec fn Space.is_clear_ahead(self) -> Bool {
  every at in @top..@cleared { @words[at] == 0 }
}

// Every word from here on is zero, even the padding.
pub spec fn Space.is_blank_from(self, start: Int) -> Bool {
  every at in 0..@words.size { at < start or @words[at] == 0 }
}

// The space has all the objects that it had, and they're as they were.
pub spec fn Space.starts_with(self, earlier: Space) -> Bool {
  @top >= earlier.top and every at in 0..earlier.top {
    @words[at] == earlier.words[at] and @extents[at] == earlier.extents[at]
  }
}

// One word has been stored into, and nothing else differs.
pub spec fn Space.has_stored(self, earlier: Space, at: Int, word: Int) -> Bool {
  @extents == earlier.extents
    and @base == earlier.base
    and @room == earlier.room
    and every other in 0..@words.size {
      @words[other] == if other == at { word } else { earlier.words[other] }
    }
}

// The space has gained one object, and those that it had are as they were.
pub spec fn Space.has_gained(self, earlier: Space, shape: Shape, origin: Int) -> Bool {
  @top == earlier.top + shape.words()
    and @extents == with_object(earlier.extents, shape, origin)
    and every at in 0..earlier.top { @words[at] == earlier.words[at] }
}

// The space has gained one object of age 0, whose references are null and whose data is zero.
pub spec fn Space.has_gained_empty(self, earlier: Space, shape: Shape) -> Bool {
  @has_gained(earlier, shape, 0)
    and @words[earlier.top] == header.encode(shape, 0)
    and every at in earlier.top + 1..@top { @words[at] == 0 }
}

// The space has gained the object whose words lay at `start`, and no other word differs.
pub spec fn Space.has_slid_one(self, earlier: Space, start: Int, shape: Shape) -> Bool {
  @has_gained(earlier, shape, start)
    and @base == earlier.base
    and @room == earlier.room
    and (every at in earlier.top..@top {
      earlier.words.get(start + at - earlier.top) == @words[at]
    })
    and every at in @top..@words.size { @words[at] == earlier.words[at] }
}

pub fn Space.new(bytes: Size, base: Address) -> Space {
  claim result.is_blank_from(0) and result.is_clear_ahead()

  room = bytes / word_bytes
  Space { words: List.filled(room + padding, 0), room, base, cleared: room }
}

// Makes a space with no room, which can grow by `words` without asking for more memory.
pub fn Space.reserving(words: Size, base: Address) -> Space {
  claim result.is_blank_from(0) and result.is_clear_ahead()

  var empty = Space.new(0, base)
  empty.words.reserve_exact(words)
  empty
}

pub fn Space.grow(edit self, more_words: Size) {
  claim every at in 0..@top { @words[at] == (old @words)[at] }
  claim if (old self).is_blank_from(@top) { @is_blank_from(@top) }

  is_clear = @cleared == @room
  @words.grow_by(more_words, 0)
  @room += more_words
  if is_clear { @cleared = @room }
}

pub fn Space.free_words(self) -> Int { @room - @top }

pub fn Space.has_room(self, size: Size) -> Bool { size <= @free_words() }

// Adds an object whose references are null and whose data is zero, if there's room for it.
pub inline fn Space.allocate(edit self, shape: Shape) -> Int? {
  claim (result is not none) == (old self).has_room(shape.words())
  claim if result is some(address) {
    address == @base + old @top
  } else {
    identical(self, old self)
  }

  claim if result is not none { @has_gained(old self, shape, 0) }
  claim if result is not none and (old self).is_clear_ahead() { @has_gained_empty(old self, shape) }
  claim if (old self).is_clear_ahead() { @is_clear_ahead() }
  claim if (old self).is_blank_from(old @top) { @is_blank_from(@top) }
  claim if (old self).has_true_headers() { @has_true_headers() }

  at = @top
  end = at + shape.words()
  if end > @cleared and not @clear_past(end) { return none }

  @top = end
  @extents = proof_only(with_object(@extents, shape, 0))
  @words[at] = header.encode(shape, 0)
  @words.prefetch(at + prefetch_distance)
  @base + at
}

// Returns false if `end` is beyond the space.
fn Space.clear_past(edit self, end: Int) -> Bool {
  require end > @top, end > @cleared
  claim @top == old @top and result == (end <= @room)
  claim if result { end <= @cleared } else { identical(self, old self) }
  claim every at in 0..@words.size {
    @words[at] == if max(@top, old @cleared) <= at < @cleared { 0 } else { (old @words)[at] }
  }

  if end > @room { return false }

  limit = min(end + clear_distance, @room)
  @words[max(@top, @cleared)..limit].fill(0)
  @cleared = limit
  true
}

// Adds a copy of the object at `from.words[start]` under a new header, and returns its address. The
// room has to be there. It overwrites up to a block after the copy, which `clear_overrun` undoes.
pub inline fn Space.add_copy(
  edit self,
  from: Space,
  start: Size,
  shape: Shape,
  new_header: Int,
) -> Int {
  claim result == @base + old @top and @has_gained(old self, shape, start)
  claim @words[old @top] == new_header
  claim start + shape.words() <= from.words.size
  claim every at in old @top + 1..@top { @words[at] == from.words[start + at - old @top] }
  claim if (old self).is_blank_from(old @top + copy_block) { @is_blank_from(@top + copy_block) }

  at = @top
  size = shape.words()
  @top += size
  @extents = proof_only(with_object(@extents, shape, start))
  var done = 0
  loop {
    invariant 0 <= done < size and (done == 0 or start + done <= from.words.size)
    invariant every word in 0..@words.size {
      @words[word]
        == if at <= word < at + done { from.words[start + word - at] } else { (old @words)[word] }
    }

    source = from.words[start + done..start + done + copy_block]
    edit copied = @words[at + done..at + done + copy_block]
    for k in 0..copy_block { copied[k] = source[k] }
    done += copy_block
    if done >= size { break }
  }

  @words[at] = new_header
  @words.prefetch(at + copy_distance)
  @words.prefetch(at + copy_distance + cache_line_words)
  @base + at
}

pub fn Space.clear_overrun(edit self) {
  claim every at in 0..@top { @words[at] == (old @words)[at] }
  claim if (old self).is_blank_from(@top + copy_block) { @is_blank_from(@top) }

  @words[@top..@top + copy_block].fill(0)
}

// Adds an object whose words are left from before a `reset`, at or beyond the top.
pub inline fn Space.add_slid(edit self, start: Size, shape: Shape) {
  proved require @top <= start and start + shape.words() <= @room
  claim @has_slid_one(old self, start, shape)
  claim never panics

  at = @top
  @top += shape.words()
  @extents = proof_only(with_object(@extents, shape, start))
  if start == at { return }

  var done = 0
  while done < shape.words() {
    invariant every word in 0..@words.size {
      @words[word] == (old @words)[if at <= word < at + done { start + word - at } else { word }]
    }

    size = min(shape.words() - done, page_words)
    (from, to) = (start + done, at + done)
    if size < page_words or not @is_blank(from, size) or not @is_blank(to, size) {
      @words.copy_items(from, to, size)
    }

    done += size
  }
}

// Makes all the free room blank, given that it already is from `end` on.
pub fn Space.clear_freed(edit self, end: Size) {
  proved require @top <= end <= @room
  claim every at in 0..@words.size {
    @words[at] == if @top <= at < end { 0 } else { (old @words)[at] }
  }

  claim never panics

  var at = @top
  while at < end {
    size = min(end - at, page_words)
    if not @is_blank(at, size) { @words[at..at + size].fill(0) }
    at += size
  }

  @cleared = @room
}

fn Space.is_blank(self, start: Size, size: Size) -> Bool {
  proved require start + size <= @room
  claim if result {
    every at in start..start + size { @words[at] == 0 }
  }

  @words[start..start + size].all(word => word == 0)
}

// Returns a bit for each word of a block that's at least `least`, among those before `end`.
pub inline fn Space.words_at_least(self, least: Int, start: Size, end: Size) -> u64 {
  proved require start <= end <= @room
  claim every k in 0..64 {
    has_bit(result, k) == (k < search_block and start + k < end and @words[start + k] >= least)
  }

  block = @words[start..start + search_block]
  var found: u64 = 0
  for k in 0..search_block {
    found |= if block[k] >= least { u64(1) << k } else { 0 }
  }

  found & ((u64(1) << min(end - start, search_block)) - 1)
}

// Forgets every object, and gives the space new addresses.
pub fn Space.reset(edit self, base: Address) {
  @base = base
  @top = 0
  @extents = proof_only([])
  @cleared = 0
}

// Returns where in `words` an object starts, or none if it isn't in this space.
pub inline fn Space.find(self, address: Int) -> Size? {
  // An address below the base wraps to a huge offset, so one comparison tests both ends.
  at = u64.wrap(address -% @base)
  if at < u64(@top) { Int(at) } else { none }
}

pub inline fn Space.offset_of(self, address: Int) -> Size {
  @find(address) else panic("this Ref is stale, or belongs to another heap")
}

pub inline fn Space.shape_at(self, at: Size) -> Shape { header.shape_of(@words[at]) }

// Returns where in `words` one of an object's reference fields is.
pub inline fn Space.field_at(self, at: Size, index: Int) -> Int {
  if not 0 <= index < @shape_at(at).references { panic("the object has no such reference field") }
  at + 1 + index
}

// Returns where in `words` a run of an object's reference fields starts. An empty run may start
// just after the last field.
pub inline fn Space.run_at(self, at: Size, index: Int, count: Int) -> Int {
  // The count is subtracted, since adding it to the index could overflow.
  if count < 0 or not 0 <= index <= @shape_at(at).references - count {
    panic("the object has no such reference field")
  }

  at + 1 + index
}

pub inline fn Space.data_at(self, at: Size) -> edit [Int] {
  shape = @shape_at(at)
  start = at + 1 + shape.references
  end = start + shape.data_words

  // This one test takes the place of the slice's three.
  if end > @words.size { panic("this Ref belongs to another heap") }
  @words[start..end]
}

// Starts loading an object's first block.
pub inline fn Space.prefetch(self, address: Int) {
  at = address -% @base
  for word in 0..=copy_block by cache_line_words { @words.prefetch(at +% word) }
}
