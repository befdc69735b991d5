// The objects that a full collection has found, and has yet to scan.
//
// A stack of objects could grow as large as the heap. This has a bit for each word, and stacks only
// the groups that have a bit set, so it can't fill up however deep or wide a structure is.

import masks

const group_words = 64

pub type Worklist { groups: List<u64>, stack: List<Size>, size: Size = 0 }
  // The stack has each group that isn't empty, once.
  claim @stack.size == @groups.size and @size == @groups.count(bits => bits != 0)
  claim @size <= @stack.size
    and every index in 0..@size { @stack[index] < @groups.size and @groups[@stack[index]] != 0 }
  claim @size <= @stack.size and every later in 0..@size {
    every earlier in 0..later { @stack[earlier] != @stack[later] }
  }

pub spec fn Worklist.room(self) -> Int { @groups.size * group_words }

pub spec fn Worklist.has(self, at: Int) -> Bool {
  opaque

  0 <= at < @room() and has_bit(@groups[at / group_words], at % group_words)
}

pub fn Worklist.new(words: Size) -> Worklist {
  claim result.room() >= words and every at: Int { not result.has(at) }

  group_count = words.ceil_div(group_words)
  Worklist { groups: List.filled(group_count, u64(0)), stack: List.filled(group_count, Size(0)) }
}

// Adds the object that starts at this word, unless it's there already.
pub inline fn Worklist.add(edit self, at: Size) {
  proved require at < @room()
  claim @room() == (old self).room()
  claim every other: Int { @has(other) == (other == at or (old self).has(other)) }
  claim never panics

  group = at / group_words
  if @groups[group] == 0 {
    @stack[@size] = group
    @size += 1
  }

  @groups[group] |= u64(1) << (at % group_words)
}

// Removes and returns one of the objects.
pub inline fn Worklist.pop(edit self) -> Size? {
  claim @room() == (old self).room()
  claim every other: Int { @has(other) == (other != result and (old self).has(other)) }
  claim if result is some(at) {
    (old self).has(at)
  } else {
    every other: Int { not @has(other) }
  }

  claim never panics

  if @size == 0 { return none }

  group = @stack[@size - 1]
  bits = @groups[group]
  @groups[group] = masks.clear_first_set_bit(bits)
  if @groups[group] == 0 { @size -= 1 }
  group * group_words + masks.first_set_bit(bits)
}
