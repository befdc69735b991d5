// The objects that a full collection has found, and has yet to scan.
//
// A stack of objects could grow as large as the heap. This has a bit for each word, and stacks only
// the groups that have a bit set, so it can't fill up however deep or wide a structure is.

import masks

const group_words = 64

pub type Worklist { groups: List<u64>, stack: List<Size>, size: Size = 0 }

pub fn Worklist.new(words: Size) -> Worklist {
  group_count = words.ceil_div(group_words)
  Worklist { groups: List.filled(group_count, u64(0)), stack: List.filled(group_count, Size(0)) }
}

// Adds the object that starts at this word, unless it's there already.
pub inline fn Worklist.add(edit self, at: Size) {
  group = at / group_words
  if @groups[group] == 0 {
    @stack[@size] = group
    @size += 1
  }

  @groups[group] |= u64(1) << (at % group_words)
}

// Removes and returns one of the objects.
pub inline fn Worklist.pop(edit self) -> Size? {
  if @size == 0 { return none }

  group = @stack[@size - 1]
  bits = @groups[group]
  @groups[group] = masks.clear_first_set_bit(bits)
  if @groups[group] == 0 { @size -= 1 }
  group * group_words + masks.first_set_bit(bits)
}
