// The words that a full collection keeps, and where each goes once they're packed together.

const group_words = 64

// One bit for each word.
pub type Marks { groups: List<u64> }

pub fn Marks.new(words: Size) -> Marks {
  Marks { groups: List.filled(words.ceil_div(group_words), u64(0)) }
}

pub fn Marks.is_marked(self, at: Size) -> Bool {
  ((@groups[at / group_words] >> (at % group_words)) & 1) == 1
}

// Marks the words in `start..end`.
pub inline fn Marks.mark(edit self, start: Size, end: Size) {
  var at = start
  while at < end {
    group = at / group_words
    next = min((group + 1) * group_words, end)
    @groups[group] |= bits_between(at % group_words, next - group * group_words)
    at = next
  }
}

fn bits_between(low: Int, high: Int) -> u64 {
  require 0 <= low < high <= group_words

  (u64.max_value() <<% low) & (u64.max_value() >> (group_words - high))
}

// The finished marks, with a count of those before each group. That gives any word's new place
// without reading the heap, so a field can be updated whether or not its object has moved yet.
pub type Packing { pub readonly marks: Marks, counts: List<Size> }

pub simd fn Packing.new(take marks: Marks) -> Packing {
  var counts = List.filled(marks.groups.size, Size(0)), count: Size = 0
  for group, bits in marks.groups {
    counts[group] = count
    count += bits.count_ones()
  }

  Packing { marks, counts }
}

// How many marked words come before this one.
pub inline fn Packing.place_of(self, at: Size) -> Size {
  group = at / group_words
  @counts[group] + count_below(@marks.groups[group], at % group_words)
}

fn count_below(bits: u64, end: Int) -> Int {
  require 0 <= end < group_words

  (bits & ~(u64.max_value() <<% end)).count_ones()
}
