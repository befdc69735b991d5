// The words that a full collection keeps, and where each goes once they're packed together.

const group_words = 64

// One bit for each word.
pub type Marks { groups: List<u64> }

pub spec fn Marks.room(self) -> Int { @groups.size * group_words }

pub spec fn Marks.has(self, at: Int) -> Bool {
  opaque

  0 <= at < @room() and has_bit(@groups[at / group_words], at % group_words)
}

// How many of the words before `end` are marked.
pub spec fn Marks.count_before(self, end: Int) -> Int {
  claim 0 <= result <= max(end, 0)

  if end <= 0 { 0 } else { @count_before(end - 1) + Int(@has(end - 1)) }
}

pub proof fn counting_a_stretch(marks: Marks, start: Int, end: Int) {
  spec count = marks.count_before(end) - marks.count_before(start)

  require 0 <= start <= end
  decreases end - start

  claim 0 <= count <= end - start
  claim if every at in start..end { marks.has(at) } { count == end - start }
  claim if every at in start..end { not marks.has(at) } { count == 0 }

  if start < end { counting_a_stretch(marks, start, end - 1) }
}

pub proof fn marking_adds_to_the_count(was: Marks, now: Marks, marked: Int, end: Int) {
  require 0 <= marked, now.has(marked), not was.has(marked)
  require every at in 0..end {
    if was.has(at) { now.has(at) }
  }

  decreases end
  claim now.count_before(end) >= was.count_before(end) + Int(marked < end)

  if end > 0 { marking_adds_to_the_count(was, now, marked, end - 1) }
}

pub fn Marks.new(words: Size) -> Marks {
  claim result.room() >= words and every at: Int { not result.has(at) }

  Marks { groups: List.filled(words.ceil_div(group_words), u64(0)) }
}

pub fn Marks.is_marked(self, at: Size) -> Bool {
  proved require at < @room()
  claim result == @has(at)

  ((@groups[at / group_words] >> (at % group_words)) & 1) == 1
}

// Marks the words in `start..end`.
pub inline fn Marks.mark(edit self, start: Size, end: Size) {
  proved require end <= @room()
  claim @room() == (old self).room()
  claim every word: Int { @has(word) == (start <= word < end or (old self).has(word)) }

  var at = start
  while at < end {
    invariant start <= at and (at <= end or at == start) and @groups.size == old @groups.size

    group = at / group_words
    next = min((group + 1) * group_words, end)
    @groups[group] |= bits_between(at % group_words, next - group * group_words)
    at = next
  }
}

fn bits_between(low: Int, high: Int) -> u64 {
  require 0 <= low < high <= group_words
  claim every bit in 0..64 { has_bit(result, bit) == (low <= bit < high) }

  (u64.max_value() <<% low) & (u64.max_value() >> (group_words - high))
}

// The finished marks, with a count of those before each group. That gives any word's new place
// without reading the heap, so a field can be updated whether or not its object has moved yet.
pub type Packing { pub readonly marks: Marks, counts: List<Size> }
  claim @counts.size == @marks.groups.size
  claim every group in 0..@counts.size { @counts[group] == @marks.count_before(64 * group) }

pub simd fn Packing.new(take marks: Marks) -> Packing {
  claim identical(result.marks, marks)
  claim never panics

  var counts = List.filled(marks.groups.size, Size(0)), count: Size = 0
  for group, bits in marks.groups {
    invariant count == marks.count_before(64 * group) and counts.size == marks.groups.size

    proof counting_a_group(marks, group, 63)
    proof counting_the_last_bit(bits)
    counts[group] = count
    count += bits.count_ones()
  }

  Packing { marks, counts }
}

// How many marked words come before this one.
pub inline fn Packing.place_of(self, at: Size) -> Size {
  proved require at < @marks.room()
  claim result == @marks.count_before(at)

  group = at / group_words
  proof counting_a_group(@marks, group, at % group_words)
  @counts[group] + count_below(@marks.groups[group], at % group_words)
}

fn count_below(bits: u64, end: Int) -> Int {
  require 0 <= end < group_words

  (bits & ~(u64.max_value() <<% end)).count_ones()
}

proof fn counting_one_more_bit(bits: u64, end: Int) {
  require 0 <= end < 63
  claim count_below(bits, end + 1) == count_below(bits, end) + Int(has_bit(bits, end)) by bits
}

proof fn counting_the_last_bit(bits: u64) {
  claim bits.count_ones() == count_below(bits, 63) + Int(has_bit(bits, 63)) by bits
}

proof fn counting_a_group(marks: Marks, group: Int, end: Int) {
  require 0 <= group < marks.groups.size, 0 <= end < 64
  decreases end
  claim marks.count_before(64 * group + end)
    == marks.count_before(64 * group) + count_below(marks.groups[group], end)

  if end > 0 {
    counting_a_group(marks, group, end - 1)
    counting_one_more_bit(marks.groups[group], end - 1)
  }
}
