// Three groups and a part of a fourth.
const word_count = 200

type Bound = Int where 0 <= it <= word_count

fn expect_same_as_bools(stretches: [(Bound, Bound)]) {
  var marks = Marks.new(word_count), model = List.filled(word_count, false)
  for (start, end) in stretches {
    marks.mark(start, end)
    for at in start..end { model[at] = true }
  }

  packing = Packing.new(marks)
  for at in 0..word_count {
    expect packing.marks.is_marked(at) == model[at]
    expect packing.place_of(at) == model[..at].count(is_marked => is_marked)
  }
}

test "the marks and the places agree with a list of Bools" (stretches: List<(Bound, Bound)>) {
  expect_same_as_bools(stretches)
}

test "a stretch can start and end on either side of a group's edge" {
  expect_same_as_bools([(each(0, 1, 63, 64, 65), each(63, 64, 65, 128, 129, word_count))])
}
