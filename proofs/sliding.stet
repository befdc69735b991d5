// What holds as a full collection of a sound heap slides the marked old objects together.

part of nursery

spec fn Moves.destination(self, address: Int) -> Int {
  at = address - @base
  if not 0 <= at < @top {
    address
  } else if @packing.marks.has(at) {
    @base + @top + @packing.marks.count_before(at)
  } else {
    null
  }
}

// The reference fields before `end` have their new addresses, and nothing else differs.
spec fn Moves.has_forwarded(self, now: Space, was: Space, end: Int) -> Bool {
  now.extents == was.extents
    and now.base == was.base
    and now.room == was.room
    and every at in 0..now.words.size {
      now.words[at]
        == if at < end and was.is_field(at) { @destination(was.words[at]) } else { was.words[at] }
    }
}

spec fn Moves.has_forwarded_roots(self, now: [Ref?], was: [Ref?]) -> Bool {
  now.size == was.size and every index in 0..now.size {
    (now[index] is none) == (was[index] is none)
      and (now[index]?.address else null) == @destination(was[index]?.address else null)
  }
}

spec fn marks_whole_objects(marks: Marks, holder: Space) -> Bool {
  opaque

  every at in 0..holder.top { marks.has(at) == marks.has(holder.extents[at].start) }
}

// Each object was a marked one, has the same words, and lies where the marks say.
spec fn has_only_survivors(now: Space, was: Space, marks: Marks) -> Bool {
  opaque

  every at in 0..now.top {
    extent = now.extents[at]
    was.is_header(extent.origin)
      and marks.has(extent.origin)
      and marks.count_before(extent.origin) == extent.start
      and was.extents[extent.origin].data_start - extent.origin == extent.data_start - extent.start
      and was.extents[extent.origin].end - extent.origin == extent.end - extent.start
      and was.words.get(extent.origin + at - extent.start) == now.words[at]
  }
}

// Each marked object that started before `end` is there.
spec fn has_all_survivors(now: Space, was: Space, marks: Marks, end: Int) -> Bool {
  opaque

  every at in 0..end {
    if was.is_header(at) and marks.has(at) {
      now.is_header(marks.count_before(at)) and now.extents[marks.count_before(at)].origin == at
    }
  }
}

spec fn has_slid(now: Space, was: Space, marks: Marks, end: Int) -> Bool {
  now.top == marks.count_before(end)
    and has_only_survivors(now, was, marks)
    and has_all_survivors(now, was, marks, end)
}

// The objects before `end` are done, and the rest lie as they did.
spec fn is_sliding(now: Space, was: Space, marks: Marks, end: Int) -> Bool {
  has_slid(now, was, marks, end)
    and was.is_boundary(end)
    and now.room == was.room
    and every at in end..now.words.size { now.words[at] == was.words[at] }
}

proof fn counting_an_object(was: Space, marks: Marks, at: Int, shape: Shape) {
  spec end = at + shape.words()

  require was.has_true_headers(), marks_whole_objects(marks, was)
  require was.is_header(at), shape == header.shape_of(was.words[at])

  claim was.extents[at].data_start == at + 1 + shape.references and was.extents[at].end == end
  claim was.is_boundary(end) and every inner in at + 1..end { not was.is_header(inner) }
  claim marks.count_before(end)
    == marks.count_before(at) + if marks.has(at) { shape.words() } else { 0 }

  counting_a_stretch(marks, at, end)
}

proof fn skipping_an_object(now: Space, was: Space, marks: Marks, at: Int, shape: Shape) {
  require was.has_true_headers(), marks_whole_objects(marks, was), is_sliding(now, was, marks, at)
  require was.is_header(at), shape == header.shape_of(was.words[at]), not marks.has(at)
  claim is_sliding(now, was, marks, at + shape.words())

  counting_an_object(was, marks, at, shape)
}

proof fn sliding_an_object(
  before: Space,
  now: Space,
  was: Space,
  marks: Marks,
  at: Int,
  shape: Shape,
) {
  require was.has_true_headers(), marks_whole_objects(marks, was)
  require is_sliding(before, was, marks, at), now.has_slid_one(before, at, shape)
  require was.is_header(at), shape == header.shape_of(was.words[at]), marks.has(at)
  claim is_sliding(now, was, marks, at + shape.words())

  counting_an_object(was, marks, at, shape)
  prove has_all_survivors(now, was, marks, at + shape.words())
}

proof fn sliding_keeps_headers(now: Space, was: Space, marks: Marks) {
  require was.has_true_headers(), has_only_survivors(now, was, marks)
  claim now.has_true_headers()
}
