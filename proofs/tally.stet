// Why the latest collection's tally stays true until the next one.

part of nursery

proof fn storing_keeps_tally(tally: Tally, was: Space, now: Space) {
  require is_tally_of(tally, was), now.extents == was.extents
  require every extent in was.extents { now.words[extent.start] == was.words[extent.start] }
  claim is_tally_of(tally, now)
}

proof fn allocation_keeps_tally(tally: Tally, was: Space, now: Space, shape: Shape) {
  require is_tally_of(tally, was), now.has_gained_empty(was, shape)
  claim is_tally_of(tally, now)
}
