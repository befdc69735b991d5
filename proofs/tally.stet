// Why the latest collection's tally stays true until the next one.

part of nursery

proof fn storing_keeps_tally(tally: Tally, was: Space, now: Space) {
  require is_tally_of(tally, was), now.extents == was.extents
  require every extent in was.extents { now.words[extent.start] == was.words[extent.start] }
  claim is_tally_of(tally, now)

  prove every age in 1..16 { bytes_of_age(now, age) == bytes_of_age(was, age) }
}

proof fn allocation_keeps_tally(tally: Tally, was: Space, now: Space, shape: Shape) {
  require is_tally_of(tally, was), now.has_gained_empty(was, shape)
  claim is_tally_of(tally, now)

  prove every age in 1..16 { bytes_of_age(now, age) == bytes_of_age(was, age) } by {
    new_object_has_no_age(was, now, shape, age)
  }
}

proof fn new_object_has_no_age(was: Space, now: Space, shape: Shape, age: Int) {
  require now.has_gained_empty(was, shape), age > 0
  claim bytes_of_age(now, age) == bytes_of_age(was, age)

  prove header.age_of(now.words[was.top]) == 0
  prove now.extents == was.extents + now.extents[was.top..]
  prove now.extents[was.top..].count(
    extent => header.age_of(now.words.get(extent.start) else 0) == age
  ) == 0
  prove every extent in was.extents { now.words.get(extent.start) == was.words.get(extent.start) }
  prove was.extents.count(extent => header.age_of(now.words.get(extent.start) else 0) == age)
    == was.extents.count(extent => header.age_of(was.words.get(extent.start) else 0) == age)
}
