// Why the latest collection's tally stays true until the next one.

part of nursery

proof fn storing_keeps_tally(tally: Tally, was: Space, now: Space) {
  require is_tally_of(tally, was), now.extents == was.extents
  require every extent in was.extents { now.words[extent.start] == was.words[extent.start] }
  claim is_tally_of(tally, now)
}

proof fn allocation_keeps_tally(tally: Tally, was: Space, now: Space, shape: Shape) {
  require is_tally_of(tally, was), now.has_gained_empty(was, shape)
  claim is_tally_of(tally, now)
}

// The size of the young objects that were at least this old.
spec fn Snapshot.words_from_age(self, age: Int) -> Int {
  @young.extents.count(extent => @age_at(extent.start) >= age)
}

proof fn tally_counts_older_words(tally: Tally, began: Snapshot, age: Int) {
  require is_tally_of(tally, began.young), 1 <= age <= 16
  decreases 16 - age
  claim tally[age..].sum() == 8 * began.words_from_age(age)

  if age < 16 {
    tally_counts_older_words(tally, began, age + 1)
    prove tally[age] == 8 * began.young.extents.count(extent => began.age_at(extent.start) == age)
  }
}
