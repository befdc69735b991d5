// Functions that nothing calls. Each stands for any caller, to claim what a call's own claims
// can't.

part of nursery

// `data` lends a place, and so can't have claims. This caller changes one of the words that it's
// lent.
fn write_data(edit heap: ObjectHeap, object: Ref, index: Int, value: Int) {
  claim heap.spans(object)
  claim if (old heap).is_sound() and (old heap).knows(object) {
    heap.is_sound() and heap.knows_all_of(old heap)
  }

  // It changes one of the object's data words, and nothing else.
  spec shape = (old heap).shape_of(object)
  claim 0 <= index < shape.data_words
  claim heap.differs_only_in(old heap, object, 1 + shape.references + index, 1)
  claim heap.word(object, 1 + shape.references + index) == value

  heap.data(object)[index] = value
  proof if (old heap).is_sound() and (old heap).knows(object) {
    storing_keeps_tally(heap.last_collection.kept_bytes_by_age, old heap.young, heap.young)
  }
}

// The calls' own claims would let them refuse a good Ref or index by panicking. This caller's
// arguments are good.
fn use_object(edit heap: ObjectHeap, object: Ref, index: Int, target: Ref?) {
  proved require heap.is_sound() and heap.has(object)
  proved require if target is some(stored) { heap.has(stored) }
  claim never panics

  _ = heap.age(object)
  shape = heap.shape(object)
  if 0 <= index < shape.data_words { _ = heap.data(object)[index] }
  if 0 <= index < shape.references {
    _ = heap.get(object, index)
    heap.set(object, index, target)
  }
}

// The same, for a copy.
fn copy_good_run(
  edit heap: ObjectHeap,
  source: Ref,
  from: Int,
  destination: Ref,
  to: Int,
  count: Int,
) {
  proved require heap.is_sound() and heap.has(source) and heap.has(destination)
  proved require heap.has_run(source, from, count) and heap.has_run(destination, to, count)
  claim never panics

  heap.copy_references(source, from, destination, to, count)
}
