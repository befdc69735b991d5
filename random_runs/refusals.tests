// Checks each object that an automatic heap refuses against the size of all that's alive.

import nursery { ObjectHeap, Ref, Shape, Sizes }
import random
import ./shapes { mixed_shape }

// Adds up the objects that the roots lead to, by the heap's public calls alone.
fn walked_bytes(heap: ObjectHeap, roots: [Ref?]) -> Int {
  var seen = Set<Ref>(), waiting = roots.filter_map(root => root), bytes = 0
  while waiting.pop() is some(object) {
    if seen.has(object) { continue }
    seen.add(object)
    bytes += heap.shape(object).bytes()
    for index in 0..heap.shape(object).references {
      if heap.get(object, index) is some(target) { waiting.push(target) }
    }
  }

  bytes
}

test "an automatic heap refuses nothing that old memory could hold with what's alive" (seed: u64) {
  set_time_limit(120s)
  var rng = random.new(seed)
  (young_bytes, old_bytes) = (rng.below(2000), rng.below(4000))
  sizes = Sizes { young_bytes, old_bytes, target_bytes: rng.below(1000) }
  var heap = ObjectHeap.new(sizes, :automatic)
  var roots: List<Ref?> = List.filled_by(1 + rng.below(8), _ => none)
  for _ in 0..300 {
    // Some of the objects take the very last word that's promised.
    spare_words = (old_bytes - walked_bytes(heap, roots)) / 8
    is_tight = spare_words > 0 and rng.below(5) == 0
    shape = if is_tight { Shape { data_words: spare_words - 1 } } else { mixed_shape(edit rng) }
    made = some(heap.allocate(shape, edit roots)) catch _ { none }
    expect made is not none or shape.words() > spare_words

    if made is some(object) and shape.references > 0 {
      heap.set(object, 0, roots[rng.below(roots.size)])
    }

    if not is_tight { roots[rng.below(roots.size)] = made }
  }
}
