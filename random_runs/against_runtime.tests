// Compares an automatic heap with one whose runtime starts each collection itself.

import nursery { ObjectHeap, Ref, Shape, Sizes }
import random
import ./shapes { mixed_shape }

// A runtime that starts its own collections, by the rules for automatic ones.
type ByHand { heap: ObjectHeap, roots: List<Ref?>, strandings_to_ignore: Int = 0 }

// Returns whether it stranded survivors that call for a full collection.
fn ByHand.collect(edit self) -> Bool {
  has_stranded = @heap.collect(edit @roots).stranded_bytes > 0
  @strandings_to_ignore -= 1
  has_stranded and @strandings_to_ignore < 0
}

fn ByHand.collect_full(edit self) {
  @strandings_to_ignore = if @heap.collect_full(edit @roots).stranded_bytes > 0 { 16 } else { 0 }
}

fn ByHand.allocate(edit self, shape: Shape, sizes: Sizes) -> Ref? {
  bytes = shape.bytes()
  if bytes > sizes.young_bytes and bytes > sizes.old_bytes { return none }

  (report, before) = (@heap.last_collection, @heap.usage())
  young_bytes = before.young_used_bytes + before.young_free_bytes
  is_skipped = bytes <= before.old_free_bytes < report.stranded_bytes
    and 64 * (young_bytes - report.kept_bytes) < young_bytes
  has_stranded = before.young_free_bytes < bytes <= young_bytes and not is_skipped and @collect()
  usage = @heap.usage()
  if has_stranded or bytes > max(usage.young_free_bytes, usage.old_free_bytes) { @collect_full() }
  @heap.allocate_young(shape) else @heap.allocate_old(shape)
}

test "automatic full collections are the ones that a runtime would start by hand" (seed: u64) {
  set_time_limit(120s)
  var rng = random.new(seed)
  sizes = Sizes {
    young_bytes: rng.below(3000),
    old_bytes: rng.below(3000),
    target_bytes: rng.below(300),
  }

  var roots: List<Ref?> = List.filled_by(1 + rng.below(20), _ => none)
  var heap = ObjectHeap.new(sizes, :automatic)
  var by_hand = ByHand { heap: ObjectHeap.new(sizes), roots: copy roots }
  for _ in 0..1000 {
    match rng.below(200) {
      0 => {
        heap.collect_full(edit roots)
        by_hand.collect_full()
      }
      1..=4 => {
        heap.collect(edit roots)
        _ = by_hand.collect()
      }
      else => {}
    }

    shape = mixed_shape(edit rng)
    made = some(heap.allocate(shape, edit roots)) catch _ { none }
    expect made == by_hand.allocate(shape, sizes) and roots == by_hand.roots
    expect heap.totals == by_hand.heap.totals
    expect heap.last_collection == by_hand.heap.last_collection

    (slot, target) = (rng.below(roots.size), roots[rng.below(roots.size)])
    if made is some(object) and shape.references > 0 {
      heap.set(object, 0, target)
      by_hand.heap.set(object, 0, target)
    }

    roots[slot] = made
    by_hand.roots[slot] = made
  }
}
