// Compares every word of the heap with the plain heap's, on loads that are too large for the model.

import nursery { ObjectHeap, Ref, Shape, Sizes, address_of }
import random
import ../models/plain_heap { PlainHeap, PlainReport }
import ./shapes { mixed_shape }

type Twins { heap: ObjectHeap, plain: PlainHeap, roots: List<Ref?>, plain_roots: List<Int> }

fn Twins.new(sizes: Sizes, slots: Size) -> Twins {
  Twins {
    heap: ObjectHeap.new(sizes),
    plain: PlainHeap.new(sizes.young_bytes, sizes.old_bytes, sizes.target_bytes),
    roots: List.filled_by(slots, _ => none),
    plain_roots: List.filled(slots, 0),
  }
}

fn Twins.compare(self) {
  expect @roots.map(root => address_of(root)) == @plain_roots
  expect nursery.young_words(@heap) == @plain.young.words
  expect nursery.old_words(@heap) == @plain.tenured.words
  expect @heap.promotion_age == @plain.promotion_age

  report = @heap.last_collection
  expect @plain.report == PlainReport {
    kept_bytes_by_age: report.kept_bytes_by_age,
    stranded_bytes: report.stranded_bytes,
    scanned_cards: report.scanned_cards,
    scanned_bytes: report.scanned_bytes,
  }
}

fn Twins.allocate_old(edit self, shape: Shape) -> Ref? {
  object = @heap.allocate_old(shape)
  expect object.map(made => address_of(made))
    == @plain.allocate_old(shape.references, shape.data_words)
  object
}

fn Twins.allocate(edit self, shape: Shape) -> Ref? {
  collections = @heap.totals.collections
  made = some(@heap.allocate(shape, edit @roots)) catch _ { none }
  expect made.map(object => address_of(object))
    == @plain.allocate(shape.references, shape.data_words, edit @plain_roots)
  if @heap.totals.collections > collections { @compare() }

  // The data could be mistaken for a young address, or for the header of an object that has moved.
  object = try made
  for index, edit word in @heap.data(object) {
    word = if index % 2 == 0 { address_of(object) } else { -index }
    @plain.write(address_of(object) + 1 + shape.references + index, word)
  }

  object
}

fn Twins.store_at_random(edit self, object: Ref, target: Ref?, edit rng: random.Rng) {
  references = @heap.shape(object).references
  if references == 0 { return }

  index = rng.below(references)
  @heap.set(object, index, target)
  @plain.set(address_of(object), index, address_of(target))
}

// Makes objects that point at each other, and stores `percent_kept` in 100 into old ones.
fn Twins.run(edit self, objects: Int, array_length: Int, percent_kept: Int, edit rng: random.Rng) {
  array = @allocate_old(Shape { references: array_length }) else panic("the array has to fit")
  var holders: List<Ref> = [array]
  for _ in 0..objects {
    object = @allocate(mixed_shape(edit rng)) else continue
    for _ in 0..rng.below(2) + Int(rng.below(8) == 0) {
      @store_at_random(object, @roots[rng.below(@roots.size)], edit rng)
    }

    slot = rng.below(@roots.size)
    if @roots[slot] is some(root) and root.is_old() { holders.push(root) }
    @roots[slot] = object
    @plain_roots[slot] = address_of(object)

    if rng.below(100) >= percent_kept { continue }
    if @allocate_old(mixed_shape(edit rng)) is some(holder) { holders.push(holder) }
    for target in [some(object), if rng.below(2) == 0 { none } else { some(array) }] {
      holder = if rng.below(2) == 0 { array } else { holders[rng.below(holders.size)] }
      @store_at_random(holder, target, edit rng)
    }
  }

  @compare()
}

test "the heap agrees with the plain heap, word for word" (seed: u64) {
  set_time_limit(120s)
  var rng = random.new(seed)
  array_length = rng.below(3000)
  young_bytes = 100 + rng.below(20_000)
  sizes = Sizes {
    young_bytes,
    old_bytes: 8 + 8 * array_length + rng.below(100_000),
    target_bytes: rng.below(young_bytes),
  }

  var twins = Twins.new(sizes, 1 + rng.below(20))
  twins.run(2000, array_length, rng.below(10), edit rng)
}

test "the heap agrees with the plain heap, with a nursery of 4 MiB" {
  set_time_limit(120s)
  var rng = random.new(1)
  sizes = Sizes { young_bytes: 4 << 20, old_bytes: 64 << 20, target_bytes: 1 << 20 }
  var twins = Twins.new(sizes, 1000)
  twins.run(1_200_000, 500_000, 1, edit rng)
  expect twins.heap.totals.promoted_bytes > 0
}
