// Times the heap on a language runtime's work. It prints a sum of all that it read back, and the
// heap's totals, to compare between builds. An argument says how many million objects to make,
// apart from those of the bursts.
import nursery { ObjectHeap, Ref, Shape, Sizes }
import random

const array_length = 8_000_000
const holder_count = 1_000_000
const holder_shape = Shape { references: 2, data_words: 2 }

// About 50,000 objects fit between two collections, and 4 in 100 of them are queued.
const queue_length = 6_000

// A burst is a full binary tree of 2^19 - 1 nodes of 32 bytes.
const burst_period = 30_000_000
const burst_depth = 18
const burst_node = Shape { references: 2, data_words: 1 }

// The stack holds the callers' frames, and above them the objects that are being built.
const frame_slots = 960
const stack_slots = 1_000

type Runtime {
  heap: ObjectHeap,
  stack: List<Ref?>,
  rng: random.Rng,
  // These are old, so they need no roots. `nil` is what an unused field points at.
  nil: Ref,
  array: Ref,
  holders: List<Ref>,
  queue: Ref,
  queued: Int = 0,
  objects: Int = 0,
  sum: Int = 0,
}

fn old_object(edit heap: ObjectHeap, shape: Shape) -> Ref {
  heap.allocate_old(shape) else panic("old memory starts with room for these")
}

fn Runtime.new() -> Runtime {
  var heap =
    ObjectHeap.new(Sizes { young_bytes: 4 << 20, old_bytes: 2 << 30, target_bytes: 1 << 20 })
  nil = old_object(edit heap, Shape { data_words: 1 })
  array = old_object(edit heap, Shape { references: array_length })
  holders = List.filled_by(holder_count, _ => old_object(edit heap, holder_shape))
  queue = old_object(edit heap, Shape { references: queue_length })
  stack: List<Ref?> = List.filled_by(stack_slots, _ => none)
  Runtime { heap, stack, rng: random.new(1), nil, array, holders, queue }
}

fn Runtime.random_shape(edit self, least_references: Int) -> Shape {
  Shape { references: @rng.between(least_references, 6), data_words: @rng.between(1, 8) }
}

// An array or a string of 1 to 16 KiB.
fn Runtime.large_shape(edit self) -> Shape {
  words = @rng.between(128, 2048)
  if @rng.below(2) == 0 { Shape { references: words } } else { Shape { data_words: words } }
}

// Makes an object and fills in its fields, apart from the first few references.
fn Runtime.make(edit self, shape: Shape, children: Int) -> Ref {
  object = @heap.allocate(shape, edit @stack)
  @objects += 1
  for index, edit word in @heap.data(object) { word = @objects + index }
  for index in children..shape.references { @heap.set(object, index, @nil) }
  object
}

// Reads each field of an object, and of the objects that it leads to.
// allow(may-not-terminate): no object here is part of a cycle.
fn Runtime.read_back(self, object: Ref) -> Int {
  var sum = 0
  for word in @heap.data(object) { sum += word }
  for index in 0..@heap.shape(object).references {
    if @heap.get(object, index) is some(child) and child != @nil { sum += @read_back(child) }
  }

  sum
}

fn Runtime.add_to_sum(edit self, object: Ref?) {
  if object is some(found) { @sum = @sum *% 31 +% @read_back(found) }
}

// Builds a list in `stack[slot]`, linked by each object's first field.
fn Runtime.build_list(edit self, slot: Size, length: Int) {
  @stack[slot] = @make(@random_shape(0), 0)
  for _ in 1..length {
    cell = @make(@random_shape(1), 1)
    @heap.set(cell, 0, @stack[slot])
    @stack[slot] = cell
  }
}

// Builds a tree in `stack[slot]`, and uses the slots above that.
// allow(deep-input): the trees here are at most 18 deep.
fn Runtime.build_tree(edit self, slot: Size, depth: Int, is_burst: Bool) {
  decreases depth

  shape = if is_burst { burst_node } else { @random_shape(0) }
  if depth <= 0 {
    @stack[slot] = @make(shape, 0)
    return
  }

  for index in 0..shape.references { @build_tree(slot + index, depth - 1, is_burst) }
  parent = @make(shape, shape.references)
  for index in 0..shape.references { @heap.set(parent, index, @stack[slot + index].take()) }
  @stack[slot] = parent
}

// Puts an object in the queue in place of the oldest, and in a caller's frame for a while.
fn Runtime.enqueue(edit self, object: Ref) {
  place = @queued % queue_length
  @queued += 1
  @add_to_sum(@heap.get(@queue, place))
  @heap.set(@queue, place, object)
  @stack[@rng.below(frame_slots)] = object
}

fn Runtime.random_holder(edit self) -> Ref { @holders[@rng.below(holder_count)] }

fn Runtime.store_in_old(edit self, target: Ref?) {
  if @rng.below(2) == 0 {
    @heap.set(@array, @rng.below(array_length), target)
  } else {
    @heap.set(@random_holder(), @rng.below(holder_shape.references), target)
  }
}

// Gives an object one of the two longer lives.
fn Runtime.keep(edit self, object: Ref) {
  if @rng.below(5) > 0 {
    @enqueue(object)
  } else {
    @store_in_old(object)
    @store_in_old(if @rng.below(2) == 0 { none } else { some(@random_holder()) })
  }
}

// Makes this many objects, or a few more.
fn Runtime.run(edit self, count: Int) {
  end = @objects + count
  var next_kept = @objects, next_large = @objects
  while @objects < end {
    if @rng.below(2) == 0 {
      @build_list(frame_slots, @rng.between(1, 16))
    } else {
      @build_tree(frame_slots, @rng.between(1, 2), false)
    }

    @add_to_sum(@stack[frame_slots].take())

    while next_kept < @objects {
      next_kept += 20
      @keep(@make(@random_shape(0), 0))
    }

    if next_large < @objects {
      next_large += 10_000
      large = @make(@large_shape(), 0)
      @add_to_sum(large)
      if @rng.below(20) == 0 { @keep(large) }
    }
  }
}

// Reads what was stored in an old object. It goes no deeper, since holders can form cycles.
fn Runtime.read_stored(edit self, holder: Ref) {
  for index in 0..@heap.shape(holder).references {
    if @heap.get(holder, index) is some(target) {
      @sum = @sum *% 31 +% (@heap.data(target).first() else 0)
    }
  }
}

fn main() {
  millions = Env.args().first()?.to_int() else 300
  start = Clock.monotonic()
  count = millions * 1_000_000
  var runtime = Runtime.new()
  bursts = old_object(edit runtime.heap, Shape { references: count / burst_period })
  for burst in 0..count / burst_period {
    runtime.run(burst_period)
    runtime.build_tree(frame_slots, burst_depth, true)
    runtime.heap.set(bursts, burst, runtime.stack[frame_slots].take())
  }

  runtime.run(count % burst_period)
  runtime.add_to_sum(bursts)
  runtime.read_stored(runtime.array)
  for index in 0..holder_count { runtime.read_stored(runtime.holders[index]) }
  Console.print("{runtime.objects} objects, sum {runtime.sum}, {runtime.heap.totals}")
  Log.line("took {Clock.monotonic() - start}")
}
