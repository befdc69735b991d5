// Measures the memory that heaps really take. That depends on what the process has freed before, so
// each trial runs in a process of its own.
import exec
import nursery { ObjectHeap, Ref, Shape, Sizes }
import random
import runtime
import tasks
import ./checks { verify }

fn resident_bytes() -> Int {
  // The runtime's sample can be 10 ms old.
  _ = tasks.sleep(50ms)
  runtime.read(:resident) else panic("a native program knows its memory")
}

fn heap_of(old_bytes: Size) -> ObjectHeap {
  ObjectHeap.new(Sizes { young_bytes: 64 << 10, old_bytes, target_bytes: 16 << 10 })
}

fn try_replacing(old_mib: Size) {
  var heaps = List.filled_by(200, _ => heap_of(old_mib << 20))
  for _ in 0..2 {
    for edit heap in heaps { heap = heap_of(old_mib << 20) }
  }

  taken = resident_bytes()
  verify(taken < (100 << 20), "200 empty heaps take under 100 MiB, and not {taken >> 20}")
  verify(heaps.all(heap => heap.usage().old_free_bytes == (old_mib << 20)), "each has its room")
}

fn try_growing() {
  var heaps = List.filled_by(200, _ => heap_of(4 << 20))
  for edit heap in heaps { heap = heap_of(4 << 20) }
  for _ in 0..10 {
    for edit heap in heaps { heap.grow_old(4096) }
  }

  taken = resident_bytes()
  verify(taken < (100 << 20), "200 grown heaps take under 100 MiB, and not {taken >> 20}")
}

// Makes a heap with any old room under 32 MiB, and uses a little of it in each way that there is.
fn lightly_used_heap(edit rng: random.Rng) -> ObjectHeap {
  var heap = heap_of(rng.between(1 << 20, (32 << 20) - 1)), roots: List<Ref?> = [none]
  for _ in 0..rng.below(20) {
    match rng.below(20) {
      0 => heap.grow_old(rng.below(20_000))
      1..=2 => heap.collect_full(edit roots)
      3..=9 => _ = heap.allocate_old(Shape { data_words: rng.below(3000) })
      else => {
        for _ in 0..1000 {
          object = heap.allocate(Shape { references: 1 }, edit roots)
          heap.set(object, 0, roots[0])
          roots[0] = object
        }
      }
    }
  }

  heap
}

fn try_any_history(seed: u64) {
  var rng = random.new(seed), heaps = List<ObjectHeap>()
  for _ in 0..8 {
    heaps.retain(_ => rng.below(2) == 0)
    while heaps.size < 100 { heaps.push(lightly_used_heap(edit rng)) }

    // A system may provide pages of 2 MiB: one for the old objects, and one for the heap's other
    // Lists.
    allowed = heaps.sum(heap => heap.usage().old_used_bytes + (4 << 20))
    taken = resident_bytes()
    verify(taken <= allowed, "the heaps take at most {allowed >> 20} MiB, and not {taken >> 20}")
  }
}

fn run_alone(trial: exec.Command) { _ = exec.output(trial, exec.Start { error: :inherit }) }

fn main() {
  match Env.args() {
    ["replacing", old_mib] => try_replacing(old_mib.to_int() else panic("it's a number"))
    ["history", seed] => try_any_history(seed.to_u64() else panic("it's a number"))
    ["growing"] => try_growing()
    else => {
      run_alone("/proc/self/exe growing")
      for seed in 0..4 { run_alone("/proc/self/exe history {seed}") }
      for old_mib in [16, 1, 31, 32, 64] { run_alone("/proc/self/exe replacing {old_mib}") }
    }
  }
}
