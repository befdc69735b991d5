// Measures the memory that heaps really take. That depends on what the process has freed before, so
// each trial runs in a process of its own.
import exec
import nursery { ObjectHeap, Sizes }
import runtime
import tasks

fn verify(holds: Bool, rule: Str) {
  if not holds { panic("this doesn't hold: {rule}") }
}

fn resident_bytes() -> Int {
  // The runtime's sample can be 10 ms old.
  _ = tasks.sleep(50ms)
  runtime.read(:resident) else panic("a native program knows its memory")
}

fn heap_of(old_bytes: Size) -> ObjectHeap {
  ObjectHeap.new(Sizes { young_bytes: 64 << 10, old_bytes, target_bytes: 16 << 10 })
}

fn try_replacing(old_mib: Size) {
  var heaps = List.filled_by(200, _ => heap_of(old_mib << 20))
  for _ in 0..2 {
    for edit heap in heaps { heap = heap_of(old_mib << 20) }
  }

  taken = resident_bytes()
  verify(taken < (100 << 20), "200 empty heaps take under 100 MiB, and not {taken >> 20}")
  verify(heaps.all(heap => heap.usage().old_free_bytes == (old_mib << 20)), "each has its room")
}

fn run_alone(trial: exec.Command) { _ = exec.output(trial, exec.Start { error: :inherit }) }

fn main() {
  match Env.args() {
    ["replacing", old_mib] => try_replacing(old_mib.to_int() else panic("it's a number"))
    else => {
      for old_mib in [16, 1, 31, 32, 64] { run_alone("/proc/self/exe replacing {old_mib}") }
    }
  }
}
