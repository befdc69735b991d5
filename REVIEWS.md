# Reviews

## 2027-01-07, at 0bdc8b9
**No bug found.** I tried it from a separate project, through `stet add` and optimized builds:
- README.md's three programs print what it says.
- 4,000 random runs of 3,000 steps agreed with a model written for this review, through 1.2 million
  collections, 198,000 of them full. They had rooms from 0 bytes up, both kinds of heap, stranding,
  growth, overlapping copies, objects at the edges of cards and pages, and data that looks like
  addresses. Each number that a full collection reports as freed, kept, promoted or stranded was exact.
- Of 512 combinations of a copy's three numbers, from −2^63 to 2^63 − 1, just the right ones are refused.
- Copying 100,000 references takes 22 to 46 µs, in either direction and between any generations.
  100,000 calls of `grow_old` take 0.2 s, and unused old room doesn't slow a collection.
- The compiler refuses a program that holds a `data` slice across a collection.

### For the owner to decide
Each of these follows the rules as they're written, and could still hurt a user. Sizes are in the
order nursery, old memory, target.

1. **A nursery that's full of stranded survivors is collected on every `allocate`.** Sizes 4 MiB,
   3 MiB, 1 MiB. Root an array of 524,287 references, which fills the nursery and is too large for old
   memory. Then allocate and drop 100,000 cells of 24 bytes. All fit in old memory, but each first
   copies the array, so it takes 69 s, or 77 s on an automatic heap. No call fails, and only the
   reports show why. Should `allocate` skip a collection that can't help, or give up?
2. **A full collection can promote into the room that `allocate` ran it for.** Sizes 1,024, 2,048, 0,
   automatic. Make a dead old object of 800 bytes, root a young cell, and `collect` once. An object of
   2,048 bytes is then refused, 20 times out of 20, since the cell was promoted ahead of it. Without
   that `collect`, it's accepted.
3. **A refusal can take many retries to clear.** Sizes 1,024 each, automatic, with a live young object
   of 600 bytes and a live old one of 400. An object of 704 bytes is refused seven times, each after a
   full collection, and accepted on the eighth. README.md says that a retry can succeed, but also that
   after such a refusal "the live objects don't fit".
4. **Another heap's Ref silently changes the wrong object.** Make one cell in each of two heaps.
   `b.data(cell_of_a)[0] = 99` overwrites b's cell. NOTES.md leaves this to the caller.
5. **A stale Ref compares as unequal, with no panic.** After `collect_full`, a rooted old cell's
   earlier Ref isn't `==` to its root, so a runtime's identity test gives a wrong answer.
6. **Running out of system memory ends the program,** as with `grow_old(1 << 56)`, so a runtime can't
   turn that into an error of its own. Copying an empty array of 1 GiB takes 1 GiB of real memory.

### What the claims leave out
With both of these slips in a scratch copy, all 309 claims still proved. The committed code has neither.
- `collect_full` counts promoted bytes as freed young ones, and takes as many off `freed_old_bytes`.
  Its claims give only two sums of those three numbers.
- `collect` and `collect_full` call `out_of_addresses` after 1,000 words. No claim says when they may.

Also, `allocate`'s claims don't repeat all of its collections'. They leave out sharing in a young
collection, the freeing of garbage, and promotion by age, for example.

## 2027-01-07, at bc10ec8
**One bug found, in how much memory a heap takes.** I found no wrong answer or lost object. This
review looked where the one above didn't, from a separate project, through `stet add`:
- 200 random runs of 50,000 steps agreed with a new model, through 208,000 collections and 11,500
  refusals, with nurseries of up to 1 MiB and wide arrays. Release, plain, `--dev`, `--debug`, `--min`
  and `--no-avx512` builds gave the same reports, and valgrind found nothing in ten shorter runs.
- I wrote 25 odd calls, such as `heap.data(a)[0] = f(edit heap)` and `heap.set(a, 0, f(edit heap))`,
  where `f` collects. Apart from case 11 below, each works, doesn't compile, or panics at a stale Ref.
- A user's `stet prove` takes 31 s and asks nothing of their code, as README.md says.
- `grow_old` took about 10 ms for 16 MiB, with a first room of up to 19 GiB, and its real memory rose
  by about what it added. Nearly full automatic heaps were slow, but refused nothing that fitted.
- I didn't try JavaScript, Wasm, another processor or a host in another language, and didn't check
  README.md's list of what's proved again.

Sizes are in the order nursery, old memory, target. A cell takes 24 bytes.

### Bug: a heap that's made after others were dropped can take all its old memory at once
**Input.** A runtime keeps a heap for each of 200 scripts, and replaces it when the script ends.
Nothing has to be allocated in any of them:

```stet
sizes = Sizes { young_bytes: 64 << 10, old_bytes: 16 << 20, target_bytes: 16 << 10 }
var heaps = List.filled_by(200, _ => ObjectHeap.new(sizes))
for _ in 0..2 {
  for edit heap in heaps { heap = ObjectHeap.new(sizes) }
}
```

**The right answer.** The process stays under about 100 MiB. README.md says under Costs that "the
system provides the first `old_bytes` only as they're used", and no old byte is used. The sizes are
those of its second example.

**What it did.** In a release build, resident memory was 40 MiB at first, 1,341 MiB after one round,
and 3,252 MiB after two. With `old_bytes` of 32 MiB it ends at 58 MiB, so asking for less room takes
56 times the memory. Rooms of 1 and 31 MiB show it too, and 64 MiB doesn't. Plain Lists of zeros that
are replaced in the same way grow as much.

### For the owner to decide
These follow the written rules, and are numbered on from the six above.

7. **One burst makes a linked queue promote every later item.** Sizes 4 MiB, 256 MiB, 1 MiB. Root a
   queue's head and tail, add 200,000 cells, and from then on keep just the last 10. Cell 11,359,572 is
   refused, with 240 bytes alive, since each dead old cell keeps the next alive. An automatic heap
   refuses none of 50 million, but still promotes nearly all, and takes 2.2 s. With no burst, or if
   each removed cell's field is cleared, it takes 0.4 s. README.md gives the rule only in its list of
   what's proved. Should it tell runtimes to clear such fields?
8. **Old memory is never given back, and an automatic heap fills all of it first.** Give README.md's
   table of sessions an old room of 4 GiB, and 50 million requests. It holds 21 MB, and the process
   takes 4 GiB. It still does after a full collection that leaves no old byte in use.
9. **Each young collection reads every root, which Costs doesn't mention.** With a million roots to
   old cells, allocating and dropping 50 million cells takes 53 s in a nursery of 64 KiB. In one of
   4 MiB it takes 1 s, or 0.09 s with no roots. The reports say that nothing was scanned.
10. **An old array that's filled with one young object is scanned whole 16 times,** since so small a
    survivor waits for age 15. Sizes 4 MiB, 2 GiB, 1 MiB, with 100 million references. The next 5
    million cells take 8 s to allocate, or 0.09 s if that one object is old.
11. **A Ref can be a Map's key, and a collection then hides its entry.** Root a young object, add it
    to a `Map<Ref, Int>`, and `collect`. `has` is then false for the root, with no panic. This is
    case 5 again, but a Map's keys can't be roots, and the heap has no lasting identity to use instead.
12. **Stet's memory limit counts unused old room.** With `STET_MEMORY=512M`, making a heap with an old
    room of 1 GiB stops a `tasks.isolated` call, with 4 MB in use. The same call works in a plain `main`.
