# Reviews

## 2027-01-07, at 0bdc8b9
**No bug found.** I tried it from a separate project, through `stet add` and optimized builds:
- README.md's three programs print what it says.
- 4,000 random runs of 3,000 steps agreed with a model written for this review, through 1.2 million
  collections, 198,000 of them full. They had rooms from 0 bytes up, both kinds of heap, stranding,
  growth, overlapping copies, objects at the edges of cards and pages, and data that looks like
  addresses. Each number that a full collection reports as freed, kept, promoted or stranded was exact.
- Of 512 combinations of a copy's three numbers, from −2^63 to 2^63 − 1, just the right ones are refused.
- Copying 100,000 references takes 22 to 46 µs, in either direction and between any generations.
  100,000 calls of `grow_old` take 0.2 s, and unused old room doesn't slow a collection.
- The compiler refuses a program that holds a `data` slice across a collection.

### For the owner to decide
Each of these follows the rules as they're written, and could still hurt a user. Sizes are in the
order nursery, old memory, target.

1. **A nursery that's full of stranded survivors is collected on every `allocate`.** Sizes 4 MiB,
   3 MiB, 1 MiB. Root an array of 524,287 references, which fills the nursery and is too large for old
   memory. Then allocate and drop 100,000 cells of 24 bytes. All fit in old memory, but each first
   copies the array, so it takes 69 s, or 77 s on an automatic heap. No call fails, and only the
   reports show why. Should `allocate` skip a collection that can't help, or give up?
2. **A full collection can promote into the room that `allocate` ran it for.** Sizes 1,024, 2,048, 0,
   automatic. Make a dead old object of 800 bytes, root a young cell, and `collect` once. An object of
   2,048 bytes is then refused, 20 times out of 20, since the cell was promoted ahead of it. Without
   that `collect`, it's accepted.
3. **A refusal can take many retries to clear.** Sizes 1,024 each, automatic, with a live young object
   of 600 bytes and a live old one of 400. An object of 704 bytes is refused seven times, each after a
   full collection, and accepted on the eighth. README.md says that a retry can succeed, but also that
   after such a refusal "the live objects don't fit".
4. **Another heap's Ref silently changes the wrong object.** Make one cell in each of two heaps.
   `b.data(cell_of_a)[0] = 99` overwrites b's cell. NOTES.md leaves this to the caller.
5. **A stale Ref compares as unequal, with no panic.** After `collect_full`, a rooted old cell's
   earlier Ref isn't `==` to its root, so a runtime's identity test gives a wrong answer.
6. **Running out of system memory ends the program,** as with `grow_old(1 << 56)`, so a runtime can't
   turn that into an error of its own. Copying an empty array of 1 GiB takes 1 GiB of real memory.

### What the claims leave out
With both of these slips in a scratch copy, all 309 claims still proved. The committed code has neither.
- `collect_full` counts promoted bytes as freed young ones, and takes as many off `freed_old_bytes`.
  Its claims give only two sums of those three numbers.
- `collect` and `collect_full` call `out_of_addresses` after 1,000 words. No claim says when they may.

Also, `allocate`'s claims don't repeat all of its collections'. They leave out sharing in a young
collection, the freeing of garbage, and promotion by age, for example.
