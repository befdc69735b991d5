# Notes

## Open questions
- Is it acceptable that an old room under 32 MiB is cleared as objects are put there? It's the only
  way found to keep unused room out of memory, and heaps that replace others are no slower for it. But
  a process's first heaps pay up to 0.3 ms for each MiB that they use, once, and a large array in one
  now takes memory even if it's never written. If that counts as "slower", no size has all three of
  the things that were asked for, and setting `most_reserved_words` to 0 leaves every size as it was.

## Rules that always hold
1. A young collection never loses or alters an object that a root or an old object can reach.
2. A full collection keeps exactly what the roots lead to, with the same shapes, data and sharing,
   however little room there is.
3. Every old field that points at a young object lies on a flagged card, even inside a huge array,
   and after either kind of collection.
4. A young collection scans no old memory but the flagged cards, and its report says truly how much
   that saved.
5. The promotion age is the highest whose younger survivors fit the target space.
6. Running out of old space midway loses nothing.
7. A stale reference never reads or writes any object, even once its room is reused. Any collection
   makes the references to young objects stale, and a full one those to old objects too.
8. An index or a run never reaches a header, a word of the other kind or another object, however
   large its numbers are.
9. A new object starts empty, whatever its memory held before.
10. A collection never stops halfway.
11. After a copy, the destination's run holds exactly what the source's run held before it, however
    the two overlap.
12. A copy changes no other field or data word of any object, and one that's refused changes nothing.
13. An allocation that skips its collection moves nothing, and leaves every reference good.
14. An automatic heap never refuses an object if it and all that the roots lead to would fit in old
    memory together.

They hold as long as a heap is only given its own Refs, which is the caller's job.

## Other rules
- An object's age is the number of collections, of either kind, that it has survived. A collection
  promotes the survivors that had reached the promotion age before it began, so none is promoted by
  its first.
- A collection tallies only the survivors that it leaves young. The age that it chooses applies to
  the next collection, so the young survivors of one collection can exceed the target.
- A new heap's promotion age is 15. Survivors that exactly fill the target space fit it.
- Any store into an old reference field flags its card, even of none or of an old object. A
  collection leaves a card flagged only if a field on it still points at a young object.
- A copy counts as a store into each field of the destination's run, even if it leaves them as they
  were. So it flags just the cards that the run lies on, and none if the count is zero.
- In a young collection, a flagged card counts as scanned in full, up to the end of the last old
  object, even if only its listed fields were read. The rest of the old objects' bytes count as
  skipped, so unused old memory counts as neither.
- When not all the survivors that are due fit in old memory, which of them stay young is unspecified,
  but none stays that would have fitted in the room that's left. Each later collection tries again.
- `allocate` collects the nursery at most once, and never promotes early. An object that doesn't fit
  beside the survivors goes into old memory, and one that's larger than the nursery goes there with
  no young collection.
- A full collection packs the old survivors together in the order that they had, and the survivors
  that it promotes go after them.
- With automatic full collections, `allocate` then runs at most one, if its own young collection
  stranded survivors or the object fits in neither generation. `collect` never starts one.
- After a full collection that stranded survivors, stranding in the next 16 young collections starts
  no other. Collections that the runtime asked for count too, both as that full one and among the 16.
