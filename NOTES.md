# Notes

## Rules that always hold
1. A young collection never loses or alters an object that a root or an old object can reach, even
   if old memory runs out midway.
2. A full collection keeps exactly what the roots lead to, with the same shapes, data and sharing,
   however little room there is.
3. Every old field that points at a young object lies on a flagged card, even inside a huge array,
   and after either kind of collection.
4. A young collection scans no old memory but the flagged cards, and its report says truly how much
   that saved.
5. The promotion age is the highest whose younger survivors fit the target space.
6. A collection never stops halfway.
7. A stale reference never reads or writes any object, even once its room is reused. Any collection
   makes the references to young objects stale, and a full one those to old objects too.
8. An index or a run never reaches a header, a word of the other kind or another object, however
   large its numbers are.
9. A new object starts empty, whatever its memory held before.
10. After a copy, the destination's run holds exactly what the source's run held before it, however
    the two overlap, and no other field or data word has changed. A refused copy changes nothing.
11. An allocation that skips its collection moves nothing, and leaves every reference good.
12. An automatic heap never refuses an object if it and all that the roots lead to would fit in old
    memory together.

They hold as long as a heap is only given its own Refs, which is the caller's job.

## Other rules
- A new heap's promotion age is 15. A collection chooses the next one from the survivors that it
  leaves young, which fit the target even if they fill it exactly. That age applies to the next
  collection, so the young survivors of one collection can exceed the target.
- Any store into an old reference field flags its card, even a store of none, of an old object or of
  what was there. A copy counts as such a store into each field of the destination's run.
- A flagged card counts as scanned only up to the end of the last old object, so unused old memory
  counts as neither scanned nor skipped.
- When not all the survivors that are due fit in old memory, which of them stay young is unspecified.
  Each later collection tries them again.
- A full collection keeps the old survivors in the order that they had, and the survivors that it
  promotes go after them.
- Collections that the runtime asked for count in the README's rule of 16, both as the full one that
  stranded survivors and among the 16 young ones.
