# Notes

## Open questions
- **Should a Ref from another heap always be refused?** It isn't. All heaps use the same addresses,
  so two heaps' first objects have equal Refs, and a store through the wrong one silently changes
  the other's object. To refuse it, `ObjectHeap.new` would need an id from the caller or a random
  number, and either a Ref would be twice the size or each heap would get a range of addresses.
- **Should `allocate` promote early before it gives up?** It doesn't: it collects once, by the
  promotion age. So it can fail with nothing stranded, and succeed when it's called again. That
  happens to an object of 64 bytes, with 48 alive in a nursery of 96, 56 free in old memory and a
  target of 0. The alternative is a last collection that promotes every survivor that fits.
- **Is old memory ever collected?** SPEC.md describes only young collections, so it isn't. An old
  object lasts as long as the heap, and so does whatever it points at. When old memory runs out, the
  caller can grow it.
- **Which survivors choose the promotion age, and for which collection?** A collection tallies the
  survivors that it leaves young, since those that it promotes take none of the target space. The
  age that it chooses applies to the next collection, so the young survivors of one collection can
  exceed the target.
- **Must a flagged card be scanned in full each time?** It is after each store into it. If that leaves
  fields on it pointing at young objects, they're listed, and the list serves as the card's flag.
  Until the next store into the card, collections read only those fields.

## Rules that always hold
1. A collection never loses or alters an object that a root or an old object can reach.
2. Every old field that points at a young object lies on a flagged card, even inside a huge array.
3. A collection scans no old memory but the flagged cards, and its report says truly how much that
   saved.
4. The promotion age is the highest whose younger survivors fit the target space.
5. Running out of old space midway loses nothing.
6. A reference to an object that has since moved or died never reads or writes another object.
7. An index never reaches a header, a word of the other kind or another object.
8. A new object starts empty.
9. A collection never stops halfway.

They hold as long as a heap is only given its own Refs.

## Other rules
- An object's age is the number of collections that it has survived. A collection promotes the
  survivors that had reached the promotion age before it began, so none is promoted by its first.
- A new heap's promotion age is 15. Survivors that exactly fill the target space fit it.
- Any store into an old reference field flags its card, even of none or of an old object. A
  collection leaves a card flagged only if a field on it still points at a young object.
- A flagged card counts as scanned in full, up to the end of the last old object, even if only its
  listed fields were read. The rest of the old objects' bytes count as skipped, so unused old memory
  counts as neither.
- When not all the survivors that are due fit in old memory, which of them stay young is unspecified,
  but none stays that would have fitted in the room that's left. Each later collection tries again.
- `allocate` collects at most once. An object that doesn't fit beside the survivors goes into old
  memory, and one that's larger than the nursery goes there with no collection.
