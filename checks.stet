// The checks and panics that both collectors use.
//
// A Ref from another heap can corrupt this one, and no caller should have to prove that it has
// none. So the collectors' claims depend on two conditions:
// - `is_ready` is the state that one function expects. Each function defines its own.
// - `was_sound` says that the heap and its roots were sound as the collection began. If they were,
//   each function has to be proved ready, and each `verify` to pass. The young collector keeps it
//   in a field, and the full one passes it down, since its helpers only have a part of the heap.

part of nursery

// A collection calls this before it changes anything, so that neither panic can stop it halfway.
fn ObjectHeap.check_can_collect(self, roots: [Ref?]) {
  claim never allocates

  @check_roots(roots)

  // The survivors' new addresses start where the nursery's end.
  if Address.of(@young.base + @young.top) is none { out_of_addresses() }
}

fn ObjectHeap.check_roots(self, roots: [Ref?]) {
  claim every root in roots {
    if root is some(object) { @spans(object) }
  }

  for root in roots {
    object = root else continue
    if @young.find(object.address) is none and @tenured.space.find(object.address) is none {
      refuse_root(proof_only(@has(object)))
    }
  }
}

// Each caller has to prove that a good root can't get here.
fn refuse_root(_is_good: ProofOnly<Bool>) -> never {
  proved require not _is_good

  panic("a root is stale, or belongs to another heap")
}

fn out_of_addresses() -> never { panic("the heap has used up its addresses") }

// Each caller has to prove that a sound heap can't get here.
fn found_corruption(_was_sound: ProofOnly<Bool>) -> never {
  proved require not _was_sound

  panic("the heap is corrupt, since it was given a Ref from another heap")
}

// Takes the place of a guard that only a corrupt heap can fail.
inline fn verify(was_sound: ProofOnly<Bool>, holds: Bool) {
  proved require if was_sound { holds }

  if not holds { found_corruption(was_sound) }
}
