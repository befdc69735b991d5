// The full collection. It marks what the roots lead to, and slides the marked old objects together.
// Every old object is then alive, so a young collection does the rest.
//
// checks.stet explains `is_ready` and `was_sound`.

part of nursery

// Frees every object that no root leads to, moves the rest, updates the roots, and chooses the next
// promotion age. Every other Ref goes stale, even one to an old object.
//
// It can't fail, however full the heap is. Before it changes anything, it takes tables of about 5%
// of the bytes in use, which it then gives back.
pub fn ObjectHeap.collect_full(edit self, edit roots: [Ref?]) -> ignorable Report {
  spec is_ready = (old self).is_sound() and every root in old roots { (old self).knows(root) }

  claim if is_ready { @is_sound() and @knows_all_of(old self) and @has_all(roots) }

  // The harm: following fields from a root finds the same shapes, data and sharing as before.
  claim if is_ready { @keeps_routes(roots, old self, old roots) }

  // Nothing else is kept, and no card stays flagged that the next collection could skip.
  claim if is_ready {
    @has_only_live_objects(roots) and flags_only_young_fields(@tenured)
  }

  // Every Ref is now stale, and a root that was already stale is refused.
  claim every object: Ref {
    if (old self).knows(object) { @is_stale(object) }
  }

  claim every root in old roots {
    if root is some(object) { (old self).spans(object) }
  }

  // The young survivors fare as in a young collection, with the reclaimed room to go to.
  claim if is_ready { @ages_live_objects(roots, old self, old roots) }
  claim if is_ready { result.stranded_bytes == @due_bytes(old self) }
  claim if is_ready {
    every age in 0..16 { result.kept_bytes_by_age[age] == bytes_of_age(@young, age) }
  }

  claim @promotion_age == ages.choose_promotion_age(result.kept_bytes_by_age, old @target_bytes)

  // The report says truly what became of each generation's bytes, and that no scanning was saved.
  spec used = (old self).usage()
  claim result == @last_collection and result.is_full and @totals.adds(result, old @totals)
  claim result.kept_bytes == @usage().young_used_bytes
  claim result.freed_bytes + result.kept_bytes + result.promoted_bytes == used.young_used_bytes
  claim @usage().old_used_bytes
    == used.old_used_bytes - result.freed_old_bytes + result.promoted_bytes
  claim result.scanned_bytes == used.old_used_bytes and result.skipped_bytes == 0
  claim result.scanned_cards == used.old_used_bytes.ceil_div(512)

  // As with `collect`, it can't leave a sound heap half moved.
  claim never panics except [refuse_root, out_of_addresses, Totals.add, found_corruption]
  claim terminates

  @check_can_collect(roots)
  old_top = @tenured.space.top
  @compact(edit roots)
  packed_top = @tenured.space.top
  spec (compacted, compacted_roots) = (self, copy roots)

  // A root from another heap may have pointed inside an object that has just been freed.
  @check_roots(roots)
  @begin_collection(roots, proof_only(is_ready))
  @copy_survivors(edit roots)
  spec scanned = self

  // Compacting read all of old memory, so it doesn't matter which cards were scanned after that.
  @finish_collection(packed_top, Report {
    is_full: true,
    freed_old_bytes: (old_top - packed_top) * word_bytes,
    scanned_cards: old_top.ceil_div(card_words),
    scanned_bytes: old_top * word_bytes,
  })

  @stranded_after = if @last_collection.stranded_bytes > 0 { @totals.collections } else { none }

  // The search is far longer without this.
  prove @young.base == old @young.base + old @young.top
  proof if is_ready {
    collection_is_right(compacted, scanned, self, compacted_roots, roots)
    collection_keeps_routes(compacted, self, compacted_roots, roots)
    collection_keeps_only_live_objects(compacted, self, compacted_roots, roots)
    keeping_routes_twice(old self, old roots, compacted, compacted_roots, self, roots)
    ages_follow_compaction(old self, old roots, compacted, compacted_roots, self, roots)
    due_bytes_follow_compaction(old self, compacted, self)
  }

  @last_collection
}

// Frees the old objects that no root leads to, and gives the rest new addresses.
fn ObjectHeap.compact(edit self, edit roots: [Ref?]) {
  spec is_ready = (old self).is_sound() and (old self).has_all(old roots)

  claim if is_ready { @is_sound() and @has_all(roots) and @knows_all_of(old self) }
  claim if is_ready { @keeps_routes(roots, old self, old roots) }
  claim if is_ready {
    @keeps_ages(roots, old self, old roots) and @has_no_dead_old_object(roots)
  }

  claim if is_ready { keeps_headers(@young, old @young) }
  claim @tenured.space.base == old @tenured.space.base + old @tenured.space.top
  claim @tenured.space.top <= old @tenured.space.top
  claim never panics except [out_of_addresses, found_corruption]
  claim terminates

  // No old address is ever used twice either, so even an object that stays put gets a new one.
  (base, top) = (@tenured.space.base, @tenured.space.top)
  if base + top > last_old_base { out_of_addresses() }
  moves = Moves { packing: Packing.new(@mark(roots, proof_only(is_ready))), base, top }

  proof if is_ready { old_objects_are_whole(self, roots, moves.packing.marks) }
  slide_survivors(edit @tenured, moves, proof_only(is_ready))
  spec slid = @tenured.space
  proof if is_ready {
    sliding_keeps_headers(slid, old @tenured.space, moves.packing.marks)
  }

  forward_fields(edit @tenured.space, moves, proof_only(is_ready))
  forward_fields(edit @young, moves, proof_only(is_ready))
  forward_roots(edit roots, moves)

  // The young collection then finds the fields that point at young objects, and clears the rest.
  @tenured.flag_used_cards()
  proof if is_ready {
    compaction = Compaction {
      earlier: old self,
      from: copy old roots,
      moves,
      slid,
      later: self,
      to: copy roots,
    }

    compacted_fields_are_sound(compaction)
    compaction_keeps_routes(compaction)
    compaction_frees_garbage(compaction)
    storing_keeps_tally(@last_collection.kept_bytes_by_age, old @young, @young)
    prove flags_young_fields(@tenured)
      and flags_only_used_cards(@tenured)
      and has_true_list(@tenured)
  }
}

// Marks every word of the objects that the roots lead to. A word's position in the marks counts
// the old objects' words first, and then the young ones'.
fn ObjectHeap.mark(self, roots: [Ref?], was_sound: ProofOnly<Bool>) -> Marks {
  proved require if was_sound { @is_sound() and @has_all(roots) }
  claim result.room() >= @word_count()
  claim if was_sound { @has_marked(roots, result) }
  claim never panics except [found_corruption]
  claim terminates

  old_top = @tenured.space.top
  var marks = Marks.new(old_top + @young.top), waiting = Worklist.new(old_top + @young.top)
  for index, root in roots {
    invariant if was_sound { @is_marking(roots, marks, waiting, 0, 0) }
    invariant if was_sound { @has_found_roots(roots, index, marks, waiting) }

    proof if was_sound and root is some(object) { root_is_alive(self, roots, index) }
    @visit(root?.address else null, marks, edit waiting, was_sound)
  }

  loop {
    decreases @word_count() - marks.count_before(@word_count())
    invariant if was_sound { @is_marking(roots, marks, waiting, 0, 0) }
    invariant if was_sound { @has_found_roots(roots, roots.size, marks, waiting) }

    spec (was_marked, was_waiting) = (marks, waiting)
    position = waiting.pop() else return marks
    verify(was_sound, position < old_top + @young.top)
    verify(was_sound, not marks.is_marked(position))
    holder = if position < old_top { @tenured.space } else { @young }
    at = if position < old_top { position } else { position - old_top }
    shape = holder.shape_at(at)
    proof if was_sound { object_is_at(self, position, shape) }
    verify(was_sound, at + shape.words() <= holder.top)
    marks.mark(position, position + shape.words())
    proof marking_adds_to_the_count(was_marked, marks, position, @word_count())

    spec end = position + 1 + shape.references
    proof if was_sound {
      marking_an_object(self, roots, was_marked, was_waiting, marks, waiting, position, shape)
    }

    for index in 0..shape.references {
      invariant if was_sound {
        @is_marking(roots, marks, waiting, position + 1 + index, end)
      }

      invariant if was_sound { @has_found_roots(roots, roots.size, marks, waiting) }

      address = holder.words[at + 1 + index]
      spec before = waiting
      proof if was_sound { field_is_alive(self, roots, position, shape, index) }
      @visit(address, marks, edit waiting, was_sound)
      proof if was_sound {
        visiting_a_field(self, roots, marks, before, waiting, position + 1 + index, end)
      }
    }
  }
}

// Puts the object at an address on the worklist, unless it's marked.
inline fn ObjectHeap.visit(
  self,
  address: Int,
  marks: Marks,
  edit waiting: Worklist,
  was_sound: ProofOnly<Bool>,
) {
  proved require marks.room() >= @word_count() and waiting.room() >= @word_count()
  proved require if was_sound { is_reference(address, @young, @tenured.space) }
  claim waiting.room() == (old waiting).room()
  claim if was_sound { @has_visited(address, marks, old waiting, waiting) }

  if address == null { return }

  position = if @young.find(address) is some(at) {
    @tenured.space.top + at
  } else {
    @tenured.space.find(address) else found_corruption(was_sound)
  }

  if not marks.is_marked(position) { waiting.add(position) }
}

// Where the old objects go. They had the `top` addresses from `base`, and get those that follow.
type Moves { packing: Packing, base: Address, top: Size }
  claim @top <= @packing.marks.room() and first_old <= @base and @base + @top <= last_old_base

// Returns what a reference becomes. Only a dead object can point at a dead one, and gets none.
inline fn Moves.forward(self, address: Int) -> Int {
  claim result == @destination(address)

  if not @base <= address < @base + @top { return address }

  at = address - @base
  if @packing.marks.is_marked(at) { @base + @top + @packing.place_of(at) } else { null }
}

// Empties old memory, and then adds each marked object again, from where it still lies.
fn slide_survivors(edit tenured: OldSpace, moves: Moves, was_sound: ProofOnly<Bool>) {
  spec was = old tenured.space
  spec marks = moves.packing.marks

  proved require tenured.has_true_tables() and moves.top == tenured.space.top
  proved require if was_sound {
    was.has_true_headers() and was.is_blank_from(was.top) and marks_whole_objects(marks, was)
  }

  claim tenured.has_true_tables() and tenured.listed.fields().is_empty()
  claim tenured.space.base == moves.base + moves.top and tenured.space.top <= moves.top
  claim every card: Int {
    tenured.flags.has(card) == (card * 64 >= was.top and (old tenured.flags).has(card))
  }

  claim if was_sound {
    has_slid(tenured.space, was, marks, was.top) and tenured.space.is_blank_from(tenured.space.top)
  }

  claim never panics except [found_corruption]

  tenured.reset(moves.base + moves.top)
  var at: Size = 0
  while at < moves.top {
    // The top never passes `at`, so no object is overwritten before it has slid.
    invariant tenured.space.top <= at <= moves.top
    invariant if was_sound { is_sliding(tenured.space, was, marks, at) }

    shape = tenured.space.shape_at(at)
    verify(was_sound, at + shape.words() <= moves.top)
    spec before = tenured.space
    if moves.packing.marks.is_marked(at) {
      tenured.add_slid(at, shape)
      proof if was_sound {
        sliding_an_object(before, tenured.space, was, marks, at, shape)
      }
    } else {
      proof if was_sound { skipping_an_object(before, was, marks, at, shape) }
    }

    at += shape.words()
  }

  tenured.space.clear_freed(moves.top)
}

// Gives each reference field of a space its object's new address.
simd fn forward_fields(edit holder: Space, moves: Moves, was_sound: ProofOnly<Bool>) {
  proved require if was_sound { holder.has_true_headers() }
  claim if was_sound { moves.has_forwarded(holder, old holder, holder.top) }
  claim never panics except [found_corruption]

  var at: Size = 0
  while at < holder.top {
    invariant if was_sound {
      holder.is_boundary(at) and moves.has_forwarded(holder, old holder, at)
    }

    shape = holder.shape_at(at)
    proof if was_sound { space.shape_gives_extent(old holder, at, shape) }
    verify(was_sound, at + shape.words() <= holder.top)
    for field in at + 1..at + 1 + shape.references {
      invariant if was_sound { moves.has_forwarded(holder, old holder, field) }

      // An empty field isn't written, since its page may never have been.
      if holder.words[field] != null { holder.words[field] = moves.forward(holder.words[field]) }
    }

    at += shape.words()
  }
}

fn forward_roots(edit roots: [Ref?], moves: Moves) {
  claim moves.has_forwarded_roots(roots, old roots)

  for edit root in roots {
    if edit root is some(object) { object.address = moves.forward(object.address) }
  }
}
