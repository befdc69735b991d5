// The full collection. It marks what the roots lead to, and slides the marked old objects together.
// Every old object is then alive, so a young collection does the rest.

part of nursery

// Frees every object that no root leads to, moves the rest, updates the roots, and chooses the next
// promotion age. Every other Ref goes stale, even one to an old object.
//
// It can't fail, however full the heap is. Before it changes anything, it takes tables of under 5%
// of the bytes in use, which it then gives back.
pub fn ObjectHeap.collect_full(edit self, edit roots: [Ref?]) -> ignorable Report {
  @check_roots(roots)
  if Address.of(@young.base + @young.top) is none { out_of_addresses() }

  old_top = @tenured.space.top
  @compact(edit roots)
  freed_words = old_top - @tenured.space.top

  // The totals get the whole report, in place of the young collection's part of it.
  totals = @totals
  report = @collect(edit roots)
  @last_collection = Report {
    ..report,
    is_full: true,
    freed_old_bytes: freed_words * word_bytes,
    scanned_cards: old_top.ceil_div(card_words),
    scanned_bytes: old_top * word_bytes,
    skipped_bytes: 0,
  }

  @totals = totals
  @totals.add(@last_collection)
  @stranded_after = if report.stranded_bytes > 0 { @totals.collections } else { none }
  @last_collection
}

// Frees the old objects that no root leads to, and gives the rest new addresses.
fn ObjectHeap.compact(edit self, edit roots: [Ref?]) {
  // No old address is ever used twice either, so even an object that stays put gets a new one.
  (base, top) = (@tenured.space.base, @tenured.space.top)
  if base + top > last_old_base { out_of_addresses() }
  moves = Moves { packing: Packing.new(@mark(roots)), base, top }

  slide_survivors(edit @tenured, moves)
  forward_fields(edit @tenured.space, moves)
  forward_fields(edit @young, moves)
  for edit root in roots {
    if edit root is some(object) { object.address = moves.forward(object.address) }
  }

  // The young collection then finds the fields that point at young objects, and clears the rest.
  @tenured.flag_used_cards()
}

// Marks every word of the objects that the roots lead to. A word's position in the marks counts
// the old objects' words first, and then the young ones'.
fn ObjectHeap.mark(self, roots: [Ref?]) -> Marks {
  old_top = @tenured.space.top
  var marks = Marks.new(old_top + @young.top), waiting = Worklist.new(old_top + @young.top)
  for root in roots { @visit(root?.address else null, marks, edit waiting) }

  while waiting.pop() is some(position) {
    if position < old_top {
      @scan_object(@tenured.space, position, position, edit marks, edit waiting)
    } else {
      @scan_object(@young, position - old_top, position, edit marks, edit waiting)
    }
  }

  marks
}

// Marks the object at `holder.words[at]`, and visits what it points at.
inline fn ObjectHeap.scan_object(
  self,
  holder: Space,
  at: Size,
  position: Size,
  edit marks: Marks,
  edit waiting: Worklist,
) {
  shape = holder.shape_at(at)
  marks.mark(position, position + shape.words())
  for field in at + 1..at + 1 + shape.references {
    @visit(holder.words[field], marks, edit waiting)
  }
}

inline fn ObjectHeap.visit(self, address: Int, marks: Marks, edit waiting: Worklist) {
  if address == null { return }

  position = if @young.find(address) is some(at) {
    @tenured.space.top + at
  } else {
    @tenured.space.offset_of(address)
  }

  if not marks.is_marked(position) { waiting.add(position) }
}

// Where the old objects go. They had the `top` addresses from `base`, and get those that follow.
type Moves { packing: Packing, base: Address, top: Size }

// Returns what a reference becomes. Only a dead object can point at a dead one, and gets none.
inline fn Moves.forward(self, address: Int) -> Int {
  if not @base <= address < @base + @top { return address }

  at = address - @base
  if @packing.marks.is_marked(at) { @base + @top + @packing.place_of(at) } else { null }
}

// Empties old memory, and then adds each marked object again, from where it still lies.
fn slide_survivors(edit tenured: OldSpace, moves: Moves) {
  tenured.reset(moves.base + moves.top)
  var at: Size = 0
  while at < moves.top {
    shape = tenured.space.shape_at(at)
    if moves.packing.marks.is_marked(at) { tenured.add_slid(at, shape) }
    at += shape.words()
  }

  tenured.space.clear_freed(moves.top)
}

simd fn forward_fields(edit holder: Space, moves: Moves) {
  var at: Size = 0
  while at < holder.top {
    shape = holder.shape_at(at)
    for field in at + 1..at + 1 + shape.references {
      // An empty field isn't written, since its page may never have been.
      if holder.words[field] != null { holder.words[field] = moves.forward(holder.words[field]) }
    }

    at += shape.words()
  }
}
