// The words in which the heap's claims are written. None of this is compiled.

part of nursery

// What holds between any two calls, as long as the heap is only given Refs that it made.
pub spec fn ObjectHeap.is_sound(self) -> Bool {
  @young.has_true_headers()
    and @young.is_clear_ahead()
    and @tenured.space.has_true_headers()
    and @tenured.space.is_blank_from(@tenured.space.top)
    and @tenured.has_true_tables()
    and has_no_dangling_field(@young, @young, @tenured.space)
    and has_no_dangling_field(@tenured.space, @young, @tenured.space)
    and flags_young_fields(@tenured)
    and has_true_list(@tenured)
    and flags_only_used_cards(@tenured)
    and @batch.fields().is_empty()
    and is_tally_of(@last_collection.kept_bytes_by_age, @young)
    and @promotion_age
      == ages.choose_promotion_age(@last_collection.kept_bytes_by_age, @target_bytes)
}

// The tally has the bytes of the survivors in a space. Objects that were made since have age 0.
spec fn is_tally_of(tally: Tally, holder: Space) -> Bool {
  opaque

  every age in 1..16 { tally[age] == bytes_of_age(holder, age) }
}

// Each reference field of a space is none, or points at the start of an object.
spec fn has_no_dangling_field(holder: Space, young: Space, tenured: Space) -> Bool {
  opaque

  every field in 0..holder.top {
    if holder.is_field(field) { is_reference(holder.words[field], young, tenured) }
  }
}

spec fn is_reference(word: Int, young: Space, tenured: Space) -> Bool {
  if word >= first_young {
    young.has_object(word)
  } else {
    word == null or tenured.has_object(word)
  }
}

// Every old field that points at a young object lies on a flagged card.
spec fn flags_young_fields(tenured: OldSpace) -> Bool {
  opaque

  every field in 0..tenured.space.top {
    if tenured.space.is_field(field) and tenured.space.words[field] >= first_young {
      tenured.is_flagged(field)
    }
  }
}

spec fn flags_only_used_cards(tenured: OldSpace) -> Bool {
  opaque

  every card: Int {
    if tenured.flags.has(card) { card * 64 < tenured.space.top }
  }
}

spec fn has_young_field(holder: Space, card: Int) -> Bool {
  opaque

  any field in 0..holder.top { field / 64 == card and is_young_field(holder, field) }
}

// A card is flagged only if a field on it points at a young object.
spec fn flags_only_young_fields(tenured: OldSpace) -> Bool {
  opaque

  every card: Int {
    if is_card_flagged(tenured, card) { has_young_field(tenured.space, card) }
  }
}

// No card has gained or lost a flag, unless it's this one.
spec fn ObjectHeap.has_same_flags(self, earlier: ObjectHeap, but_for: Int?) -> Bool {
  @tenured.listed.fields() == earlier.tenured.listed.fields() and every card: Int {
    card == but_for or @tenured.flags.has(card) == earlier.tenured.flags.has(card)
  }
}

// The listed fields are in rising order. Each still points at a young object, unless a store has
// since set its card's bit.
spec fn has_true_list(tenured: OldSpace) -> Bool {
  opaque

  tenured.listed.is_rising() and every field in tenured.listed.fields() {
    tenured.space.is_field(field)
      and (tenured.space.words[field] >= first_young or tenured.flags.has(field / 64))
  }
}

// The Ref is to an object that's in the heap now.
pub spec fn ObjectHeap.has(self, object: Ref) -> Bool {
  object.address != null and is_reference(object.address, @young, @tenured.space)
}

spec fn ObjectHeap.has_all(self, roots: [Ref?]) -> Bool {
  every root in roots {
    if root is some(object) { @has(object) }
  }
}

pub spec fn ObjectHeap.is_stale(self, object: Ref) -> Bool {
  first_old <= object.address < @tenured.space.base or first_young <= object.address < @young.base
}

// The Ref points somewhere among the heap's objects. A stale one never does, and one from another
// heap may.
spec fn ObjectHeap.spans(self, object: Ref) -> Bool {
  claim if result { not @is_stale(object) }

  0 <= object.address - @home(object).base < @home(object).top
}

// This is true of none, and of every Ref that the heap has ever given out.
pub spec fn ObjectHeap.knows(self, target: Ref?) -> Bool {
  if target is some(object) { @has(object) or @is_stale(object) } else { true }
}

spec fn ObjectHeap.knows_all_of(self, earlier: ObjectHeap) -> Bool {
  every object: Ref {
    if earlier.knows(object) { @knows(object) }
  }
}

// No Ref has gone stale, and the promotion age, the report and the totals are as they were.
spec fn ObjectHeap.has_not_collected_since(self, earlier: ObjectHeap) -> Bool {
  @young.base == earlier.young.base
    and @tenured.space.base == earlier.tenured.space.base
    and @promotion_age == earlier.promotion_age
    and @last_collection == earlier.last_collection
    and @totals == earlier.totals
}

// The space that an object is in.
spec fn ObjectHeap.home(self, object: Ref) -> Space {
  if object.is_old() { @tenured.space } else { @young }
}

// One of an object's words, counted from its header.
spec fn ObjectHeap.word(self, object: Ref, offset: Int) -> Int? {
  @home(object).words.get(object.address - @home(object).base + offset)
}

spec fn ObjectHeap.shape_of(self, object: Ref) -> Shape { header.shape_of(@word(object, 0) else 0) }

spec fn ObjectHeap.age_of(self, object: Ref) -> Age { header.age_of(@word(object, 0) else 0) }

// What a reference field holds. It's also none if there's no such object or field.
spec fn ObjectHeap.field(self, holder: Ref?, index: Int) -> Ref? {
  object = try holder
  address = try @word(object, 1 + index)
  if 0 <= index < @shape_of(object).references and address != null { Ref { address } } else { none }
}

// The heap has all the objects that it had, where they were and as they were.
spec fn ObjectHeap.only_adds_to(self, earlier: ObjectHeap) -> Bool {
  @young.base == earlier.young.base
    and @tenured.space.base == earlier.tenured.space.base
    and @young.starts_with(earlier.young)
    and @tenured.space.starts_with(earlier.tenured.space)
}

// The objects of the two generations take this many more words than they did.
spec fn ObjectHeap.has_grown_by(self, earlier: ObjectHeap, young: Int, tenured: Int) -> Bool {
  @young.top == earlier.young.top + young
    and @tenured.space.top == earlier.tenured.space.top + tenured
}

// Every word of both generations is as it was, apart from a run of this object's.
spec fn ObjectHeap.differs_only_in(
  self,
  earlier: ObjectHeap,
  object: Ref,
  offset: Int,
  count: Int,
) -> Bool {
  start = object.address + offset
  (every at, word in earlier.young.words {
    (not object.is_old() and start <= @young.base + at < start + count)
      or @young.words.get(at) == word
  })
    and every at, word in earlier.tenured.space.words {
      (object.is_old() and start <= @tenured.space.base + at < start + count)
        or @tenured.space.words.get(at) == word
    }
}

// The object has `count` reference fields, from `index` on.
spec fn ObjectHeap.has_run(self, object: Ref, index: Int, count: Int) -> Bool {
  0 <= index <= index + count <= @shape_of(object).references
}

// Just after a collection, whether what was at one place is now at the other. An old object stays
// where it is, and a young one that survived has left its new address behind in the spare space.
spec fn ObjectHeap.has_moved(self, from: Ref?, to: Ref?) -> Bool {
  was = from else return to is none
  now = to else return false
  if was.is_old() {
    now == was
  } else {
    now.address > 0 and @spare.words.get(was.address - @spare.base) == -now.address
  }
}

// The two objects have the same shape and the same data.
spec fn ObjectHeap.is_alike(self, now: Ref, earlier: ObjectHeap, was: Ref) -> Bool {
  shape = earlier.shape_of(was)
  @shape_of(now) == shape and every offset in 1 + shape.references..shape.words() {
    @word(now, offset) == earlier.word(was, offset)
  }
}

// An object has its shape, its data, and each of its fields that isn't in this run of `holder`'s.
spec fn ObjectHeap.keeps_all_but_run(
  self,
  object: Ref,
  earlier: ObjectHeap,
  holder: Ref,
  start: Int,
  count: Int,
) -> Bool {
  opaque

  @has(object) and @is_alike(object, earlier, object) and every index: Int {
    (object == holder and start <= index < start + count)
      or @field(object, index) == earlier.field(object, index)
  }
}

// An object came through a collection whole, and so did each object that it points at.
spec fn ObjectHeap.has_kept(self, now: Ref, earlier: ObjectHeap, was: Ref) -> Bool {
  opaque

  @has(now)
    and @is_alike(now, earlier, was)
    and every index in 0..earlier.shape_of(was).references {
      @has_moved(earlier.field(was, index), @field(now, index))
    }
}

// A survivor is promoted only if it's due. It otherwise gets older, and if it was due, it wouldn't
// fit in the room that's left.
spec fn ObjectHeap.has_aged(self, now: Ref, earlier: ObjectHeap, was: Ref) -> Bool {
  opaque

  is_due = earlier.age_of(was) >= earlier.promotion_age
  if now.is_old() {
    was.is_old() or is_due
  } else {
    @age_of(now) == min(earlier.age_of(was) + 1, 15)
      and (not is_due or @shape_of(now).words() > @tenured.room() - @tenured.space.top)
  }
}

spec fn ObjectHeap.keeps_survivors(self, earlier: ObjectHeap) -> Bool {
  opaque

  every was: Ref {
    every now: Ref {
      if earlier.has(was) and @has_moved(was, now) {
        @has_kept(now, earlier, was) and @has_aged(now, earlier, was)
      }
    }
  }
}

spec fn ObjectHeap.keeps_survivors_apart(self, earlier: ObjectHeap) -> Bool {
  opaque

  every one: Ref {
    every other: Ref {
      every now: Ref {
        if earlier.has(one)
            and earlier.has(other)
            and @has_moved(one, now)
            and @has_moved(other, now) {
          one == other
        }
      }
    }
  }
}

// A root or an old field leads to the address, by way of at most this many young objects.
spec fn is_reached(address: Int, young: Space, tenured: Space, roots: [Ref?], steps: Int) -> Bool {
  decreases steps

  (any root in roots { root?.address == address })
    or (any field in 0..tenured.top { tenured.is_field(field) and tenured.words[field] == address })
    or (steps > 0 and any field in 0..young.top {
      young.is_field(field)
        and young.words[field] == address
        and is_reached(young.base + young.extents[field].start, young, tenured, roots, steps - 1)
    })
}

// An `any` over Int would only cover 64 bits.
spec data Distance { steps: Int }

spec fn is_reachable(address: Int, young: Space, tenured: Space, roots: [Ref?]) -> Bool {
  opaque

  any distance: Distance {
    distance.steps >= 0 and is_reached(address, young, tenured, roots, distance.steps)
  }
}

// Just after a collection, each object was either old already, or could be reached.
spec fn ObjectHeap.keeps_no_garbage(self, earlier: ObjectHeap, roots: [Ref?]) -> Bool {
  opaque

  every now: Ref {
    if @has(now) and not (now.is_old() and earlier.has(now)) {
      any was: Ref {
        @has_moved(was, now)
          and is_reachable(was.address, earlier.young, earlier.tenured.space, roots)
      }
    }
  }
}

// A way to an object: one of the roots, or a field of the object that another route leads to.
spec type Route = root(Int) | field(Route, Int)

// Where a route leads. It's none if there's no such root or field, or that holds none.
spec fn ObjectHeap.follow(self, roots: [Ref?], route: Route) -> Ref? {
  match route {
    :root(index) => if 0 <= index < roots.size { roots[index] } else { none }
    :field(holder, index) => @field(@follow(roots, holder), index)
  }
}

// Some root leads to this address.
spec fn ObjectHeap.is_alive(self, roots: [Ref?], address: Int) -> Bool {
  opaque

  any route: Route { @follow(roots, route)?.address == address }
}

// Both are none, or the two objects are alike, and one that was old still is.
spec fn ObjectHeap.is_kept_as(self, to: Ref?, earlier: ObjectHeap, from: Ref?) -> Bool {
  opaque

  was = from else return to is none
  now = to else return false
  @has(now) and @is_alike(now, earlier, was) and (now.is_old() or not was.is_old())
}

// Each route leads to an object that's like the one that it led to, and two routes lead to the same
// object just if they did before.
spec fn ObjectHeap.keeps_routes(
  self,
  roots: [Ref?],
  earlier: ObjectHeap,
  earlier_roots: [Ref?],
) -> Bool {
  opaque

  roots.size == earlier_roots.size
    and (every route: Route {
      @is_kept_as(@follow(roots, route), earlier, earlier.follow(earlier_roots, route))
    })
    and every one: Route {
      every other: Route {
        (@follow(roots, one) == @follow(roots, other))
          == (earlier.follow(earlier_roots, one) == earlier.follow(earlier_roots, other))
      }
    }
}

// The old objects, each of which is listed once for each of its words.
spec fn ObjectHeap.old_objects(self) -> [Ref?] {
  opaque

  claim every entry in result { entry is some(object) and object.is_old() and @has(object) }
  claim every object: Ref {
    if object.is_old() and @has(object) { result[object.address - @tenured.space.base] == object }
  }

  @tenured.space.extents.map(extent => some(Ref { address: @tenured.space.base + extent.start }))
}

// The same as `keeps_routes`, with each old object as one more root, which doesn't move.
spec fn ObjectHeap.keeps_reachable(
  self,
  roots: [Ref?],
  earlier: ObjectHeap,
  earlier_roots: [Ref?],
) -> Bool {
  @keeps_routes(roots + earlier.old_objects(), earlier, earlier_roots + earlier.old_objects())
}

spec fn ObjectHeap.has_only_live_objects(self, roots: [Ref?]) -> Bool {
  opaque

  every object: Ref {
    if @has(object) { @is_alive(roots, object.address) }
  }
}

// The size of all that the roots lead to, in either generation.
spec fn ObjectHeap.live_bytes(self, roots: [Ref?]) -> Int {
  opaque

  claim result >= 0

  8 * @young.extents.count(extent => @is_alive(roots, @young.base + extent.start))
    + 8 * @tenured.space.extents.count(
      extent => @is_alive(roots, @tenured.space.base + extent.start)
    )
}

// Each young object that a root led to has aged, or been promoted or stranded, by the usual rule.
spec fn ObjectHeap.ages_live_objects(
  self,
  roots: [Ref?],
  earlier: ObjectHeap,
  earlier_roots: [Ref?],
) -> Bool {
  opaque

  every route: Route {
    if earlier.follow(earlier_roots, route) is some(was) and @follow(roots, route) is some(now) {
      @has_aged(now, earlier, was)
    }
  }
}

// The object has this shape, its references are none, and its data is zero.
spec fn ObjectHeap.is_new(self, object: Ref, shape: Shape) -> Bool {
  @has(object)
    and @shape_of(object) == shape
    and @age_of(object) == 0
    and every offset in 1..shape.words() { @word(object, offset) == 0 }
}

// No reference field of either generation points at the object.
spec fn ObjectHeap.has_no_field_to(self, object: Ref) -> Bool {
  opaque

  (every field in 0..@young.top {
    if @young.is_field(field) { @young.words[field] != object.address }
  })
    and every field in 0..@tenured.space.top {
      if @tenured.space.is_field(field) { @tenured.space.words[field] != object.address }
    }
}

// The bytes of a space's objects that have this age, by their own headers.
spec fn bytes_of_age(holder: Space, age: Int) -> Int {
  opaque

  8 * holder.extents.count(extent => header.age_of(holder.words.get(extent.start) else 0) == age)
}

// Just after a collection, the bytes of the young objects whose originals were due for promotion.
spec fn ObjectHeap.due_bytes(self, earlier: ObjectHeap) -> Int {
  opaque

  8 * @young.extents.count(
    extent => header.age_of(earlier.young.words.get(extent.origin) else 0) >= earlier.promotion_age
  )
}

// Each object of one space was copied from an object of the other.
spec fn has_copies_of(copies: Space, originals: Space) -> Bool {
  opaque

  every extent in copies.extents { originals.is_header(extent.origin) }
}

spec fn Totals.adds(self, report: Report, earlier: Totals) -> Bool {
  @collections == earlier.collections + 1
    and @full_collections == earlier.full_collections + Int(report.is_full)
    and @freed_old_bytes == earlier.freed_old_bytes + report.freed_old_bytes
    and @promoted_bytes == earlier.promoted_bytes + report.promoted_bytes
    and @scanned_bytes == earlier.scanned_bytes + report.scanned_bytes
    and @skipped_bytes == earlier.skipped_bytes + report.skipped_bytes
}

spec fn Report.tallies_at_most(self, limit: Int) -> Bool {
  @stranded_bytes <= limit and every bytes in @kept_bytes_by_age { bytes <= limit }
}

spec fn is_card_flagged(tenured: OldSpace, card: Int) -> Bool {
  opaque

  tenured.flags.has(card) or any field in tenured.listed.fields() { field / 64 == card }
}

// How many of the cards before `end` are flagged.
spec fn flagged_cards(tenured: OldSpace, end: Int) -> Int {
  claim 0 <= result <= max(end, 0)

  if end <= 0 {
    0
  } else {
    flagged_cards(tenured, end - 1) + Int(is_card_flagged(tenured, end - 1))
  }
}

// The old objects' bytes that lie on those cards.
spec fn flagged_bytes(tenured: OldSpace, end: Int) -> Int {
  claim 0 <= result <= 8 * min(max(end, 0) * 64, tenured.space.top)

  if end <= 0 { return 0 }

  card = end - 1
  used_words = min(max(tenured.space.top - card * 64, 0), 64)
  flagged_bytes(tenured, card) + if is_card_flagged(tenured, card) { 8 * used_words } else { 0 }
}

// ## The words of `allocate`'s claims

// The object fits in old memory, and the latest collection both left less than a 64th of the
// nursery free and stranded more than old memory could take now.
spec fn ObjectHeap.bypasses_nursery(self, shape: Shape) -> Bool {
  young_bytes = 8 * @young.room
  shape.bytes() <= @usage().old_free_bytes
    and 64 * (young_bytes - @last_collection.kept_bytes) < young_bytes
    and @last_collection.stranded_bytes > @usage().old_free_bytes
}

spec fn ObjectHeap.ran_full_since(self, earlier: ObjectHeap) -> Bool {
  @totals.full_collections != earlier.totals.full_collections
}

spec fn ObjectHeap.has_collected_since(self, earlier: ObjectHeap) -> Bool {
  @totals.collections != earlier.totals.collections
}

// A full collection has to be automatic, and able to help.
spec fn ObjectHeap.may_collect_fully(self, shape: Shape) -> Bool {
  @full_collections is :automatic and shape.words() <= max(@young.room, @tenured.room())
}

// The nursery was collected once if that was likely to make room, and otherwise not at all. One
// full collection may have followed that, or have run for an object that fitted nowhere. Unless one
// did, no old object has been freed, and every old Ref is still good.
spec fn ObjectHeap.has_collected_for(self, shape: Shape, earlier: ObjectHeap) -> Bool {
  collects_young = earlier.usage().young_free_bytes < shape.bytes() <= 8 * earlier.young.room
    and not earlier.bypasses_nursery(shape)
  if @ran_full_since(earlier) {
    earlier.may_collect_fully(shape)
      and (collects_young or shape.bytes() > earlier.usage().old_free_bytes)
      and @last_collection.is_full
      and @totals.full_collections == earlier.totals.full_collections + 1
      and @totals.collections == earlier.totals.collections + Int(collects_young) + 1
  } else if collects_young {
    @totals.adds(@last_collection, earlier.totals)
      and @totals.freed_old_bytes == earlier.totals.freed_old_bytes
      and @tenured.space.base == earlier.tenured.space.base
  } else {
    @has_not_collected_since(earlier) and @has_same_flags(earlier, none)
  }
}

// The object is empty, has this shape, and is one that no earlier Ref, field or root points at.
spec fn ObjectHeap.has_made(
  self,
  object: Ref,
  shape: Shape,
  roots: [Ref?],
  earlier: ObjectHeap,
) -> Bool {
  @is_new(object, shape)
    and not earlier.knows(object)
    and @has_no_field_to(object)
    and every root in roots { root != object }
}

// Old memory's use has changed by just what was promoted, what was freed and this many bytes more.
spec fn ObjectHeap.accounts_for_old_bytes(self, earlier: ObjectHeap, added_bytes: Int) -> Bool {
  promoted_bytes = @totals.promoted_bytes - earlier.totals.promoted_bytes
  freed_bytes = @totals.freed_old_bytes - earlier.totals.freed_old_bytes
  @usage().old_used_bytes
    == earlier.usage().old_used_bytes + promoted_bytes - freed_bytes + added_bytes
}

// After a full collection, what the roots led to is kept, and every other Ref is stale. After a
// young one, so is what the old objects led to. With neither, nothing has moved.
spec fn ObjectHeap.loses_nothing(
  self,
  roots: [Ref?],
  earlier: ObjectHeap,
  earlier_roots: [Ref?],
) -> Bool {
  if @ran_full_since(earlier) {
    @keeps_routes(roots, earlier, earlier_roots) and every object: Ref {
      if earlier.knows(object) { @is_stale(object) }
    }
  } else if @has_collected_since(earlier) {
    @keeps_reachable(roots, earlier, earlier_roots)
  } else {
    roots == earlier_roots and @only_adds_to(earlier)
  }
}
