// A generational heap for language runtimes.

pub module

part checks, collector, full_collector, reports, rules
part proofs/copying, proofs/scanning, proofs/flagged_cards, proofs/finishing
part proofs/tally, proofs/garbage, proofs/marking, proofs/sliding
part proofs/compacting, proofs/routes, proofs/runs, proofs/callers

import masks
import ./src/ages
import ./src/cards { card_words }
import ./src/field_list { FieldList }
import ./src/header { max_age, word_bytes }
import ./src/layout { Extent, describes, with_object }
import ./src/marks { Marks, Packing, counting_a_stretch, marking_adds_to_the_count }
import ./src/old_space { OldSpace, first_old }
import ./src/space { Address, Space, copy_block, null, search_block }
import ./src/worklist { Worklist }

pub type Shape = header.Shape
pub type FieldCount = header.FieldCount
pub type Age = header.Age
pub type PromotionAge = ages.PromotionAge
pub type Tally = ages.Tally

// The stretch of old memory that one flag stands for.
pub const card_bytes = card_words * word_bytes

// Young addresses start above any that old memory could have, so one comparison tells them apart.
const first_young: Address = 1 << 57

// Each full collection starts the old addresses higher, which has to leave enough for any room.
const last_old_base: Address = first_young - Size.max_items()

// Sets the room for listing old fields. It's no limit: a card whose fields don't fit is just
// scanned in full.
const young_bytes_per_listed_field = 64

// After a full collection that strands survivors, this many young ones may do so without starting
// another. Otherwise a heap that's full of live objects would run one after every young collection.
const tolerated_collections = 16

// A nursery is crowded if a collection leaves less than one part in this many free.
const crowded_parts = 64

// Refers to an object. Use it only with the heap that it came from.
//
// A collection moves the young objects, and a full one the old objects too. It updates the roots
// that it's given. Any other Ref to one of those objects is then stale, and the heap panics if it's
// asked to use one. As a Map's key, it's only found until then.
pub type Ref { address: Int }

Ref is Equal

// The two rooms are rounded down to whole words of 8 bytes.
pub data Sizes {
  // The room for young objects. The heap takes twice this, so that survivors always have a place.
  young_bytes: Size,
  // The room for old objects.
  old_bytes: Size,
  // How much of the nursery survivors should take. The less it is, the sooner they're promoted.
  target_bytes: Size,
}

// Whether only `collect_full` runs a full collection, or `allocate` does too when it needs one.
pub type FullCollections = on_request | automatic

// What's used includes the objects that have died and haven't been freed.
pub data Usage {
  young_used_bytes: Size,
  young_free_bytes: Size,
  old_used_bytes: Size,
  old_free_bytes: Size,
}

// Neither the nursery nor old memory had room for an object of this size.
pub data OutOfMemory { bytes: Size }

OutOfMemory is Shown {
  fn text(self) -> Text { "the heap has no room for an object of {@bytes} bytes" }
}

// It's unique so that a whole heap can't be copied by accident.
pub unique type ObjectHeap {
  young: Space,
  // Unused between collections. Each one copies its survivors here, and then swaps the two.
  spare: Space,
  tenured: OldSpace,
  // Also unused between collections. Each one reads `tenured.listed` from here, as it lists afresh.
  spare_list: FieldList,
  // The fields that a collection has found to point at young objects, and has yet to update.
  batch: FieldList,
  // What a collection has scanned so far. As a local, it would take registers from the scan's
  // loops.
  scanning: Scanning = Scanning {},
  target_bytes: Size,
  full_collections: FullCollections,
  // The count of collections after the latest full one, if that one stranded survivors.
  stranded_after: Int? = none,
  // The next collection promotes the survivors that are at least this old.
  pub readonly promotion_age: PromotionAge = max_age,
  // All its counts are zero until the first collection.
  pub readonly last_collection: Report = Report {},
  pub readonly totals: Totals = Totals {},
  // Only proofs read these: how the young collector last found the heap, and how far it has got.
  was_sound: ProofOnly<Bool> = proof_only(true),
  began: ProofOnly<Snapshot>,
  progress: ProofOnly<Progress> = proof_only(Progress { spare: 0, tenured: 0 }),
  cleared_cards: ProofOnly<Int> = proof_only(0),
}
  // No address is in both generations, so access can look in the nursery first.
  claim @young.base >= first_young and first_old <= @tenured.space.base <= last_old_base
  // Even in a corrupt heap, a collection can't overrun the tables, the batch or the tally.
  claim @tenured.has_true_tables() and @batch.room() > 0
  claim @spare.room == @young.room and @last_collection.kept_bytes <= 8 * @young.room
  claim @last_collection.tallies_at_most(@last_collection.kept_bytes + 8 * @spare.top)
  // A stale Ref stays stale, so it never comes to mean another object.
  claim every pub method except [data] {
    @young.base >= old @young.base and @tenured.space.base >= old @tenured.space.base
  }
  // No other method does a collection's work. Each Ref that the heap gave out stays known to it.
  claim every pub method except [allocate, collect, collect_full, data] {
    @has_not_collected_since(old self) and @knows_all_of(old self)
  }
  // Only a store, a copy or a collection changes which cards are flagged.
  claim every pub method except [allocate, collect, collect_full, copy_references, data, set] {
    @has_same_flags(old self, none)
  }
  // The sizes, and whether full collections are automatic, stay as the caller chose them.
  claim every pub method except [data] {
    @target_bytes == old @target_bytes
      and @young.room == old @young.room
      and @full_collections == old @full_collections
  }
  claim every pub method except [data, grow_old] { @tenured.room() == (old @tenured).room() }
  // A method that's given no Ref keeps the heap sound. The others have claims of their own.
  claim every pub method except [allocate, collect, collect_full, copy_references, data, set] {
    if (old self).is_sound() { @is_sound() }
  }

pub fn ObjectHeap.new(sizes: Sizes, full_collections: FullCollections = :on_request) -> ObjectHeap {
  claim result.is_sound()
    and result.promotion_age == 15
    and result.target_bytes == sizes.target_bytes
    and result.full_collections == full_collections
  claim flags_only_young_fields(result.tenured)
  claim result.last_collection == Report {} and result.totals == Totals {}
  claim result.usage() == Usage {
    young_used_bytes: 0,
    young_free_bytes: sizes.young_bytes / 8 * 8,
    old_used_bytes: 0,
    old_free_bytes: sizes.old_bytes / 8 * 8,
  }

  list_room = sizes.young_bytes / young_bytes_per_listed_field
  young = Space.new(sizes.young_bytes, first_young)
  tenured = OldSpace.new(sizes.old_bytes, list_room)
  ObjectHeap {
    began: proof_only(Snapshot { young, tenured, roots: [], promotion_age: max_age }),
    young,
    spare: Space.new(sizes.young_bytes, first_young),
    tenured,
    spare_list: FieldList.new(list_room),
    batch: FieldList.new(1 + min(list_room, most_batched)),
    target_bytes: sizes.target_bytes,
    full_collections,
  }
}

// Makes an object whose references are none and whose data is zero.
//
// If the nursery is full, this collects it once, so `roots` has to hold every young Ref that the
// caller will use again. An object that still doesn't fit goes into old memory, and one that's
// larger than the whole nursery goes there at once. So does one that fits there while stranded
// survivors crowd the nursery. After a failure, the heap and the roots are still good.
//
// With automatic full collections, it may run one of those before it places the object, so `roots`
// has to hold the old Refs too.
pub inline fn ObjectHeap.allocate(edit self, shape: Shape, edit roots: [Ref?]) -> Ref
    fails OutOfMemory {
  spec is_ready = (old self).is_sound() and every root in old roots { (old self).knows(root) }

  claim if is_ready { @is_sound() and @knows_all_of(old self) }
  claim if is_ready and succeeds { @has_made(result, shape, roots, old self) }

  // Old memory is spent only on survivors, and on an object that the nursery has no room for.
  claim if fails or result.is_old() { shape.bytes() > @usage().young_free_bytes }
  claim @accounts_for_old_bytes(
    old self,
    if succeeds and result.is_old() { shape.bytes() } else { 0 },
  )

  // It collects only when that can help, and refuses an object only once nothing can.
  claim @has_collected_for(shape, old self)
  claim if is_ready and @has_collected_since(old self) { flags_only_young_fields(@tenured) }
  claim if fails {
    shape.bytes() > @usage().old_free_bytes
      and @ran_full_since(old self) == (old self).may_collect_fully(shape)
  }

  // The harms: nothing is lost, even if it fails. Skipping a collection gets no object refused, and
  // an automatic heap refuses none that old memory could hold with all that's alive.
  claim if is_ready { @loses_nothing(roots, old self, old roots) }
  claim if (old self).bypasses_nursery(shape) { succeeds and @has_not_collected_since(old self) }
  claim if is_ready and fails and old @full_collections is :automatic {
    shape.bytes() + @live_bytes(roots) > 8 * @tenured.room()
  }

  // It panics only where its collections do.
  claim never panics except [refuse_root, out_of_addresses, Totals.add, found_corruption]

  if @allocate_young(shape) is some(object) { return object }

  @collect_for(shape, edit roots)
  spec collected = self
  object = @allocate_young(shape) else @allocate_old(shape)
  proof if is_ready and @has_collected_since(old self) {
    allocation_loses_nothing(old self, old roots, collected, self, roots)
    allocation_keeps_flags_needed(collected.tenured, @tenured)
    if @ran_full_since(old self) { all_used_bytes_are_live(collected, roots) }
  }

  object else fail OutOfMemory { bytes: shape.bytes() }
}

// Runs the collections that an object calls for when the nursery has no room for it: a young one,
// a full one, both or neither.
//
// It's `simd` so that it isn't inlined. A caller's loop of allocations spills more registers if it
// is, and also if placing the object isn't. The huge array of bench/main.stet shows the cost.
simd fn ObjectHeap.collect_for(edit self, shape: Shape, edit roots: [Ref?]) {
  spec is_ready = (old self).is_sound() and every root in old roots { (old self).knows(root) }

  claim if is_ready {
    @is_sound()
      and @loses_nothing(roots, old self, old roots)
      and every root in roots { @knows(root) }
  }

  has_stranded = @needs_young_collection(shape) and @collect(edit roots).stranded_bytes > 0
  spec (between, between_roots) = (self, copy roots)
  if @needs_full_collection(shape, has_stranded) { @collect_full(edit roots) }
  proof if is_ready and between.has_collected_since(old self) and @ran_full_since(old self) {
    collection_keeps_routes(old self, between, old roots, between_roots)
    keeping_routes_twice(old self, old roots, between, between_roots, self, roots)
  }
}

// Whether `allocate` should collect the nursery, which has no room for the object. If survivors
// crowd it and can't be promoted, a collection would most likely just copy them all again.
fn ObjectHeap.needs_young_collection(self, shape: Shape) -> Bool {
  left_free = @young.room * word_bytes - @last_collection.kept_bytes
  is_crowded = left_free * crowded_parts < @young.room * word_bytes
  is_stuck = is_crowded and @last_collection.stranded_bytes > @tenured.free_words() * word_bytes
  shape.words() <= @young.room and not (is_stuck and @tenured.has_room(shape.words()))
}

// Whether `allocate` should run a full collection, after any young one.
fn ObjectHeap.needs_full_collection(self, shape: Shape, has_stranded: Bool) -> Bool {
  size = shape.words()
  if @full_collections is :on_request or size > max(@young.room, @tenured.room()) { return false }

  fits = @young.has_room(size) or @tenured.has_room(size)
  not fits or (has_stranded and not @tolerates_stranding())
}

// Whether the latest collection came soon after a full one that couldn't make enough room either.
fn ObjectHeap.tolerates_stranding(self) -> Bool {
  @stranded_after is some(count) and i128(@totals.collections) - count <= tolerated_collections
}

// Makes a young object, or returns none if the nursery has no room for it. It never collects.
pub inline fn ObjectHeap.allocate_young(edit self, shape: Shape) -> Ref? {
  claim (result is not none) == (shape.bytes() <= (old self).usage().young_free_bytes)
  claim if result is some(object) {
    @has(object)
      and not (old self).knows(object)
      and not object.is_old()
      and @has_grown_by(old self, shape.words(), 0)
  } else {
    identical(self, old self)
  }

  claim if (old self).is_sound() and result is some(object) {
    @is_new(object, shape) and @only_adds_to(old self) and @has_no_field_to(object)
  }

  claim never panics

  address = try @young.allocate(shape)
  proof if (old self).is_sound() {
    allocation_keeps_tally(@last_collection.kept_bytes_by_age, old @young, @young, shape)
  }

  Ref { address }
}

// Makes an object that is old from the start, or returns none if old memory has no room for it.
pub fn ObjectHeap.allocate_old(edit self, shape: Shape) -> Ref? {
  claim (result is not none) == (shape.bytes() <= (old self).usage().old_free_bytes)
  claim if result is some(object) {
    @has(object)
      and not (old self).knows(object)
      and object.is_old()
      and @has_grown_by(old self, 0, shape.words())
  } else {
    identical(self, old self)
  }

  claim if (old self).is_sound() and result is some(object) {
    @is_new(object, shape) and @only_adds_to(old self) and @has_no_field_to(object)
  }

  claim never panics

  Ref { address: try @tenured.allocate(shape) }
}

// Adds room to old memory, rounded down to whole words. Every Ref stays good.
pub fn ObjectHeap.grow_old(edit self, more_bytes: Size) {
  claim @tenured.room() == (old @tenured).room() + more_bytes / 8
  claim @only_adds_to(old self) and @has_grown_by(old self, 0, 0)
  claim never panics

  @tenured.grow(more_bytes / word_bytes)
}

pub fn ObjectHeap.usage(self) -> Usage {
  // What's used is the objects' own words, and all the rest of each room is free.
  claim result.young_used_bytes == 8 * @young.extents.size
    and result.old_used_bytes == 8 * @tenured.space.extents.size
  claim result.young_used_bytes + result.young_free_bytes == 8 * @young.room
    and result.old_used_bytes + result.old_free_bytes == 8 * @tenured.room()

  Usage {
    young_used_bytes: @young.top * word_bytes,
    young_free_bytes: @young.free_words() * word_bytes,
    old_used_bytes: @tenured.space.top * word_bytes,
    old_free_bytes: @tenured.free_words() * word_bytes,
  }
}

// Only a full collection makes a Ref to an old object stale. A stale Ref gives the answer that it
// always did, even if its object has since been promoted.
pub fn Ref.is_old(self) -> Bool { @address < first_young }

// How many collections a young object has survived, up to 15. It's none for an old object.
pub fn ObjectHeap.age(self, object: Ref) -> Age? {
  claim @spans(object) and (result is none) == object.is_old()
  claim if result is some(age) { age == @age_of(object) }

  _ = @checked_address(object)
  header.age_of(@young.words[try @young.find(object.address)])
}

pub inline fn ObjectHeap.shape(self, object: Ref) -> Shape {
  claim @spans(object)
  claim result == @shape_of(object)

  if @young.find(object.address) is some(at) {
    @young.shape_at(at)
  } else {
    @tenured.space.shape_at(@tenured.space.offset_of(object.address))
  }
}

// Reads one of an object's reference fields. It panics if the object has no such field.
pub inline fn ObjectHeap.get(self, object: Ref, index: Int) -> Ref? {
  claim @spans(object) and 0 <= index < @shape_of(object).references
  claim result == @field(object, index)
  claim if @is_sound() and @knows(object) and result is some(target) { @has(target) }

  address = if @young.find(object.address) is some(at) {
    @young.words[@young.field_at(at, index)]
  } else {
    @tenured.space.words[@old_field(object, index)]
  }

  if address == null { none } else { Ref { address } }
}

// Stores into one of an object's reference fields, and flags the field's card if the object is old.
// It panics if the object has no such field.
pub inline fn ObjectHeap.set(edit self, object: Ref, index: Int, target: Ref?) {
  // The old word that's stored into lies on a flagged card, and no other card's flag changes.
  spec field = object.address - old @tenured.space.base + 1 + index

  claim if object.is_old() {
    @tenured.space.words[field] == (target?.address else 0) and @tenured.flags.has(field / 64)
  }

  claim every other, word in old @tenured.space.words {
    (object.is_old() and other == field) or @tenured.space.words[other] == word
  }

  claim @has_same_flags(old self, if object.is_old() { field / 64 } else { none })

  // In either generation, it changes the field that was asked for, and no other word.
  claim @spans(object) and 0 <= index < (old self).shape_of(object).references
  claim @word(object, 1 + index) == (target?.address else null)
  claim @differs_only_in(old self, object, 1 + index, 1) and @has_grown_by(old self, 0, 0)
  claim if target is some(stored) { @spans(stored) }
  claim if (old self).is_sound() and (old self).knows(object) and (old self).knows(target) {
    @is_sound()
  }

  address = @checked_address(target)
  if @young.find(object.address) is some(at) {
    @young.words[@young.field_at(at, index)] = address
    proof if (old self).is_sound() and (old self).knows(object) {
      storing_keeps_tally(@last_collection.kept_bytes_by_age, old @young, @young)
    }
  } else {
    @tenured.store(@old_field(object, index), address)
  }
}

// Copies `count` reference fields, as if they were all read and then all stored by `set`. So the
// two runs may overlap, and the objects that they point at are shared. It never collects.
// It panics, before it copies anything, unless each run lies within its object's reference fields.
pub fn ObjectHeap.copy_references(
  edit self,
  source: Ref,
  source_index: Int,
  destination: Ref,
  destination_index: Int,
  count: Int,
) {
  spec is_ready =
    (old self).is_sound() and (old self).knows(source) and (old self).knows(destination)

  claim (old self).spans(source) and (old self).has_run(source, source_index, count)
  claim (old self).spans(destination) and (old self).has_run(destination, destination_index, count)

  // The destination's run holds what the source's did, and no other word changes.
  claim every offset in 0..count {
    @field(destination, destination_index + offset)
      == (old self).field(source, source_index + offset)
  }

  claim @differs_only_in(old self, destination, 1 + destination_index, count)
  claim @has_grown_by(old self, 0, 0)
  claim if is_ready { @is_sound() }

  // The harm: no object is lost, or has its shape, its data or a field outside the run altered.
  claim if is_ready {
    every object: Ref {
      if (old self).has(object) {
        @keeps_all_but_run(object, old self, destination, destination_index, count)
      }
    }
  }

  // It flags just the cards that an old destination's run lies on, and clears none.
  spec first_field = destination.address - old @tenured.space.base + 1 + destination_index
  claim @tenured.listed.fields() == (old @tenured.listed).fields()
  claim every card: Int {
    @tenured.flags.has(card)
      == ((old @tenured.flags).has(card)
        or (destination.is_old() and cards.lies_on(card, first_field, count)))
  }

  claim never allocates

  from = @run_start(source, source_index, count)
  to = @run_start(destination, destination_index, count)
  edit young = @young.words
  edit tenured = @tenured.space.words
  match (source.is_old(), destination.is_old()) {
    (false, false) => young.copy_items(from, to, count)
    (true, false) => young[to..to + count].copy_from(tenured[from..from + count])
    (false, true) => tenured[to..to + count].copy_from(young[from..from + count])
    (true, true) => tenured.copy_items(from, to, count)
  }

  if destination.is_old() { @tenured.flags.flag_run(to, count) }
  proof if is_ready {
    (young_count, old_count) = if destination.is_old() { (0, count) } else { (count, 0) }
    copying_a_run(old self, self, source, source_index, destination, destination_index, count)
    refilling_a_space(old self, self, old @young, @young, to, young_count)
    refilling_a_space(old self, self, old @tenured.space, @tenured.space, to, old_count)
    flagging_a_run(old @tenured, @tenured, to, old_count)
    storing_keeps_tally(@last_collection.kept_bytes_by_age, old @young, @young)
    prove every object: Ref {
      if (old self).has(object) {
        @keeps_all_but_run(object, old self, destination, destination_index, count)
      }
    } by {
      copy_keeps_object(old self, self, destination, destination_index, count, object)
    }
  }
}

// Lends an object's data words, to read or to change in place, as in `heap.data(object)[0] = 7`.
// Its claims are on `write_data`, in proofs/callers.stet.
pub inline fn ObjectHeap.data(self, object: Ref) -> edit [Int] {
  if @young.find(object.address) is some(at) {
    @young.data_at(at)
  } else {
    @tenured.space.data_at(@tenured.space.offset_of(object.address))
  }
}

inline fn ObjectHeap.old_field(self, object: Ref, index: Int) -> Size {
  @tenured.space.field_at(@tenured.space.offset_of(object.address), index)
}

// Returns where a run of an object's reference fields starts, among the words of its own space.
inline fn ObjectHeap.run_start(self, object: Ref, index: Int, count: Int) -> Size {
  holder = if object.is_old() { @tenured.space } else { @young }
  holder.run_at(holder.offset_of(object.address), index, count)
}

// The collector trusts every address that it follows, so a stale one is stopped on its way in.
inline fn ObjectHeap.checked_address(self, target: Ref?) -> Int {
  object = target else return null
  if @young.find(object.address) is none { _ = @tenured.space.offset_of(object.address) }
  object.address
}
