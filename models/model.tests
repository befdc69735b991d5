// A plain version of the heap, in which objects keep their ids and a collection reads every old
// object. It's written from the spec, and calls none of the package's code.

// A position in `Model.objects`.
pub type Id = Int

pub data Object {
  references: List<Id?>,
  words: List<Int>,
  age: Int = 0,
  // How many bytes into old memory it starts, if it's old.
  old_offset: Int? = none,
}

pub fn Object.bytes(self) -> Int { 8 * (1 + @references.size + @words.size) }

// The card that one of the object's reference fields lies on, if it's old.
pub fn Object.card_of(self, index: Int) -> Int? { ((try @old_offset) + 8 * (1 + index)) / 512 }

pub data Model {
  roots: List<Id?>,
  young_bytes: Int,
  old_bytes: Int,
  target_bytes: Int,
  objects: List<Object> = [],
  // The objects that haven't been freed, whether or not they can be reached.
  young: List<Id> = [],
  promotion_age: Int = 15,
  flagged: Set<Int> = Set(),
  // How much of the nursery the latest collection left free, and how much it stranded.
  left_free_bytes: Int = 0,
  stranded_bytes: Int = 0,
}

pub fn Model.bytes_of(self, ids: [Id]) -> Int { ids.sum(id => @objects[id].bytes()) }

pub fn Model.is_old(self, id: Id) -> Bool { @objects[id].old_offset is not none }

pub fn Model.old_ids(self) -> List<Id> {
  List.filled_by(@objects.size, id => id).filter(id => @is_old(id))
}

pub fn Model.young_room(self) -> Int { @young_bytes - @bytes_of(@young) }

pub fn Model.old_used(self) -> Int { @bytes_of(@old_ids()) }

pub fn Model.old_room(self) -> Int { @old_bytes - @old_used() }

// Whether an allocation of this size begins with a young collection.
pub fn Model.collects_for(self, bytes: Int) -> Bool {
  is_skipped =
    bytes <= @old_room() and 64 * @left_free_bytes < @young_bytes and @stranded_bytes > @old_room()
  @young_room() < bytes <= @young_bytes and not is_skipped
}

// Every old object, and all that those and the roots lead to.
pub fn Model.reachable(self) -> Set<Id> { @reached_from(@old_ids()) }

fn Model.reached_from(self, others: [Id]) -> Set<Id> {
  var found = Set<Id>(), waiting = @roots.filter_map(root => root)
  waiting.extend(others)
  while waiting.pop() is some(id) {
    if found.has(id) { continue }
    found.add(id)
    waiting.append(@objects[id].references.filter_map(target => target))
  }

  found
}

// Frees the old objects that no root leads to, and packs the rest together in the order they had.
pub fn Model.free_dead_old(edit self) {
  alive = @reached_from([])
  var offset = 0
  for id in @old_ids().sorted_by(id => @objects[id].old_offset else 0) {
    @objects[id].old_offset = if alive.has(id) { offset } else { none }
    if alive.has(id) { offset += @objects[id].bytes() }
  }
}

pub fn Model.store(edit self, id: Id, index: Int, target: Id?) {
  @objects[id].references[index] = target
  if @objects[id].card_of(index) is some(card) { @flagged.add(card) }
}

// Reads all of one run, and then stores each reference into the other.
pub fn Model.copy_run(edit self, source: Id, from: Int, destination: Id, to: Int, count: Int) {
  run = copy @objects[source].references[from..from + count]
  for offset, target in run { @store(destination, to + offset, target) }
}

// The cards on which an old field points at a young object.
pub fn Model.needed_cards(self) -> Set<Int> {
  var needed = Set<Int>()
  for object in @objects {
    for index, field in object.references {
      if field is some(target) and not @is_old(target) and object.card_of(index) is some(card) {
        needed.add(card)
      }
    }
  }

  needed
}

pub fn Model.best_promotion_age(self) -> Int {
  for age in reverse 2..16 {
    if @bytes_of(@young.filter(id => @objects[id].age < age)) <= @target_bytes { return age }
  }

  1
}
