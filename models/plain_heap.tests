// The heap as it was before it was tuned: Cheney's copy, which scans each flagged card in full. It
// calls none of the package's code. Unlike the model, it's quick enough for a realistic load, and
// it fixes the order in which survivors are copied, so every word of memory can be compared.

// Addresses count words. None is 0, old ones start at 1, and no young one is used twice.
const first_young = 1 << 57

// A header has 29 bits for its references, 29 for its data words, and then its age.
const count_limit = 1 << 29
const one_age = 1 << 58

fn references_of(header: Int) -> Int { header % count_limit }

fn size_of(header: Int) -> Int {
  1 + references_of(header) + header / count_limit % count_limit
}

pub data Area { base: Int, room: Int, words: List<Int> = [] }

fn Area.has_room(self, size: Int) -> Bool { @words.size + size <= @room }

fn Area.add(edit self, header: Int, fields: [Int]) -> Int {
  address = @base + @words.size
  @words.push(header)
  @words.extend(fields)
  address
}

pub data PlainReport {
  kept_bytes_by_age: [Size; 16] = [0; 16],
  stranded_bytes: Int = 0,
  scanned_cards: Int = 0,
  scanned_bytes: Int = 0,
}

pub type PlainHeap {
  pub readonly young: Area,
  spare: Area,
  pub readonly tenured: Area,
  target_bytes: Int,
  flagged: Set<Int> = Set(),
  // For each card, where the object that covers its first word starts.
  starts: List<Int> = [],
  pub readonly promotion_age: Int = 15,
  pub readonly report: PlainReport = PlainReport {},
}

pub fn PlainHeap.new(young_bytes: Int, old_bytes: Int, target_bytes: Int) -> PlainHeap {
  young = Area { base: first_young, room: young_bytes / 8 }
  PlainHeap { young, spare: young, tenured: Area { base: 1, room: old_bytes / 8 }, target_bytes }
}

pub fn PlainHeap.allocate_old(edit self, references: Int, data_words: Int) -> Int? {
  if not @tenured.has_room(1 + references + data_words) { return none }
  @add_old(references + data_words * count_limit, List.filled(references + data_words, 0))
}

fn PlainHeap.add_old(edit self, header: Int, fields: [Int]) -> Int {
  address = @tenured.add(header, fields)
  @starts.grow_to(@tenured.words.size.ceil_div(64), address - 1)
  address
}

pub fn PlainHeap.allocate(edit self, references: Int, data_words: Int, edit roots: [Int]) -> Int? {
  size = 1 + references + data_words
  if not @young.has_room(size) and size <= @young.room and not @skips_collection(size) {
    @collect(edit roots)
  }

  if not @young.has_room(size) { return @allocate_old(references, data_words) }
  @young.add(references + data_words * count_limit, List.filled(size - 1, 0))
}

fn PlainHeap.skips_collection(self, size: Int) -> Bool {
  left_free = @young.room - @report.kept_bytes_by_age.sum() / 8
  @tenured.has_room(size)
    and 64 * left_free < @young.room
    and not @tenured.has_room(@report.stranded_bytes / 8)
}

pub fn PlainHeap.set(edit self, object: Int, index: Int, target: Int) {
  @write(object + 1 + index, target)
  if object < first_young { @flagged.add((object + index) / 64) }
}

// Writes any word, with no barrier.
pub fn PlainHeap.write(edit self, address: Int, word: Int) {
  edit area = if address < first_young { @tenured } else { @young }
  area.words[address - area.base] = word
}

fn PlainHeap.collect(edit self, edit roots: [Int]) {
  @spare = Area { base: @young.base + @young.words.size, room: @young.room }
  @report = PlainReport {}
  old_top = @tenured.words.size
  for edit root in roots { root = @evacuate(root) }

  for card in replace(edit @flagged, Set()).keys().sorted() {
    (start, end) = (64 * card, min(64 * card + 64, old_top))
    var at = @starts[card]
    while at < end {
      header = @tenured.words[at]
      @scan_old_fields(max(at + 1, start), min(at + 1 + references_of(header), end))
      at += size_of(header)
    }

    @report.scanned_cards += 1
    @report.scanned_bytes += 8 * (end - start)
  }

  var kept = 0, promoted = old_top
  while kept < @spare.words.size or promoted < @tenured.words.size {
    while kept < @spare.words.size {
      header = @spare.words[kept]
      for field in kept + 1..kept + 1 + references_of(header) {
        @spare.words[field] = @evacuate(@spare.words[field])
      }

      kept += size_of(header)
    }

    while promoted < @tenured.words.size {
      header = @tenured.words[promoted]
      @scan_old_fields(promoted + 1, promoted + 1 + references_of(header))
      promoted += size_of(header)
    }
  }

  swap(edit @young, edit @spare)
  @promotion_age = 15
  while @report.kept_bytes_by_age[..@promotion_age].sum() > @target_bytes { @promotion_age -= 1 }
}

fn PlainHeap.scan_old_fields(edit self, start: Int, end: Int) {
  for field in start..end {
    @tenured.words[field] = @evacuate(@tenured.words[field])
    if @tenured.words[field] >= first_young { @flagged.add(field / 64) }
  }
}

fn PlainHeap.evacuate(edit self, address: Int) -> Int {
  if address < first_young { return address }

  at = address - @young.base
  header = @young.words[at]
  if header < 0 { return -header }

  (size, age) = (size_of(header), header / one_age)
  fields = copy @young.words[at + 1..at + size]
  moved = if age >= @promotion_age and @tenured.has_room(size) {
    @add_old(header, fields)
  } else {
    if age >= @promotion_age { @report.stranded_bytes += 8 * size }
    @report.kept_bytes_by_age[min(age + 1, 15)] += 8 * size
    @spare.add(if age < 15 { header + one_age } else { header }, fields)
  }

  @young.words[at] = -moved
  moved
}
