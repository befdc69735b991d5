// A list of where some reference fields are. Its room is fixed, since a collection can't ask for
// memory.

pub type FieldList { slots: List<Size>, size: Size = 0 } where size <= slots.size

pub fn FieldList.new(room: Size) -> FieldList { FieldList { slots: List.filled(room, Size(0)) } }

pub fn FieldList.fields(self) -> [Size] { @slots[..@size] }

pub spec fn FieldList.room(self) -> Int { @slots.size }

pub spec fn FieldList.has(self, field: Int) -> Bool {
  opaque

  any index in 0..@size { @slots[index] == field }
}

// The fields are in rising order, and none is there twice.
pub spec fn FieldList.is_rising(self) -> Bool {
  opaque

  every later in 0..@size {
    every earlier in 0..later { @slots[earlier] < @slots[later] }
  }
}

pub spec fn FieldList.is_below(self, end: Int) -> Bool {
  every index in 0..@size { @slots[index] < end }
}

pub fn FieldList.is_full(self) -> Bool { @size == @slots.size }

pub fn FieldList.clear(edit self) { @size = 0 }

pub inline fn FieldList.push(edit self, field: Size) {
  require not @is_full()
  claim @size == old @size + 1 and @slots[old @size] == field
  claim every index in 0..old @size { @slots[index] == (old @slots)[index] }
  claim every other: Int { @has(other) == (other == field or (old self).has(other)) }
  claim if (old self).is_rising() and (old self).is_below(field) { @is_rising() }

  @slots[@size] = field
  @size += 1
}
