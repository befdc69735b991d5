// A list of where some reference fields are. Its room is fixed, since a collection can't ask for
// memory.

pub type FieldList { slots: List<Size>, size: Size = 0 } where size <= slots.size

pub fn FieldList.new(room: Size) -> FieldList { FieldList { slots: List.filled(room, Size(0)) } }

pub fn FieldList.fields(self) -> [Size] { @slots[..@size] }

pub fn FieldList.is_full(self) -> Bool { @size == @slots.size }

pub fn FieldList.clear(edit self) { @size = 0 }

pub inline fn FieldList.push(edit self, field: Size) {
  require not @is_full()

  @slots[@size] = field
  @size += 1
}
