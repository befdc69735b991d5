// A generational heap for language runtimes.

pub module

part collector

import ./src/header { word_bytes }
import ./src/space { Address, Space, null }

pub type Shape = header.Shape
pub type FieldCount = header.FieldCount

// Young addresses start above any that old memory could have, so one comparison tells them apart.
const first_young: Address = 1 << 57

// Refers to an object. Use it only with the heap that it came from.
//
// A collection moves the young objects, and updates the roots that it's given. Any other Ref to one
// of those objects is then stale, and using it panics.
pub type Ref { address: Address }

Ref is Equal

// Each size is rounded down to whole words of 8 bytes.
pub data Sizes {
  // The room for young objects. The heap takes twice this, so that survivors always have a place.
  young_bytes: Size,
}

// It's unique so that a whole heap can't be copied by accident.
pub unique type ObjectHeap {
  young: Space,
  // Unused between collections. Each one copies its survivors here, and then swaps the two.
  spare: Space,
}

pub fn ObjectHeap.new(sizes: Sizes) -> ObjectHeap {
  ObjectHeap {
    young: Space.new(sizes.young_bytes, first_young),
    spare: Space.new(sizes.young_bytes, first_young),
  }
}

// Makes a young object, or returns none if the nursery has no room for it. The object's references
// start as none, and its data as zero.
pub fn ObjectHeap.allocate_young(edit self, shape: Shape) -> Ref? {
  Ref { address: try @young.allocate(shape) }
}

pub fn ObjectHeap.shape(self, object: Ref) -> Shape {
  header.shape_of(@young.header_of(object.address))
}

// Reads one of an object's reference fields. It panics if the object has no such field.
pub fn ObjectHeap.get(self, object: Ref, index: Int) -> Ref? {
  address = @young.words[@young.field_offset(object.address, index)]
  if address == null { none } else { Ref { address } }
}

// Stores into one of an object's reference fields. It panics if the object has no such field.
pub fn ObjectHeap.set(edit self, object: Ref, index: Int, target: Ref?) {
  address = @checked_address(target)
  at = @young.field_offset(object.address, index)
  @young.words[at] = address
}

// Lends an object's data words, to read or to change in place, as in `heap.data(object)[0] = 7`.
pub fn ObjectHeap.data(self, object: Ref) -> edit [Int] { @young.data_of(object.address) }

// The collector trusts every address that it follows, so a stale one is stopped on its way in.
fn ObjectHeap.checked_address(self, target: Ref?) -> Address {
  object = target else return null
  _ = @young.offset_of(object.address)
  object.address
}
