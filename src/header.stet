// The layout of an object: a header word, then its reference fields, then its data words.
//
// A header holds three numbers, and is never negative:
//
//     bits 0 to 28    how many reference fields the object has
//     bits 29 to 57   how many data words it has
//     bits 58 to 61   its age
//
// Once a collection has copied an object, the original's header is the copy's address, negated.

pub const word_bytes = 8
pub const max_age = 15

const count_bits = 29
const count_mask = (1 << count_bits) - 1
const age_shift = 2 * count_bits

// As many fields of one kind as a header can describe, which is a word short of 4 GiB.
pub type FieldCount = Int where 0 <= it <= count_mask

// How many collections an object has survived. It stops counting at 15.
pub type Age = Int where 0 <= it <= max_age

// What an object holds. The collector follows its references, and only copies its data words.
pub data Shape { references: FieldCount = 0, data_words: FieldCount = 0 }

// The size of an object in words, including its header.
pub fn Shape.words(self) -> Size { 1 + @references + @data_words }

// The size of an object in bytes, including its header.
pub fn Shape.bytes(self) -> Size { @words() * word_bytes }

pub fn encode(shape: Shape, age: Age) -> Int {
  claim result >= 0 and shape_of(result) == shape and age_of(result) == age

  shape.references | (shape.data_words << count_bits) | (age << age_shift)
}

pub fn shape_of(header: Int) -> Shape {
  Shape { references: header & count_mask, data_words: (header >> count_bits) & count_mask }
}

pub fn age_of(header: Int) -> Age { (header >> age_shift) & max_age }

// Returns the header of an object that has survived one more collection.
pub fn aged(header: Int) -> Int {
  claim shape_of(result) == shape_of(header) and (result >= 0) == (header >= 0)
  claim age_of(result) == min(age_of(header) + 1, 15)

  if age_of(header) == max_age { header } else { header + (1 << age_shift) }
}

expect Shape {}.bytes() == 8
expect Shape { references: 2, data_words: 3 }.bytes() == 48
