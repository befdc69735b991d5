// Where the objects of a space lie. Only proofs read this, since the code goes by the headers.

import ./header { Shape }

// One object, as offsets in its space. Its header is at `start`, and its reference fields run from
// there to `data_start`. If a collection made it, `origin` is where the original started.
pub spec data Extent { start: Int, data_start: Int, end: Int, origin: Int }

// Whether this is the header of an object with that extent.
pub spec fn describes(word: Int, extent: Extent) -> Bool {
  opaque

  0 <= word <= Int.max_value()
    and extent.data_start == extent.start + 1 + header.shape_of(word).references
    and extent.end == extent.data_start + header.shape_of(word).data_words
}

// A layout has an entry for each word, which is the extent of the object that it's part of. So the
// objects leave no gaps, and don't overlap.
pub spec fn is_layout(extents: [Extent]) -> Bool {
  opaque

  (every at in 0..extents.size {
    0 <= extents[at].start <= at < extents[at].end <= extents.size
      and extents[at].start < extents[at].data_start <= extents[at].end
  })
    and every at in 0..extents.size {
      every other in 0..extents.size {
        if extents[at].start <= other < extents[at].end { extents[other] == extents[at] }
      }
    }
}

pub spec fn extent_of(start: Int, shape: Shape, origin: Int) -> Extent {
  data_start = start + 1 + shape.references
  Extent { start, data_start, end: data_start + shape.data_words, origin }
}

// The layout with one more object at its end.
pub spec fn with_object(extents: [Extent], shape: Shape, origin: Int) -> [Extent] {
  opaque

  claim result.size == extents.size + shape.words()
  claim every at in 0..result.size {
    result[at]
      == if at < extents.size { extents[at] } else { extent_of(extents.size, shape, origin) }
  }

  claim if is_layout(extents) { is_layout(result) }

  extents + range_list(0, shape.words()).map(_ => extent_of(extents.size, shape, origin))
}
