// The shapes that the random runs allocate.

import nursery { Shape }
import random

// Mostly small, with some on either side of any size that the heap might treat specially.
pub fn mixed_shape(edit rng: random.Rng) -> Shape {
  match rng.below(200) {
    0 => Shape { references: rng.below(300), data_words: rng.below(300) }
    1..=19 => Shape { references: rng.below(20), data_words: rng.below(20) }
    else => Shape { references: rng.between(0, 6), data_words: rng.between(1, 8) }
  }
}
