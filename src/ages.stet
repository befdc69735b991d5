// Chooses the promotion age.

import ./header { max_age }

// A collection promotes the survivors that were at least this old as it began. It's never 0, so
// each object gets one collection's time in which to die young.
pub type PromotionAge = Int where 1 <= it <= max_age

// The bytes of a collection's survivors, indexed by age. No survivor has age 0.
pub type Tally = [Size; max_age + 1]

// Returns the highest age whose younger survivors fit in the target space.
pub fn choose_promotion_age(tally: Tally, target_bytes: Size) -> PromotionAge {
  claim tally[1..result].sum() <= target_bytes
  claim every higher in result + 1..=15 { tally[1..higher].sum() > target_bytes }

  // The harm: old memory is slow to reclaim, so it isn't spent early on survivors that all fit.
  claim if tally.sum() <= target_bytes { result == 15 }
  claim never panics

  var room = target_bytes
  for age in 1..max_age {
    if tally[age] > room { return age }
    room -= tally[age]
  }

  max_age
}
