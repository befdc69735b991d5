// Three groups and a part of a fourth.
const card_count = 200

type Card = Int where 0 <= it < card_count
type Bound = Int where 0 <= it <= card_count
type Change = flag(Card) | clear(Card)

test "the flags agree with a list of Bools" (changes: List<Change>, end: Bound) {
  var flags = CardFlags.new(card_count * card_words), model = List.filled(card_count, false)
  for change in changes {
    match change {
      :flag(card) => {
        flags.flag(card)
        model[card] = true
      }
      :clear(card) => {
        flags.clear(card)
        model[card] = false
      }
    }
  }

  for card in 0..card_count { expect flags.is_flagged(card) == model[card] }
  for from in 0..=end {
    expect flags.next_flagged(from, end) == model[from..end].find(true).map(at => from + at)
  }
}

test "a flag is found on either side of a group's edge, and on a last card that's only partial" {
  card = each(0, 63, 64, 127, 128)
  var flags = CardFlags.new(128 * card_words + 1)
  flags.flag(card)
  expect flags.next_flagged(0, 129) == card
  expect flags.next_flagged(0, card) is none and flags.next_flagged(card + 1, 129) is none
}

type ObjectWords = Int where 1 <= it <= 5 * card_words

test "each card finds the object that covers its first word" (sizes: List<ObjectWords>) {
  var starts = ObjectStarts.new(sizes.sum()), start_by_word = List<Int>()
  for size in sizes {
    start = start_by_word.size
    starts.record(start, start + size)
    start_by_word.grow_by(size, start)
  }

  for word in 0..start_by_word.size by card_words {
    expect starts.first_object(word / card_words) == start_by_word[word]
  }
}
