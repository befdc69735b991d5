// Three groups and a part of a fourth.
const card_count = 200

type Card = Int where 0 <= it < card_count
type Bound = Int where 0 <= it <= card_count
type Change = flag(Card) | clear(Card)

test "the flags agree with a list of Bools" (changes: List<Change>, end: Bound) {
  var flags = CardFlags.new(card_count * card_words), model = List.filled(card_count, false)
  for change in changes {
    match change {
      :flag(card) => {
        flags.flag(card)
        model[card] = true
      }
      :clear(card) => {
        flags.clear(card)
        model[card] = false
      }
    }
  }

  for card in 0..card_count { expect flags.is_flagged(card) == model[card] }
  for from in 0..=end {
    expect flags.next_flagged(from, end) == model[from..end].find(true).map(at => from + at)
  }
}

test "a flag is found on either side of a group's edge, and on a last card that's only partial" {
  card = each(0, 63, 64, 127, 128)
  var flags = CardFlags.new(128 * card_words + 1)
  flags.flag(card)
  expect flags.next_flagged(0, 129) == card
  expect flags.next_flagged(0, card) is none and flags.next_flagged(card + 1, 129) is none
}

type PartWords = Int where 0 <= it <= 3 * card_words
type Word = header | reference | data

test "each card knows where its first fields end" (shapes: List<(PartWords, PartWords)>) {
  var words = List<Word>()
  var starts = ObjectStarts.new(shapes.sum(shape => 1 + shape.0 + shape.1))
  for (references, data_words) in shapes {
    start = words.size
    words.push(:header)
    words.grow_by(references, :reference)
    words.grow_by(data_words, :data)
    starts.record(start, start + 1 + references, words.size)
  }

  for card in 0..words.size.ceil_div(card_words) {
    on_card = words[card * card_words..].first_items(card_words)
    expect starts.of_card(card) == CardStart {
      references: u8(on_card.find_where(word => word is not :reference) else on_card.size),
      next_object: u8(on_card.find(:header) else on_card.size),
    }
  }
}

type Offset = Int where 0 <= it <= card_count * card_words

test "a run flags the cards of its words, and no others change" (
  a: Offset,
  b: Offset,
  earlier: List<Card>,
) {
  var flags = CardFlags.new(card_count * card_words), model = List.filled(card_count, false)
  for card in earlier {
    flags.flag(card)
    model[card] = true
  }

  flags.flag_run(min(a, b), (a - b).abs())
  for word in min(a, b)..max(a, b) { model[word / card_words] = true }
  for card in 0..card_count { expect flags.is_flagged(card) == model[card] }
}

test "a run can start and end on either side of a group's edge" {
  (first, last) = (each(0, 1, 63, 64), each(64, 65, 127, 128, 191, 192))
  var flags = CardFlags.new(card_count * card_words)
  flags.flag_run(first * card_words, (last - first) * card_words + each(1, card_words))
  for card in 0..card_count { expect flags.is_flagged(card) == (first <= card <= last) }
}
