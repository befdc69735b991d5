// Three groups and a part of a fourth.
const word_count = 200

type Word = Int where 0 <= it < word_count
type Change = add(Word) | pop

test "the worklist agrees with a Set" (changes: List<Change>) {
  var worklist = Worklist.new(word_count), model = Set<Int>()
  for change in changes {
    match change {
      :add(at) => {
        worklist.add(at)
        model.add(at)
      }
      :pop => {
        popped = worklist.pop()
        expect (popped is none) == model.is_empty()
        if popped is some(at) { expect model.swap_remove(at) }
      }
    }
  }

  while worklist.pop() is some(at) { expect model.swap_remove(at) }
  expect model.is_empty()
}

test "it has room for every word at once, however often each is added" {
  var worklist = Worklist.new(word_count), popped = List<Int>()
  for at in 0..2 * word_count { worklist.add(at % word_count) }
  while worklist.pop() is some(at) { popped.push(at) }
  expect popped.sorted() == List.filled_by(word_count, at => at)
}
