// A program that uses the package. It keeps a table of 100,000 sessions, replaces a few of them for
// each batch of requests, and makes a good deal of garbage on the way.
import nursery { ObjectHeap, Ref, Report, Shape, Sizes }

const session_count = 100_000
const session_shape = Shape { references: 1, data_words: 1 }  // Its token, and its user's number.
const token_shape = Shape { data_words: 4 }
const request_shape = Shape { data_words: 15 }

// The positions in `roots`.
const sessions = 0
const new_token = 1

fn log_in(edit heap: ObjectHeap, edit roots: [Ref?], user: Int) {
  // The second allocation may move the token, so it waits in a root and not in a variable.
  roots[new_token] = heap.allocate(token_shape, edit roots)
  session = heap.allocate(session_shape, edit roots)
  heap.set(session, 0, roots[new_token].take())
  heap.data(session)[0] = user

  table_of_sessions = roots[sessions] else panic("main makes the table first")
  heap.set(table_of_sessions, user % session_count, session)
}

fn print_row(cells: [Text]) {
  Console.print(cells.map(cell => cell.pad_start(10)).join(""))
}

fn print_report(report: Report, next_age: Int) {
  bytes = [
    report.freed_bytes,
    report.kept_bytes,
    report.promoted_bytes,
    report.scanned_bytes,
    report.skipped_bytes,
  ]
  print_row(bytes.map(count => count.with_commas()) + ["{next_age}"])
}

fn main() {
  var heap =
    ObjectHeap.new(Sizes { young_bytes: 64 << 10, old_bytes: 1 << 20, target_bytes: 16 << 10 })
  var roots: List<Ref?> = [none, none]

  // This is larger than the nursery, so it's old from the start.
  roots[sessions] = heap.allocate(Shape { references: session_count }, edit roots)

  print_row(["freed", "kept", "promoted", "scanned", "skipped", "next age"])
  var user = 0
  for logins in [20, 20, 20, 100, 100, 400, 20, 20, 20] {
    for _ in 0..logins {
      log_in(edit heap, edit roots, user)
      user += 7
    }

    // Requests die at once. They're made until one sets off a collection.
    collections = heap.totals.collections
    while heap.totals.collections == collections { _ = heap.allocate(request_shape, edit roots) }
    print_report(heap.last_collection, heap.promotion_age)
  }

  totals = heap.totals
  percent = 100 * totals.skipped_bytes / (totals.skipped_bytes + totals.scanned_bytes)
  Console.print("The cards saved {percent}% of the scanning.")
}
