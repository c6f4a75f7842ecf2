import ./samples { id_of }

test "a full peer is only sent files smaller than any that it had no room for" {
  var book = ConductBook.new()
  for size in each([10, 20], [20, 10]) { book.note_full(id_of(1), size) }

  expect book.objection(id_of(1), 9) is none
  expect book.objection(id_of(1), 10) == :full
  expect book.objection(id_of(2), 20) is none
}

test "a peer that's both full and given up on is called full" {
  var book = ConductBook.new()
  for _ in 0..3 {
    book.note_last_try(id_of(1), 10, [:stalled, :stalled, :stalled])
  }

  book.note_full(id_of(1), 10)

  expect book.objection(id_of(1), 9) == :given_up
  expect book.objection(id_of(1), 10) == :full
}
