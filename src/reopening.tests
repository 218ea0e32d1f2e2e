import time { Date }

// Each line is its call's id and what it holds. Those on call 9 have been in default.
fn reopened(amount: Money, held: [(Int, Money)], named: [(Int, Money)]) -> List<Money> {
  lines = List.filled_by(held.size, i => Line {
    id: i + 1,
    call_id: held[i].0,
    member_id: 1,
    segment_id: 1,
    due_on: Date.of(2027, 3, 1) else panic("that's a date"),
    amount: held[i].1 + 7,
    paid: held[i].1 + 7,
    returned: 7,
    is_defaulted: held[i].0 == 9,
  })

  parts(lines, amount, Map.of_pairs(copy named))
}

test "what was paid by naming a call is left, and the rest goes latest first" {
  expect reopened(50, [(1, 40), (2, 40)], []) == [10, 40]
  expect reopened(30, [(1, 40), (2, 40)], [(2, 30)]) == [20, 10]
  expect reopened(30, [(1, 40), (2, 40)], [(2, 500), (3, 5)]) == [30, 0]
}

test "a call's lines share what was paid by naming it, and its last line goes first" {
  expect reopened(35, [(1, 40), (2, 40), (2, 40)], [(2, 50)]) == [5, 0, 30]
  expect reopened(55, [(1, 40), (2, 40), (2, 40)], [(2, 30)]) == [5, 10, 40]
}

test "named money is taken too if the rest is too little, latest first" {
  expect reopened(55, [(1, 40), (2, 40)], [(1, 30), (2, 40)]) == [15, 40]
  expect reopened(20, [(1, 40), (2, 40)], [(1, 30), (2, 40)]) == [10, 10]
}

test "it all goes latest first if a cent would come out of a line that has been in default" {
  held: List<(Int, Money)> = [(9, 40), (1, 40), (2, 40)]
  expect reopened(40, held, [(2, 40)]) == [0, 40, 0]
  expect reopened(40.01, held, [(2, 40)]) == [0, 0.01, 40]

  // That's so even if it's named money, and if that order reopens such a line too.
  expect reopened(50, [(1, 40), (9, 40)], [(9, 40)]) == [10, 40]
}
