// The scenes that call for cover are in defaults.tests, disputes.tests and transfers.tests.
import ./money { Percent }

// Each owner is an id and a percent, and each part is an id and an amount.
fn divided(amount: Money, owners: [(Int, Percent)], excused: [Int]) -> List<(Int, Money)> {
  due_on = Date.of(2027, 3, 1) else panic("that's a date")
  line = Line { id: 1, call_id: 1, member_id: 1, segment_id: 1, due_on, amount }
  shares = owners.map(((member_id, percent)) => Share { member_id, percent })
  divide(Need { line, amount, basis: :shares }, shares, Set.of(excused))
    .map(cover => (cover.portion.member_id, cover.portion.amount))
}

test "an excused owner's part goes to the others, if there are any" {
  expect divided(5, [(7, 30), (9, 70)], excused: [9]) == [(7, 5)]
  expect divided(5, [(7, 30), (9, 70)], excused: [7, 9]).is_empty()
}

test "the remaining owners divide it by their own shares" {
  expect divided(100, [(7, 50), (8, 20), (9, 30)], excused: [8]) == [(7, 62.5), (9, 37.5)]
}
