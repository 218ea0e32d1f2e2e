fn march(day: Int) -> Date { Date.of(2027, 3, day) else panic("that's a date") }

fn line(id: Int, member_id: Int, amount: Money, due_day: Int = 1) -> Line {
  Line { id, member_id, segment_id: 1, due_on: march(due_day), amount }
}

// Members 1 to 4 have no credit.
fn ledger_of(lines: [Line]) -> Ledger {
  Ledger.new(Map.of_pairs([(1, Money(0)), (2, 0), (3, 0), (4, 0)]), lines)
}

fn Ledger.take_payment(edit self, member_id: Int, amount: Money) {
  @receive(member_id, amount)
  @settle()
}

fn Ledger.owed(self) -> List<Money> { @lines.map((_, line) => line.owed()) }

test "a payment goes to the payer's line that's due first, and what's left is credit" {
  var ledger =
    ledger_of([line(1, 1, 100, due_day: 9), line(2, 2, 50), line(3, 1, 30), line(4, 1, 30)])
  ledger.take_payment(1, 40)
  expect ledger.owed() == [100, 50, 0, 20]

  ledger.take_payment(1, 125)
  expect ledger.owed() == [0, 50, 0, 0] and ledger.credits[1] == 5
  expect not ledger.pay_out(1, 5.01)
  expect ledger.pay_out(1, 5)
  expect ledger.credits[1] == 0
}
