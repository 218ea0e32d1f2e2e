fn march(day: Int) -> Date { Date.of(2027, 3, day) else panic("that's a date") }

fn line(id: Int, member_id: Int, amount: Money, due_day: Int = 1) -> Line {
  Line { id, member_id, segment_id: 1, due_on: march(due_day), amount }
}

// Members 1 to 4 have no credit.
fn ledger_of(lines: [Line]) -> Ledger {
  Ledger.new(Map.of_pairs([(1, Money(0)), (2, 0), (3, 0), (4, 0)]), lines)
}

fn Ledger.take_payment(edit self, member_id: Int, amount: Money) {
  @receive(member_id, amount)
  @settle()
}

fn Ledger.owed(self) -> List<Money> { @lines.map((_, line) => line.owed()) }

test "a payment goes to the payer's line that's due first, and what's left is credit" {
  var ledger =
    ledger_of([line(1, 1, 100, due_day: 9), line(2, 2, 50), line(3, 1, 30), line(4, 1, 30)])
  ledger.take_payment(1, 40)
  expect ledger.owed() == [100, 50, 0, 20]

  ledger.take_payment(1, 125)
  expect ledger.owed() == [0, 50, 0, 0] and ledger.credits[1] == 5
  expect not ledger.pay_out(1, 5.01)
  expect ledger.pay_out(1, 5)
  expect ledger.credits[1] == 0
}

fn cover(id: Int, member_id: Int, amount: Money, of: Int, paid: Money = 0) -> Line {
  Line { ..line(id, member_id, amount), covers_line_id: of, paid }
}

fn defaulted(take unpaid: Line) -> Line { Line { ..unpaid, is_defaulted: true } }

test "only a member's overdue lines go into default" {
  var ledger = ledger_of([line(1, 1, 10), line(2, 1, 20, due_day: 2), line(3, 2, 30)])
  ledger.declare_default(1, march(2))
  expect ledger.lines_to_cover(1).map(line => line.id) == [1] and ledger.defaulters() == Set.of([1])

  ledger.take_payment(1, 10)
  expect ledger.defaulters().is_empty()
}

test "a defaulter's money goes to those who paid cover, and then lets off those who didn't" {
  var ledger = ledger_of([
    defaulted(line(1, 1, 100)),
    cover(2, 2, 30, of: 1, paid: 30),
    cover(3, 3, 20, of: 1, paid: 20),
    cover(4, 4, 50, of: 1),
  ])

  ledger.take_payment(1, 25)
  expect ledger.credits.values() == [0, 15, 10, 0] and ledger.owed() == [75, 0, 0, 50]
  ledger.take_payment(1, 35)
  expect ledger.credits.values() == [0, 30, 20, 0] and ledger.owed() == [40, 0, 0, 40]
  ledger.take_payment(1, 41)
  expect ledger.credits.values() == [1, 30, 20, 0] and ledger.owed() == [0, 0, 0, 0]
}

// Member 2 was asked for 60 and paid nothing, so 3 and 4 covered that too.
fn twice_defaulted() -> Ledger {
  ledger_of([
    defaulted(line(1, 1, 100)),
    defaulted(cover(2, 2, 60, of: 1)),
    cover(3, 3, 30, of: 1, paid: 30),
    cover(4, 4, 10, of: 1, paid: 10),
    cover(5, 3, 45, of: 2, paid: 45),
    cover(6, 4, 15, of: 2, paid: 15),
  ])
}

test "cover for a member who failed to cover is repaid by whichever of the two pays" {
  var ledger = twice_defaulted()
  ledger.take_payment(1, 40)
  expect ledger.credits.values() == [0, 0, 30, 10] and ledger.owed()[..2] == [60, 36]
  ledger.take_payment(2, 36)
  expect ledger.credits.values() == [0, 0, 57, 19] and ledger.defaulters() == Set.of([1])
  ledger.take_payment(1, 60)
  expect ledger.credits.values() == [0, 36, 75, 25] and ledger.defaulters().is_empty()
}

test "a repayment to a member who has since defaulted goes on to those who covered that" {
  var ledger = ledger_of([
    defaulted(line(1, 2, 50)),
    cover(2, 3, 50, of: 1, paid: 50),
    defaulted(line(3, 1, 80)),
    cover(4, 2, 80, of: 3, paid: 80),
  ])

  ledger.take_payment(1, 80)
  expect ledger.credits.values() == [0, 30, 50, 0] and ledger.defaulters().is_empty()
}
