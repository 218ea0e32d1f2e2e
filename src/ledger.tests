import ./money { Percent, Share }

fn march(day: Int) -> Date { Date.of(2027, 3, day) else panic("that's a date") }

fn line(id: Int, member_id: Int, amount: Money, due_day: Int = 1) -> Line {
  Line { id, call_id: due_day, member_id, segment_id: 1, due_on: march(due_day), amount }
}

// Members 1 to 4 have no credit.
fn ledger_of(lines: [Line]) -> Ledger {
  Ledger.new(Map.of_pairs([(1, Money(0)), (2, 0), (3, 0), (4, 0)]), lines)
}

fn Ledger.take_payment(edit self, member_id: Int, amount: Money, named_ids: [Int] = []) {
  @receive(member_id, amount)
  @settle(named_ids)
}

fn Ledger.owed(self) -> List<Money> { @lines.map((_, line) => line.owed()) }

test "a payment goes to the payer's line that's due first, and what's left is credit" {
  var ledger =
    ledger_of([line(1, 1, 100, due_day: 9), line(2, 2, 50), line(3, 1, 30), line(4, 1, 30)])
  ledger.take_payment(1, 40)
  expect ledger.owed() == [100, 50, 0, 20]

  ledger.take_payment(1, 125)
  expect ledger.owed() == [0, 50, 0, 0] and ledger.credits[1] == 5
  expect not ledger.pay_out(1, 5.01)
  expect ledger.pay_out(1, 5)
  expect ledger.credits[1] == 0
}

fn cover(id: Int, member_id: Int, amount: Money, of: Int, paid: Money = 0) -> Line {
  Line { ..line(id, member_id, amount), covers_line_id: of, paid }
}

fn defaulted(take unpaid: Line) -> Line { Line { ..unpaid, is_defaulted: true } }

test "only a member's overdue lines go into default" {
  var ledger = ledger_of([line(1, 1, 10), line(2, 1, 20, due_day: 2), line(3, 2, 30)])
  ledger.declare_default(1, march(2))
  expect ledger.lines_to_cover(1).map(line => line.id) == [1] and ledger.defaulters() == Set.of([1])

  ledger.take_payment(1, 10)
  expect ledger.defaulters().is_empty()
}

test "a defaulter's money goes to those who paid cover, and then lets off those who didn't" {
  var ledger = ledger_of([
    defaulted(line(1, 1, 100)),
    cover(2, 2, 30, of: 1, paid: 30),
    cover(3, 3, 20, of: 1, paid: 20),
    cover(4, 4, 50, of: 1),
  ])

  ledger.take_payment(1, 25)
  expect ledger.credits.values() == [0, 15, 10, 0] and ledger.owed() == [75, 0, 0, 50]
  ledger.take_payment(1, 35)
  expect ledger.credits.values() == [0, 30, 20, 0] and ledger.owed() == [40, 0, 0, 40]
  ledger.take_payment(1, 41)
  expect ledger.credits.values() == [1, 30, 20, 0] and ledger.owed() == [0, 0, 0, 0]
}

// Member 2 was asked for 60 and paid nothing, so 3 and 4 covered that too.
fn twice_defaulted() -> Ledger {
  ledger_of([
    defaulted(line(1, 1, 100)),
    defaulted(cover(2, 2, 60, of: 1)),
    cover(3, 3, 30, of: 1, paid: 30),
    cover(4, 4, 10, of: 1, paid: 10),
    cover(5, 3, 45, of: 2, paid: 45),
    cover(6, 4, 15, of: 2, paid: 15),
  ])
}

test "cover for a member who failed to cover is repaid by whichever of the two pays" {
  var ledger = twice_defaulted()
  ledger.take_payment(1, 40)
  expect ledger.credits.values() == [0, 0, 30, 10] and ledger.owed()[..2] == [60, 36]
  ledger.take_payment(2, 36)
  expect ledger.credits.values() == [0, 0, 57, 19] and ledger.defaulters() == Set.of([1])
  ledger.take_payment(1, 60)
  expect ledger.credits.values() == [0, 36, 75, 25] and ledger.defaulters().is_empty()
}

test "in a tie, a repayment's odd cent goes to the cover that was called first" {
  var ledger = ledger_of([
    defaulted(line(1, 1, 20)),
    defaulted(cover(2, 2, 10, of: 1)),
    cover(3, 3, 10, of: 1, paid: 10),
    cover(4, 4, 10, of: 2, paid: 10),
  ])

  ledger.take_payment(1, 0.01)
  expect ledger.credits.values() == [0, 0, 0.01, 0]
}

test "that's so among the cover for several lines too, whichever is due first" {
  var ledger = ledger_of([
    defaulted(line(1, 1, 10)),
    defaulted(line(2, 1, 10, due_day: 2)),
    cover(3, 3, 10, of: 2, paid: 10),
    cover(4, 2, 10, of: 1, paid: 10),
  ])

  ledger.take_payment(1, 0.01)
  expect ledger.credits.values() == [0, 0, 0.01, 0] and ledger.owed() == [10, 9.99, 0, 0]
}

test "a defaulter's credit from another's repayment is divided like a payment" {
  var ledger = ledger_of([
    defaulted(line(1, 4, 40)),
    cover(2, 1, 40, of: 1, paid: 40),
    defaulted(line(3, 1, 60)),
    defaulted(line(4, 1, 20)),
    cover(5, 2, 60, of: 3, paid: 60),
    cover(6, 3, 20, of: 4, paid: 20),
  ])

  ledger.take_payment(4, 40)
  expect ledger.credits.values() == [0, 30, 10, 0] and ledger.owed() == [0, 0, 30, 10, 0, 0]
}

test "a repayment to a member who has since defaulted goes on to those who covered that" {
  var ledger = ledger_of([
    defaulted(line(1, 2, 50)),
    cover(2, 3, 50, of: 1, paid: 50),
    defaulted(line(3, 1, 80)),
    cover(4, 2, 80, of: 3, paid: 80),
  ])

  ledger.take_payment(1, 80)
  expect ledger.credits.values() == [0, 30, 50, 0] and ledger.defaulters().is_empty()
}

// ## Payments that name a call

test "named lines are paid first, unless they're disputed or the ledger has left them out" {
  var ledger = ledger_of([
    line(1, 1, 30),
    Line { ..line(3, 1, 30, due_day: 9), is_disputed: true },
    line(4, 1, 30, due_day: 9),
    line(5, 1, 30, due_day: 9),
  ])

  ledger.take_payment(1, 40, named_ids: [2, 3, 4, 5])
  expect ledger.owed() == [30, 30, 0, 20]
  ledger.take_payment(1, 55, named_ids: [2, 3, 4, 5])
  expect ledger.owed() == [0, 30, 0, 0] and ledger.credits[1] == 5
}

test "cover that others have paid comes before a named line, and cover that they haven't doesn't" {
  var ledger = ledger_of([
    defaulted(line(1, 1, 100)),
    line(2, 1, 50, due_day: 9),
    cover(3, 2, 60, of: 1, paid: 60),
    cover(4, 3, 40, of: 1),
  ])

  ledger.take_payment(1, 50, named_ids: [2])
  expect ledger.owed() == [50, 50, 0, 40] and ledger.credits.values() == [0, 50, 0, 0]
  ledger.take_payment(1, 30, named_ids: [2])
  expect ledger.owed() == [40, 30, 0, 40] and ledger.credits.values() == [0, 60, 0, 0]
}

// Member 2 paid cover for member 1 and then defaulted, and member 1 had covered for member 2.
test "money that a payment brings back to its own member goes by due date" {
  var ledger = ledger_of([
    defaulted(line(1, 1, 50)),
    cover(2, 2, 50, of: 1, paid: 50),
    defaulted(line(3, 2, 50)),
    cover(4, 1, 50, of: 3, paid: 50),
    line(5, 1, 80, due_day: 2),
    line(6, 1, 80, due_day: 9),
  ])

  ledger.take_payment(1, 60, named_ids: [6])
  expect ledger.owed() == [0, 0, 0, 0, 30, 70]
}

// ## True-ups

fn Ledger.held(self) -> List<Money> { @lines.map((_, line) => line.held()) }

fn paid_up(take unpaid: Line) -> Line { Line { ..unpaid, paid: unpaid.amount } }

test "a surplus is released from the earliest advance, even if that's disputed or in default" {
  var ledger = ledger_of([
    line(1, 1, 30, due_day: 2),
    Line { ..line(2, 1, 30), segment_id: 2 },
    Line { ..line(3, 1, 30), is_disputed: true },
    defaulted(line(4, 1, 30)),
    defaulted(line(5, 2, 30)),
    cover(6, 1, 30, of: 5),
  ])

  expect ledger.true_up(1, 1, 40) == Relief { released: 40, returned: 0 }
  expect ledger.owed() == [30, 30, 0, 20, 30, 30]
}

test "the rest of a surplus is returned from the latest advance" {
  var ledger = ledger_of([
    paid_up(line(1, 1, 30, due_day: 2)),
    paid_up(line(2, 1, 30)),
    Line { ..line(3, 1, 30), paid: 20 },
  ])

  expect ledger.true_up(1, 1, 45) == Relief { released: 10, returned: 35 }
  expect ledger.held() == [0, 30, 15] and ledger.credits[1] == 35
}

test "a released line's cover shrinks in proportion, whether or not it was paid" {
  var ledger = twice_defaulted()
  _ = ledger.true_up(1, 1, 40)
  expect ledger.owed() == [60, 36, 0, 0, 0, 0] and ledger.held() == [0, 0, 18, 6, 27, 9]
  expect ledger.credits.values() == [0, 0, 30, 10]
}

test "cover is let off what it owes before anything is returned, and a tie goes to the first" {
  var ledger = ledger_of([
    defaulted(line(1, 1, 100)),
    cover(2, 3, 50, of: 1, paid: 40),
    cover(3, 2, 50, of: 1, paid: 10),
  ])

  _ = ledger.true_up(1, 1, 30.01)
  expect ledger.owed() == [69.99, 0, 25] and ledger.credits.values() == [0, 0, 5.01, 0]
}

// ## Reversals

test "a payment is taken back from credit, and then from the latest line in any segment" {
  var ledger = ledger_of([
    Line { ..paid_up(line(1, 1, 30, due_day: 2)), segment_id: 2, returned: 10 },
    paid_up(line(2, 1, 30)),
    defaulted(line(3, 2, 30)),
    cover(4, 1, 30, of: 3, paid: 30),
  ])

  ledger.receive(1, 5)
  expect not ledger.take_back(1, 85.01, Map())
  expect ledger.take_back(1, 4, Map())
  expect ledger.owed() == [0, 0, 30, 0] and ledger.credits[1] == 1
  expect ledger.take_back(1, 31, Map())
  expect ledger.owed() == [20, 0, 30, 10] and ledger.credits[1] == 0 and ledger.uncovered(3) == 0
}

test "a line that's owed again is in default again, and short of that much cover" {
  var ledger = twice_defaulted()
  ledger.take_payment(2, 60)
  ledger.take_payment(1, 10)
  expect ledger.defaulters() == Set.of([1])

  expect ledger.take_back(2, 26, Map())
  expect ledger.defaulters() == Set.of([1, 2])
  expect ledger.uncovered(2) == 20 and ledger.uncovered(1) == 0
  expect ledger.credits.values() == [0, 0, 48, 16]
}

// ## Random histories
// Five members own one segment, and each starts with one line. They're called for more, and pay,
// dispute, default, are trued up and have payments bounce, in any order.

type MemberId = Int where 1 <= it <= 5
type Cents = Int where 1 <= it <= 400
type DueDay = Int where 1 <= it <= 3

// A step about a line takes a number, which picks one of the lines that it could apply to.
type Step =
  | is_called(MemberId, Cents, DueDay)
  | pays(MemberId, Cents)
  | defaults(MemberId)
  | is_paid_out(MemberId)
  | disputes(u8)
  | is_rejected(u8)
  | is_upheld(u8)
  | is_trued_up(MemberId, Cents)
  | bounces(MemberId, Cents)

// It counts from the latest, which are the likeliest to be cover.
fn pick(lines: [Line], number: u8) -> Line? {
  if lines.is_empty() { none } else { lines[lines.size - 1 - Int(number) % lines.size] }
}

fn Ledger.with_line(edit self, changed: Line) {
  var lines = copy @lines
  lines[changed.id] = changed
  self = Ledger.new(@credits, lines.values())
}

// Returns false if every owner is excused.
fn Ledger.call_for_cover(edit self, id: Int, amount: Money, excused: Set<Int>) -> Bool {
  shares = [35, 25, 20, 13, 7].map(percent => Percent(percent))
  owners = List.filled_by(5, i => Share { member_id: i + 1, percent: shares[i] })
  asked = owners.filter(owner => not excused.has(owner.member_id))
  if asked.is_empty() { return false }
  for portion in money.apportion(amount, asked) {
    @with_line(cover(@lines.size + 1, portion.member_id, portion.amount, of: id))
  }

  true
}

// Returns false if it's cover that nobody can take over.
fn Ledger.uphold(edit self, disputed: Line) -> Bool {
  amount = disputed.owed() + disputed.held()
  if disputed.covers_line_id is some(id) and amount > 0 {
    if not @call_for_cover(id, amount, @defaulters().union(Set.of([disputed.member_id]))) {
      return false
    }
  }

  @withdraw(disputed.id)
  @with_line(Line { ..@lines[disputed.id], is_disputed: false })
  true
}

// Returns false if the money has gone, or if nobody can cover a line again.
fn Ledger.bounce(edit self, member_id: Int, amount: Money) -> Bool {
  if not @take_back(member_id, amount, Map()) { return false }
  for id in Set.of(@lines.filter_map((_, each) => each.covers_line_id)) {
    if @uncovered(id) == 0 { continue }
    if not @call_for_cover(id, @uncovered(id), @defaulters()) { return false }
  }

  true
}

// What each member has paid in, and what its own lines have asked for.
data Tally {
  ledger: Ledger,
  spent: List<Money> = [0, 0, 0, 0, 0],
  called: List<Money> = [0, 0, 0, 0, 0],
}

fn Tally.take_step(edit self, step: Step) {
  lines = @ledger.lines.values()
  disputed = lines.filter(each => each.is_disputed)
  match step {
    :is_called(member_id, cents, due_day) => {
      @ledger.with_line(line(lines.size + 1, member_id, Money.units(cents), due_day))
      @called[member_id - 1] += Money.units(cents)
    }
    :pays(member_id, cents) => @pay(member_id, Money.units(cents))
    :defaults(member_id) => {
      @ledger.declare_default(member_id, march(3))
      for unpaid in @ledger.lines_to_cover(member_id) {
        _ = @ledger.call_for_cover(unpaid.id, unpaid.owed(), @ledger.defaulters())
      }
    }
    :is_paid_out(member_id) => {
      credit = @ledger.credits[member_id]
      if credit > 0 and @ledger.pay_out(member_id, credit) { @spent[member_id - 1] -= credit }
    }
    :disputes(number) => if pick(lines.filter(each => not each.is_defaulted), number)
        is some(chosen) {
      @ledger.with_line(Line { ..chosen, is_disputed: true })
    }
    :is_rejected(number) => if pick(disputed, number) is some(chosen) {
      @ledger.with_line(Line { ..chosen, is_disputed: false })
    }
    :is_upheld(number) => if pick(disputed, number) is some(chosen) {
      if @ledger.uphold(chosen) and chosen.covers_line_id is none {
        @called[chosen.member_id - 1] -= chosen.owed() + chosen.held()
      }
    }
    :is_trued_up(member_id, cents) => {
      surplus = min(Money.units(cents), @called[member_id - 1])
      if surplus > 0 { _ = @ledger.true_up(member_id, 1, surplus) }
      @called[member_id - 1] -= surplus
    }
    :bounces(member_id, cents) => {
      var next = copy @ledger
      if next.bounce(member_id, Money.units(cents)) {
        @ledger = next
        @spent[member_id - 1] -= Money.units(cents)
      }
    }
  }

  @settle()
}

fn Tally.pay(edit self, member_id: Int, amount: Money) {
  @ledger.receive(member_id, amount)
  @spent[member_id - 1] += amount
}

// No line is paid while it's disputed. Apart from repaying its cover, none is paid ahead of one of
// its member's that's due sooner.
fn Tally.settle(edit self) {
  before = copy @ledger
  @ledger.settle()
  expect_in_order(@ledger)
  for id, paid in @ledger.lines {
    if paid.paid == before.lines[id].paid { continue }
    expect not paid.is_disputed
    repaid = before.lines.values()
      .filter(each => is_under(before, each, id))
      .sum(each => @ledger.lines[each.id].returned - each.returned)
    if paid.paid - before.lines[id].paid <= repaid { continue }

    expect @ledger.lines.all((_, other) => {
      other.member_id != paid.member_id
        or other.is_disputed
        or other.owed() == 0
        or (other.due_on, other.id) >= (paid.due_on, id)
    })
  }
}

fn is_under(ledger: Ledger, lower: Line, id: Int) -> Bool {
  var above = lower.covers_line_id
  while above is some(above_id) and above_id != id { above = ledger.lines[above_id].covers_line_id }
  above is not none
}

fn all_cover_for(ledger: Ledger, member_id: Int) -> List<Line> {
  own = ledger.lines.values().filter(each => each.member_id == member_id)
  ledger.lines.values().filter(each => own.any(covered => is_under(ledger, each, covered.id)))
}

// Repays one member's cover and nothing else, to see where that money goes.
fn expect_fair_repayment(before: Ledger, member_id: Int, amount: Money) {
  var after = copy before
  after.receive(member_id, amount)
  _ = after.repay_cover(member_id)

  put_in = all_cover_for(before, member_id)
  whole = put_in.sum(each => each.held().units)
  due_back = min(amount.units, whole)
  expect after.credits.values().sum() == before.credits.values().sum() + amount
  expect after.credits[member_id].units == amount.units - due_back
  for id, each in before.lines {
    back = (after.lines[id].returned - each.returned).units
    if whole > 0 and put_in.has(each) {
      expect (back * whole - due_back * each.held().units).abs() < whole
    } else {
      expect back == 0
    }
  }
}

// Whatever else the member owes or names, nobody who paid cover for it is passed over. A line can
// get more than its proportion, if it's cover for another defaulter who's repaid too.
fn expect_nobody_passed_over(before: Ledger, member_id: Int, amount: Money) {
  put_in = all_cover_for(before, member_id).filter(each => each.held() > 0)
  whole = put_in.sum(each => each.held().units)
  for named_count in [0, 1] {
    var after = copy before
    after.take_payment(member_id, amount, before.ids_of(member_id).last_items(named_count))
    for each in put_in {
      back = (after.lines[each.id].returned - each.returned).units
      expect (back + 1) * whole > min(amount.units, whole) * each.held().units
    }
  }
}

// Naming lines that have nothing to pay changes nothing, not even whose credit is spent first.
fn expect_same_with_nothing_to_pay(before: Ledger, member_id: Int, amount: Money) {
  var plain = copy before, named = copy before
  plain.take_payment(member_id, amount)
  ids = before.ids_of(member_id).filter(id => before.lines[id].payable() == 0)
  named.take_payment(member_id, amount, ids)
  expect named.lines == plain.lines and named.credits == plain.credits
}

fn expect_in_order(ledger: Ledger) {
  for member_id in ledger.defaulters() {
    debt =
      ledger.lines.values().sum(each => if each.member_id == member_id { each.owed() } else { 0 })
    for parts in [1, 3, 20] {
      expect_fair_repayment(ledger, member_id, debt.div(parts, :ceiling))
      expect_nobody_passed_over(ledger, member_id, debt.div(parts, :ceiling))
      expect_same_with_nothing_to_pay(ledger, member_id, debt.div(parts, :ceiling))
    }
  }

  for id, each in ledger.lines {
    expect each.owed() == 0 or each.is_disputed or ledger.credits[each.member_id] == 0
    under = ledger.lines.values().filter(other => other.covers_line_id == id)
    expect under.is_empty() or under.sum(other => other.owed() + other.held()) == each.owed()
  }
}

fn expect_own_lines_paid_in_the_end(steps: [Step]) {
  var tally = Tally {
    ledger: Ledger.new(Map.of_pairs(List.filled_by(5, i => (i + 1, Money(0)))), []),
  }

  for i in 0..5 {
    tally.ledger.with_line(line(i + 1, i + 1, Money.units(701 - i * 97)))
    tally.called[i] = Money.units(701 - i * 97)
  }

  for step in steps { tally.take_step(step) }
  while tally.ledger.lines.any((_, each) => each.is_disputed) { tally.take_step(:is_rejected(0)) }
  for member_id in 1..=5 {
    tally.pay(member_id, tally.called.sum() + 1)
    tally.settle()
  }

  expect tally.ledger.owed().all(owed => owed == 0)
  for i in 0..5 {
    expect tally.spent[i] - tally.ledger.credits[i + 1] == tally.called[i]
  }
}

test "once everyone has paid, each has paid just its own lines" (steps: List<Step>) {
  expect_own_lines_paid_in_the_end(steps)
}

// Member 1 has two lines in default. Member 2 has paid some cover, and member 3 is in default on
// its own.
test "that's so after a default on cover too" (steps: List<Step>) {
  opening: List<Step> = [
    :is_called(1, 400, 2),
    :defaults(1),
    :pays(2, 400),
    :pays(2, 400),
    :defaults(3),
    :disputes(0),
  ]
  expect_own_lines_paid_in_the_end(opening + steps)
}

test "and after paid cover is disputed, partly repaid and withdrawn" {
  expect_own_lines_paid_in_the_end([
    :defaults(1),
    :pays(5, 350),
    :disputes(0),
    :pays(1, 20),
    :is_upheld(0),
  ])
}
