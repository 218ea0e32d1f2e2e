// The consortium's books, kept slowly and plainly, from NOTES.md. It calls none of the program's
// code, so that one slip can't be in both. A record's id is its place in its list, from 1.
import time { Date }
import ./money { Money, Percent }

pub const member_ids: List<Int> = [1, 2, 3, 4, 5]

// Each segment's percent for each member. They have ties, and seldom divide an amount exactly.
pub const shares: List<List<Percent>> = [
  [41.666667, 25, 16.666667, 16.666666, 0],
  [0, 25, 0, 25, 50],
  [70, 0, 0, 0, 30],
]

pub fn owns(member_id: Int, segment_id: Int) -> Bool { shares[segment_id - 1][member_id - 1] > 0 }

// Rounds each part down, and then hands out the odd cents one at a time.
fn divide(amount: Money, weights: [Int]) -> List<Money> {
  whole = weights.sum()
  if whole == 0 { return weights.map(_ => Money(0)) }
  var cents = weights.map(weight => amount.units * weight / whole)
  while cents.sum() < amount.units {
    lost = List.filled_by(weights.size, i => amount.units * weights[i] - cents[i] * whole)
    cents[lost.find(lost.max() else 0) else panic("it's in the list")] += 1
  }

  cents.map(each => Money.units(each))
}

// Returns a part for every member, which is zero if it's excused or has no share.
fn by_shares(amount: Money, segment_id: Int, excused: [Int] = []) -> List<Money> {
  divide(amount, member_ids.map(id => if excused.has(id) {
    0
  } else {
    shares[segment_id - 1][id - 1].units
  }))
}

pub data BudgetLine {
  segment_id: Int,
  amount: Money,
  needed_on: Date,
  is_called: Bool = false,
  is_closed: Bool = false,
}

// `portions` and `credited` have an amount for every member.
pub data InvoiceLine { budget_line_id: Int, portions: List<Money>, credited: List<Money> }

pub fn InvoiceLine.charged(self) -> List<Money> {
  member_ids.map(id => @portions[id - 1] - @credited[id - 1])
}

pub data CallLine {
  id: Int,
  call_id: Int,
  member_id: Int,
  segment_id: Int,
  due_on: Date,
  amount: Money,
  budget: Money = 0,
  covers: Int? = none,
  paid: Money = 0,
  returned: Money = 0,
  released: Money = 0,
  is_defaulted: Bool = false,
}

pub fn CallLine.owed(self) -> Money { @amount - @paid - @released }

pub fn CallLine.held(self) -> Money { @paid - @returned }

pub type Subject = invoice_line(Int) | call_line(Int)
pub type Status = open | upheld | rejected
pub data Dispute { member_id: Int, subject: Subject, status: Status = :open }

// What one owner got from a true-up.
pub data Entry { member_id: Int, released: Money = 0, returned: Money = 0 }

// A payout's amount is negative.
pub data Transfer { member_id: Int, amount: Money, call_id: Int? = none, is_reversed: Bool = false }

pub data Model {
  today: Date,
  budget_lines: List<BudgetLine> = [],
  invoice_lines: List<InvoiceLine> = [],
  call_count: Int = 0,
  lines: List<CallLine> = [],
  disputes: List<Dispute> = [],
  credits: List<Money> = [0, 0, 0, 0, 0],
  true_ups: List<List<Entry>> = [],
  transfers: List<Transfer> = [],
}

// What the administrator or a member does. An invoice's line is a budget line's id and an amount.
pub type Action =
  | next_day
  | budget(segment_id: Int, amount: Money, needed_on: Date)
  | close(budget_line_id: Int)
  | invoice(lines: List<(Int, Money)>)
  | credit_note(invoice_line_id: Int, amount: Money)
  | call(through: Date, due_on: Date)
  | payment(member_id: Int, amount: Money, call_id: Int?)
  | payout(member_id: Int, amount: Money)
  | declare_default(member_id: Int, due_on: Date)
  | dispute(member_id: Int, subject: Subject)
  | reject(dispute_id: Int)
  | uphold(dispute_id: Int, credit: Money?, due_on: Date)
  | true_up(segment_id: Int)
  | reversal(transfer_id: Int, due_on: Date?)

data Refused { code: Text }

// These are each a 400 that names the field. Any other refusal is the code of a 409.
pub const missing_fields: List<Text> = ["credit", "due_on"]

// Carries the action out. If it should be refused, this changes nothing and returns the refusal.
pub fn Model.attempt(edit self, action: Action) -> Text? {
  var next = copy self
  next.apply(action) catch refused { return refused.code }
  next.settle(action)
  self = next
  none
}

fn Model.apply(edit self, action: Action) {
  match action {
    :next_day => @today = @in_days(1)
    :budget(segment_id, amount, needed_on) =>
      @budget_lines.push(BudgetLine { segment_id, amount, needed_on })
    :close(id) => @budget_lines[id - 1].is_closed = true
    :invoice(lines) => for (budget_line_id, amount) in lines {
      portions = by_shares(amount, @budget_lines[budget_line_id - 1].segment_id)
      @invoice_lines.push(InvoiceLine { budget_line_id, portions, credited: [0, 0, 0, 0, 0] })
    }
    :credit_note(id, amount) => @credit(id, amount)
    :call(through, due_on) => @call(through, due_on)
    :payment(member_id, amount, call_id) => {
      if call_id is not none and not @lines.any(line => is_named_by(action, line)) {
        fail Refused { code: "not_on_call" }
      }

      @credits[member_id - 1] += amount
      @transfers.push(Transfer { member_id, amount, call_id })
    }
    :payout(member_id, amount) => {
      if amount > @credits[member_id - 1] { fail Refused { code: "over_credit" } }
      @credits[member_id - 1] -= amount
      @transfers.push(Transfer { member_id, amount: -amount })
    }
    :declare_default(member_id, due_on) => @declare_default(member_id, due_on)
    :dispute(member_id, subject) => @dispute(member_id, subject)
    :reject(id) => @decide(id, :rejected)
    :uphold(id, credit, due_on) => {
      @decide(id, :upheld)
      match @disputes[id - 1].subject {
        :invoice_line(line_id) => @credit(line_id, credit else fail Refused { code: "credit" })
        :call_line(line_id) => @withdraw(line_id, due_on)
      }
    }
    :true_up(segment_id) => @true_up(segment_id)
    :reversal(id, due_on) => @undo(id, due_on)
  }
}

pub fn Model.in_days(self, days: Int) -> Date { @today.plus_days(days) else panic("it's soon") }

// ## Costs and calls

// The owners are charged as if the line had been entered for what's left of it.
fn Model.credit(edit self, id: Int, amount: Money) {
  edit line = @invoice_lines[id - 1]
  left = line.charged().sum() - amount
  if left < 0 { fail Refused { code: "over_line" } }
  for i, part in by_shares(left, @budget_lines[line.budget_line_id - 1].segment_id) {
    line.credited[i] = line.portions[i] - part
  }
}

// A member's part in one budget line.
pub data Part { reserved: Money, cost: Money = 0, disputed: Money = 0 }

pub fn Model.parts(self, member_id: Int, segment_id: Int) -> List<Part> {
  var parts = List<Part>()
  for at, line in @budget_lines {
    if line.segment_id != segment_id { continue }
    reserved = if line.is_called and not line.is_closed { line.amount } else { 0 }
    var part = Part { reserved: by_shares(reserved, segment_id)[member_id - 1] }
    for i, invoiced in @invoice_lines {
      if invoiced.budget_line_id != at + 1 { continue }
      part.cost += invoiced.charged()[member_id - 1]
      if @has_dispute(member_id, :invoice_line(i + 1), :open) {
        part.disputed += invoiced.charged()[member_id - 1]
      }
    }

    parts.push(part)
  }

  parts
}

pub fn Model.lines_of(self, member_id: Int, segment_id: Int) -> List<CallLine> {
  @lines.filter(line => line.member_id == member_id and line.segment_id == segment_id)
}

pub fn Model.called(self, member_id: Int, segment_id: Int) -> Money {
  @lines_of(member_id, segment_id)
    .filter(line => line.covers is none)
    .sum(line => line.held() + line.owed())
}

// What to add to the budget that's being called, which is negative for a surplus.
pub fn Model.adjustment(self, member_id: Int, segment_id: Int, budget: Money) -> Money {
  parts = @parts(member_id, segment_id)
  advances = @called(member_id, segment_id) + budget
  shortfall = parts.sum(part => max(part.reserved, part.cost - part.disputed)) - advances
  surplus = advances - parts.sum(part => max(part.reserved, part.cost))
  max(shortfall, 0) - max(surplus, 0)
}

fn Model.call(edit self, through: Date, due_on: Date) {
  var taken = List<BudgetLine>()
  for edit line in @budget_lines {
    if line.is_called or line.is_closed or line.needed_on > through { continue }
    line.is_called = true
    taken.push(line)
  }

  for member_id in member_ids {
    for segment_id in 1..=shares.size {
      budget = taken
        .filter(line => line.segment_id == segment_id)
        .sum(line => by_shares(line.amount, segment_id)[member_id - 1])
      amount = max(budget + @adjustment(member_id, segment_id, budget), 0)
      if budget > 0 or amount > 0 { @add_line(member_id, segment_id, due_on, amount, budget) }
    }
  }

  if not @end_call() { fail Refused { code: "nothing_to_call" } }
}

fn Model.add_line(
  edit self,
  member_id: Int,
  segment_id: Int,
  due_on: Date,
  amount: Money,
  budget: Money,
  covers: Int? = none,
) {
  (id, call_id) = (@lines.size + 1, @call_count + 1)
  @lines.push(CallLine { id, call_id, member_id, segment_id, due_on, amount, budget, covers })
}

// Returns false if no line has been added, so that there's no call.
fn Model.end_call(edit self) -> Bool {
  has_lines = @lines.any(line => line.call_id > @call_count)
  if has_lines { @call_count += 1 }
  has_lines
}

// ## Payments

pub fn Model.in_paying_order(self, member_id: Int) -> List<CallLine> {
  @lines
    .filter(line => line.member_id == member_id and line.owed() > 0)
    .sorted_by(line => line.due_on)
}

pub fn is_named_by(action: Action, line: CallLine) -> Bool {
  action is :payment(member_id, _, call_id)
    and line.member_id == member_id
    and call_id == line.call_id
}

// Only the payment's own money goes to the call that it names.
fn Model.settle(edit self, action: Action) {
  var named = @lines.filter(line => is_named_by(action, line)).map(line => line.id)
  loop {
    before = copy @lines
    for member_id in member_ids {
      @repay(member_id)
      unpaid = @in_paying_order(member_id)
      first = unpaid.filter(line => named.has(line.id)).sorted_by(line => line.id)
      for line in first + unpaid.filter(line => not named.has(line.id)) {
        if not @is_disputed(line) { @pay(line.id, min(line.owed(), @credits[member_id - 1])) }
      }
    }

    if @lines == before { return }
    named.clear()
  }
}

pub fn Model.is_under(self, line: CallLine, id: Int) -> Bool {
  var above = line.covers
  while above is some(above_id) and above_id != id { above = @lines[above_id - 1].covers }
  above is not none
}

// All the cover for a member's lines, on every call, in every segment and at any depth.
pub fn Model.cover_for(self, member_id: Int) -> List<CallLine> {
  own = @lines.filter(line => line.member_id == member_id)
  @lines.filter(line => own.any(covered => @is_under(line, covered.id)))
}

// What goes back is paid on the member's line, and no longer owed on those in between.
fn Model.repay(edit self, member_id: Int) {
  cover = @cover_for(member_id)
  repaid = min(@credits[member_id - 1], cover.sum(line => line.held()))
  @credits[member_id - 1] -= repaid
  for i, part in divide(repaid, cover.map(line => line.held().units)) {
    @lines[cover[i].id - 1].returned += part
    @credits[cover[i].member_id - 1] += part
    for line in @lines.filter(line => @is_under(cover[i], line.id)) {
      if line.member_id == member_id { @lines[line.id - 1].paid += part }
      if cover.any(each => each.id == line.id) { @lines[line.id - 1].released += part }
    }
  }
}

fn Model.pay(edit self, id: Int, amount: Money) {
  @credits[@lines[id - 1].member_id - 1] -= amount
  @lines[id - 1].paid += amount

  // It lets off those who haven't paid their cover, a level at a time.
  cover = @lines.filter(line => @is_under(line, id))
  var let_off = Map.of_pairs([(id, amount)])
  for covered_id in [id] + cover.map(line => line.id) {
    direct = @lines.filter(line => line.covers == covered_id)
    for i, part in divide(let_off[covered_id], direct.map(line => line.owed().units)) {
      @lines[direct[i].id - 1].released += part
      let_off[direct[i].id] = part
    }
  }
}

// ## Defaults

pub fn Model.is_overdue(self, line: CallLine) -> Bool {
  line.owed() > 0 and line.due_on < @today and not @is_disputed(line)
}

pub fn Model.defaulters(self) -> List<Int> {
  @lines.filter(line => line.is_defaulted and line.owed() > 0).map(line => line.member_id)
}

fn Model.declare_default(edit self, member_id: Int, due_on: Date) {
  uncovered = @lines.filter(line => {
    line.member_id == member_id
      and @is_overdue(line)
      and not @lines.any(other => other.covers == line.id)
  })

  if uncovered.is_empty() { fail Refused { code: "nothing_overdue" } }
  for line in uncovered {
    @lines[line.id - 1].is_defaulted = true
    @ask_for_cover(line.id, line.owed(), due_on, @defaulters())
  }

  _ = @end_call()
}

fn Model.ask_for_cover(edit self, id: Int, amount: Money, due_on: Date, excused: [Int]) {
  segment_id = @lines[id - 1].segment_id
  for i, part in by_shares(amount, segment_id, excused) {
    if part > 0 { @add_line(i + 1, segment_id, due_on, part, 0, covers: id) }
  }
}

// ## Disputes

pub fn Model.has_dispute(self, member_id: Int, subject: Subject, status: Status) -> Bool {
  @disputes.has(Dispute { member_id, subject, status })
}

pub fn Model.is_disputed(self, line: CallLine) -> Bool {
  @has_dispute(line.member_id, :call_line(line.id), :open)
}

fn Model.dispute(edit self, member_id: Int, subject: Subject) {
  if subject is :call_line(id) and @lines[id - 1].is_defaulted {
    fail Refused { code: "line_defaulted" }
  }

  if Status.all.any(status => @has_dispute(member_id, subject, status)) {
    fail Refused { code: "already_disputed" }
  }

  @disputes.push(Dispute { member_id, subject })
}

fn Model.decide(edit self, id: Int, status: Status) {
  if @disputes[id - 1].status != :open { fail Refused { code: "already_decided" } }
  @disputes[id - 1].status = status
}

pub fn Model.excused_from(self, id: Int) -> List<Int> {
  withdrawn = @lines.filter(line => {
    line.covers == id and @has_dispute(line.member_id, :call_line(line.id), :upheld)
  })

  @defaulters() + withdrawn.map(line => line.member_id)
}

fn Model.withdraw(edit self, id: Int, due_on: Date) {
  line = copy @lines[id - 1]
  if line.covers is some(covered_id) and line.owed() + line.held() > 0 {
    @ask_for_cover(covered_id, line.owed() + line.held(), due_on, @excused_from(covered_id))
    if not @end_call() { fail Refused { code: "nobody_to_cover" } }
  }

  @credits[line.member_id - 1] += line.held()
  @lines[id - 1] = CallLine { ..line, returned: line.paid, released: line.amount - line.paid }
}

// ## True-ups

fn Model.true_up(edit self, segment_id: Int) {
  var entries = List<Entry>()
  for member_id in member_ids {
    surplus = -@adjustment(member_id, segment_id, 0)
    if surplus <= 0 { continue }

    advances = @lines_of(member_id, segment_id)
      .filter(line => line.covers is none)
      .sorted_by(line => (line.due_on, line.id))
    var entry = Entry { member_id }
    for line in advances {
      part = min(line.owed(), surplus - entry.released)
      @shrink(line.id, part)
      entry.released += part
    }

    for line in advances.reversed() {
      part = min(line.held(), surplus - entry.released - entry.returned)
      @shrink(line.id, part)
      entry.returned += part
    }

    entries.push(entry)
  }

  if entries.is_empty() { fail Refused { code: "no_surplus" } }
  @true_ups.push(entries)
}

// Takes an amount off a line, and off its cover a level at a time. What's owed goes first.
fn Model.shrink(edit self, id: Int, amount: Money) {
  var parts = Map.of_pairs([(id, amount)])
  for line in @lines.filter(line => line.id == id or @is_under(line, id)) {
    released = min(parts[line.id], line.owed())
    @lines[line.id - 1].released += released
    @lines[line.id - 1].returned += parts[line.id] - released
    @credits[line.member_id - 1] += parts[line.id] - released

    direct = @lines.filter(cover => cover.covers == line.id)
    for i, part in divide(released, direct.map(cover => (cover.owed() + cover.held()).units)) {
      parts[direct[i].id] = part
    }
  }
}

// ## Reversals

// What the member has paid on this call and not had back.
pub fn Model.held_on(self, member_id: Int, call_id: Int) -> Money {
  @lines
    .filter(line => line.member_id == member_id and line.call_id == call_id)
    .sum(line => line.held())
}

// The member's unreversed payments that named this call.
pub fn Model.named_on(self, member_id: Int, call_id: Int) -> Money {
  @transfers
    .filter(
      each => each.member_id == member_id and each.call_id == call_id and not each.is_reversed
    )
    .sum(each => each.amount)
}

// What the member owes, or has paid and not had back, on its lines directly covering this one.
pub fn Model.present_cover(self, member_id: Int, id: Int) -> Money {
  @lines
    .filter(line => line.member_id == member_id and line.covers == id)
    .sum(line => line.owed() + line.held())
}

fn Model.ask_for_fresh_cover(edit self, line: CallLine, amount: Money, due_on: Date) {
  excused = @excused_from(line.id)
  present = member_ids.map(id => if excused.has(id) { 0 } else { @present_cover(id, line.id) })
  parts = by_shares(amount + present.sum(), line.segment_id, excused)
  shortfalls = member_ids.map(id => max(parts[id - 1] - present[id - 1], 0).units)
  for i, part in divide(amount, shortfalls) {
    if part > 0 {
      @add_line(i + 1, line.segment_id, due_on, part, 0, covers: line.id)
    }
  }
}

// Takes an amount out of the member's lines, latest due first, and returns what it couldn't take.
fn Model.reopen(edit self, member_id: Int, amount: Money, spares_named: Bool = false) -> Money {
  var left = amount
  own = @lines.filter(line => line.member_id == member_id)
  for line in own.sorted_by(line => (line.due_on, line.id)).reversed() {
    spared = if spares_named { @named_on(member_id, line.call_id) } else { 0 }
    part = min(min(left, line.held()), max(@held_on(member_id, line.call_id) - spared, 0))
    @lines[line.id - 1].paid -= part
    left -= part
  }

  left
}

fn Model.undo(edit self, id: Int, due_on: Date?) {
  Transfer { member_id, amount, is_reversed, .. } = copy @transfers[id - 1]
  if is_reversed { fail Refused { code: "already_reversed" } }
  @transfers[id - 1].is_reversed = true

  left = max(amount - @credits[member_id - 1], 0)
  @credits[member_id - 1] -= amount - left
  before = @lines.filter(line => line.member_id == member_id)
  if left > before.sum(line => line.held()) { fail Refused { code: "paid_out" } }

  var sparing = copy self
  rest = sparing.reopen(member_id, left, spares_named: true)
  _ = sparing.reopen(member_id, rest)
  if before.any(line => line.is_defaulted and sparing.lines[line.id - 1].paid < line.paid) {
    _ = @reopen(member_id, left)
  } else {
    @lines = sparing.lines
  }

  for line in before {
    newly_owed = @lines[line.id - 1].owed() - line.owed()
    if newly_owed == 0 or not @lines.any(other => other.covers == line.id) { continue }

    count = @lines.size
    @ask_for_fresh_cover(line, newly_owed, due_on else @today)
    if @lines.size == count { fail Refused { code: "nobody_to_cover" } }
  }

  if @end_call() and due_on is none { fail Refused { code: "due_on" } }
}

test divide {
  100, [1, 1, 1]     => [33.34, 33.33, 33.33]
  0.02, [0, 1, 2, 2] => [0, 0, 0.01, 0.01]
}

test "the model spreads a default by the other shares, and repays those who paid" {
  today = Date.of(2027, 3, 1) else panic("that's a date")
  var model = Model { today }
  actions: List<Action> = [
    :budget(2, 1200, today),
    :call(today, today),
    :payment(4, 400, none),
    :payment(5, 700, none),
    :next_day,
    :declare_default(2, today),
    :payment(2, 50, none),
  ]

  for action in actions { expect model.attempt(action) is none }
  expect model.lines.map(line => line.amount) == [300, 300, 600, 100, 200]
  expect model.credits == [0, 0, 0, 25, 0] and model.lines[4].owed() == 75
  expect model.attempt(:payout(4, 25.01)) == "over_credit"
}
