// Where the members' money is. Each cent is either a member's credit, or paid on one of its lines.
//
// A line in default is covered by lines of the segment's other owners. One of those can be
// defaulted on and covered in turn, so the cover for a line is a tree. What's owed on a covered
// line always equals the stakes of the lines directly under it.
//
// This file has payments, defaults and the repaying of cover, and ledger_corrections has upheld
// disputes, true-ups and reversals. Both are built from the moves in ledger_moves. The terms for
// the claims are in ledger_rules.
part ledger_corrections, ledger_moves, ledger_rules

import sql { Row }
import time { Date }
import ./cover_tree { CoverTree }
import ./money { Money }
import ./reopening { Named }

// A line of a call. Of its amount, part is paid, part is released and the rest is owed.
pub data Line {
  id: Int,
  call_id: Int,
  member_id: Int,
  segment_id: Int,
  due_on: Date,
  amount: Money,
  covers_line_id: Int? = none,
  paid: Money = 0,
  returned: Money = 0,  // the part of `paid` that has gone back to the member's credit
  released: Money = 0,  // what the member no longer has to pay
  is_defaulted: Bool = false,
  is_disputed: Bool = false,
}
  where 0 <= returned <= paid
    and 0 <= released
    and paid + released <= amount
    and (covers_line_id is none or covers_line_id is some(covered) and covered < id)

pub Line is Row

pub fn Line.owed(self) -> Money { @amount - @paid - @released }

// The member's money that's still in this line.
pub fn Line.held(self) -> Money { @paid - @returned }

// What the member is still asked for, whether or not it has paid.
pub fn Line.stake(self) -> Money { @owed() + @held() }

// A member needn't pay a line while it disputes it.
pub fn Line.payable(self) -> Money {
  if @is_disputed { 0 } else { @owed() }
}

pub fn Line.is_overdue(self, today: Date) -> Bool {
  claim result == @is_late(today)

  @payable() > 0 and @due_on < today
}

pub fn Line.is_in_default(self) -> Bool { @is_defaulted and @owed() > 0 }

// It isn't paid or disputed, and the day that it was due has passed.
spec fn Line.is_late(self, today: Date) -> Bool {
  @paid + @released < @amount and not @is_disputed and @due_on < today
}

spec fn Line.marked_if(self, is_declared: Bool) -> Line {
  Line { ..self, is_defaulted: @is_defaulted or is_declared }
}

fn Line.default_if_overdue(edit self, today: Date) {
  // It forgives nothing, and spares a line that's paid, disputed or not yet late.
  claim self == (old self).marked_if((old self).is_late(today))

  if @is_overdue(today) { @is_defaulted = true }
}

// It needs only the lines that can still change: those that are owed, cover that's still held,
// those that are disputed, and any paid advances that money is to be taken out of.
pub type Ledger {
  pub readonly credits: Map<Int, Money>,
  pub readonly lines: Map<Int, Line>,
  ids_by_member: Map<Int, List<Int>>,
  cover: CoverTree,
}
  claim every id, line in @lines { line.id == id }

  // Each line is listed under its own member, and only once.
  claim every member: Int {
    every id: Int {
      (@ids_by_member.get(member) else []).has(id) == (@lines.get(id)?.member_id == member)
    }
  }

  claim has_no_repeats(@ids_by_member)

  // The tree has all the lines of cover, and nothing else.
  claim every id: Int { @cover.above(id) == @lines.get(id)?.covers_line_id }

pub fn Ledger.new(take credits: Map<Int, Money>, lines: [Line]) -> Ledger {
  claim identical(result.credits, credits)
  claim result.lines.values() == lines

  var lines_by_id = Map<Int, Line>(), cover = CoverTree()
  for at, line in lines {
    invariant lines_by_id.values() == lines[..at]
    invariant every id, each in lines_by_id { each.id == id }
    invariant every id: Int { cover.above(id) == lines_by_id.get(id)?.covers_line_id }

    if lines_by_id.put(line.id, line) is not none { panic("a line's id is its primary key") }
    if line.covers_line_id is some(covered_id) { cover.add(line.id, covered_id) }
  }

  var ids_by_member = Map<Int, List<Int>>()
  in_paying_order =
    lines.sorted_by(line => (line.member_id, line.due_on, line.id)).map(line => line.id)
  prove every id: Int { in_paying_order.has(id) == lines_by_id.has(id) }
  prove is_permutation(in_paying_order, lines_by_id.keys()) by {
    prove lines.map(line => line.id) == lines_by_id.keys()
  }

  for at, id in in_paying_order {
    invariant every member: Int {
      every other: Int {
        (ids_by_member.get(member) else []).count_of(other) <= in_paying_order[..at].count_of(other)
      }
    }

    invariant every member: Int {
      every other: Int {
        (ids_by_member.get(member) else []).has(other)
          == (in_paying_order[..at].has(other) and lines_by_id.get(other)?.member_id == member)
      }
    }

    ids_by_member.get_or_insert(lines_by_id[id].member_id, []).push(id)
  }

  prove every id: Int { in_paying_order.count_of(id) <= 1 } by {
    prove lines_by_id.keys().count_of(id) <= 1
    permutation_count_of(in_paying_order, lines_by_id.keys(), id)
  }

  prove has_no_repeats(ids_by_member)
  Ledger { credits, lines: lines_by_id, ids_by_member, cover }
}

// The member's lines, beginning with the one that's due first.
fn Ledger.ids_of(self, member_id: Int) -> [Int] { @ids_by_member.get(member_id) else [] }

// All the cents that a member has in the consortium.
spec fn Ledger.funds(self, member_id: Int) -> Int {
  (@credits.get(member_id) else 0).units
    + @lines.values()
      .sum(line => if line.member_id == member_id { (line.paid - line.returned).units } else { 0 })
}

// ## Payments

pub fn Ledger.receive(edit self, member_id: Int, amount: Money) {
  require amount > 0
  claim identical(@lines, old @lines)
  claim every member: Int {
    @funds(member) == (old self).funds(member) + if member == member_id { amount.units } else { 0 }
  }

  @credits[member_id] += amount
}

// Returns false if the member hasn't that much credit.
pub fn Ledger.pay_out(edit self, member_id: Int, amount: Money) -> Bool {
  require amount > 0
  claim result == (amount <= (old @credits)[member_id])
  claim identical(@lines, old @lines)
  claim every member: Int {
    @funds(member)
      == (old self).funds(member) - if result and member == member_id { amount.units } else { 0 }
  }

  if amount > @credits[member_id] { return false }
  @credits[member_id] -= amount
  true
}

// Spends each member's credit, in the order that the members were added. If a payment has just
// named a call, `named_ids` are its member's lines on that call, in the order to pay them.
pub fn Ledger.settle(edit self, named_ids: [Int] = []) {
  claim every member: Int { @funds(member) == (old self).funds(member) }
  claim terminates

  // All that it does is repay cover in proportion, and pay the lines of members who've repaid it
  // all.
  claim follows_by_steps(old self, self)
  claim if (old self).is_covered_exactly() { @is_covered_exactly() }

  // It leaves nobody with both credit and a line to pay, or cover to repay.
  claim every member: Int { @is_settled(member) }

  // A defaulter's payment gives credit to members whose turn may have passed.
  member_ids = @ids_by_member.keys()
  proof no_steps(self)
  var has_paid = true, first_ids = named_ids
  while has_paid {
    invariant follows_by_steps(old self, self)
    invariant if (old self).is_covered_exactly() { @is_covered_exactly() }
    invariant has_paid or every member in member_ids { @is_settled(member) }
    decreases @total_owed() + if has_paid { 1 } else { 0 }

    spec at_start = self
    has_paid = false
    for at, member_id in member_ids {
      invariant follows_by_steps(old self, self)
      invariant if has_paid {
        @total_owed() < at_start.total_owed()
      } else {
        identical(self, at_start) and every i in 0..at { @is_settled(member_ids[i]) }
      }

      spec before = self
      if @spend_credit(member_id, first_ids) { has_paid = true }
      proof steps_join(old self, before, self)
    }

    // The payment has been spent, and money that comes back to its member names no call.
    first_ids = []
  }
}

// The cover that others have paid for the member comes first, and only what's left pays its lines,
// beginning with any that are in `first_ids`. Returns false if there was nothing to pay, or nothing
// to pay it with.
fn Ledger.spend_credit(edit self, member_id: Int, first_ids: [Int]) -> Bool {
  claim every member: Int { @funds(member) == (old self).funds(member) }
  claim follows_by_steps(old self, self)
  claim if (old self).is_covered_exactly() { @is_covered_exactly() }
  claim if result {
    @total_owed() < (old self).total_owed()
  } else {
    identical(self, old self) and @is_settled(member_id)
  }

  // Once the cover is repaid, nothing else is paid ahead of `first_ids`, which go in order.
  claim (old self).credit_of(member_id) == 0 or any repaid: Ledger {
    is_repayment(old self, repaid, member_id) and pays_first(repaid, self, member_id, first_ids)
  }

  claim terminates

  proof no_steps(self)
  if @credits[member_id] == 0 { return false }
  has_paid_cover = @repay_cover(member_id)
  proof one_step(old self, self, :repayment(member_id))
  spec repaid = self

  // A line that comes up twice has nothing left to pay, or nothing to pay it with, the second time.
  ids = first_ids + @ids_of(member_id)
  prove every id, line in @lines { line.member_id != member_id or ids.has(id) } by {
    prove line.member_id != member_id or @ids_of(member_id).has(id)
  }

  has_paid_lines = @pay_in_order(member_id, ids)
  proof steps_join(old self, repaid, self)
  has_paid_cover or has_paid_lines
}

// Pays those of these lines that are the member's. Returns false if it paid nothing.
fn Ledger.pay_in_order(edit self, member_id: Int, ids: [Int]) -> Bool {
  proved require @credit_of(member_id) == 0 or @has_repaid(member_id)
  proved require not @is_cover_for_itself(member_id)
  claim every member: Int { @funds(member) == (old self).funds(member) }
  claim follows_by_steps(old self, self)
  claim if (old self).is_covered_exactly() { @is_covered_exactly() }
  claim if result { @total_owed() < (old self).total_owed() } else { identical(self, old self) }
  claim pays_first(old self, self, member_id, ids)
  claim @credit_of(member_id) == 0 or @has_repaid(member_id)
  claim terminates

  proof no_steps(self)
  var has_paid = false
  for at, id in ids {
    invariant follows_by_steps(old self, self)
    invariant if (old self).is_covered_exactly() { @is_covered_exactly() }
    invariant @credit_of(member_id) == 0 or @has_repaid(member_id)
    invariant if has_paid {
      @total_owed() < (old self).total_owed()
    } else {
      identical(self, old self)
    }

    invariant not @is_cover_for_itself(member_id)
    invariant pays_only(old self, self, ids[..at])
    invariant every i in 0..at { pays_no_further(old self, self, member_id, ids, i) }

    if @lines.get(id)?.member_id != member_id { continue }

    prove not @is_cover_for(id, member_id) by { prove @ids_of(member_id).has(id) }
    spec before = self
    if @pay(id) { has_paid = true }
    proof a_payment_pays_one_line(before, self, id, member_id)
    proof one_step(before, self, :payment(id))
    proof steps_join(old self, before, self)
  }

  has_paid
}

// Returns false if there was nothing to pay, or nothing to pay it with.
fn Ledger.pay(edit self, id: Int) -> Bool {
  proved require @lines.get(id) is some(line)
    and (@credit_of(line.member_id) == 0 or @has_repaid(line.member_id))
  claim every member: Int { @funds(member) == (old self).funds(member) }
  claim is_payment(old self, self, id)
  claim if (old self).is_covered_exactly() { @is_covered_exactly() }
  claim if result { @total_owed() < (old self).total_owed() } else { identical(self, old self) }
  spec member_id = (old @lines)[id].member_id
  claim result == ((old self).credit_of(member_id) > 0 and (old self).payable_on(id) > 0)
  claim @credit_of(member_id)
    == (old self).credit_of(member_id)
      - min((old self).credit_of(member_id), (old self).payable_on(id))

  line = @lines[id]
  amount = min(@credits[line.member_id], line.payable())
  if amount == 0 { return false }

  prove every lower: Int {
    if @cover.is_under(lower, id) {
      @is_cover_for(lower, line.member_id) and @held_in(lower) == 0
    }
  }

  @charge(id, amount)
  @shrink_cover_by_owed(id, amount)
  true
}

// ## Defaults

pub fn Ledger.declare_default(edit self, member_id: Int, today: Date) {
  claim every member: Int { @funds(member) == (old self).funds(member) }

  // It marks all of that member's overdue lines, and changes nothing else.
  claim identical(@credits, old @credits) and @lines.size == old @lines.size
  claim every id, line in old @lines {
    @lines.get(id) == line.marked_if(line.member_id == member_id and line.is_late(today))
  }

  ids = @lines.keys()
  for at, id in ids {
    invariant every other, line in old @lines {
      @lines.get(other) == line.marked_if(
        ids[..at].has(other) and line.member_id == member_id and line.is_late(today)
      )
    }

    if @lines[id].member_id == member_id { @lines[id].default_if_overdue(today) }
  }
}

// The members who still owe something on a line that was declared in default.
pub fn Ledger.defaulters(self) -> Set<Int> {
  claim every member: Int {
    result.has(member) == any _, line in @lines {
      line.member_id == member and line.is_defaulted and line.paid + line.released < line.amount
    }
  }

  Set.of(@lines.values().filter(line => line.is_in_default()).map(line => line.member_id))
}

// The member's lines in default that have no cover yet. So none is spread twice, or left out.
pub fn Ledger.lines_to_cover(self, member_id: Int) -> List<Line> {
  claim result == @lines.values().filter(line => {
    line.member_id == member_id
      and line.is_defaulted
      and line.paid + line.released < line.amount
      and not @is_covered(line.id)
  })

  prove every id: Int { @cover.directly_under(id).is_empty() != @is_covered(id) }

  @lines.values().filter(line => {
    line.member_id == member_id
      and line.is_in_default()
      and @cover.directly_under(line.id).is_empty()
  })
}

spec fn Ledger.is_covered(self, id: Int) -> Bool {
  any _, line in @lines { line.covers_line_id == id }
}

// ## Repaying cover

// Divides the member's credit among all the cover that others have paid for it, on any line and at
// any depth. Returns false if they've had it all back.
fn Ledger.repay_cover(edit self, member_id: Int) -> Bool {
  require @credits[member_id] > 0
  claim every member: Int { @funds(member) == (old self).funds(member) }
  claim is_repayment(old self, self, member_id)
  claim @credit_of(member_id) == 0 or @has_repaid(member_id)
  claim not @is_cover_for_itself(member_id)
  claim if result { @total_owed() < (old self).total_owed() } else { identical(self, old self) }
  claim terminates

  cover_ids = @cover.all_under(@ids_of(member_id))
  if cover_ids.any(cover_id => @lines[cover_id].member_id == member_id) {
    panic("a member who's in default isn't asked for cover")
  }

  held = cover_ids.map(cover_id => @lines[cover_id].held())
  refunds = money.pay_off(@credits[member_id], held)

  // These spare the prover a long search.
  prove every j in 0..cover_ids.size { held[j].units == @held_in(cover_ids[j]) }
  prove held.sum().units == cover_ids.sum(cover_id => @held_in(cover_id))
  prove is_divided_fairly(old self, @credits[member_id], cover_ids, refunds)
  prove every id: Int { cover_ids.has(id) == @is_cover_for(id, member_id) }
  prove not @is_cover_for_itself(member_id)

  if refunds.sum() == 0 {
    proof repaid_in_proportion(self, self, member_id, @credits[member_id], cover_ids, refunds)
    return false
  }

  for i, cover_id in cover_ids {
    invariant changes_only_default(old self, self, member_id)
    invariant every id: Int { @excess(id) == (old self).excess(id) }
    invariant @total_owed() <= (old self).total_owed() - refunds[..i].sum().units
    invariant @credit_of(member_id) == (old self).credit_of(member_id) - refunds[..i].sum().units
    invariant every j in 0..cover_ids.size {
      @held_in(cover_ids[j])
        == (old self).held_in(cover_ids[j]) - if j < i { refunds[j].units } else { 0 }
    }

    prove every j in 0..cover_ids.size { j == i or cover_ids[j] != cover_id } by {
      if j < i and cover_ids[j] == cover_id { count_of_repeated(cover_ids, j, i) }
      if i < j and cover_ids[j] == cover_id { count_of_repeated(cover_ids, i, j) }
    }

    @repay_line(cover_id, refunds[i], member_id)
  }

  proof repaid_in_proportion(
    old self,
    self,
    member_id,
    (old @credits)[member_id],
    cover_ids,
    refunds,
  )
  true
}

// What goes back to a line of cover counts as paid on the member's line that it covers.
fn Ledger.repay_line(edit self, cover_id: Int, amount: Money, member_id: Int) {
  proved require amount >= 0,
    not @is_cover_for_itself(member_id),
    @is_cover_for(cover_id, member_id)
  claim every member: Int { @funds(member) == (old self).funds(member) }
  claim changes_only_default(old self, self, member_id)
  claim every id: Int { @excess(id) == (old self).excess(id) }
  claim @total_owed() <= (old self).total_owed() - amount.units
  claim @credit_of(member_id) == (old self).credit_of(member_id) - amount.units
  claim every id: Int {
    if @is_cover_for(id, member_id) {
      @held_in(id) == (old self).held_in(id) - if id == cover_id { amount.units } else { 0 }
    }
  }

  claim terminates

  paid_id = @line_covered_by(cover_id, member_id)
  prove every lower: Int {
    if @cover.is_under(lower, paid_id) { @is_cover_for(lower, member_id) }
  }

  prove @has_cover(paid_id) by { a_line_above_has_cover(self, cover_id, paid_id) }
  prove @lines[cover_id].member_id != member_id by { prove not @ids_of(member_id).has(cover_id) }

  prove not @is_cover_for(paid_id, member_id) by { prove @ids_of(member_id).has(paid_id) }
  @charge(paid_id, amount)
  spec once_paid = self
  prove every id: Int { id == paid_id or @lines.get(id) == (old @lines).get(id) }
  @refund(cover_id, amount, paid_id)
  prove every id: Int { is_at_most_in_default(once_paid, self, id, member_id) }
}

// The member's line that this cover is for, at any depth.
fn Ledger.line_covered_by(self, cover_id: Int, member_id: Int) -> Int {
  claim @cover.is_under(cover_id, result) and @lines[result].member_id == member_id
  claim terminates

  var id = cover_id
  loop {
    decreases id - Int.min_value()

    above = @cover.above(id) else panic("it's cover for that member")
    prove @cover.is_under(cover_id, above) by {
      if id != cover_id { cover_tree.cover_is_passed_up(@cover, cover_id, id, above) }
    }

    if @lines[above].member_id == member_id { return above }
    id = above
  }
}

// Gives back money that was paid on a line of cover, at any depth under the line that's been paid.
fn Ledger.refund(edit self, cover_id: Int, amount: Money, paid_id: Int) {
  proved require @cover.is_under(cover_id, paid_id), amount >= 0
  claim every member: Int { @funds(member) == (old self).funds(member) }
  claim every id: Int {
    @held_in(id) == (old self).held_in(id) - if id == cover_id { amount.units } else { 0 }
  }

  claim changes_only_cover(old self, self, paid_id)
  claim every id, line in old @lines { @has_cover(id) or @lines.get(id)?.released == line.released }
  claim every member: Int {
    member == (old @lines)[cover_id].member_id or @credit_of(member) == (old self).credit_of(member)
  }

  claim @total_owed() <= (old self).total_owed()
  claim every id: Int {
    @excess(id) == (old self).excess(id) - if id == paid_id { amount.units } else { 0 }
  }

  claim terminates

  @give_back(cover_id, amount)

  // If this was cover for a member who failed to cover, that member no longer owes it.
  var lower = cover_id
  while @cover.above(lower) is some(above) and above != paid_id {
    invariant @cover.is_under(lower, paid_id)
    invariant changes_only_cover(old self, self, paid_id)
    invariant every id, line in old @lines {
      @has_cover(id) or @lines.get(id)?.released == line.released
    }

    invariant @total_owed() <= (old self).total_owed()
    invariant every id: Int {
      @excess(id)
        == (old self).excess(id) - if @cover.above(lower) == id { amount.units } else { 0 }
    }

    decreases lower - paid_id

    prove @cover.directly_under(above).count_of(lower) == 1
    @release(above, amount)
    lower = above
  }
}

// `amount` has been paid on this line, and nobody is out of pocket for it. So that much less is
// needed of the cover that was never paid. It's divided by what each line of cover owes, and no
// money goes back.
fn Ledger.shrink_cover_by_owed(edit self, id: Int, amount: Money) {
  claim every member: Int { @funds(member) == (old self).funds(member) }
  claim every other: Int { @held_in(other) == (old self).held_in(other) }
  claim identical(@credits, old @credits)
  claim changes_only_cover(old self, self, id)
  claim @total_owed() <= (old self).total_owed()
  claim if (old self).awaits_release(id, amount.units) { @is_exact_from(old self, id) }
  claim terminates
  decreases Int.max_value() - id

  cover_ids = copy @cover.directly_under(id)
  parts = money.pay_off(amount, cover_ids.map(cover_id => @lines[cover_id].owed()))
  spec was_exact = @awaits_release(id, amount.units)
  prove every cover_id in cover_ids {
    @cover.above(cover_id) == id and @cover.is_under(cover_id, id)
  }

  prove if was_exact and amount > 0 {
    cover_ids.sum(cover_id => @stake(cover_id)) == cover_ids.sum(cover_id => @owed_on(cover_id))
  }

  prove if was_exact and @has_cover(id) { parts.sum() == amount }
  for i, cover_id in cover_ids {
    invariant changes_only_cover(old self, self, id)
    invariant @total_owed() <= (old self).total_owed()
    invariant every other: Int { @held_in(other) == (old self).held_in(other) }
    invariant if was_exact {
      every other: Int {
        @excess(other)
          == (old self).excess(other) - if other == id { parts[..i].sum().units } else { 0 }
      }
    }

    prove @cover.above(cover_id) == id
    prove every lower: Int {
      if @cover.is_under(lower, cover_id) { @cover.is_under(lower, id) }
    } by {
      cover_tree.cover_is_passed_up(@cover, lower, cover_id, id)
    }

    prove 0 <= parts[i] <= amount
    @release(cover_id, parts[i])
    prove if was_exact { @awaits_release(cover_id, parts[i].units) }

    // allow(deep-input): each level is another of the segment's owners, who are at most 200
    @shrink_cover_by_owed(cover_id, parts[i])
  }
}
