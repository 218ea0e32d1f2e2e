// The terms that the ledger's claims use for a payment, and the lemmas for their proofs. None of
// this is built. Its amounts are in cents.
part of ledger

// ## A payment

// Whether `after` is `before` once this line has been paid, as far as its member's credit goes.
spec fn is_payment(before: Ledger, after: Ledger, id: Int) -> Bool {
  was = before.lines.get(id) else return false
  now = after.lines.get(id) else return false
  amount = min(before.credit_of(was.member_id), before.payable_on(id))

  now.has_terms_of(was)
    and now.paid.units == was.paid.units + amount
    and (now.returned, now.released) == (was.returned, was.released)
    and is_repayment(before, after, id, amount)
    and every other: Int { other == id or is_at_most_repaid(before, after, other, id) }
}

// Whether `amount` has gone back to those whose money was in this line's cover, at any depth. Each
// has had its proportion to within a cent, and none has had more than it put in.
spec fn is_repayment(before: Ledger, after: Ledger, id: Int, amount: Int) -> Bool {
  cover_ids = before.cover.lines_under(id)
  put_in = cover_ids.sum(cover_id => before.held_in(cover_id))
  due_back = min(amount, put_in)

  cover_ids.sum(cover_id => before.held_in(cover_id) - after.held_in(cover_id)) == due_back
    and every cover_id in cover_ids {
      held = before.held_in(cover_id)
      back = held - after.held_in(cover_id)
      0 <= back <= held
        and (put_in == 0 or (back - 1) * put_in < due_back * held < (back + 1) * put_in)
    }
}

// If line `other` is under line `id`, more of it may have been returned or released. Otherwise it
// has to be just as it was.
spec fn is_at_most_repaid(before: Ledger, after: Ledger, other: Int, id: Int) -> Bool {
  was = before.lines.get(other) else return not after.lines.has(other)
  now = after.lines.get(other) else return false
  if not before.cover.is_under(other, id) { return now == was }

  now.has_terms_of(was)
    and now.paid == was.paid
    and now.returned >= was.returned
    and now.released >= was.released
}

spec fn changes_only_cover(before: Ledger, after: Ledger, id: Int) -> Bool {
  every other: Int { is_at_most_repaid(before, after, other, id) }
}

// Whether they differ only in what's been paid, returned and released.
spec fn Line.has_terms_of(self, other: Line) -> Bool {
  self == Line { ..other, paid: @paid, returned: @returned, released: @released }
}

spec fn Ledger.credit_of(self, member_id: Int) -> Int { (@credits.get(member_id) else 0).units }

spec fn Ledger.held_in(self, id: Int) -> Int {
  if @lines.get(id) is some(line) { (line.paid - line.returned).units } else { 0 }
}

spec fn Ledger.owed_on(self, id: Int) -> Int {
  if @lines.get(id) is some(line) { (line.amount - line.paid - line.released).units } else { 0 }
}

spec fn Ledger.payable_on(self, id: Int) -> Int {
  if @lines.get(id) is some(line) and line.is_disputed { 0 } else { @owed_on(id) }
}

// ## Lemmas

proof fn covered_if_listed(ledger: Ledger, id: Int) {
  claim ledger.cover.directly_under(id).is_empty() != ledger.is_covered(id)

  direct = ledger.cover.directly_under(id)
  if direct.size > 0 {
    prove direct.count_of(direct[0]) > 0
    prove ledger.lines.get(direct[0])?.covers_line_id == id
  }

  prove every lower, line in ledger.lines {
    if line.covers_line_id == id { direct.count_of(lower) == 1 }
  }
}

proof fn repaid_in_proportion(
  before: Ledger,
  after: Ledger,
  id: Int,
  amount: Money,
  ids: [Int],
  refunds: [Money],
) {
  require is_permutation(ids, before.cover.lines_under(id)), refunds.size == ids.size

  spec put_in = ids.sum(x => before.held_in(x))

  require refunds.sum().units == min(amount.units, put_in)
  require every j in 0..ids.size {
    after.held_in(ids[j]) == before.held_in(ids[j]) - refunds[j].units
      and 0 <= refunds[j].units <= before.held_in(ids[j])
      and if amount.units < put_in {
        money.is_pro_rata(refunds[j], amount, before.held_in(ids[j]), put_in)
      } else {
        refunds[j].units == before.held_in(ids[j])
      }
  }

  claim is_repayment(before, after, id, amount.units)

  permutation_sum(ids, before.cover.lines_under(id), x => before.held_in(x))
  permutation_sum(ids, before.cover.lines_under(id), x => before.held_in(x) - after.held_in(x))
  prove ids.sum(x => before.held_in(x) - after.held_in(x)) == refunds.sum().units
}
