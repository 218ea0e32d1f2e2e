// The terms that the ledger's claims use, and the lemmas for their proofs. None of
// this is built. Its amounts are in cents.
part of ledger

// Whether no list has the same id twice.
spec fn has_no_repeats(lists: Map<Int, List<Int>>) -> Bool {
  opaque

  every key: Int {
    every id: Int { (lists.get(key) else []).count_of(id) <= 1 }
  }
}

// ## A repayment

// Whether `after` is `before` once the member's credit has gone back to those who paid cover for
// it, as far as it goes.
spec fn is_repayment(before: Ledger, after: Ledger, member_id: Int) -> Bool {
  is_in_proportion(before, after, before.cover_for(member_id), before.credit_of(member_id))
    and (every member: Int { after.funds(member) == before.funds(member) })
    and changes_only_default(before, after, member_id)
    // What goes back is paid on the line that it covers, and let off any line in between.
    and every id: Int { after.excess(id) == before.excess(id) }
}

// Whether `amount` has gone back to those whose money was in these lines. Each has had its
// proportion to within a cent, and none has had more than it put in.
spec fn is_in_proportion(before: Ledger, after: Ledger, cover_ids: [Int], amount: Int) -> Bool {
  opaque

  put_in = cover_ids.sum(cover_id => before.held_in(cover_id))
  due_back = min(amount, put_in)

  cover_ids.sum(cover_id => before.held_in(cover_id) - after.held_in(cover_id)) == due_back
    and every cover_id in cover_ids {
      held = before.held_in(cover_id)
      back = held - after.held_in(cover_id)
      0 <= back <= held
        and (put_in == 0 or (back - 1) * put_in < due_back * held < (back + 1) * put_in)
    }
}

// Whether these refunds divide `amount` among the lines by what they hold, as far as it goes.
spec fn is_divided_fairly(ledger: Ledger, amount: Money, ids: [Int], refunds: [Money]) -> Bool {
  opaque

  put_in = ids.sum(id => ledger.held_in(id))
  refunds.size == ids.size
    and refunds.sum().units == min(amount.units, put_in)
    and every i in 0..ids.size {
      held = ledger.held_in(ids[i])
      0 <= refunds[i].units <= held
        and if amount.units < put_in {
          money.is_pro_rata(refunds[i], amount, held, put_in)
        } else {
          refunds[i].units == held
        }
    }
}

// Only the member's covered lines are paid, and only their cover is given back. Cover is released
// only if it's covered in turn.
spec fn changes_only_default(before: Ledger, after: Ledger, member_id: Int) -> Bool {
  every id: Int { is_at_most_in_default(before, after, id, member_id) }
}

spec fn is_at_most_in_default(before: Ledger, after: Ledger, id: Int, member_id: Int) -> Bool {
  was = before.lines.get(id) else return not after.lines.has(id)
  now = after.lines.get(id) else return false
  is_cover = before.is_cover_for(id, member_id)

  now.has_terms_of(was)
    and now.paid >= was.paid
    and now.returned >= was.returned
    and now.released >= was.released
    and (now.paid == was.paid or (was.member_id == member_id and before.has_cover(id)))
    and (now.returned == was.returned or is_cover)
    and (now.released == was.released or (is_cover and before.has_cover(id)))
}

// Whether this line is under one of the member's, on any call, in any segment and at any depth.
spec fn Ledger.is_cover_for(self, id: Int, member_id: Int) -> Bool {
  @cover.is_under_any(id, @ids_by_member.get(member_id) else [])
}

spec fn Ledger.cover_for(self, member_id: Int) -> [Int] {
  @cover.lines_under(@ids_by_member.get(member_id) else [])
}

spec fn Ledger.is_cover_for_itself(self, member_id: Int) -> Bool {
  any id in (@ids_by_member.get(member_id) else []) { @is_cover_for(id, member_id) }
}

// Whether everyone who paid cover for the member has had it back.
spec fn Ledger.has_repaid(self, member_id: Int) -> Bool {
  every id: Int {
    if @is_cover_for(id, member_id) { @held_in(id) == 0 }
  }
}

// ## A payment

// Whether `after` is `before` once this line has been paid, as far as its member's credit goes.
// Nothing is paid while anyone is out of pocket for that member.
spec fn is_payment(before: Ledger, after: Ledger, id: Int) -> Bool {
  was = before.lines.get(id) else return false
  now = after.lines.get(id) else return false
  amount = min(before.credit_of(was.member_id), before.payable_on(id))

  (amount == 0 or before.has_repaid(was.member_id))
    and now.has_terms_of(was)
    and now.paid.units == was.paid.units + amount
    and (now.returned, now.released) == (was.returned, was.released)
    and (every member: Int { after.funds(member) == before.funds(member) })
    and every other: Int {
      other == id
        or (is_at_most_shrunk(before, after, other, id)
          and after.held_in(other) == before.held_in(other))
    }
}

// Whether the member's lines among these were paid in this order, and before any other.
spec fn pays_first(before: Ledger, after: Ledger, member_id: Int, ids: [Int]) -> Bool {
  every i in 0..ids.size { pays_no_further(before, after, member_id, ids, i) }
}

// If the member still has to pay `ids[i]`, its credit ran out there, and no other line was paid but
// those before it.
spec fn pays_no_further(before: Ledger, after: Ledger, member_id: Int, ids: [Int], i: Int) -> Bool {
  require 0 <= i < ids.size

  after.lines.get(ids[i])?.member_id != member_id
    or after.payable_on(ids[i]) == 0
    or (after.credit_of(member_id) == 0 and pays_only(before, after, ids[..i + 1]))
}

spec fn pays_only(before: Ledger, after: Ledger, ids: [Int]) -> Bool {
  every id: Int { ids.has(id) or after.paid_on(id) == before.paid_on(id) }
}

// If line `other` is under line `id`, its stake may have shrunk, by a return or a release.
// Otherwise it has to be just as it was.
spec fn is_at_most_shrunk(before: Ledger, after: Ledger, other: Int, id: Int) -> Bool {
  was = before.lines.get(other) else return not after.lines.has(other)
  now = after.lines.get(other) else return false
  if not before.cover.is_under(other, id) { return now == was }

  now.has_terms_of(was)
    and now.paid == was.paid
    and now.returned >= was.returned
    and now.released >= was.released
}

spec fn changes_only_cover(before: Ledger, after: Ledger, id: Int) -> Bool {
  every other: Int { is_at_most_shrunk(before, after, other, id) }
}

// Whether they differ only in what's been paid, returned and released.
spec fn Line.has_terms_of(self, other: Line) -> Bool {
  (@id, @call_id, @member_id, @segment_id, @due_on)
      == (other.id, other.call_id, other.member_id, other.segment_id, other.due_on)
    and (@amount, @covers_line_id) == (other.amount, other.covers_line_id)
    and (@is_defaulted, @is_disputed) == (other.is_defaulted, other.is_disputed)
}

spec fn Ledger.credit_of(self, member_id: Int) -> Int { (@credits.get(member_id) else 0).units }

spec fn Ledger.paid_on(self, id: Int) -> Int {
  if @lines.get(id) is some(line) { line.paid.units } else { 0 }
}

spec fn Ledger.held_in(self, id: Int) -> Int {
  if @lines.get(id) is some(line) { (line.paid - line.returned).units } else { 0 }
}

spec fn Ledger.owed_on(self, id: Int) -> Int {
  if @lines.get(id) is some(line) { (line.amount - line.paid - line.released).units } else { 0 }
}

spec fn Ledger.payable_on(self, id: Int) -> Int {
  if @lines.get(id) is some(line) and line.is_disputed { 0 } else { @owed_on(id) }
}

// ## Settling

// A repayment has a member's id, and a payment has a line's.
spec type Move = repayment(Int) | payment(Int)

spec fn is_move(before: Ledger, after: Ledger, move: Move) -> Bool {
  opaque

  match move {
    :repayment(member_id) => is_repayment(before, after, member_id)
    :payment(id) => is_payment(before, after, id)
  }
}

// A run of them, in which `moves[i]` leads from `ledgers[i]` to `ledgers[i + 1]`.
spec data Steps { ledgers: List<Ledger>, moves: List<Move> }

spec fn Steps.lead(self, first: Ledger, last: Ledger) -> Bool {
  opaque

  @ledgers.size == @moves.size + 1
    and identical(@ledgers[0], first)
    and identical(@ledgers[@moves.size], last)
    and every i in 0..@moves.size { is_move(@ledgers[i], @ledgers[i + 1], @moves[i]) }
}

spec fn follows_by_steps(before: Ledger, after: Ledger) -> Bool {
  any steps: Steps { steps.lead(before, after) }
}

// Whether the member has nothing to pay or repay, or nothing to do it with.
spec fn Ledger.is_settled(self, member_id: Int) -> Bool {
  @credit_of(member_id) == 0
    or (@has_repaid(member_id)
      and every id, line in @lines { line.member_id != member_id or @payable_on(id) == 0 })
}

spec fn Ledger.total_owed(self) -> Int {
  opaque

  claim result >= 0

  @lines.values().sum(line => (line.amount - line.paid - line.released).units)
}

// ## Cover stays equal to the default

// Whether what's owed on each covered line equals the stakes of the cover directly under it.
// Postgres checks the same at every commit.
spec fn Ledger.is_covered_exactly(self) -> Bool {
  every id: Int { @excess(id) == 0 }
}

spec fn Ledger.has_cover(self, id: Int) -> Bool { not @cover.directly_under(id).is_empty() }

// How much more cover a line has than is owed on it. It's zero for a line that has none.
spec fn Ledger.excess(self, id: Int) -> Int {
  opaque

  cover_ids = @cover.directly_under(id)
  if cover_ids.is_empty() { 0 } else { cover_ids.sum(cover_id => @stake(cover_id)) - @owed_on(id) }
}

// `Line.stake`, which for cover is how much of the line above it this one covers.
spec fn Ledger.stake(self, id: Int) -> Int { @owed_on(id) + @held_in(id) }

spec fn Ledger.stake_of(self, member_id: Int, ids: [Int]) -> Int {
  ids.sum(id => if @lines.get(id)?.member_id == member_id { @stake(id) } else { 0 })
}

// Whether this line's cover is `amount` too large, and there's no money left in it to give back.
spec fn Ledger.awaits_release(self, id: Int, amount: Int) -> Bool {
  (not @has_cover(id) or @excess(id) == amount) and every lower: Int {
    if @cover.is_under(lower, id) {
      @excess(lower) == 0 and (amount == 0 or @held_in(lower) == 0)
    }
  }
}

// Whether this line's cover is now exact, and every other's excess is as it was.
spec fn Ledger.is_exact_from(self, before: Ledger, id: Int) -> Bool {
  every other: Int {
    @excess(other) == if other == id { 0 } else { before.excess(other) }
  }
}

// Once a defaulter has paid a line, nobody is out of pocket for it, or still asked to cover it.
pub proof fn a_paid_line_has_no_cover_left(ledger: Ledger, id: Int, lower: Int) {
  require ledger.is_covered_exactly(), ledger.owed_on(id) == 0, ledger.cover.is_under(lower, id)
  claim ledger.held_in(lower) == 0 and ledger.owed_on(lower) == 0
  decreases max(lower - id, 0)

  if ledger.cover.above(lower) is some(above) {
    if above != id { a_paid_line_has_no_cover_left(ledger, id, above) }
    prove ledger.cover.directly_under(above).count_of(lower) == 1
    prove ledger.excess(above) == 0
    prove ledger.cover.directly_under(above).sum(cover_id => ledger.stake(cover_id)) == 0
  }
}

// ## True-ups and reversals

spec fn Ledger.is_advance(self, id: Int, member_id: Int, segment_id: Int) -> Bool {
  @lines.get(id) is some(line)
    and line.member_id == member_id
    and line.segment_id == segment_id
    and line.covers_line_id is none
}

// What the member has been called for in a segment, leaving out cover.
spec fn Ledger.advances(self, member_id: Int, segment_id: Int) -> Int {
  opaque

  @lines.values().sum(line => {
    if line.member_id == member_id
        and line.segment_id == segment_id
        and line.covers_line_id is none {
      (line.amount - line.released - line.returned).units
    } else {
      0
    }
  })
}

// Whether the member's advances in this segment have fallen by `amount`, and no others have.
spec fn has_fewer_advances(
  before: Ledger,
  after: Ledger,
  member_id: Int,
  segment_id: Int,
  amount: Int,
) -> Bool {
  every member: Int {
    every segment: Int {
      after.advances(member, segment)
        == before.advances(member, segment)
          - if member == member_id and segment == segment_id { amount } else { 0 }
    }
  }
}

// Whether taking `amount` off this line has lowered its member's advances by as much, or left them
// alone if it's cover, and changed no others.
spec fn takes_off_advances(before: Ledger, after: Ledger, line: Line, amount: Money) -> Bool {
  taken = if line.covers_line_id is none { amount.units } else { 0 }
  has_fewer_advances(before, after, line.member_id, line.segment_id, taken)
}

spec fn keeps_advances(before: Ledger, after: Ledger) -> Bool {
  every member: Int {
    every segment: Int {
      after.advances(member, segment) == before.advances(member, segment)
    }
  }
}

spec fn keeps_terms(before: Ledger, after: Ledger) -> Bool {
  every id: Int { keeps_terms_at(before, after, id) }
}

spec fn keeps_terms_at(before: Ledger, after: Ledger, id: Int) -> Bool {
  was = before.lines.get(id) else return not after.lines.has(id)
  now = after.lines.get(id) else return false
  now.has_terms_of(was)
}

// Whether every other line is as it was, and this one has kept its terms.
spec fn changes_only_line(before: Ledger, after: Ledger, id: Int) -> Bool {
  keeps_terms_at(before, after, id) and every other: Int {
    other == id or after.lines.get(other) == before.lines.get(other)
  }
}

spec fn Ledger.is_exact_under(self, id: Int) -> Bool {
  @excess(id) == 0 and every lower: Int {
    if @cover.is_under(lower, id) { @excess(lower) == 0 }
  }
}

// Whether all that's changed is the member's credit, and that less has been paid on its lines.
spec fn only_reopens(before: Ledger, after: Ledger, member_id: Int) -> Bool {
  (every member: Int {
    member == member_id or after.credit_of(member) == before.credit_of(member)
  }) and every id: Int { is_at_most_reopened(before, after, id, member_id) }
}

spec fn is_at_most_reopened(before: Ledger, after: Ledger, id: Int, member_id: Int) -> Bool {
  was = before.lines.get(id) else return not after.lines.has(id)
  now = after.lines.get(id) else return false

  now.has_terms_of(was)
    and (now.returned, now.released) == (was.returned, was.released)
    and (now.paid == was.paid or (now.paid < was.paid and was.member_id == member_id))
}

spec fn is_short_by_whats_reopened(before: Ledger, after: Ledger) -> Bool {
  every id: Int {
    after.excess(id)
      == before.excess(id)
        - if before.has_cover(id) { after.owed_on(id) - before.owed_on(id) } else { 0 }
  }
}

// ## Lemmas

proof fn no_steps(ledger: Ledger) {
  claim follows_by_steps(ledger, ledger)

  prove Steps { ledgers: [ledger], moves: [] }.lead(ledger, ledger)
}

proof fn one_step(before: Ledger, after: Ledger, move: Move) {
  require is_move(before, after, move)
  claim follows_by_steps(before, after)

  prove Steps { ledgers: [before, after], moves: [move] }.lead(before, after)
}

proof fn steps_join(first: Ledger, middle: Ledger, last: Ledger) {
  require follows_by_steps(first, middle), follows_by_steps(middle, last)
  claim follows_by_steps(first, last)

  prove every early: Steps {
    every late: Steps {
      if early.lead(first, middle) and late.lead(middle, last) { follows_by_steps(first, last) }
    }
  } by {
    if early.lead(first, middle) and late.lead(middle, last) {
      prove Steps {
        ledgers: early.ledgers + late.ledgers[1..],
        moves: early.moves + late.moves,
      }.lead(first, last)
    }
  }
}

proof fn a_payment_pays_one_line(before: Ledger, after: Ledger, id: Int, member_id: Int) {
  require is_payment(before, after, id), before.lines.get(id)?.member_id == member_id
  require identical(before.cover, after.cover), identical(before.ids_by_member, after.ids_by_member)
  claim before.credit_of(member_id) < before.payable_on(id) or after.payable_on(id) == 0
  claim before.credit_of(member_id) != 0 or after.paid_on(id) == before.paid_on(id)
  claim every other: Int {
    after.lines.get(other)?.member_id == before.lines.get(other)?.member_id
  }

  claim every other: Int {
    other == id or after.payable_on(other) <= before.payable_on(other)
  }

  claim every other: Int { other == id or after.paid_on(other) == before.paid_on(other) }
  claim if before.has_repaid(member_id) and not before.is_cover_for(id, member_id) {
    after.has_repaid(member_id)
  }
}

// A change to one line alters only its own excess, and that of the line that it covers.
proof fn one_line_changed(before: Ledger, after: Ledger, id: Int) {
  require identical(before.cover, after.cover)
  require every other: Int {
    other == id or after.lines.get(other) == before.lines.get(other)
  }

  claim every other: Int {
    after.excess(other)
      == before.excess(other)
        + (if before.cover.above(id) == other { after.stake(id) - before.stake(id) } else { 0 })
        + (if other == id and before.has_cover(id) {
          before.owed_on(id) - after.owed_on(id)
        } else {
          0
        })
  } by {
    stakes_differ_at(before, after, id, before.cover.directly_under(other))
  }
}

proof fn stakes_differ_at(before: Ledger, after: Ledger, id: Int, ids: [Int]) {
  require every other: Int {
    other == id or after.lines.get(other) == before.lines.get(other)
  }

  require ids.count_of(id) <= 1, every x in ids { Int.min_value() <= x <= Int.max_value() }
  claim ids.sum(x => after.stake(x))
    == ids.sum(x => before.stake(x))
      + if ids.count_of(id) == 1 { after.stake(id) - before.stake(id) } else { 0 }

  if ids.size > 0 { stakes_differ_at(before, after, id, ids[..ids.size - 1]) }
}

proof fn a_line_above_has_cover(ledger: Ledger, lower: Int, id: Int) {
  require ledger.cover.is_under(lower, id)
  claim ledger.has_cover(id)
  decreases max(lower - id, 0)

  if ledger.cover.above(lower) is some(above) {
    if above != id { a_line_above_has_cover(ledger, above, id) }
  }
}

proof fn repaid_in_proportion(
  before: Ledger,
  after: Ledger,
  member_id: Int,
  amount: Money,
  ids: [Int],
  refunds: [Money],
) {
  require is_permutation(ids, before.cover_for(member_id)), refunds.size == ids.size
  require is_divided_fairly(before, amount, ids, refunds)
  require every i in 0..ids.size {
    after.held_in(ids[i]) == before.held_in(ids[i]) - refunds[i].units
  }

  claim is_in_proportion(before, after, before.cover_for(member_id), amount.units)
  claim refunds.sum() == amount or every id in ids { after.held_in(id) == 0 }

  permutation_sum(ids, before.cover_for(member_id), x => before.held_in(x))
  permutation_sum(ids, before.cover_for(member_id), x => before.held_in(x) - after.held_in(x))
  prove ids.sum(x => before.held_in(x) - after.held_in(x)) == refunds.sum().units
}

// What a member has beyond its credit is in the lines that are listed under it.
proof fn lines_hold_funds(ledger: Ledger, member_id: Int) {
  claim ledger.funds(member_id)
    == ledger.credit_of(member_id) + ledger.ids_of(member_id).sum(id => ledger.held_in(id))

  ids = ledger.ids_of(member_id)
  own = ledger.lines.keys().filter(id => ledger.lines.get(id)?.member_id == member_id)
  prove has_no_repeats(ledger.ids_by_member)
  prove every id: Int { ids.count_of(id) == own.count_of(id) } by {
    prove ids.count_of(id) <= 1
    prove own.count_of(id) <= 1
    prove ids.has(id) == own.has(id)
  }

  prove is_permutation(ids, own)
  permutation_sum(ids, own, id => ledger.held_in(id))
  prove ledger.lines.values() == ledger.lines.keys().map(id => ledger.lines[id])
  prove ledger.funds(member_id) - ledger.credit_of(member_id) == own.sum(id => ledger.held_in(id))
}
