// Putting the books right, when a member was called for too much or its payment didn't stand.
part of ledger

// ## Disputes

// Gives the member back what it has paid on this line, and lets it off the rest.
pub fn Ledger.withdraw(edit self, id: Int) {
  claim every member: Int { @funds(member) == (old self).funds(member) }
  claim @lines[id].owed() == 0 and @lines[id].held() == 0
  claim @lines[id].has_terms_of((old @lines)[id]) and @lines[id].paid == (old @lines)[id].paid
  claim every other: Int { other == id or @lines.get(other) == (old @lines).get(other) }

  @give_back(id, @lines[id].held())
  @release(id, @lines[id].owed())
}

// ## True-ups

// How a member was given its surplus.
pub data Relief { released: Money, returned: Money }

// Takes `surplus` off the member's advances in this segment, which all have to be in the ledger.
pub fn Ledger.true_up(edit self, member_id: Int, segment_id: Int, surplus: Money) -> Relief {
  require surplus > 0
  claim every member: Int { @funds(member) == (old self).funds(member) }
  claim if (old self).is_covered_exactly() { @is_covered_exactly() }

  // Those advances fall by exactly the surplus, and no others change.
  claim has_fewer_advances(old self, self, member_id, segment_id, surplus.units)

  // Nothing is returned while something is still owed on them.
  claim result.released >= 0
    and result.returned >= 0
    and result.released + result.returned == surplus
  claim result.returned == 0 or every id: Int {
    if @is_advance(id, member_id, segment_id) { @owed_on(id) == 0 }
  }

  ids = @ids_of(member_id).filter(id => @lines[id].is_advance_in(segment_id))
  prove every id: Int { ids.has(id) == @is_advance(id, member_id, segment_id) }
  var left = surplus
  for at, id in ids {
    invariant 0 <= left <= surplus
    invariant keeps_terms(old self, self)
    invariant if (old self).is_covered_exactly() { @is_covered_exactly() }
    invariant has_fewer_advances(old self, self, member_id, segment_id, (surplus - left).units)
    invariant left == 0 or every i in 0..at { @owed_on(ids[i]) == 0 }

    part = min(left, @lines[id].owed())
    @release_and_shrink_cover_by_stakes(id, part)
    left -= part
  }

  relief = Relief { released: surplus - left, returned: left }
  for id in reverse ids {
    invariant 0 <= left <= surplus
    invariant keeps_terms(old self, self)
    invariant if (old self).is_covered_exactly() { @is_covered_exactly() }
    invariant has_fewer_advances(old self, self, member_id, segment_id, (surplus - left).units)
    invariant relief.returned == 0 or every i in 0..ids.size { @owed_on(ids[i]) == 0 }

    prove @lines.get(id) is some(line)
      and line.member_id == member_id
      and line.segment_id == segment_id
      and line.covers_line_id is none
    spec before = self
    part = min(left, @lines[id].held())
    @give_back(id, part)
    prove changes_only_line(before, self, id)
    left -= part
  }

  if left > 0 { panic("a surplus is part of what was called") }
  prove every id: Int {
    @is_advance(id, member_id, segment_id) == (old self).is_advance(id, member_id, segment_id)
  } by {
    prove keeps_terms_at(old self, self, id)
  }

  relief
}

fn Line.is_advance_in(self, segment_id: Int) -> Bool {
  @segment_id == segment_id and @covers_line_id is none
}

// Releases part of what's owed on a line, and shrinks its cover by as much. Some of that may have
// been paid, so it's divided by the stakes, and what a line of cover doesn't owe is given back.
fn Ledger.release_and_shrink_cover_by_stakes(edit self, id: Int, amount: Money) {
  proved require amount >= 0, @lines.has(id)
  claim every member: Int { @funds(member) == (old self).funds(member) }
  spec line = (old @lines)[id]
  claim @lines[id].has_terms_of(line)
    and (@lines[id].paid, @lines[id].returned) == (line.paid, line.returned)
  claim @lines[id].released == line.released + amount
  claim every other: Int { other == id or is_at_most_shrunk(old self, self, other, id) }
  claim takes_off_advances(old self, self, line, amount)
  claim if (old self).is_exact_under(id) {
    every other: Int {
      @excess(other)
        == (old self).excess(other) - if @cover.above(id) == other { amount.units } else { 0 }
    }
  }

  claim terminates
  decreases Int.max_value() - id

  if amount == 0 { return }
  @release(id, amount)

  cover_ids = copy @cover.directly_under(id)
  stakes = cover_ids.map(cover_id => @lines[cover_id].stake())
  parts = money.pay_off(amount, stakes)
  spec was_exact = (old self).is_exact_under(id)
  spec once_released = self
  prove every cover_id in cover_ids {
    @cover.above(cover_id) == id and @cover.is_under(cover_id, id)
  }

  prove cover_ids.sum(cover_id => @stake(cover_id)) == stakes.sum().units
  for i, cover_id in cover_ids {
    invariant changes_only_cover(once_released, self, id)
    invariant keeps_advances(once_released, self)
    invariant if was_exact {
      every other: Int {
        @excess(other)
          == once_released.excess(other) - if other == id { parts[..i].sum().units } else { 0 }
      }
    }

    prove @cover.above(cover_id) == id
    prove every lower: Int {
      if @cover.is_under(lower, cover_id) { @cover.is_under(lower, id) }
    } by {
      cover_tree.cover_is_passed_up(@cover, lower, cover_id, id)
    }

    unpaid = min(parts[i], @lines[cover_id].owed())
    spec before = self
    @give_back(cover_id, parts[i] - unpaid)
    prove changes_only_cover(before, self, id)
    spec once_returned = self

    // allow(deep-input): each level is another of the segment's owners, who are at most 200
    @release_and_shrink_cover_by_stakes(cover_id, unpaid)
    prove changes_only_cover(once_returned, self, id)
  }
}

// ## Reversals

// Takes a payment back out of the member's credit, and then out of its lines, which all have to be
// in the ledger. Returns false if that's too little. Lines that had cover are then short of it.
pub fn Ledger.take_back(edit self, member_id: Int, amount: Money, named: Named) -> Bool {
  require amount > 0
  claim result == (amount.units <= (old self).funds(member_id))
  claim result or identical(self, old self)
  claim every member: Int {
    @funds(member)
      == (old self).funds(member) - if result and member == member_id { amount.units } else { 0 }
  }

  // Credit goes first, and nothing of another member's is touched.
  claim @credit_of(member_id) == 0 or identical(@lines, old @lines)
  claim only_reopens(old self, self, member_id)

  // A covered line is short of just what's newly owed on it.
  claim is_short_by_whats_reopened(old self, self)

  lines = @ids_of(member_id).map(id => @lines[id])
  proof lines_hold_funds(self, member_id)
  from_lines = amount - @credits[member_id]
  prove every line in lines { @lines.get(line.id)?.member_id == member_id }
  if from_lines > lines.sum(line => line.held()) { return false }

  if from_lines > 0 {
    parts = reopening.parts(lines, from_lines, named)
    for at, part in parts {
      invariant @credit_of(member_id) == (old self).credit_of(member_id) + parts[..at].sum().units
      invariant every member: Int { @funds(member) == (old self).funds(member) }
      invariant only_reopens(old self, self, member_id)
      invariant is_short_by_whats_reopened(old self, self)

      id = lines[at].id
      prove @lines.get(id)?.member_id == member_id by {
        prove is_at_most_reopened(old self, self, id, member_id)
      }

      prove part >= 0
      spec before = self
      @reopen(id, part)
      prove only_reopens(before, self, member_id)
    }
  }

  @pay_out(member_id, amount)
}

// How much of what's owed on this line nobody has been asked to cover.
pub fn Ledger.uncovered(self, id: Int) -> Money {
  claim result.units == if @has_cover(id) { -@excess(id) } else { @owed_on(id) }

  @lines[id].owed() - @cover.directly_under(id).sum(cover_id => @lines[cover_id].stake())
}

// Each member's stakes in the lines directly covering this one.
pub fn Ledger.present_cover(self, id: Int) -> Map<Int, Money> {
  claim every member: Int {
    (result.get(member) else 0).units == @stake_of(member, @cover.directly_under(id))
  }

  var present = Map<Int, Money>()
  cover_ids = @cover.directly_under(id)
  for at, cover_id in cover_ids {
    invariant every member: Int {
      (present.get(member) else 0).units == @stake_of(member, cover_ids[..at])
    }

    present.get_or_insert(@lines[cover_id].member_id, 0) += @lines[cover_id].stake()
  }

  present
}
