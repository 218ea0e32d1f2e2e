// Putting the books right, when a member was called for too much or its payment didn't stand.
part of ledger

// ## True-ups

// How a member was given its surplus.
pub data Relief { released: Money, returned: Money }

// Takes `surplus` off the member's advances in this segment, which all have to be in the ledger.
pub fn Ledger.true_up(edit self, member_id: Int, segment_id: Int, surplus: Money) -> Relief {
  require surplus > 0

  ids = @ids_of(member_id).filter(id => @lines[id].is_advance_in(segment_id))
  var left = surplus
  for id in ids {
    part = min(left, @lines[id].owed())
    @let_off(id, part)
    left -= part
  }

  relief = Relief { released: surplus - left, returned: left }
  for id in reverse ids {
    part = min(left, @lines[id].held())
    @give_back(id, part)
    left -= part
  }

  if left > 0 { panic("a surplus is part of what was called") }
  relief
}

fn Line.is_advance_in(self, segment_id: Int) -> Bool {
  @segment_id == segment_id and @covers_line_id is none
}

// Releases part of what's owed on a line, and shrinks its cover by as much.
fn Ledger.let_off(edit self, id: Int, amount: Money) {
  claim terminates
  decreases Int.max_value() - id

  if amount == 0 { return }
  @release(id, amount)

  cover_ids = copy @cover.directly_under(id)
  parts = money.pay_off(amount, cover_ids.map(cover_id => @lines[cover_id].outstanding()))
  for i, cover_id in cover_ids {
    unpaid = min(parts[i], @lines[cover_id].owed())
    @give_back(cover_id, parts[i] - unpaid)

    // allow(deep-input): each level is another of the segment's owners, who are at most 200
    @let_off(cover_id, unpaid)
  }
}

// ## Reversals

// Takes a payment back out of the member's credit, and then out of its lines, which all have to be
// in the ledger. Returns false if that's too little. Lines that had cover are then short of it.
pub fn Ledger.take_back(edit self, member_id: Int, amount: Money) -> Bool {
  require amount > 0

  ids = copy @ids_of(member_id)
  if amount > @credits[member_id] + ids.sum(id => @lines[id].held()) { return false }

  for id in reverse ids {
    if @credits[member_id] >= amount { break }
    @reopen(id, min(amount - @credits[member_id], @lines[id].held()))
  }

  @pay_out(member_id, amount)
}

// Moves money from a line back to its member's credit, so that it's owed again.
fn Ledger.reopen(edit self, id: Int, amount: Money) {
  @lines[id].paid -= amount
  @credits[@lines[id].member_id] += amount
}

// How much of what's owed on this line nobody has been asked to cover.
pub fn Ledger.uncovered(self, id: Int) -> Money {
  @lines[id].owed() - @cover.directly_under(id).sum(cover_id => @lines[cover_id].outstanding())
}
