// The four ways in which a line's amounts change. Each touches one line and at most its member's
// credit, and leaves it to the caller to keep the cover equal to what's owed.
part of ledger

// Moves money from a member's credit to one of its lines.
fn Ledger.charge(edit self, id: Int, amount: Money) {
  require amount >= 0
  claim every member: Int { @funds(member) == (old self).funds(member) }
  claim every other: Int {
    @excess(other)
      == (old self).excess(other) + if other == id and @has_cover(id) { amount.units } else { 0 }
  }

  claim @total_owed() == (old self).total_owed() - amount.units

  @credits[@lines[id].member_id] -= amount
  @lines[id].paid += amount
  proof one_line_changed(old self, self, id)
}

// Returns money that was paid on a line to its member's credit. It isn't owed again.
fn Ledger.give_back(edit self, id: Int, amount: Money) {
  claim every member: Int { @funds(member) == (old self).funds(member) }
  claim every other: Int {
    @excess(other)
      == (old self).excess(other) - if @cover.above(id) == other { amount.units } else { 0 }
  }

  claim @total_owed() == (old self).total_owed()
  claim takes_off_advances(old self, self, (old @lines)[id], amount)
  claim changes_only_line(old self, self, id)
  spec was = (old @lines)[id]
  claim (@lines[id].paid, @lines[id].returned, @lines[id].released)
    == (was.paid, was.returned + amount, was.released)

  @lines[id].returned += amount
  @credits[@lines[id].member_id] += amount
  proof one_line_changed(old self, self, id)
}

// Lets the member off part of what it owes on a line.
fn Ledger.release(edit self, id: Int, amount: Money) {
  claim every member: Int { @funds(member) == (old self).funds(member) }
  claim every other: Int {
    @excess(other)
      == (old self).excess(other)
        - (if @cover.above(id) == other { amount.units } else { 0 })
        + (if other == id and @has_cover(id) { amount.units } else { 0 })
  }

  claim @total_owed() == (old self).total_owed() - amount.units
  claim takes_off_advances(old self, self, (old @lines)[id], amount)
  claim changes_only_line(old self, self, id)
  spec was = (old @lines)[id]
  claim (@lines[id].paid, @lines[id].returned, @lines[id].released)
    == (was.paid, was.returned, was.released + amount)

  @lines[id].released += amount
  proof one_line_changed(old self, self, id)
}

// Moves money from a line back to its member's credit, so that it's owed again.
fn Ledger.reopen(edit self, id: Int, amount: Money) {
  claim every member: Int { @funds(member) == (old self).funds(member) }
  claim every other: Int {
    @excess(other)
      == (old self).excess(other) - if other == id and @has_cover(id) { amount.units } else { 0 }
  }

  claim changes_only_line(old self, self, id)
  spec was = (old @lines)[id]
  claim (@lines[id].paid, @lines[id].returned, @lines[id].released)
    == (was.paid - amount, was.returned, was.released)
  claim every member: Int {
    @credit_of(member)
      == (old self).credit_of(member) + if member == was.member_id { amount.units } else { 0 }
  }

  @lines[id].paid -= amount
  @credits[@lines[id].member_id] += amount
  proof one_line_changed(old self, self, id)
}
