// Where the members' money is. Each cent is either a member's credit, or paid on one of its lines.
import sql { Row }
import time { Date }
import ./money { Money }

// A line of a call.
pub data Line {
  id: Int,
  member_id: Int,
  segment_id: Int,
  due_on: Date,
  amount: Money,
  paid: Money = 0,
} where 0 <= paid <= amount

pub Line is Row

pub fn Line.owed(self) -> Money { @amount - @paid }

// It needs only the lines that can still change.
pub type Ledger {
  pub readonly credits: Map<Int, Money>,
  pub readonly lines: Map<Int, Line>,
  line_ids_by_member: Map<Int, List<Int>>,  // in the order that they're paid
}

pub fn Ledger.new(take credits: Map<Int, Money>, lines: [Line]) -> Ledger {
  var line_ids_by_member = Map<Int, List<Int>>()
  for line in lines.sorted_by(line => (line.due_on, line.id)) {
    line_ids_by_member.get_or_insert(line.member_id, []).push(line.id)
  }

  Ledger { credits, lines: Map.of(lines, line => (line.id, line)), line_ids_by_member }
}

// All the cents that a member has in the consortium.
spec fn Ledger.funds(self, member_id: Int) -> Int {
  (@credits.get(member_id) else 0).units
    + @lines.values().sum(line => if line.member_id == member_id { line.paid.units } else { 0 })
}

pub fn Ledger.receive(edit self, member_id: Int, amount: Money) {
  require amount > 0
  claim every member: Int {
    @funds(member) == (old self).funds(member) + if member == member_id { amount.units } else { 0 }
  }

  @credits[member_id] += amount
}

// Returns false if the member hasn't that much credit.
pub fn Ledger.pay_out(edit self, member_id: Int, amount: Money) -> Bool {
  require amount > 0
  claim result == (amount <= (old @credits)[member_id])
  claim every member: Int {
    @funds(member)
      == (old self).funds(member) - if result and member == member_id { amount.units } else { 0 }
  }

  if amount > @credits[member_id] { return false }
  @credits[member_id] -= amount
  true
}

// Uses each member's credit to pay its lines, beginning with the one that's due first.
pub fn Ledger.settle(edit self) {
  claim every member: Int { @funds(member) == (old self).funds(member) }

  for line_ids in @line_ids_by_member.values() {
    for id in line_ids { @pay(id) }
  }
}

fn Ledger.pay(edit self, id: Int) {
  claim every member: Int { @funds(member) == (old self).funds(member) }

  line = @lines[id]
  amount = min(@credits[line.member_id], line.owed())
  @credits[line.member_id] -= amount
  @lines[id].paid += amount
}
