// Matches what a member has been called for in one segment to what that segment has cost it.
import ./money { Money }

// A member's part in one budget line. `reserved` is its portion of the budget from when the line is
// called until it's closed, and otherwise zero. `disputed` is the part of `cost` that it disputes.
pub data Work { reserved: Money = 0, cost: Money = 0, disputed: Money = 0 } where disputed >= 0

// Everything since the segment was entered, so a difference can't be missed or carried twice.
pub data Position { member_id: Int, segment_id: Int, called: Money = 0, work: List<Work> = [] }

pub fn Position.cost(self) -> Money { @work.sum(work => work.cost) }

pub fn Position.disputed(self) -> Money { @work.sum(work => work.disputed) }

// What's still to be called, which is negative for a surplus. An overrun counts at once, but a
// saving doesn't while more invoices may come.
//
// Open disputes make that a range, and this is the amount in it that's nearest to the `new_budget`
// being called. So a disputed cost adds nothing to a call, and takes nothing off one either.
pub fn Position.difference(self, new_budget: Money = 0) -> Money {
  if_upheld = @work.sum(work => max(work.reserved, work.cost - work.disputed)) - @called
  if_rejected = @work.sum(work => max(work.reserved, work.cost)) - @called
  max(if_upheld, min(new_budget, if_rejected))
}

// What a true-up gives back.
pub fn Position.surplus(self) -> Money {
  // It's all that was called beyond every open budget and every cost, even one that's disputed.
  claim result == max(@called - @work.sum(work => max(work.reserved, work.cost)), 0)

  max(-@difference(), 0)
}

// A surplus that this call can't use up is left for the next one.
pub fn Position.to_call(self, new_budget: Money) -> Money {
  claim result >= 0

  // The advances are enough for every undisputed cost, and for every open budget.
  claim @called + result >= @work.sum(work => work.cost - work.disputed)
  claim @called + result >= @work.sum(work => work.reserved)

  // Nobody is called for a cent more than could be needed.
  spec needed = @work.sum(work => max(work.reserved, work.cost))
  claim result == 0 or @called + result <= needed
  claim if result > 0 and @work.all(work => work.disputed == 0) { @called + result == needed }

  // Nothing is added to the budget for a disputed cost.
  claim if result > max(new_budget, 0) {
    @called + result == @work.sum(work => max(work.reserved, work.cost - work.disputed))
  }

  // Nor is anything taken off it for one: the only surplus that lowers a call is one that would be
  // left if every dispute were rejected.
  claim result >= new_budget or @called + result >= needed

  // A dispute never lets a member off an overrun that it doesn't dispute.
  claim @called + result >= @work.sum(work => max(work.reserved, work.cost - work.disputed))

  max(@difference(new_budget), 0)
}

// Once a call has been made, another with no new budget asks for nothing.
pub proof fn a_difference_is_called_once(before: Position, after: Position, new_budget: Money) {
  require after.work == before.work
  claim if before.to_call(new_budget) returns first and after.called == before.called + first {
    if after.to_call(0) returns second { second == 0 }
  }
}

// When every line is closed and no dispute is open, a member has been called for its costs, apart
// from the difference that its statement shows.
pub proof fn only_costs_are_left(position: Position) {
  require position.work.all(work => work.reserved == 0 and work.disputed == 0 and work.cost >= 0)
  claim if position.difference() returns difference {
    position.called + difference == position.work.sum(work => work.cost)
  }
}

// Once a surplus has been given back, there's none to give again, and no call has it taken off.
pub proof fn a_surplus_is_given_once(
  before: Position,
  after: Position,
  next: Position,
  budget: Money,
) {
  require after.work == before.work, budget >= 0
  require next.called == after.called, next.work == after.work + [Work { reserved: budget }]
  claim if before.surplus() returns given and given > 0 and after.called == before.called - given {
    (if after.difference() returns difference { difference == 0 })
      and (if next.to_call(budget) returns asked { asked == budget })
  }
}
