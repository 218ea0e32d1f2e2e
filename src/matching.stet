// Matches what a member has been called for in one segment to what that segment has cost it.
import ./money { Money }

// A member's part in one budget line. `reserved` is its portion of the budget from when the line is
// called until it's closed, and otherwise zero.
pub data Work { reserved: Money = 0, cost: Money = 0 }

// An overrun counts at once, but a saving doesn't while more invoices may come.
fn Work.needs(self) -> Money { max(@reserved, @cost) }

// Everything since the segment was entered, so a difference can't be missed or carried twice.
pub data Position { member_id: Int, segment_id: Int, called: Money = 0, work: List<Work> = [] }

pub fn Position.cost(self) -> Money { @work.sum(work => work.cost) }

// It's negative if the member has been called for more than is needed.
pub fn Position.difference(self) -> Money { @work.sum(work => work.needs()) - @called }

// A surplus that this call can't use up is left for the next one.
pub fn Position.to_call(self) -> Money {
  claim result >= 0

  // The advances are enough for every cost, and for every open budget.
  claim @called + result >= @work.sum(work => work.cost)
  claim @called + result >= @work.sum(work => work.reserved)

  // Nobody is called for a cent more than is needed.
  claim result == 0 or @called + result == @work.sum(work => max(work.reserved, work.cost))

  max(@difference(), 0)
}
