# Notes

## Open questions
SPEC.md is a short brief. These are the answers that the program gives until the owner says otherwise.

- **When is an unspent advance carried forward?** Once the administrator closes its budget line. Calls go out before the last period's invoices are all in, so giving it back sooner would leave nothing to pay them with. An overrun goes on the next call at once.
- **Who "covered" a default: those who were asked, or those who paid?** Those who paid. They get the defaulter's money first, and only what's left reduces the cover that was asked for and never paid.
- **What if a segment has no other owner who can cover?** The line stays uncovered, since nobody else may be charged for that segment.
- **Can shares change hands?** No. A segment's shares are fixed when it's entered.
- **Is there interest on late payments, or more than one currency?** No.

## Rules that must always hold
1. I'm charged only for segments in which I hold a share, even when I cover for someone else.
2. The members' portions add up to each invoice, to the cent, and mine is within a cent of my share of each line.
3. In the end I pay what my segments really cost: a difference is carried forward once, and stays in its segment.
4. A default is spread in full among the segment's other owners, and the defaulter still owes it.
5. When a defaulter pays, the money goes back to those who covered it, in the proportions in which they did, and nobody gets back more than they put in.
6. No cent that I pay is lost or counted twice, and no invoice is charged twice.
7. No other member sees my account, or disputes a line in my name.
