# Notes

## Open questions
- **Should a very large defaulter's payment get more than 30 s?** It doesn't. A part payment is divided among all of the member's paid cover, so it takes about as long as paying in full. A default that has grown to some 300,000 lines of paid cover, over several declarations, is too slow to repay, even in parts. The alternative is a longer limit for that request, during which other writes of money would wait.

## Rules that must always hold
1. I'm charged only for segments in which I hold a share, even when I cover for someone else.
2. The members' portions add up to each invoice, to the cent, and mine is within a cent of my share of each line. However many credit notes a line has had, that holds of what's left of it.
3. In the end I pay what my segments really cost: a difference is carried forward once, and stays in its segment.
4. A default is spread in full among the segment's other owners, and the defaulter still owes it.
5. A defaulter's money pays nothing else until everyone who paid cover for it has had that back. Each line of cover gets its proportion of a payment to within a cent, and never more than was put in.
6. No cent that I pay is lost or counted twice, and no invoice is charged twice.
7. No other member sees my account, or disputes a line in my name.

## Other rules
- A segment's shares are fixed when it's entered. There's one currency, and no interest on late payments.
- Nothing limits a consortium's size, but a default that needs some 200,000 lines of cover is too slow to be declared. README.md has the sizes that work.
- An odd cent goes to whoever lost most in rounding down, and in a tie to the member who was added first, or in a repayment, to the cover that was called first.
- A call's line is never negative. A surplus that's larger than the new budget lasts for several calls.
- An unspent advance is carried forward once the administrator closes its budget line. An overrun goes on the next call at once.
- A segment's surplus is never paid out, even when the segment is retired. It's taken off that segment's later calls, so rule 3 needs there to be some. The only other way back is to withdraw a call's line.
- A call is taken back only by upholding each member's dispute of its own line. Closing the budget line leaves the call owed, and the credit that it took spent. Once such a line is in default it has to be covered, even if nobody needs the money.
- A call is adjusted by what was called before, and not by what was paid. An unpaid line stays owed on its own call, even if its budget turns out not to be needed.
- A budget line that's closed before it's called is never called. An invoice is still accepted on a closed line, or on one that hasn't been called, and its cost goes on the next call.
- A due date can't be in the past. A line is overdue from the day after it's due, in UTC.
- Credit pays a member's undisputed lines as soon as they exist, even before they're due. That includes money that comes back from a defaulter.
- When several members have credit at once, it's spent in the order that the members were added.
- A recorded payment can't be reversed, and only the part that's still credit can be paid out. So one that's put to the wrong member stays on that member's lines, and the bank's reference is used up.
- An invoice that's put to the wrong segment can be credited, but needs another reference to be entered again.
- A member is in default from the administrator's declaration until the lines that it named are paid. Until then it isn't asked for new cover in any segment, but it still owes cover that it was asked for earlier.
- Cover is divided by the remaining owners' shares. Declaring the default again spreads lines that have since become overdue, and any that nobody could cover before.
- A line that no other owner of its segment can cover stays uncovered. When an owner comes out of default, the administrator has to declare the other's default again.
- A member can be in default on cover. Those who cover for it are repaid by whichever of the two defaulters pays.
- A member's money, from a payment or any other credit, goes first to the cover that others have paid for it, on every call, in every segment and at any depth. If it isn't enough, it's divided in one go among those lines of cover, by what each has paid and not had back.
- What goes back to a line of cover counts as paid on the defaulter's line that it covers. Only what's left pays the member's lines, earliest due first, and reduces the cover that was asked for and never paid.
- The proportions are kept to a cent for each repayment, and not over all of them. A hundred repayments of a cent all go to the line of cover that has most in it, which comes right once the debt is paid.
- A member disputes a line at most once, and can't dispute a call's line that has been declared in default.
- A member needn't pay what it disputes until the dispute is rejected, and the administrator's decision is final. But disputing an invoice doesn't hold up a call that has already asked for that cost. Unless the member disputes the call's line too, it can be put in default for it.
- While an invoice's line is disputed, that member's portion is neither added to its calls nor taken off them, so a surplus in that segment is held against it. If the dispute is upheld, every owner of the segment is credited.
- A dispute about an invoice's line is upheld only with a `credit`, from 0 to all that's left. If that's missing or null, the reply is 400 with `field` "credit", and the dispute stays open.
- An upheld dispute's credit is a credit note with the reference "Dispute" and its id, which the segment's other owners see. If that line already has a note of that name, the dispute is upheld only with a `credit` of 0.
- While a call's line is disputed, it isn't paid from credit, overdue or put in default. If the dispute is rejected, its first due date stands.
- When a call's line is withdrawn, what was paid on it goes back to credit. The next call asks again for whatever the segment still needs from that member, so a wrong budget line has to be closed too.
- A dispute about cover can't be upheld if no other owner can take that cover over.
- A member whose cover was withdrawn is excused only from that line. If another owner then defaults on the cover, the member is asked for part of that, and has to dispute it again.
- After each credit note, including an upheld dispute's, the owners are charged exactly what they would be if the line had been entered for what's left of it. That can raise an owner's charge by a cent.
- A line that an earlier build credited may be further from the shares than rule 2 allows, and stays so until its next credit note.
- Suppliers' names and all references are compared without regard to case, to characters that don't show, to how wide a space between words is, or to the kind of dash or apostrophe. Any other difference, such as "Ltd" for "Ltd." or "A17" for "A-17", makes it another entry.
