# Notes
README.md explains the words that are used here.

## Rules that must always hold
1. I'm charged only for segments in which I hold a share, even when I cover for someone else.
2. The members' portions add up to each invoice, to the cent, and mine is within a cent of my share of each line. However many credit notes a line has had, that holds of what's left of it.
3. In the end I pay what my segments really cost: a difference is carried forward once, in its own segment. Or a true-up gives me exactly my surplus, once. No later call takes that off again, and I never get back money that I didn't pay.
4. A default is spread in full among the segment's other owners, and the defaulter still owes it. A covered line's cover equals what's still owed on it, even after a true-up or a reversal.
5. A defaulter's money pays nothing else until everyone who paid cover for it has had that back, whichever call its payment names. Each line of cover gets its proportion of a payment to within a cent, and never more than was put in.
6. No cent that I pay is lost or counted twice, whichever call I name, and no invoice is charged twice. A difference that README.md says is ignored never makes a second invoice or transfer, even if both arrive at once. My credit, and what I've paid on lines and not had back, add up to my payments less my payouts, leaving out reversed ones.
7. No other member sees my account, or disputes a line in my name.
8. Reversing my transfer never takes another member's money, except by a call for cover.
9. Only a reversal lowers what I've paid on a line.
10. A reversal's fresh cover adds up to what's newly owed, and never takes me above my part of that line's cover.
11. A reversal takes what I paid by naming a call only after my other money, unless that would reopen a line that was ever in default.

## Other rules
### Amounts and dates
- A segment's shares are fixed when it's entered. There's one currency, and no interest on late payments.
- An odd cent goes to whoever lost most in rounding down. In a tie it goes to the member who was added first, or in a repayment or a true-up, to the cover that was called first.
- A due date can't be in the past. A line is overdue from the day after it's due, in UTC. Of two lines that are due on the same day, the one that was called first counts as earlier.

### Calls and invoices
- An overrun goes on the next call at once. A surplus is taken off its segment's later calls, and can last for several, since a call's line is never negative.
- A call is adjusted by what was called before, and not by what was paid. So an unpaid line stays owed on its own call, even if its budget turns out not to be needed. To take a mistaken call back, close its budget lines and true up their segments.
- A budget line that's closed before it's called is never called. An invoice is still accepted on a closed line, or on one that hasn't been called, and its cost goes on the next call.
- After each credit note, including an upheld dispute's, the owners are charged exactly what they would be if the line had been entered for what's left of it. That can raise an owner's charge by a cent. The invoice stays listed as it was entered, even once nothing is left of it.

### Payments and credit
- Credit pays a member's undisputed lines as soon as they exist, even before they're due. That includes money that comes back from a defaulter. When several members have credit at once, it's spent in the order that they were added.
- A member may name any call on which it has a line, even one that's paid, withdrawn or for nothing. Its undisputed lines there are paid in the order that they were called. Naming directs only that payment, as it's recorded. Credit that's left over, and money that comes back to the payer from a defaulter, even in the same request, go by due date.
- A payment is refused for an unknown member, an unknown call, `not_on_call` and `duplicate_reference`, in that order.

### Defaults and cover
- A member is in default from the administrator's declaration until nothing is owed on the lines that it named. Until then it isn't asked for new cover in any segment. It still owes cover that it was asked for earlier, and can be in default on that too.
- Cover for a default, and cover that's passed on after a dispute, are divided by the shares of the owners who are asked. A line that nobody can cover stays uncovered, even when an owner comes out of default. Declaring the default again spreads it, along with any lines that have since become overdue.
- A member whose cover was withdrawn stays excused from covering that line, even after a reversal. It's excused from no other line. So if another owner then defaults on the cover, the member is asked for some or all of that, and has to dispute it again.
- A defaulter's money, from a payment or any other credit, is divided in one go among all the cover that others have paid for it, on every call, in every segment and at any depth. So those who cover for cover are repaid by whichever of the two defaulters pays. It goes by what each line of cover has paid and not had back, and counts as paid on the defaulter's line that it covers. What's left pays the defaulter's lines like any payment, and reduces their unpaid cover by as much.
- The proportions are kept to a cent for each repayment, and not over all of them. A hundred repayments of a cent all go to the line of cover that has most in it, which comes right once the debt is paid.

### True-ups
- A true-up gives every owner what its negative `carried_forward` shows, so open budgets and disputed costs still hold money back. A shortfall waits for the next call.
- It first releases the surplus from what the owner owes on its advances in that segment, earliest due first, even if they're disputed or in default. The rest is returned to credit from what it has paid on them, latest due first. Credit is spent only when every owner is done.
- When a covered line is released, its cover shrinks by as much, in proportion to the stakes of the lines directly covering it. A line's stake is what's owed on it, plus what's been paid and hasn't come back. Each part is first released from what's owed, which shrinks that line's own cover likewise, and the rest is returned to credit.

### Reversals
- A transfer is reversed whole, and once. It stays in the list, where its member sees the reason. A reversed payout goes back to credit.
- A reversed payment comes out of credit, and then out of what the member has paid on its lines and not had back, in any segment, cover included, latest due first. If that's too little, the reply is 409 `paid_out`. Those lines are owed again on their first due dates, and their `paid` falls, as does `cover_paid`. They needn't be the lines that the payment paid.
- The money that rule 11 takes last is, on each call, as much as the member's other unreversed payments naming that call add up to, even if they really paid something else. Money that has come back, as after a true-up, no longer counts as paid on that call. If sparing the named money would reopen a line that was ever in default, the whole reversal goes by due date alone.
- If a line that's owed again was ever declared in default, its member is in default again. If it never had cover, it gets none until the default is declared again. Otherwise what's newly owed is called afresh as cover, in one call for all such lines, and earlier repayments stand. Only then is `due_on` looked at. If nobody can cover one of the lines, the reply is 409 `nobody_to_cover`, with or without `due_on`.
- To divide a line's fresh cover, the stakes that the asked owners have directly under that line are added to it, and the total is divided by their shares. The fresh cover goes by how far each owner's stakes fall short of that part. This needn't restore exactly who covered what.

### Disputes
- A member disputes a line at most once, and the administrator's decision is final. A call's line that has been declared in default can't be disputed.
- While a call's line is disputed, it isn't paid from credit, overdue or put in default. If the dispute is rejected, its first due date stands.
- When a call's line is withdrawn, what was paid on it goes back to credit. The next call asks again for whatever the segment still needs from that member, so a wrong budget line has to be closed too. Cover can't be withdrawn if no other owner can take it over.
- While an invoice's line is disputed, that member's portion is neither added to its calls nor taken off them, so a surplus in that segment is held against it. But that doesn't hold up a call that has already asked for the cost. Unless the member disputes the call's line too, it can be put in default for it, and then stays in default until it pays or there's a true-up, even if its dispute is upheld.
- A dispute about an invoice's line is upheld only with a `credit`, from 0 to all that's left. If that's missing or null, the reply is 400 with `field` "credit", and the dispute stays open. The credit is a credit note for all of the segment's owners, with the reference "Dispute" and the dispute's id. If the line already has a note of that name, only a `credit` of 0 is accepted.

### Records from earlier builds
- Rule 2 doesn't hold of a line that an earlier build credited, until its next credit note.
- Rule 6 doesn't undo the copies of an invoice, a credit note or a transfer that an earlier build accepted. They're all counted, and their reference is free only once every such invoice is credited in full, or every such transfer is reversed.
