# Notes

## Open questions
- **Does money that has come back to a member still count as paid on the call that it named?** It doesn't. If I paid 300 naming a call and 100 more on it, and a true-up returned 100, a reversal leaves the 300 that's still there, although the line's `paid` shows 400. The other reading would take 100 of it first, and so reopen a later line in place of an earlier one.

## Rules that must always hold
1. I'm charged only for segments in which I hold a share, even when I cover for someone else.
2. The members' portions add up to each invoice, to the cent, and mine is within a cent of my share of each line. However many credit notes a line has had, that holds of what's left of it.
3. In the end I pay what my segments really cost: a difference is carried forward once, in its own segment. Or a true-up gives me exactly my surplus, once. No later call takes that off again, and I never get back money that I didn't pay.
4. A default is spread in full among the segment's other owners, and the defaulter still owes it. A covered line's cover equals what's still owed on it, even after a true-up or a reversal.
5. A defaulter's money pays nothing else until everyone who paid cover for it has had that back, whichever call its payment names. Each line of cover gets its proportion of a payment to within a cent, and never more than was put in.
6. No cent that I pay is lost or counted twice, whichever call I name, and no invoice is charged twice. A difference that README.md says is ignored never makes a second invoice or transfer, even if both arrive at once. My credit, and what I've paid on lines and not had back, add up to my payments less my payouts, leaving out reversed ones.
7. No other member sees my account, or disputes a line in my name.
8. Reversing my transfer never takes another member's money, except by a call for cover.
9. Only a reversal lowers what I've paid on a line.
10. A reversal's fresh cover adds up to what's newly owed, and never takes me above my part of that line's cover.
11. A reversal takes what I paid by naming a call only after my other money, unless that would reopen a line that was ever in default.

## Other rules
- A segment's shares are fixed when it's entered. There's one currency, and no interest on late payments.
- Nothing limits a consortium's size, but a default that needs some 200,000 lines of cover is too slow to be declared, and one of some 300,000 is too slow to repay, even in parts. Every request has 30 s. README.md has the sizes that work.
- An odd cent goes to whoever lost most in rounding down, and in a tie to the member who was added first, or in a repayment or a true-up, to the cover that was called first.
- Of two lines that are due on the same day, the one that was called first counts as earlier.
- A call's line is never negative. A surplus that's larger than the new budget lasts for several calls.
- An unspent advance is carried forward once the administrator closes its budget line. An overrun goes on the next call at once.
- A surplus is taken off its segment's later calls, unless the administrator trues the segment up. That gives every owner what its negative `carried_forward` shows, so open budgets and disputed costs still hold money back. A shortfall waits for the next call.
- A true-up first releases the surplus from what the owner owes on its advances in that segment, earliest due first, even if they're disputed or in default. The rest is returned to credit from what it has paid on them, latest due first. Credit is spent only when every owner is done.
- When a covered line is released, its cover shrinks by as much. That's divided among the lines directly covering it, by what each owes plus what it has paid and not had back. Each part is first released from what's owed, which shrinks that line's own cover likewise, and the rest is returned to credit.
- A mistaken call is taken back by closing its budget lines and truing up their segments. Closing alone leaves the call owed.
- A call is adjusted by what was called before, and not by what was paid. Until a true-up, an unpaid line stays owed on its own call, even if its budget turns out not to be needed.
- A budget line that's closed before it's called is never called. An invoice is still accepted on a closed line, or on one that hasn't been called, and its cost goes on the next call.
- A due date can't be in the past. A line is overdue from the day after it's due, in UTC.
- Credit pays a member's undisputed lines as soon as they exist, even before they're due. That includes money that comes back from a defaulter.
- When several members have credit at once, it's spent in the order that the members were added.
- A payment that names a call pays the member's undisputed lines on that call before its other lines, in the order that they were called. Any line of the member's lets it name that call, even one that's paid, withdrawn or for nothing.
- Naming a call directs only that payment, as it's recorded. Credit that's left over, and money that comes back to the payer from a defaulter, even in the same request, go by due date.
- A payment is refused for an unknown member, an unknown call, `not_on_call` and `duplicate_reference`, in that order.
- A transfer is reversed whole, and once. It stays in the list, where its member sees the reason, and its reference can be used again. If an earlier build recorded that reference twice, it stays in use until both are reversed.
- A reversed payout goes back to credit. A reversed payment comes out of credit, and then out of what the member has paid on its lines and not had back, in any segment, cover included, latest due first. Those lines are owed again on their first due dates, and their `paid` falls, as does `cover_paid`. If all that's too little, the reply is 409 `paid_out`.
- On each call, a reversal leaves as much as the member's other unreversed payments naming that call add up to, even if they really paid something else. It takes that too only if the rest is too little, latest due first. If this order would reopen a line that was ever declared in default, the whole reversal goes by due date alone. Either way, it can reopen another line than its payment paid.
- If a line that's owed again was ever declared in default, its member is in default again. If it ever had cover, what's newly owed on it is called afresh as cover, in one call for all such lines, and earlier repayments stand. If it never had any, it stays uncovered until the default is declared again.
- An owner's present cover for a line is what it owes, plus what it has paid and not had back, on its lines directly covering that line. A reversal adds that of the owners who are asked to the fresh amount, and divides the total by their shares. The fresh amount goes by how far each one's present cover falls short of that part. This needn't restore exactly who covered what. Withdrawn cover is still passed on by the shares alone.
- A reversal is never made in parts. So a wire that repaid a default of more than some 160,000 lines of cover can be recorded, and then be too slow to reverse.
- A reversal's `due_on` is looked at only if there's cover to call. If nobody can cover one of the lines, the reply is 409 `nobody_to_cover`, with or without it.
- Once nothing is left of any of an invoice's lines, by credit notes or upheld disputes, its reference can be used again, and it stays listed as it is. If an earlier build accepted copies of it, the reference is free once they're all credited in full.
- A member is in default from the administrator's declaration until nothing is owed on the lines that it named. Until then it isn't asked for new cover in any segment, but it still owes cover that it was asked for earlier.
- Cover is divided by the remaining owners' shares. Declaring the default again spreads lines that have since become overdue, and any that nobody could cover before.
- A line that no other owner of its segment can cover stays uncovered. When an owner comes out of default, the administrator has to declare the other's default again.
- A member can be in default on cover. Those who cover for it are repaid by whichever of the two defaulters pays.
- A member's money, from a payment or any other credit, goes first to the cover that others have paid for it, on every call, in every segment and at any depth. If it isn't enough, it's divided in one go among those lines of cover, by what each has paid and not had back.
- What goes back to a line of cover counts as paid on the defaulter's line that it covers. Only what's left pays the member's lines, those on a named call and then the earliest due first, and reduces the cover that was asked for and never paid.
- The proportions are kept to a cent for each repayment, and not over all of them. A hundred repayments of a cent all go to the line of cover that has most in it, which comes right once the debt is paid.
- A member disputes a line at most once, and can't dispute a call's line that has been declared in default.
- A member needn't pay what it disputes until the dispute is rejected, and the administrator's decision is final. But disputing an invoice doesn't hold up a call that has already asked for that cost. Unless the member disputes the call's line too, it can be put in default for it.
- While an invoice's line is disputed, that member's portion is neither added to its calls nor taken off them, so a surplus in that segment is held against it. If the dispute is upheld, every owner of the segment is credited.
- A dispute about an invoice's line is upheld only with a `credit`, from 0 to all that's left. If that's missing or null, the reply is 400 with `field` "credit", and the dispute stays open.
- An upheld dispute's credit is a credit note with the reference "Dispute" and its id, which the segment's other owners see. If that line already has a note of that name, the dispute is upheld only with a `credit` of 0.
- While a call's line is disputed, it isn't paid from credit, overdue or put in default. If the dispute is rejected, its first due date stands.
- When a call's line is withdrawn, what was paid on it goes back to credit. The next call asks again for whatever the segment still needs from that member, so a wrong budget line has to be closed too.
- A dispute about cover can't be upheld if no other owner can take that cover over.
- A member whose cover was withdrawn stays excused from that line, even when a reversal calls fresh cover for it. It's excused from no other, so if another owner then defaults on the cover, the member is asked for part of that, and has to dispute it again.
- After each credit note, including an upheld dispute's, the owners are charged exactly what they would be if the line had been entered for what's left of it. That can raise an owner's charge by a cent.
- A line that an earlier build credited may be further from the shares than rule 2 allows, and stays so until its next credit note.
- Copies of an invoice, a credit note or a transfer that an earlier build accepted all stay, and are all counted.
