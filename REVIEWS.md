# Reviews

## 2027-01-09, at 148b6c1
**No bug was found.** All of this was tried on the built server, with due dates moved back in the database.

- The ticket's eight cases, and odd call ids, references, dates and paging. Strangers, other members and reused idempotency keys.
- 61 random histories of 110 steps, with 3 to 6 members, amounts from a cent to the limit, and cover up to three deep. They had named calls, disputes, credit notes, true-ups, payouts and reversals. After each step the money added up, cover equaled the debt, a refusal had changed nothing, and only a reversal had lowered a line's `paid`. Each member ended by paying exactly its own costs.
- 12 histories that name no call, played on the build before this ticket, and again with an upgrade halfway. Each step's reply, lines and credits were the same.
- Simultaneous payments and reversals. 300 retried payments on two copies, one of which was killed and restarted three times, each counted once.
- Lowering a line's `paid` by hand, which Postgres refused.
- 200 members on 200 segments, at the largest amounts. A payment took under 0.2 s whether or not it named a call, and a defaulter's took 4 s.

### For the owner to decide
NOTES.md or README.md allows each of these, but they could hurt someone. Unless it says otherwise, each starts from the ticket's Trunk and its two calls.

1. **A bounced wire can't always be reversed, so the books show money that never came.**
   - cy pays 700, and its credit of 100 is paid out. Reversing the 700 gets 409 `paid_out`, and cy still shows as owing nothing.
   - Two members own a segment 50:50. One defaults on 500, the other covers it, and the first then pays 500. The second later defaults on another call. Reversing the 500 gets 409 `nobody_to_cover`.
2. **A defaulter's named payment can go to two calls and clear neither.** This is the open question in NOTES.md. After case 6, in which al has paid its cover and bo hasn't, cy pays 400 naming call 2. al gets its 125 back, and cy owes 75 on call 1 and 125 on call 2. cy stays in default, and bo is still asked for 75. `/transfers` shows only `call_id` 2. Naming no call would have ended the default.
3. **A reversal can leave the bounced wire's call looking paid.** cy pays 400 naming call 2 and 200 naming call 1. After 11 days the 200 is reversed. Call 1 stays paid and cy owes 200 on call 2, so it isn't overdue, and a default gets 409 `nothing_overdue`. The ticket asks for this order.
4. **A member who pays for a line that it disputes can still owe on it.** cy disputes its line on call 2, and pays 400 naming that call. The dispute is rejected, and cy owes 200 on call 2, since 200 went to call 1. The ticket asks for this too.
5. **A long chain of defaults can't be declared.** With 20 members on 30 segments and 4 overdue calls, members defaulted in turn, each on the others' cover too. The ninth got a 500 for memory, and wasn't put in default.
6. **Tiny repayments all go to one owner.** After case 6, bo pays its 75 too, and cy pays a cent 100 times. al gets 1.00 and bo nothing, where their proportions are 0.625 and 0.375.
