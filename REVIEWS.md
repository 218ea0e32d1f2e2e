# Reviews

## 2027-01-09, at 148b6c1
**No bug was found.** All of this was tried on the built server, with due dates moved back in the database.

- The ticket's eight cases, and odd call ids, references, dates and paging. Strangers, other members and reused idempotency keys.
- 61 random histories of 110 steps, with 3 to 6 members, amounts from a cent to the limit, and cover up to three deep. They had named calls, disputes, credit notes, true-ups, payouts and reversals. After each step the money added up, cover equaled the debt, a refusal had changed nothing, and only a reversal had lowered a line's `paid`. Each member ended by paying exactly its own costs.
- 12 histories that name no call, played on the build before this ticket, and again with an upgrade halfway. Each step's reply, lines and credits were the same.
- Simultaneous payments and reversals. 300 retried payments on two copies, one of which was killed and restarted three times, each counted once.
- Lowering a line's `paid` by hand, which Postgres refused.
- 200 members on 200 segments, at the largest amounts. A payment took under 0.2 s whether or not it named a call, and a defaulter's took 4 s.

### For the owner to decide
NOTES.md or README.md allows each of these, but they could hurt someone. Unless it says otherwise, each starts from the ticket's Trunk and its two calls.

1. **A bounced wire can't always be reversed, so the books show money that never came.**
   - cy pays 700, and its credit of 100 is paid out. Reversing the 700 gets 409 `paid_out`, and cy still shows as owing nothing.
   - Two members own a segment 50:50. One defaults on 500, the other covers it, and the first then pays 500. The second later defaults on another call. Reversing the 500 gets 409 `nobody_to_cover`.
2. **A defaulter's named payment can go to two calls and clear neither.** This is the open question in NOTES.md. After case 6, in which al has paid its cover and bo hasn't, cy pays 400 naming call 2. al gets its 125 back, and cy owes 75 on call 1 and 125 on call 2. cy stays in default, and bo is still asked for 75. `/transfers` shows only `call_id` 2. Naming no call would have ended the default.
3. **A reversal can leave the bounced wire's call looking paid.** cy pays 400 naming call 2 and 200 naming call 1. After 11 days the 200 is reversed. Call 1 stays paid and cy owes 200 on call 2, so it isn't overdue, and a default gets 409 `nothing_overdue`. The ticket asks for this order.
4. **A member who pays for a line that it disputes can still owe on it.** cy disputes its line on call 2, and pays 400 naming that call. The dispute is rejected, and cy owes 200 on call 2, since 200 went to call 1. The ticket asks for this too.
5. **A long chain of defaults can't be declared.** With 20 members on 30 segments and 4 overdue calls, members defaulted in turn, each on the others' cover too. The ninth got a 500 for memory, and wasn't put in default.
6. **Tiny repayments all go to one owner.** After case 6, bo pays its 75 too, and cy pays a cent 100 times. al gets 1.00 and bo nothing, where their proportions are 0.625 and 0.375.

## 2027-01-09, a second review, at 90e2ffc
**One bug was found.** This review looked where the one above didn't, again on the built server.

### Bug: another kind of dash or apostrophe gets an invoice charged twice
- **Input.** Trunk is owned 50:30:20, and a budget of 1,000 is called. Enter Deep Marine's invoice "A-17" for 1,000. Enter it again as "A－17", with the full-width hyphen U+FF0D that's usual in Japanese and Chinese documents.
- **Right answer.** 409 `duplicate_invoice`, as it is with an en dash. NOTES.md says that suppliers' names and all references are compared without regard to "the kind of dash or apostrophe", and rule 6 that no invoice is charged twice.
- **What it did.** It replied 201. al's `cost` was 1,000 instead of 500, and the next call asked for another 500, 300 and 200.
- **The same elsewhere.** cy's payment of 200 was accepted as "W-7" and again as "W－7", which left it 200 of credit that it never paid. A payout and a credit note were each accepted twice too, and so was one invoice from "O'Neil Marine" and from "OʼNeil Marine" (U+02BC).
- **Other characters.** The apostrophes U+FF07 and U+201B, and the dashes U+FE63, U+FE58, U+2E3A, U+2043, U+301C, U+058A and U+05BE, also made a second invoice.

### What else was tried, and held
- 60 random histories of 220 steps. Each began on one of three old builds (71ce94c, bccd761 and 97cc1a7) and was upgraded halfway, and 12 were also dumped and restored. Neither changed a statement, and no request got a 500. Each member saw the same statement as the administrator did, and ended by paying exactly its own costs.
- An upgrade that was killed while it built the index of references. The next start mended the index, and a repeated reference was refused.
- 300 payments by a defaulter and 150 reversals, retried while the database's connections were being cut. Each counted once.
- Each kind of write that moves money or settles a dispute, sent twice with one idempotency key. A replaced token on two copies, a server in another time zone, odd numbers, and repeated or misspelled fields.
- Members' own views of 120 calls and 12,000 invoice lines, with 20 members on 30 segments, and of 8 calls with 200 on 20. No read took over 0.2 s.
- Defaults with 100 members on 100 segments, while statements, disputes or payments kept arriving. All were accepted, though a payment every second slowed one from 2 s to 9 s.

### For the owner to decide
These are in addition to the six above, and NOTES.md allows each. Each starts from Trunk and one call, for 500, 300 and 200. "cy defaults" means that al and bo have paid, and are asked for cover of 125 and 75.

7. **Reversing a misbooked wire can move cover from one owner to another.** cy defaults, and only al pays its cover. A wire of 125 is booked to cy by mistake, which repays al, and is reversed. The fresh cover is divided by shares, so al keeps 46.87 as credit, and bo is asked for 121.87 of the 200 instead of 75.
8. **A member can be put in default for a cost that it's disputing.** Everyone pays, the work is invoiced at 1,500, and a second call asks cy for 100. cy disputes the invoice's line but not the call's, and its default is accepted. Disputing the call's line then gets 409 `line_defaulted`. Even when the dispute is upheld for the whole 500, cy stays in default until a true-up.
9. **An owner who's excused from cover can be asked for all of it.** cy defaults, and bo's dispute of its 75 is upheld. al then defaults on the cover, and bo is asked for the whole 200.
10. **An invoice that's put to the wrong segment can't be entered again under its own number.** Even after it's credited in full, "A-17" gets 409 `duplicate_invoice`, so the books have to show a number that the supplier never used.
11. **Full-width letters and digits make another entry.** "A17" and "Ａ１７" were both charged. They come from the same documents as the bug's hyphen, so mending the hyphen alone would leave most such copies accepted.
