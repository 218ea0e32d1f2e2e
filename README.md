# Cable Consortium Cash Calls

An HTTP service on Postgres that keeps the books of one undersea cable's consortium. The administrator enters budget lines, invoices and payments. The service divides each cost among the owners of its segment, matches it to their advances, adjusts the next cash call, spreads a default among the other owners, and repays them when the defaulter pays. It can also give a segment's surplus back at once, and reverse a transfer. Members see their own accounts and dispute lines. NOTES.md has the rules, and the choices made where the brief is silent.

## Running it
Build it with `stet build`, and give it a database on Postgres 14 or later. It creates its own tables, and any number of copies can share them.

    export ADMIN_TOKEN=$(openssl rand -hex 16)
    DATABASE_URL=postgres://app:secret@localhost/cable tmp/main

To try it on a development database, run `kit/bin/with-database tmp/main` instead. It listens on 127.0.0.1:8080 unless HOST or PORT is set, and HOSTS lists any other names that it answers to.

Stop every older copy before you start a build that has the migration `make_keys_narrow`. They compare references differently, so an entry that one of them made afterward could be accepted again. They won't start once it has run.

## An example
Two members own a segment 60:40. They're called for 1,000, the work costs 900, and the next call is 100 less.

    post() { curl -s 127.0.0.1:8080$1 -H "Authorization: Bearer $ADMIN_TOKEN" --json "$2"; echo; }
    post /members '{"name": "Atlantic"}'
    post /members '{"name": "Boreal"}'
    post /segments '{"name": "Trunk", "kind": "cable", "shares": [{"member_id": 1, "percent": 60}, {"member_id": 2, "percent": 40}]}'
    post /budget-lines '{"segment_id": 1, "description": "Ship, Q1", "amount": 1000, "needed_on": "2030-01-01"}'
    post /calls '{"through": "2030-03-31", "due_on": "2029-12-15"}'
    post /payments '{"member_id": 1, "amount": 600, "reference": "WIRE-1"}'
    post /invoices '{"supplier": "Deep Marine", "reference": "A-17", "issued_on": "2030-02-01", "total": 900, "lines": [{"budget_line_id": 1, "description": "Standby", "amount": 900}]}'
    post /budget-lines/1/close ''
    post /budget-lines '{"segment_id": 1, "description": "Ship, Q2", "amount": 1000, "needed_on": "2030-04-01"}'
    post /calls '{"through": "2030-06-30", "due_on": "2030-03-15"}'    # asks for 540.00 and 360.00
    curl -s 127.0.0.1:8080/members/1/statement -H "Authorization: Bearer $ADMIN_TOKEN"    # 60.00 is unspent

## The API
Every request needs a bearer token, apart from `GET /healthz`. An amount is a JSON number with at most two decimal places, up to 100,000,000,000. A refusal has an `error`, and usually a `code` or the `field` at fault. A write that's repeated with the same `Idempotency-Key` header within a day is done once, so send one, and retry after a 503. The repeat gets the first reply, or 409 `already_done` if that was over 1 MiB.

| The administrator sends POST | With | To |
|-|-|-|
| `/members` | `name` | Add a member |
| `/members/:id/token` | | Get the member a token, which ends its last one |
| `/segments` | `name`, `kind`, `shares` | Add a `cable` or a `landing_station`. Its 1 to 200 shares each have a `member_id` and a `percent`, to six places, and add up to 100 |
| `/budget-lines` | `segment_id`, `description`, `amount`, `needed_on` | Budget for some work. For work that nobody foresaw, the amount is 0 |
| `/budget-lines/:id/close` | | Say that no more invoices are expected, so that its saving is carried forward |
| `/calls` | `through`, `due_on` | Call the open budget lines that are needed by `through` and haven't been called, adjusted by the differences so far |
| `/invoices` | `supplier`, `reference`, `issued_on`, `total`, `lines` | Enter an invoice. Its 1 to 200 lines each have a `budget_line_id`, a `description` and an `amount` |
| `/invoice-lines/:id/credit-notes` | `reference`, `amount` | Take back part or all of a line, and divide what's left of it afresh |
| `/payments` | `member_id`, `amount`, `reference`, and optionally `call_id` | Record money received. It repays any cover that others have paid for the member. Then it pays the member's undisputed lines, first those on the call that it names, and then the earliest due. The rest is credit. An unknown call is 404, and one that has no line for the member is 409 `not_on_call` |
| `/payouts` | `member_id`, `amount`, `reference` | Record that credit was sent back to the member |
| `/transfers/:id/reverse` | `reason`, and `due_on` if there's cover to call | Undo a payment or a payout, and free its reference. A payment comes out of credit and then out of the member's latest lines, which are owed again. What it paid by naming a call goes last, unless that would reopen a line that was ever in default. Lines that ever had cover get it afresh, from the owners who are short of their part of it, and the reply has that `call_id`. It can get 409 `already_reversed`, `paid_out` or `nobody_to_cover` |
| `/true-ups` | `segment_id` | Give each owner its surplus in that segment now. The reply's `members` say how much of each one's was `released` from what it owes, and how much was `returned` to its credit. If nobody has any, it's 409 `no_surplus` |
| `/defaults` | `member_id`, `due_on` | Put the member's overdue lines in default, and call each segment's other owners for cover |
| `/disputes/:id/reject` | `response` | Let the line stand |
| `/disputes/:id/uphold` | `response`, and `credit` for an invoice's line or `due_on` for cover | Take `credit` back from an invoice's line, which is 0 if the line has already been put right. Or withdraw a call's line. Withdrawn cover is called from the remaining owners, for `due_on` |

A member sends POST `/invoice-lines/:id/disputes` or `/call-lines/:id/disputes`, with a `reason`.

| Anyone signed in sends GET | The administrator sees everything, and a member sees |
|-|-|
| `/members`, `/members/:id/statement`, `/transfers`, `/disputes?status=` | Its own |
| `/calls`, `/calls/:id` | Its own lines, and for cover, who the defaulter is |
| `/true-ups` | Those that name it, with only its own entry |
| `/segments`, `/segments/:id`, `/budget-lines?segment_id=` | Those of the segments in which it holds a share |
| `/invoices`, `/invoices/:id` | The lines for those segments, with every owner's portion |

An invoice gets 409 `duplicate_invoice` while anything is left of another with the same supplier and reference. So to move one to another segment, credit it in full and enter it again. A payment or a payout gets 409 `duplicate_reference` if an unreversed one has its reference, and so does a credit note if another on that line has. These differences in a supplier's name or a reference are ignored, in earlier records too:
- Case, characters that don't show, how wide a space between words is, and whether an accent was typed as part of its letter.
- Full-width letters, digits and punctuation (U+FF01 to U+FF60), so "Ａ－１７" is "A-17".
- The kind of dash. Everything that has Unicode's Dash property is a hyphen, and so is U+2043.
- The kind of apostrophe, among U+0027, U+0060, U+00B4, U+02BC, U+2018, U+2019 and U+201B.

**Any other difference makes another entry, which is charged or counted again.** That includes "Ltd" for "Ltd.", "A17" for "A-17", "e" for "é", "²" for "2", half-width katakana, "￥" for "¥", and characters that only look alike, such as a Cyrillic "А" for "A" or the Japanese long vowel mark "ー" for a hyphen.

An invoice shows each portion's `amount` as it was first entered. Its `credited` is that less what the owner is now charged, and can be -0.01.

A payment that named a call has its `call_id`. A transfer that's been reversed has `reversed_on` and `reason`.

A list has up to 100 `items`. Pass its `next` as `?after=` for more.

A statement has the member's `credit`, its `unpaid_lines`, and totals of what's `unspent`, `owed` and `overdue`. For each segment it has:

| Field | Meaning |
|-|-|
| `called`, `advanced` | The advances that the member was asked for, and those that it has paid |
| `cost`, `disputed_cost` | Its portions of the invoices, less credit notes, and how much of that it disputes |
| `unspent` | What it has advanced beyond that cost |
| `carried_forward` | The difference that later calls will add, or take off if it's negative. That's the surplus that a true-up gives |
| `owed`, `overdue` | What's unpaid on its lines, including cover, and how much of that is late |
| `cover_paid`, `cover_repaid` | What it has paid for defaulters, less what was reversed, and how much of that has come back |

## What's proved, checked and tested
**Proved,** of the arithmetic and the ledger, for any amounts. The ledger is the members' credit and the lines of their calls, which a request loads, changes and saves. No proof sees the database or a route. So loading the right rows, handing them to the proved code, saving them and showing them are only tested. The proofs allow a request to stop with an error, as on an overflow, and it then saves nothing.

| Rule in NOTES.md | What's proved | Where the proof stops |
|-|-|-|
| 1, 2: shares | When an amount is divided by shares, the portions add up to it exactly, go only to those shares' holders, and are each less than a cent from the exact share. | Finding the segment's shares and what's left of a line, and who gets an odd cent, are only tested. |
| 3: calls | After a call, a member has been asked for enough to meet its undisputed costs and open budgets in that segment. A call never takes that total above what all its costs and open budgets need. A disputed cost never raises a call above its new budget, and a surplus is taken off only if it would be left were every dispute rejected. If nothing has changed, a second call asks for nothing. | Adding up the earlier calls, costs and budgets is only tested. |
| 3, 4: true-ups | A surplus is what was called beyond every open budget and every cost, disputed or not. A true-up takes exactly that off the member's advances in that segment, and no later call takes it off again. If cover equaled what's owed on the line that it covers, it still does. | A true-up releases what's owed before it returns any money, but that's only tested. So are the reply's `released` and `returned`, which advance goes first, and whose cover shrinks by how much. That no line gives back more than was paid on it is checked as the program runs. |
| 4: defaults | Declaring a default marks all of that member's overdue lines and no others, and forgives nothing. The lines to spread are exactly the member's lines in default that have no cover. Each is divided in full among the owners who aren't excused, if there are any, by their shares to within a cent. | That each of those lines is then spread, and that the right owners are excused, is tested, and partly checked by Postgres. |
| 5: repaying cover | A member's credit goes first to those who paid cover for it, on any of its lines, including cover for that cover. Each line of cover gets its proportion to within a cent, and never more than was put in. That counts as paid on the member's line that it covers. | The cent is for each repayment and each line of cover, so rounding can add up. Who gets an odd cent is only tested. That no member covers for itself is checked at each repayment. |
| 5: spending credit | Only once that cover is repaid does credit pay the member's lines, which also lets off their unpaid cover. Spending credit does nothing else. It always ends, and leaves nobody with both credit and cover to repay or an undisputed line to pay. | That lines are paid by due date, and how unpaid cover is let off among its owners, are only tested. |
| 5, 6: naming a call | The rules for repaying cover, spending credit and members' money hold whichever call a payment names. Given a list of lines to pay first, a member's credit repays any cover, and then pays the member's own undisputed lines on that list, in order, before any other. | That a payment is given the lines of the call that it names, in the order that they were called, is only tested. So is that no other money is given them. |
| 4, 5: cover and debt | If cover equals what's owed on the line that it covers, it still does after credit is spent. So once that line is paid, nobody is out of pocket for it or still asked to cover it. | Postgres checks that it's equal to begin with. Passing on withdrawn cover is only tested. |
| 6: members' money | A member's money is its credit, plus what it has paid on lines and not had back. That changes only by its own payments, payouts and reversals. A payout is refused as `over_credit` exactly when it's more than the member's credit. | Recording a transfer or an invoice once is left to Postgres. Telling when two references are the same is only tested, on every character of Unicode that shows, and so is bringing earlier records up to date. |
| 6, 8: reversals | Taking a payment back lowers that member's money by exactly its amount, from credit first, and touches nobody else's credit or lines. It's refused as `paid_out` exactly when the member's money is too little. A line that has cover then lacks cover for just what's newly owed on it. | The reversal goes on to call that cover, which other owners' credit may pay at once, or is refused if nobody can cover it. That's only tested, though Postgres checks the cover's total. Reversing a transfer only once is only tested too. |
| 10: fresh cover | Fresh cover for a line adds up to the amount that's needed, if any owner isn't excused. It's asked only of those owners, and leaves each one who's asked less than a cent above its share of the cover that they have between them. An owner's present cover is exactly what it owes, and has paid and not had back, directly under that line. | That it's in proportion to the owners' shortfalls, and who gets an odd cent, are only tested. So is giving it the right amount, present cover and excused owners. |
| 11: named money | Given a member's lines in order and what it paid by naming each call, the parts that a reversal chooses add up to the amount. They leave each call its named money, as far as the call has that much, or else they take all of the member's other money in those lines. The exception is where that order would reopen a line that has been in default. Such a line is reopened only once every later line has given all that it holds. | Adding up the named payments, putting the lines in order, and taking each part from its own line are only tested. So is that the latest due goes first otherwise. |

**Checked by Postgres at every commit:**
- A portion or a call's line belongs to an owner of its segment, and a share is never updated.
- Portions add up to their line, and lines to their invoice. Each portion is entered less than a cent from its share. When a line is credited, what's left of its portions adds up to what's left of it, and each is less than a cent from its share of that.
- A line that's put in default gets cover, unless every owner of its segment is in default. Cover is only for a line that was declared in default, and isn't asked of a member who's in default. A covered line's cover equals what's still owed on it.
- A call's line is never deleted, and keeps its member, its amount and what it covers.
- Rule 9. What's been paid on a line falls only in a transaction that reverses a payment of that line's member. The check runs only where it falls, so it doesn't slow payments.
- A member's credit and paid lines add up to its transfers that haven't been reversed, and a reversal is never changed. An invoice isn't entered while anything is left of another with its supplier and reference, and a bank reference is in use for one payment and one payout at most.

**Only tested:**
- Rule 7, and who may do what. Every route is tried as another member. Five scenes are also played in two worlds, to see that no reply to another member depends on my payment, on which call it names, on its reversal, on my paying cover or on which line I dispute. Some things do show. Gaps in the ids tell how many records the others have. Those who cover for me learn of my default, my repayments, what a true-up releases of it and what a reversal adds, and the size of their cover can tell them who else is in default. My co-owners see the credit note when my dispute about an invoice is upheld.
- Credit notes, disputes and statements. Random histories, with named calls, true-ups and reversals, are played on the server and on a plain model, src/model.tests, and every statement is compared at each step. Each reversed payment is also checked against rules 10 and 11. They're then wound up, to check that each member ends by paying its own costs and no cover, and gets the rest back from a true-up.
- Retried and simultaneous requests, and that a valid request is accepted. test/large.py runs two copies of the built server with 40 members on 25 segments, and races an entry's spellings on them.

## Limits
These follow from the rules, but they may surprise you.
- A bounced payment can't always be reversed, and until it is, the books show money that never came. It gets 409 `paid_out` if too much of the member's money has been paid out. It gets 409 `nobody_to_cover` if it had repaid cover, and every other owner of that segment is now in default or excused.
- A defaulter's payment can go to two calls and clear neither. If it names a later call, it first repays the cover that others have paid, and the rest goes to that call. The member then stays in default for the cover that they haven't paid, where naming no call might have ended the default. `/transfers` shows only the call that was named.
- A reversal can leave the bounced payment's call looking paid, and reopen a later one that isn't overdue yet. That happens if the member's other payments named no call, or if the earlier line was ever in default.
- A payment that names a call skips a line that the member disputes, and pays its other lines instead. If the dispute is then rejected, the member still owes on the call that it named.

### Sizes
Nothing limits a consortium's size, but a default that needs some 200,000 lines of cover is too slow to be declared, and one of some 300,000 is too slow to repay, even in parts. A reversal is never made in parts, so a payment that repaid more than some 160,000 lines of cover can be recorded, and then be too slow to reverse. Other writes make it worse: with 100 members on 100 segments, a payment every second slowed a default from 2 s to 9 s.

Writes that move money take turns, and each reads all the unpaid lines. A default makes a line of cover for each overdue line and each other owner, and every further default on that cover about doubles them. A defaulter's payment, even of a part, updates every line of its paid cover. A request has 30 s and 256 MiB. One that needs more saves nothing, and fails again if it's retried. These are single runs, in which every member owns part of every segment.

| Members | Segments | What was done | Result |
|-|-|-|-|
| 20 | 30 | 300 calls, with 27,000 invoice lines | A call took about 1 s, and a payment or a statement 0.1 s |
| 20 | 30 | Members with 4 overdue calls defaulted in turn, each on the others' cover too | The fifth took 4 s and the eighth 21 s. The ninth ran out of memory |
| 90 | 30 | The same | The third took 5 s |
| 200 | 200 | Calls and payments | A call took 5 to 14 s, and a payment 0.2 s, whether or not it named a call. With 16 payments at once, some may get a 503 |
| 200 | 200 | A default | It took 11 s with 2 overdue calls, and ran out of time with 6 |
| 200 | 200 | A defaulter's part payment | It took 8 to 10 s with 2 calls in default. With more, which were declared one at a time, it took 23 to 26 s for 7, and ran out of time for 9 |
| 200 | 200 | Reversing a defaulter's payment | It's as slow as declaring all of that default at once. It took 5 s with 1 call to cover again, 16 s with 2, and just under 30 s with 4 |
| 200 | 200 | A true-up | It took 2 s with 4 calls in default |
| 200 | 1 | A true-up of 300 calls that were all paid | It took 3 s |
