# Cable Consortium Cash Calls

This is an HTTP service on Postgres that keeps the books of one undersea cable's consortium. The cable's owners pay in advance for repairs and upkeep. The service works out what to ask of each of them, matches that to the suppliers' invoices, and corrects the difference the next time. If an owner doesn't pay, it asks the others instead, and repays them when the money comes in. An administrator enters the budgets, invoices and payments, and each owner can see its own account and dispute a charge. The service records money, and moves none itself.

## The words that it uses
- A **member** is one of the owners. A **segment** is a stretch of cable or a landing station, and members hold **shares** of it.
- A **budget line** is an estimate for some work on one segment. A member's **portion** is its part of a line of an invoice.
- A **call**, or cash call, asks the members for money by a due date. It has a **line** for each member and segment. An **advance** is a line that's asked for ahead of the real costs.
- A **transfer** is a **payment** from a member, or a **payout** to one. A **reversal** undoes a transfer that bounced or was recorded by mistake.
- **Credit** is a member's money that isn't paying any line. A **credit note** is something else: it takes back some of an invoice.
- A **surplus** is what a member was called for beyond its costs and open budgets. Later calls ask for that much less, unless a **true-up** gives it back at once.
- A member is in **default** once the administrator has declared it so, for lines that are overdue. **Cover** is what the segment's other owners are then called for in its place. The defaulter still owes those lines, and its money goes back to the owners who paid cover.

## Try it
You need Stet, Postgres 14 or later, and curl 7.82 or later. In the project's folder, these commands build the server and start it on a development database, which is kept for the next run.

    stet build
    export ADMIN_TOKEN=$(openssl rand -hex 16)
    kit/bin/with-database tmp/main &
    until curl -s 127.0.0.1:8080/healthz; do sleep 1; done

Now paste this into the same shell. Its ids are those of an empty database. Two members own a segment 60:40, and are called for a budget of 1,000. The work costs 900, so the next call for 1,000 asks for 100 less.

    get() { curl -s 127.0.0.1:8080$1 -H "Authorization: Bearer $ADMIN_TOKEN"; echo; }
    post() { curl -s 127.0.0.1:8080$1 -H "Authorization: Bearer $ADMIN_TOKEN" --json "$2"; echo; }
    post /members '{"name": "Atlantic"}'
    post /members '{"name": "Boreal"}'
    post /segments '{"name": "Trunk", "kind": "cable", "shares": [{"member_id": 1, "percent": 60}, {"member_id": 2, "percent": 40}]}'
    post /budget-lines '{"segment_id": 1, "description": "Ship, Q1", "amount": 1000, "needed_on": "2040-01-01"}'
    post /calls '{"through": "2040-03-31", "due_on": "2039-12-15"}'
    post /payments '{"member_id": 1, "amount": 600, "reference": "WIRE-1"}'
    post /invoices '{"supplier": "Deep Marine", "reference": "A-17", "issued_on": "2040-02-01", "total": 900, "lines": [{"budget_line_id": 1, "description": "Standby", "amount": 900}]}'
    post /budget-lines/1/close ''
    post /budget-lines '{"segment_id": 1, "description": "Ship, Q2", "amount": 1000, "needed_on": "2040-04-01"}'
    post /calls '{"through": "2040-06-30", "due_on": "2040-03-15"}'
    get /members/1/statement

The first call asks for 600.00 and 400.00, and the second for 540.00 and 360.00. Atlantic's statement shows that 60.00 of what it paid is `unspent`, and that 540.00 is `owed`. Stop the server with `kill $!`.

## The API
Every request needs a bearer token, apart from `GET /healthz`. An amount is a JSON number with at most two decimal places, up to 100,000,000,000. A refusal has an `error`, and usually a `code` or the `field` at fault. NOTES.md has the finer rules.

A write that's repeated with the same `Idempotency-Key` header within a day is done once, so send one, and retry after a 503. The repeat gets the first reply, or 409 `already_done` if that was over 1 MiB.

### Writing
Only the administrator may send these, and each is a POST.

| Path | Fields | What it does |
|-|-|-|
| `/members` | `name` | Adds a member. |
| `/members/:id/token` | | Gives the member a new token, and ends its last one. |
| `/segments` | `name`, `kind`, `shares` | Adds a segment. |
| `/budget-lines` | `segment_id`, `description`, `amount`, `needed_on` | Budgets for some work. |
| `/budget-lines/:id/close` | | Says that no more invoices are expected. |
| `/calls` | `through`, `due_on` | Issues a call. |
| `/invoices` | `supplier`, `reference`, `issued_on`, `total`, `lines` | Enters an invoice. |
| `/invoice-lines/:id/credit-notes` | `reference`, `amount` | Takes back part or all of an invoice's line. |
| `/payments` | `member_id`, `amount`, `reference`, and optionally `call_id` | Records money that was received. |
| `/payouts` | `member_id`, `amount`, `reference` | Records credit that was sent back. |
| `/transfers/:id/reverse` | `reason`, and `due_on` if there's cover to call | Undoes a payment or a payout. |
| `/true-ups` | `segment_id` | Gives each owner its surplus in that segment. |
| `/defaults` | `member_id`, `due_on` | Declares a default, and calls for cover. |
| `/disputes/:id/reject` | `response` | Lets a disputed line stand. |
| `/disputes/:id/uphold` | `response`, and `credit` or `due_on` | Corrects a disputed line. |

**Segments.** The `kind` is `cable` or `landing_station`. There are 1 to 200 `shares`, each with a `member_id` and a `percent` of up to six decimal places, and they add up to 100.

**Budgets and calls.** A call takes the open budget lines that are needed by `through` and haven't been called, and adjusts them by the differences so far. A budget line's saving is carried forward only once the line is closed. For work that nobody foresaw, enter a budget line of 0.

**Invoices.** An invoice has 1 to 200 `lines`, each with a `budget_line_id`, a `description` and an `amount`. Each is divided among the owners of its segment, and after a credit note, what's left is divided afresh.

**Payments.** A payment first repays any cover that others have paid for the member. Then it pays the member's undisputed lines, first those on the call that it names, and then the earliest due. The rest is credit. An unknown call gets 404, and one that has no line for the member gets 409 `not_on_call`. A payout of more than the member's credit gets 409 `over_credit`.

**Defaults.** The member's overdue lines are put in default, and each segment's other owners are called for cover, which is due on `due_on`. The reply has that `call_id`, and says how much was `spread` and how much is left `uncovered`. If there's nothing to spread, it's 409 `nothing_overdue`.

**Reversals.** A reversed payment comes out of the member's credit and then out of its lines, which are owed again. A line that ever had cover gets fresh cover, and the reply has that `call_id`. A reversal can get 409 `already_reversed`, `paid_out` or `nobody_to_cover`.

**True-ups.** The reply's `members` say how much of each owner's surplus was `released` from what it owes, and how much was `returned` to its credit. If nobody has any, it's 409 `no_surplus`.

**Disputes.** A member sends POST `/invoice-lines/:id/disputes` or `/call-lines/:id/disputes`, with a `reason`. Upholding one about an invoice's line takes `credit` back from that line, which is 0 if it has already been put right. Upholding one about a call's line withdraws the line. If that was cover, the remaining owners are called for it, by `due_on`.

### Reading
Anyone who's signed in may send these, and each is a GET. The administrator sees everything.

| Paths | What a member sees |
|-|-|
| `/members`, `/members/:id/statement`, `/transfers`, `/disputes?status=` | Its own |
| `/calls`, `/calls/:id` | Its own lines, and for cover, who the defaulter is |
| `/true-ups` | Those that name it, with only its own entry |
| `/segments`, `/segments/:id`, `/budget-lines?segment_id=` | Those of the segments in which it holds a share |
| `/invoices`, `/invoices/:id` | The lines for those segments, with every owner's portion |

A list has up to 100 `items`, or fewer if you pass a `limit` from 1 to 100, as in `/members?limit=2`. If there are more it also has a `next`, which you pass as `?after=` to get the next page.

An invoice shows each portion's `amount` as it was first entered. Its `credited` is that less what the owner is now charged, and can be -0.01.

A payment that named a call has its `call_id`. A transfer that's been reversed has `reversed_on` and `reason`.

A statement has the member's `credit`, its `unpaid_lines`, and totals of what's `unspent`, `owed` and `overdue`. For each segment it has:

| Field | Meaning |
|-|-|
| `called`, `advanced` | The advances that the member was asked for, and those that it has paid |
| `cost`, `disputed_cost` | Its portions of the invoices, less credit notes, and how much of that it disputes |
| `unspent` | What it has advanced beyond that cost |
| `carried_forward` | What later calls will add, or if it's negative, the surplus |
| `owed`, `overdue` | What's unpaid on its lines, including cover, and how much of that is late |
| `cover_paid`, `cover_repaid` | What it has paid for defaulters, less what was reversed, and how much of that has come back |

### Entering something twice
An invoice gets 409 `duplicate_invoice` while anything is left of another with the same supplier and reference. So to move one to another segment, credit it in full and enter it again. A payment gets 409 `duplicate_reference` if a payment that hasn't been reversed has its reference, and likewise for payouts. So does a credit note if another on that line has it.

These differences in a supplier's name or a reference are ignored, in earlier records too:
- Case, characters that don't show, how wide a space between words is, and whether an accent was typed as part of its letter.
- Full-width letters, digits and punctuation (U+FF01 to U+FF60), so "Ａ－１７" is "A-17".
- The kind of dash. Everything that has Unicode's Dash property is a hyphen, and so is U+2043.
- The kind of apostrophe, among U+0027, U+0060, U+00B4, U+02BC, U+2018, U+2019 and U+201B.

**Any other difference makes another entry, which is charged or counted again.** That includes "Ltd" for "Ltd.", "A17" for "A-17", "e" for "é", "²" for "2", half-width katakana, "￥" for "¥", and characters that only look alike, such as a Cyrillic "А" for "A" or the Japanese long vowel mark "ー" for a hyphen.

## Running it for real
Give the server a database on Postgres 14 or later, and an ADMIN_TOKEN of at least 16 bytes. It creates and upgrades its own tables, and any number of copies can share them.

    DATABASE_URL=postgres://app:secret@localhost/cable tmp/main

It listens on 127.0.0.1:8080 unless HOST or PORT is set, and HOSTS lists any other names that it answers to.

If you're upgrading from a build that doesn't have the migration `make_keys_narrow`, stop every copy of it first. Those builds compare references differently, so an entry that one of them made afterward could be accepted again. They won't start once that migration has run.

## What's proved, and what's only tested
`stet prove --thorough` checks the proofs, and `stet test --thorough --scripts` runs the tests. The rules' numbers are those in NOTES.md.

### Proved
The proofs are about the arithmetic and the ledger, and hold for any amounts. Each paragraph below is proved, and the note under it says where the proof stops.

The ledger is the members' credit and the lines of their calls, which a request loads, changes and saves. No proof sees the database or a route. So loading the right rows, handing them to the proved code, saving them and showing them are only tested. The proofs allow a request to stop with an error, as on an overflow, and it then saves nothing.

**Shares (rules 1 and 2).** When an amount is divided by shares, the portions add up to it exactly, go only to those shares' holders, and are each less than a cent from the exact share.
- Finding the segment's shares and what's left of a line, and who gets an odd cent, are only tested.

**Calls (rule 3).** After a call, a member has been asked for enough to meet its undisputed costs and open budgets in that segment. A call never takes that total above what all its costs and open budgets need. A disputed cost never raises a call above its new budget, and a surplus is taken off only if it would be left were every dispute rejected. If nothing has changed, a second call asks for nothing.
- Adding up the earlier calls, costs and budgets is only tested.

**True-ups (rules 3 and 4).** A surplus is what was called beyond every open budget and every cost, disputed or not. A true-up takes exactly that off the member's advances in that segment, and no later call takes it off again. If cover equaled what's owed on the line that it covers, it still does.
- A true-up releases what's owed before it returns any money, but that's only tested. So are the reply's `released` and `returned`, which advance goes first, and whose cover shrinks by how much. That no line gives back more than was paid on it is checked as the program runs.

**Defaults (rule 4).** Declaring a default marks all of that member's overdue lines and no others, and forgives nothing. The lines to spread are exactly the member's lines in default that have no cover. Each is divided in full among the owners who aren't excused, if there are any, by their shares to within a cent.
- That each of those lines is then divided in that way, and that the right owners are excused, is only tested, and partly checked by Postgres.

**Repaying cover (rule 5).** A member's credit goes first to those who paid cover for it, on any of its lines, including cover for that cover. Each line of cover gets its proportion to within a cent, and never more than was put in. That counts as paid on the member's line that it covers.
- The cent is for each repayment and each line of cover, so rounding can add up. Who gets an odd cent is only tested. That no member covers for itself is checked at each repayment.

**Spending credit (rule 5).** Only once that cover is repaid does credit pay the member's lines, which also lets off their unpaid cover. Spending credit does nothing else. It always ends, and leaves nobody with both credit and cover to repay or an undisputed line to pay.
- That lines are paid by due date, and how unpaid cover is let off among its owners, are only tested.

**Naming a call (rules 5 and 6).** The rules for repaying cover, spending credit and members' money hold whichever call a payment names. Given a list of lines to pay first, a member's credit repays any cover, and then pays the member's own undisputed lines on that list, in order, before any other.
- That a payment is given the lines of the call that it names, in the order that they were called, is only tested. So is that no other money is given them.

**Cover and debt (rules 4 and 5).** If cover equals what's owed on the line that it covers, it still does after credit is spent. So once that line is paid, nobody is out of pocket for it or still asked to cover it.
- Postgres checks that it's equal to begin with. Passing on withdrawn cover is only tested.

**Members' money (rule 6).** A member's money is its credit, plus what it has paid on lines and not had back. That changes only by its own payments, payouts and reversals. A payout is refused as `over_credit` exactly when it's more than the member's credit.
- Recording a transfer or an invoice once is left to Postgres. Telling when two references are the same is only tested, on every character of Unicode that shows, and so is bringing earlier records up to date.

**Reversals (rules 6 and 8).** Taking a payment back lowers that member's money by exactly its amount, from credit first, and touches nobody else's credit or lines. It's refused as `paid_out` exactly when the member's money is too little. A line that has cover then lacks cover for just what's newly owed on it.
- The reversal goes on to call that cover, which other owners' credit may pay at once, or is refused if nobody can cover it. That's only tested, though Postgres checks the cover's total. Reversing a transfer only once is only tested too.

**Fresh cover (rule 10).** Fresh cover for a line adds up to the amount that's needed, if any owner isn't excused. It's asked only of those owners, and leaves each one who's asked less than a cent above its share of the cover that they have between them. An owner's present cover is exactly what it owes, and has paid and not had back, directly under that line.
- That it's in proportion to the owners' shortfalls, and who gets an odd cent, are only tested. So is that a reversal divides it in this way, with the right amount, present cover and excused owners.

**Named money (rule 11).** Given a member's lines in order and what it paid by naming each call, the parts that a reversal chooses add up to the amount. They leave each call its named money, as far as the call has that much, or else they take all of the member's other money in those lines. The exception is where that order would reopen a line that has been in default. Such a line is reopened only once every later line has given all that it holds.
- Adding up the named payments, putting the lines in order, and taking each part from its own line are only tested. So is that the latest due goes first otherwise.

### Checked by Postgres at every commit
- A portion or a call's line belongs to an owner of its segment, and a share is never updated.
- Portions add up to their line, and lines to their invoice. Each portion is entered less than a cent from its share. When a line is credited, what's left of its portions adds up to what's left of it, and each is less than a cent from its share of that.
- A line that's put in default gets cover, unless every owner of its segment is in default. Cover is only for a line that was declared in default, and isn't asked of a member who's in default. A covered line's cover equals what's still owed on it.
- A call's line is never deleted, and keeps its member, its amount and what it covers.
- What's been paid on a line falls only in a transaction that reverses a payment of that line's member (rule 9).
- A member's credit and paid lines add up to its transfers that haven't been reversed, and a reversal is never changed. An invoice isn't entered while anything is left of another with its supplier and reference, and a bank reference is in use for one payment and one payout at most.

### Only tested
**Who may see and do what (rule 7).** Every route is tried as another member. Five scenes are also played twice, with and without a secret of mine, to see that no reply to another member depends on it. The secrets are my payment, which call it names, its reversal, my paying cover and which line I dispute.

Some things do show. Gaps in the ids tell how many records the others have. Those who cover for me learn of my default, my repayments, what a true-up releases of it and what a reversal adds, and the size of their cover can tell them who else is in default. My co-owners see the credit note when my dispute about an invoice is upheld.

**Credit notes, disputes and statements.** Random histories, with named calls, true-ups and reversals, are played on the server and on a plain second version of the rules, src/model.tests. Every statement is compared at each step, and each reversed payment is also checked against rules 10 and 11. The histories with every kind of step are then wound up, to check that each member ends by paying its own costs and no cover, and gets the rest back from a true-up.

**Retries, races and upgrades.** Tests retry requests, send them at the same time, and check that valid ones are accepted. Others start the server on the rows of earlier builds. test/large.py runs two copies of the built server with 40 members on 25 segments, and races an entry's spellings on them.

## Limits
These follow from the rules, but they may surprise you.
- A bounced payment can't always be reversed, and until it is, the books show money that never came. It gets 409 `paid_out` if too much of the member's money has been paid out. It gets 409 `nobody_to_cover` if it would reopen a line that had cover, and every other owner of that segment is now in default or excused.
- A defaulter's payment can go to two calls and clear neither. If it names a later call, it first repays the cover that others have paid, and the rest goes to that call. The member then stays in default for the cover that they haven't paid, where naming no call might have ended the default. `/transfers` shows only the call that was named.
- A reversal can leave the bounced payment's call looking paid, and reopen a later one that isn't overdue yet. That happens if the member's other payments named no call, or if the earlier line was ever in default.
- A payment that names a call skips a line that the member disputes, and pays its other lines instead. If the dispute is then rejected, the member still owes on the call that it named.

### Sizes
Nothing limits a consortium's size, but a default that needs some 200,000 lines of cover is too slow to be declared, and one of some 300,000 is too slow to repay, even in parts. A reversal is never made in parts, so a payment that repaid more than some 160,000 lines of cover can be recorded, and then be too slow to reverse. Other writes make it worse: with 100 members on 100 segments, a payment every second slowed a default from 2 s to 9 s.

Writes that move money take turns, and each reads all the unpaid lines. A default makes a line of cover for each overdue line and each other owner, and every further default on that cover about doubles them. A defaulter's payment, even of a part, updates every line of its paid cover. A request has 30 s and 256 MiB. One that needs more saves nothing, and fails again if it's retried. These are single runs, in which every member owns part of every segment.

With 20 members on 30 segments:
- After 300 calls and 27,000 invoice lines, a call took about 1 s, and a payment or a statement 0.1 s.
- Members with 4 overdue calls defaulted in turn, each on the others' cover too. The fifth default took 4 s and the eighth 21 s. The ninth ran out of memory, so it couldn't be declared. With 90 members, the third took 5 s.

With 200 members on 200 segments:
- A call took 5 to 14 s, and a payment 0.2 s, whether or not it named a call. With 16 payments at once, some may get a 503.
- A default took 11 s with 2 overdue calls, and ran out of time with 6.
- A defaulter's part payment took 8 to 10 s with 2 calls in default. With more, which were declared one at a time, it took 23 to 26 s for 7, and ran out of time for 9.
- Reversing a defaulter's payment is as slow as declaring all of that default at once. It took 5 s with 1 call to cover again, 16 s with 2, and just under 30 s with 4.
- A true-up took 2 s with 4 calls in default.

With 200 members on one segment, a true-up of 300 calls that were all paid took 3 s.
