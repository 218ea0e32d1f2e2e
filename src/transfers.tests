import keys
import tasks
import server/scenarios { Reply }
import ./money { Money }
import ./scenes {
  Member, Cable, admin, amounts, budget, call, credits, figures, is_in_default, is_refused,
  money_at, pay, post_reversal, post_transfer, set_up_repair, set_up_two_calls, statement,
  with_server,
}

with scenarios, Keys, KeyChecks = scenes.test_keys()

test "what a member pays over its lines is credit, which pays the next call" {
  with_server(() => {
    cable = scenes.set_up_cable()
    _ = (budget(cable.station, 400), call())
    expect money_at(pay(cable.bo, 130), "credit") == 30
    expect amounts(admin().get("/calls/1"), "lines", "owed") == [(2, 0), (4, 300)]

    _ = budget(cable.station, 400)
    expect amounts(call(), "lines", "owed") == [(2, 70), (4, 300)]
  })
}

test "a member's credit is paid out once, though two payouts ask for it at once" {
  with_server(() => {
    al = scenes.add_member("al")
    _ = pay(al, 100)
    expect is_refused(post_transfer("/payouts", al.id, 100.01, "out"), 409, "over_credit")

    statuses = tasks.map_index(2, i => post_transfer("/payouts", al.id, 60, "out {i}").status())
    expect statuses.sorted() == [201, 409]
    expect amounts(al.client.get("/transfers"), "items") == [(1, 100), (1, 60)]
    expect scenes.add_member("bo").client.get("/transfers").json_at("items") == "[]"
  })
}

test "a bank reference is recorded once, and needs a member and an amount" {
  with_server(() => {
    (al, bo) = (scenes.add_member("al"), scenes.add_member("bo"))
    expect post_transfer("/payments", 99, 5, "W-1").status() == 404
    expect post_transfer("/payments", al.id, 0, "W-1").status() == 400
    expect post_transfer("/payments", al.id, 5, "W-1").status() == 201
    expect is_refused(post_transfer("/payments", bo.id, 5, "w-1"), 409, "duplicate_reference")
  })
}

test "payments and payouts each have their own references, and a reversal frees only its own" {
  with_server(() => {
    cy = set_up_repair().cy
    expect post_transfer("/payments", cy.id, 300, "W-7").status() == 201
    payout = post_transfer("/payouts", cy.id, 40, "W-7").int_at("id")
    expect is_refused(post_transfer("/payouts", cy.id, 40, "w-7"), 409, "duplicate_reference")

    expect post_reversal(payout).status() == 200
    expect post_transfer("/payouts", cy.id, 40, "w-7").status() == 201
    expect is_refused(post_transfer("/payments", cy.id, 300, "W-7"), 409, "duplicate_reference")
    expect money_at(statement(cy), "credit") == 60
  })
}

test "a retried payment counts once, whichever reply is lost" {
  with_server(() => {
    al = scenes.add_member("al")
    client = admin().with_header("idempotency-key", "k")
    body = `{"member_id":1,"amount":25,"reference":"W-1"}`
    _ = simulate(only: [:lost_reply], () => client.post("/payments", body))
    expect money_at(client.post("/payments", body), "credit") == 25
    expect amounts(al.client.get("/transfers"), "items") == [(1, 25)]
  })
}

// ## Payments that name a call

// What the member owes on each of its lines on this call.
fn owed_on(member: Member, call_id: Int) -> List<Money> {
  amounts(member.client.get("/calls/{call_id}"), "lines", "owed").map(((_, owed)) => owed)
}

fn owed_on_both(member: Member) -> List<Money> { owed_on(member, 1) + owed_on(member, 2) }

test "a payment pays the call that it names, and one that names none pays what's due first" {
  with_server(() => {
    Cable { bo, cy, .. } = set_up_two_calls()
    _ = (pay(cy, 400, call_id: 2), pay(bo, 400))
    expect owed_on_both(cy) == [200, 0] and owed_on_both(bo) == [0, 500]
    expect admin().get("/transfers").json_at("items")
      == `[{"id":1,"member_id":3,"kind":"payment","amount":400.00,"reference":"N-0",`
        + `"recorded_on":"2027-03-01","call_id":2},`
        + `{"id":2,"member_id":2,"kind":"payment","amount":400.00,"reference":"N-1",`
        + `"recorded_on":"2027-03-01"}]`
  })
}

test "what's left after the named call pays the member's other lines, and then is credit" {
  with_server(() => {
    cy = set_up_two_calls().cy
    _ = pay(cy, 150, call_id: 2)
    expect owed_on_both(cy) == [200, 250]
    expect money_at(pay(cy, 500, call_id: 2), "credit") == 50 and owed_on_both(cy) == [0, 0]
  })
}

test "a payment may name a call that has nothing left to pay" {
  with_server(() => {
    cy = set_up_two_calls().cy
    _ = (pay(cy, 400, call_id: 2), pay(cy, 100, call_id: 2))
    expect owed_on_both(cy) == [100, 0]
  })
}

test "several lines on the named call are paid in the order that they were called" {
  with_server(() => {
    cy = set_up_two_calls(has_station: true).cy
    _ = pay(cy, 500, call_id: 2)
    expect owed_on(cy, 2) == [0, 200] and owed_on(cy, 1) == [200]
  })
}

test "a disputed line on the named call is skipped" {
  with_server(() => {
    cy = set_up_two_calls().cy
    disputed = scenes.dispute(cy, "call", cy.client.get("/calls/2").int_at("lines.0.id"))
    _ = pay(cy, 300, call_id: 2)
    expect owed_on_both(cy) == [0, 400] and credits() == [0, 0, 100, 0]

    expect scenes.post_rejection(disputed).status() == 204
    expect owed_on_both(cy) == [0, 300] and credits() == [0, 0, 0, 0]
  })
}

test "a payment may name a call for cover" {
  with_server(() => {
    cable = set_up_two_calls()
    expect cable.let_cy_default(cover_due_on: "2027-05-01").int_at("id") == 3
    _ = pay(cable.al, 125, call_id: 3)
    expect money_at(statement(cable.al), "segments.0.cover_paid") == 125
    expect owed_on(cable.al, 2) == [1000]
  })
}

test "a defaulter's payment repays the cover that others have paid, before the call that it names" {
  with_server(() => {
    cable = set_up_two_calls()
    expect cable.let_cy_default(cover_due_on: "2027-05-01").int_at("id") == 3
    _ = pay(cable.al, 125, call_id: 3)
    expect is_refused(post_transfer("/payments", cable.cy.id, 200, "W", 3), 409, "not_on_call")

    _ = pay(cable.cy, 400, call_id: 2)
    expect owed_on_both(cable.cy) == [75, 125] and is_in_default(cable.cy)
    expect money_at(statement(cable.al), "segments.0.cover_repaid") == 125
    expect owed_on(cable.al, 2) == [875] and owed_on(cable.bo, 3) == [75]
  })
}

test "a payment that names no such call, or one that its member isn't on, isn't recorded" {
  with_server(() => {
    di = set_up_two_calls().di
    expect is_refused(post_transfer("/payments", di.id, 5, "W-9", call_id: 2), 409, "not_on_call")
    expect post_transfer("/payments", di.id, 5, "W-9", call_id: 99).status() == 404
    expect post_transfer("/payments", 99, 5, "W-9", call_id: 2).status() == 404
    expect admin().get("/transfers").json_at("items") == "[]" and credits() == [0, 0, 0, 0]

    expect post_transfer("/payments", di.id, 5, "W-9").status() == 201
    expect is_refused(post_transfer("/payments", di.id, 5, "W-9", call_id: 2), 409, "not_on_call")
  })
}

test "a payout takes no call, and a payment's null names none" {
  with_server(() => {
    cy = set_up_two_calls().cy
    body = `{"member_id":3,"amount":700,"reference":"W","call_id":null}`
    expect admin().post("/payments", body).status() == 201
    refused = post_transfer("/payouts", cy.id, 5, "out", call_id: 2)
    expect refused.status() == 400 and refused.text_at("field") == "call_id"
    expect credits() == [0, 0, 100, 0] and not cy.client.get("/transfers").contains("call_id")
  })
}

test "payments that name one call at once pay it once, and the rest goes to other lines" {
  with_server(() => {
    cy = set_up_two_calls().cy
    statuses = simulate(only: [], () => tasks.map_index(2, i => {
      post_transfer("/payments", cy.id, 250, "W-{i}", call_id: 2).status()
    }))

    expect statuses == [201, 201] and owed_on_both(cy) == [100, 0] and credits() == [0, 0, 0, 0]
  })
}

// ## Reversals

test "a payment that was put to the wrong member is reversed once, and recorded again" {
  with_server(() => {
    cable = set_up_repair()
    id = post_transfer("/payments", cable.bo.id, 200, "W-7").int_at("id")
    expect cable.owed() == [500, 100, 200]
    expect admin().post("/transfers/{id}/reverse", "\{}").text_at("field") == "reason"
    reply = post_reversal(id)
    expect reply.status() == 200 and reply.body == "\{}" and cable.owed() == [500, 300, 200]

    expect post_transfer("/payments", cable.cy.id, 200, "W-7").status() == 201
    expect cable.owed() == [500, 300, 0]
    expect admin().get("/transfers").json_at("items")
      == `[{"id":1,"member_id":2,"kind":"payment","amount":200.00,"reference":"W-7",`
        + `"recorded_on":"2027-03-01","reversed_on":"2027-03-01","reason":"Bounced"},`
        + `{"id":2,"member_id":3,"kind":"payment","amount":200.00,"reference":"W-7",`
        + `"recorded_on":"2027-03-01"}]`

    expect is_refused(post_reversal(id), 409, "already_reversed")
    expect is_refused(post_transfer("/payments", 1, 200, "w-7"), 409, "duplicate_reference")
    expect post_reversal(99).status() == 404
  })
}

test "a retried reversal reopens a line once, whichever reply is lost" {
  with_server(() => {
    cable = set_up_repair()
    _ = (pay(cable.al, 100), pay(cable.al, 400))
    client = admin().with_header("idempotency-key", "k")
    (path, body) = ("/transfers/1/reverse", `{"reason":"Bounced"}`)
    _ = simulate(only: [:lost_reply], () => client.post(path, body))
    expect client.post(path, body).status() == 200 and cable.owed() == [100, 300, 200]
  })
}

test "a defaulter's payment that bounces is covered afresh, and earlier repayments stand" {
  with_server(() => {
    cable = set_up_repair()
    _ = (cable.let_cy_default(), pay(cable.al, 125), pay(cable.bo, 75))
    id = pay(cable.cy, 200).int_at("id")
    expect post_transfer("/payouts", cable.al.id, 125, "out").status() == 201

    refused = post_reversal(id)
    expect refused.status() == 400 and refused.text_at("field") == "due_on"
    expect is_refused(post_reversal(id, "2027-03-01"), 400, "due_in_the_past")
    expect credits() == [0, 75, 0, 0] and cable.owed() == [0, 0, 0]

    cover = admin().get("/calls/{post_reversal(id, "2027-04-01").int_at("call_id")}")
    expect amounts(cover, "lines") == [(1, 125), (2, 75)]
    expect cover.text_at("due_on") == "2027-04-01" and cover.int_at("defaulter_id") == cable.cy.id
    expect credits() == [0, 0, 0, 0] and cable.owed() == [125, 0, 200] and is_in_default(cable.cy)
  })
}

// Reverses a payment, and returns what its call for fresh cover asks of each owner.
fn fresh_cover(payment: Reply) -> List<(Int, Money)> {
  call_id = post_reversal(payment.int_at("id"), "2027-05-01").int_at("call_id")
  amounts(admin().get("/calls/{call_id}"), "lines")
}

test "reversing a wire that was misbooked to a defaulter puts each owner's cover back" {
  with_server(() => {
    cable = set_up_repair()
    _ = (cable.let_cy_default(), pay(cable.al, 125))
    amount = each(Money(125), 165)
    expected: List<(Int, Money)> = if amount == 125 { [(1, 125)] } else { [(1, 125), (2, 40)] }
    expect fresh_cover(pay(cable.cy, amount)) == expected
    expect credits() == [0, 0, 0, 0] and cable.owed() == [0, 75, 200]
  })
}

test "fresh cover goes by the shares if nobody has any cover left" {
  with_server(() => {
    cable = set_up_repair()
    _ = (cable.let_cy_default(), pay(cable.al, 125))
    (first, _) = (pay(cable.cy, 125), pay(cable.cy, 75))
    expect fresh_cover(first) == [(1, 78.13), (2, 46.87)]
  })
}

test "a payment comes out of the latest lines, and can't be reversed while it's paid out" {
  with_server(() => {
    Cable { al, bo, trunk, .. } = set_up_repair()
    _ = (budget(trunk, 1000), scenes.post_call(due_on: "2027-03-31"))
    first = pay(al, 700).int_at("id")
    _ = pay(al, 400)
    expect post_reversal(first).status() == 200
    expect figures(statement(al), "credit unpaid_lines.0.owed unpaid_lines.1.owed") == [0, 100, 500]
    expect statement(al).text_at("unpaid_lines.0.due_on") == "2027-03-01"

    payment = pay(bo, 700).int_at("id")
    payout = post_transfer("/payouts", bo.id, 100, "out").int_at("id")
    expect is_refused(post_reversal(payment), 409, "paid_out")
    expect post_reversal(payout).status() == 200 and credits() == [0, 100, 0, 0]
    expect post_reversal(payment).status() == 200
    expect figures(statement(bo), "credit owed") == [0, 600]
  })
}

test "a defaulter's payout that's reversed repays its cover, and calls for none" {
  with_server(() => {
    cable = set_up_repair(due_on: "2027-03-11")
    Cable { al, bo, cy, trunk, .. } = cable
    _ = pay(cy, 300)
    payout = post_transfer("/payouts", cy.id, 100, "out").int_at("id")
    _ = (budget(trunk, 2000), scenes.post_call(due_on: "2027-03-11"), pay(al, 1500), pay(bo, 900))
    scenarios.move_clock(11 * 24h)
    expect amounts(scenes.put_in_default(cy), "lines") == [(al.id, 250), (bo.id, 150)]

    _ = pay(al, 250)
    expect post_reversal(payout).body == "\{}"
    expect money_at(statement(al), "credit") == 100 and cable.owed() == [0, 150, 300]
  })
}

test "cover isn't called again from a defaulter, or from an owner whose cover was withdrawn" {
  with_server(() => {
    cable = set_up_repair()
    _ = (cable.let_cy_default(), pay(cable.al, 125))
    disputed = scenes.dispute(cable.bo, "call", admin().get("/calls/2").int_at("lines.1.id"))
    expect scenes.post_upholding(disputed, due_on: "2027-04-01").status() == 204
    id = pay(cable.cy, 200).int_at("id")

    _ = (budget(cable.trunk, 1000), call())
    scenes.next_day()
    _ = scenes.put_in_default(cable.al)
    expect is_refused(post_reversal(id, "2027-04-01"), 409, "nobody_to_cover")
    expect not is_in_default(cable.cy)

    _ = pay(cable.al, 375)
    cover = admin().get("/calls/{post_reversal(id, "2027-04-01").int_at("call_id")}")
    expect amounts(cover, "lines") == [(1, 200)]
  })
}

test "a line that never had cover is in default again, and gets none" {
  with_server(() => {
    al = scenes.add_member("al")
    _ = (budget(scenes.post_segment("Own", [(al.id, 100)]).int_at("id"), 50), call())
    scenes.next_day()
    _ = scenes.post_default(al)
    expect post_reversal(pay(al, 50).int_at("id")).body == "\{}"
    expect is_in_default(al) and figures(statement(al), "overdue") == [50]
  })
}

test "of two reversals of a payment and its payout at once, only one takes the money" {
  with_server(() => {
    al = scenes.add_member("al")
    id = pay(al, 100).int_at("id")
    statuses = simulate(only: [], () => tasks.map_index(3, i => {
      if i == 0 {
        post_transfer("/payouts", al.id, 100, "out").status()
      } else {
        post_reversal(id).status()
      }
    }))

    expect statuses == [201, 409, 409] or statuses.sorted() == [200, 409, 409]
    expect credits() == [0]
  })
}

// ## Reversals, where payments have named a call

test "a reversed payment still shows the call that it named" {
  with_server(() => {
    cy = set_up_two_calls().cy
    expect post_reversal(pay(cy, 400, call_id: 2).int_at("id")).status() == 200
    expect owed_on_both(cy) == [200, 400]
    expect cy.client.get("/transfers").int_at("items.0.call_id") == 2
  })
}

test "a reversal comes out of the latest line, whichever call its payment named" {
  with_server(() => {
    cy = set_up_two_calls().cy
    id = pay(cy, 200, call_id: 1).int_at("id")
    _ = pay(cy, 400)
    expect post_reversal(id).status() == 200 and owed_on_both(cy) == [0, 200]
  })
}

test "a bounced wire leaves its own call overdue, and not the one that another wire named" {
  with_server(() => {
    cy = set_up_two_calls().cy
    _ = pay(cy, 400, call_id: 2)
    id = pay(cy, 200, call_id: 1).int_at("id")
    scenarios.move_clock(11 * 24h)
    expect post_reversal(id).status() == 200 and owed_on_both(cy) == [200, 0]
    expect money_at(statement(cy), "overdue") == 200
    expect scenes.post_default(cy).status() == 201
  })
}

test "a reversal leaves paid on a call only as much as was paid by naming it" {
  with_server(() => {
    cy = set_up_two_calls().cy
    _ = pay(cy, 300, call_id: 2)
    expect post_reversal(pay(cy, 300).int_at("id")).status() == 200
    expect owed_on_both(cy) == [200, 100]
  })
}

test "money that a true-up returned no longer counts as paid on the call that was named" {
  with_server(() => {
    Cable { cy, trunk, .. } = set_up_two_calls()
    _ = pay(cy, 300, call_id: 2)
    id = pay(cy, 300).int_at("id")
    _ = scenes.invoice(2, 1500)
    scenes.close(2)
    expect amounts(scenes.post_true_up(trunk), "members", "returned").has((cy.id, 100))

    expect post_reversal(id).status() == 200
    expect money_at(statement(cy), "credit") == 0 and owed_on_both(cy) == [200, 0]
  })
}

test "a payment that's been reversed, or another member's, keeps nothing paid on its call" {
  with_server(() => {
    Cable { bo, cy, .. } = set_up_two_calls()
    expect post_reversal(pay(cy, 400, call_id: 2).int_at("id")).status() == 200
    _ = (pay(bo, 400, call_id: 2), pay(cy, 400))
    expect post_reversal(pay(cy, 200).int_at("id")).status() == 200
    expect owed_on_both(cy) == [0, 200]
  })
}

test "wires that bounce at once leave the call that another wire named paid" {
  with_server(() => {
    cy = set_up_two_calls().cy
    _ = (pay(cy, 200, call_id: 2), pay(cy, 200, call_id: 2), pay(cy, 200))
    statuses = simulate(only: [], () => tasks.map_index(2, i => post_reversal(i + 2).status()))
    expect statuses == [200, 200] and owed_on_both(cy) == [200, 200]
  })
}

test "a reversal that would reopen a line that was in default goes by due date alone" {
  with_server(() => {
    cable = set_up_two_calls()
    expect cable.let_cy_default(cover_due_on: "2027-05-01").int_at("id") == 3
    _ = (pay(cable.al, 125, call_id: 3), pay(cable.bo, 75, call_id: 3))
    id = pay(cable.cy, 200).int_at("id")
    _ = pay(cable.cy, 400, call_id: 2)
    expect post_reversal(id).body == "\{}"
    expect owed_on_both(cable.cy) == [0, 200] and not is_in_default(cable.cy)
  })
}
