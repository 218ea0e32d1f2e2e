import keys
import tasks
import server/scenarios
import ./scenes {
  admin, amounts, budget, call, dispute, figures, invoice, is_refused, post_dispute, post_rejection,
  post_upholding, statement, with_server,
}

with scenarios, Keys, KeyChecks = scenes.test_keys()

test "a disputed overrun isn't called from that member until the dispute is rejected" {
  with_server(() => {
    cable = scenes.set_up_cable()
    power = budget(cable.station, 400)
    _ = (call(), invoice(power, 400))
    id = dispute(cable.bo, "invoice", invoice(power, 80))
    expect figures(statement(cable.bo), "disputed_cost carried_forward", "segments.1.") == [20, 0]
    expect amounts(call(), "lines") == [(4, 60)]

    expect post_rejection(id).status() == 204
    expect amounts(call(), "lines") == [(2, 20)]
    expect cable.bo.client.get("/disputes?status=rejected").text_at("items.0.response") == "Checked"
    expect cable.di.client.get("/disputes").json_at("items") == "[]"
  })
}

test "an upheld dispute credits every owner, and a line is never credited twice" {
  with_server(() => {
    cable = scenes.set_up_cable()
    line = invoice(budget(cable.trunk, 0), 100)
    ids = [cable.al, cable.bo, cable.cy].map(member => dispute(member, "invoice", line))
    credited = "lines.0.portions"

    expect is_refused(post_upholding(ids[0], credit: 100.01), 409, "over_line")
    expect post_upholding(ids[0], credit: 10).status() == 204
    expect amounts(admin().get("/invoices/1"), credited, "credited") == [(1, 5), (2, 3), (3, 2)]

    replies = tasks.map_index(2, i => post_upholding(ids[i + 1], credit: 90))
    expect replies.count(reply => reply.status() == 204) == 1
    expect replies.count(reply => is_refused(reply, 409, "over_line")) == 1
    expect amounts(admin().get("/invoices/1"), credited, "credited") == [(1, 50), (2, 30), (3, 20)]
  })
}

test "only a member who's charged for a line disputes it, once, and the decision is final" {
  with_server(() => {
    cable = scenes.set_up_cable()
    line = invoice(budget(cable.trunk, 0), 100)
    expect post_dispute(cable.di.client, "invoice", line).status() == 404
    expect post_dispute(admin(), "invoice", line).status() == 403

    id = dispute(cable.al, "invoice", line)
    expect cable.al.client.post("/disputes/{id}/uphold", `{"response":"Yes"}`).status() == 403
    expect post_rejection(id).status() == 204
    expect is_refused(post_upholding(id), 409, "already_decided")
    expect is_refused(post_dispute(cable.al.client, "invoice", line), 409, "already_disputed")
  })
}

test "a disputed call line isn't paid, overdue or in default until the dispute is rejected" {
  with_server(() => {
    cable = scenes.set_up_cable()
    _ = (budget(cable.trunk, 1000), budget(cable.station, 400))
    line = call().int_at("lines.1.id")
    expect post_dispute(cable.al.client, "call", line).status() == 404

    id = dispute(cable.bo, "call", line)
    _ = scenes.pay(cable.bo, 110)
    scenes.next_day()
    expect figures(statement(cable.bo), "credit owed overdue") == [10, 300, 0]
    expect is_refused(scenes.post_default(cable.bo), 409, "nothing_overdue")

    expect post_rejection(id).status() == 204
    expect figures(statement(cable.bo), "credit owed overdue") == [0, 290, 290]
  })
}

test "an upheld call line is withdrawn, and is called again only if it's still needed" {
  with_server(() => {
    cable = scenes.set_up_cable()
    power = budget(cable.station, 400)
    line = call().int_at("lines.0.id")
    _ = (scenes.pay(cable.bo, 100), invoice(power, 40))
    id = dispute(cable.bo, "call", line)
    expect is_refused(post_upholding(id, credit: 1), 400, "credit_not_allowed")
    expect post_upholding(id).status() == 204
    expect figures(statement(cable.bo), "credit owed unspent") == [100, 0, 0]

    scenes.close(power)
    expect amounts(call(), "lines") == [(2, 10)]
  })
}

test "cover that's withdrawn goes to the remaining owners, and a default can't be disputed" {
  with_server(() => {
    cable = scenes.set_up_repair()
    cover = cable.let_cy_default(bo_pays: 310)
    defaulted = cover.int_at("lines.0.covers_line_id")
    expect is_refused(post_dispute(cable.cy.client, "call", defaulted), 409, "line_defaulted")

    id = dispute(cable.bo, "call", cover.int_at("lines.1.id"))
    due = "2027-04-01"
    expect post_upholding(id).text_at("field") == "due_on"
    expect post_upholding(id, due_on: due).status() == 204
    expect figures(statement(cable.bo), "credit owed") == [10, 0]
    expect amounts(admin().get("/calls/3"), "lines") == [(1, 75)]

    last = dispute(cable.al, "call", cover.int_at("lines.0.id"))
    expect is_refused(post_upholding(last, due_on: due), 409, "nobody_to_cover")
    _ = scenes.pay(cable.cy, 200)
    expect post_upholding(last).status() == 204
    expect figures(statement(cable.al), "credit owed") == [0, 0]
  })
}

test "withdrawn cover is passed on by the shares alone, whoever has been repaid" {
  with_server(() => {
    [al, bo, cy, di] =
      ["al", "bo", "cy", "di"].map(name => scenes.add_member(name)) else panic("there are four")
    trunk = scenes.post_segment("trunk", [(al.id, 40), (bo.id, 30), (cy.id, 20), (di.id, 10)])
    _ = (budget(trunk.int_at("id"), 1000), call())
    _ = (scenes.pay(al, 400), scenes.pay(bo, 300), scenes.pay(di, 100))
    scenes.next_day()
    cover = scenes.put_in_default(cy)
    expect amounts(cover, "lines") == [(al.id, 100), (bo.id, 75), (di.id, 25)]

    _ = (scenes.pay(al, 100), scenes.pay(cy, 100))
    id = dispute(bo, "call", cover.int_at("lines.1.id"))
    expect post_upholding(id, due_on: "2027-05-01").status() == 204
    expect amounts(admin().get("/calls/3"), "lines") == [(al.id, 60), (di.id, 15)]
  })
}

test "an owner whose cover was withdrawn is still asked to cover for the one who took it over" {
  with_server(() => {
    cable = scenes.set_up_repair()
    id = dispute(cable.bo, "call", cable.let_cy_default().int_at("lines.1.id"))
    expect post_upholding(id, due_on: "2027-03-02").status() == 204
    expect amounts(admin().get("/calls/3"), "lines") == [(1, 75)]

    scenes.next_day()
    expect amounts(scenes.put_in_default(cable.al), "lines") == [(2, 125), (2, 75)]
  })
}

test "of a line's dispute and its default at once, only one takes effect" {
  with_server(() => {
    cable = scenes.set_up_cable()
    _ = budget(cable.trunk, 1000)
    line = call().int_at("lines.2.id")
    scenes.next_day()
    statuses = simulate(only: [], () => tasks.map_index(2, i => {
      if i == 0 {
        post_dispute(cable.cy.client, "call", line).status()
      } else {
        scenes.post_default(cable.cy).status()
      }
    }))

    expect statuses.sorted() == [201, 409]
    is_disputed = statuses[0] == 201
    expect figures(statement(cable.cy), "owed overdue") == [200, if is_disputed { 0 } else { 200 }]
    expect figures(statement(cable.al), "owed") == [if is_disputed { 500 } else { 625 }]
  })
}

test "a dispute that's already been made good is upheld with no more credit" {
  with_server(() => {
    cable = scenes.set_up_cable()
    line = invoice(budget(cable.trunk, 0), 100)
    ids = [cable.al, cable.bo].map(member => dispute(member, "invoice", line))
    expect scenes.post_credit_note(line, "Dispute {ids[0]}", 10).status() == 201
    expect is_refused(post_upholding(ids[0], credit: 10), 409, "duplicate_reference")

    for id in ids { expect post_upholding(id, credit: 0).status() == 204 }

    expect admin().get("/disputes?status=upheld").int_at("items.size") == 2
    expect amounts(admin().get("/invoices/1"), "lines.0.portions", "credited")
      == [(1, 5), (2, 3), (3, 2)]
  })
}

test "upholding a dispute about an invoice without a credit takes nothing back" {
  with_server(() => {
    (al, bo) = (scenes.add_member("al"), scenes.add_member("bo"))
    segment_id = scenes.post_segment("trunk", [(al.id, 60), (bo.id, 40)]).int_at("id")
    line = invoice(budget(segment_id, 0), 100)
    ids = [al, bo].map(member => dispute(member, "invoice", line))
    expect post_upholding(ids[0], credit: 10).status() == 204

    for body in [`{"response":"Checked"}`, `{"response":"Checked","credit":null}`] {
      refused = admin().post("/disputes/{ids[1]}/uphold", body)
      expect refused.status() == 400 and refused.text_at("field") == "credit"
      expect bo.client.get("/disputes").text_at("items.0.status") == "open"
    }

    expect post_upholding(ids[1], credit: 0).status() == 204
    expect figures(statement(al), "cost", "segments.0.") == [54]
    expect figures(statement(bo), "cost", "segments.0.") == [36]
  })
}
