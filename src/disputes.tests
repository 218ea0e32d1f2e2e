import keys
import tasks
import server/scenarios
import ./scenes {
  admin, amounts, budget, call, dispute, figures, invoice, is_refused, post_decision, post_dispute,
  statement, with_server,
}

with scenarios, Keys, KeyChecks = scenes.test_keys()

test "a disputed overrun isn't called from that member until the dispute is rejected" {
  with_server(() => {
    cable = scenes.set_up_cable()
    power = budget(cable.station, 400)
    _ = (call(), invoice(power, 400))
    id = dispute(cable.bo, "invoice", invoice(power, 80))
    expect figures(statement(cable.bo), "disputed_cost carried_forward", "segments.1.") == [20, 0]
    expect amounts(call(), "lines") == [(4, 60)]

    expect post_decision(id, "reject").status() == 204
    expect amounts(call(), "lines") == [(2, 20)]
    expect cable.bo.client.get("/disputes?status=rejected").text_at("items.0.response") == "Checked"
    expect cable.di.client.get("/disputes").json_at("items") == "[]"
  })
}

test "an upheld dispute credits every owner, and a line is never credited twice" {
  with_server(() => {
    cable = scenes.set_up_cable()
    line = invoice(budget(cable.trunk, 0), 100)
    ids = [cable.ann, cable.bo, cable.cy].map(member => dispute(member, "invoice", line))
    credited = "lines.0.portions"

    expect is_refused(post_decision(ids[0], "uphold", `,"credit":100.01`), 409, "over_line")
    expect post_decision(ids[0], "uphold", `,"credit":10`).status() == 204
    expect amounts(admin().get("/invoices/1"), credited, "credited") == [(1, 5), (2, 3), (3, 2)]

    expect tasks.map_index(2, i => post_decision(ids[i + 1], "uphold").status()) == [204, 204]
    expect amounts(admin().get("/invoices/1"), credited, "credited") == [(1, 50), (2, 30), (3, 20)]
  })
}

test "only a member who's charged for a line disputes it, once, and the decision is final" {
  with_server(() => {
    cable = scenes.set_up_cable()
    line = invoice(budget(cable.trunk, 0), 100)
    expect post_dispute(cable.di.client, "invoice", line).status() == 404
    expect post_dispute(admin(), "invoice", line).status() == 403

    id = dispute(cable.ann, "invoice", line)
    expect cable.ann.client.post("/disputes/{id}/uphold", `{"response":"Yes"}`).status() == 403
    expect post_decision(id, "reject").status() == 204
    expect is_refused(post_decision(id, "uphold"), 409, "already_decided")
    expect is_refused(post_dispute(cable.ann.client, "invoice", line), 409, "already_disputed")
  })
}
