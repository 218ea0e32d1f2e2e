import keys
import server/scenarios
import ./scenes { admin, amounts, budget, call, invoice, is_refused, post_credit_note, with_server }

with scenarios, Keys, KeyChecks = scenes.test_keys()

test "a credit note lowers each owner's cost, and so the next call" {
  with_server(() => {
    cable = scenes.set_up_cable()
    line = invoice(budget(cable.station, 0), 400)
    _ = call()
    expect post_credit_note(line, "C-1", 100).status() == 201

    shown = cable.di.client.get("/invoices/1")
    expect amounts(shown, "lines.0.portions", "credited") == [(2, 25), (4, 75)]
    expect shown.json_at("lines.0.credit_notes") == `[{"id":1,"reference":"C-1","amount":100.00}]`
    _ = budget(cable.station, 400)
    expect amounts(call(), "lines") == [(2, 75), (4, 225)]
  })
}

test "credits of a cent at a time undo each portion exactly, and no more" {
  with_server(() => {
    line = invoice(budget(scenes.set_up_cable().trunk, 0), 0.05)
    for n in 0..5 { expect post_credit_note(line, "C-{n}", 0.01).status() == 201 }

    shown = admin().get("/invoices/1")
    expect amounts(shown, "lines.0.portions", "credited") == amounts(shown, "lines.0.portions")
    expect is_refused(post_credit_note(line, "C-5", 0.01), 409, "over_line")
    expect is_refused(post_credit_note(line, "c-0", 0.01), 409, "duplicate_reference")
    expect post_credit_note(99, "C-0", 0.01).status() == 404
  })
}
