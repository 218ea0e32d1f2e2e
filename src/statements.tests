import keys
import server/scenarios
import ./scenes { admin, budget, call, figures, invoice, next_day, pay, statement, with_server }

with scenarios, Keys, KeyChecks = scenes.test_keys()

test "a statement shows what's unspent and overdue in each segment" {
  with_server(() => {
    cable = scenes.set_up_cable()
    (ship, power) = (budget(cable.trunk, 1000), budget(cable.station, 400))
    _ = (call(), pay(cable.bo, 340), invoice(ship, 600), invoice(power, 480))
    scenes.close(ship)
    expect figures(statement(cable.bo), "unspent owed overdue") == [120, 60, 0]

    next_day()
    late = statement(cable.bo)
    expect figures(late, "unspent owed overdue") == [120, 60, 60]
    columns = "called advanced cost unspent carried_forward overdue"
    expect figures(late, columns, "segments.0.") == [300, 300, 180, 120, -120, 0]
    expect figures(late, columns, "segments.1.") == [100, 40, 120, 0, 20, 60]
    expect late.json_at("unpaid_lines")
      == `[{"id":3,"segment_id":2,"due_on":"2027-03-01","owed":60.00,`
        + `"is_overdue":true,"is_disputed":false}]`
  })
}

test "cover is shown apart from advances, and the defaulter still owes what was covered" {
  with_server(() => {
    cable = scenes.set_up_cable()
    _ = (budget(cable.station, 400), call())
    next_day()
    _ = (scenes.put_in_default(cable.bo), pay(cable.di, 400), pay(cable.bo, 30))

    columns = "advanced cover_paid cover_repaid"
    expect figures(statement(cable.di), columns, "segments.0.") == [300, 100, 30]
    expect figures(statement(cable.di), "credit unspent owed") == [30, 300, 0]
    expect figures(statement(cable.bo), "overdue") == [70]
    expect statement(cable.bo).json_at("is_in_default") == "true"
  })
}

test "a statement is for its member and the administrator" {
  with_server(() => {
    cable = scenes.set_up_cable()
    path = "/members/{cable.al.id}/statement"
    expect cable.bo.client.get(path).status() == 404
    expect admin().get(path).body == statement(cable.al).body
    expect statement(cable.al).int_at("segments.size") == 1
  })
}
