import keys
import server/scenarios
import ./scenes { admin, with_server }

with scenarios, Keys, KeyChecks = scenes.test_keys()

test "a budget line is shown to its segment's owners, and only the administrator closes it" {
  with_server(() => {
    cable = scenes.set_up_cable()
    id = scenes.budget(cable.trunk, 1000)
    _ = scenes.budget(cable.station, 0)
    expect cable.bo.client.get("/budget-lines").int_at("items.size") == 2
    expect cable.al.client.get("/budget-lines?segment_id={cable.station}").json_at("items") == "[]"

    expect cable.al.client.post("/budget-lines/{id}/close", "").status() == 403
    expect cable.al.client.get("/budget-lines").json_at("items.0.is_closed") == "false"
    scenes.close(id)
    expect cable.al.client.get("/budget-lines").json_at("items.0.is_closed") == "true"
    expect admin().post("/budget-lines/99/close", "").status() == 404
  })
}

test "a budget line needs a segment, and a whole number of cents within the limit" {
  with_server(() => {
    cable = scenes.set_up_cable()
    expect scenes.post_budget(99, 1).status() == 404
    expect scenes.post_budget(cable.trunk, -0.01).status() == 400
    expect scenes.post_budget(cable.trunk, 100_000_000_000.01).status() == 400
    expect scenes.post_budget(cable.trunk, 100_000_000_000).status() == 201

    body = `{"segment_id":1,"description":"Ship","amount":1.005,"needed_on":"2027-04-01"}`
    expect admin().post("/budget-lines", body).text_at("field") == "amount"
  })
}
