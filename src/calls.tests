import keys
import tasks
import server/scenarios
import ./scenes { admin, amounts, budget, call, close, invoice, is_refused, post_call, with_server }

with scenarios, Keys, KeyChecks = scenes.test_keys()

test "a call asks each owner for its share of the budget, and shows a member only its own lines" {
  with_server(() => {
    cable = scenes.set_up_cable()
    _ = (budget(cable.trunk, 600), budget(cable.trunk, 400), budget(cable.station, 200))
    issued = call()
    expect amounts(issued, "lines") == [(1, 500), (2, 300), (2, 50), (3, 200), (4, 150)]

    seen = cable.bo.client.get("/calls/{issued.int_at("id")}")
    expect amounts(seen, "lines") == [(2, 300), (2, 50)] and seen.json_at("total") == "350.00"

    outsider = scenes.add_member("ed").client
    expect outsider.get("/calls").json_at("items") == "[]"
      and outsider.get("/calls/1").status() == 404
  })
}

test "the next call carries each segment's difference forward, once" {
  with_server(() => {
    cable = scenes.set_up_cable()
    (ship, power) = (budget(cable.trunk, 1000), budget(cable.station, 200))
    _ = call()
    _ = (invoice(ship, 900), invoice(power, 240))
    close(ship)

    _ = budget(cable.trunk, 500)
    second = call()
    expect amounts(second, "lines", "adjustment")
      == [(1, -50), (2, -30), (2, 10), (3, -20), (4, 30)]
    expect amounts(second, "lines") == [(1, 200), (2, 120), (2, 10), (3, 80), (4, 30)]

    _ = budget(cable.trunk, 100)
    expect amounts(call(), "lines") == [(1, 50), (2, 30), (3, 20)]
  })
}

test "an advance is kept until its line is closed, and a large surplus lasts several calls" {
  with_server(() => {
    cable = scenes.set_up_cable()
    power = budget(cable.station, 400)
    _ = (call(), invoice(power, 100), budget(cable.station, 40))
    expect amounts(call(), "lines") == [(2, 10), (4, 30)]

    close(power)
    _ = budget(cable.station, 200)
    expect amounts(call(), "lines") == [(2, 0), (4, 0)]
    _ = budget(cable.station, 200)
    expect amounts(call(), "lines") == [(2, 25), (4, 75)]

    _ = invoice(power, 8)  // It comes after its line was closed.
    expect amounts(call(), "lines") == [(2, 2), (4, 6)]
  })
}

test "a cost that comes before its budget is called isn't called twice" {
  with_server(() => {
    cable = scenes.set_up_cable()
    later = scenes.post_budget(cable.station, 400, needed_on: "2027-07-01").int_at("id")
    close(budget(cable.station, 1000))
    expect is_refused(post_call(through: "2027-06-30"), 409, "nothing_to_call")

    _ = invoice(later, 100)
    expect amounts(post_call(through: "2027-06-30"), "lines") == [(2, 25), (4, 75)]
    expect amounts(post_call(through: "2027-07-01"), "lines") == [(2, 75), (4, 225)]
  })
}

test "of two calls at once, only one asks for the budget" {
  with_server(() => {
    _ = budget(scenes.set_up_cable().trunk, 1000)
    expect is_refused(post_call(due_on: "2027-02-28"), 400, "due_in_the_past")
    expect tasks.map_index(2, _ => post_call().status()).sorted() == [201, 409]
    expect admin().get("/calls").int_at("items.size") == 1
  })
}
