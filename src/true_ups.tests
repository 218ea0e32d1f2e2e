import keys
import tasks
import server/scenarios { Reply }
import ./money { Money }
import ./scenes {
  Cable, admin, amounts, budget, call, close, credits, figures, invoice, is_in_default, is_refused,
  pay, post_true_up, set_up_repair, statement, with_server,
}

with scenarios, Keys, KeyChecks = scenes.test_keys()

fn Cable.costs(self, amount: Money) -> Int {
  line_id = invoice(scenes.repair_id, amount)
  close(scenes.repair_id)
  line_id
}

fn Cable.true_up(self) -> Reply {
  reply = post_true_up(@trunk)
  expect reply.status() == 201
  reply
}

test "a true-up returns each owner's surplus once, when its budget line is closed" {
  with_server(() => {
    cable = set_up_repair()
    Cable { al, bo, cy, trunk, .. } = cable
    _ = (pay(al, 500), pay(bo, 300), pay(cy, 200), invoice(scenes.repair_id, 400))
    expect is_refused(post_true_up(trunk), 409, "no_surplus")

    close(scenes.repair_id)
    made = cable.true_up()
    expect amounts(made, "members", "returned") == [(1, 300), (2, 180), (3, 120)]
    expect credits() == [300, 180, 120, 0]
    for member in [al, bo, cy] {
      expect figures(statement(member), "carried_forward", "segments.0.") == [0]
    }

    expect is_refused(post_true_up(trunk), 409, "no_surplus")
    expect admin().get("/true-ups").json_at("items") == "[{made.body}]"
    expect bo.client.get("/true-ups").json_at("items")
      == `[{"id":1,"segment_id":1,"made_on":"2027-03-01",`
        + `"members":[{"member_id":2,"released":0.00,"returned":180.00}]}]`

    expect scenes.post_transfer("/payouts", al.id, 300, "out").status() == 201
    _ = budget(trunk, 1000)
    expect amounts(call(), "lines") == [(1, 500), (2, 300), (3, 200)]
  })
}

test "a surplus is released from what's owed first, and a disputed cost holds it back" {
  with_server(() => {
    cable = set_up_repair()
    _ = (pay(cable.al, 500), pay(cable.bo, 200))
    _ = scenes.dispute(cable.bo, "invoice", cable.costs(400))
    made = cable.true_up()
    expect amounts(made, "members", "released") == [(1, 0), (2, 100), (3, 120)]
    expect amounts(made, "members", "returned") == [(1, 300), (2, 80), (3, 0)]
    expect credits() == [300, 80, 0, 0] and cable.owed() == [0, 0, 80]
  })
}

test "a mistaken call is taken back, with its default and its cover" {
  with_server(() => {
    cable = set_up_repair()
    _ = (cable.let_cy_default(), pay(cable.al, 125))
    close(scenes.repair_id)
    _ = cable.true_up()
    expect credits() == [625, 300, 0, 0] and cable.owed() == [0, 0, 0]
    expect not is_in_default(cable.cy)
  })
}

test "cover shrinks with the line that it covers, before any credit is spent" {
  with_server(() => {
    cable = set_up_repair()
    _ = (cable.let_cy_default(), pay(cable.al, 125))
    _ = cable.costs(400)
    expect amounts(cable.true_up(), "members", "released") == [(1, 0), (2, 0), (3, 120)]
    cover = admin().get("/calls/2")
    expect amounts(cover, "lines", "returned") == [(1, 75), (2, 0)]
    expect amounts(cover, "lines", "released") == [(1, 0), (2, 45)]
    expect credits() == [375, 150, 0, 0] and cable.owed() == [0, 0, 80] and is_in_default(cable.cy)

    _ = pay(cable.cy, 80)
    expect credits() == [425, 180, 0, 0]
  })
}

test "cover for a member who failed to cover shrinks too" {
  with_server(() => {
    cable = set_up_repair()
    _ = (cable.let_cy_default(), pay(cable.al, 125))
    scenes.next_day()
    expect amounts(scenes.put_in_default(cable.bo), "lines") == [(1, 75)]

    _ = (pay(cable.al, 75), cable.costs(400), cable.true_up())
    expect credits() == [450, 150, 0, 0] and cable.owed() == [0, 0, 80]
    expect figures(statement(cable.al), "cover_paid cover_repaid", "segments.0.") == [200, 150]
    expect not is_in_default(cable.bo)
  })
}

test "a true-up is for one segment, and names only the owners who had a surplus" {
  with_server(() => {
    cable = scenes.set_up_cable()
    (ship, power) = (budget(cable.trunk, 1000), budget(cable.station, 400))
    withdrawn = call().int_at("lines.0.id")
    _ = scenes.post_upholding(scenes.dispute(cable.al, "call", withdrawn))
    _ = invoice(ship, 400)
    for id in [ship, power] { close(id) }

    expect post_true_up(99).status() == 404
    expect amounts(post_true_up(cable.trunk), "members", "released") == [(2, 180), (3, 120)]
    expect figures(statement(cable.al), "carried_forward", "segments.0.") == [200]
    expect figures(statement(cable.bo), "carried_forward", "segments.1.") == [-100]
    for member in [cable.al, cable.di] {
      expect member.client.get("/true-ups").json_at("items") == "[]"
    }

    _ = post_true_up(cable.station)
    first = cable.bo.client.get("/true-ups?limit=1")
    second = cable.bo.client.get("/true-ups?after={first.text_at("next")}")
    expect amounts(first, "items.0.members", "released") == [(2, 180)]
    expect amounts(second, "items.0.members", "released") == [(2, 100)]
  })
}

test "a surplus is given once, though two true-ups and a call ask for it at once" {
  with_server(() => {
    cable = set_up_repair()
    _ = (pay(cable.al, 500), pay(cable.bo, 300), pay(cable.cy, 200), cable.costs(400))
    _ = budget(cable.trunk, 1000)
    statuses = simulate(only: [], () => tasks.map_index(3, i => {
      if i == 0 { scenes.post_call().status() } else { post_true_up(cable.trunk).status() }
    }))

    // If the call came first, it used the surplus up.
    asked =
      scenes.money_at(admin().get("/calls/{admin().get("/calls").int_at("items.1.id")}"), "total")
    expect (asked, statuses.sorted()) == (1000, [201, 201, 409])
      or (asked, statuses) == (400, [201, 409, 409])
    expect credits() == [0, 0, 0, 0] and cable.owed() == [200, 120, 80]
  })
}
