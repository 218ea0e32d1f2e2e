import keys
import tasks
import server/scenarios
import ./scenes {
  admin, amounts, budget, call, is_refused, money_at, pay, post_transfer, with_server,
}

with scenarios, Keys, KeyChecks = scenes.test_keys()

test "what a member pays over its lines is credit, which pays the next call" {
  with_server(() => {
    cable = scenes.set_up_cable()
    _ = (budget(cable.station, 400), call())
    expect money_at(pay(cable.bo, 130), "credit") == 30
    expect amounts(admin().get("/calls/1"), "lines", "owed") == [(2, 0), (4, 300)]

    _ = budget(cable.station, 400)
    expect amounts(call(), "lines", "owed") == [(2, 70), (4, 300)]
  })
}

test "a member's credit is paid out once, though two payouts ask for it at once" {
  with_server(() => {
    ann = scenes.add_member("ann")
    _ = pay(ann, 100)
    expect is_refused(post_transfer("/payouts", ann.id, 100.01, "out"), 409, "over_credit")

    statuses = tasks.map_index(2, i => post_transfer("/payouts", ann.id, 60, "out {i}").status())
    expect statuses.sorted() == [201, 409]
    expect amounts(ann.client.get("/transfers"), "items") == [(1, 100), (1, 60)]
    expect scenes.add_member("bo").client.get("/transfers").json_at("items") == "[]"
  })
}

test "a bank reference is recorded once, and needs a member and an amount" {
  with_server(() => {
    (ann, bo) = (scenes.add_member("ann"), scenes.add_member("bo"))
    expect post_transfer("/payments", 99, 5, "W-1").status() == 404
    expect post_transfer("/payments", ann.id, 0, "W-1").status() == 400
    expect post_transfer("/payments", ann.id, 5, "W-1").status() == 201
    expect is_refused(post_transfer("/payments", bo.id, 5, "w-1"), 409, "duplicate_reference")
  })
}

test "a retried payment counts once, whichever reply is lost" {
  with_server(() => {
    ann = scenes.add_member("ann")
    client = admin().with_header("idempotency-key", "k")
    body = `{"member_id":1,"amount":25,"reference":"W-1"}`
    _ = simulate(only: [:lost_reply], () => client.post("/payments", body))
    expect money_at(client.post("/payments", body), "credit") == 25
    expect amounts(ann.client.get("/transfers"), "items") == [(1, 25)]
  })
}
