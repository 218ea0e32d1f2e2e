// Each scene is played in two worlds that differ only in one member's account. No other member may
// be sent anything different, by any route, even one who shares its segment and its calls.
import keys
import server/scenarios { Reply, TestClient }
import server/two_worlds
import ./scenes { Cable, budget, call, invoice, pay, with_server }

with scenarios, Keys, KeyChecks = scenes.test_keys()

// Call 1 has al's line 1, bo's lines 2 and 3, cy's line 4 and di's line 5.
fn set_up_call() -> Cable {
  cable = scenes.set_up_cable()
  _ = (invoice(budget(cable.trunk, 1000), 100), budget(cable.station, 400), call())
  cable
}

// al shares the trunk with cy, and di shares nothing with it.
fn others(cable: Cable) -> List<TestClient> {
  [cable.al.client, cable.di.client, scenarios.anonymous()]
}

test "no other member can tell whether I've paid, or that I'm overdue or in credit" {
  two_worlds.run(with_server, worlds => {
    cable = set_up_call()
    _ = worlds.secretly(owner: cable.cy.client, outsiders: others(cable), () => pay(cable.cy, 250))
    scenarios.move_clock(24h)
    worlds.also_get(["/calls/1", "/members/{cable.cy.id}/statement"])
  })
}

test "no other member can tell which call my payment names" {
  two_worlds.run(with_server, worlds => {
    cable = set_up_call()
    _ = (budget(cable.trunk, 1000), call())
    _ = worlds.secretly_either(
      owner: cable.cy.client,
      outsiders: others(cable),
      () => pay(cable.cy, 150, call_id: 1),
      () => pay(cable.cy, 150, call_id: 2),
    )

    worlds.also_get(["/transfers", "/calls/1", "/calls/2"])
  })
}

// Disputes are numbered in one sequence, so a member who raises one can tell how many came before.
test "no other member can tell which line I dispute" {
  two_worlds.run(with_server, worlds => {
    cable = set_up_call()
    _ = worlds.secretly_either(
      owner: cable.cy.client,
      outsiders: others(cable),
      () => scenes.post_dispute(cable.cy.client, "invoice", 1),
      () => scenes.post_dispute(cable.cy.client, "call", 4),
    )

    // Nor can it dispute that line for me, or learn from the refusal that I have.
    expect scenes.post_dispute(cable.al.client, "call", 4).status() == 404
    _ = scenes.dispute(cable.al, "invoice", 1)
    _ = (budget(cable.trunk, 100), call())
    worlds.also_get([
      "/disputes?status=open",
      "/calls/1",
      "/calls/2",
      "/members/{cable.cy.id}/statement",
    ])
  })
}

test "no other member can tell whether I've paid my cover" {
  two_worlds.run(with_server, worlds => {
    cable = set_up_call()
    _ = pay(cable.cy, 200)
    scenarios.move_clock(24h)
    _ = scenes.put_in_default(cable.bo)
    outsiders = others(cable) + [cable.bo.client]
    _ = worlds.secretly(owner: cable.cy.client, outsiders, () => pay(cable.cy, 50))
    worlds.also_get(["/calls/1", "/calls/2", "/members/{cable.cy.id}/statement"])
  })
}

test "no other member can tell that my payment was reversed, even from a true-up" {
  two_worlds.run(with_server, worlds => {
    cable = set_up_call()
    id = pay(cable.cy, 200).int_at("id")
    _ = worlds.secretly(
      owner: cable.cy.client,
      outsiders: others(cable),
      () => scenes.post_reversal(id),
    )
    scenes.close(1)
    expect scenes.post_true_up(cable.trunk).status() == 201
    worlds.also_get(["/true-ups", "/transfers", "/calls/1"])
  })
}
