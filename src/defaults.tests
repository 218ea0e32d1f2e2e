import keys
import tasks
import server/scenarios
import ./scenes {
  Cable, admin, amounts, budget, call, credits, put_in_default, is_refused, money_at, next_day, pay,
  post_default, with_server,
}

with scenarios, Keys, KeyChecks = scenes.test_keys()

// 1,000 is called for the trunk, and everyone but cy pays by the due date.
fn cable_with_late_cy() -> Cable {
  cable = scenes.set_up_cable()
  _ = (budget(cable.trunk, 1000), call(), pay(cable.ann, 500), pay(cable.bo, 300))
  next_day()
  cable
}

test "a default is spread among the segment's other owners, who are repaid in proportion" {
  with_server(() => {
    cable = cable_with_late_cy()
    _ = pay(cable.cy, 40)
    expect amounts(put_in_default(cable.cy), "lines") == [(1, 100), (2, 60)]
    expect is_refused(post_default(cable.cy), 409, "nothing_overdue")

    _ = (pay(cable.ann, 100), pay(cable.bo, 60), pay(cable.cy, 80))
    expect credits() == [50, 30, 0, 0]
    _ = pay(cable.cy, 85)
    expect credits() == [100, 60, 5, 0]

    // Cover is apart from the advances, so it doesn't adjust the next call.
    _ = budget(cable.trunk, 1000)
    next = call()
    expect amounts(next, "lines") == [(1, 500), (2, 300), (3, 200)]
    expect amounts(next, "lines", "owed") == [(1, 400), (2, 240), (3, 195)]
  })
}

test "a line can't be in default until the day after it's due" {
  with_server(() => {
    cable = scenes.set_up_cable()
    _ = (budget(cable.trunk, 1000), call())
    expect is_refused(post_default(cable.cy), 409, "nothing_overdue")
    next_day()
    expect is_refused(post_default(cable.cy, due_on: "2027-03-01"), 400, "due_in_the_past")
    expect post_default(cable.cy).status() == 201
  })
}

test "each of a defaulter's segments is covered by its own owners" {
  with_server(() => {
    cable = scenes.set_up_cable()
    _ = (budget(cable.trunk, 700), budget(cable.station, 400), call())
    next_day()
    cover = put_in_default(cable.bo)
    expect amounts(cover, "lines") == [(1, 150), (3, 60), (4, 100)]
    expect cover.int_at("defaulter_id") == 2 and cover.int_at("lines.2.segment_id") == cable.station
  })
}

test "a line that no other owner can cover waits until one can" {
  with_server(() => {
    cable = scenes.set_up_cable()
    _ = (budget(cable.station, 400), call())
    next_day()
    _ = put_in_default(cable.bo)

    alone = post_default(cable.di)
    expect money_at(alone, "uncovered") == 300 and money_at(alone, "spread") == 0
    _ = pay(cable.bo, 100)
    expect amounts(put_in_default(cable.di), "lines") == [(2, 300)]
  })
}

test "a member who doesn't pay its cover can be in default for that" {
  with_server(() => {
    cable = cable_with_late_cy()
    _ = (put_in_default(cable.cy), pay(cable.ann, 125))
    next_day()
    expect amounts(put_in_default(cable.bo), "lines") == [(1, 75)]

    _ = (pay(cable.ann, 75), pay(cable.cy, 200))
    expect credits() == [200, 0, 0, 0]
    expect amounts(admin().get("/calls/2"), "lines", "owed") == [(1, 0), (2, 0)]
  })
}

test "two declarations and the defaulter's payment may come at once" {
  with_server(() => {
    cable = cable_with_late_cy()
    _ = (pay(cable.ann, 1000), pay(cable.bo, 1000))
    statuses = tasks.map_index(3, i => {
      if i == 2 { pay(cable.cy, 80).status() } else { post_default(cable.cy).status() }
    })

    expect statuses.sorted() == [201, 201, 409]
    expect credits() == [925, 955, 0, 0]
  })
}
