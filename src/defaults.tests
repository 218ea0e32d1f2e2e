import keys
import tasks
import server/scenarios
import ./money { Money }
import ./scenes {
  Member, admin, amounts, budget, call, credits, put_in_default, is_in_default, is_refused,
  money_at, next_day, pay, post_default, set_up_repair, statement, with_server,
}

with scenarios, Keys, KeyChecks = scenes.test_keys()

test "a default is spread among the segment's other owners, who are repaid in proportion" {
  with_server(() => {
    cable = set_up_repair()
    cable.let_cy_be_late()
    _ = pay(cable.cy, 40)
    expect amounts(put_in_default(cable.cy), "lines") == [(1, 100), (2, 60)]
    expect is_refused(post_default(cable.cy), 409, "nothing_overdue")

    _ = (pay(cable.al, 100), pay(cable.bo, 60), pay(cable.cy, 80))
    expect credits() == [50, 30, 0, 0]
    _ = pay(cable.cy, 85)
    expect credits() == [100, 60, 5, 0]

    // Cover is apart from the advances, so it doesn't adjust the next call.
    _ = budget(cable.trunk, 1000)
    next = call()
    expect amounts(next, "lines") == [(1, 500), (2, 300), (3, 200)]
    expect amounts(next, "lines", "owed") == [(1, 400), (2, 240), (3, 195)]
  })
}

test "a line can't be in default until the day after it's due" {
  with_server(() => {
    cable = set_up_repair()
    expect is_refused(post_default(cable.cy), 409, "nothing_overdue")
    next_day()
    expect is_refused(post_default(cable.cy, due_on: "2027-03-01"), 400, "due_in_the_past")
    expect post_default(cable.cy).status() == 201
  })
}

test "declaring a default again spreads only what has since become overdue" {
  with_server(() => {
    cable = scenes.set_up_two_calls()
    _ = cable.let_cy_default(cover_due_on: "2027-05-01")
    expect is_refused(post_default(cable.cy), 409, "nothing_overdue")

    scenarios.move_clock(30 * 24h)
    again = post_default(cable.cy)
    expect scenes.figures(again, "spread uncovered") == [400, 0]
    expect amounts(admin().get("/calls/{again.int_at("call_id")}"), "lines") == [(1, 250), (2, 150)]
    expect money_at(statement(cable.cy), "owed") == 600
  })
}

test "each of a defaulter's segments is covered by its own owners" {
  with_server(() => {
    cable = scenes.set_up_cable()
    _ = (budget(cable.trunk, 700), budget(cable.station, 400), call())
    next_day()
    cover = put_in_default(cable.bo)
    expect amounts(cover, "lines") == [(1, 150), (3, 60), (4, 100)]
    expect cover.int_at("defaulter_id") == 2 and cover.int_at("lines.2.segment_id") == cable.station
  })
}

test "a line that no other owner can cover waits until one can" {
  with_server(() => {
    cable = scenes.set_up_cable()
    _ = (budget(cable.station, 400), call())
    next_day()
    _ = put_in_default(cable.bo)

    alone = post_default(cable.di)
    expect money_at(alone, "uncovered") == 300 and money_at(alone, "spread") == 0
    _ = pay(cable.bo, 100)
    expect amounts(put_in_default(cable.di), "lines") == [(2, 300)]
  })
}

test "a member who doesn't pay its cover can be in default for that" {
  with_server(() => {
    cable = set_up_repair()
    _ = (cable.let_cy_default(), pay(cable.al, 125))
    next_day()
    expect amounts(put_in_default(cable.bo), "lines") == [(1, 75)]

    _ = (pay(cable.al, 75), pay(cable.cy, 200))
    expect credits() == [200, 0, 0, 0]
    expect amounts(admin().get("/calls/2"), "lines", "owed") == [(1, 0), (2, 0)]
  })
}

test "two declarations and the defaulter's payment may come at once" {
  with_server(() => {
    cable = set_up_repair()
    cable.let_cy_be_late()
    _ = (pay(cable.al, 1000), pay(cable.bo, 1000))
    statuses = tasks.map_index(3, i => {
      if i == 2 { pay(cable.cy, 80).status() } else { post_default(cable.cy).status() }
    })

    expect statuses.sorted() == [201, 201, 409]
    expect credits() == [925, 955, 0, 0]
  })
}

// ## A default in several segments

data Owners { al: Member, bo: Member, cy: Member, di: Member }

// bo defaults on 300 in East and 100 in West. With a station of its own, it also defaults on 200
// there, which comes first and which nobody can cover.
fn set_up_bo_in_default(has_station: Bool = false) -> Owners {
  [al, bo, cy, di] =
    ["al", "bo", "cy", "di"].map(name => scenes.add_member(name)) else panic("there are four")
  if has_station {
    _ = budget(scenes.post_segment("station", [(bo.id, 100)], "landing_station").int_at("id"), 200)
  }

  east = scenes.post_segment("East", [(al.id, 40), (bo.id, 50), (cy.id, 10)]).int_at("id")
  west = scenes.post_segment("West", [(bo.id, 50), (di.id, 50)]).int_at("id")
  _ = (budget(east, 600), budget(west, 200), call(), pay(al, 240), pay(cy, 60), pay(di, 100))
  next_day()
  expect amounts(put_in_default(bo), "lines") == [(al.id, 240), (cy.id, 60), (di.id, 100)]
  Owners { al, bo, cy, di }
}

// What the member owes in each of its segments.
fn owed(member: Member) -> List<Money> {
  account = statement(member)
  List.filled_by(account.int_at("segments.size"), i => money_at(account, "segments.{i}.owed"))
}

test "cover that was paid in any segment is repaid before unpaid cover is reduced" {
  with_server(() => {
    Owners { al, bo, cy, di } = set_up_bo_in_default()
    _ = (pay(di, 100), pay(bo, 200))
    expect credits() == [0, 0, 0, 100]
    expect owed(bo) == [200, 0] and owed(al) == [160] and owed(cy) == [40]
  })
}

test "a part payment is divided among all the cover that was paid" {
  with_server(() => {
    Owners { al, bo, cy, di } = set_up_bo_in_default()
    _ = (pay(al, 240), pay(cy, 60), pay(di, 100), pay(bo, 200))
    expect credits() == [120, 0, 30, 50] and owed(bo) == [150, 50]

    _ = pay(bo, 250)
    expect credits() == [240, 50, 60, 100] and not is_in_default(bo)
  })
}

test "paid cover comes ahead of an earlier line that nobody could cover" {
  with_server(() => {
    Owners { al, bo, cy, di } = set_up_bo_in_default(has_station: true)
    _ = (pay(al, 240), pay(cy, 60), pay(di, 100), pay(bo, 400))
    expect credits() == [240, 0, 60, 100]
    expect owed(bo) == [200, 0, 0] and is_in_default(bo)
  })
}

test "cover for a member who failed to cover has its proportion of a part payment too" {
  with_server(() => {
    Owners { al, bo, cy, di } = set_up_bo_in_default()
    _ = (pay(al, 240), pay(di, 100))
    next_day()
    expect amounts(put_in_default(cy), "lines") == [(al.id, 60)]

    _ = (pay(al, 60), pay(bo, 200))
    expect credits() == [150, 0, 0, 50]
    expect owed(cy) == [30] and owed(bo) == [150, 50]
  })
}
