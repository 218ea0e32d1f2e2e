// Tests of every route. Each feature's own scenes are beside its module, and history.tests has
// random histories.
import keys
import server/access_test { Customer }
import server/request_search
import server/scenarios
import ./scenes { admin, statement, with_long_ids }

with scenarios, Keys, KeyChecks = scenes.test_keys()

// Each customer is a member with a segment of its own, and one of every kind of record. A default
// takes a day, which the access test would see as one customer changing another's statement.
fn set_up_member(name: Str, has_default: Bool) -> Customer {
  (member, partner) = (scenes.add_member(name), scenes.add_member("partner of {name}"))
  segment_id =
    scenes.post_segment(name, [(member.id, 60), (partner.id, 40)], "landing_station").int_at("id")
  budget_line_id = scenes.budget(segment_id, 100)
  invoice = scenes.post_invoice(name, [(budget_line_id, 10), (budget_line_id, 20)])
  _ = scenes.post_credit_note(invoice.int_at("line_ids.0"), name, 1)
  call = scenes.call()
  call_line_id = call.int_at("lines.0.id")
  _ = scenes.pay(member, 5, call_id: call.int_at("id"))
  _ = scenes.post_rejection(scenes.dispute(member, "invoice", invoice.int_at("line_ids.0")))
  _ = scenes.dispute(member, "call", call_line_id)
  _ = (scenes.pay(member, 500), scenes.post_transfer("/payouts", member.id, 1, name))
  expect scenes.post_reversal(scenes.pay(member, 7).int_at("id")).status() == 200
  scenes.close(budget_line_id)
  expect scenes.post_true_up(segment_id).status() == 201

  // A line can be disputed only once, so these leave some for the request search.
  for _ in 0..3 { _ = (scenes.budget(segment_id, 10), scenes.call()) }
  if has_default {
    scenarios.move_clock(24h)
    _ = scenes.post_default(partner, due_on: "2040-01-01")

    // The search can only repeat that if its date is still ahead, and more is overdue.
    _ = (scenes.budget(segment_id, 10), scenes.call())
    scenarios.move_clock(24h)
  }

  _ = statement(member)

  Customer {
    people: [member.client],
    staff: [admin()],
    staff_only: [
      "POST /members",
      "POST /members/:id/token",
      "POST /segments",
      "POST /budget-lines/*",
      "POST /invoices",
      "POST /invoice-lines/:id/credit-notes",
      "POST /calls",
      "POST /payments",
      "POST /payouts",
      "POST /transfers/:id/reverse",
      "POST /defaults",
      "POST /true-ups",
      "POST /disputes/*",
    ],
  }
}

// This finds each route by itself, including any that's added later.
test "each route keeps members apart" {
  set_time_limit(5m)
  access_test.run(with_long_ids, name => set_up_member(name, has_default: false))
}

// A search takes about 20 s, so all 128 of the library's seeds would make the tests too slow.
type SearchSeed = request_search.Seed where it < 16

test "no request gets a 500" (seed: SearchSeed) {
  set_time_limit(5m)
  request_search.run(
    with_long_ids,
    seed,
    name => set_up_member(name, has_default: true),
    requests: 250,
  )
}
