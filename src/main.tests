// Tests of the service as a whole. Each feature's own scenes are beside its module.
import keys
import random
import server/access_test { Customer }
import server/request_search
import server/scenarios { Reply }
import ./money { Money }
import ./scenes { Cable, Member, admin, figures, money_at, statement, with_server }

with scenarios, Keys, KeyChecks = scenes.test_keys()

// ## A random history
// The test keeps its own tally of what each member has paid in, and of what each segment has cost.

data History {
  rng: random.Rng,
  cable: Cable,
  budget_lines: List<Int> = [],
  invoice_lines: List<Int> = [],
  paid_in: Map<Int, Money> = Map(),
  references: Int = 0,
}

fn History.members(self) -> List<Member> { [@cable.ann, @cable.bo, @cable.cy, @cable.di] }

fn History.amount(edit self) -> Money { Money.units(1 + @rng.below(9999)) }

// A random request may be refused for the state that it meets, but it must never break a rule.
fn was_done(reply: Reply) -> Bool {
  expect reply.status() is 201 | 204 | 409
  reply.status() != 409
}

fn History.transfer(edit self, path: Str, member: Member, amount: Money) -> Bool {
  @references += 1
  was_done(scenes.post_transfer(path, member.id, amount, "W-{@references}"))
}

fn History.pay(edit self, member: Member, amount: Money) {
  expect @transfer("/payments", member, amount)
  @paid_in.get_or_insert(member.id, 0) += amount
}

fn History.add_budget(edit self) {
  segment_id = if @rng.below(3) == 0 { @cable.station } else { @cable.trunk }
  @budget_lines.push(scenes.budget(segment_id, @amount()))
}

fn History.dispute_something(edit self, member: Member) {
  lines = statement(member)
  if @rng.below(2) == 0 and lines.int_at("unpaid_lines.size") > 0 {
    id = lines.int_at("unpaid_lines.{@rng.below(lines.int_at("unpaid_lines.size"))}.id")
    _ = was_done(scenes.post_dispute(member.client, "call", id))
  } else if @rng.choice(@invoice_lines) is some(id) {
    _ = was_done(scenes.post_dispute(@cable.bo.client, "invoice", id))  // bo owns part of both
  }
}

fn oldest_open_dispute() -> Int? {
  open = admin().get("/disputes?status=open")
  if open.int_at("items.size") == 0 { none } else { open.int_at("items.0.id") }
}

fn History.take_step(edit self) {
  member = @members()[@rng.below(4)]
  budget_line_id = @budget_lines[@rng.below(@budget_lines.size)]
  match @rng.below(18) {
    0 => @add_budget()
    1 => scenes.close(budget_line_id)
    2 | 3 => @invoice_lines.push(scenes.invoice(budget_line_id, @amount()))
    4 | 5 => _ = was_done(scenes.post_call())
    6..=8 => @pay(member, @amount().div(3, :ceiling))
    9 => {
      amount = @amount().div(20, :ceiling)
      if @transfer("/payouts", member, amount) { @paid_in.get_or_insert(member.id, 0) -= amount }
    }
    10..=12 => {
      scenes.next_day()
      _ = was_done(scenes.post_default(member))
    }
    13 | 14 => @dispute_something(member)
    15 | 16 => if oldest_open_dispute() is some(id) {
      _ = was_done(scenes.post_decision(id, "uphold", `,"due_on":"` + scenes.today() + `"`))
    }
    else => if @rng.choice(@invoice_lines) is some(id) {
      _ = was_done(scenes.post_credit_note(id, "C", @amount().div(4, :ceiling)))
    }
  }
}

fn History.wind_up(edit self) {
  while oldest_open_dispute() is some(id) { expect was_done(scenes.post_decision(id, "reject")) }
  for id in @budget_lines { scenes.close(id) }
  _ = was_done(scenes.post_call())
  for member in @members() {
    owed = money_at(statement(member), "owed")
    if owed > 0 { @pay(member, owed) }
  }
}

// Adds up the invoices for each member and segment, and checks that their portions make them up.
fn costs_from_invoices(count: Int) -> Map<(Int, Int), Money> {
  var costs = Map<(Int, Int), Money>()
  for id in 1..=count {
    invoice = admin().get("/invoices/{id}")
    portions = scenes.amounts(invoice, "lines.0.portions")
    credits = scenes.amounts(invoice, "lines.0.portions", "credited")
    expect portions.sum(portion => portion.1) == money_at(invoice, "total")
    for i, (member_id, amount) in portions {
      costs.get_or_insert((member_id, invoice.int_at("lines.0.segment_id")), 0) += amount
        - credits[i].1
    }
  }

  costs
}

test "after any history is wound up, each member has paid its own costs and no cover" (seed: u64) {
  set_time_limit(120s)
  with_server(() => {
    var history = History { rng: random.new(seed), cable: scenes.set_up_cable() }
    for _ in 0..2 { history.add_budget() }
    _ = scenes.call()
    for _ in 0..40 { history.take_step() }
    history.wind_up()

    costs = costs_from_invoices(history.invoice_lines.size)
    for member in history.members() {
      last = statement(member)
      expect figures(last, "owed overdue") == [0, 0]
      var accounted_for = money_at(last, "credit")
      for i in 0..last.int_at("segments.size") {
        cost = costs.get((member.id, last.int_at("segments.{i}.segment_id"))) else 0
        [advanced, unspent, carried, cover_paid, cover_repaid] = figures(
          last,
          "advanced unspent carried_forward cover_paid cover_repaid",
          "segments.{i}.",
        ) else panic("five were asked for")
        expect advanced == cost + unspent and carried == -unspent and cover_paid == cover_repaid
        accounted_for += cost + unspent
      }

      expect accounted_for == (history.paid_in.get(member.id) else 0)
    }
  })
}

// ## Every route

// Each customer is a member with a segment of its own, and one of every kind of record.
fn set_up_member(name: Str) -> Customer {
  (member, partner) = (scenes.add_member(name), scenes.add_member("partner of {name}"))
  segment_id =
    scenes.post_segment(name, [(member.id, 60), (partner.id, 40)], "landing_station").int_at("id")
  budget_line_id = scenes.budget(segment_id, 100)
  invoice = scenes.post_invoice(name, [(budget_line_id, 10), (budget_line_id, 20)])
  _ = scenes.post_credit_note(invoice.int_at("line_ids.0"), name, 1)
  call_line_id = scenes.call().int_at("lines.0.id")
  _ = scenes.pay(member, 5)
  _ = scenes.post_decision(
    scenes.dispute(member, "invoice", invoice.int_at("line_ids.0")),
    "reject",
  )
  _ = scenes.dispute(member, "call", call_line_id)
  _ = statement(member)

  Customer {
    people: [member.client],
    staff: [admin()],
    staff_only: [
      "POST /members",
      "POST /members/:id/token",
      "POST /segments",
      "POST /budget-lines/*",
      "POST /invoices",
      "POST /invoice-lines/:id/credit-notes",
      "POST /calls",
      "POST /payments",
      "POST /payouts",
      "POST /defaults",
      "POST /disputes/*",
    ],
  }
}

// This finds each route by itself, including any that's added later.
test "each route keeps members apart" {
  set_time_limit(5m)
  access_test.run(with_server, set_up_member)
}

// A search takes about 20 s, so all 128 of the library's seeds would make the tests too slow.
type SearchSeed = request_search.Seed where it < 16

test "no request gets a 500" (seed: SearchSeed) {
  set_time_limit(5m)
  request_search.run(with_server, seed, set_up_member, requests: 250)
}
