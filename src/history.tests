// Random histories, which are played on the server and on the model, and compared at every step.
import json { Json }
import keys
import random
import time { Date }
import server/scenarios { Reply }
import ./api
import ./model { Action, CallLine, Model, member_ids }
import ./money { Money }
import ./scenes { Member, admin, with_server }

with scenarios, Keys, KeyChecks = scenes.test_keys()

// ## Choosing what happens
// It looks at the model, since blind choices would seldom get as far as a default on cover.

fn any_amount(edit rng: random.Rng) -> Money {
  Money.units(1 + rng.below(if rng.below(8) == 0 { 5 } else { 9999 }))
}

// All of it, a cent too much, or more often a part.
fn part_of(edit rng: random.Rng, whole: Money) -> Money {
  match rng.below(6) {
    0 => max(whole, 0.01)
    1 => whole + 0.01
    else => Money.units(1 + rng.below(max(whole.units, 1)))
  }
}

fn any_id(edit rng: random.Rng, count: Int) -> Int? {
  if count == 0 { none } else { 1 + rng.below(count) }
}

// Half of all payments name no call. Most others name one on which their member owes something.
fn any_call(edit rng: random.Rng, books: Model, member_id: Int) -> Int? {
  match rng.below(6) {
    0 => any_id(edit rng, books.call_count)
    1 | 2 => rng.choice(books.in_paying_order(member_id).map(line => line.call_id))
    else => none
  }
}

// How often each kind of step is drawn, in each mix.
table Kind             | varied: Int | wires_and_defaults: Int | wires_and_calls: Int {
  budget               | 2           | 1                       | 2
  close                | 1           | 0                       | 0
  invoice              | 2           | 0                       | 0
  credit_note          | 1           | 0                       | 0
  call                 | 3           | 1                       | 2
  defaulters_payment   | 3           | 3                       | 0
  payment              | 4           | 5                       | 7
  payout               | 2           | 0                       | 0
  next_day             | 3           | 1                       | 0
  declare_default      | 3           | 1                       | 0
  dispute_invoice_line | 2           | 0                       | 0
  dispute_call_line    | 4           | 1                       | 0
  reject               | 2           | 0                       | 0
  true_up              | 3           | 0                       | 1
  reversal             | 6           | 3                       | 5
  uphold               | 4           | 1                       | 0
}

type Mix = varied | wires_and_defaults | wires_and_calls

fn Mix.weight_of(self, kind: Kind) -> Int {
  match self {
    :varied => kind.varied
    :wires_and_defaults => kind.wires_and_defaults
    :wires_and_calls => kind.wires_and_calls
  }
}

fn any_kind(edit rng: random.Rng, mix: Mix) -> Kind {
  kinds = Kind.all.flat_map(kind => List.filled(mix.weight_of(kind), kind))
  kinds[rng.below(kinds.size)]
}

// Returns none if there's nothing to do it to.
fn choose(edit rng: random.Rng, books: Model, mix: Mix) -> Action? {
  due_on = books.in_days(rng.below(3) / 2)
  unpaid = books.lines.filter(line => line.owed() > 0)
  open = List
    .filled_by(books.disputes.size, i => i + 1)
    .filter(id => books.disputes[id - 1].status == :open)
  match any_kind(edit rng, mix) {
    :budget => :budget(
      1 + rng.below(4) % 3,
      if rng.below(6) == 0 { 0 } else { any_amount(edit rng) },
      due_on,
    )
    :close => :close(try any_id(edit rng, books.budget_lines.size))
    :invoice => {
      var lines = List<(Int, Money)>()
      for _ in 0..=rng.below(3) {
        lines.push((try any_id(edit rng, books.budget_lines.size), any_amount(edit rng)))
      }

      :invoice(lines)
    }
    :credit_note => {
      id = try any_id(edit rng, books.invoice_lines.size)
      :credit_note(id, part_of(edit rng, books.invoice_lines[id - 1].charged().sum()))
    }
    :call => :call(books.in_days(rng.below(2)), due_on)
    :defaulters_payment => {
      line = try rng.choice(unpaid.filter(line => line.is_defaulted))
      :payment(
        line.member_id,
        part_of(edit rng, line.owed()),
        any_call(edit rng, books, line.member_id),
      )
    }
    :payment => {
      member_id = (try rng.choice(unpaid)).member_id
      :payment(
        member_id,
        part_of(edit rng, books.in_paying_order(member_id).sum(line => line.owed())),
        any_call(edit rng, books, member_id),
      )
    }
    :payout => {
      in_credit = member_ids.filter(id => books.credits[id - 1] > 0)
      member_id = rng.choice(in_credit) else (1 + rng.below(5))
      :payout(member_id, part_of(edit rng, books.credits[member_id - 1]))
    }
    :next_day => :next_day
    :declare_default => :declare_default((try rng.choice(unpaid)).member_id, due_on)
    :dispute_invoice_line => {
      id = try any_id(edit rng, books.invoice_lines.size)
      segment_id = books.budget_lines[books.invoice_lines[id - 1].budget_line_id - 1].segment_id
      :dispute(
        try rng.choice(member_ids.filter(each => model.owns(each, segment_id))),
        :invoice_line(id),
      )
    }
    :dispute_call_line => {
      wants_cover = rng.below(3) > 0
      lines = books.lines.filter(line => (line.covers is not none) == wants_cover)
      wants_paid = rng.below(3) == 0
      line = try rng.choice(lines.filter(line => line.held() > 0 or not wants_paid))
      :dispute(line.member_id, :call_line(line.id))
    }
    :reject => :reject(try (rng.choice(open) else any_id(edit rng, books.disputes.size)))
    :true_up => {
      // There's seldom a surplus until a budget line is closed.
      segment_id = (try rng.choice(books.lines)).segment_id
      has_surplus = member_ids.any(id => books.adjustment(id, segment_id, 0) < 0)
      reserved = books.budget_lines.find_where(
        line => line.segment_id == segment_id and line.is_called and not line.is_closed
      )
      if not has_surplus and reserved is some(at) { :close(at + 1) } else { :true_up(segment_id) }
    }
    :reversal => {
      // It looks for a member who has paid a line in default, or has been paid out.
      paid_late = books.lines.filter(line => line.is_defaulted and line.held() > 0)
      likely_ids = match rng.below(4) {
        0 => paid_late.map(line => line.member_id)
        1 => paid_late.filter(line => line.covers is not none).map(line => line.member_id)
        2 => books.transfers.filter(each => each.amount < 0).map(each => each.member_id)
        else => copy member_ids
      }

      ids = List
        .filled_by(books.transfers.size, i => i + 1)
        .filter(id => likely_ids.has(books.transfers[id - 1].member_id))
      :reversal(try rng.choice(ids), if rng.below(5) == 0 { none } else { due_on })
    }
    :uphold => {
      id = try rng.choice(open)
      :invoice_line(line_id) = books.disputes[id - 1].subject else return :uphold(id, none, due_on)
      credit = part_of(edit rng, books.invoice_lines[line_id - 1].charged().sum())
      match rng.below(3) {
        0 => :uphold(id, credit, due_on)
        1 => :uphold(id, some(0), due_on)
        else => :uphold(id, none, due_on)
      }
    }
  }
}

fn random_actions(seed: u64, today: Date, mix: Mix = :varied) -> List<Action> {
  var rng = random.new(seed), books = Model { today }, actions = List<Action>()
  for segment_id in 1..=3 {
    actions.push(:budget(segment_id, any_amount(edit rng), today))
  }

  actions.extend([:call(today, today), :next_day])
  for action in actions { _ = books.attempt(action) }

  while actions.size < 70 {
    action = choose(edit rng, books, mix) else continue
    _ = books.attempt(action)
    actions.push(action)
  }

  actions
}

type HardState =
  | cover_is_partly_repaid
  | cover_in_default_is_repaid
  | cover_for_cover_is_repaid
  | disputed_cover_is_reduced
  | paid_cover_is_withdrawn
  | true_up_returns_part_of_cover
  | true_up_shrinks_cover_for_cover
  | paid_cover_bounces
  | cover_is_covered_again
  | repayment_spans_segments
  | cover_is_repaid_before_earlier_line
  | named_line_is_disputed
  | cover_is_repaid_before_named_line
  | named_advance_is_paid_early
  | named_cover_is_paid_early
  | reversal_renews_default
  | rejected_line_is_paid
  | nobody_can_cover
  | call_is_made_while_cost_is_disputed

const every_refusal: List<Text> = [
  "already_decided", "already_disputed", "already_reversed", "credit", "due_on", "line_defaulted",
  "no_surplus", "nobody_to_cover", "not_on_call", "nothing_overdue", "nothing_to_call",
  "over_credit", "over_line", "paid_out",
]

// Those that this step is in, if it was accepted.
fn hard_states(before: Model, action: Action, after: Model) -> List<HardState> {
  var states = List<HardState>()
  for was in before.lines {
    covered = before.lines[(was.covers else continue) - 1]
    now = after.lines[was.id - 1]
    is_repaid = action is :payment(_, _, _) and now.returned > was.returned
    if is_repaid and now.held() > 0 { states.push(:cover_is_partly_repaid) }
    if is_repaid and was.is_defaulted { states.push(:cover_in_default_is_repaid) }
    if is_repaid and covered.covers is not none { states.push(:cover_for_cover_is_repaid) }
    if now != was and before.is_disputed(was) and after.is_disputed(now) {
      states.push(:disputed_cover_is_reduced)
    }

    if action is :uphold(_, _, _) and now.returned > was.returned {
      states.push(:paid_cover_is_withdrawn)
    }

    if action is :true_up(_) and now.returned > was.returned and now.held() + now.owed() > 0 {
      states.push(:true_up_returns_part_of_cover)
    }

    if action is :true_up(_) and now != was and covered.covers is not none {
      states.push(:true_up_shrinks_cover_for_cover)
    }

    if now.paid < was.paid { states.push(:paid_cover_bounces) }
    if after.lines[before.lines.size..].any(line => line.covers == was.id)
        and action is :reversal(_, _) {
      states.push(:cover_is_covered_again)
    }
  }

  if action is :payment(member_id, amount, _) {
    held = before.cover_for(member_id).filter(line => line.held() > 0)
    if amount < held.sum(line => line.held())
        and held.any(line => line.segment_id != held[0].segment_id) {
      states.push(:repayment_spans_segments)
    }

    if not held.is_empty()
        and not held.any(line => before.is_under(line, before.in_paying_order(member_id)[0].id)) {
      states.push(:cover_is_repaid_before_earlier_line)
    }

    unpaid = after.in_paying_order(member_id).filter(line => not after.is_disputed(line))
    for line in before.in_paying_order(member_id) {
      if not model.is_named_by(action, line) { continue }
      if before.is_disputed(line) { states.push(:named_line_is_disputed) }
      if not held.is_empty() and not held.any(cover => before.is_under(cover, line.id)) {
        states.push(:cover_is_repaid_before_named_line)
      }

      if after.lines[line.id - 1].paid > line.paid
          and unpaid.any(other => other.call_id < line.call_id and other.due_on <= line.due_on) {
        states.push(
          if line.covers is none {
            :named_advance_is_paid_early
          } else {
            :named_cover_is_paid_early
          }
        )
      }
    }
  }

  if action is :reversal(_, _) and after.defaulters().any(id => not before.defaulters().has(id)) {
    states.push(:reversal_renews_default)
  }

  if action is :reject(_) and after.lines != before.lines { states.push(:rejected_line_is_paid) }
  if action is :declare_default(_, _) and after.call_count == before.call_count {
    states.push(:nobody_can_cover)
  }

  if action is :call(_, _)
      and before.disputes.any(each => each.status == :open and each.subject is :invoice_line(_)) {
    states.push(:call_is_made_while_cost_is_disputed)
  }

  states
}

test "the random histories reach each hard state and each refusal" {
  var by_state = Map<HardState, Int>(), by_refusal = Map<Text, Int>()
  for seed in 0..100 {
    var books = Model { today: api.today() }, states = Set<HardState>(), refusals = Set<Text>()
    for action in random_actions(u64(seed), api.today()) {
      before = copy books
      if books.attempt(action) is some(code) {
        refusals.add(code)
      } else {
        states.extend(hard_states(before, action, books))
      }
    }

    for state in states { by_state.increment(state) }
    for code in refusals { by_refusal.increment(code) }
  }

  // Each has to come up in at least three histories.
  expect HardState.all.filter(state => (by_state.get(state) else 0) < 3) == []
  expect by_refusal.keys().sorted() == every_refusal
  expect by_refusal.keys().filter(code => by_refusal[code] < 3) == []
}

// ## Playing it

// The model numbers its records without gaps, so these lists have the server's ids.
data History {
  books: Model,
  members: List<Member>,
  call_ids: List<Int> = [],
  dispute_ids: List<Int> = [],
  invoice_ids: List<Int> = [],
  transfer_ids: List<Int> = [],
  step_count: Int = 0,
}

fn History.set_up() -> History {
  members = ["ann", "bo", "cy", "di", "ed"].map(name => scenes.add_member(name))
  for at, percents in model.shares {
    owners = member_ids.filter(id => model.owns(id, at + 1)).reversed()
    expect scenes.post_segment("S{at}", owners.map(id => (id, percents[id - 1]))).status() == 201
  }

  History { books: Model { today: api.today() }, members }
}

fn History.send(self, action: Action) -> Reply {
  reference = "N-{@step_count}"
  match action {
    :next_day => {
      scenes.next_day()
      admin().get("/healthz")
    }
    :budget(segment_id, amount, needed_on) => scenes.post_budget(segment_id, amount, "{needed_on}")
    :close(id) => admin().post("/budget-lines/{id}/close", "")
    :invoice(lines) => scenes.post_invoice(reference, lines)
    :credit_note(id, amount) => scenes.post_credit_note(id, reference, amount)
    :call(through, due_on) => scenes.post_call("{through}", "{due_on}")
    :payment(member_id, amount, call_id) => {
      named = call_id.map(id => @call_ids[id - 1])
      scenes.post_transfer("/payments", member_id, amount, reference, named)
    }
    :payout(member_id, amount) => scenes.post_transfer("/payouts", member_id, amount, reference)
    :declare_default(member_id, due_on) => scenes.post_default(@members[member_id - 1], "{due_on}")
    :dispute(member_id, subject) => match subject {
      :invoice_line(id) => scenes.post_dispute(@members[member_id - 1].client, "invoice", id)
      :call_line(id) => scenes.post_dispute(@members[member_id - 1].client, "call", id)
    }
    :reject(id) => scenes.post_decision(@dispute_ids[id - 1], "reject")
    :uphold(id, credit, due_on) => {
      part = if credit is some(amount) { ",\"credit\":{amount}" } else { "" }
      scenes.post_decision(@dispute_ids[id - 1], "uphold", ",\"due_on\":\"{due_on}\"{part}")
    }
    :true_up(segment_id) => scenes.post_true_up(segment_id)
    :reversal(id, due_on) =>
      scenes.post_reversal(@transfer_ids[id - 1], due_on.map(date => "{date}"))
  }
}

fn History.play(edit self, action: Action) {
  @step_count += 1
  reply = @send(action)
  before = copy @books
  if @books.attempt(action) is some(code) {
    if model.missing_fields.has(code) {
      expect reply.status() == 400 and reply.text_at("field") == code
    } else {
      expect scenes.is_refused(reply, 409, code)
    }
  } else {
    expect reply.status() is 200 | 201 | 204
    match action {
      :payment(_, _, _) | :payout(_, _) => @transfer_ids.push(reply.int_at("id"))
      :reversal(_, _) => expect reply.contains("call_id") == (@books.call_count > @call_ids.size)
      :invoice(_) => @invoice_ids.push(reply.int_at("id"))
      :dispute(_, _) => @dispute_ids.push(reply.int_at("id"))
      :true_up(_) => expect @books.true_ups.last() == entries_of(reply)
      else => {}
    }
  }

  if @books.call_count > @call_ids.size {
    @call_ids.push(admin().get("/calls").int_at("items.{@call_ids.size}.id"))
    @expect_call(@call_ids.size)
  }

  for member in @members {
    expect json.decode_strict<Statement>(scenes.statement(member).body)
      == statement_of(@books, member.id)
  }

  expect_no_harm(before, action, @books)
}

// ## What reversing a payment must never do
// This doesn't use the model's rules for a reversal, in case those are wrong too.

fn expect_no_harm(before: Model, action: Action, after: Model) {
  :reversal(id, _) = action else return
  transfer = before.transfers[id - 1]
  if transfer.amount < 0 { return }
  expect_fair_fresh_cover(before, after)
  expect_named_money_last(before, after, transfer.member_id)
}

// What the member paid by naming a call is taken only once its other money has gone, unless some of
// its money was in a line that has been in default.
fn expect_named_money_last(before: Model, after: Model, member_id: Int) {
  call_ids = List.filled_by(before.call_count, i => i + 1)
  is_kept = call_ids.all(id => {
    after.held_on(member_id, id)
      >= min(after.named_on(member_id, id), before.held_on(member_id, id))
  })

  has_no_other = after.credits[member_id - 1] == 0
    and call_ids.all(id => after.held_on(member_id, id) <= after.named_on(member_id, id))
  had_paid_default =
    before.lines.any(line => line.member_id == member_id and line.is_defaulted and line.held() > 0)
  expect is_kept or has_no_other or had_paid_default
}

// Fresh cover adds up to what's newly owed, and takes nobody above its part of that line's cover.
fn expect_fair_fresh_cover(before: Model, after: Model) {
  for was in before.lines {
    cover = after.lines.filter(line => line.covers == was.id)
    if cover.is_empty() { continue }

    fresh = cover.filter(line => line.id > before.lines.size)
    expect fresh.sum(line => line.amount) == after.lines[was.id - 1].owed() - was.owed()

    owners = member_ids.filter(id => not after.excused_from(was.id).has(id))
    weights = model.shares[was.segment_id - 1].map(percent => percent.units)
    whole = owners.sum(id => weights[id - 1])
    total = owners.sum(id => after.present_cover(id, was.id).units)
    for line in fresh {
      mine = after.present_cover(line.member_id, was.id).units
      expect owners.has(line.member_id) and (mine - 1) * whole < total * weights[line.member_id - 1]
    }
  }
}

// ## What the server should show

data Statement is Json {
  member_id: Int,
  as_of: Date,
  credit: Money,
  unspent: Money,
  owed: Money,
  overdue: Money,
  is_in_default: Bool,
  segments: List<Account>,
  unpaid_lines: List<UnpaidLine>,
}

data Account is Json {
  segment_id: Int,
  called: Money,
  advanced: Money,
  cost: Money,
  disputed_cost: Money,
  unspent: Money,
  carried_forward: Money,
  owed: Money,
  overdue: Money,
  cover_paid: Money,
  cover_repaid: Money,
}

data UnpaidLine is Json {
  id: Int,
  segment_id: Int,
  due_on: Date,
  owed: Money,
  is_overdue: Bool,
  is_disputed: Bool,
}

fn statement_of(books: Model, member_id: Int) -> Statement {
  unpaid = books.in_paying_order(member_id)
  segments =
    [1, 2, 3].filter(id => model.owns(member_id, id)).map(id => account_of(books, member_id, id))
  Statement {
    member_id,
    as_of: books.today,
    credit: books.credits[member_id - 1],
    unspent: segments.sum(account => account.unspent),
    owed: unpaid.sum(line => line.owed()),
    overdue: unpaid.filter(line => books.is_overdue(line)).sum(line => line.owed()),
    is_in_default: books.defaulters().has(member_id),
    segments,
    unpaid_lines: unpaid.map(line => UnpaidLine {
      id: line.id,
      segment_id: line.segment_id,
      due_on: line.due_on,
      owed: line.owed(),
      is_overdue: books.is_overdue(line),
      is_disputed: books.is_disputed(line),
    }),
  }
}

fn account_of(books: Model, member_id: Int, segment_id: Int) -> Account {
  (lines, parts) = (books.lines_of(member_id, segment_id), books.parts(member_id, segment_id))
  cover = lines.filter(line => line.covers is not none)
  advanced = lines.filter(line => line.covers is none).sum(line => line.held())
  cost = parts.sum(part => part.cost)
  Account {
    segment_id,
    called: books.called(member_id, segment_id),
    advanced,
    cost,
    disputed_cost: parts.sum(part => part.disputed),
    unspent: max(advanced - cost, 0),
    carried_forward: books.adjustment(member_id, segment_id, 0),
    owed: lines.sum(line => line.owed()),
    overdue: lines.filter(line => books.is_overdue(line)).sum(line => line.owed()),
    cover_paid: cover.sum(line => line.paid),
    cover_repaid: cover.sum(line => line.returned),
  }
}

fn entries_of(true_up: Reply) -> List<model.Entry> {
  List.filled_by(true_up.int_at("members.size"), i => model.Entry {
    member_id: true_up.int_at("members.{i}.member_id"),
    released: scenes.money_at(true_up, "members.{i}.released"),
    returned: scenes.money_at(true_up, "members.{i}.returned"),
  })
}

data ShownLine is Json {
  id: Int,
  member_id: Int,
  segment_id: Int,
  budget: Money,
  adjustment: Money,
  amount: Money,
  paid: Money,
  returned: Money,
  released: Money,
  owed: Money,
  covers_line_id: Int?,
  is_defaulted: Bool,
}

fn shown(line: CallLine) -> ShownLine {
  CallLine {
    id,
    member_id,
    segment_id,
    budget,
    amount,
    paid,
    returned,
    released,
    is_defaulted,
    ..,
  } = line

  ShownLine {
    id,
    member_id,
    segment_id,
    budget,
    amount,
    paid,
    returned,
    released,
    is_defaulted,
    adjustment: if line.covers is none { amount - budget } else { 0 },
    owed: line.owed(),
    covers_line_id: line.covers,
  }
}

// The administrator sees all of a call's lines, and a member sees only its own.
fn History.expect_call(self, id: Int, member: Member? = none) {
  lines = @books.lines.filter(
    line => line.call_id == id and (member is none or member?.id == line.member_id)
  )
  reply = (member?.client else admin()).get("/calls/{@call_ids[id - 1]}")
  if lines.is_empty() {
    expect reply.status() == 404
    return
  }

  expect json.decode_strict<List<ShownLine>>(reply.json_at("lines")) == lines.map(shown)
  expect scenes.money_at(reply, "total") == lines.sum(line => line.amount)
  if lines[0].covers is some(covered_id) {
    expect reply.int_at("defaulter_id") == @books.lines[covered_id - 1].member_id
  }
}

fn History.expect_invoices(self) {
  for id in @invoice_ids {
    invoice = admin().get("/invoices/{id}")
    var total = Money(0)
    for i in 0..invoice.int_at("lines.size") {
      line = @books.invoice_lines[invoice.int_at("lines.{i}.id") - 1]
      segment_id = @books.budget_lines[line.budget_line_id - 1].segment_id
      owners = member_ids.filter(each => model.owns(each, segment_id))
      path = "lines.{i}.portions"
      expect scenes.amounts(invoice, path) == owners.map(each => (each, line.portions[each - 1]))
      expect scenes.amounts(invoice, path, "credited")
        == owners.map(each => (each, line.credited[each - 1]))
      total += line.portions.sum()
    }

    expect scenes.money_at(invoice, "total") == total
  }
}

// ## Winding up
// This checks the outcome without the model's rules for calls and cover, in case those are wrong
// too.

fn History.paid_in(self, member: Member) -> Money {
  @books.transfers
    .filter(transfer => transfer.member_id == member.id and not transfer.is_reversed)
    .sum(transfer => transfer.amount)
}

fn History.wind_up(edit self) {
  for at, dispute in copy @books.disputes {
    if dispute.status != :open { continue }

    // Whatever has happened to an invoice's line, a dispute about it can go either way at no cost.
    is_upheld = dispute.subject is :invoice_line(_) and at % 2 == 0
    @play(if is_upheld { :uphold(at + 1, some(0), @books.today) } else { :reject(at + 1) })
    expect @books.disputes[at].status != :open
  }

  for id in 1..=@books.budget_lines.size {
    if not @books.budget_lines[id - 1].is_closed { @play(:close(id)) }
  }

  @play(:call(@books.today, @books.today))
  for member_id in member_ids {
    owed = scenes.money_at(scenes.statement(@members[member_id - 1]), "owed")
    if owed > 0 { @play(:payment(member_id, owed, none)) }
  }
}

// Once every segment is trued up, all that a member has paid beyond its costs is its credit.
fn History.expect_surplus_back(edit self) {
  for segment_id in 1..=model.shares.size { @play(:true_up(segment_id)) }
  for member in @members {
    last = json.decode<Statement>(scenes.statement(member).body)
    expect last.segments.all(account => account.carried_forward == 0)
    expect last.credit == @paid_in(member) - last.segments.sum(account => account.cost)
  }
}

fn History.expect_only_own_costs(self, member: Member) {
  last = json.decode<Statement>(scenes.statement(member).body)
  expect last.owed == 0 and last.overdue == 0
  var accounted_for = last.credit
  for account in last.segments {
    cost = @books.parts(member.id, account.segment_id).sum(part => part.cost)
    expect account.advanced == cost + account.unspent
      and account.carried_forward == -account.unspent
    expect account.cover_paid == account.cover_repaid
    accounted_for += cost + account.unspent
  }

  expect accounted_for == @paid_in(member)
}

test "the server agrees with the model, and in the end each member has paid its own costs and no cover" (
  seed: u64,
) {
  set_time_limit(120s)
  with_server(() => {
    var history = History.set_up()
    for action in random_actions(seed, history.books.today) { history.play(action) }
    history.expect_invoices()
    for id in 1..=history.call_ids.size {
      history.expect_call(id)
      for member in history.members { history.expect_call(id, member) }
    }

    history.wind_up()
    for member in history.members { history.expect_only_own_costs(member) }
    history.expect_surplus_back()
  })
}

test "it agrees with the model when most steps are wires and their reversals" (seed: u64) {
  set_time_limit(120s)
  with_server(() => {
    var history = History.set_up()
    mix: Mix = if seed % 2 == 0 { :wires_and_defaults } else { :wires_and_calls }
    for action in random_actions(seed, history.books.today, mix) { history.play(action) }
  })
}
