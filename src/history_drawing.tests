// Draws random histories. It looks at the model, since blind choices would seldom get as far as a
// default on cover.
import random
import time { Date }
import ./api
import ./model { Action, Model, member_ids }
import ./money { Money }

fn any_amount(edit rng: random.Rng) -> Money {
  Money.units(1 + rng.below(if rng.below(8) == 0 { 5 } else { 9999 }))
}

// All of it, a cent too much, or more often a part.
fn part_of(edit rng: random.Rng, whole: Money) -> Money {
  match rng.below(6) {
    0 => max(whole, 0.01)
    1 => whole + 0.01
    else => Money.units(1 + rng.below(max(whole.units, 1)))
  }
}

fn any_id(edit rng: random.Rng, count: Int) -> Int? {
  if count == 0 { none } else { 1 + rng.below(count) }
}

// Half of all payments name no call. Most others name one on which their member owes something.
fn any_call(edit rng: random.Rng, books: Model, member_id: Int) -> Int? {
  match rng.below(6) {
    0 => any_id(edit rng, books.call_count)
    1 | 2 => rng.choice(books.in_paying_order(member_id).map(line => line.call_id))
    else => none
  }
}

// How often each kind of step is drawn, in each mix.
table Kind             | varied: Int | wires_and_defaults: Int | wires_and_calls: Int {
  budget               | 2           | 1                       | 2
  close                | 1           | 0                       | 0
  invoice              | 2           | 0                       | 0
  credit_note          | 1           | 0                       | 0
  call                 | 3           | 1                       | 2
  defaulters_payment   | 3           | 3                       | 0
  payment              | 4           | 5                       | 7
  payout               | 2           | 0                       | 0
  next_day             | 3           | 1                       | 0
  declare_default      | 3           | 1                       | 0
  dispute_invoice_line | 2           | 0                       | 0
  dispute_call_line    | 4           | 1                       | 0
  reject               | 2           | 0                       | 0
  true_up              | 3           | 0                       | 1
  reversal             | 6           | 3                       | 5
  uphold               | 4           | 1                       | 0
}

pub type Mix = varied | wires_and_defaults | wires_and_calls

fn Mix.weight_of(self, kind: Kind) -> Int {
  match self {
    :varied => kind.varied
    :wires_and_defaults => kind.wires_and_defaults
    :wires_and_calls => kind.wires_and_calls
  }
}

fn any_kind(edit rng: random.Rng, mix: Mix) -> Kind {
  kinds = Kind.all.flat_map(kind => List.filled(mix.weight_of(kind), kind))
  kinds[rng.below(kinds.size)]
}

// Returns none if there's nothing to do it to.
fn choose(edit rng: random.Rng, books: Model, mix: Mix) -> Action? {
  due_on = books.in_days(rng.below(3) / 2)
  unpaid = books.lines.filter(line => line.owed() > 0)
  open = List
    .filled_by(books.disputes.size, i => i + 1)
    .filter(id => books.disputes[id - 1].status == :open)
  match any_kind(edit rng, mix) {
    :budget => :budget(
      1 + rng.below(4) % 3,
      if rng.below(6) == 0 { 0 } else { any_amount(edit rng) },
      due_on,
    )
    :close => :close(try any_id(edit rng, books.budget_lines.size))
    :invoice => {
      var lines = List<(Int, Money)>()
      for _ in 0..=rng.below(3) {
        lines.push((try any_id(edit rng, books.budget_lines.size), any_amount(edit rng)))
      }

      :invoice(lines)
    }
    :credit_note => {
      id = try any_id(edit rng, books.invoice_lines.size)
      :credit_note(id, part_of(edit rng, books.invoice_lines[id - 1].charged().sum()))
    }
    :call => :call(books.in_days(rng.below(2)), due_on)
    :defaulters_payment => {
      line = try rng.choice(unpaid.filter(line => line.is_defaulted))
      :payment(
        line.member_id,
        part_of(edit rng, line.owed()),
        any_call(edit rng, books, line.member_id),
      )
    }
    :payment => {
      member_id = (try rng.choice(unpaid)).member_id
      :payment(
        member_id,
        part_of(edit rng, books.in_paying_order(member_id).sum(line => line.owed())),
        any_call(edit rng, books, member_id),
      )
    }
    :payout => {
      in_credit = member_ids.filter(id => books.credits[id - 1] > 0)
      member_id = rng.choice(in_credit) else (1 + rng.below(5))
      :payout(member_id, part_of(edit rng, books.credits[member_id - 1]))
    }
    :next_day => :next_day
    :declare_default => :declare_default((try rng.choice(unpaid)).member_id, due_on)
    :dispute_invoice_line => {
      id = try any_id(edit rng, books.invoice_lines.size)
      segment_id = books.budget_lines[books.invoice_lines[id - 1].budget_line_id - 1].segment_id
      :dispute(
        try rng.choice(member_ids.filter(each => model.owns(each, segment_id))),
        :invoice_line(id),
      )
    }
    :dispute_call_line => {
      wants_cover = rng.below(3) > 0
      lines = books.lines.filter(line => (line.covers is not none) == wants_cover)
      wants_paid = rng.below(3) == 0
      line = try rng.choice(lines.filter(line => line.held() > 0 or not wants_paid))
      :dispute(line.member_id, :call_line(line.id))
    }
    :reject => :reject(try (rng.choice(open) else any_id(edit rng, books.disputes.size)))
    :true_up => {
      // There's seldom a surplus until a budget line is closed.
      segment_id = (try rng.choice(books.lines)).segment_id
      has_surplus = member_ids.any(id => books.adjustment(id, segment_id, 0) < 0)
      reserved = books.budget_lines.find_where(
        line => line.segment_id == segment_id and line.is_called and not line.is_closed
      )
      if not has_surplus and reserved is some(at) { :close(at + 1) } else { :true_up(segment_id) }
    }
    :reversal => {
      // It looks for a member who has paid a line in default, or has been paid out.
      paid_late = books.lines.filter(line => line.is_defaulted and line.held() > 0)
      likely_ids = match rng.below(4) {
        0 => paid_late.map(line => line.member_id)
        1 => paid_late.filter(line => line.covers is not none).map(line => line.member_id)
        2 => books.transfers.filter(each => each.amount < 0).map(each => each.member_id)
        else => copy member_ids
      }

      ids = List
        .filled_by(books.transfers.size, i => i + 1)
        .filter(id => likely_ids.has(books.transfers[id - 1].member_id))
      :reversal(try rng.choice(ids), if rng.below(5) == 0 { none } else { due_on })
    }
    :uphold => {
      id = try rng.choice(open)
      :invoice_line(line_id) = books.disputes[id - 1].subject else return :uphold(id, none, due_on)
      credit = part_of(edit rng, books.invoice_lines[line_id - 1].charged().sum())
      match rng.below(3) {
        0 => :uphold(id, credit, due_on)
        1 => :uphold(id, some(0), due_on)
        else => :uphold(id, none, due_on)
      }
    }
  }
}

pub fn random_actions(seed: u64, today: Date, mix: Mix = :varied) -> List<Action> {
  var rng = random.new(seed), books = Model { today }, actions = List<Action>()
  for segment_id in 1..=3 {
    actions.push(:budget(segment_id, any_amount(edit rng), today))
  }

  actions.extend([:call(today, today), :next_day])
  for action in actions { _ = books.attempt(action) }

  while actions.size < 70 {
    action = choose(edit rng, books, mix) else continue
    _ = books.attempt(action)
    actions.push(action)
  }

  actions
}

// ## What they have to reach

type HardState =
  | cover_is_partly_repaid
  | cover_in_default_is_repaid
  | cover_for_cover_is_repaid
  | disputed_cover_is_reduced
  | paid_cover_is_withdrawn
  | true_up_returns_part_of_cover
  | true_up_shrinks_cover_for_cover
  | paid_cover_bounces
  | cover_is_covered_again
  | repayment_spans_segments
  | cover_is_repaid_before_earlier_line
  | named_line_is_disputed
  | cover_is_repaid_before_named_line
  | named_advance_is_paid_early
  | named_cover_is_paid_early
  | reversal_renews_default
  | rejected_line_is_paid
  | nobody_can_cover
  | call_is_made_while_cost_is_disputed

const every_refusal: List<Text> = [
  "already_decided", "already_disputed", "already_reversed", "credit", "due_on", "line_defaulted",
  "no_surplus", "nobody_to_cover", "not_on_call", "nothing_overdue", "nothing_to_call",
  "over_credit", "over_line", "paid_out",
]

// Those that this step is in, if it was accepted.
fn hard_states(before: Model, action: Action, after: Model) -> List<HardState> {
  var states = List<HardState>()
  for was in before.lines {
    covered = before.lines[(was.covers else continue) - 1]
    now = after.lines[was.id - 1]
    is_repaid = action is :payment(_, _, _) and now.returned > was.returned
    if is_repaid and now.held() > 0 { states.push(:cover_is_partly_repaid) }
    if is_repaid and was.is_defaulted { states.push(:cover_in_default_is_repaid) }
    if is_repaid and covered.covers is not none { states.push(:cover_for_cover_is_repaid) }
    if now != was and before.is_disputed(was) and after.is_disputed(now) {
      states.push(:disputed_cover_is_reduced)
    }

    if action is :uphold(_, _, _) and now.returned > was.returned {
      states.push(:paid_cover_is_withdrawn)
    }

    if action is :true_up(_) and now.returned > was.returned and now.held() + now.owed() > 0 {
      states.push(:true_up_returns_part_of_cover)
    }

    if action is :true_up(_) and now != was and covered.covers is not none {
      states.push(:true_up_shrinks_cover_for_cover)
    }

    if now.paid < was.paid { states.push(:paid_cover_bounces) }
    if after.lines[before.lines.size..].any(line => line.covers == was.id)
        and action is :reversal(_, _) {
      states.push(:cover_is_covered_again)
    }
  }

  if action is :payment(member_id, amount, _) {
    held = before.cover_for(member_id).filter(line => line.held() > 0)
    if amount < held.sum(line => line.held())
        and held.any(line => line.segment_id != held[0].segment_id) {
      states.push(:repayment_spans_segments)
    }

    if not held.is_empty()
        and not held.any(line => before.is_under(line, before.in_paying_order(member_id)[0].id)) {
      states.push(:cover_is_repaid_before_earlier_line)
    }

    unpaid = after.in_paying_order(member_id).filter(line => not after.is_disputed(line))
    for line in before.in_paying_order(member_id) {
      if not model.is_named_by(action, line) { continue }
      if before.is_disputed(line) { states.push(:named_line_is_disputed) }
      if not held.is_empty() and not held.any(cover => before.is_under(cover, line.id)) {
        states.push(:cover_is_repaid_before_named_line)
      }

      if after.lines[line.id - 1].paid > line.paid
          and unpaid.any(other => other.call_id < line.call_id and other.due_on <= line.due_on) {
        states.push(
          if line.covers is none {
            :named_advance_is_paid_early
          } else {
            :named_cover_is_paid_early
          }
        )
      }
    }
  }

  if action is :reversal(_, _) and after.defaulters().any(id => not before.defaulters().has(id)) {
    states.push(:reversal_renews_default)
  }

  if action is :reject(_) and after.lines != before.lines { states.push(:rejected_line_is_paid) }
  if action is :declare_default(_, _) and after.call_count == before.call_count {
    states.push(:nobody_can_cover)
  }

  if action is :call(_, _)
      and before.disputes.any(each => each.status == :open and each.subject is :invoice_line(_)) {
    states.push(:call_is_made_while_cost_is_disputed)
  }

  states
}

test "the random histories reach each hard state and each refusal" {
  var by_state = Map<HardState, Int>(), by_refusal = Map<Text, Int>()
  for seed in 0..100 {
    var books = Model { today: api.today() }, states = Set<HardState>(), refusals = Set<Text>()
    for action in random_actions(u64(seed), api.today()) {
      before = copy books
      if books.attempt(action) is some(code) {
        refusals.add(code)
      } else {
        states.extend(hard_states(before, action, books))
      }
    }

    for state in states { by_state.increment(state) }
    for code in refusals { by_refusal.increment(code) }
  }

  // Each has to come up in at least three histories.
  expect HardState.all.filter(state => (by_state.get(state) else 0) < 3) == []
  expect by_refusal.keys().sorted() == every_refusal
  expect by_refusal.keys().filter(code => by_refusal[code] < 3) == []
}
