// What the server should show, going by the model.
import json { Json }
import time { Date }
import server/scenarios { Reply }
import ./model { CallLine, Model, member_ids }
import ./money { Money }
import ./scenes { Member }

// ## Statements

pub data Statement is Json {
  member_id: Int,
  as_of: Date,
  credit: Money,
  unspent: Money,
  owed: Money,
  overdue: Money,
  is_in_default: Bool,
  segments: List<Account>,
  unpaid_lines: List<UnpaidLine>,
}

pub data Account is Json {
  segment_id: Int,
  called: Money,
  advanced: Money,
  cost: Money,
  disputed_cost: Money,
  unspent: Money,
  carried_forward: Money,
  owed: Money,
  overdue: Money,
  cover_paid: Money,
  cover_repaid: Money,
}

pub data UnpaidLine is Json {
  id: Int,
  segment_id: Int,
  due_on: Date,
  owed: Money,
  is_overdue: Bool,
  is_disputed: Bool,
}

pub fn read_statement(member: Member) -> Statement {
  json.decode_strict<Statement>(scenes.statement(member).body)
}

pub fn statement_of(books: Model, member_id: Int) -> Statement {
  unpaid = books.in_paying_order(member_id)
  segments =
    [1, 2, 3].filter(id => model.owns(member_id, id)).map(id => account_of(books, member_id, id))
  Statement {
    member_id,
    as_of: books.today,
    credit: books.credits[member_id - 1],
    unspent: segments.sum(account => account.unspent),
    owed: unpaid.sum(line => line.owed()),
    overdue: unpaid.filter(line => books.is_overdue(line)).sum(line => line.owed()),
    is_in_default: books.defaulters().has(member_id),
    segments,
    unpaid_lines: unpaid.map(line => UnpaidLine {
      id: line.id,
      segment_id: line.segment_id,
      due_on: line.due_on,
      owed: line.owed(),
      is_overdue: books.is_overdue(line),
      is_disputed: books.is_disputed(line),
    }),
  }
}

fn account_of(books: Model, member_id: Int, segment_id: Int) -> Account {
  (lines, parts) = (books.lines_of(member_id, segment_id), books.parts(member_id, segment_id))
  cover = lines.filter(line => line.covers is not none)
  advanced = lines.filter(line => line.covers is none).sum(line => line.held())
  cost = parts.sum(part => part.cost)
  Account {
    segment_id,
    called: books.called(member_id, segment_id),
    advanced,
    cost,
    disputed_cost: parts.sum(part => part.disputed),
    unspent: max(advanced - cost, 0),
    carried_forward: books.adjustment(member_id, segment_id, 0),
    owed: lines.sum(line => line.owed()),
    overdue: lines.filter(line => books.is_overdue(line)).sum(line => line.owed()),
    cover_paid: cover.sum(line => line.paid),
    cover_repaid: cover.sum(line => line.returned),
  }
}

// ## Calls, invoices and true-ups

data ShownLine is Json {
  id: Int,
  member_id: Int,
  segment_id: Int,
  budget: Money,
  adjustment: Money,
  amount: Money,
  paid: Money,
  returned: Money,
  released: Money,
  owed: Money,
  covers_line_id: Int?,
  is_defaulted: Bool,
}

fn shown(line: CallLine) -> ShownLine {
  CallLine {
    id,
    member_id,
    segment_id,
    budget,
    amount,
    paid,
    returned,
    released,
    is_defaulted,
    ..,
  } = line

  ShownLine {
    id,
    member_id,
    segment_id,
    budget,
    amount,
    paid,
    returned,
    released,
    is_defaulted,
    adjustment: if line.covers is none { amount - budget } else { 0 },
    owed: line.owed(),
    covers_line_id: line.covers,
  }
}

// The administrator sees all of a call's lines, and a member sees only its own.
pub fn expect_call(reply: Reply, books: Model, id: Int, member_id: Int?) {
  lines = books.lines.filter(
    line => line.call_id == id and (member_id is none or member_id == line.member_id)
  )
  if lines.is_empty() {
    expect reply.status() == 404
    return
  }

  expect json.decode_strict<List<ShownLine>>(reply.json_at("lines")) == lines.map(shown)
  expect scenes.money_at(reply, "total") == lines.sum(line => line.amount)
  if lines[0].covers is some(covered_id) {
    expect reply.int_at("defaulter_id") == books.lines[covered_id - 1].member_id
  }
}

pub fn expect_invoice(invoice: Reply, books: Model) {
  var total = Money(0)
  for i in 0..invoice.int_at("lines.size") {
    line = books.invoice_lines[invoice.int_at("lines.{i}.id") - 1]
    segment_id = books.budget_lines[line.budget_line_id - 1].segment_id
    owners = member_ids.filter(each => model.owns(each, segment_id))
    path = "lines.{i}.portions"
    expect scenes.amounts(invoice, path) == owners.map(each => (each, line.portions[each - 1]))
    expect scenes.amounts(invoice, path, "credited")
      == owners.map(each => (each, line.credited[each - 1]))
    total += line.portions.sum()
  }

  expect scenes.money_at(invoice, "total") == total
}

pub fn entries_of(true_up: Reply) -> List<model.Entry> {
  List.filled_by(true_up.int_at("members.size"), i => model.Entry {
    member_id: true_up.int_at("members.{i}.member_id"),
    released: scenes.money_at(true_up, "members.{i}.released"),
    returned: scenes.money_at(true_up, "members.{i}.returned"),
  })
}
