// Cash calls. A call has a line for each member and segment that it concerns.
import error
import format
import json { Json }
import sql { Row }
import time { Date }
import server/db { Page, Tx }
import server/http { Created }
import server/row
import server/verbs { Verbs }
import ./access { Admin, Viewer }
import ./api { Paging }
import ./books
import ./money { Money, Portion }
import ./positions

pub fn add_routes(edit router: http.Router<Text>) {
  router.change("POST /calls", issue_call)
  router.read("GET /calls", list_calls)
  router.query("GET /calls/:id", show_call)
}

// The call takes every open budget line that's needed by `through` and hasn't been called.
data NewCall is Json { through: Date, due_on: Date }

data NewLine is Row {
  call_id: Int,
  member_id: Int,
  segment_id: Int,
  budget: Money,
  adjustment: Money,
  amount: Money,
}

fn issue_call(admin: Admin, edit tx: Tx, new: NewCall) -> Created<Call> {
  call_id = add_call(admin, edit tx, new.due_on)
  tx.execute("""
    update {admin.budget_lines()} set call_id = {call_id}
    where call_id is null and not is_closed and needed_on <= {new.through}
    """)

  member_ids = tx.all<Int>("select id from {admin.members()}")
  var lines = List<NewLine>()
  for standing in positions.load(admin.viewer(), edit tx, member_ids) {
    budget = standing.budget_by_call.get(call_id) else 0
    amount = standing.position.to_call(budget)
    if budget == 0 and amount == 0 { continue }

    lines.push(NewLine {
      call_id,
      member_id: standing.position.member_id,
      segment_id: standing.position.segment_id,
      budget,
      adjustment: amount - budget,
      amount,
    })
  }

  if lines.is_empty() {
    fail error.conflict("there's nothing to call", code: "nothing_to_call")
  }

  _ = tx.insert_all(admin.call_lines(), lines)
  books.settle(admin, edit tx)
  Created(show_call(admin.viewer(), edit tx, call_id))
}

pub data Cover is Row { covers_line_id: Int, segment_id: Int, portion: Portion }
data CoverLine is Row { call_id: Int, budget: Money = 0, adjustment: Money = 0, cover: Cover }

// Returns the call's id, or none if there's no cover to ask for. The books then need settling.
pub fn issue_cover(
  admin: Admin,
  edit tx: Tx,
  defaulter_id: Int,
  due_on: Date,
  covers: [Cover],
) -> Int? {
  if covers.is_empty() { return none }
  call_id = add_call(admin, edit tx, due_on, defaulter_id)
  _ = tx.insert_all(admin.call_lines(), covers.map(cover => CoverLine { call_id, cover }))
  call_id
}

// Nobody should be overdue on a call before they could have seen it.
pub fn check_due_date(due_on: Date) {
  if due_on < api.today() {
    fail error.bad_request("that due date has passed", code: "due_in_the_past")
  }
}

fn add_call(admin: Admin, edit tx: Tx, due_on: Date, defaulter_id: Int? = none) -> Int {
  check_due_date(due_on)
  row.required(tx.execute_one<Int>("""
    insert into {admin.calls()} (issued_on, due_on, defaulter_id)
    values ({api.today()}, {due_on}, {defaulter_id}) returning id
    """))
}

// A call for cover has a `defaulter_id`.
data Heading is Json, Row { id: Int, issued_on: Date, due_on: Date, defaulter_id: Int? }

fn list_calls(viewer: Viewer, paging: Paging) -> Page<Heading> {
  db.page<Heading>(viewer.calls(), "id", paging.page())
}

// The member's lines on a call, in the order that they were called. It's 404 if there's no such
// call.
pub fn line_ids(admin: Admin, edit tx: Tx, call_id: Int, member_id: Int) -> List<Int> {
  if tx.find<Heading>(admin.calls(), call_id) is none {
    fail error.not_found("that call wasn't found")
  }

  tx.all<Int>("""
    select id from {admin.call_lines()}
    where call_id = {call_id} and member_id = {member_id} order by id
    """)
}

data ShownLine is Json, Row {
  id: Int,
  member_id: Int,
  segment_id: Int,
  budget: Money,
  adjustment: Money,
  amount: Money,
  paid: Money,
  returned: Money,
  released: Money,
  owed: Money,
  covers_line_id: Int?,
  is_defaulted: Bool,
}

// `total` is that of the lines shown, since a member sees only its own.
data Call is Json { heading: format.Flat<Heading>, total: Money, lines: List<ShownLine> }

fn show_call(viewer: Viewer, edit tx: Tx, id: Int) -> Call {
  heading = error.found(tx.find<Heading>(viewer.calls(), id))
  lines = tx.all<ShownLine>("select * from {viewer.call_lines()} where call_id = {id} order by id")
  Call { heading: format.Flat(heading), total: lines.sum(line => line.amount), lines }
}
