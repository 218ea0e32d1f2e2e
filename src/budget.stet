// What the administrator expects each piece of work to cost.
import error
import json { Json }
import sql { Row }
import time { Date }
import server/db { Page, Tx }
import server/http { Created }
import server/row
import server/verbs { Verbs }
import ./access { Admin, Viewer }
import ./api { Added, Description, Paging }
import ./money { AmountOrZero, Money }

pub fn add_routes(edit router: http.Router<Text>) {
  router.change("POST /budget-lines", add_line)
  router.read("GET /budget-lines", list_lines)
  router.change("POST /budget-lines/:id/close", close_line)
}

// The amount is zero for work that nobody foresaw, whose whole cost is then an overrun.
data NewLine is Json, Row {
  segment_id: Int,
  description: Description,
  amount: AmountOrZero,
  needed_on: Date,
}

fn add_line(admin: Admin, edit tx: Tx, new: NewLine) -> Created<Added> {
  if tx.find<Added>(admin.segments(), new.segment_id) is none {
    fail error.not_found("that segment wasn't found")
  }

  Created(row.required(tx.execute_one<Added>("""
    insert into {admin.budget_lines()} (segment_id, description, amount, needed_on)
    values ({new.segment_id}, {new.description}, {new.amount}, {new.needed_on}) returning id
    """)))
}

data BudgetLine is Json, Row {
  id: Int,
  segment_id: Int,
  description: Text,
  amount: Money,
  needed_on: Date,
  call_id: Int?,
  is_closed: Bool,
}

data Filter is http.Query { segment_id: Int? = none }

fn list_lines(viewer: Viewer, filter: Filter, paging: Paging) -> Page<BudgetLine> {
  var lines = viewer.budget_lines()
  if filter.segment_id is some(id) { lines = lines.where("segment_id = {id}") }
  db.page<BudgetLine>(lines, "id", paging.page())
}

// Says that no more invoices are expected, so that what's left of the advance is carried forward.
fn close_line(admin: Admin, edit tx: Tx, id: Int) {
  tx.must_change("update {admin.budget_lines()} set is_closed = true where id = {id}")
}
