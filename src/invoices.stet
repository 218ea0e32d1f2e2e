// Suppliers' invoices. Each line is a cost of one budget line, and is divided among the owners of
// that line's segment as it's entered.
import error
import format
import json { Json }
import sql { Row }
import time { Date }
import server/db { Page, Tx }
import server/http { Created }
import server/row
import server/verbs { Verbs }
import ./access { Admin, Viewer }
import ./api { Description, Name, Paging }
import ./money { Amount, Money, Portion }
import ./references
import ./segments

pub fn add_routes(edit router: http.Router<Text>) {
  router.change("POST /invoices", add_invoice)
  router.read("GET /invoices", list_invoices)
  router.query("GET /invoices/:id", show_invoice)
}

data NewLine is Json { budget_line_id: Int, description: Description, amount: Amount }
type NewLines = List<NewLine> where 1 <= it.size <= 200

data NewInvoice is Json {
  supplier: Name,
  reference: Name,
  issued_on: Date,
  total: Amount,
  lines: NewLines,
}

data AddedInvoice is Json { id: Int, line_ids: List<Int> }

fn add_invoice(admin: Admin, edit tx: Tx, new: NewInvoice) -> Created<AddedInvoice> {
  if new.lines.sum(line => line.amount) != new.total {
    fail error.bad_request("the lines don't add up to the total", code: "total_differs")
  }

  (supplier_key, reference_key) =
    (references.key_of(new.supplier), references.key_of(new.reference))
  if references.is_held_by_invoice(admin, edit tx, supplier_key, reference_key) {
    fail error.conflict("that invoice has been entered", code: "duplicate_invoice")
  }

  id = row.required(tx.execute_one<Int>("""
    insert into {admin.invoices()}
      (supplier, supplier_key, reference, reference_key, issued_on, total)
    values (
      {new.supplier}, {supplier_key}, {new.reference}, {reference_key}, {new.issued_on}, {new.total})
    returning id
    """))

  var line_ids = List<Int>()
  for line in new.lines { line_ids.push(add_line(admin, edit tx, id, line)) }
  Created(AddedInvoice { id, line_ids })
}

data PortionRow is Row { invoice_line_id: Int, segment_id: Int, portion: Portion }

fn add_line(admin: Admin, edit tx: Tx, invoice_id: Int, line: NewLine) -> Int {
  segment_id = tx.one<Int>(
    "select segment_id from {admin.budget_lines()} where id = {line.budget_line_id}"
  ) else fail error.not_found("a line's budget line wasn't found")

  id = row.required(tx.execute_one<Int>("""
    insert into {admin.invoice_lines()} (invoice_id, budget_line_id, segment_id, description, amount)
    values ({invoice_id}, {line.budget_line_id}, {segment_id}, {line.description}, {line.amount})
    returning id
    """))

  portions = money.apportion(line.amount, segments.shares_of(admin.viewer(), edit tx, segment_id))
  rows = portions.map(portion => PortionRow { invoice_line_id: id, segment_id, portion })
  _ = tx.insert_all(admin.portions(), rows)
  id
}

data Heading is Json, Row { id: Int, supplier: Text, reference: Text, issued_on: Date }

fn list_invoices(viewer: Viewer, paging: Paging) -> Page<Heading> {
  db.page<Heading>(viewer.invoices(), "id", paging.page())
}

data Line is Json, Row {
  id: Int,
  budget_line_id: Int,
  segment_id: Int,
  description: Text,
  amount: Money,
}

data ShownPortion is Json, Row { member_id: Int, amount: Money, credited: Money }
data CreditNote is Json, Row { id: Int, reference: Text, amount: Money }

data DividedLine is Json {
  line: format.Flat<Line>,
  portions: List<ShownPortion>,
  credit_notes: List<CreditNote>,
}

// `total` is that of the lines shown, since a member doesn't see other segments' costs.
data Invoice is Json { heading: format.Flat<Heading>, total: Money, lines: List<DividedLine> }

fn show_invoice(viewer: Viewer, edit tx: Tx, id: Int) -> Invoice {
  heading = error.found(tx.find<Heading>(viewer.invoices(), id))
  lines = tx.all<Line>("select * from {viewer.invoice_lines()} where invoice_id = {id} order by id")
  var divided = List<DividedLine>()
  for line in lines {
    divided.push(DividedLine {
      line: format.Flat(line),
      portions: tx.all<ShownPortion>(
        "select * from {viewer.portions()} where invoice_line_id = {line.id} order by member_id"
      ),
      credit_notes: tx.all<CreditNote>(
        "select * from {viewer.credit_notes()} where invoice_line_id = {line.id} order by id"
      ),
    })
  }

  Invoice { heading: format.Flat(heading), total: lines.sum(line => line.amount), lines: divided }
}
