// A member disputes one line, and the administrator upholds the dispute or rejects it.
import error
import json { Json }
import sql { Row }
import time { Date }
import server/db { Page, Tx }
import server/http { Created }
import server/verbs { Verbs }
import ./access { Admin, Member, Viewer }
import ./api { Added, Description, Paging }
import ./credit_notes
import ./money { Amount, Money }

pub fn add_routes(edit router: http.Router<Text>) {
  router.change("POST /invoice-lines/:id/disputes", dispute_invoice_line)
  router.read("GET /disputes", list_disputes)
  router.change("POST /disputes/:id/reject", reject)
  router.change("POST /disputes/:id/uphold", uphold)
}

type Status = open | upheld | rejected
Status is Json
Status is Row

data NewDispute is Json { reason: Description }

fn dispute_invoice_line(member: Member, edit tx: Tx, id: Int, new: NewDispute) -> Created<Added> {
  _ = error.found(tx.find<Added>(member.viewer().invoice_lines(), id))
  raise(member, edit tx, new, invoice_line_id: id)
}

// A member has one try at each line, or it could hold a charge off for ever.
fn raise(
  member: Member,
  edit tx: Tx,
  new: NewDispute,
  invoice_line_id: Int? = none,
) -> Created<Added> {
  added = tx.execute_one<Added>("""
    insert into {member.disputes()} (member_id, invoice_line_id, reason, raised_on)
    values ({member.id}, {invoice_line_id}, {new.reason}, {api.today()})
    on conflict do nothing returning id
    """)
    else fail error.conflict("you've disputed that line before", code: "already_disputed")

  Created(added)
}

data Dispute is Json, Row {
  id: Int,
  member_id: Int,
  invoice_line_id: Int?,
  reason: Text,
  raised_on: Date,
  status: Status,
  response: Text?,
  decided_on: Date?,
}

data Filter is http.Query { status: Status? = none }

fn list_disputes(viewer: Viewer, filter: Filter, paging: Paging) -> Page<Dispute> {
  var disputes = viewer.disputes()
  if filter.status is some(status) { disputes = disputes.where("status = {status}") }
  db.page<Dispute>(disputes, "id", paging.page())
}

fn decide(admin: Admin, edit tx: Tx, id: Int, status: Status, response: Str) -> Dispute {
  dispute = error.found(tx.find<Dispute>(admin.disputes(), id))
  if dispute.status != :open {
    fail error.conflict("that dispute has been decided", code: "already_decided")
  }

  tx.must_change("""
    update {admin.disputes()}
    set status = {status}, response = {response}, decided_on = {api.today()} where id = {id}
    """)

  dispute
}

data Rejection is Json { response: Description }

fn reject(admin: Admin, edit tx: Tx, id: Int, rejection: Rejection) {
  _ = decide(admin, edit tx, id, :rejected, rejection.response)
}

// `credit` is how much of an invoice's line is taken back, and is all that's left of it by default.
data Remedy is Json { response: Description, credit: Amount? = none }

fn uphold(admin: Admin, edit tx: Tx, id: Int, remedy: Remedy) {
  dispute = decide(admin, edit tx, id, :upheld, remedy.response)
  if dispute.invoice_line_id is some(line_id) {
    credit_invoice_line(admin, edit tx, dispute, line_id, remedy.credit)
  }
}

// Every owner is credited. If only the one who disputed were, the others would be paying its share.
fn credit_invoice_line(admin: Admin, edit tx: Tx, dispute: Dispute, line_id: Int, credit: Amount?) {
  left = tx.all<Money>(
    "select amount - credited from {admin.portions()} where invoice_line_id = {line_id}"
  ).sum()

  // Nothing is left if a credit note or another owner's dispute came first.
  if credit is none and left == 0 { return }
  _ = credit_notes.credit(admin, edit tx, line_id, "Dispute {dispute.id}", credit else left)
}
