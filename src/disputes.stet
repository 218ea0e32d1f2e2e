// A member disputes one line, and the administrator upholds the dispute or rejects it.
import error
import json { Json }
import sql { Row }
import time { Date }
import server/db { Page, Tx }
import server/http { Created }
import server/verbs { Verbs }
import ./access { Admin, Member, Viewer }
import ./api { Added, Description, Paging }
import ./books
import ./cover
import ./credit_notes
import ./ledger { Line }
import ./money { AmountOrZero }

pub fn add_routes(edit router: http.Router<Text>) {
  router.change("POST /invoice-lines/:id/disputes", dispute_invoice_line)
  router.change("POST /call-lines/:id/disputes", dispute_call_line)
  router.read("GET /disputes", list_disputes)
  router.change("POST /disputes/:id/reject", reject)
  router.change("POST /disputes/:id/uphold", uphold)
}

type Status = open | upheld | rejected
Status is Json
Status is Row

data NewDispute is Json { reason: Description }

fn dispute_invoice_line(member: Member, edit tx: Tx, id: Int, new: NewDispute) -> Created<Added> {
  _ = error.found(tx.find<Added>(member.viewer().invoice_lines(), id))
  raise(member, edit tx, new, invoice_line_id: id)
}

fn dispute_call_line(member: Member, edit tx: Tx, id: Int, new: NewDispute) -> Created<Added> {
  line = error.found(tx.find<Line>(books.lines(member.viewer()), id))
  if line.is_defaulted {
    fail error.conflict("that line has been declared in default", code: "line_defaulted")
  }

  raise(member, edit tx, new, call_line_id: id)
}

// A member has one try at each line, or it could hold a charge off for ever.
fn raise(
  member: Member,
  edit tx: Tx,
  new: NewDispute,
  invoice_line_id: Int? = none,
  call_line_id: Int? = none,
) -> Created<Added> {
  added = tx.execute_one<Added>("""
    insert into {member.disputes()} (member_id, invoice_line_id, call_line_id, reason, raised_on)
    values ({member.id}, {invoice_line_id}, {call_line_id}, {new.reason}, {api.today()})
    on conflict do nothing returning id
    """)
    else fail error.conflict("you've disputed that line before", code: "already_disputed")

  Created(added)
}

data Dispute is Json, Row {
  id: Int,
  member_id: Int,
  invoice_line_id: Int?,
  call_line_id: Int?,
  reason: Text,
  raised_on: Date,
  status: Status,
  response: Text?,
  decided_on: Date?,
}

data Filter is http.Query { status: Status? = none }

fn list_disputes(viewer: Viewer, filter: Filter, paging: Paging) -> Page<Dispute> {
  var disputes = viewer.disputes()
  if filter.status is some(status) { disputes = disputes.where("status = {status}") }
  db.page<Dispute>(disputes, "id", paging.page())
}

fn find_open(admin: Admin, edit tx: Tx, id: Int) -> Dispute {
  dispute = error.found(tx.find<Dispute>(admin.disputes(), id))
  if dispute.status != :open {
    fail error.conflict("that dispute has been decided", code: "already_decided")
  }

  dispute
}

fn decide(admin: Admin, edit tx: Tx, dispute: Dispute, status: Status, response: Str) {
  tx.must_change("""
    update {admin.disputes()} set status = {status}, response = {response}, decided_on = {api.today()}
    where id = {dispute.id}
    """)
}

data Rejection is Json { response: Description }

fn reject(admin: Admin, edit tx: Tx, id: Int, rejection: Rejection) {
  dispute = find_open(admin, edit tx, id)
  decide(admin, edit tx, dispute, :rejected, rejection.response)
  books.settle(admin, edit tx)
}

// `credit` is for an invoice's line, and is how much of it is taken back. It's zero if a credit
// note or another owner's dispute has already put the line right.
// `due_on` is for a line of cover, and is when the other owners have to pay it instead.
data Remedy is Json { response: Description, credit: AmountOrZero? = none, due_on: Date? = none }

fn uphold(admin: Admin, edit tx: Tx, id: Int, remedy: Remedy) {
  dispute = find_open(admin, edit tx, id)
  if dispute.invoice_line_id is some(line_id) {
    credit = error.check_field("credit", remedy.credit, "is needed for an invoice's line")

    // Every owner is credited. If only the one who disputed were, the others would pay its share.
    if credit > 0 {
      _ = credit_notes.credit(admin, edit tx, line_id, "Dispute {id}", credit)
    }
  }

  if dispute.call_line_id is some(line_id) {
    if remedy.credit is not none {
      fail error.bad_request("a call's line is withdrawn whole", code: "credit_not_allowed")
    }

    current = books.load(admin, edit tx)
    _ = cover.call_for_dispute(admin, edit tx, current, current.lines[line_id], remedy.due_on)
    _ = books.update(admin, edit tx, ledger => ledger.withdraw(line_id))
  }

  // This comes last, since the ledger has a line that's been paid only while it's disputed.
  decide(admin, edit tx, dispute, :upheld, remedy.response)
}
