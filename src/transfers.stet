// Money that has moved through the consortium's bank account: a member's payment, or a payout of
// its credit. The administrator records each one, and the service moves no money itself.
import error
import json { Json }
import sql { Row }
import time { Date }
import server/db { Page, Tx }
import server/http { Created }
import server/row
import server/verbs { Verbs }
import ./access { Admin, Viewer }
import ./api { Description, Name, Paging }
import ./books
import ./calls
import ./cover
import ./members
import ./money { Amount, Money }
import ./references { TransferKey }
import ./reopening { Named }

pub fn add_routes(edit router: http.Router<Text>) {
  router.change("POST /payments", add_payment)
  router.change("POST /payouts", add_payout)
  router.read("GET /transfers", list_transfers)
  router.change("POST /transfers/:id/reverse", reverse_transfer)
}

type Kind = payment | payout
Kind is Json
Kind is Row

// `reference` is the one on the consortium's bank statement.
data NewTransfer is Json { member_id: Int, amount: Amount, reference: Name }

// `call_id` is the call that the member's remittance says it's paying.
data NewPayment is Json { member_id: Int, amount: Amount, reference: Name, call_id: Int? = none }

// `credit` is what the member has left afterward.
data Recorded is Json { id: Int, credit: Money }

fn add_payment(admin: Admin, edit tx: Tx, new: NewPayment) -> Created<Recorded> {
  NewPayment { member_id, amount, reference, call_id } = new
  members.must_exist(admin, edit tx, member_id)
  named_ids = lines_named_by(admin, edit tx, new)
  id = record(admin, edit tx, :payment, NewTransfer { member_id, amount, reference }, call_id)
  saved =
    books.update(admin, edit tx, named_ids: named_ids, ledger => ledger.receive(member_id, amount))
  Created(Recorded { id, credit: saved.credits[member_id] })
}

fn lines_named_by(admin: Admin, edit tx: Tx, payment: NewPayment) -> List<Int> {
  call_id = payment.call_id else return []
  ids = calls.line_ids(admin, edit tx, call_id, payment.member_id)
  if ids.is_empty() {
    fail error.conflict("that call has no line for that member", code: "not_on_call")
  }

  ids
}

fn add_payout(admin: Admin, edit tx: Tx, new: NewTransfer) -> Created<Recorded> {
  members.must_exist(admin, edit tx, new.member_id)
  id = record(admin, edit tx, :payout, new)
  saved = books.update(admin, edit tx, ledger => {
    if not ledger.pay_out(new.member_id, new.amount) {
      fail error.conflict("that's more than the member's credit", code: "over_credit")
    }
  })

  Created(Recorded { id, credit: saved.credits[new.member_id] })
}

fn record(admin: Admin, edit tx: Tx, kind: Kind, new: NewTransfer, call_id: Int? = none) -> Int {
  tx.execute_one<Int>("""
    insert into {admin.transfers()}
      (member_id, kind, amount, reference, reference_key, recorded_on, call_id)
    values (
      {new.member_id}, {kind}, {new.amount},
      {new.reference}, {references.key_of(new.reference)}, {api.today()}, {call_id})
    on conflict do nothing returning id
    """)
    else fail error.conflict("that reference has been recorded", code: "duplicate_reference")
}

data Transfer is Json, Row {
  id: Int,
  member_id: Int,
  kind: Kind,
  amount: Money,
  reference: Text,
  recorded_on: Date,
  call_id: Int?,
  reversed_on: Date?,
  reason: Text?,
}

fn list_transfers(viewer: Viewer, paging: Paging) -> Page<Transfer> {
  db.page<Transfer>(viewer.transfers(), "id", paging.page())
}

// `due_on` is when any cover that has to be called again is due.
data Reversal is Json { reason: Description, due_on: Date? = none }

// `call_id` is the call for that cover.
data Reversed is Json { call_id: Int? }

fn reverse_transfer(admin: Admin, edit tx: Tx, id: Int, reversal: Reversal) -> Reversed {
  transfer = error.found(tx.find<Transfer>(admin.transfers(), id))
  if transfer.reversed_on is not none {
    fail error.conflict("that transfer has been reversed", code: "already_reversed")
  }

  mark_reversed(admin, edit tx, id, reversal.reason)
  Transfer { member_id, amount, .. } = transfer
  if transfer.kind == :payout {
    _ = books.update(admin, edit tx, ledger => ledger.receive(member_id, amount))
    return Reversed { call_id: none }
  }

  named = paid_by_naming(admin, edit tx, member_id)
  saved = books.update(admin, edit tx, with_paid: :of_member(member_id), ledger => {
    if not ledger.take_back(member_id, amount, named) {
      fail error.conflict("too much of that payment has been paid out", code: "paid_out")
    }
  })

  call_id = cover.call_for_reversal(admin, edit tx, saved, member_id, reversal.due_on).call_id
  if call_id is not none { books.settle(admin, edit tx) }
  Reversed { call_id }
}

fn mark_reversed(admin: Admin, edit tx: Tx, id: Int, reason: Str) {
  key = row.required(tx.execute_one<TransferKey>("""
    update {admin.transfers()} set reversed_on = {api.today()}, reason = {reason}
    where id = {id} returning kind, reference_key
    """))

  references.give_up_transfer_key(admin, edit tx, key)
}

data CallTotal is Row { call_id: Int, total: Money }

fn paid_by_naming(admin: Admin, edit tx: Tx, member_id: Int) -> Named {
  totals = tx.all<CallTotal>("""
    select call_id, sum(amount) as total from {admin.transfers()}
    where member_id = {member_id} and call_id is not null and reversed_on is null group by call_id
    """)

  Map.of(totals, each => (each.call_id, each.total))
}
