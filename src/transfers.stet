// Money that has moved through the consortium's bank account: a member's payment, or a payout of
// its credit. The administrator records each one, and the service moves no money itself.
import error
import json { Json }
import sql { Row }
import time { Date }
import server/db { Page, Tx }
import server/http { Created }
import server/verbs { Verbs }
import ./access { Admin, Viewer }
import ./api { Name, Paging }
import ./books
import ./members
import ./money { Amount, Money }

pub fn add_routes(edit router: http.Router<Text>) {
  router.change("POST /payments", add_payment)
  router.change("POST /payouts", add_payout)
  router.read("GET /transfers", list_transfers)
}

type Kind = payment | payout
Kind is Json
Kind is Row

// `reference` is the one on the consortium's bank statement.
data NewTransfer is Json { member_id: Int, amount: Amount, reference: Name }

// `credit` is what the member has left afterward.
data Recorded is Json { id: Int, credit: Money }

fn add_payment(admin: Admin, edit tx: Tx, new: NewTransfer) -> Created<Recorded> {
  id = record(admin, edit tx, :payment, new)
  saved = books.update(admin, edit tx, ledger => ledger.receive(new.member_id, new.amount))
  Created(Recorded { id, credit: saved.credits[new.member_id] })
}

fn add_payout(admin: Admin, edit tx: Tx, new: NewTransfer) -> Created<Recorded> {
  id = record(admin, edit tx, :payout, new)
  saved = books.update(admin, edit tx, ledger => {
    if not ledger.pay_out(new.member_id, new.amount) {
      fail error.conflict("that's more than the member's credit", code: "over_credit")
    }
  })

  Created(Recorded { id, credit: saved.credits[new.member_id] })
}

fn record(admin: Admin, edit tx: Tx, kind: Kind, new: NewTransfer) -> Int {
  members.must_exist(admin, edit tx, new.member_id)
  tx.execute_one<Int>("""
    insert into {admin.transfers()} (member_id, kind, amount, reference, reference_key, recorded_on)
    values (
      {new.member_id}, {kind}, {new.amount},
      {new.reference}, {api.key_of(new.reference)}, {api.today()})
    on conflict do nothing returning id
    """)
    else fail error.conflict("that reference has been recorded", code: "duplicate_reference")
}

data Transfer is Json, Row {
  id: Int,
  member_id: Int,
  kind: Kind,
  amount: Money,
  reference: Text,
  recorded_on: Date,
}

fn list_transfers(viewer: Viewer, paging: Paging) -> Page<Transfer> {
  db.page<Transfer>(viewer.transfers(), "id", paging.page())
}
