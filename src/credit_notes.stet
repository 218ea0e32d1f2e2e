// A credit note takes back part or all of an invoice's line. It's how a mistake is corrected, since
// an invoice never changes.
import error
import json { Json }
import server/db { Tx }
import server/http { Created }
import server/verbs { Verbs }
import ./access { Admin }
import ./api { Added, Name }
import ./money { Amount, Money, Portion }

pub fn add_routes(edit router: http.Router<Text>) {
  router.change("POST /invoice-lines/:id/credit-notes", add_credit_note)
}

data NewCreditNote is Json { reference: Name, amount: Amount }

fn add_credit_note(admin: Admin, edit tx: Tx, id: Int, new: NewCreditNote) -> Created<Added> {
  Created(credit(admin, edit tx, id, new.reference, new.amount))
}

// The credit is divided by what each member is still charged for the line, and not by the shares.
// So however many there are, each member ends at exactly zero when the whole line is credited.
pub fn credit(admin: Admin, edit tx: Tx, line_id: Int, reference: Str, amount: Money) -> Added {
  charged = tx.all<Portion>("""
    select member_id, amount - credited as amount
    from {admin.portions()} where invoice_line_id = {line_id} order by member_id
    """)

  if charged.is_empty() { fail error.not_found() }
  added = tx.execute_one<Added>("""
    insert into {admin.credit_notes()} (invoice_line_id, reference, reference_key, amount)
    values ({line_id}, {reference}, {api.key_of(reference)}, {amount})
    on conflict do nothing returning id
    """)
    else fail error.conflict("that credit note has been entered", code: "duplicate_reference")

  balances = charged.map(portion => portion.amount)
  if amount > balances.sum() {
    fail error.conflict("that's more than is left of the line", code: "over_line")
  }

  for i, part in money.pay_off(amount, balances) {
    tx.must_change("""
      update {admin.portions()} set credited = credited + {part}
      where invoice_line_id = {line_id} and member_id = {charged[i].member_id}
      """)
  }

  added
}
