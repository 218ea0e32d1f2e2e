// A credit note takes back part or all of an invoice's line. It's how a mistake is corrected, since
// an invoice never changes.
import error
import json { Json }
import server/db { Tx }
import server/http { Created }
import server/verbs { Verbs }
import ./access { Admin }
import ./api { Added, Name }
import ./money { Amount, Money }
import ./references
import ./segments

pub fn add_routes(edit router: http.Router<Text>) {
  router.change("POST /invoice-lines/:id/credit-notes", add_credit_note)
}

data NewCreditNote is Json { reference: Name, amount: Amount }

fn add_credit_note(admin: Admin, edit tx: Tx, id: Int, new: NewCreditNote) -> Created<Added> {
  Created(credit(admin, edit tx, id, new.reference, new.amount))
}

// What's left of the line is divided afresh, so rounding can't add up however many notes there are.
pub fn credit(admin: Admin, edit tx: Tx, line_id: Int, reference: Str, amount: Money) -> Added {
  segment_id =
    error.found(tx.one<Int>("select segment_id from {admin.invoice_lines()} where id = {line_id}"))
  added = tx.execute_one<Added>("""
    insert into {admin.credit_notes()} (invoice_line_id, reference, reference_key, amount)
    values ({line_id}, {reference}, {references.key_of(reference)}, {amount})
    on conflict do nothing returning id
    """)
    else fail error.conflict("that credit note has been entered", code: "duplicate_reference")

  left = tx.all<Money>(
    "select amount - credited from {admin.portions()} where invoice_line_id = {line_id}"
  ).sum()

  if amount > left {
    fail error.conflict("that's more than is left of the line", code: "over_line")
  }

  shares = segments.shares_of(admin.viewer(), edit tx, segment_id)
  for portion in money.apportion(left - amount, shares) {
    tx.must_change("""
      update {admin.portions()} set credited = amount - {portion.amount}
      where invoice_line_id = {line_id} and member_id = {portion.member_id}
      """)
  }

  added
}
