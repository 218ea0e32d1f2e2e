// Tells one invoice, credit note or transfer from another, so that none is entered twice. Each row
// stores its reference as it was typed, and the key that it's compared by. Earlier builds'
// keys ignored fewer differences, so they accepted copies, which all stay in the books.
//
// - An invoice is known by its supplier and reference. Its copies all have the same keys, which
//   are free once nothing is left of any of them. Postgres checks that too, by the rule
//   `invoice_is_entered_once`.
// - A credit note is known by its line and reference, which a unique index keeps apart. So only
//   one of its copies has the key, and the others keep their old ones. It's never freed.
// - A transfer is known by its kind and reference, which a unique index keeps apart until it's
//   reversed. Again only one copy has the key. Reversing that one hands the key to another, so
//   it's free once they're all reversed.
import sql { Row }
import unicode
import server/db { Tx }
import ./access { Admin }

// ## Keys

// Names have the same key if they read the same. One that's pasted from a document often has other
// spaces, dashes or widths than one that's typed. Keys are stored, so a change here needs a
// migration, and `may_have_old_key` has to match the keys that it would change.
pub fn key_of(name: Str) -> Text {
  var plain = ""
  for c in unicode.name_key(name).chars {
    // In Turkish, İ is the capital of i, and name_key leaves it as an i and a dot.
    is_dot_on_i = c == '\u{307}' and plain.ends_with("i")
    if not is_dot_on_i and not is_invisible(c) { plain.push_char(plain_form(narrow_form(c))) }
  }

  // An accent may only now be next to a letter that it can join.
  unicode.nfc(unicode.words(plain).join(" "))
}

fn narrow_form(c: Char) -> Char {
  match c {
    '\u{ff01}'..='\u{ff5e}' => Char(u32(c) - 0xfee0)
    '\u{ff5f}' => '\u{2985}'
    '\u{ff60}' => '\u{2986}'
    else => c
  }
}

fn plain_form(c: Char) -> Char {
  match c {
    // Unicode files these with other punctuation and symbols, though all but the first are dashes.
    '\u{2043}' | '\u{2053}' | '\u{207b}' | '\u{208b}' | '\u{2212}' => '-'
    '`' | '\u{b4}' | '\u{2bc}' | '\u{2018}' | '\u{2019}' | '\u{201b}' => '\''
    'ı' => 'i'  // Its capital is I.
    else => if unicode.category(c) == :dash_punctuation { '-' } else { c }
  }
}

fn is_invisible(c: Char) -> Bool {
  unicode.is_default_ignorable(c) or (unicode.category(c) == :control and not c.is_space())
}

// ## When a reference is free

// An invoice holds its reference until nothing is left of any of its lines.
pub fn is_held_by_invoice(
  admin: Admin,
  edit tx: Tx,
  supplier_key: Str,
  reference_key: Str,
) -> Bool {
  tx.one<Int>("""
    select id from {admin.invoices()}
    where supplier_key = {supplier_key} and reference_key = {reference_key} and total > (
      select coalesce(sum(credit_note.amount), 0)
      from {admin.credit_notes()}
        join {admin.invoice_lines()} on invoice_line.id = credit_note.invoice_line_id
      where invoice_line.invoice_id = invoice.id)
    limit 1
    """)
    is not none
}

// Whether `key_of` might now give a row another key than it has. It changes nothing in a stored key
// but a character outside printable ASCII, two spaces in a row or a backtick. So this spares us
// reading every transfer. The migration `make_keys_narrow` skips keys by the same pattern.
const may_have_old_key: Sql = "reference_key ~ '[^ -~]|  |`'"

// What a transfer is known by.
pub data TransferKey is Row { kind: Text, reference_key: Text }

data Candidate is Row { id: Int, reference: Text }

// Call this once a transfer has been reversed. If an earlier build accepted a copy that still
// stands, the key goes to that.
pub fn give_up_transfer_key(admin: Admin, edit tx: Tx, key: TransferKey) {
  candidates = tx.all<Candidate>("""
    select id, reference from {admin.transfers()}
    where kind = {key.kind} and reversed_on is null and {may_have_old_key} order by id
    """)

  heir = candidates.first_where(other => key_of(other.reference) == key.reference_key) else return
  tx.must_change(
    "update {admin.transfers()} set reference_key = {key.reference_key} where id = {heir.id}"
  )
}
