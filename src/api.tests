import keys
import random
import server/scenarios { Reply }
import ./scenes { admin, with_server }

with scenarios, Keys, KeyChecks = scenes.test_keys()

// A reader takes the spellings in a row for the same thing, and each row for something else.
const spellings: List<List<Text>> = [
  [" ", "  ", "\t", "\r\n", "\u{a0}", "\u{2009}", "\u{202f}", "\u{3000}"],
  ["-", "\u{2010}", "\u{2011}", "\u{2013}", "\u{2014}", "\u{2212}"],
  ["'", "\u{2018}", "\u{2019}"],
  ["i", "I", "ı", "İ"],
  ["é", "É", "e\u{301}"],
  ["e", "E"],
  ["1"],
]

const invisible: List<Text> = ["\u{2}", "\u{ad}", "\u{200b}", "\u{200e}", "\u{2060}", "\u{feff}"]

fn spell(edit rng: random.Rng, rows: [Int]) -> Text {
  var name = "A"
  for row in rows {
    name.add(rng.choice(spellings[row]) else panic("no row is empty"))
    if rng.below(3) == 0 { name.add(rng.choice(invisible) else panic("there are some")) }
  }

  name + "7"
}

// Each name that tells one entry of money from another.
type Field = supplier | invoice | credit_note | payment | payout

fn enter(field: Field, name: Str) -> Reply {
  match field {
    :supplier => scenes.post_invoice("A-1", [(1, 1)], supplier: name)
    :invoice => scenes.post_invoice(name, [(1, 1)])
    :credit_note => scenes.post_credit_note(1, name, 1)
    :payment => scenes.post_transfer("/payments", 1, 1, name)
    :payout => scenes.post_transfer("/payouts", 1, 1, name)
  }
}

test "a payment, a payout or a credit note isn't recorded again in full-width characters" {
  with_server(() => {
    repair = scenes.set_up_repair()
    _ = (scenes.invoice(repair.budget_line_id, 1000), scenes.pay(repair.al, 1000))
    field = each(Field.payment, Field.payout, Field.credit_note)
    expect enter(field, "W-7").status() == 201
    expect scenes.is_refused(enter(field, "Ｗ－７"), 409, "duplicate_reference")
  })
}

test "money is entered exactly when its name doesn't read like an earlier one" (seed: u64) {
  with_server(() => {
    cable = scenes.set_up_cable()
    _ = (scenes.invoice(scenes.budget(cable.trunk, 0), 1000), scenes.pay(cable.ann, 1000))

    var rng = random.new(seed)
    for field in Field.all {
      var entered = Set<List<Int>>()
      for _ in 0..40 {
        rows = List.filled_by(1 + rng.below(2), _ => rng.below(spellings.size))
        if rows == [0, 0] { continue }  // Two spaces are a spelling of one.

        expected = if entered.has(rows) { 409 } else { 201 }
        expect enter(field, spell(edit rng, rows)).status() == expected
        entered.add(rows)
      }
    }
  })
}
