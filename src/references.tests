import keys
import random
import tasks
import server/scenarios { Reply }
import ./scenes { admin, with_server }

with scenarios, Keys, KeyChecks = scenes.test_keys()

// A reader takes the spellings in a row for the same thing, and each row for something else.
const spellings: List<List<Text>> = [
  [" ", "  ", "\t", "\r\n", "\u{a0}", "\u{2009}", "\u{202f}", "\u{3000}"],
  ["-", "\u{2010}", "\u{2011}", "\u{2013}", "\u{2014}", "\u{2212}", "\u{2043}", "\u{301c}", "－"],
  ["'", "\u{2018}", "\u{2019}", "\u{2bc}", "\u{b4}", "`", "＇", "\u{ff40}"],
  ["i", "I", "ı", "İ", "Ｉ", "Ｉ\u{307}"],
  ["é", "É", "e\u{301}", "Ｅ\u{301}", "e\u{200b}\u{301}"],
  ["e", "E", "ｅ", "Ｅ"],
  ["1", "１"],
  ["¹"],
]

const invisible: List<Text> = ["\u{2}", "\u{ad}", "\u{200b}", "\u{200e}", "\u{2060}", "\u{feff}"]

fn spell(edit rng: random.Rng, rows: [Int]) -> Text {
  var name = "A"
  for row in rows {
    name.add(rng.choice(spellings[row]) else panic("no row is empty"))
    if rng.below(3) == 0 { name.add(rng.choice(invisible) else panic("there are some")) }
  }

  name + "7"
}

// What README.md says that a character counts as, going by Unicode's own tables.
fn ordinary_form(c: Char, dashes: [Int]) -> Text {
  is_full_width = '\u{ff00}' <= c <= '\u{ff60}'
  narrow = if is_full_width { unicode.nfkc("{c}") } else { "{c}" }
  if c == '\u{2043}' or dashes.chunks(2).any(range => range[0] <= Int(c) <= range[1]) { return "-" }
  if "\u{2018}\u{2019}\u{2bc}\u{201b}\u{b4}`".contains(narrow) { "'" } else { narrow }
}

test "each character that shows counts as its ordinary form, and as nothing else" {
  dashes = unicode.property_ranges("Dash") else panic("that's a property")
  for code in 0..=0x10ffff {
    c = Char.of(u32(code)) else continue
    if not unicode.is_printable(c) or unicode.is_default_ignorable(c) or "ıİ".contains("{c}") {
      continue
    }

    expected = unicode.name_key("1{c}7").chars.map(each => ordinary_form(each, dashes)).join("")
    expect key_of("1{c}7") == expected
  }
}

// Each name that tells one entry of money from another.
type Field = supplier | invoice | credit_note | payment | payout

fn enter(field: Field, name: Str) -> Reply {
  match field {
    :supplier => scenes.post_invoice("A-1", [(1, 1)], supplier: name)
    :invoice => scenes.post_invoice(name, [(1, 1)])
    :credit_note => scenes.post_credit_note(1, name, 1)
    :payment => scenes.post_transfer("/payments", 1, 1, name)
    :payout => scenes.post_transfer("/payouts", 1, 1, name)
  }
}

test "a payment, a payout or a credit note isn't recorded again in full-width characters" {
  with_server(() => {
    cable = scenes.set_up_repair()
    _ = (scenes.invoice(scenes.repair_id, 1000), scenes.pay(cable.al, 1000))
    field = each(Field.payment, Field.payout, Field.credit_note)
    expect enter(field, "W-7").status() == 201
    expect scenes.is_refused(enter(field, "Ｗ－７"), 409, "duplicate_reference")
  })
}

test "money is entered exactly when its name doesn't read like an earlier one" (seed: u64) {
  with_server(() => {
    cable = scenes.set_up_cable()
    _ = (scenes.invoice(scenes.budget(cable.trunk, 0), 1000), scenes.pay(cable.al, 1000))

    var rng = random.new(seed)
    for field in Field.all {
      var entered = Set<List<Int>>()
      for _ in 0..40 {
        rows = List.filled_by(1 + rng.below(2), _ => rng.below(spellings.size))
        if rows == [0, 0] { continue }  // Two spaces are a spelling of one.

        expected = if entered.has(rows) { 409 } else { 201 }
        expect enter(field, spell(edit rng, rows)).status() == expected
        entered.add(rows)
      }
    }
  })
}

test "of several spellings of a name that arrive at once, one is entered" {
  with_server(() => {
    cable = scenes.set_up_cable()
    _ = (scenes.invoice(scenes.budget(cable.trunk, 0), 1000), scenes.pay(cable.al, 1000))
    (field, names) = (each(Field.all), ["W-7", "Ｗ－７", "w\u{2043}7"])
    statuses = simulate(only: [], () => tasks.map_index(3, i => enter(field, names[i]).status()))
    expect statuses.sorted() == [201, 409, 409]
  })
}
