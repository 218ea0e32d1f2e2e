import keys
import server/scenarios
import ./money { Money, Percent }
import ./scenes {
  Member, admin, amounts, budget, call, invoice, is_refused, post_credit_note, with_server,
}

with scenarios, Keys, KeyChecks = scenes.test_keys()

test "a credit note lowers each owner's cost, and so the next call" {
  with_server(() => {
    cable = scenes.set_up_cable()
    line = invoice(budget(cable.station, 0), 400)
    _ = call()
    expect post_credit_note(line, "C-1", 100).status() == 201

    shown = cable.di.client.get("/invoices/1")
    expect amounts(shown, "lines.0.portions", "credited") == [(2, 25), (4, 75)]
    expect shown.json_at("lines.0.credit_notes") == `[{"id":1,"reference":"C-1","amount":100.00}]`
    _ = budget(cable.station, 400)
    expect amounts(call(), "lines") == [(2, 75), (4, 225)]
  })
}

test "credits of a cent at a time undo each portion exactly, and no more" {
  with_server(() => {
    line = invoice(budget(scenes.set_up_cable().trunk, 0), 0.05)
    for n in 0..5 { expect post_credit_note(line, "C-{n}", 0.01).status() == 201 }

    shown = admin().get("/invoices/1")
    expect amounts(shown, "lines.0.portions", "credited") == amounts(shown, "lines.0.portions")
    expect is_refused(post_credit_note(line, "C-5", 0.01), 409, "over_line")
    expect is_refused(post_credit_note(line, "c-0", 0.01), 409, "duplicate_reference")
    expect post_credit_note(99, "C-0", 0.01).status() == 404
  })
}

// Adds a member for each share, and enters one invoice line for their segment. Its id is 1.
fn owners_of_a_line(percents: [Percent], amount: Money) -> List<Member> {
  owners = List.filled_by(percents.size, i => scenes.add_member("owner {i}"))
  shares = List.filled_by(percents.size, i => (owners[i].id, percents[i]))
  _ = invoice(budget(scenes.post_segment("trunk", shares).int_at("id"), 0), amount)
  owners
}

fn costs(owners: [Member]) -> List<Money> {
  owners.map(owner => scenes.money_at(scenes.statement(owner), "segments.0.cost"))
}

test "a hundred credit notes of a cent leave the costs true to the shares" {
  with_server(() => {
    owners = owners_of_a_line([60, 40], 100)
    for n in 0..100 { expect post_credit_note(1, "C-{n}", 0.01).status() == 201 }
    expect costs(owners) == [59.40, 39.60]
  })
}

test "a credit note can raise an owner's charge by a cent" {
  with_server(() => {
    owners = owners_of_a_line([43, 43, 14], 100.11)
    expect post_credit_note(1, "C-1", 0.01).status() == 201
    expect costs(owners) == [43.04, 43.04, 14.02]

    shown = admin().get("/invoices/1")
    expect amounts(shown, "lines.0.portions") == [(1, 43.05), (2, 43.05), (3, 14.01)]
    expect amounts(shown, "lines.0.portions", "credited") == [(1, 0.01), (2, 0.01), (3, -0.01)]

    expect post_credit_note(1, "C-2", 100.10).status() == 201
    expect costs(owners) == [0, 0, 0]
  })
}

type Weight = Int where 1 <= it <= 50
type Weights = List<Weight> where 2 <= it.size <= 6
type Cents = Int where 1 <= it <= 20_000
type SmallNotes = List<Weight> where 1 <= it.size <= 8

test "after any credit notes, the owners are charged as for a line of what's left" (
  weights: Weights,
  left: Cents,
  notes: SmallNotes,
) {
  with_server(() => {
    percents = Percent(100).split_by_weights(weights.map(weight => Int(weight)))
      else panic("they're positive")
    var amount = Money.units(left + notes.sum())
    _ = owners_of_a_line(percents, amount)
    for n, cents in notes {
      expect post_credit_note(1, "C-{n}", Money.units(cents)).status() == 201
      amount -= Money.units(cents)
      expect charges(1) == charges(invoice(1, amount))
    }
  })
}

// Each invoice here has one line, and the same id.
fn charges(line_id: Int) -> List<Money> {
  shown = admin().get("/invoices/{line_id}")
  List.filled_by(shown.int_at("lines.0.portions.size"), i => {
    path = "lines.0.portions.{i}"
    scenes.money_at(shown, "{path}.amount") - scenes.money_at(shown, "{path}.credited")
  })
}
