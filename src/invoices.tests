import keys
import random
import tasks
import server/scenarios
import ./money { Money }
import ./scenes { admin, budget, is_refused, post_invoice, with_server }

with scenarios, Keys, KeyChecks = scenes.test_keys()

test "each line is divided to the cent among the owners of its own segment" {
  with_server(() => {
    cable = scenes.set_up_cable()
    (ship, power) = (budget(cable.trunk, 0), budget(cable.station, 0))
    id = post_invoice("A-1", [(ship, 100.01), (power, 0.03)]).int_at("id")

    invoice = admin().get("/invoices/{id}")
    expect invoice.json_at("total") == "100.04"
    expect scenes.amounts(invoice, "lines.0.portions") == [(1, 50.01), (2, 30), (3, 20)]
    expect scenes.amounts(invoice, "lines.1.portions") == [(2, 0.01), (4, 0.02)]
  })
}

test "a member sees only the lines for its own segments" {
  with_server(() => {
    cable = scenes.set_up_cable()
    (ship, power) = (budget(cable.trunk, 0), budget(cable.station, 0))
    both = post_invoice("A-1", [(ship, 100), (power, 40)]).int_at("id")
    trunk_only = post_invoice("A-2", [(ship, 7)]).int_at("id")

    seen = cable.di.client.get("/invoices/{both}")
    expect seen.int_at("lines.size") == 1 and seen.json_at("total") == "40.00"
    expect cable.di.client.get("/invoices/{trunk_only}").status() == 404
    expect cable.di.client.get("/invoices").int_at("items.size") == 1
  })
}

test "an invoice is entered once, even if it's sent twice at once or in another case" {
  with_server(() => {
    ship = budget(scenes.set_up_cable().trunk, 0)
    statuses = tasks.map_index(2, _ => post_invoice("A-1", [(ship, 100)]).status())
    expect statuses.sorted() == [201, 409]
    expect is_refused(post_invoice("a-1", [(ship, 100)]), 409, "duplicate_invoice")
  })
}

test "an invoice with a bad line or total leaves nothing behind" {
  with_server(() => {
    ship = budget(scenes.set_up_cable().trunk, 0)
    expect post_invoice("A-1", [(ship, 100), (99, 1)]).status() == 404
    expect post_invoice("A-1", [(ship, 100), (ship, -1)]).status() == 400
    expect is_refused(post_invoice("A-1", [(ship, 100)], total: 100.01), 400, "total_differs")
    expect admin().get("/invoices").json_at("items") == "[]"
  })
}

test "an invoice isn't charged again when its reference is pasted with a no-break space" {
  with_server(() => {
    cable = scenes.set_up_cable()
    ship = budget(cable.trunk, 0)
    expect post_invoice("INV 17", [(ship, 100)]).status() == 201
    expect is_refused(post_invoice("INV\u{a0}17", [(ship, 100)]), 409, "duplicate_invoice")
    expect scenes.figures(scenes.statement(cable.al), "cost", "segments.0.") == [50]
  })
}

test "an invoice isn't charged again for another kind of dash, or for full-width characters" {
  with_server(() => {
    cable = scenes.set_up_repair()
    lines = [(scenes.repair_id, Money(1000))]
    expect post_invoice("A-17", lines).status() == 201
    for dash in "\u{ff0d}\u{fe63}\u{fe58}\u{2e3a}\u{2043}\u{301c}\u{58a}\u{5be}".chars {
      expect is_refused(post_invoice("A{dash}17", lines), 409, "duplicate_invoice")
    }

    expect is_refused(post_invoice("Ａ－１７", lines), 409, "duplicate_invoice")
    expect scenes.money_at(scenes.statement(cable.al), "segments.0.cost") == 500

    expect post_invoice("A17", lines).status() == 201
    expect is_refused(post_invoice("Ａ１７", lines), 409, "duplicate_invoice")
  })
}

test "an invoice isn't charged again for another kind of apostrophe in its supplier's name" {
  with_server(() => {
    _ = scenes.set_up_repair()
    lines = [(scenes.repair_id, Money(1000))]
    expect post_invoice("A-17", lines, supplier: "O'Neil Marine").status() == 201
    for mark in "\u{2bc}\u{ff07}\u{201b}\u{b4}`".chars {
      reply = post_invoice("A-17", lines, supplier: "O{mark}Neil Marine")
      expect is_refused(reply, 409, "duplicate_invoice")
    }
  })
}

test "an invoice that was put to the wrong segment is entered again once it's credited in full" {
  with_server(() => {
    cable = scenes.set_up_repair()
    station = scenes.post_segment("Station", [(cable.cy.id, 100)]).int_at("id")
    (ship, power) = (scenes.repair_id, budget(station, 0))
    expect post_invoice("A-17", [(ship, 600), (ship, 400)]).status() == 201
    expect scenes.post_credit_note(1, "C-1", 600).status() == 201
    expect scenes.post_credit_note(2, "C-1", 399.99).status() == 201
    expect is_refused(post_invoice("A-17", [(power, 1000)]), 409, "duplicate_invoice")

    expect scenes.post_credit_note(2, "C-2", 0.01).status() == 201
    credited = admin().get("/invoices/1").body
    expect post_invoice("A-17", [(power, 1000)]).status() == 201
    expect is_refused(post_invoice("A-17", [(power, 1000)]), 409, "duplicate_invoice")

    listed = admin().get("/invoices")
    expect listed.int_at("items.size") == 2 and admin().get("/invoices/1").body == credited
    expect listed.text_at("items.0.reference") == "A-17"
      and listed.text_at("items.1.reference") == "A-17"
    expect scenes.figures(scenes.statement(cable.cy), "0.cost 1.cost", "segments.") == [0, 1000]
  })
}

// What's left of an invoice's line, and the reference that it was entered under.
data Left { reference: Text, amount: Money }

test "an invoice is refused exactly while the owners are still charged for one like it" (
  seed: u64,
) {
  with_server(() => {
    cable = scenes.set_up_repair()
    var rng = random.new(seed), lines = List<Left>()
    for step in 0..30 {
      reference = "A-{rng.below(2)}"
      charged_at = List
        .filled_by(lines.size, i => i)
        .filter(i => lines[i].reference == reference and lines[i].amount > 0)
      amounts = List.filled_by(1 + rng.below(2), _ => Money.units(1 + rng.below(2)))
      reply = post_invoice(reference, amounts.map(amount => (scenes.repair_id, amount)))
      at = rng.choice(charged_at) else {
        expect reply.status() == 201
        lines.append(amounts.map(amount => Left { reference, amount }))
        continue
      }

      expect is_refused(reply, 409, "duplicate_invoice")

      // A line's last cent may be taken back in a dispute.
      if lines[at].amount == 0.01 and rng.below(2) == 0 {
        dispute_id = scenes.dispute(cable.cy, "invoice", at + 1)
        expect scenes.post_upholding(dispute_id, credit: 0.01).status() == 204
      } else {
        expect scenes.post_credit_note(at + 1, "C-{step}", 0.01).status() == 201
      }

      lines[at].amount -= 0.01
    }
  })
}

test "as an invoice's last cent is credited, at most one copy that's sent at once is entered" {
  with_server(() => {
    _ = scenes.set_up_repair()
    lines = [(scenes.repair_id, Money(1000))]
    expect post_invoice("A-17", lines).status() == 201
    statuses = simulate(only: [], () => tasks.map_index(3, i => match i {
      0 => scenes.post_credit_note(1, "C", 1000).status()
      1 => post_invoice("A-17", lines).status()
      else => post_invoice("Ａ－１７", lines).status()
    }))

    // If both came too soon, this one is accepted.
    later = post_invoice("A-17", lines).status()
    expect statuses[0] == 201 and [statuses[1], statuses[2], later].sorted() == [201, 409, 409]
  })
}
