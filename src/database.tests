// No route should be able to break these rules, so the test sends its own statements.
import error
import keys
import sql
import server/scenarios
import server/test_db
import ./money { Money }
import ./scenes { Cable, with_server }

with scenarios, Keys, KeyChecks = scenes.test_keys()

// Returns why the database refused the statement, or none if it didn't.
fn refusal(statement: sql.Statement) -> Text? {
  with db.Pool = db.new_pool(), db.Db = test_db.of_scene() {
    _ = db.execute(statement) catch e { return "{e.detail()}" }
  }

  none
}

// A write often breaks several rules, so one that's missing would go unnoticed unless it's named.
fn expect_refused(rule: Str, statement: sql.Statement) {
  expect (refusal(statement) else "accepted").contains(rule)
}

// There's an invoice of 100. Call 1 has al's line 1, which is paid, bo's line 2, which isn't, and
// cy's line 3, which is in default. Call 2 has the cover for that, in al's line 4 and bo's line 5.
fn fill_tables() -> Cable {
  cable = scenes.set_up_repair()
  _ = (scenes.invoice(scenes.repair_id, 100), cable.let_cy_default(al_pays: 600, bo_pays: 0))
  cable
}

test "the rules that are listed as in force are just those that Postgres has" {
  with_server(() => {
    // One of `db_rules` is several numbered triggers.
    names = test_db.rows("""
      select distinct regexp_replace(tgname, '^st_rule_(.*)_[0-9]+$', '\\1')
      from pg_trigger where not tgisinternal
      """)

    expect names.filter_map(row => row[0]).sorted() == rules_in_force.sorted()
  })
}

test "the database refuses a write that would break a rule" {
  with_server(() => {
    _ = fill_tables()
    expect refusal("update call_line set budget = budget") is none

    // di holds no share of the trunk.
    expect_refused("portion_is_an_owners", "update portion set member_id = 4 where member_id = 2")
    expect_refused(
      "call_line_is_an_owners",
      "update call_line set member_id = 4 where member_id = 2",
    )
    expect_refused(
      "shares_are_whole",
      "update share set percent = 60 - percent where member_id in (1, 2)",
    )
    expect_refused("shares_are_whole", "insert into share values (1, 4, 1)")
    expect_refused(
      "share_is_fixed",
      "update share set percent = 100 - percent where segment_id = 2",
    )

    expect_refused("lines_make_invoice", "update invoice set total = total + 0.01")
    expect_refused(
      "portions_make_line",
      "update portion set amount = amount + 0.01 where member_id = 1",
    )
    expect_refused("portions_make_credit", "update portion set credited = 0.01 where member_id = 1")
    expect_refused(
      "portions_follow_shares",
      """
        update portion set amount = amount + case member_id when 1 then 0.01 when 2 then -0.01 else 0 end
        """,
    )

    funds_rule = "funds_match_standing_transfers"
    expect_refused(funds_rule, "update member set credit = credit + 0.01")
    expect_refused(funds_rule, "update call_line set paid = 0.01 where id = 2")
    expect_refused(funds_rule, "update transfer set reversed_on = current_date, reason = 'No'")
    expect_refused(
      "cover_makes_default",
      "update call_line set released = 0.01 where covers_line_id is not null",
    )
    expect_refused("cover_makes_default", "update call_line set released = 0.01 where is_defaulted")
  })
}

// Enters the first invoice again, whole.
fn copy_of_invoice() -> sql.Statement {
  """
    with heading as (
        insert into invoice (supplier, supplier_key, reference, reference_key, issued_on, total)
        select supplier, supplier_key, reference, reference_key, issued_on, total
        from invoice where id = 1 returning id, total),
      line as (
        insert into invoice_line (invoice_id, budget_line_id, segment_id, description, amount)
        select id, 1, 1, 'Splice', total from heading returning id)
    insert into portion
    select line.id, segment_id, member_id, amount from line, portion where invoice_line_id = 1
    """
}

test "the database refuses an invoice's copy until nothing is left of the first" {
  with_server(() => {
    _ = fill_tables()
    expect_refused("invoice_is_entered_once", copy_of_invoice())
    expect scenes.post_credit_note(1, "C-1", 99.99).status() == 201
    expect_refused("invoice_is_entered_once", copy_of_invoice())
    expect scenes.post_credit_note(1, "C-2", 0.01).status() == 201
    expect refusal(copy_of_invoice()) is none
    expect_refused("invoice_is_entered_once", copy_of_invoice())
  })
}

// The line of 100 is 50% al's, 30% bo's and 20% cy's. These credit one note among them.
fn new_credit_note(al: Money, bo: Money, cy: Money) -> sql.Statement {
  """
    with note as (
      insert into credit_note (invoice_line_id, reference, reference_key, amount)
      values (1, 'C', 'c', {al + bo + cy}))
    update portion set credited = ({[al, bo, cy]}::numeric[])[member_id]
    """
}

test "the database refuses a credit that leaves any portion a cent from its share" {
  with_server(() => {
    _ = fill_tables()

    // al's portion doesn't change, and it's the only one that's out.
    expect_refused("credit_note_follows_shares", new_credit_note(0, 0.01, 0.01))
    expect refusal(new_credit_note(5, 3, 2)) is none
    expect_refused(
      "credited_follows_share",
      "update portion set credited = case member_id when 1 then 5.01 when 2 then 2.99 else 2 end",
    )
  })
}

// It's for no money, so that the amounts still add up.
fn new_cover(member_id: Int, of: Int) -> sql.Statement {
  """
    insert into call_line (call_id, member_id, segment_id, budget, adjustment, amount, covers_line_id)
    values (2, {member_id}, 1, 0, 0, 0, {of})
    """
}

test "the database refuses a default with no cover, and cover that's asked of a defaulter" {
  with_server(() => {
    cable = fill_tables()
    expect_refused("default_is_spread", "update call_line set is_defaulted = true where id = 2")
    expect_refused("cover_is_for_another", new_cover(cable.cy.id, of: 3))
    expect_refused("cover_is_for_another", new_cover(cable.bo.id, of: 1))
    expect refusal(new_cover(cable.bo.id, of: 3)) is none
    expect_refused("call_line_is_kept", "delete from call_line where amount = 0")
    expect_refused(
      "call_line_keeps_its_record",
      "update call_line set covers_line_id = null where amount = 0",
    )
    expect_refused("call_line_keeps_its_record", "update call_line set amount = 299 where id = 2")

    // Nor may cy cover for bo's failure to cover for cy.
    scenes.next_day()
    _ = scenes.put_in_default(cable.bo)
    expect refusal(new_cover(cable.al.id, of: 5)) is none
    expect_refused("cover_is_for_another", new_cover(cable.cy.id, of: 5))
  })
}

test "the database refuses to undo a release or a reversal" {
  with_server(() => {
    _ = fill_tables()
    expect refusal("update call_line set released = 1 where id = 2") is none
    expect_refused("call_line_keeps_its_record", "update call_line set released = 0 where id = 2")

    expect scenes.post_reversal(1).status() == 200
    expect_refused("reversal_is_final", "update transfer set reason = 'Another'")
    expect_refused("reversal_has_reason", "update transfer set reason = null")
  })
}

test "the database refuses a payout that names a call" {
  with_server(() => {
    _ = fill_tables()
    expect_refused("only_payment_names_call", "update transfer set kind = 'payout', call_id = 1")
  })
}

// Moves 1 from a line back to its member's credit, and reverses a transfer if one is given. The
// member's funds still add up.
fn lower_paid(line_id: Int, reversing: Int? = none) -> sql.Statement {
  """
    with line as (update call_line set paid = paid - 1 where id = {line_id} returning member_id),
      undone as (
        update transfer set reversed_on = current_date, reason = 'No' where id = {reversing}
        returning member_id, case kind when 'payment' then -amount else amount end as amount)
    update member set credit = credit
      + (select count(*) from line where member_id = member.id)
      + (select coalesce(sum(amount), 0) from undone where member_id = member.id)
    """
}

test "the database lets a line's paid fall only as a payment of its member's is reversed" {
  with_server(() => {
    cable = scenes.set_up_repair()
    rule = "only_reversal_lowers_paid"
    _ = scenes.pay(cable.al, 600)
    expect_refused(rule, lower_paid(1))

    // An earlier reversal is no excuse, nor is a payout's, nor another member's.
    expect scenes.post_reversal(scenes.pay(cable.al, 5).int_at("id")).status() == 200
    expect_refused(rule, lower_paid(1))
    payout = scenes.post_transfer("/payouts", cable.al.id, 5, "out").int_at("id")
    expect_refused(rule, lower_paid(1, reversing: payout))
    _ = scenes.pay(cable.bo, 300)
    expect_refused(rule, lower_paid(1, reversing: scenes.pay(cable.bo, 5).int_at("id")))

    // Nor is a payment that's recorded along with the fall.
    expect_refused(rule, """
      with line as (update call_line set paid = paid - 1 where id = 1),
        payment as (
          insert into transfer (member_id, kind, amount, reference, reference_key, recorded_on)
          values (1, 'payment', 1, 'W', 'w', current_date))
      update member set credit = credit + 2 where id = 1
      """)

    expect refusal(lower_paid(1, reversing: scenes.pay(cable.al, 5).int_at("id"))) is none
  })
}

test "a request that lowered a line's paid would get a 500, as for the other rules" {
  with_server(() => {
    _ = scenes.pay(scenes.set_up_repair().al, 600)
    with db.Pool = db.new_pool(), db.Db = test_db.of_scene() {
      expect db.execute(lower_paid(1)) fails error.Error { status: 500, .. }
    }
  })
}
