// No route should be able to break these rules, so the test sends its own statements.
import keys
import sql
import server/scenarios
import server/test_db
import ./scenes { Cable, budget, with_server }

with scenarios, Keys, KeyChecks = scenes.test_keys()

// Returns why the database refused the statement, or none if it didn't.
fn refusal(statement: sql.Statement) -> Text? {
  with db.Pool = db.new_pool(), db.Db = test_db.of_scene() {
    _ = db.execute(statement) catch e { return "{e.detail()}" }
  }

  none
}

// A write often breaks several rules, so one that's missing would go unnoticed unless it's named.
fn expect_refused(rule: Str, statement: sql.Statement) {
  expect (refusal(statement) else "accepted").contains(rule)
}

// Call 1 has ann's line 1, which is paid, bo's line 2, which isn't, and cy's line 3, which is in
// default. Call 2 has the cover for that, in ann's line 4 and bo's line 5.
fn set_up_default() -> Cable {
  cable = scenes.set_up_cable()
  _ = (scenes.invoice(budget(cable.trunk, 1000), 100), scenes.call(), scenes.pay(cable.ann, 600))
  scenes.next_day()
  _ = scenes.put_in_default(cable.cy)
  cable
}

test "the database refuses a write that would break a rule" {
  with_server(() => {
    _ = set_up_default()
    expect refusal("update call_line set budget = budget") is none

    // di holds no share of the trunk.
    expect_refused("portion_is_an_owners", "update portion set member_id = 4 where member_id = 2")
    expect_refused(
      "call_line_is_an_owners",
      "update call_line set member_id = 4 where member_id = 2",
    )
    expect_refused(
      "shares_are_whole",
      "update share set percent = 60 - percent where member_id in (1, 2)",
    )
    expect_refused("shares_are_whole", "insert into share values (1, 4, 1)")
    expect_refused(
      "share_is_fixed",
      "update share set percent = 100 - percent where segment_id = 2",
    )

    expect_refused("lines_make_invoice", "update invoice set total = total + 0.01")
    expect_refused(
      "portions_make_line",
      "update portion set amount = amount + 0.01 where member_id = 1",
    )
    expect_refused("portions_make_credit", "update portion set credited = 0.01 where member_id = 1")
    expect_refused(
      "portions_follow_shares",
      """
        update portion set amount = amount + case member_id when 1 then 0.01 when 2 then -0.01 else 0 end
        """,
    )

    expect_refused("funds_add_up", "update member set credit = credit + 0.01")
    expect_refused("funds_add_up", "update call_line set paid = 0.01 where id = 2")
    expect_refused(
      "cover_makes_default",
      "update call_line set released = 0.01 where covers_line_id is not null",
    )
    expect_refused("cover_makes_default", "update call_line set released = 0.01 where is_defaulted")
  })
}

// It's for no money, so that the amounts still add up.
fn new_cover(member_id: Int, of: Int) -> sql.Statement {
  """
    insert into call_line (call_id, member_id, segment_id, budget, adjustment, amount, covers_line_id)
    values (2, {member_id}, 1, 0, 0, 0, {of})
    """
}

test "the database refuses a default with no cover, and cover that's asked of a defaulter" {
  with_server(() => {
    cable = set_up_default()
    expect_refused("default_is_spread", "update call_line set is_defaulted = true where id = 2")
    expect_refused("cover_is_for_another", new_cover(cable.cy.id, of: 3))
    expect_refused("cover_is_for_another", new_cover(cable.bo.id, of: 1))
    expect refusal(new_cover(cable.bo.id, of: 3)) is none
    expect_refused("call_line_is_kept", "delete from call_line where amount = 0")
    expect_refused(
      "call_line_keeps_its_terms",
      "update call_line set covers_line_id = null where amount = 0",
    )
    expect_refused("call_line_keeps_its_terms", "update call_line set amount = 299 where id = 2")

    // Nor may cy cover for bo's failure to cover for cy.
    scenes.next_day()
    _ = scenes.put_in_default(cable.bo)
    expect refusal(new_cover(cable.ann.id, of: 5)) is none
    expect_refused("cover_is_for_another", new_cover(cable.cy.id, of: 5))
  })
}
