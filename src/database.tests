// No route should be able to break these rules, so the test sends its own statements.
import keys
import sql
import server/scenarios
import server/test_db
import ./scenes { budget, with_server }

with scenarios, Keys, KeyChecks = scenes.test_keys()

fn is_accepted(statement: sql.Statement) -> Bool {
  with db.Pool = db.new_pool(), db.Db = test_db.of_scene() {
    _ = db.execute(statement) catch _ { return false }
  }

  true
}

test "the database refuses a write that would break a rule" {
  with_server(() => {
    cable = scenes.set_up_cable()
    _ = (scenes.invoice(budget(cable.trunk, 1000), 100), scenes.call(), scenes.pay(cable.ann, 600))
    scenes.next_day()
    _ = scenes.put_in_default(cable.cy)
    expect is_accepted("update call_line set budget = budget")

    // di holds no share of the trunk.
    expect not is_accepted("update portion set member_id = 4 where member_id = 2")
    expect not is_accepted("update call_line set member_id = 4 where member_id = 2")
    expect not is_accepted("update share set percent = 60 - percent where member_id in (1, 2)")
    expect not is_accepted("insert into share values (1, 4, 1)")

    expect not is_accepted("update invoice set total = total + 0.01")
    expect not is_accepted("update portion set amount = amount + 0.01 where member_id = 1")
    expect not is_accepted("update portion set credited = 0.01 where member_id = 1")

    expect not is_accepted("update member set credit = credit + 0.01")
    expect not is_accepted("update call_line set paid = 0.01 where id = 2")
    expect not is_accepted("update call_line set released = 0.01 where covers_line_id is not null")
    expect not is_accepted("update call_line set released = 0.01 where is_defaulted")
  })
}
