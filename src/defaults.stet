// The administrator declares a member in default, and the other owners are called for its lines.
import error
import json { Json }
import time { Date }
import server/db { Tx }
import server/http { Created }
import server/verbs { Verbs }
import ./access { Admin }
import ./api
import ./books
import ./calls
import ./cover { Called }
import ./members
import ./money { Money }

pub fn add_routes(edit router: http.Router<Text>) {
  router.change("POST /defaults", declare_default)
}

// `due_on` is when the cover is due.
data NewDefault is Json { member_id: Int, due_on: Date }

// There's no call if nobody could cover any of it.
data Declared is Json { call_id: Int?, spread: Money, uncovered: Money }

fn declare_default(admin: Admin, edit tx: Tx, new: NewDefault) -> Created<Declared> {
  members.must_exist(admin, edit tx, new.member_id)
  calls.check_due_date(new.due_on)

  today = api.today()
  saved = books.update(admin, edit tx, ledger => ledger.declare_default(new.member_id, today))
  lines = saved.lines_to_cover(new.member_id)
  if lines.is_empty() {
    fail error.conflict("that member has nothing overdue to spread", code: "nothing_overdue")
  }

  Called { call_id, spread } = cover.call_for_default(admin, edit tx, saved, lines, new.due_on)
  books.settle(admin, edit tx)
  Created(Declared { call_id, spread, uncovered: lines.sum(line => line.owed()) - spread })
}
