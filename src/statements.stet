// A member's account as it stands today.
import error
import json { Json }
import sql { Row }
import time { Date }
import server/db { Tx }
import server/http
import server/verbs { Verbs }
import ./access { Viewer }
import ./api
import ./books
import ./ledger { Line }
import ./matching { Position }
import ./money { Money }
import ./positions

pub fn add_routes(edit router: http.Router<Text>) {
  router.query("GET /members/:id/statement", show_statement)
}

data Statement is Json {
  member_id: Int,
  as_of: Date,
  credit: Money,
  unspent: Money,
  owed: Money,
  overdue: Money,
  is_in_default: Bool,
  segments: List<SegmentAccount>,
  unpaid_lines: List<UnpaidLine>,
}

data SegmentAccount is Json {
  segment_id: Int,
  called: Money,
  advanced: Money,
  cost: Money,
  disputed_cost: Money,
  unspent: Money,
  carried_forward: Money,
  owed: Money,
  overdue: Money,
  cover_paid: Money,
  cover_repaid: Money,
}

data UnpaidLine is Json {
  id: Int,
  segment_id: Int,
  due_on: Date,
  owed: Money,
  is_overdue: Bool,
  is_disputed: Bool,
}

data Paid is Row {
  segment_id: Int,
  advanced: Money = 0,
  cover_paid: Money = 0,
  cover_repaid: Money = 0,
}

fn show_statement(viewer: Viewer, edit tx: Tx, id: Int) -> Statement {
  credit = error.found(tx.one<Money>("select credit from {viewer.members()} where id = {id}"))
  unpaid = tx.all<Line>("""
    select * from {books.lines(viewer)} line
    where member_id = {id} and paid + released < amount order by due_on, id
    """)

  paid = Map.of(load_paid(viewer, edit tx, id), each => (each.segment_id, each))
  today = api.today()
  segments = positions.load(viewer, edit tx, [id]).map(standing => {
    segment_id = standing.position.segment_id
    lines = unpaid.filter(line => line.segment_id == segment_id)
    account(standing.position, paid.get(segment_id) else Paid { segment_id }, lines, today)
  })

  Statement {
    member_id: id,
    as_of: today,
    credit,
    unspent: segments.sum(segment => segment.unspent),
    owed: segments.sum(segment => segment.owed),
    overdue: segments.sum(segment => segment.overdue),
    is_in_default: unpaid.any(line => line.is_in_default()),
    segments,
    unpaid_lines: unpaid.map(line => UnpaidLine {
      id: line.id,
      segment_id: line.segment_id,
      due_on: line.due_on,
      owed: line.owed(),
      is_overdue: line.is_overdue(today),
      is_disputed: line.is_disputed,
    }),
  }
}

fn load_paid(viewer: Viewer, edit tx: Tx, member_id: Int) -> List<Paid> {
  tx.all<Paid>("""
    select segment_id,
      coalesce(sum(paid - returned) filter (where covers_line_id is null), 0) as advanced,
      coalesce(sum(paid) filter (where covers_line_id is not null), 0) as cover_paid,
      coalesce(sum(returned) filter (where covers_line_id is not null), 0) as cover_repaid
    from {viewer.call_lines()} where member_id = {member_id} group by segment_id
    """)
}

fn account(position: Position, paid: Paid, unpaid: [Line], today: Date) -> SegmentAccount {
  SegmentAccount {
    segment_id: position.segment_id,
    called: position.called,
    advanced: paid.advanced,
    cost: position.cost(),
    disputed_cost: position.disputed(),
    unspent: max(paid.advanced - position.cost(), 0),
    carried_forward: position.difference(),
    owed: unpaid.sum(line => line.owed()),
    overdue: unpaid.filter(line => line.is_overdue(today)).sum(line => line.owed()),
    cover_paid: paid.cover_paid,
    cover_repaid: paid.cover_repaid,
  }
}
