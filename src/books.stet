// Keeps the ledger in the database.
import sql { Fragment, Row, Rows }
import server/db { Tx }
import ./access { Admin, Viewer }
import ./ledger { Ledger, Line }
import ./money { Money }

data Credit is Row { id: Int, credit: Money }

// The viewer's call lines, as the ledger knows them.
pub fn lines(viewer: Viewer) -> Rows<Line> {
  """
    select call_line.*, due_on, coalesce(dispute.status = 'open', false) as is_disputed
    from {viewer.call_lines()}
      join {viewer.calls()} on cash_call.id = call_line.call_id
      left join {viewer.disputes()} on dispute.call_line_id = call_line.id
    """
}

// A ledger leaves out the advances that are paid, apart from those that money may be taken out of.
pub type PaidLines = left_out | in_segment(Int) | of_member(Int)

fn PaidLines.condition(self) -> Fragment<Line> {
  match self {
    :left_out => "false"
    :in_segment(id) => "segment_id = {id}"
    :of_member(id) => "member_id = {id}"
  }
}

pub fn load(admin: Admin, edit tx: Tx, with_paid: PaidLines = :left_out) -> Ledger {
  credits = tx.all<Credit>("select id, credit from {admin.members()} order by id")
  live = tx.all<Line>("""
    select * from {lines(admin.viewer())} line
    where paid + released < amount or is_disputed
      or (returned < paid and (covers_line_id is not null or {with_paid.condition()}))
    order by id
    """)

  Ledger.new(Map.of(credits, member => (member.id, member.credit)), live)
}

// Every movement of money goes through this. It loads the ledger, changes it, settles it and saves
// the difference. It returns the ledger as it was saved. `named_ids` are as for `Ledger.settle`.
pub fn update<E>(
  admin: Admin,
  edit tx: Tx,
  with_paid: PaidLines = :left_out,
  named_ids: [Int] = [],
  change: fn(edit Ledger) fails E,
) -> Ledger {
  before = load(admin, edit tx, with_paid)
  var after = copy before
  change(edit after)
  after.settle(named_ids)

  for id, credit in after.credits {
    if credit == before.credits[id] { continue }
    tx.must_change("update {admin.members()} set credit = {credit} where id = {id}")
  }

  save(admin, edit tx, after.lines.values().filter(line => line != before.lines[line.id]))
  after
}

// Postgres prepares all of a table's rules for each statement, so one for each line would be slow.
// Each line searches its statement's lists, so those are kept short.
fn save(admin: Admin, edit tx: Tx, changed: [Line]) {
  for lines in changed.chunks(100) {
    ids = lines.map(line => line.id)
    count = tx.execute_and_count("""
      update {admin.call_lines()}
      set paid = ({lines.map(line => line.paid)}::numeric[])[array_position({ids}::bigint[], id)],
        returned = ({lines.map(line => line.returned)}::numeric[])[array_position({ids}::bigint[], id)],
        released = ({lines.map(line => line.released)}::numeric[])[array_position({ids}::bigint[], id)],
        is_defaulted = id = any({lines.filter(line => line.is_defaulted).map(line => line.id)})
      where id = any({ids})
      """)

    if count != ids.size { panic("these lines were loaded in this transaction") }
  }
}

// Uses members' credit to pay lines that have just become payable.
pub fn settle(admin: Admin, edit tx: Tx) {
  _ = update(admin, edit tx, _ => {})
}
