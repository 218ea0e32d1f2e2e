// Reads members' positions in their segments from the database.
import sql { Row }
import server/db { Tx }
import ./access { Viewer }
import ./matching { Position, Work }
import ./money { Money, Share }

data HeldShare is Row { segment_id: Int, share: Share }
data Called is Row { member_id: Int, segment_id: Int, amount: Money }
data OpenLine is Row { id: Int, segment_id: Int, amount: Money, call_id: Int }

// The costs of budget lines that reserve nothing are added together, with no `open_line_id`.
data Cost is Row {
  member_id: Int,
  segment_id: Int,
  open_line_id: Int?,
  amount: Money,
  disputed: Money,
}

// A position, and how much of it is the member's portion of the budget lines in each call.
pub data Standing { position: Position, budget_by_call: Map<Int, Money> = Map() }

// Returns one for each share that these members hold.
pub fn load(viewer: Viewer, edit tx: Tx, member_ids: [Int]) -> List<Standing> {
  var shares = Map<Int, List<Share>>(), standings = Map<(Int, Int), Standing>()
  for held in tx.all<HeldShare>("select * from {viewer.shares()} order by member_id, segment_id") {
    (member_id, segment_id) = (held.share.member_id, held.segment_id)
    shares.get_or_insert(segment_id, []).push(held.share)
    if member_ids.has(member_id) {
      standings[(member_id, segment_id)] = Standing { position: Position { member_id, segment_id } }
    }
  }

  for called in load_called(viewer, edit tx, member_ids) {
    standings[(called.member_id, called.segment_id)].position.called = called.amount
  }

  var open_work = Map<(Int, Int), Work>()
  for cost in load_costs(viewer, edit tx, member_ids) {
    work = Work { cost: cost.amount, disputed: cost.disputed }
    match cost.open_line_id {
      some(line_id) => open_work[(cost.member_id, line_id)] = work
      none => standings[(cost.member_id, cost.segment_id)].position.work.push(work)
    }
  }

  for line in load_open_lines(viewer, edit tx) {
    for portion in money.apportion(line.amount, shares[line.segment_id]) {
      edit standing = standings.get((portion.member_id, line.segment_id)) else continue
      spent = open_work.get((portion.member_id, line.id)) else Work {}
      standing.position.work.push(Work { ..spent, reserved: portion.amount })
      standing.budget_by_call.get_or_insert(line.call_id, 0) += portion.amount
    }
  }

  standings.values()
}

// Cover is a loan to the defaulter, and not an advance on the member's own costs.
fn load_called(viewer: Viewer, edit tx: Tx, member_ids: [Int]) -> List<Called> {
  tx.all<Called>("""
    select member_id, segment_id, sum(amount - released - returned) as amount
    from {viewer.call_lines()} where member_id = any({member_ids}) and covers_line_id is null
    group by member_id, segment_id
    """)
}

fn load_open_lines(viewer: Viewer, edit tx: Tx) -> List<OpenLine> {
  tx.all<OpenLine>("""
    select id, segment_id, amount, call_id
    from {viewer.budget_lines()} where call_id is not null and is_reserved
    """)
}

fn load_costs(viewer: Viewer, edit tx: Tx, member_ids: [Int]) -> List<Cost> {
  tx.all<Cost>("""
    select portion.member_id, portion.segment_id,
      case when is_reserved then budget_line.id end as open_line_id,
      sum(portion.amount - credited) as amount,
      coalesce(sum(portion.amount - credited) filter (where dispute.status = 'open'), 0) as disputed
    from {viewer.portions()}
      join {viewer.invoice_lines()} on invoice_line.id = portion.invoice_line_id
      join {viewer.budget_lines()} on budget_line.id = invoice_line.budget_line_id
      left join {viewer.disputes()}
        on dispute.invoice_line_id = invoice_line.id and dispute.member_id = portion.member_id
    where portion.member_id = any({member_ids})
    group by portion.member_id, portion.segment_id, open_line_id
    """)
}
