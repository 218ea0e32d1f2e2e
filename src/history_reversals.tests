// What reversing a payment must never do. This doesn't use the model's rules for a reversal, in
// case those are wrong too.
import ./model { Action, Model, member_ids }

pub fn expect_no_harm(before: Model, action: Action, after: Model) {
  :reversal(id, _) = action else return
  transfer = before.transfers[id - 1]
  if transfer.amount < 0 { return }
  expect_fair_fresh_cover(before, after)
  expect_named_money_last(before, after, transfer.member_id)
}

// What the member paid by naming a call is taken only once its other money has gone, unless some of
// its money was in a line that has been in default.
fn expect_named_money_last(before: Model, after: Model, member_id: Int) {
  call_ids = List.filled_by(before.call_count, i => i + 1)
  is_kept = call_ids.all(id => {
    after.held_on(member_id, id)
      >= min(after.named_on(member_id, id), before.held_on(member_id, id))
  })

  has_no_other = after.credits[member_id - 1] == 0
    and call_ids.all(id => after.held_on(member_id, id) <= after.named_on(member_id, id))
  had_paid_default =
    before.lines.any(line => line.member_id == member_id and line.is_defaulted and line.held() > 0)
  expect is_kept or has_no_other or had_paid_default
}

// Fresh cover adds up to what's newly owed, and takes nobody above its part of that line's cover.
fn expect_fair_fresh_cover(before: Model, after: Model) {
  for was in before.lines {
    cover = after.lines.filter(line => line.covers == was.id)
    if cover.is_empty() { continue }

    fresh = cover.filter(line => line.id > before.lines.size)
    expect fresh.sum(line => line.amount) == after.lines[was.id - 1].owed() - was.owed()

    owners = member_ids.filter(id => not after.excused_from(was.id).has(id))
    weights = model.shares[was.segment_id - 1].map(percent => percent.units)
    whole = owners.sum(id => weights[id - 1])
    total = owners.sum(id => after.present_cover(id, was.id).units)
    for line in fresh {
      mine = after.present_cover(line.member_id, was.id).units
      expect owners.has(line.member_id) and (mine - 1) * whole < total * weights[line.member_id - 1]
    }
  }
}
