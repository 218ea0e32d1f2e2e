// Ends a history, and checks the outcome without the model's rules for calls and cover, in case
// those are wrong too.
import ./history_playing { History }
import ./history_replies as replies
import ./model { member_ids }
import ./money { Money }
import ./scenes { Member }

fn paid_in(history: History, member: Member) -> Money {
  history.books.transfers
    .filter(transfer => transfer.member_id == member.id and not transfer.is_reversed)
    .sum(transfer => transfer.amount)
}

pub fn wind_up(edit history: History) {
  for at, dispute in copy history.books.disputes {
    if dispute.status != :open { continue }

    // Whatever has happened to an invoice's line, a dispute about it can go either way at no cost.
    is_upheld = dispute.subject is :invoice_line(_) and at % 2 == 0
    history.play(
      if is_upheld { :uphold(at + 1, some(0), history.books.today) } else { :reject(at + 1) }
    )
    expect history.books.disputes[at].status != :open
  }

  for id in 1..=history.books.budget_lines.size {
    if not history.books.budget_lines[id - 1].is_closed { history.play(:close(id)) }
  }

  history.play(:call(history.books.today, history.books.today))
  for member_id in member_ids {
    owed = scenes.money_at(scenes.statement(history.members[member_id - 1]), "owed")
    if owed > 0 { history.play(:payment(member_id, owed, none)) }
  }
}

// Once every segment is trued up, all that a member has paid beyond its costs is its credit.
pub fn expect_surplus_back(edit history: History) {
  for segment_id in 1..=model.shares.size { history.play(:true_up(segment_id)) }
  for member in history.members {
    last = replies.read_statement(member)
    expect last.segments.all(account => account.carried_forward == 0)
    expect last.credit == paid_in(history, member) - last.segments.sum(account => account.cost)
  }
}

pub fn expect_only_own_costs(history: History, member: Member) {
  last = replies.read_statement(member)
  expect last.owed == 0 and last.overdue == 0
  var accounted_for = last.credit
  for account in last.segments {
    cost = history.books.parts(member.id, account.segment_id).sum(part => part.cost)
    expect account.advanced == cost + account.unspent
      and account.carried_forward == -account.unspent
    expect account.cover_paid == account.cover_repaid
    accounted_for += cost + account.unspent
  }

  expect accounted_for == paid_in(history, member)
}
