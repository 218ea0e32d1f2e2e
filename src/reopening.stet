// Which of a member's lines a reversed payment comes out of. In each function, `lines` are the
// member's, beginning with the one that's due first, and the result has an amount for each.
import ./ledger { Line }
import ./money { Money }

// What the member's standing payments that named a call add up to, by that call's id.
pub type Named = Map<Int, Money>

// Divides `amount`, which the lines have to hold between them. Sparing named money never reopens a
// line that has been in default, since other owners could then be called for cover.
pub fn parts(lines: [Line], amount: Money, named: Named) -> List<Money> {
  require 0 <= amount <= lines.sum(line => line.held()), named.all((_, total) => total >= 0)
  claim result.size == lines.size and result.sum() == amount
  claim every i in 0..lines.size { 0 <= result[i] <= lines[i].held() }

  // Named money goes last, unless that would reopen a line that has been in default.
  claim takes_named_last(lines, result, named) or any i in 0..lines.size {
    lines[i].is_defaulted and named_last(lines, amount, named)[i] > 0
  }

  // No such line is reopened, unless it would be by due date alone.
  claim every i in 0..lines.size {
    if lines[i].is_defaulted and result[i] > 0 {
      every later in i + 1..lines.size { result[later] == lines[later].held() }
    }
  }

  sparing = named_last(lines, amount, named)
  if any i in 0..lines.size { lines[i].is_defaulted and sparing[i] > 0 } {
    latest_first(amount, lines.map(line => line.held()))
  } else {
    sparing
  }
}

fn named_last(lines: [Line], amount: Money, named: Named) -> List<Money> {
  proved require 0 <= amount <= lines.sum(line => line.held())
  proved require every _, total in named { total >= 0 }
  claim result.size == lines.size and result.sum() == amount
  claim every i in 0..lines.size { 0 <= result[i] <= lines[i].held() }
  claim takes_named_last(lines, result, named)

  kept = named_money(lines, named)
  from_other = latest_first(amount, List.filled_by(lines.size, i => lines[i].held() - kept[i]))
  from_named = latest_first(amount - from_other.sum(), kept)
  taken = List.filled_by(lines.size, i => from_other[i] + from_named[i])

  prove every call_id: Int {
    left = held_on(lines, call_id) - on_call(lines, taken, call_id)
    if from_other.sum() == amount {
      left >= on_call(lines, kept, call_id)
    } else {
      left <= on_call(lines, kept, call_id)
    }
  } by {
    lines_add_up_to_call(lines, taken, kept, call_id)
  }

  taken
}

// How much of what each line holds counts as paid by naming its call. That's in the call's earliest
// lines, which a payment that names it pays first.
fn named_money(lines: [Line], named: Named) -> List<Money> {
  proved require every _, total in named { total >= 0 }
  claim result.size == lines.size
  claim every i in 0..lines.size { 0 <= result[i] <= lines[i].held() }
  claim every call_id: Int {
    on_call(lines, result, call_id) == min(named_on(named, call_id), held_on(lines, call_id))
  }

  var left = copy named, kept = List<Money>()
  for at, line in lines {
    invariant kept.size == at and every i in 0..at { 0 <= kept[i] <= lines[i].held() }
    invariant every call_id: Int {
      on_call(lines[..at], kept, call_id)
          == min(named_on(named, call_id), held_on(lines[..at], call_id))
        and named_on(left, call_id)
          == named_on(named, call_id) - on_call(lines[..at], kept, call_id)
    }

    edit unplaced = left.get_or_insert(line.call_id, 0)
    part = min(unplaced, line.held())
    unplaced -= part
    kept.push(part)
  }

  kept
}

// Takes as much of `amount` as these balances have, beginning with the last.
fn latest_first(amount: Money, balances: [Money]) -> List<Money> {
  proved require amount >= 0, every balance in balances { balance >= 0 }
  claim result.size == balances.size and result.sum() == min(amount, balances.sum())
  claim every i in 0..balances.size { 0 <= result[i] <= balances[i] }
  claim result.sum() == amount or result == balances
  claim every i in 0..balances.size {
    result[i] == 0 or every later in i + 1..balances.size { result[later] == balances[later] }
  }

  var left = amount, taken = List.filled(balances.size, Money(0))
  for at, balance in reverse balances {
    invariant taken.size == balances.size and left >= 0 and taken.sum() == amount - left
    invariant left == 0 or every i in at..balances.size { taken[i] == balances[i] }

    taken[at] = min(left, balance)
    left -= taken[at]
  }

  taken
}

// ## Terms for the claims, in cents

// Whether taking these parts leaves each call with what was paid by naming it, or else leaves no
// call with any other money.
spec fn takes_named_last(lines: [Line], parts: [Money], named: Named) -> Bool {
  (every call_id: Int {
    held_on(lines, call_id) - on_call(lines, parts, call_id)
      >= min(named_on(named, call_id), held_on(lines, call_id))
  })
    or every call_id: Int {
      held_on(lines, call_id) - on_call(lines, parts, call_id) <= named_on(named, call_id)
    }
}

spec fn named_on(named: Named, call_id: Int) -> Int { (named.get(call_id) else 0).units }

spec fn held_on(lines: [Line], call_id: Int) -> Int {
  lines.sum(line => if line.call_id == call_id { (line.paid - line.returned).units } else { 0 })
}

// Adds up the amounts that are for this call's lines.
spec fn on_call(lines: [Line], amounts: [Money], call_id: Int) -> Int {
  if lines.is_empty() or amounts.is_empty() { return 0 }
  on_call(lines[..lines.size - 1], amounts[..amounts.size - 1], call_id)
    + if lines[lines.size - 1].call_id == call_id { amounts[amounts.size - 1].units } else { 0 }
}

// If each line is left with at least what's kept for it, or at most that, then so is each call.
proof fn lines_add_up_to_call(lines: [Line], taken: [Money], kept: [Money], call_id: Int) {
  require taken.size == lines.size, kept.size == lines.size

  spec left = held_on(lines, call_id) - on_call(lines, taken, call_id)
  claim if every i in 0..lines.size { lines[i].held().units - taken[i].units >= kept[i].units } {
    left >= on_call(lines, kept, call_id)
  }

  claim if every i in 0..lines.size { lines[i].held().units - taken[i].units <= kept[i].units } {
    left <= on_call(lines, kept, call_id)
  }

  last = lines.size - 1
  if last >= 0 {
    lines_add_up_to_call(lines[..last], taken[..last], kept[..last], call_id)
  }
}
