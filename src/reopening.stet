// Which of a member's lines a reversed payment comes out of. In each function, `lines` are the
// member's, beginning with the one that's due first, and the result has an amount for each.
import ./ledger { Line }
import ./money { Money }

// What the member's standing payments that named a call add up to, by that call's id.
pub type Named = Map<Int, Money>

// Divides `amount`, which the lines have to hold between them. Sparing named money never reopens a
// line that has been in default, since other owners could then be called for cover.
pub fn parts(lines: [Line], amount: Money, named: Named) -> List<Money> {
  sparing = named_last(lines, amount, named)
  if any i in 0..lines.size { lines[i].is_defaulted and sparing[i] > 0 } {
    latest_first(amount, lines.map(line => line.held()))
  } else {
    sparing
  }
}

fn named_last(lines: [Line], amount: Money, named: Named) -> List<Money> {
  kept = named_money(lines, named)
  from_other = latest_first(amount, List.filled_by(lines.size, i => lines[i].held() - kept[i]))
  from_named = latest_first(amount - from_other.sum(), kept)
  List.filled_by(lines.size, i => from_other[i] + from_named[i])
}

// How much of what each line holds counts as paid by naming its call. That's in the call's earliest
// lines, which a payment that names it pays first.
fn named_money(lines: [Line], named: Named) -> List<Money> {
  var left = copy named, kept = List<Money>()
  for line in lines {
    edit on_call = left.get_or_insert(line.call_id, 0)
    part = min(on_call, line.held())
    on_call -= part
    kept.push(part)
  }

  kept
}

// Takes as much of `amount` as these balances have, beginning with the last.
fn latest_first(amount: Money, balances: [Money]) -> List<Money> {
  var left = amount, taken = List.filled(balances.size, Money(0))
  for at, balance in reverse balances {
    taken[at] = min(left, balance)
    left -= taken[at]
  }

  taken
}
