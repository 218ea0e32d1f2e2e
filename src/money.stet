// Amounts, and how one is divided without gaining or losing a cent.
import json { Json }
import sql { Row }

pub type Money = Decimal(2)

// What one request may name. The limit leaves room to add up about a million of the largest.
pub type Amount = Money where 0.01 <= it <= 100_000_000_000
pub type AmountOrZero = Money where 0 <= it <= 100_000_000_000

pub type Percent = Decimal(6)
pub type Holding = Percent where 0 < it <= 100

// A member's share of one segment, and its portion of one amount.
pub data Share is Json, Row { member_id: Int, percent: Holding }
pub data Portion is Json, Row { member_id: Int, amount: Money }

// Whether `part` is less than a cent from `amount * weight / whole`.
pub spec fn is_pro_rata(part: Money, amount: Money, weight: Int, whole: Int) -> Bool {
  (part.units - 1) * whole < amount.units * weight < (part.units + 1) * whole
}

// The odd cents go to the parts that lost most in rounding down, and in a tie to the earlier one.
pub fn split(amount: Money, weights: [Int]) -> List<Money> {
  require amount >= 0, weights.all(weight => weight >= 0), weights.any(weight => weight > 0)
  claim result.size == weights.size and result.sum() == amount
  claim every i in 0..weights.size {
    result[i] >= 0 and is_pro_rata(result[i], amount, weights[i], weights.sum())
  }

  amount.split_by_weights(weights) else panic("a weight is positive, and none is negative")
}

// Divides an amount among the holders of these shares, which needn't add up to 100%.
pub fn apportion(amount: Money, shares: [Share]) -> List<Portion> {
  require amount >= 0, not shares.is_empty()
  claim result.size == shares.size and result.sum(portion => portion.amount) == amount
  spec whole = shares.sum(share => share.percent.units)
  claim every i in 0..shares.size {
    result[i].member_id == shares[i].member_id
      and result[i].amount >= 0
      and is_pro_rata(result[i].amount, amount, shares[i].percent.units, whole)
  }

  parts = split(amount, shares.map(share => share.percent.units))
  List.filled_by(shares.size, i => Portion { member_id: shares[i].member_id, amount: parts[i] })
}

// Returns how much of `amount` goes to paying off each balance, in proportion to their sizes.
// What's over their total is left out.
pub fn pay_off(amount: Money, balances: [Money]) -> List<Money> {
  require amount >= 0, balances.all(balance => balance >= 0)
  claim result.size == balances.size and result.sum() == min(amount, balances.sum())
  claim every i in 0..balances.size { 0 <= result[i] <= balances[i] }
  claim if amount >= balances.sum() { result == balances }
  claim if amount < balances.sum() {
    every i in 0..balances.size {
      is_pro_rata(result[i], amount, balances[i].units, balances.sum().units)
    }
  }

  if amount >= balances.sum() { return copy balances }
  split(amount, balances.map(balance => balance.units))
}

// Whether `cents` is less than a cent above `total * weight / whole`.
pub spec fn is_within_share(cents: Int, total: Int, weight: Int, whole: Int) -> Bool {
  opaque

  (cents - 1) * whole < total * weight
}

// Divides an amount among the holders of these shares, who already bear what's in `present`. It
// goes by how far each falls short of its part of the new total.
pub fn even_up(amount: Money, shares: [Share], present: [Money]) -> List<Portion> {
  require amount >= 0, not shares.is_empty()
  require present.size == shares.size, present.all(each => each >= 0)
  claim result.size == shares.size and result.sum(portion => portion.amount) == amount

  // Nobody who's given anything ends up a cent above its share of the total.
  spec whole = shares.sum(share => share.percent.units)
  spec total = amount.units + present.sum().units
  claim every i in 0..shares.size {
    result[i].member_id == shares[i].member_id
      and result[i].amount >= 0
      and (result[i].amount == 0
        or is_within_share(
          present[i].units + result[i].amount.units,
          total,
          shares[i].percent.units,
          whole,
        ))
  }

  parts = apportion(amount + present.sum(), shares)
  shortfalls = List.filled_by(shares.size, i => max(parts[i].amount - present[i], 0))
  added = pay_off(amount, shortfalls)
  List.filled_by(shares.size, i => Portion { member_id: shares[i].member_id, amount: added[i] })
}
