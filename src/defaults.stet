// The administrator declares a member in default, and the other owners are called for its lines.
import error
import json { Json }
import time { Date }
import server/db { Tx }
import server/http { Created }
import server/verbs { Verbs }
import ./access { Admin }
import ./books
import ./calls { Cover }
import ./ledger { Ledger, Line }
import ./members
import ./money { Money, Portion, Share }
import ./segments
import ./api

pub fn add_routes(edit router: http.Router<Text>) {
  router.change("POST /defaults", declare_default)
}

// `due_on` is when the cover is due.
data NewDefault is Json { member_id: Int, due_on: Date }

// There's no call if nobody could cover any of it.
data Declared is Json { call_id: Int?, spread: Money, uncovered: Money }

fn declare_default(admin: Admin, edit tx: Tx, new: NewDefault) -> Created<Declared> {
  members.must_exist(admin, edit tx, new.member_id)
  calls.check_due_date(new.due_on)

  today = api.today()
  saved = books.update(admin, edit tx, ledger => ledger.declare_default(new.member_id, today))
  lines = saved.lines_to_cover(new.member_id)
  if lines.is_empty() {
    fail error.conflict("that member has nothing overdue to spread", code: "nothing_overdue")
  }

  defaulters = saved.defaulters()
  var cover = List<Cover>()
  for line in lines {
    cover.append(spread(admin, edit tx, line, line.owed(), defaulters))
  }

  call_id = calls.call_for_cover(admin, edit tx, new.member_id, new.due_on, cover)
  books.settle(admin, edit tx)
  total = cover.sum(each => each.portion.amount)
  Created(Declared { call_id, spread: total, uncovered: lines.sum(line => line.owed()) - total })
}

// Calls for cover on what the member owes again, on those of its lines that have ever had any.
// Returns the call's id, or none if there are no such lines.
pub fn cover_again(
  admin: Admin,
  edit tx: Tx,
  saved: Ledger,
  member_id: Int,
  due_on: Date?,
) -> Int? {
  short_ids = saved.lines.keys().filter(id => {
    saved.lines[id].member_id == member_id and saved.uncovered(id) > 0
  })

  // The ledger doesn't have cover that's been repaid.
  covered_ids = tx.all<Int>("""
    select id from {admin.call_lines()}
    where id = any({short_ids}) and id in (select call_line.covers_line_id from {admin.call_lines()})
    order by id
    """)
  if covered_ids.is_empty() { return none }

  defaulters = saved.defaulters()
  var cover = List<Cover>()
  for id in covered_ids {
    line = saved.lines[id]
    excused = excused_from(admin, edit tx, line, defaulters)
    shares = segments.shares_of(admin.viewer(), edit tx, line.segment_id)
    fresh = divide_fresh(line, saved.uncovered(id), shares, excused, saved.present_cover(id))
    cover.append(must_be_taken(fresh))
  }

  due = error.check_field("due_on", due_on, "is needed to call for cover again")
  call_id = calls.call_for_cover(admin, edit tx, member_id, due, cover)
  books.settle(admin, edit tx)
  call_id
}

// Passes on cover for this line that's been withdrawn.
pub fn spread_again(
  admin: Admin,
  edit tx: Tx,
  line: Line,
  amount: Money,
  excused: Set<Int>,
) -> List<Cover> {
  all_excused = excused_from(admin, edit tx, line, excused)
  must_be_taken(spread(admin, edit tx, line, amount, all_excused))
}

// These members, and those whose cover for this line was withdrawn.
fn excused_from(admin: Admin, edit tx: Tx, line: Line, excused: Set<Int>) -> Set<Int> {
  withdrawn = tx.all<Int>("""
    select dispute.member_id
    from {admin.disputes()} join {admin.call_lines()} on call_line.id = dispute.call_line_id
    where covers_line_id = {line.id} and status = 'upheld'
    """)

  excused.union(Set.of(withdrawn))
}

// A line that has had cover has to stay covered.
fn must_be_taken(take cover: List<Cover>) -> List<Cover> {
  if cover.is_empty() {
    fail error.conflict("no other owner can take over that cover", code: "nobody_to_cover")
  }

  cover
}

// Divides an amount of cover for this line among the owners of its segment who aren't excused.
fn spread(admin: Admin, edit tx: Tx, line: Line, amount: Money, excused: Set<Int>) -> List<Cover> {
  divide(line, amount, segments.shares_of(admin.viewer(), edit tx, line.segment_id), excused)
}

fn divide(line: Line, amount: Money, shares: [Share], excused: Set<Int>) -> List<Cover> {
  require amount > 0

  // It's all spread, unless every owner is excused.
  claim if shares.all(share => excused.has(share.member_id)) {
    result.is_empty()
  } else {
    result.sum(cover => cover.portion.amount) == amount
  }

  // Each part is for this line, and is asked of an owner who isn't excused, by its share.
  spec whole =
    shares.filter(share => not excused.has(share.member_id)).sum(share => share.percent.units)
  claim every cover in result {
    cover.covers_line_id == line.id
      and cover.segment_id == line.segment_id
      and not excused.has(cover.portion.member_id)
      and any share in shares {
        share.member_id == cover.portion.member_id
          and money.is_pro_rata(cover.portion.amount, amount, share.percent.units, whole)
      }
  }

  // No owner is left out or asked twice, though a part of zero needs no line.
  claim result.map(cover => cover.portion)
    == money.apportion_without(amount, shares, excused).filter(portion => portion.amount > 0)

  cover_for(line, money.apportion_without(amount, shares, excused))
}

// Like `divide`, for owners who already have the `present` cover for this line.
fn divide_fresh(
  line: Line,
  amount: Money,
  shares: [Share],
  excused: Set<Int>,
  present: Map<Int, Money>,
) -> List<Cover> {
  require amount > 0
  claim if shares.all(share => excused.has(share.member_id)) {
    result.is_empty()
  } else {
    result.sum(cover => cover.portion.amount) == amount
  }

  // Each part is for this line, and leaves its owner less than a cent above its share of all the
  // cover that's with the owners who aren't excused.
  spec owners = shares.filter(share => not excused.has(share.member_id))
  spec whole = owners.sum(share => share.percent.units)
  spec total = amount.units + owners.sum(share => (present.get(share.member_id) else 0).units)
  claim every cover in result {
    mine = (present.get(cover.portion.member_id) else 0).units + cover.portion.amount.units
    cover.covers_line_id == line.id
      and cover.segment_id == line.segment_id
      and not excused.has(cover.portion.member_id)
      and any share in owners {
        share.member_id == cover.portion.member_id
          and money.is_within_share(mine, total, share.percent.units, whole)
      }
  }

  asked = shares.filter(share => not excused.has(share.member_id))
  if asked.is_empty() { return [] }
  theirs = asked.map(share => present.get(share.member_id) else 0)
  prove amount.units + theirs.sum().units == total
  portions = money.even_up(amount, asked, theirs)
  prove every i in 0..asked.size {
    mine = (present.get(portions[i].member_id) else 0).units + portions[i].amount.units
    portions[i].amount == 0 or money.is_within_share(mine, total, asked[i].percent.units, whole)
  }

  cover_for(line, portions)
}

fn cover_for(line: Line, portions: [Portion]) -> List<Cover> {
  claim if portions.all(portion => portion.amount >= 0) {
    result.sum(cover => cover.portion.amount) == portions.sum(portion => portion.amount)
  }

  claim every cover in result { cover.portion.amount > 0 and portions.has(cover.portion) }

  portions
    .filter(portion => portion.amount > 0)
    .map(portion => Cover { covers_line_id: line.id, segment_id: line.segment_id, portion })
}
