// Calling for cover, which asks a segment's other owners for what's owed on a line in default.
// There are three occasions for it. Each finds the amounts that need cover, and `call` does the
// rest. The caller then has to settle the books, since the owners' credit may pay their new lines.
//
//   Occasion   What needs cover      Divided by   Excused, besides defaulters   If all are excused
//   default    all that's owed       shares       nobody                        it stays uncovered
//   dispute    the withdrawn stake   shares       whoever's cover is withdrawn  it's refused
//   reversal   what's owed again     shortfalls   whoever's cover is withdrawn  it's refused
import error
import time { Date }
import server/db { Tx }
import ./access { Admin }
import ./calls { Cover }
import ./ledger { Ledger, Line }
import ./money { Money, Portion, Share }
import ./segments

// ## The three occasions

// Each has the date when the new cover is due, which some requests may leave out.
type Occasion =
  | default(due_on: Date)
  | dispute(member_id: Int, due_on: Date?)
  | reversal(due_on: Date?)

// An amount of cover that's needed for a line, and how to divide it.
data Need { line: Line, amount: Money, basis: Basis }

// It goes by the owners' shares, or by how far each one's present cover falls short of its share.
type Basis = shares | shortfalls(present: Map<Int, Money>)

// There's no call if nothing was spread.
pub data Called { call_id: Int? = none, spread: Money = 0 }

// These lines have just been declared in default, and all that's owed on them needs cover.
pub fn call_for_default(
  admin: Admin,
  edit tx: Tx,
  ledger: Ledger,
  lines: [Line],
  due_on: Date,
) -> Called {
  needs = lines.map(line => Need { line, amount: line.owed(), basis: :shares })
  call(admin, edit tx, ledger, :default(due_on), needs)
}

// This line's dispute is being upheld. If it's cover, the other owners take it over.
pub fn call_for_dispute(
  admin: Admin,
  edit tx: Tx,
  ledger: Ledger,
  disputed: Line,
  due_on: Date?,
) -> Called {
  covered_id = disputed.covers_line_id else return Called {}
  if disputed.stake() == 0 { return Called {} }

  need = Need { line: ledger.lines[covered_id], amount: disputed.stake(), basis: :shares }
  call(admin, edit tx, ledger, :dispute(disputed.member_id, due_on), [need])
}

// A payment of this member's has been reversed. What it owes again needs cover, on those of its
// lines that have ever had any.
pub fn call_for_reversal(
  admin: Admin,
  edit tx: Tx,
  ledger: Ledger,
  member_id: Int,
  due_on: Date?,
) -> Called {
  short_ids = ledger.lines.keys().filter(id => {
    ledger.lines[id].member_id == member_id and ledger.uncovered(id) > 0
  })

  // The ledger doesn't have cover that's been repaid.
  covered_ids = tx.all<Int>("""
    select id from {admin.call_lines()}
    where id = any({short_ids}) and id in (select call_line.covers_line_id from {admin.call_lines()})
    order by id
    """)

  needs = covered_ids.map(id => Need {
    line: ledger.lines[id],
    amount: ledger.uncovered(id),
    basis: :shortfalls(ledger.present_cover(id)),
  })

  call(admin, edit tx, ledger, :reversal(due_on), needs)
}

// Such a line has to stay covered, and some of its cover may have been withdrawn.
table Occasion.is_for_covered_lines(self) -> Bool {
  :default(_)                    => false
  :dispute(_, _) or :reversal(_) => true
}

fn Occasion.due_on(self) -> Date {
  match self {
    :default(due_on) => due_on
    :dispute(_, due_on) => error.check_field("due_on", due_on, "is needed for a line of cover")
    :reversal(due_on) => error.check_field("due_on", due_on, "is needed to call for cover again")
  }
}

// ## What they share

// Makes one call for all of these needs, which are for lines of the same member.
fn call(admin: Admin, edit tx: Tx, ledger: Ledger, occasion: Occasion, needs: [Need]) -> Called {
  first = needs.first() else return Called {}
  defaulters = ledger.defaulters()
  var cover = List<Cover>()
  for need in needs {
    excused = excused_from(admin, edit tx, need.line, occasion, defaulters)
    shares = segments.shares_of(admin.viewer(), edit tx, need.line.segment_id)
    parts = divide(need, shares, excused)
    if parts.is_empty() and occasion.is_for_covered_lines() {
      fail error.conflict("no other owner can take over that cover", code: "nobody_to_cover")
    }

    cover.append(parts)
  }

  call_id = calls.issue_cover(admin, edit tx, first.line.member_id, occasion.due_on(), cover)
  Called { call_id, spread: cover.sum(each => each.portion.amount) }
}

// The members in default, and those whose cover for this line has been or is being withdrawn.
fn excused_from(
  admin: Admin,
  edit tx: Tx,
  line: Line,
  occasion: Occasion,
  defaulters: Set<Int>,
) -> Set<Int> {
  var excused = copy defaulters
  if occasion is :dispute(member_id, _) { excused.add(member_id) }
  if occasion.is_for_covered_lines() {
    excused.extend(tx.all<Int>("""
      select dispute.member_id
      from {admin.disputes()} join {admin.call_lines()} on call_line.id = dispute.call_line_id
      where covers_line_id = {line.id} and status = 'upheld'
      """))
  }

  excused
}

// Divides the cover that's needed among the holders of these shares who aren't excused.
fn divide(need: Need, shares: [Share], excused: Set<Int>) -> List<Cover> {
  require need.amount > 0

  // It's all spread among those owners, as its basis says, unless every owner is excused.
  spec owners = shares.filter(share => not excused.has(share.member_id))
  claim if shares.all(share => excused.has(share.member_id)) {
    result.is_empty()
  } else {
    meets(result, need, owners) and match need.basis {
      :shares => goes_by_shares(result, need.amount, owners)
      :shortfalls(present) => stays_within_shares(result, need.amount, owners, present)
    }
  }

  claim every cover in result { not excused.has(cover.portion.member_id) }

  asked = shares.filter(share => not excused.has(share.member_id))
  if asked.is_empty() { return [] }
  match need.basis {
    :shares => by_shares(need, asked)
    :shortfalls(present) => by_shortfalls(need, asked, present)
  }
}

fn by_shares(need: Need, owners: [Share]) -> List<Cover> {
  require need.amount > 0, not owners.is_empty()
  claim meets(result, need, owners) and goes_by_shares(result, need.amount, owners)

  new_cover(need.line, money.apportion(need.amount, owners))
}

fn by_shortfalls(need: Need, owners: [Share], present: Map<Int, Money>) -> List<Cover> {
  require need.amount > 0, not owners.is_empty()
  claim meets(result, need, owners) and stays_within_shares(result, need.amount, owners, present)

  theirs = owners.map(share => present.get(share.member_id) else 0)
  spec total = need.amount.units + owners.sum(share => (present.get(share.member_id) else 0).units)
  prove need.amount.units + theirs.sum().units == total
  portions = money.even_up(need.amount, owners, theirs)
  new_cover(need.line, portions)
}

fn new_cover(line: Line, portions: [Portion]) -> List<Cover> {
  claim if portions.all(portion => portion.amount >= 0) {
    result.sum(cover => cover.portion.amount) == portions.sum(portion => portion.amount)
  }

  claim every cover in result { cover.portion.amount > 0 and portions.has(cover.portion) }

  portions
    .filter(portion => portion.amount > 0)
    .map(portion => Cover { covers_line_id: line.id, segment_id: line.segment_id, portion })
}

// ## Terms for the claims

// Whether the parts add up to what's needed, and each is for that line and one of these owners.
spec fn meets(parts: [Cover], need: Need, owners: [Share]) -> Bool {
  parts.sum(cover => cover.portion.amount) == need.amount and every cover in parts {
    cover.covers_line_id == need.line.id
      and cover.segment_id == need.line.segment_id
      and owners.any(share => share.member_id == cover.portion.member_id)
  }
}

// Whether each part is within a cent of its owner's share of what the owners hold between them. No
// owner is left out or asked twice, though a part of zero needs no line.
spec fn goes_by_shares(parts: [Cover], amount: Money, owners: [Share]) -> Bool {
  opaque

  require amount > 0, not owners.is_empty()

  whole = owners.sum(share => share.percent.units)
  portions = parts.map(cover => cover.portion)
  portions == money.apportion(amount, owners).filter(portion => portion.amount > 0)
    and every cover in parts {
      any share in owners {
        share.member_id == cover.portion.member_id
          and money.is_pro_rata(cover.portion.amount, amount, share.percent.units, whole)
      }
    }
}

// Whether each part leaves its owner less than a cent above its share of all the owners' cover.
spec fn stays_within_shares(
  parts: [Cover],
  amount: Money,
  owners: [Share],
  present: Map<Int, Money>,
) -> Bool {
  opaque

  whole = owners.sum(share => share.percent.units)
  total = amount.units + owners.sum(share => (present.get(share.member_id) else 0).units)
  every cover in parts {
    mine = (present.get(cover.portion.member_id) else 0).units + cover.portion.amount.units
    any share in owners {
      share.member_id == cover.portion.member_id
        and money.is_within_share(mine, total, share.percent.units, whole)
    }
  }
}
