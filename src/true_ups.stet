// A true-up gives a segment's owners their surplus now, instead of taking it off later calls.
import error
import format
import json { Json }
import sql { Row }
import time { Date }
import server/db { Page, Tx }
import server/http { Created }
import server/row
import server/verbs { Verbs }
import ./access { Admin, Viewer }
import ./api { Paging }
import ./books
import ./money { Money }
import ./positions
import ./segments

pub fn add_routes(edit router: http.Router<Text>) {
  router.change("POST /true-ups", true_up)
  router.query("GET /true-ups", list_true_ups)
}

data NewTrueUp is Json { segment_id: Int }

data Heading is Json, Row { id: Int, segment_id: Int, made_on: Date }
data Entry is Json, Row { member_id: Int, released: Money, returned: Money }
data EntryRow is Row { true_up_id: Int, entry: Entry }
data TrueUp is Json { heading: format.Flat<Heading>, members: List<Entry> }

fn true_up(admin: Admin, edit tx: Tx, new: NewTrueUp) -> Created<TrueUp> {
  segment_id = new.segment_id
  owner_ids = segments.shares_of(admin.viewer(), edit tx, segment_id).map(share => share.member_id)
  if owner_ids.is_empty() { fail error.not_found("that segment wasn't found") }

  in_surplus = positions.load(admin.viewer(), edit tx, owner_ids)
    .map(standing => standing.position)
    .filter(position => position.segment_id == segment_id and position.surplus() > 0)
  if in_surplus.is_empty() {
    fail error.conflict("no owner has a surplus in that segment", code: "no_surplus")
  }

  var entries = List<Entry>()
  _ = books.update(admin, edit tx, with_paid: :in_segment(segment_id), ledger => {
    for position in in_surplus {
      member_id = position.member_id
      relief = ledger.true_up(member_id, segment_id, position.surplus())
      entries.push(Entry { member_id, released: relief.released, returned: relief.returned })
    }
  })

  heading = row.required(tx.execute_one<Heading>("""
    insert into {admin.true_ups()} (segment_id, made_on)
    values ({segment_id}, {api.today()}) returning *
    """))

  rows = entries.map(entry => EntryRow { true_up_id: heading.id, entry })
  _ = tx.insert_all(admin.true_up_entries(), rows)
  Created(TrueUp { heading: format.Flat(heading), members: entries })
}

fn list_true_ups(viewer: Viewer, edit tx: Tx, paging: Paging) -> Page<TrueUp> {
  page = tx.page<Heading>(viewer.true_ups(), "id", paging.page())
  rows = tx.all<EntryRow>("""
    select * from {viewer.true_up_entries()}
    where true_up_id = any({page.items.map(heading => heading.id)}) order by member_id
    """)

  items = page.items.map(heading => TrueUp {
    heading: format.Flat(heading),
    members: rows.filter(each => each.true_up_id == heading.id).map(each => each.entry),
  })

  Page { items, next: page.next }
}
