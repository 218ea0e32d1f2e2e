// The parts of the cable that have owners of their own. A landing station is a kind of segment.
import error
import json { Json }
import sql { Row }
import server/db { Page, Tx }
import server/http { Created }
import server/verbs { Verbs }
import ./access { Admin, Viewer }
import ./api { Added, Name, Paging }
import ./money { Percent, Share }

pub fn add_routes(edit router: http.Router<Text>) {
  router.change("POST /segments", add_segment)
  router.read("GET /segments", list_segments)
  router.query("GET /segments/:id", show_segment)
}

type Kind = cable | landing_station
Kind is Json
Kind is Row

type Shares = List<Share> where 1 <= it.size <= 200

data NewSegment is Json { name: Name, kind: Kind, shares: Shares }
data ShareRow is Row { segment_id: Int, share: Share }

fn add_segment(admin: Admin, edit tx: Tx, new: NewSegment) -> Created<Added> {
  owner_ids = new.shares.map(share => share.member_id)
  if Set.of(owner_ids).size < owner_ids.size {
    fail error.bad_request("a member has more than one share", code: "repeated_member")
  }

  if new.shares.sum(share => share.percent) != 100 {
    fail error.bad_request("the shares don't add up to 100 percent", code: "shares_not_whole")
  }

  known = tx.all<Int>("select id from {admin.members()} where id = any({owner_ids})")
  if known.size < owner_ids.size { fail error.not_found("a share's member wasn't found") }

  added = tx.execute_one<Added>("""
    insert into {admin.segments()} (name, kind) values ({new.name}, {new.kind})
    on conflict do nothing returning id
    """)
    else fail error.conflict("another segment has that name", code: "name_taken")

  rows = new.shares.map(share => ShareRow { segment_id: added.id, share })
  _ = tx.insert_all(admin.shares(), rows)
  Created(added)
}

data Segment is Json, Row { id: Int, name: Text, kind: Kind }

fn list_segments(viewer: Viewer, paging: Paging) -> Page<Segment> {
  db.page<Segment>(viewer.segments(), "id", paging.page())
}

data Owner is Json, Row { member_id: Int, name: Text, percent: Percent }
data OwnedSegment is Json { id: Int, name: Text, kind: Kind, shares: List<Owner> }

fn show_segment(viewer: Viewer, edit tx: Tx, id: Int) -> OwnedSegment {
  segment = error.found(tx.find<Segment>(viewer.segments(), id))
  shares = tx.all<Owner>("""
    select member_id, member.name, percent
    from {viewer.shares()} join {viewer.co_owners()} on member.id = share.member_id
    where segment_id = {id} order by member_id
    """)

  OwnedSegment { id, name: segment.name, kind: segment.kind, shares }
}

// They're in the order of their members' ids, which decides who gets an odd cent in a tie.
pub fn shares_of(viewer: Viewer, edit tx: Tx, segment_id: Int) -> List<Share> {
  tx.all<Share>(
    "select * from {viewer.shares()} where segment_id = {segment_id} order by member_id"
  )
}
