// The administrator adds the consortium's members, and hands out their tokens.
import error
import json { Json }
import sql { Row }
import server/auth
import server/db { Page, Tx }
import server/http { Created }
import server/verbs { Verbs }
import ./access { Admin, Viewer }
import ./api { Added, Name, Paging }
import ./money { Money }

pub fn add_routes(edit router: http.Router<Text>) {
  router.change("POST /members", add_member)
  router.read("GET /members", list_members)

  // A token is never stored, so a retry can't be sent the same one. It gets a new one.
  router.change("POST /members/:id/token", replace_token, key: :ignored)
}

data NewMember is Json { name: Name }

fn add_member(admin: Admin, edit tx: Tx, new: NewMember) -> Created<Added> {
  added = tx.execute_one<Added>(
    "insert into {admin.members()} (name) values ({new.name}) on conflict do nothing returning id"
  ) else fail error.conflict("another member has that name", code: "name_taken")

  Created(added)
}

data Member is Json, Row { id: Int, name: Text, credit: Money }

fn list_members(viewer: Viewer, paging: Paging) -> Page<Member> {
  db.page<Member>(viewer.members(), "id", paging.page())
}

// The member's last token stops working.
fn replace_token(admin: Admin, edit tx: Tx, id: Int) -> http.Response {
  token = auth.new_token()
  tx.must_change("update {admin.members()} set token_hash = {token.hash} where id = {id}")
  http.json_with_token(201, "token", token)
}

pub fn must_exist(admin: Admin, edit tx: Tx, id: Int) {
  if tx.find<Member>(admin.members(), id) is none {
    fail error.not_found("that member wasn't found")
  }
}
