// Helpers for the scenes, which run the real server beside an empty database, on a simulated
// network. The clock starts on 2027-03-01.
import json { Json }
import keys { FakeKeys }
import sql
import server/db { Schema }
import server/scenarios { Reply, TestClient, as_user }
import server/test_db
import ./api
import ./database
import ./main
import ./money { Money, Percent }

const admin_token: Str = "the administrator's token for tests"

// The test database accepts any client, so its password is empty.
pub fn test_keys() -> FakeKeys {
  FakeKeys.with_keys([("DATABASE_URL", "".bytes), ("ADMIN_TOKEN", admin_token.bytes)])
}

pub fn with_server(scene: fn()) { test_db.run(main.main, database.Migrations.steps, scene) }

// The access test knows a record by its id only if that's long, and a call or a statement has no
// text to know it by. Each table's ids start far from the others'.
pub fn with_long_ids(scene: fn()) {
  start_ids: Sql = """
    select setval(oid, 100000000000 * (10 + rank() over (order by relname)))
    from pg_class where relkind = 'S' and relname like '%_id_seq' and relname not like 'st_%'
    """

  test_db.run(main.main, database.Migrations.steps, inserts: [start_ids], scene)
}

fn with_token(name: Str, token: Str) -> TestClient {
  as_user(name).with_header("authorization", "Bearer {token}")
}

pub fn admin() -> TestClient { with_token("admin", admin_token) }

pub fn is_refused(reply: Reply, status: Int, code: Str) -> Bool {
  reply.status() == status and reply.text_at("code") == code
}

pub data Member { id: Int, client: TestClient }

pub fn add_member(name: Str) -> Member {
  id = admin().post("/members", json.object().put("name", name).finish()).int_at("id")
  Member { id, client: with_token(name, admin().post("/members/{id}/token", "").text_at("token")) }
}

data SentShare is Json { member_id: Int, percent: Percent }

pub fn post_segment(name: Str, shares: [(Int, Percent)], kind: Str = "cable") -> Reply {
  sent = shares.map(((member_id, percent)) => SentShare { member_id, percent })
  body = json.object().put("name", name).put("kind", kind).put("shares", sent)
  admin().post("/segments", body.finish())
}

pub fn post_budget(segment_id: Int, amount: Money, needed_on: Str = "2027-04-01") -> Reply {
  body = json.object().put("segment_id", segment_id).put("description", "Repair ship")
  admin().post("/budget-lines", body.put("amount", amount).put("needed_on", needed_on).finish())
}

pub fn budget(segment_id: Int, amount: Money) -> Int {
  post_budget(segment_id, amount).int_at("id")
}

pub fn close(budget_line_id: Int) {
  expect admin().post("/budget-lines/{budget_line_id}/close", "").status() == 204
}

data SentLine is Json { budget_line_id: Int, description: Text = "Splice", amount: Money }

// Each line is a budget line's id and an amount.
pub fn post_invoice(
  reference: Str,
  lines: [(Int, Money)],
  total: Money? = none,
  supplier: Str = "Deep Marine",
) -> Reply {
  body = json.object()
    .put("supplier", supplier)
    .put("reference", reference)
    .put("issued_on", "2027-03-01")
    .put("total", total else lines.sum(((_, amount)) => amount))
    .put("lines", lines.map(((budget_line_id, amount)) => SentLine { budget_line_id, amount }))

  admin().post("/invoices", body.finish())
}

// Enters an invoice of one line, and returns that line's id.
pub fn invoice(budget_line_id: Int, amount: Money) -> Int {
  count = admin().get("/invoices").int_at("items.size")
  post_invoice("N-{count}", [(budget_line_id, amount)]).int_at("line_ids.0")
}

pub fn post_credit_note(line_id: Int, reference: Str, amount: Money) -> Reply {
  body = json.object().put("reference", reference).put("amount", amount).finish()
  admin().post("/invoice-lines/{line_id}/credit-notes", body)
}

pub fn post_call(through: Str = "2027-12-31", due_on: Str? = none) -> Reply {
  admin().post(
    "/calls",
    json.object().put("through", through).put("due_on", due_on else today()).finish(),
  )
}

// Issues a call that's due today.
pub fn call() -> Reply {
  reply = post_call()
  expect reply.status() == 201
  reply
}

pub fn post_transfer(
  path: Str,
  member_id: Int,
  amount: Money,
  reference: Str,
  call_id: Int? = none,
) -> Reply {
  var body =
    json.object().put("member_id", member_id).put("amount", amount).put("reference", reference)
  if call_id is some(id) { body = body.put("call_id", id) }
  admin().post(path, body.finish())
}

pub fn pay(member: Member, amount: Money, call_id: Int? = none) -> Reply {
  count = admin().get("/transfers").int_at("items.size")
  reply = post_transfer("/payments", member.id, amount, "N-{count}", call_id)
  expect reply.status() == 201
  reply
}

pub fn post_reversal(transfer_id: Int, due_on: Text? = none) -> Reply {
  var body = json.object().put("reason", "Bounced")
  if due_on is some(date) { body = body.put("due_on", date) }
  admin().post("/transfers/{transfer_id}/reverse", body.finish())
}

// Every member's, in the order that they were added.
pub fn credits() -> List<Money> {
  members = admin().get("/members")
  List.filled_by(members.int_at("items.size"), i => money_at(members, "items.{i}.credit"))
}

pub fn post_default(member: Member, due_on: Str? = none) -> Reply {
  body = json.object().put("member_id", member.id).put("due_on", due_on else today())
  admin().post("/defaults", body.finish())
}

// Declares a default, and returns the call for its cover, which is due today or on `due_on`.
pub fn put_in_default(member: Member, due_on: Str? = none) -> Reply {
  admin().get("/calls/{post_default(member, due_on).int_at("call_id")}")
}

// `kind` says whose line it is: an "invoice" or a "call".
pub fn post_dispute(client: TestClient, kind: Str, line_id: Int) -> Reply {
  client.post("/{kind}-lines/{line_id}/disputes", `{"reason":"Not agreed"}`)
}

pub fn dispute(member: Member, kind: Str, line_id: Int) -> Int {
  post_dispute(member.client, kind, line_id).int_at("id")
}

pub fn post_rejection(dispute_id: Int) -> Reply {
  admin().post("/disputes/{dispute_id}/reject", `{"response":"Checked"}`)
}

pub fn post_upholding(dispute_id: Int, credit: Money? = none, due_on: Str? = none) -> Reply {
  var body = json.object().put("response", "Checked")
  if credit is some(amount) { body = body.put("credit", amount) }
  if due_on is some(date) { body = body.put("due_on", date) }
  admin().post("/disputes/{dispute_id}/uphold", body.finish())
}

pub fn statement(member: Member) -> Reply { member.client.get("/members/{member.id}/statement") }

pub fn is_in_default(member: Member) -> Bool {
  statement(member).json_at("is_in_default") == "true"
}

pub fn post_true_up(segment_id: Int) -> Reply {
  admin().post("/true-ups", json.object().put("segment_id", segment_id).finish())
}

// Time passes quickest while the server is off.
pub fn next_day() {
  scenarios.kill()
  scenarios.wait(24h)
  scenarios.start([])
}

pub fn today() -> Text { "{api.today()}" }

pub fn money_at(reply: Reply, path: Str) -> Money { json.decode<Money>(reply.json_at(path)) }

// Returns several amounts, whose names have spaces between them.
pub fn figures(reply: Reply, names: Str, prefix: Str = "") -> List<Money> {
  names.words().map(name => money_at(reply, "{prefix}{name}"))
}

// Returns the member's id and one amount, for each item of a list in a reply.
pub fn amounts(reply: Reply, list: Str, field: Str = "amount") -> List<(Int, Money)> {
  List.filled_by(reply.int_at("{list}.size"), i => {
    (reply.int_at("{list}.{i}.member_id"), money_at(reply, "{list}.{i}.{field}"))
  })
}

// ## The cable that most scenes use

pub data Cable { al: Member, bo: Member, cy: Member, di: Member, trunk: Int, station: Int }

// The trunk is 50% al's, 30% bo's and 20% cy's. The station is 25% bo's and 75% di's.
pub fn set_up_cable() -> Cable {
  (al, bo, cy, di) = (add_member("al"), add_member("bo"), add_member("cy"), add_member("di"))
  trunk = post_segment("trunk", [(al.id, 50), (bo.id, 30), (cy.id, 20)]).int_at("id")
  station = post_segment("station", [(bo.id, 25), (di.id, 75)], "landing_station").int_at("id")
  Cable { al, bo, cy, di, trunk, station }
}

// The budget line of `set_up_repair`.
pub const repair_id: Int = 1

// A repair of the trunk is budgeted at 1,000, and call 1 asks al, bo and cy for 500, 300 and 200.
pub fn set_up_repair(due_on: Str? = none) -> Cable {
  cable = set_up_cable()
  expect budget(cable.trunk, 1000) == repair_id
  expect post_call(due_on: due_on).status() == 201
  cable
}

// Call 1 is due in 10 days, and asks al, bo and cy for 500, 300 and 200. Call 2 is due in 40, and
// asks for twice that. If cy has a station, call 2 also asks it for 300 there.
pub fn set_up_two_calls(has_station: Bool = false) -> Cable {
  cable = set_up_repair(due_on: "2027-03-11")
  _ = budget(cable.trunk, 2000)
  if has_station {
    _ = budget(post_segment("own station", [(cable.cy.id, 100)]).int_at("id"), 300)
  }

  expect post_call(due_on: "2027-04-10").int_at("id") == 2
  cable
}

// al and bo pay these amounts, and time passes until call 1 is overdue.
pub fn Cable.let_cy_be_late(self, al_pays: Money = 500, bo_pays: Money = 300) {
  _ = pay(@al, al_pays)
  if bo_pays > 0 { _ = pay(@bo, bo_pays) }
  due_on = admin().get("/calls/1").text_at("due_on")
  while today() <= due_on { next_day() }
}

// cy is then declared in default on its 200. Returns the call for cover, which is due that day
// unless `cover_due_on` is given.
pub fn Cable.let_cy_default(
  self,
  al_pays: Money = 500,
  bo_pays: Money = 300,
  cover_due_on: Str? = none,
) -> Reply {
  @let_cy_be_late(al_pays, bo_pays)
  cover = put_in_default(@cy, cover_due_on)
  expect amounts(cover, "lines") == [(@al.id, 125), (@bo.id, 75)]
  cover
}

// What each of the trunk's owners owes.
pub fn Cable.owed(self) -> List<Money> {
  [@al, @bo, @cy].map(member => money_at(statement(member), "owed"))
}
