// Who is calling, and which rows they may reach. A statement takes each table from a method of its
// caller, so a handler can't forget the rule.
import error
import keys
import sql { Row, Rows }
import server/auth
import server/http { MaybeStaff, Staff }
import server/tables
import server/verbs { NoDatabase }

// In order of rank, since the library knows a role by its number.
pub type Role = member | administrator

data TokenOwner is Row { id: Int }

// The administrator's token is a setting. A member's is stored, as its hash.
pub fn sign_in(request: http.SignInRequest, admin_token: keys.Key) -> auth.SignIn<Text> {
  proof = auth.verify_key("ADMIN_TOKEN", request.bearer(), admin_token) catch e {
    return auth.key_unavailable(e)
  }

  if proof is not none {
    return auth.by_proof_lookup(proof, _ => :found("administrator", Int(Role.administrator)))
  }

  auth.by_hash(request.bearer(), hash => {
    owner = Members.whole().find_by_token<TokenOwner>("token_hash", hash) else return :unknown
    :found("{owner.id}", Int(Role.member))
  })
}

fn member_id_of(caller: http.SignedIn<Text>) -> Int {
  caller.id.to_int() else panic("sign_in names a member by its id")
}

// ## Callers

// The administrator, who keeps the books.
pub check Admin {}

pub Admin is verbs.Caller<Text> {
  checks = ["administrator"]
  fn admit(take _by: Staff<Text>, _given: (), edit _tx: NoDatabase) -> Admin { Admin {} }
}

// One of the cable's owners. The administrator can't act as one.
pub check Member { pub id: Int }

pub Member is verbs.Caller<Text> {
  checks = ["member"]

  fn admit(take by: MaybeStaff<Text>, _given: (), edit _tx: NoDatabase) -> Member {
    if by.staff is not none { fail error.forbidden("only a member may do that") }
    Member { id: member_id_of(by.caller) }
  }
}

// Someone who only reads: a member, or the administrator if `member_id` is none.
pub check Viewer { member_id: Int? }

pub Viewer is verbs.Caller<Text> {
  checks = []
  may_write = false

  fn admit(take by: MaybeStaff<Text>, _given: (), edit _tx: NoDatabase) -> Viewer {
    Viewer { member_id: if by.staff is none { member_id_of(by.caller) } else { none } }
  }
}

pub fn Admin.viewer(self) -> Viewer { Viewer { member_id: none } }

pub fn Member.viewer(self) -> Viewer { Viewer { member_id: @id } }

// ## Tables
// The administrator reaches every row. Each of Viewer's methods says which of them a member sees.

pub type Table<T> = sql.Writable<T, sql.Everyone>

pub type Members {}
Members is tables.Shared { name = "member" }

pub fn Admin.members(self) -> Table<Members> { Members.rows() }

pub fn Viewer.members(self) -> Rows<Members> {
  me = @member_id else return Members.rows().read_only()
  Members.rows().where("id = {me}").read_only()
}

// A member and those with whom it shares a segment.
pub fn Viewer.co_owners(self) -> Rows<Members> {
  if @member_id is none { return Members.rows().read_only() }
  Members.rows().where("id in (select share.member_id from {@shares()})").read_only()
}

pub type Segments {}
Segments is tables.Shared { name = "segment" }

pub fn Admin.segments(self) -> Table<Segments> { Segments.rows() }

pub fn Viewer.segments(self) -> Rows<Segments> {
  me = @member_id else return Segments.rows().read_only()
  Segments.rows().where("id in (select held.segment_id from {held_by(me)} held)").read_only()
}

pub type Shares {}
Shares is tables.Shared { name = "share" }

pub fn Admin.shares(self) -> Table<Shares> { Shares.rows() }

pub fn Viewer.shares(self) -> Rows<Shares> {
  me = @member_id else return Shares.rows().read_only()
  Shares.rows().where("segment_id in (select held.segment_id from {held_by(me)} held)").read_only()
}

fn held_by(member_id: Int) -> Rows<Shares> {
  Shares.rows().where("member_id = {member_id}").read_only()
}

pub type BudgetLines {}

BudgetLines is tables.Shared {
  name = "budget_line"
  fixed = ["segment_id", "amount"]
}

pub fn Admin.budget_lines(self) -> Table<BudgetLines> { BudgetLines.rows() }

pub fn Viewer.budget_lines(self) -> Rows<BudgetLines> {
  me = @member_id else return BudgetLines.rows().read_only()
  BudgetLines.rows()
    .where("segment_id in (select held.segment_id from {held_by(me)} held)")
    .read_only()
}

pub type Invoices {}

Invoices is tables.Shared {
  name = "invoice"
  fixed = ["total"]
}

pub fn Admin.invoices(self) -> Table<Invoices> { Invoices.rows() }

pub fn Viewer.invoices(self) -> Rows<Invoices> {
  if @member_id is none { return Invoices.rows().read_only() }
  Invoices.rows()
    .where("id in (select invoice_line.invoice_id from {@invoice_lines()})")
    .read_only()
}

pub type InvoiceLines {}

InvoiceLines is tables.Shared {
  name = "invoice_line"
  fixed = ["amount"]
}

pub fn Admin.invoice_lines(self) -> Table<InvoiceLines> { InvoiceLines.rows() }

pub fn Viewer.invoice_lines(self) -> Rows<InvoiceLines> {
  me = @member_id else return InvoiceLines.rows().read_only()
  InvoiceLines.rows()
    .where("segment_id in (select held.segment_id from {held_by(me)} held)")
    .read_only()
}

pub type Portions {}

Portions is tables.Shared {
  name = "portion"
  fixed = ["member_id", "amount"]
}

pub fn Admin.portions(self) -> Table<Portions> { Portions.rows() }

// A member sees its co-owners' portions too, so that it can check that they add up.
pub fn Viewer.portions(self) -> Rows<Portions> {
  me = @member_id else return Portions.rows().read_only()
  Portions.rows()
    .where("segment_id in (select held.segment_id from {held_by(me)} held)")
    .read_only()
}

pub type CreditNotes {}

CreditNotes is tables.Shared {
  name = "credit_note"
  fixed = ["amount"]
}

pub fn Admin.credit_notes(self) -> Table<CreditNotes> { CreditNotes.rows() }

pub fn Viewer.credit_notes(self) -> Rows<CreditNotes> {
  if @member_id is none { return CreditNotes.rows().read_only() }
  CreditNotes.rows()
    .where("invoice_line_id in (select invoice_line.id from {@invoice_lines()})")
    .read_only()
}

pub type Calls {}

Calls is tables.Shared {
  name = "cash_call"
  fixed = ["due_on"]
}

pub fn Admin.calls(self) -> Table<Calls> { Calls.rows() }

pub fn Viewer.calls(self) -> Rows<Calls> {
  if @member_id is none { return Calls.rows().read_only() }
  Calls.rows().where("id in (select call_line.call_id from {@call_lines()})").read_only()
}

pub type CallLines {}

CallLines is tables.Shared {
  name = "call_line"
  fixed = ["member_id", "segment_id", "amount"]
}

pub fn Admin.call_lines(self) -> Table<CallLines> { CallLines.rows() }

pub fn Viewer.call_lines(self) -> Rows<CallLines> {
  me = @member_id else return CallLines.rows().read_only()
  CallLines.rows().where("member_id = {me}").read_only()
}

pub type Transfers {}

Transfers is tables.Shared {
  name = "transfer"
  fixed = ["member_id", "amount", "call_id"]
}

pub fn Admin.transfers(self) -> Table<Transfers> { Transfers.rows() }

pub fn Viewer.transfers(self) -> Rows<Transfers> {
  me = @member_id else return Transfers.rows().read_only()
  Transfers.rows().where("member_id = {me}").read_only()
}

pub type Disputes {}

Disputes is tables.Shared {
  name = "dispute"
  fixed = ["member_id", "reason"]
}

pub fn Admin.disputes(self) -> Table<Disputes> { Disputes.rows() }

pub fn Member.disputes(self) -> Table<Disputes> { Disputes.rows().restrict_to("member_id = {@id}") }

pub fn Viewer.disputes(self) -> Rows<Disputes> {
  me = @member_id else return Disputes.rows().read_only()
  Disputes.rows().where("member_id = {me}").read_only()
}

pub type TrueUps {}
TrueUps is tables.Shared { name = "true_up" }

pub fn Admin.true_ups(self) -> Table<TrueUps> { TrueUps.rows() }

pub fn Viewer.true_ups(self) -> Rows<TrueUps> {
  if @member_id is none { return TrueUps.rows().read_only() }
  TrueUps.rows()
    .where("id in (select true_up_entry.true_up_id from {@true_up_entries()})")
    .read_only()
}

pub type TrueUpEntries {}

TrueUpEntries is tables.Shared {
  name = "true_up_entry"
  fixed = ["member_id", "released", "returned"]
}

pub fn Admin.true_up_entries(self) -> Table<TrueUpEntries> { TrueUpEntries.rows() }

pub fn Viewer.true_up_entries(self) -> Rows<TrueUpEntries> {
  me = @member_id else return TrueUpEntries.rows().read_only()
  TrueUpEntries.rows().where("member_id = {me}").read_only()
}
