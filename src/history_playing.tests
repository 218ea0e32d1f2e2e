// Plays each action on the server and on the model, and compares the two.
import server/scenarios { Reply }
import ./api
import ./history_replies as replies
import ./history_reversals as reversals
import ./model { Action, Model, member_ids }
import ./scenes { Member, admin }

// The model numbers its records without gaps, so these lists have the server's ids.
pub data History {
  books: Model,
  members: List<Member>,
  call_ids: List<Int> = [],
  dispute_ids: List<Int> = [],
  invoice_ids: List<Int> = [],
  transfer_ids: List<Int> = [],
  step_count: Int = 0,
}

pub fn History.set_up() -> History {
  members = ["al", "bo", "cy", "di", "ed"].map(name => scenes.add_member(name))
  for at, percents in model.shares {
    owners = member_ids.filter(id => model.owns(id, at + 1)).reversed()
    expect scenes.post_segment("S{at}", owners.map(id => (id, percents[id - 1]))).status() == 201
  }

  History { books: Model { today: api.today() }, members }
}

fn History.send(self, action: Action) -> Reply {
  reference = "N-{@step_count}"
  match action {
    :next_day => {
      scenes.next_day()
      admin().get("/healthz")
    }
    :budget(segment_id, amount, needed_on) => scenes.post_budget(segment_id, amount, "{needed_on}")
    :close(id) => admin().post("/budget-lines/{id}/close", "")
    :invoice(lines) => scenes.post_invoice(reference, lines)
    :credit_note(id, amount) => scenes.post_credit_note(id, reference, amount)
    :call(through, due_on) => scenes.post_call("{through}", "{due_on}")
    :payment(member_id, amount, call_id) => {
      named = call_id.map(id => @call_ids[id - 1])
      scenes.post_transfer("/payments", member_id, amount, reference, named)
    }
    :payout(member_id, amount) => scenes.post_transfer("/payouts", member_id, amount, reference)
    :declare_default(member_id, due_on) => scenes.post_default(@members[member_id - 1], "{due_on}")
    :dispute(member_id, subject) => match subject {
      :invoice_line(id) => scenes.post_dispute(@members[member_id - 1].client, "invoice", id)
      :call_line(id) => scenes.post_dispute(@members[member_id - 1].client, "call", id)
    }
    :reject(id) => scenes.post_rejection(@dispute_ids[id - 1])
    :uphold(id, credit, due_on) => scenes.post_upholding(@dispute_ids[id - 1], credit, "{due_on}")
    :true_up(segment_id) => scenes.post_true_up(segment_id)
    :reversal(id, due_on) =>
      scenes.post_reversal(@transfer_ids[id - 1], due_on.map(date => "{date}"))
  }
}

pub fn History.play(edit self, action: Action) {
  @step_count += 1
  reply = @send(action)
  before = copy @books
  if @books.attempt(action) is some(code) {
    if model.missing_fields.has(code) {
      expect reply.status() == 400 and reply.text_at("field") == code
    } else {
      expect scenes.is_refused(reply, 409, code)
    }
  } else {
    expect reply.status() is 200 | 201 | 204
    match action {
      :payment(_, _, _) | :payout(_, _) => @transfer_ids.push(reply.int_at("id"))
      :reversal(_, _) => expect reply.contains("call_id") == (@books.call_count > @call_ids.size)
      :invoice(_) => @invoice_ids.push(reply.int_at("id"))
      :dispute(_, _) => @dispute_ids.push(reply.int_at("id"))
      :true_up(_) => expect @books.true_ups.last() == replies.entries_of(reply)
      else => {}
    }
  }

  if @books.call_count > @call_ids.size {
    @call_ids.push(admin().get("/calls").int_at("items.{@call_ids.size}.id"))
    @expect_call(@call_ids.size)
  }

  for member in @members {
    expect replies.read_statement(member) == replies.statement_of(@books, member.id)
  }

  reversals.expect_no_harm(before, action, @books)
}

// It's read by the administrator, unless a member is given.
fn History.expect_call(self, id: Int, member: Member? = none) {
  reply = (member?.client else admin()).get("/calls/{@call_ids[id - 1]}")
  replies.expect_call(reply, @books, id, member?.id)
}

pub fn History.expect_invoices_and_calls(self) {
  for id in @invoice_ids {
    replies.expect_invoice(admin().get("/invoices/{id}"), @books)
  }

  for id in 1..=@call_ids.size {
    @expect_call(id)
    for member in @members { @expect_call(id, member) }
  }
}
