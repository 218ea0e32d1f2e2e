// No route should be able to break these rules, so the test sends its own statements.
import error
import keys
import sql
import unicode
import server/scenarios
import server/test_db
import ./main
import ./money { Money }
import ./references
import ./scenes { Cable, admin, amounts, budget, with_server }

with scenarios, Keys, KeyChecks = scenes.test_keys()

// Returns why the database refused the statement, or none if it didn't.
fn refusal(statement: sql.Statement) -> Text? {
  with db.Pool = db.new_pool(), db.Db = test_db.of_scene() {
    _ = db.execute(statement) catch e { return "{e.detail()}" }
  }

  none
}

// A write often breaks several rules, so one that's missing would go unnoticed unless it's named.
fn expect_refused(rule: Str, statement: sql.Statement) {
  expect (refusal(statement) else "accepted").contains(rule)
}

// Call 1 has ann's line 1, which is paid, bo's line 2, which isn't, and cy's line 3, which is in
// default. Call 2 has the cover for that, in ann's line 4 and bo's line 5.
fn set_up_default() -> Cable {
  cable = scenes.set_up_cable()
  _ = (scenes.invoice(budget(cable.trunk, 1000), 100), scenes.call(), scenes.pay(cable.ann, 600))
  scenes.next_day()
  _ = scenes.put_in_default(cable.cy)
  cable
}

test "the database refuses a write that would break a rule" {
  with_server(() => {
    _ = set_up_default()
    expect refusal("update call_line set budget = budget") is none

    // di holds no share of the trunk.
    expect_refused("portion_is_an_owners", "update portion set member_id = 4 where member_id = 2")
    expect_refused(
      "call_line_is_an_owners",
      "update call_line set member_id = 4 where member_id = 2",
    )
    expect_refused(
      "shares_are_whole",
      "update share set percent = 60 - percent where member_id in (1, 2)",
    )
    expect_refused("shares_are_whole", "insert into share values (1, 4, 1)")
    expect_refused(
      "share_is_fixed",
      "update share set percent = 100 - percent where segment_id = 2",
    )

    expect_refused("lines_make_invoice", "update invoice set total = total + 0.01")
    expect_refused(
      "portions_make_line",
      "update portion set amount = amount + 0.01 where member_id = 1",
    )
    expect_refused("portions_make_credit", "update portion set credited = 0.01 where member_id = 1")
    expect_refused(
      "portions_follow_shares",
      """
        update portion set amount = amount + case member_id when 1 then 0.01 when 2 then -0.01 else 0 end
        """,
    )

    funds_rule = "funds_match_standing_transfers"
    expect_refused(funds_rule, "update member set credit = credit + 0.01")
    expect_refused(funds_rule, "update call_line set paid = 0.01 where id = 2")
    expect_refused(funds_rule, "update transfer set reversed_on = current_date, reason = 'No'")
    expect_refused(
      "cover_makes_default",
      "update call_line set released = 0.01 where covers_line_id is not null",
    )
    expect_refused("cover_makes_default", "update call_line set released = 0.01 where is_defaulted")
  })
}

// Enters the first invoice again, whole.
fn copy_of_invoice() -> sql.Statement {
  """
    with heading as (
        insert into invoice (supplier, supplier_key, reference, reference_key, issued_on, total)
        select supplier, supplier_key, reference, reference_key, issued_on, total
        from invoice where id = 1 returning id, total),
      line as (
        insert into invoice_line (invoice_id, budget_line_id, segment_id, description, amount)
        select id, 1, 1, 'Splice', total from heading returning id)
    insert into portion
    select line.id, segment_id, member_id, amount from line, portion where invoice_line_id = 1
    """
}

test "the database refuses an invoice's copy until nothing is left of the first" {
  with_server(() => {
    _ = set_up_default()
    expect_refused("invoice_is_entered_once", copy_of_invoice())
    expect scenes.post_credit_note(1, "C-1", 99.99).status() == 201
    expect_refused("invoice_is_entered_once", copy_of_invoice())
    expect scenes.post_credit_note(1, "C-2", 0.01).status() == 201
    expect refusal(copy_of_invoice()) is none
    expect_refused("invoice_is_entered_once", copy_of_invoice())
  })
}

// The line of 100 is 50% ann's, 30% bo's and 20% cy's. These credit one note among them.
fn new_credit_note(ann: Money, bo: Money, cy: Money) -> sql.Statement {
  """
    with note as (
      insert into credit_note (invoice_line_id, reference, reference_key, amount)
      values (1, 'C', 'c', {ann + bo + cy}))
    update portion set credited = ({[ann, bo, cy]}::numeric[])[member_id]
    """
}

test "the database refuses a credit that leaves any portion a cent from its share" {
  with_server(() => {
    _ = set_up_default()

    // ann's portion doesn't change, and it's the only one that's out.
    expect_refused("credit_note_follows_shares", new_credit_note(0, 0.01, 0.01))
    expect refusal(new_credit_note(5, 3, 2)) is none
    expect_refused(
      "credited_follows_share",
      "update portion set credited = case member_id when 1 then 5.01 when 2 then 2.99 else 2 end",
    )
  })
}

// It's for no money, so that the amounts still add up.
fn new_cover(member_id: Int, of: Int) -> sql.Statement {
  """
    insert into call_line (call_id, member_id, segment_id, budget, adjustment, amount, covers_line_id)
    values (2, {member_id}, 1, 0, 0, 0, {of})
    """
}

test "the database refuses a default with no cover, and cover that's asked of a defaulter" {
  with_server(() => {
    cable = set_up_default()
    expect_refused("default_is_spread", "update call_line set is_defaulted = true where id = 2")
    expect_refused("cover_is_for_another", new_cover(cable.cy.id, of: 3))
    expect_refused("cover_is_for_another", new_cover(cable.bo.id, of: 1))
    expect refusal(new_cover(cable.bo.id, of: 3)) is none
    expect_refused("call_line_is_kept", "delete from call_line where amount = 0")
    expect_refused(
      "call_line_keeps_its_record",
      "update call_line set covers_line_id = null where amount = 0",
    )
    expect_refused("call_line_keeps_its_record", "update call_line set amount = 299 where id = 2")

    // Nor may cy cover for bo's failure to cover for cy.
    scenes.next_day()
    _ = scenes.put_in_default(cable.bo)
    expect refusal(new_cover(cable.ann.id, of: 5)) is none
    expect_refused("cover_is_for_another", new_cover(cable.cy.id, of: 5))
  })
}

test "the database refuses to undo a release or a reversal" {
  with_server(() => {
    _ = set_up_default()
    expect refusal("update call_line set released = 1 where id = 2") is none
    expect_refused("call_line_keeps_its_record", "update call_line set released = 0 where id = 2")

    expect scenes.post_reversal(1).status() == 200
    expect_refused("reversal_is_final", "update transfer set reason = 'Another'")
    expect_refused("reversal_has_reason", "update transfer set reason = null")
  })
}

test "the database refuses a payout that names a call" {
  with_server(() => {
    _ = set_up_default()
    expect_refused("only_payment_names_call", "update transfer set kind = 'payout', call_id = 1")
  })
}

// Moves 1 from a line back to its member's credit, and reverses a transfer if one is given. The
// member's funds still add up.
fn lower_paid(line_id: Int, reversing: Int? = none) -> sql.Statement {
  """
    with line as (update call_line set paid = paid - 1 where id = {line_id} returning member_id),
      undone as (
        update transfer set reversed_on = current_date, reason = 'No' where id = {reversing}
        returning member_id, case kind when 'payment' then -amount else amount end as amount)
    update member set credit = credit
      + (select count(*) from line where member_id = member.id)
      + (select coalesce(sum(amount), 0) from undone where member_id = member.id)
    """
}

test "the database lets a line's paid fall only as a payment of its member's is reversed" {
  with_server(() => {
    repair = scenes.set_up_repair()
    rule = "only_reversal_lowers_paid"
    _ = scenes.pay(repair.al, 600)
    expect_refused(rule, lower_paid(1))

    // An earlier reversal is no excuse, nor is a payout's, nor another member's.
    expect scenes.post_reversal(scenes.pay(repair.al, 5).int_at("id")).status() == 200
    expect_refused(rule, lower_paid(1))
    payout = scenes.post_transfer("/payouts", repair.al.id, 5, "out").int_at("id")
    expect_refused(rule, lower_paid(1, reversing: payout))
    _ = scenes.pay(repair.bo, 300)
    expect_refused(rule, lower_paid(1, reversing: scenes.pay(repair.bo, 5).int_at("id")))

    // Nor is a payment that's recorded along with the fall.
    expect_refused(rule, """
      with line as (update call_line set paid = paid - 1 where id = 1),
        payment as (
          insert into transfer (member_id, kind, amount, reference, reference_key, recorded_on)
          values (1, 'payment', 1, 'W', 'w', current_date))
      update member set credit = credit + 2 where id = 1
      """)

    expect refusal(lower_paid(1, reversing: scenes.pay(repair.al, 5).int_at("id"))) is none
  })
}

test "a request that lowered a line's paid would get a 500, as for the other rules" {
  with_server(() => {
    _ = scenes.pay(scenes.set_up_repair().al, 600)
    with db.Pool = db.new_pool(), db.Db = test_db.of_scene() {
      expect db.execute(lower_paid(1)) fails error.Error { status: 500, .. }
    }
  })
}

// These have the keys that they were given before `make_keys_plain`. One invoice and one payment
// were entered twice. It's a single statement, since the rules only hold once it's all in.
const entries_with_old_keys: Sql = """
  do $$ begin
  insert into member (name, credit) values ('ann', 3);
  insert into segment (name, kind) values ('trunk', 'cable');
  insert into share values (1, 1, 100);
  insert into budget_line (segment_id, description, amount, needed_on) values (1, 'Ship', 0, '2027-01-01');
  insert into invoice (supplier, supplier_key, reference, reference_key, issued_on, total) values
    ('Işık  Kablo', 'işık  kablo', 'A\u{2013}1\u{200b}', 'a\u{2013}1\u{200b}', '2027-01-01', 5),
    ('Deep Marine', 'deep marine', 'B\u{a0}2', 'b\u{a0}2', '2027-01-01', 5),
    ('Deep Marine', 'deep marine', 'B 2', 'b 2', '2027-01-01', 5);
  insert into invoice_line (invoice_id, budget_line_id, segment_id, description, amount)
    select id, 1, 1, 'Splice', total from invoice order by id;
  insert into portion select id, 1, 1, amount, case id when 1 then 1 else 0 end from invoice_line;
  insert into credit_note (invoice_line_id, reference, reference_key, amount)
    values (1, 'İ\u{2019}3', 'i\u{307}\u{2019}3', 1);
  insert into transfer (member_id, kind, amount, reference, reference_key, recorded_on) values
    (1, 'payment', 1, 'W\u{ad}1', 'w\u{ad}1', '2027-01-01'),
    (1, 'payment', 1, 'W\u{3000}2', 'w\u{3000}2', '2027-01-01'),
    (1, 'payment', 1, 'W\t2', 'w\t2', '2027-01-01');
  end $$
  """

test "what an earlier build entered can't be entered again, in its own spelling or a plain one" {
  earlier_steps = Migrations.steps[..27]
  test_db.run(main.main, earlier_steps, inserts: [entries_with_old_keys], () => {
    replies = [
      scenes.post_invoice("A\u{2013}1\u{200b}", [(1, 5)], supplier: "Işık  Kablo"),
      scenes.post_invoice("A-1", [(1, 5)], supplier: "IŞIK KABLO"),
      scenes.post_invoice("B\u{a0}2", [(1, 5)]),
      scenes.post_credit_note(1, "i'3", 1),
      scenes.post_transfer("/payments", 1, 1, "W1"),
      scenes.post_transfer("/payments", 1, 1, "W 2"),
    ]

    expect replies.map(reply => reply.status()) == [409, 409, 409, 409, 409, 409]
  })
}

test "a reference that an earlier build recorded twice is in use until both are reversed" {
  test_db.run(main.main, Migrations.steps[..27], inserts: [entries_with_old_keys], () => {
    [first, second] = each([2, 3], [3, 2])
    expect scenes.post_reversal(first).status() == 200
    expect scenes.is_refused(
      scenes.post_transfer("/payments", 1, 1, "W 2"),
      409,
      "duplicate_reference",
    )

    expect scenes.post_reversal(second).status() == 200
    expect scenes.post_transfer("/payments", 1, 1, "W 2").status() == 201
  })
}

// These have the keys that they were given before `make_keys_narrow`. Invoices 1 and 2 are copies,
// and so are payments 1 and 2, payments 3 and 4, and the first two credit notes.
const entries_with_wide_keys: Sql = """
  do $$ begin
  insert into member (name, credit) values ('ann', 5);
  insert into segment (name, kind) values ('trunk', 'cable');
  insert into share values (1, 1, 100);
  insert into budget_line (segment_id, description, amount, needed_on) values (1, 'Ship', 0, '2027-01-01');
  insert into invoice (supplier, supplier_key, reference, reference_key, issued_on, total) values
    ('Deep Marine', 'deep marine', 'A-17', 'a-17', '2027-01-01', 1000),
    ('Deep Marine', 'deep marine', 'A－17', 'a－17', '2027-01-01', 1000),
    ('Deep Marine', 'deep marine', 'Ｂ－２', 'ｂ－２', '2027-01-01', 1000),
    ('O`Neil', 'o`neil', 'C', 'c', '2027-01-01', 3);
  insert into invoice_line (invoice_id, budget_line_id, segment_id, description, amount)
    select id, 1, 1, 'Splice', total from invoice order by id;
  insert into portion select id, 1, 1, amount, case id when 4 then 3 else 0 end from invoice_line;
  insert into credit_note (invoice_line_id, reference, reference_key, amount)
    values (4, 'Ｎ1', 'ｎ1', 1), (4, 'N１', 'n１', 1), (4, 'N〜2', 'n〜2', 1);
  insert into transfer (member_id, kind, amount, reference, reference_key, recorded_on) values
    (1, 'payment', 1, 'Ｗ－７', 'ｗ－７', '2027-01-01'),
    (1, 'payment', 1, 'W－7', 'w－7', '2027-01-01'),
    (1, 'payment', 1, 'W`8', 'w`8', '2027-01-01'),
    (1, 'payment', 1, 'W''8', 'w''8', '2027-01-01');
  insert into transfer
      (member_id, kind, amount, reference, reference_key, recorded_on, reversed_on, reason) values
    (1, 'payment', 1, 'W9', 'w9', '2027-01-01', '2027-01-02', 'Bounced'),
    (1, 'payment', 1, 'Ｗ9', 'ｗ9', '2027-01-01', null, null),
    (1, 'payment', 1, 'Ｘ', 'ｘ', '2027-01-01', '2027-01-02', 'Bounced');
  end $$
  """

fn with_wide_keys(scene: fn()) {
  test_db.run(main.main, Migrations.steps[..44], inserts: [entries_with_wide_keys], scene)
}

test "copies that an earlier build accepted stay, and its full-width entries aren't taken again" {
  with_wide_keys(() => {
    expect admin().get("/invoices").int_at("items.size") == 4
    expect scenes.money_at(admin().get("/members/1/statement"), "segments.0.cost") == 3000
    expect admin().get("/invoices/3").text_at("reference") == "Ｂ－２"

    for reference in ["B-2", "Ｂ－２", "A-17", "A－17"] {
      expect scenes.is_refused(scenes.post_invoice(reference, [(1, 5)]), 409, "duplicate_invoice")
    }

    replies = [
      scenes.post_credit_note(4, "N1", 1),
      scenes.post_credit_note(4, "N-2", 1),
      scenes.post_transfer("/payments", 1, 1, "W9"),
    ]

    expect replies.all(reply => scenes.is_refused(reply, 409, "duplicate_reference"))
    expect scenes.post_transfer("/payments", 1, 1, "X").status() == 201
  })
}

test "a reference that an earlier build's copies share is free once they're all credited in full" {
  with_wide_keys(() => {
    [first, second] = each([1, 2], [2, 1])
    expect scenes.post_credit_note(first, "C", 1000).status() == 201
    expect scenes.is_refused(scenes.post_invoice("A-17", [(1, 5)]), 409, "duplicate_invoice")
    expect scenes.post_credit_note(second, "C", 1000).status() == 201
    expect scenes.post_invoice("A-17", [(1, 5)]).status() == 201

    // That build had already credited this one.
    expect scenes.post_invoice("C", [(1, 5)], supplier: "O'Neil").status() == 201
  })
}

test "so is one that its copies shared before `make_keys_plain`" {
  test_db.run(main.main, Migrations.steps[..27], inserts: [entries_with_old_keys], () => {
    [first, second] = each([2, 3], [3, 2])
    expect scenes.post_credit_note(first, "C", 5).status() == 201
    expect scenes.is_refused(scenes.post_invoice("B 2", [(1, 5)]), 409, "duplicate_invoice")
    expect scenes.post_credit_note(second, "C", 5).status() == 201
    expect scenes.post_invoice("B 2", [(1, 5)]).status() == 201
  })
}

test "a payment that was recorded in two widths or apostrophes is in use until both are reversed" {
  with_wide_keys(() => {
    (reference, first, second) = each(("W-7", 1, 2), ("W-7", 2, 1), ("W'8", 3, 4), ("W'8", 4, 3))
    expect scenes.post_reversal(first).status() == 200
    expect scenes.post_transfer("/payments", 1, 1, reference).status() == 409
    expect scenes.post_reversal(second).status() == 200
    expect scenes.post_transfer("/payments", 1, 1, reference).status() == 201
  })
}

// Between them, these invoices have every character of Unicode's first two planes and its tags.
// Each follows a full-width i, which an accent can join once it's narrow, and has "zzz" after it.
const invoices_with_every_character: Sql = """
  do $$ begin
  insert into member (name) values ('ann');
  insert into segment (name, kind) values ('trunk', 'cable');
  insert into share values (1, 1, 100);
  insert into budget_line (segment_id, description, amount, needed_on) values (1, 'Ship', 0, '2027-01-01');
  insert into invoice (supplier, supplier_key, reference, reference_key, issued_on, total)
    select 'S', 's', name, name, '2027-01-01', 1 from (
      select string_agg('ｉ' || chr(code) || '7', 'zzz') as name from generate_series(1, 921599) code
      where code < 55296 or code between 57344 and 131071 or code >= 917504
      group by code / 200) names;
  insert into invoice_line (invoice_id, budget_line_id, segment_id, description, amount)
    select id, 1, 1, 'Splice', total from invoice;
  insert into portion select id, 1, 1, amount from invoice_line;
  end $$
  """

test "the migrations give an earlier entry the key that it would get today, whatever is in it" {
  test_db.run(main.main, Migrations.steps[..44], inserts: [invoices_with_every_character], () => {
    var count = 0
    for row in test_db.rows("select reference, reference_key from invoice") {
      [some(names), some(joined_keys)] = row else panic("neither is null")
      stored = joined_keys.split_text("zzz").list()
      for at, name in names.split_text("zzz").list() {
        if unicode.name_key(name) != name { continue }  // No build has stored that as a key.
        expect stored[at] == references.key_of(name)
        count += 1
      }
    }

    expect count > 125_000
  })
}

// Before `credit_note_follows_shares`, a line of 100 that's owned 60:40 was left at 59 and 40.
const line_credited_earlier: Sql = """
  do $$ begin
  insert into member (name) values ('al'), ('bo');
  insert into segment (name, kind) values ('trunk', 'cable');
  insert into share values (1, 1, 60), (1, 2, 40);
  insert into budget_line (segment_id, description, amount, needed_on) values (1, 'Ship', 0, '2027-01-01');
  insert into invoice (supplier, supplier_key, reference, reference_key, issued_on, total)
    values ('Deep Marine', 'deep marine', 'A', 'a', '2027-01-01', 100);
  insert into invoice_line (invoice_id, budget_line_id, segment_id, description, amount)
    values (1, 1, 1, 'Splice', 100);
  insert into portion values (1, 1, 1, 60, 1), (1, 1, 2, 40, 0);
  insert into credit_note (invoice_line_id, reference, reference_key, amount)
    select 1, n::text, n::text, 0.01 from generate_series(1, 100) n;
  insert into dispute (member_id, invoice_line_id, reason, raised_on) values (2, 1, 'No', '2027-01-01');
  end $$
  """

test "a line that an earlier build credited stays as it is until its next credit note" {
  test_db.run(main.main, Migrations.steps[..28], inserts: [line_credited_earlier], () => {
    portions = "lines.0.portions"
    expect scenes.post_decision(1, "uphold", `,"credit":0`).status() == 204
    expect amounts(admin().get("/invoices/1"), portions, "credited") == [(1, 1), (2, 0)]

    expect scenes.post_credit_note(1, "C", 0.05).status() == 201
    expect amounts(admin().get("/invoices/1"), portions, "credited") == [(1, 0.63), (2, 0.42)]
  })
}

// Before `create_true_up`, bo defaulted on its 40 of a call for 100, and has since repaid al's
// cover. The budget line was closed with no invoice.
const default_repaid_earlier: Sql = """
  do $$ begin
  insert into member (name, credit) values ('al', 40), ('bo', 0);
  insert into segment (name, kind) values ('trunk', 'cable');
  insert into share values (1, 1, 60), (1, 2, 40);
  insert into cash_call (issued_on, due_on, defaulter_id)
    values ('2027-01-01', '2027-01-01', null), ('2027-01-02', '2027-01-02', 2);
  insert into budget_line (segment_id, description, amount, needed_on, is_closed, call_id)
    values (1, 'Ship', 100, '2027-01-01', true, 1);
  insert into call_line (call_id, member_id, segment_id, budget, adjustment, amount, paid)
    values (1, 1, 1, 60, 0, 60, 60), (1, 2, 1, 40, 0, 40, 40);
  insert into call_line
      (call_id, member_id, segment_id, budget, adjustment, amount, paid, returned, covers_line_id)
    values (2, 1, 1, 0, 0, 40, 40, 40, 2);
  update call_line set is_defaulted = true where id = 2;
  insert into transfer (member_id, kind, amount, reference, reference_key, recorded_on)
    values (1, 'payment', 100, 'A', 'a', '2027-01-02'), (2, 'payment', 40, 'B', 'b', '2027-01-03');
  end $$
  """

test "what an earlier build recorded can be reversed and trued up" {
  test_db.run(main.main, Migrations.steps[..32], inserts: [default_repaid_earlier], () => {
    expect scenes.post_reversal(2, "2027-04-01").int_at("call_id") == 3
    expect amounts(admin().get("/calls/3"), "lines", "paid") == [(1, 40)]

    expect amounts(scenes.post_true_up(1), "members", "released") == [(1, 0), (2, 40)]
    expect scenes.credits() == [100, 0]
    expect scenes.post_transfer("/payments", 2, 40, "B").status() == 201
  })
}

test "a payment can name an earlier build's call, and that build's payments name none" {
  test_db.run(main.main, Migrations.steps[..32], inserts: [default_repaid_earlier], () => {
    expect not admin().get("/transfers").contains("call_id")
    expect scenes.post_transfer("/payments", 1, 5, "C", call_id: 2).status() == 201
    expect admin().get("/transfers").int_at("items.2.call_id") == 2 and scenes.credits() == [45, 0]
  })
}

// The build that ended with `make_keys_narrow` saved these rows for `enter_every_kind_of_record`.
const every_kind_of_record: Sql = """
  do $$ begin
  insert into member (name, credit) values ('al', 375), ('bo', 150), ('cy', 0);
  insert into segment (name, kind) values ('trunk', 'cable');
  insert into share values (1, 1, 50), (1, 2, 30), (1, 3, 20);
  insert into cash_call (issued_on, due_on, defaulter_id)
    values ('2027-03-01', '2027-03-01', null), ('2027-03-02', '2027-03-02', 3);
  insert into budget_line (segment_id, description, amount, needed_on, is_closed, call_id)
    values (1, 'Repair ship', 1000, '2027-04-01', true, 1);
  insert into call_line
      (call_id, member_id, segment_id, budget, adjustment, amount, paid, returned, released, covers_line_id)
    values
      (1, 1, 1, 500, 0, 500, 500, 300, 0, null),
      (1, 2, 1, 300, 0, 300, 300, 180, 0, null),
      (1, 3, 1, 200, 0, 200, 0, 0, 120, null),
      (2, 1, 1, 0, 0, 125, 125, 75, 0, 3),
      (2, 2, 1, 0, 0, 75, 30, 0, 45, 3);
  update call_line set is_defaulted = true where id = 3;
  insert into transfer
      (member_id, kind, amount, reference, reference_key, recorded_on, call_id, reversed_on, reason)
    values
      (1, 'payment', 500, 'N-0', 'n-0', '2027-03-01', null, null, null),
      (2, 'payment', 300, 'N-1', 'n-1', '2027-03-01', null, null, null),
      (1, 'payment', 125, 'N-2', 'n-2', '2027-03-02', 2, null, null),
      (2, 'payment', 75, 'N-3', 'n-3', '2027-03-02', null, '2027-03-02', 'Bounced');
  insert into invoice (supplier, supplier_key, reference, reference_key, issued_on, total)
    values ('Deep Marine', 'deep marine', 'Ａ－１７', 'a-17', '2027-03-01', 500);
  insert into invoice_line (invoice_id, budget_line_id, segment_id, description, amount)
    values (1, 1, 1, 'Splice', 500);
  insert into portion values (1, 1, 1, 250, 50), (1, 1, 2, 150, 30), (1, 1, 3, 100, 20);
  insert into credit_note (invoice_line_id, reference, reference_key, amount) values (1, 'C-1', 'c-1', 100);
  insert into dispute (member_id, invoice_line_id, reason, raised_on) values (2, 1, 'Not agreed', '2027-03-02');
  insert into true_up (segment_id, made_on) values (1, '2027-03-02');
  insert into true_up_entry values (1, 1, 0, 300), (1, 2, 0, 180), (1, 3, 120, 0);
  end $$
  """

// A default, a named payment, a reversal, an invoice, a credit note, a dispute and a true-up.
fn enter_every_kind_of_record() {
  (al, bo, cy) = (scenes.add_member("al"), scenes.add_member("bo"), scenes.add_member("cy"))
  trunk = scenes.post_segment("trunk", [(al.id, 50), (bo.id, 30), (cy.id, 20)]).int_at("id")
  ship = budget(trunk, 1000)
  _ = (scenes.call(), scenes.pay(al, 500), scenes.pay(bo, 300))
  scenes.next_day()
  _ = (scenes.put_in_default(cy), scenes.pay(al, 125, call_id: 2))
  _ = scenes.post_reversal(scenes.pay(bo, 75).int_at("id"))
  _ = (scenes.post_invoice("Ａ－１７", [(ship, 500)]), scenes.post_credit_note(1, "C-1", 100))
  _ = scenes.dispute(bo, "invoice", 1)
  scenes.close(ship)
  _ = scenes.post_true_up(trunk)
}

fn everything_shown() -> List<Text> {
  paths = """
    /members /segments /segments/1 /budget-lines /invoices /invoices/1 /calls /calls/1 /calls/2
    /transfers /disputes /true-ups /members/1/statement /members/2/statement /members/3/statement
    """

  var bodies = List<Text>()
  for path in paths.words() {
    reply = admin().get(path)
    expect reply.status() == 200
    bodies.push(reply.body)
  }

  bodies
}

test "an earlier build's records are shown just as if this one had entered them" {
  var expected = List<Text>()
  with_server(() => {
    enter_every_kind_of_record()
    expected = everything_shown()
  })

  test_db.run(main.main, Migrations.steps[..48], inserts: [every_kind_of_record], () => {
    scenes.next_day()
    expect everything_shown() == expected
    expect scenes.is_refused(scenes.post_invoice("A-17", [(1, 500)]), 409, "duplicate_invoice")
  })
}
