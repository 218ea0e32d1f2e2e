// Starts the server on a database that an earlier build wrote.
import keys
import sql
import unicode
import server/db
import server/scenarios
import server/test_db
import ./database
import ./main
import ./money { Percent }
import ./references
import ./scenes { admin, amounts, with_server }

with scenarios, Keys, KeyChecks = scenes.test_keys()

// The steps that each of those builds had run.
const before_plain_keys: List<db.Step> = database.first_tables
const before_fair_credit_notes: List<db.Step> = before_plain_keys + database.plain_keys
const before_corrections: List<db.Step> = before_fair_credit_notes + database.fair_credit_notes
const before_narrow_keys: List<db.Step> = before_corrections + database.corrections
const with_narrow_keys: List<db.Step> = before_narrow_keys + database.narrow_keys

// Each database begins with a trunk, which al, bo and cy own as far as `percents` go, and a budget
// line of 0. `rows` is a single statement, since the rules only hold once it's all in.
fn upgrade(steps: [db.Step], percents: [Percent], rows: Sql, scene: fn()) {
  opening: Sql = """
    with owners as (
        insert into member (name) select unnest({["al", "bo", "cy"][..percents.size]}::text[]) returning id),
      trunk as (insert into segment (name, kind) values ('trunk', 'cable')),
      shares as (insert into share select 1, id, ({percents}::numeric[])[id] from owners)
    insert into budget_line (segment_id, description, amount, needed_on)
    values (1, 'Repair ship', 0, '2027-04-01')
    """

  test_db.run(main.main, steps, inserts: [opening, rows], scene)
}

// ## Earlier keys

// These have the keys that they were given before `make_keys_plain`. One invoice and one payment
// were entered twice.
const entries_with_old_keys: Sql = """
  do $$ begin
  update member set credit = 3;
  insert into invoice (supplier, supplier_key, reference, reference_key, issued_on, total) values
    ('Işık  Kablo', 'işık  kablo', 'A\u{2013}1\u{200b}', 'a\u{2013}1\u{200b}', '2027-01-01', 5),
    ('Deep Marine', 'deep marine', 'B\u{a0}2', 'b\u{a0}2', '2027-01-01', 5),
    ('Deep Marine', 'deep marine', 'B 2', 'b 2', '2027-01-01', 5);
  insert into invoice_line (invoice_id, budget_line_id, segment_id, description, amount)
    select id, 1, 1, 'Splice', total from invoice order by id;
  insert into portion select id, 1, 1, amount, case id when 1 then 1 else 0 end from invoice_line;
  insert into credit_note (invoice_line_id, reference, reference_key, amount)
    values (1, 'İ\u{2019}3', 'i\u{307}\u{2019}3', 1);
  insert into transfer (member_id, kind, amount, reference, reference_key, recorded_on) values
    (1, 'payment', 1, 'W\u{ad}1', 'w\u{ad}1', '2027-01-01'),
    (1, 'payment', 1, 'W\u{3000}2', 'w\u{3000}2', '2027-01-01'),
    (1, 'payment', 1, 'W\t2', 'w\t2', '2027-01-01');
  end $$
  """

fn with_old_keys(scene: fn()) {
  upgrade(before_plain_keys, [100], entries_with_old_keys, scene)
}

test "what an earlier build entered can't be entered again, in its own spelling or a plain one" {
  with_old_keys(() => {
    replies = [
      scenes.post_invoice("A\u{2013}1\u{200b}", [(1, 5)], supplier: "Işık  Kablo"),
      scenes.post_invoice("A-1", [(1, 5)], supplier: "IŞIK KABLO"),
      scenes.post_invoice("B\u{a0}2", [(1, 5)]),
      scenes.post_credit_note(1, "i'3", 1),
      scenes.post_transfer("/payments", 1, 1, "W1"),
      scenes.post_transfer("/payments", 1, 1, "W 2"),
    ]

    expect replies.map(reply => reply.status()) == [409, 409, 409, 409, 409, 409]
  })
}

test "a reference that an earlier build recorded twice is in use until both are reversed" {
  with_old_keys(() => {
    [first, second] = each([2, 3], [3, 2])
    expect scenes.post_reversal(first).status() == 200
    expect scenes.is_refused(
      scenes.post_transfer("/payments", 1, 1, "W 2"),
      409,
      "duplicate_reference",
    )

    expect scenes.post_reversal(second).status() == 200
    expect scenes.post_transfer("/payments", 1, 1, "W 2").status() == 201
  })
}

// These have the keys that they were given before `make_keys_narrow`. Invoices 1 and 2 are copies,
// and so are payments 1 and 2, payments 3 and 4, and the first two credit notes.
const entries_with_wide_keys: Sql = """
  do $$ begin
  update member set credit = 5;
  insert into invoice (supplier, supplier_key, reference, reference_key, issued_on, total) values
    ('Deep Marine', 'deep marine', 'A-17', 'a-17', '2027-01-01', 1000),
    ('Deep Marine', 'deep marine', 'A－17', 'a－17', '2027-01-01', 1000),
    ('Deep Marine', 'deep marine', 'Ｂ－２', 'ｂ－２', '2027-01-01', 1000),
    ('O`Neil', 'o`neil', 'C', 'c', '2027-01-01', 3);
  insert into invoice_line (invoice_id, budget_line_id, segment_id, description, amount)
    select id, 1, 1, 'Splice', total from invoice order by id;
  insert into portion select id, 1, 1, amount, case id when 4 then 3 else 0 end from invoice_line;
  insert into credit_note (invoice_line_id, reference, reference_key, amount)
    values (4, 'Ｎ1', 'ｎ1', 1), (4, 'N１', 'n１', 1), (4, 'N〜2', 'n〜2', 1);
  insert into transfer (member_id, kind, amount, reference, reference_key, recorded_on) values
    (1, 'payment', 1, 'Ｗ－７', 'ｗ－７', '2027-01-01'),
    (1, 'payment', 1, 'W－7', 'w－7', '2027-01-01'),
    (1, 'payment', 1, 'W`8', 'w`8', '2027-01-01'),
    (1, 'payment', 1, 'W''8', 'w''8', '2027-01-01');
  insert into transfer
      (member_id, kind, amount, reference, reference_key, recorded_on, reversed_on, reason) values
    (1, 'payment', 1, 'W9', 'w9', '2027-01-01', '2027-01-02', 'Bounced'),
    (1, 'payment', 1, 'Ｗ9', 'ｗ9', '2027-01-01', null, null),
    (1, 'payment', 1, 'Ｘ', 'ｘ', '2027-01-01', '2027-01-02', 'Bounced');
  end $$
  """

fn with_wide_keys(scene: fn()) {
  upgrade(before_narrow_keys, [100], entries_with_wide_keys, scene)
}

test "copies that an earlier build accepted stay, and its full-width entries aren't taken again" {
  with_wide_keys(() => {
    expect admin().get("/invoices").int_at("items.size") == 4
    expect scenes.money_at(admin().get("/members/1/statement"), "segments.0.cost") == 3000
    expect admin().get("/invoices/3").text_at("reference") == "Ｂ－２"

    for reference in ["B-2", "Ｂ－２", "A-17", "A－17"] {
      expect scenes.is_refused(scenes.post_invoice(reference, [(1, 5)]), 409, "duplicate_invoice")
    }

    replies = [
      scenes.post_credit_note(4, "N1", 1),
      scenes.post_credit_note(4, "N-2", 1),
      scenes.post_transfer("/payments", 1, 1, "W9"),
    ]

    expect replies.all(reply => scenes.is_refused(reply, 409, "duplicate_reference"))
    expect scenes.post_transfer("/payments", 1, 1, "X").status() == 201
  })
}

test "a reference that an earlier build's copies share is free once they're all credited in full" {
  with_wide_keys(() => {
    [first, second] = each([1, 2], [2, 1])
    expect scenes.post_credit_note(first, "C", 1000).status() == 201
    expect scenes.is_refused(scenes.post_invoice("A-17", [(1, 5)]), 409, "duplicate_invoice")
    expect scenes.post_credit_note(second, "C", 1000).status() == 201
    expect scenes.post_invoice("A-17", [(1, 5)]).status() == 201

    // That build had already credited this one.
    expect scenes.post_invoice("C", [(1, 5)], supplier: "O'Neil").status() == 201
  })
}

test "so is one that its copies shared before `make_keys_plain`" {
  with_old_keys(() => {
    [first, second] = each([2, 3], [3, 2])
    expect scenes.post_credit_note(first, "C", 5).status() == 201
    expect scenes.is_refused(scenes.post_invoice("B 2", [(1, 5)]), 409, "duplicate_invoice")
    expect scenes.post_credit_note(second, "C", 5).status() == 201
    expect scenes.post_invoice("B 2", [(1, 5)]).status() == 201
  })
}

test "a payment that was recorded in two widths or apostrophes is in use until both are reversed" {
  with_wide_keys(() => {
    (reference, first, second) = each(("W-7", 1, 2), ("W-7", 2, 1), ("W'8", 3, 4), ("W'8", 4, 3))
    expect scenes.post_reversal(first).status() == 200
    expect scenes.post_transfer("/payments", 1, 1, reference).status() == 409
    expect scenes.post_reversal(second).status() == 200
    expect scenes.post_transfer("/payments", 1, 1, reference).status() == 201
  })
}

// Between them, these invoices have every character of Unicode's first two planes and its tags.
// Each follows a full-width i, which an accent can join once it's narrow, and has "zzz" after it.
const invoices_with_every_character: Sql = """
  do $$ begin
  insert into invoice (supplier, supplier_key, reference, reference_key, issued_on, total)
    select 'S', 's', name, name, '2027-01-01', 1 from (
      select string_agg('ｉ' || chr(code) || '7', 'zzz') as name from generate_series(1, 921599) code
      where code < 55296 or code between 57344 and 131071 or code >= 917504
      group by code / 200) names;
  insert into invoice_line (invoice_id, budget_line_id, segment_id, description, amount)
    select id, 1, 1, 'Splice', total from invoice;
  insert into portion select id, 1, 1, amount from invoice_line;
  end $$
  """

test "the migrations give an earlier entry the key that it would get today, whatever is in it" {
  upgrade(before_narrow_keys, [100], invoices_with_every_character, () => {
    var count = 0
    for row in test_db.rows("select reference, reference_key from invoice") {
      [some(names), some(joined_keys)] = row else panic("neither is null")
      stored = joined_keys.split_text("zzz").list()
      for at, name in names.split_text("zzz").list() {
        if unicode.name_key(name) != name { continue }  // No build has stored that as a key.
        expect stored[at] == references.key_of(name)
        count += 1
      }
    }

    expect count > 125_000
  })
}

// ## Earlier books

// Before `credit_note_follows_shares`, a line of 100 that's owned 60:40 was left at 59 and 40.
const line_credited_earlier: Sql = """
  do $$ begin
  insert into invoice (supplier, supplier_key, reference, reference_key, issued_on, total)
    values ('Deep Marine', 'deep marine', 'A', 'a', '2027-01-01', 100);
  insert into invoice_line (invoice_id, budget_line_id, segment_id, description, amount)
    values (1, 1, 1, 'Splice', 100);
  insert into portion values (1, 1, 1, 60, 1), (1, 1, 2, 40, 0);
  insert into credit_note (invoice_line_id, reference, reference_key, amount)
    select 1, n::text, n::text, 0.01 from generate_series(1, 100) n;
  insert into dispute (member_id, invoice_line_id, reason, raised_on) values (2, 1, 'No', '2027-01-01');
  end $$
  """

test "a line that an earlier build credited stays as it is until its next credit note" {
  upgrade(before_fair_credit_notes, [60, 40], line_credited_earlier, () => {
    portions = "lines.0.portions"
    expect scenes.post_upholding(1, credit: 0).status() == 204
    expect amounts(admin().get("/invoices/1"), portions, "credited") == [(1, 1), (2, 0)]

    expect scenes.post_credit_note(1, "C", 0.05).status() == 201
    expect amounts(admin().get("/invoices/1"), portions, "credited") == [(1, 0.63), (2, 0.42)]
  })
}

// Before `create_true_up`, bo defaulted on its 40 of a call for 100, and has since repaid al's
// cover. The budget line was closed with no invoice.
const default_repaid_earlier: Sql = """
  do $$ begin
  update member set credit = 40 where id = 1;
  insert into cash_call (issued_on, due_on, defaulter_id)
    values ('2027-01-01', '2027-01-01', null), ('2027-01-02', '2027-01-02', 2);
  update budget_line set amount = 100, is_closed = true, call_id = 1;
  insert into call_line (call_id, member_id, segment_id, budget, adjustment, amount, paid)
    values (1, 1, 1, 60, 0, 60, 60), (1, 2, 1, 40, 0, 40, 40);
  insert into call_line
      (call_id, member_id, segment_id, budget, adjustment, amount, paid, returned, covers_line_id)
    values (2, 1, 1, 0, 0, 40, 40, 40, 2);
  update call_line set is_defaulted = true where id = 2;
  insert into transfer (member_id, kind, amount, reference, reference_key, recorded_on)
    values (1, 'payment', 100, 'A', 'a', '2027-01-02'), (2, 'payment', 40, 'B', 'b', '2027-01-03');
  end $$
  """

test "what an earlier build recorded can be reversed and trued up" {
  upgrade(before_corrections, [60, 40], default_repaid_earlier, () => {
    expect scenes.post_reversal(2, "2027-04-01").int_at("call_id") == 3
    expect amounts(admin().get("/calls/3"), "lines", "paid") == [(1, 40)]

    expect amounts(scenes.post_true_up(1), "members", "released") == [(1, 0), (2, 40)]
    expect scenes.credits() == [100, 0]
    expect scenes.post_transfer("/payments", 2, 40, "B").status() == 201
  })
}

test "a payment can name an earlier build's call, and that build's payments name none" {
  upgrade(before_corrections, [60, 40], default_repaid_earlier, () => {
    expect not admin().get("/transfers").contains("call_id")
    expect scenes.post_transfer("/payments", 1, 5, "C", call_id: 2).status() == 201
    expect admin().get("/transfers").int_at("items.2.call_id") == 2 and scenes.credits() == [45, 0]
  })
}

// The build that ended with `make_keys_narrow` saved these rows for `enter_every_kind_of_record`.
const every_kind_of_record: Sql = """
  do $$ begin
  update member set credit = (array[375, 150, 0])[id];
  insert into member (name) values ('di');
  insert into segment (name, kind) values ('station', 'landing_station');
  insert into share values (2, 2, 25), (2, 4, 75);
  insert into cash_call (issued_on, due_on, defaulter_id)
    values ('2027-03-01', '2027-03-01', null), ('2027-03-02', '2027-03-02', 3);
  update budget_line set amount = 1000, is_closed = true, call_id = 1;
  insert into call_line
      (call_id, member_id, segment_id, budget, adjustment, amount, paid, returned, released, covers_line_id)
    values
      (1, 1, 1, 500, 0, 500, 500, 300, 0, null),
      (1, 2, 1, 300, 0, 300, 300, 180, 0, null),
      (1, 3, 1, 200, 0, 200, 0, 0, 120, null),
      (2, 1, 1, 0, 0, 125, 125, 75, 0, 3),
      (2, 2, 1, 0, 0, 75, 30, 0, 45, 3);
  update call_line set is_defaulted = true where id = 3;
  insert into transfer
      (member_id, kind, amount, reference, reference_key, recorded_on, call_id, reversed_on, reason)
    values
      (1, 'payment', 500, 'N-0', 'n-0', '2027-03-01', null, null, null),
      (2, 'payment', 300, 'N-1', 'n-1', '2027-03-01', null, null, null),
      (1, 'payment', 125, 'N-2', 'n-2', '2027-03-02', 2, null, null),
      (2, 'payment', 75, 'N-3', 'n-3', '2027-03-02', null, '2027-03-02', 'Bounced');
  insert into invoice (supplier, supplier_key, reference, reference_key, issued_on, total)
    values ('Deep Marine', 'deep marine', 'Ａ－１７', 'a-17', '2027-03-01', 500);
  insert into invoice_line (invoice_id, budget_line_id, segment_id, description, amount)
    values (1, 1, 1, 'Splice', 500);
  insert into portion values (1, 1, 1, 250, 50), (1, 1, 2, 150, 30), (1, 1, 3, 100, 20);
  insert into credit_note (invoice_line_id, reference, reference_key, amount) values (1, 'C-1', 'c-1', 100);
  insert into dispute (member_id, invoice_line_id, reason, raised_on) values (2, 1, 'Not agreed', '2027-03-02');
  insert into true_up (segment_id, made_on) values (1, '2027-03-02');
  insert into true_up_entry values (1, 1, 0, 300), (1, 2, 0, 180), (1, 3, 120, 0);
  end $$
  """

// A default, a named payment, a reversal, an invoice, a credit note, a dispute and a true-up.
fn enter_every_kind_of_record() {
  cable = scenes.set_up_repair()
  _ = (cable.let_cy_default(), scenes.pay(cable.al, 125, call_id: 2))
  _ = scenes.post_reversal(scenes.pay(cable.bo, 75).int_at("id"))
  _ = scenes.post_invoice("Ａ－１７", [(scenes.repair_id, 500)])
  _ = (scenes.post_credit_note(1, "C-1", 100), scenes.dispute(cable.bo, "invoice", 1))
  scenes.close(scenes.repair_id)
  _ = scenes.post_true_up(cable.trunk)
}

fn everything_shown() -> List<Text> {
  paths = """
    /members /segments /segments/1 /budget-lines /invoices /invoices/1 /calls /calls/1 /calls/2
    /transfers /disputes /true-ups /members/1/statement /members/2/statement /members/3/statement
    """

  var bodies = List<Text>()
  for path in paths.words() {
    reply = admin().get(path)
    expect reply.status() == 200
    bodies.push(reply.body)
  }

  bodies
}

test "an earlier build's records are shown just as if this one had entered them" {
  var expected = List<Text>()
  with_server(() => {
    enter_every_kind_of_record()
    expected = everything_shown()
  })

  upgrade(with_narrow_keys, [50, 30, 20], every_kind_of_record, () => {
    scenes.next_day()
    expect everything_shown() == expected
    expect scenes.is_refused(scenes.post_invoice("A-17", [(1, 500)]), 409, "duplicate_invoice")
  })
}
