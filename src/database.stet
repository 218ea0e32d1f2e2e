// The tables, and the rules that Postgres checks whichever route writes to them.
import server/db
import server/db_rules
import server/idempotency_sql

pub type Migrations {}

// At startup the server runs any of these steps that it hasn't run before. To change a table, add a
// list at the end, and never edit a step that has run. Each list ends where an earlier build did,
// so that upgrades.tests can start from that build's tables.
pub Migrations is db.Schema {
  steps = first_tables + plain_keys + fair_credit_notes + corrections + narrow_keys
}

// The rules that those steps leave in force, besides the tables' own keys and checks.
// database.tests compares this with what Postgres has.
pub const rules_in_force: List<Text> = [
  // Segments
  "shares_are_whole",
  "share_is_fixed",

  // Invoices and credit notes
  "invoice_is_entered_once",
  "lines_make_invoice",
  "portions_make_line",
  "portions_follow_shares",
  "portions_make_credit",
  "credit_note_follows_shares",
  "credited_follows_share",

  // Calls and cover
  "call_line_is_kept",
  "call_line_keeps_its_record",
  "default_is_spread",
  "cover_is_for_another",
  "cover_makes_default",

  // Transfers
  "funds_match_standing_transfers",
  "only_reversal_lowers_paid",
  "reversal_is_final",
]

// ## The steps

pub const first_tables: List<db.Step> = [
  db.app_id("6474270d05e3dc94"),
  idempotency_sql.create_table,
  db.step(
    "create_member",
    """
      create table member (
        id bigserial primary key,
        name text not null unique,
        token_hash bytea unique)
      """,
  ),
  db.step(
    "create_segment",
    """
      create table segment (
        id bigserial primary key,
        name text not null unique,
        kind text not null);
      create table share (
        segment_id bigint not null references segment,
        member_id bigint not null references member,
        percent numeric(9, 6) not null check (percent > 0),
        primary key (segment_id, member_id));
      create index share_by_member on share (member_id, segment_id)
      """,
  ),
  db_rules.always(
    "shares_are_whole",
    "segment",
    """
      100 = (select sum(percent) from share where segment_id = segment.id)
      """,
  ),
  // Every call works out the owners' portions of earlier budget lines again, from these shares.
  db_rules.on_update("share_is_fixed", "share", "false"),
  db.step(
    "create_budget_line",
    """
      create table budget_line (
        id bigserial primary key,
        segment_id bigint not null references segment,
        description text not null,
        amount numeric(18, 2) not null check (amount >= 0),
        needed_on date not null,
        is_closed boolean not null default false,
        unique (segment_id, id))
      """,
  ),
  // The invoice's unique key has since given way to `invoice_is_entered_once`.
  db.step(
    "create_invoice",
    """
      create table invoice (
        id bigserial primary key,
        supplier text not null,
        supplier_key text not null,
        reference text not null,
        reference_key text not null,
        issued_on date not null,
        total numeric(18, 2) not null,
        unique (supplier_key, reference_key));
      create table invoice_line (
        id bigserial primary key,
        invoice_id bigint not null references invoice,
        budget_line_id bigint not null,
        segment_id bigint not null,
        description text not null,
        amount numeric(18, 2) not null check (amount > 0),
        unique (segment_id, id),
        foreign key (segment_id, budget_line_id) references budget_line (segment_id, id));
      create index invoice_line_by_invoice on invoice_line (invoice_id);
      create table portion (
        invoice_line_id bigint not null,
        segment_id bigint not null,
        member_id bigint not null,
        amount numeric(18, 2) not null check (amount >= 0),
        primary key (invoice_line_id, member_id),
        foreign key (segment_id, invoice_line_id) references invoice_line (segment_id, id),
        constraint portion_is_an_owners foreign key (segment_id, member_id) references share);
      create index portion_by_member on portion (member_id)
      """,
  ),
  db_rules.always(
    "lines_make_invoice",
    "invoice",
    """
      total = (select sum(amount) from invoice_line where invoice_id = invoice.id)
      """,
  ),
  db_rules.always(
    "portions_make_line",
    "invoice_line",
    """
      amount = (select sum(amount) from portion where invoice_line_id = invoice_line.id)
      """,
  ),
  db.step(
    "create_call",
    """
      create table cash_call (
        id bigserial primary key,
        issued_on date not null,
        due_on date not null);
      create table call_line (
        id bigserial primary key,
        call_id bigint not null references cash_call,
        member_id bigint not null,
        segment_id bigint not null,
        budget numeric(18, 2) not null,
        adjustment numeric(18, 2) not null,
        amount numeric(18, 2) not null check (amount >= 0),
        constraint call_line_is_an_owners foreign key (segment_id, member_id) references share);
      create index call_line_by_call on call_line (call_id, id);
      create index call_line_by_member on call_line (member_id, id);
      alter table budget_line add call_id bigint references cash_call;
      alter table budget_line add is_reserved boolean not null
        generated always as (call_id is not null and not is_closed) stored
      """,
  ),
  // The unique key has since given way to the index `transfer_by_reference`.
  db.step(
    "create_transfer",
    """
      create table transfer (
        id bigserial primary key,
        member_id bigint not null references member,
        kind text not null,
        amount numeric(18, 2) not null check (amount > 0),
        reference text not null,
        reference_key text not null,
        recorded_on date not null,
        unique (kind, reference_key));
      create index transfer_by_member on transfer (member_id, id);
      alter table member add credit numeric(18, 2) not null default 0 check (credit >= 0);
      alter table call_line
        add paid numeric(18, 2) not null default 0,
        add check (0 <= paid and paid <= amount)
      """,
  ),
  // No longer in force. `funds_match_standing_transfers` does its job.
  db_rules.always(
    "credit_adds_up",
    "member",
    """
      credit + (select coalesce(sum(paid), 0) from call_line where member_id = member.id)
        = (select coalesce(sum(case when kind = 'payment' then amount else -amount end), 0)
          from transfer where member_id = member.id)
      """,
  ),
  db.step(
    "add_cover",
    """
      alter table cash_call add defaulter_id bigint references member;
      alter table call_line
        add covers_line_id bigint,
        add returned numeric(18, 2) not null default 0,
        add released numeric(18, 2) not null default 0,
        add is_defaulted boolean not null default false,
        add check (0 <= returned and returned <= paid),
        add check (0 <= released and paid + released <= amount),
        add unique (segment_id, id),
        add foreign key (segment_id, covers_line_id) references call_line (segment_id, id);
      alter table call_line
        add owed numeric(18, 2) not null generated always as (amount - paid - released) stored;
      create index call_line_by_covered on call_line (covers_line_id)
      """,
  ),
  db_rules.drop("credit_adds_up"),
  // No longer in force. `funds_match_standing_transfers` does its job.
  db_rules.always(
    "funds_add_up",
    "member",
    """
      credit + (select coalesce(sum(paid - returned), 0) from call_line where member_id = member.id)
        = (select coalesce(sum(case when kind = 'payment' then amount else -amount end), 0)
          from transfer where member_id = member.id)
      """,
  ),
  db_rules.always(
    "cover_makes_default",
    "call_line",
    """
      owed = coalesce(
        (select sum(cover.owed + cover.paid - cover.returned)
          from call_line cover where cover.covers_line_id = call_line.id),
        owed)
      """,
  ),
  // `let_credit_add_a_cent` has since replaced the check on `credited`.
  db.step(
    "create_credit_note",
    """
      create table credit_note (
        id bigserial primary key,
        invoice_line_id bigint not null references invoice_line,
        reference text not null,
        reference_key text not null,
        amount numeric(18, 2) not null check (amount > 0),
        unique (invoice_line_id, reference_key));
      alter table portion
        add credited numeric(18, 2) not null default 0,
        add check (0 <= credited and credited <= amount)
      """,
  ),
  db_rules.always(
    "portions_make_credit",
    "invoice_line",
    """
      (select sum(credited) from portion where invoice_line_id = invoice_line.id)
        = (select coalesce(sum(amount), 0) from credit_note where invoice_line_id = invoice_line.id)
      """,
  ),
  db.step(
    "create_dispute",
    """
      create table dispute (
        id bigserial primary key,
        member_id bigint not null references member,
        invoice_line_id bigint,
        reason text not null,
        raised_on date not null,
        status text not null default 'open',
        response text,
        decided_on date,
        unique (invoice_line_id, member_id),
        foreign key (invoice_line_id, member_id) references portion);
      create index dispute_by_member on dispute (member_id, id)
      """,
  ),
  db.step(
    "add_call_line_disputes",
    """
      alter table call_line add unique (member_id, id);
      drop index call_line_by_member;
      alter table dispute
        add call_line_id bigint unique,
        add foreign key (member_id, call_line_id) references call_line (member_id, id),
        add check (num_nonnulls(invoice_line_id, call_line_id) = 1)
      """,
  ),
  db.step(
    "index_lines_in_default",
    """
      create index concurrently if not exists call_line_in_default on call_line (member_id)
      where is_defaulted and owed > 0
      """,
  ),
  // Every line above a new line of cover is in default, so nobody covers for itself at any depth.
  db_rules.on_insert(
    "cover_is_for_another",
    "call_line",
    """
      not new.is_defaulted and (new.covers_line_id is null or (
        exists (
          select 1 from call_line covered
          where covered.id = new.covers_line_id and covered.is_defaulted
            and covered.member_id <> new.member_id)
        and not exists (
          select 1 from call_line own
          where own.member_id = new.member_id and own.is_defaulted and own.owed > 0)))
      """,
  ),
  // `cover_makes_default` says how much cover there is, but it accepts none at all. That's only
  // right if every owner of the segment is in default.
  db_rules.on_update(
    "default_is_spread",
    "call_line",
    """
      old.is_defaulted or not new.is_defaulted
        or exists (select 1 from call_line cover where cover.covers_line_id = new.id)
        or not exists (
          select 1 from share where share.segment_id = new.segment_id and not exists (
            select 1 from call_line own
            where own.member_id = share.member_id and own.is_defaulted and own.owed > 0))
      """,
  ),
  // Those two are checked when cover is called, and these keep it as it was then. The first is no
  // longer in force, and `call_line_keeps_its_record` and `only_reversal_lowers_paid` do its job.
  db_rules.on_update(
    "call_line_keeps_its_terms",
    "call_line",
    """
      (new.call_id, new.member_id, new.segment_id, new.amount, new.covers_line_id)
          is not distinct from
          (old.call_id, old.member_id, old.segment_id, old.amount, old.covers_line_id)
        and new.paid >= old.paid and new.returned >= old.returned and new.released >= old.released
        and (new.is_defaulted or not old.is_defaulted)
      """,
  ),
  db_rules.on_delete("call_line_is_kept", "call_line", "false"),
  db_rules.always(
    "portions_follow_shares",
    "invoice_line",
    """
      not exists (
        select 1 from portion
          join share on share.segment_id = portion.segment_id and share.member_id = portion.member_id
        where portion.invoice_line_id = invoice_line.id
          and abs(portion.amount * 100 - invoice_line.amount * share.percent) >= 1)
      """,
  ),
]

pub const plain_keys: List<db.Step> = [
  // Brings stored keys up to `references.key_of`. If something was entered twice, both rows stay,
  // and one of them has the key that refuses a third.
  db.step(
    "make_keys_plain",
    """
      create function plain_key(text) returns text language sql
        return replace(btrim(regexp_replace(
          regexp_replace(
            translate($1, U&'\\2010\\2011\\2012\\2013\\2014\\2015\\2212\\2018\\2019\\0131', '-------''''i'),
            U&'[\\0001-\\0008\\000E-\\001F\\007F-\\0084\\0086-\\009F\\00AD\\034F\\061C\\115F\\1160\\17B4'
              '\\17B5\\180B-\\180F\\200B-\\200F\\202A-\\202E\\2060-\\206F\\3164\\FE00-\\FE0F\\FEFF\\FFA0'
              '\\FFF0-\\FFF8\\+01BCA0-\\+01BCA3\\+01D173-\\+01D17A\\+0E0000-\\+0E0FFF]',
            '', 'g'),
          U&'[\\0009-\\000D \\0085\\00A0\\1680\\2000-\\200A\\2028\\2029\\202F\\205F\\3000]+',
          ' ', 'g')), U&'i\\0307', 'i');
      update invoice
      set supplier_key = plain_key(supplier_key), reference_key = plain_key(reference_key)
      where id in (
        select min(id) from invoice group by plain_key(supplier_key), plain_key(reference_key)
        having not bool_or(
          supplier_key = plain_key(supplier_key) and reference_key = plain_key(reference_key)));
      update transfer set reference_key = plain_key(reference_key)
      where id in (
        select min(id) from transfer group by kind, plain_key(reference_key)
        having not bool_or(reference_key = plain_key(reference_key)));
      update credit_note set reference_key = plain_key(reference_key)
      where id in (
        select min(id) from credit_note group by invoice_line_id, plain_key(reference_key)
        having not bool_or(reference_key = plain_key(reference_key)));
      drop function plain_key
      """,
  ),
]

pub const fair_credit_notes: List<db.Step> = [
  // What's left of each portion is within a cent of its share of what's left of the line. These
  // check a line only as it's credited, since an earlier build may have left it further off.
  db_rules.on_insert(
    "credit_note_follows_shares",
    "credit_note",
    """
      not exists (
        select 1 from portion
          join share on share.segment_id = portion.segment_id and share.member_id = portion.member_id
        where portion.invoice_line_id = new.invoice_line_id
          and abs((portion.amount - portion.credited) * 100 - share.percent * (
            select sum(part.amount - part.credited) from portion part
            where part.invoice_line_id = new.invoice_line_id)) >= 1)
      """,
  ),
  db_rules.on_update(
    "credited_follows_share",
    "portion",
    """
      new.credited = old.credited or exists (
        select 1 from share
        where share.segment_id = new.segment_id and share.member_id = new.member_id
          and abs((new.amount - new.credited) * 100 - share.percent * (
            select sum(part.amount - part.credited) from portion part
            where part.invoice_line_id = new.invoice_line_id)) < 1)
      """,
  ),
  // Dividing a smaller amount can move an odd cent to an owner who didn't have one.
  db.step(
    "let_credit_add_a_cent",
    """
      alter table portion
        drop constraint portion_check,
        add constraint portion_check check (-0.01 <= credited and credited <= amount) not valid
      """,
  ),
  db.step("validate_credited", "alter table portion validate constraint portion_check"),
]

pub const corrections: List<db.Step> = [
  db.step(
    "create_true_up",
    """
      create table true_up (
        id bigserial primary key,
        segment_id bigint not null references segment,
        made_on date not null);
      create table true_up_entry (
        true_up_id bigint not null references true_up,
        member_id bigint not null references member,
        released numeric(18, 2) not null check (released >= 0),
        returned numeric(18, 2) not null check (returned >= 0),
        primary key (true_up_id, member_id));
      create index true_up_entry_by_member on true_up_entry (member_id, true_up_id)
      """,
  ),
  db.step(
    "add_reversal",
    """
      alter table transfer
        add reversed_on date,
        add reason text,
        add constraint reversal_has_reason check ((reversed_on is null) = (reason is null))
      """,
  ),
  db_rules.on_update("reversal_is_final", "transfer", "old.reversed_on is null"),
  db.step(
    "index_references_in_use",
    """
      create unique index concurrently if not exists transfer_by_reference
      on transfer (kind, reference_key) where reversed_on is null
      """,
  ),
  db.step(
    "free_reversed_references",
    "alter table transfer drop constraint transfer_kind_reference_key_key",
  ),
  db_rules.always(
    "funds_match_standing_transfers",
    "member",
    """
      credit + (select coalesce(sum(paid - returned), 0) from call_line where member_id = member.id)
        = (select coalesce(sum(case when kind = 'payment' then amount else -amount end), 0)
          from transfer where member_id = member.id and reversed_on is null)
      """,
  ),
  db_rules.drop("funds_add_up"),
  // This is `call_line_keeps_its_terms`, but it leaves `paid` to `only_reversal_lowers_paid`.
  db_rules.on_update(
    "call_line_keeps_its_record",
    "call_line",
    """
      (new.call_id, new.member_id, new.segment_id, new.amount, new.covers_line_id)
          is not distinct from
          (old.call_id, old.member_id, old.segment_id, old.amount, old.covers_line_id)
        and new.returned >= old.returned and new.released >= old.released
        and (new.is_defaulted or not old.is_defaulted)
      """,
  ),
  db_rules.drop("call_line_keeps_its_terms"),
  // As one of `db_rules`, this would query for every line that's updated, and make large payments
  // about 70% slower. A trigger's `when` skips the lines whose `paid` hasn't fallen.
  //
  // A reversed transfer is never updated again, so its `xmin` tells which transaction reversed
  // it. One that's reversed inside a savepoint has another `xmin`, and doesn't count.
  // The error has the code that `db_rules` uses, so that a request gets 500 and not 400.
  db.step(
    "only_reversal_lowers_paid",
    """
      create function check_fall_in_paid() returns trigger language plpgsql as $$
      begin
        if not exists (
          select 1 from transfer
          where member_id = new.member_id and kind = 'payment' and reversed_on is not null
            and xmin = pg_current_xact_id()::xid)
        then
          raise using errcode = '23R01', constraint = tg_name;
        end if;
        return null;
      end $$;
      create constraint trigger only_reversal_lowers_paid after update on call_line
        deferrable initially deferred
        for each row when (new.paid < old.paid) execute function check_fall_in_paid()
      """,
  ),
  db.step(
    "add_named_call",
    """
      alter table transfer
        add call_id bigint references cash_call,
        add constraint only_payment_names_call check (call_id is null or kind = 'payment')
      """,
  ),
  // `only_reversal_lowers_paid` looks through these for each line that a reversal reopens.
  db.step(
    "index_reversed_transfers",
    """
      create index concurrently if not exists transfer_reversed_by_member
      on transfer (member_id) where reversed_on is not null
      """,
  ),
]

pub const narrow_keys: List<db.Step> = [
  // A rule takes the place of the unique key, since an invoice shares its key with any earlier
  // copies, and with those that were credited in full.
  db.step(
    "index_invoice_keys",
    """
      create index concurrently if not exists invoice_by_key on invoice (supplier_key, reference_key)
      """,
  ),
  db_rules.on_insert(
    "invoice_is_entered_once",
    "invoice",
    """
      not exists (
        select 1 from invoice other
        where other.supplier_key = new.supplier_key and other.reference_key = new.reference_key
          and other.id <> new.id and other.total > (
            select coalesce(sum(credit_note.amount), 0)
            from credit_note join invoice_line on invoice_line.id = credit_note.invoice_line_id
            where invoice_line.invoice_id = other.id))
      """,
  ),
  db.step(
    "let_invoices_share_keys",
    "alter table invoice drop constraint invoice_supplier_key_reference_key_key",
  ),
  // Brings stored keys up to `references.key_of` again. That module says which copies get the
  // key, and explains the first pattern. An older build would no longer find its own entries.
  db.step(
    "make_keys_narrow",
    """
      create function plain_key(text) returns text language plpgsql immutable as $$
      declare key text := $1;
      begin
        if key !~ '[^ -~]|  |`' then return key; end if;
        key := translate(key,
          (select string_agg(chr(65248 + code), '' order by code) from generate_series(33, 126) code)
            || U&'\\FF5F\\FF60\\0131',
          (select string_agg(chr(code), '' order by code) from generate_series(33, 126) code)
            || U&'\\2985\\2986i');
        key := regexp_replace(key,
          U&'[\\058A\\05BE\\1400\\1806\\2010-\\2015\\2043\\2053\\207B\\208B\\2212\\2E17\\2E1A\\2E3A\\2E3B'
            '\\2E40\\2E5D\\301C\\3030\\30A0\\FE31\\FE32\\FE58\\FE63\\+010D6E\\+010EAD]',
          '-', 'g');
        key := regexp_replace(key, U&'[`\\00B4\\02BC\\2018\\2019\\201B]', '''', 'g');
        key := regexp_replace(key,
          U&'[\\0001-\\0008\\000E-\\001F\\007F-\\0084\\0086-\\009F\\00AD\\034F\\061C\\115F\\1160\\17B4'
            '\\17B5\\180B-\\180F\\200B-\\200F\\202A-\\202E\\2060-\\206F\\3164\\FE00-\\FE0F\\FEFF\\FFA0'
            '\\FFF0-\\FFF8\\+01BCA0-\\+01BCA3\\+01D173-\\+01D17A\\+0E0000-\\+0E0FFF]',
          '', 'g');
        key := regexp_replace(key,
          U&'[\\0009-\\000D \\0085\\00A0\\1680\\2000-\\200A\\2028\\2029\\202F\\205F\\3000]+', ' ', 'g');
        return normalize(regexp_replace(btrim(key), U&'i\\0307+', 'i', 'g'));
      end $$;
      update invoice
      set supplier_key = plain_key(supplier_key), reference_key = plain_key(reference_key)
      where supplier_key <> plain_key(supplier_key) or reference_key <> plain_key(reference_key);
      update transfer set reference_key = plain_key(reference_key)
      where id in (
        select min(id) from transfer where reversed_on is null group by kind, plain_key(reference_key)
        having not bool_or(reference_key = plain_key(reference_key)));
      update credit_note set reference_key = plain_key(reference_key)
      where id in (
        select min(id) from credit_note group by invoice_line_id, plain_key(reference_key)
        having not bool_or(reference_key = plain_key(reference_key)));
      drop function plain_key
      """,
  ).block_rollback(),
]
