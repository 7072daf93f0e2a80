// The tables, and the rules that the database keeps whichever route writes to it.
import server/db
import server/db_rules
import server/idempotency_sql

pub type Migrations {}

// At startup the server runs any of these that it hasn't run before. To change a table, add a step
// at the end, and never edit one that has run.
pub Migrations is db.Schema {
  steps = [
    // Another app has another id, so neither starts on the other's database.
    db.app_id("abe411f26dc88476"),
    idempotency_sql.create_table,
    db.step(
      "create_account",
      """
        create table account (
          id bigserial primary key,
          name text not null,
          role text not null,
          token_hash bytea unique);
        insert into account (name, role) values ('admin', 'manager')
        """,
    ),
    db.step(
      "create_scheme",
      """
        create table scheme (
          id bigserial primary key,
          name text not null unique,
          threshold numeric(18, 2) not null);
        create table stage (
          id bigserial primary key,
          scheme_id bigint not null references scheme,
          name text not null,
          fixed_fee numeric(18, 2) not null check (fixed_fee >= 0),
          hourly_rate numeric(18, 2) not null check (hourly_rate > 0));
        create index on stage (scheme_id)
        """,
    ),
    db_rules.always(
      "threshold_covers_fixed_fees",
      "scheme",
      "threshold >= (select coalesce(sum(fixed_fee), 0) from stage where scheme_id = scheme.id)",
    ),
    db.step(
      "create_case",
      """
        create table legal_case (
          id bigserial primary key,
          reference text not null unique,
          client text not null,
          scheme_id bigint not null references scheme)
        """,
    ),
    db.step(
      "create_approval",
      """
        create table approval (
          id bigserial primary key,
          case_id bigint not null references legal_case,
          stage_id bigint not null references stage,
          kind text not null,
          starts_on date not null,
          ends_on date not null check (ends_on >= starts_on),
          amount numeric(18, 2) not null check (amount >= 0));
        create index on approval (case_id, stage_id, kind, starts_on)
        """,
    ),
    db_rules.always(
      "approvals_never_overlap",
      "approval",
      """
        not exists (
          select 1 from approval other
          where other.case_id = approval.case_id and other.stage_id = approval.stage_id
            and other.kind = approval.kind and other.id <> approval.id
            and other.starts_on <= approval.ends_on and approval.starts_on <= other.ends_on)
        """,
    ),
    db.step(
      "create_line",
      """
        create table line (
          id bigserial primary key,
          case_id bigint not null references legal_case,
          stage_id bigint not null references stage,
          kind text not null,
          worked_on date not null,
          minutes integer check ((minutes is not null) = (kind = 'time')),
          description text not null,
          value numeric(18, 2) not null,
          cut numeric(18, 2) not null default 0 check (cut between 0 and value),
          recorded_by bigint not null references account);
        create index on line (case_id, id)
        """,
    ),
    db.step(
      "create_interim_payment",
      """
        create table interim_payment (
          id bigserial primary key,
          case_id bigint not null references legal_case,
          reference text not null,
          paid_on date not null,
          amount numeric(18, 2) not null check (amount > 0),
          deducted_in bigint,
          unique (case_id, reference))
        """,
    ),
    db_rules.on_update("deducted_payment_is_final", "interim_payment", "old.deducted_in is null"),
    db_rules.on_delete("deducted_payment_stays", "interim_payment", "old.deducted_in is null"),
    db.step(
      "create_fee_claim",
      """
        create table fee_claim (
          case_id bigint not null references legal_case,
          number bigint not null check (number >= 1),
          made_by bigint not null references account,
          made_at timestamptz not null,
          basis text not null,
          allowed_time numeric(18, 2) not null,
          total numeric(18, 2) not null,
          previous_total numeric(18, 2) not null,
          interim_deducted numeric(18, 2) not null,
          due numeric(18, 2) not null check (due = total - previous_total - interim_deducted),
          primary key (case_id, number));
        create table claim_stage (
          case_id bigint not null,
          claim_number bigint not null,
          stage_id bigint not null references stage,
          allowed_time numeric(18, 2) not null,
          fixed_fee numeric(18, 2) not null,
          hourly_fee numeric(18, 2) not null,
          expenses numeric(18, 2) not null,
          constraint paid_one_way check (fixed_fee = 0 or hourly_fee = 0),
          primary key (case_id, claim_number, stage_id),
          foreign key (case_id, claim_number) references fee_claim);
        alter table line
          add claim_number bigint,
          add foreign key (case_id, claim_number) references fee_claim;
        alter table interim_payment add foreign key (case_id, deducted_in) references fee_claim
        """,
    ),
    db_rules.always(
      "claim_adds_up",
      "fee_claim",
      """
        total = (
          select coalesce(sum(s.fixed_fee + s.hourly_fee + s.expenses), 0) from claim_stage s
          where s.case_id = fee_claim.case_id and s.claim_number = fee_claim.number)
        and interim_deducted = (
          select coalesce(sum(p.amount), 0) from interim_payment p
          where p.case_id = fee_claim.case_id and p.deducted_in = fee_claim.number)
        """,
    ),
    db_rules.on_insert(
      "claim_follows_the_last",
      "fee_claim",
      """
        (new.number = 1 and new.previous_total = 0) or exists (
          select 1 from fee_claim earlier
          where earlier.case_id = new.case_id and earlier.number = new.number - 1
            and earlier.total = new.previous_total)
        """,
    ),
    db_rules.on_insert(
      "claim_deducts_all_payments",
      "fee_claim",
      """
        not exists (
          select 1 from interim_payment p where p.case_id = new.case_id and p.deducted_in is null)
        """,
    ),
    db_rules.on_update("claim_is_final", "fee_claim", "false"),
    db_rules.on_update("claim_stage_is_final", "claim_stage", "false"),
    db_rules.on_update(
      "line_is_billed_once",
      "line",
      "old.claim_number is null or new.claim_number = old.claim_number",
    ),
    db_rules.on_delete("billed_line_stays", "line", "old.claim_number is null"),
    db.step(
      "add_claim_reason",
      "alter table fee_claim add reason text not null default 'submitted'",
    ),
    db.step(
      "create_cut",
      """
        create table cut (
          id bigserial primary key,
          case_id bigint not null references legal_case,
          line_id bigint not null references line,
          amount numeric(18, 2) not null check (amount > 0),
          reason text not null,
          cut_by bigint not null references account,
          cut_at timestamptz not null);
        create index on cut (case_id, id);
        create index on cut (line_id)
        """,
    ),
    db.step(
      "add_appeals",
      """
        alter table cut
          add appeal text not null default 'not_made',
          add grounds text,
          add appealed_at timestamptz,
          add restored numeric(18, 2) not null default 0,
          add decided_by bigint references account,
          add decided_at timestamptz,
          add constraint restores_no_more_than_cut check (restored between 0 and amount),
          add constraint restores_once_decided check (restored = 0 or appeal = 'decided')
        """,
    ),
    db_rules.on_update("decision_is_final", "cut", "old.appeal <> 'decided'"),
    db_rules.always(
      "line_agrees_with_its_cuts",
      "line",
      """
        line.cut = (select coalesce(sum(c.amount - c.restored), 0) from cut c where c.line_id = line.id)
        """,
    ),
    db.step(
      "index_reports",
      """
        create index on line (case_id) where claim_number is null;
        create index on interim_payment (case_id) where deducted_in is null;
        create index on cut (appealed_at, id) where appeal = 'open';
        create index on approval (ends_on)
        """,
    ),
    // This is a plain trigger, since a db_rules rule that read the scheme would have the claims of
    // all cases take turns to commit. It needs no lock, as a scheme never changes. 23R01 is the
    // code that db_rules raises, so a request fails with 500 and the log names the rule.
    db.step(
      "claim_follows_its_scheme",
      """
        create function claim_follows_its_scheme() returns trigger language plpgsql as $$
        declare
          terms scheme := (
            select scheme from scheme join legal_case on legal_case.scheme_id = scheme.id
            where legal_case.id = new.case_id);
          is_hourly boolean := new.allowed_time > terms.threshold;
        begin
          if (
            select new.basis = case when is_hourly then 'hourly' else 'fixed_fee' end
              and new.allowed_time = sum(paid.allowed_time)
              and every(stage.id is not null and paid.stage_id is not null)
              and every(paid.hourly_fee = case when is_hourly then paid.allowed_time else 0 end)
              and every(paid.fixed_fee =
                case when is_hourly or paid.allowed_time = 0 then 0 else stage.fixed_fee end)
            from (select * from stage where scheme_id = terms.id) stage
              full join (
                select * from claim_stage where case_id = new.case_id and claim_number = new.number
              ) paid on paid.stage_id = stage.id
          ) is not true then
            raise sqlstate '23R01' using constraint = 'claim_follows_its_scheme';
          end if;
          return null;
        end $$;
        create constraint trigger claim_follows_its_scheme after insert on fee_claim
          initially deferred for each row execute function claim_follows_its_scheme()
        """,
    ),
    db_rules.on_update("scheme_is_final", "scheme", "false"),
    db_rules.on_update("stage_is_final", "stage", "false"),
    db_rules.on_update("case_keeps_its_scheme", "legal_case", "new.scheme_id = old.scheme_id"),
    // A case's latest claim allows just the billed work that its approvals cover now. The trigger
    // above ties the fees to that, so a route that forgets to recalculate can't commit. A db_rules
    // rule would also price the case again for each unbilled line that's recorded.
    db.step(
      "latest_claim_is_current",
      """
        create function latest_claim_is_current() returns trigger language plpgsql as $$
        declare
          changed bigint;
          this_check text;
        begin
          foreach changed in array array[old.case_id, new.case_id] loop
            -- This runs at the commit, so one check does for all the lines that a claim bills.
            this_check := changed || ' at ' || statement_timestamp();
            continue when changed is null or this_check = current_setting('app.last_check', true);
            perform set_config('app.last_check', this_check, true);

            -- A writer that didn't lock the case waits here, and then sees what the others saved.
            perform from legal_case where id = changed for no key update;
            if exists (
              select 1 from claim_stage paid
              where paid.case_id = changed
                and paid.claim_number = (select max(number) from fee_claim where case_id = changed)
                and (paid.allowed_time, paid.expenses) <> (
                  select coalesce(sum(allowed) filter (where kind = 'time'), 0),
                    coalesce(sum(allowed) filter (where kind = 'expense'), 0)
                  from approval, lateral (
                    select least(approval.amount, coalesce(sum(value - cut), 0)) as allowed from line
                    where line.case_id = changed and line.claim_number is not null
                      and line.stage_id = approval.stage_id and line.kind = approval.kind
                      and line.worked_on between approval.starts_on and approval.ends_on) covered
                  where approval.case_id = changed and approval.stage_id = paid.stage_id)
            ) then
              raise sqlstate '23R01' using constraint = 'latest_claim_is_current';
            end if;
          end loop;
          return null;
        end $$;
        create constraint trigger latest_claim_is_current after insert on fee_claim
          initially deferred for each row execute function latest_claim_is_current();
        create constraint trigger latest_claim_is_current after insert or update or delete on approval
          initially deferred for each row execute function latest_claim_is_current();
        create constraint trigger latest_claim_is_current after insert or update on line
          initially deferred for each row when (new.claim_number is not null)
          execute function latest_claim_is_current()
        """,
    ),
    db.step(
      "index_billed_lines",
      """
        create index concurrently if not exists billed_lines
        on line (case_id, stage_id, kind, worked_on) where claim_number is not null
        """,
    ),
    db_rules.on_delete("claim_stays", "fee_claim", "false"),
    db_rules.on_delete("claim_stage_stays", "claim_stage", "false"),
    db_rules.on_insert(
      "only_an_assessor_cuts",
      "cut",
      """
        new.appeal = 'not_made'
        and exists (select 1 from account where id = new.cut_by and role = 'assessor')
        """,
    ),
    db_rules.on_update(
      "only_an_assessor_decides",
      "cut",
      """
        new.appeal <> 'decided'
        or exists (select 1 from account where id = new.decided_by and role = 'assessor')
        """,
    ),
    db_rules.on_update(
      "cut_is_appealed_then_decided",
      "cut",
      """
        (new.line_id, new.amount) = (old.line_id, old.amount)
        and (old.appeal, new.appeal) in (('not_made', 'open'), ('open', 'decided'))
        """,
    ),
    db_rules.on_delete("cut_stays", "cut", "false"),
    // Assessors are shown every cut, so one on an unbilled line would give that line away.
    db.step(
      "only_billed_lines_are_cut",
      """
        alter table line add constraint only_billed_lines_are_cut
          check (cut = 0 or claim_number is not null) not valid
        """,
    ),
    db.step("validate_cut_lines", "alter table line validate constraint only_billed_lines_are_cut"),
    // A stored token would be a second one beside ADMIN_TOKEN, and would outlast a change to it.
    db.step(
      "admin_has_no_stored_token",
      """
        update account set token_hash = null where id = 1;
        alter table account add constraint admin_has_no_stored_token
          check (id <> 1 or token_hash is null)
        """,
    ),
    db.step(
      "index_cases_by_scheme",
      "create index concurrently if not exists cases_by_scheme on legal_case (scheme_id)",
    ),
    db_rules.on_insert(
      "stage_precedes_cases",
      "stage",
      "not exists (select 1 from legal_case where scheme_id = new.scheme_id)",
    ),
    db_rules.on_delete("stage_stays", "stage", "false"),
    // A claim already lists all of its scheme's stages, so this also keeps it from gaining one.
    // Like claim_follows_its_scheme, it's a plain trigger that needs no lock.
    db.step(
      "stage_is_in_scheme",
      """
        create function stage_is_in_scheme() returns trigger language plpgsql as $$
        begin
          if (select scheme_id from stage where id = new.stage_id)
            <> (select scheme_id from legal_case where id = new.case_id)
          then
            raise sqlstate '23R01' using constraint = 'stage_is_in_scheme';
          end if;
          return null;
        end $$
        """,
    ),
    db.step(
      "approval_is_in_scheme",
      """
        create constraint trigger stage_is_in_scheme after insert or update of case_id, stage_id on approval
          initially deferred for each row execute function stage_is_in_scheme()
        """,
    ),
    db.step(
      "line_is_in_scheme",
      """
        create constraint trigger stage_is_in_scheme after insert or update of case_id, stage_id on line
          initially deferred for each row execute function stage_is_in_scheme()
        """,
    ),
    db.step(
      "claim_stage_is_in_scheme",
      """
        create constraint trigger stage_is_in_scheme after insert on claim_stage
          initially deferred for each row execute function stage_is_in_scheme()
        """,
    ),
    db_rules.on_update(
      "cut_keeps_its_facts",
      "cut",
      """
        (new.id, new.case_id, new.reason, new.cut_by, new.cut_at)
          = (old.id, old.case_id, old.reason, old.cut_by, old.cut_at)
        """,
    ),
    // latest_claim_is_current skips a case that it has just checked, which is only safe until the
    // next write.
    db.step(
      "forget_last_check",
      """
        create function forget_last_check() returns trigger language plpgsql as $$
        begin
          perform set_config('app.last_check', '', true);
          return null;
        end $$
        """,
    ),
    db.step(
      "approval_forgets_last_check",
      """
        create trigger forget_last_check before insert or update or delete on approval
          execute function forget_last_check()
        """,
    ),
    db.step(
      "line_forgets_last_check",
      """
        create trigger forget_last_check before insert or update or delete on line
          execute function forget_last_check()
        """,
    ),
    db.step(
      "fee_claim_forgets_last_check",
      """
        create trigger forget_last_check before insert or update or delete on fee_claim
          execute function forget_last_check()
        """,
    ),
    // The server fills this in as it starts. An older build would open cases without it.
    db.step("add_reading_hash", "alter table legal_case add reading_hash bytea").block_rollback(),
    db.step(
      "index_cases_by_reading",
      "create index concurrently if not exists cases_by_reading on legal_case (reading_hash, id)",
    ),
    db_rules.on_insert(
      "new_case_reads_like_no_other",
      "legal_case",
      "(select count(*) from legal_case alike where alike.reading_hash = new.reading_hash) = 1",
    ),
    db.step(
      "add_interim_reversed",
      """
        alter table fee_claim
          add interim_reversed numeric(18, 2) not null default 0,
          drop constraint fee_claim_check,
          add constraint fee_claim_check
            check (due = total - previous_total - interim_deducted + interim_reversed) not valid
        """,
    ),
    db.step("validate_dues", "alter table fee_claim validate constraint fee_claim_check"),
    // A payment is marked before its claim is saved, so that key is checked at the commit.
    db.step(
      "add_reversals",
      """
        alter table interim_payment
          add reversed_in bigint,
          add reversal_reason text,
          add constraint reversed_in_a_claim foreign key (case_id, reversed_in) references fee_claim
            initially deferred,
          add constraint reversed_once_deducted
            check (reversed_in is null or (reversed_in > deducted_in) is true),
          add constraint reversal_has_a_reason
            check ((reversed_in is null) = (reversal_reason is null))
        """,
    ).block_rollback(),
    db.step(
      "index_payments_by_reversal",
      """
        create unique index concurrently if not exists one_reversal_in_a_claim
        on interim_payment (case_id, reversed_in)
        """,
    ),
    db.step(
      "index_unreversed_references",
      """
        create unique index concurrently if not exists unreversed_references
        on interim_payment (case_id, reference) where reversed_in is null
        """,
    ),
    db.step(
      "free_reversed_references",
      "alter table interim_payment drop constraint interim_payment_case_id_reference_key",
    ),
    db_rules.always(
      "claim_gives_back_its_reversal",
      "fee_claim",
      """
        (reason = 'payment_reversed') = (interim_reversed > 0) and interim_reversed = (
          select coalesce(sum(p.amount), 0) from interim_payment p
          where p.case_id = fee_claim.case_id and p.reversed_in = fee_claim.number)
        """,
    ),
    // This takes the place of deducted_payment_is_final.
    db_rules.on_update(
      "payment_is_final_but_for_reversal",
      "interim_payment",
      """
        old.deducted_in is null or (
          old.reversed_in is null and new.reversed_in is not null
          and (new.id, new.case_id, new.reference, new.paid_on, new.amount, new.deducted_in)
            = (old.id, old.case_id, old.reference, old.paid_on, old.amount, old.deducted_in))
        """,
    ),
    db_rules.drop("deducted_payment_is_final"),
    db.step(
      "create_remittance",
      """
        create table remittance (
          id bigserial primary key,
          reference text not null,
          reading_hash bytea not null,
          paid_on date not null,
          amount numeric(18, 2) not null,
          reversal_reason text);
        create unique index unreversed_remittances on remittance (reading_hash)
          where reversal_reason is null;
        create table remittance_item (
          remittance_id bigint not null references remittance,
          position bigint not null,
          case_id bigint not null references legal_case,
          kind text not null,
          amount numeric(18, 2) not null,
          constraint item_is_sound
            check (kind = 'claim' and amount <> 0 or kind = 'interim' and amount > 0),
          constraint one_item_of_a_kind unique (case_id, kind, remittance_id),
          primary key (remittance_id, position))
        """,
    ),
    db.step(
      "add_remittance_id",
      "alter table interim_payment add remittance_id bigint references remittance",
    ),
    db.step(
      "index_reversed_remittances",
      """
        create index concurrently if not exists reversed_remittances
        on remittance (id) where reversal_reason is not null
        """,
    ),
    db_rules.always(
      "remittance_adds_up",
      "remittance",
      "amount = (select sum(i.amount) from remittance_item i where i.remittance_id = remittance.id)",
    ),
    db_rules.on_update(
      "remittance_is_final_but_for_reversal",
      "remittance",
      """
        old.reversal_reason is null
        and (new.id, new.reference, new.paid_on, new.amount)
          = (old.id, old.reference, old.paid_on, old.amount)
        """,
    ),
    db_rules.on_update("item_is_final", "remittance_item", "false"),
    db_rules.on_delete("item_stays", "remittance_item", "false"),
    // A balance counts an interim item through its payment, so the two have to agree.
    db_rules.always(
      "interim_item_is_paid_until_reversed",
      "remittance_item",
      """
        kind <> 'interim' or (
          select coalesce(sum(p.amount), 0) from interim_payment p
          where p.case_id = remittance_item.case_id
            and p.remittance_id = remittance_item.remittance_id and p.reversed_in is null
        ) = (
          select case when r.reversal_reason is null then remittance_item.amount else 0 end
          from remittance r where r.id = remittance_item.remittance_id)
        """,
    ),
    db_rules.always(
      "remitted_payment_has_its_item",
      "interim_payment",
      """
        remittance_id is null or exists (
          select 1 from remittance_item i
          where i.case_id = interim_payment.case_id
            and i.remittance_id = interim_payment.remittance_id and i.kind = 'interim')
        """,
    ),
    // An older build can't read a claim whose reason is line_corrected.
    db.step(
      "add_corrections",
      "alter table line add corrected_from numeric(18, 2), add correction_reason text",
    ).block_rollback(),
    // A db_rules rule would also run for each line that a claim bills. Fewer minutes may round to
    // the same value.
    db.step(
      "figure_only_falls_by_correction",
      """
        create function figure_only_falls_by_correction() returns trigger language plpgsql as $$
        begin
          if (
            old.claim_number is not null and new.value <= old.value
            and coalesce(new.minutes < old.minutes, new.value < old.value)
            and new.corrected_from = coalesce(old.corrected_from, old.value)
            and new.correction_reason is not null
          ) is not true then
            raise sqlstate '23R01' using constraint = 'figure_only_falls_by_correction';
          end if;
          return null;
        end $$;
        create constraint trigger figure_only_falls_by_correction after update on line
          initially deferred for each row
          when ((new.minutes, new.value, new.corrected_from, new.correction_reason)
            is distinct from (old.minutes, old.value, old.corrected_from, old.correction_reason))
          execute function figure_only_falls_by_correction()
        """,
    ),
    // Stored cases may read the same, and the server gives them their hashes as it starts.
    db_rules.on_update(
      "changed_case_reads_like_no_other",
      "legal_case",
      """
        new.reference = old.reference or new.reading_hash is null
        or (select count(*) from legal_case alike where alike.reading_hash = new.reading_hash) = 1
        """,
    ),
    // An older build would correct a line and leave it naming whoever corrected it before.
    db.step(
      "add_corrected_by",
      "alter table line add corrected_by bigint references account, add corrected_at timestamptz",
    ).block_rollback(),
    // Like figure_only_falls_by_correction, it doesn't run for a line that's only billed or cut.
    db.step(
      "manager_signs_each_correction",
      """
        create function manager_signs_each_correction() returns trigger language plpgsql as $$
        begin
          if (new.minutes, new.value) is not distinct from (old.minutes, old.value)
            or new.corrected_at is null
            or not exists (select 1 from account where id = new.corrected_by and role = 'manager')
          then
            raise sqlstate '23R01' using constraint = 'manager_signs_each_correction';
          end if;
          return null;
        end $$;
        create constraint trigger manager_signs_each_correction after update on line
          initially deferred for each row
          when ((new.minutes, new.value, new.corrected_by, new.corrected_at)
            is distinct from (old.minutes, old.value, old.corrected_by, old.corrected_at))
          execute function manager_signs_each_correction()
        """,
    ),
  ]
}
