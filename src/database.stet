// The tables, and the rules that the database keeps.
import sql
import server/db
import server/db_rules
import server/idempotency_sql

pub type Migrations {}

// Of a row that belongs to a book. Rules that have run use this, so never edit it.
const polls_are_open: Literal = """
  (select meeting.closed_at is null from holding join meeting on meeting.id = holding.meeting_id
    where holding.id = new.holding_id)
  """

// Works out the overstruck shares of the counts that were saved without them. The tests compare it
// with the count. A migration runs this, so never edit it.
pub const fill_overstruck: Sql = """
  with strike as (
    select holding_id, proxy, resolution, sum(in_favor + against + abstain + passed) as shares
    from ruling where withdrawn_at is null group by holding_id, proxy, resolution
  ), filed as (
    select holding_id, proxy, resolution, kind, in_favor + against + abstain + passed as shares,
      max(proxy) filter (where kind = 'replacement')
        over (partition by holding_id, resolution) as last_replacement
    from line join proxy using (holding_id)
    where number = line.proxy and withdrawn_at is null
      and (holding_id, resolution) in (select holding_id, resolution from strike)
  ), standing as (
    select holding_id, resolution, sum(filed.shares) as filed,
      coalesce(sum(strike.shares), 0) as struck
    from filed left join strike using (holding_id, proxy, resolution)
    where (kind = 'legal' or proxy >= coalesce(last_replacement, 0))
    group by holding_id, resolution
  )
  update stored_position
  set overstruck = least(struck, greatest(entitlement - (filed - struck), 0))
  from standing join holding on holding.id = standing.holding_id
  where stored_position.holding_id = standing.holding_id
    and stored_position.resolution = standing.resolution
  """

// At startup the server runs any of these that it hasn't run before. To change a table, add a step
// at the end, and never edit one that has run.
pub Migrations is db.Schema {
  steps = [
    db.app_id("9f2da1f96d3789d0"),
    idempotency_sql.create_table,
    db.step(
      "create_account",
      """
        create table account (
          id bigserial primary key,
          name text not null,
          role text not null,
          token_hash bytea unique);
        insert into account (name, role) values ('admin', 'inspector')
        """,
    ),
    db.step(
      "create_meeting",
      "create table meeting (id bigserial primary key, name text not null)",
    ),
    db.step(
      "create_resolution",
      """
        create table resolution (
          meeting_id bigint not null references meeting,
          number bigint not null,
          title text not null,
          threshold text not null,
          primary key (meeting_id, number))
        """,
    ),
    db.step(
      "create_holding",
      """
        create table holding (
          id bigserial primary key,
          meeting_id bigint not null references meeting,
          broker_id bigint not null references account,
          entitlement bigint not null check (entitlement >= 0),
          unique (meeting_id, broker_id));
        create index holding_by_broker on holding (broker_id)
        """,
    ),
    db.step(
      "create_proxy",
      """
        create table proxy (
          holding_id bigint not null references holding,
          number bigint not null,
          reference text not null,
          kind text not null,
          filed_by bigint not null references account,
          filed_at timestamptz not null default now(),
          primary key (holding_id, number),
          unique (holding_id, reference));
        create table line (
          holding_id bigint not null,
          proxy bigint not null,
          resolution bigint not null,
          in_favor bigint not null check (in_favor >= 0),
          against bigint not null check (against >= 0),
          abstain bigint not null check (abstain >= 0),
          primary key (holding_id, proxy, resolution),
          foreign key (holding_id, proxy) references proxy)
        """,
    ),
    // The count of each book, saved for the reports. A book that's never been written to has none.
    db.step(
      "create_position",
      """
        create table stored_position (
          holding_id bigint not null references holding,
          resolution bigint not null,
          in_favor bigint not null check (in_favor >= 0),
          against bigint not null check (against >= 0),
          abstain bigint not null check (abstain >= 0),
          held bigint not null check (held >= 0),
          unvoted bigint not null check (unvoted >= 0),
          primary key (holding_id, resolution))
        """,
    ),
    db_rules.always(
      "position_matches_entitlement",
      "stored_position",
      """
        in_favor + against + abstain + unvoted
          = (select entitlement from holding where id = stored_position.holding_id)
        """,
    ),
    db.step(
      "add_withdrawal",
      """
        alter table proxy
          add column withdrawn_by bigint references account,
          add column withdrawn_at timestamptz
        """,
    ),
    db.step("add_closing", "alter table meeting add column closed_at timestamptz"),
    db.step(
      "add_legal_proxies",
      """
        alter table proxy add column attendee text check ((attendee is not null) = (kind = 'legal'));
        alter table line add column passed bigint not null default 0 check (passed >= 0)
        """,
    ),
    // An attendee's latest vote on each line of a legal proxy.
    db.step(
      "create_ballot",
      """
        create table ballot (
          holding_id bigint not null,
          proxy bigint not null,
          resolution bigint not null,
          in_favor bigint not null check (in_favor >= 0),
          against bigint not null check (against >= 0),
          abstain bigint not null check (abstain >= 0),
          entered_by bigint not null references account,
          entered_at timestamptz not null default now(),
          primary key (holding_id, proxy, resolution),
          foreign key (holding_id, proxy, resolution) references line)
        """,
    ),
    db.step(
      "create_ruling",
      """
        create table ruling (
          holding_id bigint not null,
          number bigint not null,
          proxy bigint not null,
          resolution bigint not null,
          in_favor bigint not null check (in_favor >= 0),
          against bigint not null check (against >= 0),
          abstain bigint not null check (abstain >= 0),
          passed bigint not null check (passed >= 0),
          reason text not null,
          ruled_by bigint not null references account,
          ruled_at timestamptz not null default now(),
          withdrawn_by bigint references account,
          withdrawn_at timestamptz,
          primary key (holding_id, number),
          foreign key (holding_id, proxy, resolution) references line)
        """,
    ),
    // A write to a book lists it here, and saving its count takes it off again. Give these triggers
    // to any new table that a count is worked out from.
    db.step(
      "create_uncounted_book",
      """
        create table uncounted_book (holding_id bigint primary key);
        create function note_change() returns trigger language plpgsql as $$
          begin
            insert into uncounted_book
            select id from (values (old.holding_id), (new.holding_id)) as book (id)
            where id is not null on conflict do nothing;
            return null;
          end $$;
        create function note_lines() returns trigger language plpgsql as $$
          begin
            insert into uncounted_book select distinct holding_id from added on conflict do nothing;
            return null;
          end $$;
        create function note_correction() returns trigger language plpgsql as $$
          begin
            insert into uncounted_book values (new.id) on conflict do nothing;
            return null;
          end $$;
        create function note_count() returns trigger language plpgsql as $$
          begin
            delete from uncounted_book where holding_id in (select holding_id from saved);
            return null;
          end $$;
        create trigger changed after insert or update or delete on proxy
          for each row execute function note_change();
        create trigger added after insert on line referencing new table as added
          for each statement execute function note_lines();
        create trigger changed after update or delete on line
          for each row execute function note_change();
        create trigger changed after insert or update or delete on ballot
          for each row execute function note_change();
        create trigger changed after insert or update or delete on ruling
          for each row execute function note_change();
        create trigger changed after delete on stored_position
          for each row execute function note_change();
        create trigger corrected after update of entitlement on holding
          for each row execute function note_correction();
        create trigger counted after insert on stored_position referencing new table as saved
          for each statement execute function note_count();
        create trigger recounted after update on stored_position referencing new table as saved
          for each statement execute function note_count()
        """,
    ).ignorable(),
    db_rules.always("book_is_counted", "uncounted_book", "false").ignorable(),
    db_rules.on_insert("proxy_needs_open_polls", "proxy", polls_are_open).ignorable(),
    db_rules.on_insert("ballot_needs_open_polls", "ballot", polls_are_open).ignorable(),
    db_rules.on_update("new_ballot_needs_open_polls", "ballot", polls_are_open).ignorable(),
    db_rules.on_update(
      "late_withdrawal_needs_inspector",
      "proxy",
      """
        (select meeting.closed_at is null from holding join meeting on meeting.id = holding.meeting_id
          where holding.id = new.holding_id)
        or exists (select 1 from account where id = new.withdrawn_by and role = 'inspector')
        """,
    ).ignorable(),
    db_rules.on_update(
      "closing_is_final",
      "meeting",
      "old.closed_at is null or new.closed_at = old.closed_at",
    ).ignorable(),
    // A ruling that was edited or brought back could strike shares that aren't excess.
    db_rules.on_update(
      "ruling_is_only_withdrawn",
      "ruling",
      """
        new.withdrawn_at is not null
        and (new.holding_id, new.proxy, new.resolution) = (old.holding_id, old.proxy, old.resolution)
        and (new.in_favor, new.against, new.abstain, new.passed)
          = (old.in_favor, old.against, old.abstain, old.passed)
        """,
    ).ignorable(),
    // The admin signs in by ADMIN_TOKEN alone, so that changing it leaves no other way in.
    db.step("end_stored_admin_token", "update account set token_hash = null where id = 1")
      .ignorable(),
    db_rules.always("admin_has_no_stored_token", "account", "id <> 1 or token_hash is null")
      .ignorable(),
    // `now()` is when the transaction began, which is before it waited for its book.
    db.step(
      "time_changes_under_lock",
      """
        alter table proxy alter column filed_at set default clock_timestamp();
        alter table ballot alter column entered_at set default clock_timestamp();
        alter table ruling alter column ruled_at set default clock_timestamp()
        """,
    ).ignorable(),
    // An older build would call a result settled in spite of these shares. With no default, one
    // that's still serving can't save a count that leaves them out.
    db.step(
      "add_overstruck",
      """
        alter table stored_position
          add column overstruck bigint not null default 0 check (overstruck between 0 and unvoted);
        alter table stored_position alter column overstruck drop default
        """,
    ).block_rollback(),
    db.step("fill_overstruck", fill_overstruck),
    // An older build would let any inspector add another. The hash ties a record to its token.
    db.step(
      "create_issued_token",
      """
        create table issued_token (
          id bigserial primary key,
          account_id bigint not null references account,
          token_hash bytea not null,
          issued_by bigint not null references account,
          issued_at timestamptz not null default clock_timestamp());
        create index issued_token_by_account on issued_token (account_id, id)
        """,
    ).block_rollback(),
    db_rules.on_insert("new_account_has_no_token", "account", "new.token_hash is null"),
    db_rules.on_update(
      "new_token_is_recorded",
      "account",
      """
        new.token_hash is null
        or new.token_hash = old.token_hash
        or new.token_hash
          = (select token_hash from issued_token where account_id = new.id order by id desc limit 1)
        """,
    ),
    db_rules.on_insert(
      "colleagues_token_needs_admin",
      "issued_token",
      """
        new.issued_by in (1, new.account_id)
        or exists (select 1 from account where id = new.account_id and role = 'broker')
        """,
    ),
    db_rules.on_update("token_record_is_final", "issued_token", "false"),
    db_rules.on_delete("token_record_is_kept", "issued_token", "false"),
    // An older build would pass a resolution without its quorum.
    db.step("add_quorum", "alter table meeting add column quorum text not null default 'none'")
      .block_rollback(),
    db_rules.on_update("quorum_is_final", "meeting", "new.quorum = old.quorum"),
    // An older build would decide every resolution by the votes cast.
    db.step("add_basis", "alter table resolution add column basis text not null default 'cast'")
      .block_rollback(),
    db_rules.on_update("basis_is_final", "resolution", "new.basis = old.basis"),
    // An older build would take a correction for a replacement of every form.
    db.step(
      "add_replaces",
      """
        alter table proxy
          add column replaces bigint constraint replaces_an_earlier_form
            check (replaces is null or (kind = 'replacement' and replaces < number)),
          add foreign key (holding_id, replaces) references proxy
        """,
    ).block_rollback(),
    // An older build would change the register without a record. The foreign key is to the book,
    // since one to the meeting would lock that after the book.
    db.step(
      "create_register_change",
      """
        create table register_change (
          id bigserial primary key,
          meeting_id bigint not null,
          broker_id bigint not null,
          old_shares bigint not null,
          shares bigint not null,
          changed_by bigint not null references account,
          changed_at timestamptz not null default clock_timestamp(),
          foreign key (meeting_id, broker_id) references holding (meeting_id, broker_id));
        create index register_change_by_meeting on register_change (meeting_id, id);
        create index register_change_by_broker on register_change (meeting_id, broker_id, id)
        """,
    ).block_rollback(),
    // A meeting's first brokers aren't changes. They're known by being added in its transaction.
    db.step(
      "add_meeting_added_in",
      """
        alter table meeting add column added_in xid8;
        alter table meeting alter column added_in set default pg_current_xact_id()
        """,
    ),
    db.step(
      "add_holding_added_in",
      """
        alter table holding add column added_in xid8;
        alter table holding alter column added_in set default pg_current_xact_id()
        """,
    ),
    db_rules.on_insert(
      "new_broker_is_recorded",
      "holding",
      """
        exists (select 1 from meeting where id = new.meeting_id and added_in = new.added_in)
        or exists (select 1 from register_change
          where meeting_id = new.meeting_id and broker_id = new.broker_id
            and old_shares = 0 and shares = new.entitlement)
        """,
    ),
    db_rules.on_update(
      "new_entitlement_is_recorded",
      "holding",
      """
        (new.meeting_id, new.broker_id) = (old.meeting_id, old.broker_id)
        and (new.entitlement = old.entitlement
          or (select old_shares = old.entitlement and shares = new.entitlement from register_change
            where meeting_id = new.meeting_id and broker_id = new.broker_id order by id desc limit 1))
        """,
    ),
    db_rules.on_delete("broker_stays_on_register", "holding", "false"),
    db_rules.on_update("register_change_is_final", "register_change", "false"),
    db_rules.on_delete("register_change_is_kept", "register_change", "false"),
  ]
}
