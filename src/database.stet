// The tables.
import server/db
import server/idempotency_sql
import server/members_sql
import server/session_sql

pub type Migrations {}

// At startup the server runs any of these that it hasn't run before. To change a table, add a step
// at the end, and never edit one that has run.
pub Migrations is db.Schema {
  steps = [
    db.app_id("72cff623774468e7"),
    idempotency_sql.create_table,
    members_sql.create_table,
    session_sql.create_table,
    db.step(
      "create_museum",
      """
        create table museum (
          id bigserial primary key,
          name text not null unique,
          circa_years int not null check (circa_years between 0 and 9999))
        """,
    ),
    db.step(
      "create_curator",
      """
        create table curator (
          member_id text primary key references st_member on delete cascade,
          museum_id bigint not null references museum)
        """,
    ),
    db.step(
      "create_artwork",
      """
        create table artwork (
          id bigserial primary key,
          museum_id bigint not null references museum,
          accession_number text not null,
          title text not null,
          title_key text not null,
          artist text not null,
          artist_key text not null,
          unique (museum_id, accession_number))
        """,
    ),
    db.step(
      "create_holding",
      """
        alter table artwork add column chain_version bigint not null default 0;
        create table holding (
          artwork_id bigint not null references artwork on delete cascade,
          position int not null,
          owner text not null,
          acquired text not null,
          transferred text,
          sources text[] not null,
          primary key (artwork_id, position))
        """,
    ),
    db.step(
      "create_finding",
      """
        create table finding (
          artwork_id bigint not null,
          later int not null,
          earlier int not null,
          kind text not null check (kind in ('gap', 'overlap')),
          starts_on date not null,
          ends_on date not null,
          days int not null check (days = ends_on - starts_on),
          primary key (artwork_id, later),
          foreign key (artwork_id, later) references holding on delete cascade,
          foreign key (artwork_id, earlier) references holding on delete cascade);
        create index finding_by_days on finding (days, artwork_id, later)
        """,
    ),
    db.step(
      "create_saved_search",
      """
        create table saved_search (
          id bigserial primary key,
          member_id text not null references st_member on delete cascade,
          name text not null,
          search jsonb not null);
        create index saved_search_by_member on saved_search (member_id, id)
        """,
    ),
    // Ids from one counter would tell each person how many searches the others have saved. These
    // have 52 bits, so that JavaScript reads them exactly.
    db.step(
      "random_search_ids",
      """
        alter table saved_search
          alter column id set default ('x' || left(md5(gen_random_uuid()::text), 13))::bit(52)::bigint,
          add column saved_at timestamptz not null default now()
        """,
    ).ignorable(),
    db.step(
      "add_museum_is_outdated",
      "alter table museum add column is_outdated boolean not null default false",
    ).ignorable(),
    // An older build would save gaps that an earlier owner's dates could cover.
    db.step("outdate_gaps", "update museum set is_outdated = true").block_rollback(),
    // An older build would save keys that still have letters such as ø.
    db.step("outdate_search_keys", "update museum set is_outdated = true").block_rollback(),
    // The default is dropped, so that no holding can be saved without its key.
    db.step(
      "add_holding_owner_key",
      """
        alter table holding add column owner_key text not null default '';
        alter table holding alter column owner_key drop default;
        update museum set is_outdated = true
        """,
    ).block_rollback(),
    // An older build would save only the overlaps of neighbours.
    db.step("outdate_overlaps", "update museum set is_outdated = true").block_rollback(),
    // The index can't be unique, since older works may have numbers that differ only by spaces.
    db.step(
      "add_artwork_accession_key",
      """
        alter table artwork add column accession_key text not null default '';
        alter table artwork alter column accession_key drop default;
        create index artwork_by_accession_key on artwork (accession_key, museum_id);
        update museum set is_outdated = true
        """,
    ).block_rollback(),
    // An older build would ignore it, and couldn't read a date such as "unknown".
    db.step("add_artwork_made", "alter table artwork add column made text").block_rollback(),
    // A work starts with no day accounted for. An older build wouldn't keep these in step.
    db.step(
      "add_artwork_unaccounted",
      """
        alter table artwork
          add column unaccounted datemultirange not null default '\{[0001-01-01,9999-12-31]}';
        update museum set is_outdated = true
        """,
    ).block_rollback(),
    // An older build would take a possible owner for a sure one. No saved holding is marked, so
    // nothing that was worked out from them is outdated.
    db.step(
      "add_holding_possibly",
      "alter table holding add column possibly boolean not null default false",
    ).block_rollback(),
    // An older build would save findings that rest on possible owners.
    db.step("outdate_possible_owners", "update museum set is_outdated = true").block_rollback(),
  ]
}
