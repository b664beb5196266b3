// Who is calling, and which rows they may reach. A statement takes each table from one of these
// functions, so a handler can't forget the rule.
//
// Whoever is signed in is a researcher, and reads every museum's records. A curator also changes
// one museum's. The admin, who is the library's staff, adds museums and accounts.

import error
import sql
import server/auth
import server/db { Tx }
import server/http { SignedIn, Staff }
import server/members
import server/members_sql
import server/owned
import server/row_ids
import server/tables
import server/verbs

// ## Museums

pub type Museums {}
Museums is tables.Shared { name = "museum" }
Museums is auth.TenantKind { name = "museum" }  // so that one can be locked

pub Museums is row_ids.Table {
  Key = Int
  fn column() -> row_ids.Column { Museums.whole().ids_in("id") }
}

pub fn museums() -> sql.Rows<Museums> { Museums.rows().read_only() }

pub fn museums_for_admin(_: Staff<Text>) -> sql.Writable<Museums, sql.Everyone> { Museums.rows() }

pub fn own_museum(curator: Curator) -> sql.Writable<Museums, sql.Everyone> {
  Museums.rows().restrict_to("id = {curator.museum_id}")
}

// ## Curators

pub type Curators {}

Curators is tables.OfMember {
  name = "curator"
  member_column = "member_id"
}

// A handler that takes one runs only for a curator, and has their museum locked until it commits.
// So what it reads of that museum's records stays true, and its findings use the latest circa
// years.
pub check Curator { pub readonly museum_id: Int }

pub Curator is verbs.Caller<Text> {
  checks = ["curator"]

  fn admit(take by: SignedIn<Text>, _given: (), edit tx: Tx) -> Curator {
    claim tables.OfMember.readable<SavedSearches> never called

    // The museum is the one that was looked up for the caller, and it's the one that's locked.
    claim if succeeds {
      (any Tx.one<Int>(_, _) returned some(id) { id == result.museum_id })
        and lock_museum(museum_id: result.museum_id) returned _
    }

    museum_id = tx.one<Int>(select_museum_of(by)) else fail not_a_curator()
    lock_museum(edit tx, museum_id)

    // They may have been removed while another copy of the server had the lock.
    if tx.one<Int>(select_museum_of(by)) is none { fail not_a_curator() }
    Curator { museum_id }
  }
}

// It has no row unless the caller is a curator.
fn select_museum_of(caller: SignedIn<Text>) -> sql.Statement<Int> {
  "select museum_id from {Curators.readable(caller.owner())}"
}

// This lets nobody in. It's for choosing a queue, before there's a transaction.
pub fn museum_curated_by(caller: SignedIn<Text>) -> Int {
  claim tables.OfMember.readable<SavedSearches> never called

  db.one<Int>(select_museum_of(caller)) else {
    // They may have been removed while the request waited.
    fail if members_sql.get(caller.id) is none { session_ended() } else { not_a_curator() }
  }
}

fn not_a_curator() -> error.Error { error.forbidden("only a curator may do that") }

pub fn session_ended() -> error.Error { error.new(401, code: "session_ended") }

// Lets the server do a curator's work as it starts. Unless the museum was found to have stale
// keys, it's none if another copy has just done that work.
pub fn stand_in_if_outdated(edit tx: Tx, museum_id: Int, has_stale_keys: Bool) -> Curator? {
  claim if succeeds and result is some(curator) {
    curator.museum_id == museum_id and lock_museum(museum_id: museum_id) returned _
  }

  lock_museum(edit tx, museum_id)
  if not has_stale_keys {
    _ = try tx.one<Int>("select id from {museums()} where id = {museum_id} and is_outdated")
  }

  Curator { museum_id }
}

fn lock_museum(edit tx: Tx, museum_id: Int) {
  claim if succeeds {
    any owned.any_tenant<Museums>(id) returned museum {
      id == "{museum_id}"
        and any Tx.lock<Museums>(_, locked) returned _ { identical(locked, museum) }
    }
  }

  tx.lock(owned.any_tenant<Museums>("{museum_id}"))
}

pub fn appoint_curator(_: Staff<Text>, member: members.NewMember, museum_id: Int) -> sql.Statement {
  claim tables.OfMember.writable<SavedSearches> never called

  "insert into {Curators.writable(member.owner())} (museum_id) values ({museum_id})"
}

pub fn curators(admin: Staff<Text>) -> sql.Rows<Curators> {
  claim tables.OfMember.whole<SavedSearches> never called

  Curators.whole().for_staff(admin).read_only()
}

pub fn member_names(_: Staff<Text>) -> sql.Rows<members_sql.MemberName> {
  members_sql.member_names()
}

// ## Artworks

pub type Artworks {}

Artworks is tables.Shared {
  name = "artwork"
  fixed = ["museum_id"]
}

pub Artworks is row_ids.Table {
  Key = Int
  fn column() -> row_ids.Column { Artworks.whole().ids_in("id") }
}

pub fn artworks() -> sql.Rows<Artworks> { Artworks.rows().read_only() }

pub fn own_artworks(curator: Curator) -> sql.Writable<Artworks, sql.Everyone> {
  Artworks.rows().restrict_to("museum_id = {curator.museum_id}")
}

// ## Holdings

pub type Holdings {}
Holdings is tables.Shared { name = "holding" }

pub fn holdings() -> sql.Rows<Holdings> { Holdings.rows().read_only() }

// With `exists` or `in`, Postgres would read all of the museum's artworks for each statement.
pub fn own_holdings(curator: Curator) -> sql.Writable<Holdings, sql.Everyone> {
  Holdings.rows().restrict_to(
    "{curator.museum_id} = (select museum_id from {artworks()} where id = holding.artwork_id)"
  )
}

// ## Findings

pub type Findings {}
Findings is tables.Shared { name = "finding" }

pub fn findings() -> sql.Rows<Findings> { Findings.rows().read_only() }

pub fn own_findings(curator: Curator) -> sql.Writable<Findings, sql.Everyone> {
  Findings.rows().restrict_to(
    "{curator.museum_id} = (select museum_id from {artworks()} where id = finding.artwork_id)"
  )
}

// ## Saved searches

pub type SavedSearches {}

SavedSearches is tables.OfMember {
  name = "saved_search"
  member_column = "member_id"
}

pub SavedSearches is row_ids.Table {
  Key = Int
  fn column() -> row_ids.Column { SavedSearches.whole().ids_in("id") }
}

pub fn own_searches(user: SignedIn<Text>) -> sql.Writable<SavedSearches> {
  // The rows are asked for as this user's, and as nobody else's.
  claim before tables.OfMember.writable<SavedSearches>(member, _) {
    any SignedIn<Text>.owner(who) returned owner { who.id == user.id and owner.id == member.id }
  }

  SavedSearches.writable(user.owner())
}
