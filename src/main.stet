// Provenance Gap Finder: curators record who owned each artwork, and researchers search the gaps
// and overlaps that those records prove. NOTES.md lists the rules that must always hold.

import cores
import settings
import system
import server/config
import server/db { Db }
import server/http
import server/session { Sessions }
import server/session_sql
import server/slots { SlotTable, Slots }
import server/tables
import server/verbs
import ./access
import ./accounts
import ./artworks
import ./chains
import ./database
import ./museums
import ./outdated
import ./reports
import ./saved_searches
import ./search
import ./turns

// Whatever changes a chain or the circa years keeps the findings in step. Each of these functions
// has claims of its own for that.
claim never uses access.own_holdings except [chains.record, chains.renew_keys]
claim never uses access.own_findings except [chains.record, chains.reconsider_all]
claim never uses chains.reconsider_all except [museums.set_circa_years, outdated.update_museum]
claim never uses access.own_museum except [museums.set_circa_years, outdated.update_museum]
claim never uses access.museums_for_admin except [museums.add]

// A museum's rows are only opened for writing for a curator of that museum, who was let in during
// the same request's change, and so has taken its lock. As it starts, the server stands in for one.
spec fn was_let_in(curator: access.Curator) -> Bool {
  (any access.Curator.admit(_, _, _) returned admitted { admitted.museum_id == curator.museum_id })
    or any access.stand_in_if_outdated(_, _, _) returned some(stand_in) {
      stand_in.museum_id == curator.museum_id
    }
}

claim before access.own_museum(curator) inside verbs.change_once, outdated.update_museum {
  was_let_in(curator)
}

claim before access.own_artworks(curator) inside verbs.change_once, outdated.update_museum {
  was_let_in(curator)
}

claim before access.own_holdings(curator) inside verbs.change_once, outdated.update_museum {
  was_let_in(curator)
}

claim before access.own_findings(curator) inside verbs.change_once, outdated.update_museum {
  was_let_in(curator)
}

// A curator's write may be slow, or wait for one that is, so none may hold its caller's session.
claim never uses access.Curator.admit except [turns.change]

// There's no other way to those tables. The first four of these only read, and the last adds
// museums.
claim never uses tables.Shared.rows except [
  access.museums,
  access.artworks,
  access.holdings,
  access.findings,
  access.own_museum,
  access.own_artworks,
  access.own_holdings,
  access.own_findings,
  access.museums_for_admin,
]

claim never uses tables.Shared.whole except [access.Museums.column, access.Artworks.column]

// Saved searches are only reached as the caller's own, even by the admin.
claim never uses tables.OfMember.writable except [access.own_searches, access.appoint_curator]
claim never uses tables.OfMember.readable except [access.Curator.admit, access.museum_curated_by]
claim never uses tables.OfMember.whole except [access.curators, access.SavedSearches.column]
claim never uses tables.OfMember.as_parents
claim never uses tables.OfMember.readable_of_members

fn add_routes(edit router: http.Router<Text>) {
  // These are only for the first start after an upgrade.
  claim never uses access.stand_in_if_outdated
  claim never uses chains.renew_keys

  accounts.add_routes(edit router)
  museums.add_routes(edit router)
  artworks.add_routes(edit router)
  chains.add_routes(edit router)
  search.add_routes(edit router)
  saved_searches.add_routes(edit router)
  reports.add_routes(edit router)
  router.health("/healthz", () => true)
}

const queues: Map<Text, turns.Queue> =
  Map.of_pairs(accounts.queues + museums.queues + artworks.queues + chains.queues + reports.queues)

// HOSTS lists the names that the server answers to, and DATABASE_URL names the database.
fn main() {
  system.private_file_modes()
  host = settings.host("HOST") else "127.0.0.1"
  port = settings.port("PORT") else 8080
  http_config = http.Config { max_body: 65_536, staff_role: 1 }

  // Check the settings first, since a migration can't be undone.
  http_config.validate(host)

  // A museum's writes go one at a time: `turns.change` queues them in this copy of the server, and
  // the lock in `Curator.admit` keeps other copies out. Serializable transactions would need no
  // lock, but a long change of circa years could then lose to other writes every time.
  var opened = db.open_from_settings(db.all_read_committed())
  opened.migrate<database.Migrations>()

  with Db = opened, Sessions = session_sql.in_db() {
    accounts.add_first_admin()
    outdated.update_all()
  }

  // The cores share the connections, so they share the queues for them too.
  with Slots = SlotTable.new() {
    cores.each(config.core_count(port), _ => {
      with Db = opened, Sessions = session_sql.in_db() {
        http.serve(
          host,
          port,
          http_config,
          accounts.identify,
          http.json_errors,
          add_routes,
          order: turns.TakingTurns { queues },
        )
      }
    })
  }
}
