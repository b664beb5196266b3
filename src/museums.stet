// Museums, each of which says how far "circa" reaches in its own records.
import error
import json { Json }
import sql { Row }
import server/db { Page, Tx }
import server/http { Created, SignedIn, Staff }
import server/owned
import server/row_ids { Id }
import server/verbs { Verbs }
import ./access { Curator, Museums }
import ./chains
import ./fuzzy { CircaYears }
import ./words { Name }
import ./turns

const circa_years_route = "PUT /museums/:id/circa_years"

// It may wait for minutes, so it takes only its museum's turn, under its route's time limit.
pub const queues: List<(Text, turns.Queue)> = [(circa_years_route, :unqueued)]

pub fn add_routes(edit router: http.Router<Text>) {
  router.change("POST /museums", add)
  router.read("GET /museums", list)
  router.with(http.Options { time_limit: 10m }, group => {
    turns.change(edit group, circa_years_route, set_circa_years)
  })
}

data Museum is Json, Row { id: Id<Museums>, name: Text, circa_years: CircaYears }
data NewMuseum is Json { name: Name, circa_years: CircaYears }

fn add(admin: Staff<Text>, edit tx: Tx, new: NewMuseum) -> Created<Museum> {
  added = tx.execute_one<Museum>("""
    insert into {access.museums_for_admin(admin)} (name, circa_years)
    values ({new.name}, {new.circa_years})
    on conflict (name) do nothing returning *
    """)
  Created(added else fail error.conflict("a museum already has that name", code: "taken"))
}

fn list(_: SignedIn<Text>, paging: owned.Wanted<100>) -> Page<Museum> {
  db.page<Museum>(access.museums(), "id", paging.page())
}

data NewCirca is Json { circa_years: CircaYears }

fn set_circa_years(curator: Curator, edit tx: Tx, id: Int, new: NewCirca) -> Museum {
  // The findings are worked out again, once the new years are there to be read.
  claim if succeeds {
    Tx.execute_one<Museum> returned some(_)
      and after Tx.execute_one<Museum> returned _ { chains.reconsider_all returned _ }
  }

  museum = error.found(tx.execute_one<Museum>("""
    update {access.own_museum(curator)} set circa_years = {new.circa_years}
    where id = {id} returning *
    """))
  chains.reconsider_all(edit tx, curator)
  museum
}
