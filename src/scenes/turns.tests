// Slow requests don't hold up other people, or keep a session from being ended.
import json
import sql
import tasks
import server/db
import server/scenarios { Reply, TestClient, as_user, wait }
import server/test_db
import ../main { with_server }
import ../outdated
import ./helpers {
  add_account, add_collection, add_work, chain, circa_chain, details, found, log_in, named,
  new_curator, new_researcher, report_rows, run_sql, save_search, set_circa, signed_in, titles, war,
  war_gaps,
}

with main

// Holds a lock in the database, which stands for any slow work, and calls `f` a second into that.
fn while_locked(lock: sql.Statement, time: Duration, f: fn() -> List<Int>) -> List<Int> {
  var holder = test_db.of_scene()
  holder.idle_transaction_timeout = none
  with db.Pool = db.new_pool(), db.Db = holder {
    (statuses, _) = tasks.all(
      () => {
        wait(1s)
        f()
      },
      () => db.transaction_no_retry(tx => {
        _ = tx.execute_and_count(lock)
        tasks.sleep(time)
      }),
    )

    statuses
  }
}

// Sends 20 requests that need the lock, which is more than the server has connections. They must
// all succeed in the end, and `others` mustn't be kept waiting.
fn crowd(lock: sql.Statement, send: concurrent fn(Int) -> Reply, others: fn()) {
  statuses = while_locked(lock, 10s, () => {
    (_, sent) = tasks.all(
      () => {
        wait(1s)
        began = Clock.now()
        others()
        expect Clock.now() - began < 5s
      },
      () => tasks.map_index(20, i => send(i).status()),
    )

    sent
  })

  expect statuses.all(status => status is 200 | 201 | 204)
}

type Write = addition | correction | new_chain | removal | circa_years

// Sends the `i`th of several such writes. Each needs a work of its own, at version 1.
fn Write.send(self, curator: TestClient, paths: [Text], i: Int) -> Reply {
  match self {
    :addition => curator.post("/artworks", details("New {i}"))
    :correction => curator.put(paths[i], details("New {i}"))
    :new_chain => curator.put("{paths[i]}/chain", chain(circa_chain, 1))
    :removal => curator.delete("{paths[i]}?version=1")
    :circa_years => set_circa(curator, i)
  }
}

test "writes that wait for a change of circa years don't hold up anyone else" {
  with_server(() => {
    (cora, carl, rita) = (new_curator("cora"), new_curator("carl"), new_researcher("rita"))
    crowd(
      "update museum set name = name where id = 1",
      i => if i == 0 {
        set_circa(cora, 2)
      } else {
        wait(100ms)
        cora.post("/artworks", details("Work {i}"))
      },
      () => {
        expect carl.post("/artworks", details("Adele")).status() == 201
        expect titles(rita, "/artworks?museum_id=2") == "Adele"
        expect log_in("rita", "rita's password").status() == 200
      },
    )
  })
}

test "waiting writes from twenty curators of one museum don't hold up anyone else" {
  set_time_limit(120s)
  with_server(() => {
    (cora, carl, admin) = (new_curator("cora"), new_curator("carl"), signed_in("admin"))
    paths = List.filled_by(20, i => add_work(cora, "Work {i}", []))
    curators = List.filled_by(20, i => {
      wait(1m)  // The server limits how fast passwords are checked.
      expect add_account(admin, "curator{i}", 1).status() == 201
      signed_in("curator{i}")
    })

    write = each(Write.all)
    crowd(
      "select * from museum, artwork where museum.id = 1 for update",
      i => write.send(curators[i], paths, i),
      () => {
        expect carl.post("/artworks", details("Adele")).status() == 201
        expect curators[0].get("/findings").status() == 200
        expect curators[0].post("/searches", named("War", war_gaps)).status() == 201
      },
    )
  })
}

test "a write that runs out of time as it waits gets 503, and isn't saved later" {
  with_server(() => {
    cora = new_curator("cora")
    statuses = while_locked("lock table artwork", 60s, () => {
      tasks.map_index(8, i => cora.post("/artworks", details("Work {i}")).status())
    })

    expect statuses.all(status => status == 503)
    wait(60s)
    expect titles(cora, "/artworks") == ""
  })
}

test "one person's slow searches don't hold up anyone else" {
  with_server(() => {
    (cora, rita, rex) = (new_curator("cora"), new_researcher("rita"), new_researcher("rex"))
    saved = save_search(rita, "War", war_gaps)
    path = each(
      "/findings",
      "/artworks?kind=gap",
      "/findings/report.csv",
      "{saved}/findings",
      "{saved}/artworks",
      "{saved}/report.csv",
      "/unaccounted?{war}&sort=findings.days",
      "/unaccounted/report.csv?{war}",
    )
    crowd(
      "lock table finding, holding",
      _ => rita.get(path),
      () => {
        expect cora.post("/artworks", details("Adele")).status() == 201
        expect titles(rex, "/artworks") == "Adele"
      },
    )
  })
}

// From now on, reading one of museum 1's works waits for the lock that this returns.
fn slow_down_first_museum() -> sql.Statement {
  _ = run_sql("alter table artwork enable row level security, force row level security")
  _ = run_sql("""
    create function wait_for_lock() returns boolean language plpgsql
    as 'begin perform pg_advisory_xact_lock_shared(1); return true; end'
    """)
  _ = run_sql("create policy slow on artwork using (museum_id <> 1 or wait_for_lock())")

  "select pg_advisory_xact_lock(1)"
}

test "reports on an empty museum come before any of another person's eight slow ones" {
  with_server(() => {
    add_collection()
    (rita, rex, _) = (new_researcher("rita"), new_researcher("rex"), new_curator("cleo"))
    whole = rita.get("/findings/report.csv").body
    statuses = while_locked(slow_down_first_museum(), 50s, () => {
      (reports, _) = tasks.all(
        () => tasks.map_index(8, _ => rita.get("/findings/report.csv")),
        () => {
          wait(1s)
          began = Clock.now()
          expect report_rows(rex.get("/findings/report.csv?museum_id=3")).is_empty()
          expect report_rows(rex.get("/unaccounted/report.csv?{war}&museum_id=3")).is_empty()
          expect Clock.now() - began < 2s
        },
      )

      expect reports.all(report => report.body == whole)
      reports.map(report => report.status())
    })

    expect statuses == [200; 8]
  })
}

// Every route that runs a search, for one of this person's about one museum.
fn search_paths(person: TestClient, museum_id: Int) -> List<Text> {
  search = json.object().text("from", "1933").text("to", "1945").int("museum_id", museum_id)
  saved = save_search(person, "War", search.finish())
  parts: List<Str> = ["/findings", "/artworks", "/unaccounted", "/unaccounted/report.csv"]
  direct: List<Text> =
    (parts + ["/findings/report.csv"]).map(part => "{part}?{war}&museum_id={museum_id}")
  direct + (parts + ["/report.csv"]).map(part => saved + part)
}

test "whichever search or report is slow for one person, every kind is quick for another" {
  set_time_limit(120s)
  with_server(() => {
    add_collection()
    (rita, rex) = (new_researcher("rita"), new_researcher("rex"))
    (slow, quick) = (search_paths(rita, 1), search_paths(rex, 2))
    path = slow[each(0..slow.size)]
    crowd(
      slow_down_first_museum(),
      _ => {
        began = Clock.now()
        reply = rita.get(path)
        expect Clock.now() - began > 5s
        reply
      },
      () => {
        for other in quick { expect rex.get(other).status() == 200 }
      },
    )
  })
}

test "a person's waiting reports don't hold up their own other requests, even if sent as HEAD" {
  set_time_limit(120s)
  with_server(() => {
    rita = new_researcher("rita")
    reports = search_paths(rita, 1).filter(path => path.contains("report.csv"))
    (path, method) = (reports[each(0..reports.size)], each("GET", "HEAD"))
    crowd(
      "lock table finding, holding",
      _ => rita.call(method, path, ""),
      () => { expect rita.get("/museums").status() == 200 },
    )
  })
}

test "a curator's waiting writes don't hold up their own other requests" {
  set_time_limit(120s)
  with_server(() => {
    (cora, write) = (new_curator("cora"), each(Write.all))
    paths = List.filled_by(20, i => add_work(cora, "Work {i}", []))
    crowd(
      "lock table artwork",
      i => write.send(cora, paths, i),
      () => { expect cora.get("/museums").status() == 200 },
    )
  })
}

// ## Ending a busy session

type Ending = removal | sign_out | new_password

// Someone's first session, and what it takes to end it in each way.
data Target { id: Text, first: TestClient, second: TestClient, admin: TestClient }

fn Target.new(take first: TestClient) -> Target {
  login = log_in(first.name, "{first.name}'s password")
  second = as_user(first.name).with_login(login)
  Target { id: login.text_at("id"), first, second, admin: signed_in("admin") }
}

fn Target.expect_to_end_at_once(self, ending: Ending) {
  began = Clock.now()
  match ending {
    :removal => { expect @admin.delete("/accounts/{@id}").status() == 204 }
    :sign_out => { expect @first.delete("/session").status() == 204 }
    :new_password => {
      change = json.object()
        .text("old_password", "{@first.name}'s password")
        .text("new_password", "nobody else knows")
      expect @second.put("/password", change.finish()).status() == 200
    }
  }

  expect @first.get("/museums").status() == 401
  expect Clock.now() - began < 3s
}

test "a session ends beside its changes of circa years, and those that wait change nothing" {
  with_server(() => {
    (cora, ending) = (Target(new_curator("cora")), each(Ending.all))
    _ = add_work(cora.first, "Birches", circa_chain)
    statuses = while_locked("lock table finding", 40s, () => {
      (sent, _) = tasks.all(
        () => tasks.map_index(4, i => {
          wait(100ms * i)
          set_circa(cora.first, [2, 0, 1, 3][i]).status()
        }),
        () => {
          wait(1s)
          cora.expect_to_end_at_once(ending)
        },
      )

      sent
    })

    expect statuses == [200, 401, 401, 401]
    expect cora.admin.get("/museums").int_at("items.0.circa_years") == 2
    expect found(cora.admin) == "Birches gap 366"
  })
}

type SlowRequest = own_write(Write) | own_read(Text) | admins_read(Text)

fn slow_requests() -> List<SlowRequest> {
  reads: List<Text> = ["/findings", "/findings/report.csv"]
  Write.all.map(write => SlowRequest.own_write(write))
    + reads.map(path => SlowRequest.own_read(path))
    + reads.map(path => SlowRequest.admins_read(path))
}

test "a session ends at once in every way, whatever it or the admin is kept waiting for" {
  set_time_limit(120s)
  with_server(() => {
    (cora, ending, slow) = (Target(new_curator("cora")), each(Ending.all), each(slow_requests()))
    paths = List.filled_by(8, i => add_work(cora.first, "Work {i}", []))
    statuses = while_locked("lock table artwork, holding, finding", 20s, () => {
      (sent, _) = tasks.all(
        () => tasks.map_index(8, i => match slow {
          :own_write(write) => write.send(cora.first, paths, i)
          :own_read(path) => cora.first.get(path)
          :admins_read(path) => cora.admin.get(path)
        }),
        () => {
          wait(1s)
          cora.expect_to_end_at_once(ending)
        },
      )

      sent.map(reply => reply.status())
    })

    // Of the writes, only the one that was running is carried out.
    if slow is :own_write(_) { expect statuses.count(status => status == 401) == 7 }
  })
}

test "a removed curator's write that waits for another copy of the server changes nothing" {
  with_server(() => {
    cora = Target(new_curator("cora"))
    statuses = while_locked("lock table finding", 20s, () => {
      (_, status, _) = tasks.all(
        () => {
          with db.Pool = db.new_pool(), db.Db = test_db.of_scene() {
            outdated.update_museum(1, true)
          }
        },
        () => {
          wait(1s)
          cora.first.post("/artworks", details("Adele")).status()
        },
        () => {
          wait(2s)
          cora.expect_to_end_at_once(:removal)
        },
      )

      [status]
    })

    expect statuses == [403] and titles(cora.admin, "/artworks") == ""
  })
}
