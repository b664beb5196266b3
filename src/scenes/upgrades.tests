// What a start does to the records that an older build saved. Some other subjects have a test of
// their own upgrade.
import tasks
import server/db
import server/test_db
import ../main { with_server, with_upgrade }
import ../outdated
import ./helpers {
  add_collection, add_work, chain, found, new_curator, restart_after, saved_records, signed_in,
  titles,
}

with main

// It starts the server on two museums' works, as they were before any museum was outdated. Each has
// a gap after C, which A's dates cover if circa reaches 20 years.
fn with_old_records(scene: fn()) {
  with_upgrade(
    saved_before: :add_museum_is_outdated,
    inserts: [
      "insert into museum (name, circa_years) values ('Belvedere', 5), ('Louvre', 20)",
      """
        insert into artwork (museum_id, accession_number, title, title_key, artist, artist_key)
        values (1, '1', 'Adele', 'adele', 'Gustav Klimt', 'gustav klimt'),
          (2, '1', 'Sø', 'sø', 'Hammershøi', 'hammershøi')
        """,
      """
        insert into holding (artwork_id, position, owner, acquired, transferred, sources)
        select id, chain.*, '\{}' from artwork, (values
          (0, 'A', '1900', 'circa 1935'), (1, 'B', '1910', '1920'),
          (2, 'C', '1940', '1941'), (3, 'Dürer', '1950', null)) chain
        """,
      """
        insert into finding (artwork_id, later, earlier, kind, starts_on, ends_on, days)
        select id, 3, 2, 'gap', '1941-12-31', '1950-01-01', 2923 from artwork
        """,
    ],
    scene,
  )
}

test "every museum's findings and keys are worked out again at the first start" {
  with_old_records(() => {
    expect found(signed_in("admin"), "/findings?kind=gap") == "Adele gap 2923"
    expect found(signed_in("admin"), "/findings?kind=overlap")
      == "Adele overlap 3288, Sø overlap 1462"
    expect titles(signed_in("admin"), "/artworks?artist=hammershoi&title=so") == "Sø"
    expect found(signed_in("admin"), "/findings?filter={`later_owner = "durer"`.percent_encode()}")
      == "Adele gap 2923"
    expect test_db.rows("select id from museum where is_outdated").is_empty()
  })
}

test "a work is still found after a change to how names are folded" {
  with_server(() => {
    cora = new_curator("cora")
    _ = add_work(cora, "Jane Avril", [], "Henri de Toulouse-Lautrec")
    restart_after("update artwork set artist_key = 'henri de toulouse lautrec'")
    expect titles(cora, "/artworks?artist=toulouse-lautrec") == "Jane Avril"
  })
}

test "a work that was saved while each space in a name counted is still found" {
  with_server(() => {
    cora = new_curator("cora")
    _ = add_work(cora, "Irises", [], "Vincent van  Gogh")
    restart_after("update artwork set artist_key = 'vincent van  gogh'")
    expect titles(cora, "/artworks?artist=van+gogh") == "Irises"
  })
}

test "a start mends any one key that this build wouldn't have saved, and changes nothing else" {
  set_time_limit(120s)
  with_server(() => {
    add_collection()

    // A key that's added later has to be tried here too.
    expect test_db.rows("""
      select string_agg(column_name, ' ' order by column_name) from information_schema.columns
      where table_schema = 'public' and table_name !~ '^st_' and column_name ~ '_key$'
      """)
      == [["accession_key artist_key owner_key title_key"]]

    before = saved_records()
    id = each(1..=3)
    restart_after(match each(0..4) {
      0 => "update artwork set accession_key = accession_key || ' ' where id = {id}"
      1 => "update artwork set artist_key = upper(artist_key) where id = {id}"
      2 => "update holding set owner_key = '' where artwork_id = {id} and position = {id - 1}"
      else => "update artwork set title_key = title where id = {id}"
    })

    expect saved_records() == before
  })
}

test "two copies that start at once don't undo a curator's edit, or save a finding twice" {
  with_server(() => {
    cora = new_curator("cora")
    path = add_work(cora, "Birches", ["A / 1903 / 1920", "B / 1944"])
    with db.Pool = db.new_pool(), db.Db = test_db.of_scene() {
      _ = db.execute("update museum set is_outdated = true")
      _ = simulate(only: [], () => tasks.map_index(3, i => match i {
        0 => {
          expect cora.put("{path}/chain", chain(["A / 1903 / 1942", "B / 1944"], 1)).status() == 200
        }
        else => outdated.update_all()
      }))
    }

    expect found(cora) == "Birches gap 366"
  })
}
