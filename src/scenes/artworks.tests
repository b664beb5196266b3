// Adding, correcting and removing artworks, and their accession numbers.
import random
import tasks
import server/scenarios { TestClient, anonymous }
import server/test_db
import ../main { with_server, with_upgrade }
import ./helpers { add_account, details, fields, new_curator, new_researcher, numbered, signed_in }

with main

test "a curator adds, corrects and removes an artwork" {
  with_server(() => {
    cora = new_curator("cora")
    path = "/artworks/{cora.post("/artworks", details("Adel")).int_at("id")}"
    expect cora.put(path, details("Adele")).status() == 200
    expect cora.get(path).text_at("title") == "Adele"

    expect cora.post("/artworks", details("Adele")).status() == 409
    expect cora.post("/artworks", details("Birches")).status() == 201
    expect cora.put(path, details("Birches")).status() == 409

    expect cora.delete("{path}?version=0").status() == 204 and cora.get(path).status() == 404
  })
}

test "an accession number is saved without the spaces at its ends, and its case counts" {
  with_server(() => {
    (cora, carl) = (new_curator("cora"), new_curator("carl"))
    expect cora.post("/artworks", numbered("B.1")).status() == 201
    expect cora.post("/artworks", numbered("B.1 ")).status() == 409
    expect cora.post("/artworks", numbered("b.1")).status() == 201

    added = cora.post("/artworks", numbered(" B.2 "))
    expect added.status() == 201 and added.text_at("accession_number") == "B.2"
    path = "/artworks/{added.int_at("id")}"
    expect cora.put(path, numbered(" B.1")).status() == 409
    expect cora.put(path, numbered("B.2 ")).text_at("accession_number") == "B.2"

    expect carl.post("/artworks", numbered("B.1 ")).status() == 201
    expect carl.put(path, numbered("B.1")).status() == 404
  })
}

// It starts the server on four works that were saved while numbers kept their spaces.
fn with_spaced_numbers(scene: fn(TestClient)) {
  with_upgrade(
    saved_before: :outdate_overlaps,
    inserts: [
      "insert into museum (name, circa_years) values ('Belvedere', 5)",
      """
        insert into artwork (museum_id, accession_number, title, title_key, artist, artist_key)
        select 1, number, 'Adele', 'adele', 'Klimt', 'klimt'
        from unnest(array['C.1', 'C.1 ', ' D.1', 'E.1' || chr(160)]) number
        """,
    ],
    () => {
      expect add_account(signed_in("admin"), "cora", 1).status() == 201
      scene(signed_in("cora"))
    },
  )
}

test "numbers that were saved with spaces keep them until they're corrected, and are in use" {
  with_spaced_numbers(cora => {
    expect cora.get("/artworks/1").text_at("accession_number") == "C.1"
    expect cora.get("/artworks/2").text_at("accession_number") == "C.1 "
    expect cora.post("/artworks", numbered("D.1")).status() == 409
    expect cora.put("/artworks/1", numbered("C.1")).status() == 409

    expect cora.put("/artworks/2", numbered("C.2")).text_at("accession_number") == "C.2"
    expect cora.put("/artworks/1", numbered("C.1")).status() == 200
    expect cora.put("/artworks/3", numbered(" D.1")).text_at("accession_number") == "D.1"
  })
}

test "no drawn addition or correction gives two works one number, whatever its spaces" (seed: u64) {
  set_time_limit(120s)
  with_spaced_numbers(cora => {
    // Each work's number as it's shown, and without the spaces at its ends.
    var shown: List<Text> = ["C.1", "C.1 ", " D.1", "E.1\u{a0}"]
    var bare: List<Text> = ["C.1", "C.1", "D.1", "E.1"]
    var ids: List<Int> = [1, 2, 3, 4]
    var rng = random.new(seed)
    spaces = ["", "", " ", "  ", "\t", "\r\n", "\u{a0}", "\u{3000}"]
    for _ in 0..20 {
      number = ["C.1", "c.1", "C. 1", "C.1.", "D.1", "E.1", "É.1", "F.1"][rng.below(8)]
      body = numbered(spaces[rng.below(8)] + number + spaces[rng.below(8)])
      at = if rng.below(4) == 0 { ids.size } else { rng.below(ids.size) }
      is_new = at == ids.size
      reply = if is_new {
        cora.post("/artworks", body)
      } else {
        cora.put("/artworks/{ids[at]}", body)
      }

      if bare.count(other => other == number) > (if bare.get(at) == number { 1 } else { 0 }) {
        expect reply.status() == 409
      } else if is_new {
        ids.push(reply.int_at("id"))
        shown.push(number)
        bare.push(number)
      } else {
        expect reply.status() == 200
        (shown[at], bare[at]) = (number, number)
      }

      expect fields(cora.get("/artworks"), "items", ["accession_number"]).map(cells => cells[0])
        == shown
    }
  })
}

test "of an addition and a correction to one number at once, just one is saved" {
  with_spaced_numbers(cora => {
    statuses = simulate(only: [], () => tasks.map_index(2, i => match i {
      0 => cora.post("/artworks", numbered("F.1 ")).status()
      else => cora.put("/artworks/2", numbered(" F.1")).status()
    }))

    expect statuses == [201, 409] or statuses == [409, 200]
  })
}

test "everyone who is signed in reads an artwork, and only its museum changes it" {
  with_server(() => {
    (cora, carl, rita) = (new_curator("cora"), new_curator("carl"), new_researcher("rita"))
    path = "/artworks/{cora.post("/artworks", details("Adele")).int_at("id")}"
    for (other, refusal) in [(carl, 404), (rita, 403), (signed_in("admin"), 403)] {
      expect other.put(path, details("Forged")).status() == refusal
      expect other.delete(path).status() == refusal
      expect other.get(path).text_at("title") == "Adele"
    }

    expect rita.post("/artworks", details("Birches")).status() == 403
    expect carl.post("/artworks", details("Adele")).status() == 201
    expect anonymous().get(path).status() == 401
  })
}

test "a researcher's write gets 403, whatever else is wrong with it" {
  with_server(() => {
    rita = new_researcher("rita")
    refusal = rita.post("/artworks", "x".repeat(100_000))
    expect refusal.status() == 403 and refusal.text_at("error") == "only a curator may do that"
    expect rita.with_header("idempotency-key", "").post("/artworks", details("Adele")).status()
      == 403
  })
}

test "a retry doesn't add an artwork twice, even if a reply is lost" {
  with_server(() => {
    cora = new_curator("cora").with_header("idempotency-key", "k")
    _ = simulate(only: [:lost_reply], () => cora.post("/artworks", details("Adele")))
    expect cora.post("/artworks", details("Adele")).status() == 201
    expect test_db.rows("select id from artwork").size == 1
  })
}
