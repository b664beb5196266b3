// Finding a name however it's spelled.
import json
import random { Rng }
import ../main { with_server }
import ./helpers { add_work, chain, details, fields, named, new_curator, numbered, titles }

with main

test "an artist or a title is found from a plain keyboard" {
  with_server(() => {
    cora = new_curator("cora")
    for (name, typed) in [
      ("Vilhelm Hammershøi", "hammershoi"),
      ("Tamara de Łempicka", "lempicka"),
      ("Fikret Muallâ Saygı", "SAYGI"),
      ("Georgia O’Keeffe", "o'keeffe"),
      ("Rem\u{ad}brandt", "rembrandt"),
    ] {
      expect cora.post("/artworks", details(name, name)).status() == 201
      for field in ["artist", "title"] {
        expect titles(cora, "/artworks?{field}={typed.percent_encode()}") == name
      }
    }
  })
}

test "the spaces in a filter's text count" {
  with_server(() => {
    cora = new_curator("cora")
    for artist in ["Jan van Eyck", "Ivan Aivazovsky"] {
      _ = add_work(cora, artist, ["A / 1900 / 1910", "B / 1920"], artist)
    }

    expect titles(cora, "/artworks?filter={`artist contains " van "`.percent_encode()}")
      == "Jan van Eyck"
  })
}

test "a run of spaces inside a name counts as one, and is shown as it was entered" {
  with_server(() => {
    cora = new_curator("cora")
    artists: List<Text> = [
      "Vincent van Gogh", "Vincent van  Gogh", "Vincent van\tGogh", "Vincent van\nGogh",
    ]
    for at, artist in artists {
      _ = add_work(cora, "{at}", ["Alphonse  Kann / 1900 / 1910", "B / 1920"], artist)
    }

    for typed in ["van+gogh", "van++gogh"] {
      expect fields(cora.get("/artworks?artist={typed}"), "items", ["artist"])
          .map(cells => cells[0])
        == artists
    }

    expect titles(cora, "/artworks?artist=vangogh") == ""
    expect titles(cora, "/artworks?sort=artist,-title") == "3, 2, 1, 0"
    expect titles(cora, "/findings?filter={`earlier_owner = "alphonse kann"`.percent_encode()}")
      == "0, 1, 2, 3"

    // Accession numbers are still compared exactly.
    for number in ["B 1", "B  1"] {
      expect cora.post("/artworks", numbered(number)).status() == 201
    }
  })
}

test "a filter finds an owner in any case, with or without accents" {
  with_server(() => {
    cora = new_curator("cora")
    _ = add_work(cora, "Adele", ["Hermann GÖRING / 1938 / 1944", "Österreichische Galerie / 1946"])
    for filter in [
      `later_owner contains "österreich"`,
      `earlier_owner contains "Göring"`,
      `earlier_owner contains "goring"`,
    ] {
      expect titles(cora, "/findings?filter={filter.percent_encode()}") == "Adele"
      expect titles(cora, "/artworks?filter={filter.percent_encode()}") == "Adele"
    }
  })
}

test "the longest names can be saved, searched and paged, and a NUL is refused" {
  with_server(() => {
    cora = new_curator("cora")
    for letter in ["ﷺ", "𠀀"] {
      name = letter.repeat(500)
      body = json.object().text("accession_number", name).text("title", name).text("artist", name)
      expect cora.post("/artworks", body.finish()).status() == 201
    }

    next = cora.get("/artworks?sort=artist&limit=1").text_at("next")
    expect cora.get("/artworks?sort=artist&after={next}").int_at("items.size") == 1
    expect cora.post("/artworks", details("x".repeat(501))).status() == 400

    expect cora.put("/artworks/1/chain", chain(["A\u{0} / 1900"])).status() == 400
    expect cora.post("/searches", named("NUL", `{"artist":"a\u0000"}`)).status() == 400
  })
}

// ## Drawn names

// Each row is a letter as it's typed on a plain keyboard, and then other ways to write it.
const spellings: List<List<Text>> = [
  ["o", "O", "ö", "Ö", "o\u{308}", "ø"],
  ["l", "L", "ł", "Ł"],
  ["'", "’"],
  [" ", "\u{a0}", "  ", "\t", "\n", "\r\n", "\u{85}", "\u{2028}", "\u{202f} "],
]

// `plain` has one space for each run of them.
data Spelled { plain: Text, written: Text }

fn draw_spelled(edit rng: Rng, most_letters: Int) -> Spelled {
  var spelled = Spelled { plain: "", written: "" }
  for _ in 0..=rng.below(most_letters) {
    ways = spellings[rng.below(spellings.size)]
    if ways[0] != " " or not spelled.plain.ends_with(" ") { spelled.plain.add(ways[0]) }
    spelled.written.add(ways[rng.below(ways.size)])
  }

  spelled
}

test "a search finds just the names that have its letters, however either is spelled" (seed: u64) {
  set_time_limit(120s)
  with_server(() => {
    cora = new_curator("cora")
    var rng = random.new(seed)
    names = [Spelled { plain: "ol", written: "Öl" }]
      + List.filled_by(8, _ => draw_spelled(edit rng, 5)).filter(name => not name.plain.is_blank())
    for at, name in names {
      body = json.object()
        .text("accession_number", "{at}")
        .text("title", name.written)
        .text("artist", name.written)
      id = cora.post("/artworks", body.finish()).int_at("id")
      holdings = chain(["{name.written} / 1900 / 1910", "{name.written} / 1920"])
      expect cora.put("/artworks/{id}/chain", holdings).status() == 200
    }

    // This finds each field that shows a name, including any that are added later.
    first = json.parse(cora.get("/findings").json_at("items.0"))
    var name_fields = List<Text>()
    for field in first.root().entries() {
      if field.value.as_text() == "Öl" { name_fields.push(field.name) }
    }

    expect name_fields.size >= 4

    for _ in 0..10 {
      part = draw_spelled(edit rng, 3)
      for field in name_fields {
        for comparison in ["contains", "starts_with", "="] {
          expected = names.filter(name => match comparison {
            "contains" => name.plain.trim().contains(part.plain)
            "starts_with" => name.plain.trim().starts_with(part.plain)
            else => name.plain.trim() == part.plain
          })

          filter = "{field} {comparison} \"{part.written}\""
          expect titles(cora, "/findings?filter={filter.percent_encode()}") == written(expected)
        }

        // Outside a filter there are no quotes, so spaces at the ends are taken for a slip.
        if field is "artist" | "title" and not part.plain.is_blank() {
          expect titles(cora, "/artworks?{field}={part.written.percent_encode()}")
            == written(names.filter(name => name.plain.contains(part.plain.trim())))
        }
      }
    }
  })
}

fn written(names: [Spelled]) -> Text { names.map(name => name.written).join(", ") }
