// A search never silently ignores a parameter.
import random { Rng }
import server/scenarios { TestClient, anonymous }
import ../main { with_server }
import ./helpers { add_collection, found, new_researcher, save_search, war_gaps }

with main

test "a parameter that a search doesn't take is refused by name" {
  with_server(() => {
    add_collection()
    rita = new_researcher("rita")
    saved = save_search(rita, "War", war_gaps)
    refused: List<(Text, Text)> = [
      ("/findings?artsit=klimt", "artsit"),
      ("/artworks?artsit=klimt", "artsit"),
      ("/findings/report.csv?sort=-days", "sort"),
      ("{saved}/findings?min_days=2", "min_days"),
    ]
    for (path, name) in refused {
      refusal = rita.get(path)
      expect refusal.status() == 400 and refusal.text_at("error").contains(name)
    }

    expect found(rita, "{saved}/findings?sort=-days&limit=1") == "Bathers gap 6575"
    expect found(rita, "{saved}/findings?&limit=1") == "Adele gap 732"  // A stray & isn't one.
    expect new_researcher("rex").get("{saved}/findings?min_days=2").status() == 404
    expect anonymous().get("/findings?artsit=klimt").status() == 401
  })
}

// Returns the name as it is, or with a slip in it.
fn draw_typed(edit rng: Rng, name: Str) -> Text {
  at = rng.below(name.size)
  match rng.below(8) {
    0 => name[..at] + name[at + 1..]
    1 => name[..at] + name[at..].upper_ascii()
    2 => name[..at] + ["-", " ", "?", "&", "=", "[]", "é"][rng.below(7)] + name[at..]
    3 => ""
    else => name
  }
}

// A name, and a value that changes the collection's results wherever it's taken.
type Parameter = (Text, Text)

const of_any_search: List<Parameter> = [
  ("artist", "klimt"),
  ("title", "adele"),
  ("museum_id", "2"),
  ("from", "1940"),
  ("to", "1940"),
  ("min_days", "4000"),
  ("max_days", "2000"),
]

const of_findings: List<Parameter> = of_any_search + [("kind", "overlap"), ("filter", "days>2000")]

// The value of `after` has to come from a first page.
const of_list: List<Parameter> = [("sort", "-title"), ("limit", "1"), ("after", "")]

data SearchRoute { path: Text, takes: List<Parameter> = [], needs: List<Parameter> = [] }

fn SearchRoute.url(self, sent: [Parameter]) -> Text {
  parameters = @needs.filter(needed => not sent.any(other => other.0 == needed.0)) + sent
  pairs: List<Text> =
    parameters.map(((name, value)) => "{name.percent_encode()}={value.percent_encode()}")
  "{@path}?{pairs.join("&")}"
}

fn search_routes(person: TestClient) -> List<SearchRoute> {
  everything = save_search(person, "All", "\{}")
  wartime = save_search(person, "War", `{"from":"1933","to":"1945"}`)
  period: List<Parameter> = [("from", "1933"), ("to", "1945")]
  [
    SearchRoute { path: "/findings", takes: of_findings + of_list },
    SearchRoute { path: "/artworks", takes: of_findings + of_list },
    SearchRoute { path: "/findings/report.csv", takes: of_findings },
    SearchRoute { path: "/unaccounted", takes: of_any_search + of_list, needs: period },
    SearchRoute { path: "/unaccounted/report.csv", takes: of_any_search, needs: period },
    SearchRoute { path: "{everything}/findings", takes: of_list },
    SearchRoute { path: "{everything}/artworks", takes: of_list },
    SearchRoute { path: "{everything}/report.csv" },
    SearchRoute { path: "{wartime}/unaccounted", takes: of_list },
    SearchRoute { path: "{wartime}/unaccounted/report.csv" },
  ]
}

test "each parameter of a search either takes effect or is refused by name" (seed: u64) {
  set_time_limit(120s)
  with_server(() => {
    add_collection()
    rita = new_researcher("rita")
    var rng = random.new(seed)
    for route in search_routes(rita) {
      unnarrowed = rita.get(route.url([]))
      expect unnarrowed.status() == 200
      for (name, value) in of_findings + of_list {
        typed = draw_typed(edit rng, name)
        if route.takes.any(taken => taken.0 == typed) {
          sent = if name == "after" {
            rita.get(route.url([("limit", "1")])).text_at("next")
          } else {
            value
          }

          reply = rita.get(route.url([(typed, sent)]))
          expect reply.status() == 200 and reply.body != unnarrowed.body
        } else {
          // A good parameter in front mustn't hide a bad one.
          reply = rita.get(route.url(route.takes.first_items(1) + [(typed, value)]))
          expect reply.status() == 400 and reply.text_at("error").contains(typed)
        }
      }
    }
  })
}
