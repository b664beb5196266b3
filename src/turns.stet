// A request holds one of a few database connections for as long as it runs, even while it waits for
// a lock. So that no museum or person can take them all, their requests take turns here first.
import error
import server/http
import server/slots
import ./access

// That's for each queue. The server has 14 connections for transactions, unless SQL_POOL says more.
const most_at_once = 4

pub data TakingTurns {}

pub TakingTurns is http.Order<Text> {
  fn answer(self, edit arrived: http.Arrived<Text>, steps: http.OrderSteps<Text>) -> http.Response {
    route = arrived.require_route()
    if not route.needs_caller { return arrived.run(steps, route) }

    // `run` refuses a stranger.
    caller = arrived.caller() else return arrived.run(steps, route)
    queue = queue_for(caller, route.writes, arrived.pattern(route))

    // The wait ends at the route's own time limit.
    slots.run_when_free(queue, () => most_at_once, forever, () => arrived.run(steps, route))
      else fail error.new(503, code: "busy")
  }
}

// A museum's writes all wait for one lock, so they share a queue whichever curator sends them.
fn queue_for(caller: Str, writes: Bool, path: Str) -> Text {
  if writes
      and (path.starts_with("/artworks") or path.starts_with("/museums"))
      and access.museum_curated_by(caller) is some(museum_id) {
    return "museum {museum_id}"
  }

  "person {caller}"
}
