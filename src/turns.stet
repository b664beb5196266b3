// A request holds one of a few database connections for as long as it runs, even while it waits for
// a lock. So that no museum or person can take them all, their requests take turns here first.
import error
import json
import tasks
import type_parts
import server/db { Tx }
import server/http { Input, SignedIn }
import server/marks
import server/repeats
import server/row_ids
import server/slots
import server/verbs { Caller }
import ./access { Curator }
import ./accounts

// The wait ends at the request's time limit. That's 30 s until its route has begun to run.
fn in_turn<E>(queue: Str, most_at_once: Int, run: fn() -> http.Response fails E) -> http.Response {
  slots.run_when_free(queue, () => most_at_once, forever, run)
    else fail error.new(503, code: "busy")
}

// ## A person's turns

// That's for each queue. The server has 14 connections for transactions, unless SQL_POOL says more.
const most_for_a_person = 4

// Which of its caller's queues a request waits in, before its route runs. A module lists its routes
// that aren't `general` in its `queues`, by the same constants that it adds them with. `edits` go
// on to wait for their museum's turn, and mustn't hold up that curator's other requests meanwhile.
pub type Queue = general | edits | unqueued

pub data TakingTurns { queues: Map<Text, Queue> }

pub TakingTurns is http.Order<Text> {
  fn answer(self, edit arrived: http.Arrived<Text>, steps: http.OrderSteps<Text>) -> http.Response {
    route = arrived.require_route()
    if not route.needs_caller { return arrived.run(steps, route) }

    // `run` refuses a stranger.
    caller = arrived.caller() else return arrived.run(steps, route)
    method: Str = if route.method == "HEAD" { "GET" } else { route.method }
    queue = @queues.get("{method} {arrived.pattern(route)}") else :general
    if queue is :unqueued { return arrived.run(steps, route) }
    in_turn("{queue.name} {caller}", most_for_a_person, () => arrived.run(steps, route))
  }
}

// Long reads get only a quarter of the connections, which is four. So a person has one at a time.
pub fn report<E>(user: SignedIn<Text>, build: fn() -> http.Response fails E) -> http.Response {
  // Postgres can't stop a statement that it's still compiling, which can take seconds. So a report
  // that has begun runs to its end, and keeps its turn, even if its client hangs up.
  in_turn("reports {user.id}", 1, () => tasks.uncanceled(tasks.deadline_left(), build))
}

// ## A museum's turns

// Adds a route for a curator's write. It's `router.change`, but doesn't hold the caller's session
// until the commit, since nobody could end the session for that long. Instead a museum's writes go
// one at a time, and each has its session checked when its turn comes.
pub inline fn change<A: record of Input, R: row_ids.Searchable + verbs.Outcome of db.Recorded>(
  edit router: http.Router<Text>,
  route: CuratorRoute<A>,
  handler: pure fn(Curator, edit Tx, ..A) -> R fails error.Error | json.Error allowing marks.InTx,
) {
  from handler

  use_of_keys = router.use_of_keys<R>(:optional)
  router.writes(
    route.planned,
    call => in_museums_turn(call, () => save_once<A, R>(call, use_of_keys, handler)),
    before_body: call => { _ = access.museum_curated_by(call.by) },  // It refuses a non-curator.
  )
}

fn in_museums_turn<E>(
  call: http.Call<SignedIn<Text>>,
  write: fn() -> http.Response fails E,
) -> http.Response {
  museum_id = access.museum_curated_by(call.by)
  in_turn("museum {museum_id}", 1, () => {
    _ = accounts.require_session(call.by, call.request)
    write()
  })
}

// Runs the handler in a transaction, unless the request is a repeat. It doesn't hold the session.
inline fn save_once<A: record of Input, R: row_ids.Searchable + verbs.Outcome of db.Recorded>(
  call: http.Call<SignedIn<Text>>,
  use_of_keys: repeats.Use,
  handler: pure fn(Curator, edit Tx, ..A) -> R fails error.Error | json.Error allowing marks.InTx,
) -> http.Response {
  key = repeats.key_sent(call, use_of_keys)
  db.skip_caller_check(
    () => verbs.change_once<http.Router<Text>, Curator, A, R>(
      call,
      key,
      use_of_keys,
      (curator, tx) => handler(curator, edit tx, ..call.inputs<A>()),
    )
  )
}

// A method and a path, as in "PUT /artworks/:id". A is the handler's inputs.
pub type CuratorRoute<A> { planned: read http.Planned<http.Writes, SignedIn<Text>> }

pub CuratorRoute<A: record of Input> is FromLiteral<()> {
  fn plan(pieces: [Str], _known: [type_parts.Nothing?]) -> http.Planned<http.Writes, SignedIn<Text>>
      fails type_parts.Refused {
    http.plan<http.Writes, Text, SignedIn<Text>>(pieces[0], Curator.checks, http.taken_by<A>)
  }

  fn fill(planned: http.Planned<http.Writes, SignedIn<Text>>, .._holes: ()) -> CuratorRoute<A> {
    CuratorRoute { planned }
  }
}
