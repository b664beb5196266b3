// Accounts and signing in. The library keeps the accounts and their sessions in the database, so a
// session outlasts a restart and works on every copy of the server.
import error
import json { Json }
import sql
import server/account { Password }
import server/auth
import server/db { Tx }
import server/http { Anyone, NoLimit, Request, Response, SignedIn, Staff }
import server/members
import server/members_sql
import server/owned
import server/rate
import server/rules
import server/verbs { Verbs }
import ./access
import ./turns

// Research goes on for weeks, so a session does too.
const accounts = members_sql.Accounts {
  options: members.Options { lifetime: 24h * 30, idle_timeout: 24h * 14 },
}

const password_route = "PUT /password"
const log_out_route = "DELETE /session"
const remove_route = "DELETE /accounts/:id"

// Each of these ends a session, whose holder could fill any queue that it had to wait in.
pub const queues: List<(Text, turns.Queue)> = [
  (password_route, :unqueued),
  (log_out_route, :unqueued),
  (remove_route, :unqueued),
]

pub fn add_routes(edit router: http.Router<Text>) {
  router.with(members.slow, group => {
    group.write("POST /session", log_in)
    group.write(password_route, change_password)
    group.write("POST /accounts", add)
  })

  router.write(log_out_route, log_out)
  router.query("GET /accounts", list)
  router.change(remove_route, remove)
}

pub fn identify(request: http.SignInRequest) -> auth.SignIn<Text> {
  members_sql.identify_caller(request, accounts)
}

// Returns the id of the request's session, or fails with 401 if that has ended since it arrived.
pub fn require_session(user: SignedIn<Text>, request: Request) -> Text {
  sessions = members_sql.list_sessions(request, rules.caller(user), accounts)
  sessions.first_where(session => session.is_current)?.id else fail access.session_ended()
}

pub fn add_first_admin() {
  members.add_admin_from_env("ADMIN_NAME", "ADMIN_PASSWORD", accounts)
}

// ## Your own account

fn log_in(_: Anyone<NoLimit>, request: Request) -> Response {
  members.log_in(request, members.login_in(request, "name"), accounts, (_, member) => {
    http.json(200, json.object().put("id", member.id).finish())
  })
}

fn log_out(user: SignedIn<Text>, request: Request) -> Response {
  members.log_out(request, user, accounts)
}

data PasswordChange is Json { old_password: Password, new_password: Password }

// The library gives an account ten tries at its old password, and then one every 30 s. A session
// gets fewer, so that a stolen one can't use up those that its owner needs to end it.
const tries_of_a_session = rate.Rate { name: "password_changes", n: 8, per: 5m }

// This ends all of their sessions, and replies with a new token.
fn change_password(user: SignedIn<Text>, request: Request, change: PasswordChange) -> Response {
  rate.enforce(tries_of_a_session, require_session(user, request))
  members.new_password(
    request,
    user,
    change.old_password,
    change.new_password,
    accounts,
    (_, _) => http.json(200, "\{}"),
  )
}

// ## The admin's routes

// An account with a museum is a curator's, and one with none is a researcher's.
data NewAccount is Json { name: Text, password: Password, museum_id: Int? }
data Account is Json, sql.Row { id: Text, name: Text, museum_id: Int? }

fn add(admin: Staff<Text>, request: Request, new: NewAccount) -> Response {
  members.sign_up(request, members.Login(new.name, new.password), accounts, (tx, member) => {
    if new.museum_id is some(museum_id) {
      found = tx.one<Int>("select id from {access.museums()} where id = {museum_id}")
      _ = error.check_field("museum_id", found, "must be a museum's id")
      tx.execute(access.appoint_curator(admin, member, museum_id))
    }

    http.json(201, json.encode(Account {
      id: member.id,
      name: member.name,
      museum_id: new.museum_id,
    }))
  })
}

fn list(admin: Staff<Text>, edit tx: Tx, paging: owned.Wanted<100>) -> db.Page<Account> {
  rows: sql.Rows<Account> = """
    select member.id, member.name, curator.museum_id
    from {access.member_names(admin)} member
    left join {access.curators(admin)} on curator.member_id = member.id
    """
  tx.page<Account>(rows, "name, id", paging.page())
}

fn remove(admin: Staff<Text>, edit tx: Tx, id: Str) {
  if id == admin.id {
    fail error.conflict("an admin can't remove their own account")
  }

  members.remove_account(edit tx, id, members.as_staff(admin), accounts)
}
