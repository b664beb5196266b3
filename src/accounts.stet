// Signing in. The library keeps the accounts and their sessions in the database, so a session
// outlasts a restart and works on every copy of the server.
import server/auth
import server/http { Anyone, NoLimit, Request, Response }
import server/members
import server/members_sql
import server/verbs { Verbs }

// Research goes on for weeks, so a session does too.
const accounts = members_sql.Accounts {
  options: members.Options { lifetime: 24h * 30, idle_timeout: 24h * 14 },
}

pub fn add_routes(edit router: http.Router<Text>) {
  router.with(members.slow, group => group.write("POST /session", log_in))
}

pub fn identify(request: http.SignInRequest) -> auth.SignIn<Text> {
  members_sql.identify_caller(request, accounts)
}

pub fn add_first_admin() {
  members.add_admin_from_env("ADMIN_NAME", "ADMIN_PASSWORD", accounts)
}

fn log_in(_: Anyone<NoLimit>, request: Request) -> Response {
  members.log_in_by_name(request, accounts)
}
