// Museums, accounts and sessions.
import server/scenarios { anonymous, as_user, day, kill, start, wait }
import ../main { with_server }
import ./helpers { add_account, add_museum, log_in, new_researcher, signed_in }

with main

test "the first admin signs in, but only with their password" {
  with_server(() => {
    expect log_in("admin", "a wrong password").status() == 401
    expect log_in("nobody", "admin's password").status() == 401
    expect not log_in("admin", "admin's password").text_at("token").is_empty()
  })
}

test "the admin adds museums, each with its own name and circa years" {
  with_server(() => {
    admin = signed_in("admin")
    expect add_museum(admin, "Belvedere", 10).status() == 201
    expect add_museum(admin, "Belvedere").status() == 409
    expect add_museum(admin, " ").status() == 400
    expect add_museum(admin, "Louvre", -1).status() == 400
    expect admin.get("/museums").json_at("items")
      == `[{"id":1,"name":"Belvedere","circa_years":10}]`
    expect anonymous().get("/museums").status() == 401
  })
}

test "only the admin adds and lists accounts" {
  with_server(() => {
    (admin, rita) = (signed_in("admin"), new_researcher("rita"))
    expect add_account(admin, "cora", 1).status() == 400
    expect add_account(admin, "cora", add_museum(admin, "Belvedere").int_at("id")).status() == 201
    expect add_account(admin, "Cora").status() == 409

    listed = admin.get("/accounts")
    expect listed.int_at("items.size") == 3
    expect listed.text_at("items.1.name") == "cora" and listed.int_at("items.1.museum_id") == 1

    expect add_account(rita, "rex").status() == 403 and rita.get("/accounts").status() == 403
    expect add_museum(rita, "Louvre").status() == 403
  })
}

test "a session outlasts a restart and a week away, but not a month" {
  with_server(() => {
    rita = new_researcher("rita")
    for (days_away, status) in [(7, 200), (30, 401)] {
      kill()
      wait(day * days_away)
      start([])
      expect rita.get("/museums").status() == status
    }
  })
}

test "signing out, a new password and removal each end a session" {
  with_server(() => {
    (laptop, phone, desk) = (new_researcher("rita"), signed_in("rita"), signed_in("rita"))
    expect laptop.delete("/session").status() == 204
    expect laptop.get("/museums").status() == 401 and phone.get("/museums").status() == 200

    change = `{"old_password":"rita's password","new_password":"only rita knows"}`
    renewed = as_user("rita").with_login(phone.put("/password", change))
    expect desk.get("/museums").status() == 401 and renewed.get("/museums").status() == 200

    id = log_in("rita", "only rita knows").text_at("id")
    expect signed_in("admin").delete("/accounts/{id}").status() == 204
    expect renewed.get("/museums").status() == 401
  })
}

test "a new password takes the caller's old one, and changes nobody else's" {
  with_server(() => {
    (rita, rex) = (new_researcher("rita"), new_researcher("rex"))
    change = `{"old_password":"rita's password","new_password":"only rita knows"}`
    expect rex.put("/password", change).status() == 403
    expect anonymous().put("/password", change).status() == 401
    expect rita.put("/password", change).status() == 200

    expect log_in("rita", "rita's password").status() == 401
    expect log_in("rex", "only rita knows").status() == 401
    expect log_in("rex", "rex's password").status() == 200 and rex.get("/museums").status() == 200
  })
}

test "the admin can't remove their own account" {
  with_server(() => {
    id = log_in("admin", "admin's password").text_at("id")
    expect signed_in("admin").delete("/accounts/{id}").status() == 409
    expect signed_in("admin").delete("/accounts/nobody").status() == 404
  })
}
