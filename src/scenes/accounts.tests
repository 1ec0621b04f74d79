// Sessions, and deleting an account.
import server/scenarios { anonymous, as_user, day, wait }
import ../main { with_server }
import ./steps { sign_up }

test "logging out ends only that session" with scenarios {
  with_server(() => {
    first = sign_up("ann")
    login = anonymous().post("/login", "name=ann&password=ann+password", :form)
    second = as_user("ann").with_login(login)
    expect first.post("/logout", "").status() == 204
    expect first.get("/exercises").status() == 401 and second.get("/exercises").status() == 200
  })
}

test "an old session needs the password to delete the account" with scenarios {
  with_server(() => {
    ann = sign_up("ann")
    wait(day)
    expect ann.delete("/me").status() == 403
    expect ann.call("DELETE", "/me", `{"password":"ann password"}`).status() == 204
  })
}
