import server/scenarios { anonymous }
import /src/scene { hire, signed_in, with_server }

with scenarios

test "only the admin makes accounts, and a name is used once" {
  with_server(() => {
    body = `{"name":"ida","password":"a long password","role":"inspector"}`
    expect anonymous().post("/accounts", body).status() == 401
    expect hire("pat", "planner").post("/accounts", body).status() == 403
    expect signed_in("admin").post("/accounts", body).status() == 201
    expect signed_in("admin").post("/accounts", body).status() == 409
  })
}

test "a disabled account is signed out, and can't come back" {
  with_server(() => {
    pat = hire("pat", "planner")
    expect signed_in("admin").post("/accounts/pat/disable", "").status() == 204
    expect pat.post("/logout", "").status() == 401
    expect anonymous().post("/login", `{"name":"pat","password":"pat pass phrase"}`).status() == 403
  })
}

test "a new password replaces the one that the admin chose" {
  with_server(() => {
    change = `{"old_password":"pat pass phrase","new_password":"only pat knows"}`
    expect hire("pat", "planner").post("/password", change).status() == 200
    expect anonymous().post("/login", `{"name":"pat","password":"pat pass phrase"}`).status() == 401
    expect anonymous().post("/login", `{"name":"pat","password":"only pat knows"}`).status() == 200
  })
}
