import keys
import server/scenarios { anonymous }
import ./scenes { add_accountant, add_company, admin, set, test_keys, with_server }

with scenarios, Keys, keys.KeyChecks = test_keys()

test "a new token ends the last one, and so does deleting the account" {
  with_server(() => {
    ann = add_accountant("ann", [])
    expect ann.get("/companies").status() == 200 and anonymous().get("/companies").status() == 401
    expect admin().post("/accounts/ann/token", "").status() == 201
    expect ann.get("/companies").status() == 401

    bo = add_accountant("bo", [])
    expect admin().delete("/accounts/bo").status() == 204
    expect bo.get("/companies").status() == 401
    expect admin().post("/accounts/bo/token", "").status() == 404
  })
}

test "only a controller manages accounts" {
  with_server(() => {
    add_company("uk")
    ann = add_accountant("ann", ["uk", "uk"])
    expect ann.put("/accounts/ann", `{"role":"controller"}`).status() == 403
    expect admin().get("/accounts").body
      == `[{"name":"ann","role":"accountant","companies":["uk"]}]`

    set("/accounts/ann", `{"role":"controller"}`)
    expect ann.get("/accounts").body == `[{"name":"ann","role":"controller","companies":[]}]`
  })
}

test "an account can't take the admin's name, or an unknown company" {
  with_server(() => {
    expect admin().put("/accounts/admin", `{"role":"accountant"}`).status() == 409
    refused = admin().put("/accounts/ann", `{"role":"accountant","companies":["nowhere"]}`)
    expect refused.status() == 400 and refused.text_at("field") == "companies[0]"
  })
}
