import keys
import tasks
import server/scenarios { Reply, TestClient, anonymous, wait }
import ./scenes { add_accountant, add_company, admin, set, test_keys, with_server }

with scenarios, Keys, keys.KeyChecks = test_keys()

test "a new token ends the last one, and so does deleting the account" {
  with_server(() => {
    ann = add_accountant("ann", [])
    expect ann.get("/companies").status() == 200 and anonymous().get("/companies").status() == 401
    expect admin().post("/accounts/ann/token", "").status() == 201
    expect ann.get("/companies").status() == 401

    bo = add_accountant("bo", [])
    expect admin().delete("/accounts/bo").status() == 204
    expect bo.get("/companies").status() == 401
    expect admin().post("/accounts/bo/token", "").status() == 404
  })
}

test "only a controller manages accounts" {
  with_server(() => {
    add_company("uk")
    ann = add_accountant("ann", ["uk", "uk"])
    expect ann.put("/accounts/ann", `{"role":"controller"}`).status() == 403
    expect admin().get("/accounts").body
      == `[{"name":"ann","role":"accountant","companies":["uk"]}]`

    set("/accounts/ann", `{"role":"controller"}`)
    expect ann.get("/accounts").body == `[{"name":"ann","role":"controller","companies":[]}]`
  })
}

test "an account can't take the admin's name, or an unknown company" {
  with_server(() => {
    expect admin().put("/accounts/admin", `{"role":"accountant"}`).status() == 409
    refused = admin().put("/accounts/ann", `{"role":"accountant","companies":["nowhere"]}`)
    expect refused.status() == 400 and refused.text_at("field") == "companies[0]"
  })
}

// The client begins a PUT, and the admin's call is answered before the last of its body is sent.
fn put_across(client: TestClient, path: Str, body: Str, meanwhile: (Str, Str, Str)) -> Int {
  statuses = tasks.map_index(2, at => {
    if at == 0 { return client.with_slow_body(600ms).put(path, body).status() }
    wait(200ms)
    admin().call(meanwhile.0, meanwhile.1, meanwhile.2).status()
  })

  expect statuses[1] < 300
  statuses[0]
}

test "a controller can't get their access back with a request that they held open" {
  with_server(() => {
    eve = add_accountant("eve", [])
    set("/accounts/eve", `{"role":"controller"}`)
    (revocation, refusal) = each(
      (("DELETE", "/accounts/eve", ""), 401),
      (("POST", "/accounts/eve/token", ""), 401),
      (("PUT", "/accounts/eve", `{"role":"accountant"}`), 403),
    )
    expect put_across(eve, "/accounts/eve", `{"role":"controller"}`, revocation) == refusal
  })
}

test "a token that's been replaced can't finish a submission" {
  with_server(() => {
    add_company("uk")
    thief = add_accountant("ann", ["uk"])
    submission = "/companies/uk/submissions/2027-01"
    replacement = ("POST", "/accounts/ann/token", "")
    expect put_across(thief, submission, `{"currency":"EUR","lines":[]}`, replacement) == 401
    expect admin().get(submission).status() == 404
  })
}
