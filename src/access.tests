import keys
import server/access_test { Customer }
import server/scenarios
import ./scenes {
  add_accountant, add_company, add_headings, admin, map, set, test_keys, with_server,
}

with scenarios, Keys, keys.KeyChecks = test_keys()

// Each "customer" is one company with its accountant.
fn set_up_company(name: Str) -> Customer {
  for code in [name, "bank", "fund"] { add_company(code) }
  add_headings()
  map(name, `{"Sold by NAME":"sales"}`.replace("NAME", name))
  accountant = add_accountant(name, [name])
  body = `{"currency":"EUR","lines":[{"kind":"income","heading":"Sold by NAME","amount":1,"counterparty":"bank"}]}`.replace(
    "NAME",
    name,
  )
  for month in ["2026-12", "2027-01", "2027-02"] {
    expect accountant.put("/companies/{name}/submissions/{month}", body).status() == 204
  }

  _ = accountant.get("/companies/{name}/submissions/2027-01")
  set(
    "/companies/{name}/owners/2027-01",
    `{"owners":[{"owner":"bank","percent":60},{"owner":"fund","percent":9}]}`,
  )
  set("/rates/2027-01/GBP/EUR", `{"rate":1.25}`)
  _ = accountant.get("/rates/2027-01")
  _ = admin().get("/groups/{name}/statements/2027-01")
  december = "/groups/{name}/statements/2026-12"
  reviewed = admin().get(december).text_at("fingerprint")
  expect admin().post("{december}/finalize?fingerprint={reviewed}", "").status() == 201
  Customer {
    people: [accountant],
    staff: [admin()],
    staff_only: [
      "/accounts/*",
      "/groups/*",
      "/companies/:company/owners/*",
      "PUT DELETE /companies/:company",
      "PATCH /companies/:company/mappings",
      "PUT DELETE /headings/*",
      "PUT DELETE /rates/*",
    ],
  }
}

// This finds each route by itself, including any that's added later.
test "each route keeps accountants to their own companies" {
  set_time_limit(5m)
  access_test.run(with_server, set_up_company, [
    :shared_reply("GET /companies"),
    :shared("GET /headings"),
    :shared("GET /rates/:month"),
  ])
}
