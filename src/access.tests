import keys
import server/access_test { Customer }
import server/request_search
import server/scenarios { Reply, TestClient, anonymous }
import server/test_db
import server/two_worlds
import ./scenes {
  add_accountant, add_company, add_headings, admin, fingerprint_at, map, post_finalize, report_for,
  set, set_owner, test_keys, with_server,
}

with scenarios, Keys, keys.KeyChecks = test_keys()

// Each "customer" is one company with its accountant.
fn set_up_company(name: Str) -> Customer {
  for code in [name, "bank", "fund"] { add_company(code) }
  add_headings()
  map(name, `{"Sold by NAME":"sales"}`.replace("NAME", name))
  accountant = add_accountant(name, [name])
  body = `{"currency":"EUR","lines":[{"kind":"income","heading":"Sold by NAME","amount":1,"counterparty":"bank"}]}`.replace(
    "NAME",
    name,
  )
  for month in ["2026-12", "2027-01", "2027-02"] {
    expect accountant.put("/companies/{name}/submissions/{month}", body).status() == 204
  }

  _ = accountant.get("/companies/{name}/submissions/2027-01")
  set(
    "/companies/{name}/owners/2027-01",
    `{"owners":[{"owner":"bank","percent":60},{"owner":"fund","percent":9}]}`,
  )
  set("/rates/2027-01/GBP/EUR", `{"rate":1.25}`)
  _ = accountant.get("/rates/2027-01")
  _ = admin().get("/groups/{name}/statements/2027-01")
  _ = admin().get("/groups/{name}/periods/2026-12/2027-02")
  december_report = report_for("2026-12", name)
  expect post_finalize(december_report, fingerprint_at(december_report)).status() == 201

  // Only a company or a heading that nothing refers to can be deleted.
  add_company("spare")
  set("/headings/spare", `{"name":"Spare","kind":"income"}`)
  for path in ["/companies/spare", "/headings/spare"] {
    expect admin().delete(path).status() == 204
  }

  Customer {
    people: [accountant],
    staff: [admin()],
    staff_only: [
      "/accounts/*",
      "/groups/*",
      "/companies/:company/owners/*",
      "PUT DELETE /companies/:company",
      "PATCH /companies/:company/mappings",
      "PUT DELETE /headings/*",
      "PUT DELETE /rates/*",
    ],

    // These also cover a new route that's left out of the list above.
    never_changes: [
      ([accountant], "select * from mapping"),
      ([accountant], "select * from rate"),
      ([accountant], "select * from ownership left join stake using (company, from_month)"),
      ([accountant], "select * from heading"),
      ([accountant], "select * from company"),
      ([accountant], "select name, role, token_hash::text from account"),
      ([accountant], "select * from assignment"),
      ([accountant], "select head, month from final_statement"),
    ],
  }
}

// This finds each route by itself, including any that's added later.
test "each route keeps accountants to their own companies" {
  set_time_limit(5m)
  access_test.run(
    with_server,
    set_up_company,
    [:shared_reply("GET /companies"), :shared("GET /headings"), :shared("GET /rates/:month")],
    read_rows: test_db.rows,
  )
}

// The test above can't repeat these deletions as an accountant, since each only works once.
test "an accountant can't delete a company or a heading that nothing refers to" {
  with_server(() => {
    for code in ["uk", "spare"] { add_company(code) }
    add_headings()
    ann = add_accountant("ann", ["uk"])
    for path in ["/companies/spare", "/headings/sales"] {
      expect ann.delete(path).status() == 403 and admin().delete(path).status() == 204
    }
  })
}

fn submit_sale(accountant: TestClient, amount: Str) -> Reply {
  line = `{"kind":"income","heading":"Sold","counterparty":"hq","amount":` + amount + "}"
  accountant.put("/companies/uk/submissions/2027-01", `{"currency":"EUR","lines":[` + line + "]}")
}

// Bo works for the buyer, which is also the parent. A count or a refusal mustn't tell him either.
test "an accountant can't tell whether another company has submitted, or what" {
  set_time_limit(5m)
  two_worlds.run(with_server, worlds => {
    for code in ["hq", "uk"] { add_company(code) }
    set_owner("uk", "2027-01", "hq", 80)
    (ann, bo) = (add_accountant("ann", ["uk"]), add_accountant("bo", ["hq"]))
    purchase = `{"currency":"EUR","lines":[{"kind":"expense","heading":"Bought","counterparty":"uk","amount":5}]}`
    expect bo.put("/companies/hq/submissions/2027-01", purchase).status() == 204
    _ = worlds.secretly(owner: ann, outsiders: [bo, anonymous()], () => submit_sale(ann, "731.25"))
    expect bo.put("/companies/hq/submissions/2027-01", purchase).status() == 204
  })
}

// Each seed takes about half a minute on Postgres, so this doesn't take the seed as a parameter.
test "no request breaks a rule of the database, or gets a 500" {
  set_time_limit(5m)
  request_search.run(with_server, each(0, 1), set_up_company)
}
