import keys
import server/scenarios
import ./scenes { add_accountant, add_company, add_headings, admin, map, test_keys, with_server }

with scenarios, Keys, keys.KeyChecks = test_keys()

const mappings: Str = "/companies/uk/mappings"

fn with_headings(scene: fn()) {
  with_server(() => {
    add_company("uk")
    add_headings()
    scene()
  })
}

test "income headings come first, and one that's in use can't be deleted" {
  with_headings(() => {
    expect admin().get("/headings").text_at("0.code") == "sales"
    map("uk", `{"Turnover":"sales"}`)
    expect admin().delete("/headings/sales").status() == 409
    expect admin().delete("/headings/costs").status() == 204
    expect admin().get("/headings").int_at("size") == 1
  })
}

test "a controller adds, changes and removes mappings, which the accountant can read" {
  with_headings(() => {
    map("uk", `{"Turnover":"sales","Rebates":"sales","Old":"costs"}`)
    map("uk", `{"Rebates":"costs","Old":null}`)
    ann = add_accountant("ann", ["uk"])
    expect ann.get(mappings).body == `{"mappings":{"Rebates":"costs","Turnover":"sales"}}`
    expect ann.patch(mappings, `{"mappings":{"Rebates":"sales"}}`).status() == 403
  })
}

test "a mapping to an unknown heading refuses the whole change" {
  with_headings(() => {
    reply = admin().patch(mappings, `{"mappings":{"Turnover":"sales","Rent":"nothing"}}`)
    expect reply.status() == 400 and reply.text_at("field") == "mappings.Rent"
    expect admin().get(mappings).body == `{"mappings":{}}`
  })
}
