import keys
import server/scenarios { anonymous }
import ./scenes { add_company, admin, set, test_keys, with_server }

with scenarios, Keys, keys.KeyChecks = test_keys()

test "a controller adds a company and renames it" {
  with_server(() => {
    add_company("acme")
    set("/companies/acme", `{"name":"Acme SA","currency":"EUR"}`)
    expect admin().get("/companies").body == `[{"code":"acme","name":"Acme SA","currency":"EUR"}]`
    expect anonymous().put("/companies/acme", `{"name":"Mine","currency":"EUR"}`).status() == 401
  })
}

test "a code and a currency have one spelling" {
  with_server(() => {
    expect admin().put("/companies/Acme", `{"name":"Acme","currency":"EUR"}`).status() == 404
    expect admin().put("/companies/acme", `{"name":"Acme","currency":"eur"}`).status() == 400
    expect admin().put("/companies/acme", `{"name":" ","currency":"EUR"}`).status() == 400
  })
}
