import keys
import server/scenarios { anonymous }
import ./scenes { add_company, admin, set, submit, test_keys, with_server }

with scenarios, Keys, keys.KeyChecks = test_keys()

test "a controller adds a company and renames it" {
  with_server(() => {
    add_company("acme")
    set("/companies/acme", `{"name":"Acme SA","currency":"EUR"}`)
    expect admin().get("/companies").body == `[{"code":"acme","name":"Acme SA","currency":"EUR"}]`
    expect anonymous().put("/companies/acme", `{"name":"Mine","currency":"EUR"}`).status() == 401
  })
}

test "a code and a currency have one spelling" {
  with_server(() => {
    expect admin().put("/companies/Acme", `{"name":"Acme","currency":"EUR"}`).status() == 404
    expect admin().put("/companies/acme", `{"name":"Acme","currency":"eur"}`).status() == 400
    expect admin().put("/companies/acme", `{"name":" ","currency":"EUR"}`).status() == 400
  })
}

test "a company can be deleted only while nothing refers to it" {
  with_server(() => {
    for code in ["acme", "typo"] { add_company(code) }
    expect submit("acme", "EUR", ["Sold 1 typo"]).status() == 204
    expect admin().delete("/companies/acme").status() == 409
    expect admin().delete("/companies/typo").status() == 409
    expect submit("acme", "EUR", []).status() == 204
    expect admin().delete("/companies/typo").status() == 204
    expect admin().delete("/companies/typo").status() == 404
  })
}
