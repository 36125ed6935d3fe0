import keys
import server/scenarios
import ./scenes {
  add_accountant, admin, february_report, fill_month, fingerprint_at, january_report, map,
  post_finalize, row_at, set, set_owner, set_purchase, submit, test_keys, with_first_month,
  with_group,
}

with scenarios, Keys, keys.KeyChecks = test_keys()

test "the table has a column for each company, the removals and the total" {
  with_group(() => {
    reply = admin().get(january_report)
    expect reply.text_at("status") == "draft" and reply.text_at("statement.currency") == "EUR"
    expect reply.json_at("statement.columns.1")
      == `{"code":"shop","name":"shop","currency":"GBP","rate":1.2500000000,"percent_owned":"60"}`
    for (row, expected) in [
      (
        "rows.0.figures",
        `{"companies":[1000.00,125.00,310.00],"removals":-300.00,"total":1135.00}`,
      ),
      (
        "rows.1.figures",
        `{"companies":[-250.00,-50.00,-150.00],"removals":300.00,"total":-150.00}`,
      ),
      ("profit", `{"companies":[750.00,75.00,160.00],"removals":0.00,"total":985.00}`),
      ("minority", `{"companies":[0.00,-30.00,-32.00],"removals":0.00,"total":-62.00}`),
      ("owners", `{"companies":[750.00,45.00,128.00],"removals":0.00,"total":923.00}`),
      ("unmatched_trade", "[]"),
    ] {
      expect reply.json_at("statement.{row}") == expected
    }
  })
}

test "a subgroup keeps its sales to its parent, in its own currency" {
  with_group(() => {
    expect row_at("/groups/uk/statements/2027-01", "income")
      == `{"companies":[248.00,100.00],"removals":-40.00,"total":308.00}`
  })
}

test "a company is an outsider until it's bought, and once it's sold" {
  with_group(() => {
    expect admin().get("/groups/hq/statements/2026-12").json_at("missing.submissions")
      == `["hq","uk"]`
    set("/companies/uk/owners/2027-02", `{"owners":[]}`)
    expect admin().get("/groups/hq/statements/2027-02").json_at("missing.submissions") == `["hq"]`
    expect admin().get(january_report).int_at("statement.columns.size") == 3
  })
}

test "a difference between seller and buyer is listed, and isn't anyone's profit" {
  with_group(() => {
    expect submit("hq", "EUR", ["Sold 1000", "Bought 200 uk"]).status() == 204
    expect row_at(january_report, "unmatched_trade")
      == `[{"seller":"uk","buyer":"hq","sold":250.00,"bought":200.00}]`
    expect row_at(january_report, "profit")
      == `{"companies":[800.00,75.00,160.00],"removals":-50.00,"total":985.00}`
    expect row_at(january_report, "minority")
      == `{"companies":[0.00,-30.00,-32.00],"removals":10.00,"total":-52.00}`
  })
}

test "no other month's rate, reverse rate or other company's mapping stands in for a missing one" {
  with_group(() => {
    expect admin().delete("/rates/2027-01/GBP/EUR").status() == 204
    set("/rates/2026-12/GBP/EUR", `{"rate":1.25}`)
    set("/rates/2027-01/EUR/GBP", `{"rate":0.8}`)
    set("/rates/2027-01/GBP/USD", `{"rate":1.3}`)
    map("shop", `{"Sold":null}`)
    expect admin().get(january_report).body
      == `{"status":"incomplete","missing":{"submissions":[],"rates":["GBP"],"mappings":[{"company":"shop","heading":"Sold"}]}}`
  })
}

test "figures that are too large are refused" {
  with_group(() => {
    set("/rates/2027-01/GBP/EUR", `{"rate":100000000}`)
    expect submit("shop", "GBP", ["Sold 999999999999999"]).status() == 204
    expect admin().get(january_report).status() == 422
      and post_finalize(january_report).status() == 422
  })
}

test "a company is a member at 50.0001%, and an outsider at 50%" {
  with_first_month(() => {
    path = "/companies/uk/owners/2027-01"
    refusal = admin().put(path, `{"owners":[{"owner":"hq","percent":50.00001}]}`)
    expect refusal.status() == 400 and refusal.text_at("field") == "owners[0].percent"

    set(path, `{"owners":[{"owner":"hq","percent":50.0001}]}`)
    expect row_at(january_report, "owners")
      == `{"companies":[750.00,50.00],"removals":0.00,"total":800.00}`

    set_owner("uk", "2027-01", "hq", 50)
    expect row_at(january_report, "profit")
      == `{"companies":[750.00],"removals":0.00,"total":750.00}`
  })
}

// Callers keep fingerprints, so a change to a statement's JSON would make theirs stale.
test "a fingerprint depends on the statement alone, and not on its month" {
  with_first_month(() => {
    fill_month("2027-02")
    for report in [january_report, february_report] {
      expect fingerprint_at(report)
        == "73b84fdc19ae3ab33fd55a843374d6fb44dfc0e2065e59f6752bce2a9accb796"
    }

    set_purchase("2027-01", "240")
    expect fingerprint_at(january_report)
      == "f11ed6e6c131a8c0d429d6bf83fcfc282e791a9654aae79ef4e32224bea82483"
  })
}

test "only a controller sees a statement" {
  with_group(() => {
    expect add_accountant("ann", ["hq", "uk", "shop"]).get(january_report).status() == 403
    expect admin().get("/groups/nowhere/statements/2027-01").status() == 404
  })
}
