// Helpers for the tests that run the real server beside an empty database.
import json
import keys { FakeKeys }
import server/db { Schema }
import server/scenarios { Reply, TestClient, as_user }
import server/test_db
import ./database
import ./main

const admin_token: Str = "the admin's token for tests"

// The test database accepts any client, so its password is empty.
pub fn test_keys() -> FakeKeys {
  FakeKeys.with_keys([("DATABASE_URL", "".bytes), ("ADMIN_TOKEN", admin_token.bytes)])
}

pub fn with_server(scene: fn()) { test_db.run(main.main, database.Migrations.steps, scene) }

pub fn with_token(name: Str, token: Str) -> TestClient {
  as_user(name).with_header("authorization", "Bearer {token}")
}

pub fn admin() -> TestClient { with_token("admin", admin_token) }

// Sends a PUT that has to succeed.
pub fn set(path: Str, body: Str) { expect admin().put(path, body).status() == 204 }

// Sends a DELETE that has to succeed.
pub fn delete(path: Str) { expect admin().delete(path).status() == 204 }

pub fn add_company(code: Str, currency: Str = "EUR") {
  set("/companies/{code}", json.object().put("name", code).put("currency", currency).finish())
}

pub fn add_accountant(name: Str, companies: List<Text>) -> TestClient {
  set(
    "/accounts/{name}",
    json.object().put("role", "accountant").put("companies", companies).finish(),
  )
  with_token(name, admin().post("/accounts/{name}/token", "").text_at("token"))
}

pub fn set_owner(company: Str, month: Str, owner: Str, percent: Int) {
  stake = json.object().put("owner", owner).put("percent", percent).finish()
  set("/companies/{company}/owners/{month}", `{"owners":[` + stake + "]}")
}

pub fn add_headings() {
  set("/headings/costs", `{"name":"Costs","kind":"expense"}`)
  set("/headings/sales", `{"name":"Sales","kind":"income"}`)
}

pub fn map(company: Str, mappings: Str) {
  body = `{"mappings":` + mappings + "}"
  expect admin().patch("/companies/{company}/mappings", body).status() == 204
}

// Submits January 2027. A line is a heading, an amount and perhaps a counterparty, as in
// "Sold 200 hq". It's an expense if its heading is Bought.
pub fn submit(company: Str, currency: Str, lines: [Str]) -> Reply {
  encoded = lines.map(line => {
    words = line.words().list()
    kind = if words[0] == "Bought" { "expense" } else { "income" }
    counterparty = if words.get(2) is some(code) { json.quote(code) } else { "null" }
    `{"kind":"`
      + kind
      + `","heading":"`
      + words[0]
      + `","amount":`
      + words[1]
      + `,"counterparty":`
      + counterparty
      + "}"
  })

  body = `{"currency":"` + currency + `","lines":[` + encoded.join(",") + "]}"
  admin().put("/companies/{company}/submissions/2027-01", body)
}

// ## Reports

pub const january_report: Str = "/groups/hq/statements/2027-01"
pub const february_report: Str = "/groups/hq/statements/2027-02"

// These periods all begin with January.
pub const one_month: Str = "/groups/hq/periods/2027-01/2027-01"
pub const two_months: Str = "/groups/hq/periods/2027-01/2027-02"
pub const quarter: Str = "/groups/hq/periods/2027-01/2027-03"

pub fn report_for(month: Str, head: Str = "hq") -> Text { "/groups/{head}/statements/{month}" }

pub fn row_at(report: Str, row: Str) -> Text { admin().get(report).json_at("statement.{row}") }

pub fn fingerprint_at(report: Str) -> Text { admin().get(report).text_at("fingerprint") }

pub fn post_finalize(report: Str, fingerprint: Str? = none) -> Reply {
  query = if fingerprint is some(given) { "?fingerprint={given}" } else { "" }
  admin().post("{report}/finalize{query}", "")
}

// ## README.md's first month

// In January, uk's side of the purchase is 250 euros.
pub fn hq_figures(purchase: Str = "250") -> Text {
  `{"currency":"EUR","lines":[{"kind":"income","heading":"Ventes","amount":1000},`
    + `{"kind":"expense","heading":"Achats","amount":`
    + purchase
    + `,"counterparty":"uk"}]}`
}

pub const uk_figures: Str = `{"currency":"GBP","lines":[{"kind":"income","heading":"Turnover","amount":200,"counterparty":"hq"},{"kind":"expense","heading":"Wages","amount":120}]}`

pub fn set_purchase(month: Str, amount: Str) {
  set("/companies/hq/submissions/{month}", hq_figures(amount))
}

// Gives a month January's rate and lines.
pub fn fill_month(month: Str) {
  set("/rates/{month}/GBP/EUR", `{"rate":1.25}`)
  set("/companies/hq/submissions/{month}", hq_figures())
  set("/companies/uk/submissions/{month}", uk_figures)
}

// The scene starts just before the month is finalized.
pub fn with_first_month(scene: fn()) {
  with_server(() => {
    set("/companies/hq", `{"name":"Acme SA","currency":"EUR"}`)
    set("/companies/uk", `{"name":"Acme Ltd","currency":"GBP"}`)
    set_owner("uk", "2027-01", "hq", 80)
    add_headings()
    map("hq", `{"Ventes":"sales","Achats":"costs"}`)
    map("uk", `{"Turnover":"sales","Wages":"costs"}`)
    fill_month("2027-01")
    scene()
  })
}

// ## A quarter that begins with that month

pub const first_quarter: List<Text> = ["2027-01", "2027-02", "2027-03"]

pub const de_figures: Str =
  `{"currency":"EUR","lines":[{"kind":"income","heading":"Umsatz","amount":100}]}`

// In March, hq buys de and sells a part of uk.
pub fn with_quarter(scene: fn()) {
  with_first_month(() => {
    set("/companies/de", `{"name":"Acme GmbH","currency":"EUR"}`)
    map("de", `{"Umsatz":"sales"}`)
    set("/rates/2027-02/GBP/EUR", `{"rate":1.20}`)
    set("/rates/2027-03/GBP/EUR", `{"rate":1.30}`)
    set_purchase("2027-02", "240")
    set_purchase("2027-03", "260")
    for month in first_quarter {
      set("/companies/uk/submissions/{month}", uk_figures)
      set("/companies/de/submissions/{month}", de_figures)
    }

    set_owner("uk", "2027-03", "hq", 60)
    set_owner("de", "2027-03", "hq", 100)
    scene()
  })
}

pub fn book_purchases_late() {
  set_purchase("2027-01", "0")
  set_purchase("2027-02", "490")
  set_purchase("2027-03", "250")
}

// ## A group with a subgroup

// hq owns 80% of uk, which owns 75% of shop. uk sells to both, and to an outsider.
pub fn with_group(scene: fn()) {
  with_server(() => {
    add_headings()
    for (code, currency) in [("hq", "EUR"), ("uk", "GBP"), ("shop", "GBP"), ("other", "USD")] {
      add_company(code, currency)
      map(code, `{"Sold":"sales","Bought":"costs"}`)
    }

    set_owner("uk", "2026-01", "hq", 80)
    set_owner("shop", "2027-01", "uk", 75)
    set("/rates/2027-01/GBP/EUR", `{"rate":1.25}`)
    expect submit("hq", "EUR", ["Sold 1000", "Bought 250 uk"]).status() == 204
    expect submit("uk", "GBP", ["Sold 200 hq", "Sold 40 shop", "Sold 8 other", "Bought 120"])
        .status()
      == 204
    expect submit("shop", "GBP", ["Sold 100", "Bought 40 uk"]).status() == 204
    scene()
  })
}
