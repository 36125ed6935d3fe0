import keys
import server/scenarios { Reply, anonymous }
import ./scenes {
  add_accountant, admin, hq_figures, map, set, set_owner, test_keys, uk_figures, with_first_month,
}

with scenarios, Keys, keys.KeyChecks = test_keys()

const quarter: Str = "/groups/hq/periods/2027-01/2027-03"
const first_quarter: List<Text> = ["2027-01", "2027-02", "2027-03"]

const de_figures: Str =
  `{"currency":"EUR","lines":[{"kind":"income","heading":"Umsatz","amount":100}]}`

fn set_purchase(month: Str, amount: Str) {
  set("/companies/hq/submissions/{month}", hq_figures.replace("250", amount))
}

// In March, hq buys de and sells a part of uk.
fn with_quarter(scene: fn()) {
  with_first_month(() => {
    set("/companies/de", `{"name":"Acme GmbH","currency":"EUR"}`)
    map("de", `{"Umsatz":"sales"}`)
    set("/rates/2027-02/GBP/EUR", `{"rate":1.20}`)
    set("/rates/2027-03/GBP/EUR", `{"rate":1.30}`)
    set_purchase("2027-02", "240")
    set_purchase("2027-03", "260")
    for month in first_quarter {
      set("/companies/uk/submissions/{month}", uk_figures)
      set("/companies/de/submissions/{month}", de_figures)
    }

    set_owner("uk", "2027-03", "hq", 60)
    set_owner("de", "2027-03", "hq", 100)
    scene()
  })
}

fn get_period(first: Str, last: Str) -> Reply { admin().get("/groups/hq/periods/{first}/{last}") }

fn finalize(month: Str, head: Str = "hq") {
  expect admin().post("/groups/{head}/statements/{month}/finalize", "").status() == 201
}

fn delete(path: Str) { expect admin().delete(path).status() == 204 }

// Returns one field of each item in a list.
fn listed(reply: Reply, list: Str, field: Str) -> List<Text> {
  List.filled_by(reply.int_at("{list}.size"), at => reply.text_at("{list}.{at}.{field}"))
}

// ## Months

test "a period is incomplete if any month is, and says what each one lacks" {
  with_quarter(() => {
    delete("/companies/uk/submissions/2027-02")
    delete("/rates/2027-03/GBP/EUR")
    expect admin().get(quarter).status() == 200
    expect admin().get(quarter).body
      == `{"status":"incomplete","months":[{"month":"2027-01","status":"draft"},`
        + `{"month":"2027-02","status":"incomplete","missing":{"submissions":["uk"],"rates":[],"mappings":[]}},`
        + `{"month":"2027-03","status":"incomplete","missing":{"submissions":[],"rates":["GBP"],"mappings":[]}}]}`
  })
}

test "a period is final once its own head has finalized every month" {
  with_quarter(() => {
    for month in first_quarter { finalize(month, "uk") }
    expect listed(admin().get(quarter), "months", "status") == ["draft", "draft", "draft"]
    for month in first_quarter {
      expect admin().get(quarter).text_at("status") == "draft"
      finalize(month)
    }

    expect admin().get(quarter).text_at("status") == "final"
  })
}

test "a period has 1 to 12 months, and may cross a year's end" {
  with_quarter(() => {
    for (first, last) in [
      ("2027-03", "2027-01"),
      ("2027-02", "2027-01"),
      ("2026-03", "2027-03"),
      ("0000-01", "9999-12"),
    ] {
      refusal = get_period(first, last)
      expect refusal.status() == 400 and refusal.text_at("code") == "bad_period"
    }

    year = get_period("2026-04", "2027-03")
    expect year.status() == 200 and year.text_at("status") == "incomplete"
    expect listed(year, "months", "month")[8..] == ["2026-12", "2027-01", "2027-02", "2027-03"]
    for at in 0..9 {
      expect year.json_at("months.{at}.missing")
        == `{"submissions":["hq"],"rates":[],"mappings":[]}`
    }

    for month in ["0000-01", "9999-12"] {
      expect listed(get_period(month, month), "months", "month") == [month]
    }
  })
}

test "only a controller sees a period, and its head and months have to exist" {
  with_quarter(() => {
    expect add_accountant("ann", ["hq"]).get(quarter).status() == 403
    expect anonymous().get(quarter).status() == 401
    expect get_period("2027-01", "2027-13").status() == 404
    expect admin().get("/groups/nobody/periods/2027-01/2027-03").status() == 404
  })
}

test "a month that's too large refuses the period, even between incomplete ones" {
  with_quarter(() => {
    for month in ["2027-01", "2027-03"] { delete("/companies/hq/submissions/{month}") }
    set("/rates/2027-02/GBP/EUR", `{"rate":100000000}`)
    set("/companies/uk/submissions/2027-02", uk_figures.replace("120", "999999999"))
    refusal = admin().get(quarter)
    expect refusal.status() == 422 and refusal.text_at("code") == "too_large"
  })
}
