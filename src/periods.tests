import keys
import tasks
import server/scenarios { Reply, anonymous, kill, set_peer, start, wait }
import ./scenes {
  add_accountant, admin, book_purchases_late, de_figures, delete, february_report, fill_month,
  first_quarter, hq_figures, january_report, map, post_finalize, quarter, report_for, set,
  set_owner, set_purchase, test_keys, two_months, uk_figures, with_first_month, with_quarter,
}

with scenarios, Keys, keys.KeyChecks = test_keys()

fn get_period(first: Str, last: Str) -> Reply { admin().get("/groups/hq/periods/{first}/{last}") }

// Returns one field of each item in a list.
fn listed(reply: Reply, list: Str, field: Str) -> List<Text> {
  List.filled_by(reply.int_at("{list}.size"), at => reply.text_at("{list}.{at}.{field}"))
}

// ## Months

test "a period is incomplete if any month is, and says what each one lacks" {
  with_quarter(() => {
    delete("/companies/uk/submissions/2027-02")
    delete("/rates/2027-03/GBP/EUR")
    expect admin().get(quarter).status() == 200
    expect admin().get(quarter).body
      == `{"status":"incomplete","months":[{"month":"2027-01","status":"draft"},`
        + `{"month":"2027-02","status":"incomplete","missing":{"submissions":["uk"],"rates":[],"mappings":[]}},`
        + `{"month":"2027-03","status":"incomplete","missing":{"submissions":[],"rates":["GBP"],"mappings":[]}}]}`
  })
}

test "a period is final once its own head has finalized every month" {
  with_quarter(() => {
    for month in first_quarter {
      expect post_finalize(report_for(month, "uk")).status() == 201
    }

    expect listed(admin().get(quarter), "months", "status") == ["draft", "draft", "draft"]
    for month in first_quarter {
      expect admin().get(quarter).text_at("status") == "draft"
      expect post_finalize(report_for(month)).status() == 201
    }

    expect admin().get(quarter).text_at("status") == "final"
  })
}

test "a period has 1 to 12 months, and may cross a year's end" {
  with_quarter(() => {
    for (first, last) in [
      ("2027-03", "2027-01"),
      ("2027-02", "2027-01"),
      ("2026-03", "2027-03"),
      ("0000-01", "9999-12"),
    ] {
      refusal = get_period(first, last)
      expect refusal.status() == 400 and refusal.text_at("code") == "bad_period"
    }

    year = get_period("2026-04", "2027-03")
    expect year.status() == 200 and year.text_at("status") == "incomplete"
    expect listed(year, "months", "month")[8..] == ["2026-12", "2027-01", "2027-02", "2027-03"]
    for at in 0..9 {
      expect year.json_at("months.{at}.missing")
        == `{"submissions":["hq"],"rates":[],"mappings":[]}`
    }

    for month in ["0000-01", "9999-12"] {
      expect listed(get_period(month, month), "months", "month") == [month]
    }
  })
}

test "only a controller sees a period, and its head and months have to exist" {
  with_quarter(() => {
    ann = add_accountant("ann", ["hq"])
    for format in ["", "/csv"] {
      expect ann.get(quarter + format).status() == 403
      expect anonymous().get(quarter + format).status() == 401
      expect admin().get("/groups/hq/periods/2027-01/2027-13{format}").status() == 404
      expect admin().get("/groups/nobody/periods/2027-01/2027-03{format}").status() == 404
    }
  })
}

test "a reversed period is refused before an unknown head is, but after a bad zeros" {
  with_first_month(() => {
    reversed = "/groups/nobody/periods/2027-03/2027-01"
    for format in ["", "/csv"] {
      refusal = admin().get(reversed + format)
      expect refusal.status() == 400 and refusal.text_at("code") == "bad_period"
    }

    bad_zeros = admin().get("{reversed}/csv?zeros=yes")
    expect bad_zeros.status() == 400 and bad_zeros.text_at("field") == "zeros"
  })
}

test "a month that's too large refuses the period, even between incomplete ones" {
  with_quarter(() => {
    for month in ["2027-01", "2027-03"] { delete("/companies/hq/submissions/{month}") }
    set("/rates/2027-02/GBP/EUR", `{"rate":100000000}`)
    set("/companies/uk/submissions/2027-02", uk_figures.replace("120", "999999999"))
    refusal = admin().get(quarter)
    expect refusal.status() == 422 and refusal.text_at("code") == "too_large"
  })
}

// ## The table

// Returns a row's companies, its removals and its total.
fn figures(reply: Reply, row: Str) -> Text {
  cells = ["companies", "removals", "total"].map(part => reply.json_at("statement.{row}.{part}"))
  cells.join(" ").replace("[", "").replace("]", "").replace(",", " ")
}

fn expect_quarter_figures(reply: Reply) {
  expect listed(reply, "statement.columns", "code") == ["hq", "de", "uk"]
  expect figures(reply, "rows.0.figures") == "3000.00 100.00 750.00 -750.00 3100.00"
  expect figures(reply, "profit") == "2250.00 100.00 300.00 0.00 2650.00"
  expect figures(reply, "minority") == "0.00 0.00 -80.80 0.00 -80.80"
  expect figures(reply, "owners") == "2250.00 100.00 219.20 0.00 2569.20"
}

test "a quarter adds up its months, each with its own members, rate and shares" {
  with_quarter(() => {
    reply = admin().get(quarter)
    expect reply.text_at("status") == "draft" and reply.text_at("statement.currency") == "EUR"
    expect listed(reply, "months", "status") == ["draft", "draft", "draft"]
    expect not reply.contains("fingerprint")
    expect reply.json_at("statement.unmatched_trade") == "[]"
    expect_quarter_figures(reply)
    expect reply.json_at("statement.columns.1")
      == `{"code":"de","name":"Acme GmbH","currency":"EUR","months":[{"month":"2027-03","rate":1.0000000000,"percent_owned":"100"}]}`
    expect reply.json_at("statement.columns.2.months")
      == `[{"month":"2027-01","rate":1.2500000000,"percent_owned":"80"},`
        + `{"month":"2027-02","rate":1.2000000000,"percent_owned":"80"},`
        + `{"month":"2027-03","rate":1.3000000000,"percent_owned":"60"}]`

    delete("/companies/de/submissions/2027-01")
    expect admin().get(quarter).body == reply.body

    // Reading the period has locked nothing.
    delete("/companies/hq/submissions/2027-01")
  })
}

test "a sale is only removed in the months when both parties were members" {
  with_quarter(() => {
    sale = de_figures.replace("100", `100,"counterparty":"hq"`)
    purchase = `,{"kind":"expense","heading":"Achats","amount":100,"counterparty":"de"}]`
    for (month, from_uk) in [("2027-01", "250"), ("2027-02", "240"), ("2027-03", "260")] {
      set("/companies/de/submissions/{month}", sale)
      set("/companies/hq/submissions/{month}", hq_figures(from_uk).replace("]", purchase))
    }

    reply = admin().get(quarter)
    expect figures(reply, "rows.0.figures") == "3000.00 100.00 750.00 -850.00 3000.00"
    expect figures(reply, "rows.1.figures") == "-1050.00 0.00 -450.00 850.00 -650.00"
    expect reply.json_at("statement.owners.total") == "2269.20"
  })
}

test "a company that has left keeps its column, for the months before it left" {
  with_quarter(() => {
    set_owner("uk", "2027-03", "hq", 40)
    reply = admin().get(quarter)
    expect listed(reply, "statement.columns.2.months", "month") == ["2027-01", "2027-02"]
    expect figures(reply, "rows.1.figures") == "-750.00 0.00 -294.00 490.00 -554.00"
    expect figures(reply, "profit") == "2250.00 100.00 196.00 0.00 2546.00"
    expect reply.json_at("statement.owners.total") == "2506.80"
  })
}

test "a final month counts as it was saved, and a company has its name from its last month" {
  with_quarter(() => {
    expect post_finalize(report_for("2027-01")).status() == 201
    set("/rates/2027-01/GBP/EUR", `{"rate":2}`)
    set("/companies/uk", `{"name":"Acme UK","currency":"GBP"}`)
    reply = admin().get(quarter)
    expect reply.text_at("status") == "draft"
    expect listed(reply, "months", "status") == ["final", "draft", "draft"]
    expect_quarter_figures(reply)
    expect reply.text_at("statement.columns.2.name") == "Acme UK"

    to_january = get_period("2027-01", "2027-01")
    expect to_january.text_at("status") == "final"
    expect to_january.text_at("statement.columns.1.name") == "Acme Ltd"
    expect to_january.json_at("statement.owners.total") == "830.00"
  })
}

test "nothing that follows changes a final period" {
  with_quarter(() => {
    for month in first_quarter { expect post_finalize(report_for(month)).status() == 201 }
    saved = admin().get(quarter)
    expect_quarter_figures(saved)

    set("/rates/2027-03/GBP/EUR", `{"rate":2}`)
    set("/companies/uk", `{"name":"Acme UK","currency":"GBP"}`)
    set_owner("de", "2027-01", "hq", 70)
    set("/headings/sales", `{"name":"Turnover","kind":"expense"}`)
    set("/headings/fees", `{"name":"Fees","kind":"income"}`)
    map("hq", `{"Ventes":null}`)
    kill()
    start([])
    expect admin().get(quarter).body == saved.body
  })
}

test "a heading that has changed its kind has a row for each" {
  with_quarter(() => {
    expect post_finalize(report_for("2027-01")).status() == 201
    set("/headings/costs", `{"name":"Recharges","kind":"income"}`)
    reply = get_period("2027-01", "2027-02")
    expect listed(reply, "statement.columns", "code") == ["hq", "uk"]
    expect listed(reply, "statement.rows", "heading.name") == ["Recharges", "Sales", "Costs"]
    expect figures(reply, "rows.0.figures") == "-240.00 -144.00 240.00 -144.00"
    expect figures(reply, "rows.1.figures") == "2000.00 490.00 -490.00 2000.00"
    expect figures(reply, "rows.2.figures") == "-250.00 -150.00 250.00 -150.00"
    expect ["income", "expenses", "profit"].map(row => reply.json_at("statement.{row}.total"))
      == ["1856.00", "-150.00", "1706.00"]
  })
}

test "a deleted heading keeps its row, and names come from the last month even if they're older" {
  with_quarter(() => {
    expect post_finalize(report_for("2027-02")).status() == 201
    set("/headings/sales", `{"name":"Turnover","kind":"income"}`)
    set("/headings/bills", `{"name":"Bills","kind":"expense"}`)
    set("/companies/uk", `{"name":"Acme UK","currency":"GBP"}`)
    map("hq", `{"Achats":"bills"}`)
    map("uk", `{"Wages":"bills"}`)
    delete("/headings/costs")

    reply = admin().get(quarter)
    expect listed(reply, "statement.rows", "heading.name") == ["Turnover", "Bills", "Costs"]
    expect figures(reply, "rows.2.figures") == "-240.00 0.00 -144.00 240.00 -144.00"

    to_february = get_period("2027-01", "2027-02")
    expect listed(to_february, "statement.rows", "heading.name") == ["Sales", "Bills", "Costs"]
    expect listed(to_february, "statement.columns", "name") == ["Acme SA", "Acme Ltd"]
  })
}

// A mapping isn't dated, so a change of one has to reach all three months or none of them.
test "the months are read as of one moment, and a write meanwhile doesn't wait for them" {
  with_quarter(() => {
    set_peer("sql", :slow(200ms))
    delay = each(2s, 3s, 4s)
    finished = tasks.map_index(2, at => {
      if at == 0 {
        expect_quarter_figures(admin().get(quarter))
      } else {
        wait(delay)
        map("hq", `{"Ventes":"costs"}`)
      }

      Clock.monotonic()
    })

    expect finished[1] < finished[0]
    expect figures(admin().get(quarter), "rows.0.figures") == "0.00 100.00 750.00 -750.00 100.00"
  })
}

test "a period is refused if it would show a figure over 10^16, though no month does" {
  with_quarter(() => {
    for month in first_quarter {
      set("/rates/{month}/GBP/EUR", `{"rate":100000000}`)
      set("/companies/uk/submissions/{month}", uk_figures.replace("120", "50000000"))
    }

    expect get_period("2027-01", "2027-02").json_at("statement.expenses.total")
      == "-10000000000000000.00"
    refusal = admin().get(quarter)
    expect refusal.status() == 422 and refusal.text_at("code") == "too_large"

    // An incomplete period shows no figures.
    expect get_period("2027-01", "2027-04").text_at("status") == "incomplete"
  })
}

fn expect_too_large(replies: [Reply], message: Str) {
  for reply in replies {
    expect reply.status() == 422 and reply.text_at("code") == "too_large"
    expect reply.text_at("error") == message
  }
}

test "a refusal says whether it's a month or the months' sum that's too large" {
  with_first_month(() => {
    for month in ["2027-01", "2027-02"] {
      fill_month(month)
      set("/rates/{month}/GBP/EUR", `{"rate":100000000}`)
      set("/companies/uk/submissions/{month}", uk_figures.replace("120", "60000000"))
    }

    expect admin().get(january_report).text_at("status") == "draft"
    expect_too_large(
      [admin().get(two_months), admin().get("{two_months}/csv")],
      "The months add up to a figure that's too large for a statement. Ask for fewer months.",
    )

    set("/companies/uk/submissions/2027-02", uk_figures.replace("120", "100000000"))
    for report in [february_report, two_months] {
      expect_too_large(
        [admin().get(report), admin().get("{report}/csv"), post_finalize(february_report)],
        "The translated figures are too large for a statement. Check the rates and the amounts.",
      )
    }
  })
}

// ## Unmatched trade

test "unmatched trade adds up the months that list it, and goes if the sums agree" {
  with_quarter(() => {
    book_purchases_late()
    for month in first_quarter {
      expect admin().get("/groups/hq/statements/{month}").int_at("statement.unmatched_trade.size")
        == 1
    }

    to_february = get_period("2027-01", "2027-02")
    expect to_february.json_at("statement.unmatched_trade") == "[]"
    expect to_february.json_at("statement.owners.total") == "1666.80"
    expect admin().get(quarter).json_at("statement.unmatched_trade")
      == `[{"seller":"uk","buyer":"hq","sold":750.00,"bought":740.00}]`
    expect admin().get(quarter).json_at("statement.owners.total") == "2573.20"

    set_purchase("2027-01", "250")
    set_purchase("2027-02", "240")
    expect admin().get(quarter).json_at("statement.unmatched_trade")
      == `[{"seller":"uk","buyer":"hq","sold":260.00,"bought":250.00}]`
  })
}
