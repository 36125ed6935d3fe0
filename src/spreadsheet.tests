import json
import keys
import time { YearMonth }
import server/scenarios
import ./consolidation { Statement }
import ./samples { books_of, consolidated, line, member, sale }
import ./scenes {
  add_accountant, admin, book_purchases_late, delete, february_report, fill_month, fingerprint_at,
  first_quarter, hq_figures, january_report, map, one_month, post_finalize, quarter, report_for,
  set, set_owner, set_purchase, submit, test_keys, two_months, uk_figures, with_first_month,
  with_group, with_quarter,
}
import ./terms { Line }
import ./totals

with scenarios, Keys, keys.KeyChecks = test_keys()

// Downloads a report's CSV, and returns each row's cells with commas between them. A cell that has
// a comma of its own is in brackets.
fn csv_rows(report: Str, query: Str = "") -> List<Text> {
  reply = admin().get("{report}/csv{query}")
  expect reply.status() == 200
  csv.rows(reply.body, ',')
    .map(row => row.map(cell => if cell.has(',') { "[{cell}]" } else { cell }).join(","))
}

// ## A month

test "with no unmatched trade, the CSV is just the table" {
  with_first_month(() => {
    lines: List<Text> = [
      ` for 2027-01 in EUR,Acme SA,Acme Ltd,Removals,Total`,
      `Sales,1000.00,250.00,"-250.00","1000.00"`,
      `Total income,1000.00,250.00,"-250.00","1000.00"`,
      `Costs,"-250.00","-150.00","250.00","-150.00"`,
      `Total expenses,"-250.00","-150.00","250.00","-150.00"`,
      `Profit,750.00,100.00,0.00,850.00`,
      `Less minority owners,0.00,"-20.00","0.00","-20.00"`,
      `Profit for the group's owners,750.00,80.00,0.00,830.00`,
    ]
    rest = lines.join("\r\n")
    expect admin().get("{january_report}/csv").body == "\u{feff}Draft{rest}\r\n"
    expect post_finalize(january_report).status() == 201
    expect admin().get("{january_report}/csv").body == "\u{feff}Final{rest}\r\n"
  })
}

test "the table can be downloaded as CSV, in which no name is a formula" {
  with_group(() => {
    set("/headings/costs", `{"name":"=1+1","kind":"expense"}`)
    expect csv_rows(january_report) == [
      "Draft for 2027-01 in EUR,hq,shop,uk,Removals,Total",
      "Sales,1000.00,125.00,310.00,-300.00,1135.00",
      "Total income,1000.00,125.00,310.00,-300.00,1135.00",
      "'=1+1,-250.00,-50.00,-150.00,300.00,-150.00",
      "Total expenses,-250.00,-50.00,-150.00,300.00,-150.00",
      "Profit,750.00,75.00,160.00,0.00,985.00",
      "Less minority owners,0.00,-30.00,-32.00,0.00,-62.00",
      "Profit for the group's owners,750.00,45.00,128.00,0.00,923.00",
    ]
    expect post_finalize(january_report).status() == 201
    expect csv_rows(january_report)[0] == "Final for 2027-01 in EUR,hq,shop,uk,Removals,Total"
    expect admin().get("/groups/hq/statements/2027-02/csv").status() == 409
  })
}

test "the CSV lists unmatched trade, and a final one keeps its own entries and names" {
  with_first_month(() => {
    set_purchase("2027-01", "240")
    expect admin().get(january_report).json_at("statement.unmatched_trade")
      == `[{"seller":"uk","buyer":"hq","sold":250.00,"bought":240.00}]`
    ending: List<Text> = [
      "Profit for the group's owners,760.00,80.00,-8.00,832.00",
      ",,,,",
      "Unmatched trade: seller,Buyer,Sold,Bought,Difference",
      "Acme Ltd,Acme SA,250.00,240.00,10.00",
    ]
    expect csv_rows(january_report)[7..] == ending

    expect post_finalize(january_report, fingerprint_at(january_report)).status() == 201
    set("/companies/uk", `{"name":"Acme UK","currency":"GBP"}`)
    set("/rates/2027-01/GBP/EUR", `{"rate":1.2}`)  // The two would agree at this rate.
    expect csv_rows(january_report)[7..] == ending
  })
}

test "the CSV's unmatched trade is in the JSON's order, and as wide as the table" {
  with_first_month(() => {
    set("/companies/de", `{"name":"Acme GmbH","currency":"EUR"}`)
    set_owner("de", "2027-01", "hq", 100)
    map("de", `{"Bought":"costs"}`)
    expect submit("de", "EUR", ["Bought 30 hq"]).status() == 204
    set_purchase("2027-01", "240")

    rows = csv_rows(january_report)
    expect rows.all(row => row.split(',').count() == 6)
    expect rows[8..] == [
      ",,,,,",
      "Unmatched trade: seller,Buyer,Sold,Bought,Difference,",
      "Acme SA,Acme GmbH,0.00,30.00,-30.00,",
      "Acme Ltd,Acme SA,250.00,240.00,10.00,",
    ]
  })
}

test "no seller's or buyer's name is a formula in the CSV" {
  with_first_month(() => {
    set("/companies/uk", `{"name":"=1+1","currency":"GBP"}`)
    set("/companies/hq", `{"name":"@Acme, \"SA\"","currency":"EUR"}`)
    set_purchase("2027-01", "240")

    rows = csv_rows(january_report)
    expect rows[0] == `Draft for 2027-01 in EUR,['@Acme, "SA"],'=1+1,Removals,Total`
    expect rows[10] == `'=1+1,['@Acme, "SA"],250.00,240.00,10.00`
  })
}

test "a name that a spreadsheet would convert is only marked in the first column" {
  with_first_month(() => {
    set_purchase("2027-01", "240")
    (company, titles, parties) =
      each(("uk", "Acme SA,007", "'007,Acme SA"), ("hq", "007,Acme Ltd", "Acme Ltd,007"))
    rename(company, "007")
    rows = csv_rows(january_report)
    expect rows[0] == "Draft for 2027-01 in EUR,{titles},Removals,Total"
    expect rows[10] == "{parties},250.00,240.00,10.00"
  })
}

test "a company that's held at 50% has no column, and trade with it isn't removed" {
  with_first_month(() => {
    set_owner("uk", "2027-01", "hq", 50)
    rows = csv_rows(january_report)
    expect rows[0] == "Draft for 2027-01 in EUR,Acme SA,Removals,Total"
    expect rows.has("Costs,-250.00,0.00,-250.00") and rows.has("Profit,750.00,0.00,750.00")
  })
}

// ## A period

test "a period's CSV is laid out as a month's is" {
  with_quarter(() => {
    expect csv_rows(quarter) == [
      "Draft for 2027-01 to 2027-03 in EUR,Acme SA,Acme GmbH,Acme Ltd,Removals,Total",
      "Sales,3000.00,100.00,750.00,-750.00,3100.00",
      "Total income,3000.00,100.00,750.00,-750.00,3100.00",
      "Costs,-750.00,0.00,-450.00,750.00,-450.00",
      "Total expenses,-750.00,0.00,-450.00,750.00,-450.00",
      "Profit,2250.00,100.00,300.00,0.00,2650.00",
      "Less minority owners,0.00,0.00,-80.80,0.00,-80.80",
      "Profit for the group's owners,2250.00,100.00,219.20,0.00,2569.20",
    ]
    expect admin()
      .get("{quarter}/csv")
      .header("content-disposition")
      .contains(`"hq-2027-01-to-2027-03.csv"`)

    for month in first_quarter { expect post_finalize(report_for(month)).status() == 201 }
    expect csv_rows(quarter)[0].starts_with("Final for 2027-01 to 2027-03 in EUR,")
  })
}

test "a period's CSV lists its unmatched trade, and no name in it is a formula" {
  with_quarter(() => {
    book_purchases_late()
    expect csv_rows(quarter)[8..] == [
      ",,,,,",
      "Unmatched trade: seller,Buyer,Sold in months that differ,Bought in months that differ,Difference,",
      "Acme Ltd,Acme SA,750.00,740.00,10.00,",
    ]

    set("/companies/uk", `{"name":"=1+1","currency":"GBP"}`)
    set("/companies/hq", `{"name":"@Acme","currency":"EUR"}`)
    set("/headings/sales", `{"name":"+A1","kind":"income"}`)
    rows = csv_rows(quarter)
    expect rows[0].ends_with(" in EUR,'@Acme,Acme GmbH,'=1+1,Removals,Total")
    expect rows[1].starts_with("'+A1,") and rows[10].starts_with("'=1+1,'@Acme,")
  })
}

test "a period's CSV says that Sold and Bought leave out the months that agree" {
  with_quarter(() => {
    set("/rates/2027-02/GBP/EUR", `{"rate":1.25}`)
    if each(false, true) {
      expect post_finalize(report_for("2027-01")).status() == 201
      expect post_finalize(february_report, fingerprint_at(february_report)).status() == 201
    }

    trade: Text = "Acme Ltd,Acme SA,250.00,240.00,10.00"
    expect csv_rows(two_months)[9..] == [
      "Unmatched trade: seller,Buyer,Sold in months that differ,Bought in months that differ,Difference",
      trade,
    ]
    expect csv_rows(february_report)[9..]
      == ["Unmatched trade: seller,Buyer,Sold,Bought,Difference", trade]
  })
}

test "a reused heading code has its latest name in a period, and its own in a final month" {
  with_first_month(() => {
    fill_month("2027-02")
    expect post_finalize(january_report).status() == 201
    set("/headings/other", `{"name":"Other","kind":"expense"}`)
    map("hq", `{"Achats":"other"}`)
    map("uk", `{"Wages":"other"}`)
    delete("/headings/costs")
    set("/headings/costs", `{"name":"Legal costs","kind":"expense"}`)

    expect csv_rows(two_months)[3..5]
      == ["Legal costs,-250.00,-150.00,250.00,-150.00", "Other,-250.00,-150.00,250.00,-150.00"]
    for report in [january_report, one_month] { expect csv_rows(report)[1..] == first_month_rows }
  })
}

test "there's no CSV of an incomplete period or a reversed one" {
  with_quarter(() => {
    delete("/companies/uk/submissions/2027-02")
    delete("/rates/2027-03/GBP/EUR")
    refusal = admin().get("{quarter}/csv")
    expect refusal.status() == 409 and refusal.body == admin().get(quarter).body
    expect admin().get("/groups/hq/periods/2027-03/2027-01/csv").text_at("code") == "bad_period"
  })
}

// ## Leaving out zero rows

const hide_zeros: Str = "?zeros=hide"

const first_month_rows: List<Text> = [
  "Sales,1000.00,250.00,-250.00,1000.00",
  "Total income,1000.00,250.00,-250.00,1000.00",
  "Costs,-250.00,-150.00,250.00,-150.00",
  "Total expenses,-250.00,-150.00,250.00,-150.00",
  "Profit,750.00,100.00,0.00,850.00",
  "Less minority owners,0.00,-20.00,0.00,-20.00",
  "Profit for the group's owners,750.00,80.00,0.00,830.00",
]

fn with_spare_headings(scene: fn()) {
  with_first_month(() => {
    set("/headings/grants", `{"name":"Grants","kind":"income"}`)
    set("/headings/legal", `{"name":"Legal","kind":"expense"}`)
    map("hq", `{"Aides":"grants","Avocats":"legal","Reprise":"legal"}`)
    scene()
  })
}

// Submits a company's figures from the first month, with more lines.
fn add_lines(company: Str, month: Str, lines: [Line]) {
  figures = if company == "hq" { hq_figures() } else { uk_figures }
  set(
    "/companies/{company}/submissions/{month}",
    figures.trim_suffix("]}") + "," + lines.map(added => json.encode(added)).join(",") + "]}",
  )
}

fn has_row(rows: [Text], label: Str) -> Bool { rows.any(row => row.starts_with("{label},")) }

test "zeros=hide leaves out the unused headings, and nothing else in the query does" {
  with_spare_headings(() => {
    titles: List<Text> = ["Draft for 2027-01 in EUR,Acme SA,Acme Ltd,Removals,Total"]
    expect csv_rows(january_report, hide_zeros) == titles + first_month_rows
    expect admin()
      .get("{january_report}/csv{hide_zeros}")
      .header("content-disposition")
      .contains(`"hq-2027-01.csv"`)

    var full = titles + first_month_rows
    full.insert(1, "Grants,0.00,0.00,0.00,0.00")
    full.insert(5, "Legal,0.00,0.00,0.00,0.00")
    expect csv_rows(january_report) == full
    expect csv_rows(one_month)[1..] == full[1..]
    for query in [
      "zeros=show", "other=1", "Zeros=hide", "other=1&other=2", "other=%ff", "%zz", "&",
    ] {
      for report in [january_report, one_month] {
        expect admin().get("{report}/csv?{query}").body == admin().get("{report}/csv").body
      }
    }

    expect admin().get(january_report).int_at("statement.rows.size") == 4
    expect admin().get("{january_report}?zeros=hide").body == admin().get(january_report).body
  })
}

test "a heading whose lines cancel is left out, but not one that's a cent from zero" {
  with_spare_headings(() => {
    lines = [line(:income, "Aides", 0.01), line(:expense, "Avocats", 40)]
    add_lines("hq", "2027-01", lines + [line(:income, "Reprise", 40)])
    var rows = csv_rows(january_report, hide_zeros)
    expect rows.has("Grants,0.01,0.00,0.00,0.01") and not has_row(rows, "Legal")
    expect rows.has("Profit,750.01,100.00,0.00,850.01")

    add_lines("hq", "2027-01", lines + [line(:income, "Reprise", 39.99)])
    rows = csv_rows(january_report, hide_zeros)
    expect rows.has("Grants,0.01,0.00,0.00,0.01") and rows.has("Legal,-0.01,0.00,0.00,-0.01")
    expect rows.has("Profit,750.00,100.00,0.00,850.00")
  })
}

test "the subtotals, the profit and the owners' rows stay when they're zero" {
  with_spare_headings(() => {
    expect submit("hq", "EUR", []).status() == 204 and submit("uk", "GBP", []).status() == 204
    expect csv_rows(january_report, hide_zeros) == [
      "Draft for 2027-01 in EUR,Acme SA,Acme Ltd,Removals,Total",
      "Total income,0.00,0.00,0.00,0.00",
      "Total expenses,0.00,0.00,0.00,0.00",
      "Profit,0.00,0.00,0.00,0.00",
      "Less minority owners,0.00,0.00,0.00,0.00",
      "Profit for the group's owners,0.00,0.00,0.00,0.00",
    ]
  })
}

test "the short CSV ends with the same unmatched trade" {
  with_spare_headings(() => {
    set_purchase("2027-01", "240")
    rows = csv_rows(january_report, hide_zeros)
    expect not has_row(rows, "Grants") and not has_row(rows, "Legal")
    expect rows.has("Costs,-240.00,-150.00,240.00,-150.00")
    expect rows[8..] == [
      ",,,,",
      "Unmatched trade: seller,Buyer,Sold,Bought,Difference",
      "Acme Ltd,Acme SA,250.00,240.00,10.00",
    ]
    expect rows[8..] == csv_rows(january_report)[10..]
  })
}

test "a final statement's short CSV goes by the figures that were saved" {
  with_spare_headings(() => {
    expect post_finalize(january_report).status() == 201
    map("hq", `{"Achats":"legal"}`)
    rows = csv_rows(january_report, hide_zeros)
    expect rows[0] == "Final for 2027-01 in EUR,Acme SA,Acme Ltd,Removals,Total"
    expect rows[1..] == first_month_rows
    expect csv_rows(january_report).size == 10
    expect csv_rows(one_month, hide_zeros)[1..] == first_month_rows
  })
}

test "a period's short CSV goes by its own figures, whatever its months show" {
  with_spare_headings(() => {
    fill_month("2027-02")
    add_lines("hq", "2027-01", [line(:expense, "Avocats", 40)])
    add_lines("hq", "2027-02", [line(:expense, "Avocats", -40)])
    expect csv_rows(january_report, hide_zeros).has("Legal,-40.00,0.00,0.00,-40.00")
    expect csv_rows(february_report, hide_zeros).has("Legal,40.00,0.00,0.00,40.00")

    rows = csv_rows(two_months, hide_zeros)
    expect not has_row(rows, "Grants") and not has_row(rows, "Legal")
    expect rows.has("Sales,2000.00,500.00,-500.00,2000.00")
    expect rows.has("Profit for the group's owners,1500.00,160.00,0.00,1660.00")
    expect admin()
      .get("{two_months}/csv{hide_zeros}")
      .header("content-disposition")
      .contains(`"hq-2027-01-to-2027-02.csv"`)

    add_lines("hq", "2027-02", [line(:expense, "Avocats", -39.99)])
    expect csv_rows(two_months, hide_zeros).has("Legal,-0.01,0.00,0.00,-0.01")
  })
}

// hq charges uk for advice. Both book it under Legal at first, and then hq books it under Grants.
test "a short CSV keeps a recharge though its total is zero, so that its columns add down" {
  with_spare_headings(() => {
    report = each(january_report, one_month)
    map("uk", `{"Advice":"legal"}`)
    add_lines("hq", "2027-01", [line(:income, "Reprise", 100, "uk")])
    add_lines("uk", "2027-01", [line(:expense, "Advice", 80, "hq")])
    expect csv_rows(report).has("Legal,100.00,-100.00,0.00,0.00")
    expect csv_rows(report, hide_zeros)[1..7] == [
      "Sales,1000.00,250.00,-250.00,1000.00",
      "Total income,1000.00,250.00,-250.00,1000.00",
      "Costs,-250.00,-150.00,250.00,-150.00",
      "Legal,100.00,-100.00,0.00,0.00",
      "Total expenses,-150.00,-250.00,250.00,-150.00",
      "Profit,850.00,0.00,0.00,850.00",
    ]

    map("hq", `{"Reprise":"grants"}`)
    rows = csv_rows(report, hide_zeros)
    expect rows.has("Grants,100.00,0.00,-100.00,0.00")
      and rows.has("Legal,0.00,-100.00,100.00,0.00")
  })
}

test "a short CSV keeps a fee between members, in a draft and once it's final" {
  with_spare_headings(() => {
    set("/headings/fees", `{"name":"Fees earned","kind":"income"}`)
    set("/headings/fees_paid", `{"name":"Fees paid","kind":"expense"}`)
    map("hq", `{"Honoraires":"fees"}`)
    map("uk", `{"Fees":"fees_paid"}`)
    add_lines("hq", "2027-01", [line(:income, "Honoraires", 100, "uk")])
    add_lines("uk", "2027-01", [line(:expense, "Fees", 80, "hq")])
    if each(false, true) { expect post_finalize(january_report).status() == 201 }

    rows = csv_rows(january_report, hide_zeros)
    expect rows[1..7] == [
      "Fees earned,100.00,0.00,-100.00,0.00",
      "Sales,1000.00,250.00,-250.00,1000.00",
      "Total income,1100.00,250.00,-350.00,1000.00",
      "Costs,-250.00,-150.00,250.00,-150.00",
      "Fees paid,0.00,-100.00,100.00,0.00",
      "Total expenses,-250.00,-250.00,350.00,-150.00",
    ]
    expect rows[1..] == csv_rows(one_month, hide_zeros)[1..]
  })
}

test "a heading stays if two companies' figures cancel, and goes if one company's lines do" {
  with_spare_headings(() => {
    map("uk", `{"Grants":"grants"}`)
    add_lines("hq", "2027-01", [line(:income, "Aides", 50)])
    add_lines("uk", "2027-01", [line(:income, "Grants", -40)])
    expect csv_rows(january_report, hide_zeros).has("Grants,50.00,-50.00,0.00,0.00")

    set("/companies/uk/submissions/2027-01", uk_figures)
    add_lines("hq", "2027-01", [line(:income, "Aides", 50), line(:expense, "Aides", 50)])
    expect not has_row(csv_rows(january_report, hide_zeros), "Grants")
  })
}

test "zeros can't be given twice, even with one value" {
  with_first_month(() => {
    fill_month("2027-02")
    for report in [january_report, two_months] {
      refusal = admin().get("{report}/csv?zeros=hide&zeros=hide")
      expect refusal.status() == 400 and refusal.text_at("field") == "zeros"
    }
  })
}

test "a short CSV is refused for a bad value, an accountant or a missing submission" {
  with_spare_headings(() => {
    ann = add_accountant("ann", ["hq"])
    for report in [january_report, one_month] {
      for query in [
        "zeros=yes", "zeros=HIDE", "zeros=", "zeros", "zeros=hide&zeros=yes", "zeros=%ff",
      ] {
        refusal = admin().get("{report}/csv?{query}")
        expect refusal.status() == 400 and refusal.text_at("field") == "zeros"
        expect admin().get("{report}?{query}").status() == 200
      }

      expect admin().get("{report.replace("hq", "nobody")}/csv?zeros=yes").status() == 400
      expect ann.get("{report}/csv?zeros=hide").status() == 403
    }

    expect admin().delete("/companies/uk/submissions/2027-01").status() == 204
    for report in [january_report, one_month] {
      refusal = admin().get("{report}/csv?zeros=hide")
      expect refusal.status() == 409 and refusal.body == admin().get(report).body
      expect refusal.contains(`"submissions":["uk"]`)
      expect admin().get("{report}/csv?zeros=yes").status() == 400
    }
  })
}

// ## Companies with one name

fn rename(company: Str, name: Str) {
  currency = if company == "uk" { "GBP" } else { "EUR" }
  set("/companies/{company}", json.object().put("name", name).put("currency", currency).finish())
}

test "if two companies have one name, every company in the CSV has its code" {
  with_first_month(() => {
    for company in ["hq", "uk"] { rename(company, "Acme") }
    set_purchase("2027-01", "240")
    for report in [january_report, one_month] {
      expect csv_rows(report)[0].ends_with(" in EUR,Acme (hq),Acme (uk),Removals,Total")
      expect csv_rows(report)[10..] == ["Acme (uk),Acme (hq),250.00,240.00,10.00"]
    }

    rename("de", "Acme GmbH")
    set_owner("de", "2027-01", "hq", 100)
    expect submit("de", "EUR", []).status() == 204
    for report in [january_report, one_month] {
      expect csv_rows(report)[0].contains(" in EUR,Acme (hq),Acme GmbH (de),Acme (uk),")
      expect admin().get(report).text_at("statement.columns.0.name") == "Acme"
    }

    expect csv_rows(report_for("2027-01", "uk"))[0].ends_with(" in GBP,Acme,Removals,Total")
  })
}

test "codes go by the names in that CSV, which a final month keeps and a period takes from its last" {
  with_first_month(() => {
    rename("uk", "Acme SA")
    expect post_finalize(january_report).status() == 201
    rename("uk", "Acme Ltd")
    fill_month("2027-02")
    for report in [january_report, one_month] {
      expect csv_rows(report)[0].contains(" in EUR,Acme SA (hq),Acme SA (uk),")
    }

    expect csv_rows(two_months)[0].contains(" in EUR,Acme SA,Acme Ltd,")
  })
}

test "a period shows codes for two companies with one name that were never members together" {
  with_first_month(() => {
    rename("de", "Acme Ltd")
    set_owner("de", "2027-02", "hq", 100)
    set_owner("uk", "2027-02", "hq", 10)
    for company in ["hq", "de"] {
      set("/companies/{company}/submissions/2027-02", `{"currency":"EUR","lines":[]}`)
    }

    expect csv_rows(january_report)[0].contains(" in EUR,Acme SA,Acme Ltd,")
    expect csv_rows(two_months)[0].contains(" in EUR,Acme SA (hq),Acme Ltd (de),Acme Ltd (uk),")
  })
}

// These repeat, or look like each other with a code, with the CSV's ' or in another case.
const awkward_names: List<Name> = [
  "Acme",
  "acme",
  "Acme (c0)",
  "Acme (c1)",
  "=1",
  "'=1",
  "007",
  "'007",
  "é".repeat(100),
]

// Each company sells to the one before it, who reports nothing. The first sells to the last.
fn statement_for(names: [Name]) -> Statement {
  members = List.filled_by(names.size, at => {
    var seller = member("c{at}", [sale(1, "c{(at - 1).floor_mod(names.size)}")])
    seller.company.name = names[at]
    seller
  })

  consolidated(books_of(members))
}

type Picks = List<u8> where 2 <= it.size <= 6

test "every company has its own label in a CSV, and keeps its plain name if they all can" (
  picks: Picks,
  is_period: Bool,
) {
  names = picks.map(pick => awkward_names[Int(pick) % awkward_names.size])
  statement = statement_for(names)
  month = YearMonth { year: 2027, month: 1 }
  var sheet = if is_period {
    sheet_of(
      totals.add_up([totals.MonthlyStatement { month, statement }], "c0"),
      :period(month, month),
      "Draft",
      :show,
    )
  } else {
    sheet_of(statement, :month(month), "Draft", :show)
  }

  rows = csv.rows(sheet.take_text(), ',')
  titles = rows[0][1..1 + names.size]
  expect Set.of(titles).size == names.size

  labels = titles.map(title => csv.unescape_formula(title))
  if Set.of(names).size == names.size { expect labels == names }
  for at, trade in rows.last_items(names.size) {
    expect csv.unescape_formula(trade[0]) == labels[at]
    expect csv.unescape_formula(trade[1]) == labels[(at - 1).floor_mod(names.size)]
  }
}
