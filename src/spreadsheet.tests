import keys
import server/scenarios
import ./scenes { admin, hq_figures, map, set, set_owner, submit, test_keys, with_first_month }

with scenarios, Keys, keys.KeyChecks = test_keys()

const january: Str = "/groups/hq/statements/2027-01"

fn finalize() {
  expect admin().post("{january}/finalize", "").status() == 201
}

test "with no unmatched trade, the CSV is just the table" {
  with_first_month(() => {
    lines: List<Text> = [
      ` for 2027-01 in EUR,Acme SA,Acme Ltd,Removals,Total`,
      `Sales,1000.00,250.00,"-250.00","1000.00"`,
      `Total income,1000.00,250.00,"-250.00","1000.00"`,
      `Costs,"-250.00","-150.00","250.00","-150.00"`,
      `Total expenses,"-250.00","-150.00","250.00","-150.00"`,
      `Profit,750.00,100.00,0.00,850.00`,
      `Less minority owners,0.00,"-20.00","0.00","-20.00"`,
      `Profit for the group's owners,750.00,80.00,0.00,830.00`,
    ]
    rest = lines.join("\r\n")
    expect admin().get("{january}/csv").body == "\u{feff}Draft{rest}\r\n"
    finalize()
    expect admin().get("{january}/csv").body == "\u{feff}Final{rest}\r\n"
  })
}

fn downloaded() -> List<List<Text>> { csv.rows(admin().get("{january}/csv").body, ',') }

fn understate_purchase() {
  set("/companies/hq/submissions/2027-01", hq_figures.replace("250", "240"))
}

test "the CSV lists unmatched trade, and a final one keeps its own entries and names" {
  with_first_month(() => {
    understate_purchase()
    expect admin().get(january).json_at("statement.unmatched_trade")
      == `[{"seller":"uk","buyer":"hq","sold":250.00,"bought":240.00}]`
    ending: List<List<Text>> = [
      ["Profit for the group's owners", "760.00", "80.00", "-8.00", "832.00"],
      ["", "", "", "", ""],
      ["Unmatched trade: seller", "Buyer", "Sold", "Bought", "Difference"],
      ["Acme Ltd", "Acme SA", "250.00", "240.00", "10.00"],
    ]
    expect downloaded()[7..] == ending

    finalize()
    set("/companies/uk", `{"name":"Acme UK","currency":"GBP"}`)
    set("/rates/2027-01/GBP/EUR", `{"rate":1.2}`)  // The two would agree at this rate.
    expect downloaded()[7..] == ending
  })
}

test "the CSV's unmatched trade is in the JSON's order, and as wide as the table" {
  with_first_month(() => {
    set("/companies/de", `{"name":"Acme GmbH","currency":"EUR"}`)
    set_owner("de", "2027-01", "hq", 100)
    map("de", `{"Bought":"costs"}`)
    expect submit("de", "EUR", ["Bought 30 hq"]).status() == 204
    understate_purchase()

    rows = downloaded()
    expect rows.all(row => row.size == 6)
    expect rows[8..] == [
      ["", "", "", "", "", ""],
      ["Unmatched trade: seller", "Buyer", "Sold", "Bought", "Difference", ""],
      ["Acme SA", "Acme GmbH", "0.00", "30.00", "-30.00", ""],
      ["Acme Ltd", "Acme SA", "250.00", "240.00", "10.00", ""],
    ]
  })
}

test "no seller's or buyer's name is a formula in the CSV" {
  with_first_month(() => {
    set("/companies/uk", `{"name":"=1+1","currency":"GBP"}`)
    set("/companies/hq", `{"name":"@Acme, \"SA\"","currency":"EUR"}`)
    understate_purchase()

    rows = downloaded()
    expect rows[0][1..3] == [`'@Acme, "SA"`, "'=1+1"]
    expect rows[10] == ["'=1+1", `'@Acme, "SA"`, "250.00", "240.00", "10.00"]
  })
}
