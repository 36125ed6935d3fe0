import keys
import server/scenarios
import ./scenes { admin, test_keys, with_first_month }

with scenarios, Keys, keys.KeyChecks = test_keys()

const january: Str = "/groups/hq/statements/2027-01"

fn finalize() {
  expect admin().post("{january}/finalize", "").status() == 201
}

test "with no unmatched trade, the CSV is just the table" {
  with_first_month(() => {
    lines: List<Text> = [
      ` for 2027-01 in EUR,Acme SA,Acme Ltd,Removals,Total`,
      `Sales,1000.00,250.00,"-250.00","1000.00"`,
      `Total income,1000.00,250.00,"-250.00","1000.00"`,
      `Costs,"-250.00","-150.00","250.00","-150.00"`,
      `Total expenses,"-250.00","-150.00","250.00","-150.00"`,
      `Profit,750.00,100.00,0.00,850.00`,
      `Less minority owners,0.00,"-20.00","0.00","-20.00"`,
      `Profit for the group's owners,750.00,80.00,0.00,830.00`,
    ]
    rest = lines.join("\r\n")
    expect admin().get("{january}/csv").body == "\u{feff}Draft{rest}\r\n"
    finalize()
    expect admin().get("{january}/csv").body == "\u{feff}Final{rest}\r\n"
  })
}
