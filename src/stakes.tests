import keys
import tasks
import server/scenarios
import ./scenes { add_company, admin, set, set_owner, test_keys, with_server }

with scenarios, Keys, keys.KeyChecks = test_keys()

fn with_companies(scene: fn()) {
  with_server(() => {
    for code in ["a", "b", "c"] { add_company(code) }
    scene()
  })
}

fn try_owner(company: Str, month: Str, owner: Str) -> Int {
  body = `{"owners":[{"owner":"OWNER","percent":60}]}`.replace("OWNER", owner)
  admin().put("/companies/{company}/owners/{month}", body).status()
}

test "a company's owners are kept from month to month" {
  with_companies(() => {
    set("/companies/b/owners/2027-06", `{"owners":[]}`)
    set_owner("b", "2027-01", "c", 10)
    set_owner("b", "2027-01", "a", 80)
    expect admin().get("/companies/b/owners").body
      == `[{"from":"2027-01","owners":[{"owner":"a","percent":80.0000}]},{"from":"2027-06","owners":[]}]`
    expect admin().delete("/companies/b/owners/2027-06").status() == 204
    expect admin().delete("/companies/b/owners/2027-06").status() == 404
    expect admin().get("/companies/nowhere/owners").status() == 404
  })
}

test "impossible stakes are refused" {
  with_companies(() => {
    for body in [
      `{"owners":[{"owner":"a","percent":60},{"owner":"c","percent":40.0001}]}`,
      `{"owners":[{"owner":"a","percent":10},{"owner":"a","percent":10}]}`,
      `{"owners":[{"owner":"a","percent":0}]}`,
      `{"owners":[{"owner":"nowhere","percent":60}]}`,
    ] {
      expect admin().put("/companies/b/owners/2027-01", body).status() == 400
    }

    expect admin().get("/companies/b/owners").body == "[]"
  })
}

test "no company owns a part of itself, in any month" {
  with_companies(() => {
    expect try_owner("a", "2027-01", "a") == 409
    set_owner("b", "2027-06", "a", 60)
    set_owner("c", "2027-06", "b", 60)
    expect try_owner("a", "2027-01", "c") == 409

    // It's allowed if that stake is sold before the others are bought.
    set("/companies/a/owners/2027-06", `{"owners":[]}`)
    expect try_owner("a", "2027-01", "c") == 204
    expect admin().delete("/companies/a/owners/2027-06").status() == 409
  })
}

test "two controllers can't close a circle at the same time" {
  with_companies(() => {
    codes = ["a", "b"]
    statuses = tasks.map_index(2, at => try_owner(codes[at], "2027-01", codes[1 - at]))
    expect statuses.sorted() == [204, 409]
  })
}
