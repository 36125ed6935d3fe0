import keys
import server/scenarios
import ./scenes { admin, set, test_keys, with_server }

with scenarios, Keys, keys.KeyChecks = test_keys()

test "a rate is set, corrected and removed for one month" {
  with_server(() => {
    set("/rates/2027-01/GBP/EUR", `{"rate":12.5}`)
    set("/rates/2027-01/GBP/EUR", `{"rate":1.25}`)
    expect admin().get("/rates/2027-01").body == `[{"from":"GBP","to":"EUR","rate":1.2500000000}]`
    expect admin().delete("/rates/2027-02/GBP/EUR").status() == 404
    expect admin().delete("/rates/2027-01/GBP/EUR").status() == 204
    expect admin().get("/rates/2027-01").body == "[]"
  })
}

test "a rate is positive, is never rounded, and is between two currencies" {
  with_server(() => {
    for body in [`{"rate":0}`, `{"rate":-1}`, `{"rate":1.00000000001}`, `{"rate":100000001}`] {
      expect admin().put("/rates/2027-01/GBP/EUR", body).status() == 400
    }

    expect admin().put("/rates/2027-01/EUR/EUR", `{"rate":2}`).status() == 400
    expect admin().put("/rates/2027-13/GBP/EUR", `{"rate":2}`).status() == 404
    set("/rates/2027-01/GBP/EUR", `{"rate":100000000}`)
  })
}
