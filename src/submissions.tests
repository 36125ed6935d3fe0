import keys
import tasks
import server/scenarios { kill, start }
import ./scenes { add_accountant, add_company, admin, set, test_keys, with_server }

with scenarios, Keys, keys.KeyChecks = test_keys()

const january: Str = "/companies/uk/submissions/2027-01"
const sale: Str = `{"kind":"income","heading":"Turnover","amount":100.50,"counterparty":"hq"}`
const rent: Str = `{"kind":"expense","heading":"Rent & rates","amount":-7.00}`

fn in_pounds(lines: Str) -> Text { `{"currency":"GBP","lines":[` + lines + "]}" }

fn with_companies(scene: fn()) {
  with_server(() => {
    add_company("hq")
    add_company("uk", "GBP")
    scene()
  })
}

test "a submission outlasts a kill, and the next one replaces it" {
  with_companies(() => {
    ann = add_accountant("ann", ["uk"])
    expect ann.get(january).status() == 404
    expect ann.put(january, in_pounds("{sale},{rent}")).status() == 204
    kill()
    start([])
    expect ann.get(january).contains("[{sale},{rent}]")
    expect ann.get(january).text_at("submitted_by") == "ann"

    set(january, in_pounds(rent))
    expect ann.get(january).contains("[{rent}]")
    expect ann.get("/companies/uk/submissions").text_at("0.submitted_by") == "admin"
  })
}

test "an accountant reaches only the companies that they work for now" {
  with_companies(() => {
    (ann, bo) = (add_accountant("ann", ["uk"]), add_accountant("bo", ["hq"]))
    expect ann.put(january, in_pounds(sale)).status() == 204
    expect bo.get(january).status() == 403 and bo.put(january, in_pounds("")).status() == 403
    expect bo.get("/companies/hq/submissions").body == "[]"

    set("/accounts/ann", `{"role":"accountant"}`)
    expect ann.get(january).status() == 403
    expect admin().get("/companies/nowhere/submissions").status() == 404
  })
}

test "a bad submission names its field, and leaves the last one" {
  with_companies(() => {
    set(january, in_pounds(rent))
    for (body, field) in [
      (in_pounds(sale).replace("GBP", "EUR"), "currency"),
      (in_pounds(sale.replace("100.50", "100.505")), "lines[0].amount"),
      (in_pounds(sale.replace("100.50", "1000000000000000")), "lines[0].amount"),
      (in_pounds(sale.replace("hq", "uk")), "lines[0].counterparty"),
      (in_pounds("{rent},{sale.replace("hq", "hg")}"), "lines[1].counterparty"),
      (in_pounds("{sale},{sale}"), "lines[1]"),
    ] {
      reply = admin().put(january, body)
      expect reply.status() == 400 and reply.text_at("field") == field
    }

    expect admin().get(january).contains("[{rent}]")
  })
}

test "of two submissions at once, one is kept whole" {
  with_companies(() => {
    set(january, in_pounds(""))
    sent = [copy sale, "{rent},{sale}"]
    statuses = tasks.map_index(2, at => admin().put(january, in_pounds(sent[at])).status())
    expect statuses == [204, 204]
    expect sent.any(lines => admin().get(january).contains("[{lines}]"))
  })
}

test "a company's currency is fixed once it has submitted" {
  with_companies(() => {
    set(january, in_pounds(sale))
    expect admin().put("/companies/uk", `{"name":"UK","currency":"USD"}`).status() == 409
    set("/companies/uk", `{"name":"UK","currency":"GBP"}`)
    set("/companies/hq", `{"name":"HQ","currency":"USD"}`)
  })
}
