import keys
import tasks
import server/scenarios { anonymous, kill, set_peer, start, wait }
import server/test_db
import ./scenes {
  add_accountant, add_company, admin, fingerprint_at, january_report, post_finalize, set, test_keys,
  uk_figures, with_first_month, with_server,
}

with scenarios, Keys, keys.KeyChecks = test_keys()

const uk_submission: Str = "/companies/uk/submissions/2027-01"
const sale: Str = `{"kind":"income","heading":"Turnover","amount":100.50,"counterparty":"hq"}`
const rent: Str = `{"kind":"expense","heading":"Rent & rates","amount":-7.00}`

fn in_pounds(lines: Str) -> Text { `{"currency":"GBP","lines":[` + lines + "]}" }

fn with_companies(scene: fn()) {
  with_server(() => {
    add_company("hq")
    add_company("uk", "GBP")
    scene()
  })
}

test "a submission outlasts a kill, and the next one replaces it" {
  with_companies(() => {
    ann = add_accountant("ann", ["uk"])
    expect ann.get(uk_submission).status() == 404
    expect ann.put(uk_submission, in_pounds("{sale},{rent}")).status() == 204
    kill()
    start([])
    expect ann.get(uk_submission).contains("[{sale},{rent}]")
    expect ann.get(uk_submission).text_at("submitted_by") == "ann"

    set(uk_submission, in_pounds(rent))
    expect ann.get(uk_submission).contains("[{rent}]")
    expect ann.get("/companies/uk/submissions").text_at("0.submitted_by") == "admin"
  })
}

test "an accountant reaches only the companies that they work for now" {
  with_companies(() => {
    (ann, bo) = (add_accountant("ann", ["uk"]), add_accountant("bo", ["hq"]))
    expect ann.put(uk_submission, in_pounds(sale)).status() == 204
    expect bo.get(uk_submission).status() == 403
      and bo.put(uk_submission, in_pounds("")).status() == 403
    expect bo.get("/companies/hq/submissions").body == "[]"

    set("/accounts/ann", `{"role":"accountant"}`)
    expect ann.get(uk_submission).status() == 403
    expect admin().get("/companies/nowhere/submissions").status() == 404
  })
}

test "a bad submission names its field, and leaves the last one" {
  with_companies(() => {
    set(uk_submission, in_pounds(rent))
    for (body, field) in [
      (in_pounds(sale).replace("GBP", "EUR"), "currency"),
      (in_pounds(sale.replace("100.50", "100.505")), "lines[0].amount"),
      (in_pounds(sale.replace("100.50", "1000000000000000")), "lines[0].amount"),
      (in_pounds(sale.replace("hq", "uk")), "lines[0].counterparty"),
      (in_pounds("{rent},{sale.replace("hq", "hg")}"), "lines[1].counterparty"),
      (in_pounds("{sale},{sale}"), "lines[1]"),
    ] {
      reply = admin().put(uk_submission, body)
      expect reply.status() == 400 and reply.text_at("field") == field
    }

    expect admin().get(uk_submission).contains("[{rent}]")
  })
}

test "of two submissions at once, one is kept whole" {
  with_companies(() => {
    set(uk_submission, in_pounds(""))
    sent = [copy sale, "{rent},{sale}"]
    statuses = tasks.map_index(2, at => admin().put(uk_submission, in_pounds(sent[at])).status())
    expect statuses == [204, 204]
    expect sent.any(lines => admin().get(uk_submission).contains("[{lines}]"))
  })
}

test "a company's currency is fixed once it has submitted" {
  with_companies(() => {
    set(uk_submission, in_pounds(sale))
    expect admin().put("/companies/uk", `{"name":"UK","currency":"USD"}`).status() == 409
    set("/companies/uk", `{"name":"UK","currency":"GBP"}`)
    set("/companies/hq", `{"name":"HQ","currency":"USD"}`)
  })
}

// ## Withdrawing

const hq_submission: Str = "/companies/hq/submissions/2027-01"
const subgroup_report: Str = "/groups/uk/statements/2027-01"

test "a withdrawn submission is missing until it's sent again" {
  with_first_month(() => {
    ann = add_accountant("ann", ["uk"])
    fingerprint = fingerprint_at(january_report)
    expect ann.delete(uk_submission).status() == 204
    expect ann.get(uk_submission).status() == 404
      and ann.get("/companies/uk/submissions").body == "[]"
    expect ann.delete(uk_submission).status() == 404
    for path in [january_report, subgroup_report] {
      expect admin().get(path).body
        == `{"status":"incomplete","missing":{"submissions":["uk"],"rates":[],"mappings":[]}}`
      expect admin().get("{path}/csv").status() == 409
      expect post_finalize(path).status() == 409
    }

    expect ann.put(uk_submission, uk_figures).status() == 204
    draft = admin().get(january_report)
    expect draft.text_at("fingerprint") == fingerprint
    expect draft.json_at("statement.owners.total") == "830.00"
  })
}

test "a final subgroup's submission can't be withdrawn, but its parent's can" {
  with_first_month(() => {
    ann = add_accountant("ann", ["uk"])
    submitted = ann.get(uk_submission).body
    final = post_finalize(subgroup_report)
    expect final.status() == 201
    for caller in [ann, admin()] {
      reply = caller.delete(uk_submission)
      expect reply.status() == 409 and reply.text_at("code") == "month_is_final"
      expect caller.get(uk_submission).body == submitted
    }

    expect admin().delete(hq_submission).status() == 204
    expect admin().get(subgroup_report).body == final.body
  })
}

test "a final parent keeps its member's submission for that month alone" {
  with_first_month(() => {
    next_submission = "/companies/uk/submissions/2027-02"
    set(next_submission, uk_figures)
    expect post_finalize(january_report).status() == 201
    expect admin().delete(uk_submission).text_at("code") == "month_is_final"
    expect admin().delete(next_submission).status() == 204
  })
}

test "another company's accountant can't withdraw a submission, or tell whether there is one" {
  with_first_month(() => {
    ann = add_accountant("ann", ["uk"])
    draft = admin().get(january_report).body
    (sent, unsent) = (ann.delete(hq_submission), ann.delete("/companies/hq/submissions/2027-05"))
    expect sent.status() == 403 and unsent.status() == 403 and sent.body == unsent.body
    expect anonymous().delete(hq_submission).status() == 401
    expect admin().get(january_report).body == draft

    expect post_finalize(january_report).status() == 201
    expect ann.delete(hq_submission).body == sent.body
  })
}

test "a withdrawn submission no longer holds its counterparty or its currency" {
  with_first_month(() => {
    for code in ["ch", "zz"] { add_company(code) }
    set(
      "/companies/ch/submissions/2027-01",
      `{"currency":"EUR","lines":[{"kind":"income","heading":"Sold","amount":1,"counterparty":"zz"}]}`,
    )
    set("/companies/ch/submissions/2027-02", `{"currency":"EUR","lines":[]}`)
    expect admin().delete("/companies/zz").status() == 409

    in_francs = `{"name":"ch","currency":"CHF"}`
    expect admin().delete("/companies/ch/submissions/2027-01").status() == 204
    expect admin().delete("/companies/zz").status() == 204
    expect admin().put("/companies/ch", in_francs).status() == 409

    expect admin().delete("/companies/ch/submissions/2027-02").status() == 204
    expect admin().put("/companies/ch", in_francs).status() == 204
  })
}

// A slow database spreads both requests out, so that either can start at each step of the other.
test "of withdrawing and finalizing at once, just one succeeds" {
  set_time_limit(120s)
  with_first_month(() => {
    submitted = admin().get(uk_submission).body
    delay = 10ms * each(0..=30)
    set_peer("sql", :slow(10ms))
    replies = tasks.map_index(2, at => {
      wait(if at == 0 { 100ms } else { delay })
      if at == 0 { post_finalize(january_report) } else { admin().delete(uk_submission) }
    })

    (finalized, withdrawn) = (replies[0], replies[1])
    if withdrawn.status() == 204 {
      expect finalized.status() == 409 and finalized.json_at("missing.submissions") == `["uk"]`
      expect admin().get(uk_submission).status() == 404
    } else {
      expect finalized.status() == 201 and withdrawn.text_at("code") == "month_is_final"
      expect admin().get(uk_submission).body == submitted
    }

    expect admin().get(january_report).body == finalized.body

    // The delays reach far enough for each side to win.
    if delay == 0ms { expect withdrawn.status() == 204 }
    if delay == 300ms { expect withdrawn.status() == 409 }
  })
}

test "of two withdrawals at once, one finds nothing" {
  with_first_month(() => {
    expect tasks.map_index(2, _ => admin().delete(uk_submission).status()).sorted() == [204, 404]
    expect test_db.rows("select distinct company from line") == [[some("hq")]]
  })
}
