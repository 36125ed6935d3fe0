import keys
import sql
import tasks
import server/db
import server/scenarios { kill, set_peer, start, wait }
import server/test_db
import ./database
import ./main
import ./scenes {
  admin, fingerprint_at, hq_figures, january_report, map, post_finalize, report_for, row_at, set,
  set_owner, set_purchase, submit, test_keys, uk_figures, with_first_month, with_group,
}

with scenarios, Keys, keys.KeyChecks = test_keys()

test "a month can't be finalized until its submissions, rates and mappings are all there" {
  with_group(() => {
    set_owner("other", "2027-01", "hq", 51)
    expect post_finalize(january_report).status() == 409
    expect post_finalize(january_report).json_at("missing")
      == `{"submissions":["other"],"rates":["USD"],"mappings":[]}`

    expect submit("other", "USD", ["Fees 10", "Bought 11.11 uk"]).status() == 204
    set("/rates/2027-01/USD/EUR", `{"rate":0.9}`)
    expect post_finalize(january_report).status() == 409
    expect admin().get(january_report).text_at("missing.mappings.0.heading") == "Fees"

    map("other", `{"Fees":"sales"}`)
    expect post_finalize(january_report).status() == 201
    expect admin().get(january_report).text_at("status") == "final"
  })
}

test "a final statement is the draft, and nothing that follows changes it" {
  with_group(() => {
    draft = admin().get(january_report).json_at("statement")
    first = post_finalize(january_report)
    expect first.json_at("statement") == draft and first.text_at("finalized_by") == "admin"

    expect submit("shop", "GBP", []).text_at("code") == "month_is_final"
    set("/rates/2027-01/GBP/EUR", `{"rate":2}`)
    set_owner("uk", "2026-01", "hq", 10)
    set("/headings/sales", `{"name":"Turnover","kind":"expense"}`)
    map("hq", `{"Sold":null}`)
    kill()
    start([])
    expect admin().get(january_report).body == first.body
    again = post_finalize(january_report)
    expect again.status() == 200 and again.body == first.body
  })
}

test "finalizing a subgroup locks only its own members, for that month" {
  with_group(() => {
    expect post_finalize(report_for("2027-01", "uk")).status() == 201
    expect submit("uk", "GBP", []).status() == 409 and submit("hq", "EUR", []).status() == 204
    set("/companies/uk/submissions/2027-02", `{"currency":"GBP","lines":[]}`)
    expect admin().get(january_report).text_at("status") == "draft"
    expect post_finalize(january_report, fingerprint_at(january_report)).status() == 201
  })
}

test "the database refuses to change a final statement, or to drop its submissions" {
  with_group(() => {
    expect post_finalize(january_report).status() == 201
    with db.Pool = db.new_pool(), db.Db = test_db.of_scene() {
      expect db.execute("update company set name = 'Renamed'") == 4
      expect db.execute("update final_statement set statement = ''") fails error.Error { .. }
      expect db.execute("update final_statement set finalized_by = 'ann'") fails error.Error { .. }
      expect db.execute("delete from final_statement") fails error.Error { .. }
      expect db.execute("delete from submission") fails error.Error { .. }
    }
  })
}

type Tampering =
  | rename_sender
  | replace_whole
  | add_line
  | edit_line
  | drop_line
  | move_out
  | move_in

// Changes a company's January directly, as another program or a faulty route might.
fn tamper(how: Tampering, company: Str) {
  _ = match how {
    :rename_sender => db.execute(
      "update submission set submitted_by = 'ann' where company = {company} and month = '2027-01'"
    )
    :replace_whole => db.execute("""
      with gone as (delete from submission where company = {company} and month = '2027-01' returning *)
      insert into submission select company, month, currency, 'ann', now() from gone
      """)
    :add_line =>
      db.execute("insert into line values ({company}, '2027-01', 9, 'income', 'Sold', 1, null)")
    :edit_line =>
      db.execute("update line set amount = 1 where company = {company} and month = '2027-01'")
    :drop_line => db.execute("delete from line where company = {company} and month = '2027-01'")
    :move_out => db.execute("""
      update line set month = '2027-02', position = position + 9
      where company = {company} and month = '2027-01'
      """)
    :move_in => db.execute("""
      update line set month = '2027-01', position = position + 99
      where company = {company} and month = '2027-02'
      """)
  }
}

test "the database refuses any change to a locked submission, and allows it in an open one" {
  with_group(() => {
    for (company, currency) in [("hq", "EUR"), ("shop", "GBP")] {
      body = `{"currency":"XXX","lines":[{"kind":"income","heading":"Sold","amount":1}]}`
      set("/companies/{company}/submissions/2027-02", body.replace("XXX", currency))
    }

    expect post_finalize(report_for("2027-01", "shop")).status() == 201
    locked = admin().get("/companies/shop/submissions/2027-01").body
    open = admin().get("/companies/hq/submissions/2027-01").body
    how = each(Tampering.all)
    with db.Pool = db.new_pool(), db.Db = test_db.of_scene() {
      expect tamper(how, "shop") fails error.Error { .. }
      tamper(how, "hq")
    }

    expect admin().get("/companies/shop/submissions/2027-01").body == locked
    expect admin().get("/companies/hq/submissions/2027-01").body != open
  })
}

test "the database keeps a lock on each of a final statement's columns, and on no other" {
  with_group(() => {
    expect post_finalize(report_for("2027-01", "uk")).status() == 201
    with db.Pool = db.new_pool(), db.Db = test_db.of_scene() {
      expect db.execute("delete from final_member") fails error.Error { .. }
      expect db.execute("delete from final_member where company = 'shop'") fails error.Error { .. }
      expect db.execute(
        "update final_member set company = 'hq' where company = 'shop'"
      ) fails error.Error { .. }
      expect db.execute(
        "insert into final_member values ('uk', '2027-01', 'hq')"
      ) fails error.Error { .. }
      expect db.execute("truncate final_member") fails error.Error { .. }
      expect db.execute("truncate line") fails error.Error { .. }

      // This is a statement that's saved without its locks.
      expect db.execute(
        "insert into final_statement select 'hq', month, statement, 'ann', now() from final_statement"
      ) fails error.Error { .. }
    }

    expect submit("shop", "GBP", []).status() == 409 and submit("hq", "EUR", []).status() == 204
  })
}

test "a database that already has a final statement takes the rules on its locks" {
  inserts: List<Sql> = [
    "insert into company values ('hq', 'HQ', 'EUR')",
    "insert into submission values ('hq', '2027-01', 'EUR', 'ann', now())",
    `insert into final_statement values ('hq', '2027-01', '{"columns":[{"code":"hq"}]}', 'ann', now())`,
    "insert into final_member values ('hq', '2027-01', 'hq')",
  ]
  test_db.run(main.main, database.Migrations.steps[..10], inserts: inserts, () => {
    expect submit("hq", "EUR", []).text_at("code") == "month_is_final"
    with db.Pool = db.new_pool(), db.Db = test_db.of_scene() {
      expect db.execute("delete from final_member") fails error.Error { .. }
    }
  })
}

test "a submission that races with finalizing is either in the statement or refused" {
  with_group(() => {
    delay = each(0ms, 1ms, 3ms, 10ms, 30ms)
    statuses = tasks.map_index(3, at => {
      if at > 0 { return post_finalize(january_report).status() }
      wait(delay)
      submit("hq", "EUR", ["Sold 5", "Bought 250 uk"]).status()
    })

    expect statuses[1..].sorted() == [200, 201]
    sold = if statuses[0] == 204 { "5.00" } else { "1000.00" }
    expect statuses[0] is 204 | 409
    expect row_at(january_report, "rows.0.figures.companies.0") == sold
    expect admin().get("/companies/hq/submissions/2027-01").json_at("lines.0.amount") == sold
  })
}

// A slow database makes finalizing take seconds, as it does for a large group.
test "a month can be finalized while submissions for the next one keep coming" {
  with_group(() => {
    set_peer("sql", :slow(200ms))
    _ = tasks.map_index(2, at => {
      if at == 0 {
        expect post_finalize(january_report).status() == 201
      } else {
        for _ in 0..40 {
          set("/companies/uk/submissions/2027-02", `{"currency":"GBP","lines":[]}`)
        }
      }
    })
  })
}

test "finalizing can be tried again after a crash or a lost reply" {
  set_time_limit(120s)
  with_group(() => {
    draft = admin().get(january_report).json_at("statement")
    _ = simulate(() => post_finalize(january_report))
    expect post_finalize(january_report).json_at("statement") == draft
    expect test_db.rows("select count(*) from final_member") == [[some("3")]]
  })
}

// ## Fingerprints

test "a controller can insist on the draft that they reviewed" {
  with_group(() => {
    reviewed = fingerprint_at(january_report)
    expect submit("hq", "EUR", ["Sold 5"]).status() == 204
    expect post_finalize(january_report, reviewed).text_at("code") == "draft_changed"
    expect post_finalize(january_report, "").status() == 409

    latest = fingerprint_at(january_report)
    expect post_finalize(january_report, latest).status() == 201
    expect post_finalize(january_report, latest).status() == 200
    expect post_finalize(january_report, reviewed).status() == 409
  })
}

test "a fingerprint that's misspelled or misplaced finalizes nothing" {
  with_group(() => {
    path = "{january_report}/finalize"
    latest = fingerprint_at(january_report)
    misspelled = admin().post("{path}?fingerprnt=00", "")
    expect misspelled.status() == 400 and misspelled.text_at("field") == "fingerprnt"
    for query in [
      "Fingerprint=00",
      "00",
      "=00",
      "?fingerprint=00",
      "fingerprint={latest}&fingerprnt=00",
      "fingerprint=00&fingerprint={latest}",
    ] {
      expect admin().post("{path}?{query}", "").status() == 400
    }

    expect admin().post(path, `{"fingerprint":"00"}`).text_at("code") == "unexpected_body"
    expect admin().post(path, "fingerprint=00", :form).text_at("code") == "unexpected_body"
    expect admin().get(january_report).text_at("status") == "draft"

    // Some clients send an empty object with every POST.
    expect admin().post("{path}?fingerprint={latest}", `{}`).status() == 201
  })
}

test "an incomplete month is refused before its fingerprint is, but after an unknown parameter" {
  with_first_month(() => {
    set("/companies/hq/submissions/2027-01", hq_figures().replace("Ventes", "ventes"))
    report = admin().get(january_report).body
    expect report
      == `{"status":"incomplete","missing":{"submissions":[],"rates":[],"mappings":[{"company":"hq","heading":"ventes"}]}}`

    refusal = post_finalize(january_report, "00")
    expect refusal.status() == 409 and refusal.body == report
    forced = admin().post("{january_report}/finalize?force=1", "")
    expect forced.status() == 400 and forced.text_at("code") == "unknown_parameter"
  })
}

test "unread input is refused even if the month is final, or its head is unknown" {
  with_first_month(() => {
    expect post_finalize(january_report).status() == 201
    unknown = report_for("2027-01", "nobody")
    for report in [january_report, unknown] {
      forced = admin().post("{report}/finalize?force=1", "")
      expect forced.status() == 400 and forced.text_at("code") == "unknown_parameter"
    }

    misplaced = admin().post("{january_report}/finalize", `{"fingerprint":"00"}`)
    expect misplaced.status() == 400 and misplaced.text_at("code") == "unexpected_body"
    expect post_finalize(unknown, "00").status() == 404
  })
}

// ## Unmatched trade

fn expect_review_needed() {
  draft = admin().get(january_report).body
  refusal = post_finalize(january_report)
  expect refusal.status() == 409 and refusal.text_at("code") == "unmatched_trade"
  expect refusal.text_at("error")
    == "This draft lists unmatched trade. Review it, and send its fingerprint to finalize it."
  expect admin().get(january_report).body == draft
}

test "a forgotten counterparty isn't finalized unseen, and can still be corrected" {
  with_first_month(() => {
    set("/companies/uk/submissions/2027-01", uk_figures.replace(`,"counterparty":"hq"`, ""))
    expect_review_needed()

    set("/companies/uk/submissions/2027-01", uk_figures)
    final = post_finalize(january_report)
    expect final.status() == 201 and final.json_at("statement.profit.total") == "850.00"
  })
}

test "unmatched trade is finalized with the latest draft's fingerprint, and a repeat needs none" {
  with_first_month(() => {
    set_purchase("2027-01", "2500")
    expect_review_needed()
    stale = fingerprint_at(january_report)

    set_purchase("2027-01", "240")
    for wrong in [stale, ""] {
      refusal = post_finalize(january_report, wrong)
      expect refusal.status() == 409 and refusal.text_at("code") == "draft_changed"
    }

    final = post_finalize(january_report, fingerprint_at(january_report))
    expect final.status() == 201
    expect final.json_at("statement.owners")
      == `{"companies":[760.00,80.00],"removals":-8.00,"total":832.00}`
    again = post_finalize(january_report)
    expect again.status() == 200 and again.body == final.body
  })
}

test "a cent of unmatched trade needs a review, but not in an incomplete month or another group" {
  with_first_month(() => {
    set_purchase("2027-01", "249.99")
    expect_review_needed()

    expect admin().delete("/rates/2027-01/GBP/EUR").status() == 204
    refusal = post_finalize(january_report)
    expect refusal.status() == 409 and refusal.body == admin().get(january_report).body
    expect refusal.json_at("missing.rates") == `["GBP"]`
    expect post_finalize(report_for("2027-01", "uk")).status() == 201
  })
}

test "a typo that races with finalizing is refused, or else stops it" {
  with_first_month(() => {
    delay = each(-30ms, 0ms, 10ms, 30ms, 60ms, 100ms, 1s)
    replies = tasks.map_index(2, at => if at == 0 {
      wait(max(-delay, 0ms))
      post_finalize(january_report)
    } else {
      wait(max(delay, 0ms))
      admin().put("/companies/hq/submissions/2027-01", hq_figures("2500"))
    })

    (finalized, submitted) = (replies[0], replies[1])
    if submitted.status() == 204 {
      expect finalized.status() == 409 and finalized.text_at("code") == "unmatched_trade"
      expect admin().get(january_report).text_at("status") == "draft"
    } else {
      expect submitted.text_at("code") == "month_is_final" and finalized.status() == 201
      expect row_at(january_report, "unmatched_trade") == "[]"
    }
  })
}
