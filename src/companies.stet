// The register of companies.
import error
import json { Json }
import server/db { Tx }
import server/http
import server/row
import server/verbs { Verbs }
import ./access { Colleague, Controller }
import ./consolidation { Company }
import ./terms { Code, Currency, Name }

pub fn add_routes(edit router: http.Router<access.Login>) {
  router.query("GET /companies", list_companies)
  router.change("PUT /companies/:company", put_company)
  router.change("DELETE /companies/:company", delete_company)
}

// Accountants need the other companies' codes, to name them as buyers and sellers.
fn list_companies(_: Colleague, edit tx: Tx) -> List<Company> {
  tx.all<Company>("select * from company order by code")
}

// With the limits on headings and lines, this bounds the work of one statement.
const max_companies = 500

data Details is Json { name: Name, currency: Currency }

fn put_company(_: Controller, edit tx: Tx, company: Code, details: Details) {
  others = row.required(tx.one<Int>("select count(*) from company where code <> {company}"))
  if others >= max_companies {
    fail error.conflict("There can be up to {max_companies} companies.", code: "too_many")
  }

  tx.execute("""
    insert into company (code, name, currency)
    values ({company}, {details.name}, {details.currency})
    on conflict (code) do update set name = excluded.name, currency = excluded.currency
    """)
}

// This is for a company that was added by mistake. If any row refers to it, the reply is a 409.
fn delete_company(_: Controller, edit tx: Tx, company: Code) {
  tx.must_change("delete from company where code = {company}")
}

pub fn find(edit tx: Tx, code: Code) -> Company {
  error.found(tx.one<Company>("select * from company where code = {code}"))
}

// Refuses a request that names an unknown company. `field` says where each code is in its body.
pub fn check_registered(edit tx: Tx, codes: [Code], field: fn(Int) -> Text) {
  known = Set.of(tx.all<Code>("select code from company where code = any({codes})"))
  at = codes.find_where(code => not known.has(code)) else return
  fail error.with_field(
    error.bad_request("No company has that code.", code: "unknown_company"),
    field(at),
  )
}
