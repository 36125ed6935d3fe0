// The register of companies.
import json { Json }
import server/db { Tx }
import server/http
import server/verbs { Verbs }
import ./access { Controller }
import ./terms { Code, Currency, Name }

pub fn add_routes(edit router: http.Router<Text>) {
  router.change("PUT /companies/:company", put_company)
}

data Details is Json { name: Name, currency: Currency }

fn put_company(_: Controller, edit tx: Tx, company: Code, details: Details) {
  tx.execute("""
    insert into company (code, name, currency)
    values ({company}, {details.name}, {details.currency})
    on conflict (code) do update set name = excluded.name, currency = excluded.currency
    """)
}
