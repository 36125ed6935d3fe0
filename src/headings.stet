// The group's headings, and which of them each company's local headings belong under.
import error
import json { Json }
import sql { Row }
import server/db { Tx }
import server/http
import server/row
import server/verbs { Verbs }
import ./access { Bookkeeper, Colleague, Controller }
import ./companies
import ./postings { Mappings }
import ./terms { Code, Heading, Kind, LocalHeading, Name }

pub fn add_routes(edit router: http.Router<access.Login>) {
  router.query("GET /headings", (_: Colleague, edit tx: Tx) => in_order(edit tx))
  router.change("PUT /headings/:heading", put_heading)
  router.change("DELETE /headings/:heading", delete_heading)
  router.query("GET /companies/:company/mappings", list_mappings)
  router.change("PATCH /companies/:company/mappings", change_mappings)
}

// As a statement has them.
pub fn in_order(edit tx: Tx) -> List<Heading> {
  tx.all<Heading>("select * from heading order by kind = 'expense', code")
}

const max_headings = 500

data Details is Json { name: Name, kind: Kind }

fn put_heading(_: Controller, edit tx: Tx, heading: Code, details: Details) {
  others = row.required(tx.one<Int>("select count(*) from heading where code <> {heading}"))
  if others >= max_headings {
    fail error.conflict("There can be up to {max_headings} headings.", code: "too_many")
  }

  tx.execute("""
    insert into heading (code, name, kind) values ({heading}, {details.name}, {details.kind})
    on conflict (code) do update set name = excluded.name, kind = excluded.kind
    """)
}

fn delete_heading(_: Controller, edit tx: Tx, heading: Code) {
  if tx.one<Int>("select 1 from mapping where group_heading = {heading} limit 1") is not none {
    fail error.conflict("A local heading is still mapped to it.", code: "heading_in_use")
  }

  tx.must_change("delete from heading where code = {heading}")
}

data MappingRow is Row { company: Code, local_heading: LocalHeading, group_heading: Code }
data Listed is Json { mappings: Mappings }

fn list_mappings(keeper: Bookkeeper, edit tx: Tx) -> Listed {
  rows = tx.all<MappingRow>(
    "select * from mapping where company = {keeper.company} order by local_heading"
  )
  Listed { mappings: Map.of(rows, saved => (saved.local_heading, saved.group_heading)) }
}

// A null removes a mapping, and a local heading that's left out keeps its own.
data Changes is Json { mappings: Map<LocalHeading, Code?> }

fn change_mappings(_: Controller, edit tx: Tx, company: Code, changes: Changes) {
  _ = companies.find(edit tx, company)
  known = Set.of(tx.all<Code>("select code from heading"))
  var rows = List<MappingRow>()
  for local_heading, wanted in changes.mappings {
    group_heading = wanted else continue
    if not known.has(group_heading) {
      refusal = error.bad_request("No group heading has that code.", code: "unknown_heading")
      fail error.with_field(refusal, "mappings.{local_heading}")
    }

    rows.push(MappingRow { company, local_heading, group_heading })
  }

  named = changes.mappings.keys()
  tx.execute("delete from mapping where company = {company} and local_heading = any({named})")
  _ = tx.insert_all_into("mapping", rows)
}
