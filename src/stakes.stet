// Who owns each company. An entry lists all of its registered owners from one month on, until the
// company's next entry.
import error
import json { Json }
import sql { Row }
import time { YearMonth }
import server/db { Tx }
import server/http
import server/verbs { Verbs }
import ./access { Controller }
import ./companies
import ./ownership { Register, Stake }
import ./terms { Code }

pub fn add_routes(edit router: http.Router<access.Login>) {
  router.query("GET /companies/:company/owners", list_entries)
  router.change("PUT /companies/:company/owners/:month", put_entry)
  router.change("DELETE /companies/:company/owners/:month", delete_entry)
}

data StakeRow is Row { company: Code, from_month: YearMonth, stake: Stake }
data Entry is Json { from: YearMonth, owners: List<Stake> }

fn list_entries(_: Controller, edit tx: Tx, company: Code) -> List<Entry> {
  _ = companies.find(edit tx, company)
  stakes = tx.all<StakeRow>("select * from stake where company = {company} order by owner")
  months = tx.all<YearMonth>(
    "select from_month from ownership where company = {company} order by from_month"
  )
  months.map(from => Entry {
    from,
    owners: stakes.filter(row => row.from_month == from).map(row => row.stake),
  })
}

type Owners = List<Stake> where it.size <= 100, "can have up to 100 owners"
data NewEntry is Json { owners: Owners }

fn put_entry(_: Controller, edit tx: Tx, company: Code, month: YearMonth, new: NewEntry) {
  _ = companies.find(edit tx, company)
  owners = new.owners.map(stake => stake.owner)
  companies.check_registered(edit tx, owners, at => "owners[{at}].owner")
  if Set.of(owners).size < owners.size {
    fail error.bad_request("An owner is listed twice.", code: "repeated_owner")
  }

  if ownership.is_over_allotted(new.owners) {
    fail error.bad_request("The stakes come to more than 100%.", code: "over_100_percent")
  }

  tx.execute("delete from ownership where company = {company} and from_month = {month}")
  tx.execute("insert into ownership (company, from_month) values ({company}, {month})")
  _ = tx.insert_all_into("stake", new.owners.map(stake => StakeRow {
    company,
    from_month: month,
    stake,
  }))

  refuse_circles(edit tx, company, month)
}

// The company's previous entry then lasts longer, which can close a circle too.
fn delete_entry(_: Controller, edit tx: Tx, company: Code, month: YearMonth) {
  tx.must_change("delete from ownership where company = {company} and from_month = {month}")
  refuse_circles(edit tx, company, month)
}

// A backdated change may only close a circle in some later month, when another entry begins.
fn refuse_circles(edit tx: Tx, company: Code, from: YearMonth) {
  later = tx.all<YearMonth>(
    "select distinct from_month from ownership where from_month > {from} order by from_month"
  )
  for month in [from] + later {
    if ownership.owns_itself(register(edit tx, month), company) {
      fail error.conflict("The company would own a part of itself.", code: "circular_ownership")
    }
  }
}

pub fn register(edit tx: Tx, month: YearMonth) -> Register {
  rows = tx.all<StakeRow>("""
    select * from stake where (company, from_month) in (
      select company, max(from_month) from ownership where from_month <= {month} group by company)
    order by company, owner
    """)
  var stakes = Register()
  for row in rows { stakes.get_or_insert(row.company, []).push(row.stake) }
  stakes
}
