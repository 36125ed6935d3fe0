// Each month's exchange rates. A rate is only used in the direction that it was given.
import error
import json { Json }
import sql { Row }
import time { YearMonth }
import server/db { Tx }
import server/http
import server/verbs { Verbs }
import ./access { Colleague, Controller }
import ./terms { Currency, Rate }

pub fn add_routes(edit router: http.Router<access.Login>) {
  router.query("GET /rates/:month", list_rates)
  router.change("PUT /rates/:month/:from/:to", put_rate)
  router.change("DELETE /rates/:month/:from/:to", delete_rate)
}

data Quote { from: Currency, to: Currency, rate: Rate }
Quote is Json

Quote is Row {
  from as "from_currency"
  to as "to_currency"
}

fn list_rates(_: Colleague, edit tx: Tx, month: YearMonth) -> List<Quote> {
  tx.all<Quote>("select * from rate where month = {month} order by from_currency, to_currency")
}

data NewRate is Json { rate: Rate }

fn put_rate(
  _: Controller,
  edit tx: Tx,
  month: YearMonth,
  from: Currency,
  to: Currency,
  new: NewRate,
) {
  if from == to {
    fail error.bad_request("A currency needs no rate to itself.", code: "same_currency")
  }

  tx.execute("""
    insert into rate (month, from_currency, to_currency, rate)
    values ({month}, {from}, {to}, {new.rate})
    on conflict (month, from_currency, to_currency) do update set rate = excluded.rate
    """)
}

fn delete_rate(_: Controller, edit tx: Tx, month: YearMonth, from: Currency, to: Currency) {
  tx.must_change(
    "delete from rate where month = {month} and from_currency = {from} and to_currency = {to}"
  )
}

pub fn into(edit tx: Tx, currency: Currency, month: YearMonth) -> Map<Currency, Rate> {
  quotes = tx.all<Quote>("select * from rate where month = {month} and to_currency = {currency}")
  Map.of(quotes, quote => (quote.from, quote.rate))
}
