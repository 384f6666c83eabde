// What several routes read or reply with.
import error
import format
import json { Json }
import sql { Row }
import time { Date }
import url
import server/http { Query }
import server/owned
import ./pay/times { Span }

pub data Added is Json, Row { id: Int }

pub type Paging = owned.Wanted<200>

// Reads ?from=2027-01-04&to=2027-01-10, which has both of those days. Without `to`, it's one day.
pub data Dates is Query { from: Date, to: Date? = none }

pub fn Dates.last(self) -> Date { @to else @from }

pub fn Dates.span(self) -> Span {
  check_years(@from, @last())
  error.check(not @last().is_before(@from), "`to` can't be before `from`.")
  Span { start: times.midnight(@from), end: Span.of_day(@last()).end }
}

// Fails if the days from `first` to `last` begin too early or end too late.
pub fn check_years(first: Date, last: Date) {
  error.check(first.year >= 2000 and last.year < 2100, "Dates must be from 2000 to 2099.")
}

// The library ignores a query's unknown names, so a mistyped `to` would hide days. A handler takes
// this before its other inputs, as in `Only<Dates, Paging>`, to refuse any name that isn't a field
// of those records.
pub type Only<A: Query, B: Query = NoFields, C: Query = NoFields> {}

pub data NoFields is Query {}

const names_of<T: Query>: List<Str> = format.names_of<T, http.InQuery>()

pub Only<A: Query, B: Query, C: Query> is http.Input {
  source = :query

  fn read(request: http.Request, _name: Str) -> Only<A, B, C> {
    query = request.target().cut('?').1 else ""
    unknown = url.parse_query(query)
      .map(pair => pair.name)
      .filter(name => not (names_of<A>.has(name) or names_of<B>.has(name) or names_of<C>.has(name)))
    if unknown.is_empty() { return Only<A, B, C> {} }

    fail quoting(
      error.bad_request("The query has a name that it doesn't take.", code: "unknown_query_name"),
      `This route's query doesn't take {quoted}.`,
      unknown,
    )
  }
}

// Fails unless a rider who has so many records of one kind for a day may add another.
pub fn check_daily_quota(count: Int) {
  if count >= 500 {
    fail error.conflict("That day already has 500 of those.", code: "day_full")
  }
}

// An error's own message is logged, so it can't hold what someone entered. This adds a sentence for
// the reply alone, in which `show_error` puts the `values`, each in quotes, in place of {quoted}.
pub fn quoting(take refusal: error.Error, sentence: Literal, values: [Text]) -> error.Error {
  quoted = values.map(value => "\"{value}\"").join(", ")
  error.with_sentence(refusal, sentence, [("quoted", quoted)])
}

pub fn show_error(request: http.Request, refusal: error.Error) -> http.Response {
  if refusal.sentence() is some((sentence, [("quoted", quoted)])) {
    message = sentence.replace(`{quoted}`, quoted)
    return http.json(
      refusal.status,
      json.object().put("error", message).put("code", refusal.client_code()).finish(),
    )
  }

  http.json_errors(request, refusal)
}
