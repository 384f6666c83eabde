// A statement is worked out afresh for each request, so it follows any correction to the records.
import error
import server/db { Tx }
import server/http
import server/verbs { Verbs }
import ./access { Rider }
import ./api { Dates }
import ./offer_routes
import ./payout_routes
import ./work_routes
import ./pay/awards
import ./pay/statement { Statement }
import ./pay/times { Span }

pub fn add_routes(edit router: http.Router<Text>) { router.read("GET /statement", show_statement) }

fn show_statement(rider: Rider, request: http.Request, dates: Dates) -> Statement {
  span = dates.span()
  error.check(span.size() <= 31 * times.day, "A statement covers at most 31 days.")

  (published, rider_work, payouts) = db.snapshot(tx => {
    reach = offer_routes.reach(edit tx, awards.with_narrow_margin(span))
    done = work_routes.load(edit tx, rider, awards.with_narrow_margin(reach))
    (
      offer_routes.load(edit tx, reach, done.districts()),
      done,
      payout_routes.load(edit tx, rider, span),
    )
  })

  request.compute(
    () => statement.draw_up(dates.from.through(dates.last()), published, rider_work, payouts)
  )
}
