// A statement is worked out afresh for each request, so it follows any correction to the records.
import error
import server/db { Tx }
import server/http
import server/verbs { Verbs }
import ./access { Rider }
import ./api { Dates, Only }
import ./offer_routes
import ./payout_routes
import ./work_routes
import ./pay/awards
import ./pay/links
import ./pay/offers { Offer }
import ./pay/statement { Statement }
import ./pay/times { Minute, Span }
import ./pay/work { Work }
import ./saved_offers

pub fn add_routes(edit router: http.Router<Text>) { router.read("GET /statement", show_statement) }

fn show_statement(rider: Rider, request: http.Request, _: Only<Dates>, dates: Dates) -> Statement {
  span = dates.span()
  error.check(span.size() <= 31 * times.day, "A statement covers at most 31 days.")

  (published, rider_work, payouts) = db.snapshot(tx => {
    whole = payout_routes.reach(edit tx, rider, span)
    (loaded, done) = load_for(edit tx, rider, whole)
    (loaded, done, payout_routes.load(edit tx, rider, whole))
  })

  request.compute(
    () => statement.draw_up(dates.from.through(dates.last()), published, rider_work, payouts)
  )
}

// Loads all the offers and the work that the days of `span` depend on. How far those go only shows
// once some are loaded, so it may try again. `spare` doubles, so that a long chain takes few tries.
fn load_for(edit tx: Tx, rider: Rider, span: Span) -> (List<Offer>, Work) {
  var reach = saved_offers.reach(edit tx, awards.with_narrow_margin(span))
  var spare = Minute(times.day)
  loop {
    done = work_routes.load(edit tx, rider, awards.with_narrow_margin(reach))
    published = saved_offers.load(edit tx, reach, done.districts())
    linked = links.widen(span, published, done)
    needed = if linked == span { reach } else { saved_offers.reach(edit tx, linked) }
    if reach.start <= needed.start and needed.end <= reach.end { return (published, done) }

    if needed.start < reach.start { reach.start = needed.start - spare }
    if needed.end > reach.end { reach.end = needed.end + spare }
    spare += spare
  }
}
