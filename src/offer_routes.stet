// Volunteers record the published offers, and every rider may read them.
import error
import json { Json }
import server/db { Page, Tx }
import server/http { Created }
import server/row
import server/verbs { Verbs }
import ./access { Rider, Volunteer }
import ./api { Added, Dates, Only, Paging }
import ./offer_admission { Draft }
import ./saved_offers { Stored }
import ./pay/offers { Terms }
import ./pay/records { District }

pub fn add_routes(edit router: http.Router<Text>) {
  claim before http.Router.adds(_, route, _) { route.entry is :staff or not route.writes }

  router.read("GET /offers", list_offers)
  router.query("GET /offers/:id", show_offer)
  router.change("POST /offers", add_offer)
  router.change("POST /offers/:id/terms", change_terms)
  router.change("PUT /offers/:id", correct_offer)
  router.change("DELETE /offers/:id", remove_offer)
}

data Filter is http.Query { district: District? = none }

fn list_offers(
  _: Rider,
  _: Only<Dates, Filter, Paging>,
  dates: Dates,
  filter: Filter,
  paging: Paging,
) -> Page<Stored> {
  var rows = saved_offers.overlapping(dates.span())
  if filter.district is some(district) { rows = saved_offers.in_districts(rows, [district]) }

  db.page<Stored>(rows, "starts_at, id", paging.page())
}

fn show_offer(_: Rider, edit tx: Tx, id: Int) -> Stored {
  error.found(tx.find<Stored>(access.offers(), id))
}

fn add_offer(caller: Volunteer, edit tx: Tx, draft: Draft) -> Created<Added> {
  offer_admission.check_draft(edit tx, draft, replacing: none)
  Created(row.required(tx.execute_one<Added>("""
    insert into {access.offers_for_volunteer(caller)}
      (name, districts, exclusive_group, starts_at, ends_at, terms)
    values ({draft.name}, {draft.districts}::text[], {draft.exclusive_group}, {draft.starts_at()},
      {draft.ends_at}, {json.AsText(draft.terms)})
    returning id
    """)))
}

// Adds later versions, and leaves the earlier ones as they were.
fn change_terms(caller: Volunteer, edit tx: Tx, id: Int, change: TermsChange) {
  stored = error.found(tx.find<Stored>(access.offers(), id))
  terms = stored.terms.value.followed_by(change.terms)
    else fail error.bad_request("An offer's kind can't change.")
  offer_admission.check_schedule(terms, stored.ends_at)
  tx.must_change(
    "update {access.offers_for_volunteer(caller)} set terms = {json.AsText(terms)} where id = {id}"
  )
}

data TermsChange is Json { terms: Terms }

fn correct_offer(caller: Volunteer, edit tx: Tx, id: Int, draft: Draft) {
  _ = error.found(tx.find<Stored>(access.offers(), id))
  offer_admission.check_draft(edit tx, draft, replacing: id)
  tx.must_change("""
    update {access.offers_for_volunteer(caller)}
    set name = {draft.name}, districts = {draft.districts}::text[],
      exclusive_group = {draft.exclusive_group}, starts_at = {draft.starts_at()},
      ends_at = {draft.ends_at}, terms = {json.AsText(draft.terms)}
    where id = {id}
    """)
}

fn remove_offer(caller: Volunteer, edit tx: Tx, id: Int) {
  tx.must_change("delete from {access.offers_for_volunteer(caller)} where id = {id}")
}
