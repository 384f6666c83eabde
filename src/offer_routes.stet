// Volunteers record the published offers, and every rider may read them.
import error
import json { Json }
import sql { Row }
import server/db { Page, Tx }
import server/http { Created }
import server/row
import server/verbs { Verbs }
import ./access { Rider, Volunteer }
import ./api { Added, Dates, Only, Paging }
import ./districts
import ./pay/crowding { Slot }
import ./pay/offers { Offer, Terms }
import ./pay/records { District, Label, NewLabel }
import ./pay/times { Minute, Span }

pub fn add_routes(edit router: http.Router<Text>) {
  claim before http.Router.adds(_, route, _) { route.entry is :staff or not route.writes }

  router.read("GET /offers", list_offers)
  router.query("GET /offers/:id", show_offer)
  router.change("POST /offers", add_offer)
  router.change("POST /offers/:id/terms", change_terms)
  router.change("PUT /offers/:id", correct_offer)
  router.change("DELETE /offers/:id", remove_offer)
}

pub data Stored is Json, Row {
  id: Int,
  name: Label,
  districts: List<District>,
  exclusive_group: Label?,
  starts_at: Minute,
  ends_at: Minute,
  terms: json.AsText<Terms>,
}

fn Stored.offer(self) -> Offer {
  Offer {
    id: @id,
    name: @name,
    districts: @districts,
    exclusive_group: @exclusive_group,
    starts_at: @starts_at,
    ends_at: @ends_at,
    terms: @terms.value,
  }
}

// A bonus in `span` can depend on work outside it, as when a streak runs past midnight. So this
// widens it to hold the whole of each offer that it touches, and of that offer's group.
pub fn reach(edit tx: Tx, span: Span) -> Span {
  extent = row.required(tx.one<Extent>("""
    select min(starts_at) as earliest, max(ends_at) as latest
    from (
      select starts_at, ends_at from {overlapping(span)}
      union all
      select starts_at, ends_at from {access.offers()}
      where exclusive_group in (select exclusive_group from {overlapping(span)})
    ) related
    """))

  (some(start), some(end)) = (extent.earliest, extent.latest) else return span
  span.widened_to(Span { start, end })
}

data Extent is Row { earliest: Minute?, latest: Minute? }

// Loads the offers that run during `span` in any of these districts, oldest first.
pub fn load(edit tx: Tx, span: Span, names: [District]) -> List<Offer> {
  rows = in_districts(overlapping(span), names)
  tx.all<Stored>("select * from {rows} order by id").map(stored => stored.offer())
}

fn in_districts(rows: sql.Rows<Stored>, names: [District]) -> sql.Rows<Stored> {
  rows.where("cardinality(districts) = 0 or districts && {names}::text[]")
}

fn overlapping(span: Span) -> sql.Rows<Stored> {
  // The first test follows from the second, and lets the index skip old offers.
  earliest = span.start - offers.max_days * times.day
  access.offers()
    .where("starts_at > {earliest} and ends_at > {span.start} and starts_at < {span.end}")
}

data Filter is http.Query { district: District? = none }

type Search {}
Search is api.QueryNames { names = ["from", "to", "district", "after", "limit"] }

fn list_offers(
  _: Rider,
  _: Only<Search>,
  dates: Dates,
  filter: Filter,
  paging: Paging,
) -> Page<Stored> {
  var rows = overlapping(dates.span())
  if filter.district is some(district) { rows = in_districts(rows, [district]) }

  db.page<Stored>(rows, "starts_at, id", paging.page())
}

fn show_offer(_: Rider, edit tx: Tx, id: Int) -> Stored {
  error.found(tx.find<Stored>(access.offers(), id))
}

data Draft is Json {
  name: NewLabel,
  districts: List<District>,
  exclusive_group: NewLabel? = none,
  ends_at: Minute,
  terms: Terms,
}

fn add_offer(caller: Volunteer, edit tx: Tx, draft: Draft) -> Created<Added> {
  starts_at = check_draft(edit tx, draft, replacing: none)
  Created(row.required(tx.execute_one<Added>("""
    insert into {access.offers_for_volunteer(caller)}
      (name, districts, exclusive_group, starts_at, ends_at, terms)
    values ({draft.name}, {draft.districts}::text[], {draft.exclusive_group}, {starts_at},
      {draft.ends_at}, {json.AsText(draft.terms)})
    returning id
    """)))
}

// Adds later versions, and leaves the earlier ones as they were.
fn change_terms(caller: Volunteer, edit tx: Tx, id: Int, change: TermsChange) {
  stored = error.found(tx.find<Stored>(access.offers(), id))
  terms = stored.terms.value.followed_by(change.terms)
    else fail error.bad_request("An offer's kind can't change.")
  _ = check_schedule(terms, stored.ends_at)
  tx.must_change(
    "update {access.offers_for_volunteer(caller)} set terms = {json.AsText(terms)} where id = {id}"
  )
}

data TermsChange is Json { terms: Terms }

fn correct_offer(caller: Volunteer, edit tx: Tx, id: Int, draft: Draft) {
  _ = error.found(tx.find<Stored>(access.offers(), id))
  starts_at = check_draft(edit tx, draft, replacing: id)
  tx.must_change("""
    update {access.offers_for_volunteer(caller)}
    set name = {draft.name}, districts = {draft.districts}::text[],
      exclusive_group = {draft.exclusive_group}, starts_at = {starts_at}, ends_at = {draft.ends_at},
      terms = {json.AsText(draft.terms)}
    where id = {id}
    """)
}

fn remove_offer(caller: Volunteer, edit tx: Tx, id: Int) {
  tx.must_change("delete from {access.offers_for_volunteer(caller)} where id = {id}")
}

// Returns when the offer starts.
fn check_schedule(terms: Terms, ends_at: Minute) -> Minute {
  if offers.schedule_fault(terms, ends_at) is some(fault) { fail error.bad_request(fault) }
  terms.starts()[0]
}

// Returns when the offer starts.
fn check_draft(edit tx: Tx, draft: Draft, replacing: Int?) -> Minute {
  window = Span { start: check_schedule(draft.terms, draft.ends_at), end: draft.ends_at }
  districts.check_listed(edit tx, draft.districts)

  // If two volunteers record one offer, or a change is entered as a new offer, it would pay twice.
  twin = tx.one<Int>("""
    select id from {overlapping(window)}
    where id is distinct from {replacing} and lower(name) = lower({draft.name})
      and (districts && {draft.districts}::text[]
        or cardinality(districts) = 0 or {draft.districts.is_empty()})
    limit 1
    """)

  if twin is some(id) {
    fail error.conflict(
      "Offer {id} has that name, at that time and place.",
      code: "already_entered",
    )
  }

  // A statement loads the whole of each group that it touches, so a group can't go on for ever.
  longest = Minute(offers.max_days * times.day)
  distant = tx.one<Int>("""
    select id from {access.offers()}
    where id is distinct from {replacing} and exclusive_group = {draft.exclusive_group}
      and (starts_at < {window.end - longest} or ends_at > {window.start + longest})
    limit 1
    """)

  if distant is not none {
    fail error.conflict(
      "A group's offers must fall within 7 days. Give this one's group a new name.",
      code: "group_too_long",
    )
  }

  if draft.exclusive_group is some(group) {
    check_spelling(edit tx, group, replacing)
    slot = Slot {
      exclusive_group: group,
      districts: draft.districts,
      starts_at: window.start,
      ends_at: window.end,
    }

    check_room(edit tx, slot, is_guarantee: draft.terms is :guarantee(_), replacing: replacing)
  }

  window.start
}

// Groups are matched by their exact names, so the offers of "Peak" and "peak" would add up.
fn check_spelling(edit tx: Tx, group: Label, replacing: Int?) {
  saved = tx.one<Text>("""
    select exclusive_group from {access.offers()}
    where id is distinct from {replacing}
      and lower(exclusive_group) = lower({group}) and exclusive_group <> {group}
    limit 1
    """)
    else return

  fail api.naming(
    error.conflict(code: "group_in_another_case"),
    `That group is saved as {names}. Spell it that way, or give this one another name.`,
    [saved],
  )
}

// Only the draft's own group can come to count where it didn't before.
fn check_room(edit tx: Tx, drafted: Slot, is_guarantee: Bool, replacing: Int?) {
  group = drafted.exclusive_group
  guarantees = access.offers().where("terms ? 'guarantee'")
  own_guarantees = tx.all<Int>("select id from {guarantees} where exclusive_group = {group}")
  if not is_guarantee and own_guarantees.all(id => id == replacing) { return }

  // A group's first guarantee makes all of its offers count.
  var added: List<Slot> = [drafted]
  if own_guarantees.is_empty() {
    added += tx.all<Slot>("""
      select exclusive_group, districts, starts_at, ends_at from {access.offers()}
      where exclusive_group = {group} and id is distinct from {replacing}
      """)
  }

  var span = drafted.span()
  for slot in added { span = span.widened_to(slot.span()) }

  // This is the draft's group as it was, and the other groups as they will be.
  stands: sql.Fragment<Slot> = "(exclusive_group = {group} or id is distinct from {replacing})"
  standing = tx.all<Slot>("""
    select exclusive_group, districts, starts_at, ends_at from {overlapping(span)}
    where {stands} and exclusive_group in (select exclusive_group from {guarantees} where {stands})
    """)

  crowd = crowding.find_crowd(group, added, standing) else return
  fail api.naming(
    error.conflict(code: "too_many_groups"),
    `At most four groups with a guarantee may run at one time and place. This would make it {names}.`,
    crowd,
  )
}
