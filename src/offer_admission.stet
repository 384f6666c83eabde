// The rules that a new or corrected offer has to meet before it's saved.
import error
import json { Json }
import sql
import server/db { Tx }
import ./access
import ./api
import ./districts
import ./saved_offers
import ./pay/crowding { Slot }
import ./pay/offers { Terms }
import ./pay/records { District, Label, NewLabel }
import ./pay/times { Minute, Span }

pub data Draft is Json {
  name: NewLabel,
  districts: List<District>,
  exclusive_group: NewLabel? = none,
  ends_at: Minute,
  terms: Terms,
}

// Its schedule must have been checked, or it may have no versions.
pub fn Draft.starts_at(self) -> Minute { @terms.starts()[0] }

fn Draft.window(self) -> Span { Span { start: @starts_at(), end: @ends_at } }

// Refuses the draft for the first rule that it breaks. In a correction, `replacing` is the id of
// the offer that it's to replace.
pub fn check_draft(edit tx: Tx, draft: Draft, replacing: Int?) {
  check_schedule(draft.terms, draft.ends_at)
  districts.check_listed(edit tx, draft.districts)
  check_not_entered(edit tx, draft, replacing)

  group = draft.exclusive_group else return
  check_group_length(edit tx, group, draft.window(), replacing)
  check_spelling(edit tx, group, replacing)
  check_room(edit tx, group, draft, replacing)
}

pub fn check_schedule(terms: Terms, ends_at: Minute) {
  if offers.schedule_fault(terms, ends_at) is some(fault) { fail error.bad_request(fault) }
}

// If two volunteers record one offer, or a change is entered as a new offer, it would pay twice.
fn check_not_entered(edit tx: Tx, draft: Draft, replacing: Int?) {
  twin = tx.one<Int>("""
    select id from {saved_offers.overlapping(draft.window())}
    where id is distinct from {replacing} and lower(name) = lower({draft.name})
      and (districts && {draft.districts}::text[]
        or cardinality(districts) = 0 or {draft.districts.is_empty()})
    limit 1
    """)

  if twin is some(id) {
    fail error.conflict(
      "Offer {id} has that name, at that time and place.",
      code: "already_entered",
    )
  }
}

// A statement loads the whole of each group that it touches, so a group can't go on for ever.
fn check_group_length(edit tx: Tx, group: Label, window: Span, replacing: Int?) {
  longest = Minute(offers.max_days * times.day)
  distant = tx.one<Int>("""
    select id from {access.offers()}
    where id is distinct from {replacing} and exclusive_group = {group}
      and (starts_at < {window.end - longest} or ends_at > {window.start + longest})
    limit 1
    """)

  if distant is not none {
    fail error.conflict(
      "A group's offers must fall within 7 days. Give this one's group a new name.",
      code: "group_too_long",
    )
  }
}

// Groups are matched by their exact names, so the offers of "Peak" and "peak" would add up.
fn check_spelling(edit tx: Tx, group: Label, replacing: Int?) {
  saved = tx.one<Text>("""
    select exclusive_group from {access.offers()}
    where id is distinct from {replacing}
      and lower(exclusive_group) = lower({group}) and exclusive_group <> {group}
    limit 1
    """)
    else return

  fail api.quoting(
    error.conflict(code: "group_in_another_case"),
    `That group is saved as {quoted}. Spell it that way, or give this one another name.`,
    [saved],
  )
}

// Only the groups with a guarantee count toward the limit in pay/crowding.stet.
fn check_room(edit tx: Tx, group: Label, draft: Draft, replacing: Int?) {
  arriving = find_arriving(edit tx, group, draft, replacing)
  if arriving.is_empty() { return }

  var span = draft.window()
  for slot in arriving { span = span.widened_to(slot.span()) }

  present = find_present(edit tx, group, span, replacing)
  crowd = crowding.find_crowd(group, arriving, present) else return
  fail api.quoting(
    error.conflict(code: "too_many_groups"),
    `At most four groups with a guarantee may run at one time and place. This would make it {quoted}.`,
    crowd,
  )
}

fn guarantees() -> sql.Rows<saved_offers.Stored> { access.offers().where("terms ? 'guarantee'") }

// The slots that would begin to count if the draft were saved. They're all of its own group.
fn find_arriving(edit tx: Tx, group: Label, draft: Draft, replacing: Int?) -> List<Slot> {
  saved_guarantees = tx.all<Int>("select id from {guarantees()} where exclusive_group = {group}")
  will_count = draft.terms is :guarantee(_) or saved_guarantees.any(id => id != replacing)
  if not will_count { return [] }

  var arriving: List<Slot> = [
    Slot {
      exclusive_group: group,
      districts: draft.districts,
      starts_at: draft.starts_at(),
      ends_at: draft.ends_at,
    },
  ]

  // A group's first guarantee makes all of its other offers count too.
  if saved_guarantees.is_empty() {
    arriving += tx.all<Slot>("""
      select exclusive_group, districts, starts_at, ends_at from {access.offers()}
      where exclusive_group = {group} and id is distinct from {replacing}
      """)
  }

  arriving
}

// The slots in `span` that already count. An offer that's corrected within `group` is among them as
// it was, so the group keeps the room that it had. One that's moving from another group is left
// out, and so is the rest of that group if this was its only guarantee.
fn find_present(edit tx: Tx, group: Label, span: Span, replacing: Int?) -> List<Slot> {
  stays_in_its_group: sql.Fragment<Slot> =
    "(exclusive_group = {group} or id is distinct from {replacing})"
  tx.all<Slot>("""
    select exclusive_group, districts, starts_at, ends_at from {saved_offers.overlapping(span)}
    where {stays_in_its_group}
      and exclusive_group in (select exclusive_group from {guarantees()} where {stays_in_its_group})
    """)
}
