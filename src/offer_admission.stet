// The rules that a new or corrected offer has to meet before it's saved.
import error
import json { Json }
import sql
import server/db { Tx }
import ./access
import ./api
import ./districts
import ./saved_offers
import ./pay/crowding { Slot }
import ./pay/offers { Terms }
import ./pay/records { District, Label, NewLabel }
import ./pay/times { Minute, Span }

pub data Draft is Json {
  name: NewLabel,
  districts: List<District>,
  exclusive_group: NewLabel? = none,
  ends_at: Minute,
  terms: Terms,
}

// Returns when the offer starts.
pub fn check_schedule(terms: Terms, ends_at: Minute) -> Minute {
  if offers.schedule_fault(terms, ends_at) is some(fault) { fail error.bad_request(fault) }
  terms.starts()[0]
}

// Returns when the offer starts.
pub fn check_draft(edit tx: Tx, draft: Draft, replacing: Int?) -> Minute {
  window = Span { start: check_schedule(draft.terms, draft.ends_at), end: draft.ends_at }
  districts.check_listed(edit tx, draft.districts)

  // If two volunteers record one offer, or a change is entered as a new offer, it would pay twice.
  twin = tx.one<Int>("""
    select id from {saved_offers.overlapping(window)}
    where id is distinct from {replacing} and lower(name) = lower({draft.name})
      and (districts && {draft.districts}::text[]
        or cardinality(districts) = 0 or {draft.districts.is_empty()})
    limit 1
    """)

  if twin is some(id) {
    fail error.conflict(
      "Offer {id} has that name, at that time and place.",
      code: "already_entered",
    )
  }

  // A statement loads the whole of each group that it touches, so a group can't go on for ever.
  longest = Minute(offers.max_days * times.day)
  distant = tx.one<Int>("""
    select id from {access.offers()}
    where id is distinct from {replacing} and exclusive_group = {draft.exclusive_group}
      and (starts_at < {window.end - longest} or ends_at > {window.start + longest})
    limit 1
    """)

  if distant is not none {
    fail error.conflict(
      "A group's offers must fall within 7 days. Give this one's group a new name.",
      code: "group_too_long",
    )
  }

  if draft.exclusive_group is some(group) {
    check_spelling(edit tx, group, replacing)
    slot = Slot {
      exclusive_group: group,
      districts: draft.districts,
      starts_at: window.start,
      ends_at: window.end,
    }

    check_room(edit tx, slot, is_guarantee: draft.terms is :guarantee(_), replacing: replacing)
  }

  window.start
}

// Groups are matched by their exact names, so the offers of "Peak" and "peak" would add up.
fn check_spelling(edit tx: Tx, group: Label, replacing: Int?) {
  saved = tx.one<Text>("""
    select exclusive_group from {access.offers()}
    where id is distinct from {replacing}
      and lower(exclusive_group) = lower({group}) and exclusive_group <> {group}
    limit 1
    """)
    else return

  fail api.naming(
    error.conflict(code: "group_in_another_case"),
    `That group is saved as {names}. Spell it that way, or give this one another name.`,
    [saved],
  )
}

// Only the draft's own group can come to count where it didn't before.
fn check_room(edit tx: Tx, drafted: Slot, is_guarantee: Bool, replacing: Int?) {
  group = drafted.exclusive_group
  guarantees = access.offers().where("terms ? 'guarantee'")
  own_guarantees = tx.all<Int>("select id from {guarantees} where exclusive_group = {group}")
  if not is_guarantee and own_guarantees.all(id => id == replacing) { return }

  // A group's first guarantee makes all of its offers count.
  var added: List<Slot> = [drafted]
  if own_guarantees.is_empty() {
    added += tx.all<Slot>("""
      select exclusive_group, districts, starts_at, ends_at from {access.offers()}
      where exclusive_group = {group} and id is distinct from {replacing}
      """)
  }

  var span = drafted.span()
  for slot in added { span = span.widened_to(slot.span()) }

  // This is the draft's group as it was, and the other groups as they will be.
  stands: sql.Fragment<Slot> = "(exclusive_group = {group} or id is distinct from {replacing})"
  standing = tx.all<Slot>("""
    select exclusive_group, districts, starts_at, ends_at from {saved_offers.overlapping(span)}
    where {stands} and exclusive_group in (select exclusive_group from {guarantees} where {stands})
    """)

  crowd = crowding.find_crowd(group, added, standing) else return
  fail api.naming(
    error.conflict(code: "too_many_groups"),
    `At most four groups with a guarantee may run at one time and place. This would make it {names}.`,
    crowd,
  )
}
