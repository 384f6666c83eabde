// Finds the saved offers by time and place, and loads those that a statement needs.
import json { Json }
import sql { Row }
import server/db { Tx }
import server/row
import ./access
import ./pay/offers { Offer, Terms }
import ./pay/records { District, Label }
import ./pay/times { Minute, Span }

pub data Stored is Json, Row {
  id: Int,
  name: Label,
  districts: List<District>,
  exclusive_group: Label?,
  starts_at: Minute,
  ends_at: Minute,
  terms: json.AsText<Terms>,
}

fn Stored.offer(self) -> Offer {
  Offer {
    id: @id,
    name: @name,
    districts: @districts,
    exclusive_group: @exclusive_group,
    starts_at: @starts_at,
    ends_at: @ends_at,
    terms: @terms.value,
  }
}

// A bonus in `span` can depend on work outside it, as when a streak runs past midnight. So this
// widens it to hold the whole of each offer that it touches, and of that offer's group.
pub fn reach(edit tx: Tx, span: Span) -> Span {
  extent = row.required(tx.one<Extent>("""
    select min(starts_at) as earliest, max(ends_at) as latest
    from (
      select starts_at, ends_at from {overlapping(span)}
      union all
      select starts_at, ends_at from {access.offers()}
      where exclusive_group in (select exclusive_group from {overlapping(span)})
    ) related
    """))

  (some(start), some(end)) = (extent.earliest, extent.latest) else return span
  span.widened_to(Span { start, end })
}

data Extent is Row { earliest: Minute?, latest: Minute? }

// Loads the offers that run during `span` in any of these districts, oldest first.
pub fn load(edit tx: Tx, span: Span, names: [District]) -> List<Offer> {
  rows = in_districts(overlapping(span), names)
  tx.all<Stored>("select * from {rows} order by id").map(stored => stored.offer())
}

pub fn in_districts(rows: sql.Rows<Stored>, names: [District]) -> sql.Rows<Stored> {
  rows.where("cardinality(districts) = 0 or districts && {names}::text[]")
}

pub fn overlapping(span: Span) -> sql.Rows<Stored> {
  // The first test follows from the second, and lets the index skip old offers.
  earliest = span.start - offers.max_days * times.day
  access.offers()
    .where("starts_at > {earliest} and ends_at > {span.start} and starts_at < {span.end}")
}
