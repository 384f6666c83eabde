// A published offer, and which of its terms are in force when.
import error
import json { Json }
import ./records { District, Label, Rupiah }
import ./times { Minute, Span, day, hour }

// The longest that an offer may run, or the offers of one exclusive group taken together.
pub const max_days = 7

pub type Amount = Rupiah where it >= 1
pub type MinutesOfHour = Int where 0 <= it <= hour
pub type SomeMinutesOfHour = MinutesOfHour where it >= 1

// Pays `amount` for each delivered order.
pub data PerOrder is Json { from: Minute, amount: Amount }

// Tops up an hour's fares to `amount`, if the rider met each condition in that hour.
pub data Guarantee is Json {
  from: Minute,
  amount: Amount,
  min_online_minutes: SomeMinutesOfHour,
  min_working_minutes: MinutesOfHour = 0,
  min_deliveries: u8 = 0,
}

pub type StreakLength = Int where 2 <= it <= 1000

// Pays `amount` for each unbroken run of so many deliveries.
pub data Streak is Json {
  from: Minute,
  amount: Amount,
  deliveries: StreakLength,
  max_gap_minutes: u16? = none,
}

// Returns the limit on waits, if a wait of so many minutes is over it.
pub fn Streak.limit_broken_by(self, wait: Int) -> Int? {
  allowed = try @max_gap_minutes
  if wait > allowed { Int(allowed) } else { none }
}

pub trait Dated { start(self) -> Minute }

pub PerOrder is Dated {
  fn start(self) -> Minute { @from }
}

pub Guarantee is Dated {
  fn start(self) -> Minute { @from }
}

pub Streak is Dated {
  fn start(self) -> Minute { @from }
}

// Each version is in force from its own `from` until the next one's, or until the offer ends.
pub type Terms = per_order(List<PerOrder>) | guarantee(List<Guarantee>) | streak(List<Streak>)
pub Terms is Json { is_saved = true }

pub fn Terms.starts(self) -> List<Minute> {
  match self {
    :per_order(versions) => versions.map(version => version.from)
    :guarantee(versions) => versions.map(version => version.from)
    :streak(versions) => versions.map(version => version.from)
  }
}

// Returns none if `later` is for another kind of offer.
pub fn Terms.followed_by(self, later: Terms) -> Terms? {
  // A change never drops or alters a version that an order may have been accepted under.
  claim if self is :per_order(earlier) and later is :per_order(added) {
    result is some(:per_order(all)) and all == earlier + added
  }

  claim if self is :guarantee(earlier) and later is :guarantee(added) {
    result is some(:guarantee(all)) and all == earlier + added
  }

  claim if self is :streak(earlier) and later is :streak(added) {
    result is some(:streak(all)) and all == earlier + added
  }

  match (self, later) {
    (:per_order(first), :per_order(second)) => Terms.per_order(first + second)
    (:guarantee(first), :guarantee(second)) => Terms.guarantee(first + second)
    (:streak(first), :streak(second)) => Terms.streak(first + second)
    else => none
  }
}

pub data Offer {
  id: Int,
  name: Label,
  districts: List<District>,  // Empty if it's for the whole city.
  exclusive_group: Label?,
  starts_at: Minute,  // When the first version of its terms comes into force.
  ends_at: Minute,
  terms: Terms,
}

pub fn Offer.window(self) -> Span { Span { start: @starts_at, end: @ends_at } }

pub fn Offer.covers(self, district: District) -> Bool {
  claim result == (@districts.size == 0 or any listed in @districts { listed == district })

  records.is_among(district, @districts)
}

// The versions are in order of time, so the last that has started is also the latest.
spec fn is_schedule(terms: Terms, ends_at: Minute) -> Bool {
  starts = terms.starts()
  limits = starts + [ends_at]
  1 <= starts.size <= 500
    and (every i in 1..limits.size { limits[i - 1] < limits[i] })
    and Int(ends_at) - Int(starts[0]) <= 7 * 24 * 60
    and (terms is not :guarantee(_) or every limit in limits { Int(limit) % 60 == 0 })
}

// Says why these terms can't be those of an offer that ends at `ends_at`.
pub fn schedule_fault(terms: Terms, ends_at: Minute) -> error.Sentence? {
  claim (result is none) == is_schedule(terms, ends_at)

  starts = terms.starts()
  if not (1 <= starts.size <= 500) { return "An offer needs 1 to 500 versions of its terms." }

  limits = starts + [ends_at]
  for i in 1..limits.size {
    if limits[i] <= limits[i - 1] {
      return "Each version of the terms must start after the one before, and before the offer ends."
    }
  }

  if ends_at - starts[0] > max_days * day { return "An offer can't run for more than 7 days." }
  if terms is :guarantee(_) and limits.any(limit => Int(limit) % hour != 0) {
    return "A guarantee must start, change and end on the hour."
  }

  none
}

// Returns the version of an offer's terms that's in force in the minute `at`.
pub fn in_force<T: Dated + Copy>(versions: [T], ends_at: Minute, at: Minute) -> T? {
  claim (result is not none) == (at < ends_at and versions.any(version => version.start() <= at))
  claim every i in 0..versions.size {
    if versions[i].start() <= at < ends_at
        and every later in i + 1..versions.size { at < versions[later].start() } {
      identical(result, some(versions[i]))
    }
  }

  if at >= ends_at { return none }
  versions[try versions.find_last_where(version => version.start() <= at)]
}

// A part of `versions` that gives the same terms as the whole, for each minute from `from` to `to`.
pub fn in_force_between<T: Dated + Copy>(versions: [T], from: Minute, to: Minute) -> [T] {
  require from <= to
  claim every at in from..=to {
    every ends_at: Minute {
      identical(in_force(result, ends_at, at), in_force(versions, ends_at, at))
    }
  }

  last = versions.find_last_where(version => version.start() <= to) else return versions[..0]
  first = versions[..last + 1].find_last_where(version => version.start() <= from) else 0
  versions[first..last + 1]
}

// When version `i` is in force.
pub fn period_of<T: Dated>(versions: [T], i: Int, ends_at: Minute) -> Span {
  Span { start: versions[i].start(), end: versions.get(i + 1)?.start() else ends_at }
}

// The positions of the versions that are in force at some time within `minutes` of `at`.
pub fn nearby<T: Dated>(versions: [T], ends_at: Minute, at: Minute, minutes: Minute) -> List<Int> {
  var found = List<Int>()
  for i in 0..versions.size {
    period = period_of(versions, i, ends_at)
    if period.start - minutes <= at < period.end + minutes { found.push(i) }
  }

  found
}
