// Short ways to write the calculations' inputs.
import time { Date }
import ./offers { Amount, Guarantee, Offer, PerOrder, Streak, Terms }
import ./records { District, Label, OnlinePeriod, Order, Outcome, Rupiah }
import ./times { Minute }

pub fn january(day: Int) -> Date { Date { year: 2027, month: 1, day } }

pub const monday = january(4)

// A time on Monday, or on another `day` of January. Hours from 24 on are the next day's.
pub fn at(hours: Int, minutes: Int = 0, day: Int = 4) -> Minute {
  times.midnight(january(day)) + Minute(hours * 60 + minutes)
}

// Its reference is the time that it was accepted, such as "11:30".
pub fn order(
  accepted_at: Minute,
  minutes: Int = 10,
  outcome: Outcome = :delivered,
  district: District = "tebet",
  fare: Rupiah = 10_000,
) -> Order {
  Order {
    id: Int(accepted_at),
    reference: accepted_at.clock(accepted_at.date()),
    district,
    accepted_at,
    ended_at: accepted_at + Minute(minutes),
    outcome,
    fare,
  }
}

pub fn online(starts_at: Minute, ends_at: Minute, district: District = "tebet") -> OnlinePeriod {
  OnlinePeriod { id: Int(starts_at), district, starts_at, ends_at }
}

// An offer for Tebet.
pub fn offer(id: Int, terms: Terms, ends_at: Minute, group: Label? = none) -> Offer {
  Offer {
    id,
    name: "Offer {id}",
    districts: ["tebet"],
    exclusive_group: group,
    starts_at: terms.starts()[0],
    ends_at,
    terms,
  }
}

pub fn grouped(made: Offer, group: Label = "peak") -> Offer {
  Offer { ..made, exclusive_group: group }
}

pub fn citywide(made: Offer) -> Offer { Offer { ..made, districts: [] } }

// A per-order offer with one version.
pub fn each_order(
  id: Int,
  amount: Amount,
  from: Minute = at(11),
  to: Minute = at(13),
  name: Label? = none,
) -> Offer {
  made = offer(id, :per_order([PerOrder { from, amount }]), to)
  Offer { ..made, name: name else made.name }
}

// A guarantee with one version, whose only condition is time online.
pub fn each_hour(
  id: Int,
  amount: Amount,
  from: Minute = at(11),
  to: Minute = at(12),
  name: Label? = none,
  min_online_minutes: offers.SomeMinutesOfHour = 10,
) -> Offer {
  made = offer(id, :guarantee([Guarantee { from, amount, min_online_minutes }]), to)
  Offer { ..made, name: name else made.name }
}

// One version of a streak's terms.
pub fn needs(
  deliveries: offers.StreakLength,
  from: Minute = at(10),
  max_gap_minutes: u16? = none,
  amount: Amount = 20_000,
) -> Streak {
  Streak { from, amount, deliveries, max_gap_minutes }
}
