// Short ways to write the calculations' inputs.
import time { Date }
import ./offers { Offer, Terms }
import ./records { District, OnlinePeriod, Order, Outcome, Rupiah }
import ./times { Minute }

pub const monday = Date { year: 2027, month: 1, day: 4 }

// A time on Monday. Hours from 24 on are Tuesday's.
pub fn at(hours: Int, minutes: Int = 0) -> Minute {
  times.midnight(monday) + Minute(hours * 60 + minutes)
}

// Its reference is the time that it was accepted, such as "11:30".
pub fn order(
  accepted_at: Minute,
  minutes: Int = 10,
  outcome: Outcome = :delivered,
  district: District = "tebet",
  fare: Rupiah = 10_000,
) -> Order {
  Order {
    id: Int(accepted_at),
    reference: accepted_at.clock(accepted_at.date()),
    district,
    accepted_at,
    ended_at: accepted_at + Minute(minutes),
    outcome,
    fare,
  }
}

pub fn online(starts_at: Minute, ends_at: Minute, district: District = "tebet") -> OnlinePeriod {
  OnlinePeriod { id: Int(starts_at), district, starts_at, ends_at }
}

// An offer for Tebet.
pub fn offer(id: Int, terms: Terms, ends_at: Minute, group: records.Label? = none) -> Offer {
  Offer {
    id,
    name: "Offer {id}",
    districts: ["tebet"],
    exclusive_group: group,
    starts_at: terms.starts()[0],
    ends_at,
    terms,
  }
}
