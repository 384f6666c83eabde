// Draws short, busy nights that run past midnight, so that the rules meet each other often, and
// compares their statements with the plain version's.
import random { Rng }
import ./awards { rupiah }
import ./explanations { orders_named, read_times }
import ./model
import ./offers { Guarantee, Offer, PerOrder, Streak }
import ./records { OnlinePeriod, Order }
import ./samples { at, grouped, monday, offer, online, order }
import ./statement { Bonus, Day, draw_up }
import ./work { Work }

pub fn some_district(edit rng: Rng) -> records.District {
  if rng.below(6) == 0 { "menteng" } else { "tebet" }
}

pub fn some_order(edit rng: Rng, id: Int) -> Order {
  outcome: records.Outcome = match rng.below(10) {
    0 => :cancelled_by_rider
    1 => :cancelled_by_customer
    else => :delivered
  }

  accepted_at = at(22, 50 + 5 * rng.below(28) - rng.below(2))
  Order { ..order(accepted_at, rng.below(40), outcome, some_district(edit rng), rng.below(9)), id }
}

pub fn some_offer(edit rng: Rng, id: Int) -> Offer {
  first_hour = 22 + rng.below(2)
  hours = [at(first_hour), at(first_hour + 1)]
  starts = [at(23, rng.below(30)), at(23, 30 + rng.below(40))]
  terms: offers.Terms = match rng.below(3) {
    0 => :per_order(starts.map(from => PerOrder { from, amount: 1 + rng.below(9) }))
    1 => :streak(starts.map(from => Streak {
      from,
      amount: 1 + rng.below(25),
      deliveries: 2 + rng.below(2),
      max_gap_minutes: if rng.below(2) == 0 { none } else { u16(rng.below(15)) },
    }))
    else => :guarantee(hours.map(from => Guarantee {
      from,
      amount: 1 + rng.below(50),
      min_online_minutes: 1 + rng.below(60),
      min_working_minutes: rng.below(40),
      min_deliveries: u8(rng.below(3)),
    }))
  }

  ends_at = if terms is :guarantee(_) { at(25) } else { at(24, 10 + rng.below(50)) }
  var made = offer(id, terms, ends_at)
  if rng.below(3) == 0 { made.districts = [] }
  if rng.below(4) > 0 { grouped(made) } else { made }
}

pub data Night { published: List<Offer>, orders: List<Order>, periods: List<OnlinePeriod> }

// It has two groups, and an offer may copy another's terms, so that they tie.
pub fn some_night(edit rng: Rng) -> Night {
  var published = List<Offer>()
  for id in 0..=rng.below(7) {
    is_copy = id > 0 and rng.below(4) == 0
    like = if is_copy { copy published[rng.below(id)] } else { some_offer(edit rng, id) }
    made = Offer { ..like, id, name: "Offer {id}", exclusive_group: none }
    published.push(match rng.below(4) {
      0 => made
      1 => grouped(made, "rain")
      else => grouped(made)
    })
  }

  Night {
    published,
    orders: List.filled_by(rng.below(13), id => {
      Order { ..some_order(edit rng, id), reference: "R{id}" }
    }),
    periods: List.filled_by(rng.below(3), _ => {
      online(at(22, rng.below(120)), at(24, rng.below(70)), some_district(edit rng))
    }),
  }
}

// The rider is online throughout, and up to three groups would top up each hour.
pub fn some_contested_night(edit rng: Rng) -> Night {
  var night = some_night(edit rng)
  night.periods = [online(at(22), at(25))]
  groups: List<records.Label> = ["peak", "rain", "late"]
  for group in groups {
    id = night.published.size
    terms = Guarantee {
      from: at(22 + rng.below(3)),
      amount: 10 + rng.below(40),
      min_online_minutes: 1,
    }

    night.published.push(offer(id, :guarantee([terms]), at(25), group))
    night.published.push(grouped(some_offer(edit rng, id + 1), group))
  }

  night
}

pub fn days_of(night: Night) -> List<Day> {
  draw_up([monday, at(24).date()], night.published, Work(night.orders, night.periods)).days
}

fn expect_same_bonuses(shown: [Bonus], wanted: [model.Earned]) {
  expect shown.map(bonus => (bonus.offer_id, Int(bonus.amount), bonus.orders))
    == wanted.map(bonus => (bonus.offer_id, bonus.amount, bonus.orders.map(id => "R{id}")))
}

pub fn expect_plain_days(night: Night) {
  days = days_of(night)
  plain = days.map(day => model.day(day.date, night.published, night.orders, night.periods))
  paid = plain.flat_map(day => day.bonuses)
  for i, day in days {
    wanted = plain[i]
    expect day.online_minutes == wanted.done.online_minutes
    expect day.working_minutes == wanted.done.working_minutes
    expect day.deliveries == wanted.done.deliveries and day.fares == wanted.done.fares
    expect_same_bonuses(day.bonuses, wanted.bonuses)
    expect_same_bonuses(day.set_aside, wanted.set_aside)

    // A bonus is only said to give way to those that she does get.
    for k, loser in wanted.set_aside {
      for other in night.published {
        expect day.set_aside[k].explanation.replace(",", " ").contains("{other.name} ")
          == paid.any(bonus => bonus.offer_id == other.id and model.clash(bonus, loser))
      }
    }
  }
}

// This is for the guarantees and the streaks.
pub fn expect_plain_misses(night: Night) {
  days = days_of(night)
  paid =
    days.flat_map(day => model.day(day.date, night.published, night.orders, night.periods).bonuses)

  for made in night.published.filter(each => each.terms is not :per_order(_)) {
    wanted = model.missed(made, paid, night.orders, night.periods)
    shown = days.flat_map(day => {
      day.near_misses.filter(miss => miss.offer_id == made.id).map(miss => (day.date, miss))
    })

    expect shown.map(((date, miss)) => (date, miss.reason, miss.amount, miss.orders)) == wanted.map(
      miss => (miss.at.date(), miss.reason, miss.amount, miss.orders.map(id => "R{id}"))
    )

    for i, miss in wanted {
      explanation = shown[i].1.explanation
      expect explanation.contains("had to count") == (miss.blame is :had_to_count(_))
      if miss.blame is :had_to_count(id) | :other_terms(id, _) {
        expect orders_named(explanation) == ["R{id}"]
      }

      if miss.blame is :other_terms(_, time) {
        expect read_times(explanation, shown[i].0) == [time]
      }

      taken = miss.rivals.sum(bonus => bonus.amount)
      expect explanation.contains("{rupiah(miss.amount + taken)}, less the {rupiah(taken)} ")
        == (taken > 0)
      for other in night.published {
        expect explanation.contains("{other.name} ")
          == miss.rivals.any(bonus => bonus.offer_id == other.id)
      }
    }
  }
}
