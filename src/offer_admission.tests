import random { Rng }
import tasks
import server/scenarios { Reply }
import ./main { admin, is_saved, sign_up, with_rider }
import ./requests {
  draft_of, enter_offer, enter_order, lunch, monday_statement, post_offer, put_offer,
}
import ./pay/model
import ./pay/offers { Guarantee, Offer, PerOrder, Streak }
import ./pay/records { District }
import ./pay/samples { at, citywide, each_hour, each_order, grouped, offer }
import ./pay/weeks

with main

test "an offer with a fraction of a rupiah, an unknown district or no time is refused" {
  with_rider(_ => {
    for (good, bad) in [("3000", "3000.5"), ("3000", "0"), ("tebet", "tebbet"), ("13:", "11:")] {
      expect admin().post("/offers", draft_of(lunch()).replace(good, bad)).status() == 400
    }
  })
}

test "when two volunteers record one offer at once, it's kept once" {
  with_rider(_ => {
    volunteers = [sign_up("vera", "volunteer"), sign_up("wati", "volunteer")]
    statuses = tasks.map_index(2, i => volunteers[i].post("/offers", draft_of(lunch())).status())
    expect statuses.sorted() == [201, 409]

    expect post_offer(citywide(Offer { ..lunch(), name: "LUNCH" })).text_at("code")
      == "already_entered"
    expect post_offer(Offer { ..lunch(), districts: ["menteng"] }).status() == 201
  })
}

test "a group's offers fall within a week" {
  with_rider(_ => {
    _ = enter_offer(grouped(lunch()))
    on_sunday = each_order(2, 3000, at(11, day: 10), at(13, day: 10), "Lunch")
    expect post_offer(grouped(on_sunday)).status() == 201
    next_monday = each_order(3, 3000, at(11, day: 11), at(13, day: 11), "Lunch")
    expect post_offer(grouped(next_monday)).text_at("code") == "group_too_long"
  })
}

test "an offer with several faults is refused for the one that's checked first" {
  with_rider(_ => {
    _ = enter_offer(grouped(lunch(), "Peak"))
    in_march = each_order(1, 3000, at(24 * 56 + 11), at(24 * 56 + 13), "Lunch")
    for (draft, status, code) in [
      (
        grouped(Offer { ..lunch(), districts: ["tebet", "nowhere"] }, "peak"),
        400,
        "unknown_district",
      ),
      (grouped(lunch(), "peak"), 409, "already_entered"),
      (grouped(in_march, "peak"), 409, "group_in_another_case"),
      (grouped(in_march, "Peak"), 409, "group_too_long"),
    ] {
      refused = post_offer(draft)
      expect refused.status() == status and refused.text_at("code") == code
    }
  })
}

// ## The limit of four groups

// G1 to G4 each have a guarantee from 11:00 to 12:00.
fn add_four_groups(districts: List<District> = []) {
  for id in 1..=4 {
    _ = enter_offer(grouped(Offer { ..each_hour(id, 40_000), districts }, "G{id}"))
  }
}

fn expect_too_many(reply: Reply, groups: [Str]) {
  expect reply.status() == 409 and reply.text_at("code") == "too_many_groups"
  expect groups.all(group => reply.text_at("error").contains(group))
}

test "a fifth group with a guarantee can't have an offer at the same time and place" {
  with_rider(_ => {
    add_four_groups()
    expect_too_many(post_offer(grouped(each_hour(5, 40_000), "G5")), ["G1", "G2", "G3", "G4", "G5"])
    _ = enter_offer(citywide(each_hour(6, 40_000)))
    _ = enter_offer(grouped(citywide(each_hour(7, 40_000, at(12), at(13))), "G5"))
    by_a_minute = citywide(each_order(8, 3000, at(11, 59), at(12, 30)))
    expect_too_many(post_offer(grouped(by_a_minute, "G5")), ["G5"])

    _ = enter_offer(grouped(citywide(each_order(9, 3000, at(11), at(12))), "G6"))
    evening = citywide(each_hour(10, 40_000, at(18), at(19)))
    expect_too_many(post_offer(grouped(evening, "G6")), ["G6"])
  })
}

test "a correction can't bring a fifth group into a district" {
  with_rider(ani => {
    add_four_groups(["tebet"])
    fifth = grouped(each_hour(5, 40_000), "G5")
    id = enter_offer(Offer { ..fifth, districts: ["menteng"] })
    expect_too_many(put_offer(id, citywide(fifth)), ["G1", "G5"])
    expect ani.get("/offers/{id}").json_at("districts") == `["menteng"]`
  })
}

test "a group stops counting when a correction takes away its only guarantee" {
  with_rider(_ => {
    add_four_groups()
    evening = enter_offer(grouped(citywide(each_hour(5, 40_000, at(18), at(19))), "G5"))
    corrected = grouped(citywide(each_order(5, 3000, at(11), at(12))), "G5")
    expect put_offer(evening, corrected).status() == 204

    // G4 keeps an offer at that hour, but its guarantee moves to G6.
    _ = enter_offer(grouped(citywide(each_order(6, 3000, at(11), at(12))), "G4"))
    expect put_offer(4, grouped(citywide(each_hour(4, 40_000)), "G6")).status() == 204
  })
}

test "groups that were saved over the limit can be corrected and removed, but not joined" {
  with_rider(ani => {
    add_four_groups()
    id = enter_offer(citywide(each_hour(5, 40_000)))
    expect is_saved("update offer set exclusive_group = 'G5' where id = {id}")
    _ = enter_order(ani, "A", at(11), at(11, 40))
    expect ani.get(monday_statement).int_at("expected") == 40_000

    expect put_offer(id, grouped(citywide(each_hour(5, 45_000)), "G5")).status() == 204
    expect_too_many(post_offer(grouped(citywide(each_hour(6, 40_000)), "G6")), ["G5", "G6"])
    expect admin().delete("/offers/{id}").status() == 204
  })
}

test "two volunteers at once can't both add the fourth group" {
  with_rider(_ => {
    add_four_groups()
    expect admin().delete("/offers/4").status() == 204
    _ = enter_offer(grouped(citywide(each_order(5, 3000, at(11), at(12))), "G6"))
    drafts = [
      grouped(citywide(each_hour(6, 40_000)), "G5"),
      grouped(citywide(each_hour(7, 40_000, at(18), at(19))), "G6"),
    ]
    expect tasks.map(drafts, draft => post_offer(draft).status()).sorted() == [201, 409]
  })
}

const crowd_names: List<Text> = ["G1", "G2", "G3", "G4", "G5", "G6", "G7"]

// It runs between 11:59 and 15:01. Some overlap others by just a minute.
fn some_crowding_offer(edit rng: Rng, id: Int) -> Offer {
  hour = 12 + rng.below(3)
  (start, end) = (at(hour), at(hour + 1 + rng.below(15 - hour)))
  (from, to) = (at(hour, rng.below(3) - 1), at(hour + 1, rng.below(3) - 1))
  made = match rng.below(4) {
    0 => offer(id, :per_order([PerOrder { from, amount: 1 }]), to)
    1 => offer(id, :streak([Streak { from, amount: 1, deliveries: 2 }]), to)
    else =>
      offer(id, :guarantee([Guarantee { from: start, amount: 1, min_online_minutes: 1 }]), end)
  }

  Offer {
    ..made,
    districts: weeks.districts[..2].filter(_ => rng.below(2) == 0),
    exclusive_group: if rng.below(10) == 0 { none } else { crowd_names[rng.below(7)] },
  }
}

// The first offers are saved as they might have been before there was a limit. Senen isn't listed,
// but may be one day.
test "an offer is refused just if it brings a group to where there are then over four" (seed: u32) {
  set_time_limit(5m)
  var rng = random.new(seed)
  var saved = List.filled_by(6 + rng.below(10), i => some_crowding_offer(edit rng, i + 1))
  with_rider(_ => {
    for offer in saved {
      _ = enter_offer(Offer { ..offer, exclusive_group: none })
      expect is_saved(
        "update offer set exclusive_group = {offer.exclusive_group} where id = {offer.id}"
      )
    }

    for step in 0..25 {
      var drafted = some_crowding_offer(edit rng, 100 + step)
      picked = copy saved.get(rng.below(2 * saved.size + 1))
      others = saved.filter(offer => offer.id != picked?.id)
      if picked is some(old_offer) and rng.below(4) == 0 {
        expect admin().delete("/offers/{old_offer.id}").status() == 204
        saved = others
        continue
      }

      if picked is some(old_offer) and rng.below(2) == 0 {
        drafted.exclusive_group = old_offer.exclusive_group
      }

      reply = if picked is some(old_offer) {
        put_offer(old_offer.id, drafted)
      } else {
        post_offer(drafted)
      }

      crowds = model.crowds(
        saved,
        others + [drafted],
        ["tebet", "menteng", "senen"],
        at(11, 59),
        at(15, 1),
      )
      if crowds.is_empty() {
        expect reply.status() == if picked is none { 201 } else { 204 }
        saved = others + [Offer { ..drafted, id: picked?.id else reply.int_at("id") }]
      } else {
        expect_too_many(reply, [])
        expect crowds.has(Set.of(crowd_names.filter(name => reply.text_at("error").contains(name))))
      }
    }
  })
}
