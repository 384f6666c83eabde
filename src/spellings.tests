// A name in another case, or with a space at either end, mustn't make the same work pay twice.
import random { Rng }
import sql
import tasks
import ./main { admin, is_saved, sign_up, with_rider, with_saved_rows }
import ./requests {
  draft_of, enter_offer, enter_order, lunch, monday_statement, post_offer, put_offer,
}
import ./pay/offers { Offer }
import ./pay/samples { at, each_order, grouped }

with main

test "a group isn't given a second spelling in another case" {
  with_rider(ani => {
    first = enter_offer(grouped(lunch(), "Peak"))
    rain = Offer { ..lunch(), name: "Rain" }
    refused = post_offer(grouped(rain, "peak"))
    expect refused.status() == 409 and refused.text_at("code") == "group_in_another_case"
    expect refused.text_at("error").contains("Peak")

    second = enter_offer(grouped(rain, "Peak"))
    expect put_offer(second, grouped(rain, "PEAK")).status() == 409
    expect admin().delete("/offers/{second}").status() == 204
    expect put_offer(first, grouped(lunch(), "PEAK")).status() == 204
    expect ani.get("/offers/{first}").text_at("exclusive_group") == "PEAK"
  })
}

test "an order isn't entered again in another case" {
  with_rider(ani => {
    _ = enter_order(ani, "A1", at(11), at(11, 20))
    refused = enter_order(ani, "a1", at(11), at(11, 20))
    expect refused.status() == 409 and refused.text_at("code") == "already_entered"

    listed = ani.get("/orders?from=2027-01-04")
    expect listed.int_at("items.size") == 1 and listed.text_at("items.0.reference") == "A1"
    expect enter_order(sign_up("budi"), "a1", at(11), at(11, 20)).status() == 201
  })
}

test "no kind of space at either end makes a second order, offer or group" {
  with_rider(ani => {
    _ = enter_order(ani, "A", at(11), at(11, 20))
    _ = enter_offer(grouped(lunch()))
    rival = draft_of(grouped(Offer { ..lunch(), name: "Rain" }))
    for space in [" ", "\u{a0}", "\u{202f}", "\u{3000}"] {
      for (before, after) in [(space, ""), ("", space)] {
        expect enter_order(ani, "{before}A{after}", at(11), at(11, 20)).status() == 400
        for body in [
          draft_of(lunch()).replace("Lunch", "{before}Lunch{after}"),
          rival.replace("peak", "{before}peak{after}"),
        ] {
          expect admin().post("/offers", body).status() == 400
        }
      }
    }

    expect ani.get(monday_statement).int_at("expected") == 13_000
  })
}

fn some_casing(edit rng: Rng, name: Str) -> Text {
  name.chars.map(c => if rng.below(2) == 0 { "{c}" } else { "{c}".upper_ascii() }).join("")
}

// Several people enter the same records at once. A volunteer whose group is refused tries again
// with the spelling that's saved.
test "however names are capitalized, the same work is paid once" (seed: u32) {
  var rng = random.new(seed)
  references = List.filled_by(3, _ => some_casing(edit rng, "ab-1"))
  drafts = List.filled_by(4, i => {
    (name, amount) = [("lunch", 3000), ("rain", 4000)][i % 2]
    made = each_order(i, amount, name: some_casing(edit rng, name))
    grouped(made, some_casing(edit rng, "peak"))
  })

  with_rider(ani => {
    _ = tasks.map(references, reference => enter_order(ani, reference, at(11), at(11, 20)).status())
    _ = tasks.map(drafts, draft => post_offer(draft).status())

    saved = ani.get("/offers?from=2027-01-04").text_at("items.0.exclusive_group")
    for draft in drafts { _ = post_offer(grouped(draft, saved)) }

    expect ani.get(monday_statement).int_at("expected") == 14_000
  })
}

test "an order that was saved with a no-break space can still be read" {
  with_rider(ani => {
    _ = enter_order(ani, "A", at(11), at(11, 20))
    expect is_saved("update delivery_order set reference = reference || chr(160) where id = 1")
    expect ani.get(monday_statement).int_at("expected") == 10_000
  })
}

test "names that were saved in two cases give the same total, and can be removed" {
  rows: List<Sql> = [
    """
      insert into district values ('tebet');
      insert into offer (name, districts, exclusive_group, starts_at, ends_at, terms)
      select name, '\{}', name, '2027-01-04T11:00+07', '2027-01-04T13:00+07',
        '\{"per_order":[\{"from":"2027-01-04T11:00:00+07:00","amount":3000}]}'
      from unnest(array['Peak', 'peak']) name;
      insert into delivery_order (rider_id, reference, district, accepted_at, ended_at, outcome, fare)
      select 1, reference, 'tebet', '2027-01-04T11:00+07', '2027-01-04T11:20+07', 'delivered', 10000
      from unnest(array['A1', 'a1']) reference
      """,
  ]

  with_saved_rows(rows, before: "offer_by_lower_group", () => {
    expect admin().get(monday_statement).int_at("expected") == 32_000
    expect admin().delete("/orders/2").status() == 204
      and admin().delete("/offers/2").status() == 204
    expect admin().get(monday_statement).int_at("expected") == 13_000
  })
}
