// The terms in which `draw_up` claims that a statement is right, and what follows for a rider.
part of statement

// Each minute is counted once, however many orders or periods it's in.
spec fn Day.has_figures_of(self, work: Work) -> Bool {
  span = Span.of_day(@date)
  orders = work.orders.filter(order => span.has(order.accepted_at))
  @working_minutes == work.count_working(span, [])
    and @online_minutes == work.count_online(span, [])
    and @deliveries == orders.count(order => order.outcome is :delivered)
    and @fares == orders.sum(order => order.fare)
    and by_district.lists_the_districts(@districts, work.orders, span)
    and by_district.add_up_to_the_day(@districts, work, span)
    and every share in @districts { share.has_figures_of(work.orders, span) }
}

spec fn Day.adds_up(self) -> Bool {
  @expected == @fares + @bonuses.sum(bonus => bonus.amount)
    and @missing == max(@expected - @paid, 0)
    and @overpaid == max(@paid - @expected, 0)
    and @missing_payments.sum(payment => payment.missing) == @missing
    and every payment in @missing_payments { 0 < payment.missing <= payment.expected }
}

// Each is some or all of a different due, and they're in the dues' order.
spec fn are_parts_of(left: [Unpaid], dues: [Due]) -> Bool {
  every j, unpaid in left {
    0 <= unpaid.position < dues.size
      and 0 < unpaid.missing <= dues[unpaid.position].amount
      and every i in 0..j { left[i].position < unpaid.position }
  }
}

proof fn no_shortfall_is_hidden(days: [Day]) {
  require every day in days { day.adds_up() }
  claim every day in days { day.expected - day.paid <= days.sum(each => each.missing) }
}

// A bonus or a near miss, without its wording.
spec data Gist { offer_id: Int, amount: Int, orders: List<Text> }

spec fn Bonus.gist(self) -> Gist {
  Gist { offer_id: @offer_id, amount: @amount, orders: @orders }
}

spec fn NearMiss.gist(self) -> Gist {
  Gist { offer_id: @offer_id, amount: @amount, orders: @orders }
}

// A streak lists just its deliveries. An hour lists all its orders, since each one's fare counts.
spec fn references_in(offer: Offer, stretch: Stretch, work: Work) -> [Text] {
  if not (0 <= stretch.first <= stretch.end <= work.orders.size) { return [] }
  work.orders[stretch.first..stretch.end]
    .filter(order => offer.terms is not :streak(_) or order.outcome is :delivered)
    .map(order => Text(order.reference))
}

spec fn gist_of(award: Award, work: Work) -> Gist {
  Gist {
    offer_id: award.offer.id,
    amount: award.amount,
    orders: references_in(award.offer, award.stretch, work),
  }
}

spec fn gist_of_miss(miss: Miss, work: Work) -> Gist {
  Gist {
    offer_id: miss.offer.id,
    amount: miss.amount,
    orders: references_in(miss.offer, miss.stretch, work),
  }
}

spec fn gists_of(rulings: [Ruling], work: Work, applies: Bool) -> [Gist] {
  rulings.filter(ruling => ruling.applies() == applies).map(ruling => gist_of(ruling.award, work))
}

spec fn Day.lists(self, rulings: [Ruling], work: Work) -> Bool {
  span = Span.of_day(@date)
  own = rulings.filter(ruling => span.has(ruling.award.earned_at))
  is_permutation(@bonuses.map(bonus => bonus.gist()), gists_of(own, work, true))
    and is_permutation(@set_aside.map(bonus => bonus.gist()), gists_of(own, work, false))
}

spec fn Day.lists_misses(self, misses: [Miss], work: Work) -> Bool {
  span = Span.of_day(@date)
  is_permutation(
    @near_misses.map(told => (told.gist(), told.reason)),
    misses
      .filter(miss => span.has(miss.missed_at))
      .map(miss => (gist_of_miss(miss, work), miss.reason)),
  )
}

spec fn explains_the_rates(misses: [Miss], published: [Offer], work: Work) -> Bool {
  order_misses.tells_all(misses, published, work, work.orders.size) and every miss in misses {
    if miss.offer.terms is :per_order(_) { order_misses.is_true(miss, published, work) }
  }
}

// If she's told that an hour narrowly missed a guarantee, then earning that top-up too would have
// raised her bonuses in all by at least the amount shown.
spec fn promises_no_more_than_the_gain(misses: [Miss], rulings: [Ruling], work: Work) -> Bool {
  every miss in misses {
    if miss.offer.terms is :guarantee(versions) {
      hour = Span { start: miss.stretch.from, end: miss.stretch.to }
      miss.amount > 0
        and offers.Amount.of(guarantees.narrowly_missed(miss.offer, versions, hour, work))
          is some(top_up)
        and exclusive.would_have_added(rulings, miss, top_up)
    }
  }
}

// From the rider's side: whatever else is on offer, and whatever changes before she delivers, her
// statement has the bonus that was in force when she accepted. Only its group can set it aside.
pub proof fn a_promised_bonus_is_on_the_statement(
  dates: [Date],
  published: [Offer],
  work: Work,
  payouts: [Payout],
  day: Day,
  offer: Offer,
  versions: List<offers.PerOrder>,
  promised: offers.PerOrder,
  i: Int,
) {
  require draw_up(dates, published, work, payouts).days.has(day)
  require published.has(offer), offer.terms == :per_order(versions), 0 <= i < work.orders.size

  spec order = work.orders[i]

  require order.outcome is :delivered, offer.covers(order.district)
  require offer.window().has(order.accepted_at), Span.of_day(day.date).has(order.accepted_at)
  require offers.in_force(versions, offer.ends_at, order.accepted_at) == promised

  spec gist = Gist { offer_id: offer.id, amount: promised.amount, orders: [Text(order.reference)] }
  claim day.bonuses.any(bonus => bonus.gist() == gist)
    or (offer.exclusive_group is not none and day.set_aside.any(bonus => bonus.gist() == gist))

  owed = earnings.find(published, work)
  rulings = exclusive.choose(owed)
  prove earnings.has_all_from(offer, owed, work) and per_order.is_due(order, offer, versions)
  found = owed.find_where(award => identical(award.offer, offer) and award.stretch.first == i)
  if found is some(at) {
    prove earnings.is_earned(owed[at], work)
    prove gist_of(rulings[at].award, work) == gist
    prove offer.exclusive_group is not none or rulings[at].applies()
    each_ruling_is_listed(day, rulings, work, at)
  }
}

proof fn each_ruling_is_listed(day: Day, rulings: [Ruling], work: Work, at: Int) {
  require day.lists(rulings, work), 0 <= at < rulings.size
  require Span.of_day(day.date).has(rulings[at].award.earned_at)

  spec list = if rulings[at].applies() { day.bonuses } else { day.set_aside }
  spec gist = gist_of(rulings[at].award, work)
  claim list.any(bonus => bonus.gist() == gist)

  span = Span.of_day(day.date)
  own = rulings.filter(ruling => span.has(ruling.award.earned_at))
  prove gists_of(own, work, rulings[at].applies()).has(gist)
  prove list.map(bonus => bonus.gist()).has(gist)
}
