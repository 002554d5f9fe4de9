// What a bottleneck says about the purchases that could complete a recipe.

part of bottleneck

spec fn is_bottleneck(
  needs: [Bool],
  sources: [Bool],
  problem: Problem,
  shipments: [Shipment],
) -> Bool {
  needs.size == problem.demands.size
    and sources.size == problem.capacities.size
    and not is_in(sources, shortage_source)
    and closed(needs, sources, problem, shipments)
    and every source in 0..sources.size {
      if sources[source] {
        problem.capacities[source] is some(limit) and flow(shipments, :source, source) == limit
      }
    }
}

// The units that go to a group's needs, or come from its sources.
spec fn through(shipments: [Shipment], end: End, members: [Bool]) -> Int {
  shipments.sum(it => if is_in(members, it.route.end(end)) { it.amount } else { 0 })
}

spec fn short_in(shipments: [Shipment], needs: [Bool]) -> Int {
  shipments.sum(it => if it.route.source == shortage_source and is_in(needs, it.route.need) {
    it.amount
  } else {
    0
  })
}

proof fn through_last(shipments: [Shipment], end: End, members: [Bool]) {
  require members.size > 0

  spec last = members.size - 1
  claim through(shipments, end, members)
    == through(shipments, end, members[..last])
      + if members[last] { flow(shipments, end, last) } else { 0 }

  if shipments.size > 0 { through_last(shipments[..shipments.size - 1], end, members) }
}

// What holds for each member of a group holds for their total.
proof fn compare_through(
  a: [Shipment],
  b: [Shipment],
  end: End,
  members: [Bool],
  raised: Int,
  extra: Int,
) {
  require every at in 0..members.size {
    if members[at] {
      flow(a, end, at) <= flow(b, end, at) + if at == raised { extra } else { 0 }
    }
  }

  claim through(a, end, members)
    <= through(b, end, members) + if is_in(members, raised) { extra } else { 0 }

  if members.size > 0 {
    compare_through(a, b, end, members[..members.size - 1], raised, extra)

    // Each total is that of the earlier members, plus the last one's flow.
    through_last(a, end, members)
    through_last(b, end, members)  // The same goes for the other.
  }
}

proof fn bottleneck_stays_short(
  needs: [Bool],
  sources: [Bool],
  problem: Problem,
  shipments: [Shipment],
  others: [Shipment],
  source: Int,
  extra: Int,
) {
  require problem.allows(shipments), is_bottleneck(needs, sources, problem, shipments)
  require problem.allows_with(others, source, extra)

  claim short_units(others)
    >= short_in(shipments, needs) - if is_in(sources, source) { extra } else { 0 }

  // The group's needs want as much as ever, and can only get it from its sources or by going short.
  prove through(shipments, :need, needs)
    == through(shipments, :source, sources) + short_in(shipments, needs)

  // Another plan may use less of those sources on them, but can't use any others.
  prove through(others, :need, needs) <= through(others, :source, sources) + short_units(others)

  compare_through(shipments, others, :need, needs, 0, 0)
  compare_through(others, shipments, :source, sources, source, extra)
}

// The certificate marks out a bottleneck: the needs and sources where one more unit would change
// the shortfall.
spec fn scarce_needs(plan: Plan) -> [Bool] {
  plan.solution.certificate.best_rates.map(rate => rate.shortfall > 0)
}

spec fn scarce_sources(plan: Plan) -> [Bool] {
  plan.solution.certificate.prices.map(price => price.shortfall > 0)
}

proof fn scarcity_is_a_bottleneck(problem: Problem, plan: Plan) {
  require is_solved(problem, plan)

  claim is_bottleneck(scarce_needs(plan), scarce_sources(plan), problem, plan.shipments)
  claim every shipment in plan.shipments {
    if shipment.route.source == shortage_source { is_in(scarce_needs(plan), shipment.route.need) }
  }

  claim short_in(plan.shipments, scarce_needs(plan)) == short_units(plan.shipments)
}

pub proof fn less_is_not_enough(problem: Problem, plan: Plan, source: Int, extra: Int) {
  require is_solved(problem, plan),
    short_units(plan.shipments) > 0,
    can_fill(problem, source, extra)

  claim extra >= short_units(plan.shipments) and 0 < source < problem.capacities.size

  scarcity_is_a_bottleneck(problem, plan)
  prove every others: [Shipment] {
    if problem.allows_with(others, source, extra) and short_units(others) == 0 {
      extra >= short_units(plan.shipments) and 0 < source < problem.capacities.size
    }
  } by {
    bottleneck_stays_short(
      scarce_needs(plan),
      scarce_sources(plan),
      problem,
      plan.shipments,
      others,
      source,
      extra,
    )
  }
}

// A source can't help a need that's short, unless it's in every closed group around that need.
pub proof fn outsiders_are_no_help(
  group: Group,
  problem: Problem,
  plan: Plan,
  need: Int,
  source: Int,
  extra: Int,
) {
  require is_solved(problem, plan), closed(group.needs, group.sources, problem, plan.shipments)
  require is_in(group.needs, need), can_fill(problem, source, extra)
  require any shipment in plan.shipments {
    shipment.route.source == shortage_source and shipment.route.need == need
  }

  claim is_in(group.sources, source)

  // The scarce part of the group is a bottleneck.
  scarcity_is_a_bottleneck(problem, plan)
  spec needs = both(scarce_needs(plan), group.needs)
  spec sources = both(scarce_sources(plan), group.sources)
  prove every others: [Shipment] {
    if problem.allows_with(others, source, extra) and short_units(others) == 0 {
      is_in(sources, source)
    }
  } by {
    bottleneck_stays_short(needs, sources, problem, plan.shipments, others, source, extra)
  }
}

spec fn both(a: [Bool], b: [Bool]) -> [Bool] {
  claim result.size == a.size and every at in 0..a.size { result[at] == (a[at] and is_in(b, at)) }

  range_list(0, a.size).map(at => is_in(a, at) and is_in(b, at))
}

pub proof fn shortfall_means_short_units(problem: Problem, shipments: [Shipment]) {
  require models_shortage(problem)
  require every shipment in shipments { shipment.amount > 0 and problem.routes.has(shipment.route) }

  claim 0 <= short_units(shipments) <= total(shipments, :shortfall)
  claim (short_units(shipments) == 0) == (total(shipments, :shortfall) == 0)
  claim (short_units(shipments) == 0)
    == every it in shipments { it.route.source != shortage_source }

  if shipments.size > 0 {
    shortfall_means_short_units(problem, shipments[..shipments.size - 1])
  }
}

// What's bought is written as shipments from the sources that it adds to. The bottleneck needs all
// the units that are short, however they're spread among its sources.
pub proof fn fewer_units_are_not_enough(
  problem: Problem,
  plan: Plan,
  others: [Shipment],
  bought: [Shipment],
) {
  require is_solved(problem, plan), short_units(others) == 0
  require every shipment in others { shipment.amount > 0 and problem.routes.has(shipment.route) }
  require every need, demand in problem.demands { flow(others, :need, need) == demand }
  require every shipment in bought { shipment.amount >= 0 }
  require every source, capacity in problem.capacities {
    if capacity is some(limit) {
      flow(others, :source, source) <= limit + flow(bought, :source, source)
    }
  }

  claim bought.sum(it => it.amount) >= short_units(plan.shipments)

  spec needs = scarce_needs(plan)
  spec sources = scarce_sources(plan)
  scarcity_is_a_bottleneck(problem, plan)
  prove through(plan.shipments, :need, needs)
    == through(plan.shipments, :source, sources) + short_in(plan.shipments, needs)

  prove through(others, :need, needs) <= through(others, :source, sources) + short_units(others)
  compare_through(plan.shipments, others, :need, needs, 0, 0)
  compare_through(others, plan.shipments + bought, :source, sources, 0, 0)
}
