// Why a plan that a certificate confirms is the cheapest.

part of certificate

spec fn part_at(scores: [Score], at: Int, part: Part) -> Int {
  if 0 <= at < scores.size { scores[at].part(part) } else { 0 }
}

// How much a route's cost plus price is above the best for its need.
spec fn Certificate.excess(self, route: Route, part: Part) -> Int {
  route.cost.part(part)
    + part_at(@prices, route.source, part)
    - part_at(@best_rates, route.need, part)
}

spec fn Certificate.is_no_bargain(self, route: Route) -> Bool {
  is_at_least_zero(@excess(route, :shortfall), @excess(route, :penalty), @excess(route, :swapped))
}

spec fn Certificate.is_best_rate(self, route: Route) -> Bool {
  @excess(route, :shortfall) == 0
    and @excess(route, :penalty) == 0
    and @excess(route, :swapped) == 0
}

spec fn Certificate.is_fairly_priced(
  self,
  problem: Problem,
  shipments: [Shipment],
  source: Int,
) -> Bool {
  if not (0 <= source < @prices.size and source < problem.capacities.size) { return false }
  price = @prices[source]
  is_free = price.shortfall == 0 and price.penalty == 0 and price.swapped == 0
  limit = problem.capacities[source] else return is_free
  drawn = flow(shipments, :source, source)
  drawn <= limit
    and is_at_least_zero(price.shortfall, price.penalty, price.swapped)
    and (is_free or drawn == limit)
}

// What the shipments come to, at the given rates, through the first `count` needs or sources.
spec fn charge(shipments: [Shipment], end: End, rates: [Score], count: Int, part: Part) -> Int {
  if count <= 0 { return 0 }
  charge(shipments, end, rates, count - 1, part)
    + flow(shipments, end, count - 1) * part_at(rates, count - 1, part)
}

spec fn Certificate.total_excess(self, shipments: [Shipment], part: Part) -> Int {
  last = shipments.last() else return 0
  @total_excess(shipments[..shipments.size - 1], part) + last.amount * @excess(last.route, part)
}

proof fn charge_of_last(shipments: [Shipment], end: End, rates: [Score], count: Int, part: Part) {
  require shipments.size > 0

  spec last = shipments[shipments.size - 1]
  spec rest = shipments[..shipments.size - 1]
  claim charge(shipments, end, rates, count, part)
    == charge(rest, end, rates, count, part)
      + if last.route.end(end) < count {
        last.amount * part_at(rates, last.route.end(end), part)
      } else {
        0
      }

  if count > 0 { charge_of_last(shipments, end, rates, count - 1, part) }
}

// Adding up by shipment gives the same as adding up by source and by need.
proof fn excess_by_ends(certificate: Certificate, shipments: [Shipment], part: Part) {
  spec prices = certificate.prices
  spec rates = certificate.best_rates
  claim certificate.total_excess(shipments, part)
    == total(shipments, part)
      + charge(shipments, :source, prices, prices.size, part)
      - charge(shipments, :need, rates, rates.size, part)

  if shipments.size > 0 {
    spec rest = shipments[..shipments.size - 1]
    excess_by_ends(certificate, rest, part)

    // The last shipment is charged once at each end.
    charge_of_last(shipments, :source, prices, prices.size, part)
    charge_of_last(shipments, :need, rates, rates.size, part)
  }
}

proof fn any_plan_has_excess(certificate: Certificate, shipments: [Shipment]) {
  require every shipment in shipments {
    shipment.amount > 0 and certificate.is_no_bargain(shipment.route)
  }

  claim is_at_least_zero(
    certificate.total_excess(shipments, :shortfall),
    certificate.total_excess(shipments, :penalty),
    certificate.total_excess(shipments, :swapped),
  )

  if shipments.last() is some(last) {
    any_plan_has_excess(certificate, shipments[..shipments.size - 1])
  }
}

proof fn best_plan_has_none(certificate: Certificate, shipments: [Shipment], part: Part) {
  require every shipment in shipments { certificate.is_best_rate(shipment.route) }
  claim certificate.total_excess(shipments, part) == 0
}

proof fn needs_pay_the_same(
  these: [Shipment],
  others: [Shipment],
  rates: [Score],
  count: Int,
  part: Part,
) {
  require every need in 0..count { flow(these, :need, need) == flow(others, :need, need) }
  claim charge(these, :need, rates, count, part) == charge(others, :need, rates, count, part)
}

proof fn no_plan_pays_more_in_prices(
  certificate: Certificate,
  problem: Problem,
  best: [Shipment],
  others: [Shipment],
  count: Int,
) {
  require problem.allows(others)
  require every source in 0..count { certificate.is_fairly_priced(problem, best, source) }

  spec prices = certificate.prices
  claim is_at_least_zero(
    charge(best, :source, prices, count, :shortfall)
      - charge(others, :source, prices, count, :shortfall),
    charge(best, :source, prices, count, :penalty)
      - charge(others, :source, prices, count, :penalty),
    charge(best, :source, prices, count, :swapped)
      - charge(others, :source, prices, count, :swapped),
  )

  if count > 0 {
    no_plan_pays_more_in_prices(certificate, problem, best, others, count - 1)
  }
}

proof fn no_plan_is_cheaper(
  certificate: Certificate,
  problem: Problem,
  best: [Shipment],
  others: [Shipment],
) {
  require problem.allows(best), problem.allows(others)
  require certificate.best_rates.size == problem.demands.size
  require every route in problem.routes { certificate.is_no_bargain(route) }
  require every shipment in best { certificate.is_best_rate(shipment.route) }
  require every source in 0..certificate.prices.size {
    certificate.is_fairly_priced(problem, best, source)
  }

  claim costs_no_more(best, others)

  spec prices = certificate.prices
  prove every part: Part {
    total(others, part) - total(best, part)
      == certificate.total_excess(others, part)
        + charge(best, :source, prices, prices.size, part)
        - charge(others, :source, prices, prices.size, part)
  } by {
    // Subtract one plan's equation from the other's.
    excess_by_ends(certificate, others, part)
    excess_by_ends(certificate, best, part)
    best_plan_has_none(certificate, best, part)
    needs_pay_the_same(best, others, certificate.best_rates, problem.demands.size, part)
  }

  any_plan_has_excess(certificate, others)
  no_plan_pays_more_in_prices(certificate, problem, best, others, prices.size)
}
