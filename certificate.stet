// Checks that a plan is the cheapest, by linear programming duality.
//
// Put a price on each source, which is zero unless the plan uses it up. Suppose that the plan only
// uses routes whose cost plus price is the least for their need. Then no other plan pays less in
// costs plus prices, and none pays more in prices, so none pays less in costs.

part proofs/duality

import ./score { Part, Score, is_at_least_zero }
import ./transport { End, Problem, Route, Shipment, costs_no_more, flow, total }

// A price for each source, and for each need the least that cost plus price comes to.
pub data Certificate { prices: List<Score>, best_rates: List<Score> }

// The shipments have to be along the problem's routes.
pub fn Certificate.confirms(self, problem: Problem, shipments: [Shipment]) -> Bool {
  proved require every shipment in shipments {
    shipment.amount > 0 and problem.routes.has(shipment.route)
  }

  claim if result { problem.allows(shipments) and @fits(problem, shipments) }
  claim if result {
    every others: [Shipment] {
      if problem.allows(others) { costs_no_more(shipments, others) }
    }
  }

  if @prices.size != problem.capacities.size or @best_rates.size != problem.demands.size {
    return false
  }

  for route in problem.routes {
    if @rate(route) < @best_rates[route.need] { return false }
  }

  var delivered = List.filled(problem.demands.size, 0), drawn = List.filled(@prices.size, 0)
  for at, shipment in shipments {
    invariant every need, units in delivered { units == flow(shipments[..at], :need, need) }
    invariant every source, units in drawn { units == flow(shipments[..at], :source, source) }

    if @rate(shipment.route) != @best_rates[shipment.route.need] { return false }
    delivered[shipment.route.need] += shipment.amount
    drawn[shipment.route.source] += shipment.amount
  }

  if delivered != problem.demands { return false }
  for source, price in @prices {
    invariant every earlier in 0..source { @is_fairly_priced(problem, shipments, earlier) }

    capacity = problem.capacities[source]
    if capacity is some(limit) and drawn[source] > limit { return false }
    if price < Score {} or (price != Score {} and capacity != drawn[source]) { return false }
  }

  prove every others: [Shipment] {
    if problem.allows(others) { costs_no_more(shipments, others) }
  } by {
    no_plan_is_cheaper(self, problem, shipments, others)
  }

  true
}

// The conditions in the comment at the top.
pub spec fn Certificate.fits(self, problem: Problem, shipments: [Shipment]) -> Bool {
  @prices.size == problem.capacities.size
    and @best_rates.size == problem.demands.size
    and (every route in problem.routes { @is_no_bargain(route) })
    and (every shipment in shipments { @is_best_rate(shipment.route) })
    and every source in 0..@prices.size { @is_fairly_priced(problem, shipments, source) }
}

pub fn Certificate.rate(self, route: Route) -> Score { route.cost.plus(@prices[route.source]) }
