// The transportation problem: meet every need from sources of limited capacity, at the lowest cost.
// Needs and sources are only numbers here.

import ./pooling
import ./score { Part, Score }
import ./solver { Solution }

// A way for a source to serve a need, and what each unit costs.
pub data Route { need: Size, source: Size, cost: Score }

// In a recipe's problem, going short is a source that never runs out, and each need has one route
// from it. To `Problem.solve` it's a source like any other.
pub const shortage_source = 0

pub fn Route.goes_short(self) -> Bool { @source == shortage_source }

// A source whose capacity is none never runs out.
pub data Problem { demands: List<Int>, capacities: List<Int?>, routes: List<Route> }

// For each need, the positions of its routes.
pub fn Problem.routes_by_need(self) -> List<List<Size>> {
  var positions = List.filled(@demands.size, List<Size>())
  for at, route in @routes { positions[route.need].push(at) }
  positions
}

pub data Shipment { route: Route, amount: Int }

pub data Plan { shipments: List<Shipment>, cost: Score, solution: Solution }

// Returns the cheapest plan, with its shipments in the order of their routes. There has to be some
// way to meet every need.
pub fn Problem.solve(self) -> Plan {
  claim @is_best(result) and result.solution.certificate.fits(self, result.shipments)

  @checked(solver.solve(self))
}

// The same, but usually sooner, given the plan from before one source had `extra` more units.
pub fn Problem.solve_with_more(self, before: Plan, raised: Size, extra: Int) -> Plan {
  claim @is_best(result) and result.solution.certificate.fits(self, result.shipments)

  @checked(solver.solve_with_more(self, before.solution, raised, extra))
}

// Of the cheapest plans, returns one whose first need is short of the fewest units, then its
// second, and so on. No need may have more than one route that goes short.
pub fn Problem.solve_in_order(self) -> Plan {
  claim @is_best(result) and result.solution.certificate.fits(self, result.shipments)

  @checked(pooling.solve_in_order(self))
}

fn Problem.checked(self, take solution: Solution) -> Plan {
  claim @is_best(result) and result.solution.certificate.fits(self, result.shipments)

  var shipments = List<Shipment>(), cost = Score {}
  for at, route in @routes {
    invariant is_total(cost, shipments)

    amount = solution.amounts[at]
    if amount > 0 {
      shipments.push(Shipment { route, amount })
      cost = cost.plus(route.cost.times(amount))
    }
  }

  // The solver isn't proved, so nothing that it says is passed on without this check.
  if not solution.certificate.confirms(self, shipments) { panic("the solver finds the best plan") }
  Plan { shipments, cost, solution }
}

pub type End = need | source

pub spec fn Route.end(self, end: End) -> Int {
  if end is :need { @need } else { @source }
}

// The units that go to one need, or come from one source.
pub spec fn flow(shipments: [Shipment], end: End, number: Int) -> Int {
  shipments.sum(shipment => if shipment.route.end(end) == number { shipment.amount } else { 0 })
}

pub spec fn total(shipments: [Shipment], part: Part) -> Int {
  shipments.sum(shipment => shipment.amount * shipment.route.cost.part(part))
}

pub spec fn is_total(cost: Score, shipments: [Shipment]) -> Bool {
  cost.shortfall == total(shipments, :shortfall)
    and cost.penalty == total(shipments, :penalty)
    and cost.swapped == total(shipments, :swapped)
}

pub spec fn Problem.allows(self, shipments: [Shipment]) -> Bool {
  (every shipment in shipments { shipment.amount > 0 and @routes.has(shipment.route) })
    and (every need, demand in @demands { flow(shipments, :need, need) == demand })
    and every source, capacity in @capacities {
      if capacity is some(limit) { flow(shipments, :source, source) <= limit }
    }
}

// The same, if one source had `extra` more units.
pub spec fn Problem.allows_with(self, shipments: [Shipment], raised: Int, extra: Int) -> Bool {
  (every shipment in shipments { shipment.amount > 0 and @routes.has(shipment.route) })
    and (every need, demand in @demands { flow(shipments, :need, need) == demand })
    and every source, capacity in @capacities {
      if capacity is some(limit) {
        flow(shipments, :source, source) <= limit + if source == raised { extra } else { 0 }
      }
    }
}

pub spec fn costs_no_more(these: [Shipment], others: [Shipment]) -> Bool {
  score.is_at_least_zero(
    total(others, :shortfall) - total(these, :shortfall),
    total(others, :penalty) - total(these, :penalty),
    total(others, :swapped) - total(these, :swapped),
  )
}

pub spec fn Problem.is_best(self, plan: Plan) -> Bool {
  @allows(plan.shipments) and is_total(plan.cost, plan.shipments) and every others: [Shipment] {
    if @allows(others) { costs_no_more(plan.shipments, others) }
  }
}
