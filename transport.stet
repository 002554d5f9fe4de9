// The transportation problem: meet every need from sources of limited capacity, at the lowest cost.
// Needs and sources are only numbers here.

import ./score { Score }
import ./solver

// A way for a source to serve a need, and what each unit costs.
pub data Route { need: Size, source: Size, cost: Score }

// A source whose capacity is none never runs out.
pub data Problem { demands: List<Int>, capacities: List<Int?>, routes: List<Route> }

pub data Shipment { route: Route, amount: Int }

pub data Plan { shipments: List<Shipment>, cost: Score }

// Returns the cheapest plan, with its shipments in the order of their routes. There has to be some
// way to meet every need.
pub fn Problem.solve(self) -> Plan {
  solution = solver.solve(self)
  var shipments = List<Shipment>(), cost = Score {}
  for at, route in @routes {
    amount = solution.amounts[at]
    if amount > 0 {
      shipments.push(Shipment { route, amount })
      cost = cost.plus(route.cost.times(amount))
    }
  }

  Plan { shipments, cost }
}
