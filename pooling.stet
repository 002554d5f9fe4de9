// Solves a problem whose needs are in order of priority, and often alike, as a menu's are.
//
// Needs that have the same routes are pooled, so the searches are no longer for 10,000 orders than
// for one of each recipe. Each pool's supplies are then rationed among its needs.

import ./certificate { Certificate }
import ./rationing { Rations }
import ./score { Score }
import ./solver { Solution }
import ./transport { Problem, Route }

// The problem has a need for each pool.
data Pools {
  problem: Problem,
  pool_of: List<Size>,       // For each of the original needs.
  pooled_route: List<Size>,  // For each of the original routes.
}

// Of the cheapest solutions, finds one whose first need is short of the fewest units, then its
// second, and so on.
pub fn solve_in_order(problem: Problem) -> Solution {
  pools = Pools.of(problem)
  best = solver.solve(pools.problem, :heaviest_first)

  var rations = Rations.new(pools.problem, best)
  var supplied = List<Int>(), short = List<Int>()
  for need, demand in problem.demands {
    units = rations.claim_units(pools.pool_of[need], demand)
    supplied.push(units)
    short.push(demand - units)
  }

  // A pool's needs pay the same on each route, so it doesn't matter which of them takes which.
  var pooled = copy rations.amounts, amounts = List<Int>()
  for at, route in problem.routes {
    if route.goes_short() {
      amounts.push(short[route.need])
    } else {
      amount = min(supplied[route.need], pooled[pools.pooled_route[at]])
      supplied[route.need] -= amount
      pooled[pools.pooled_route[at]] -= amount
      amounts.push(amount)
    }
  }

  best_rates = pools.pool_of.map(pool => best.certificate.best_rates[pool])
  certificate = Certificate { prices: best.certificate.prices, best_rates }
  Solution { amounts, certificate, effort: best.effort + rations.effort }
}

fn Pools.of(problem: Problem) -> Pools {
  var pooled = Problem { demands: [], capacities: problem.capacities, routes: [] }
  var pool_of = List<Size>(), pooled_route: List<Size> = List.filled(problem.routes.size, 0)
  var numbers = Map<List<(Size, Score)>, Size>(), first_routes = List<Size>()
  for need, routes in problem.routes_by_need() {
    choices = routes.map(at => (problem.routes[at].source, problem.routes[at].cost))
    pool = numbers.get_or_insert(choices, pooled.demands.size)
    if pool == pooled.demands.size {
      pooled.demands.push(0)
      first_routes.push(pooled.routes.size)
      pooled.routes.extend(routes.map(at => Route { ..problem.routes[at], need: pool }))
    }

    pool_of.push(pool)
    pooled.demands[pool] += problem.demands[need]
    for position, at in routes { pooled_route[at] = first_routes[pool] + position }
  }

  Pools { problem: pooled, pool_of, pooled_route }
}
