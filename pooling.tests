import random

// Many needs of a few kinds, with so few costs that there are long chains of ties. No cost has a
// `swapped`, which leaves that free for the model.
fn random_queue(seed: u32) -> Problem {
  var rng = random.new(u64(seed))
  sources = 1 + rng.below(20)
  most = [2, 10, 1 << 40][rng.below(3)]
  kinds = List.filled_by(1 + rng.below(20), _ => {
    supplies = List.filled_by(rng.below(4), _ => Route {
      need: 0,
      source: 1 + rng.below(sources),
      cost: Score { penalty: rng.below(5) / 4 },
    })

    supplies + [Route { need: 0, source: 0, cost: Score { shortfall: 1 + rng.below(5) / 4 } }]
  })

  demands = List.filled_by(rng.below(100), _ => rng.below(most))
  var routes = List<Route>()
  for need in 0..demands.size {
    routes.extend(kinds[rng.below(kinds.size)].map(route => Route { ..route, need }))
  }

  capacities: List<Int?> = List.filled_by(1 + sources, source => {
    if source == 0 { none } else { rng.below(2 + 3 * demands.sum() / (2 * sources)) }
  })

  Problem { demands, capacities, routes }
}

fn shortages(problem: Problem, amounts: [Int]) -> List<Int> {
  var short = List.filled(problem.demands.size, 0)
  for at, route in problem.routes {
    if route.source == 0 { short[route.need] += amounts[at] }
  }

  short
}

test "each need is as short as if going short cost a little less for each later one" (seed: u32) {
  problem = random_queue(seed)
  var model = copy problem
  for edit route in model.routes {
    if route.source == 0 { route.cost.swapped = problem.demands.size - route.need }
  }

  expect shortages(problem, problem.solve_in_order().solution.amounts)
    == shortages(model, model.solve().solution.amounts)
}
