import random

fn route(need: Size, source: Size, penalty: Int) -> Route {
  Route { need, source, cost: Score { penalty } }
}

test "an earlier need gives way when that's cheaper overall" {
  routes = [route(0, 0, 0), route(0, 1, 1), route(1, 0, 0), route(1, 1, 9)]
  plan = Problem { demands: [3, 2], capacities: [3, 9], routes }.solve()
  expect plan.cost == Score { penalty: 2 }
  expect plan.shipments == [
    Shipment { route: routes[0], amount: 1 },
    Shipment { route: routes[1], amount: 2 },
    Shipment { route: routes[2], amount: 2 },
  ]
}

test "the time doesn't grow with the quantities" {
  many = 1_000_000_000_000
  routes = [route(0, 0, 0), route(0, 1, 0), route(1, 0, 0), route(1, 2, 5)]
  plan = Problem { demands: [many, many], capacities: [many, many - 1, many], routes }.solve()
  expect plan.cost == Score { penalty: 5 }
}

// Source 0 never runs out, so there's always a plan.
fn random_problem(seed: u64) -> Problem {
  var rng = random.new(seed)
  demands = List.filled_by(rng.below(5), _ => rng.below(3))
  capacities: List<Int?> = [none, rng.below(3), rng.below(3), rng.below(3)]
  var routes = List<Route>()
  for need in 0..demands.size {
    routes.push(Route { need, source: 0, cost: Score { shortfall: 1 + rng.below(2) } })
    for _ in 0..rng.below(4) {
      cost = Score { penalty: rng.below(4), swapped: rng.below(2) }
      routes.push(Route { need, source: 1 + rng.below(3), cost })
    }
  }

  Problem { demands, capacities, routes }
}

// Tries every route for every unit.
fn lowest_cost(problem: Problem) -> Score? {
  need = problem.demands.find_where(demand => demand > 0) else return Score {}
  var costs = List<Score>()
  for way in problem.routes {
    if way.need != need or problem.capacities[way.source] == 0 { continue }
    var rest = copy problem
    rest.demands[need] -= 1
    if edit rest.capacities[way.source] is some(capacity) { capacity -= 1 }
    if lowest_cost(rest) is some(cost) { costs.push(cost.plus(way.cost)) }
  }

  costs.min()
}

test "a plan meets every need, within capacity, as cheaply as an exhaustive search" {
  for seed in 0..2000 {
    problem = random_problem(u64(seed))
    plan = problem.solve()
    expect plan.cost == lowest_cost(problem)
    for need, demand in problem.demands {
      expect plan.shipments.filter(it => it.route.need == need).sum(it => it.amount) == demand
    }

    for source, capacity in problem.capacities {
      limit = capacity else continue
      expect plan.shipments.filter(it => it.route.source == source).sum(it => it.amount) <= limit
    }
  }
}
