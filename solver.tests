// What decides the solver's time. A Solver that needs too many searches breaks its `where`.

import random

// Lets `units` move from one source to another, at a penalty for each.
data Link { from: Size, to: Size, units: Int, penalty: Int = 0 }

const start = 0
const end = 1

// Each link is a need that begins at its `from`, and may give way to its `to`. One last need can
// only use `start`, and only `end` has units to spare.
fn problem_of(links: [Link], wanted: Int) -> Problem {
  count = 1 + (links.map(link => max(link.from, link.to)).max() else end)
  capacities: List<Int?> = List.filled_by(count, source => {
    held = links.filter(link => link.from == source).sum(link => link.units)
    if source == end { held + wanted } else { held }
  })

  var routes = List<Route>()
  for need, link in links {
    routes.push(Route { need, source: link.from, cost: Score {} })
    routes.push(Route { need, source: link.to, cost: Score { penalty: link.penalty } })
  }

  routes.push(Route { need: links.size, source: start, cost: Score {} })
  Problem { demands: links.map(link => link.units) + [wanted], capacities, routes }
}

fn link(from: Size, to: Size, units: Int = 1) -> Link { Link { from, to, units } }

test "of paths that cost the same, one with the fewest handovers is taken" {
  var ways: List<List<Link>> = List.filled_by(4, way => [
    link(start, 2 + 2 * way),
    link(2 + 2 * way, 3 + 2 * way),
    link(3 + 2 * way, end),
  ])

  ways.insert(each(0..=4), [link(start, 10), link(10, end)])
  links = ways.flat_map(way => way)
  amounts = solve(problem_of(links, 1)).amounts
  for at, tried in links {
    expect (amounts[2 * at + 1] == 1) == (tried.from == 10 or tried.to == 10)
  }
}

// Each layer wraps the one before, and carries twice as much. A depth-first search would send all
// that it can through the inner layer and then send it all back, so one unit would cross the
// middle 2^40 times.
test "a trillion units aren't moved back and forth one at a time" {
  var first: Size = 2, last: Size = 3, units = 1
  var links: List<Link> = [link(first, last)]
  for _ in 0..40 {
    (before, after) = (last + 1, last + 2)
    layer: List<Link> = [
      link(before, last, units),
      link(last, after, units),
      link(before, first, units),
      link(first, after, units),
    ]

    links = layer + links
    first = before
    last = after
    units *= 2
  }

  problem = problem_of([link(start, first, units), link(last, end, units)] + links, units)
  expect solve(problem).amounts.last() == 1 << 40

  // That's without starting again bit by bit, which would hide a bad order.
  var solver = Solver.new(problem)
  expect solver.serve(solver.fill_free_routes(problem.demands), max_searches: solver.size())
}

// The same layers, with penalties that make each unit's cheapest path dearer than the last one's.
// The numbers are a little off round, so that a method can't rely on their being powers of two.
fn random_layers(seed: u32) -> Problem {
  var rng = random.new(u64(seed))
  scale = [1, 7, 1000][rng.below(3)]
  var first: Size = 2, last: Size = 3, size = 1
  var links: List<Link> = [link(first, last, scale)]
  for _ in 0..rng.below(24) {
    (before, after) = (last + 1, last + 2)
    for (from, to) in [(before, first), (last, after), (before, last), (first, after)] {
      penalty = if to == first or from == last { 0 } else { 8 * size - 4 + rng.below(2) }
      layer = Link { from, to, units: size * scale + rng.below(scale), penalty }
      links.insert(rng.below(links.size + 1), layer)
    }

    first = before
    last = after
    size *= 2
  }

  units = size * scale
  problem_of([link(start, first, units), link(last, end, units)] + links, units)
}

test "the cheapest plan takes few searches, however many penalties its units pay" (seed: u32) {
  problem = random_layers(seed)
  plan = problem.solve()  // This checks that no plan is cheaper.
  expect plan.shipments.sum(shipment => shipment.amount) == problem.demands.sum()
}

// Few problems get as far as this method, so it's given ordinary ones here.
test "solving bit by bit gives the cheapest plan, for quantities of any size" (seed: u32) {
  var rng = random.new(u64(seed))
  most = [2, 10, 1 << 20, 1 << 56][rng.below(4)]
  demands = List.filled_by(rng.below(7), _ => rng.below(most))
  capacities: List<Int?> = List.filled_by(6, source => {
    if source == 0 { none } else if rng.below(8) == 0 { Int.max_value() } else { rng.below(most) }
  })

  var routes = List<Route>()
  for need in 0..demands.size {
    routes.push(Route { need, source: 0, cost: Score { shortfall: 1 + rng.below(2) } })
    for _ in 0..rng.below(5) {
      cost = Score { penalty: rng.below(4), swapped: rng.below(2) }
      routes.push(Route { need, source: 1 + rng.below(5), cost })
    }
  }

  problem = Problem { demands, capacities, routes }
  var solver = Solver.new(problem)
  _ = solver.serve(requests_for(demands), max_searches: rng.below(4))
  solver.restart_bit_by_bit(problem)

  var cost = Score {}
  for at, route in routes { cost = cost.plus(route.cost.times(solver.amounts[at])) }
  expect cost == problem.solve().cost
  for need, demand in demands {
    expect solver.routes_to_need[need].sum(route => solver.amounts[route]) == demand
  }

  for source, capacity in capacities {
    limit = capacity else continue
    expect solver.routes_from_source[source].sum(route => solver.amounts[route]) <= limit
  }
}

test "solving in order is as cheap, and takes few searches too" (seed: u32) {
  layers = random_layers(seed)

  // The sources move up by one, since source 0 is for going short, which no link may do.
  problem = Problem {
    demands: layers.demands,
    capacities: [none] + layers.capacities,
    routes: layers.routes.map(route => Route { ..route, source: route.source + 1 }),
  }

  expect problem.solve_in_order().cost == layers.solve().cost
}

test "serving the heaviest needs first saves most of the effort" {
  var rng = random.new(1), routes = List<Route>()
  for need in 0..300 {
    routes.push(Route { need, source: 0, cost: Score { shortfall: 1 + need / 10 } })
    for swap in 0..4 {
      cost = if swap == 0 { Score {} } else { Score { penalty: rng.below(100), swapped: 1 } }
      routes.push(Route { need, source: 1 + rng.below(30), cost })
    }
  }

  capacities: List<Int?> = List.filled_by(31, source => if source == 0 { none } else { 2000 })
  problem = Problem { demands: List.filled_by(300, _ => rng.below(1000)), capacities, routes }
  expect 4 * problem.solve_in_order().solution.effort < solve(problem).effort
}
