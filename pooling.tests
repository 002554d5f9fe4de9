import random
import ./menu { Combined, Dish }
import ./network
import ./recipe { Need, Recipe, Substitution, Substitutions }
import ./stock { Stock }

// Many needs of a few kinds, with so few costs that there are long chains of ties. No cost has a
// `swapped`, which leaves that free for the model.
fn random_queue(seed: u32) -> Problem {
  var rng = random.new(u64(seed))
  sources = 1 + rng.below(20)
  most = [2, 10, 1 << 40][rng.below(3)]
  kinds = List.filled_by(1 + rng.below(20), _ => {
    supplies = List.filled_by(rng.below(4), _ => Route {
      need: 0,
      source: 1 + rng.below(sources),
      cost: Score { penalty: rng.below(5) / 4 },
    })

    supplies + [Route { need: 0, source: 0, cost: Score { shortfall: 1 + rng.below(5) / 4 } }]
  })

  demands = List.filled_by(rng.below(100), _ => rng.below(most))
  var routes = List<Route>()
  for need in 0..demands.size {
    routes.extend(kinds[rng.below(kinds.size)].map(route => Route { ..route, need }))
  }

  capacities: List<Int?> = List.filled_by(1 + sources, source => {
    if source == 0 { none } else { rng.below(2 + 3 * demands.sum() / (2 * sources)) }
  })

  Problem { demands, capacities, routes }
}

fn shortages(problem: Problem, amounts: [Int]) -> List<Int> {
  var short = List.filled(problem.demands.size, 0)
  for at, route in problem.routes {
    if route.source == 0 { short[route.need] += amounts[at] }
  }

  short
}

test "each need is as short as if going short cost a little less for each later one" (seed: u32) {
  problem = random_queue(seed)
  var model = copy problem
  for edit route in model.routes {
    if route.source == 0 { route.cost.swapped = problem.demands.size - route.need }
  }

  expect shortages(problem, problem.solve_in_order().solution.amounts)
    == shortages(model, model.solve().solution.amounts)
}

// Orders for a few kits, in any order and of any size. Their parts may be scarce or plentiful, and
// their weights and penalties may all tie, or seldom.
fn passes_to_plan(seed: u32, orders: Size) -> Int {
  var rng = random.new(u64(seed))
  parts = List.filled_by(2 + rng.below(15), n => "part {n}")
  (weights, penalties) = ([1, 2, 100][rng.below(3)], [1, 3, 100][rng.below(3)])
  kits = List.filled_by(1 + rng.below(8), n => Recipe {
    name: "kit {n}",
    needs: List.filled_by(1 + rng.below(5), _ => Need {
      ingredient: parts[rng.below(parts.size)],
      quantity: 1 + rng.below(20),
      weight: 1 + rng.below(weights),
    }),
  })

  swaps = List.filled_by(rng.below(4 * parts.size), _ => Substitution {
    substitute: parts[rng.below(parts.size)],
    replaces: parts[rng.below(parts.size)],
    penalty: rng.below(penalties),
  })

  percents = parts.map(_ => rng.below(180))
  most_batches = [1, 10, 1_000_000][rng.below(3)]
  dishes = List.filled_by(orders, _ => Dish {
    recipe: kits[rng.below(kits.size)],
    batches: 1 + rng.below(most_batches),
  })

  combined = Combined.of(dishes) else panic("the quantities are small")
  var stock = Stock.new()
  for at, part in parts {
    wanted = combined.recipe.needs.filter(it => it.ingredient == part).sum(it => it.quantity)
    stock.add(part, wanted * percents[at] / 100)
  }

  solved = network.solve(combined.recipe, Substitutions.new(swaps), stock, combined.ties())
  solved.plan.solution.effort.ceil_div(solved.problem.routes.size)
}

test "however many lines repeat a few recipes, planning takes a few passes over them" (seed: u32) {
  expect passes_to_plan(seed, orders: each(250, 1000)) <= 10
}
