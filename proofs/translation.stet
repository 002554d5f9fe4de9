// Why the cheapest plan is the best allocation: valid allocations and allowed plans mirror each
// other, with the same costs.

part of network

spec fn Network.extends(self, earlier: Network) -> Bool {
  earlier.sources.is_prefix_of(@sources) and earlier.routes.is_prefix_of(@routes)
}

spec fn Network.has_route(self, need: Int, supply: Text?, cost: Score) -> Bool {
  any route in @routes {
    route.need == need
      and route.cost == cost
      and route.source < @sources.size
      and @sources[route.source] == supply
  }
}

spec fn Network.offers_only(self, recipe: Recipe, substitutions: Substitutions) -> Bool {
  every route in @routes {
    route.need < recipe.needs.size
      and route.source < @sources.size
      and rules.is_offered(
        recipe.needs[route.need],
        substitutions,
        @sources[route.source],
        route.cost,
      )
  }
}

spec fn Network.offers_all(self, at: Int, need: Need, substitutions: Substitutions) -> Bool {
  @has_route(at, none, Score { shortfall: need.weight })
    and @has_route(at, need.ingredient, Score {})
    and every swap in substitutions.replacing(need.ingredient) {
      @has_route(at, swap.substitute, Score { penalty: swap.penalty, swapped: 1 })
    }
}

spec fn Network.is_posed_by(self, problem: Problem, recipe: Recipe, stock: Stock) -> Bool {
  problem.routes == @routes
    and problem.demands.size == recipe.needs.size
    and problem.capacities.size == @sources.size
    and (every at, need in recipe.needs {
      problem.demands[at] == if need.is_optional { 0 } else { need.quantity }
    })
    and every at, source in @sources {
      if source is some(name) {
        problem.capacities[at] == stock.quantity(name)
      } else {
        problem.capacities[at] is none
      }
    }
}

// The parts of a portion that its shipment doesn't have.
spec fn is_labeled(portion: Portion, recipe: Recipe) -> Bool {
  portion.need < recipe.needs.size
    and portion.ingredient == recipe.needs[portion.need].ingredient
    and not portion.is_optional
    and portion.waived_penalty == 0
}

spec fn Network.is_same(self, portion: Portion, shipment: Shipment) -> Bool {
  portion.need == shipment.route.need
    and portion.quantity == shipment.amount
    and portion.unit_cost == shipment.route.cost
    and shipment.route.source < @sources.size
    and portion.supply == @sources[shipment.route.source]
}

spec fn Network.mirrors(self, portions: [Portion], shipments: [Shipment]) -> Bool {
  portions.size == shipments.size
    and every at, portion in portions { @is_same(portion, shipments[at]) }
}

spec fn Network.shipment_for(self, portion: Portion) -> Shipment {
  source: Size = if portion.supply is some(name) { @numbers.get(name) else 0 } else { 0 }
  Shipment {
    route: Route { need: portion.need, source, cost: portion.unit_cost },
    amount: portion.quantity,
  }
}

proof fn same_points(network: Network, portions: [Portion], shipments: [Shipment], part: Part) {
  require network.mirrors(portions, shipments)
  claim rules.points(portions, part) == transport.total(shipments, part)

  if portions.size > 0 {
    same_points(network, portions[..portions.size - 1], shipments[..portions.size - 1], part)
  }
}

proof fn same_used(network: Network, portions: [Portion], shipments: [Shipment], name: Text) {
  require network.mirrors(portions, shipments)
  claim rules.used(portions, name)
    == if network.numbers.get(name) is some(source) {
      transport.flow(shipments, :source, source)
    } else {
      0
    }

  if portions.size > 0 {
    same_used(network, portions[..portions.size - 1], shipments[..portions.size - 1], name)
  }
}

proof fn allowed_plan_is_valid(
  network: Network,
  problem: Problem,
  shipments: [Shipment],
  portions: [Portion],
  recipe: Recipe,
  substitutions: Substitutions,
  stock: Stock,
) {
  require network.offers_only(recipe, substitutions), network.is_posed_by(problem, recipe, stock)
  require problem.allows(shipments), network.mirrors(portions, shipments)
  require every portion in portions { is_labeled(portion, recipe) }

  claim rules.is_valid(portions, recipe, substitutions, stock)

  prove every name: Text { rules.used(portions, name) <= stock.quantity(name) } by {
    same_used(network, portions, shipments, name)
  }
}

proof fn valid_portions_are_allowed(
  network: Network,
  problem: Problem,
  portions: [Portion],
  recipe: Recipe,
  substitutions: Substitutions,
  stock: Stock,
) {
  require every at, need in recipe.needs { network.offers_all(at, need, substitutions) }
  require network.is_posed_by(problem, recipe, stock)
  require rules.is_valid(portions, recipe, substitutions, stock), rules.are_required(portions)

  spec shipments = portions.map(portion => network.shipment_for(portion))
  claim network.mirrors(portions, shipments) and problem.allows(shipments)

  prove every at, portion in portions {
    network.is_same(portion, shipments[at]) and problem.routes.has(shipments[at].route)
  }
}

proof fn best_plan_is_best_allocation(
  network: Network,
  problem: Problem,
  plan: Plan,
  found: Allocation,
  recipe: Recipe,
  substitutions: Substitutions,
  stock: Stock,
) {
  require network.offers_only(recipe, substitutions), network.is_posed_by(problem, recipe, stock)
  require every at, need in recipe.needs { network.offers_all(at, need, substitutions) }
  require problem.is_best(plan), network.mirrors(found.portions, plan.shipments)
  require found.recipe == recipe.name, found.score == plan.cost
  require every portion in found.portions { is_labeled(portion, recipe) }

  claim rules.is_best(found, recipe, substitutions, stock)

  allowed_plan_is_valid(
    network, problem, plan.shipments, found.portions, recipe, substitutions, stock,
  )

  // The allocation has the plan's cost, and any rival mirrors a plan that costs at least as much.
  prove every part: Part {
    rules.points(found.portions, part) == transport.total(plan.shipments, part)
  } by {
    same_points(network, found.portions, plan.shipments, part)
  }

  prove every others: [Portion] {
    if rules.is_valid(others, recipe, substitutions, stock) {
      rules.is_no_worse(found.score, others)
    }
  } by {
    rules.required_portions_are_enough(others, recipe, substitutions)
    valid_portions_are_allowed(
      network,
      problem,
      rules.required(others),
      recipe,
      substitutions,
      stock,
    )
  }
}
