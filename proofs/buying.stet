// Why adding to a source fills a problem just when buying its ingredient completes the recipe.

part of network

spec fn Network.models(
  self,
  problem: Problem,
  recipe: Recipe,
  substitutions: Substitutions,
  stock: Stock,
) -> Bool {
  @offers_only(recipe, substitutions)
    and @is_posed_by(problem, recipe, stock)
    and models_shortage(problem)
    and every at, need in recipe.needs { @offers_all(at, need, substitutions) }
}

// An ingredient that the recipe can't use is given the one source that it's no use to add to.
spec fn Network.source_for(self, ingredient: Text) -> Int {
  @numbers.get(ingredient) else shortage_source
}

spec fn Network.portion_for(self, recipe: Recipe, shipment: Shipment) -> Portion {
  route = shipment.route
  Portion {
    need: route.need,
    ingredient: if route.need < recipe.needs.size {
      recipe.needs[route.need].ingredient
    } else {
      ""
    },
    supply: if route.source < @sources.size { @sources[route.source] } else { none },
    quantity: max(shipment.amount, 0),
    unit_cost: route.cost,
  }
}

proof fn same_fullness(
  network: Network,
  problem: Problem,
  portions: [Portion],
  shipments: [Shipment],
) {
  require network.mirrors(portions, shipments),
    rules.are_required(portions),
    models_shortage(problem)
  require every shipment in shipments { shipment.amount > 0 and problem.routes.has(shipment.route) }

  claim rules.is_full(portions) == (short_units(shipments) == 0)
}

proof fn full_portions_fill(
  network: Network,
  problem: Problem,
  portions: [Portion],
  recipe: Recipe,
  substitutions: Substitutions,
  stock: Stock,
  ingredient: Text,
  quantity: Int,
) {
  require network.models(problem, recipe, substitutions, stock)
  require rules.accounts_for(portions, recipe, substitutions), rules.is_full(portions)
  require rules.fits_after_buying(portions, stock, ingredient, quantity),
    rules.are_required(portions)

  spec shipments = portions.map(portion => network.shipment_for(portion))
  claim problem.allows_with(shipments, network.source_for(ingredient), quantity)
  claim short_units(shipments) == 0

  same_fullness(network, problem, portions, shipments)
  prove every need, demand in problem.demands { transport.flow(shipments, :need, need) == demand }
}

proof fn filling_shipments_are_full(
  network: Network,
  problem: Problem,
  shipments: [Shipment],
  recipe: Recipe,
  substitutions: Substitutions,
  stock: Stock,
  ingredient: Text,
  quantity: Int,
) {
  require network.models(problem, recipe, substitutions, stock), network.numbers.has(ingredient)
  require problem.allows_with(shipments, network.source_for(ingredient), quantity)
  require short_units(shipments) == 0

  spec portions = shipments.map(shipment => network.portion_for(recipe, shipment))
  claim rules.accounts_for(portions, recipe, substitutions) and rules.is_full(portions)
  claim rules.fits_after_buying(portions, stock, ingredient, quantity)

  prove every name: Text {
    rules.used(portions, name)
      <= stock.quantity(name) + if name == ingredient { quantity } else { 0 }
  } by {
    same_used(network, portions, shipments, name)
  }
}

proof fn filling_is_completing(
  network: Network,
  solved: Solved,
  required: Allocation,
  recipe: Recipe,
  substitutions: Substitutions,
  stock: Stock,
  ingredient: Text,
  quantity: Int,
) {
  spec problem = solved.problem

  require network.models(problem, recipe, substitutions, stock), solved.sources == network.sources
  require is_solved(problem, solved.plan), rules.is_best(required, recipe, substitutions, stock)
  require network.mirrors(required.portions, solved.plan.shipments),
    rules.are_required(required.portions)

  claim solved.is_completed_by(ingredient, quantity)
    == rules.is_completed_by(recipe, substitutions, stock, ingredient, quantity)

  rules.best_is_full_if_any_is(required, recipe, substitutions, stock)
  same_fullness(network, problem, required.portions, solved.plan.shipments)

  spec source = network.source_for(ingredient)
  if solved.is_completed_by(ingredient, quantity) {
    prove every shipments: [Shipment] {
      if problem.allows_with(shipments, source, quantity) and short_units(shipments) == 0 {
        rules.is_completed_by(recipe, substitutions, stock, ingredient, quantity)
      }
    } by {
      filling_shipments_are_full(
        network, problem, shipments, recipe, substitutions, stock, ingredient, quantity,
      )
    }
  } else if rules.is_completed_by(recipe, substitutions, stock, ingredient, quantity) {
    prove every portions: [Portion] {
      if rules.accounts_for(portions, recipe, substitutions)
          and rules.is_full(portions)
          and rules.fits_after_buying(portions, stock, ingredient, quantity) {
        can_fill(problem, source, quantity)
      }
    } by {
      rules.required_portions_are_enough(portions, recipe, substitutions)
      full_portions_fill(
        network,
        problem,
        rules.required(portions),
        recipe,
        substitutions,
        stock,
        ingredient,
        quantity,
      )
    }

    bottleneck.less_is_not_enough(problem, solved.plan, source, quantity)
  }
}

spec fn Network.purchases(self, bought: [Shortage]) -> [Shipment] {
  bought.map(item => Shipment {
    route: Route { need: 0, source: @numbers.get(item.ingredient) else 0, cost: Score {} },
    amount: item.quantity,
  })
}

proof fn no_list_has_fewer_units(
  network: Network,
  problem: Problem,
  plan: Plan,
  portions: [Portion],
  recipe: Recipe,
  substitutions: Substitutions,
  stock: Stock,
  bought: [Shortage],
) {
  require network.models(problem, recipe, substitutions, stock), is_solved(problem, plan)
  require rules.is_full_after_buying(portions, recipe, substitutions, stock, bought)
  require rules.are_required(portions)

  claim rules.units_listed(bought) >= short_units(plan.shipments)

  spec shipments = portions.map(portion => network.shipment_for(portion))
  spec purchases = network.purchases(bought)
  prove every at, portion in portions {
    network.is_same(portion, shipments[at]) and problem.routes.has(shipments[at].route)
  }

  prove every source, capacity in problem.capacities {
    if capacity is some(limit) {
      transport.flow(shipments, :source, source)
        <= limit + transport.flow(purchases, :source, source)
    }
  } by {
    if network.sources[source] is some(name) { same_used(network, portions, shipments, name) }
  }

  bottleneck.fewer_units_are_not_enough(problem, plan, shipments, purchases)
}

proof fn what_is_short_is_lacking(
  network: Network,
  problem: Problem,
  plan: Plan,
  found: [Portion],
  recipe: Recipe,
  substitutions: Substitutions,
  stock: Stock,
) {
  require network.models(problem, recipe, substitutions, stock), is_solved(problem, plan)
  require network.mirrors(found, plan.shipments), rules.are_required(found)

  claim rules.lacks_at_least(rules.units_short(found), recipe, substitutions, stock)

  prove every portions: [Portion] {
    every bought: [Shortage] {
      if rules.is_full_after_buying(portions, recipe, substitutions, stock, bought) {
        rules.units_listed(bought) >= rules.units_short(found)
      }
    }
  } by {
    // The problem has no demand for optional needs, so their portions are dropped first.
    rules.required_portions_are_enough(portions, recipe, substitutions)
    no_list_has_fewer_units(
      network,
      problem,
      plan,
      rules.required(portions),
      recipe,
      substitutions,
      stock,
      bought,
    )
  }
}
