// Turns a recipe into a transportation problem, and its solution into an allocation.

import ./allocation { Allocation, Portion }
import ./recipe { Recipe, Substitutions }
import ./score { Score }
import ./stock { Stock }
import ./transport { Plan, Problem, Route }

// Going short is modeled as a source that has no name and never runs out.
pub const shortage_source = 0

// Each ingredient that the recipe could use is one source, however many needs could use it, which
// is why no supply is counted twice. Routes lead from sources straight to needs, so swaps can't
// chain.
pub type Network {
  pub readonly sources: List<Text?>,
  routes: List<Route>,
  numbers: Map<Text, Size>,
}

pub fn Network.new(recipe: Recipe, substitutions: Substitutions) -> Network {
  var network = Network { sources: [none], routes: [], numbers: Map() }
  for at, need in recipe.needs {
    network.add_route(at, need.ingredient, Score {})
    for swap in substitutions.replacing(need.ingredient) {
      network.add_route(at, swap.substitute, Score { penalty: swap.penalty, swapped: 1 })
    }

    cost = Score { shortfall: need.weight }
    network.routes.push(Route { need: at, source: shortage_source, cost })
  }

  network
}

fn Network.add_route(edit self, need: Size, ingredient: Str, cost: Score) {
  source = @numbers.get_or_insert(ingredient, @sources.size)
  if source == @sources.size { @sources.push(ingredient) }
  @routes.push(Route { need, source, cost })
}

pub fn Network.problem(self, recipe: Recipe, stock: Stock) -> Problem {
  Problem {
    demands: recipe.needs.map(need => Int(need.quantity)),
    capacities: @sources.map(source => source.map(ingredient => Int(stock.quantity(ingredient)))),
    routes: @routes,
  }
}

pub fn Network.allocation(self, recipe: Recipe, plan: Plan) -> Allocation {
  portions = plan.shipments.map(shipment => Portion {
    need: shipment.route.need,
    ingredient: recipe.needs[shipment.route.need].ingredient,
    supply: @sources[shipment.route.source],
    quantity: shipment.amount,
    unit_cost: shipment.route.cost,
  })

  Allocation { recipe: recipe.name, score: plan.cost, portions }
}

pub fn allocate(recipe: Recipe, substitutions: Substitutions, stock: Stock) -> Allocation {
  network = Network.new(recipe, substitutions)
  network.allocation(recipe, network.problem(recipe, stock).solve())
}
