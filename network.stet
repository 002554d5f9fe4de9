// Turns a recipe into a transportation problem, and its solution into an allocation.

part proofs/buying, proofs/translation

import ./allocation { Allocation, Portion, Shortage }
import ./bottleneck
import ./optional
import ./recipe { Need, Recipe, Substitutions }
import ./rules
import ./score { Part, Score }
import ./stock { Stock }
import ./transport { Plan, Problem, Route, Shipment, shortage_source }

pub spec fn short_units(shipments: [Shipment]) -> Int {
  transport.flow(shipments, :source, shortage_source)
}

// Going short is the only source without a limit, and the only way to add to the shortfall.
pub spec fn models_shortage(problem: Problem) -> Bool {
  problem.capacities.size > 0
    and (every source, capacity in problem.capacities {
      (capacity is none) == (source == shortage_source)
    })
    and every route in problem.routes {
      route.need < problem.demands.size
        and route.source < problem.capacities.size
        and if route.source == shortage_source {
          route.cost.shortfall > 0
        } else {
          route.cost.shortfall == 0
        }
    }
}

pub spec fn is_solved(problem: Problem, plan: Plan) -> Bool {
  models_shortage(problem)
    and problem.allows(plan.shipments)
    and plan.solution.certificate.fits(problem, plan.shipments)
}

// Whether nothing need go short, if one source had `extra` more units.
pub spec fn can_fill(problem: Problem, source: Int, extra: Int) -> Bool {
  any shipments: [Shipment] {
    problem.allows_with(shipments, source, extra) and short_units(shipments) == 0
  }
}

// An allocation, with the working that's needed to look for a purchase.
pub data Solved { allocation: Allocation, sources: List<Text?>, problem: Problem, plan: Plan }

// The plan is a cheapest one for the problem, and `sources` has an entry for each of its sources.
pub spec fn Solved.is_well_formed(self) -> Bool {
  is_solved(@problem, @plan) and @sources.size == @problem.capacities.size
}

pub spec fn Solved.is_completed_by(self, ingredient: Text, quantity: Int) -> Bool {
  short_units(@plan.shipments) > 0
    and any source, name in @sources { name == ingredient and can_fill(@problem, source, quantity) }
}

// The purchases that would fill the problem are just those that would complete the recipe.
pub spec fn Solved.describes(
  self,
  recipe: Recipe,
  substitutions: Substitutions,
  stock: Stock,
) -> Bool {
  @is_well_formed() and every ingredient: Text {
    every quantity: Int {
      @is_completed_by(ingredient, quantity)
        == rules.is_completed_by(recipe, substitutions, stock, ingredient, quantity)
    }
  }
}

// Who goes short, where several allocations have the best score. To favor the earlier needs, the
// first is short of as few units as it can be, then the second, and so on.
pub type Ties = left_open | favor_earlier_needs

pub fn solve(
  recipe: Recipe,
  substitutions: Substitutions,
  stock: Stock,
  ties: Ties = :left_open,
) -> Solved {
  claim rules.is_best(result.allocation, recipe, substitutions, stock)
  claim rules.serves_optional(result.allocation.portions, recipe, substitutions, stock)
  claim rules.lacks_at_least(
    rules.units_short(result.allocation.portions),
    recipe,
    substitutions,
    stock,
  )
  claim result.describes(recipe, substitutions, stock)

  network = Network.new(recipe, substitutions)
  problem = network.problem(recipe, stock)
  plan = best_plan(problem, ties)
  portions = network.portions(recipe, plan.shipments)
  required = Allocation { recipe: recipe.name, score: plan.cost, portions }
  proof best_plan_is_best_allocation(network, problem, plan, required, recipe, substitutions, stock)
  proof what_is_short_is_lacking(
    network, problem, plan, required.portions, recipe, substitutions, stock,
  )
  spec first = required
  allocation = optional.serve(required, recipe, substitutions, stock)
  spec whole = network
  solved = Solved { allocation, sources: network.sources, problem, plan }
  prove every ingredient: Text {
    every quantity: Int {
      solved.is_completed_by(ingredient, quantity)
        == rules.is_completed_by(recipe, substitutions, stock, ingredient, quantity)
    }
  } by {
    filling_is_completing(whole, solved, first, recipe, substitutions, stock, ingredient, quantity)
  }

  solved
}

fn best_plan(problem: Problem, ties: Ties) -> Plan {
  claim problem.is_best(result) and result.solution.certificate.fits(problem, result.shipments)

  match ties {
    :left_open => problem.solve()
    :favor_earlier_needs => problem.solve_in_order()
  }
}

// Routes lead from sources straight to needs, so swaps can't chain. The source for going short has
// no name.
type Network { sources: List<Text?>, routes: List<Route>, numbers: Map<Text, Size> }
  claim @sources.size > 0 and @sources[shortage_source] is none

  // Each ingredient is one source, however many needs could use it, so no supply is counted twice.
  claim every name, number in @numbers { number < @sources.size and @sources[number] == name }
  claim every number in 1..@sources.size {
    @sources[number] is some(name) and @numbers.get(name) == number
  }

fn Network.new(recipe: Recipe, substitutions: Substitutions) -> Network {
  claim result.offers_only(recipe, substitutions)
  claim every at, need in recipe.needs { result.offers_all(at, need, substitutions) }

  var network = Network { sources: [none], routes: [], numbers: Map() }
  for at, need in recipe.needs {
    invariant every done in 0..at { network.offers_all(done, recipe.needs[done], substitutions) }

    spec before = network
    network.add_route(at, need.ingredient, Score {})
    swaps = substitutions.replacing(need.ingredient)
    for position, swap in swaps {
      invariant network.offers_only(recipe, substitutions) and network.extends(before)
      invariant every done in swaps[..position] {
        network.has_route(at, done.substitute, Score { penalty: done.penalty, swapped: 1 })
      }

      network.add_route(at, swap.substitute, Score { penalty: swap.penalty, swapped: 1 })
    }

    network.add_route(at, none, Score { shortfall: need.weight })
  }

  network
}

fn Network.add_route(edit self, need: Size, supply: Str?, cost: Score) {
  claim @extends(old self)
  claim @routes.size == old @routes.size + 1
  claim @routes.last() is some(route)
    and route.need == need
    and route.cost == cost
    and route.source < @sources.size
    and @sources[route.source] == supply

  var source: Size = shortage_source
  if supply is some(ingredient) {
    source = @numbers.get_or_insert(ingredient, @sources.size)
    if source == @sources.size { @sources.push(ingredient) }
  }

  @routes.push(Route { need, source, cost })
}

fn Network.problem(self, recipe: Recipe, stock: Stock) -> Problem {
  claim @is_posed_by(result, recipe, stock)

  Problem {
    demands: recipe.needs.map(need => Int(need.required_units())),
    capacities: @sources.map(source => source.map(ingredient => Int(stock.quantity(ingredient)))),
    routes: @routes,
  }
}

fn Network.portions(self, recipe: Recipe, shipments: [Shipment]) -> List<Portion> {
  claim @mirrors(result, shipments)
  claim every portion in result { is_labeled(portion, recipe) }

  shipments.map(shipment => Portion {
    need: shipment.route.need,
    ingredient: recipe.needs[shipment.route.need].ingredient,
    supply: @sources[shipment.route.source],
    quantity: shipment.amount,
    unit_cost: shipment.route.cost,
  })
}
