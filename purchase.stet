// Finds the one ingredient that would complete the most recipes.

import graph { Graph }
import ./network { Solved, shortage_source }
import ./transport { Plan, Problem }

// The quantity is on top of what's in stock. It's the least that's enough for whichever one of the
// recipes is made. Their names are in order.
pub data Purchase { ingredient: Text, quantity: Int, completes: List<Text> }

// Collects, for each ingredient, the recipes that buying it would complete.
pub type Tally { options: Map<Text, Option> }

// The sums are of the recipes' scores, if each has just enough to be complete.
type Option { purchase: Purchase, penalty: i128 = 0, swapped: i128 = 0 }

pub fn Tally.new() -> Tally { Tally { options: Map() } }

pub fn Tally.add(edit self, solved: Solved) {
  shortages = solved.plan.shipments.filter(shipment => shipment.route.source == shortage_source)
  if shortages.is_empty() { return }

  // A unit that's bought makes up for at most one that's missing, and once a unit doesn't help, no
  // more of that ingredient will. So if any quantity completes the recipe, this is the least.
  missing = shortages.sum(shipment => shipment.amount)
  short_needs = shortages.map(shipment => shipment.route.need)
  for source in candidates(solved.problem, solved.plan, short_needs) {
    ingredient = solved.sources[source] else panic("going short isn't a candidate")
    var restocked = copy solved.problem
    edit capacity = restocked.capacities[source] else panic("an ingredient has a quantity")
    capacity += missing
    score = restocked.solve().cost
    if score.shortfall > 0 { continue }

    edit option = @options.get_or_insert_by(ingredient, () => Option {
      purchase: Purchase { ingredient, quantity: 0, completes: [] },
    })

    option.purchase.quantity = max(option.purchase.quantity, missing)
    option.purchase.completes.push(solved.allocation.recipe)
    option.penalty += score.penalty
    option.swapped += score.swapped
  }
}

pub fn Tally.best(take self) -> Purchase? {
  options = @options.values()
  best = try options.min_by(
    option => (
      -option.purchase.completes.size,
      option.purchase.quantity,
      option.penalty,
      option.swapped,
      option.purchase.ingredient[..],
    )
  )

  Purchase { ..best.purchase, completes: best.purchase.completes.sorted() }
}

// Returns the sources that could help every one of the needs that are short. A source can help a
// need by serving it, or by serving another need that then frees what it was using.
fn candidates(problem: Problem, plan: Plan, short_needs: [Size]) -> List<Size> {
  // The nodes are the sources, and then the needs.
  first_need = problem.capacities.size
  var edges = List<(Int, Int)>()
  for route in problem.routes {
    if route.source != shortage_source { edges.push((first_need + route.need, route.source)) }
  }

  for shipment in plan.shipments {
    edges.push((shipment.route.source, first_need + shipment.route.need))
  }

  helps = Graph.from_edges(first_need + problem.demands.size, edges)
    else panic("a recipe has fewer than 2^30 routes")

  var sources: List<Size> = List.filled_by(first_need, source => source)
  for need in short_needs {
    // allow(slow-guard): the list has one item.
    is_reached = helps.reached([first_need + need])
    sources.retain(source => is_reached[source])
    if sources.is_empty() { break }
  }

  sources
}
