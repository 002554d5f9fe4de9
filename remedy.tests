import random
import ./recipe { Need, Recipe, Substitution, Substitutions }
import ./stock { Stock }

// The stock is scattered over each need's substitutes, and is all used but for `missing` units that
// it lacks. There may be one need or many, with few substitutes or many.
fn nearly_complete(seed: u32, missing: Size) -> Solved {
  var rng = random.new(u64(seed))
  count = 1 + rng.below(30)
  choices = 1 + rng.below(1 + 60 / count)
  parts = count + rng.below(30)
  var needs = List<Need>(), swaps = List<Substitution>(), stock = Stock.new()
  for at in 0..count {
    var quantity = if at == 0 { missing } else { 0 }
    for _ in 0..choices {
      substitute = "part {rng.below(parts)}"
      swaps.push(Substitution { substitute, replaces: "part {at}", penalty: rng.below(50) })
      units = rng.below(100)
      stock.add(substitute, units)
      quantity += units
    }

    needs.push(Need { ingredient: "part {at}", quantity, weight: 1 + rng.below(3) })
  }

  network.solve(Recipe { name: "kit", needs }, Substitutions.new(swaps), stock)
}

test "trying a purchase of a few units takes only that many passes over the recipe" (seed: u32) {
  missing = each(1, 2, 4)
  Solved { problem, plan, .. } = nearly_complete(seed, missing)
  expect plan.shipments.filter(it => it.route.source == shortage_source).sum(it => it.amount)
    == missing

  one_pass = problem.routes.size + problem.capacities.size
  for source in 1..problem.capacities.size {
    expect with_more(problem, plan, source, missing).1.solution.effort <= missing * one_pass
  }
}

// One need draws on `spares` substitutes, which makes the first plan slow to find. The `short`
// others each lack a unit, and take a search each. Returns the passes that it takes to try buying
// clay.
fn passes_to_try_clay(spares: Size, short: Size) -> Int {
  var needs: List<Need> = [Need { ingredient: "clay", quantity: spares }]
  var swaps = List<Substitution>(), stock = Stock.new()
  for n in 0..spares {
    swaps.push(Substitution { substitute: "spare {n}", replaces: "clay", penalty: n })
    stock.add("spare {n}", 1)
  }

  for n in 0..short {
    needs.push(Need { ingredient: "part {n}", quantity: 1 })
    swaps.push(Substitution { substitute: "clay", replaces: "part {n}", penalty: 1 })
  }

  solved = network.solve(Recipe { name: "kit", needs }, Substitutions.new(swaps), stock)
  clay = solved.sources.find("clay") else panic("a need asks for clay")
  (_, after) = with_more(solved.problem, solved.plan, clay, short)
  expect after.cost.shortfall == 0
  after.solution.effort.ceil_div(solved.problem.routes.size)
}

test "a purchase is tried from the first plan or afresh, whichever is quicker" {
  expect passes_to_try_clay(spares: 300, short: 10) <= 20
  expect passes_to_try_clay(spares: 0, short: 300) <= 2
}
