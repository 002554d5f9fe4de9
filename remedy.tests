import random
import ./recipe { Need, Recipe, Substitution, Substitutions }
import ./stock { Stock }

// The stock is scattered over each need's substitutes, and is all used but for `missing` units that
// it lacks. There may be one need or many, with few substitutes or many.
fn nearly_complete(seed: u32, missing: Size) -> Solved {
  var rng = random.new(u64(seed))
  count = 1 + rng.below(30)
  choices = 1 + rng.below(1 + 60 / count)
  parts = count + rng.below(30)
  var needs = List<Need>(), swaps = List<Substitution>(), stock = Stock.new()
  for at in 0..count {
    var quantity = if at == 0 { missing } else { 0 }
    for _ in 0..choices {
      substitute = "part {rng.below(parts)}"
      swaps.push(Substitution { substitute, replaces: "part {at}", penalty: rng.below(50) })
      units = rng.below(100)
      stock.add(substitute, units)
      quantity += units
    }

    needs.push(Need { ingredient: "part {at}", quantity, weight: 1 + rng.below(3) })
  }

  network.solve(Recipe { name: "kit", needs }, Substitutions.new(swaps), stock)
}

test "trying a purchase of a few units takes only that many passes over the recipe" (seed: u32) {
  missing = each(1, 2, 4)
  Solved { problem, plan, .. } = nearly_complete(seed, missing)
  expect plan.shipments.filter(it => it.route.source == shortage_source).sum(it => it.amount)
    == missing

  one_pass = problem.routes.size + problem.capacities.size
  for source in 1..problem.capacities.size {
    expect plan_with_more(problem, plan, source, missing).solution.effort <= missing * one_pass
  }
}
