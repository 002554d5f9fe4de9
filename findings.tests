import random
import ./recipe { Need, Recipe, Substitution, Substitutions }
import ./stock { Stock }

// The stock is scattered over each need's substitutes, and is all used but for `missing` units that
// it lacks. There may be one need or many, with few substitutes or many.
fn nearly_complete(seed: u32, missing: Size) -> Solved {
  var rng = random.new(u64(seed))
  count = 1 + rng.below(30)
  choices = 1 + rng.below(1 + 60 / count)
  parts = count + rng.below(30)
  var needs = List<Need>(), swaps = List<Substitution>(), stock = Stock.new()
  for at in 0..count {
    var quantity = if at == 0 { missing } else { 0 }
    for _ in 0..choices {
      substitute = "part {rng.below(parts)}"
      swaps.push(Substitution { substitute, replaces: "part {at}", penalty: rng.below(50) })
      units = rng.below(100)
      stock.add(substitute, units)
      quantity += units
    }

    needs.push(Need { ingredient: "part {at}", quantity, weight: 1 + rng.below(3) })
  }

  network.solve(Recipe { name: "kit", needs }, Substitutions.new(swaps), stock)
}

test "trying a purchase of a few units takes only that many passes over the recipe" (seed: u32) {
  missing = each(1, 2, 4)
  Solved { problem, plan, .. } = nearly_complete(seed, missing)
  expect plan.shipments.filter(it => it.route.goes_short()).sum(it => it.amount) == missing

  one_pass = problem.routes.size + problem.capacities.size
  for source in 1..problem.capacities.size {
    expect with_more(problem, plan, source, missing).1.solution.effort <= missing * one_pass
  }
}

// One need draws on `spares` substitutes, which makes the first plan slow to find. The `short`
// others each lack a unit, and take a search each. Returns the passes that it takes to try buying
// clay.
fn passes_to_try_clay(spares: Size, short: Size) -> Int {
  var needs: List<Need> = [Need { ingredient: "clay", quantity: spares }]
  var swaps = List<Substitution>(), stock = Stock.new()
  for n in 0..spares {
    swaps.push(Substitution { substitute: "spare {n}", replaces: "clay", penalty: n })
    stock.add("spare {n}", 1)
  }

  for n in 0..short {
    needs.push(Need { ingredient: "part {n}", quantity: 1 })
    swaps.push(Substitution { substitute: "clay", replaces: "part {n}", penalty: 1 })
  }

  solved = network.solve(Recipe { name: "kit", needs }, Substitutions.new(swaps), stock)
  clay = solved.sources.find("clay") else panic("a need asks for clay")
  (_, after) = with_more(solved.problem, solved.plan, clay, short)
  expect after.cost.shortfall == 0
  after.solution.effort.ceil_div(solved.problem.routes.size)
}

test "a purchase is tried from the first plan or afresh, whichever is quicker" {
  expect passes_to_try_clay(spares: 300, short: 10) <= 20
  expect passes_to_try_clay(spares: 0, short: 300) <= 2
}

// Up to a third of the parts are out of stock, and the rest are just enough, or nearly. A ring of
// substitutions lets most parts help, though often not by enough.
fn tangled(seed: u32) -> (Recipe, Substitutions, Stock) {
  var rng = random.new(u64(seed))
  count = 2 + rng.below([6, 70][rng.below(2)])
  most = [3, 50, 1_000_000_000_000][rng.below(3)]
  (weights, penalties) = ([1, 3][rng.below(2)], [1, 4, 1000][rng.below(3)])
  needs = List.filled_by(count, at => Need {
    ingredient: "part {at}",
    quantity: 1 + rng.below(most),
    weight: 1 + rng.below(weights),
  })

  swaps = List.filled_by(count * (1 + rng.below(count / 2 + 2)), n => Substitution {
    substitute: "part {if n < count { (n + 1) % count } else { rng.below(count + 2) }}",
    replaces: "part {n % count}",
    penalty: rng.below(penalties),
  })

  var stock = Stock.new()
  lacking = 1 + rng.below(1 + count / 3)
  for need in needs[lacking..] { stock.add(need.ingredient, need.quantity - rng.below(2)) }
  (Recipe { name: "kit", needs }, Substitutions.new(swaps), stock)
}

test "in any order of trials, no score is overestimated and no purchase is lost" (seed: u32) {
  (kit, swaps, stock) = tangled(seed)
  solved = network.solve(kit, swaps, stock)
  var findings = Findings.of(solved), truth = Map<Text, Score>()
  var names = solved.sources.filter_map(name => name)
  for name in names {
    var more = copy stock
    more.add(name, findings.quantity)
    score = network.solve(kit, swaps, more).allocation.score
    if score.shortfall == 0 { truth[name] = score }
  }

  var rng = random.new(u64(seed))
  rng.shuffle(edit names)
  for tried in names {
    for name, score in truth {
      expect findings.by_ingredient.get(name) is some(least) and least.score() <= score
    }

    if findings.by_ingredient.has(tried) { findings.try_buying(tried, solved) }
  }

  expect findings.by_ingredient
    == Map.of_pairs(truth.map((name, score) => (name, Finding.confirmed(score))))
}

test "if one unit is missing, every score is estimated exactly" (seed: u32) {
  solved = nearly_complete(seed, 1)
  first = Findings.of(solved)
  if first.by_ingredient.size < 2 { return }

  var findings = copy first
  for name, _ in first.by_ingredient { findings.try_buying(name, solved) }
  expect findings.by_ingredient
    == Map.of_pairs(first.by_ingredient.map((name, it) => (name, Finding.confirmed(it.score()))))
}

// One at a time, the 5,000 units would take over a thousand paths.
test "buying the largest of 100 graded sizes for the smallest takes a few passes for each size" {
  needs = List.filled_by(100, n => Need {
    ingredient: "size {n}",
    quantity: if n == 0 { 5000 } else { 100 + n },
  })

  var swaps = List<Substitution>(), stock = Stock.new()
  for large in 1..100 {
    stock.add("size {large}", needs[large].quantity)
    for small in 0..large {
      penalty = (large - small).pow(2)
      swaps.push(Substitution { substitute: "size {large}", replaces: "size {small}", penalty })
    }
  }

  solved = network.solve(Recipe { name: "kit", needs }, Substitutions.new(swaps), stock)
  largest = solved.sources.find("size 99") else panic("a need asks for it")
  (_, after) = with_more(solved.problem, solved.plan, largest, 5000)
  expect after.solution.effort / solved.problem.routes.size <= 700
}
