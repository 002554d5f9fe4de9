// Times each row of README.md's tables, in their order, and prints it under the same name.

import makeable { Catalog }
import ./inputs { Menu, Workshop }

fn main() {
  Console.print("Ranking")
  rank(
    "100,000 recipes of 10 needs",
    inputs.ordinary(100_000, needs: 10, ingredients: 5000, swaps: 10_000),
  )
  rank("1,000 tangled needs, far from complete", inputs.tangled(1000))
  rank("1,000 tangled needs, 1 unit short", inputs.nearly_complete(1000, missing: 1))
  rank("1,000 tangled needs, 900 units short", inputs.nearly_complete(1000, missing: 900))
  rank("200 parts that all replace each other, 1 unit short", inputs.interchangeable(200))
  rank(
    "10,000 missing parts, with none of their one substitute",
    inputs.all_missing(10_000, clay: 0),
  )
  rank(
    "300 sizes, lacking the two smallest",
    inputs.graded(300, reach: 300, smallest: 5000, other: 1),
  )
  rank(
    "300 sizes, lacking the smallest and the second largest",
    inputs.graded(300, reach: 300, smallest: 5000, other: 298),
  )
  rank(
    "1,000 sizes, each replaced by the next five, lacking the smallest and the second largest",
    inputs.graded(1000, reach: 5, smallest: 500, other: 998),
  )
  rank("1,000 recipes that lack cheese and its 100 substitutes", inputs.no_cheese(100))
  rank("1,000 recipes that lack cheese and its 1,000 substitutes", inputs.no_cheese(1000))
  rank("1,000 recipes that lack cheese and its 10,000 substitutes", inputs.no_cheese(10_000))

  Console.print("Planning")
  plan("200 lines of 10^9 batches, sharing 200 ingredients", inputs.banquet(200))
  plan("200 lines of 10^9 batches, sharing 2,000 ingredients", inputs.banquet(2000))
  plan(
    "10,000 lines for 50 recipes, sharing 100 ingredients",
    inputs.orders(10_000, kits: 50, ingredients: 100),
  )
  plan(
    "100,000 lines for 50 recipes, sharing 100 ingredients",
    inputs.orders(100_000, kits: 50, ingredients: 100),
  )
  plan(
    "10,000 lines for 10,000 recipes, sharing 100 ingredients",
    inputs.orders(10_000, kits: 10_000, ingredients: 100),
  )
  plan(
    "2,000 lines for 2,000 recipes, each with its own weight, sharing 100 ingredients",
    inputs.orders(2000, kits: 2000, ingredients: 100, weights: 2000),
  )
  plan(
    "10,000 lines for 1,000 recipes, sharing 5,000 ingredients",
    inputs.orders(10_000, kits: 1000, ingredients: 5000),
  )

  Console.print("Slow rankings")
  rank("10,000 tangled needs, far from complete", inputs.tangled(10_000))
  rank("1,000 tangled needs, 5,000 units short", inputs.nearly_complete(1000, missing: 5000))
  rank(
    "100 sizes that all replace each other, lacking the smallest and the largest",
    inputs.graded(100, reach: 100, smallest: 2500, other: 99, is_two_way: true),
  )
  rank(
    "300 sizes that all replace each other, lacking the smallest and the largest",
    inputs.graded(300, reach: 300, smallest: 2500, other: 299, is_two_way: true),
  )
  rank(
    "4,000 missing parts, with enough of their one substitute for half",
    inputs.all_missing(4000, clay: 4000),
  )
}

fn rank(row: Str, workshop: Workshop) {
  start = Clock.monotonic()
  catalog = Catalog.new(workshop.recipes, workshop.substitutions)
  built = Clock.monotonic()
  ranking = catalog.rank(workshop.stock)
  times = "built in {(built - start).ms()} ms, ranked in {(Clock.monotonic() - built).ms()} ms"
  completed = ranking.purchase?.completes.size else 0
  Console.print("  {row}: {times} ({ranking.recipes.size} ranked, {completed} one purchase away)")
}

fn plan(row: Str, menu: Menu) {
  catalog = Catalog.new(menu.workshop.recipes, menu.workshop.substitutions)
  start = Clock.monotonic()
  planned = catalog.plan(menu.lines, menu.workshop.stock)
  time = "planned in {(Clock.monotonic() - start).ms()} ms"
  short = planned.lines.count(line => not line.is_complete())
  Console.print("  {row}: {time} ({short} short, {planned.shopping_list.size} to buy)")
}
