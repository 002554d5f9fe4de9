// Times a large catalog of ordinary recipes, and single recipes and menus whose needs all compete.

import makeable { Catalog, MenuLine, Need, Recipe, Stock, Substitution }
import random

data Shape { recipes: Int, needs: Int, ingredients: Int, substitutions: Int }

fn measure(shape: Shape) {
  var rng = random.new(1)
  names = List.filled_by(shape.ingredients, n => "ingredient {n}")
  recipes = List.filled_by(shape.recipes, n => Recipe {
    name: "recipe {n}",
    needs: List.filled_by(shape.needs, _ => Need {
      ingredient: names[rng.below(names.size)],
      quantity: 1 + rng.below(1000),
    }),
  })

  substitutions = List.filled_by(shape.substitutions, _ => Substitution {
    substitute: names[rng.below(names.size)],
    replaces: names[rng.below(names.size)],
    penalty: rng.below(100),
  })

  var stock = Stock.new()
  for name in names { stock.add(name, rng.below(1000)) }
  report(
    "{shape.recipes.with_noun("recipe", "recipes")} of {shape.needs} needs",
    recipes,
    substitutions,
    stock,
  )
}

// Any part may replace any other, and one unit is missing, so every part is a purchase to try.
fn measure_interchangeable(count: Size) {
  names = List.filled_by(count, n => "part {n}")
  needs = names.map(ingredient => Need { ingredient, quantity: 2 })
  substitutions = names.flat_map(substitute => names.map(replaces => Substitution {
    substitute,
    replaces,
    penalty: 1,
  }))

  var stock = Stock.new()
  for at, name in names {
    stock.add(name, if at == 0 { 1 } else { 2 })
  }

  report("{count} interchangeable parts", [Recipe { name: "kit", needs }], substitutions, stock)
}

// Every part is missing, and only one substitute could stand in for them all. Any part that it
// already stands in for is a purchase to try, which frees too little.
fn measure_all_missing(count: Size, clay: Size) {
  names = List.filled_by(count, n => "part {n}")
  needs = names.map(ingredient => Need { ingredient, quantity: 2 })
  substitutions = names.map(replaces => Substitution { substitute: "clay", replaces, penalty: 1 })
  stock = Stock.of([("clay", clay)])
  report(
    "{count} missing parts, {clay} clay",
    [Recipe { name: "kit", needs }],
    substitutions,
    stock,
  )
}

// The stock is all in the wrong parts, and is a little short, so every part is a purchase to try.
fn measure_nearly_complete(count: Size, missing: Size) {
  var rng = random.new(1)
  names = List.filled_by(count, n => "part {n}")
  needs = names.map(ingredient => Need { ingredient, quantity: 1000 + rng.below(1000) })
  substitutions = List.filled_by(5 * count, n => Substitution {
    substitute: names[if n < count { (n + 1) % count } else { rng.below(count) }],
    replaces: names[n % count],
    penalty: rng.below(100),
  })

  var stock = Stock.new(), withheld = 0
  for at, name in names {
    wanted = needs[(at + 7) % count].quantity
    lacking = min(wanted, missing - withheld)
    stock.add(name, wanted - lacking)
    withheld += lacking
  }

  title = "{count} needs that are {missing} short"
  report(title, [Recipe { name: "kit", needs }], substitutions, stock)
}

// A size replaces the smaller ones that are within reach, and perhaps the larger ones too. The kit
// lacks the smallest size and one other.
fn measure_graded(count: Size, reach: Size, smallest: Size, other: Size, is_two_way: Bool = false) {
  names = List.filled_by(count, n => "size {n}")
  needs = List.filled_by(count, n => Need {
    ingredient: names[n],
    quantity: if n == 0 or (is_two_way and n == other) { smallest } else { 100 + n },
  })

  var substitutions = List<Substitution>(), stock = Stock.new()
  for at, name in names {
    if at != 0 and at != other { stock.add(name, needs[at].quantity) }
    for to, replaces in names {
      gap = if is_two_way { (at - to).abs() } else { at - to }
      if 1 <= gap <= reach {
        substitutions.push(Substitution { substitute: name, replaces, penalty: gap * gap })
      }
    }
  }

  ways = if is_two_way { "both ways" } else { "one way" }
  title = "{count} sizes that reach {reach}, {ways}, lacking 0 and {other}"
  report(title, [Recipe { name: "kit", needs }], substitutions, stock)
}

// Every recipe lacks cheese, and so any of its substitutes is a purchase that would complete them.
fn measure_substitutes(count: Size) {
  flour = Need { ingredient: "flour", quantity: 100 }
  recipes = List.filled_by(1000, n => Recipe {
    name: "recipe {n}",
    needs: [flour, Need { ingredient: "cheese", quantity: n + 1 }],
  })

  substitutions = List.filled_by(count, n => Substitution {
    substitute: "cheese {n}",
    replaces: "cheese",
    penalty: n + 1,
  })

  report("{count} substitutes", recipes, substitutions, Stock.of([("flour", 100)]))
}

// There's stock for nine tenths of the menu, and its later lines weigh more.
fn measure_menu(ingredients: Size) {
  var rng = random.new(1)
  names = List.filled_by(ingredients, n => "ingredient {n}")
  recipes = List.filled_by(200, n => Recipe {
    name: "recipe {n}",
    needs: List.filled_by(10, _ => Need {
      ingredient: names[rng.below(names.size)],
      quantity: 1 + rng.below(1000),
      weight: 1 + n,
    }),
  })

  substitutions = List.filled_by(5 * ingredients, n => Substitution {
    substitute: names[rng.below(names.size)],
    replaces: names[n % ingredients],
    penalty: rng.below(100),
  })

  batches = 1_000_000_000
  units = recipes.sum(recipe => recipe.needs.sum(need => need.quantity)) * batches
  var stock = Stock.new()
  for name in names { stock.add(name, rng.below(2 * units / ingredients) * 9 / 10) }

  catalog = Catalog.new(recipes, substitutions)
  start = Clock.monotonic()
  plan = catalog.plan(recipes.map(recipe => MenuLine { recipe: recipe.name, batches }), stock)
  time = "planned in {(Clock.monotonic() - start).ms()} ms"
  Console.print("200 lines of {ingredients} ingredients: {time} ({plan.shopping_list.size} to buy)")
}

// Each line is one batch, and there's stock for about 95% of them. Needs for one ingredient are
// pooled only if they have the same weight.
fn measure_orders(orders: Size, kits: Size, ingredients: Size, weights: Size) {
  var rng = random.new(1)
  names = List.filled_by(ingredients, n => "ingredient {n}")
  recipes = List.filled_by(kits, n => Recipe {
    name: "recipe {n}",
    needs: List.filled_by(10, _ => Need {
      ingredient: names[rng.below(names.size)],
      quantity: 1 + rng.below(20),
      weight: 1 + n % weights,
    }),
  })

  substitutions = List.filled_by(5 * ingredients, n => Substitution {
    substitute: names[rng.below(names.size)],
    replaces: names[n % ingredients],
    penalty: rng.below(100),
  })

  var stock = Stock.new()
  for need in recipes.flat_map(recipe => recipe.needs) {
    stock.add(need.ingredient, need.quantity * orders / kits * (80 + rng.below(31)) / 100)
  }

  catalog = Catalog.new(recipes, substitutions)
  lines = List.filled_by(orders, n => MenuLine { recipe: recipes[n % kits].name, batches: 1 })
  start = Clock.monotonic()
  plan = catalog.plan(lines, stock)
  title = "{orders} orders for {kits} kits, of {ingredients} ingredients at {weights} weights"
  time = "planned in {(Clock.monotonic() - start).ms()} ms"
  Console.print("{title}: {time} ({plan.lines.count(line => not line.is_complete())} short)")
}

fn report(title: Str, recipes: [Recipe], substitutions: [Substitution], stock: Stock) {
  start = Clock.monotonic()
  catalog = Catalog.new(recipes, substitutions)
  built = Clock.monotonic()
  ranking = catalog.rank(stock)
  times = "built in {(built - start).ms()} ms, ranked in {(Clock.monotonic() - built).ms()} ms"
  completed = ranking.purchase?.completes.size else 0
  Console.print("{title}: {times} ({ranking.recipes.size} ranked, {completed} one purchase away)")
}

fn main() {
  measure(Shape { recipes: 100_000, needs: 10, ingredients: 5000, substitutions: 10_000 })
  measure(Shape { recipes: 1, needs: 1000, ingredients: 1000, substitutions: 5000 })
  measure(Shape { recipes: 1, needs: 10_000, ingredients: 10_000, substitutions: 50_000 })
  measure_nearly_complete(1000, 1)
  measure_nearly_complete(1000, 900)
  measure_nearly_complete(1000, 5000)
  measure_interchangeable(200)
  measure_all_missing(10_000, clay: 0)
  measure_all_missing(4000, clay: 4000)
  measure_graded(300, reach: 300, smallest: 5000, other: 1)
  measure_graded(300, reach: 300, smallest: 5000, other: 298)
  measure_graded(1000, reach: 5, smallest: 500, other: 998)
  measure_graded(100, reach: 100, smallest: 2500, other: 99, is_two_way: true)
  measure_graded(300, reach: 300, smallest: 2500, other: 299, is_two_way: true)
  measure_substitutes(100)
  measure_substitutes(1000)
  measure_substitutes(10_000)
  measure_menu(200)
  measure_menu(2000)
  measure_orders(10_000, kits: 50, ingredients: 100, weights: 1)
  measure_orders(100_000, kits: 50, ingredients: 100, weights: 1)
  measure_orders(10_000, kits: 10_000, ingredients: 100, weights: 1)
  measure_orders(10_000, kits: 1000, ingredients: 5000, weights: 1)
  measure_orders(2000, kits: 2000, ingredients: 100, weights: 2000)
}
