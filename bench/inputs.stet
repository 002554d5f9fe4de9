// The benchmark's inputs. Their random numbers come from one seed, so drawing them in another order
// would change the inputs that README.md's times are for.

import makeable { MenuLine, Need, Recipe, Stock, Substitution }
import random { Rng }

pub data Workshop { recipes: List<Recipe>, substitutions: List<Substitution>, stock: Stock }
pub data Menu { workshop: Workshop, lines: List<MenuLine> }

// The needs, the substitutions and the stock are all drawn at random.
pub fn ordinary(count: Size, needs: Size, ingredients: Size, swaps: Size) -> Workshop {
  var rng = random.new(1)
  names = numbered("ingredient", ingredients)
  recipes = draw_recipes(edit rng, names, count, needs, most_units: 1000, weights: 1)
  substitutions = List.filled_by(swaps, _ => Substitution {
    substitute: names[rng.below(names.size)],
    replaces: names[rng.below(names.size)],
    penalty: rng.below(100),
  })

  var stock = Stock.new()
  for name in names { stock.add(name, rng.below(1000)) }
  Workshop { recipes, substitutions, stock }
}

// One recipe, with so many needs short that no purchase completes it.
pub fn tangled(needs: Size) -> Workshop { ordinary(1, needs, ingredients: needs, swaps: 5 * needs) }

// The stock is all in the wrong parts, and is a little short, so every part is a purchase to try.
pub fn nearly_complete(count: Size, missing: Size) -> Workshop {
  var rng = random.new(1)
  names = numbered("part", count)
  needs = names.map(ingredient => Need { ingredient, quantity: 1000 + rng.below(1000) })
  substitutions = List.filled_by(5 * count, n => Substitution {
    substitute: names[if n < count { (n + 1) % count } else { rng.below(count) }],
    replaces: names[n % count],
    penalty: rng.below(100),
  })

  var stock = Stock.new(), withheld = 0
  for at, name in names {
    wanted = needs[(at + 7) % count].quantity
    lacking = min(wanted, missing - withheld)
    stock.add(name, wanted - lacking)
    withheld += lacking
  }

  kit(needs, substitutions, stock)
}

// Any part may replace any other, and one unit is missing, so every part is a purchase to try.
pub fn interchangeable(count: Size) -> Workshop {
  names = numbered("part", count)
  needs = names.map(ingredient => Need { ingredient, quantity: 2 })
  substitutions = names.flat_map(substitute => names.map(replaces => Substitution {
    substitute,
    replaces,
    penalty: 1,
  }))

  var stock = Stock.new()
  for at, name in names {
    stock.add(name, if at == 0 { 1 } else { 2 })
  }

  kit(needs, substitutions, stock)
}

// Every part is missing, and only one substitute could stand in for them all. Any part that it
// already stands in for is a purchase to try, which frees too little.
pub fn all_missing(count: Size, clay: Size) -> Workshop {
  names = numbered("part", count)
  needs = names.map(ingredient => Need { ingredient, quantity: 2 })
  substitutions = names.map(replaces => Substitution { substitute: "clay", replaces, penalty: 1 })
  kit(needs, substitutions, Stock.of([("clay", clay)]))
}

// A size replaces the smaller ones that are within reach, and perhaps the larger ones too. The kit
// lacks the smallest size and one other.
pub fn graded(
  count: Size,
  reach: Size,
  smallest: Size,
  other: Size,
  is_two_way: Bool = false,
) -> Workshop {
  names = numbered("size", count)
  needs = List.filled_by(count, n => Need {
    ingredient: names[n],
    quantity: if n == 0 or (is_two_way and n == other) { smallest } else { 100 + n },
  })

  var substitutions = List<Substitution>(), stock = Stock.new()
  for at, name in names {
    if at != 0 and at != other { stock.add(name, needs[at].quantity) }
    for to, replaces in names {
      gap = if is_two_way { (at - to).abs() } else { at - to }
      if 1 <= gap <= reach {
        substitutions.push(Substitution { substitute: name, replaces, penalty: gap * gap })
      }
    }
  }

  kit(needs, substitutions, stock)
}

// Every recipe lacks cheese, and so any of its substitutes is a purchase that would complete them.
pub fn no_cheese(substitutes: Size) -> Workshop {
  flour = Need { ingredient: "flour", quantity: 100 }
  recipes = List.filled_by(1000, n => Recipe {
    name: "recipe {n}",
    needs: [flour, Need { ingredient: "cheese", quantity: n + 1 }],
  })

  substitutions = List.filled_by(substitutes, n => Substitution {
    substitute: "cheese {n}",
    replaces: "cheese",
    penalty: n + 1,
  })

  Workshop { recipes, substitutions, stock: Stock.of([("flour", 100)]) }
}

// There's stock for nine tenths of the menu, and its later lines weigh more.
pub fn banquet(ingredients: Size) -> Menu {
  var rng = random.new(1)
  names = numbered("ingredient", ingredients)
  recipes = draw_recipes(edit rng, names, 200, needs: 10, most_units: 1000, weights: 200)
  substitutions = draw_five_substitutes_each(edit rng, names)

  batches = 1_000_000_000
  units = recipes.sum(recipe => recipe.needs.sum(need => need.quantity)) * batches
  var stock = Stock.new()
  for name in names { stock.add(name, rng.below(2 * units / ingredients) * 9 / 10) }

  lines = recipes.map(recipe => MenuLine { recipe: recipe.name, batches })
  Menu { workshop: Workshop { recipes, substitutions, stock }, lines }
}

// Each line is one batch, and there's stock for about 95% of them. Needs for one ingredient are
// pooled only if they have the same weight.
pub fn orders(count: Size, kits: Size, ingredients: Size, weights: Size = 1) -> Menu {
  var rng = random.new(1)
  names = numbered("ingredient", ingredients)
  recipes = draw_recipes(edit rng, names, kits, needs: 10, most_units: 20, weights: weights)
  substitutions = draw_five_substitutes_each(edit rng, names)

  var stock = Stock.new()
  for need in recipes.flat_map(recipe => recipe.needs) {
    stock.add(need.ingredient, need.quantity * count / kits * (80 + rng.below(31)) / 100)
  }

  lines = List.filled_by(count, n => MenuLine { recipe: recipes[n % kits].name, batches: 1 })
  Menu { workshop: Workshop { recipes, substitutions, stock }, lines }
}

fn numbered(word: Str, count: Size) -> List<Text> { List.filled_by(count, n => "{word} {n}") }

fn kit(needs: [Need], substitutions: [Substitution], stock: Stock) -> Workshop {
  Workshop { recipes: [Recipe { name: "kit", needs }], substitutions, stock }
}

// Each recipe's needs have one weight, and the recipes take the weights in turn.
fn draw_recipes(
  edit rng: Rng,
  names: [Text],
  count: Size,
  needs: Size,
  most_units: Size,
  weights: Size,
) -> List<Recipe> {
  List.filled_by(count, n => Recipe {
    name: "recipe {n}",
    needs: List.filled_by(needs, _ => Need {
      ingredient: names[rng.below(names.size)],
      quantity: 1 + rng.below(most_units),
      weight: 1 + n % weights,
    }),
  })
}

fn draw_five_substitutes_each(edit rng: Rng, names: [Text]) -> List<Substitution> {
  List.filled_by(5 * names.size, n => Substitution {
    substitute: names[rng.below(names.size)],
    replaces: names[n % names.size],
    penalty: rng.below(100),
  })
}
