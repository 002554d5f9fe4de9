// Checks purchases and shortlists on quantities that are too large to try unit by unit. The model
// is Hall's theorem: a recipe can be made just if no group of its needs wants more than it could
// use.

import makeable { Catalog, Need, Purchase, Recipe, Stock, Substitution }
import random

const names: List<Text> = ["B", "D", "a", "c", "e", "é"]

data Pantry { recipes: List<Recipe>, substitutions: List<Substitution>, stock: Stock }

// Most quantities are within one of a round number, so that they often tie or only just differ.
fn random_pantry(seed: Int) -> Pantry {
  var rng = random.new(u64(seed))
  scale = [3, 20, 1000, 1 << 32, 1_000_000_000_000_000][rng.below(5)]
  recipes = List.filled_by(1 + rng.below(8), at => Recipe {
    name: "{names[rng.below(names.size)]}{at}",
    needs: List.filled_by(rng.below(6), _ => Need {
      ingredient: names[rng.below(names.size)],
      quantity: rng.below(4) * scale + rng.below(2),
      weight: 1 + rng.below(3),
    }),
  })

  substitutions = List.filled_by(rng.below(12), _ => Substitution {
    substitute: names[rng.below(names.size)],
    replaces: names[rng.below(names.size)],
    penalty: rng.below(4),
  })

  var stock = Stock.new()
  for _ in 0..rng.below(9) {
    stock.add(names[rng.below(names.size)], rng.below(4) * scale + rng.below(2))
  }

  Pantry { recipes, substitutions, stock }
}

fn Pantry.accepts(self, need: Need, name: Str) -> Bool {
  need.ingredient == name
    or @substitutions.any(swap => swap.replaces == need.ingredient and swap.substitute == name)
}

// The least of an ingredient that completes a recipe, which is 0 if it's complete already.
fn Pantry.least_to_buy(self, recipe: Recipe, bought: Str) -> Int? {
  var groups: List<List<Need>> = [[]], least = 0
  for need in recipe.needs { groups.append(groups.map(group => group + [need])) }
  for group in groups {
    usable = names.filter(name => group.any(need => @accepts(need, name)))
    lacking = group.sum(need => need.quantity) - usable.sum(name => @stock.quantity(name))
    if lacking > 0 and not usable.has(bought) { return none }
    least = max(least, lacking)
  }

  least
}

// The scores that break ties come from `allocate`, which is proved to give the best.
fn Pantry.best_purchase(self, catalog: Catalog) -> Purchase? {
  var options = List<(Purchase, Int, Int)>()
  for name in names {
    var purchase = Purchase { ingredient: name, quantity: 0, completes: [] }
    var penalty = 0, swapped = 0
    for recipe in @recipes {
      quantity = @least_to_buy(recipe, name) else continue
      if quantity == 0 { continue }

      var stock = copy @stock
      stock.add(name, quantity)
      after = catalog.allocate(recipe.name, stock) else panic("the recipe is there")
      expect after.is_complete()
      purchase.quantity = max(purchase.quantity, quantity)
      purchase.completes.push(recipe.name)
      penalty += after.score.penalty
      swapped += after.score.swapped
    }

    purchase.completes.sort()
    if not purchase.completes.is_empty() { options.push((purchase, penalty, swapped)) }
  }

  // The names are in order, and the sort is stable.
  options.sort_by(((it, penalty, swapped)) => (-it.completes.size, it.quantity, penalty, swapped))
  (try options.first()).0
}

test "the purchase is the one that Hall's theorem gives, however large the quantities" {
  var large = 0
  for seed in 0..1000 {
    pantry = random_pantry(seed)
    catalog = Catalog.new(pantry.recipes, pantry.substitutions)
    purchase = catalog.rank(pantry.stock).purchase
    expect purchase == pantry.best_purchase(catalog)
    if purchase is some(buy) and buy.quantity > 1 << 32 and buy.completes.size > 1 { large += 1 }
  }

  expect large > 100
}

test "no recipe is ranked unless it can use the stock, or one ingredient would make it" {
  var long_and_left_out = 0
  for seed in 0..1000 {
    pantry = random_pantry(seed)
    ranking = Catalog.new(pantry.recipes, pantry.substitutions).rank(pantry.stock)
    in_stock = names.filter(name => pantry.stock.quantity(name) > 0)
    for recipe in pantry.recipes {
      wanted = recipe.needs.filter(need => need.quantity > 0)
      is_expected = wanted.any(need => in_stock.any(name => pantry.accepts(need, name)))
        or names.any(name => pantry.least_to_buy(recipe, name) is not none)

      expect ranking.recipes.any(found => found.recipe == recipe.name) == is_expected
      if wanted.size > 3 and not is_expected { long_and_left_out += 1 }
    }
  }

  expect long_and_left_out > 100
}
