// Compares rankings with a model that tries everything, and shares no code with it.

import makeable { Allocation, Catalog, Need, Purchase, Recipe, Score, Stock, Substitution }
import random

// With so few ingredients, needs often compete for them.
const names: List<Text> = ["a", "b", "c", "d", "e"]

data Kitchen { recipes: List<Recipe>, substitutions: List<Substitution>, stock: Map<Text, Int> }

// An odd seed gives the same kitchen as the one before it, with some of its needs optional.
fn random_kitchen(seed: Int) -> Kitchen {
  var rng = random.new(u64(seed / 2))
  var recipes = List.filled_by(rng.below(5), at => Recipe {
    name: "{rng.below(3)}-{at}",
    needs: List.filled_by(rng.below(4), _ => Need {
      ingredient: names[rng.below(names.size)],
      quantity: rng.below(3),
      weight: 1 + rng.below(3),
    }),
  })

  substitutions = List.filled_by(rng.below(9), _ => Substitution {
    substitute: names[rng.below(names.size)],
    replaces: names[rng.below(names.size)],
    penalty: rng.below(4),
  })

  var stock = Map<Text, Int>()
  for _ in 0..rng.below(6) { stock[names[rng.below(names.size)]] = rng.below(4) }
  for edit recipe in recipes {
    for edit need in recipe.needs { need.is_optional = seed % 2 == 1 and rng.below(2) == 0 }
  }

  Kitchen { recipes, substitutions, stock }
}

fn Kitchen.on_hand(self) -> Stock {
  var stock = Stock.new()
  for name, quantity in @stock { stock.add(name, quantity) }
  stock
}

fn Kitchen.after_buying(self, name: Str, quantity: Int) -> Kitchen {
  var kitchen = copy self
  kitchen.stock.get_or_insert(name, 0) += quantity
  kitchen
}

// Each ingredient that can meet one unit of a need, and the score for that unit.
fn Kitchen.choices(self, need: Need) -> List<(Text, Score)> {
  var found: List<(Text, Score)> = [(need.ingredient, Score {})]
  for swap in @substitutions {
    if swap.replaces == need.ingredient {
      found.push((swap.substitute, Score { penalty: swap.penalty, swapped: 1 }))
    }
  }

  found
}

fn add(a: Score, b: Score) -> Score {
  Score {
    shortfall: a.shortfall + b.shortfall,
    penalty: a.penalty + b.penalty,
    swapped: a.swapped + b.swapped,
  }
}

fn Kitchen.best_score(self, recipe: Recipe) -> Score {
  var stock = copy @stock
  required = recipe.needs.filter(need => not need.is_optional)
  @best_for_units(required.flat_map(need => List.filled(need.quantity, need)), edit stock)
}

fn Kitchen.best_for_units(self, units: [Need], edit left: Map<Text, Int>) -> Score {
  [unit, ..] = units else return Score {}
  var best = add(Score { shortfall: unit.weight }, @best_for_units(units[1..], edit left))
  for (name, cost) in @choices(unit) {
    if (left.get(name) else 0) == 0 { continue }
    left.get_or_insert(name, 0) -= 1
    score = add(cost, @best_for_units(units[1..], edit left))
    left.get_or_insert(name, 0) += 1
    if score < best { best = score }
  }

  best
}

// The least of an ingredient that completes a recipe, which is 0 if it's complete already.
fn Kitchen.least_to_buy(self, recipe: Recipe, name: Str) -> Int? {
  for quantity in 0..=recipe.needs.sum(need => need.quantity) {
    if @after_buying(name, quantity).best_score(recipe).shortfall == 0 { return quantity }
  }

  none
}

fn Kitchen.is_worth_ranking(self, recipe: Recipe) -> Bool {
  uses_stock = recipe.needs.any(
    need => need.quantity > 0 and @choices(need).any(((name, _)) => (@stock.get(name) else 0) > 0)
  )
  uses_stock or names.any(name => @least_to_buy(recipe, name) is not none)
}

fn Kitchen.best_purchase(self) -> Purchase? {
  var options = List<(Purchase, Score)>()
  for name in names {
    var purchase = Purchase { ingredient: name, quantity: 0, completes: [] }, total = Score {}
    for recipe in @recipes {
      if @least_to_buy(recipe, name) is some(quantity) and quantity > 0 {
        purchase.quantity = max(purchase.quantity, quantity)
        purchase.completes.push(recipe.name)
        total = add(total, @after_buying(name, quantity).best_score(recipe))
      }
    }

    purchase.completes.sort()
    if not purchase.completes.is_empty() { options.push((purchase, total)) }
  }

  // The names are in order, and the sort is stable.
  options.sort_by(((purchase, total)) => (-purchase.completes.size, purchase.quantity, total))
  (try options.first()).0
}

// Adds up what a user is shown: whatever isn't swapped, short or left out comes from stock.
fn Kitchen.expect_honest(self, recipe: Recipe, allocation: Allocation) {
  swaps = allocation.swaps()
  for name in names {
    needed = recipe.needs.filter(need => need.ingredient == name).sum(need => need.quantity)
    replaced = swaps.filter(swap => swap.replaces == name).sum(swap => swap.quantity)
    short = allocation.shortages().filter(it => it.ingredient == name).sum(it => it.quantity)
    lent = swaps.filter(swap => swap.substitute == name).sum(swap => swap.quantity)
    left_out = allocation.left_out().filter(it => it.ingredient == name).sum(it => it.quantity)
    direct = needed - replaced - short - left_out
    expect direct >= 0 and direct + lent <= (@stock.get(name) else 0)
  }

  for swap in swaps {
    declared = Substitution {
      substitute: swap.substitute,
      replaces: swap.replaces,
      penalty: swap.penalty,
    }

    expect @substitutions.has(declared)
  }

  scored = swaps.filter(swap => not swap.is_optional)
  expect allocation.score.penalty == scored.sum(swap => swap.quantity * swap.penalty)
  expect allocation.score.swapped == scored.sum(swap => swap.quantity)
  expect allocation.is_complete() == allocation.shortages().is_empty()
  expect allocation.portions.all(portion => portion.quantity > 0)
  expect allocation.portions.map(portion => portion.need).is_sorted()
}

test "the ranking and the purchase are those of an exhaustive search" {
  for seed in 0..3000 {
    kitchen = random_kitchen(seed)
    ranking = Catalog.new(kitchen.recipes, kitchen.substitutions).rank(kitchen.on_hand())
    expected = kitchen.recipes
      .filter(recipe => kitchen.is_worth_ranking(recipe))
      .map(recipe => (kitchen.best_score(recipe), recipe.name))

    expect ranking.recipes.map(found => (found.score, found.recipe)) == expected.sorted()
    expect ranking.purchase == kitchen.best_purchase()
  }
}

test "the swaps and shortages that are shown fit the stock, and match the score" {
  for seed in 0..3000 {
    kitchen = random_kitchen(seed)
    catalog = Catalog.new(kitchen.recipes, kitchen.substitutions)
    for found in catalog.rank(kitchen.on_hand()).recipes {
      recipe = kitchen.recipes.first_where(it => it.name == found.recipe) else panic("not a recipe")
      kitchen.expect_honest(recipe, found)
      expect catalog.allocate(recipe.name, kitchen.on_hand()) == found
    }
  }
}

test "adding stock never worsens a score, or drops a recipe from the ranking" (
  seed: u32,
  more: u8,
) {
  kitchen = random_kitchen(seed)
  catalog = Catalog.new(kitchen.recipes, kitchen.substitutions)
  for name in names {
    after = catalog.rank(kitchen.after_buying(name, more).on_hand()).recipes
    for before in catalog.rank(kitchen.on_hand()).recipes {
      expect after.any(found => found.recipe == before.recipe and found.score <= before.score)
    }
  }
}
