// Asks what a small pantry can make, and what to buy next.

import makeable { Catalog, Need, Recipe, Stock, Substitution }

// Eggs are counted, and the rest are in grams, so a missing egg weighs as much as 50 of those.
fn eggs(quantity: makeable.Quantity) -> Need { Need { ingredient: "egg", quantity, weight: 50 } }

fn grams(quantity: makeable.Quantity, ingredient: Str) -> Need { Need { ingredient, quantity } }

fn main() {
  recipes = [
    Recipe { name: "pancakes", needs: [grams(200, "flour"), grams(300, "milk"), eggs(2)] },
    Recipe { name: "omelet", needs: [eggs(3), grams(10, "butter")] },
    Recipe { name: "shortbread", needs: [grams(150, "flour"), grams(100, "butter")] },
    Recipe { name: "brioche", needs: [grams(500, "flour"), grams(200, "butter"), eggs(4)] },
    Recipe { name: "risotto", needs: [grams(300, "rice"), grams(50, "parmesan")] },
  ]

  substitutions = [
    Substitution { substitute: "oil", replaces: "butter", penalty: 3 },
    Substitution { substitute: "oat milk", replaces: "milk", penalty: 1 },
  ]

  catalog = Catalog.new(recipes, substitutions)
  stock = Stock.of([("flour", 400), ("egg", 1), ("butter", 60), ("oil", 90), ("oat milk", 500)])
  ranking = catalog.rank(stock)

  for found in ranking.recipes {
    Console.print(
      "{found.recipe}: shortfall {found.score.shortfall}, penalty {found.score.penalty}"
    )
    for swap in found.swaps() {
      Console.print("  use {swap.quantity} {swap.substitute} for {swap.replaces}")
    }

    for short in found.shortages() {
      Console.print("  short of {short.quantity} {short.ingredient}")
    }
  }

  if ranking.purchase is some(buy) {
    Console.print("Buy {buy.quantity} {buy.ingredient} to make {buy.completes.join(" or ")}.")
  }
}
