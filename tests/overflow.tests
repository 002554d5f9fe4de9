// Recipes and menus whose scores are at the limit. Each plan is checked against its certificate, so
// a wrong one would panic, as an overflow would.

import makeable { Catalog, MenuLine, Need, Recipe, Stock, Substitution, max_score }
import random
import ./helpers { part }

test "nothing overflows when a recipe's worst score is at the limit" {
  for seed in 0..2000 {
    var rng = random.new(u64(seed))
    count = 1 + rng.below(5)
    share = max_score / count
    costs = [1, share / 2, share - 1, share]
    needs = List.filled_by(count, _ => Need {
      ingredient: part(rng.below(5)),
      quantity: min(rng.below(5), 1),
      weight: costs[rng.below(4)],
    })

    swaps = List.filled_by(rng.below(12), _ => Substitution {
      substitute: part(rng.below(5)),
      replaces: part(rng.below(5)),
      penalty: costs[rng.below(4)],
    })

    var stock = Stock.new()
    for n in 0..5 {
      stock.add(part(n), [0, 0, 1, 1, Int.max_value()][rng.below(5)])
    }

    ranking = Catalog.new([Recipe { name: "kit", needs }], swaps).rank(stock)
    expect ranking.recipes.all(
      kit => kit.score.shortfall <= max_score and kit.score.penalty <= max_score
    )
  }
}

test "no number of batches overflows, whether the menu is just within the limit or far over it" {
  var planned = 0, refused = 0
  for seed in 0..1000 {
    var rng = random.new(u64(seed))
    count = 2 + rng.below(4)
    most_batches = [1, 1000, max_score / count][rng.below(3)]
    cost = max_score / count / most_batches
    costs = [1, max(cost - 1, 1), cost]
    recipes = List.filled_by(count, n => Recipe {
      name: "kit {n}",
      needs: [Need { ingredient: part(rng.below(4)), quantity: 1, weight: costs[rng.below(3)] }],
    })

    swaps = List.filled_by(rng.below(10), _ => Substitution {
      substitute: part(rng.below(4)),
      replaces: part(rng.below(4)),
      penalty: costs[rng.below(3)],
    })

    amounts = [0, most_batches - 1, most_batches, most_batches, most_batches, Int.max_value()]
    lines = recipes.map(kit => MenuLine { recipe: kit.name, batches: amounts[rng.below(6)] })
    var stock = Stock.new()
    for n in 0..4 { stock.add(part(n), amounts[rng.below(6)]) }

    catalog = Catalog.new(recipes, swaps)
    if lines.any(line => line.batches == Int.max_value()) {
      expect catalog.plan(lines, stock) fails :too_large
      refused += 1
    } else {
      for item in catalog.plan(lines, stock).shopping_list {
        stock.add(item.ingredient, item.quantity)
      }

      _ = catalog.make(lines, edit stock)
      planned += 1
    }
  }

  expect planned > 300 and refused > 300
}
