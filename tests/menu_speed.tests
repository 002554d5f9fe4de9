// Long menus. These fail by running out of time, if not by a wrong answer.

import makeable {
  Catalog, MenuLine, Need, NotEnoughStock, Quantity, Recipe, Score, Shortage, Stock,
}
import random
import ./helpers { allow, menu, need, optional, part }

test "10,000 orders for 50 kits are planned, bought for and made" {
  kits = List.filled_by(50, r => Recipe {
    name: "kit {r}",
    needs: List.filled_by(10, k => need(1 + (r + 3 * k) % 20, part((7 * r + 13 * k) % 100))),
  })

  swaps = List.filled_by(100, i => allow(part((i + 1) % 100), part(i), 1))
    + List.filled_by(100, i => allow(part((i + 10) % 100), part(i), 2))

  var stock = Stock.new()
  needs = kits.flat_map(kit => kit.needs)
  for i in 0..100 {
    wanted = 200 * needs.filter(it => it.ingredient == part(i)).sum(it => it.quantity)
    stock.add(part(i), wanted * (80 + i % 31) / 100)
  }

  catalog = Catalog.new(kits, swaps)
  orders = List.filled_by(10_000, n => MenuLine { recipe: "kit {n % 50}", batches: 1 })
  plan = catalog.plan(orders, stock)
  short = plan.lines.map(line => line.shortages().sum(it => it.quantity))
  expect plan.total == Score { shortfall: 60_916, penalty: 53_878, swapped: 27_362 }
  expect short[..8000].all(units => units == 0) and short[8000] == 1
  expect plan.lines.count(line => not line.is_complete()) == 1900
  expect plan.shopping_list.sum(item => item.quantity) == 60_916
  expect catalog.make(orders, edit stock) fails NotEnoughStock { shopping_list: plan.shopping_list }

  for item in plan.shopping_list { stock.add(item.ingredient, item.quantity) }
  expect catalog.make(orders, edit stock).is_complete()
}

test "of 10,000 orders, the lighter and later go short, and the earliest get what's optional" {
  eggs = Need { ingredient: "egg", quantity: 3, weight: 50 }
  recipes = [
    Recipe { name: "omelet", needs: [eggs, need(10, "butter"), optional(2, "chives")] },
    Recipe { name: "meringue", needs: [Need { ingredient: "egg", quantity: 4, weight: 80 }] },
  ]

  stock = Stock.of([("egg", 30_001), ("butter", 20_000), ("oil", 100_000), ("chives", 5)])
  orders = List.filled_by(10_000, n => MenuLine { recipe: recipes[n % 2].name, batches: 1 })
  plan = Catalog.new(recipes, [allow("oil", "butter", 3)]).plan(orders, stock)
  expect plan.total == Score { shortfall: 249_950, penalty: 90_000, swapped: 30_000 }
  expect plan.shopping_list == [Shortage { ingredient: "egg", quantity: 4999 }]
  for n in 0..5000 {
    omelet = plan.lines[2 * n]
    short = if n < 3333 { 0 } else if n == 3333 { 1 } else { 3 }
    chives = if n < 2 { 2 } else if n == 2 { 1 } else { 0 }
    expect omelet.shortages().sum(it => it.quantity) == short
    expect omelet.portions.filter(it => it.supply == "chives").sum(it => it.quantity) == chives
    expect plan.lines[2 * n + 1].is_complete()
  }
}

test "a menu of 200 lines of 10 needs is planned, and bought for, at any number of batches" {
  batches: Quantity = each(1, 1_000_000_000)
  var rng = random.new(1)
  recipes = List.filled_by(200, n => Recipe {
    name: "kit {n}",
    needs: List.filled_by(10, _ => Need {
      ingredient: part(rng.below(200)),
      quantity: 1 + rng.below(1000),
      weight: 1 + n,
    }),
  })

  swaps = List.filled_by(600, n => allow(part(rng.below(200)), part(n % 200), rng.below(100)))
  var stock = Stock.new()
  for n in 0..200 { stock.add(part(n), rng.below(3000 * batches)) }

  catalog = Catalog.new(recipes, swaps)
  lines = menu(recipes.map(kit => (batches, kit.name[..])))
  plan = catalog.plan(lines, stock)
  expect not plan.is_complete()

  for item in plan.shopping_list { stock.add(item.ingredient, item.quantity) }
  _ = catalog.make(lines, edit stock)
}
