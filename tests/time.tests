// Modest recipes and menus that a careless method would take minutes or hours over. These fail by
// running out of time.

import makeable { Catalog, Need, Purchase, Quantity, Recipe, Score, Stock, Substitution }
import random
import ./helpers { allow, menu, part, recipe }

// A need that has enough of one part in stock, and could take another for a penalty.
data Link { from: Int, to: Int, units: Quantity, penalty: Quantity = 0 }

// This is Zadeh's network. Each layer wraps the one before and carries twice as much, and its
// penalties are such that no two units have the same cheapest way through.
test "the time for 118 needs doesn't grow with their quantities" {
  var first = 0, last = 1, units: Quantity = 1
  var links: List<Link> = [Link { from: first, to: last, units }]
  for _ in 0..29 {
    (before, after) = (last + 1, last + 2)
    links.push(Link { from: before, to: first, units })
    links.push(Link { from: last, to: after, units })
    links.push(Link { from: before, to: last, units, penalty: 2 * units - 1 })
    links.push(Link { from: first, to: after, units, penalty: 2 * units - 1 })
    first = before
    last = after
    units *= 2
  }

  var needs = List<Need>(), swaps = List<Substitution>(), stock = Stock.new()
  for at, link in links {
    needs.push(Need { ingredient: "link {at}", quantity: link.units })
    swaps.push(allow(part(link.from), "link {at}", 0))
    swaps.push(allow(part(link.to), "link {at}", link.penalty))
    stock.add(part(link.from), link.units)
  }

  // The last need takes all of the first part, and only the last part has units to spare.
  needs.push(Need { ingredient: "lid", quantity: units })
  swaps.push(allow(part(first), "lid", 0))
  stock.add(part(last), units)

  kit = Catalog.new([Recipe { name: "kit", needs }], swaps).allocate("kit", stock)
  expect kit?.score == Score { penalty: units * (units - 1), swapped: 5 * units - 3 }
}

test "a need with a thousand substitutes in stock is ranked when it's one unit short" {
  count = 1000
  swaps = List.filled_by(count, n => allow(part(n), "bolt", n))
  var stock = Stock.new()
  for n in 0..count { stock.add(part(n), 1) }

  catalog = Catalog.new([recipe("kit", [("bolt", count + 1)])], swaps)
  expect catalog.rank(stock).purchase
    == Purchase { ingredient: "bolt", quantity: 1, completes: ["kit"] }

  // Another recipe may make any of them the purchase.
  both = Catalog.new(catalog.recipes + [recipe("lid", [(part(700), 2)])], swaps)
  expect both.rank(stock).purchase
    == Purchase { ingredient: part(700), quantity: 1, completes: ["kit", "lid"] }
}

test "a menu of 200 lines of 10 needs is planned, and bought for, at any number of batches" {
  batches: Quantity = each(1, 1_000_000_000)
  var rng = random.new(1)
  recipes = List.filled_by(200, n => Recipe {
    name: "kit {n}",
    needs: List.filled_by(10, _ => Need {
      ingredient: part(rng.below(200)),
      quantity: 1 + rng.below(1000),
      weight: 1 + n,
    }),
  })

  swaps = List.filled_by(600, n => allow(part(rng.below(200)), part(n % 200), rng.below(100)))
  var stock = Stock.new()
  for n in 0..200 { stock.add(part(n), rng.below(3000 * batches)) }

  catalog = Catalog.new(recipes, swaps)
  lines = menu(recipes.map(kit => (batches, kit.name[..])))
  plan = catalog.plan(lines, stock)
  expect not plan.is_complete()

  for item in plan.shopping_list { stock.add(item.ingredient, item.quantity) }
  _ = catalog.make(lines, edit stock)
}
