// A modest recipe that a careless method would take hours over. It fails by running out of time.

import makeable { Catalog, Need, Quantity, Recipe, Score, Stock, Substitution }
import ./helpers { allow, part }

// A need that has enough of one part in stock, and could take another for a penalty.
data Link { from: Int, to: Int, units: Quantity, penalty: Quantity = 0 }

// This is Zadeh's network. Each layer wraps the one before and carries twice as much, and its
// penalties are such that no two units have the same cheapest way through.
test "the time for 118 needs doesn't grow with their quantities" {
  var first = 0, last = 1, units: Quantity = 1
  var links: List<Link> = [Link { from: first, to: last, units }]
  for _ in 0..29 {
    (before, after) = (last + 1, last + 2)
    links.push(Link { from: before, to: first, units })
    links.push(Link { from: last, to: after, units })
    links.push(Link { from: before, to: last, units, penalty: 2 * units - 1 })
    links.push(Link { from: first, to: after, units, penalty: 2 * units - 1 })
    first = before
    last = after
    units *= 2
  }

  var needs = List<Need>(), swaps = List<Substitution>(), stock = Stock.new()
  for at, link in links {
    needs.push(Need { ingredient: "link {at}", quantity: link.units })
    swaps.push(allow(part(link.from), "link {at}", 0))
    swaps.push(allow(part(link.to), "link {at}", link.penalty))
    stock.add(part(link.from), link.units)
  }

  // The last need takes all of the first part, and only the last part has units to spare.
  needs.push(Need { ingredient: "lid", quantity: units })
  swaps.push(allow(part(first), "lid", 0))
  stock.add(part(last), units)

  kit = Catalog.new([Recipe { name: "kit", needs }], swaps).allocate("kit", stock)
  expect kit?.score == Score { penalty: units * (units - 1), swapped: 5 * units - 3 }
}
