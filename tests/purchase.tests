import makeable { Catalog, Purchase, Quantity, Recipe, Score, Stock, Substitution }
import ./helpers { allow, menu, names_in_order, need, recipe, short }

fn suggest(recipes: [Recipe], swaps: [Substitution], stock: [(Str, Quantity)]) -> Purchase? {
  Catalog.new(recipes, swaps).rank(Stock.of(stock)).purchase
}

test "the purchase completes the most recipes, and is enough for any one of them" {
  recipes = [
    recipe("omelet", [("egg", 4), ("oil", 1)]),
    recipe("fried egg", [("egg", 2), ("oil", 1)]),
    recipe("poached egg", [("egg", 1)]),
    recipe("custard", [("egg", 9), ("milk", 1)]),
    recipe("fried bread", [("bread", 1), ("oil", 1)]),
  ]

  expect suggest(recipes, [], [("egg", 1), ("oil", 1)])
    == Purchase { ingredient: "egg", quantity: 3, completes: ["fried egg", "omelet"] }
}

test "the purchase is all that's missing, up to the limit" {
  grams = each(20, 1000, makeable.max_score - 5)
  bread = recipe("bread", [("flour", grams + 5)])
  expect suggest([bread], [], [("flour", 5), ("salt", Int.max_value())])
    == Purchase { ingredient: "flour", quantity: grams, completes: ["bread"] }
}

test "one purchase may make up for many needs, in a catalog of many recipes" {
  parts = List.filled_by(40, n => "part {n}")
  recipes = List.filled_by(300, n => recipe("kit {n}", parts[..1 + n % 40].map(it => (it[..], 3))))
  swaps = parts.map(part => allow("clay", part, 1))
  names = recipes.map(it => it.name).sorted()
  expect suggest(recipes, swaps, [("clay", 2)])
    == Purchase { ingredient: "clay", quantity: 118, completes: names }
}

test "the purchase may be a substitute that no recipe names" {
  recipes = [recipe("tart", [("lemon", 2)]), recipe("zest", [("lemon", 1), ("lime", 2)])]
  expect suggest(recipes, [allow("yuzu", "lemon", 1), allow("yuzu", "lime", 1)], [])
    == Purchase { ingredient: "yuzu", quantity: 3, completes: ["tart", "zest"] }
}

test "the purchase may work by freeing something that's in stock" {
  recipes = [recipe("cake", [("butter", 1), ("ghee", 1)]), recipe("chips", [("oil", 1)])]
  swaps = [allow("ghee", "butter", 1), allow("oil", "ghee", 1)]
  expect suggest(recipes, swaps, [("ghee", 1)])
    == Purchase { ingredient: "oil", quantity: 1, completes: ["cake", "chips"] }
}

test "an ingredient that frees too little doesn't count" {
  recipes = [recipe("cake", [("butter", 2), ("ghee", 1)]), recipe("chips", [("oil", 3)])]
  swaps = [allow("ghee", "butter", 1), allow("oil", "ghee", 1)]
  expect suggest(recipes, swaps, [("ghee", 1)])
    == Purchase { ingredient: "butter", quantity: 2, completes: ["cake"] }
}

test "ties go to the smaller quantity, then the lower penalty, then fewer swaps, then the name" {
  expect suggest([recipe("a", [("egg", 2)]), recipe("b", [("yam", 1)])], [], [])?.ingredient
    == "yam"
  expect suggest([recipe("a", [("oil", 1)])], [allow("ghee", "oil", each(0, 3))], [])?.ingredient
    == "oil"
  expect suggest([recipe("a", [("yam", 1)]), recipe("b", [("egg", 1)])], [], [])?.ingredient
    == "egg"
}

test "a tie is decided by the totals for all of the recipes, and by penalty before swaps" {
  recipes = [recipe("x", [("lard", 2)]), recipe("y", [("oil", 2)])]
  for (lard, oil) in [(1, 4), (4, 1)] {
    swaps = [
      allow("a", "lard", lard),
      allow("a", "oil", oil),
      allow("b", "lard", 2),
      allow("b", "oil", 2),
    ]
    expect suggest(recipes, swaps, [])?.ingredient == "b"
  }

  swaps = [allow("oil", "lard", 1), allow("suet", "lard", 0), allow("suet", "oil", 0)]
  expect suggest(recipes, swaps, [])?.ingredient == "suet"
}

test "ingredients and the recipes that they complete are ordered byte by byte" {
  for at, first in names_in_order {
    recipes = names_in_order[at..].reversed().map(name => recipe(name, [(name, 1)]))
    expect suggest(recipes, [], [])?.ingredient == first
  }

  recipes = names_in_order.reversed().map(name => recipe(name, [("egg", 1)]))
  expect suggest(recipes, [], [])?.completes == names_in_order
}

test "nothing is suggested if no one purchase would complete anything" {
  recipes = [recipe("egg", [("egg", 1)]), recipe("cake", [("egg", 1), ("oil", 1), ("flour", 1)])]
  expect suggest(recipes, [], [("egg", 1)]) is none
}

test "penalties that add up to more than an Int are still compared" {
  recipes = List.filled_by(20, n => recipe("r{n}", [("sand", 1)]))
  swaps = [allow("grit", "sand", makeable.max_score)]
  expect suggest(recipes, swaps, [])?.ingredient == "sand"
}

// The only cheap way from clay to the base is through the one lid, and it has room for one unit.
test "a purchase that's cheap for its first unit, and dear for the rest, doesn't win the tie" {
  many: Quantity = each(10, 1_000_000_000_000_000)
  recipes = [recipe("pot", [("base", many), ("handle", 1), ("lid", 1)])]
  swaps = [
    allow("lid", "base", 0),
    allow("clay", "lid", 0),
    allow("clay", "base", 9),
    allow("clay", "handle", 0),
    allow("wood", "base", 5),
    allow("wood", "handle", 0),
  ]

  expect suggest(recipes, swaps, [("lid", 1)])?.ingredient == "wood"
}

// Scoring each recipe at the suggested quantity would take a second round of allocations. So butter
// wins, though three oil would leave penalties of 12, and three butter 30.
test "a tie is scored as if each recipe had just enough, though more is suggested" {
  recipes = [recipe("chips", [("oil", 3)]), recipe("cake", [("butter", 5)])]
  swaps = [allow("butter", "oil", 10), allow("oil", "butter", 4)]
  expect suggest(recipes, swaps, [("butter", 2)])
    == Purchase { ingredient: "butter", quantity: 3, completes: ["cake", "chips"] }
}

// Until they're tried, pins look as cheap as rivets, as if each bolt could have the one in stock.
test "a tie is decided by the score that a purchase gives, and not by an estimate of it" {
  swaps = [
    allow("rivet", "bolt", 2),
    allow("rivet", "screw", 1),
    allow("pin", "bolt", 3),
    allow("pin", "screw", 1),
  ]

  catalog = Catalog.new([recipe("hinge", [("bolt", 2), ("screw", 2)])], swaps)
  ranking = catalog.rank(Stock.of([("rivet", 1)]))
  expect ranking.recipes[0].score == Score { shortfall: 3, penalty: 1, swapped: 1 }
  expect ranking.purchase == Purchase { ingredient: "rivet", quantity: 3, completes: ["hinge"] }
  expect catalog.allocate("hinge", Stock.of([("rivet", 4)]))?.score
    == Score { penalty: 6, swapped: 4 }
  expect catalog.allocate("hinge", Stock.of([("rivet", 1), ("pin", 3)]))?.score
    == Score { penalty: 7, swapped: 4 }
}

// So many needs are short that they share one estimate, which prices each unit as if for the lid.
test "a purchase isn't passed over for being a dear substitute for the one heavy need" {
  parts = List.filled_by(100, n => "part {n + 1}")
  needs = parts.map(name => need(1, name)) + [need(1, "lid", weight: 2)]
  var swaps = List<Substitution>()
  for name in parts {
    swaps.extend([allow("tape", name, 0), allow("clay", name, 1), allow("wood", name, 2)])
  }

  swaps.extend([allow("clay", "lid", 9), allow("wood", "lid", 2)])
  catalog = Catalog.new([Recipe { name: "kit", needs }], swaps)
  ranking = catalog.rank(Stock.of([("tape", 50)]))
  expect ranking.recipes[0].score == Score { shortfall: 52, swapped: 50 }
  expect ranking.purchase == Purchase { ingredient: "clay", quantity: 51, completes: ["kit"] }
  expect catalog.allocate("kit", Stock.of([("tape", 50), ("clay", 51)]))?.score
    == Score { penalty: 59, swapped: 101 }
  expect catalog.allocate("kit", Stock.of([("tape", 50), ("wood", 51)]))?.score
    == Score { penalty: 102, swapped: 101 }
}

test "the purchase completes each of its recipes on its own, and not a menu of them all" {
  catalog = Catalog.new([recipe("omelet", [("egg", 3)]), recipe("meringue", [("egg", 4)])])
  var stock = Stock.of([("egg", 1)])
  expect catalog.rank(stock).purchase
    == Purchase { ingredient: "egg", quantity: 3, completes: ["meringue", "omelet"] }

  stock.add("egg", 3)
  expect catalog.allocate(each("omelet", "meringue"), stock)?.is_complete() == true

  plan = catalog.plan(menu([(1, "omelet"), (1, "meringue")]), stock)
  expect plan.lines[0].is_complete() and plan.lines[1].shortages() == [short(3, "egg")]
  expect plan.shopping_list == [short(3, "egg")]
}
