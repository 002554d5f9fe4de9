import makeable { Catalog, MenuError, Need, NotEnoughStock, Recipe, Score, Stock, Swap, max_score }
import ./helpers { allow, left, menu, names_in_order, recipe, short }

fn cookbook() -> Catalog {
  butter = Need { ingredient: "butter", quantity: 10 }
  recipes = [
    Recipe { name: "omelet", needs: [Need { ingredient: "egg", quantity: 3, weight: 50 }, butter] },
    Recipe { name: "meringue", needs: [Need { ingredient: "egg", quantity: 4, weight: 80 }] },
    recipe("shortbread", [("flour", 150), ("butter", 100)]),
    recipe("chips", [("oil", 60)]),
    recipe("pebble", [("stone", 1)]),
    recipe("air", [("salt", 0)]),
  ]

  swaps = [allow("oil", "butter", 3), allow("margarine", "butter", 5), allow("ghee", "oil", 1)]
  Catalog.new(recipes, swaps)
}

test "a line takes a dearer substitute so that another can be made, in either order" {
  stock = Stock.of([("flour", 150), ("oil", 100), ("margarine", 100)])
  expect cookbook().allocate("shortbread", stock)?.score == Score { penalty: 300, swapped: 100 }

  var lines = menu([(1, "shortbread"), (1, "chips")])
  (shortbread, chips) = each((0, 1), (1, 0))
  if chips == 0 { lines.reverse() }
  plan = cookbook().plan(lines, stock)
  expect plan.total == Score { penalty: 420, swapped: 100 } and plan.is_complete()
  expect plan.shopping_list.is_empty()
  expect plan.lines.map(line => line.recipe) == lines.map(line => line.recipe)
  expect plan.lines[chips].portions.map(it => (it.need, it.quantity)) == [(0, 60)]
  expect plan.lines[chips].portions[0].supply == "oil"
  expect plan.lines[shortbread].portions.map(portion => portion.need) == [0, 1, 1]
  expect plan.lines[shortbread].swaps() == [
    Swap { substitute: "oil", replaces: "butter", quantity: 40, penalty: 3 },
    Swap { substitute: "margarine", replaces: "butter", quantity: 60, penalty: 5 },
  ]
}

test "a line needs its recipe times its batches, and the total adds up the lines" {
  plan = cookbook().plan(menu([(2, "omelet"), (0, "chips"), (1, "shortbread")]), Stock.new())
  expect plan.lines.map(line => line.score)
    == [Score { shortfall: 320 }, Score {}, Score { shortfall: 250 }]
  expect plan.lines.map(line => line.is_complete()) == [false, true, false]
  expect plan.total == Score { shortfall: 570 } and not plan.is_complete()
}

test "the shopping list adds up the lines, and buying it completes the menu" {
  lines = menu([(2, "omelet"), (0, "chips"), (1, "shortbread")])
  var stock = Stock.new()
  list = cookbook().plan(lines, stock).shopping_list
  expect list == [short(120, "butter"), short(6, "egg"), short(150, "flour")]

  for item in list { stock.add(item.ingredient, item.quantity) }
  expect cookbook().make(lines, edit stock).total == Score {}
  expect left(stock) == [("butter", 0), ("egg", 0), ("flour", 0)]
}

test "the shopping list is in order of name, byte by byte" {
  catalog = Catalog.new(names_in_order.map(name => recipe(name, [(name, 1)])))
  lines = menu(names_in_order.reversed().map(name => (1, name[..])))
  expect catalog.plan(lines, Stock.new()).shopping_list
    == names_in_order.map(name => short(1, name))
}

test "an empty menu is complete" {
  plan = cookbook().plan([], Stock.new())
  expect plan.is_complete() and plan.total == Score {} and plan.lines.is_empty()
  expect plan.shopping_list.is_empty()
}

test "of lines that tie, the later one goes short" {
  (first, second) = each((1, 2), (2, 1))
  stock = Stock.of([("egg", 7), ("butter", 30)])
  plan = cookbook().plan(menu([(first, "omelet"), (second, "omelet")]), stock)
  expect plan.lines[0].is_complete() and plan.lines[1].shortages() == [short(2, "egg")]
  expect plan.total == Score { shortfall: 100 } and plan.shopping_list == [short(2, "egg")]
}

test "ties are broken in order when the quantities are near the limit" {
  share = max_score / 200
  lines = menu(List.filled(200, (share, "pebble")))
  plan = cookbook().plan(lines, Stock.of([("stone", 3 * share + 1)]))
  expect plan.lines.map(line => line.score.shortfall)
    == [0, 0, 0, share - 1] + List.filled(196, share)
}

test "a later line gets the eggs if that makes the total better" {
  stock = Stock.of([("egg", 4), ("butter", 10)])
  plan = cookbook().plan(menu([(1, "omelet"), (1, "meringue")]), stock)
  expect plan.lines[0].shortages() == [short(3, "egg")] and plan.lines[1].is_complete()
  expect plan.total == Score { shortfall: 150 }
}

test "swaps don't chain from one line to another" {
  lines = menu([(1, "shortbread"), (1, "chips")])
  plan = cookbook().plan(lines, Stock.of([("flour", 150), ("ghee", 500)]))
  expect plan.lines[0].shortages() == [short(100, "butter")]
  expect plan.lines[1].swaps()
    == [Swap { substitute: "ghee", replaces: "oil", quantity: 60, penalty: 1 }]
  expect plan.total == Score { shortfall: 100, penalty: 60, swapped: 60 }
}

test "a line keeps its own ingredient, if an earlier one would only swap it in" {
  lines = menu([(1, "shortbread"), (1, "chips")])
  plan = cookbook().plan(lines, Stock.of([("flour", 150), ("oil", 60)]))
  expect plan.lines[0].shortages() == [short(100, "butter")] and plan.lines[1].is_complete()
  expect plan.total == Score { shortfall: 100 }
}

test "adding stock can make the total better and one line worse" {
  recipes = [recipe("dal", [("ghee", 1)]), recipe("toast", [("butter", 1)])]
  catalog = Catalog.new(recipes, [allow("oil", "ghee", 2), allow("ghee", "butter", 1)])
  lines = menu([(1, "dal"), (1, "toast")])
  before = catalog.plan(lines, Stock.of([("ghee", 1)]))
  expect before.lines.map(line => line.score) == [Score {}, Score { shortfall: 1 }]
  expect before.total == Score { shortfall: 1 }

  after = catalog.plan(lines, Stock.of([("ghee", 1), ("oil", 1)]))
  expect after.lines.map(line => line.score)
    == [Score { penalty: 2, swapped: 1 }, Score { penalty: 1, swapped: 1 }]
  expect after.total == Score { penalty: 3, swapped: 2 }
}

test "a menu at the limit is planned" {
  stock = Stock.of([("stone", Int.max_value())])
  expect cookbook().plan(menu([(max_score, "pebble")]), stock).is_complete()
  expect cookbook().plan(menu([(Int.max_value(), "air")]), stock).is_complete()
}

test "a menu is too large if its needs would be, as a single recipe" {
  lines = each(
    menu([(max_score + 1, "pebble")]),
    menu([(max_score / 10 * 6, "pebble"), (max_score / 10 * 6, "pebble")]),
    menu([(Int.max_value(), "omelet")]),
    menu([(Int.max_value(), "pebble"), (Int.max_value(), "pebble")]),
    menu([(max_score / 500 + 1, "shortbread")]),  // Only its penalty is over the limit.
    menu([(max_score, "pebble"), (0, "chips")]),  // A need for zero units counts as one.
  )

  var stock = Stock.of([("stone", Int.max_value())])
  expect cookbook().plan(lines, stock) fails :too_large
  expect cookbook().make(lines, edit stock) fails :too_large
  expect left(stock) == [("stone", Int.max_value())]
}

test "the first unknown recipe is named, even for zero batches of a menu that's too large" {
  lines = menu([(Int.max_value(), "omelet"), (0, "soup"), (1, "pie")])
  var stock = Stock.of([("stone", Int.max_value())])
  expect cookbook().plan(lines, stock) fails :unknown_recipe("soup")
  expect cookbook().make(lines, edit stock) fails :unknown_recipe("soup")
  expect left(stock) == [("stone", Int.max_value())]
}

test "making a menu takes out what it uses, substitutes too, so it can't be made again" {
  lines = each(menu([(1, "shortbread"), (1, "chips")]), menu([(1, "chips"), (1, "shortbread")]))
  var stock = Stock.of([("flour", 150), ("oil", 100), ("margarine", 100)])
  plan = cookbook().plan(lines, stock)
  expect cookbook().make(lines, edit stock) == plan
  expect left(stock) == [("flour", 0), ("margarine", 40), ("oil", 0)]

  shopping_list = [short(60, "butter"), short(150, "flour"), short(60, "oil")]
  expect cookbook().make(lines, edit stock) fails NotEnoughStock { shopping_list }
  expect left(stock) == [("flour", 0), ("margarine", 40), ("oil", 0)]
}

test "a menu that's refused doesn't take what its complete lines would use" {
  lines = each(menu([(1, "omelet"), (2, "omelet")]), menu([(2, "omelet"), (1, "omelet")]))
  var stock = Stock.of([("egg", 7), ("butter", 30)])
  expect cookbook().make(lines, edit stock) fails NotEnoughStock {
    shopping_list: [short(2, "egg")],
  }

  expect left(stock) == [("butter", 30), ("egg", 7)]
}

test "the most batches allows swaps, and tells zero from no limit and no such recipe" {
  stock = Stock.of([("flour", 1000), ("butter", 250), ("oil", 120), ("margarine", 30)])
  expect cookbook().most_batches("shortbread", stock) == :at_most(4)
  expect cookbook().most_batches("chips", stock) == :at_most(2)
  expect cookbook().most_batches("omelet", stock) == :at_most(0)
  expect cookbook().most_batches("air", stock) == :no_limit
  expect cookbook().most_batches("soup", stock) is none
  expect Catalog.new([recipe("nothing", [])]).most_batches("nothing", stock) == :no_limit

  less = Stock.of([("flour", 1000), ("butter", 250), ("oil", 120), ("margarine", 29)])
  expect cookbook().most_batches("shortbread", less) == :at_most(3)
}

test "the most batches stops at the limit, however much is in stock" {
  most = Int.max_value()
  stock = Stock.of([("stone", most), ("egg", most), ("butter", most), ("flour", most)])
  expect cookbook().most_batches("pebble", stock) == :at_most(max_score)
  expect cookbook().most_batches("omelet", stock) == :at_most(max_score / 160)

  // The dearest swap counts, though there's butter enough, and so does a need for zero units.
  expect cookbook().most_batches("shortbread", stock) == :at_most(max_score / 500)
  cairn = Catalog.new([recipe("cairn", [("stone", 1), ("moss", 0)])])
  expect cairn.most_batches("cairn", stock) == :at_most(max_score - 1)
}

test "a refusal says what's wrong with the menu" {
  expect "{MenuError.unknown_recipe("soup")}" == "there's no recipe called soup"
  expect "{MenuError.too_large}" == "the score of the menu could exceed 1,000,000,000,000,000,000"
  refusal = NotEnoughStock { shopping_list: [short(60, "butter"), short(2, "egg")] }
  expect "{refusal}" == "the menu is short of 60 butter, 2 egg"
}
