import makeable {
  Allocation, Catalog, LeftOut, Need, NotEnoughStock, Purchase, Quantity, Recipe, Score, Stock,
  Substitution, Swap, max_score,
}
import ./helpers { allocate, allow, left, menu, names_in_order, need, optional, short }

fn cookbook() -> Catalog {
  eggs = Need { ingredient: "egg", quantity: 3, weight: 50 }
  recipes = [
    Recipe { name: "omelet", needs: [eggs, need(10, "butter"), optional(2, "chives")] },
    Recipe {
      name: "soup",
      needs: [need(300, "potato"), optional(5, "chives"), optional(20, "cream")],
    },
    Recipe { name: "garnish", needs: [optional(1, "lemon")] },
  ]

  Catalog.new(recipes, [allow("oil", "butter", 3)])
}

fn without(quantity: Quantity, ingredient: Str) -> LeftOut { LeftOut { ingredient, quantity } }

fn optional_swap(quantity: Quantity, allowed: Substitution) -> Swap {
  Substitution { substitute, replaces, penalty } = allowed
  Swap { substitute, replaces, quantity, penalty, is_optional: true }
}

fn given(allocation: Allocation, name: Str) -> Int {
  allocation.portions.filter(it => it.supply == name).sum(it => it.quantity)
}

test "an optional need gets what there is, and the recipe is complete either way" {
  chives = each(0, 1, 5)
  var stock = Stock.of([("egg", 3), ("butter", 10)])
  if chives > 0 { stock.add("chives", chives) }

  omelet = cookbook().allocate("omelet", stock) else panic("the recipe is there")
  expect omelet.is_complete() and omelet.shortages().is_empty() and omelet.score == Score {}
  expect given(omelet, "chives") == min(chives, 2)
  expect omelet.left_out() == if chives < 2 { [without(2 - chives, "chives")] } else { [] }
}

test "what's left out is listed need by need, with no zeros" {
  needs = [optional(2, "mint"), optional(0, "salt"), optional(3, "dill"), optional(4, "mint")]
  expect allocate(needs, [], [("mint", 1)]).left_out()
    == [without(1, "mint"), without(3, "dill"), without(4, "mint")]
}

test "a required need comes first, wherever it's listed and whatever it has to swap" {
  needs = [Need { ..optional(2, "oil"), weight: 1000 }, need(2, "butter")]
  cake = allocate(needs, [allow("oil", "butter", 9)], [("oil", 3)])
  expect cake.score == Score { penalty: 18, swapped: 2 } and cake.left_out() == [without(1, "oil")]
  expect cake.portions.map(portion => portion.need) == [0, 0, 1]
}

test "a required need takes its cheapest substitute, even one that an optional need asks for" {
  swaps = [allow("margarine", "butter", 4), allow("oil", "butter", 3)]
  toast = allocate([need(1, "butter"), optional(1, "oil")], swaps, [("oil", 1), ("margarine", 1)])
  expect toast.score == Score { penalty: 3, swapped: 1 }
  expect toast.swaps() == [Swap { substitute: "oil", replaces: "butter", quantity: 1, penalty: 3 }]
  expect toast.left_out() == [without(1, "oil")] and given(toast, "margarine") == 0
}

test "a later line's required need comes before an earlier line's optional one" {
  dip = Recipe { name: "dip", needs: [need(4, "chives")] }
  catalog = Catalog.new(cookbook().recipes + [dip])
  stock = Stock.of([("egg", 3), ("butter", 10), ("chives", 5)])
  plan = catalog.plan(menu([(1, "omelet"), (1, "dip")]), stock)
  expect plan.is_complete() and plan.lines[0].left_out() == [without(1, "chives")]
}

test "a menu's earlier lines get the chives, and making it takes out what they were given" {
  var stock = Stock.of([("egg", 6), ("butter", 20), ("potato", 300), ("chives", 6)])
  var lines = menu([(2, "omelet"), (1, "soup")])
  is_soup_first = each(false, true)
  if is_soup_first { lines.reverse() }

  plan = cookbook().plan(lines, stock)
  if is_soup_first {
    expect plan.lines.map(line => given(line, "chives")) == [5, 1]
    expect plan.lines[0].left_out() == [without(20, "cream")]
    expect plan.lines[1].left_out() == [without(3, "chives")]
  } else {
    expect plan.lines.map(line => given(line, "chives")) == [4, 2]
    expect plan.lines[0].left_out().is_empty()
    expect plan.lines[1].left_out() == [without(3, "chives"), without(20, "cream")]
  }

  expect plan.is_complete() and plan.total == Score {} and plan.shopping_list.is_empty()
  expect cookbook().make(lines, edit stock) == plan
  expect left(stock) == [("butter", 0), ("chives", 0), ("egg", 0), ("potato", 0)]
}

test "the shopping list has nothing optional, and a refusal takes nothing optional" {
  var stock = Stock.of([("egg", 3), ("chives", 9)])
  lines = menu([(2, "omelet"), (1, "soup")])
  plan = cookbook().plan(lines, stock)
  expect plan.total == Score { shortfall: 470 }
  expect plan.lines.flat_map(line => line.left_out()) == [without(20, "cream")]

  shopping_list = [short(20, "butter"), short(3, "egg"), short(300, "potato")]
  expect plan.shopping_list == shopping_list
  expect cookbook().make(lines, edit stock) fails NotEnoughStock { shopping_list }
  expect left(stock) == [("chives", 9), ("egg", 3)]
}

test "an optional need counts toward a menu's limit" {
  plan = cookbook().plan(menu([(max_score, "garnish")]), Stock.new())
  expect plan.is_complete() and plan.lines[0].left_out() == [without(max_score, "lemon")]

  lines = each(menu([(max_score + 1, "garnish")]), menu([(max_score, "garnish"), (0, "soup")]))
  expect cookbook().plan(lines, Stock.new()) fails :too_large
}

test "an optional need counts toward a recipe's limit, with its weight and its substitutes" {
  heavy = Need { ..optional(2, "mint"), weight: max_score / 2 }
  expect allocate([heavy], [allow("dill", "mint", max_score / 2)], []).is_complete()
  expect allocate([heavy, need(1, "egg")], [], []) fails makeable.CatalogError.score_too_large(
    "cake"
  )
  expect allocate(
    [heavy],
    [allow("dill", "mint", max_score / 2 + 1)],
    [],
  ) fails makeable.CatalogError.score_too_large("cake")
}

test "optional needs don't affect a score, or the purchase" {
  ranking = cookbook().rank(Stock.of([("egg", 2), ("butter", 4), ("oil", 100)]))
  expect ranking.recipes.map(found => (found.recipe, found.score)) == [
    ("garnish", Score {}),
    ("omelet", Score { shortfall: 50, penalty: 18, swapped: 6 }),
    ("soup", Score { shortfall: 300 }),
  ]

  omelet = ranking.recipes[1]
  expect omelet.swaps() == [Swap { substitute: "oil", replaces: "butter", quantity: 6, penalty: 3 }]
  expect omelet.shortages() == [short(1, "egg")] and omelet.left_out() == [without(2, "chives")]

  soup = ranking.recipes[2]
  expect soup.shortages() == [short(300, "potato")]
  expect soup.left_out() == [without(5, "chives"), without(20, "cream")]
  expect ranking.purchase == Purchase { ingredient: "egg", quantity: 1, completes: ["omelet"] }
}

test "a recipe is ranked if the stock can contribute only to an optional need" {
  expect cookbook().rank(Stock.new()).recipes.map(found => found.recipe) == ["garnish", "soup"]
  expect cookbook().rank(Stock.of([("chives", 1)])).recipes.map(found => found.recipe)
    == ["garnish", "omelet", "soup"]
}

test "an optional need doesn't hold back the most batches" {
  var stock = Stock.of([("egg", 12), ("butter", 100), ("chives", 3)])
  expect cookbook().most_batches("omelet", stock) == :at_most(4)
  expect cookbook().most_batches("soup", stock) == :at_most(0)
  expect cookbook().most_batches("garnish", stock) == :no_limit

  made = cookbook().make(menu([(4, "omelet")]), edit stock)
  expect made.lines[0].left_out() == [without(5, "chives")]
  expect left(stock) == [("butter", 60), ("chives", 0), ("egg", 0)]
}

test "the most batches stops at the limit, which counts optional needs" {
  stock = Stock.of([("potato", Int.max_value())])
  expect cookbook().most_batches("soup", stock) == :at_most(max_score / 325)
}

test "an optional need takes its own ingredient, and then the cheapest substitutes, for no score" {
  (leek, dill, sage) =
    (allow("leek", "mint", 0), allow("dill", "mint", 5), allow("sage", "mint", 2))
  stock: List<(Str, Quantity)> = [("mint", 1), ("leek", 2), ("sage", 3), ("dill", 4)]
  expect allocate([optional(1, "mint")], [leek, dill, sage], stock).swaps().is_empty()
  expect allocate([optional(4, "mint")], [leek, dill, sage], stock).swaps()
    == [optional_swap(2, leek), optional_swap(1, sage)]

  cake = allocate([optional(11, "mint")], [leek, dill, sage], stock)
  expect cake.swaps() == [optional_swap(2, leek), optional_swap(3, sage), optional_swap(4, dill)]
  expect cake.left_out() == [without(1, "mint")] and cake.score == Score {}
}

test "an optional need's substitutes are taken in order of penalty, however high that is" {
  (almond, milk, yogurt) =
    (allow("almond", "cream", 1_000_000), allow("milk", "cream", 40), allow("yogurt", "cream", 7))
  stock: List<(Str, Quantity)> = [("almond", 5), ("milk", 2), ("yogurt", 1)]
  soup = allocate([optional(4, "cream")], [almond, milk, yogurt], stock)
  expect soup.score == Score {} and soup.left_out().is_empty()
  expect soup.swaps()
    == [optional_swap(1, yogurt), optional_swap(2, milk), optional_swap(1, almond)]
}

test "substitutes with the same penalty are taken in order of name, byte by byte" {
  swaps = names_in_order.reversed().map(name => allow(name, "mint", 1))
  cake = allocate([optional(99, "mint")], swaps, names_in_order.map(name => (name[..], 1)))
  expect cake.swaps().map(swap => swap.substitute) == names_in_order
}

test "an optional need's swaps are listed with the others, in the order of the needs" {
  (dill, oil) = (allow("dill", "mint", 5), allow("oil", "butter", 3))
  cake = allocate([optional(1, "mint"), need(2, "butter")], [oil, dill], [("dill", 9), ("oil", 9)])
  expect cake.score == Score { penalty: 6, swapped: 2 }
  expect cake.swaps()
    == [optional_swap(1, dill), Swap { ..optional_swap(2, oil), is_optional: false }]
}

test "an earlier optional need may swap in what a later one asks for" {
  dill = allow("dill", "mint", 5)
  cake = allocate([optional(2, "mint"), optional(2, "dill")], [dill], [("dill", 3)])
  expect cake.swaps() == [optional_swap(2, dill)] and cake.left_out() == [without(1, "dill")]
}

test "an optional need's swaps don't chain or reverse, and one that's declared twice is cheaper" {
  swaps = [
    allow("dill", "mint", 5),
    allow("dill", "mint", 2),
    allow("mint", "mint", 0),
    allow("sage", "dill", 0),
    allow("mint", "leek", 0),
  ]

  stock: List<(Str, Quantity)> = [("mint", 1), ("dill", 1), ("sage", 1), ("leek", 1)]
  cake = allocate([optional(4, "mint")], swaps, stock)
  expect cake.swaps() == [optional_swap(1, swaps[1])] and cake.left_out() == [without(2, "mint")]
}

test "making a menu takes out an optional need's substitute" {
  catalog = Catalog.new(cookbook().recipes, [allow("lime", "lemon", 4)])
  var stock = Stock.of([("lemon", 1), ("lime", 5)])
  expect catalog.make(menu([(3, "garnish")]), edit stock).total == Score {}
  expect left(stock) == [("lemon", 0), ("lime", 3)]
}
