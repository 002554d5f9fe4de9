import makeable { Catalog, Quantity, Stock }
import ./helpers { allow, names_in_order, recipe }

fn ranked(catalog: Catalog, stock: [(Str, Quantity)]) -> List<Text> {
  catalog.rank(Stock.of(stock)).recipes.map(allocation => allocation.recipe)
}

test "recipes are ranked by shortfall, then penalty, then name, and each has the whole stock" {
  recipes = [
    recipe("far", [("egg", 2), ("cream", 5)]),
    recipe("near", [("egg", 3)]),
    recipe("swapped", [("egg", 2), ("butter", 1)]),
    recipe("poached", [("egg", 2)]),
    recipe("fried", [("egg", 2), ("oil", 1)]),
  ]

  catalog = Catalog.new(recipes, [allow("oil", "butter", 1000)])
  expect ranked(catalog, [("egg", 2), ("oil", 1)]) == ["fried", "poached", "swapped", "near", "far"]
}

test "equal scores are in the order of their names, byte by byte" {
  recipes = names_in_order.reversed().map(name => recipe(name, [("egg", 1)]))
  expect ranked(Catalog.new(recipes), [("egg", each(0, 1))]) == names_in_order
}

test "a free swap ranks below none, and above one with a penalty" {
  recipes = [recipe("a", [("ghee", 1)]), recipe("b", [("lard", 2)]), recipe("c", [("oil", 1)])]
  catalog = Catalog.new(recipes, [allow("oil", "ghee", 1), allow("oil", "lard", 0)])
  expect ranked(catalog, [("oil", 2)]) == ["c", "b", "a"]
}

test "a recipe is shortlisted through an ingredient or its substitute, but not through a chain" {
  swaps = [allow("oil", "ghee", 1), allow("ghee", "butter", 1)]
  catalog = Catalog.new([recipe("roux", [("butter", 1), ("flour", 1), ("salt", 0)])], swaps)
  expect ranked(catalog, [(each("butter", "ghee", "flour"), 1)]) == ["roux"]
  expect ranked(catalog, [("oil", 1), ("flour", 0), ("salt", 1)]).is_empty()
}

test "a recipe that one ingredient could make is ranked even with nothing in stock" {
  recipes = [
    recipe("boiled egg", [("egg", 1)]),
    recipe("zest", [("lemon", 1), ("lime", 1)]),
    recipe("toast", [("bread", 1), ("butter", 1)]),
    recipe("air", []),
  ]

  catalog = Catalog.new(recipes, [allow("yuzu", "lemon", 1), allow("yuzu", "lime", 1)])
  expect ranked(catalog, []) == ["air", "boiled egg", "zest"]
}

test "an empty catalog has an empty ranking" {
  expect ranked(Catalog.new([]), [("egg", 1)]).is_empty()
}

// A shortfall is what it would take to finish the recipe, however large that recipe is. Weights are
// the way to say that an egg counts for more than two grams of flour.
test "closeness is what's missing, and not the share of the recipe that's there" {
  catalog = Catalog.new([recipe("bread", [("flour", 1000)]), recipe("egg", [("egg", 1)])])
  expect ranked(catalog, [("flour", 998)]) == ["egg", "bread"]
}
