// Which catalogs are refused, and what the user is told.

import makeable { Catalog, CatalogError, Need, Recipe, Substitution }
import ./helpers { allow, need, recipe }

const limit = 1_000_000_000_000_000_000
const half = limit / 2

fn is_accepted(needs: [Need], swaps: [Substitution] = []) -> Bool {
  _ = Catalog.new([recipe("path", []), Recipe { name: "wall", needs }], swaps) catch e {
    if e != CatalogError.score_too_large("wall") { panic("the wrong refusal: {e}") }
    return false
  }

  true
}

test "the worst shortfall counts each need's weight" {
  over = each(0, 1)
  expect is_accepted([need(1, "sand", weight: limit + over)]) == (over == 0)
  expect is_accepted([need(1000, "sand", weight: limit / 1000 + over)]) == (over == 0)
  expect is_accepted([need(2, "sand", weight: half / 2), need(1, "lime", weight: half + over)])
    == (over == 0)
}

test "the worst penalty counts the dearest substitute, wherever it's declared" {
  over = each(0, 1)
  var swaps: List<Substitution> = [allow("grit", "sand", 0), allow("dust", "sand", 1)]
  swaps.insert(each(0, 1, 2), allow(each("slag", "grit", "sand"), "sand", half + over))
  expect is_accepted([need(2, "sand")], swaps) == (over == 0)
}

test "the worst penalty adds up over the needs" {
  over = each(0, 1)
  swaps = [allow("grit", "sand", half), allow("chalk", "lime", half + over)]
  expect is_accepted([need(1, "sand"), need(1, "lime"), need(1, "clay")], swaps) == (over == 0)
}

test "a need for zero units counts as one" {
  over = each(0, 1)
  expect is_accepted([need(0, "sand", weight: limit + over)]) == (over == 0)
  expect is_accepted([need(0, "sand")], [allow("grit", "sand", limit + over)]) == (over == 0)
}

test "shortfalls, penalties and recipes are each held to the limit separately" {
  swaps = [allow("grit", "sand", 1), allow("sand", "clay", Int.max_value())]
  expect is_accepted([need(limit, "sand")], swaps)
  expect Catalog.new([recipe("a", [("sand", limit)]), recipe("b", [("sand", limit)])]) succeeds
}

test "the largest numbers are refused, and don't overflow" {
  huge = Int.max_value()
  needs = List.filled(3, need(huge, "sand", weight: each(1, huge)))
  expect not is_accepted(needs, [allow("grit", "sand", huge)])
}

test "names that differ only in case or spacing aren't duplicates" {
  expect Catalog.new([recipe("cake", []), recipe("Cake", []), recipe("cake ", [])]) succeeds
  expect Catalog.new([
    recipe("pie", []),
    recipe("cake", []),
    recipe("pie", [("egg", 1)]),
  ]) fails :duplicate_recipe("pie")
}

test "each refusal says what's wrong, and with what" {
  expect "{CatalogError.duplicate_recipe("cake")}" == "there's more than one recipe called cake"
  expect "{CatalogError.score_too_large("wall")}"
    == "the score of wall could exceed 1,000,000,000,000,000,000"
  expect "{makeable.TooMuchStock { ingredient: "sand" }}"
    == "the stock of sand is too large to count"
}
