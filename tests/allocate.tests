import makeable {
  Allocation, Catalog, Need, Quantity, Recipe, Score, Shortage, Stock, Substitution, Swap,
}
import random
import ./helpers { allocate, allow, need, part, recipe }

test "a need is met by its own ingredient, then the cheapest substitute, and the rest is short" {
  swaps = [allow("oil", "butter", 5), allow("ghee", "butter", 1)]
  stock: List<(Str, Quantity)> = [("butter", 2), ("oil", 3), ("ghee", 4)]
  cake = allocate([need(10, "butter")], swaps, stock)
  expect cake.score == Score { shortfall: 1, penalty: 19, swapped: 7 }
  expect cake.shortages() == [Shortage { ingredient: "butter", quantity: 1 }]
  expect cake.swaps() == [
    Swap { substitute: "oil", replaces: "butter", quantity: 3, penalty: 5 },
    Swap { substitute: "ghee", replaces: "butter", quantity: 4, penalty: 1 },
  ]

  expect not cake.is_complete()
  expect allocate([need(5, "butter")], swaps, stock).score.penalty == 3
}

test "a supply that two needs could use is only counted once" {
  cake = allocate([need(2, "butter"), need(2, "oil")], [allow("oil", "butter", 1)], [("oil", 3)])
  expect cake.score == Score { shortfall: 1, penalty: 1, swapped: 1 }
  expect allocate([need(2, "egg"), need(2, "egg")], [], [("egg", 3)]).score.shortfall == 1
}

test "a need gives up its own ingredient if that completes the recipe" {
  swaps = [allow("oil", "ghee", 100), allow("ghee", "butter", 100)]
  cake = allocate([need(1, "ghee"), need(1, "butter")], swaps, [("ghee", 1), ("oil", 1)])
  expect cake.is_complete() and cake.score.penalty == 200
}

test "a substitution only goes one way" {
  expect allocate([need(1, "oil")], [allow("oil", "butter", 1)], [("butter", 9)]).score.shortfall
    == 1
}

test "substitutions don't chain unless the chain is declared" {
  swaps: List<Substitution> = [allow("oil", "ghee", 1), allow("ghee", "butter", 1)]
  expect allocate([need(1, "butter")], swaps, [("oil", 9)]).score == Score { shortfall: 1 }
  declared = swaps + [allow("oil", "butter", 7)]
  expect allocate([need(1, "butter")], declared, [("oil", 9)]).score
    == Score { penalty: 7, swapped: 1 }
}

test "a free swap isn't made without cause" {
  swaps = [allow("lime", "lemon", 0), allow("lemon", "lime", 0), allow("lime", "lime", 0)]
  cake = allocate([need(1, "lemon"), need(1, "lime")], swaps, [("lime", 1), ("lemon", 1)])
  expect cake.score == Score {} and cake.swaps().is_empty()
}

test "a substitution that's declared twice has its lower penalty" {
  swaps = [allow("oil", "butter", 5), allow("oil", "butter", 2)]
  expect allocate([need(2, "butter")], swaps, [("oil", 1)]).score.penalty == 2
}

test "a scarce supply goes to the need with the greater weight" {
  needs: List<Need> = [
    Need { ingredient: "oil", quantity: 2 },
    Need { ingredient: "butter", quantity: 2, weight: 10 },
  ]

  catalog = Catalog.new([Recipe { name: "cake", needs }], [allow("oil", "butter", 99)])
  cake = catalog.allocate("cake", Stock.of([("oil", 2)]))
  expect cake?.score == Score { shortfall: 2, penalty: 198, swapped: 2 }
}

test "a recipe that needs nothing is complete" {
  expect allocate([], [], []).is_complete()
  expect allocate([need(0, "salt")], [], [])
    == Allocation { recipe: "cake", score: Score {}, portions: [] }
}

test "names are matched exactly" {
  other = each("Egg", "egg ", "eg")
  expect allocate([need(1, "egg")], [], [(other, 1)]).score.shortfall == 1
  expect allocate([need(1, "egg")], [allow("flax", other, 1)], [("flax", 1)]).score.shortfall == 1
  expect allocate([need(1, "egg")], [allow(other, "egg", 1)], [(other, 1)]).swaps()
    == [Swap { substitute: other, replaces: "egg", quantity: 1, penalty: 1 }]
  expect Catalog.new([recipe("egg", [])]).allocate(other, Stock.new()) is none
}

test "a name has to pick out one recipe" {
  expect Catalog.new([]).allocate("cake", Stock.new()) is none
  expect Catalog.new([recipe("cake", []), recipe("cake", [])]) fails :duplicate_recipe("cake")
}

test "scores are exact up to the limit, and a recipe that could pass it is refused" {
  most = makeable.max_score
  huge = Int.max_value()
  expect allocate([need(most, "sand")], [], []).score.shortfall == most
  expect allocate([need(most, "sand")], [allow("grit", "sand", 1)], [("grit", huge)]).score.penalty
    == most
  expect allocate(
    [need(most, "sand"), need(1, "lime")],
    [],
    [],
  ) fails makeable.CatalogError.score_too_large("cake")
  expect allocate(
    [need(huge, "sand")],
    [allow("grit", "sand", huge)],
    [],
  ) fails makeable.CatalogError.score_too_large("cake")
  expect allocate(
    [need(2, "sand")],
    [allow("grit", "sand", most)],
    [],
  ) fails makeable.CatalogError.score_too_large("cake")
}

// The last two are too large for the exhaustive model. Each plan is still checked against its
// certificate, so a wrong one would panic.

test "a long chain of swaps frees a supply at its far end" {
  count = 2000
  needs = List.filled_by(count, n => Need { ingredient: part(n), quantity: 1 })
  swaps = List.filled_by(count, n => Substitution {
    substitute: part(n + 1),
    replaces: part(n),
    penalty: 1,
  })

  var stock = Stock.new()
  for n in 1..=count { stock.add(part(n), 1) }

  kit = Catalog.new([Recipe { name: "kit", needs }], swaps).allocate("kit", stock)
  expect kit?.score == Score { penalty: count, swapped: count }
}

test "hundreds of competing needs are allocated, and more stock never worsens the score" {
  var rng = random.new(7)
  count = 200
  needs = List.filled_by(count, _ => Need {
    ingredient: part(rng.below(count)),
    quantity: rng.below(1_000_000),
    weight: 1 + rng.below(3),
  })

  swaps = List.filled_by(5 * count, _ => Substitution {
    substitute: part(rng.below(count)),
    replaces: part(rng.below(count)),
    penalty: rng.below(20),
  })

  catalog = Catalog.new([Recipe { name: "kit", needs }], swaps)
  var stock = Stock.new(), scores = List<Score>()
  for _ in 0..12 {
    for _ in 0..count { stock.add(part(rng.below(count)), rng.below(300_000)) }
    scores.push(catalog.rank(stock).recipes[0].score)
  }

  expect scores.reversed().is_sorted() and scores[0].shortfall > 0 and scores[11].shortfall == 0
}
