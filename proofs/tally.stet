// Why the best purchase in the tally is the best of all.

part of purchase

// The purchase names each recipe that any amount of its ingredient completes. It's enough for all
// of them, and one of them takes it all.
spec fn is_counted(
  buy: Purchase,
  tried: [Recipe],
  substitutions: Substitutions,
  stock: Stock,
) -> Bool {
  buy.completes.all_distinct(name => name)
    and (every name in buy.completes {
      any recipe in tried {
        recipe.name == name and every quantity: Int {
          if quantity >= buy.quantity {
            rules.is_completed_by(recipe, substitutions, stock, buy.ingredient, quantity)
          }
        }
      }
    })
    and any recipe in tried {
      buy.completes.has(recipe.name) and every quantity: Int {
        if rules.is_completed_by(recipe, substitutions, stock, buy.ingredient, quantity) {
          quantity >= buy.quantity
        }
      }
    }
}

spec fn Tally.counts_for(
  self,
  ingredient: Text,
  tried: [Recipe],
  substitutions: Substitutions,
  stock: Stock,
) -> Bool {
  (if @purchase(ingredient) is some(buy) {
    buy.ingredient == ingredient and is_counted(buy, tried, substitutions, stock)
  })
    and every recipe in tried {
      every quantity: Int {
        if rules.is_completed_by(recipe, substitutions, stock, ingredient, quantity) {
          @purchase(ingredient) is some(buy) and buy.completes.has(recipe.name)
        }
      }
    }
}

pub spec fn Tally.counts(
  self,
  tried: [Recipe],
  substitutions: Substitutions,
  stock: Stock,
) -> Bool {
  every ingredient: Text { @counts_for(ingredient, tried, substitutions, stock) }
}

pub proof fn adding_keeps_count(
  before: Tally,
  after: Tally,
  tried: [Recipe],
  recipe: Recipe,
  remedies: Remedies,
  substitutions: Substitutions,
  stock: Stock,
) {
  require before.counts(tried, substitutions, stock), after.follows(before, recipe.name, remedies)
  require remedies.quantity >= 0, every other in tried { other.name != recipe.name }
  require every ingredient: Text {
    every quantity: Int {
      remedies.include(ingredient, quantity)
        == rules.is_completed_by(recipe, substitutions, stock, ingredient, quantity)
    }
  }

  claim after.counts(tried + [recipe], substitutions, stock)
}

spec fn is_shortlist(
  tried: [Recipe],
  recipes: [Recipe],
  substitutions: Substitutions,
  stock: Stock,
) -> Bool {
  recipes.all_distinct(recipe => recipe.name)
    and (every recipe in tried { recipes.has(recipe) })
    and every recipe in recipes {
      if rules.is_worth_ranking(recipe, substitutions, stock) { tried.has(recipe) }
    }
}

// No amount of an ingredient does better than the tally says.
proof fn tally_is_a_bound(
  tally: Tally,
  tried: [Recipe],
  recipes: [Recipe],
  substitutions: Substitutions,
  stock: Stock,
  ingredient: Text,
  quantity: Int,
) {
  require tally.counts_for(ingredient, tried, substitutions, stock),
    is_shortlist(tried, recipes, substitutions, stock)
  require Int.min_value() <= quantity <= Int.max_value()

  spec found = rules.completed(recipes, substitutions, stock, ingredient, quantity)
  claim rules.is_no_better(found.size, quantity, tally.purchase(ingredient))

  if tally.purchase(ingredient) is some(buy) {
    pigeonhole(found, recipe => recipe.name, buy.completes)
  }
}

pub proof fn suggestion_is_best(
  tally: Tally,
  best: Purchase?,
  tried: [Recipe],
  recipes: [Recipe],
  substitutions: Substitutions,
  stock: Stock,
) {
  require tally.counts(tried, substitutions, stock), tally.suggests(best)
  require is_shortlist(tried, recipes, substitutions, stock)

  claim if best is some(buy) { rules.keeps_its_word(buy, recipes, substitutions, stock) }
  claim rules.is_unbeaten(best, recipes, substitutions, stock)

  prove every ingredient: Text {
    every quantity: Int {
      rules.is_no_better(
        rules.completed(recipes, substitutions, stock, ingredient, quantity).size,
        quantity,
        best,
      )
    }
  } by {
    tally_is_a_bound(tally, tried, recipes, substitutions, stock, ingredient, quantity)
  }

  if best is some(buy) {
    prove tally.counts_for(buy.ingredient, tried, substitutions, stock)
    prove tally.purchase(buy.ingredient) is some(chosen)
      and chosen.quantity == buy.quantity
      and is_permutation(buy.completes, chosen.completes)
    if tally.purchase(buy.ingredient) is some(chosen) {
      permutation_distinct(buy.completes, chosen.completes, name => name)
      prove every name: Text { buy.completes.has(name) == chosen.completes.has(name) }
    }
  }
}
