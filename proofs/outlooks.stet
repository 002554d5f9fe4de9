// Why an outlook that looks best, and has been confirmed, is the best purchase of all.

part of purchase

pub spec fn is_shortlist(
  searches: [RecipeSearch],
  recipes: [Recipe],
  substitutions: Substitutions,
  stock: Stock,
) -> Bool {
  recipes.all_distinct(recipe => recipe.name)
    and searches.all_distinct(search => search.recipe.name)
    and (every search in searches { recipes.has(search.recipe) })
    and every recipe in recipes {
      if rules.is_worth_ranking(recipe, substitutions, stock) {
        any search in searches { search.recipe == recipe }
      }
    }
}

// Trials leave the searches sound, with the same recipes and quantities.
spec fn follow_from(
  searches: [RecipeSearch],
  first: [RecipeSearch],
  substitutions: Substitutions,
  stock: Stock,
) -> Bool {
  searches.size == first.size and every at, search in searches {
    search.recipe == first[at].recipe
      and search.findings.quantity == first[at].findings.quantity
      and search.is_sound(substitutions, stock)
  }
}

spec fn is_rising(positions: [Size], limit: Int) -> Bool {
  every later, at in positions {
    at < limit and every earlier in 0..later { positions[earlier] < at }
  }
}

spec fn is_listed(positions: Map<Text, List<Size>>, name: Text, at: Int) -> Bool {
  positions.get(name) is some(listed) and any each in listed { each == at }
}

spec fn has_holder(positions: [Size], ingredient: Text, searches: [RecipeSearch]) -> Bool {
  positions.first() is some(at)
    and at < searches.size
    and searches[at].findings.by_ingredient.has(ingredient)
}

spec fn lists_all(positions: [Size], ingredient: Text, searches: [RecipeSearch]) -> Bool {
  every at, search in searches {
    if search.findings.by_ingredient.has(ingredient) { positions.has(at) }
  }
}

// It has no search twice, and its quantity is the largest of theirs.
spec fn IngredientOutlook.is_tidy(self, searches: [RecipeSearch]) -> Bool {
  is_rising(@positions, searches.size)
    and (every at in @positions { searches[at].findings.quantity <= @quantity })
    and (@quantity == 0 or any at in @positions { searches[at].findings.quantity == @quantity })
}

spec fn IngredientOutlook.names(self, searches: [RecipeSearch]) -> [Text] {
  @positions.map(at => searches[at].recipe.name)
}

spec fn RecipeSearch.is_helped_by(
  self,
  ingredient: Text,
  substitutions: Substitutions,
  stock: Stock,
) -> Bool {
  any quantity: Int {
    rules.is_completed_by(@recipe, substitutions, stock, ingredient, quantity)
  }
}

// It has every search that any amount of its ingredient would complete.
spec fn IngredientOutlook.covers(
  self,
  searches: [RecipeSearch],
  substitutions: Substitutions,
  stock: Stock,
) -> Bool {
  @is_tidy(searches) and every at, search in searches {
    if search.is_helped_by(@ingredient, substitutions, stock) { @positions.has(at) }
  }
}

// There's an outlook for every ingredient that would complete anything.
spec fn cover_all(
  outlooks: [IngredientOutlook],
  searches: [RecipeSearch],
  substitutions: Substitutions,
  stock: Stock,
) -> Bool {
  (every outlook in outlooks {
    outlook.positions.size > 0 and outlook.covers(searches, substitutions, stock)
  })
    and every ingredient: Text {
      every search in searches {
        if search.is_helped_by(ingredient, substitutions, stock) {
          any outlook in outlooks { outlook.ingredient == ingredient }
        }
      }
    }
}

proof fn updating_still_covers(
  hoped: IngredientOutlook,
  outlook: IngredientOutlook,
  searches: [RecipeSearch],
  first: [RecipeSearch],
  substitutions: Substitutions,
  stock: Stock,
) {
  require follow_from(searches, first, substitutions, stock),
    hoped.covers(first, substitutions, stock)
  require outlook.ingredient == hoped.ingredient, outlook.is_tidy(searches)
  require every at in hoped.positions {
    if searches[at].findings.by_ingredient.has(hoped.ingredient) { outlook.positions.has(at) }
  }

  claim outlook.covers(first, substitutions, stock)
}

proof fn confirmed_keeps_its_word(
  buy: Purchase,
  outlook: IngredientOutlook,
  searches: [RecipeSearch],
  first: [RecipeSearch],
  recipes: [Recipe],
  substitutions: Substitutions,
  stock: Stock,
) {
  require is_shortlist(first, recipes, substitutions, stock),
    follow_from(searches, first, substitutions, stock)
  require outlook.covers(first, substitutions, stock), outlook.positions.size > 0
  require every at in outlook.positions { searches[at].findings.is_confirmed(outlook.ingredient) }
  require buy.ingredient == outlook.ingredient, buy.quantity == outlook.quantity
  require buy.completes.is_sorted(), is_permutation(buy.completes, outlook.names(searches))

  claim rules.keeps_its_word(buy, recipes, substitutions, stock)

  spec names = outlook.names(searches)
  prove names.all_distinct(name => name)
  permutation_distinct(buy.completes, names, name => name)
  prove every at in outlook.positions {
    rules.is_completed_by(first[at].recipe, substitutions, stock, buy.ingredient, buy.quantity)
  }
}

// No amount of an ingredient does better than its outlook says.
proof fn outlook_is_a_bound(
  outlook: IngredientOutlook,
  searches: [RecipeSearch],
  recipes: [Recipe],
  substitutions: Substitutions,
  stock: Stock,
  quantity: Int,
) {
  require is_shortlist(searches, recipes, substitutions, stock),
    outlook.covers(searches, substitutions, stock)
  require every search in searches { search.is_sound(substitutions, stock) }
  require outlook.positions.size > 0, Int.min_value() <= quantity <= Int.max_value()

  spec found = rules.completed(recipes, substitutions, stock, outlook.ingredient, quantity)
  claim found.size < outlook.positions.size
    or (found.size == outlook.positions.size and quantity >= outlook.quantity)

  pigeonhole(found, recipe => recipe.name, outlook.names(searches))
}

proof fn best_outlook_is_unbeaten(
  best: Purchase?,
  outlooks: [IngredientOutlook],
  searches: [RecipeSearch],
  recipes: [Recipe],
  substitutions: Substitutions,
  stock: Stock,
) {
  require is_shortlist(searches, recipes, substitutions, stock),
    cover_all(outlooks, searches, substitutions, stock)
  require every search in searches { search.is_sound(substitutions, stock) }
  require every outlook in outlooks {
    rules.is_no_better(outlook.positions.size, outlook.quantity, best)
  }

  require if best is some(buy) { buy.completes.size > 0 }

  claim rules.is_unbeaten(best, recipes, substitutions, stock)

  prove every outlook in outlooks {
    every quantity: Int {
      rules.is_no_better(
        rules.completed(recipes, substitutions, stock, outlook.ingredient, quantity).size,
        quantity,
        best,
      )
    }
  } by {
    outlook_is_a_bound(outlook, searches, recipes, substitutions, stock, quantity)
  }
}
