// Finds the recipes that are worth allocating, without looking at the others.

import ./recipe { Recipe, Substitutions }
import ./stock { Stock }

// Recipes are known by their positions.
pub type Index {
  recipes_needing: Map<Text, List<Size>> = Map(),
  replaced_by: Map<Text, List<Text>> = Map(),

  // One purchase would complete these even with nothing in stock, so they're always shortlisted.
  single_ingredient: List<Size> = [],
}

pub fn Index.new(recipes: [Recipe], substitutions: Substitutions) -> Index {
  var index = Index {}
  for at, recipe in recipes {
    wanted = recipe.needs.filter(need => need.quantity > 0).map(need => need.ingredient)
    for ingredient in wanted { index.recipes_needing.get_or_insert(ingredient, []).push(at) }
    if one_ingredient_covers(wanted, substitutions) { index.single_ingredient.push(at) }
  }

  for ingredient in index.recipes_needing.keys() {
    for swap in substitutions.replacing(ingredient) {
      index.replaced_by.get_or_insert(swap.substitute, []).push(ingredient)
    }
  }

  index
}

// Returns each recipe that could use something in stock, or be made from a single ingredient.
pub fn Index.shortlist(self, stock: Stock) -> Set<Size> {
  var covered = Set<Str>()
  for ingredient, quantity in stock.quantities {
    if quantity == 0 { continue }
    covered.add(ingredient)
    if @replaced_by.get(ingredient) is some(replaced) {
      for name in replaced { covered.add(name) }
    }
  }

  var found = Set.of(@single_ingredient)
  for ingredient in covered {
    if @recipes_needing.get(ingredient) is some(recipes) { found.extend(recipes) }
  }

  found
}

fn one_ingredient_covers(wanted: [Text], substitutions: Substitutions) -> Bool {
  [first, ..] = wanted else return true
  var candidates = acceptable(first, substitutions)
  for ingredient in wanted[1..] {
    candidates = candidates.intersection(acceptable(ingredient, substitutions))
    if candidates.is_empty() { return false }
  }

  true
}

fn acceptable(ingredient: Str, substitutions: Substitutions) -> Set<Text> {
  var names = Set.of(substitutions.replacing(ingredient).map(swap => swap.substitute))
  names.add(ingredient)
  names
}
