// Finds the recipes that are worth allocating, without looking at the others.

import ./recipe { Need, Recipe, Substitution, Substitutions }
import ./rules
import ./stock { Stock }

// Recipes are known by their positions.
pub type Index {
  recipes_needing: Map<Text, List<Size>>,
  replaced_by: Map<Text, List<Text>>,

  // One purchase would complete these even with nothing in stock, so they're always shortlisted.
  single_ingredient: List<Size>,
}

pub fn Index.new(recipes: [Recipe], substitutions: Substitutions) -> Index {
  claim result.is_complete(recipes, substitutions)

  var recipes_needing = Map<Text, List<Size>>(), single_ingredient = List<Size>()
  for at, recipe in recipes {
    invariant lists_singles(single_ingredient, recipes[..at], substitutions)

    for position, need in recipe.needs {
      invariant every done in 0..at { lists_needs(recipes_needing, done, recipes[done].needs) }
      invariant lists_needs(recipes_needing, at, recipe.needs[..position])

      if need.quantity > 0 { recipes_needing.get_or_insert(need.ingredient, []).push(at) }
    }

    if one_ingredient_covers(recipe, substitutions) { single_ingredient.push(at) }
  }

  replaced_by = by_substitute(recipes_needing.keys(), substitutions)
  Index { recipes_needing, replaced_by, single_ingredient }
}

// Returns, for each substitute, which of these ingredients it may replace.
fn by_substitute(ingredients: [Text], substitutions: Substitutions) -> Map<Text, List<Text>> {
  claim every name in ingredients { lists_swaps(result, name, substitutions.replacing(name)) }

  var replaced_by = Map<Text, List<Text>>()
  for at, ingredient in ingredients {
    invariant every name in ingredients[..at] {
      lists_swaps(replaced_by, name, substitutions.replacing(name))
    }

    swaps = substitutions.replacing(ingredient)
    for position, swap in swaps {
      invariant every name in ingredients[..at] {
        lists_swaps(replaced_by, name, substitutions.replacing(name))
      }

      invariant lists_swaps(replaced_by, ingredient, swaps[..position])

      replaced_by.get_or_insert(swap.substitute, []).push(ingredient)
    }
  }

  replaced_by
}

// Returns each recipe that could use something in stock, or be made from a single ingredient.
pub fn Index.shortlist(self, stock: Stock) -> Set<Size> {
  claim every at in @single_ingredient { result.has(at) }
  claim every name, recipes in @recipes_needing {
    if @is_covered(name, stock) {
      every at in recipes { result.has(at) }
    }
  }

  var found = Set.of(@single_ingredient)
  covered = @covered_ingredients(stock)
  for ingredient in covered {
    invariant every name, recipes in @recipes_needing {
      if covered.has(name) and not _rest.has(name) {
        every at in recipes { found.has(at) }
      }
    }

    if @recipes_needing.get(ingredient) is some(recipes) { found.extend(recipes) }
  }

  found
}

// Returns the ingredients that are in stock, or have a substitute that is.
fn Index.covered_ingredients(self, stock: Stock) -> Set<Text> {
  claim every name: Text {
    if @is_covered(name, stock) { result.has(name) }
  }

  var covered = Set<Text>()
  for ingredient, quantity in stock.quantities {
    invariant every name: Text {
      if stock.quantity(name) > 0 and not _rest.has(name) {
        covered.has(name)
          and if @replaced_by.get(name) is some(replaced) {
            every other in replaced { covered.has(other) }
          }
      }
    }

    if quantity == 0 { continue }
    covered.add(ingredient)
    if @replaced_by.get(ingredient) is some(replaced) { covered.extend(replaced) }
  }

  covered
}

fn one_ingredient_covers(recipe: Recipe, substitutions: Substitutions) -> Bool {
  claim every name: Text {
    if rules.suits_every_need(name, recipe, substitutions) { result }
  }

  wanted = recipe.needs.filter(need => need.required_units() > 0).map(need => need.ingredient)
  [first, ..] = wanted else return true
  var candidates = acceptable(first, substitutions)
  for ingredient in wanted[1..] {
    invariant every name: Text {
      if rules.suits_every_need(name, recipe, substitutions) { candidates.has(name) }
    }

    candidates = candidates.intersection(acceptable(ingredient, substitutions))
    if candidates.is_empty() { return false }
  }

  true
}

fn acceptable(ingredient: Str, substitutions: Substitutions) -> Set<Text> {
  claim every name: Text {
    if rules.suits(name, ingredient, substitutions) { result.has(name) }
  }

  var names = Set.of(substitutions.replacing(ingredient).map(swap => swap.substitute))
  names.add(ingredient)
  names
}

spec fn lists_needs(recipes_needing: Map<Text, List<Size>>, recipe: Int, needs: [Need]) -> Bool {
  every need in needs {
    if need.quantity > 0 {
      recipes_needing.get(need.ingredient) is some(listed) and any at in listed { at == recipe }
    }
  }
}

spec fn lists_swaps(replaced_by: Map<Text, List<Text>>, name: Text, swaps: [Substitution]) -> Bool {
  every swap in swaps {
    replaced_by.get(swap.substitute) is some(listed) and listed.has(name)
  }
}

spec fn lists_singles(listed: [Size], recipes: [Recipe], substitutions: Substitutions) -> Bool {
  every at, recipe in recipes {
    every name: Text {
      if rules.suits_every_need(name, recipe, substitutions) { listed.has(at) }
    }
  }
}

pub spec fn Index.is_complete(self, recipes: [Recipe], substitutions: Substitutions) -> Bool {
  (every at, recipe in recipes { lists_needs(@recipes_needing, at, recipe.needs) })
    and lists_singles(@single_ingredient, recipes, substitutions)
    and every name, _ in @recipes_needing {
      lists_swaps(@replaced_by, name, substitutions.replacing(name))
    }
}

spec fn Index.is_covered(self, name: Text, stock: Stock) -> Bool {
  stock.quantity(name) > 0 or any substitute, replaced in @replaced_by {
    stock.quantity(substitute) > 0 and replaced.has(name)
  }
}
