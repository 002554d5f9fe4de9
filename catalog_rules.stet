// The terms that the catalog's claims are written in. They apply rules.stet and menu_rules.stet to
// a catalog's own recipes, and are never compiled.

part of makeable

internal spec fn Catalog.allowed(self) -> Substitutions { @substitutions }

internal spec fn Catalog.has_recipe(self, name: Text) -> Bool {
  any each in @recipes { each.name == name }
}

internal spec fn Catalog.accepts(self, lines: [MenuLine]) -> Bool {
  (every line in lines { @has_recipe(line.recipe) })
    and menu_rules.is_within_limit(@dishes(lines), @substitutions)
}

internal spec fn Catalog.has_enough(self, lines: [MenuLine], on_hand: Stock) -> Bool {
  menu_rules.can_make(@dishes(lines), @substitutions, on_hand)
}

// Whether a menu of just this line is accepted and complete.
spec fn Catalog.is_possible(self, name: Text, batches: Quantity, on_hand: Stock) -> Bool {
  line = MenuLine { recipe: name, batches }
  @accepts([line]) and @has_enough([line], on_hand)
}

internal spec fn Catalog.is_first_unknown(self, name: Text, lines: [MenuLine]) -> Bool {
  not @has_recipe(name) and any at, line in lines {
    line.recipe == name and every earlier in lines[..at] { @has_recipe(earlier.recipe) }
  }
}

// Each line with the recipe that it names. One that names no recipe needs nothing.
internal spec fn Catalog.dishes(self, lines: [MenuLine]) -> [Dish] {
  lines.map(line => Dish { recipe: @recipe_named(line.recipe), batches: line.batches })
}

internal spec fn Catalog.recipe_named(self, name: Text) -> Recipe {
  at = @positions.get(name) else return Recipe { name, needs: [] }
  @recipes[at]
}

// Whether this is the best valid allocation for the recipe that it names, with its optional needs
// served.
internal spec fn Catalog.is_best(self, found: Allocation, on_hand: Stock) -> Bool {
  at = @positions.get(found.recipe) else return false
  rules.is_best(found, @recipes[at], @substitutions, on_hand)
    and rules.serves_optional(found.portions, @recipes[at], @substitutions, on_hand)
}

// Each recipe on the shortlist has its best allocation and a sound search, in the same order.
spec fn Catalog.has_solved(
  self,
  shortlist: [Size],
  allocations: [Allocation],
  searches: [RecipeSearch],
  on_hand: Stock,
) -> Bool {
  allocations.size == shortlist.size
    and searches.size == shortlist.size
    and (every found in allocations { @is_best(found, on_hand) })
    and (every done, at in shortlist {
      at < @recipes.size and allocations[done].recipe == @recipes[at].name
    })
    and every done, search in searches {
      search.recipe == @recipes[shortlist[done]] and search.is_sound(@substitutions, on_hand)
    }
}
