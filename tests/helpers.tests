import makeable { Need, Penalty, Quantity, Recipe, Substitution }

pub fn recipe(name: Str, needs: [(Str, Quantity)]) -> Recipe {
  Recipe { name, needs: needs.map(((ingredient, quantity)) => Need { ingredient, quantity }) }
}

pub fn allow(substitute: Str, replaces: Str, penalty: Penalty) -> Substitution {
  Substitution { substitute, replaces, penalty }
}
