import makeable { MenuLine, Need, Penalty, Quantity, Recipe, Substitution }

pub fn recipe(name: Str, needs: [(Str, Quantity)]) -> Recipe {
  Recipe { name, needs: needs.map(((ingredient, quantity)) => Need { ingredient, quantity }) }
}

pub fn need(quantity: Quantity, ingredient: Str) -> Need { Need { ingredient, quantity } }

pub fn optional(quantity: Quantity, ingredient: Str) -> Need {
  Need { ingredient, quantity, is_optional: true }
}

pub fn allow(substitute: Str, replaces: Str, penalty: Penalty) -> Substitution {
  Substitution { substitute, replaces, penalty }
}

pub fn menu(lines: [(Quantity, Str)]) -> List<MenuLine> {
  lines.map(((batches, name)) => MenuLine { recipe: name, batches })
}

// These are in byte order, which differs from order by case, by number, by length and by accent.
pub const names_in_order: List<Text> = [
  "", " z", "10", "9", "B", "Z", "_", "a", "a ", "ab", "b", "z", "é", "ｚ", "🥚",
]
