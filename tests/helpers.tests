import makeable {
  Allocation, Catalog, MenuLine, Need, Penalty, Quantity, Recipe, Shortage, Stock, Substitution,
  Weight,
}

pub fn recipe(name: Str, needs: [(Str, Quantity)]) -> Recipe {
  Recipe { name, needs: needs.map(((ingredient, quantity)) => Need { ingredient, quantity }) }
}

pub fn need(quantity: Quantity, ingredient: Str, weight: Weight = 1) -> Need {
  Need { ingredient, quantity, weight }
}

pub fn optional(quantity: Quantity, ingredient: Str) -> Need {
  Need { ingredient, quantity, is_optional: true }
}

pub fn allow(substitute: Str, replaces: Str, penalty: Penalty) -> Substitution {
  Substitution { substitute, replaces, penalty }
}

pub fn menu(lines: [(Quantity, Str)]) -> List<MenuLine> {
  lines.map(((batches, name)) => MenuLine { recipe: name, batches })
}

pub fn part(number: Int) -> Text { "part {number}" }

// Allocates the stock to a recipe called "cake".
pub fn allocate(needs: [Need], swaps: [Substitution], stock: [(Str, Quantity)]) -> Allocation {
  catalog = Catalog.new([Recipe { name: "cake", needs }], swaps)
  catalog.allocate("cake", Stock.of(stock)) else panic("the recipe is there")
}

pub fn short(quantity: Quantity, ingredient: Str) -> Shortage { Shortage { ingredient, quantity } }

// What's in stock, in order of name.
pub fn left(stock: Stock) -> List<(Text, Int)> {
  stock.quantities.map((name, quantity) => (name, Int(quantity))).sorted()
}

// These are in byte order, which differs from order by case, by number, by length and by accent.
pub const names_in_order: List<Text> = [
  "", " z", "10", "9", "B", "Z", "_", "a", "a ", "ab", "b", "z", "é", "ｚ", "🥚",
]
