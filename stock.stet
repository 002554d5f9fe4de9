// What's on hand.

import ./recipe { Quantity }

pub type Stock { pub readonly quantities: Map<Text, Quantity> }

// An ingredient's total wouldn't fit in an Int.
pub data TooMuchStock { ingredient: Text }

TooMuchStock is Shown {
  fn text(self) -> Text { "the stock of {@ingredient} is too large to count" }
}

pub fn Stock.new() -> Stock {
  claim every name: Text { result.quantity(name) == 0 }

  Stock { quantities: Map() }
}

// Makes a stock from ingredients and their quantities. Lines for the same ingredient add up.
pub fn Stock.of(lines: [(Str, Quantity)]) -> Stock fails TooMuchStock {
  claim if succeeds {
    every name: Text { result.quantity(name) == listed(lines, name) }
  }

  claim if fails TooMuchStock { ingredient } { listed(lines, ingredient) > Int.max_value() }

  var stock = Stock.new()
  for (ingredient, quantity) in lines { stock.add(ingredient, quantity) }

  stock
}

pub fn Stock.add(edit self, ingredient: Str, quantity: Quantity) fails TooMuchStock {
  claim fails == ((old self).quantity(ingredient) + quantity > Int.max_value())
  claim if fails TooMuchStock { ingredient: named } { named == ingredient }
  claim every name: Text {
    @quantity(name)
      == (old self).quantity(name) + if succeeds and name == ingredient { quantity } else { 0 }
  }

  total = @quantity(ingredient).checked_add(quantity) else fail TooMuchStock { ingredient }
  @quantities[ingredient] = total
}

internal fn Stock.remove(edit self, ingredient: Str, quantity: Quantity) {
  claim every name: Text {
    @quantity(name) == (old self).quantity(name) - if name == ingredient { quantity } else { 0 }
  }

  @quantities[ingredient] = @quantity(ingredient) - quantity
}

pub fn Stock.quantity(self, ingredient: Str) -> Quantity { @quantities.get(ingredient) else 0 }

pub spec fn listed(lines: [(Str, Quantity)], name: Text) -> Int {
  lines.sum(line => if line.0 == name { line.1 } else { 0 })
}

test "lines for the same ingredient add up" {
  stock = Stock.of([("egg", 2), ("milk", 5), ("egg", 4)])
  expect stock.quantity("egg") == 6 and stock.quantity("milk") == 5 and stock.quantity("Egg") == 0
}

test "a total that's too large is refused, and changes nothing" {
  var stock = Stock.of([("sand", Int.max_value())])
  expect stock.add("sand", 1) fails TooMuchStock { ingredient: "sand" }
  expect stock.quantity("sand") == Int.max_value()
}

test "lines are refused only if one ingredient's total is too large" {
  most = Int.max_value()
  expect Stock.of([("sand", most - 1), ("lime", most), ("sand", 1)]).quantity("sand") == most
  expect Stock.of([("sand", most), ("lime", 1), ("sand", 1)]) fails TooMuchStock {
    ingredient: "sand",
  }
}
