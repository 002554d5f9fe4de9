// Why the most batches can be found by bisection.

part of makeable

proof fn fewer_batches_are_possible(
  catalog: Catalog,
  name: Text,
  fewer: Quantity,
  more: Quantity,
  on_hand: Stock,
) {
  require fewer <= more
  claim if catalog.is_possible(name, more, on_hand) { catalog.is_possible(name, fewer, on_hand) }

  spec small = Dish { recipe: catalog.recipe_named(name), batches: fewer }
  spec large = Dish { ..small, batches: more }
  menu_rules.fewer_batches_are_possible(small, large, catalog.substitutions, on_hand)
}
