# makeable
Ranks recipes, kits or builds by how closely the stock on hand meets their needs. It allows costed
substitutes, never counts a supply twice, and names the one purchase that would complete the most.

Add it to a Stet project with `stet add PATH/TO/THIS/FOLDER local/makeable`, and then:

```stet
import local/makeable { Catalog, Need, Recipe, Stock, Substitution }

fn main() {
  butter = Need { ingredient: "butter", quantity: 10 }
  eggs = Need { ingredient: "egg", quantity: 3, weight: 50 }
  catalog = Catalog.new(
    [Recipe { name: "omelet", needs: [butter, eggs] }],
    [Substitution { substitute: "oil", replaces: "butter", penalty: 2 }],
  )

  ranking = catalog.rank(Stock.of([("egg", 2), ("butter", 4), ("oil", 100)]))
  for found in ranking.recipes {
    Console.print("{found.recipe}: penalty {found.score.penalty}")
    for swap in found.swaps() { Console.print("use {swap.quantity} {swap.substitute}") }
    for short in found.shortages() { Console.print("short of {short.quantity} {short.ingredient}") }
  }

  if ranking.purchase is some(buy) { Console.print("buy {buy.quantity} {buy.ingredient}") }
}
```
```text
omelet: penalty 12
use 6 oil
short of 1 egg
buy 1 egg
```
demo/main.stet is a longer example.

| Call | What it does |
|-|-|
| `Catalog.new(recipes, substitutions)` | Builds the index, once for any number of stocks. It fails if two recipes share a name, or if a recipe's shortfall or penalty could exceed 10^18. |
| `Stock.of(lines)`, `Stock.new()`, `stock.add(ingredient, quantity)` | Make a stock. Quantities of one ingredient add up, and it fails if they'd overflow. |
| `catalog.rank(stock)` | Returns `recipes`, best first, and a `purchase` if any would complete something. |
| `catalog.allocate(name, stock)` | Returns one recipe's allocation, or none if there's no such recipe. |
| `allocation.swaps()`, `.shortages()`, `.is_complete()` | Say what's substituted and what's missing. `portions` has the whole allocation, need by need. |

Quantities and penalties can't be negative, and a weight is at least 1. Check a number from outside
with `Quantity.of(n)`, `Penalty.of(n)` or `Weight.of(n)`, which return none if it's out of range.

## How it decides
- **Each recipe gets the whole stock.** They're alternatives, and not a menu.
- **A score has three parts,** which are compared in order, and lower is better. `shortfall` is the
  missing units, each times its need's `weight`. That's 1 unless you set it, as you should if an egg
  is to count for more than a gram. `penalty` is the swapped units, each times its substitution's
  penalty. `swapped` counts those units, so even a free swap isn't made without cause.
- **A substitution is one way and one for one.** To let oil replace butter, declare just that. It
  doesn't follow from oil replacing ghee and ghee replacing butter.
- **The ranking leaves a recipe out** only if it can use nothing in stock, and no single purchase
  would complete it. Equal scores are in the order of their names.
- **The purchase is of one ingredient,** which may be a substitute, and is enough for any one of the
  recipes that it lists. Ties go to the smaller quantity, then the lower total penalty, then fewer
  swapped units, then the name.

## How sure it is
**Checked on every call.** The solver isn't proved. Each of its answers is checked, and a wrong one
would panic. It's proved that any allocation that `rank` or `allocate` does return obeys these, which
rules.stet states exactly:
- It uses no more of anything than is in stock.
- Each need equals what's supplied plus what's short.
- Each swap was declared, in that direction and at that penalty, so none is a chain.
- Its score adds up from its portions, and no allocation that obeys the rules above has a better one.
- So adding stock never worsens a recipe's score (proved.stet).

**Proved,** for the calls that return:
- The ranking has every recipe that could use something in stock, and is in order of score.
- A stock holds the sum of what was added, and a catalog holds just the recipes and substitutions
  that it was given.

**Only tested,** mostly against an exhaustive search on small kitchens:
- That calls return: the solver passes its check, and nothing overflows.
- The purchase, and the lists that `swaps()` and `shortages()` make from the portions.
- Which other recipes are ranked, that none is there twice, and the order of equal scores.
- Which catalogs are refused.

## Speed
These are from bench/main.stet, on one core. The time grows in step with the number of recipes, but
with at least the square of the number of needs that compete within one recipe.

| Ranking | Time |
|-|-|
| 100,000 recipes of 10 needs, all shortlisted | 0.9 s |
| One recipe of 1,000 needs, tangled by 5,000 substitutions | 0.2 s |
| One recipe of 10,000 needs, tangled by 50,000 substitutions | 16 s |
