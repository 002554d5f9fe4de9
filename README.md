# makeable
Ranks recipes, kits or builds by how closely the stock on hand meets their needs. It allows costed
substitutes, never counts a supply twice, and names the one purchase that would complete the most. It
also plans a whole menu from one stock, lists what to buy for it, and makes it.

Add it to a Stet project with `stet add PATH/TO/THIS/FOLDER local/makeable`, and then:

```stet
import local/makeable { Catalog, Need, Recipe, Stock, Substitution }

fn main() {
  butter = Need { ingredient: "butter", quantity: 10 }
  eggs = Need { ingredient: "egg", quantity: 3, weight: 50 }
  catalog = Catalog.new(
    [Recipe { name: "omelet", needs: [butter, eggs] }],
    [Substitution { substitute: "oil", replaces: "butter", penalty: 2 }],
  )

  ranking = catalog.rank(Stock.of([("egg", 2), ("butter", 4), ("oil", 100)]))
  for found in ranking.recipes {
    Console.print("{found.recipe}: penalty {found.score.penalty}")
    for swap in found.swaps() { Console.print("use {swap.quantity} {swap.substitute}") }
    for short in found.shortages() { Console.print("short of {short.quantity} {short.ingredient}") }
  }

  if ranking.purchase is some(buy) { Console.print("buy {buy.quantity} {buy.ingredient}") }
}
```
```text
omelet: penalty 12
use 6 oil
short of 1 egg
buy 1 egg
```
demo/main.stet is a longer example. This plans a menu, shops for it and makes it:

```stet
import local/makeable { Catalog, MenuLine, Need, Recipe, Stock, Substitution }

fn main() {
  butter = Need { ingredient: "butter", quantity: 10 }
  eggs = Need { ingredient: "egg", quantity: 3, weight: 50 }
  catalog = Catalog.new(
    [Recipe { name: "omelet", needs: [butter, eggs] }, Recipe { name: "scramble", needs: [eggs] }],
    [Substitution { substitute: "oil", replaces: "butter", penalty: 2 }],
  )

  var stock = Stock.of([("egg", 7), ("butter", 4), ("oil", 100)])
  menu = [MenuLine { recipe: "omelet", batches: 2 }, MenuLine { recipe: "scramble", batches: 1 }]
  plan = catalog.plan(menu, stock)
  for line in plan.lines { Console.print("{line.recipe}: shortfall {line.score.shortfall}") }

  for item in plan.shopping_list {
    Console.print("buy {item.quantity} {item.ingredient}")
    stock.add(item.ingredient, item.quantity)
  }

  made = catalog.make(menu, edit stock)
  Console.print("made with penalty {made.total.penalty}, leaving {stock.quantity("oil")} oil")
}
```
```text
omelet: shortfall 0
scramble: shortfall 100
buy 2 egg
made with penalty 32, leaving 84 oil
```
A need is optional if you say so. It's used if you have it, and doesn't hold you back if you don't:

```stet
import local/makeable { Catalog, MenuLine, Need, Recipe, Stock }

fn main() {
  eggs = Need { ingredient: "egg", quantity: 3, weight: 50 }
  chives = Need { ingredient: "chives", quantity: 2, is_optional: true }
  catalog = Catalog.new([Recipe { name: "omelet", needs: [eggs, chives] }])

  var stock = Stock.of([("egg", 12), ("chives", 3)])
  made = catalog.make([MenuLine { recipe: "omelet", batches: 4 }], edit stock)
  for item in made.lines[0].left_out() { Console.print("without {item.quantity} {item.ingredient}") }
  Console.print("{stock.quantity("chives")} chives left")
}
```
```text
without 5 chives
0 chives left
```

| Call | What it does |
|-|-|
| `Catalog.new(recipes, substitutions)` | Builds the index, once for any number of stocks. It fails if two recipes share a name, or if a recipe's shortfall or penalty could exceed 10^18. |
| `Stock.of(lines)`, `Stock.new()`, `stock.add(ingredient, quantity)` | Make a stock. Quantities of one ingredient add up, and it fails if they'd overflow. |
| `catalog.rank(stock)` | Returns `recipes`, best first, and a `purchase` if any would complete something. |
| `catalog.allocate(name, stock)` | Returns one recipe's allocation, or none if there's no such recipe. |
| `allocation.swaps()`, `.shortages()`, `.left_out()`, `.is_complete()` | Say what's substituted, what's missing, and what optional needs go without. `portions` has the whole allocation, need by need, and one with no `supply` either `is_short()` or `is_left_out()`. |
| `catalog.plan(menu, stock)` | Returns an allocation for each of the menu's `lines`, their `total`, a `shopping_list` and `is_complete()`. It fails with `:unknown_recipe(name)`, or else with `:too_large` if the multiplied needs, as one recipe, would be over the limit of 10^18. |
| `catalog.make(menu, edit stock)` | Plans the menu, takes what it uses out of the stock, and returns the plan. It fails as `plan` does, or with `NotEnoughStock { shopping_list }`, and then the stock is untouched. |
| `catalog.most_batches(name, stock)` | Returns `:at_most(n)`, or `:no_limit` if the recipe needs no units but optional ones, or none if there's no such recipe. |

Quantities, batches and penalties can't be negative, and a weight is at least 1. Check a number from
outside with `Quantity.of(n)`, `Penalty.of(n)` or `Weight.of(n)`, which return none if it's out of
range.

## How it decides
- **In a ranking, each recipe gets the whole stock.** They're alternatives.
- **In a menu, the lines share it,** for the best total, so a line may do worse than it would alone.
  List what matters most first: among sharings with the best total, the first line is short of as
  few units as it can be, then the second, and so on.
- **A shopping list** has each ingredient that's short, once, in order of name. It names what the
  recipes ask for, and not their substitutes.
- **A score has three parts,** which are compared in order, and lower is better. `shortfall` is the
  missing units, each times its need's `weight`. That's 1 unless you set it, as you should if an egg
  is to count for more than a gram. `penalty` is the swapped units, each times its substitution's
  penalty. `swapped` counts those units, so even a free swap isn't made without cause.
- **Optional needs get what the others leave,** in order: a menu's earlier lines first, and then as
  listed. Each takes its own ingredient, and then its substitutes, lowest penalty first, and by name
  in a tie. They add nothing to the score, even by a swap, which is listed at its declared penalty
  with `is_optional` set. They do count toward the limit of 10^18.
- **A substitution is one way and one for one.** To let oil replace butter, declare just that. It
  doesn't follow from oil replacing ghee and ghee replacing butter.
- **The ranking leaves a recipe out** only if it can use nothing in stock, and no single purchase
  would complete it. Equal scores are in the order of their names.
- **The purchase is of one ingredient,** which may be a substitute, and is enough for any one of the
  recipes that it lists. Ties go to the smaller quantity, then the lower total penalty, then fewer
  swapped units, then the name. Those totals are as if each recipe had just enough bought for it.

## How sure it is
rules.stet and menu_rules.stet state the rules exactly, and proved.stet has those that take more
than one call. Every proof is about the calls that return, and none says that a call does.

**Checked on every call.** Two searches aren't proved: the solver, and the one that rules out
ingredients before they're tried as purchases. Their answers are checked before they're relied on,
and a wrong one would panic. It's proved that those checks are enough for the four lists below, at
any size. In them, something "can be made" if the stock can meet its required needs.

*A recipe on its own,* from `allocate` or `rank`:
- It uses no more of anything than is in stock.
- Each need equals what's supplied plus what's short, or if it's optional, what's left out.
- Each swap was declared, in that direction and at that penalty, so none is a chain.
- The score adds up from the portions, and no allocation that obeys the rules above has a better one.
- Adding stock never worsens its score.
- `swaps()`, `shortages()` and `left_out()` agree with the portions, so if you cook by those lists
  you don't run out. The swaps for required needs add up to the score's `penalty` and `swapped`.
- `is_complete()` is true just when no shortage is listed, and just when the recipe can be made.

*The purchase:*
- It names just the recipes that can't be made now and could be after it, once each and in order. If
  you buy it, `allocate` says that each is complete. You may not have enough to make them all.
- No quantity of any ingredient would complete more recipes, and no smaller quantity as many. There's
  no purchase only if none would complete anything.

*A menu:*
- Its lines together use no more of anything than is in stock. Each line has only declared swaps, and
  each of its needs, times its batches, equals what's supplied plus what's short or left out.
- The lines' scores add up to the total, no other sharing has a better one, and adding stock never
  worsens it. That holds only for the total: adding stock can worsen one line's score.
- A plan is complete just when the whole menu can be made. A line may be incomplete even though its
  recipe could be made on its own.
- The shopping list has just what the lines are short of, once each, in order and with no zeros.
  Buying it completes the menu, and no list with fewer units in all would.
- `make` succeeds just when the menu is accepted and can be made. It then returns the plan and takes
  out exactly what that uses. Otherwise it changes nothing, and a refusal for want of stock has the
  plan's shopping list.
- A one-line menu of any number from 1 to the most batches is accepted and complete, and none of a
  larger number is. There's no limit just when the recipe needs no units but optional ones.

*Optional needs:*
- How much they ask for changes neither a recipe's score nor which purchases would complete it.
  Everything on a shopping list is there for a required need.
- If a recipe or a menu leaves something out, it has used up that ingredient and all of its
  substitutes. Another allocation with the same score might still have left out less.
- Nothing is listed as left out with zero units.

**Proved,** with no check at run time:
- The ranking has every recipe that could use something in stock, is complete, or is one purchase
  away. None is there twice, and they're in order of score, and then of name, byte by byte.
- A catalog is refused just when two recipes share a name or one is over the limit of 10^18, and the
  refusal names a recipe that has that fault. Otherwise it holds just what it was given.
- `plan` refuses a menu just when it names an unknown recipe or is over that limit. If it names any
  that are unknown, the refusal is for the first.
- A stock holds the sum of what was added, less what was made, and is refused only if a total
  wouldn't fit in an Int.

**Only tested:**
- That calls return: both searches pass their checks, and the limit keeps sums from overflowing.
- That the solver's time is bounded by the size of the recipe, whatever its quantities and penalties.
  Its searches are counted on every call, and it would panic rather than make too many.
- That planning takes only a few passes over a menu, however many of its lines repeat a few recipes.
- That trying a purchase of a few units takes only a few passes over the recipe, and that graded kits
  and long lists of substitutes are ranked without trying many.
- Which purchase wins among those that complete as many recipes with the same quantity. It's compared
  with an exhaustive search on small kitchens, and with Hall's theorem on quantities of 10^15 or so.
  It rests on estimates of their scores, which are tested never to be too high.
- That no other recipes are ranked, and that `rank` and `allocate` choose the same one of several
  equally good allocations.
- That a menu's ties favor its earlier lines, which is compared with an exhaustive search on small
  menus and with a slower method on longer ones, and that one line of one batch gets the very
  allocation that `allocate` gives.
- That optional needs are served in order, and that each takes its own ingredient first, and then its
  cheapest substitute. That's compared with a model that hands out one unit at a time.
- The order of the portions and of what's left out, and the wording of the refusals.

## Speed
These are from bench/main.stet, on one core, and vary by about a third from run to run. The time
grows in step with the number of recipes, but with at least the square of the number of needs or
substitutes in stock that compete within one recipe. Optional needs don't compete in that way, since
each is served in one pass over its substitutes.

`rank` also looks for a purchase, which `allocate` doesn't. It estimates what each ingredient would
do, and tries only those that could still be the best, which is usually one or two for a recipe. If
only a few units are short, a try takes a few passes over the recipe. Otherwise it can take as long
as allocating the recipe after that purchase, which may be far longer than allocating it now.

| Ranking | Time |
|-|-|
| 100,000 recipes of 10 needs, all shortlisted | 1.6 s |
| One recipe of 1,000 needs, tangled by 5,000 substitutions, that no purchase completes | 0.4 s |
| One of that size that's 1 unit short, with 1,000 ingredients that might complete it | 0.1 s |
| The same, 900 units short | 0.5 s |
| A kit of 300 sizes, where any larger replaces a smaller, that lacks the two smallest | 0.03 s |
| The same, lacking the smallest and the second largest | 2.5 s |
| A kit of 1,000 sizes, each replaced by the next five, that lacks those two | 0.2 s |
| 1,000 recipes that lack one ingredient and all 100 of its substitutes | 0.07 s |
| The same, with 1,000 substitutes | 0.8 s |
| The same, with 10,000 substitutes, which takes 1.3 GB | 10 s |

A menu's needs are pooled if they have the same ingredient and weight, and the pools are solved as
one recipe. So with the same recipes, the time grows in step with the number of lines, but it grows
with the square of the number of pools that compete.

| Planning lines of 10 needs, with 5 substitutes each | Time |
|-|-|
| 200 lines of 10^9 batches, sharing 200 ingredients | 0.15 s |
| The same, sharing 2,000 ingredients | 0.6 s |
| 10,000 lines for 50 recipes, or for 10,000, sharing 100 ingredients at one weight | 0.1 s |
| 100,000 lines for those 50 recipes | 1 s |
| 2,000 lines for as many recipes, each with its own weight, sharing 100 ingredients | 0.8 s |
| 10,000 lines for 1,000 recipes, sharing 5,000 ingredients | 3 s |

`most_batches` plans its recipe twice for each binary digit of the answer, so 120 times at most. An
answer of 10^9 took under a millisecond for 10 needs, and 5 s for 1,000 tangled ones.

### What's still slow
Thousands of needs or pools that all compete are slow to allocate. And `rank` has to try most of a
recipe's ingredients if they'd all score nearly the same while the missing units crowd each other
out of the cheapest swaps, or if each would fall short for its own reason. Its time can then grow
with the cube of the recipe's size, or more.

| Ranking | Time |
|-|-|
| One recipe of 10,000 needs, tangled by 50,000 substitutions, that no purchase completes | 26 s |
| One of 1,000 tangled needs that's 5,000 units short, which is more than any one need asks for | 11 s |
| A kit of 100 sizes, where any replaces any other, that lacks the smallest and the largest | 3 s |
| The same, with 300 sizes | 140 s |
| A kit of 4,000 missing parts, with enough of their one substitute for half of them | 6 s |

Quantities and penalties that are contrived to defeat the usual search make the solver fall back on
a slower one. Forced on the menus of 200 lines, that took 8 or 9 s.
