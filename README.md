# makeable
This Stet package tells a cook or a workshop what can be made, or nearly made, from what's in stock.
You give it recipes (or kits, or builds), a stock, and the substitutes that you'd accept. It ranks
the recipes by how close they are, says what to swap and what's missing, and names the one purchase
that would complete the most. It can also share one stock among a whole menu, list what to buy for
it, and take what the menu uses out of the stock.

## The words that it uses
- A **recipe** is a list of **needs**, and each need is a whole number of units of one ingredient.
  You choose the units, and nothing is converted. Names have to match exactly, so "Egg" isn't "egg".
- A need's **weight** says how much each missing unit matters. It's 1 unless you set it. If you count
  eggs and weigh butter in grams, a weight of 50 makes a missing egg as bad as 50 missing grams.
- A **substitution** lets one unit of an ingredient stand in for one unit of another. Its **penalty**
  says how much you mind, for each unit that's swapped.
- A **catalog** holds the recipes, and the substitutions, which apply to all of them.
- An **allocation** says how the stock is shared among a recipe's needs. No unit is used twice.
- An allocation's **score** has three parts, and lower is better. `shortfall` is the missing units,
  each times its need's weight. `penalty` is the swapped units, each times its substitution's
  penalty. `swapped` counts those units. The parts are compared in that order, so any swaps are
  better than going short, and even a free swap isn't made without cause.

## Ranking recipes
Add the package to a Stet project with `stet add PATH/TO/THIS/FOLDER local/makeable`. Then put this
in src/main.stet, and run it with `stet run`:

```stet
import local/makeable { Catalog, Need, Recipe, Stock, Substitution }

fn main() {
  butter = Need { ingredient: "butter", quantity: 10 }
  eggs = Need { ingredient: "egg", quantity: 3, weight: 50 }
  catalog = Catalog.new(
    [Recipe { name: "omelet", needs: [butter, eggs] }],
    [Substitution { substitute: "oil", replaces: "butter", penalty: 2 }],
  )

  ranking = catalog.rank(Stock.of([("egg", 2), ("butter", 4), ("oil", 100)]))
  for found in ranking.recipes {
    Console.print("{found.recipe}: penalty {found.score.penalty}")
    for swap in found.swaps() { Console.print("use {swap.quantity} {swap.substitute}") }
    for short in found.shortages() { Console.print("short of {short.quantity} {short.ingredient}") }
  }

  if ranking.purchase is some(buy) { Console.print("buy {buy.quantity} {buy.ingredient}") }
}
```
```text
omelet: penalty 12
use 6 oil
short of 1 egg
buy 1 egg
```
The omelet lacks 6 of its 10 butter, so it takes 6 oil at a penalty of 2 each. Nothing replaces the
third egg, so that's what to buy. demo/main.stet is a longer example, with five recipes.

## Planning a menu
A **menu** is a list of **lines**, and each line asks for some **batches** of a recipe. The lines
share one stock. This program plans a menu, shops for it and makes it:

```stet
import local/makeable { Catalog, MenuLine, Need, Recipe, Stock, Substitution }

fn main() {
  butter = Need { ingredient: "butter", quantity: 10 }
  eggs = Need { ingredient: "egg", quantity: 3, weight: 50 }
  catalog = Catalog.new(
    [Recipe { name: "omelet", needs: [butter, eggs] }, Recipe { name: "scramble", needs: [eggs] }],
    [Substitution { substitute: "oil", replaces: "butter", penalty: 2 }],
  )

  var stock = Stock.of([("egg", 7), ("butter", 4), ("oil", 100)])
  menu = [MenuLine { recipe: "omelet", batches: 2 }, MenuLine { recipe: "scramble", batches: 1 }]
  plan = catalog.plan(menu, stock)
  for line in plan.lines { Console.print("{line.recipe}: shortfall {line.score.shortfall}") }

  for item in plan.shopping_list {
    Console.print("buy {item.quantity} {item.ingredient}")
    stock.add(item.ingredient, item.quantity)
  }

  made = catalog.make(menu, edit stock)
  Console.print("made with penalty {made.total.penalty}, leaving {stock.quantity("oil")} oil")
}
```
```text
omelet: shortfall 0
scramble: shortfall 100
buy 2 egg
made with penalty 32, leaving 84 oil
```
The omelets are listed first, so the scramble is the line that lacks 2 eggs, at a weight of 50 each.

## Optional needs
A need is optional if you say so. It's used if you have it, and doesn't hold you back if you don't:

```stet
import local/makeable { Catalog, MenuLine, Need, Recipe, Stock }

fn main() {
  eggs = Need { ingredient: "egg", quantity: 3, weight: 50 }
  chives = Need { ingredient: "chives", quantity: 2, is_optional: true }
  catalog = Catalog.new([Recipe { name: "omelet", needs: [eggs, chives] }])

  var stock = Stock.of([("egg", 12), ("chives", 3)])
  made = catalog.make([MenuLine { recipe: "omelet", batches: 4 }], edit stock)
  for item in made.lines[0].left_out() { Console.print("without {item.quantity} {item.ingredient}") }
  Console.print("{stock.quantity("chives")} chives left")
}
```
```text
without 5 chives
0 chives left
```

## The calls
makeable.stet has the catalog's calls, with what each one claims.

| Call | What it does |
|-|-|
| `Catalog.new(recipes, substitutions)` | Builds a catalog, which you can use with any number of stocks. It fails if two recipes share a name, or if a recipe's shortfall or penalty could exceed 10^18. |
| `Stock.of(lines)`, `Stock.new()`, `stock.add(ingredient, quantity)` | Make a stock. Quantities of one ingredient add up, and it fails if they'd overflow. |
| `catalog.rank(stock)` | Returns `recipes`, best first, and a `purchase` if any would complete something. |
| `catalog.allocate(name, stock)` | Returns one recipe's allocation, or none if there's no such recipe. |
| `allocation.swaps()`, `.shortages()`, `.left_out()`, `.is_complete()` | Say what's substituted, what's missing, and what optional needs go without. `portions` has the whole allocation, need by need, and one with no `supply` either `is_short()` or `is_left_out()`. |
| `catalog.plan(menu, stock)` | Returns an allocation for each of the menu's `lines`, their `total`, a `shopping_list` and `is_complete()`. It fails with `:unknown_recipe(name)`, or else with `:too_large` if the multiplied needs, as one recipe, would be over the limit of 10^18. |
| `catalog.make(menu, edit stock)` | Plans the menu, takes what it uses out of the stock, and returns the plan. It fails as `plan` does, or with `NotEnoughStock { shopping_list }`, and then the stock is untouched. |
| `catalog.most_batches(name, stock)` | Returns `:at_most(n)`, or `:no_limit` if the recipe needs no units but optional ones, or none if there's no such recipe. |

Quantities, batches and penalties can't be negative, and a weight is at least 1. Check a number from
outside with `Quantity.of(n)`, `Penalty.of(n)` or `Weight.of(n)`, which return none if it's out of
range.

## How it decides
- **In a ranking, each recipe gets the whole stock.** They're alternatives.
- **In a menu, the lines share it,** for the best total, so a line may do worse than it would alone.
  List what matters most first: among sharings with the best total, the first line is short of as
  few units as it can be, then the second, and so on.
- **A shopping list** has each ingredient that's short, once, in order of name. It names what the
  recipes ask for, and not their substitutes.
- **Optional needs get what the required ones leave.** Those are settled first, with no regard for
  what an optional need wants. Each optional need then takes all that it can, in order: a menu's
  earlier lines first, and then as listed. It takes its own ingredient, and then its substitutes,
  lowest penalty first, and by name in a tie.
- **Optional needs add nothing to the score,** even by a swap. So the swap is made however high its
  penalty is, and is listed at that penalty with `is_optional` set. Optional needs do count toward
  the limit of 10^18.
- **A substitution is one way and one for one.** To let oil replace butter, declare just that. It
  doesn't follow from oil replacing ghee and ghee replacing butter.
- **The ranking leaves a recipe out** only if it can use nothing in stock, even for an optional
  need, and no single purchase would complete it. Equal scores are in the order of their names.
  Wherever names are put in order, that's byte by byte.
- **The purchase is of one ingredient,** which may be a substitute, and is enough for any one of the
  recipes that it lists. Ties go to the smaller quantity, then the lower total penalty, then fewer
  swapped units, then the name. Those totals are as if each recipe had just enough bought for it.

## What's proved, and what's only tested
A rule that's proved holds for every input, whatever its size. A rule that's tested has only been
tried on some. Each proof is about the calls that return, and none says that a call does return.
The rules are stated exactly in rules.stet, menu_rules.stet and catalog_rules.stet, and proved.stet
has those that take more than one call.

### Proved, given a check on every call
Two searches aren't proved. One is the solver, which finds the best allocation, and the other rules
out ingredients before they're tried as purchases. Their answers are checked on every call, before
they're relied on, and a wrong one would panic. It's proved that those checks are enough for the
four lists below. In them, something "can be made" if the stock can meet its required needs.

*A recipe on its own,* from `allocate` or `rank`:
- It uses no more of anything than is in stock.
- Each need equals what's supplied plus what's short, or if it's optional, what's left out.
- Each swap was declared, in that direction and at that penalty, so none is a chain.
- The score adds up from the portions, and no allocation that obeys the rules above has a better one.
- Adding stock never worsens its score.
- `swaps()`, `shortages()` and `left_out()` agree with the portions, so if you cook by those lists
  you don't run out. The swaps for required needs add up to the score's `penalty` and `swapped`.
- `is_complete()` is true just when no shortage is listed, and just when the recipe can be made.

*The purchase:*
- It names just the recipes that can't be made now and could be after it, once each and in order. If
  you buy it, `allocate` says that each is complete. You may not have enough to make them all.
- No quantity of any ingredient would complete more recipes, and no smaller quantity as many. There's
  no purchase only if none would complete anything.

*A menu:*
- Its lines together use no more of anything than is in stock. Each line has only declared swaps, and
  each of its needs, times its batches, equals what's supplied plus what's short or left out.
- The lines' scores add up to the total, no other sharing has a better one, and adding stock never
  worsens it. That holds only for the total: adding stock can worsen one line's score.
- A plan is complete just when the whole menu can be made. A line may be incomplete even though its
  recipe could be made on its own.
- The shopping list has just what the lines are short of, once each, in order and with no zeros.
  Buying it completes the menu, and no list with fewer units in all would.
- `make` succeeds just when the menu is accepted and can be made. It then returns the plan and takes
  out exactly what that uses. Otherwise it changes nothing, and a refusal for want of stock has the
  plan's shopping list.
- A one-line menu of any number from 1 to the most batches is accepted and complete, and none of a
  larger number is. There's no limit just when the recipe needs no units but optional ones.

*Optional needs:*
- How much they ask for changes neither a recipe's score nor which purchases would complete it.
  Everything on a shopping list is there for a required need.
- If a recipe or a menu leaves something out, it has used up that ingredient and all of its
  substitutes. Another allocation with the same score might still have left out less.
- Nothing is listed as left out with zero units.

### Proved, with no check at run time
- The ranking has every recipe that could use something in stock, is complete, or is one purchase
  away. None is there twice, and they're in order of score, and then of name, byte by byte.
- A catalog is refused just when two recipes share a name or one is over the limit of 10^18, and the
  refusal names a recipe that has that fault. Otherwise it holds just what it was given.
- `plan` refuses a menu just when it names an unknown recipe or is over that limit. If it names any
  that are unknown, the refusal is for the first.
- A stock holds the sum of what was added, less what was made, and is refused only if a total
  wouldn't fit in an Int.

### Only tested
Where a test uses a model, that's a slow, plain method written apart from the package.
- Calls return, and don't panic. That is, both searches pass their checks, and the limit of 10^18
  keeps sums from overflowing.
- Among purchases that complete as many recipes with the same quantity, the right one wins. On small
  kitchens, a model tries every allocation. On quantities of 10^15 or so, another model uses Hall's
  theorem, which says that a recipe can be made just when no group of its needs asks for more than
  the stock that could serve that group. The choice also rests on estimates of the purchases' scores,
  and tests check that those are never too high.
- The ranking has no recipes besides those that it has to have.
- `rank` and `allocate` choose the same one of several equally good allocations, and so does a menu
  of one line of one batch.
- A menu's ties favor its earlier lines. A model tries every sharing of small menus, and a slower
  method checks longer ones.
- Optional needs are served in order, and each takes its own ingredient first, and then its cheapest
  substitute. The model for that hands out one unit at a time.
- An allocation's portions, and what it leaves out, are in the order of the needs.
- Each refusal's message says what's wrong.
- The solver's time is bounded by the size of the recipe, whatever its quantities and penalties. It
  counts its searches on every call, and would panic rather than make too many.
- Planning takes only a few passes over a menu, however many of its lines repeat a few recipes. A
  **pass** is the work of looking once at each way to meet each need.
- Trying a purchase of a few units takes only a few passes over the recipe. Kits whose parts come in
  many sizes, and ingredients with long lists of substitutes, are ranked without trying many.

## Speed
bench/main.stet prints each row of these tables, under the same name, and takes about four minutes.
The times are for one core, and vary by about a third from run to run.

The time grows in step with the number of recipes. But it grows with at least the square of the
number of needs, or of substitutes in stock, that compete within one recipe. Optional needs don't
compete in that way, since each looks only once at its substitutes.

`rank` also looks for a purchase, which `allocate` doesn't. It estimates what each ingredient would
do, and tries only those that could still be the best, which is usually one or two for a recipe. If
only a few units are short, a try takes a few passes over the recipe. Otherwise it can take as long
as allocating the recipe after that purchase, which may be far longer than allocating it now.

A row that doesn't count recipes is for a single recipe. Its needs are **tangled** if there are five
times as many substitutions, drawn at random, so that nearly all of them compete for the same stock.
A kit of **sizes** needs some of each size of a part. Any larger size replaces a smaller one, unless
the row says otherwise, and the penalty grows with the gap.

| Ranking | Time |
|-|-|
| 100,000 recipes of 10 needs | 1.6 s |
| 1,000 tangled needs, far from complete | 0.4 s |
| 1,000 tangled needs, 1 unit short | 0.1 s |
| 1,000 tangled needs, 900 units short | 0.5 s |
| 200 parts that all replace each other, 1 unit short | 0.02 s |
| 10,000 missing parts, with none of their one substitute | 0.02 s |
| 300 sizes, lacking the two smallest | 0.03 s |
| 300 sizes, lacking the smallest and the second largest | 2.5 s |
| 1,000 sizes, each replaced by the next five, lacking the smallest and the second largest | 0.2 s |
| 1,000 recipes that lack cheese and its 100 substitutes | 0.07 s |
| 1,000 recipes that lack cheese and its 1,000 substitutes | 0.8 s |
| 1,000 recipes that lack cheese and its 10,000 substitutes | 10 s, and 1.3 GB |

A menu's needs that have the same ingredient and weight are added up into one **pool**, and the pools
are solved as one recipe. So with the same recipes, the time grows in step with the number of lines,
but it grows with the square of the number of pools that compete. In these menus, each recipe has 10
needs, and each ingredient has 5 substitutes.

| Planning | Time |
|-|-|
| 200 lines of 10^9 batches, sharing 200 ingredients | 0.15 s |
| 200 lines of 10^9 batches, sharing 2,000 ingredients | 0.6 s |
| 10,000 lines for 50 recipes, sharing 100 ingredients | 0.1 s |
| 100,000 lines for 50 recipes, sharing 100 ingredients | 1 s |
| 10,000 lines for 10,000 recipes, sharing 100 ingredients | 0.1 s |
| 2,000 lines for 2,000 recipes, each with its own weight, sharing 100 ingredients | 0.8 s |
| 10,000 lines for 1,000 recipes, sharing 5,000 ingredients | 3 s |

`most_batches` plans its recipe twice for each binary digit of the answer, so 120 times at most. It
isn't in the benchmark, but an answer of 10^9 took under a millisecond for 10 needs, and 5 s for
1,000 tangled ones.

### What's still slow
Thousands of needs or pools that all compete are slow to allocate. And `rank` has to try most of a
recipe's ingredients in two cases. In one, they'd all score nearly the same, while the missing units
crowd each other out of the cheapest swaps. In the other, each would fall short for its own reason.
Its time can then grow with the cube of the recipe's size, or more. Below, 5,000 units is more than
any one of the recipe's needs asks for.

| Slow rankings | Time |
|-|-|
| 10,000 tangled needs, far from complete | 26 s |
| 1,000 tangled needs, 5,000 units short | 11 s |
| 100 sizes that all replace each other, lacking the smallest and the largest | 3 s |
| 300 sizes that all replace each other, lacking the smallest and the largest | 140 s |
| 4,000 missing parts, with enough of their one substitute for half | 6 s |

Quantities and penalties that are contrived to defeat the usual search make the solver fall back on
a slower one. The benchmark doesn't time that, but forced on the menus of 200 lines, it took 8 or 9 s.
