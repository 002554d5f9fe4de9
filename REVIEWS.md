# Reviews

## 2027-01-09, after optional needs were added
**No bug found.**

### What was tried
All of it went through a separate program that added the package as README.md says.
- 160,000 random catalogs, against a min-cost-flow model written apart from the package, in numbers
  of any size. It compared the ranking, the purchase and its ties, each allocation, the most batches,
  a menu's total and its ties, the shopping list, what optional needs get, and the stock after `make`.
  The inputs had many ties, zeros, repeated needs and substitutions, numbers at and over the limit of
  10^18, and odd names (empty, NUL, a newline, two spellings of é). Every answer agreed.
- 3,000 recipes of up to 80 needs, scaled up toward the limit, and 400 networks built to defeat the
  usual search, each also split into a menu. None panicked, and each menu's total was its recipe's.
- 120 menus of 200 lines, with substitutes at random and in rings, chains, grids and hubs. Each took
  under a second. Adding 100,000 optional needs to a menu of 1,000 lines took it from 0.9 s to 1.6 s.
- README.md's three examples print what it shows, and the benchmark is within the times that it gives.

### For the owner to decide
README.md or NOTES.md already names each of these, so none is counted as a bug. Worst first.

1. **A menu with a line for each order can take minutes.** Take 50 recipes of 10 needs, drawn from
   100 ingredients with 2 substitutes each, and stock for about 95% of the menu. At one batch a line,
   1,000 lines took 0.9 s, 5,000 took 27 s, and 10,000 took 174 s. Those same 10,000 batches on 50
   lines took 4 ms. Should a long order book be quick, or is it for the caller to merge its lines?
2. **An optional need can go without, when an equally good allocation would supply it.** Toast needs
   1 butter and 1 optional oil. Oil and margarine each replace butter at 3, and there's 1 of each.
   If oil's substitution is declared first, the oil is left out and the margarine goes unused. If
   margarine's is, nothing is left out. Both score (0, 3, 1). This is NOTES.md's second question.
   Optional needs do it to each other too, as the ticket's order requires. With optional cream and
   then optional milk, where milk replaces cream at 1 and yogurt at 2, and 1 milk and 1 yogurt in
   stock, the cream takes the milk, and the milk is left out.
3. **No penalty is high enough to keep a substitute from an optional need.** A recipe has 1 optional
   cream, truffle replaces cream at 1,000,000, and there's 1 truffle. The recipe scores (0, 0, 0), and
   `make` takes the truffle. So a last resort that was declared for required needs is spent on a
   garnish, and only `swaps()` shows it. The ticket asks for the swap, and NOTES.md's first question
   is about the score.
4. **Ranking is slow when a missing ingredient has very many substitutes.** Each of 1,000 recipes
   needs flour, which is in stock, and cheese, which isn't, and nor are its substitutes. With 100
   substitutes `rank` took 0.6 s, with 300 it took 5 s, and with 1,000 it took 56 s. Allocating every
   one of those recipes took 84 ms in all.

## 2027-01-09, a second look, where the review above didn't
**One bug found, in the time that `rank` takes.** No answer was wrong.

### Bug: ranking one kit takes minutes when one part is out of stock
**Input.** One recipe needs "size 0" to "size 299", at weight 1: 5,000 of size 0, and 100 + i of each
other size i. The stock has exactly those quantities, but none of size 0. Any larger size j replaces
any smaller size i, at a penalty of (j - i)², so 44,850 substitutions are declared. Call `rank`.

**Right answer.** The kit scores (5000, 0, 0), and the purchase is 5,000 of size 0, within seconds.
README.md says of the ingredients that `rank` tries: "At worst, each takes a couple of times as long
as allocating it". Allocating takes 12 ms and there are 300 to try, which comes to about 7 s.

**What it did.** It gave that answer after 285 s, which is about 80 allocations for each ingredient.

| Sizes | Penalty | Units of size 0 needed | `allocate` | `rank` |
|-|-|-|-|-|
| 100 | (j - i)² | 5,000 | 1.4 ms | 5.2 s |
| 200 | (j - i)² | 5,000 | 6.5 ms | 70 s |
| 300 | (j - i)² | 5,000 | 12 ms | 285 s |
| 200 | (j - i)² | 1 | 4.3 ms | 0.1 s |
| 300 | j - i | 5,000 | 11 ms | 0.3 s |

It doesn't take that many substitutions. With 1,000 sizes that are each replaced by only the next
five, 500 of size 0 missing, and 100 + (37i mod 100) of each other size needed and in stock,
`allocate` took 1 ms and `rank` took 42 s. That's the size of README.md's kit of 1,000 needs. Kits of
50 sizes took under 0.2 s, so a kitchen's recipes are unlikely to meet this.

### What else was tried
All of it went through separate programs that added the package, and none of it found a fault.
- The ticket's third rule, against the package as it was before optional needs (471c1dc). On 30,000
  random catalogs with many ties, both gave the same rankings, purchases, portions, most batches,
  plans and stock after `make`. Ranking 100,000 recipes took 1.1 to 1.5 s with either.
- 1,500 kits of up to 400 needs, built around a known best score. Each got that score, both as one
  recipe and split into a menu with optional needs.
- 5,000 catalogs, each also shuffled, multiplied by 10^12, and given extra optional needs. The scores,
  the purchase, the menu's total and the units to buy stayed the same, or were multiplied.
- 300 runs of 100 `make` calls on one stock, about half of them refused. The stock always added up.
- Graded sizes, as in the bug, in 72 kits of 50 to 200 needs and 16 menus of 200 lines. Only `rank`
  was slow, and on one kit it was stopped after 100 s. The slowest menu took 7 s.
- A caller that shares one catalog among 64 tasks, keeps a copy of its stock from before `make`, and
  prints a menu's refusals. It also passes `stet release`.
