# Reviews

## 2027-01-09, after optional needs were added
**No bug found.**

### What was tried
All of it went through a separate program that added the package as README.md says.
- 160,000 random catalogs, against a min-cost-flow model written apart from the package, in numbers
  of any size. It compared the ranking, the purchase and its ties, each allocation, the most batches,
  a menu's total and its ties, the shopping list, what optional needs get, and the stock after `make`.
  The inputs had many ties, zeros, repeated needs and substitutions, numbers at and over the limit of
  10^18, and odd names (empty, NUL, a newline, two spellings of é). Every answer agreed.
- 3,000 recipes of up to 80 needs, scaled up toward the limit, and 400 networks built to defeat the
  usual search, each also split into a menu. None panicked, and each menu's total was its recipe's.
- 120 menus of 200 lines, with substitutes at random and in rings, chains, grids and hubs. Each took
  under a second. Adding 100,000 optional needs to a menu of 1,000 lines took it from 0.9 s to 1.6 s.
- README.md's three examples print what it shows, and the benchmark is within the times that it gives.

### For the owner to decide
README.md or NOTES.md already names each of these, so none is counted as a bug. Worst first.

1. **A menu with a line for each order can take minutes.** Take 50 recipes of 10 needs, drawn from
   100 ingredients with 2 substitutes each, and stock for about 95% of the menu. At one batch a line,
   1,000 lines took 0.9 s, 5,000 took 27 s, and 10,000 took 174 s. Those same 10,000 batches on 50
   lines took 4 ms. Should a long order book be quick, or is it for the caller to merge its lines?
2. **An optional need can go without, when an equally good allocation would supply it.** Toast needs
   1 butter and 1 optional oil. Oil and margarine each replace butter at 3, and there's 1 of each.
   If oil's substitution is declared first, the oil is left out and the margarine goes unused. If
   margarine's is, nothing is left out. Both score (0, 3, 1). This is NOTES.md's second question.
   Optional needs do it to each other too, as the ticket's order requires. With optional cream and
   then optional milk, where milk replaces cream at 1 and yogurt at 2, and 1 milk and 1 yogurt in
   stock, the cream takes the milk, and the milk is left out.
3. **No penalty is high enough to keep a substitute from an optional need.** A recipe has 1 optional
   cream, truffle replaces cream at 1,000,000, and there's 1 truffle. The recipe scores (0, 0, 0), and
   `make` takes the truffle. So a last resort that was declared for required needs is spent on a
   garnish, and only `swaps()` shows it. The ticket asks for the swap, and NOTES.md's first question
   is about the score.
4. **Ranking is slow when a missing ingredient has very many substitutes.** Each of 1,000 recipes
   needs flour, which is in stock, and cheese, which isn't, and nor are its substitutes. With 100
   substitutes `rank` took 0.6 s, with 300 it took 5 s, and with 1,000 it took 56 s. Allocating every
   one of those recipes took 84 ms in all.
