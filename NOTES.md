# Notes

## Open questions
- **What does a shortage cost?** The spec gives penalties only to substitutions. Here a shortage is
  worse than any swaps, so a recipe that can be completed always is, and "the lowest penalty" is the
  lowest among the allocations that fall least short.
- **How is a chain declared?** Here it's by declaring its two ends: if oil may replace margarine, and
  margarine may replace butter, then oil replaces butter only if a third substitution says so.
- **Is a substitution always one for one?** Here it is. The spec gives no ratios, and with them the
  best allocation in whole numbers would be a much harder problem.
- **What is a single purchase?** Here it's any quantity of one ingredient, and the recipes that it
  completes are alternatives: it's enough for any one of them, and not for all of them together.
- **Is closeness an amount or a share?** Here it's the weighted amount that's missing. So a boiled
  egg with no egg in stock ranks above bread that lacks 2 of its 1,000 grams. The alternative is to
  divide each shortfall by its recipe's total.
- **How should tied purchases be scored?** Here each recipe's penalty and swapped units are counted
  as if just enough had been bought for it, even if the suggested quantity is larger. So the winner
  may not leave the lowest penalties: in tests/purchase.tests it leaves 30, and its rival 12. The
  alternative is to score each at the suggested quantity, which takes a second round of allocations.

## What must always hold
1. A recipe is never given more of anything than I have.
2. Each need is exactly what's supplied plus what's short.
3. I'm only offered swaps that I declared, in the direction and at the penalty that I declared.
4. No other way of sharing out my stock would give a recipe a better score.
5. Adding stock never worsens a recipe's score.
6. The ranking never leaves out a recipe that my stock can contribute to.
7. The suggested purchase completes the recipes that it names, and no other would complete more.

## Other rules
- Names are compared and ordered byte by byte, so "Egg" isn't "egg". There are no units to convert.
- A recipe may list an ingredient twice. Those stay two needs, which share the one supply.
- A need for zero units is always met, and a recipe that needs nothing is always complete.
- If a substitution is declared twice, the lower penalty applies. One that replaces an ingredient
  with itself is never used.
- A substitution applies to every recipe in its catalog.
- A need may give up its own ingredient to another need, and take a substitute, if that scores better.
- Among allocations with the same score, the same input always gets the same one.
- Toward the limit of 10^18, a need for zero units counts as one, and every declared penalty counts,
  even one that would never be chosen.
