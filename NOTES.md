# Notes

## Open questions
None.

## What must always hold
1. A recipe, or a menu's lines together, are never given more of anything than I have.
2. Each need is exactly what's supplied plus what's short, or if it's optional, what's left out.
3. I'm only offered swaps that I declared, in the direction and at the penalty that I declared.
4. No other way of sharing out my stock would give a recipe on its own a better score, or a menu a
   better total, and adding stock never worsens either.
5. The ranking never leaves out a recipe that my stock can contribute to.
6. The suggested purchase completes each recipe that it names, and no other would complete more.
7. Making a menu takes out exactly what its lines use, or nothing at all.
8. Buying the shopping list completes the menu, and no list with fewer units in all would.
9. Lacking something optional never stops me making a recipe or a menu, and I'm never told to buy
   anything for it.
10. Nothing is left out while something that could supply it goes unused.

## Other rules
- A recipe may list an ingredient twice. Those stay two needs, which share the one supply, and what's
  left out is listed for each.
- A need for zero units is always met. A recipe that needs nothing is complete, as is an empty menu.
- If a substitution is declared twice, the lower penalty applies. One that replaces an ingredient
  with itself is never used.
- A need may give up its own ingredient to another need, and take a substitute, if that scores better.
- Some ties are left open, such as which of two equally good supplies is used, and which line of a
  menu gets a swap. The same input always gets the same answer.
- Toward the limit of 10^18, a need for zero units counts as one, and so does each need of a line of
  zero batches. Every declared penalty counts, even one that would never be chosen. An optional need
  counts with its weight and its substitutes.
- A recipe whose most batches has no limit can still make a menu that's too large.
- A line's batches don't change its needs' weights, and lines for the same recipe stay separate.
- A line of zero batches still has to name a recipe that's in the catalog.
- An ingredient that making a menu uses up stays in the stock's `quantities`, at zero.
- Optional needs are served even if the recipe or menu is incomplete. Their weights give them no
  priority.
