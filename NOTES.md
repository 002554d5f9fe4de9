# Notes

## Open questions
None.

## What must always hold
1. A recipe is never given more of anything than I have.
2. Each need is exactly what's supplied plus what's short, or if it's optional, what's left out.
3. I'm only offered swaps that I declared, in the direction and at the penalty that I declared.
4. No other way of sharing out my stock would give a recipe on its own a better score.
5. Adding stock never worsens the score of a recipe on its own.
6. The ranking never leaves out a recipe that my stock can contribute to.
7. The suggested purchase completes the recipes that it names, and no other would complete more.
8. A menu's lines together never use more of anything than I have, and making it takes out exactly
   what they use, or nothing at all.
9. No other way of sharing my stock gives the menu a better total, and adding stock never worsens
   that total.
10. Buying the shopping list completes the menu, and no list with fewer units in all would.
11. Lacking something optional never stops me making a recipe or a menu, and I'm never told to buy
    anything for it.
12. Nothing is left out while something that could supply it goes unused.
13. A catalog with no optional needs gives the answers that it gave before there were any, as quickly.
    Only the ties that these rules leave open in a menu of several lines may go another way.

## Other rules
- Names are compared and ordered byte by byte, so "Egg" isn't "egg". There are no units to convert.
- A recipe may list an ingredient twice. Those stay two needs, which share the one supply.
- A need for zero units is always met, and a recipe that needs nothing is always complete.
- If a substitution is declared twice, the lower penalty applies. One that replaces an ingredient
  with itself is never used.
- A substitution applies to every recipe in its catalog.
- A need may give up its own ingredient to another need, and take a substitute, if that scores better.
- Among allocations with the same score, the same input always gets the same one.
- Toward the limit of 10^18, a need for zero units counts as one, and every declared penalty counts,
  even one that would never be chosen. So does each need of a line of zero batches, and an optional
  need counts like any other, with its weight and its substitutes.
- A menu's line needs its recipe's quantities times its batches, at the same weights. Lines for the
  same recipe stay separate, and an empty menu is complete.
- Among sharings with the best total, the first line is short of as few units as it can be, then the
  second, and so on. That counts units and not weights, and says nothing of who gets the swaps.
- Which line gets a swap, and which of two equally good supplies a menu uses, are left open. The same
  input always gets the same answer.
- One line of one batch gets the very allocation that its recipe gets on its own.
- The shopping list names what the recipes ask for, and never a substitute.
- A menu is refused for its first unknown recipe, even at zero batches. Failing that, it's refused if
  its multiplied needs are over the limit, and only then is making it refused for what's short.
- The most batches of a recipe is the largest number whose one-line menu is accepted and complete. A
  recipe that needs no units but optional ones has no limit, though a menu of it can be too large.
- An ingredient that making a menu uses up stays in the stock's `quantities`, at zero.
- Optional needs get only what all the required needs leave, on any line of a menu, and they get it
  even if the recipe or menu is incomplete. Their weights give them no priority.
- Required needs are settled first, and needn't steer clear of what an optional need wants. If oil
  and margarine replace butter at the same penalty, the butter may take the oil, and an optional oil
  is then left out with margarine to spare.
- An optional need's substitute adds nothing to the score, and is used whatever its penalty. The swap
  is listed at its declared penalty, and is marked as optional.
- Each optional need takes all that it can before the next has any: a menu's earlier lines first, and
  then as listed. So an earlier one may swap in what a later one asks for by name.
- An optional need takes its own ingredient, and then its substitutes, lowest penalty first, and by
  name in a tie.
- What's left out is listed need by need, so an ingredient that's listed twice may be there twice.
- A recipe is ranked even if the stock can contribute only to its optional needs.
