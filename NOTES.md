# Notes

## Open questions
- **Is an unknown addition refused?** The spec only says so of the base. Here it is refused too,
  since its oxides can't be reported and the name may be a slip. A stain with no published analysis
  can be declared as an ingredient with no oxides.
- **What if an analysis doesn't total 100%?** Published ones seldom do, and some are partial. It's
  used as given, and never rescaled or refused. If it's more than two points off, which is how a
  wrong basis shows, there's a warning. The two points are our choice.
- **Should a comment need a space after its `#`?** `#Silica = 20` is taken as commented out, so
  `#OM4 = 20` is skipped too, without a word, even if it was meant as an ingredient. Needing the
  space would catch that, but would refuse lines that are commented out in the usual way.
- **Should the command take several files?** It takes one, so a separate catalog has to be piped in
  with the recipe. Line numbers then count from the top of both, and `cat` can hide a line, as
  README.md warns. Reading each file by itself would mend both.

## Rules that must always hold
1. The fluxes in my unity formula total exactly one mole.
2. Every oxide is in its true proportion: its weight after firing, divided by its molar mass.
3. Ignition loss is counted exactly once. Raw percentages already allow for it, fired ones don't,
   and an ingredient that doesn't say which it has is refused.
4. An addition is reported by itself, and never shifts my base ratios, even if it holds a flux.
5. A base with no flux, or with an ingredient that isn't known, is refused with the reason. Nothing
   in my recipe is skipped or guessed at.
6. The number that I read is the exact answer, rounded once.

## Other rules that a user would notice
- Names have to match exactly, including their case. They can't contain `=`.
- An ingredient whose name begins with `#` and no digit is refused, since no recipe could list it.
- An ingredient that's in the base twice counts twice, and one that's added twice is reported twice.
- A second `[base]`, `[additions]` or `[oxides]` section adds to the first.
- A line ends at LF or CR LF. One that has another kind of line break inside it, such as a CR by
  itself or U+2028, is refused, even if it's a comment.
- An oxide, an ingredient or a line of an analysis that's defined twice is refused.
- An unknown ingredient is refused even if its weight is 0.
- An oxide with no molar mass is refused only if the recipe uses an ingredient that lists it.
- Only one reason is given. An unknown name in the base comes before a lack of flux, since that
  ingredient may be the flux. Both come before an unknown name in the additions.
- A table lists the fluxes first, and otherwise keeps the order of `[oxides]`. It leaves out an oxide
  only if there's none at all, so a trace shows as 0.000.
