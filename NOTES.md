# Notes

## Rules that must always hold
1. The fluxes in my unity formula total exactly one mole.
2. Every oxide is in its true proportion: its weight after firing, divided by its molar mass.
3. Ignition loss is counted exactly once. Raw percentages already allow for it, fired ones don't,
   and an ingredient that doesn't say which it has is refused.
4. An addition is reported by itself. It never shifts my base ratios, even if it holds a flux, and
   never changes the new base of a swap.
5. A base with no flux, or with an ingredient that isn't known, is refused with the reason. Nothing
   in my recipe is skipped or guessed at.
6. The number that I read is the exact answer, rounded once.
7. Nothing at the end of one file changes how a line of the next is read. Splitting an accepted file
   between its sections, with the pieces named in order, never changes my tables or warnings.
8. Two bases are never blended, in one file or several.
9. A percentage gives just the same moles as the exact weight that it stands for. Multiplying every
   base weight by the same number never changes those moles.
10. A reworked recipe, read back with my materials, gives just the formula shown as new, and my
    additions as they were.
11. Before rounding, no mix of the listed ingredients is closer to my old formula.
12. A swap never uses an ingredient that I neither weighed into the base nor named with `--with`.
13. No ingredient that I weighed leaves my base unless I asked, or am warned.

## Other rules that a user would notice

### Reading files
- Names have to match exactly, including their case and the kind of space inside them. Outside a
  name, a tab, a no-break space or any other Unicode space does what a plain space does.
- An ingredient whose name contains `=`, or begins with `#` and no digit, is refused at its title,
  since no recipe could list it.
- A line ends at LF or CR LF. One that has another kind of line break inside it, such as a CR by
  itself or U+2028, is refused, even if it's a comment.
- An oxide, an ingredient or a line of an analysis that's defined twice is refused at the later
  definition.
- A file that's named twice counts as two.
- A file that isn't UTF-8 is named only if there are two or more files.

### Converting a recipe
- An ingredient that's in the base twice counts twice, and one that's added twice is reported twice.
- An unknown ingredient is refused even if its weight is 0, or it's an addition. A stain with no
  published analysis can be declared as an ingredient with no oxides.
- A line of an analysis is taken for a lost title even if its percentage is 0, or it has the
  analysis's own name. So an unused `[ingredient ZnO]` that lists `ZnO` with no molar mass is refused.
- A table lists the fluxes first, and otherwise keeps the order of `[oxides]`. It leaves out an oxide
  only if there's none at all, so a trace shows as 0.000. A swap's table has each oxide that's in
  either formula.
- A percentage's weight has no limit in the tables, and nor has the base's total. One that's below
  0.0000000005 shows as `weight 0`, and still has its moles.
- A control character in a name is replaced in the tables.

### Reworking a recipe
- A name is on the list once. An ingredient that's weighed into the base has the place of its first
  line, even if that one is 0, and a repeated `--with` name has its first place.
- Additions are never rounded, merged or left out, even at a weight of 0. A percentage becomes a
  weight even if it's 0, or the base's total hasn't changed.
- A weight is too large just when a recipe file couldn't give it: above 9223372036.854775807.
- An ingredient's name is printed so that it reads back whole. It keeps any control character, and
  comes after a space if it begins with a byte-order mark.
- A change that shows as zero has a `+`. A warning goes by the exact change, and shows it as the
  table does.
- The warnings about analyses come first, in the catalog's order, once for each ingredient that's in
  the old recipe or on the list. Then come those about dropped ingredients, in the list's order, and
  last those about oxides.

### Which refusal comes first
A refusal comes with no warnings, and gives only the first of these reasons. Those after the second
have no file or line, and those after the sixth are only for a swap.

1. A file can't be read, or isn't UTF-8.
2. A file has a mistake. The earliest such file is reported.
3. The base has an unknown ingredient, or one that lists an oxide with no molar mass. This comes
   before a lack of flux, since that ingredient may be the flux.
4. The base has no flux.
5. The additions have an unknown ingredient or oxide.
6. An analysis has a line under a lost title. The first such line is reported.
7. A `--without` name isn't in the base, or is also a `--with` name. The first such name is reported.
8. The list has an unknown ingredient or oxide, even if it wouldn't be chosen.
9. The list has more than 16 ingredients.
10. The list has no flux.
11. The rounded base has no flux.
12. A weight in the new base is too large.
13. A percentage's weight can't be kept. The first such addition is reported.
