# Notes

## Open questions
- **Should a comment that ends in `[base]` be refused?** If a recipe's last line is a comment with no
  line break, appending a swap with `>>` gives `# cone 6[base]`. The file then has one base title, and
  if that section was last, the swap's lines join it, against the aim of rule 9. Here it stays a
  comment, as `# [base]` does, and README.md warns of it.

## Rules that must always hold
1. The fluxes in my unity formula total exactly one mole.
2. Every oxide is in its true proportion: its weight after firing, divided by its molar mass.
3. Ignition loss is counted exactly once. Raw percentages already allow for it, fired ones don't,
   and an ingredient that doesn't say which it has is refused.
4. An addition is reported by itself, and never shifts my base ratios, even if it holds a flux.
5. A base with no flux, or with an ingredient that isn't known, is refused with the reason. Nothing
   in my recipe is skipped or guessed at.
6. The number that I read is the exact answer, rounded once.
7. Nothing at the end of one file changes how a line of the next is read.
8. Splitting an accepted file between its sections, with the pieces named in order, never changes my
   tables or warnings.
9. Two bases are never blended, in one file or several.
10. A reworked recipe, read back with my materials, gives just the formula shown as new, and my
    additions as they were.
11. Before rounding, no mix of the listed ingredients is closer to my old formula.
12. My additions never change the new base.
13. A percentage gives just the same moles as the exact weight that it stands for.
14. Multiplying every base weight by the same number never changes the moles in a percentage's table.
15. A swap never uses an ingredient that I neither weighed into the base nor named with `--with`.
16. No ingredient that I weighed leaves my base unless I asked, or am warned.

## Other rules that a user would notice
- Names have to match exactly, including their case and the kind of space inside them.
- Outside a name, a tab, a no-break space or any other Unicode space does what a plain space does.
- An ingredient whose name contains `=`, or begins with `#` and no digit, is refused at its title,
  since no recipe could list it.
- An ingredient that's in the base twice counts twice, and one that's added twice is reported twice.
- A comment needs no space after its `#`, so `#OM4 = 20` is skipped without a word.
- A second `[additions]` or `[oxides]` section adds to the first. A second `[base]` is refused at its
  title. The reason gives the first one's line if it's in the same file, and otherwise names its file.
  A file that's named twice counts as two.
- A line ends at LF or CR LF. One that has another kind of line break inside it, such as a CR by
  itself or U+2028, is refused, even if it's a comment.
- An oxide, an ingredient or a line of an analysis that's defined twice is refused at the later
  definition, in the same file or another.
- With several files, the earliest that has a mistake is reported. One that can't be read or isn't
  UTF-8 comes before any mistake. An unknown name, a lack of flux or a lost title comes after, with no
  file or line.
- A file that isn't UTF-8 is named only if there are two or more files.
- An unknown ingredient is refused even if its weight is 0, or it's an addition. A stain with no
  published analysis can be declared as an ingredient with no oxides.
- An analysis that doesn't total 100% is used as given, and never rescaled or refused. More than two
  points off, it gets a warning.
- An oxide with no molar mass is refused as unknown if the recipe uses an ingredient that lists it.
  In an unused ingredient, it's refused only if it's an ingredient's name, as a lost title. That goes
  for the analysis's own name too, and for a percentage of 0.
- Only one reason is given. An unknown name in the base comes before a lack of flux, since that
  ingredient may be the flux. Both come before an unknown name in the additions, and that before the
  first line under a lost title.
- A table lists the fluxes first, and otherwise keeps the order of `[oxides]`. It leaves out an oxide
  only if there's none at all, so a trace shows as 0.000.
- A percentage's weight has no limit in the tables, and nor has the base's total. One that's below
  0.0000000005 shows as `weight 0`, and still has its moles.
- A control character in a name is replaced in the tables. In a reworked recipe, an ingredient's name
  is printed just as it is, so that it reads back.

### Reworking a recipe
- Among equally close mixes, the one with the least weight of the list's last ingredient is taken,
  then of the one before it, and so on. A repeated name counts once, at its first place.
- An ingredient that's weighed into the base has the place of its first line, even if that one is 0.
- Additions are never rounded, merged or left out, even at a weight of 0.
- A percentage is written as a weight whenever a file can give that exactly, even if it's 0 or the
  base's total hasn't changed.
- The table has each oxide that's in either formula. A change that shows as zero has a `+`. A warning
  goes by the exact change, and shows it as the table does.
- The warnings about analyses come first, in the catalog's order, once for each ingredient that's in
  the old recipe or on the list. Then come those about dropped ingredients, in the list's order, and
  last those about oxides. A refusal comes with no warnings.
- Only one reason is given, the first of these: whatever is refused without the options; the first
  `--without` name that isn't in the base or is also a `--with` name; an unknown ingredient or oxide
  on the list, even if it wouldn't be chosen; more than 16 ingredients on the list; no flux on the
  list; no flux in the rounded base; a base weight that's too large; the first percentage whose weight
  can't be kept.
- A weight is too large just when a recipe file couldn't give it: above 9223372036.854775807.
- A name that begins with a byte-order mark is printed after a space, so that it reads back whole.
