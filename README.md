# glaze

A library and a command that convert a pottery glaze recipe into its unity formula: the moles of
each oxide that firing leaves, scaled so that the fluxes total one. They can also rework a recipe with
other ingredients, keeping its formula.

`stet build` writes the command to tmp/main. It reads the files that you name, or standard input.

    $ tmp/main examples/celadon.glaze
    Unity formula, in moles
      Na2O   0.073  flux
      K2O    0.161  flux
      CaO    0.766  flux
      Al2O3  0.400
      SiO2   3.915
      Fe2O3  0.001

    Addition: Red iron oxide (weight 1.5), in moles per mole of base flux
      Fe2O3  0.036

`--places N` shows 0 to 18 digits after the point. The arithmetic is exact, and each number is
rounded once, with a half going up, so the fluxes as shown may not add up to exactly 1.

It exits with 1 if the recipe is refused, 2 for a wrong option or a file that can't be read or
isn't UTF-8, and 3 if the output was lost. The reason goes to standard error.

## A recipe file

    [base]
    Whiting = 40
    Silica = 60

    [additions]
    Cobalt carbonate = 1

    # Each oxide's molar mass, and whether it's a flux.
    [oxides]
    CaO = 56.077 flux
    SiO2 = 60.084 non-flux
    CoO = 74.933 non-flux

    [ingredient Whiting]
    basis = raw
    loss = 43.97
    CaO = 56.03

    [ingredient Silica]
    basis = raw
    loss = 0
    SiO2 = 100

    [ingredient Cobalt carbonate]
    basis = fired
    loss = 37
    CoO = 100

- Weights are of the raw ingredients, all in the same unit. That goes for additions too, unless
  they're percentages.
- Every ingredient gives its ignition `loss`, as a percentage of its raw weight, and its `basis`:
  - `raw`: the percentages are of the raw weight. They already allow for the loss, and with it they
    total about 100.
  - `fired`: they're of what's left after firing, and total about 100 by themselves. The loss is
    taken off the weight first.
- If such a total is more than two points from 100, there's a warning, since the basis may be wrong.
  The analysis is still used as given, and is never rescaled or refused.
- A number has at most 9 decimals, and can be up to 9 billion.
- A comment takes a whole line, and begins with `#`. But `#` and a digit begin a name, as in
  `#6 Tile = 20`, and never a comment. To comment out a line, put `#` and a space before it.
  A comment needs no space, though, so `#OM4 = 20` is skipped without a warning.
- Sections may come in any order, and `[additions]` and `[oxides]` may be repeated, to add to the
  first. A second `[base]` is refused at its title, even if either is empty:
  `glaze: line 8: there's already a [base] at line 1`.
- If a title is lost, as by typing `# additions`, its lines go into the section above. So any analysis,
  used or not, is refused if it lists an ingredient's name that has no molar mass:
  `glaze: "Magnesite" lists the ingredient "Copper oxide" as an oxide, so a title may be missing`.
- Other unknown oxides are accepted in an ingredient that the recipe doesn't use, so **a misspelt name
  there goes unnoticed,** whether it's an oxide's or that of an addition under a lost title. Nor is a
  lost title noticed if the section above is the base, or if the addition has an oxide's name.
- If you join files with `cat` or `>>`, end the first with a line break. Otherwise a comment on its
  last line hides the next one's title, and the lines below that go into the section above.

## An addition as a percentage

    [additions]
    Copper oxide = 4%

That's 4% of the total raw weight of the base's lines, wherever they come and in whichever file. Other
additions aren't part of the total. With a base that totals 110, the heading says what to weigh out:

    Addition: Copper oxide (4% of base, weight 4.4), in moles per mole of base flux
      CuO  0.110  flux

- The number is written as a weight is, and may be 0 or over 100. Spaces may come before the `%`.
- Percentages and weights may be mixed. No other number in a file may have a `%`.
- The heading's weight is rounded half up to 9 decimals, whatever `--places` says. The moles come from
  the exact weight.

## Several files

Keep your oxides and ingredients in one file, and name it with whichever recipe you want:

    $ tmp/main materials.glaze clear.glaze green.glaze

- The files make one catalog and one recipe. Their order sets the order of oxides and additions.
- Each is read by itself. Its last line and its last section end with it, so every file needs a title
  above its first entry.
- Only one file may have a `[base]`, and the refusal of a second names that file. Any may have
  `[additions]`. No oxide or ingredient may be defined in two.
- A mistake is given with its file, and its line in that file, as in
  `glaze: clear.glaze: line 5: "Silica" is given twice`.

## Swapping an ingredient

`--without NAME` takes an ingredient out of the base, and `--with NAME` offers another. Repeat them as
you like. Either one makes the command print a reworked recipe in place of its tables.
[examples/copper.glaze](examples/copper.glaze) has 50 of whiting and 60 of silica:

    $ tmp/main --without Whiting --with Wollastonite examples/materials.glaze examples/copper.glaze
    [base]
    Silica = 30.029
    Wollastonite = 59.154

    [additions]
    Copper oxide = 4

    # Unity formula, in moles: old, new, change
    #   CaO   1.000  1.000  +0.000  flux
    #   SiO2  2.000  2.000  +0.000

**This matches chemistry alone, so the glaze still needs a test firing.** Other ingredients can melt,
settle or give off gas differently, even when the formula is the same.

**List colorants, gums and suspenders under `[additions]`,** where a swap leaves them alone. Nothing
tells a colorant from a flux, so in the base its weight may change, and a gum is dropped.

- The output is a recipe file. Save it by itself, and name it with your materials file. It has all of
  your additions, so leave out any file that gave those.
- The list to choose from is the base's ingredients, less the `--without` ones, and then the `--with`
  ones. It may have up to 16. Any weight may change, and a `--with` ingredient may go unused.
- An ingredient whose base lines total 0 is off the list, and doesn't count towards the 16. If
  `--with` names it, it takes its place among those names. `--without` may still name it.
- The mix is the one with the least sum of squared differences from the old formula, in moles. Among
  equally close ones, it has the least of the list's last ingredient, then of the one before it, and
  so on. So name first the ones that you'd rather use.
- Before rounding, it brings as much flux as the old base, so your additions keep their weights and
  their strength.
- The base's total may change, so a percentage is written as the weight that it stood for. Here `4%`
  would become `4.4`, since 4% of the new base is only 3.567. If that weight is too large or has more
  than 9 decimals, it's written as the percentage of the new base that weighs exactly the same. If a
  file can't give that either, the swap is refused, and you can give the addition as a weight.
- Each weight is rounded once, to `--places` digits but 9 at most, and left out if it's then 0. "New"
  is the formula of the weights as printed.
- An ingredient that you weighed and didn't leave out gets a warning if the new base lacks it, such
  as `glaze: warning: "CMC gum" is no longer in the base`. So does an oxide that changes by more than
  0.05, as in `glaze: warning: SiO2 changes by +0.499`. The exit code is still 0.
- It's refused if a `--without` name isn't in the base or is also a `--with` name, if the list has an
  unknown name or is too long, if the list or the rounded base has no flux, or if a weight is too
  large for a recipe file.
- With 16 ingredients over 20 oxides, a swap takes a fraction of a second, in any order. Materials
  that were tuned to be hard for the search took under 2 seconds, in under 100 steps. **That's
  measured, and can't be promised for all materials.** The only sure limit is that the search never
  settles on the same set of ingredients twice, and 16 have 65,536 such sets. More oxides make each
  step slower, so 16 ingredients over 120 take a second or two.

## The library

In your own project, run `stet add PATH/src studio/glaze`, where PATH is this folder and `studio` is
any scope that you like. Then write `import studio/glaze`, `import studio/glaze/catalog` and so on.

[examples/lime.stet](examples/lime.stet) is a whole program to start from, once you change its
imports to those. None of these modules reads or writes anything itself.

| In src/ | What it has |
|-|-|
| glaze.stet | `convert(catalog, recipe)`, which returns the formula and the additions, or fails with a `Refusal`. `unity_formula(catalog, base)` is for a base alone |
| catalog.stet | `Catalog`, `Oxide` and `Ingredient` |
| doses.stet | `Dose { ingredient, quantity }`, a line of a recipe's additions. Its quantity is `:weight(4.4)` or `:percent_of_base(4)`. For each, `convert` returns an `Addition { dose, weight, amounts }`, whose weight is exact |
| fraction.stet | The exact results, with `to_fixed(places)` and `equals` |
| recipe_file.stet | `parse(text)`, which returns a catalog and a recipe. `parse_all(files)` does that for a list of `NamedText { name, text }`, or fails with a `FileMistake { file, mistake }` |
| sections.stet | `Mistake`, the line and the reason that `parse` fails with |
| doubts.stet | `find(catalog, recipe)`, which returns the warnings |
| rework.stet | `apply(catalog, recipe, Swap { leave_out, bring_in }, places)`, which returns the new recipe, the changes, the doubts and the names that were `dropped`, or fails with a `Refusal` or a `SwapRefusal`. `choices(base, swap)` returns the list, and `exact_weights(catalog, base, names)` its weights before rounding |
| changes.stet | `Change`, an oxide's moles `before` and `after`, with `size()`, `is_large()` and `to_fixed(places)` |
| report.stet | `render(conversion, places)`, which returns the tables. `render_reworked(reworked, places)` returns a recipe file, or fails with `Unwritable` if a catalog that you built by hand has a name that no file could give |

## What's proved, and what's tested

The proofs are about the library. That the command prints the library's answers, each in its right
place, is only tested.

Proved of converting, for every catalog and recipe:
- The fluxes total exactly one mole.
- The oxides are in proportion to their weights after firing, each divided by its molar mass. An
  addition's oxides are counted the same way, per mole of the base's flux.
- Ignition loss is taken off once for fired percentages, and not again for raw ones. So raw and
  fired analyses of one material leave the same weight of each oxide.
- Additions never shift the base's formula.
- A percentage weighs exactly that share of the base's total, and gives just the same moles as that
  weight. Multiplying every base weight by the same number never changes those moles.
- Once it's been read, a recipe is refused if its base leaves no flux, if it uses an ingredient or an
  oxide that isn't in the catalog, or if any analysis lists an ingredient's name that has no molar
  mass. It's never refused otherwise.
- The reason is true. A name that it calls unknown is used by the recipe and missing from the catalog.
  It blames a lack of flux only if the whole base is known, and an addition only if nothing is wrong
  with the base. It blames a lost title only if nothing else is wrong, and names such a line.
- A `Fraction`'s `to_fixed` writes its exact value, rounded once, with a half going up. Its `equals`
  says whether two values are exactly the same.
- `doubts.find` gives one warning, with the true total, for each ingredient of the recipe whose
  analysis is more than two points from 100%. It gives no others.

Proved of reading, for any file or files that are accepted:
- Only blank lines and comments are skipped, and no odd line break hides a line inside a comment.
  `#OM4 = 20` counts as a comment. A line that begins with `#` and a digit never does.
- The base and the additions have just the lines of their sections, in order, with the weights and
  percentages as written, however many sections of additions there are.
- The catalog has each oxide and ingredient as it was written, and no definition replaces another.
  Each ingredient stated its basis and its loss.
- Each file's sections come from its own text alone, so nothing at the end of one changes how a line
  of the next is read. They count in the order of the files.
- There's at most one `[base]` title in all the files, and its section gives the whole base. A title
  that's inside a comment doesn't count as one.

Proved of every recipe that's reworked:
- The list to choose from has the base's ingredients that weigh more than 0 and aren't left out,
  those that are brought in, and no others.
- The new base has no ingredient that was neither weighed into the old one nor brought in.
- An ingredient is among the `dropped` just when it was weighed into the old base, wasn't left out,
  and is missing from the new one.
- Before rounding, the new base brings the same moles of flux as the old. Rounding can change that,
  and so the additions' strength, with no warning. Use enough `--places` for the size of your weights.
- Each new weight is rounded once, half up. The new base has all that aren't then 0, in the list's
  order.
- The additions keep their order and their exact weights, even those given as percentages. One that's
  given as a weight stays as it was.
- The additions never change the new base, though a percentage can get the swap refused.
- Each oxide that's in either formula has a `Change`, with its true moles in the old base and in the
  rounded one. Its `is_large` says whether those are more than 0.05 apart.

Checked on every call, with a proof that the check is enough:
- Before rounding, no weight is below zero, and no mix of the listed ingredients is closer to the old
  formula. If the search found any other mix, the program would panic. That this never happens is
  only tested.
- The printed recipe, read by itself, gives just the new base and the additions, and defines no oxide
  or ingredient. If it didn't, it would be refused.

It's also proved that `parse`, `parse_all`, `convert`, `unity_formula`, `render` and a `Fraction`'s
`to_fixed` never panic, short of running out of memory or stack. That isn't proved of reworking.

Only tested:
- That well-formed files are accepted, and the file, line and reason given for those that aren't.
- That splitting an accepted file between its sections changes no table or warning.
- That a recipe can list any ingredient that's accepted.
- Which unknown name is given, if the base has several or the additions do, and which line under a
  lost title.
- In reworking:
  - the list's order, and which of several equally close mixes is taken
  - which swaps are refused and why, and which analyses get a warning
  - that each dropped ingredient gets one warning, in the list's order
  - whether a percentage is written as a weight
  - the size and sign that are shown for a change, by its `size` and `to_fixed`
  - that the printed recipe gives the new formula when it's named with a materials file.
- The wording of refusals and warnings, and which numbers go where in the tables and their headings.
- The command's options and exit codes.
- That another project can add the library and call it.

test/reference.py compares the command's tables, warnings and refusals of a recipe with a separate
calculation, on generated files of up to 20,000 recipe lines, both piped in and named one by one.
test/rework.py compares reworked recipes with a search of every subset of the list, reads each one
back, and times 16 ingredients over 20 oxides. test/speed.py times lists that are built to be hard,
in several orders.

`doubts.find` panics if an analysis's total overflows, which takes over 90 million oxides.

The proofs are about calls that return. They rely on Stet's own libraries for big integers, and for
reading decimals, splitting lines and words, and trimming spaces.
