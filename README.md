# glaze

This program helps a potter compare glazes by their chemistry. You give it a recipe, and it works out
the recipe's unity formula. It can also rework the recipe with other ingredients, keeping that formula
as nearly as they allow. It's a small command, and a library that other Stet programs can call.

Firing burns part of each ingredient away, and leaves oxides such as silica (SiO2) and lime (CaO). A
**flux** is an oxide that helps the glaze melt. A **unity formula** lists the oxides in moles, which
count molecules and not weight, scaled so that the fluxes total one. Two glazes can then be compared
whatever their ingredients, and whatever the size of the batch.

## Converting a recipe

Run `stet build` in this folder, which writes the command to tmp/main. Then name a recipe file:

    $ tmp/main examples/celadon.glaze
    Unity formula, in moles
      Na2O   0.073  flux
      K2O    0.161  flux
      CaO    0.766  flux
      Al2O3  0.400
      SiO2   3.915
      Fe2O3  0.001

    Addition: Red iron oxide (weight 1.5), in moles per mole of base flux
      Fe2O3  0.036

The first table is the formula of the recipe's **base**, which is the glaze itself. An **addition**,
such as a colorant, gets a table of its own, and never changes the base's formula.

`--places N` shows from 0 to 18 digits after the point, in place of 3. The arithmetic is exact, and
each number is rounded once, with a half going up. If you name no file, the command reads standard
input.

The command exits with 1 if the recipe is refused, 2 for a wrong option or a file that can't be read
or isn't UTF-8, and 3 if the output was lost. The reason goes to standard error, as warnings do.

## Writing a recipe file

A file gives the recipe, each oxide's molar mass, and an analysis of each ingredient:

    [base]
    Whiting = 40
    Silica = 60

    [additions]
    Cobalt carbonate = 1

    # Each oxide's molar mass, and whether it's a flux.
    [oxides]
    CaO = 56.077 flux
    SiO2 = 60.084 non-flux
    CoO = 74.933 non-flux

    [ingredient Whiting]
    basis = raw
    loss = 43.97
    CaO = 56.03

    [ingredient Silica]
    basis = raw
    loss = 0
    SiO2 = 100

    [ingredient Cobalt carbonate]
    basis = fired
    loss = 37
    CoO = 100

- Weights are of the raw ingredients, all in the same unit. That goes for additions too, unless
  they're percentages.
- Every ingredient gives its ignition `loss`, which is the percentage of its raw weight that burns
  away. It also gives its `basis`, which says what its oxides are percentages of:
  - With `raw`, they're of the raw weight. They already allow for the loss, and with it they total
    about 100.
  - With `fired`, they're of what's left after firing, and total about 100 by themselves. The loss is
    taken off the weight first.
- If such a total is more than two points from 100, there's a warning, since the basis may be wrong.
  The analysis is still used as given, and is never rescaled or refused.
- Sections may come in any order. You may repeat `[additions]` and `[oxides]`, to add to the first. A
  second `[base]` is refused at its title, even if either is empty.
- To write a comment, begin a whole line with `#` and a space. A `#` and a digit begin a name, as in
  `#6 Tile = 20`, and never a comment.

### Giving an addition as a percentage

    [additions]
    Copper oxide = 4%

That's 4% of the total raw weight of the base's lines, wherever they come and in whichever file. Other
additions aren't part of the total. With a base that totals 110, the heading says what to weigh out:

    Addition: Copper oxide (4% of base, weight 4.4), in moles per mole of base flux
      CuO  0.110  flux

- The number is written as a weight is, and may be 0 or over 100. Spaces may come before the `%`.
- Percentages and weights may be mixed. No other number in a file may have a `%`.
- The heading's weight is rounded half up to 9 decimals, whatever `--places` says. The moles come from
  the exact weight.

### Using several files

You can keep your oxides and ingredients in one file, and name it with whichever recipe you want.
[examples/materials.glaze](examples/materials.glaze) is such a file, and
[examples/copper.glaze](examples/copper.glaze) is a recipe with 50 of whiting and 60 of silica:

    $ tmp/main examples/materials.glaze examples/copper.glaze
    Unity formula, in moles
      CaO   1.000  flux
      SiO2  2.000

    Addition: Copper oxide (weight 4), in moles per mole of base flux
      CuO  0.100  flux

- The files make one recipe, and one catalog of oxides and ingredients. Their order sets the order of
  oxides and additions.
- Each is read by itself. Its last line and its last section end with it, so every file needs a title,
  such as `[base]`, above its first entry.
- Any file may have `[additions]`, but only one may have a `[base]`. The refusal of a second base says
  where the first one is, by its line if it's in the same file, and otherwise by its file.
- No oxide or ingredient may be defined in two files.
- A mistake is given with its file, and its line in that file, as in
  `glaze: clear.glaze: line 5: "Silica" is given twice`.

## Swapping an ingredient

`--without NAME` takes an ingredient out of the base, and `--with NAME` offers another. Repeat them as
you like. Either one makes the command print a reworked recipe in place of its tables:

    $ tmp/main --without Whiting --with Wollastonite examples/materials.glaze examples/copper.glaze
    [base]
    Silica = 30.029
    Wollastonite = 59.154

    [additions]
    Copper oxide = 4

    # Unity formula, in moles: old, new, change
    #   CaO   1.000  1.000  +0.000  flux
    #   SiO2  2.000  2.000  +0.000

**This matches chemistry alone, so the glaze still needs a test firing.** Other ingredients can melt,
settle or give off gas differently, even when the formula is the same.

**List colorants, gums and suspenders under `[additions]`,** where a swap leaves them alone. Nothing
tells a colorant from a flux, so in the base its weight may change, and a gum is dropped.

The output is a recipe file. Save it by itself, and name it with your materials file. It has all of
your additions, so leave out any file that gave those.

### How the new recipe is chosen

- The **list** to choose from is the base's ingredients, less the `--without` ones, and then the
  `--with` ones. Any weight may change, and a `--with` ingredient may go unused.
- An ingredient whose base lines total 0 is off the list. If `--with` names it, it takes its place
  among those names. `--without` may still name it.
- The mix is the one with the least sum of squared differences from the old formula, in moles. Among
  equally close ones, it has the least of the list's last ingredient, then of the one before it, and
  so on. So name first the ones that you'd rather use.
- Before rounding, the mix brings as much flux as the old base, so your additions keep their weights
  and their strength.
- Each weight is rounded once, to `--places` digits but 9 at most, and left out if it's then 0. "New"
  is the formula of the weights as printed.
- The base's total may change, so a percentage is written as the weight that it stood for. Here `4%`
  would become `4.4`, since 4% of the new base is only 3.567. If that weight is too large or has more
  than 9 decimals, it's written as the percentage of the new base that weighs exactly the same.

### A swap's warnings and refusals

An ingredient that you weighed and didn't leave out gets a warning if the new base lacks it, such as
`glaze: warning: "CMC gum" is no longer in the base`. So does an oxide that changes by more than 0.05,
as in `glaze: warning: SiO2 changes by +0.499`. The exit code is still 0.

A swap is refused if a `--without` name isn't in the base or is also a `--with` name, if the list has
an unknown name, if the list or the rounded base has no flux, or if it passes one of the limits below.

## Limits

### Numbers

- A number in a file has at most 9 decimals, and can be up to 9 billion.
- Each number that's shown is rounded by itself, so the fluxes may not seem to add up to exactly 1.

### Slips in a file that can go unnoticed

- A comment needs no space after its `#`, so `#OM4 = 20` is skipped without a warning.
- If you join files with `cat` or `>>`, end the first with a line break. Otherwise a comment on its
  last line hides the next one's title, as in `# cone 6[base]`. The lines below that then go into the
  section above, which can blend two bases.
- If a title is lost, as by typing `# additions`, its lines go into the section above. To catch that,
  any analysis, used or not, is refused if it lists an ingredient's name that has no molar mass:
  `glaze: "Magnesite" lists the ingredient "Copper oxide" as an oxide, so a title may be missing`.
  A lost title isn't noticed if the section above is the base, or if the addition has an oxide's name.
- Other unknown oxides are accepted in an ingredient that the recipe doesn't use, so **a misspelt name
  there goes unnoticed,** whether it's an oxide's or that of an addition under a lost title.

### Swaps

- The list may have up to 16 ingredients. One that's off the list for totaling 0 doesn't count.
- Rounding the new weights can change the base's flux, and so the additions' strength, with no
  warning. Use enough `--places` for the size of your weights.
- A swap is refused if a new weight is too large for a recipe file. It's also refused if a file can't
  give a percentage's exact weight in either way, and you can then give that addition as a weight.
- With 16 ingredients over 20 oxides, a swap takes a fraction of a second, in any order. Materials
  that were tuned to be hard took under 2 seconds, and 16 ingredients over 120 oxides take a second or
  two. **That's measured, and can't be promised for all materials.** For programmers,
  [src/least_squares.stet](src/least_squares.stet) gives the only sure limit.

### The library

- `doubts.find` panics if an analysis's total overflows, which takes over 90 million oxides.
- A catalog that you build by hand may have a name that no file could give. `render_reworked` fails
  with `Unwritable` if the recipe uses one.

## Using the library

In your own project, run `stet add PATH/src studio/glaze`, where PATH is this folder and `studio` is
any scope that you like. Then write `import studio/glaze`, `import studio/glaze/catalog` and so on.

[examples/lime.stet](examples/lime.stet) is a whole program to start from, once you change its
imports to those. None of these modules reads or writes anything itself.

| In src/ | What it has |
|-|-|
| glaze.stet | `convert(catalog, recipe)`, which returns the formula and the additions, or fails with a `Refusal`. `unity_formula(catalog, base)` is for a base alone. It also has `Recipe`, and `Portion`, a line of a base |
| catalog.stet | `Catalog`, `Oxide` and `Ingredient` |
| doses.stet | `Dose { ingredient, quantity }`, a line of a recipe's additions. Its quantity is `:weight(4.4)` or `:percent_of_base(4)`. For each, `convert` returns an `Addition { dose, weight, amounts }`, whose weight is exact |
| fraction.stet | The exact results, with `to_fixed(places)` and `equals` |
| recipe_file.stet | `parse(text)`, which returns a catalog and a recipe. `parse_all(files)` does that for a list of `NamedText { name, text }`, or fails with a `FileMistake { file, mistake }` |
| sections.stet | `Mistake`, the line and the reason that `parse` fails with |
| doubts.stet | `find(catalog, recipe)`, which returns the warnings |
| rework.stet | `apply(catalog, recipe, Swap { leave_out, bring_in }, places)`, which returns the new recipe, the changes, the doubts and the names that were `dropped`, or fails with a `Refusal` or a `SwapRefusal`. `choices(base, swap)` returns the list, and `exact_weights(catalog, base, names)` its weights before rounding |
| changes.stet | `Change`, an oxide's moles `before` and `after`, with `size()`, `is_large()` and `to_fixed(places)` |
| report.stet | `render(conversion, places)`, which returns the tables. `render_reworked(reworked, places)` returns a recipe file, or fails with `Unwritable` |

## What's proved, and what's only tested

What's **proved** holds for every input, and `stet prove` checks that. What's **only tested** has been
tried on examples and on generated inputs, by `stet test --scripts`.

In short, the arithmetic of converting is proved, and so is that an accepted file is read as it was
written. A swap's mix is checked to be the closest each time that one is found. The proofs are about
the library, so all that the command adds is only tested: its options, its exit codes, and that it
prints each of the library's answers in its right place.

### Converting a recipe

These are proved of the answer:
- The fluxes total exactly one mole.
- The oxides are in proportion to their weights after firing, each divided by its molar mass. An
  addition's oxides are counted the same way, per mole of the base's flux.
- Ignition loss is taken off once for fired percentages, and not again for raw ones. So raw and
  fired analyses of one material leave the same weight of each oxide.
- Additions never shift the base's formula.
- A percentage weighs exactly that share of the base's total, and gives just the same moles as that
  weight. Multiplying every base weight by the same number never changes those moles.
- A `Fraction`'s `to_fixed` writes its exact value, rounded once, with a half going up. Its `equals`
  says whether two values are exactly the same.

These are proved of refusals and warnings:
- Once it's been read, a recipe is refused if its base leaves no flux, if it uses an ingredient or an
  oxide that isn't in the catalog, or if there's a lost title. It's never refused otherwise. Here a
  lost title means that some analysis lists an ingredient's name that has no molar mass.
- The reason is true. A name that it calls unknown is used by the recipe and missing from the catalog,
  and a lost title comes with such a line.
- A lack of flux is blamed only if the whole base is known, an addition only if nothing is wrong with
  the base, and a lost title only if nothing else is wrong.
- `doubts.find` gives one warning, with the true total, for each ingredient of the recipe whose
  analysis is more than two points from 100%. It gives no others.

It's only tested which unknown name or which line under a lost title is given, if there are several.
The wording of all refusals and warnings is only tested too, and so is which numbers go where in the
tables and their headings.

### Reading files

These are proved of any file or files that are accepted:
- Only blank lines and comments are skipped, and no odd line break hides a line inside a comment.
  `#OM4 = 20` counts as a comment. A line that begins with `#` and a digit never does.
- The base and the additions have just the lines of their sections, in order and as written.
- The catalog has each oxide and ingredient as it was written, and no definition replaces another.
  Each ingredient stated its basis and its loss.
- Nothing at the end of one file changes how a line of the next is read, and the files count in order.
- There's at most one `[base]` title in all the files, and its section gives the whole base. A title
  that's inside a comment doesn't count as one.

These are only tested:
- Well-formed files are accepted, and the others get the right file, line and reason.
- Splitting an accepted file between its sections changes no table or warning.
- A recipe can list any ingredient that's accepted.

### Swapping an ingredient

These are proved of every recipe that's reworked:
- The list has the base's ingredients that weigh more than 0 and aren't left out, those that are
  brought in, and no others.
- The new base has no ingredient that was neither weighed into the old one nor brought in.
- An ingredient is among the `dropped` just when it was weighed into the old base, wasn't left out,
  and is missing from the new one.
- Before rounding, the new base brings the same moles of flux as the old.
- Each new weight is rounded once, half up. The new base has all that aren't then 0, in the list's
  order.
- The additions keep their order and their exact weights, even those given as percentages. One that's
  given as a weight stays as it was.
- The additions never change the new base, though a percentage can get the swap refused.
- Each oxide that's in either formula has a `Change`, with its true moles in the old base and in the
  rounded one. Its `is_large` says whether those are more than 0.05 apart.

These are checked on every call, with a proof that the check is enough:
- Before rounding, no weight is below zero, and no mix of the listed ingredients is closer to the old
  formula. If the search found any other mix, the program would panic. That this never happens is
  only tested.
- The printed recipe, read by itself, gives just the new base and the additions, and defines no oxide
  or ingredient. If it didn't, it would be refused.

These are only tested:
- The list is in the right order, and the right one of several equally close mixes is taken.
- The right swaps are refused, for the right reasons, and the right analyses get a warning.
- Each dropped ingredient gets one warning, in the list's order.
- A percentage is written as a weight where it can be.
- A change is shown with the right size and sign.
- The printed recipe gives the new formula when it's named with a materials file.

### Crashes, and what the proofs rely on

It's proved that `parse`, `parse_all`, `convert`, `unity_formula`, `render` and a `Fraction`'s
`to_fixed` never panic, short of running out of memory or stack. That isn't proved of reworking.

The proofs are about calls that return. They rely on Stet's own libraries for big integers, and for
reading decimals, splitting lines and words, and trimming spaces. That another project can add the
library and call it is only tested.

## Changing the program

[NOTES.md](NOTES.md) has the rules that must always hold, and the finer ones that this page leaves out.

- Each module in src/ begins by saying what it's for, and has its tests beside it. src/main.tests and
  src/command/ test the command as a whole.
- A claim is at the top of its function. Where a module's claims need many terms, those are in
  src/specs/. The lemmas that only help the prover are mostly in src/proofs/.
- test/reference.py compares the command's tables, warnings and refusals with a separate calculation,
  on generated files of up to 20,000 recipe lines, both piped in and named one by one.
- test/rework.py compares reworked recipes with a search of every subset of the list, reads each one
  back, and times 16 ingredients over 20 oxides.
- test/speed.py times lists that are built to be hard, in several orders.
- Those three scripts share the model, the generators and the runners in test/support/.
