#!/bin/sh
# Uses the library from a project of its own, as README.md says to. It runs in an empty folder.
set -eu
glaze=$(cd "$(dirname "$0")/.." && pwd)

stet new caller tool empty
cd caller
stet add "$glaze/src" studio/glaze

sed 's|/src/glaze|studio/glaze|; s|/src/|studio/glaze/|' "$glaze/examples/lime.stet" > src/main.stet
stet run src/main.stet > out
echo 'CaO 1.00, SiO2 2.50' | diff - out

# Each module in README.md's table can be used, and its failures can be caught.
cat > src/main.stet <<'END'
import studio/glaze { Recipe, Refusal }
import studio/glaze/changes { Change }
import studio/glaze/doses { Dose }
import studio/glaze/doubts { Doubt }
import studio/glaze/fraction { Fraction }
import studio/glaze/recipe_file { FileMistake, NamedText }
import studio/glaze/report
import studio/glaze/rework { Swap, SwapRefusal }
import studio/glaze/sections { Mistake }

fn answer(text: Str) -> Text {
  file = recipe_file.parse(text) catch Mistake(mistake) { return "mistake at {mistake.line}" }
  conversion = glaze.convert(file.catalog, file.recipe) catch Refusal(refusal) {
    return "{refusal}"
  }

  moles: Fraction = glaze.unity_formula(file.catalog, file.recipe.base)[0].moles
  warnings: List<Doubt> = doubts.find(file.catalog, file.recipe)
  "{report.render(conversion, 1)}{moles.equals(moles)} {warnings[0].ingredient}"
}

fn swapped(text: Str, swap: Swap) -> Text {
  file = recipe_file.parse(text)
  reworked = rework.apply(file.catalog, file.recipe, swap, 1) catch SwapRefusal(refusal) {
    return "{refusal}"
  }

  change: Change = reworked.changes[0]
  "{report.render_reworked(reworked, 1)}{change.to_fixed(2)} {change.is_large()}"
}

fn main() {
  Console.print(answer("?"))
  Console.print(answer("[base]\nA = 1"))
  lime = "[oxides]\nCaO = 56 flux\n[ingredient A]\nbasis = raw\nloss = 0\nCaO = 56"
  Console.print(answer("{lime}\n[base]\nA = 1"))
  files = [NamedText { name: "lime", text: lime }, NamedText { name: "clear", text: "A = 1" }]
  _ = recipe_file.parse_all(files) catch FileMistake(e) {
    Console.print("mistake in {e.file} at {e.mistake.line}")
  }

  two_limes = "{lime}\n[ingredient B]\nbasis = raw\nloss = 72\nCaO = 28\n[base]\nA = 1"
  Console.print(swapped(two_limes, Swap { leave_out: ["A"] }))
  Console.print(swapped(two_limes, Swap { leave_out: ["A"], bring_in: ["B"] }))

  file = recipe_file.parse(two_limes)
  dose = Dose { ingredient: "B", quantity: :percent_of_base(4) }
  added = glaze.convert(file.catalog, Recipe { ..file.recipe, additions: [dose] }).additions[0]
  Console.print(added.weight.to_fixed(2))
}
END

stet run src/main.stet > out
diff - out <<'END'
mistake at 1
unknown ingredient "A"
Unity formula, in moles
  CaO  1.0  flux
true A
mistake in clear at 1
the ingredients to choose from have no flux
[base]
B = 2

# Unity formula, in moles: old, new, change
#   CaO  1.0  1.0  +0.0  flux
+0.00 false
0.04
END
