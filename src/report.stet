// Lays out a conversion, or a reworked recipe, for a person to read.

pub module

import printf
import unicode
import ./changes { Change }
import ./fraction { Places }
import ./glaze { Addition, Amount, Conversion, Portion, Recipe }
import ./recipe_file
import ./rework { Reworked }

pub fn render(conversion: Conversion, places: Places) -> Text {
  claim never panics except ["deep recursion"]

  var text = "Unity formula, in moles\n" + amounts_table(conversion.formula, places)
  for addition in conversion.additions {
    text += "\n{heading(addition)}\n{amounts_table(addition.amounts, places)}"
  }

  text
}

fn heading(addition: Addition) -> Text {
  name = printf.replace_control_chars(addition.portion.ingredient)
  weight = addition.portion.weight.text().without_trailing_zeros()
  "Addition: {name} (weight {weight}), in moles per mole of base flux"
}

// Lists the fluxes first. An oxide is left out only if there's none at all, so a trace that rounds
// to zero still has its line.
fn amounts_table(amounts: [Amount], places: Places) -> Text {
  present = amounts.filter(amount => not amount.moles.is_zero())
  if present.is_empty() { return "  no oxides\n" }
  rows = present.sorted_by(amount => not amount.is_flux).map(amount => row(amount, places))
  unicode.format_table(rows, [:left, :left, :right])
}

fn row(amount: Amount, places: Places) -> List<Text> {
  // The empty cell indents the row.
  var cells: List<Text> = ["", amount.oxide, amount.moles.to_fixed(places)]
  if amount.is_flux { cells.push("flux") }
  cells
}

// A catalog that was built by hand may have a name that no file could give, such as "#OM4".
pub data Unwritable {}

pub Unwritable is Shown {
  fn text(self) -> Text {
    "the recipe has a name that can't be written in a recipe file"
  }
}

// Writes a recipe file, which ends with the old and new formulas in a comment.
pub fn render_reworked(reworked: Reworked, places: Places) -> Text fails Unwritable {
  // It gives that recipe, and defines nothing that could clash with the materials.
  claim if succeeds {
    recipe_file.parse(result) returns file
      and file.recipe == reworked.recipe
      and file.catalog.oxides.is_empty()
      and file.catalog.ingredients.is_empty()
  }

  recipe = reworked.recipe
  var text = section("base", recipe.base)
  if not recipe.additions.is_empty() { text += section("additions", recipe.additions) }
  text += "# Unity formula, in moles: old, new, change\n"
  rows = reworked.changes.map(change => change_row(change, places))
  text += unicode.format_table(rows, [:left, :left, :right, :right, :right])
  if not reads_back_as(text, recipe) { fail Unwritable {} }
  text
}

fn reads_back_as(text: Str, recipe: Recipe) -> Bool {
  file = recipe_file.parse(text) catch _ { return false }
  file.recipe == recipe and file.catalog.oxides.is_empty() and file.catalog.ingredients.is_empty()
}

// Unlike in a table, a name keeps its tabs and other control characters, or it wouldn't read back.
fn section(title: Str, portions: [Portion]) -> Text {
  var text = "[{title}]\n"
  for portion in portions {
    // A byte-order mark at the very start of a line would be dropped.
    if portion.ingredient.starts_with("\u{feff}") { text += " " }
    text += "{portion.ingredient} = {portion.weight.text().without_trailing_zeros()}\n"
  }

  text + "\n"
}

fn change_row(change: Change, places: Places) -> List<Text> {
  var cells: List<Text> = [
    "# ",
    change.oxide,
    change.before.to_fixed(places),
    change.after.to_fixed(places),
    change.to_fixed(places),
  ]
  if change.is_flux { cells.push("flux") }
  cells
}
