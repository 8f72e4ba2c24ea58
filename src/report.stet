// Lays out a conversion, or a reworked recipe, for a person to read.

pub module

import printf
import unicode
import ./catalog { Number, fluxes_first, short_text }
import ./changes { Change }
import ./doses { Dose }
import ./fraction { Places }
import ./glaze { Addition, Amount, Conversion, Recipe }
import ./recipe_file
import ./rework { Reworked }

pub fn render(conversion: Conversion, places: Places) -> Text {
  claim never panics except ["deep recursion"]

  var text = "Unity formula, in moles\n" + amounts_table(conversion.formula, places)
  for addition in conversion.additions {
    text += "\n{heading(addition)}\n{amounts_table(addition.amounts, places)}"
  }

  text
}

fn heading(addition: Addition) -> Text {
  name = printf.replace_control_chars(addition.dose.ingredient)
  quantity = match addition.dose.quantity {
    :weight(weight) => "weight {short_text(weight)}"
    :percent_of_base(share) => {
      weight = addition.weight.to_fixed(Number.places).without_trailing_zeros()
      "{short_text(share)}% of base, weight {weight}"
    }
  }

  "Addition: {name} ({quantity}), in moles per mole of base flux"
}

// Lists the fluxes first. An oxide is left out only if there's none at all, so a trace that rounds
// to zero still has its line.
fn amounts_table(amounts: [Amount], places: Places) -> Text {
  present = amounts.filter(amount => not amount.moles.is_zero())
  if present.is_empty() { return "  no oxides\n" }
  rows = fluxes_first(present, amount => amount.is_flux).map(amount => amount_row(amount, places))
  unicode.format_table(rows, [:left, :left, :right])
}

fn amount_row(amount: Amount, places: Places) -> List<Text> {
  // The empty cell indents the row.
  with_flux_mark(["", amount.oxide, amount.moles.to_fixed(places)], amount.is_flux)
}

fn with_flux_mark(take cells: List<Text>, is_flux: Bool) -> List<Text> {
  if is_flux { cells.push("flux") }
  cells
}

// A catalog that was built by hand may have a name that no file could give, such as "#OM4".
pub data Unwritable {}

pub Unwritable is Shown {
  fn text(self) -> Text {
    "the recipe has a name that can't be written in a recipe file"
  }
}

// Writes a recipe file, which ends with the old and new formulas in a comment.
pub fn render_reworked(reworked: Reworked, places: Places) -> Text fails Unwritable {
  // It gives that recipe, and defines nothing that could clash with the materials.
  claim if succeeds {
    recipe_file.parse(result) returns file
      and file.recipe == reworked.recipe
      and file.catalog.oxides.is_empty()
      and file.catalog.ingredients.is_empty()
  }

  recipe = reworked.recipe
  var text = section(
    "base",
    recipe.base.map(portion => line(portion.ingredient, short_text(portion.weight))),
  )
  if not recipe.additions.is_empty() {
    text += section("additions", recipe.additions.map(dose_line))
  }

  text += "# Unity formula, in moles: old, new, change\n"
  rows = reworked.changes.map(change => change_row(change, places))
  text += unicode.format_table(rows, [:left, :left, :right, :right, :right])
  if not reads_back_as(text, recipe) { fail Unwritable {} }
  text
}

fn reads_back_as(text: Str, recipe: Recipe) -> Bool {
  file = recipe_file.parse(text) catch _ { return false }
  file.recipe == recipe and file.catalog.oxides.is_empty() and file.catalog.ingredients.is_empty()
}

fn section(title: Str, lines: [Text]) -> Text { "[{title}]\n{lines.join("")}\n" }

fn dose_line(dose: Dose) -> Text {
  match dose.quantity {
    :weight(weight) => line(dose.ingredient, short_text(weight))
    :percent_of_base(share) => line(dose.ingredient, "{short_text(share)}%")
  }
}

// Unlike in a table, a name keeps its tabs and other control characters, or it wouldn't read back.
fn line(name: Str, value: Str) -> Text {
  // A byte-order mark at the very start of a line would be dropped.
  indent = if name.starts_with("\u{feff}") { " " } else { "" }
  "{indent}{name} = {value}\n"
}

fn change_row(change: Change, places: Places) -> List<Text> {
  cells: List<Text> = [
    "# ",
    change.oxide,
    change.before.to_fixed(places),
    change.after.to_fixed(places),
    change.to_fixed(places),
  ]
  with_flux_mark(cells, change.is_flux)
}
