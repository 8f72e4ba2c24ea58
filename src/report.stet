// Lays out a conversion for a person to read.

pub module

import printf
import unicode
import ./fraction { Places }
import ./glaze { Addition, Amount, Conversion }

pub fn render(conversion: Conversion, places: Places) -> Text {
  claim never panics except ["deep recursion"]

  var text = "Unity formula, in moles\n" + amounts_table(conversion.formula, places)
  for addition in conversion.additions {
    text += "\n{heading(addition)}\n{amounts_table(addition.amounts, places)}"
  }

  text
}

fn heading(addition: Addition) -> Text {
  name = printf.replace_control_chars(addition.portion.ingredient)
  weight = addition.portion.weight.text().without_trailing_zeros()
  "Addition: {name} (weight {weight}), in moles per mole of base flux"
}

// Lists the fluxes first. An oxide is left out only if there's none at all, so a trace that rounds
// to zero still has its line.
fn amounts_table(amounts: [Amount], places: Places) -> Text {
  present = amounts.filter(amount => not amount.moles.is_zero())
  if present.is_empty() { return "  no oxides\n" }
  rows = present.sorted_by(amount => not amount.is_flux).map(amount => row(amount, places))
  unicode.format_table(rows, [:left, :left, :right])
}

fn row(amount: Amount, places: Places) -> List<Text> {
  // The empty cell indents the row.
  var cells: List<Text> = ["", amount.oxide, amount.moles.to_fixed(places)]
  if amount.is_flux { cells.push("flux") }
  cells
}
