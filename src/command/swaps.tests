// Tests the recipe that a swap prints, and the swaps that are refused.
import server/scenarios { CommandResult, run_command }
import ../main { clear, copper, refusal, run_recipe, to_wollastonite, with_studio }

test "a swap keeps the formula, and the additions" with scenarios {
  stdout = """
    [base]
    Silica = 30.029
    Wollastonite = 59.154

    [additions]
    Copper oxide = 4

    # Unity formula, in moles: old, new, change
    #   CaO   1.000  1.000  +0.000  flux
    #   SiO2  2.000  2.000  +0.000

    """
  with_studio(() => {
    expect run_recipe(to_wollastonite, copper) == CommandResult { stdout }
  })
}

test "--places rounds the weights, and the new formula is of those" with scenarios {
  stdout = """
    [base]
    Silica = 0.03
    Wollastonite = 0.06

    # Unity formula, in moles: old, new, change
    #   CaO   1.00  1.00  +0.00  flux
    #   SiO2  2.00  1.98  -0.02

    """
  recipe = "[base]\nWhiting = 0.05\nSilica = 0.06\n"
  with_studio(() => {
    expect run_recipe("--places 2 {to_wollastonite}", recipe) == CommandResult { stdout }
  })
}

test "of several exact mixes, the one that needs least of the last names is taken" with scenarios {
  stdout = """
    [base]
    Silica = 40
    Whiting = 25
    Talc = 31.25

    # Unity formula, in moles: old, new, change
    #   MgO   0.500  0.500  +0.000  flux
    #   CaO   0.500  0.500  +0.000  flux
    #   SiO2  2.000  2.000  +0.000

    """
  options = "--without Dolomite --with Whiting --with Talc --with Silica --with Wollastonite"
    + " --with Magnesite"
  recipe = "[base]\nSilica = 40\nDolomite = 50\nSilica = 20\n"
  with_studio(() => {
    expect run_recipe(options, recipe) == CommandResult { stdout }
  })
}

test "a swap doesn't bring in an ingredient that was set to 0" with scenarios {
  stdout = """
    [base]
    Whiting = 53
    Silica = 60

    # Unity formula, in moles: old, new, change
    #   MgO   0.028  0.000  -0.028  flux
    #   CaO   0.972  1.000  +0.028  flux
    #   SiO2  1.887  1.887  +0.000

    """
  recipe = clear + "Dolomite = 3\nCopper oxide = 0\n"
  with_studio(() => {
    expect run_recipe("--without Dolomite", recipe) == CommandResult { stdout }
  })
}

test "either option may name an ingredient that was set to 0" with scenarios {
  stdout = """
    [base]
    Talc = 10
    Silica = 60.4
    Whiting = 50.715

    # Unity formula, in moles: old, new, change
    #   MgO   0.136  0.136  +0.000  flux
    #   CaO   0.864  0.864  +0.000  flux
    #   SiO2  1.896  1.896  +0.000

    """
  options = "--without Wollastonite --without Dolomite --with Whiting"
  recipe = "[base]\nWhiting = 0\nMagnesite = 0\nTalc = 0\n"
    + "Wollastonite = 60\nSilica = 30\nTalc = 10\nDolomite = 0\n"
  with_studio(() => {
    expect run_recipe(options, recipe) == CommandResult { stdout }
  })
}

test "a refused swap prints its reason, and no recipe" with scenarios {
  (options, reason) = each(
    ("--without 'Copper oxide'", `"Copper oxide" can't be left out, since it isn't in the base`),
    ("--with Silica --without Silica", `"Silica" can't be both left out and brought in`),
    ("--with Wollastonite --with 'Frit 3134'", `unknown ingredient "Frit 3134"`),
    ("--without Whiting", "the ingredients to choose from have no flux"),
  )
  with_studio(() => { expect run_recipe(options, copper) == refusal(reason) })
}

test "a swap is refused if its flux rounds away" with scenarios {
  with_studio(() => {
    expect run_recipe("--places 0 {to_wollastonite}", "[base]\nWhiting = 0.3\nSilica = 6\n")
      == refusal("the new base has no flux once its weights are rounded")
  })
}

// Each ingredient has 3% of an oxide of its own, and 6% of each earlier ingredient's.
fn staircase() -> Text {
  var text = "[base]\nLime = 100\n[ingredient Lime]\nbasis = raw\nloss = 0\nCaO = 100\n"
  text += "[oxides]\nCaO = 56 flux\n"
  for i in 0..16 { text += "O{i} = 60.{(i + 1).zero_pad(9)} non-flux\n" }
  for i in 0..16 {
    text += "[ingredient F{i}]\nbasis = raw\nloss = {92 - 6 * i}\nCaO = 5\nO{i} = 3\n"
    for earlier in 0..i { text += "O{earlier} = 6\n" }
  }

  text
}

test "a swap of 16 ingredients ends within a test's time, in either order" with scenarios {
  stdout = """
    [base]
    F0 = 2000

    # Unity formula, in moles: old, new, change
    #   CaO  1.000  1.000  +0.000  flux
    #   O0   0.000  0.560  +0.560

    """
  stderr = "glaze: warning: O0 changes by +0.560\n"
  rising = List.filled_by(16, i => "--with F{i}")
  options = each(rising.join(" "), rising.reversed().join(" "))
  with_studio(() => {
    expect run_command("--without Lime {options}", input: staircase())
      == CommandResult { stdout, stderr }
  })
}
