// Tests the warnings that come with a reworked recipe.
import server/scenarios { CommandResult, run_command }
import ../main { clear, materials, run_recipe, to_wollastonite, with_studio }

const gum = "[ingredient CMC gum]\nbasis = raw\nloss = 100\n"

test "a formula that can't be kept gets the closest mix, and a warning" with scenarios {
  stdout = """
    [base]
    Wollastonite = 59.154

    # Unity formula, in moles: old, new, change
    #   CaO   1.000  1.000  +0.000  flux
    #   SiO2  0.500  0.999  +0.499

    """
  stderr = """
    glaze: warning: "Silica" is no longer in the base
    glaze: warning: SiO2 changes by +0.499

    """
  recipe = "[base]\nWhiting = 50\nSilica = 15\n"
  with_studio(() => {
    expect run_recipe(to_wollastonite, recipe) == CommandResult { stdout, stderr }
  })
}

test "a flux that's lost is shared among the others, and each gets a warning" with scenarios {
  stdout = """
    [base]
    Whiting = 40
    Silica = 600
    Copper oxide = 8

    [additions]
    Magnesite = 8

    # Unity formula, in moles: old, new, change
    #   MgO    0.400   0.000  -0.400  flux
    #   CaO    0.600   0.800  +0.200  flux
    #   CuO    0.000   0.200  +0.200  flux
    #   SiO2  20.000  20.000  +0.000

    """
  stderr = """
    glaze: warning: MgO changes by -0.400
    glaze: warning: CaO changes by +0.200
    glaze: warning: CuO changes by +0.200

    """
  recipe = "[base]\nWhiting = 30\nMagnesite = 16\nSilica = 600\n\n[additions]\nMagnesite = 8\n"
  with_studio(() => {
    expect run_recipe("--without Magnesite --with 'Copper oxide'", recipe)
      == CommandResult { stdout, stderr }
  })
}

test "an ingredient that a swap drops gets a warning" with scenarios {
  stdout = """
    [base]
    Silica = 30.029
    Wollastonite = 59.154

    # Unity formula, in moles: old, new, change
    #   CaO   1.000  1.000  +0.000  flux
    #   SiO2  2.000  2.000  +0.000

    """
  stderr = "glaze: warning: \"CMC gum\" is no longer in the base\n"
  with_studio(() => {
    expect run_recipe(to_wollastonite, "{clear}CMC gum = 1\n{gum}")
      == CommandResult { stdout, stderr }
  })
}

test "each dropped ingredient is named once, in order, unless it weighed 0" with scenarios {
  stdout = """
    [base]
    Wollastonite = 59.154

    # Unity formula, in moles: old, new, change
    #   CaO   1.000  1.000  +0.000  flux
    #   SiO2  0.500  0.999  +0.499

    """
  stderr = """
    glaze: warning: "CMC gum" is no longer in the base
    glaze: warning: "Silica" is no longer in the base
    glaze: warning: SiO2 changes by +0.499

    """
  recipe = "[base]\nCMC gum = 0.5\nWhiting = 50\nSilica = 15\nTalc = 0\nCMC gum = 0.5\n{gum}"
  with_studio(() => {
    expect run_recipe(to_wollastonite, recipe) == CommandResult { stdout, stderr }
  })
}

test "warnings about analyses come first, and those about changes last" with scenarios {
  recipe = "{clear}CMC gum = 1\n{gum}[ingredient Sand]\nbasis = raw\nloss = 0\nSiO2 = 0"
  with_studio(() => {
    expect run_command("--without Silica --with Sand", input: materials + recipe).stderr
      == `glaze: warning: the raw percentages and loss of "Sand" total 0%,`
        + " so check them and its basis\n"
        + "glaze: warning: \"CMC gum\" is no longer in the base\n"
        + "glaze: warning: SiO2 changes by -2.000\n"
  })
}

test "one swap may get every kind of warning, even of an ingredient it doesn't use" with scenarios {
  stdout = """
    [base]
    Wollastonite = 59.154

    [additions]
    Copper oxide = 2.64

    # Unity formula, in moles: old, new, change
    #   CaO   1.000  1.000  +0.000  flux
    #   SiO2  0.500  0.999  +0.499

    """
  stderr = """
    glaze: warning: the fired percentages of "Sand" total 90%, so check them and its basis
    glaze: warning: "Silica" is no longer in the base
    glaze: warning: "CMC gum" is no longer in the base
    glaze: warning: SiO2 changes by +0.499

    """
  recipe = "[base]\nWhiting = 50\nSilica = 15\nCMC gum = 1\n\n[additions]\nCopper oxide = 4%\n\n"
    + "{gum}\n[ingredient Sand]\nbasis = fired\nloss = 0\nSiO2 = 90\n"
  with_studio(() => {
    expect run_recipe("{to_wollastonite} --with Sand", recipe) == CommandResult { stdout, stderr }
  })
}

table Stock    | label: Str {
  whiting      | "Whiting"
  silica       | "Silica"
  wollastonite | "Wollastonite"
  dolomite     | "Dolomite"
  talc         | "Talc"
  gum          | "CMC gum"
}

// A trace rounds to 0.
table Scoop | weight: Str {
  empty     | "0"
  trace     | "0.0001"
  small     | "1"
  large     | "50"
}

type BaseLines = List<(Stock, Scoop)> where it.size <= 8
type Stocks = List<Stock> where it.size <= 3

test "whatever was weighed stays in the base, unless it's left out or warned of" (
  lines: BaseLines,
  leave_out: Stocks,
  bring_in: Stocks,
) with scenarios {
  var recipe = "[base]\n", options = "--with Magnesite"
  for (stock, scoop) in lines { recipe += "{stock.label} = {scoop.weight}\n" }
  for stock in Stock.all {
    if bring_in.has(stock) {
      options += " --with '{stock.label}'"
    } else if leave_out.has(stock) and lines.any(line => line.0 == stock) {
      options += " --without '{stock.label}'"
    }
  }

  with_studio(() => {
    // The magnesite gives every base and every list a flux.
    result = run_command(options, input: "{recipe}Magnesite = 10\n{materials}{gum}")
    expect result.exit_code == 0
    for stock in Stock.all {
      was_weighed = lines.any(line => line.0 == stock and line.1 != :empty)
      is_left_out = options.contains("--without '{stock.label}'")
      is_printed = result.stdout.contains("\n{stock.label} = ")
      warnings = result.stderr.count("warning: \"{stock.label}\" is no longer in the base\n")
      expect warnings == if was_weighed and not is_left_out and not is_printed { 1 } else { 0 }
    }
  })
}
