// These tests run the real main on a simulated machine.
import tasks
import server/scenarios { CommandResult, run_command, start_command, write_file }

const celadon: Str = embed "../examples/celadon.glaze"
const materials: Str = embed "../examples/materials.glaze"
const copper: Str = embed "../examples/copper.glaze"
const clear = "[base]\nWhiting = 50\nSilica = 60\n"
const green = "[additions]\nCopper oxide = 4\n"
const to_wollastonite = "--without Whiting --with Wollastonite"

// Runs a scene on a machine that has the command and a potter's files.
fn with_studio(scene: fn()) {
  files: List<(Str, [u8])> = [
    ("celadon.glaze", celadon),
    ("materials.glaze", materials),
    ("clear.glaze", clear),
    ("green.glaze", green),
  ]
  scenarios.run(main, autostart: false, files: files, scene)
}

// Saves a recipe in the studio, and runs the command on it with the studio's materials.
fn run_recipe(options: Str, recipe: Str) -> CommandResult {
  write_file("recipe.glaze", recipe)
  run_command("{options} materials.glaze recipe.glaze")
}

const celadon_report = """
  Unity formula, in moles
    Na2O   0.073  flux
    K2O    0.161  flux
    CaO    0.766  flux
    Al2O3  0.400
    SiO2   3.915
    Fe2O3  0.001

  Addition: Red iron oxide (weight 1.5), in moles per mole of base flux
    Fe2O3  0.036

  """

test "a recipe is read from a file or from standard input" with scenarios {
  with_studio(() => {
    expect run_command("celadon.glaze") == CommandResult { stdout: celadon_report }
    expect run_command("", input: celadon) == CommandResult { stdout: celadon_report }
  })
}

test "two files that each have a byte-order mark can be piped in together" with scenarios {
  input = "\u{feff}" + celadon.replace("[oxides]", "\u{feff}[oxides]")
  with_studio(() => {
    expect run_command("", input: input) == CommandResult { stdout: celadon_report }
  })
}

test "--places sets the rounding" with scenarios {
  with_studio(() => {
    expect run_command("celadon.glaze --places 1").stdout.contains("  SiO2   3.9\n")
    expect run_command("celadon.glaze --places 19").exit_code == 2
  })
}

test "a doubtful analysis gets a warning, and is used as it was given" with scenarios {
  with_studio(() => {
    result = run_command("", input: celadon.replace("basis = fired", "basis = raw"))
    expect result.exit_code == 0
    expect result.stdout.contains("  Al2O3  0.423\n")
    expect result.stderr
      == `glaze: warning: the raw percentages and loss of "Kaolin" total 113.96%,`
        + " so check them and its basis\n"
  })
}

test "each doubtful analysis gets its own warning, even an addition's" with scenarios {
  input = celadon.replace("CaO = 56.03", "CaO = 100").replace("Fe2O3 = 100", "Fe2O3 = 85")
  advice = "so check them and its basis\n"
  with_studio(() => {
    expect run_command("", input: input).stderr
      == `glaze: warning: the raw percentages and loss of "Whiting" total 143.97%, `
        + advice
        + `glaze: warning: the raw percentages and loss of "Red iron oxide" total 85%, `
        + advice
  })
}

fn refusal(reason: Str) -> CommandResult {
  CommandResult { exit_code: 1, stderr: "glaze: {reason}\n" }
}

test "a refused recipe prints its reason, and no formula" with scenarios {
  no_flux = refusal("the base recipe has no flux, so it can't be scaled to one mole of flux")
  with_studio(() => {
    expect run_command("", input: celadon.replace(" flux", " non-flux")) == no_flux
    expect run_command("", input: "") == no_flux
    expect run_command("", input: celadon.replace("Whiting = ", "Witing = "))
      == refusal(`unknown ingredient "Witing"`)
    expect run_command("", input: celadon.replace("K2O = 10", "K20 = 10"))
      == refusal(`"Potash feldspar" lists the oxide "K20", which has no molar mass`)
    expect run_command("", input: celadon.replace("Silica = 30", "Silica = -30"))
      == refusal(`line 5: "Silica" needs a weight of 0 or more, but has "-30"`)
  })
}

test "#6 Tile kaolin is counted, or refused if it's unknown, but never skipped" with scenarios {
  with_studio(() => {
    expect run_command("", input: celadon.replace("Kaolin", "#6 Tile"))
      == CommandResult { stdout: celadon_report }
    expect run_command("", input: celadon.replace("Kaolin = ", "#6 Tile = "))
      == refusal(`unknown ingredient "#6 Tile"`)
  })
}

test "a slip in the line for #6 Tile is refused, as it is for any other name" with scenarios {
  line = each("#6 Tile 10", "#6 Tile: 10", "#6 Tile\t10", "#6 Tile")
  input = celadon.replace("Kaolin = 10", line).replace("Kaolin", "#6 Tile")
  with_studio(() => {
    expect run_command("", input: input)
      == refusal(`line 7: expected "name = value", or a space after the # if this is a comment`)
  })
}

test "a line that's hidden behind an odd line break is refused, and not lost" with scenarios {
  line_break = each("\r", "\u{b}", "\u{c}", "\u{85}", "\u{2028}", "\u{2029}")
  reason = "has a line break in it that isn't LF or CR LF, so what follows could be missed"
  with_studio(() => {
    expect run_command("", input: celadon.replace("Silica = ", "# Glass{line_break}Silica = "))
      == refusal("line 5: {reason}")
    expect run_command("", input: celadon.replace("[add", "# Color{line_break}[add"))
      == refusal("line 9: {reason}")
    expect run_command("", input: celadon.replace("\n", line_break)) == refusal("line 1: {reason}")
  })
}

test "a file that can't be read exits with 2" with scenarios {
  with_studio(() => {
    expect run_command("x")
      == CommandResult { exit_code: 2, stderr: "glaze: \"x\": no such file or folder\n" }
    write_file("latin1", [u8(0xe9)])
    expect run_command("latin1")
      == CommandResult { exit_code: 2, stderr: "glaze: the recipe isn't UTF-8 text\n" }
  })
}

// Changes one byte of a valid file, or cuts the file off there.
test "a damaged file is converted or refused, with no panic or hang" (
  position: u16,
  new_byte: u8?,
) {
  var input = copy celadon.bytes
  index = Int(position) % input.size
  if new_byte is some(byte) { input[index] = byte } else { input.truncate(index) }
  _ = tasks.isolated(limits: tasks.Limits { cpu: :total(1s), memory: 1 << 28 }, () => {
    text = input.utf8_lossy()
    file = recipe_file.parse(text) catch _ { return 0 }
    conversion = glaze.convert(file.catalog, file.recipe) catch _ { return 0 }
    report.render(conversion, 3).size + doubts.find(file.catalog, file.recipe).size
  })
}

test "a reader that goes away ends the tool with 141" with scenarios {
  with_studio(() => {
    process = start_command("celadon.glaze")
    process.close_output()
    expect process.wait_for_exit(1m) == 141
  })
}

test "a comment at the end of a file doesn't hide the next one's title" with scenarios {
  stdout = """
    Unity formula, in moles
      CaO   1.000  flux
      SiO2  2.000

    Addition: Copper oxide (weight 4), in moles per mole of base flux
      CuO  0.100  flux

    """
  with_studio(() => {
    write_file("clear.glaze", clear + "# fire to cone 6")
    expect run_command("materials.glaze clear.glaze green.glaze") == CommandResult { stdout }
  })
}

test "the files' order sets the oxides' order, and an empty file adds nothing" with scenarios {
  pasted = """
    [oxides]
    MgO = 40\u{a0}flux

    [ingredient\tMagnesia]
    basis = fired
    loss = 20
    MgO = 100

    [ingredient\u{a0}Flint]
    basis = raw
    loss = 0
    SiO2 = 100

    [base]
    Whiting = 75
    Magnesia = 12.5
    Flint = 90

    """
  lime = """
    [oxides]
    CaO = 56 flux
    SiO2 = 60 non-flux

    [ingredient Whiting]
    basis = raw
    loss = 44
    CaO = 56

    """
  stdout = "Unity formula, in moles\n  MgO   0.25  flux\n  CaO   0.75  flux\n  SiO2  1.50\n"
  with_studio(() => {
    write_file("pasted.glaze", pasted)
    write_file("empty.glaze", "")
    write_file("lime.glaze", lime)
    expect run_command("--places 2 pasted.glaze empty.glaze lime.glaze") == CommandResult { stdout }
  })
}

test "a mistake is given with its file as it was typed, and its line in that file" with scenarios {
  with_studio(() => {
    write_file("green.glaze", "# For a green\nCopper oxide = 4\n")
    expect run_command("materials.glaze clear.glaze ./green.glaze")
      == refusal("./green.glaze: line 2: expected a section, such as [base], before this line")
    write_file("clear.glaze", clear + "\n[ingredient Silica]\nbasis = raw\nloss = 0\nSiO2 = 99\n")
    expect run_command("materials.glaze clear.glaze")
      == refusal(`clear.glaze: line 5: "Silica" is given twice`)
  })
}

test "the earliest file that has a mistake is reported" with scenarios {
  with_studio(() => {
    write_file("clear.glaze", clear.replace("60", "6O"))
    write_file("green.glaze", "[additions]\nCopper oxide\n")
    expect run_command("materials.glaze clear.glaze green.glaze") == refusal(
      `clear.glaze: line 3: "Silica" needs a number such as 12.5, up to 9 billion`
        + ` and with at most 9 decimals, but has "6O"`
    )
  })
}

test "two recipes are refused, and not blended" with scenarios {
  with_studio(() => {
    write_file("matte.glaze", "# A lime matte\n[base]\nWhiting = 50\nSilica = 30\n")
    expect run_command("materials.glaze clear.glaze matte.glaze") == refusal(
      "matte.glaze: line 2: only one file may have a [base], and clear.glaze already has one"
    )
  })
}

test "a mistake in a lone file is given without its name" with scenarios {
  with_studio(() => {
    write_file(
      "one.glaze",
      "[ingredient a=b]\nbasis = raw\nloss = 0\nSiO2 = 100\n\n{materials}\n{clear}",
    )
    expect run_command("one.glaze")
      == refusal(`line 1: "a=b" needs another name, since a name can't contain =`)
  })
}

test "a file that can't be read is named, even if an earlier one has a mistake" with scenarios {
  with_studio(() => {
    write_file("clear.glaze", "[base]\nWhiting = 5O\n")
    expect run_command("materials.glaze clear.glaze missing.glaze") == CommandResult {
      exit_code: 2,
      stderr: "glaze: \"missing.glaze\": no such file or folder\n",
    }

    write_file("latin1.glaze", [u8(0xe9)])
    expect run_command("materials.glaze clear.glaze latin1.glaze")
      == CommandResult { exit_code: 2, stderr: "glaze: latin1.glaze isn't UTF-8 text\n" }
  })
}

test "a swap keeps the formula, and the additions" with scenarios {
  stdout = """
    [base]
    Silica = 30.029
    Wollastonite = 59.154

    [additions]
    Copper oxide = 4

    # Unity formula, in moles: old, new, change
    #   CaO   1.000  1.000  +0.000  flux
    #   SiO2  2.000  2.000  +0.000

    """
  with_studio(() => {
    expect run_recipe(to_wollastonite, copper) == CommandResult { stdout }
  })
}

test "--places rounds the weights, and the new formula is of those" with scenarios {
  stdout = """
    [base]
    Silica = 0.03
    Wollastonite = 0.06

    # Unity formula, in moles: old, new, change
    #   CaO   1.00  1.00  +0.00  flux
    #   SiO2  2.00  1.98  -0.02

    """
  recipe = "[base]\nWhiting = 0.05\nSilica = 0.06\n"
  with_studio(() => {
    expect run_recipe("--places 2 {to_wollastonite}", recipe) == CommandResult { stdout }
  })
}

test "a formula that can't be kept gets the closest mix, and a warning" with scenarios {
  stdout = """
    [base]
    Wollastonite = 59.154

    # Unity formula, in moles: old, new, change
    #   CaO   1.000  1.000  +0.000  flux
    #   SiO2  0.500  0.999  +0.499

    """
  stderr = """
    glaze: warning: "Silica" is no longer in the base
    glaze: warning: SiO2 changes by +0.499

    """
  recipe = "[base]\nWhiting = 50\nSilica = 15\n"
  with_studio(() => {
    expect run_recipe(to_wollastonite, recipe) == CommandResult { stdout, stderr }
  })
}

test "of several exact mixes, the one that needs least of the last names is taken" with scenarios {
  stdout = """
    [base]
    Silica = 40
    Whiting = 25
    Talc = 31.25

    # Unity formula, in moles: old, new, change
    #   MgO   0.500  0.500  +0.000  flux
    #   CaO   0.500  0.500  +0.000  flux
    #   SiO2  2.000  2.000  +0.000

    """
  options = "--without Dolomite --with Whiting --with Talc --with Silica --with Wollastonite"
    + " --with Magnesite"
  recipe = "[base]\nSilica = 40\nDolomite = 50\nSilica = 20\n"
  with_studio(() => {
    expect run_recipe(options, recipe) == CommandResult { stdout }
  })
}

test "a flux that's lost is shared among the others, and each gets a warning" with scenarios {
  stdout = """
    [base]
    Whiting = 40
    Silica = 600
    Copper oxide = 8

    [additions]
    Magnesite = 8

    # Unity formula, in moles: old, new, change
    #   MgO    0.400   0.000  -0.400  flux
    #   CaO    0.600   0.800  +0.200  flux
    #   CuO    0.000   0.200  +0.200  flux
    #   SiO2  20.000  20.000  +0.000

    """
  stderr = """
    glaze: warning: MgO changes by -0.400
    glaze: warning: CaO changes by +0.200
    glaze: warning: CuO changes by +0.200

    """
  recipe = "[base]\nWhiting = 30\nMagnesite = 16\nSilica = 600\n\n[additions]\nMagnesite = 8\n"
  with_studio(() => {
    expect run_recipe("--without Magnesite --with 'Copper oxide'", recipe)
      == CommandResult { stdout, stderr }
  })
}

test "a refused swap prints its reason, and no recipe" with scenarios {
  (options, reason) = each(
    ("--without 'Copper oxide'", `"Copper oxide" can't be left out, since it isn't in the base`),
    ("--with Silica --without Silica", `"Silica" can't be both left out and brought in`),
    ("--with Wollastonite --with 'Frit 3134'", `unknown ingredient "Frit 3134"`),
    ("--without Whiting", "the ingredients to choose from have no flux"),
  )
  with_studio(() => { expect run_recipe(options, copper) == refusal(reason) })
}

test "warnings about analyses come first, and those about changes last" with scenarios {
  recipe = "{clear}CMC gum = 1\n{gum}[ingredient Sand]\nbasis = raw\nloss = 0\nSiO2 = 0"
  with_studio(() => {
    expect run_command("--without Silica --with Sand", input: materials + recipe).stderr
      == `glaze: warning: the raw percentages and loss of "Sand" total 0%,`
        + " so check them and its basis\n"
        + "glaze: warning: \"CMC gum\" is no longer in the base\n"
        + "glaze: warning: SiO2 changes by -2.000\n"
  })
}

test "a percentage is shown with the weight that it stands for" with scenarios {
  stdout = """
    Unity formula, in moles
      CaO   1.000  flux
      SiO2  2.000

    Addition: Copper oxide (4% of base, weight 4.4), in moles per mole of base flux
      CuO  0.110  flux

    """
  with_studio(() => {
    expect run_recipe("", clear + "\n[additions]\nCopper oxide = 4%\n") == CommandResult { stdout }
  })
}

test "percentages and weights may be mixed, and the base may be in a later file" with scenarios {
  stdout = """
    Unity formula, in moles
      CaO   1.000  flux
      SiO2  2.000

    Addition: Copper oxide (2.5% of base, weight 137.5), in moles per mole of base flux
      CuO  0.069  flux

    Addition: Talc (weight 100), in moles per mole of base flux
      MgO   0.032  flux
      SiO2  0.043

    Addition: Copper oxide (weight 137.5), in moles per mole of base flux
      CuO  0.069  flux

    """
  with_studio(() => {
    write_file(
      "green.glaze",
      "[additions]\nCopper oxide = 2.50 %\nTalc = 100\nCopper oxide = 137.5\n",
    )
    write_file("bucket.glaze", "[base]\nWhiting = 2500\nSilica = 3000\n")
    expect run_command("materials.glaze green.glaze bucket.glaze") == CommandResult { stdout }
  })
}

test "a percentage counts the base's later lines too, and may be 0 or over 100" with scenarios {
  stdout = """
    Unity formula, in moles
      MgO   0.08333  flux
      CaO   0.91667  flux
      SiO2  1.66667

    Addition: Wollastonite (150% of base, weight 180), in moles per mole of base flux
      CaO   2.53575  flux
      SiO2  2.53330

    Addition: Copper oxide (0% of base, weight 0), in moles per mole of base flux
      no oxides

    """
  recipe = "[additions]\nWollastonite = 150%\nCopper oxide = 0%\n\n"
    + "[base]\nWhiting = 20\nSilica = 60\nWhiting = 30\nDolomite = 10\n"
  with_studio(() => {
    expect run_recipe("--places 5", recipe) == CommandResult { stdout }
  })
}

test "a base that goes on after its additions is refused at its second title" with scenarios {
  recipe = "[base]\nWhiting = 20\nSilica = 60\n\n"
    + "[additions]\nWollastonite = 150%\nCopper oxide = 0%\n\n"
    + "[base]\nWhiting = 30\nDolomite = 10\n"
  with_studio(() => {
    expect run_recipe("--places 5", recipe)
      == refusal("recipe.glaze: line 9: there's already a [base] at line 1")
  })
}

test "a percentage's moles come from its exact weight, and not the heading's" with scenarios {
  stdout = """
    Unity formula, in moles
      CaO   1.0000  flux
      SiO2  2.0000

    Addition: Copper oxide (5% of base, weight 0.000000001), in moles per mole of base flux
      CuO  0.1375  flux

    """
  recipe = "[base]\nWhiting = 0.000000005\nSilica = 0.000000006\n\n[additions]\nCopper oxide = 5%\n"
  with_studio(() => {
    expect run_recipe("--places 4", recipe) == CommandResult { stdout }
  })
}

test "--places doesn't round a percentage's heading" with scenarios {
  stdout = """
    Unity formula, in moles
      CaO   1.0  flux
      SiO2  1.4

    Addition: Copper oxide (0.25% of base, weight 0.22901), in moles per mole of base flux
      CuO  0.0  flux

    """
  recipe = "[base]\nWhiting = 50\nSilica = 41.604\n\n[additions]\nCopper oxide = 0.25%\n"
  with_studio(() => {
    expect run_recipe("--places 1", recipe) == CommandResult { stdout }
  })
}

test "a percentage that's misplaced, malformed or of an unknown name is refused" with scenarios {
  needs = "needs a number such as 12.5, up to 9 billion and with at most 9 decimals, but has"
  (recipe, reason) = each(
    (clear.replace("60", "50%"), "recipe.glaze: line 3: \"Silica\" {needs} \"50%\""),
    (
      "{clear}\n[additions]\nCopper oxide = 4%%\n",
      "recipe.glaze: line 6: \"Copper oxide\" {needs} \"4%%\"",
    ),
    ("{clear}\n[additions]\nRutile = 0%\n", "unknown ingredient \"Rutile\""),
  )
  with_studio(() => { expect run_recipe("", recipe) == refusal(reason) })
}

test "a percentage keeps its strength through a swap, or the swap is refused" with scenarios {
  with_studio(() => {
    write_file("old.glaze", clear + "[additions]\nCopper oxide = 4%\n")
    write_file("new.glaze", run_command("{to_wollastonite} materials.glaze old.glaze").stdout)
    expect run_command("materials.glaze new.glaze").stdout
      .ends_with("Copper oxide (weight 4.4), in moles per mole of base flux\n  CuO  0.110  flux\n")

    write_file("old.glaze", clear + "[additions]\nCopper oxide = 4.000000001%\n")
    expect run_command("{to_wollastonite} materials.glaze old.glaze") == refusal(
      `the addition "Copper oxide" has to keep its weight, but that's too large or has too many`
        + " decimals for a recipe file, so give it as a weight in place of a percentage"
    )
  })
}

test "a swap doesn't bring in an ingredient that was set to 0" with scenarios {
  stdout = """
    [base]
    Whiting = 53
    Silica = 60

    # Unity formula, in moles: old, new, change
    #   MgO   0.028  0.000  -0.028  flux
    #   CaO   0.972  1.000  +0.028  flux
    #   SiO2  1.887  1.887  +0.000

    """
  recipe = clear + "Dolomite = 3\nCopper oxide = 0\n"
  with_studio(() => {
    expect run_recipe("--without Dolomite", recipe) == CommandResult { stdout }
  })
}

test "either option may name an ingredient that was set to 0" with scenarios {
  stdout = """
    [base]
    Talc = 10
    Silica = 60.4
    Whiting = 50.715

    # Unity formula, in moles: old, new, change
    #   MgO   0.136  0.136  +0.000  flux
    #   CaO   0.864  0.864  +0.000  flux
    #   SiO2  1.896  1.896  +0.000

    """
  options = "--without Wollastonite --without Dolomite --with Whiting"
  recipe = "[base]\nWhiting = 0\nMagnesite = 0\nTalc = 0\n"
    + "Wollastonite = 60\nSilica = 30\nTalc = 10\nDolomite = 0\n"
  with_studio(() => {
    expect run_recipe(options, recipe) == CommandResult { stdout }
  })
}

test "a swap that's saved at the end of its own recipe isn't blended with it" with scenarios {
  recipe = """
    [base]
    Whiting = 50
    Silica = 60

    [additions]
    Copper oxide = 4

    [base]
    Silica = 20
    Talc = 62.5

    [additions]
    Copper oxide = 4

    # Unity formula, in moles: old, new, change
    #   MgO   0.000  1.000  +1.000  flux
    #   CaO   1.000  0.000  -1.000  flux
    #   SiO2  2.000  2.000  +0.000

    """
  reason = "line 8: there's already a [base] at line 1"
  with_studio(() => {
    expect run_recipe(each("", to_wollastonite), recipe) == refusal("recipe.glaze: {reason}")
    expect run_command("", input: recipe + materials) == refusal(reason)
  })
}

// The materials don't give a molar mass for ZnO.
const zinc = "[ingredient Zinc oxide]\nbasis = raw\nloss = 0\nZnO = 100\n"
const lost_title = "{clear}\n{zinc}\n# additions\nCopper oxide = 4\n"

const lost_title_reason =
  `"Zinc oxide" lists the ingredient "Copper oxide" as an oxide, so a title may be missing`

test "an addition under a lost title is refused, and not ignored" with scenarios {
  with_studio(() => {
    expect run_recipe(each("", to_wollastonite), lost_title) == refusal(lost_title_reason)
  })
}

test "a lost title comes after the recipe's other refusals, and before a swap's" with scenarios {
  options = each("--without Talc", "--without Whiting", "--with Flint", "--with 'Zinc oxide'")
  with_studio(() => {
    expect run_recipe(options, lost_title) == refusal(lost_title_reason)
    expect run_recipe(options, "{lost_title}[additions]\nRutile = 1")
      == refusal(`unknown ingredient "Rutile"`)
  })
}

test "an oxide may share an ingredient's name, and an unused one may be unknown" with scenarios {
  stdout = """
    Unity formula, in moles
      CaO   1.000  flux
      SiO2  2.000

    Addition: CuO (weight 4), in moles per mole of base flux
      CuO  0.100  flux

    Addition: Magnesite (weight 8), in moles per mole of base flux
      MgO  0.200  flux

    """
  recipe = "[additions]\nCuO = 4\n\n{clear}\n{zinc}\n"
    + "[ingredient CuO]\nbasis = raw\nloss = 0\nCuO = 100\n\n[additions]\nMagnesite = 8\n"
  with_studio(() => { expect run_recipe("", recipe) == CommandResult { stdout } })
}

const gum = "[ingredient CMC gum]\nbasis = raw\nloss = 100\n"

test "an ingredient that a swap drops gets a warning" with scenarios {
  stdout = """
    [base]
    Silica = 30.029
    Wollastonite = 59.154

    # Unity formula, in moles: old, new, change
    #   CaO   1.000  1.000  +0.000  flux
    #   SiO2  2.000  2.000  +0.000

    """
  stderr = "glaze: warning: \"CMC gum\" is no longer in the base\n"
  with_studio(() => {
    expect run_recipe(to_wollastonite, "{clear}CMC gum = 1\n{gum}")
      == CommandResult { stdout, stderr }
  })
}

test "each dropped ingredient is named once, in order, unless it weighed 0" with scenarios {
  stdout = """
    [base]
    Wollastonite = 59.154

    # Unity formula, in moles: old, new, change
    #   CaO   1.000  1.000  +0.000  flux
    #   SiO2  0.500  0.999  +0.499

    """
  stderr = """
    glaze: warning: "CMC gum" is no longer in the base
    glaze: warning: "Silica" is no longer in the base
    glaze: warning: SiO2 changes by +0.499

    """
  recipe = "[base]\nCMC gum = 0.5\nWhiting = 50\nSilica = 15\nTalc = 0\nCMC gum = 0.5\n{gum}"
  with_studio(() => {
    expect run_recipe(to_wollastonite, recipe) == CommandResult { stdout, stderr }
  })
}

table Stock    | label: Str {
  whiting      | "Whiting"
  silica       | "Silica"
  wollastonite | "Wollastonite"
  dolomite     | "Dolomite"
  talc         | "Talc"
  gum          | "CMC gum"
}

// A trace rounds to 0.
table Scoop | weight: Str {
  empty     | "0"
  trace     | "0.0001"
  small     | "1"
  large     | "50"
}

type BaseLines = List<(Stock, Scoop)> where it.size <= 8
type Stocks = List<Stock> where it.size <= 3

test "whatever was weighed stays in the base, unless it's left out or warned of" (
  lines: BaseLines,
  leave_out: Stocks,
  bring_in: Stocks,
) with scenarios {
  var recipe = "[base]\n", options = "--with Magnesite"
  for (stock, scoop) in lines { recipe += "{stock.label} = {scoop.weight}\n" }
  for stock in Stock.all {
    if bring_in.has(stock) {
      options += " --with '{stock.label}'"
    } else if leave_out.has(stock) and lines.any(line => line.0 == stock) {
      options += " --without '{stock.label}'"
    }
  }

  with_studio(() => {
    // The magnesite gives every base and every list a flux.
    result = run_command(options, input: "{recipe}Magnesite = 10\n{materials}{gum}")
    expect result.exit_code == 0
    for stock in Stock.all {
      was_weighed = lines.any(line => line.0 == stock and line.1 != :empty)
      is_left_out = options.contains("--without '{stock.label}'")
      is_printed = result.stdout.contains("\n{stock.label} = ")
      warnings = result.stderr.count("warning: \"{stock.label}\" is no longer in the base\n")
      expect warnings == if was_weighed and not is_left_out and not is_printed { 1 } else { 0 }
    }
  })
}

// Each ingredient has 3% of an oxide of its own, and 6% of each earlier ingredient's.
fn staircase() -> Text {
  var text = "[base]\nLime = 100\n[ingredient Lime]\nbasis = raw\nloss = 0\nCaO = 100\n"
  text += "[oxides]\nCaO = 56 flux\n"
  for i in 0..16 { text += "O{i} = 60.{(i + 1).zero_pad(9)} non-flux\n" }
  for i in 0..16 {
    text += "[ingredient F{i}]\nbasis = raw\nloss = {92 - 6 * i}\nCaO = 5\nO{i} = 3\n"
    for earlier in 0..i { text += "O{earlier} = 6\n" }
  }

  text
}

test "a swap of 16 ingredients ends within a test's time, in either order" with scenarios {
  stdout = """
    [base]
    F0 = 2000

    # Unity formula, in moles: old, new, change
    #   CaO  1.000  1.000  +0.000  flux
    #   O0   0.000  0.560  +0.560

    """
  stderr = "glaze: warning: O0 changes by +0.560\n"
  rising = List.filled_by(16, i => "--with F{i}")
  options = each(rising.join(" "), rising.reversed().join(" "))
  with_studio(() => {
    expect run_command("--without Lime {options}", input: staircase())
      == CommandResult { stdout, stderr }
  })
}
