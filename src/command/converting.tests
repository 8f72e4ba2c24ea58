// Tests the warnings and the refusals that a recipe can get.
import server/scenarios { CommandResult, run_command }
import ../main { celadon, celadon_report, clear, refusal, run_recipe, to_wollastonite, with_studio }

test "a doubtful analysis gets a warning, and is used as it was given" with scenarios {
  with_studio(() => {
    result = run_command("", input: celadon.replace("basis = fired", "basis = raw"))
    expect result.exit_code == 0
    expect result.stdout.contains("  Al2O3  0.423\n")
    expect result.stderr
      == `glaze: warning: the raw percentages and loss of "Kaolin" total 113.96%,`
        + " so check them and its basis\n"
  })
}

test "an analysis that totals far more than 100% isn't rescaled" with scenarios {
  recipe = "[base]\nChalk = 28\nSilica = 75\n\n"
    + "[ingredient Chalk]\nbasis = raw\nloss = 44\nCaO = 100\n"
  stdout = "Unity formula, in moles\n  CaO   1  flux\n  SiO2  3\n"
  stderr = `glaze: warning: the raw percentages and loss of "Chalk" total 144%,`
    + " so check them and its basis\n"
  with_studio(() => {
    expect run_recipe("-p 0", recipe) == CommandResult { stdout, stderr }
  })
}

test "each doubtful analysis gets its own warning, even an addition's" with scenarios {
  input = celadon.replace("CaO = 56.03", "CaO = 100").replace("Fe2O3 = 100", "Fe2O3 = 85")
  advice = "so check them and its basis\n"
  with_studio(() => {
    expect run_command("", input: input).stderr
      == `glaze: warning: the raw percentages and loss of "Whiting" total 143.97%, `
        + advice
        + `glaze: warning: the raw percentages and loss of "Red iron oxide" total 85%, `
        + advice
  })
}

test "a refused recipe prints its reason, and no formula" with scenarios {
  no_flux = refusal("the base recipe has no flux, so it can't be scaled to one mole of flux")
  with_studio(() => {
    expect run_command("", input: celadon.replace(" flux", " non-flux")) == no_flux
    expect run_command("", input: "") == no_flux
    expect run_command("", input: celadon.replace("Whiting = ", "Witing = "))
      == refusal(`unknown ingredient "Witing"`)
    expect run_command("", input: celadon.replace("K2O = 10", "K20 = 10"))
      == refusal(`"Potash feldspar" lists the oxide "K20", which has no molar mass`)
    expect run_command("", input: celadon.replace("Silica = 30", "Silica = -30"))
      == refusal(`line 5: "Silica" needs a weight of 0 or more, but has "-30"`)
  })
}

test "an ingredient with no basis is refused, even if it's unused" with scenarios {
  with_studio(() => {
    expect run_recipe("", "{clear}\n[ingredient Chalk]\nloss = 44\nCaO = 56\n") == refusal(
      `recipe.glaze: line 5: "Chalk" has to say what its percentages describe:`
        + " basis = raw, or basis = fired"
    )
  })
}

test "#6 Tile kaolin is counted, or refused if it's unknown, but never skipped" with scenarios {
  with_studio(() => {
    expect run_command("", input: celadon.replace("Kaolin", "#6 Tile"))
      == CommandResult { stdout: celadon_report }
    expect run_command("", input: celadon.replace("Kaolin = ", "#6 Tile = "))
      == refusal(`unknown ingredient "#6 Tile"`)
  })
}

test "a slip in the line for #6 Tile is refused, as it is for any other name" with scenarios {
  line = each("#6 Tile 10", "#6 Tile: 10", "#6 Tile\t10", "#6 Tile")
  input = celadon.replace("Kaolin = 10", line).replace("Kaolin", "#6 Tile")
  with_studio(() => {
    expect run_command("", input: input)
      == refusal(`line 7: expected "name = value", or a space after the # if this is a comment`)
  })
}

test "a line that's hidden behind an odd line break is refused, and not lost" with scenarios {
  line_break = each("\r", "\u{b}", "\u{c}", "\u{85}", "\u{2028}", "\u{2029}")
  reason = "has a line break in it that isn't LF or CR LF, so what follows could be missed"
  with_studio(() => {
    expect run_command("", input: celadon.replace("Silica = ", "# Glass{line_break}Silica = "))
      == refusal("line 5: {reason}")
    expect run_command("", input: celadon.replace("[add", "# Color{line_break}[add"))
      == refusal("line 9: {reason}")
    expect run_command("", input: celadon.replace("\n", line_break)) == refusal("line 1: {reason}")
  })
}

// The materials don't give a molar mass for ZnO.
const zinc = "[ingredient Zinc oxide]\nbasis = raw\nloss = 0\nZnO = 100\n"
const lost_title = "{clear}\n{zinc}\n# additions\nCopper oxide = 4\n"

const lost_title_reason =
  `"Zinc oxide" lists the ingredient "Copper oxide" as an oxide, so a title may be missing`

test "an addition under a lost title is refused, and not ignored" with scenarios {
  with_studio(() => {
    expect run_recipe(each("", to_wollastonite), lost_title) == refusal(lost_title_reason)
  })
}

test "a lost title comes after the recipe's other refusals, and before a swap's" with scenarios {
  options = each("--without Talc", "--without Whiting", "--with Flint", "--with 'Zinc oxide'")
  with_studio(() => {
    expect run_recipe(options, lost_title) == refusal(lost_title_reason)
    expect run_recipe(options, "{lost_title}[additions]\nRutile = 1")
      == refusal(`unknown ingredient "Rutile"`)
  })
}

test "a lack of flux comes before an unknown addition and a lost title" with scenarios {
  recipe = "[base]\nSilica = 60\n\n[additions]\nWhiting = 50\nRutile = 1\n\n"
    + "{zinc}# additions\nCopper oxide = 4\n"
  with_studio(() => {
    expect run_recipe("", recipe)
      == refusal("the base recipe has no flux, so it can't be scaled to one mole of flux")
  })
}

test "an addition's unknown oxide comes before a lost title and a wrong swap" with scenarios {
  recipe = "{clear}\n{zinc}# additions\nCopper oxide = 4\n\n"
    + "[ingredient Rutile]\nbasis = raw\nloss = 0\nTiO2 = 100\n\n[additions]\nRutile = 1\n"
  with_studio(() => {
    expect run_recipe("--without Talc", recipe)
      == refusal(`"Rutile" lists the oxide "TiO2", which has no molar mass`)
  })
}

test "an oxide may share an ingredient's name, and an unused one may be unknown" with scenarios {
  stdout = """
    Unity formula, in moles
      CaO   1.000  flux
      SiO2  2.000

    Addition: CuO (weight 4), in moles per mole of base flux
      CuO  0.100  flux

    Addition: Magnesite (weight 8), in moles per mole of base flux
      MgO  0.200  flux

    """
  recipe = "[additions]\nCuO = 4\n\n{clear}\n{zinc}\n"
    + "[ingredient CuO]\nbasis = raw\nloss = 0\nCuO = 100\n\n[additions]\nMagnesite = 8\n"
  with_studio(() => { expect run_recipe("", recipe) == CommandResult { stdout } })
}
