// Tests additions that are given as percentages of the base.
import server/scenarios { CommandResult, run_command, write_file }
import ../main { clear, refusal, run_recipe, to_wollastonite, with_studio }

test "a percentage is shown with the weight that it stands for" with scenarios {
  stdout = """
    Unity formula, in moles
      CaO   1.000  flux
      SiO2  2.000

    Addition: Copper oxide (4% of base, weight 4.4), in moles per mole of base flux
      CuO  0.110  flux

    """
  with_studio(() => {
    expect run_recipe("", clear + "\n[additions]\nCopper oxide = 4%\n") == CommandResult { stdout }
  })
}

test "percentages and weights may be mixed, and the base may be in a later file" with scenarios {
  stdout = """
    Unity formula, in moles
      CaO   1.000  flux
      SiO2  2.000

    Addition: Copper oxide (2.5% of base, weight 137.5), in moles per mole of base flux
      CuO  0.069  flux

    Addition: Talc (weight 100), in moles per mole of base flux
      MgO   0.032  flux
      SiO2  0.043

    Addition: Copper oxide (weight 137.5), in moles per mole of base flux
      CuO  0.069  flux

    """
  with_studio(() => {
    write_file(
      "green.glaze",
      "[additions]\nCopper oxide = 2.50 %\nTalc = 100\nCopper oxide = 137.5\n",
    )
    write_file("bucket.glaze", "[base]\nWhiting = 2500\nSilica = 3000\n")
    expect run_command("materials.glaze green.glaze bucket.glaze") == CommandResult { stdout }
  })
}

test "a percentage counts the base's later lines too, and may be 0 or over 100" with scenarios {
  stdout = """
    Unity formula, in moles
      MgO   0.08333  flux
      CaO   0.91667  flux
      SiO2  1.66667

    Addition: Wollastonite (150% of base, weight 180), in moles per mole of base flux
      CaO   2.53575  flux
      SiO2  2.53330

    Addition: Copper oxide (0% of base, weight 0), in moles per mole of base flux
      no oxides

    """
  recipe = "[additions]\nWollastonite = 150%\nCopper oxide = 0%\n\n"
    + "[base]\nWhiting = 20\nSilica = 60\nWhiting = 30\nDolomite = 10\n"
  with_studio(() => {
    expect run_recipe("--places 5", recipe) == CommandResult { stdout }
  })
}

test "a percentage's moles come from its exact weight, and not the heading's" with scenarios {
  stdout = """
    Unity formula, in moles
      CaO   1.0000  flux
      SiO2  2.0000

    Addition: Copper oxide (5% of base, weight 0.000000001), in moles per mole of base flux
      CuO  0.1375  flux

    """
  recipe = "[base]\nWhiting = 0.000000005\nSilica = 0.000000006\n\n[additions]\nCopper oxide = 5%\n"
  with_studio(() => {
    expect run_recipe("--places 4", recipe) == CommandResult { stdout }
  })
}

test "--places doesn't round a percentage's heading" with scenarios {
  stdout = """
    Unity formula, in moles
      CaO   1.0  flux
      SiO2  1.4

    Addition: Copper oxide (0.25% of base, weight 0.22901), in moles per mole of base flux
      CuO  0.0  flux

    """
  recipe = "[base]\nWhiting = 50\nSilica = 41.604\n\n[additions]\nCopper oxide = 0.25%\n"
  with_studio(() => {
    expect run_recipe("--places 1", recipe) == CommandResult { stdout }
  })
}

test "a percentage that's misplaced, malformed or of an unknown name is refused" with scenarios {
  needs = "needs a number such as 12.5, up to 9 billion and with at most 9 decimals, but has"
  (recipe, reason) = each(
    (clear.replace("60", "50%"), "recipe.glaze: line 3: \"Silica\" {needs} \"50%\""),
    (
      "{clear}\n[additions]\nCopper oxide = 4%%\n",
      "recipe.glaze: line 6: \"Copper oxide\" {needs} \"4%%\"",
    ),
    ("{clear}\n[additions]\nRutile = 0%\n", "unknown ingredient \"Rutile\""),
  )
  with_studio(() => { expect run_recipe("", recipe) == refusal(reason) })
}

test "a percentage keeps its strength through a swap, or the swap is refused" with scenarios {
  with_studio(() => {
    write_file("old.glaze", clear + "[additions]\nCopper oxide = 4%\n")
    write_file("new.glaze", run_command("{to_wollastonite} materials.glaze old.glaze").stdout)
    expect run_command("materials.glaze new.glaze").stdout
      .ends_with("Copper oxide (weight 4.4), in moles per mole of base flux\n  CuO  0.110  flux\n")

    write_file("old.glaze", clear + "[additions]\nCopper oxide = 4.000000001%\n")
    expect run_command("{to_wollastonite} materials.glaze old.glaze") == refusal(
      `the addition "Copper oxide" has to keep its weight, but that's too large or has too many`
        + " decimals for a recipe file, so give it as a weight in place of a percentage"
    )
  })
}

test "a percentage stays one through a swap if no file could give its weight" with scenarios {
  stdout = """
    [base]
    Whiting = 0.1

    [additions]
    Copper oxide = 0.00000002%

    # Unity formula, in moles: old, new, change
    #   CaO   1.000  1.000  +0.000  flux
    #   SiO2  1.667  0.000  -1.667

    """
  stderr = "glaze: warning: SiO2 changes by -1.667\n"
  recipe = "[base]\nWhiting = 0.1\nSilica = 0.1\n\n[additions]\nCopper oxide = 0.00000001%\n"
  with_studio(() => {
    expect run_recipe("--without Silica", recipe) == CommandResult { stdout, stderr }
  })
}
