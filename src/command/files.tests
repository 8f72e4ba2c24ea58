// Tests how several files make one recipe, which has only one base.
import server/scenarios { CommandResult, run_command, write_file }
import ../main { clear, materials, refusal, run_recipe, to_wollastonite, with_studio }

test "the files' order sets the oxides' order, and an empty file adds nothing" with scenarios {
  pasted = """
    [oxides]
    MgO = 40\u{a0}flux

    [ingredient\tMagnesia]
    basis = fired
    loss = 20
    MgO = 100

    [ingredient\u{a0}Flint]
    basis = raw
    loss = 0
    SiO2 = 100

    [base]
    Whiting = 75
    Magnesia = 12.5
    Flint = 90

    """
  lime = """
    [oxides]
    CaO = 56 flux
    SiO2 = 60 non-flux

    [ingredient Whiting]
    basis = raw
    loss = 44
    CaO = 56

    """
  stdout = "Unity formula, in moles\n  MgO   0.25  flux\n  CaO   0.75  flux\n  SiO2  1.50\n"
  with_studio(() => {
    write_file("pasted.glaze", pasted)
    write_file("empty.glaze", "")
    write_file("lime.glaze", lime)
    expect run_command("--places 2 pasted.glaze empty.glaze lime.glaze") == CommandResult { stdout }
  })
}

test "a comment at the end of a file doesn't hide the next one's title" with scenarios {
  stdout = """
    Unity formula, in moles
      CaO   1.000  flux
      SiO2  2.000

    Addition: Copper oxide (weight 4), in moles per mole of base flux
      CuO  0.100  flux

    """
  with_studio(() => {
    write_file("clear.glaze", clear + "# fire to cone 6")
    expect run_command("materials.glaze clear.glaze green.glaze") == CommandResult { stdout }
  })
}

test "a mistake is given with its file as it was typed, and its line in that file" with scenarios {
  with_studio(() => {
    write_file("green.glaze", "# For a green\nCopper oxide = 4\n")
    expect run_command("materials.glaze clear.glaze ./green.glaze")
      == refusal("./green.glaze: line 2: expected a section, such as [base], before this line")
    write_file("clear.glaze", clear + "\n[ingredient Silica]\nbasis = raw\nloss = 0\nSiO2 = 99\n")
    expect run_command("materials.glaze clear.glaze")
      == refusal(`clear.glaze: line 5: "Silica" is given twice`)
  })
}

test "a mistake in a lone file is given without its name" with scenarios {
  with_studio(() => {
    write_file(
      "one.glaze",
      "[ingredient a=b]\nbasis = raw\nloss = 0\nSiO2 = 100\n\n{materials}\n{clear}",
    )
    expect run_command("one.glaze")
      == refusal(`line 1: "a=b" needs another name, since a name can't contain =`)
  })
}

test "the earliest file that has a mistake is reported" with scenarios {
  with_studio(() => {
    write_file("clear.glaze", clear.replace("60", "6O"))
    write_file("green.glaze", "[additions]\nCopper oxide\n")
    expect run_command("materials.glaze clear.glaze green.glaze") == refusal(
      `clear.glaze: line 3: "Silica" needs a number such as 12.5, up to 9 billion`
        + ` and with at most 9 decimals, but has "6O"`
    )
  })
}

test "a file that can't be read is named, even if an earlier one has a mistake" with scenarios {
  with_studio(() => {
    write_file("clear.glaze", "[base]\nWhiting = 5O\n")
    expect run_command("materials.glaze clear.glaze missing.glaze") == CommandResult {
      exit_code: 2,
      stderr: "glaze: \"missing.glaze\": no such file or folder\n",
    }

    write_file("latin1.glaze", [u8(0xe9)])
    expect run_command("materials.glaze clear.glaze latin1.glaze")
      == CommandResult { exit_code: 2, stderr: "glaze: latin1.glaze isn't UTF-8 text\n" }
  })
}

test "two recipes are refused, and not blended" with scenarios {
  with_studio(() => {
    write_file("matte.glaze", "# A lime matte\n[base]\nWhiting = 50\nSilica = 30\n")
    expect run_command("materials.glaze clear.glaze matte.glaze") == refusal(
      "matte.glaze: line 2: only one file may have a [base], and clear.glaze already has one"
    )
  })
}

test "a base that goes on after its additions is refused at its second title" with scenarios {
  recipe = "[base]\nWhiting = 20\nSilica = 60\n\n"
    + "[additions]\nWollastonite = 150%\nCopper oxide = 0%\n\n"
    + "[base]\nWhiting = 30\nDolomite = 10\n"
  with_studio(() => {
    expect run_recipe("--places 5", recipe)
      == refusal("recipe.glaze: line 9: there's already a [base] at line 1")
  })
}

test "a swap that's saved at the end of its own recipe isn't blended with it" with scenarios {
  recipe = """
    [base]
    Whiting = 50
    Silica = 60

    [additions]
    Copper oxide = 4

    [base]
    Silica = 20
    Talc = 62.5

    [additions]
    Copper oxide = 4

    # Unity formula, in moles: old, new, change
    #   MgO   0.000  1.000  +1.000  flux
    #   CaO   1.000  0.000  -1.000  flux
    #   SiO2  2.000  2.000  +0.000

    """
  reason = "line 8: there's already a [base] at line 1"
  with_studio(() => {
    expect run_recipe(each("", to_wollastonite), recipe) == refusal("recipe.glaze: {reason}")
    expect run_command("", input: recipe + materials) == refusal(reason)
  })
}
