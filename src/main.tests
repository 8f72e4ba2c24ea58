// These tests run the real main on a simulated machine. This file sets that machine up, and tests
// the command's input, options and exit codes. The files in command/ each test one of its jobs.
import tasks
import server/scenarios { CommandResult, run_command, start_command, write_file }

pub const celadon: Str = embed "../examples/celadon.glaze"
pub const materials: Str = embed "../examples/materials.glaze"
pub const copper: Str = embed "../examples/copper.glaze"
pub const clear = "[base]\nWhiting = 50\nSilica = 60\n"
const green = "[additions]\nCopper oxide = 4\n"
pub const to_wollastonite = "--without Whiting --with Wollastonite"

// Runs a scene on a machine that has the command and a potter's files.
pub fn with_studio(scene: fn()) {
  files: List<(Str, [u8])> = [
    ("celadon.glaze", celadon),
    ("materials.glaze", materials),
    ("clear.glaze", clear),
    ("green.glaze", green),
  ]
  scenarios.run(main, autostart: false, files: files, scene)
}

// Saves a recipe in the studio, and runs the command on it with the studio's materials.
pub fn run_recipe(options: Str, recipe: Str) -> CommandResult {
  write_file("recipe.glaze", recipe)
  run_command("{options} materials.glaze recipe.glaze")
}

pub fn refusal(reason: Str) -> CommandResult {
  CommandResult { exit_code: 1, stderr: "glaze: {reason}\n" }
}

pub const celadon_report = """
  Unity formula, in moles
    Na2O   0.073  flux
    K2O    0.161  flux
    CaO    0.766  flux
    Al2O3  0.400
    SiO2   3.915
    Fe2O3  0.001

  Addition: Red iron oxide (weight 1.5), in moles per mole of base flux
    Fe2O3  0.036

  """

test "a recipe is read from a file or from standard input" with scenarios {
  with_studio(() => {
    expect run_command("celadon.glaze") == CommandResult { stdout: celadon_report }
    expect run_command("", input: celadon) == CommandResult { stdout: celadon_report }
  })
}

test "two files that each have a byte-order mark can be piped in together" with scenarios {
  input = "\u{feff}" + celadon.replace("[oxides]", "\u{feff}[oxides]")
  with_studio(() => {
    expect run_command("", input: input) == CommandResult { stdout: celadon_report }
  })
}

test "a file from another editor is read, and #OM4 is a comment where #6 isn't" with scenarios {
  recipe = """
    [base]
    #6 Tile = 25.5
    Whiting = 50
    #OM4 = 20

    [oxides]
    Al2O3 = 102 non-flux
    SiO2 = 60 non-flux
    Fe2O3 = 160 non-flux
    CaO = 56 flux
    MgO = 40 flux

    [ingredient #6 Tile]
    basis = fired
    loss = 20
    Al2O3 = 50
    SiO2 = 50

    [ingredient Whiting]
    basis = raw
    loss = 44
    CaO = 56
    Fe2O3 = 0.02

    """
  stdout = """
    Unity formula, in moles
      CaO    1.000  flux
      Al2O3  0.200
      SiO2   0.340
      Fe2O3  0.000

    """
  with_studio(() => {
    expect run_command("", input: "\u{feff}" + recipe.replace("\n", "\r\n"))
      == CommandResult { stdout }
  })
}

test "--places sets the rounding" with scenarios {
  with_studio(() => {
    expect run_command("celadon.glaze --places 1").stdout.contains("  SiO2   3.9\n")
    expect run_command("celadon.glaze --places 19").exit_code == 2
  })
}

test "a file that can't be read exits with 2" with scenarios {
  with_studio(() => {
    expect run_command("x")
      == CommandResult { exit_code: 2, stderr: "glaze: \"x\": no such file or folder\n" }
    write_file("latin1", [u8(0xe9)])
    expect run_command("latin1")
      == CommandResult { exit_code: 2, stderr: "glaze: the recipe isn't UTF-8 text\n" }
  })
}

test "a reader that goes away ends the tool with 141" with scenarios {
  with_studio(() => {
    process = start_command("celadon.glaze")
    process.close_output()
    expect process.wait_for_exit(1m) == 141
  })
}

// Changes one byte of a valid file, or cuts the file off there.
test "a damaged file is converted or refused, with no panic or hang" (
  position: u16,
  new_byte: u8?,
) {
  var input = copy celadon.bytes
  index = Int(position) % input.size
  if new_byte is some(byte) { input[index] = byte } else { input.truncate(index) }
  _ = tasks.isolated(limits: tasks.Limits { cpu: :total(1s), memory: 1 << 28 }, () => {
    text = input.utf8_lossy()
    file = recipe_file.parse(text) catch _ { return 0 }
    conversion = glaze.convert(file.catalog, file.recipe) catch _ { return 0 }
    report.render(conversion, 3).size + doubts.find(file.catalog, file.recipe).size
  })
}
