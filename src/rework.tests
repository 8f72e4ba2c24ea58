import ./catalog { short_text }
import ./recipe_file { RecipeFile }

const materials: Str = embed "../examples/materials.glaze"

const oddities = """
  [ingredient Gum]
  basis = fired
  loss = 100
  CaO = 100
  [ingredient Slurry]
  basis = fired
  loss = 50
  SiO2 = 100
  [ingredient Spodumene]
  basis = raw
  loss = 0
  Li2O = 8
  """

fn studio(base: Str) -> RecipeFile { recipe_file.parse("{materials}\n{oddities}\n[base]\n{base}") }

fn swapping(leave_out: List<Text>, bring_in: List<Text>) -> Swap { Swap { leave_out, bring_in } }

fn reworked(recipe: Str, swap: Swap, places: Places = 3) -> Reworked {
  file = studio(recipe)
  apply(file.catalog, file.recipe, swap, places)
}

fn base_after(base: Str, swap: Swap, places: Places = 3) -> Text {
  reworked(base, swap, places).recipe.base
    .map(portion => "{portion.ingredient} {short_text(portion.weight)}")
    .join(", ")
}

const clear = "Whiting = 50\nSilica = 60"

test "the list is the base less what's left out, then what's brought in, with each name once" {
  base = studio("Silica = 1\nWhiting = 1\nTalc = 1\nSilica = 1\nWhiting = 1").recipe.base
  expect choices(base, swapping(["Whiting", "Whiting"], ["Gum", "Silica", "Dolomite", "Gum"]))
    == ["Silica", "Talc", "Gum", "Dolomite"]
}

test "an ingredient is off the list if its lines total 0, and else has the place of its first" {
  base = studio("Gum = 0\nTalc = 0\nDolomite = 0\nWhiting = 1\nTalc = 1e-9\nGum = 0").recipe.base
  expect choices(base, swapping(each([], ["Gum"]), [])) == ["Talc", "Whiting"]
  expect choices(base, swapping([], ["Silica", "Gum", "Slurry"]))
    == ["Talc", "Whiting", "Silica", "Gum", "Slurry"]
  expect choices(base, swapping(["Gum"], ["Gum"])) fails SwapRefusal.out_and_in("Gum")
}

test "each weight is rounded once, to 9 places at most" {
  swap = swapping(["Whiting"], ["Wollastonite"])
  expect base_after(clear, swap, 0) == "Silica 30, Wollastonite 59"
  expect base_after(clear, swap, 3) == "Silica 30.029, Wollastonite 59.154"
  expect base_after(clear, swap, each(9, 10, 18))
    == "Silica 30.028985507, Wollastonite 59.154096421"
}

test "a half goes up, and a weight that's then 0 is left out" {
  expect base_after("Whiting = 2.5\nSilica = 0.5", Swap {}, 0) == "Whiting 3, Silica 1"
  expect base_after("Whiting = 2.499999999\nSilica = 0.499999999", Swap {}, 0) == "Whiting 2"
}

test "a tie goes to the least of the last ingredient, even if that changes a base that could stay" {
  expect base_after(clear, swapping([], ["Wollastonite", "Slurry"])) == "Whiting 50, Silica 60"
  expect base_after("Slurry = 10\nWhiting = 50\nSilica = 60", Swap {}) == "Slurry 130, Whiting 50"
}

test "an ingredient that leaves nothing is never chosen" {
  expect base_after("Gum = 5\n{clear}", Swap {}) == "Whiting 50, Silica 60"
}

test "a name that's left out has to be in the base, and not be brought in" {
  expect base_after(clear, swapping(["Silica", "Talc"], ["Flint"])) fails SwapRefusal.not_in_base(
    "Talc"
  )
  expect base_after(
    clear,
    swapping(["Silica", "Talc"], ["Flint", "Silica"]),
  ) fails SwapRefusal.out_and_in("Silica")
}

test "an unknown name on the list is refused, though it wouldn't be chosen" {
  expect base_after(clear, swapping([], ["Flint"])) fails Refusal.unknown_ingredient("Flint")
  expect base_after(clear, swapping(["Whiting"], ["Spodumene"])) fails Refusal.unknown_oxide(
    "Spodumene",
    "Li2O",
  )
}

test "the list may have 16 ingredients, but no more" {
  names = List.filled_by(15, i => "Sand {i}")
  sands = names.map(name => "[ingredient {name}]\nbasis = raw\nloss = 0\nSiO2 = 100").join("\n")
  base = "{clear}\nTalc = 0\n{sands}"  // The talc doesn't count.
  expect base_after(base, swapping(["Silica"], names + names)) == "Whiting 50, Sand 0 60"
  expect base_after(base, swapping([], names)) fails SwapRefusal.too_many(17)
  expect base_after(base, swapping(["Whiting"], names + ["Gum"])) fails SwapRefusal.too_many(17)
  expect base_after(base, swapping([], names + ["Flint"])) fails Refusal.unknown_ingredient("Flint")
}

test "a list or a rounded base with no flux is refused" {
  expect base_after(clear, swapping(["Whiting"], ["Gum"])) fails SwapRefusal.no_flux_listed
  expect base_after(clear, swapping(["Whiting", "Silica"], [])) fails SwapRefusal.no_flux_listed
  expect base_after("{clear}\nTalc = 0", swapping(["Whiting"], [])) fails SwapRefusal.no_flux_listed
  expect base_after(
    "Whiting = 0.0004\nSilica = {each(0, 60)}",
    Swap {},
  ) fails SwapRefusal.no_flux_once_rounded
}

test "a weight is refused just when a recipe file couldn't give it" {
  most = "9223372036.854775807"
  expect base_after("Whiting = {most}", Swap {}, 9) == "Whiting {most}"
  expect base_after("Whiting = {most}", Swap {}, 8) fails SwapRefusal.too_heavy("Whiting")
  expect base_after(
    "Whiting = {most}\nWhiting = 0.000000001",
    Swap {},
    9,
  ) fails SwapRefusal.too_heavy("Whiting")
}

test "a lack of flux is the reason given, if a weight is too large as well" {
  swap = swapping(["Silica"], ["Slurry"])
  expect base_after("Whiting = 1\nSilica = 5000000000", swap) fails SwapRefusal.too_heavy("Slurry")
  expect base_after(
    "Whiting = 0.0001\nSilica = 5000000000",
    swap,
  ) fails SwapRefusal.no_flux_once_rounded
}

test "the new formula is that of the rounded weights" {
  listed = reworked("Whiting = 0.05\nSilica = 0.06", swapping(["Whiting"], ["Wollastonite"]), 2)
  expect listed.changes.map(change => "{change.oxide} {change.after.to_fixed(2)}")
    == ["CaO 1.00", "SiO2 1.98"]
}

test "an ingredient is dropped if it leaves nothing, loses a tie or rounds to 0" {
  recipe = "Gum = 5\n{clear}\nSlurry = 10\nTalc = 0.0004\nDolomite = 0\n[additions]\nGum = 1"
  expect reworked(recipe, Swap {}).dropped == ["Gum", "Slurry", "Talc"]
  expect reworked(recipe, Swap {}, 4).dropped == ["Gum", "Slurry"]
  expect reworked(recipe, swapping(["Talc"], ["Dolomite", "Slurry", "Gum"])).dropped
    == ["Gum", "Slurry"]
}

test "additions take no part in the match, and stay just as they were" {
  recipe = "{clear}\n[additions]\nWhiting = 7.123456789\nTalc = 0\nWhiting = 1"
  swap = swapping(["Whiting"], ["Wollastonite", "Talc"])
  result = reworked(recipe, swap, 0).recipe
  expect result.base == reworked(clear, swap, 0).recipe.base
  expect result.additions == studio(recipe).recipe.additions
}

fn additions_of(lines: Str) -> List<Dose> { studio("[additions]\n{lines}").recipe.additions }

test "a percentage becomes the weight that it stood for, since the base's total may change" {
  recipe = "{clear}\n[additions]\nTalc = 4%\nTalc = 4\nGum = 0%\nTalc = 0.00000001%"
  swap = each(swapping(["Whiting"], ["Wollastonite"]), Swap {})
  expect reworked(recipe, swap, each(0, 9)).recipe.additions
    == additions_of("Talc = 4.4\nTalc = 4\nGum = 0\nTalc = 0.000000011")
}

test "if no file could give that weight, a percentage of the new base may" {
  tiny = "Whiting = 0.000000005\nSilica = 0.000000005\n[additions]\nTalc = 3%"
  expect reworked(tiny, Swap {}, 9).recipe.additions == additions_of("Talc = 3%")
  expect reworked(tiny, swapping(["Silica"], ["Slurry"]), 9).recipe.additions
    == additions_of("Talc = 2%")
  huge = "Whiting = 9000000000\n[additions]\nTalc = 200%"
  expect reworked(huge, Swap {}).recipe.additions == additions_of("Talc = 200%")
}

test "a percentage whose weight can't be kept exactly is refused, and not rounded" {
  recipe =
    "Whiting = 50\nSilica = 6000\n[additions]\nGum = 1%\nTalc = {each("0.000000001", "9e9")}%"
  swap = swapping(["Whiting"], ["Wollastonite"])
  expect reworked(recipe, swap) fails SwapRefusal.weight_not_kept("Talc")
}

test "what's wrong with the recipe is refused before what's wrong with the swap" {
  swap = swapping(["Talc"], ["Flint"])
  expect reworked("{clear}\n[additions]\nRutile = 1", swap) fails Refusal.unknown_ingredient(
    "Rutile"
  )
  expect reworked("Silica = 1", swapping([], ["Whiting"])) fails Refusal.no_flux
  expect reworked("Chalk = 1", swapping(["Chalk"], ["Whiting"])) fails Refusal.unknown_ingredient(
    "Chalk"
  )
}

test "each doubtful analysis in the old recipe or on the list is pointed out once" {
  names = ["Unused", "Added", "Unchosen", "Gone", "Kept"]
  doubtful = names.map(name => "[ingredient {name}]\nbasis = raw\nloss = 0\nSiO2 = 50").join("\n")
  recipe = "{clear}\nKept = 1\nGone = 1\n[additions]\nAdded = 1\nKept = 1\n{doubtful}"
  found = reworked(recipe, swapping(["Gone"], ["Unchosen", "Kept"])).doubts
  expect found.map(doubt => doubt.ingredient) == ["Added", "Unchosen", "Gone", "Kept"]
}
