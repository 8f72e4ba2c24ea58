import ./catalog { Basis, Ingredient, Oxide, Percent, Weight }
import ./doses { Share }

fn ingredient(basis: Basis, loss: Percent, percentages: List<(Text, Percent)>) -> Ingredient {
  Ingredient { basis, loss, percentages: Map.of_pairs(percentages) }
}

// The molar masses are rounded so that the answers can be worked out by hand. 100 of whiting is a
// mole of CaO, 258 of kaolin a mole of Al2O3 and two of SiO2, and 556 of feldspar is
// K2O.Al2O3.6SiO2.
fn studio() -> Catalog {
  Catalog {
    oxides: Map.of_pairs([
      ("K2O", Oxide { molar_mass: 94, is_flux: true }),
      ("CaO", Oxide { molar_mass: 56, is_flux: true }),
      ("Al2O3", Oxide { molar_mass: 102, is_flux: false }),
      ("SiO2", Oxide { molar_mass: 60, is_flux: false }),
    ]),
    ingredients: Map.of_pairs([
      ("whiting", ingredient(:raw, 44, [("CaO", 56)])),
      ("whiting, as fired", ingredient(:fired, 44, [("CaO", 100)])),
      ("silica", ingredient(:raw, 0, [("SiO2", 100)])),
      ("kaolin", ingredient(:raw, 13.953, [("Al2O3", 39.535), ("SiO2", 46.512)])),
      ("feldspar", ingredient(:fired, 0, [("K2O", 16.906), ("Al2O3", 18.345), ("SiO2", 64.749)])),
      ("gum", ingredient(:fired, 100, [("CaO", 100)])),
      ("talc", ingredient(:raw, 5, [("SiO2", 63), ("MgO", 32)])),
    ]),
  }
}

fn base_of(lines: List<(Text, Weight)>) -> List<Portion> {
  lines.map(((ingredient, weight)) => Portion { ingredient, weight })
}

fn by_weight(lines: List<(Text, Weight)>) -> List<Dose> {
  lines.map(((ingredient, weight)) => Dose { ingredient, quantity: :weight(weight) })
}

fn shown(amounts: [Amount]) -> Text {
  amounts.map(amount => "{amount.oxide} {amount.moles.to_fixed(3)}").join(", ")
}

fn formula_of(lines: List<(Text, Weight)>) -> Text {
  shown(unity_formula(studio(), base_of(lines)))
}

test "Seger's cone 4 comes out as he gave it" {
  expect formula_of([("feldspar", 166.8), ("whiting", 70), ("kaolin", 51.6), ("silica", 108)])
    == "K2O 0.300, CaO 0.700, Al2O3 0.500, SiO2 4.000"
}

test "raw and fired analyses of one material give the same formula" {
  expect formula_of([(each("whiting", "whiting, as fired"), 100), ("silica", 120)])
    == "K2O 0.000, CaO 1.000, Al2O3 0.000, SiO2 2.000"
}

test "an ingredient that's listed twice counts twice" {
  expect formula_of([("silica", 60), ("whiting", 100), ("silica", 120)])
    == "K2O 0.000, CaO 1.000, Al2O3 0.000, SiO2 3.000"
}

test "the smallest and largest weights lose nothing" {
  expect formula_of([("whiting", 0.000000001), ("silica", 9_000_000_000)])
    == "K2O 0.000, CaO 1.000, Al2O3 0.000, SiO2 15000000000000000000.000"
}

test "a base with no flux is refused" {
  expect formula_of([]) fails :no_flux
  expect formula_of([("silica", 50), ("kaolin", 50)]) fails :no_flux
  expect formula_of([("silica", 50), ("whiting", 0)]) fails :no_flux
  expect formula_of([("silica", 50), ("gum", 50)]) fails :no_flux
}

test "an unknown name is refused, even if it weighs nothing" {
  expect formula_of([("whiting", 1), ("flint", each(0, 1))]) fails :unknown_ingredient("flint")
  expect formula_of([("whiting", 1), ("talc", 1)]) fails :unknown_oxide("talc", "MgO")
}

test "an unknown ingredient is the reason given, since it may be the missing flux" {
  expect formula_of([("silica", 1), ("witing", 1)]) fails :unknown_ingredient("witing")
}

fn lime_glaze_with(additions: List<(Text, Weight)>) -> Conversion {
  base = base_of([("whiting", 200), ("silica", 240)])
  convert(studio(), Recipe { base, additions: by_weight(additions) })
}

test "each addition is reported for one mole of the base's flux, with its loss counted" {
  glaze = lime_glaze_with([("whiting, as fired", 50), ("silica", 12)])
  expect shown(glaze.formula) == "K2O 0.000, CaO 1.000, Al2O3 0.000, SiO2 2.000"
  expect glaze.additions.map(addition => shown(addition.amounts)) == [
    "K2O 0.000, CaO 0.250, Al2O3 0.000, SiO2 0.000",
    "K2O 0.000, CaO 0.000, Al2O3 0.000, SiO2 0.100",
  ]
}

test "a flux among the additions doesn't rescue a base with none" {
  recipe = Recipe { base: base_of([("silica", 100)]), additions: by_weight([("whiting", 5)]) }
  expect convert(studio(), recipe) fails :no_flux
}

test "an unknown addition is refused" {
  expect lime_glaze_with([("rutile", 4)]) fails :unknown_ingredient("rutile")
  expect lime_glaze_with([("silica", 1), ("talc", 4)]) fails :unknown_oxide("talc", "MgO")
}

test "what's wrong with the base is the reason given, whatever is wrong with the additions" {
  additions = by_weight([(each("rutile", "talc"), 4)])
  expect convert(studio(), Recipe {
    base: base_of([("witing", 1)]),
    additions,
  }) fails :unknown_ingredient("witing")

  expect convert(studio(), Recipe { base: base_of([("silica", 1)]), additions }) fails :no_flux
}

// Adds two analyses that list other ingredients as oxides.
fn studio_with_lost_titles() -> Catalog {
  var catalog = studio()
  catalog.ingredients["zinc"] = ingredient(:raw, 0, [("ZnO", 100), ("tin", 0), ("gum", 1)])
  catalog.ingredients["tin"] = ingredient(:raw, 0, [("silica", 4)])
  catalog
}

test "the first line under a lost title is refused, even if it's 0 or is defined later" {
  catalog = studio_with_lost_titles()
  base = base_of([("whiting", 1)])
  expect convert(catalog, Recipe { base }) fails :lost_title("zinc", "tin")
  expect unity_formula(catalog, base) fails :lost_title("zinc", "tin")
}

test "an analysis that lists its own name needs a molar mass for it, even if it's unused" {
  var catalog = studio()
  base = base_of([("whiting", 1)])
  catalog.ingredients["ZnO"] = ingredient(:raw, 0, [("ZnO", 100)])
  expect unity_formula(catalog, base) fails :lost_title("ZnO", "ZnO")
  catalog.oxides["ZnO"] = Oxide { molar_mass: 81, is_flux: true }
  expect unity_formula(catalog, base) succeeds
}

test "a lost title is the reason given only if the recipe has nothing else wrong" {
  catalog = studio_with_lost_titles()
  expect convert(catalog, Recipe { base: base_of([("silica", 1)]) }) fails :no_flux
  expect convert(catalog, Recipe { base: base_of([("tin", 1)]) }) fails :unknown_oxide(
    "tin",
    "silica",
  )
  recipe = Recipe { base: base_of([("whiting", 1)]), additions: by_weight([("tin", 1)]) }
  expect convert(catalog, recipe) fails :unknown_oxide("tin", "silica")
}

table Stock     | label: Str {
  whiting       | "whiting"
  fired_whiting | "whiting, as fired"
  silica        | "silica"
  kaolin        | "kaolin"
  feldspar      | "feldspar"
  gum           | "gum"
}

type Grams = Weight where it <= 1_000_000

test "neither the order of the lines nor the size of the batch matters" (
  lines: List<(Stock, Grams)>,
  extra_batches: u8,
) {
  base = base_of([("feldspar", 1)])
    + lines.map(((stock, weight)) => Portion { ingredient: stock.label, weight })
  batches = Int(extra_batches) + 1
  scaled = base.reversed().map(portion => Portion { ..portion, weight: portion.weight * batches })
  expected = unity_formula(studio(), base)
  for i, amount in unity_formula(studio(), scaled) { expect amount.moles.equals(expected[i].moles) }
}

fn percentage_added(base: List<Portion>, ingredient: Str, share: Share) -> Addition {
  additions =
    by_weight([("kaolin", 1000)]) + [Dose { ingredient, quantity: :percent_of_base(share) }]
  convert(studio(), Recipe { base, additions }).additions[1]
}

test "a percentage is of the base's raw weight, without the other additions" {
  base = base_of([("whiting", 150), ("gum", 50), ("silica", 250), ("whiting", 50)])
  added = percentage_added(base, "whiting, as fired", 10)
  expect added.weight.to_fixed(0) == "50"
  expect shown(added.amounts) == "K2O 0.000, CaO 0.250, Al2O3 0.000, SiO2 0.000"
}

test "a percentage may stand for less or more than a Weight can hold" {
  least = percentage_added(base_of([("whiting", 0.000000001)]), "whiting", 0.1)
  expect least.weight.to_fixed(12) == "0.000000000001"
  expect least.amounts[1].moles.to_fixed(3) == "0.001"

  base = base_of([("whiting", 9_000_000_000), ("whiting", 9_000_000_000)])
  most = percentage_added(base, "whiting", 9_000_000_000)
  expect most.weight.to_fixed(0) == "1620000000000000000"
  expect most.amounts[1].moles.to_fixed(0) == "90000000"
}

test "a percentage's moles don't depend on the size of the batch" (
  lines: List<(Stock, Grams)>,
  added: Stock,
  share: Share,
  extra_batches: u8,
) {
  base = base_of([("feldspar", 1)])
    + lines.map(((stock, weight)) => Portion { ingredient: stock.label, weight })
  batches = Int(extra_batches) + 1
  scaled = base.map(portion => Portion { ..portion, weight: portion.weight * batches })
  expected = percentage_added(base, added.label, share).amounts
  for i, amount in percentage_added(scaled, added.label, share).amounts {
    expect amount.moles.equals(expected[i].moles)
  }
}
