import ./sample_games { new_plaque }

test "patches are named by column and row" {
  plaque = new_plaque("a".repeat(60))
  patch = Patch { index: each(0..12) }
  expect plaque.patch_named(patch.name()) == patch
  expect plaque.patch_named("b2") == Patch { index: 7 }
}

test "there are no patches off the plaque" {
  name = each(
    "",
    "a",
    "a0",
    "a2",
    "g1",
    "1a",
    "é1",
    "a-1",
    "a9223372036854775807",
    "a99999999999999999999",
  )
  expect new_plaque("one row").patch_named(name) is none
}

// Each patch of the first row has letters of its own.
const alphabet = "abcdefghijklmnopqrstuvwxyzzzzz"

test "the lichen takes a watered patch first, however far away" (seed: u8) {
  var plaque = new_plaque(alphabet), rng = random.new(seed)
  for index in [0, 4] {
    plaque.water(Patch { index })
    plaque.grow(5, edit rng)
  }

  expect plaque.covered_letters() == Letters.in_text("abcde uvwxy")
}

test "left alone, it creeps from its edge, and not around the end of a row" (seed: u8) {
  var plaque = new_plaque("{"z".repeat(30)} {alphabet}"), rng = random.new(seed)
  plaque.water(Patch { index: 6 })
  for index in 0..2 { plaque.scrub(Patch { index }) }
  plaque.grow(8, edit rng)
  expect plaque.covered_letters() == Letters.in_text("abcdefgh")
}

test "scrubbing takes a patch's letters, and keeps the lichen off it" (seed: u8) {
  var plaque = new_plaque(alphabet), rng = random.new(seed)
  plaque.grow(30, edit rng)
  plaque.scrub(Patch { index: 1 })
  plaque.grow(30, edit rng)
  expect plaque.covered_letters().lacking_for(alphabet) == Letters.in_text("fghij")
  expect plaque.patches_with(5, [:scoured]) == [Patch { index: 1 }]
  expect plaque.patches_with(0, [:bare, :damp, :scoured]).is_empty()
}

test "no vigor is wasted while there's open stone" (seed: u8, vigor: u8) {
  var plaque = new_plaque(alphabet), rng = random.new(seed)
  plaque.scrub(Patch { index: 2 })
  plaque.grow(vigor, edit rng)
  expect plaque.lichen_size() == min(Int(vigor), 25)
}
