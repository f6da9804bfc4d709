import random

test "each surface has its own texture, and wide glyphs keep the frame straight" {
  var carved = Plaque.carve("René, who fed the fires 安息") else panic("it has letters")
  var rng = random.new(1)
  carved.water(plaque.Patch { index: 1 })
  carved.grow(5, edit rng)
  carved.water(plaque.Patch { index: 2 })
  carved.scrub(plaque.Patch { index: 4 })
  expect draw(carved) == [
    "    ┌─── A ───┬─── B ───┬─── C ───┬─── D ───┬─── E ───┬─── F ────┐",
    "  1 │    R E N é▒,▒▒▒w▒h▒O~~~F~E~D~  T H E   F_I_R_E_S_  安息    │",
    "    └─────────┴─────────┴─────────┴─────────┴─────────┴──────────┘",
  ]
}
