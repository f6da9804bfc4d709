import random

test "each surface has its own texture, and wide glyphs keep the frame straight" {
  var carved = Plaque.carve("René, who fed the fires 安息") else panic("it has letters")
  var rng = random.new(1)
  carved.water(plaque.Patch { index: 1 })
  carved.grow(5, edit rng)
  carved.water(plaque.Patch { index: 2 })
  carved.scrub(plaque.Patch { index: 4 })
  expect draw(carved) == [
    "    ┌─── A ───┬─── B ───┬─── C ───┬─── D ───┬─── E ───┬─── F ────┐",
    "  1 │    R E N é▒,▒▒▒w▒h▒O~~~F~E~D~  T H E   F_I_R_E_S_  安息    │",
    "    └─────────┴─────────┴─────────┴─────────┴─────────┴──────────┘",
  ]
}

test "what's done to a wide glyph shows beneath it" {
  var carved = Plaque.carve("{"安息".repeat(7)} a") else panic("it has a letter")
  var rng = random.new(1)
  carved.water(plaque.Patch { index: 2 })
  carved.grow(5, edit rng)
  carved.water(plaque.Patch { index: 1 })
  carved.scrub(plaque.Patch { index: 4 })
  expect draw(carved)[1..3] == [
    "  1 │          ~~~~安息安息安息安息安息安息安息__A_____          │",
    "    │              ~~~~~~▒▒▒▒▒▒▒▒▒▒          __                  │",
  ]
}

test "a very wide glyph doesn't push the letters after it out of their patch" {
  lines = draw(Plaque.carve("श्री क्ष्मी स्त्री Ram") else panic("it has letters"))
  expect unicode.display_width(lines[1]) == unicode.display_width(lines[0])
}
