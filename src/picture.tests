import random
import ./sample_games { new_plaque, patch_for }

test "each surface has its own texture, and wide glyphs keep the frame straight" {
  var carved = new_plaque("René, who fed the fires 安息")
  var rng = random.new(1)
  carved.water(plaque.Patch { index: 1 })
  carved.grow(5, edit rng)
  carved.water(plaque.Patch { index: 2 })
  carved.scrub(plaque.Patch { index: 4 })
  expect draw(carved) == [
    "    ┌─── A ───┬─── B ───┬─── C ───┬─── D ───┬─── E ───┬─── F ────┐",
    "  1 │    R E N é▒,▒▒▒w▒h▒O~~~F~E~D~  T H E   F_I_R_E_S_  安息    │",
    "    └─────────┴─────────┴─────────┴─────────┴─────────┴──────────┘",
  ]
}

test "what's done to a wide glyph shows beneath it" {
  var carved = new_plaque("{"安息".repeat(7)} a")
  var rng = random.new(1)
  carved.water(plaque.Patch { index: 2 })
  carved.grow(5, edit rng)
  carved.water(plaque.Patch { index: 1 })
  carved.scrub(plaque.Patch { index: 4 })
  expect draw(carved)[1..3] == [
    "  1 │          ~~~~安息安息安息安息安息安息安息__A_____          │",
    "    │              ~~~~~~▒▒▒▒▒▒▒▒▒▒          __                  │",
  ]
}

test "a very wide glyph doesn't push the letters after it out of their patch" {
  lines = draw(new_plaque("श्री क्ष्मी स्त्री Ram"))
  expect unicode.display_width(lines[1]) == unicode.display_width(lines[0])
}

// These are from no columns wide to four.
const glyphs: List<Text> = ["a", "É", " ", "\u{301}", "安", "한", "น้ำ", "কো", "श्री", "स्त्री", "🌿"]

type GlyphIndex = Int where 0 <= it < 11

// What a terminal shows in each column between the sides of the frame.
fn columns(line: Str) -> List<Char> {
  inside = line.cut_text("│").1 else panic("it's a row")
  inside.trim_suffix("│").char_list().flat_map(char => List.filled(unicode.char_width(char), char))
}

// Reads each cell's surface from its second column, in its row or in an unnumbered line below.
fn surfaces_shown(lines: [Text]) -> List<Surface> {
  var shown = List<Surface>()
  for line in lines[1..lines.size - 1] {
    marks = columns(line)
    expect marks.size == 60
    if not line.trim_start().starts_with("│") { shown.grow_by(30, :bare) }
    for column in 0..30 {
      at = shown.size - 30 + column
      match marks[column * 2 + 1] {
        '~' => shown[at] = :damp
        '_' => shown[at] = :scoured
        '▒' => shown[at] = :covered
        else => {}
      }
    }
  }

  shown
}

test "in any script, each cell's surface shows in that cell's own columns" (
  written: List<GlyphIndex>,
  watered: u8,
  scrubbed: u8,
  seed: u8,
) {
  inscription = "a " + written.map(index => glyphs[index]).join("")
  var carved = new_plaque(inscription)
  var rng = random.new(seed)
  carved.grow(carved.cells.size / 3, edit rng)
  carved.water(patch_for(watered, carved))
  carved.scrub(patch_for(scrubbed, carved))
  expect surfaces_shown(draw(carved)) == carved.cells.map(cell => cell.surface)
  expect carved.cells.map(cell => cell.glyph.trim()).join("")
    == unicode.upper(unicode.nfc(inscription)).replace(" ", "")
}
