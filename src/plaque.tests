fn carved(inscription: Str) -> Plaque { Plaque.carve(inscription) else panic("it has letters") }

fn rows(plaque: Plaque) -> List<Text> {
  plaque.cells.chunks(row_width).map(row => row.map(cell => cell.glyph).join(""))
}

test "an inscription is wrapped and centered, in capitals" {
  expect rows(carved("  In memory of those who\tworked here"))
    == ["IN MEMORY OF THOSE WHO WORKED ", "             HERE             "]
}

test "a word that's longer than a row loses nothing" {
  expect rows(carved("a".repeat(31) + " b")) == ["A".repeat(30), "             A B              "]
}

test "an accented letter counts as the plain one, and other marks count as nothing" {
  expect carved("Zoë Bre\u{301}l, 1931 安").carved_letters() == Letters.in_text("zoebrel")
}

test "control characters aren't carved" {
  expect rows(carved("a\u{1b}\u{202e}b")) == rows(carved("ab"))
}

test "an inscription needs a letter" { expect Plaque.carve(each("", " ", "1931!", "安息")) is none }

test "any inscription fills whole rows" (inscription: Text) {
  expect carved("a {inscription}").cells.size % row_width == 0
}

test "patches are named by column and row" {
  plaque = carved("a".repeat(60))
  patch = Patch { index: each(0..12) }
  expect plaque.patch_named(patch.name()) == patch
  expect plaque.patch_named("b2") == Patch { index: 7 }
}

test "there are no patches off the plaque" {
  name = each(
    "",
    "a",
    "a0",
    "a2",
    "g1",
    "1a",
    "é1",
    "a-1",
    "a9223372036854775807",
    "a99999999999999999999",
  )
  expect carved("one row").patch_named(name) is none
}
