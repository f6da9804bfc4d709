import ./sample_games { new_plaque }

fn rows(plaque: Plaque) -> List<Text> {
  plaque.cells.chunks(row_width).map(row => row.map(cell => cell.glyph).join(""))
}

test "an inscription is wrapped and centered, in capitals" {
  expect rows(new_plaque("  In memory of those who\tworked here"))
    == ["IN MEMORY OF THOSE WHO WORKED ", "             HERE             "]
}

test "a word that's longer than a row loses nothing" {
  expect rows(new_plaque("a".repeat(31) + " b"))
    == ["A".repeat(30), "             A B              "]
}

test "an accented letter counts as the plain one, and other marks count as nothing" {
  expect new_plaque("Zoë Bre\u{301}l, 1931 安").carved_letters() == Letters.in_text("zoebrel")
}

// Each plain letter, with the ways to type it that a reader would take for that letter.
const families: List<(Text, Text)> = [
  ("a", "aáàâäãåąǎạ"),
  ("d", "dďḍđ"),
  ("e", "eéèêëęěệ"),
  ("h", "hĥḥħℎℏ"),
  ("l", "lĺľļḷł"),
  ("o", "oóòôöõőơøǿ"),
  ("z", "zźżž"),
]

test "a letter counts as its plain one in either case, whatever marks it has" {
  (plain, family) = families[each(0..families.size)]
  extra_accent = each("", "\u{301}", "\u{323}\u{304}")
  for char in family.chars {
    for typed in ["{char}{extra_accent}", unicode.upper("{char}{extra_accent}")] {
      stone = Plaque.carve(typed)
      expect (typed, stone?.carved_letters()) == (typed, Letters.in_text(plain))
      expect rows(new_plaque(typed))[0].trim() == unicode.upper(unicode.nfkc(typed))
    }
  }
}

test "letters of their own, and other scripts, give no letter" {
  expect Plaque.carve(each("Ææ", "Ǽǽ", "Þþ", "Ðð", "Œœ", "Оо", "Ηη", "∅")) is none
}

test "a fraction, a power or an accent used as an apostrophe is carved as it was typed" {
  expect rows(new_plaque("O´Brien, aged 8½, 10²"))[0].trim() == "O´BRIEN, AGED 8½, 10²"
}

// These blocks have the fractions, powers, spacing accents, and styled letters and digits.
test "a character that gives the lichen no letter is carved as itself, in capitals" {
  (first, end) = each((0xa1, 0x3400), (0xfb00, 0x10000), (0x1d400, 0x1d800))
  for code in first..end {
    char = Char.of(u32(code)) else panic("none of these is a surrogate")
    if not unicode.is_printable(char) { continue }

    stone = new_plaque("a {char}")
    if stone.carved_letters().total() > 1 { continue }
    expect (code, unicode.nfc(rows(stone)[0].trim()))
      == (code, unicode.nfc(unicode.upper("a {char}")))
  }
}

test "a styled or joined letter is carved as the letters that it stands for" {
  expect rows(new_plaque("Ｒ𝐞ﬆ Ⅳ ĳ"))[0].trim() == "REST IV IJ"
}

test "control characters aren't carved" {
  expect rows(new_plaque("a\u{1b}\u{202e}b")) == rows(new_plaque("ab"))
}

test "an inscription needs a letter" { expect Plaque.carve(each("", " ", "1931!", "安息")) is none }

test "any inscription fills whole rows of bare stone" (inscription: Text) {
  cells = new_plaque("a {inscription}").cells
  expect cells.size % row_width == 0
  expect cells.all(cell => cell.surface is :bare)
}

test "patches are named by column and row" {
  plaque = new_plaque("a".repeat(60))
  patch = Patch { index: each(0..12) }
  expect plaque.patch_named(patch.name()) == patch
  expect plaque.patch_named("b2") == Patch { index: 7 }
}

test "there are no patches off the plaque" {
  name = each(
    "",
    "a",
    "a0",
    "a2",
    "g1",
    "1a",
    "é1",
    "a-1",
    "a9223372036854775807",
    "a99999999999999999999",
  )
  expect new_plaque("one row").patch_named(name) is none
}

// Each patch of the first row has letters of its own.
const alphabet = "abcdefghijklmnopqrstuvwxyzzzzz"

test "the lichen takes a watered patch first, however far away" (seed: u8) {
  var plaque = new_plaque(alphabet), rng = random.new(seed)
  for index in [0, 4] {
    plaque.water(Patch { index })
    plaque.grow(5, edit rng)
  }

  expect plaque.covered_letters() == Letters.in_text("abcde uvwxy")
}

test "left alone, it creeps from its edge, and not around the end of a row" (seed: u8) {
  var plaque = new_plaque("{"z".repeat(30)} {alphabet}"), rng = random.new(seed)
  plaque.water(Patch { index: 6 })
  for index in 0..2 { plaque.scrub(Patch { index }) }
  plaque.grow(8, edit rng)
  expect plaque.covered_letters() == Letters.in_text("abcdefgh")
}

test "scrubbing takes a patch's letters, and keeps the lichen off it" (seed: u8) {
  var plaque = new_plaque(alphabet), rng = random.new(seed)
  plaque.grow(30, edit rng)
  plaque.scrub(Patch { index: 1 })
  plaque.grow(30, edit rng)
  expect plaque.covered_letters().lacking_for(alphabet) == Letters.in_text("fghij")
  expect plaque.patches_with(5, [:scoured]) == [Patch { index: 1 }]
  expect plaque.patches_with(0, [:bare, :damp, :scoured]).is_empty()
}

test "no vigor is wasted while there's open stone" (seed: u8, vigor: u8) {
  var plaque = new_plaque(alphabet), rng = random.new(seed)
  plaque.scrub(Patch { index: 2 })
  plaque.grow(vigor, edit rng)
  expect plaque.lichen_size() == min(Int(vigor), 25)
}
