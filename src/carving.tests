import ./letters { Letters }
import ./plaque { Plaque, row_width }
import ./sample_games { new_plaque }

fn rows(stone: Plaque) -> List<Text> {
  stone.cells.chunks(row_width).map(row => row.map(cell => cell.glyph).join(""))
}

test "an inscription is wrapped and centered, in capitals" {
  expect rows(new_plaque("  In memory of those who\tworked here"))
    == ["IN MEMORY OF THOSE WHO WORKED ", "             HERE             "]
}

test "a word that's longer than a row loses nothing" {
  expect rows(new_plaque("a".repeat(31) + " b"))
    == ["A".repeat(30), "             A B              "]
}

test "an accented letter counts as the plain one, and other marks count as nothing" {
  expect new_plaque("Zoë Bre\u{301}l, 1931 安").carved_letters() == Letters.in_text("zoebrel")
}

// Each plain letter, with the ways to type it that a reader would take for that letter.
const families: List<(Text, Text)> = [
  ("a", "aáàâäãåąǎạ"),
  ("d", "dďḍđ"),
  ("e", "eéèêëęěệ"),
  ("h", "hĥḥħℎℏ"),
  ("l", "lĺľļḷł"),
  ("o", "oóòôöõőơøǿ"),
  ("z", "zźżž"),
]

test "a letter counts as its plain one in either case, whatever marks it has" {
  (plain, family) = families[each(0..families.size)]
  extra_accent = each("", "\u{301}", "\u{323}\u{304}")
  for char in family.chars {
    for typed in ["{char}{extra_accent}", unicode.upper("{char}{extra_accent}")] {
      stone = Plaque.carve(typed)
      expect (typed, stone?.carved_letters()) == (typed, Letters.in_text(plain))
      expect rows(new_plaque(typed))[0].trim() == unicode.upper(unicode.nfkc(typed))
    }
  }
}

test "letters of their own, and other scripts, give no letter" {
  expect Plaque.carve(each("Ææ", "Ǽǽ", "Þþ", "Ðð", "Œœ", "Оо", "Ηη", "∅")) is none
}

test "a fraction, a power or an accent used as an apostrophe is carved as it was typed" {
  expect rows(new_plaque("O´Brien, aged 8½, 10²"))[0].trim() == "O´BRIEN, AGED 8½, 10²"
}

// These blocks have the fractions, powers, spacing accents, and styled letters and digits.
test "a character that gives the lichen no letter is carved as itself, in capitals" {
  (first, end) = each((0xa1, 0x3400), (0xfb00, 0x10000), (0x1d400, 0x1d800))
  for code in first..end {
    char = Char.of(u32(code)) else panic("none of these is a surrogate")
    if not unicode.is_printable(char) { continue }

    stone = new_plaque("a {char}")
    if stone.carved_letters().total() > 1 { continue }
    expect (code, unicode.nfc(rows(stone)[0].trim()))
      == (code, unicode.nfc(unicode.upper("a {char}")))
  }
}

test "a styled or joined letter is carved as the letters that it stands for" {
  expect rows(new_plaque("Ｒ𝐞ﬆ Ⅳ ĳ"))[0].trim() == "REST IV IJ"
}

test "control characters aren't carved" {
  expect rows(new_plaque("a\u{1b}\u{202e}b")) == rows(new_plaque("ab"))
}

test "an inscription needs a letter" { expect Plaque.carve(each("", " ", "1931!", "安息")) is none }

test "any inscription fills whole rows of bare stone" (inscription: Text) {
  cells = new_plaque("a {inscription}").cells
  expect cells.size % row_width == 0
  expect cells.all(cell => cell.surface is :bare)
}
