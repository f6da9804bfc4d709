// Turns text in any script into capital glyphs, each of which fits in a cell of the plaque.
import unicode
import ./letters { Letter }

pub const cell_columns = 2  // How wide a cell is on the screen.

// `letter` is the plain letter that it counts as, so it's E for É, and none for a digit.
pub data Glyph { text: Text = " ", letter: Letter? = none }

// Wraps the inscription. A word that's longer than a row carries on in the next.
pub fn lines(inscription: Str, row_width: Int) -> List<List<Glyph>> {
  var wrapped = List<List<Glyph>>()
  for word in carved_words(inscription) {
    for piece in word.chunks(row_width) {
      if edit wrapped.last() is some(line) and line.size + 1 + piece.size <= row_width {
        line.push(Glyph {})
        line.extend(piece)
      } else {
        wrapped.push(copy piece)
      }
    }
  }

  wrapped
}

// The letter that the text would give, if it would be carved as just one cell.
pub fn carved_letter(text: Str) -> Letter? {
  words = carved_words(text)
  [[glyph]] = words else return none
  glyph.letter
}

fn carved_words(inscription: Str) -> List<List<Glyph>> {
  var visible = ""
  for char in inscription.chars {
    if char.is_space() or unicode.is_printable(char) { visible.add(as_carved(char)) }
  }

  capitals = unicode.upper(unicode.nfc(visible))
  unicode.words(capitals).map(word => glyphs_in(word).map(glyph => read_glyph(glyph)))
}

// A styled or joined letter, such as Ｒ or ﬆ, is carved plain, so that the lichen can use it.
// Anything else stays as it is, since its plain form may mean something else: 10² would be 102.
fn as_carved(char: Char) -> Text {
  plain = unicode.nfkc("{char}")
  has_letter = unicode.nfd(unicode.upper(plain)).chars.any(part => plain_letter(part) is not none)
  if has_letter { plain } else { "{char}" }
}

// A character that's wider than a cell, such as a Hindi conjunct, carries on in the next.
fn glyphs_in(word: Str) -> List<Text> {
  var glyphs = List<Text>()
  for grapheme in unicode.graphemes(word) {
    var glyph = ""
    for char in grapheme.chars {
      width = unicode.char_width(char)
      if not glyph.is_empty()
          and width > 0
          and unicode.display_width("{glyph}{char}") > cell_columns {
        glyphs.push(replace(edit glyph, ""))
      }

      glyph.push_char(char)
    }

    glyphs.push(glyph)
  }

  glyphs
}

fn read_glyph(glyph: Str) -> Glyph {
  base = unicode.nfd(glyph).chars.first() else panic("a glyph isn't empty")
  Glyph { text: glyph, letter: plain_letter(base) }
}

// Takes a capital whose accents have been split off. Unicode doesn't split off a stroke.
fn plain_letter(capital: Char) -> Letter? {
  letters.letter_of(match capital {
    'Ø' => 'O'
    'Ł' => 'L'
    'Đ' => 'D'
    'Ħ' => 'H'
    else => try u8.of(Int(capital))
  })
}
