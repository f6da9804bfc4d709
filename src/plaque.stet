// The memorial plaque: an inscription carved on a grid of cells, some of them under the lichen.
import unicode
import ./letters { Letter, Letters }

pub const patch_width = 5
pub const patches_per_row = 6
pub const row_width = patch_width * patches_per_row

// A cell is damp after watering and scoured after scrubbing, until the next visit.
pub type Surface = bare | damp | scoured | covered

// `letter` is what the lichen gains by covering the glyph, so it's E for É, and none for a digit.
pub data Cell { glyph: Text = " ", letter: Letter? = none, surface: Surface = :bare }

// The cells are in reading order.
pub type Plaque { pub readonly cells: List<Cell> }

// Five cells side by side, which the player names by column and row, as in B2.
pub data Patch { index: Size }

pub fn Patch.name(self) -> Text {
  "{letters.capital(@index % patches_per_row)}{@index / patches_per_row + 1}"
}

// Wraps and centers the inscription. Returns none if it has no letter that the lichen could use.
pub fn Plaque.carve(inscription: Str) -> Plaque? {
  var cells = List<Cell>()
  for line in wrapped(carved_words(inscription)) {
    margin = row_width - line.size
    cells.grow_by(margin / 2, Cell {})
    cells.extend(line)
    cells.grow_by(margin - margin / 2, Cell {})
  }

  if cells.all(cell => cell.letter is none) { return none }
  Plaque { cells }
}

fn carved_words(inscription: Str) -> List<List<Cell>> {
  var visible = ""
  for char in inscription.chars {
    if char.is_space() or unicode.is_printable(char) { visible.push_char(char) }
  }

  capitals = unicode.upper(unicode.nfkc(visible))
  unicode.words(capitals).map(word => unicode.graphemes(word).map(glyph => carved_cell(glyph)))
}

fn carved_cell(glyph: Str) -> Cell {
  Cell { glyph, letter: letters.letter_of(unicode.nfd(glyph)[0]) }
}

// A word that's longer than a row carries on in the next.
fn wrapped(words: [List<Cell>]) -> List<List<Cell>> {
  var lines = List<List<Cell>>()
  for word in words {
    for piece in word.chunks(row_width) {
      if edit lines.last() is some(line) and line.size + 1 + piece.size <= row_width {
        line.push(Cell {})
        line.extend(piece)
      } else {
        lines.push(copy piece)
      }
    }
  }

  lines
}

// Finds a patch by its name, such as B2 or b2.
pub fn Plaque.patch_named(self, name: Str) -> Patch? {
  column = try letters.letter_of(try name.get(0))
  row = try name[1..].parse_digits(10)
  if column >= patches_per_row or not (1 <= row <= @cells.size / row_width) { return none }
  Patch { index: (Int(row) - 1) * patches_per_row + column }
}

pub fn Plaque.carved_letters(self) -> Letters {
  var found = Letters {}
  for cell in @cells {
    if cell.letter is some(letter) { found.counts[letter] += 1 }
  }

  found
}
