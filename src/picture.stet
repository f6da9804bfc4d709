// Draws the plaque as lines of text. Each cell is two columns wide.
import unicode
import ./carving { cell_columns }
import ./letters
import ./plaque { Cell, Plaque, Surface, patch_width, patches_per_row, row_width }

pub const legend = "a▒ lichen    A  bare    A~ watered    A_ scrubbed"

pub fn draw(carved: Plaque) -> List<Text> {
  label_width = "{carved.cells.size / row_width}".size + 2
  margin = " ".repeat(label_width)
  headings = List.filled_by(patches_per_row, column => {
    unicode.center(" {letters.capital(column)} ", patch_width * cell_columns - 1, '─')
  })

  var lines: List<Text> = ["{margin} ┌{headings.join("┬")}─┐"]
  for index, row in carved.cells.chunks(row_width).list() {
    label = "{index + 1}".pad_start(label_width)
    lines.push("{label} │{row.map(cell => draw_cell(cell)).join("")}│")
    if row.any(cell => hides_texture(cell)) {
      lines.push("{margin} │{row.map(cell => draw_beneath(cell)).join("")}│")
    }
  }

  footings = List.filled(patches_per_row, "─".repeat(patch_width * cell_columns - 1))
  lines.push("{margin} └{footings.join("┴")}─┘")
  lines
}

fn draw_cell(cell: Cell) -> Text {
  glyph = if cell.surface is :covered { unicode.lower(cell.glyph) } else { cell.glyph }
  unicode.pad_end(glyph.trim(), cell_columns, texture(cell.surface))
}

// A glyph that fills its cell leaves no room for the texture, which goes on a line beneath.
fn hides_texture(cell: Cell) -> Bool {
  cell.surface is not :bare and unicode.display_width(cell.glyph) >= cell_columns
}

fn draw_beneath(cell: Cell) -> Text {
  mark = if hides_texture(cell) { texture(cell.surface) } else { ' ' }
  "{mark}".repeat(cell_columns)
}

table texture(surface: Surface) -> Char {
  :bare    => ' '
  :damp    => '~'
  :scoured => '_'
  :covered => '▒'
}
