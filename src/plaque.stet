// The memorial plaque: an inscription carved on a grid of cells, some of them under the lichen.
part plaque/counting, plaque/growth

import random
import ./carving
import ./letters { Letter, Letters }

pub const patch_width = 5
pub const patches_per_row = 6
pub const row_width = patch_width * patches_per_row

pub type Chore = water | scrub

// A cell is damp after watering and scoured after scrubbing, until the next visit.
pub type Surface = bare | damp | scoured | covered

// `letter` is what the lichen gains by covering the glyph.
pub data Cell { glyph: Text = " ", letter: Letter? = none, surface: Surface = :bare }

// The cells are in reading order.
pub type Plaque { pub readonly cells: List<Cell> }

// Five cells side by side, which the player names by column and row, as in B2.
pub data Patch { index: Size }

pub spec fn Patch.holds(self, at: Int) -> Bool { at / patch_width == @index }

pub fn Patch.name(self) -> Text {
  "{letters.capital(@index % patches_per_row)}{@index / patches_per_row + 1}"
}

// Wraps and centers the inscription. Returns none if it has no letter that the lichen could use.
pub fn Plaque.carve(inscription: Str) -> Plaque? {
  var cells = List<Cell>()
  for line in carving.lines(inscription, row_width) {
    margin = row_width - line.size
    cells.grow_by(margin / 2, Cell {})
    for glyph in line { cells.push(Cell { glyph: glyph.text, letter: glyph.letter }) }
    cells.grow_by(margin - margin / 2, Cell {})
  }

  if cells.all(cell => cell.letter is none) { return none }
  Plaque { cells }
}

// Finds a patch by its name, such as B2 or b2.
pub fn Plaque.patch_named(self, name: Str) -> Patch? {
  column = try letters.letter_of(try name.get(0))
  row = try name[1..].parse_digits(10)
  if column >= patches_per_row or not (1 <= row <= @cells.size / row_width) { return none }
  Patch { index: (Int(row) - 1) * patches_per_row + column }
}

pub fn Plaque.last_patch(self) -> Patch { patch_at(@cells.size - 1) }

// The patches where the letter lies on one of those surfaces, in reading order.
pub fn Plaque.patches_with(self, letter: Letter, surfaces: [Surface]) -> List<Patch> {
  var patches = List<Patch>()
  for at, cell in @cells {
    if cell.letter == letter and surfaces.has(cell.surface) { patches.push(patch_at(at)) }
  }

  patches.dedup()
  patches
}

pub fn Plaque.cells_in(self, patch: Patch) -> [Cell] {
  @cells[patch.index * patch_width..(patch.index + 1) * patch_width]
}

fn patch_at(at: Size) -> Patch { Patch { index: at / patch_width } }

pub fn Plaque.water(edit self, patch: Patch) {
  claim same_inscription(old @cells, @cells)
  claim every at, before in old @cells {
    is_wetted = patch.holds(at) and before.surface is not :covered
    @cells[at].surface == if is_wetted { Surface.damp } else { before.surface }
  }

  claim gain(old @cells, @cells) == 0
  claim cells_that_are(@cells, :damp) <= cells_that_are(old @cells, :damp) + patch_width

  for at, edit cell in @cells {
    invariant cells_that_are(@cells, :damp)
      <= cells_that_are(old @cells, :damp) + part_in(old @cells[..at], patch).size

    if patch_at(at) == patch and cell.surface is not :covered { cell.surface = :damp }
  }
}

pub fn Plaque.scrub(edit self, patch: Patch) {
  claim same_inscription(old @cells, @cells)
  claim every at, before in old @cells {
    @cells[at].surface == if patch.holds(at) { Surface.scoured } else { before.surface }
  }

  claim gain(old @cells, @cells) == -cells_that_are(part_in(old @cells, patch), :covered)
  claim cells_that_are(@cells, :damp) <= cells_that_are(old @cells, :damp)

  for at, edit cell in @cells {
    invariant gain(old @cells, @cells)
      == -cells_that_are(part_in(old @cells[..at], patch), :covered)

    if patch_at(at) == patch { cell.surface = :scoured }
  }
}

// Ends the effects of watering and scrubbing.
pub fn Plaque.dry_out(edit self) {
  claim same_inscription(old @cells, @cells)
  claim every at, before in old @cells {
    @cells[at].surface == if before.surface is :covered { Surface.covered } else { Surface.bare }
  }

  claim gain(old @cells, @cells) == 0

  for edit cell in @cells {
    if cell.surface is not :covered { cell.surface = :bare }
  }
}

// Those of the cells that lie in the patch. They needn't reach to its end.
pub spec fn part_in(cells: [Cell], patch: Patch) -> [Cell] {
  start = patch.index * patch_width
  cells[min(start, cells.size)..min(start + patch_width, cells.size)]
}

pub spec fn same_inscription(before: [Cell], after: [Cell]) -> Bool {
  before.size == after.size and every at, cell in before {
    after[at].glyph == cell.glyph and after[at].letter == cell.letter
  }
}
