// The memorial plaque: an inscription carved on a grid of cells, some of them under the lichen.
import random
import ./carving
import ./letters { Letter, Letters }

pub const patch_width = 5
pub const patches_per_row = 6
pub const row_width = patch_width * patches_per_row

pub type Chore = water | scrub

// A cell is damp after watering and scoured after scrubbing, until the next visit.
pub type Surface = bare | damp | scoured | covered

// `letter` is what the lichen gains by covering the glyph.
pub data Cell { glyph: Text = " ", letter: Letter? = none, surface: Surface = :bare }

// The cells are in reading order.
pub type Plaque { pub readonly cells: List<Cell> }

// Five cells side by side, which the player names by column and row, as in B2.
pub data Patch { index: Size }

pub spec fn Patch.holds(self, at: Int) -> Bool { at / patch_width == @index }

pub fn Patch.name(self) -> Text {
  "{letters.capital(@index % patches_per_row)}{@index / patches_per_row + 1}"
}

// Wraps and centers the inscription. Returns none if it has no letter that the lichen could use.
pub fn Plaque.carve(inscription: Str) -> Plaque? {
  var cells = List<Cell>()
  for line in carving.lines(inscription, row_width) {
    margin = row_width - line.size
    cells.grow_by(margin / 2, Cell {})
    for glyph in line { cells.push(Cell { glyph: glyph.text, letter: glyph.letter }) }
    cells.grow_by(margin - margin / 2, Cell {})
  }

  if cells.all(cell => cell.letter is none) { return none }
  Plaque { cells }
}

// Finds a patch by its name, such as B2 or b2.
pub fn Plaque.patch_named(self, name: Str) -> Patch? {
  column = try letters.letter_of(try name.get(0))
  row = try name[1..].parse_digits(10)
  if column >= patches_per_row or not (1 <= row <= @cells.size / row_width) { return none }
  Patch { index: (Int(row) - 1) * patches_per_row + column }
}

pub fn Plaque.last_patch(self) -> Patch { patch_at(@cells.size - 1) }

pub fn Plaque.carved_letters(self) -> Letters {
  var found = Letters {}
  for cell in @cells {
    if cell.letter is some(letter) { found.counts[letter] += 1 }
  }

  found
}

pub fn Plaque.covered_letters(self) -> Letters {
  claim every letter in 0..26 { result.counts[letter] == times_on(@cells, :covered, letter) }

  letters_on(@cells, :covered)
}

pub spec fn times_on(cells: [Cell], surface: Surface, letter: Int) -> Int {
  cells.count(cell => cell.surface == surface and cell.letter is some(carved) and carved == letter)
}

pub fn letters_on(cells: [Cell], surface: Surface) -> Letters {
  claim every letter in 0..26 { result.counts[letter] == times_on(cells, surface, letter) }

  var found = Letters {}
  for cell in cells {
    if cell.surface == surface and cell.letter is some(letter) { found.counts[letter] += 1 }
  }

  found
}

pub spec fn cells_that_are(cells: [Cell], surface: Surface) -> Int {
  cells.count(cell => cell.surface == surface)
}

pub fn count_cells(cells: [Cell], surface: Surface) -> Size {
  claim result == cells_that_are(cells, surface)

  cells.count(cell => cell.surface == surface)
}

// The cells that the lichen may grow on.
pub spec fn open_cells(cells: [Cell]) -> Int {
  cells_that_are(cells, :bare) + cells_that_are(cells, :damp)
}

pub spec fn gain(before: [Cell], after: [Cell]) -> Int {
  cells_that_are(after, :covered) - cells_that_are(before, :covered)
}

pub fn Plaque.lichen_size(self) -> Size { count_cells(@cells, :covered) }

// The patches where the letter lies on one of those surfaces, in reading order.
pub fn Plaque.patches_with(self, letter: Letter, surfaces: [Surface]) -> List<Patch> {
  var patches = List<Patch>()
  for at, cell in @cells {
    if cell.letter == letter and surfaces.has(cell.surface) { patches.push(patch_at(at)) }
  }

  patches.dedup()
  patches
}

pub fn Plaque.cells_in(self, patch: Patch) -> [Cell] {
  @cells[patch.index * patch_width..(patch.index + 1) * patch_width]
}

// Those of the cells that lie in the patch. They needn't reach to its end.
pub spec fn part_in(cells: [Cell], patch: Patch) -> [Cell] {
  start = patch.index * patch_width
  cells[min(start, cells.size)..min(start + patch_width, cells.size)]
}

fn patch_at(at: Size) -> Patch { Patch { index: at / patch_width } }

pub spec fn same_inscription(before: [Cell], after: [Cell]) -> Bool {
  before.size == after.size and every at, cell in before {
    after[at].glyph == cell.glyph and after[at].letter == cell.letter
  }
}

pub fn Plaque.water(edit self, patch: Patch) {
  claim same_inscription(old @cells, @cells)
  claim every at, before in old @cells {
    is_wetted = patch.holds(at) and before.surface is not :covered
    @cells[at].surface == if is_wetted { Surface.damp } else { before.surface }
  }

  claim gain(old @cells, @cells) == 0
  claim cells_that_are(@cells, :damp) <= cells_that_are(old @cells, :damp) + patch_width

  for at, edit cell in @cells {
    invariant cells_that_are(@cells, :damp)
      <= cells_that_are(old @cells, :damp) + part_in(old @cells[..at], patch).size

    if patch_at(at) == patch and cell.surface is not :covered { cell.surface = :damp }
  }
}

pub fn Plaque.scrub(edit self, patch: Patch) {
  claim same_inscription(old @cells, @cells)
  claim every at, before in old @cells {
    @cells[at].surface == if patch.holds(at) { Surface.scoured } else { before.surface }
  }

  claim gain(old @cells, @cells) == -cells_that_are(part_in(old @cells, patch), :covered)
  claim cells_that_are(@cells, :damp) <= cells_that_are(old @cells, :damp)

  for at, edit cell in @cells {
    invariant gain(old @cells, @cells)
      == -cells_that_are(part_in(old @cells[..at], patch), :covered)

    if patch_at(at) == patch { cell.surface = :scoured }
  }
}

// Covers `vigor` more cells, or as many as are open.
pub fn Plaque.grow(edit self, vigor: Size, edit rng: random.Rng) {
  claim same_inscription(old @cells, @cells)
  claim only_spread(old @cells, @cells)
  claim damp_came_first(old @cells, @cells)
  claim gain(old @cells, @cells) == min(vigor, open_cells(old @cells))
  claim cells_that_are(@cells, :damp) == max(cells_that_are(old @cells, :damp) - vigor, 0)

  for grown in 0..vigor {
    invariant gain(old @cells, @cells) == grown
    invariant open_cells(@cells) == open_cells(old @cells) - grown

    at = next_foothold(@cells, edit rng) else return
    @cells[at].surface = :covered
  }
}

// No lichen was lost, and none grew on a scoured cell.
pub spec fn only_spread(before: [Cell], after: [Cell]) -> Bool {
  before.size == after.size and every at, cell in before {
    after[at].surface == cell.surface
      or (cell.surface is :bare | :damp and after[at].surface is :covered)
  }
}

// A dry cell was only covered if no damp one was left.
pub spec fn damp_came_first(before: [Cell], after: [Cell]) -> Bool {
  before.size == after.size
    and (every cell in after { cell.surface is not :damp } or every at, cell in before {
      if cell.surface is :bare { after[at].surface is :bare }
    })
}

// The lichen takes damp cells first, and then creeps out from its edge. If it's fenced in or
// scrubbed away, a spore settles somewhere new.
fn next_foothold(cells: [Cell], edit rng: random.Rng) -> Size? {
  claim if result is some(at) {
    at < cells.size
      and (cells[at].surface is :damp
        or (cells[at].surface is :bare and every cell in cells { cell.surface is not :damp }))
  }

  claim if result is none { open_cells(cells) == 0 }

  pick(cells, edit rng, at => cells[at].surface is :damp)
    else pick(cells, edit rng, at => cells[at].surface is :bare and touches_lichen(cells, at))
    else pick(cells, edit rng, at => cells[at].surface is :bare)
}

// A carved letter holds the rain, so it's likelier to be picked than blank stone.
fn pick(cells: [Cell], edit rng: random.Rng, is_wanted: fn(Size) -> Bool) -> Size? {
  claim if result is some(at) { at < cells.size and is_wanted(at) }
  claim if result is none {
    every at in 0..cells.size { not is_wanted(at) }
  }

  var tickets = List<Size>()
  for at, cell in cells {
    invariant every ticket in tickets { ticket < at and is_wanted(ticket) }

    if is_wanted(at) {
      tickets.grow_by(if cell.letter is none { 1 } else { 3 }, at)
    }
  }

  if tickets.is_empty() { return none }
  tickets[rng.below(tickets.size)]
}

fn touches_lichen(cells: [Cell], at: Size) -> Bool {
  column = at % row_width
  (column > 0 and has_lichen(cells, at - 1))
    or (column < row_width - 1 and has_lichen(cells, at + 1))
    or has_lichen(cells, at - row_width)
    or has_lichen(cells, at + row_width)
}

fn has_lichen(cells: [Cell], at: Int) -> Bool {
  cells.get(at) is some(cell) and cell.surface is :covered
}

// Ends the effects of watering and scrubbing.
pub fn Plaque.dry_out(edit self) {
  claim same_inscription(old @cells, @cells)
  claim every at, before in old @cells {
    @cells[at].surface == if before.surface is :covered { Surface.covered } else { Surface.bare }
  }

  claim gain(old @cells, @cells) == 0

  for edit cell in @cells {
    if cell.surface is not :covered { cell.surface = :bare }
  }
}
