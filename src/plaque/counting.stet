// Counts the cells and the letters on each surface. The spec functions say the same for the claims,
// and share no code with the rest, so that one slip can't change both.
part of plaque

pub fn Plaque.carved_letters(self) -> Letters {
  var found = Letters {}
  for cell in @cells {
    if cell.letter is some(letter) { found.counts[letter] += 1 }
  }

  found
}

pub fn Plaque.covered_letters(self) -> Letters {
  claim every letter in 0..26 { result.counts[letter] == times_on(@cells, :covered, letter) }

  letters_on(@cells, :covered)
}

pub fn Plaque.lichen_size(self) -> Size { count_cells(@cells, :covered) }

pub fn letters_on(cells: [Cell], surface: Surface) -> Letters {
  claim every letter in 0..26 { result.counts[letter] == times_on(cells, surface, letter) }

  var found = Letters {}
  for cell in cells {
    if cell.surface == surface and cell.letter is some(letter) { found.counts[letter] += 1 }
  }

  found
}

pub fn count_cells(cells: [Cell], surface: Surface) -> Size {
  claim result == cells_that_are(cells, surface)

  cells.count(cell => cell.surface == surface)
}

pub spec fn times_on(cells: [Cell], surface: Surface, letter: Int) -> Int {
  cells.count(cell => cell.surface == surface and cell.letter is some(carved) and carved == letter)
}

pub spec fn cells_that_are(cells: [Cell], surface: Surface) -> Int {
  cells.count(cell => cell.surface == surface)
}

// The cells that the lichen may grow on.
pub spec fn open_cells(cells: [Cell]) -> Int {
  cells_that_are(cells, :bare) + cells_that_are(cells, :damp)
}

pub spec fn gain(before: [Cell], after: [Cell]) -> Int {
  cells_that_are(after, :covered) - cells_that_are(before, :covered)
}
