// How the lichen spreads over the plaque.
part of plaque

// Covers `vigor` more cells, or as many as are open.
pub fn Plaque.grow(edit self, vigor: Size, edit rng: random.Rng) {
  claim same_inscription(old @cells, @cells)
  claim only_spread(old @cells, @cells)
  claim damp_came_first(old @cells, @cells)
  claim gain(old @cells, @cells) == min(vigor, open_cells(old @cells))
  claim cells_that_are(@cells, :damp) == max(cells_that_are(old @cells, :damp) - vigor, 0)

  for grown in 0..vigor {
    invariant gain(old @cells, @cells) == grown
    invariant open_cells(@cells) == open_cells(old @cells) - grown

    at = next_foothold(@cells, edit rng) else return
    @cells[at].surface = :covered
  }
}

// The lichen takes damp cells first, and then creeps out from its edge. If it's fenced in or
// scrubbed away, a spore settles somewhere new.
fn next_foothold(cells: [Cell], edit rng: random.Rng) -> Size? {
  claim if result is some(at) {
    at < cells.size
      and (cells[at].surface is :damp
        or (cells[at].surface is :bare and every cell in cells { cell.surface is not :damp }))
  }

  claim if result is none { open_cells(cells) == 0 }

  pick(cells, edit rng, at => cells[at].surface is :damp)
    else pick(cells, edit rng, at => cells[at].surface is :bare and touches_lichen(cells, at))
    else pick(cells, edit rng, at => cells[at].surface is :bare)
}

// A carved letter holds the rain, so it's likelier to be picked than blank stone.
fn pick(cells: [Cell], edit rng: random.Rng, is_wanted: fn(Size) -> Bool) -> Size? {
  claim if result is some(at) { at < cells.size and is_wanted(at) }
  claim if result is none {
    every at in 0..cells.size { not is_wanted(at) }
  }

  var tickets = List<Size>()
  for at, cell in cells {
    invariant every ticket in tickets { ticket < at and is_wanted(ticket) }

    if is_wanted(at) {
      tickets.grow_by(if cell.letter is none { 1 } else { 3 }, at)
    }
  }

  if tickets.is_empty() { return none }
  tickets[rng.below(tickets.size)]
}

fn touches_lichen(cells: [Cell], at: Size) -> Bool {
  column = at % row_width
  (column > 0 and has_lichen(cells, at - 1))
    or (column < row_width - 1 and has_lichen(cells, at + 1))
    or has_lichen(cells, at - row_width)
    or has_lichen(cells, at + row_width)
}

fn has_lichen(cells: [Cell], at: Int) -> Bool {
  cells.get(at) is some(cell) and cell.surface is :covered
}

// No lichen was lost, and none grew on a scoured cell.
pub spec fn only_spread(before: [Cell], after: [Cell]) -> Bool {
  before.size == after.size and every at, cell in before {
    after[at].surface == cell.surface
      or (cell.surface is :bare | :damp and after[at].surface is :covered)
  }
}

// A dry cell was only covered if no damp one was left.
pub spec fn damp_came_first(before: [Cell], after: [Cell]) -> Bool {
  before.size == after.size
    and (every cell in after { cell.surface is not :damp } or every at, cell in before {
      if cell.surface is :bare { after[at].surface is :bare }
    })
}
