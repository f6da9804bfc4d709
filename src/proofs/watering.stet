// The terms and lemmas which show that adding up waterings comes to the same as doing them.
part of forecast

import ../plaque { cells_that_are, open_cells, part_in }

pub spec fn wetted(cells: [Cell], patch: Patch) -> Int {
  cells_that_are(part_in(cells, patch), :bare) + unfenced(cells, patch)
}

spec fn unfenced(cells: [Cell], patch: Patch) -> Int {
  cells_that_are(part_in(cells, patch), :scoured)
}

spec fn times_wetted(cells: [Cell], patch: Patch, letter: Int) -> Int {
  times_on(part_in(cells, patch), :bare, letter) + times_on(part_in(cells, patch), :scoured, letter)
}

pub spec fn Watering.is_of(self, cells: [Cell]) -> Bool {
  (@patch.index + 1) * plaque.patch_width <= cells.size
    and @wetted_cells == wetted(cells, @patch)
    and @unfenced_cells == unfenced(cells, @patch)
    and every letter in 0..26 {
      @wetted_letters.counts[letter] == times_wetted(cells, @patch, letter)
    }
}

pub spec fn Outlook.is_of(self, state: Game) -> Bool {
  cells = state.plaque.cells
  @next_visit == state.visit + 1
    and @care == state.care_today
    and @covered_cells == cells_that_are(cells, :covered)
    and @damp_cells == cells_that_are(cells, :damp)
    and @open_cells == open_cells(cells)
    and @growth == state.coming_growth()
    and every letter in 0..26 {
      @covered_letters.counts[letter] == times_on(cells, :covered, letter)
        and @covered_or_damp_letters.counts[letter]
          == times_on(cells, :covered, letter) + times_on(cells, :damp, letter)
    }
}

pub spec fn Outlook.is_sum_of(self, start: Outlook, added: [Watering]) -> Bool {
  @next_visit == start.next_visit
    and @covered_letters == start.covered_letters
    and @covered_cells == start.covered_cells
    and (if added.is_empty() { @care == start.care } else { @care is some(:water) })
    and @damp_cells == start.damp_cells + added.sum(one => one.wetted_cells)
    and @open_cells == start.open_cells + added.sum(one => one.unfenced_cells)
    and @growth == start.growth + 2 * added.size
    and every letter in 0..26 {
      @covered_or_damp_letters.counts[letter]
        == start.covered_or_damp_letters.counts[letter]
          + added.sum(one => one.wetted_letters.counts[letter])
    }
}

pub spec fn can_water(state: Game, patches: [Patch]) -> Bool {
  patches.size <= state.chores_left and every at, patch in patches {
    wetted(state.plaque.cells, patch) > 0 and not patches[..at].has(patch)
  }
}

spec fn is_wetted_at(after: [Cell], before: [Cell], patches: [Patch]) -> Bool {
  same_inscription(before, after) and every at, cell in before {
    is_named = any patch in patches { patch.holds(at) }
    after[at].surface
      == if is_named { game.after_chore(:water, cell.surface) } else { cell.surface }
  }
}

spec fn counts_add_up(after: [Cell], before: [Cell], patches: [Patch]) -> Bool {
  cells_that_are(after, :covered) == cells_that_are(before, :covered)
    and cells_that_are(after, :damp)
      == cells_that_are(before, :damp) + patches.sum(patch => wetted(before, patch))
    and open_cells(after) == open_cells(before) + patches.sum(patch => unfenced(before, patch))
    and every letter in 0..26 {
      times_on(after, :covered, letter) == times_on(before, :covered, letter)
        and times_on(after, :damp, letter)
          == times_on(before, :damp, letter)
            + patches.sum(patch => times_wetted(before, patch, letter))
    }
}

pub spec fn is_watered(after: Game, before: Game, patches: [Patch]) -> Bool {
  after.visit == before.visit
    and after.chores_left == before.chores_left - patches.size
    and after.coming_growth() == before.coming_growth() + 2 * patches.size
    and (if patches.is_empty() {
      after.care_today == before.care_today
    } else {
      after.care_today is some(:water)
    })
    and counts_add_up(after.plaque.cells, before.plaque.cells, patches)
}

spec fn is_wetted_once(after: [Cell], before: [Cell], patch: Patch) -> Bool {
  same_inscription(before, after) and every at, cell in before {
    after[at].surface
      == if patch.holds(at) { game.after_chore(:water, cell.surface) } else { cell.surface }
  }
}

proof fn count_one_watering(after: [Cell], before: [Cell], patch: Patch) {
  require is_wetted_once(after, before, patch)

  claim cells_that_are(after, :covered) == cells_that_are(before, :covered)
  claim cells_that_are(after, :damp) == cells_that_are(before, :damp) + wetted(before, patch)
  claim open_cells(after) == open_cells(before) + unfenced(before, patch)
  claim every letter in 0..26 {
    times_on(after, :covered, letter) == times_on(before, :covered, letter)
  }

  claim every letter in 0..26 {
    times_on(after, :damp, letter)
      == times_on(before, :damp, letter) + times_wetted(before, patch, letter)
  }

  if not before.is_empty() {
    count_one_watering(after[..after.size - 1], before[..before.size - 1], patch)
  }
}

proof fn count_one_more(
  after: [Cell],
  between: [Cell],
  before: [Cell],
  done: [Patch],
  patch: Patch,
) {
  require is_wetted_at(between, before, done), counts_add_up(between, before, done)
  require is_wetted_once(after, between, patch), not done.has(patch)

  claim is_wetted_at(after, before, done + [patch])
  claim counts_add_up(after, before, done + [patch])

  prove part_in(between, patch) == part_in(before, patch)

  count_one_watering(after, between, patch)
}

proof fn is_dry_until_watered(between: [Cell], before: [Cell], done: [Patch], patch: Patch) {
  require is_wetted_at(between, before, done)

  claim has_dry_cell(between, patch) == (wetted(before, patch) > 0 and not done.has(patch))
}

spec fn has_dry_cell(cells: [Cell], patch: Patch) -> Bool {
  any at, cell in cells { patch.holds(at) and cell.surface is :bare | :scoured }
}

pub spec fn are_waterings_of(added: [Watering], cells: [Cell], patches: [Patch]) -> Bool {
  added.size == patches.size
    and every at, one in added { one.patch == patches[at] and one.is_of(cells) }
}

proof fn sums_agree(added: [Watering], cells: [Cell], patches: [Patch]) {
  require are_waterings_of(added, cells, patches)

  claim added.sum(one => one.wetted_cells) == patches.sum(patch => wetted(cells, patch))
  claim added.sum(one => one.unfenced_cells) == patches.sum(patch => unfenced(cells, patch))
  claim every letter in 0..26 {
    added.sum(one => one.wetted_letters.counts[letter])
      == patches.sum(patch => times_wetted(cells, patch, letter))
  }

  if not added.is_empty() {
    sums_agree(added[..added.size - 1], cells, patches[..patches.size - 1])
  }
}

pub proof fn adding_is_doing(
  total: Outlook,
  start: Outlook,
  added: [Watering],
  after: Game,
  before: Game,
  patches: [Patch],
) {
  require total.is_of(after), start.is_of(before), is_watered(after, before, patches)
  require are_waterings_of(added, before.plaque.cells, patches)

  claim total.is_sum_of(start, added)

  sums_agree(added, before.plaque.cells, patches)
}

proof fn the_rest_are_bare(cells: [Cell]) {
  claim cells_that_are(cells, :bare) == cells.size - cells.count(cell => cell.surface is not :bare)
}
