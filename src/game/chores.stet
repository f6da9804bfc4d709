// Watering and scrubbing.
part of game

pub const chores_per_visit = 3
pub const growth_per_watering = 2

pub type Refusal = out_of_daylight | already_done | already_covered | no_more_visits

pub fn Game.tend(edit self, chore: Chore, patch: Patch) {
  claim if fails { identical(self, old self) }
  claim @first_words == old @first_words
  claim same_inscription(old @plaque.cells, @plaque.cells)

  // Watering wets the patch's open stone, scrubbing clears and fences it, and nothing else changes.
  // So the lichen loses only what's scrubbed.
  claim if succeeds {
    every at, before in old @plaque.cells {
      @plaque.cells[at].surface
        == if patch.holds(at) { after_chore(chore, before.surface) } else { before.surface }
    }
  }

  // A watering wets one patch's five cells at most.
  claim cells_that_are(@plaque.cells, :damp)
    <= cells_that_are(old @plaque.cells, :damp) + if chore is :water { 5 } else { 0 }

  // A chore is refused just when it's the last visit, it's too dark, or it would change nothing.
  claim succeeds
    == (old @visit < 9 and old @chores_left > 0 and any at, before in old @plaque.cells {
      patch.holds(at) and after_chore(chore, before.surface) != before.surface
    })

  // It takes one chore's daylight. A watering adds two cells, and what's scrubbed off grows back.
  claim if succeeds {
    lost = -gain(old @plaque.cells, @plaque.cells)
    @visit == old @visit
      and @chores_left == old @chores_left - 1
      and @extra_growth == old @extra_growth + if chore is :water { 2 } else { lost }
  }

  claim if succeeds and chore is :water { @care_today is some(:water) }

  if @refusal(chore, patch) is some(reason) { fail reason }
  @chores_left -= 1
  match chore {
    :water => {
      @plaque.water(patch)
      @extra_growth += growth_per_watering
      @care_today = :water
    }
    :scrub => {
      loosened = count_cells(@plaque.cells_in(patch), :covered)
      @plaque.scrub(patch)
      @extra_growth += loosened
      if loosened > 0 { @care_today = :scrub }
    }
  }
}

fn Game.refusal(self, chore: Chore, patch: Patch) -> Refusal? {
  if @is_last_visit() { return :no_more_visits }
  if @chores_left == 0 { return :out_of_daylight }

  cells = @plaque.cells_in(patch)
  match chore {
    :water if cells.all(cell => cell.surface is :covered) => :already_covered
    :water if cells.all(cell => cell.surface is :covered | :damp) => :already_done
    :scrub if cells.all(cell => cell.surface is :scoured) => :already_done
    else => none
  }
}

pub spec fn after_chore(chore: Chore, surface: Surface) -> Surface {
  match chore {
    :water => if surface is :covered { :covered } else { :damp }
    :scrub => :scoured
  }
}
