// Follows a visit's chores through to the next visit. The game never runs this code, which is here
// because a claim can't call Game.tend and Game.pass_decade itself.
part of game

pub data Work { chore: Chore, patch: Patch }

// The chore that was last done to a cell, if any was.
pub spec fn last_done(work: [Work], at: Int) -> Chore? {
  last = work.last() else return none
  if last.patch.holds(at) { last.chore } else { last_done(work[..work.size - 1], at) }
}

// `work` is the chores that were accepted, since one that's refused changes nothing.
pub fn next_visit(arrival: Game, work: [Work]) -> Game {
  require not arrival.is_last_visit()
  require arrival.plaque.cells.all(cell => cell.surface is :bare | :covered)

  claim if succeeds { same_inscription(arrival.plaque.cells, result.plaque.cells) }

  // The lichen is off what was scrubbed, and keeps everything else.
  claim if succeeds {
    every at, cell in result.plaque.cells {
      if last_done(work, at) is some(:scrub) { cell.surface is :bare }
    }
  }

  claim if succeeds {
    every at, before in arrival.plaque.cells {
      if before.surface is :covered and not was_scrubbed(work, at) {
        result.plaque.cells[at].surface is :covered
      }
    }
  }

  // It has all that was watered, or else it grew nowhere else.
  claim if succeeds {
    has_all_watered(result.plaque.cells, work) or every at, before in arrival.plaque.cells {
      if before.surface is :bare and last_done(work, at) is none {
        result.plaque.cells[at].surface is :bare
      }
    }
  }

  // Even in the worst air, it can cover two watered patches.
  claim if succeeds and waterings(work) <= 2 { has_all_watered(result.plaque.cells, work) }

  var state = arrival
  for done, job in work {
    invariant every at, before in arrival.plaque.cells {
      surface = state.plaque.cells[at].surface
      match last_done(work[..done], at) {
        none => surface == before.surface
        some(:water) => surface is :damp | :covered
        some(:scrub) => surface is :scoured
      }
    }

    invariant cells_that_are(state.plaque.cells, :damp) <= 5 * waterings(work[..done])
    invariant state.extra_growth >= 2 * waterings(work[..done])

    state.tend(job.chore, job.patch)
  }

  state.pass_decade()
  state
}

pub spec fn was_scrubbed(work: [Work], at: Int) -> Bool {
  any done in work { done.chore is :scrub and done.patch.holds(at) }
}

pub spec fn waterings(work: [Work]) -> Int { work.count(done => done.chore is :water) }

pub spec fn has_all_watered(cells: [Cell], work: [Work]) -> Bool {
  every at, cell in cells {
    if last_done(work, at) is some(:water) { cell.surface is :covered }
  }
}
