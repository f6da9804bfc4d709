// What the lichen is sure to manage at the next visit, however the rest of its growth falls.
part proofs/arrival, proofs/watering

import ./answers { Topic }
import ./game { Game, Refusal }
import ./history { VisitNumber }
import ./letters { Letters }
import ./plaque { Chore, Patch, Plaque, count_cells, letters_on }
import ./speech { Answer, Reply, fullness_of }

// All that a forecast needs to know of today's game.
pub data Outlook {
  next_visit: VisitNumber,
  care: Chore?,  // Only today's, since it will have forgotten any earlier care by then.
  covered_letters: Letters,
  covered_or_damp_letters: Letters,
  covered_cells: Size,
  damp_cells: Size,
  open_cells: Size,
  growth: Size,
}

pub fn Outlook.of(state: Game) -> Outlook {
  require not state.is_last_visit()

  claim result.is_of(state)

  // A large plaque is nearly all bare, so it's read just once.
  cells = state.plaque.cells
  touched = cells.filter(cell => cell.surface is not :bare)
  proof the_rest_are_bare(cells)
  covered_letters = letters_on(touched, :covered)
  damp_cells = count_cells(touched, :damp)
  Outlook {
    next_visit: state.visit + 1,
    care: state.care_today,
    covered_letters,
    covered_or_damp_letters: covered_letters.plus(letters_on(touched, :damp)),
    covered_cells: count_cells(touched, :covered),
    damp_cells,
    open_cells: cells.size - touched.size + damp_cells,
    growth: history.visits[state.visit + 1].vigor + state.extra_growth,
  }
}

pub data Refused { patch: Patch, reason: Refusal }

// Does the real chores, on a copy of the game. Fails with the first refusal.
pub fn Outlook.after_watering(take state: Game, patches: [Patch]) -> Outlook {
  require not state.is_last_visit()

  claim succeeds == can_water(old state, patches)
  claim if succeeds {
    every start: Outlook {
      every added: [Watering] {
        if start.is_of(old state) and are_waterings_of(added, old state.plaque.cells, patches) {
          result.is_sum_of(start, added)
        }
      }
    }
  }

  spec before = state.plaque.cells
  for at, patch in patches {
    invariant can_water(old state, patches[..at])
    invariant is_watered(state, old state, patches[..at])

    // The other patches are untouched, so each adds what it would have added at the start.
    invariant is_wetted_at(state.plaque.cells, before, patches[..at])

    spec between = state.plaque.cells
    proof is_dry_until_watered(between, before, patches[..at], patch)
    state.tend(:water, patch) catch reason { fail Refused { patch, reason } }
    proof count_one_more(state.plaque.cells, between, before, patches[..at], patch)
  }

  outlook = Outlook.of(state)
  prove every start: Outlook {
    every added: [Watering] {
      if start.is_of(old state) and are_waterings_of(added, before, patches) {
        outlook.is_sum_of(start, added)
      }
    }
  } by {
    adding_is_doing(outlook, start, added, state, old state, patches)
  }

  outlook
}

// What watering one patch would add, whatever other patches are watered.
pub data Watering {
  patch: Patch,
  wetted_letters: Letters,
  wetted_cells: Size,
  unfenced_cells: Size,  // These were scrubbed today, and would be open to the lichen again.
}

pub fn Watering.of(stone: Plaque, patch: Patch) -> Watering {
  claim result.patch == patch and result.is_of(stone.cells)

  cells = stone.cells_in(patch)
  Watering {
    patch,
    wetted_letters: letters_on(cells, :bare).plus(letters_on(cells, :scoured)),
    wetted_cells: count_cells(cells, :bare) + count_cells(cells, :scoured),
    unfenced_cells: count_cells(cells, :scoured),
  }
}

// A plan tries too many waterings to do each on a copy of the game, so it adds them up instead.
pub fn Outlook.plus(self, watering: Watering) -> Outlook {
  claim result.is_sum_of(self, [watering])

  Outlook {
    ..self,
    care: :water,
    covered_or_damp_letters: @covered_or_damp_letters.plus(watering.wetted_letters),
    damp_cells: @damp_cells + watering.wetted_cells,
    open_cells: @open_cells + watering.unfenced_cells,
    growth: @growth + game.growth_per_watering,
  }
}

// If so, any one of the damp cells might be left bare.
pub fn Outlook.is_too_damp(self) -> Bool { @damp_cells > @growth }

pub fn Outlook.sure_letters(self) -> Letters {
  if @is_too_damp() { @covered_letters } else { @covered_or_damp_letters }
}

pub fn Outlook.full_answer(self, topic: Topic) -> Answer {
  answers.to_question(topic, @next_visit, @care, @covered_cells + min(@growth, @open_cells))
}

pub spec fn Outlook.is_capped(self, topic: Topic, limit: Int) -> Bool {
  speech.is_capped(@full_answer(topic), @sure_letters(), limit)
}

pub fn Outlook.reply(self, topic: Topic) -> Reply {
  claim every limit: Int { @is_capped(topic, limit) == (fullness_of(result) <= limit) }

  // A forecast names no lacking letters, so it doesn't matter what else is carved.
  sure = @sure_letters()
  speech.reply(@full_answer(topic), sure, carved: sure)
}
