import ./game
import ./history
import ./plaque { Patch }
import ./sample_games { new_game }

test "a lichen that's watered all it can be covers 177 cells, which a count can hold" {
  var state = new_game("e".repeat(600), 1)
  while not state.is_last_visit() {
    for index in 0..=state.plaque.last_patch().index {
      state.tend(:water, Patch { index }) catch _ {}
    }

    state.pass_decade()
  }

  waterings = (history.visit_count - 1) * game.chores_per_visit
  most = history.visits.sum(visit => visit.vigor) + waterings * game.growth_per_watering
  expect (most, state.plaque.lichen_size()) == (177, 177)
  expect of(state.plaque.covered_letters())[4] == 177
}
