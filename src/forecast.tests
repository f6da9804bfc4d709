import ./conversation { usual_inscription }
import ./sample_games { Past, new_game }

fn watered(state: Game, names: Str) -> Outlook {
  patches = names.words().map(name => state.plaque.patch_named(name) else panic("it's a patch"))
  Outlook.after_watering(state, patches)
}

test "damp letters count while the growth can cover every damp cell, and then none do" {
  state = new_game(usual_inscription, 2)
  just_enough = watered(state, "E1 B3 D3")
  expect (just_enough.damp_cells, just_enough.growth) == (12, 12)
  expect just_enough.sure_letters() == Letters.in_text("of nd t lackw iron")

  too_much = watered(state, "E2 B3 D3")
  expect (too_much.damp_cells, too_much.growth) == (13, 12)
  expect too_much.sure_letters() == Letters.in_text("of nd")
}

test "a watering from the last visit will be forgotten by the next" {
  var state = new_game(usual_inscription, 2)
  state.tend(:water, state.plaque.last_patch())
  expect Outlook.of(state).full_answer(:itself) == [:watered, :speck, :you_grown]
  state.pass_decade()
  expect Outlook.of(state).full_answer(:itself) == [:untended, :small, :you_grown]
}

test "on arrival it has the forecast's full answer, its letters and as full a reply" (past: Past) {
  // The lichen runs out of room on the shorter plaques.
  var state = past.played_on(each(usual_inscription, usual_inscription[..55], "Rest in peace"))
  outlook = Outlook.of(state)
  state.pass_decade()
  for letter, count in state.plaque.covered_letters().counts {
    expect count >= outlook.sure_letters().counts[letter]
  }

  for topic in Topic.all {
    expect state.full_answer(topic) == outlook.full_answer(topic)
    expect state.ask(topic).fullness() >= outlook.reply(topic).fullness()
  }
}
