import ./conversation { usual_inscription }
import ./sample_games { Past, new_game }

fn planned(state: Game, topic: Topic) -> Text {
  best_plan(state, topic).patches().map(patch => patch.name()).join(" ")
}

data Trial { patches: List<Patch>, fullness: Int }

// Every run of waterings in reading order that the real game accepts, with its forecast's fullness.
fn all_plans(state: Game, topic: Topic, done: [Patch] = []) -> List<Trial> {
  fullness = Outlook.of(state).reply(topic).fullness()
  var plans: List<Trial> = [Trial { patches: done, fullness }]
  start = done.last().map(patch => patch.index + 1) else 0
  for index in start..=min(state.plaque.last_patch().index, 119) {
    var watered = copy state
    watered.tend(:water, Patch { index }) catch _ { continue }
    plans.append(all_plans(watered, topic, done + [Patch { index }]))
  }

  plans
}

fn plain_plan(state: Game, topic: Topic) -> List<Patch> {
  plans = all_plans(state, topic)
  best = plans.min_by(
    plan => (-plan.fullness, plan.patches.size, plan.patches.map(patch => patch.index))
  )
  best?.patches else panic("doing nothing is a plan")
}

type Start = Int where 0 <= it <= 140
type Length = Int where 8 <= it <= 55

test "the plan is the one that trying every watering finds" (
  past: Past,
  start: Start,
  length: Length,
) {
  set_time_limit(120s)
  state = past.played_on(usual_inscription[start..start + length])
  for topic in Topic.all {
    expect best_plan(state, topic).patches() == plain_plan(state, topic)
  }
}

test "three patches that only help together are found" {
  var state = new_game("I1111C1111E{"1".repeat(79)}", 1)

  // Before 1972, three whole patches are more than it can cover. Scrubbing keeps them bare till
  // then.
  state.pass_decade()
  for index in 0..3 { state.tend(:scrub, Patch { index }) }
  state.pass_decade()
  expect all_plans(state, :weather).count(plan => plan.fullness > 0) == 1
  expect planned(state, :weather) == "A1 B1 C1"
}

test "among equals it takes the fewest waterings, and then the earliest" {
  filler = "1".repeat(60)
  expect planned(new_game("W1111ET111WET11WET111111111111{filler}", 1), :weather) == "C1"
  expect planned(new_game("W1111WE111T1111ET1111111111111{filler}", 1), :weather) == "A1 D1"
}

test "a longer grunt isn't worth another watering" {
  expect planned(new_game("GRR11OW111{"1".repeat(80)}", 1), :weather) == "A1"
  expect planned(new_game("OW111GRR11{"1".repeat(80)}", 1), :weather) == "A1"
}

test "blank stone is watered if only a watered lichen could answer" {
  var state = new_game("Sated", 1)
  state.tend(:water, Patch { index: 2 })
  state.tend(:water, Patch { index: 3 })
  state.pass_decade()
  expect planned(state, :itself) == "A1"
}

test "a patch that was scrubbed today can be watered back" {
  var state = new_game("WET{"1".repeat(87)}", 1)
  state.tend(:scrub, Patch { index: 0 })
  expect planned(state, :weather) == "A1"
}

test "it chooses among the first 20 rows, but counts what I watered below them" {
  expect planned(new_game("{"1".repeat(597)}WETRAIN", 1), :weather) == "F20"

  var state = new_game("T{"1".repeat(599)}WE{"1".repeat(28)}", 1)
  expect planned(state, :weather) == ""
  state.tend(:water, Patch { index: 120 })
  expect planned(state, :weather) == "A1"
}
