// Finds the waterings that would do the most for one question at the next visit.
import ./forecast { Outlook, Watering }
import ./game { Game, Topic }
import ./plaque { Patch }
import ./sieve

const rows_planned = 20

data Plan { patches: List<Patch>, fullness: Int }

// Returns the patches in reading order. Among equals it takes the fewest, and then the earliest.
pub fn best_waterings(state: Game, topic: Topic) -> List<Patch> {
  require not state.is_last_visit()

  outlook = Outlook.of(state)
  options = possible_waterings(state)
  var best = Plan { patches: [], fullness: outlook.reply(topic).fullness() }
  for count in 1..state.chores_left + 1 {
    best = fullest_plan(outlook, topic, options, count, to_beat: best.fullness) else continue
  }

  best.patches
}

// Even blank stone is worth trying, since watering it changes the lichen's keeping and its size.
fn possible_waterings(state: Game) -> List<Watering> {
  patch_count = state.plaque.cells.size / plaque.patch_width
  var options = List<Watering>()
  for index in 0..min(patch_count, rows_planned * plaque.patches_per_row) {
    watering = Watering.of(state.plaque, Patch { index })
    if watering.wetted_cells > 0 { options.push(watering) }
  }

  options
}

// Tries every choice of exactly `count` options, and returns the earliest of the fullest. Returns
// none if no forecast is fuller than `to_beat`.
fn fullest_plan(
  outlook: Outlook,
  topic: Topic,
  options: [Watering],
  count: Size,
  to_beat: Int,
) -> Plan? {
  if count == 0 {
    if not sieve.might_beat(outlook.full_answer(topic), outlook.sure_letters(), to_beat) {
      return none
    }

    fullness = outlook.reply(topic).fullness()
    return if fullness > to_beat { Plan { patches: [], fullness } } else { none }
  }

  var best: Plan? = none
  for at, first in options {
    leading = best?.fullness else to_beat
    rest =
      fullest_plan(outlook.plus(first), topic, options[at + 1..], count - 1, leading) else continue
    best = Plan { patches: [first.patch] + rest.patches, fullness: rest.fullness }
  }

  best
}
