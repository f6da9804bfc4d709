// Finds the waterings that would do the most for one question at the next visit.
part proofs/planning

import ./answers { Topic }
import ./forecast { Outlook, Watering }
import ./game { Game }
import ./plaque { Patch }
import ./sieve { Sieve }

const rows_planned = 20

pub type Plan { waterings: List<Watering>, fullness: Int }

// These are in reading order.
pub fn Plan.patches(self) -> List<Patch> { @waterings.map(watering => watering.patch) }

// Among equals it takes the fewest waterings, and then the earliest.
pub fn best_plan(state: Game, topic: Topic) -> Plan {
  require not state.is_last_visit()

  claim is_allowed(result.waterings, state)
  claim is_at_least(Outlook.of(state), result.waterings, topic, result.fullness)
  claim every rival: [Watering] {
    if is_allowed(rival, state) {
      is_at_most(
        Outlook.of(state),
        rival,
        topic,
        limit_for(rival.size, result.waterings.size, result.fullness),
      )
    }
  }

  outlook = Outlook.of(state)
  options = possible_waterings(state)
  var sieve = Sieve.new(outlook.full_answer(topic))
  var best = Plan { waterings: [], fullness: outlook.reply(topic).fullness() }
  for count in 1..state.chores_left + 1 {
    invariant best.waterings.size < count and is_choice(best.waterings, options)
    invariant is_at_least(outlook, best.waterings, topic, best.fullness)
    invariant every rival: [Watering] {
      if rival.size < count and is_choice(rival, options) {
        is_at_most(outlook, rival, topic, limit_for(rival.size, best.waterings.size, best.fullness))
      }
    }

    best =
      fullest_plan(edit sieve, outlook, topic, options, count, to_beat: best.fullness) else continue
  }

  best
}

// Even blank stone is worth trying, since watering it changes the lichen's keeping and its size.
fn possible_waterings(state: Game) -> List<Watering> {
  claim has_no_repeats(result)
  claim every one: Watering { result.has(one) == is_possible(one, state.plaque.cells) }

  patch_count = state.plaque.cells.size / plaque.patch_width
  var options = List<Watering>()
  for index in 0..min(patch_count, rows_planned * plaque.patches_per_row) {
    invariant every one in options {
      is_possible(one, state.plaque.cells) and one.patch.index < index
    }

    invariant every one: Watering {
      if is_possible(one, state.plaque.cells) and one.patch.index < index { options.has(one) }
    }

    watering = Watering.of(state.plaque, Patch { index })
    if watering.wetted_cells > 0 { options.push(watering) }
  }

  options
}

// Tries every choice of exactly `count` options, and returns the earliest of the fullest. Returns
// none if no forecast is fuller than `to_beat`.
fn fullest_plan(
  edit sieve: Sieve,
  outlook: Outlook,
  topic: Topic,
  options: [Watering],
  count: Size,
  to_beat: Int,
) -> Plan? {
  proved require has_no_repeats(options)

  claim none_beats(outlook, topic, options, count, result?.fullness else to_beat)
  claim if result is some(found) { is_winner(found, outlook, topic, options, count, to_beat) }

  if count == 0 {
    prove every total: Outlook {
      if total.is_sum_of(outlook, []) { total == outlook }
    }

    // A watering can change what the lichen has to say of itself.
    answer = outlook.full_answer(topic)
    sieve.refit(answer)
    if not sieve.might_beat(answer, outlook.sure_letters(), to_beat) { return none }

    fullness = outlook.reply(topic).fullness()
    return if fullness > to_beat { Plan { waterings: [], fullness } } else { none }
  }

  var best: Plan? = none
  for at, first in options {
    invariant every rival: [Watering] {
      if rival.size == count and is_choice(rival, options) {
        is_choice(rival, options[at..])
          or is_at_most(outlook, rival, topic, best?.fullness else to_beat)
      }
    }

    leading = best?.fullness else to_beat
    next = outlook.plus(first)
    found = fullest_plan(edit sieve, next, topic, options[at + 1..], count - 1, leading)
    spec limit = found?.fullness else leading
    prove every rival: [Watering] {
      if rival.size == count and is_choice(rival, options[at..]) {
        is_choice(rival, options[at + 1..]) or is_at_most(outlook, rival, topic, limit)
      }
    } by {
      first_is_covered(outlook, next, topic, options[at..], rival, limit)
    }

    rest = found else continue
    proof first_is_added(outlook, next, topic, first, rest)
    best = Plan { waterings: [first] + rest.waterings, fullness: rest.fullness }
  }

  best
}
