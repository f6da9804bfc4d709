// Sets a plan against any other waterings. The game never runs this code.
//
// The 120 is the patches in the first 20 rows. It's spelled out on purpose, so that a change to
// `rows_planned` breaks a proof.
part of planner

import ../plaque { Cell }
import ../speech { Reply, fullness_of }

// `rival` is none if its waterings were refused.
pub data Contest { plan: List<Patch>, planned: Reply, rival: Reply? }

pub fn contest(state: Game, topic: Topic, rival: [Patch]) -> Contest {
  require not state.is_last_visit()
  require rival.all(patch => patch.index < 120)

  // None of the plan's waterings is refused, and all are in the first 20 rows.
  claim succeeds and every patch in result.plan { patch.index < 120 }

  // No others, in any order, have a fuller forecast, or as full a one with fewer waterings.
  claim if succeeds and result.rival is some(other) {
    fullness_of(other) <= limit_for(rival.size, result.plan.size, fullness_of(result.planned))
  }

  start = Outlook.of(state)
  best = best_plan(state, topic)
  plan = best.patches()
  outlook = Outlook.after_watering(state, plan)
  prove outlook.is_sum_of(start, best.waterings)
  planned = outlook.reply(topic)

  other = Outlook.after_watering(state, rival) catch _ {
    return Contest { plan, planned, rival: none }
  }

  added = rival.map(patch => Watering.of(state.plaque, patch))
  prove is_allowed(added, state)
  Contest { plan, planned, rival: other.reply(topic) }
}

// A rival may tie with the plan, unless it has fewer waterings.
spec fn limit_for(rival_size: Int, plan_size: Int, fullness: Int) -> Int {
  if rival_size < plan_size { fullness - 1 } else { fullness }
}

spec fn is_possible(watering: Watering, cells: [Cell]) -> Bool {
  watering.is_of(cells) and watering.patch.index < 120 and watering.wetted_cells > 0
}

spec fn has_no_repeats(added: [Watering]) -> Bool {
  every at, one in added {
    every earlier in 0..at { added[earlier].patch != one.patch }
  }
}

spec fn is_allowed(added: [Watering], state: Game) -> Bool {
  added.size <= state.chores_left
    and has_no_repeats(added)
    and every one in added { is_possible(one, state.plaque.cells) }
}

spec fn is_choice(added: [Watering], options: [Watering]) -> Bool {
  has_no_repeats(added) and every one in added { options.has(one) }
}

spec fn is_at_most(start: Outlook, added: [Watering], topic: Topic, limit: Int) -> Bool {
  every total: Outlook {
    if total.is_sum_of(start, added) { total.is_capped(topic, limit) }
  }
}

spec fn is_at_least(start: Outlook, added: [Watering], topic: Topic, fullness: Int) -> Bool {
  every total: Outlook {
    if total.is_sum_of(start, added) { not total.is_capped(topic, fullness - 1) }
  }
}

spec fn none_beats(
  start: Outlook,
  topic: Topic,
  options: [Watering],
  count: Int,
  limit: Int,
) -> Bool {
  every rival: [Watering] {
    if rival.size == count and is_choice(rival, options) { is_at_most(start, rival, topic, limit) }
  }
}

spec fn is_winner(
  plan: Plan,
  start: Outlook,
  topic: Topic,
  options: [Watering],
  count: Int,
  to_beat: Int,
) -> Bool {
  plan.fullness > to_beat
    and plan.waterings.size == count
    and is_choice(plan.waterings, options)
    and is_at_least(start, plan.waterings, topic, plan.fullness)
}

// The order of waterings doesn't matter, so a rival that has the first option could begin with it.
proof fn first_is_covered(
  start: Outlook,
  next: Outlook,
  topic: Topic,
  options: [Watering],
  rival: [Watering],
  limit: Int,
) {
  require options.size > 0, next.is_sum_of(start, [options[0]])
  require is_choice(rival, options), none_beats(next, topic, options[1..], rival.size - 1, limit)

  claim is_choice(rival, options[1..]) or is_at_most(start, rival, topic, limit)

  if rival.find(options[0]) is some(at) {
    spec rest = rival[..at] + rival[at + 1..]
    prove is_at_most(next, rest, topic, limit)
  }
}

proof fn first_is_added(start: Outlook, next: Outlook, topic: Topic, first: Watering, rest: Plan) {
  require next.is_sum_of(start, [first]), is_at_least(next, rest.waterings, topic, rest.fullness)

  claim is_at_least(start, [first] + rest.waterings, topic, rest.fullness)
}
