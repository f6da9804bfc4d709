// Follows the advice through to the next visit.
part of advice

import ../plaque { times_on }

// A lichen that keeps its letters, and gains any that it was said to need, isn't silent at the next
// visit. `later` is any game at that visit, whatever its size.
pub proof fn needed_letters_are_enough(today: Game, later: Game, topic: Topic) {
  require later.visit == today.visit + 1
  require if topic is :itself { (later.care_today else later.care_last_visit) == :water }

  // The advice went by the answer that it really has now, apart from its size.
  claim coming_answer(today, topic) is some(answer)
    and answer == later.full_answer(topic).filter(fact => fact.subject is not :size)

  claim if after_question(today, topic) returns given {
    if every letter in 0..26 {
      needed = if given is some(:to_answer(stock)) { stock.counts[letter] } else { 0 }
      times_on(later.plaque.cells, :covered, letter)
        >= times_on(today.plaque.cells, :covered, letter) + needed
    } {
      if later.ask(topic) returns reply { reply is not :silence(_) }
    }
  }

  spec covered = today.plaque.covered_letters()
  spec grown = later.plaque.covered_letters()
  if coming_answer(today, topic) is some(answer) and after_question(today, topic) returns given {
    if given is some(:to_answer(needed)) {
      speech.speaks_with_what_it_lacked(needed, answer, covered, grown)
      speech.still_speaks(answer, grown, later.full_answer(topic), grown)
    } else {
      speech.still_speaks(answer, covered, later.full_answer(topic), grown)
    }
  }

  if later.ask(topic) returns reply {
    speech.speaks_if_it_can(reply, later.full_answer(topic), later.plaque.covered_letters())
  }
}
