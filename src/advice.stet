// The letters that the narrator tells the player to cultivate.
part proofs/advising

import ./answers { Topic }
import ./game { Game }
import ./letters { Letters }
import ./phrasebook
import ./search
import ./speech { Answer }

pub type Advice =
  | to_answer(Letters)  // It would be silent without these.
  | to_say_more(Letters)

// New letters only arrive with the next visit, so the advice is for the answer that it'll have
// then.
pub fn after_question(state: Game, topic: Topic) -> Advice? {
  // The last visit has no advice.
  claim if state.visit == 9 { result is none }

  // It's told that it will need letters just when it would be silent, and just those that it'd
  // lack.
  claim (result is some(:to_answer(_)))
    == (coming_answer(state, topic) is some(answer)
      and not speech.can_speak(answer, state.plaque.covered_letters()))
  claim if result is some(:to_answer(needed)) {
    coming_answer(state, topic) is some(answer)
      and speech.is_rightly_silent(needed, answer, state.plaque.covered_letters())
  }

  coming = try coming_answer(state, topic)
  for_answer(coming, state.plaque.covered_letters(), state.plaque.carved_letters())
}

// What's known today of the next visit's full answer, if there is a next visit.
fn coming_answer(state: Game, topic: Topic) -> Answer? {
  if state.is_last_visit() { none } else { answers.foreseen(topic, state.visit + 1) }
}

// Returns none if the lichen wouldn't be silent, and the plaque has no letters that would help.
fn for_answer(answer: Answer, covered: Letters, carved: Letters) -> Advice? {
  claim (result is some(:to_answer(_))) == not speech.can_speak(answer, covered)
  claim if result is some(:to_answer(needed)) { speech.is_rightly_silent(needed, answer, covered) }

  clauses: List<Text> = match speech.reply(answer, covered, carved) {
    :silence(lacking) => return :to_answer(lacking)
    :grunt(_) => List.filled(answer.size, "")
    :words(told) => told
  }

  :to_say_more(try wish(answer, clauses, covered, carved))
}

// The fewest letters that would let one clause grow fuller while the others stay as they are.
// Returns none if the plaque has no such letters.
fn wish(answer: Answer, clauses: [Text], covered: Letters, carved: Letters) -> Letters? {
  var fuller = List<Text>()
  for at, fact in answer {
    for wording in phrasebook.wordings(fact) {
      if search.fullness(wording) <= search.fullness(clauses[at]) { continue }
      fuller.push(speech.sentences(clauses[..at] + [wording] + clauses[at + 1..]))
    }
  }

  // Of those that are equally near, the longest wins.
  fuller.sort_by(text => -text.size)
  goal = try speech.nearest(fuller, covered, carved)
  if carved.after_spelling(goal) is none { return none }
  covered.lacking_for(goal)
}
