// Compares what the lichen says in two games, as its letters change.
part of game

// A lichen that covered the lacking letters as well would not be silent. The facts change from
// visit to visit, so this is about the same full answer.
pub proof fn lacking_letters_are_enough(silent: Game, grown: Game, answer: Answer) {
  claim if silent.say(answer) returns :silence(lacking) {
    if every letter in 0..26 {
      times_on(grown.plaque.cells, :covered, letter)
        >= times_on(silent.plaque.cells, :covered, letter) + lacking.counts[letter]
    } {
      if grown.say(answer) returns reply { reply is not :silence(_) }
    }
  }

  if silent.say(answer) returns :silence(lacking) {
    speech.speaks_with_what_it_lacked(
      lacking,
      answer,
      silent.plaque.covered_letters(),
      grown.plaque.covered_letters(),
    )
  }
}

// Only losing letters can keep it from saying an answer again.
pub proof fn kept_letters_are_enough(
  earlier: Game,
  later: Game,
  answer: Answer,
  first: FirstWords,
) {
  require every letter in 0..26 {
    times_on(later.plaque.cells, :covered, letter)
      >= times_on(earlier.plaque.cells, :covered, letter)
  }

  claim if earlier.say(answer) returns :words(clauses) and clauses == first.clauses {
    if later.say_again(first) returns reply { reply == :words(clauses) }
  }
}
