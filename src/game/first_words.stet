// The first answer in words, which the lichen says again at the parting.
part of game

pub data FirstWords { clauses: List<Text>, visit: VisitNumber }

// The reply that the player hears. Unlike `ask`, it's remembered if it's the lichen's first words.
pub fn Game.hear(edit self, topic: Topic) -> Reply {
  claim result == (old self).ask(topic)
  claim @is_same_but_for_first_words(old self)

  // The first answer in words is kept with its visit, and nothing else is.
  claim if old @first_words is none and result is :words(clauses) {
    @first_words is some(first) and first.clauses == clauses and first.visit == @visit
  } else {
    @first_words == old @first_words
  }

  reply = @ask(topic)
  if @first_words is none and reply is :words(clauses) {
    @first_words = FirstWords { clauses, visit: @visit }
  }

  reply
}

// This is a reply like any other, so it can't use letters that have been scrubbed off since. It's
// word for word or not at all.
pub fn Game.say_again(self, first: FirstWords) -> Reply {
  claim every letter in 0..26 {
    occurrences(result.spoken().bytes, letter) <= times_on(@plaque.cells, :covered, letter)
  }

  // It says them whenever it can, and otherwise lacks exactly the letters that are missing.
  claim if every letter in 0..26 {
    first.uses(letter) <= times_on(@plaque.cells, :covered, letter)
  } {
    result is :words(clauses) and clauses == first.clauses
  } else {
    result is :silence(missing) and every letter in 0..26 {
      missing.counts[letter]
        == max(first.uses(letter) - times_on(@plaque.cells, :covered, letter), 0)
    }
  }

  words = Reply.words(first.clauses)
  lacking = @plaque.covered_letters().lacking_for(words.spoken())
  if lacking.total() == 0 { words } else { :silence(lacking) }
}

spec fn FirstWords.uses(self, letter: Int) -> Int { search.total_uses(@clauses, letter) }

// Everything but the first words is the same, including the dice for the lichen's growth.
pub spec fn Game.is_same_but_for_first_words(self, before: Game) -> Bool {
  identical(self, Game { ..before, first_words: @first_words })
}
