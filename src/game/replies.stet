// What the lichen says today, with the letters that it covers.
part of game

// As much of the full answer as the lichen can spell. Each answer and the goodbye come from here.
pub fn Game.say(self, answer: Answer) -> Reply {
  // No reply uses a letter more often than the lichen covers it.
  claim every letter in 0..26 {
    occurrences(result.spoken().bytes, letter) <= times_on(@plaque.cells, :covered, letter)
  }

  claim speech.is_faithful(result, answer)
  claim speech.is_never_blank(result)

  // It has the use of every letter that it covers.
  claim speech.is_fullest(result, answer, @plaque.covered_letters())
  claim if result is :grunt(sound) {
    speech.is_longest_grunt(sound, answer, @plaque.covered_letters())
  }

  claim if result is :silence(lacking) {
    speech.is_rightly_silent(lacking, answer, @plaque.covered_letters())
  }

  speech.reply(answer, @plaque.covered_letters(), @plaque.carved_letters())
}

pub fn Game.ask(self, topic: Topic) -> Reply {
  claim result == @say(@full_answer(topic))

  @say(@full_answer(topic))
}

pub fn Game.goodbye(self) -> Reply {
  claim result == @say(answers.farewell(@visit))

  @say(answers.farewell(@visit))
}

pub fn Game.full_answer(self, topic: Topic) -> Answer {
  claim answers.has_three_subjects(result)
  claim every fact in result { answers.is_about(fact.subject, topic) }

  // The weather and the town are those of this visit.
  claim if topic is :weather { result == history.visits[@visit].weather }
  claim if topic is :town { result == history.visits[@visit].town }

  answers.to_question(topic, @visit, @care_today else @care_last_visit, @plaque.lichen_size())
}
