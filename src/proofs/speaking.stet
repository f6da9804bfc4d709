// The lemmas on which reply is fuller, and on when the lichen can speak at all.
part of speech

spec fn facts_told(clauses: [Text]) -> Int { clauses.count(clause => not clause.is_empty()) }

spec fn letters_used(clauses: [Text]) -> Int {
  clauses.sum(clause => clause.bytes.count(byte => byte.is_letter()))
}

// The search's score ranks replies by the facts that they tell, and then by their letters.
pub proof fn fuller_is_more_facts_then_more_letters(a: [Text], b: [Text], answer: Answer) {
  require is_shortening(a, answer), is_shortening(b, answer)

  claim (search.total_fullness(a) > 0) == (facts_told(a) > 0)
  claim (search.total_fullness(a) > search.total_fullness(b))
    == (facts_told(a) > facts_told(b)
      or (facts_told(a) == facts_told(b) and letters_used(a) > letters_used(b)))

  letters_only_break_ties(a, answer)
  letters_only_break_ties(b, answer)
}

proof fn letters_only_break_ties(clauses: [Text], answer: Answer) {
  require is_shortening(clauses, answer)

  claim search.total_fullness(clauses)
    == facts_told(clauses) * search.worth_of_telling + letters_used(clauses)
  claim 0 <= letters_used(clauses) < search.worth_of_telling
  claim if facts_told(clauses) == 0 { letters_used(clauses) == 0 }
}

// The lichen is silent only if it can spell nothing suitable.
pub proof fn speaks_if_it_can(reply: Reply, answer: Answer, covered: Letters) {
  require is_fullest(reply, answer, covered)
  require if reply is :silence(lacking) { is_rightly_silent(lacking, answer, covered) }

  claim if can_speak(answer, covered) { reply is not :silence(_) }

  prove every at, fact in answer {
    every text in phrasebook.wordings(fact) {
      if can_spell(covered, text.bytes) { reply is :words(_) }
    }
  } by {
    // The reply has to be as full as this wording on its own.
    spec alone = List.filled(answer.size, "").with_item_at(at, text)
    prove is_shortening(alone, answer)
  }
}

// Words that can be spelled together can be spelled one at a time.
proof fn words_show_it_can_speak(clauses: [Text], answer: Answer, covered: Letters) {
  require is_shortening(clauses, answer), search.can_spell_all(covered, clauses)

  claim if search.total_fullness(clauses) > 0 { can_speak(answer, covered) }

  prove every clause in clauses { can_spell(covered, clause.bytes) }
}

pub spec fn has_gained(grown: Letters, covered: Letters, gained: Letters) -> Bool {
  every letter in 0..26 {
    grown.counts[letter] >= covered.counts[letter] + gained.counts[letter]
  }
}

pub proof fn speaks_with_what_it_lacked(
  lacking: Letters,
  answer: Answer,
  covered: Letters,
  grown: Letters,
) {
  claim if is_rightly_silent(lacking, answer, covered) and has_gained(grown, covered, lacking) {
    can_speak(answer, grown)
  }
}

// More letters and more facts can't silence it, so long as its mood is the same.
pub proof fn still_speaks(answer: Answer, covered: Letters, longer: Answer, grown: Letters) {
  require answer[0] == longer[0], every fact in answer { longer.has(fact) }

  claim if can_speak(answer, covered) and has_gained(grown, covered, Letters {}) {
    can_speak(longer, grown)
  }
}

pub proof fn fewer_letters_say_no_more(answer: Answer, few: Letters, many: Letters, limit: Int) {
  claim if has_gained(many, few, Letters {}) and is_capped(answer, many, limit) {
    is_capped(answer, few, limit)
  }
}
