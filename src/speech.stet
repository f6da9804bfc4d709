// How the lichen turns what it means into what it can spell.
part proofs/speaking

import ./facts { Fact }
import ./letters { Letters, can_spell, occurrences }
import ./phrasebook
import ./search

pub const grunt_fullness = 1

// All that the lichen would tell if it had the letters. The first fact sets the mood.
pub type Answer = List<Fact> where 1 <= it.size <= 3

pub type Reply =
  | words(clauses: List<Text>)  // There's one for each fact, which is empty if it's left unsaid.
  | grunt(sound: Text)
  | silence(lacking: Letters)

// The fullest words that the covered letters can spell, or else a grunt, or else a silence.
// `carved` is all the letters on the plaque. It only helps to choose what to call lacking.
pub fn reply(answer: Answer, covered: Letters, carved: Letters) -> Reply {
  claim can_spell(covered, result.spoken().bytes)
  claim is_faithful(result, answer)
  claim is_fullest(result, answer, covered)
  claim if result is :grunt(sound) { is_longest_grunt(sound, answer, covered) }
  claim if result is :silence(lacking) { is_rightly_silent(lacking, answer, covered) }
  claim (result is :silence(_)) == not can_speak(answer, covered)
  claim is_never_blank(result)
  claim every limit: Int {
    is_capped(answer, covered, limit) == (fullness_of(result) <= limit)
  }

  choices = answer.map(fact => choices_for(fact))
  best = search.fullest(choices, covered) else panic("saying nothing takes no letters")
  proof words_show_it_can_speak(best.picks, answer, covered)
  if best.fullness > 0 { return :words(best.picks) }

  for sound in grunts_for(answer) {
    if covered.after_spelling(sound) is not none { return :grunt(sound) }
  }

  goal = nearest(suitable(answer), covered, carved) else panic("every fact has wordings")
  lacking = covered.lacking_for(goal)
  prove not can_spell(covered, goal.bytes) by {
    speaks_if_it_can(:silence(lacking), answer, covered)
  }

  :silence(lacking)
}

// The fact's wordings, and an empty one for leaving it unsaid.
pub fn choices_for(fact: Fact) -> List<Text> {
  var ways = copy phrasebook.wordings(fact)
  ways.push("")
  ways
}

pub fn grunts_for(answer: Answer) -> [Text] { phrasebook.grunts(answer[0].feeling) }

// Any one of these would do as a reply.
pub fn suitable(answer: Answer) -> List<Text> {
  claim every text in result {
    phrasebook.grunts(answer[0].feeling).has(text)
      or any fact in answer { phrasebook.wordings(fact).has(text) }
  }

  answer.flat_map(fact => phrasebook.wordings(fact)) + grunts_for(answer)
}

// The text that needs the fewest letters that the plaque hasn't got, and among those, the fewest
// that the lichen doesn't cover.
pub fn nearest(texts: [Text], covered: Letters, carved: Letters) -> Text? {
  claim if result is some(text) { texts.has(text) }

  texts.min_by(text => (carved.lacking_for(text).total(), covered.lacking_for(text).total()))
}

pub fn Reply.spoken(self) -> Text {
  claim result.is_empty() == match self {
    :words(clauses) => search.total_fullness(clauses) == 0
    :grunt(sound) => sound.is_empty()
    :silence(_) => true
  }

  // The text has all of the reply's letters, and no others.
  claim every letter in 0..26 {
    occurrences(result.bytes, letter) == match self {
      :words(clauses) => search.total_uses(clauses, letter)
      :grunt(sound) => occurrences(sound.bytes, letter)
      :silence(_) => 0
    }
  }

  match self {
    :words(clauses) => sentences(clauses)
    :grunt(sound) => sentences([sound])
    :silence(_) => ""
  }
}

pub fn sentences(clauses: [Text]) -> Text {
  claim result.is_empty() == (search.total_fullness(clauses) == 0)
  claim every letter in 0..26 {
    occurrences(result.bytes, letter) == search.total_uses(clauses, letter)
  }

  var text = ""
  for at, clause in clauses {
    invariant every letter in 0..26 {
      occurrences(text.bytes, letter) == search.total_uses(clauses[..at], letter)
    }

    if clause.is_empty() { continue }
    if not text.is_empty() { text.push(' ') }
    text.add(clause)
    text.push('.')
  }

  text
}

pub fn Reply.fullness(self) -> Int {
  claim result == fullness_of(self)

  match self {
    :words(clauses) => clauses.sum(clause => search.fullness(clause))
    :grunt(_) => grunt_fullness
    :silence(_) => 0
  }
}

// The rest of this file defines the terms that the claims use.

// Any words beat a grunt, all grunts are equal, and a grunt beats silence.
pub spec fn fullness_of(reply: Reply) -> Int {
  match reply {
    :words(clauses) => search.total_fullness(clauses)
    :grunt(_) => 1
    :silence(_) => 0
  }
}

// The reply may leave facts out, but it tells nothing that isn't in the full answer.
pub spec fn is_faithful(reply: Reply, answer: Answer) -> Bool {
  match reply {
    :words(clauses) => is_shortening(clauses, answer)
    :grunt(sound) => phrasebook.grunts(answer[0].feeling).has(sound)
    :silence(_) => true
  }
}

pub spec fn is_shortening(clauses: [Text], answer: Answer) -> Bool {
  clauses.size == answer.size
    and every at, clause in clauses { clause == "" or phrasebook.wordings(answer[at]).has(clause) }
}

// If any words can be spelled, the reply is in words, and none are fuller.
pub spec fn is_fullest(reply: Reply, answer: Answer, covered: Letters) -> Bool {
  every rival: [Text] {
    if is_shortening(rival, answer)
        and search.can_spell_all(covered, rival)
        and search.total_fullness(rival) > 0 {
      reply is :words(clauses) and search.total_fullness(rival) <= search.total_fullness(clauses)
    }
  }
}

pub spec fn is_longest_grunt(sound: Text, answer: Answer, covered: Letters) -> Bool {
  every rival in phrasebook.grunts(answer[0].feeling) {
    if can_spell(covered, rival.bytes) { rival.size <= sound.size }
  }
}

// A silent lichen can't even grunt, and lacks exactly the letters for something suitable.
pub spec fn is_rightly_silent(lacking: Letters, answer: Answer, covered: Letters) -> Bool {
  every sound in phrasebook.grunts(answer[0].feeling) { not can_spell(covered, sound.bytes) }
    and any text in suitable(answer) { lacking == covered.lacking_for(text) }
}

pub spec fn can_speak(answer: Answer, covered: Letters) -> Bool {
  any sound in phrasebook.grunts(answer[0].feeling) { can_spell(covered, sound.bytes) }
    or any fact in answer {
      any text in phrasebook.wordings(fact) { can_spell(covered, text.bytes) }
    }
}

// The player always gets something: the lichen makes a sound, or there's a letter that it lacks.
pub spec fn is_never_blank(reply: Reply) -> Bool {
  if reply is :silence(lacking) {
    any letter in 0..26 { lacking.counts[letter] > 0 }
  } else {
    not reply.spoken().is_empty()
  }
}

// Nothing that the letters can spell for this answer is fuller than the limit.
pub spec fn is_capped(answer: Answer, covered: Letters, limit: Int) -> Bool {
  limit >= 0
    and every sound in phrasebook.grunts(answer[0].feeling) {
      if can_spell(covered, sound.bytes) { grunt_fullness <= limit }
    }
    and every rival: [Text] {
      if is_shortening(rival, answer) and search.can_spell_all(covered, rival) {
        search.total_fullness(rival) <= limit
      }
    }
}
