// The phrasebook with its letters counted, which the build does once for every sieve.
part of sieve

// A wording, a grunt or saying nothing, with its letters already counted.
type Way { text: Text, counts: Counts, fullness: Size }
  claim @fullness == search.fullness(@text)
  claim every at in 0..32 {
    @counts[at] == if at < 26 { occurrences(@text.bytes, at) } else { 0 }
  }

type FactWays { fact: Fact, ways: List<Way> }
  claim is_fullest_first(@ways)
  claim has_way(@ways, "") and every text in phrasebook.wordings(@fact) { has_way(@ways, text) }

type FeelingWays { feeling: Feeling, ways: List<Way> }
  claim every sound in phrasebook.grunts(@feeling) { has_way(@ways, sound) }

const ways_by_fact: List<FactWays> = Fact.all.map(fact => FactWays.of(fact))
const ways_by_feeling: List<FeelingWays> = Feeling.all.map(feeling => FeelingWays.of(feeling))

// The build works these out, so that a proof doesn't have to expand the phrasebook.
const are_facts_in_place: Bool = every at, entry in ways_by_fact { Int(entry.fact) == at }
const are_feelings_in_place: Bool = every at, entry in ways_by_feeling { Int(entry.feeling) == at }

inline fn ways_to_tell(fact: Fact) -> [Way] {
  claim is_fullest_first(result)
  claim every text: Text {
    if tells(text, fact) { has_way(result, text) }
  }

  prove are_facts_in_place
  prove Int(ways_by_fact[Int(fact)].fact) == Int(fact)
  prove ways_by_fact[Int(fact)].fact == fact
  ways_by_fact[Int(fact)].ways
}

fn ways_to_grunt(feeling: Feeling) -> [Way] {
  claim every sound in phrasebook.grunts(feeling) { has_way(result, sound) }

  prove are_feelings_in_place
  ways_by_feeling[Int(feeling)].ways
}

fn FactWays.of(fact: Fact) -> FactWays {
  FactWays { fact, ways: ways_of(speech.choices_for(fact)) }
}

fn FeelingWays.of(feeling: Feeling) -> FeelingWays {
  FeelingWays { feeling, ways: ways_of(phrasebook.grunts(feeling)) }
}

fn ways_of(texts: [Text]) -> List<Way> {
  claim is_fullest_first(result)
  claim every text in texts { has_way(result, text) }

  texts.map(text => Way.of(text)).sorted_by(way => -way.fullness)
}

fn Way.of(text: Text) -> Way {
  claim result.text == text

  Way { text, counts: packed.of(Letters.in_text(text)), fullness: search.fullness(text) }
}
