// Tells quickly whether some letters could make a reply fuller than a given one. A plan asks that
// of nearly 300,000 stocks of letters, and there's no time to work out a reply for each.
part proofs/sieving

import ./facts { Fact, Feeling }
import ./letters { Letters, occurrences }
import ./openings { Index, Opening }
import ./packed { Counts }
import ./phrasebook
import ./search
import ./speech { Answer }

// A way to say something, whose letters the build has already counted.
type Way { text: Text, counts: Counts, fullness: Size }
  claim @fullness == search.fullness(@text)
  claim every at in 0..32 {
    @counts[at] == if at < 26 { occurrences(@text.bytes, at) } else { 0 }
  }

type Wordings { fact: Fact, ways: List<Way> }
  claim is_fullest_first(@ways)
  claim has_way(@ways, "") and every text in phrasebook.wordings(@fact) { has_way(@ways, text) }

type Grunts { feeling: Feeling, ways: List<Way> }
  claim every sound in phrasebook.grunts(@feeling) { has_way(@ways, sound) }

const wordings_by_fact: List<Wordings> = Fact.all.map(fact => Wordings.of(fact))
const grunts_by_feeling: List<Grunts> = Feeling.all.map(feeling => Grunts.of(feeling))

// The build works these out, so that a proof doesn't have to expand the phrasebook.
const are_wordings_in_place: Bool = every at, entry in wordings_by_fact { Int(entry.fact) == at }
const are_grunts_in_place: Bool = every at, entry in grunts_by_feeling { Int(entry.feeling) == at }

fn Wordings.of(fact: Fact) -> Wordings {
  Wordings { fact, ways: ways_of(speech.ways_to_tell(fact)) }
}

fn Grunts.of(feeling: Feeling) -> Grunts {
  Grunts { feeling, ways: ways_of(phrasebook.grunts(feeling)) }
}

fn Way.of(text: Text) -> Way {
  claim result.text == text

  Way { text, counts: packed.of(Letters.in_text(text)), fullness: search.fullness(text) }
}

fn ways_of(texts: [Text]) -> List<Way> {
  claim is_fullest_first(result)
  claim every text in texts { has_way(result, text) }

  texts.map(text => Way.of(text)).sorted_by(way => -way.fullness)
}

inline fn ways_to_tell(fact: Fact) -> [Way] {
  claim is_fullest_first(result)
  claim every text: Text {
    if tells(text, fact) { has_way(result, text) }
  }

  prove are_wordings_in_place
  prove Int(wordings_by_fact[Int(fact)].fact) == Int(fact)
  prove wordings_by_fact[Int(fact)].fact == fact
  wordings_by_fact[Int(fact)].ways
}

fn ways_to_grunt(feeling: Feeling) -> [Way] {
  claim every sound in phrasebook.grunts(feeling) { has_way(result, sound) }

  prove are_grunts_in_place
  grunts_by_feeling[Int(feeling)].ways
}

// On some plaques, nearly every opening would have to be tried with every way to tell the last
// fact. With an index of the openings, each of those ways takes one lookup, whatever the stock is.
pub type Sieve { earlier_facts: List<Fact>, index: Index }
  claim every rival: [Text] {
    if tells_each(rival, @earlier_facts) {
      any opening: Opening { @index.has(opening) and stands_for(opening, rival) }
    }
  }

pub fn Sieve.new(answer: Answer) -> Sieve {
  claim result.earlier_facts == answer[..answer.size - 1]

  earlier_facts = answer[..answer.size - 1]
  Sieve { earlier_facts, index: Index.of(openings_of(earlier_facts)) }
}

fn openings_of(told: [Fact]) -> List<Opening> {
  claim has_every_opening(result, told)

  last = told.last() else return [Opening {}]
  starts = openings_of(told[..told.size - 1])
  ways = ways_to_tell(last)
  openings = starts.flat_map(start => ways.map(way => followed_by(start, way)))
  proof joining_misses_none(openings, starts, ways, told)
  openings
}

fn followed_by(start: Opening, way: Way) -> Opening {
  claim is_joined(result, start, way)

  counts = packed.plus(start.counts, way.counts)
  Opening { counts, fullness: start.fullness + way.fullness }
}

pub fn Sieve.might_beat(edit self, answer: Answer, covered: Letters, to_beat: Int) -> Bool {
  claim result or speech.is_capped(answer, covered, to_beat)

  stock = packed.of(covered)
  if to_beat < speech.grunt_fullness {
    grunts = ways_to_grunt(answer[0].feeling)
    if grunts.any(grunt => packed.has_all(stock, grunt.counts)) { return true }
  }

  // A watering can change what the lichen has to say of itself.
  if @earlier_facts != answer[..answer.size - 1] { self = Sieve.new(answer) }

  // Saying nothing is always possible, so a limit is never below 0.
  spec nothing = List.filled(answer.size, "")
  prove is_spelled(nothing, answer, stock) and search.total_fullness(nothing) == 0
  @words_might_beat(answer, stock, to_beat)
}

simd fn Sieve.words_might_beat(self, answer: Answer, stock: Counts, to_beat: Int) -> Bool {
  proved require @earlier_facts == answer[..answer.size - 1]

  claim result or is_limit(to_beat, answer, stock)

  ceiling = @fullest_opening(stock)
  ways = ways_to_tell(answer[answer.size - 1])
  for at, way in ways {
    invariant every tried in ways[..at] { cannot_win(tried, @earlier_facts, stock, to_beat) }

    if ceiling + way.fullness <= to_beat { break }
    if packed.has_all(stock, way.counts)
        and @fullest_opening(packed.minus(stock, way.counts)) + way.fullness > to_beat {
      return true
    }
  }

  proof no_last_way_wins(ways, answer, stock, to_beat)
  false
}

inline fn Sieve.fullest_opening(self, stock: Counts) -> Size {
  claim is_limit(result, @earlier_facts, stock)

  @index.fullest(stock)
}
